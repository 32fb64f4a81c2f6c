import test_tabs { BrowserTab, css, open_tab }
import ./helpers {
  fill_spots, log_wafer_on, open_with, readings_m, restore_elsewhere, start_baseline, strike_out,
}
import ./rules/samples {
  cleaned_log, domed, june, kept_log, recovered_log, start, wafer_m, wafer_t,
}

with test_tabs

const june_limits: List<Text> = [
  "95.84 – 106.58 nm usually 101.21 nm",
  "0.78 – 1.32 nm usually 1.05 nm",
]

test "keeping is offered once the thin wafer has left the five, and shows what it would keep" {
  tab = open_with(cleaned_log([wafer_t] + List.filled(4, wafer_m)))
  tab.click("Baselines")
  expect tab.texts(css(".banner h2")) == ["Baseline 2: Not back"]
  expect not tab.is_visible("Keep earlier limits")

  log_wafer_on(tab, "2026-06-17", readings_m)
  expect tab.texts(css(".banner h2")) == ["Baseline 2: Back to usual"]
  tab.click(css(".banner button"))
  expect tab.texts(css("dialog h3")) == ["Limits from Baseline 1"]
  expect tab.texts(css("dialog dd")) == june_limits
  expect tab.texts(css("dialog li"))
    == List.filled_by(5, i => "#{12 + i} · Jun {13 + i} Average 101.21 nm Spread 1.05 nm")

  tab.click("Cancel")
  expect tab.texts(css(".banner h2")) == ["Baseline 2: Back to usual"]
}

test "keeping isn't offered while it's in doubt" {
  tab = open_with(cleaned_log(List.filled(each(4, 5), domed(104.02, 102.97))))
  tab.click("Baselines")
  expect tab.texts(css(".banner h2")) == ["Baseline 2: Can't tell yet"]
  expect not tab.is_visible("Keep earlier limits")
}

fn expect_kept(tab: BrowserTab) {
  expect tab.texts(css(".banner h2")) == ["Only ordinary scatter"]
  expect tab.texts(css(".finding .heading")) == ["Average: Low outlier #11 · Jun 12"]
  expect tab.count(css(".provisional")) == 0

  tab.click("Baselines")
  expect tab.texts(css(".baseline dd")) == june_limits + june_limits
  expect tab.texts(css(".baseline > div > *"))[2..4]
    == ["Kept from Baseline 1, which learned them from #1–10", "Confirmed by #12–16"]

  tab.click("Maintenance")
  expect tab.is_visible("Started Baseline 2") and tab.count(css(".work button")) == 0
  tab.click("Wafers")
}

test "kept limits outlast a correction, a strike, a reload and a backup" {
  set_time_limit(240s)
  tab = open_with(recovered_log())
  for label in ["Keep earlier limits", "Keep limits"] { tab.click(label) }
  expect_kept(tab)

  tab.click(css(".column[data-entry='1']"))
  tab.click("Correct")
  fill_spots(tab, readings_m)
  for label in ["Save wafer", "Close"] { tab.click(label) }
  strike_out(tab, 16)
  tab.reload()
  expect_kept(tab)

  expect_kept(restore_elsewhere(tab, 16))
}

// With six good wafers, the verdict is still "Back to usual", but on another five.
test "nothing is kept if another tab strikes out one of the five while the question is open" {
  slow = open_with(cleaned_log([each(wafer_t, wafer_m)] + List.filled(5, wafer_m)))
  slow.click("Keep earlier limits")
  strike_out(open_tab("/"), 16)
  slow.click("Keep limits")
  expect slow.has_text(css("dialog .alert"), "another tab")

  for label in ["Cancel", "Baselines"] { slow.click(label) }
  expect slow.texts(css(".baseline dd")) == june_limits
}

test "limits go to the baseline that was asked about, even if another tab renumbers it" {
  slow = open_with(recovered_log())
  slow.click("Keep earlier limits")
  start_baseline(open_tab("/"), "Cleaning", "2026-06-10")
  for label in ["Keep limits", "Baselines"] { slow.click(label) }
  expect slow.texts(css(".baseline:first-child > div > *")) == [
    "Baseline 3",
    "Cleaning, Jun 11 · 6 wafers",
    "Kept from Baseline 1, which learned them from #1–10",
    "Confirmed by #12–16",
  ]
}

test "an earlier baseline can keep the limits, and a later one's warning stays provisional" {
  var log = cleaned_log(List.filled(5, wafer_m))
  start(edit log, :cleaning, 17)
  log.add_entry(june(18), wafer_t)
  tab = open_with(log)
  tab.click("Baselines")
  expect tab.texts(css(".recovery .badge")) == ["Not back", "Back to usual"]

  warning = "Average: Low outlier #16 · Jun 18 Provisional, against Baseline 1 Now"
  expect tab.texts(css(".finding .heading")) == [warning]
  for label in ["Keep earlier limits", "Keep limits"] { tab.click(label) }
  expect tab.texts(css(".recovery .badge")) == ["Not back"]
    and tab.is_visible("Confirmed by #11–15")
  expect tab.texts(css(".finding .heading")) == [warning]
}

test "a start can't cut off the five, and one elsewhere leaves the kept limits as they are" {
  set_time_limit(120s)
  tab = open_with(kept_log())
  for date in ["2026-06-12", "2026-06-16"] {
    start_baseline(tab, "Cleaning", date)
    expect tab.texts(css("dialog .alert")) == [
      "The limits that Baseline 2 kept were confirmed by #12–16, so a new one has to start after those wafers.",
    ]
    tab.click("Cancel")
  }

  start_baseline(tab, "Cleaning", "2026-06-17")
  tab.click("Log maintenance")
  tab.type("What was done", "Recipe change")
  tab.type("Done on", "2026-06-10")
  for label in ["Save", "Baselines"] { tab.click(label) }
  expect tab.texts(css(".baseline dd")) == june_limits + june_limits
  expect tab.texts(css(".baseline > div > *")) == [
    "Baseline 4",
    "Cleaning, Jun 17 · 0 wafers",
    "Can't tell yet So far there are no wafers, and it takes 5 to tell. They'll be judged against the limits from Baseline 1.",
    "Baseline 3",
    "Cleaning, Jun 11 · 6 wafers",
    "Kept from Baseline 1, which learned them from #1–10",
    "Confirmed by #12–16",
    "Baseline 2",
    "Recipe change, Jun 10 · 0 wafers",
    "Baseline 1",
    "10 wafers",
    "Learned from #1–10",
  ]
}
