import test_tabs { BrowserTab, css, open_tab }
import ./helpers { log_wafer, log_wafer_on, open_with, readings_m, start_baseline }
import ./rules/logbook { Logbook }
import ./rules/samples {
  add_daily, march_log, morning_of, settled_wafers, shifted_log, wafer_of, with_wafers,
}
import ./rules/wafer { Wafer }

with test_tabs

fn open_form(wafers: [Wafer]) -> BrowserTab {
  tab = open_with(with_wafers(Logbook(), wafers))
  tab.click("Set limits")
  tab
}

test "the limits that were shown are accepted, and later wafers don't move them" {
  tab = open_form(settled_wafers(10))
  expect tab.texts(css(".preview h3")) == ["Average 97.34 – 102.66 nm", "Spread 1.14 – 3.26 nm"]
  expect tab.count(css(".reference")) == 0
  tab.click("Accept limits")
  for readings in ["102 103 102 101 102", "104 107 104 101 104"] { log_wafer(tab, readings) }

  tab.reload()
  expect tab.texts(css("text.limit")) == ["102.66", "97.34", "3.26", "1.14"]
  expect not tab.is_visible("Set limits")
}

test "a stretch that's unsettled, short or backward can't be accepted" {
  tab = open_form([wafer_of(80)] + settled_wafers(12))
  expect (tab.value("From"), tab.value("Through")) == ("2", "13")
  expect tab.has_text(css("dialog .alert"), "These 12 wafers are settled")

  tab.type("From", "1")
  expect tab.has_text(
    css("dialog .alert"),
    "This stretch isn't settled. Average: Low outlier, at #1.",
  )
  expect tab.is_disabled("Accept limits")

  tab.type("From", "5")
  for last in ["13", "5", "2"] {
    tab.type("Through", last)
    expect tab.is_visible("Pick a stretch of at least 10 wafers.")
      and tab.is_disabled("Accept limits")
  }
}

test "ten identical wafers give no limits" {
  tab = open_form(List.filled(10, wafer_of(100)))
  expect tab.has_text(css("dialog .alert"), "no scatter to learn from")
  expect tab.is_disabled("Accept limits")
}

test "of two tabs that accept different limits, the first one's stand" {
  slow = open_form(settled_wafers(11))
  quick = open_tab("/")
  quick.click("Set limits")
  quick.type("Through", "10")
  quick.click("Accept limits")

  slow.click("Accept limits")
  expect slow.has_text(css("dialog .alert"), "another tab")
  slow.click("Cancel")
  expect slow.texts(css("text.limit")) == ["102.66", "97.34", "3.26", "1.14"]
}

test "limits go to the baseline that was shown, even if another tab renumbers it" {
  var log = march_log()
  add_daily(edit log, settled_wafers(21))
  log.add_maintenance(morning_of(22), :cleaning, starts_baseline: true)
  slow = open_with(log)
  slow.click("Set limits")
  start_baseline(open_tab("/"), "Cleaning", "2021-03-11")
  expect slow.is_visible("Baseline 3: pick a settled period")

  for label in ["Accept limits", "Baselines"] { slow.click(label) }
  expect slow.texts(css(".baseline > div > *"))[..5] == [
    "Baseline 3", "Cleaning, Mar 22, 2021 · 10 wafers", "Learned from #22–31",
    "Baseline 2", "Cleaning, Mar 11, 2021 · 10 wafers",
  ]
}

test "new limits are compared with the reference, and then take its place" {
  tab = open_with(shifted_log(-10, -10))
  expect tab.texts(css(".finding .heading")) == [
    "Average: Low outlier #11–20 · Jun 12 – Jun 21 Provisional, against Baseline 1 Now",
    "Average: Long run below #11–20 · Jun 12 – Jun 21 Provisional, against Baseline 1 Now",
  ]

  tab.click("Set limits")
  expect tab.texts(css(".reference :is(h3, dd, p)")) == [
    "Limits from Baseline 1",
    "95.84 – 106.58 nm usually 101.21 nm",
    "0.78 – 1.32 nm usually 1.05 nm",
    "Average: the middle would be 10.00 nm lower.",
    "Spread: the middle would stay the same.",
  ]
  expect tab.count(css("dialog .provisional")) == 0

  tab.click("Accept limits")
  expect tab.texts(css("text.limit"))[..2] == ["96.58", "85.84"] and tab.count(css(".finding")) == 0

  start_baseline(tab, "Cleaning", "2026-06-22")
  log_wafer_on(tab, "2026-06-23", readings_m)
  expect tab.texts(css(".finding .heading"))
    == ["Average: High outlier #21 · Jun 23 Provisional, against Baseline 2 Now"]
}

test "limits can be learned while the machine is back to usual, and a small move is still shown" {
  tab = open_with(shifted_log(0.05, 0))
  expect tab.texts(css(".banner h2")) == ["Baseline 2: Back to usual"]
  tab.click("Set limits")
  expect tab.texts(css(".move")) == [
    "Average: the middle would be 0.01 nm higher.",
    "Spread: the middle would be 0.05 nm higher.",
  ]

  tab.type("Through", "11")
  expect tab.is_visible("Limits from Baseline 1") and tab.count(css(".move")) == 0
  tab.type("Through", "20")
  for label in ["Accept limits", "Baselines"] { tab.click(label) }
  expect tab.is_visible("Learned from #11–20")
}
