import test_tabs { BrowserTab, css, open_tab }
import ./helpers {
  begin_wafer, log_wafer, log_wafer_on, open_with, readings_m, readings_t, remove_maintenance,
  restore_elsewhere, start_baseline, timeline_of,
}
import ./rules/samples {
  add_daily, cleaned_log, june_log, june_run_log, keep_reference, march_log, start, wafer_m,
  wafer_of,
}

with test_tabs

test "a cleaning is pinned on the timeline, and ends a run only if it starts a baseline" {
  starts_baseline = each(true, false)
  var log = march_log()
  add_daily(edit log, List.filled(7, wafer_of(101)))
  tab = open_with(log)
  tab.click("Log maintenance")
  tab.type("Note", "Plasma clean")
  if not starts_baseline { tab.click("Start a new baseline") }
  tab.click("Save")
  log_wafer(tab, "101 102 101 100 101")

  expect tab.attribute(css(".pin span"), "aria-label") == "Cleaning, Mar 1: Plasma clean"
  if starts_baseline {
    expect tab.texts(css(".band")) == ["Baseline 1", "Baseline 2 · Provisional, against Baseline 1"]
    expect tab.count(css(".finding")) == 0
  } else {
    expect tab.texts(css(".band")) == ["Baseline 1"]
    expect tab.count(css(".culprit")) == 8
  }
}

test "this morning's wafer stays in the old baseline, unless the work came before it" {
  came_before = each(false, true)
  tab = open_with(march_log())
  log_wafer(tab, "104 105 104 103 104")
  tab.click("Log maintenance")
  if came_before { tab.type("When that day", "Before the first wafer") }
  tab.click("Save")

  expect tab.has_text(
    css(".banner p"),
    if came_before { "It has 1 wafer." } else { "It has 0 wafers." },
  )
  expect tab.count(css(".finding")) == 1
  expect tab.count(css(".finding .provisional")) == if came_before { 1 } else { 0 }
  expect tab.count(css(".finding .badge")) == if came_before { 1 } else { 0 }
}

test "a baseline can't start in the future, or inside the settled period" {
  tab = open_with(march_log())
  tab.click("Log maintenance")
  for (date, problem) in [("2027-03-02", "in the future"), ("2021-03-05", "has to start after")] {
    tab.type("Done on", date)
    tab.click("Save")
    expect tab.has_text(css("dialog .alert"), problem)
  }

  tab.click("Cancel")
  expect tab.count(css(".pin")) == 0
}

test "a forgotten cleaning splits its baseline and ends the run, until it's taken back" {
  tab = open_with(june_run_log())
  expect tab.texts(css(".finding .heading strong")) == ["Average: Long run above"]
  expect tab.texts(css(".finding .heading small")) == ["#10–18 · Jun 10 – Jun 18"]
  start_baseline(tab, "Cleaning", "2026-06-14", time: "After wafer #14")
  expect tab.count(css(".finding")) == 0

  tab.click("Baselines")
  expect tab.texts(css(".baseline > div > *")) == [
    "Baseline 3",
    "Cleaning, Jun 20 · 10 wafers",
    "Learned from #19–28",
    "Baseline 2",
    "Cleaning, Jun 14 · 4 wafers",
    "Can't tell yet So far there are 4 wafers, and it takes 5 to tell. Judged on #15–18, against the limits from Baseline 1.",
    "Baseline 1",
    "14 wafers",
    "Learned from #1–10",
  ]
  limits: List<Text> = ["95.84 – 106.58 nm usually 101.21 nm", "0.78 – 1.32 nm usually 1.05 nm"]
  expect tab.texts(css(".baseline dd")) == limits + limits

  tab.click("Maintenance")
  expect not tab.is_visible("Remove Cleaning, Jun 20")
  remove_maintenance(tab, "Cleaning, Jun 14")
  expect tab.texts(css(".finding .heading small")) == ["#10–18 · Jun 10 – Jun 18"]
}

test "a baseline that can't start says why, and names the settled period that's in the way" {
  tab = open_with(june_run_log())
  refusals = [
    (
      "2026-06-05",
      "Baseline 1 learned its limits from #1–10, so a new one has to start after those wafers.",
    ),
    (
      "2026-05-31",
      "Baseline 1 learned its limits from #1–10, so a new one has to start after those wafers.",
    ),
    (
      "2026-06-25",
      "Baseline 2 learned its limits from #19–28, so a new one has to start after those wafers.",
    ),
    ("2026-06-20", "Baseline 2 already starts at that very place."),
  ]
  for (date, reason) in refusals {
    start_baseline(tab, "Cleaning", date)
    expect tab.texts(css("dialog .alert")) == [reason]
    tab.click("Cancel")
  }

  expect tab.count(css(".pin")) == 1
}

test "a cleaning that would only go in the example says so" {
  tab = open_with(march_log())
  for label in ["More", "See the example", "Log maintenance"] { tab.click(label) }
  expect tab.is_visible("This goes in the example, and won't be saved.")
}

test "a forgotten cleaning can go on either side of a wafer that was typed in late" {
  set_time_limit(120s)
  tab = open_with(june_log())
  log_wafer_on(tab, "2026-06-11", "101 100 100 100 100")
  start_baseline(tab, "Cleaning", "2026-06-11")
  for side in ["After Cleaning, in Baseline 2", "Before Cleaning, in Baseline 1"] {
    begin_wafer(tab, "2026-06-11", "101 100 100 100 100")
    for label in [side, "Save wafer"] { tab.click(label) }
  }

  start_baseline(tab, "Cleaning", "2026-06-11", time: "After wafer #13")
  expect tab.texts(css("dialog .alert")) == ["Baseline 2 already starts at that very place."]
  expect tab.texts(css("dialog option"))[4..]
    == ["Before the first wafer", "After wafer #11", "After wafer #13", "After wafer #12"]

  tab.type("When that day", "After wafer #11")
  tab.click("Save")
  start_baseline(tab, "Cleaning", "2026-06-11")
  expect timeline_of(tab) == "1 2 3 4 5 6 7 8 9 10 11 | 13 | 12 |"
}

test "the form says which limits later wafers will be checked against, if any" {
  against = "Runs start over, and later wafers get provisional warnings against the limits from"
  unjudged = "Runs start over, and later wafers aren't judged until you accept new limits."
  var log = june_run_log()
  start(edit log, :recipe_change, 35)
  tab = open_with(log)
  tab.click("Log maintenance")
  hints: List<(Str, Str, Text)> = [
    ("Cleaning", "2026-06-14", "{against} Baseline 1."),
    ("Part change", "2026-07-01", "{against} Baseline 2."),
    ("Recipe change", "2026-07-01", unjudged),
    ("Cleaning", "2026-07-06", unjudged),
  ]
  for (work, date, hint) in hints {
    tab.type("What was done", work)
    tab.type("Done on", date)
    expect tab.texts(css("dialog small")) == [hint]
  }
}

fn expect_new_recipe(tab: BrowserTab) {
  expect tab.texts(css(".banner h2"))
    == ["Baseline 3 has no limits yet, so nothing is being flagged"]
  expect tab.count(css(".finding")) == 0
  tab.click("Baselines")
  expect tab.texts(css(".baseline strong + small"))
    == ["Recipe change, Jun 11 · 1 wafer", "Cleaning, Jun 11 · 0 wafers", "10 wafers"]
}

test "a recipe change starts a baseline right after a cleaning's, and its wafers aren't flagged" {
  set_time_limit(120s)
  tab = open_with(june_log())
  for work in ["Cleaning", "Recipe change"] {
    start_baseline(tab, work, "2026-06-11")
    expect tab.count(css("dialog")) == 0
  }

  log_wafer_on(tab, "2026-06-12", "51 50 50 50 50")
  expect_new_recipe(tab)
  tab.reload()
  expect_new_recipe(tab)

  expect_new_recipe(restore_elsewhere(tab, 11))

  for (work, baseline) in [("Cleaning", 2), ("Recipe change", 3)] {
    start_baseline(tab, work, "2026-06-11")
    expect tab.texts(css("dialog .alert"))
      == ["Baseline {baseline} already starts at that very place."]
    tab.click("Cancel")
  }

  remove_maintenance(tab, "Recipe change, Jun 11")
  expect tab.texts(css(".banner h2")) == ["Baseline 2: Not back"]
  start_baseline(tab, "Recipe change", "2026-06-11")
  expect_new_recipe(tab)
}

test "a recipe change can't start ahead of the wafers that confirmed a cleaning's kept limits" {
  var log = cleaned_log(List.filled(5, wafer_m))
  keep_reference(edit log, 1)
  tab = open_with(log)
  start_baseline(tab, "Recipe change", "2026-06-11")
  expect tab.texts(css("dialog .alert")) == [
    "The limits that Baseline 2 kept were confirmed by #11–15, so a new one has to start after those wafers.",
  ]
}

test "a wafer that's typed in late can go before, between or after two starts at one place" {
  set_time_limit(120s)
  tab = open_with(june_log())
  for work in ["Cleaning", "Recipe change"] { start_baseline(tab, work, "2026-06-11") }
  sides = [
    "After Recipe change, in Baseline 3",
    "Between Cleaning and Recipe change, in Baseline 2",
    "Before Cleaning, in Baseline 1",
  ]
  for side in sides {
    begin_wafer(tab, "2026-06-11", "101 100 100 100 100")
    for label in [side, "Save wafer"] { tab.click(label) }
  }

  expect timeline_of(tab) == "1 2 3 4 5 6 7 8 9 10 13 | 12 | 11"
}

test "two starts ahead of a late wafer have room for another between them, in any copy of the log" {
  set_time_limit(240s)
  tab = open_with(june_log())
  start_baseline(tab, "Cleaning", "2026-06-11")
  begin_wafer(tab, "2026-06-11", readings_m)
  for label in ["Before Cleaning, in Baseline 1", "Save wafer"] { tab.click(label) }
  for work in ["Part change", "Recipe change"] {
    start_baseline(tab, work, "2026-06-11", time: "Before the first wafer")
  }

  begin_wafer(tab, "2026-06-11", readings_t)
  sides: List<Text> = [
    "Before Part change, in Baseline 1",
    "Between Part change and Recipe change, in Baseline 2",
    "Between Recipe change and Cleaning, in Baseline 3",
    "After Cleaning, in Baseline 4",
  ]
  expect tab.texts(css("dialog fieldset label")) == sides
  for label in [sides[1], "Save wafer"] { tab.click(label) }
  expect_four_baselines(tab)
  tab.reload()
  expect_four_baselines(tab)
  expect_four_baselines(restore_elsewhere(tab, 12))
}

fn expect_four_baselines(tab: BrowserTab) {
  expect timeline_of(tab) == "1 2 3 4 5 6 7 8 9 10 | 12 | 11 |"
  expect tab.texts(css(".finding .heading"))
    == ["Average: Low outlier #12 · Jun 11 Provisional, against Baseline 1"]

  tab.click("Baselines")
  expect tab.texts(css(".baseline strong + small")) == [
    "Cleaning, Jun 11 · 0 wafers",
    "Recipe change, Jun 11 · 1 wafer",
    "Part change, Jun 11 · 1 wafer",
    "10 wafers",
  ]
  expect tab.texts(css(".baseline:nth-child(3) :is(strong, .recovery .badge)"))
    == ["Baseline 2", "Not back"]
}
