import test_tabs { css }
import ./helpers { fill_spots, log_wafer, open_with }
import ./rules/samples { accepted_log, add_daily, wafer_of }

with test_tabs

test "a cleaning is pinned on the timeline, and ends a run only if it starts a baseline" {
  starts_baseline = each(true, false)
  var log = accepted_log()
  add_daily(edit log, List.filled(7, wafer_of(101)))
  tab = open_with(log)
  tab.click("Log maintenance")
  tab.type("Note", "Plasma clean")
  if not starts_baseline { tab.click("Start a new baseline") }
  tab.click("Save")
  log_wafer(tab, "101 102 101 100 101")

  expect tab.attribute(css(".pin span"), "aria-label") == "Cleaning, Mar 1: Plasma clean"
  if starts_baseline {
    expect tab.texts(css(".band")) == ["Baseline 1", "Baseline 2 · no limits yet"]
    expect tab.count(css(".finding")) == 0
  } else {
    expect tab.texts(css(".band")) == ["Baseline 1"]
    expect tab.count(css(".culprit")) == 8
  }
}

test "this morning's wafer stays in the old baseline, unless the work came before it" {
  came_before = each(false, true)
  tab = open_with(accepted_log())
  log_wafer(tab, "104 105 104 103 104")
  tab.click("Log maintenance")
  if came_before { tab.type("When that day", "Before the first wafer") }
  tab.click("Save")

  expect tab.has_text(
    css(".banner p"),
    if came_before { "It has 1 wafer." } else { "It has 0 wafers." },
  )
  expect tab.count(css(".finding")) == if came_before { 0 } else { 1 }
  expect tab.count(css(".finding .badge")) == 0
}

test "a baseline can't start in the future, or inside the settled period" {
  tab = open_with(accepted_log())
  tab.click("Log maintenance")
  for (date, problem) in [("2027-03-02", "in the future"), ("2021-03-05", "has to start after")] {
    tab.type("Done on", date)
    tab.click("Save")
    expect tab.has_text(css("dialog .alert"), problem)
  }

  tab.click("Cancel")
  expect tab.count(css(".pin")) == 0
}

test "a cleaning that would only go in the example says so" {
  tab = open_with(accepted_log())
  for label in ["More", "See the example", "Log maintenance"] { tab.click(label) }
  expect tab.is_visible("This goes in the example, and won't be saved.")
}

test "a morning's wafer that's typed in after the cleaning isn't put past it unannounced" {
  tab = open_with(accepted_log())
  for label in ["Log maintenance", "Save", "Log a wafer"] { tab.click(label) }
  expect tab.texts(css("dialog .alert")) == [
    "A wafer that's added for the day a baseline started (Cleaning, Mar 1) counts as coated after that. If it came before, remove that maintenance, and log it again after the wafer.",
  ]

  // That advice works.
  fill_spots(tab, "110 111 110 109 110")
  for label in ["Save wafer", "Maintenance", "Remove Cleaning, Mar 1"] { tab.click(label) }
  tab.click(css("dialog button", text: "Remove"))
  for label in ["Log maintenance", "Save"] { tab.click(label) }
  expect tab.has_text(css(".banner p"), "It has 0 wafers.") and tab.count(css(".finding")) == 1
}
