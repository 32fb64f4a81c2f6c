import json
import test_tabs { css, open_tab }
import ./helpers {
  begin_removal, cells_m, import_rows, in_dialog, log_wafer, open_with, remove_maintenance,
  start_baseline,
}
import ./rules/entry { Work }
import ./rules/logbook { Logbook }
import ./rules/samples {
  add_daily, june, june_log, kept_log, march_log, morning_of, settled_wafers, wafer_m, wafer_of,
}

with test_tabs

test "the table has each reading under its own spot, newest first" {
  var log = march_log()
  log.set_struck(10, "Dropped")
  tab = open_with(log)
  log_wafer(tab, "104 105 104.5 103 102.5")

  expect tab.texts(css("thead th"))[3..10]
    == ["Center", "Top", "Right", "Bottom", "Left", "Average", "Spread"]
  expect tab.texts(css("tbody tr:first-child > *")) == [
    "#11",
    "2027-03-01",
    "",
    "104.00",
    "105.00",
    "104.50",
    "103.00",
    "102.50",
    "103.80",
    "2.50",
    "Average: High outlier",
  ]

  tab.click("#10")
  expect tab.is_visible("Struck out: Dropped")
}

test "each baseline is listed with its own limits, and the wafers that they came from" {
  var log = march_log()
  add_daily(edit log, settled_wafers(2) + [wafer_of(50)] + settled_wafers(9))
  log.set_struck(13, "Wrong recipe")
  log.add_maintenance(morning_of(11), :cleaning, starts_baseline: true)
  log.accept(1, log.entries_of(1))
  tab = open_with(log)
  tab.click("Baselines")

  expect tab.texts(css(".baseline > div small")) == [
    "Cleaning, Mar 11, 2021 · 11 wafers",
    "Learned from #11–12, #14–22",
    "10 wafers",
    "Learned from #1–10",
  ]
  expect tab.texts(css(".baseline dd")) == [
    "97.39 – 102.71 nm usually 100.05 nm", "1.12 – 3.24 nm usually 2.18 nm",
    "97.34 – 102.66 nm usually 100.00 nm", "1.14 – 3.26 nm usually 2.20 nm",
  ]

  tab.click("Maintenance")
  expect tab.is_visible("Started Baseline 2") and tab.count(css(".work button")) == 0
}

test "a baseline that was started by mistake can be taken back, and the old limits apply again" {
  var log = march_log()
  add_daily(edit log, [wafer_of(110)])
  log.add_maintenance(morning_of(11), :cleaning, starts_baseline: true)
  tab = open_with(log)
  for (answer, provisional) in [("Cancel", 1), ("Remove", 0)] {
    begin_removal(tab, "Cleaning, Mar 11, 2021")
    tab.click(in_dialog(answer))
    expect tab.count(css(".finding")) == 1
    expect tab.count(css(".finding .provisional")) == provisional
  }

  expect tab.is_visible("No maintenance has been logged.")
}

test "a yes to removing a cleaning takes nothing from a log that another tab has restored" {
  var log = march_log(), restored = march_log()
  log.add_maintenance(morning_of(5), :cleaning)
  restored.add_maintenance(morning_of(11), :part_change, starts_baseline: true)
  tab = open_with(log)
  begin_removal(tab, "Cleaning, Mar 5, 2021")
  tab.store(:unsent, "logbook", json.encode(restored))
  tab.click(in_dialog("Remove"))

  expect tab.texts(css(".work strong")) == ["Part change, Mar 11, 2021"]
  expect tab.is_visible("Nothing was saved, because the log has been changed in another tab.")
}

test "a yes to removing a cleaning is refused if another tab has since kept limits after it" {
  tab = open_with(june_log())
  start_baseline(tab, "Cleaning", "2026-06-11")
  begin_removal(tab, "Cleaning, Jun 11")

  other = open_tab("/")
  import_rows(other, List.filled_by(5, i => "2026-06-{12 + i},{cells_m}"))
  for label in ["Keep earlier limits", "Keep limits"] { other.click(label) }

  tab.click(in_dialog("Remove"))
  expect tab.texts(css(".work strong")) == ["Cleaning, Jun 11"]
  expect tab.is_visible("Nothing was saved, because the log has been changed in another tab.")
}

test "an empty log's table says so" {
  expect open_with(Logbook()).is_visible("No wafers have been logged.")
}

const long_note = "Wet clean, new lid O-ring. Do not run nitride before Monday."

test "maintenance notes are shown whole on a phone and on a desktop, and can be removed" {
  notes = [Text(long_note), "x".repeat(200)]
  var log = june_log()
  for i, note in notes {
    log.add_maintenance(log.mark_on(june(12 - i), 0), :cleaning, note: note, starts_baseline: true)
  }

  tab = open_with(log)
  tab.resize(each(390, 1280), 800)
  tab.click("Maintenance")
  expect tab.texts(css(".work small")) == notes
  expect not tab.overflows_horizontally(css("html, .work, .work > div, .work small"))

  remove_maintenance(tab, "Cleaning, Jun 11")
  expect tab.texts(css(".work small")) == [long_note]
}

test "nothing in a list or on a wafer's sheet is cut off, at any width, in either language" {
  set_time_limit(120s)
  var log = kept_log()
  for i, text in ["{long_note} ".repeat(4), "x".repeat(200), "챔버세정".repeat(50)] {
    work = if i == 1 { Work.recipe_change } else { :part_change }
    log.add_maintenance(log.mark_on(june(18 + i), 0), work, note: text, starts_baseline: true)
    log.set_struck(log.add_entry(june(18 + i), wafer_m, operator: text, note: text), text)
  }

  (address, lists) = each(
    ("/", ["Maintenance", "Baselines", "Wafers"]),
    ("/index.ko.html?lang=ko", ["정비", "베이스라인", "웨이퍼"]),
  )
  tab = open_with(log)
  tab.visit(address)
  var cut = List<(Int, Text)>()
  for width in [320, 390, 700, 1280] {
    tab.resize(width, 800)
    for label in lists[..] + ["#17", "#18", "#19"] {
      tab.click(label)
      if tab.overflows_horizontally(css("html, .list, .list > li, .list small, dialog, dialog p")) {
        cut.push((width, label))
      }

      tab.press("escape")
    }
  }

  expect cut == []
}
