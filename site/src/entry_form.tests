import test_tabs { BrowserTab, css, open_blank_tab, open_tab, wait }
import ./helpers {
  begin_wafer, cells_m, download, fill_spots, import_rows, log_wafer, log_wafer_on, open_with,
  readings_m, restore_elsewhere, start_baseline, timeline_of,
}
import ./rules/entry { Mark }
import ./rules/logbook { Logbook }
import ./rules/samples { busy_day_log, june, june_log, wafer_a, wafer_b }

with test_tabs

test "a first wafer is charted, and is still there after a reload" {
  tab = open_tab("/")
  tab.click("Start your own log")
  tab.click("Log a wafer")
  fill_spots(tab, "102 99.5 100 100.25 98.4")
  expect tab.texts(css(".figures dd")) == ["100.03 nm", "3.60 nm"]
  tab.click("Save wafer")
  expect tab.is_visible("Logged wafer #1.")

  tab.reload()
  expect tab.texts(css(".read-out")) == ["#1 · Mar 1"]
  expect tab.texts(css(".figure"))
    == ["Average 100.03 nm", "Spread 3.60 nm", "Center 102.00 nm", "Edge 99.54 nm"]
}

test "a wafer that's added to the example never reaches the real log" {
  tab = open_tab("/")
  log_wafer(tab, "101 100 100 100 100")
  expect tab.texts(css(".read-out")) == ["#62 · Mar 1"]
  tab.click("Start your own log")
  expect tab.count(css(".dot")) == 0
}

test "a reading that's missing or impossible is pointed out, and the rest are kept" {
  tab = open_with(Logbook())
  log_wafer(tab, "100 101 {each("", "abc", "0", "-4", "1.234")} 102 103")
  expect tab.has_text(css("dialog .alert"), "Right: enter a thickness")
  expect tab.is_focused("Right") and tab.value("Left") == "103"
  expect tab.count(css(".dot")) == 0
}

test "a wafer needs a date that has come" {
  tab = open_with(Logbook())
  tab.click("Log a wafer")
  fill_spots(tab, "100 100 100 100 100")
  problems = [
    ("", "Enter the date."),
    ("1999-12-31", "That date is before 2000."),
    ("2027-03-02", "That date is in the future."),
  ]
  for (date, problem) in problems {
    tab.type(css("#entry-date"), date)
    tab.click("Save wafer")
    expect tab.is_visible(problem)
  }

  tab.type(css("#entry-date"), "2027-02-26")
  tab.click("Save wafer")
  expect tab.texts(css(".read-out")) == ["#1 · Feb 26"]
}

const outlier = "111.05 110 110 110 110"

test "a wafer on the day of a cleaning is saved only with a side, and is judged there" {
  set_time_limit(240s)
  tab = open_with(june_log())
  start_baseline(tab, "Cleaning", "2026-06-11")
  log_wafer_on(tab, "2026-06-11", outlier)
  expect tab.count(css(".column")) == 10
  expect tab.texts(css("dialog .alert")) == ["Choose when it was coated."]

  if each(true, false) {
    for label in ["Before Cleaning, in Baseline 1", "Save wafer"] { tab.click(label) }
    expect timeline_of(tab) == "1 2 3 4 5 6 7 8 9 10 11 |"
    expect tab.texts(css(".finding .heading strong")) == ["Average: High outlier"]
    tab.click(css(".finding .heading"))
    expect tab.texts(css(".culprit")) == ["#11 · Jun 11 110.21"]
    expect tab.has_text(css(".banner p"), "It has 0 wafers.")
  } else {
    for label in ["After Cleaning, in Baseline 2", "Save wafer"] { tab.click(label) }
    expect timeline_of(tab) == "1 2 3 4 5 6 7 8 9 10 | 11"
    expect tab.count(css(".finding")) == 1 and tab.count(css(".finding .provisional")) == 1
    expect tab.has_text(css(".banner p"), "It has 1 wafer.")
  }
}

test "a morning's outlier is flagged after later limits are accepted, and in any copy of the log" {
  set_time_limit(240s)
  var log = june_log()
  log.add_maintenance(Mark { date: june(11), after_serial: 0 }, :cleaning, starts_baseline: true)
  log.add_entry_on(log.sides_on(june(11))[1], june(11), wafer_a)
  for number in 12..=20 {
    log.add_entry(june(number), if number % 2 == 0 { wafer_b } else { wafer_a })
  }

  tab = open_with(log)
  for label in ["Set limits", "Accept limits"] { tab.click(label) }
  begin_wafer(tab, "2026-06-11", outlier)
  for label in ["Before Cleaning, in Baseline 1", "Save wafer"] { tab.click(label) }
  expect_morning_outlier(tab)
  tab.reload()
  expect_morning_outlier(tab)

  expect_morning_outlier(restore_elsewhere(tab, 21))
}

fn expect_morning_outlier(tab: BrowserTab) {
  expect timeline_of(tab) == "1 2 3 4 5 6 7 8 9 10 21 | 11 12 13 14 15 16 17 18 19 20"
  expect tab.texts(css(".finding .heading strong")) == ["Average: High outlier"]
  expect tab.texts(css(".finding .heading small")) == ["#21 · Jun 11"]

  tab.click("Baselines")
  limits: List<Text> = ["95.84 – 106.58 nm usually 101.21 nm", "0.78 – 1.32 nm usually 1.05 nm"]
  expect tab.texts(css(".baseline dd")) == limits + limits
  expect tab.texts(css(".baseline > div small")) == [
    "Cleaning, Jun 11 · 10 wafers", "Learned from #11–20",
    "11 wafers", "Learned from #1–10",
  ]
}

test "each place in a day is offered, and a wafer goes last in the one that's chosen" {
  set_time_limit(240s)
  places: List<Text> = [
    "Before Cleaning, in Baseline 1",
    "Between Cleaning and Part change, in Baseline 2",
    "After Part change, in Baseline 3",
  ]
  var baselines: List<Text> = ["1 2 3 4 5 6 7 8 9 10", "| 11", "|"]
  tab = open_with(busy_day_log())

  // Each place follows each, itself included.
  for i, place in [2, 2, 1, 1, 0, 0, 2, 0, 1, 2] {
    begin_wafer(tab, "2026-06-11", outlier)
    expect tab.texts(css("dialog fieldset label")) == places
    expect tab.count(css("dialog :checked")) == 0
    for label in [places[place], "Save wafer"] { tab.click(label) }
    baselines[place].add(" {12 + i}")
    expect timeline_of(tab) == baselines.join(" ")
  }
}

test "an answer for one day isn't taken for another's" {
  tab = open_with(busy_day_log())
  start_baseline(tab, "Cleaning", "2026-06-12")
  begin_wafer(tab, "2026-06-11", outlier)
  tab.click("After Part change, in Baseline 3")
  tab.type(css("#entry-date"), "2026-06-12")
  expect tab.count(css("dialog :checked")) == 0
  tab.click("Save wafer")
  expect tab.is_visible("Choose when it was coated.") and tab.count(css(".column")) == 11
}

test "a cleaning that another tab logs at the last moment is still asked about" {
  tab = open_with(june_log())
  log_wafer_on(tab, "2026-06-11", "1001 100 100 100 100")
  start_baseline(open_tab("/"), "Cleaning", "2026-06-11")
  tab.click("Yes, save it")
  expect tab.has_text(css("dialog .alert"), "another tab") and tab.count(css(".column")) == 10

  for label in ["Before Cleaning, in Baseline 1", "Save wafer", "Yes, save it"] { tab.click(label) }
  expect tab.count(css(".column")) == 11 and tab.has_text(css(".banner p"), "It has 0 wafers.")
}

test "a correction leaves a late wafer on its side, and doesn't ask again" {
  var log = busy_day_log()
  log.add_entry_on(log.sides_on(june(11))[0], june(11), wafer_a)
  tab = open_with(log)
  for label in ["#12", "Correct"] { tab.click(label) }
  expect tab.count(css("dialog fieldset")) == 0
  fill_spots(tab, outlier)
  tab.click("Save wafer")
  expect tab.texts(css(".finding .heading small")) == ["#12 · Jun 11"]
}

test "a likely typo is asked about before it's saved" {
  tab = open_with(Logbook())
  log_wafer(tab, "100 1001 100 100 100")
  expect tab.is_visible("Top reads 1001.00 nm. Is that right?")
  tab.click("Go back")
  expect tab.count(css(".dot")) == 0 and tab.value("Top") == "1001"

  tab.click("Save wafer")
  tab.click("Yes, save it")
  expect tab.count(css(".column")) == 1 and tab.count(css("dialog")) == 0
}

test "Enter walks through the spots, and a paste fills all five" {
  tab = open_with(Logbook())
  tab.click("Log a wafer")
  expect tab.is_focused("Center")
  tab.type("Center", "100")
  tab.press("enter")
  expect tab.is_focused("Top") and tab.count(css("dialog .alert")) == 0

  tab.paste("Top", "101\t102.5, 103\n104 105\n")
  expect ["Center", "Top", "Right", "Bottom", "Left"].map(spot => tab.value(spot))
    == ["101", "102.5", "103", "104", "105"]
}

test "a page that's left open overnight offers the new day, in the lab's own time zone" {
  tab = open_blank_tab()
  tab.set_time_zone("Asia/Seoul")
  tab.visit("/")
  wait(7h)
  tab.click("Log a wafer")
  expect tab.value(css("#entry-date")) == "2027-03-02"
}

test "two people with the form open in two tabs both get their wafer in" {
  first = open_with(Logbook())
  second = open_tab("/")
  first.click("Log a wafer")
  fill_spots(first, "100 100 100 100 100")
  log_wafer(second, "101 101 101 101 101")
  first.click("Save wafer")
  expect first.is_visible("Logged wafer #2.")
  expect first.count(css(".column")) == 2 and second.count(css(".column")) == 2
}

test "a wafer that couldn't be saved isn't said to be logged" {
  tab = open_with(Logbook())
  tab.set_storage_full(true)
  log_wafer(tab, "100 100 100 100 100")
  expect tab.is_visible("This browser couldn't save the latest change.")
  expect not tab.is_visible("Logged wafer #1.")

  // It's still on the page, so a backup can rescue it.
  expect tab.count(css(".column")) == 1
}

test "the browser asks before a wafer that couldn't be saved is left behind" {
  tab = open_with(Logbook())
  tab.set_storage_full(true)
  log_wafer(tab, "100 100 100 100 100")
  tab.click("KO")
  expect tab.browser_messages() == ["Leave site?"]
}

test "matching operators are offered, and an operator and a note lose the spaces around them" {
  tab = open_with(june_log())
  rows = ["2026-06-11,{cells_m},Minji", "2026-06-12,{cells_m},Jiho", "2026-06-13,{cells_m},Doyun"]
  import_rows(tab, rows, more_columns: ",operator")
  begin_wafer(tab, "2026-06-14", readings_m)
  tab.type("Operator", "ji")
  expect tab.texts(css("dialog [role=option]")) == ["Jiho", "Minji"]

  tab.type("Operator", "  Haeun ")
  tab.type("Note", "  ok  ")
  tab.click("Save wafer")
  expect download(tab, "Export CSV").lines()[14]
    == "14,2026-06-14,102.05,101.00,101.00,101.00,101.00,101.21,1.05,Haeun,ok,"
}
