import test_tabs { css }
import time { Date }
import ./helpers {
  cells_t, choose, download, import_rows, log_wafer, open_files, open_with, remove_maintenance,
  strike_out,
}
import ./rules/entry { Mark }
import ./rules/logbook { Logbook }
import ./rules/samples { add_daily, day, june_log, march_log, morning_of, settled_wafers, wafer_of }

with test_tabs

test "an empty log says how to begin" {
  expect open_with(Logbook()).is_visible("Begin with this morning's test wafer")
}

test "limits are offered from the tenth wafer that counts" {
  var log = Logbook()
  add_daily(edit log, settled_wafers(10))
  log.set_struck(3, "Dropped")
  tab = open_with(log)
  expect tab.has_text(css(".banner p"), "It has 9 wafers.") and tab.count(css(".filled")) == 9
  expect tab.is_visible("No wafer yet today") and not tab.is_visible("Set limits")

  log_wafer(tab, "100 101 100 99 100")
  expect tab.is_visible("Set limits") and not tab.is_visible("No wafer yet today")
}

test "the banner follows the latest wafer, while the list keeps the earlier warning" {
  tab = open_with(march_log())
  log_wafer(tab, "104 105 104 103 104")
  expect tab.texts(css(".banner h2")) == ["A warning on the latest wafer (#11 · Mar 1)"]
  expect tab.is_visible("Average: High outlier. Both the center and the edge got thicker.")

  log_wafer(tab, "100 101 100 99 100")
  expect tab.texts(css(".banner h2")) == ["Only ordinary scatter"]
  expect tab.count(css(".finding")) == 1
}

test "the latest wafer is the latest by date that counts, and not the last to be typed in" {
  var log = march_log()
  add_daily(edit log, [wafer_of(104, tilt: 3), wafer_of(100)])
  log.set_struck(12, "Dropped")
  log.add_entry(day(5), wafer_of(100))
  expect open_with(log).texts(css(".banner h2"))
    == ["2 warnings on the latest wafer (#11 · Mar 11, 2021)"]
}

test "an old baseline's last warning keeps its own limit, and isn't current" {
  var log = march_log()
  add_daily(edit log, [wafer_of(104)])
  log.add_maintenance(morning_of(12), :recipe_change, starts_baseline: true)
  for _ in 0..5 {
    add_daily(edit log, [wafer_of(201, tilt: 1), wafer_of(199, tilt: 2)])
  }

  log.accept(1, log.entries_of(1))
  tab = open_with(log)
  expect tab.texts(css(".banner h2")) == ["Only ordinary scatter"]

  tab.click(css(".finding .heading"))
  expect tab.is_visible("This wafer is above the upper limit of 102.66 nm.")
}

test "the banner says so if every wafer is struck out, and still asks for today's" {
  var log = march_log()
  for number in 1..=10 { log.set_struck(number, "Bad gauge") }
  tab = open_with(log)
  expect tab.texts(css(".banner h2")) == ["Every wafer of Baseline 1 is struck out"]
  expect tab.is_visible("No wafer yet today")

  log_wafer(tab, "100 101 100 99 100")
  expect tab.texts(css(".banner h2")) == ["Only ordinary scatter"]
}

const tomorrow = Date { year: 2027, month: 3, day: 2 }

test "a wafer that's dated in the future doesn't pass off today's outlier as ordinary scatter" {
  var log = march_log()
  log.add_entry(tomorrow, wafer_of(100))
  tab = open_with(log)
  log_wafer(tab, "110 111 110 109 110")
  expect tab.texts(css(".banner h2")) == ["A wafer is dated in the future (#11 · Mar 2)"]

  strike_out(tab, 11, reason: "Wrong date")
  expect tab.texts(css(".banner h2")) == ["A warning on the latest wafer (#12 · Mar 1)"]
}

test "a baseline that starts in the future isn't taken for today's" {
  var log = march_log()
  log.add_maintenance(Mark { date: tomorrow, after_serial: 0 }, :cleaning, starts_baseline: true)
  tab = open_with(log)
  log_wafer(tab, "110 111 110 109 110")
  expect tab.texts(css(".banner h2")) == ["A baseline starts in the future (Cleaning, Mar 2)"]

  remove_maintenance(tab, "Cleaning, Mar 2")
  expect tab.texts(css(".banner h2")) == ["A warning on the latest wafer (#11 · Mar 1)"]
}

test "a log in any state has one banner, which asks for today's wafer" {
  var log = Logbook()
  add_daily(edit log, settled_wafers(10) + [wafer_of(104)])
  if each(true, false) { log.accept(0, log.entries_of(0)[..10]) }
  if each(true, false) {
    log.add_maintenance(morning_of(11), :cleaning, starts_baseline: true)
  }

  for number in each(1, 11, 12)..12 { log.set_struck(number, "Bad gauge") }
  expect open_with(log).count(css(".banner"), showing: "No wafer yet today") == 1
}

test "a struck wafer that's dated in the future raises no doubt until it's put back" {
  tab = open_with(june_log())
  import_rows(tab, ["2026-06-11,{cells_t},Late"], more_columns: ",note")
  remarks = css("tbody tr:first-child td:last-child")
  expect tab.texts(remarks) == ["Average: Low outlier Late"]
  strike_out(tab, 11, reason: "Dropped")
  expect tab.texts(remarks) == ["Struck out Dropped"]

  backup = download(tab, "Download a backup")
  open_files(tab)
  choose(tab, "json", backup.replace("2026-06-11", "2028-06-11"))
  expect tab.is_visible("Replace your log with this backup of 11 wafers?")
  tab.click("Replace")
  expect tab.texts(css(".banner h2")) == ["Only ordinary scatter"]

  for label in ["#11", "Put it back"] { tab.click(label) }
  expect tab.texts(css(".banner h2")) == ["A wafer is dated in the future (#11 · Jun 11, 2028)"]
}
