import clock { FakeClock }
import test_tabs { BrowserTab, css, wait }
import time { Date }
import ./helpers { choose, fill_spots, log_wafer, open_files, open_with }
import ./rules/entry { Mark }
import ./rules/samples { march_log, wafer_of }
import ./rules/transfer

// It's ten seconds before the end of March 1, 2027.
with Clock = FakeClock { ms: 1_803_945_590_000 }, test_tabs

// A page test can't put the computer to sleep. Waking leaves the page in just this state, in which
// the day has changed and no timer has run since.
fn open_as_the_day_changes() -> BrowserTab {
  tab = open_with(march_log())
  wait(15s)
  tab
}

test "a wafer that's logged as the computer wakes gets the new day's date" {
  tab = open_as_the_day_changes()
  log_wafer(tab, "100 101 100 99 100")
  expect tab.texts(css(".read-out")) == ["#11 · Mar 2"]
}

test "each dialog that uses the date has the new day's" {
  tab = open_as_the_day_changes()
  opener = each("Log maintenance", "Log a wafer", "More")
  tab.click(opener)
  if opener == "More" {
    tab.click("Backup and spreadsheets")
    tab.click("Download a backup")
    expect tab.downloads()[0].name == "test-wafers-2027-03-02.json"
  } else {
    expect tab.value(css("dialog [type=date]")) == "2027-03-02"
  }
}

type Way = wafer_form | maintenance_form | spreadsheet

fn enter(tab: BrowserTab, way: Way, date: Str) {
  match way {
    :wafer_form => {
      tab.click("Log a wafer")
      fill_spots(tab, "100 101 100 99 100")
      tab.type(css("#entry-date"), date)
      tab.click("Save wafer")
    }
    :maintenance_form => {
      for label in ["Log maintenance", "Start a new baseline"] { tab.click(label) }
      tab.type("Done on", date)
      tab.click("Save")
    }
    :spreadsheet => {
      open_files(tab)
      choose(tab, "csv", "date,center,top,right,bottom,left\n{date},1,1,1,1,1")
      if tab.is_visible("Add") { tab.click("Add") }
    }
  }
}

test "each way into the log takes a date exactly when it's from 2000 through today" {
  set_time_limit(120s)
  tab = open_as_the_day_changes()
  way = each(Way.wafer_form, :maintenance_form, :spreadsheet)
  var taken = List<Text>()
  for date in ["0026-06-11", "1926-06-11", "1999-12-31", "2000-01-01", "2027-03-02", "2027-03-03"] {
    enter(tab, way, date)
    if (tab.stored(:unsent, "logbook") else "").contains(date) {
      taken.push(date)
    } else {
      expect tab.count(css("dialog .alert.danger")) == 1
      tab.press("escape")
    }
  }

  expect taken == ["2000-01-01", "2027-03-02"]
}

test "a log that has early dates and a repeated wafer opens as it is, and can be corrected" {
  early = Date { year: 26, month: 6, day: 11 }
  var log = march_log()
  for _ in 0..2 { log.add_entry(early, wafer_of(100)) }
  log.add_maintenance(Mark { date: early, after_serial: 11 }, :cleaning)
  expect transfer.from_backup(transfer.to_backup(log)) == log

  tab = open_with(log)
  expect tab.count(css(".column")) == 12 and tab.count(css(".pin")) == 1
  for label in ["#12", "Correct"] { tab.click(label) }
  tab.type("Center", "101")
  tab.click("Save wafer")
  expect tab.has_text(css("dialog"), "Corrected from 100.00")
}
