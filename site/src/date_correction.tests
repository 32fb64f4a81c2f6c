// Correcting a wafer's date, from the form to all that follows it.
import test_tabs { BrowserTab, css, open_tab }
import time { Date }
import ./helpers {
  choose, download, fill_spots, log_wafer_on, open_files, open_with, readings_m, readings_t,
  restore_elsewhere, start_baseline, strike_out, timeline_of,
}
import ./rules/logbook { Logbook }
import ./rules/samples { domed, june, june_log, kept_log, start, wafer_m, wafer_t, with_wafers }
import ./rules/transfer
import ./rules/wafer { Nm }

with test_tabs

const first_ten = "1 2 3 4 5 6 7 8 9 10"

// Leaves the form open.
fn begin_correction(tab: BrowserTab, number: Int, date: Str) {
  for label in ["#{number}", "Correct"] { tab.click(label) }
  tab.type(css("#entry-date"), date)
}

fn correct_date(tab: BrowserTab, number: Int, date: Str) {
  begin_correction(tab, number, date)
  for label in ["Save wafer", "Close"] { tab.click(label) }
}

// The date on a wafer's sheet, and then all that it was corrected from.
fn history_of(tab: BrowserTab, number: Int) -> List<Text> {
  tab.click("#{number}")
  lines = tab.texts(css("dialog hgroup p, dialog .stack > small"))
  tab.click("Close")
  lines
}

test "the charts, banner, table and export follow a corrected date, in any copy of the log" {
  set_time_limit(240s)
  tab = open_with(with_wafers(june_log(), [wafer_m, wafer_t, wafer_m], on: [11, 13, 13].map(june)))
  expect tab.texts(css(".banner h2")) == ["Only ordinary scatter"]
  old_export = download(tab, "Export CSV")

  correct_date(tab, 13, "2026-06-12")
  expect_thirteen_on_june_12(tab)
  tab.reload()
  expect_thirteen_on_june_12(tab)

  other = restore_elsewhere(tab, 13)
  expect_thirteen_on_june_12(other)

  open_files(other)
  choose(other, "csv", old_export)
  expect other.texts(css("dialog .alert")) == ["That file has no new wafers."]
}

fn expect_thirteen_on_june_12(tab: BrowserTab) {
  expect timeline_of(tab) == "{first_ten} 11 13 12"
  expect tab.texts(css(".banner h2")) == ["A warning on the latest wafer (#12 · Jun 13)"]
  expect tab.texts(css("tbody tr:first-child td"))[..2] == ["#13", "2026-06-12"]
  expect download(tab, "Export CSV").contains("\n13,2026-06-12,102.05,")
  expect history_of(tab, 13)
    == ["Friday, June 12, 2026", "Date corrected from Saturday, June 13, 2026"]
}

test "a corrected date can make a climb and end it, and each earlier date is listed" {
  wafers = [98, 99, 101, 102, 103, 100].map(edge => domed(Nm(edge) + 1.05, Nm(edge)))
  tab = open_with(with_wafers(june_log(), wafers, on: [11, 12, 14, 15, 16, 17].map(june)))
  expect tab.count(css(".finding")) == 0

  correct_date(tab, 16, "2026-06-13")
  expect tab.texts(css(".finding .heading strong")) == ["Average: Steady climb"]
  expect tab.texts(css(".finding .heading small")) == ["#11–12, #16, #13–15 · Jun 11 – Jun 16"]

  correct_date(tab, 16, "2026-06-18")
  expect tab.count(css(".finding")) == 0
  expect history_of(tab, 16) == [
    "Thursday, June 18, 2026",
    "Date corrected from Wednesday, June 17, 2026",
    "Date corrected from Saturday, June 13, 2026",
  ]
}

test "a wafer goes last on its new day, and one whose date is left alone doesn't move" {
  set_time_limit(240s)
  tab = open_with(with_wafers(june_log(), [wafer_m, wafer_m, wafer_m], on: [11, 12, 12].map(june)))
  correct_date(tab, 11, "2026-06-12")
  expect timeline_of(tab) == "{first_ten} 12 13 11"

  log_wafer_on(tab, "2026-06-12", readings_m)

  // A date that's changed and changed back has been left alone.
  begin_correction(tab, 12, "2026-06-13")
  tab.type(css("#entry-date"), "2026-06-12")
  tab.type("Note", "Checked twice")
  tab.click("Save wafer")
  expect tab.has_text(css("dialog"), "Checked twice")
  tab.click("Close")
  expect timeline_of(tab) == "{first_ten} 12 13 11 14"
  expect history_of(tab, 12) == ["Friday, June 12, 2026"]
}

test "a wafer that's moved to the day of a cleaning is saved only with a side, and is judged there" {
  set_time_limit(240s)
  var log = with_wafers(june_log(), [wafer_t, wafer_m])
  start(edit log, :cleaning, 12)
  log.add_entry(june(12), wafer_m)
  tab = open_with(log)
  saved = tab.stored(:unsent, "logbook")
  begin_correction(tab, 11, "2026-06-12")
  tab.click("Save wafer")
  expect tab.texts(css("dialog .alert")) == ["Choose when it was coated."]
  expect tab.stored(:unsent, "logbook") == saved

  if each(true, false) {
    for label in ["Before Cleaning, in Baseline 1", "Save wafer"] { tab.click(label) }
    expect timeline_of(tab) == "{first_ten} 12 11 | 13"
    expect tab.texts(css(".finding .heading")) == ["Average: Low outlier #11 · Jun 12"]
    expect tab.texts(css(".banner h2")) == ["Baseline 2: Can't tell yet"]
  } else {
    for label in ["After Cleaning, in Baseline 2", "Save wafer"] { tab.click(label) }
    expect timeline_of(tab) == "{first_ten} 12 | 13 11"
    expect tab.texts(css(".finding .heading"))
      == ["Average: Low outlier #11 · Jun 12 Provisional, against Baseline 1 Now"]
    expect tab.texts(css(".banner h2")) == ["Baseline 2: Not back"]
  }
}

test "a cleaning stays where it was when the wafer that it came after is moved" {
  set_time_limit(240s)
  tab = open_with(with_wafers(june_log(), [wafer_m, wafer_m], on: [11, 11].map(june)))
  start_baseline(tab, "Cleaning", "2026-06-11", time: "After wafer #11")
  correct_date(tab, 11, "2026-06-13")
  expect timeline_of(tab) == "{first_ten} | 12 11"

  tab.click("Baselines")
  expect tab.texts(css(".baseline > div small"))
    == ["Cleaning, Jun 11 · 2 wafers", "10 wafers", "Learned from #1–10"]
}

test "a date that a new wafer couldn't have is refused, along with the rest of the correction" {
  (date, problem) = each(
    ("2027-03-02", "That date is in the future."),
    ("1999-12-31", "That date is before 2000."),
    ("", "Enter the date."),
  )
  tab = open_with(with_wafers(june_log(), [wafer_m]))
  saved = tab.stored(:unsent, "logbook")
  begin_correction(tab, 11, date)
  fill_spots(tab, readings_t)
  tab.click("Save wafer")
  expect tab.texts(css("dialog .alert")) == [problem]
  expect tab.stored(:unsent, "logbook") == saved

  tab.click("Cancel")
  expect tab.texts(css("dialog dd"))[..2] == ["102.05", "101.00"]
  tab.click("Close")
  expect history_of(tab, 11) == ["Thursday, June 11, 2026"]
}

type Meddling = move | strike | clean

test "nothing is saved if another tab changes the wafer, or its new day, while the form is open" {
  set_time_limit(120s)
  tab = open_with(with_wafers(june_log(), [wafer_m]))
  begin_correction(tab, 11, "2026-06-13")
  fill_spots(tab, "920.5 91 91 91 91")
  tab.click("Save wafer")

  other = open_tab("/")
  match each(Meddling.all) {
    :move => correct_date(other, 11, each("2026-06-12", "2026-06-13"))
    :strike => {
      strike_out(other, 11)
      other.click("#11")
      expect other.is_visible("Put it back") and not other.is_visible("Correct")
    }
    :clean => start_baseline(other, "Cleaning", "2026-06-13")
  }

  saved = other.stored(:unsent, "logbook")
  tab.click("Yes, save it")
  expect tab.texts(css("dialog .alert"))
    == ["Nothing was saved, because the log has been changed in another tab."]
  expect tab.stored(:unsent, "logbook") == saved
}

test "a form that leaves the date alone doesn't undo another tab's correction of it" {
  tab = open_with(with_wafers(june_log(), [wafer_m]))
  for label in ["#11", "Correct"] { tab.click(label) }
  fill_spots(tab, readings_t)
  correct_date(open_tab("/"), 11, "2026-06-12")
  tab.click("Save wafer")
  expect tab.has_text(css("dialog .alert"), "another tab")

  for label in ["Cancel", "Close"] { tab.click(label) }
  expect history_of(tab, 11)
    == ["Friday, June 12, 2026", "Date corrected from Thursday, June 11, 2026"]
}

test "a future date may be left alone, and correcting it lets the banner judge the machine" {
  var log = june_log()
  log.add_entry(Date { year: 2028, month: 6, day: 11 }, wafer_m)
  tab = open_with(Logbook())
  open_files(tab)
  choose(tab, "json", transfer.to_backup(log))
  for label in ["Replace", "#11", "Correct"] { tab.click(label) }
  tab.type("Note", "Checked twice")
  tab.click("Save wafer")
  expect tab.has_text(css("dialog"), "Checked twice")
  tab.click("Close")
  expect tab.texts(css(".banner h2")) == ["A wafer is dated in the future (#11 · Jun 11, 2028)"]
  expect tab.texts(css(".banner p"))
    == ["Check this computer's date. If it's right, correct that wafer's date."]

  correct_date(tab, 11, "2026-06-11")
  expect tab.texts(css(".banner h2")) == ["Only ordinary scatter"]
}

test "a wafer that limits rest on can't leave their baseline, but can move within it" {
  (number, outside, inside, reason) = each(
    (10, "2026-06-12", "2026-06-09", "Baseline 1 learned its limits from this wafer"),
    (
      12,
      "2026-06-09",
      "2026-06-20",
      "The limits that Baseline 2 kept were confirmed by this wafer",
    ),
  )
  tab = open_with(kept_log())
  saved = tab.stored(:unsent, "logbook")
  begin_correction(tab, number, outside)
  fill_spots(tab, readings_t)
  tab.click("Save wafer")
  expect tab.texts(css("dialog .alert")) == ["{reason}, so it has to stay in that baseline."]
  expect tab.stored(:unsent, "logbook") == saved

  tab.type(css("#entry-date"), inside)
  tab.click("Save wafer")
  tab.reload()
  expect history_of(tab, number).size == 3
  expect tab.texts(css("text.limit")) == ["106.58", "95.84", "1.32", "0.78"]
}
