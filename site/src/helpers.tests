// Steps that the page tests share. Their clock starts on Monday, March 1, 2027.
import json
import test_tabs { BrowserTab, css, open_tab }
import ./rules/logbook { Logbook }

// The June samples' M and T, as they're typed into the form and as a row has them.
pub const readings_m = "102.05 101 101 101 101"
pub const readings_t = "92.05 91 91 91 91"
pub const cells_m = "102.05,101,101,101,101"
pub const cells_t = "92.05,91,91,91,91"

pub fn open_with(log: Logbook) -> BrowserTab {
  tab = open_tab("/")
  tab.store(:unsent, "logbook", json.encode(log))
  tab.reload()
  tab
}

pub fn fill_spots(tab: BrowserTab, readings: Str) {
  for i, reading in readings.split(' ').list() {
    tab.type(["Center", "Top", "Right", "Bottom", "Left"][i], reading)
  }
}

pub fn log_wafer(tab: BrowserTab, readings: Str) {
  tab.click("Log a wafer")
  fill_spots(tab, readings)
  tab.click("Save wafer")
}

// Fills in the wafer form, and leaves it open.
pub fn begin_wafer(tab: BrowserTab, date: Str, readings: Str) {
  tab.click("Log a wafer")
  fill_spots(tab, readings)
  tab.type(css("#entry-date"), date)
}

pub fn log_wafer_on(tab: BrowserTab, date: Str, readings: Str) {
  begin_wafer(tab, date, readings)
  tab.click("Save wafer")
}

// From a wafer's sheet, gives a reason to strike it out, and stops short of the last click.
pub fn begin_strike(tab: BrowserTab, reason: Str) {
  tab.click("Strike out")
  tab.type("Why shouldn't this wafer count?", reason)
}

pub fn strike_out(tab: BrowserTab, number: Int, reason: Str = "Dropped") {
  tab.click("#{number}")
  begin_strike(tab, reason)
  for label in ["Strike out", "Close"] { tab.click(label) }
}

// With no `time`, the work is after that day's wafers.
pub fn start_baseline(tab: BrowserTab, work: Str, date: Str, time: Str? = none) {
  tab.click("Log maintenance")
  tab.type("What was done", work)
  tab.type("Done on", date)
  if time is some(option) { tab.type("When that day", option) }
  tab.click("Save")
}

// `name` is as the list has it, such as "Cleaning, Jun 11". This leaves the question open.
pub fn begin_removal(tab: BrowserTab, name: Str) {
  for label in ["Maintenance", "Remove {name}"] { tab.click(label) }
}

// A button of the open dialog, for when the page behind it has one with the same words.
pub fn in_dialog(label: Str) -> Text { css("dialog button", text: label) }

pub fn remove_maintenance(tab: BrowserTab, name: Str) {
  begin_removal(tab, name)
  tab.click(in_dialog("Remove"))
}

pub fn open_files(tab: BrowserTab) {
  tab.click("More")
  tab.click("Backup and spreadsheets")
}

pub fn choose(tab: BrowserTab, extension: Str, text: Str) {
  tab.add_file("log.{extension}", "text/plain", text.bytes)
  tab.type(css("input[accept^='.{extension}']"), "log.{extension}")
}

// The file has a date and five readings in each row, and then any `more_columns`.
pub fn import_rows(tab: BrowserTab, rows: [Text], more_columns: Str = "") {
  open_files(tab)
  choose(tab, "csv", "date,center,top,right,bottom,left{more_columns}\n{rows.join("\n")}")
  tab.click("Add")
}

pub fn download(tab: BrowserTab, button: Str) -> Text {
  open_files(tab)
  for label in [button, "Close"] { tab.click(label) }
  tab.downloads().last()?.text() else panic("a file was downloaded")
}

// Takes a backup of the tab's log to another browser, which has to ask about that many wafers, with
// no caution. Returns that browser's tab.
pub fn restore_elsewhere(tab: BrowserTab, wafers: Int) -> BrowserTab {
  backup = download(tab, "Download a backup")
  other = open_tab("/", browser: "laptop")
  open_files(other)
  choose(other, "json", backup)
  expect other.is_visible("Replace your log with this backup of {wafers} wafers?")
  other.click("Replace")
  other
}

// The wafers' numbers from left to right on the charts, with a bar for each pin.
pub fn timeline_of(tab: BrowserTab) -> Text {
  pins = if tab.count(css(".pin")) == 0 { [] } else { tab.bounding_boxes(css(".pin")) }
  var drawn = pins.map(box => (box, Text("|")))
  for i, box in tab.bounding_boxes(css(".column")) {
    drawn.push((box, tab.attribute(css(":nth-child({i + 1} of .column)"), "data-entry") else "?"))
  }

  drawn.sorted_by(((box, _)) => (box.x + box.width / 2.0).to_int() else 0).map(it => it.1).join(" ")
}
