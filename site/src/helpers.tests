// Steps that the page tests share. Their clock starts on Monday, March 1, 2027.
import json
import test_tabs { BrowserTab, css, open_tab }
import ./rules/logbook { Logbook }

pub fn open_with(log: Logbook) -> BrowserTab {
  tab = open_tab("/")
  tab.store(:unsent, "logbook", json.encode(log))
  tab.reload()
  tab
}

pub fn fill_spots(tab: BrowserTab, readings: Str) {
  for i, reading in readings.split(' ').list() {
    tab.type(["Center", "Top", "Right", "Bottom", "Left"][i], reading)
  }
}

pub fn log_wafer(tab: BrowserTab, readings: Str) {
  tab.click("Log a wafer")
  fill_spots(tab, readings)
  tab.click("Save wafer")
}

pub fn open_sheet(tab: BrowserTab) {
  tab.click("More")
  tab.click("Backup and spreadsheets")
}

pub fn choose(tab: BrowserTab, extension: Str, text: Str) {
  tab.add_file("log.{extension}", "text/plain", text.bytes)
  tab.type(css("input[accept^='.{extension}']"), "log.{extension}")
}

// It starts a baseline. With no `time`, it's after that day's wafers.
pub fn log_cleaning(tab: BrowserTab, date: Str, time: Str? = none) {
  tab.click("Log maintenance")
  tab.type("Done on", date)
  if time is some(option) { tab.type("When that day", option) }
  tab.click("Save")
}

// Fills in the wafer form, and leaves it open.
pub fn begin_wafer(tab: BrowserTab, date: Str, readings: Str) {
  tab.click("Log a wafer")
  fill_spots(tab, readings)
  tab.type(css("#entry-date"), date)
}

// The wafers' numbers from left to right on the charts, with a bar for each pin.
pub fn timeline_of(tab: BrowserTab) -> Text {
  pins = if tab.count(css(".pin")) == 0 { [] } else { tab.bounding_boxes(css(".pin")) }
  var drawn = pins.map(box => (box, Text("|")))
  for i, box in tab.bounding_boxes(css(".column")) {
    drawn.push((box, tab.attribute(css(":nth-child({i + 1} of .column)"), "data-entry") else "?"))
  }

  drawn.sorted_by(((box, _)) => (box.x + box.width / 2.0).to_int() else 0).map(it => it.1).join(" ")
}
