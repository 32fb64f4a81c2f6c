// Steps that the page tests share. Their clock starts on Monday, March 1, 2027.
import json
import test_tabs { BrowserTab, open_tab }
import ./rules/logbook { Logbook }

pub fn open_with(log: Logbook) -> BrowserTab {
  tab = open_tab("/")
  tab.store(:unsent, "logbook", json.encode(log))
  tab.reload()
  tab
}

pub fn fill_spots(tab: BrowserTab, readings: Str) {
  for i, reading in readings.split(' ').list() {
    tab.type(["Center", "Top", "Right", "Bottom", "Left"][i], reading)
  }
}

pub fn log_wafer(tab: BrowserTab, readings: Str) {
  tab.click("Log a wafer")
  fill_spots(tab, readings)
  tab.click("Save wafer")
}
