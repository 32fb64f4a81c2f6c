// While the browser's log can't be read, only a yes to erasing or restoring it may replace it.
import json
import test_tabs { BrowserTab, css, open_tab }
import ./helpers { begin_wafer, choose, log_cleaning, open_sheet, open_with }
import ./rules/samples { june_log }

with test_tabs

const reason = "The log that's saved in this browser can't be read, so no change can be saved. In the ⋯ menu, download a backup, and then restore a backup or erase the log."

const file_of_m = "date,center,top,right,bottom,left\n2026-06-11,102.05,101,101,101,101"

fn misspelled() -> Text { json.encode(june_log()).replace(`"standard"`, `"standart"`) }

fn open_damaged() -> BrowserTab {
  tab = open_with(june_log())
  tab.store(:unsent, "logbook", misspelled())
  tab.reload()
  tab
}

fn log_m(tab: BrowserTab) {
  begin_wafer(tab, "2026-06-11", "102.05 101 101 101 101")
  tab.click("Save wafer")
}

fn expect_refused(tab: BrowserTab) {
  expect tab.stored(:unsent, "logbook") == misspelled()
  expect tab.texts(css("dialog .alert")) == [reason]
  tab.press("escape")
}

test "a log with a misspelled name takes no wafer, cleaning or import until it's mended" {
  earlier_tab = open_with(june_log())
  tab = open_damaged()
  log_m(tab)
  expect_refused(tab)
  log_cleaning(tab, "2026-06-11")
  expect_refused(tab)
  open_sheet(tab)
  choose(tab, "csv", file_of_m)
  expect_refused(tab)
  log_m(earlier_tab)
  expect_refused(earlier_tab)
  expect tab.texts(css("main .alert")) == [reason]

  open_sheet(tab)
  tab.click("Download a backup")
  backup = tab.downloads()[0].text()
  expect backup.contains(misspelled())
  choose(tab, "json", backup.replace(`"standart"`, `"standard"`))
  tab.click("Replace")
  expect tab.stored(:unsent, "logbook") == json.encode(june_log())
  expect tab.texts(css("text.limit")) == ["106.58", "95.84", "1.32", "0.78"]
  log_m(earlier_tab)
  expect tab.texts(css(".read-out")) == ["#11 · Jun 11"]
}

test "once it's erased, a new log starts at #1" {
  tab = open_damaged()
  for label in ["More", "Erase the log…", "Cancel"] { tab.click(label) }
  log_m(tab)
  expect_refused(tab)

  for label in ["More", "Erase the log…", "Erase"] { tab.click(label) }
  log_m(tab)
  expect tab.texts(css(".read-out")) == ["#1 · Jun 11"] and tab.count(css("main .alert")) == 0
}
