// While the browser's log can't be read, only a yes to erasing or restoring it may replace it.
import json
import test_tabs { BrowserTab, css, open_tab }
import ./helpers {
  begin_removal, begin_strike, begin_wafer, choose, in_dialog, open_files, open_with,
  start_baseline,
}
import ./rules/logbook { Logbook }
import ./rules/samples { june, june_log, shifted_log, wafer_t }
import ./rules/transfer

with test_tabs

const reason = "The log that's saved in this browser can't be read, so no change can be saved. In the ⋯ menu, download a backup, and then restore a backup or erase the log."

const file_of_m = "date,center,top,right,bottom,left\n2026-06-11,102.05,101,101,101,101"

fn misspelled() -> Text { json.encode(june_log()).replace(`"standard"`, `"standart"`) }

fn open_damaged() -> BrowserTab {
  tab = open_with(june_log())
  tab.store(:unsent, "logbook", misspelled())
  tab.reload()
  tab
}

fn log_m(tab: BrowserTab) {
  begin_wafer(tab, "2026-06-11", "102.05 101 101 101 101")
  tab.click("Save wafer")
}

fn expect_refused(tab: BrowserTab) {
  expect tab.stored(:unsent, "logbook") == misspelled()
  expect tab.texts(css("dialog .alert")) == [reason]
  tab.press("escape")
}

test "a log with a misspelled name takes no wafer, cleaning or import until it's mended" {
  earlier_tab = open_with(june_log())
  tab = open_damaged()
  log_m(tab)
  expect_refused(tab)
  start_baseline(tab, "Cleaning", "2026-06-11")
  expect_refused(tab)
  open_files(tab)
  choose(tab, "csv", file_of_m)
  expect_refused(tab)
  log_m(earlier_tab)
  expect_refused(earlier_tab)
  expect tab.texts(css("main .alert")) == [reason]

  open_files(tab)
  tab.click("Download a backup")
  backup = tab.downloads()[0].text()
  expect backup.contains(misspelled())
  choose(tab, "json", backup.replace(`"standart"`, `"standard"`))
  tab.click("Replace")
  expect tab.stored(:unsent, "logbook") == json.encode(june_log())
  expect tab.texts(css("text.limit")) == ["106.58", "95.84", "1.32", "0.78"]
  log_m(earlier_tab)
  expect tab.texts(css(".read-out")) == ["#11 · Jun 11"]
}

test "once it's erased, a new log starts at #1" {
  tab = open_damaged()
  for label in ["More", "Erase the log…", "Cancel"] { tab.click(label) }
  log_m(tab)
  expect_refused(tab)

  for label in ["More", "Erase the log…", "Erase"] { tab.click(label) }
  log_m(tab)
  expect tab.texts(css(".read-out")) == ["#1 · Jun 11"] and tab.count(css("main .alert")) == 0
}

// Each kind of change, with the button that makes it.
table Change  | button: Str {
  wafer       | "Save wafer"
  correction  | "Save wafer"
  strike      | "Strike out"
  put_back    | "Put it back"
  maintenance | "Save"
  removal     | "Remove"
  new_limits  | "Accept limits"
  kept_limits | "Keep limits"
  spreadsheet | "Add"
}

// Takes every step but the last.
fn begin(tab: BrowserTab, change: Change) {
  match change {
    :wafer => begin_wafer(tab, "2026-06-23", "102.05 101 101 101 101")
    :correction => {
      for label in ["#20", "Correct"] { tab.click(label) }
      tab.type("Center", "103")
    }
    :strike => {
      tab.click("#20")
      begin_strike(tab, "Dropped")
    }
    :put_back => tab.click("#21")
    :maintenance => tab.click("Log maintenance")
    :removal => begin_removal(tab, "Cleaning, Jun 11")
    :new_limits => tab.click("Set limits")
    :kept_limits => tab.click("Keep earlier limits")
    :spreadsheet => {
      open_files(tab)
      choose(tab, "csv", file_of_m)
    }
  }
}

// The damage comes at the last moment, so that no check that's made earlier can stand in.
test "each kind of change is saved exactly when the saved log can be read, or else says why" {
  set_time_limit(120s)
  var log = shifted_log(0, 0)
  log.set_struck(log.add_entry(june(22), wafer_t), "Dropped")
  sound = json.encode(log)
  damages: List<Text> = [
    "",
    sound.first_bytes(2_000),
    sound.replace(`"note"`, `"nope"`),
    sound.replace(`"number":2,`, `"number":1,`),
  ]

  tab = open_with(log)
  change = each(Change.all)
  for saved in damages + [sound] {
    begin(tab, change)
    tab.store(:unsent, "logbook", saved)
    tab.click(in_dialog(change.button))
    expect (tab.stored(:unsent, "logbook") == saved) == (saved != sound)
    expect tab.count(css("dialog .alert, .toast"), showing: reason) == Int(saved != sound)

    tab.store(:unsent, "logbook", sound)
    tab.reload()
  }
}

test "nor is the damaged text replaced by a tab that has a change that it couldn't save" {
  tab = open_with(june_log())
  tab.set_storage_full(true)
  start_baseline(tab, "Cleaning", "2026-06-10")
  tab.set_storage_full(false)
  tab.store(:unsent, "logbook", misspelled())
  log_m(tab)
  expect_refused(tab)
}

test "an import from the example is refused too, and the example can still be played with" {
  tab = open_damaged()
  for label in ["More", "See the example"] { tab.click(label) }
  open_files(tab)
  choose(tab, "csv", file_of_m)
  expect_refused(tab)

  log_m(tab)
  expect tab.is_visible("Logged wafer #62.") and tab.stored(:unsent, "logbook") == misspelled()
}

test "a yes replaces the damaged text, even with the very log that the tab is showing" {
  tab = open_with(june_log())
  tab.store(:unsent, "logbook", misspelled())
  if each(false, true) { tab.reload() }
  replacement = each(Logbook(), june_log())
  for (is_full, saved) in [(true, misspelled()), (false, json.encode(replacement))] {
    tab.set_storage_full(is_full)
    open_files(tab)
    choose(tab, "json", transfer.to_backup(replacement))
    tab.click("Replace")
    expect tab.stored(:unsent, "logbook") == saved
    expect (tab.count(css("main .alert")) > 0) == is_full
  }

  expect tab.stored(:unsent, "logbook.unread") == misspelled()
}
