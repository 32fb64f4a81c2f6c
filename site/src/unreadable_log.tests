// While the browser's log can't be read, the page says so, a backup has its text, and only a yes to
// erasing or restoring it may replace it.
import json
import test_tabs { BrowserTab, css, open_tab }
import ./helpers {
  begin_removal, begin_strike, begin_wafer, choose, in_dialog, log_wafer_on, open_files, open_with,
  readings_m, start_baseline,
}
import ./rules/logbook { Logbook }
import ./rules/samples { june, june_log, long_log, march_log, shifted_log, wafer_t }
import ./rules/transfer

with test_tabs

const reason = "The log that's saved in this browser can't be read, so no change can be saved. In the ⋯ menu, download a backup, and then restore a backup or erase the log."

const file_of_m = "date,center,top,right,bottom,left\n2026-06-11,102.05,101,101,101,101"

fn misspelled() -> Text { json.encode(june_log()).replace(`"standard"`, `"standart"`) }

fn open_damaged() -> BrowserTab {
  tab = open_with(june_log())
  tab.store(:unsent, "logbook", misspelled())
  tab.reload()
  tab
}

fn log_m(tab: BrowserTab) { log_wafer_on(tab, "2026-06-11", readings_m) }

fn expect_refused(tab: BrowserTab) {
  expect tab.stored(:unsent, "logbook") == misspelled()
  expect tab.texts(css("dialog .alert")) == [reason]
  tab.press("escape")
}

test "a log with a misspelled name takes no wafer, cleaning or import until it's mended" {
  earlier_tab = open_with(june_log())
  tab = open_damaged()
  log_m(tab)
  expect_refused(tab)
  start_baseline(tab, "Cleaning", "2026-06-11")
  expect_refused(tab)
  open_files(tab)
  choose(tab, "csv", file_of_m)
  expect_refused(tab)
  log_m(earlier_tab)
  expect_refused(earlier_tab)
  expect tab.texts(css("main .alert")) == [reason]

  open_files(tab)
  tab.click("Download a backup")
  backup = tab.downloads()[0].text()
  expect backup.contains(misspelled())
  choose(tab, "json", backup.replace(`"standart"`, `"standard"`))
  tab.click("Replace")
  expect tab.stored(:unsent, "logbook") == json.encode(june_log())
  expect tab.texts(css("text.limit")) == ["106.58", "95.84", "1.32", "0.78"]
  log_m(earlier_tab)
  expect tab.texts(css(".read-out")) == ["#11 · Jun 11"]
}

test "once a log that can't be read is erased, a new one starts at #1" {
  tab = open_damaged()
  for label in ["More", "Erase the log…", "Cancel"] { tab.click(label) }
  log_m(tab)
  expect_refused(tab)

  for label in ["More", "Erase the log…", "Erase"] { tab.click(label) }
  log_m(tab)
  expect tab.texts(css(".read-out")) == ["#1 · Jun 11"] and tab.count(css("main .alert")) == 0
}

// Each kind of change, with the button that makes it.
table Change  | button: Str {
  wafer       | "Save wafer"
  correction  | "Save wafer"
  strike      | "Strike out"
  put_back    | "Put it back"
  maintenance | "Save"
  removal     | "Remove"
  new_limits  | "Accept limits"
  kept_limits | "Keep limits"
  spreadsheet | "Add"
}

// Takes every step but the last.
fn begin(tab: BrowserTab, change: Change) {
  match change {
    :wafer => begin_wafer(tab, "2026-06-23", readings_m)
    :correction => {
      for label in ["#20", "Correct"] { tab.click(label) }
      tab.type("Center", "103")
    }
    :strike => {
      tab.click("#20")
      begin_strike(tab, "Dropped")
    }
    :put_back => tab.click("#21")
    :maintenance => tab.click("Log maintenance")
    :removal => begin_removal(tab, "Cleaning, Jun 11")
    :new_limits => tab.click("Set limits")
    :kept_limits => tab.click("Keep earlier limits")
    :spreadsheet => {
      open_files(tab)
      choose(tab, "csv", file_of_m)
    }
  }
}

// The damage comes at the last moment, so that no check that's made earlier can stand in.
test "each kind of change is saved exactly when the saved log can be read, or else says why" {
  set_time_limit(120s)
  var log = shifted_log(0, 0)
  log.set_struck(log.add_entry(june(22), wafer_t), "Dropped")
  sound = json.encode(log)
  damages: List<Text> = [
    "",
    sound.first_bytes(2_000),
    sound.replace(`"note"`, `"nope"`),
    sound.replace(`"number":2,`, `"number":1,`),
  ]

  tab = open_with(log)
  change = each(Change.all)
  for saved in damages + [sound] {
    begin(tab, change)
    tab.store(:unsent, "logbook", saved)
    tab.click(in_dialog(change.button))
    expect (tab.stored(:unsent, "logbook") == saved) == (saved != sound)
    expect tab.count(css("dialog .alert, .toast"), showing: reason) == Int(saved != sound)

    tab.store(:unsent, "logbook", sound)
    tab.reload()
  }
}

test "a tab that has a change that it couldn't save doesn't replace a damaged log" {
  tab = open_with(june_log())
  tab.set_storage_full(true)
  start_baseline(tab, "Cleaning", "2026-06-10")
  tab.set_storage_full(false)
  tab.store(:unsent, "logbook", misspelled())
  log_m(tab)
  expect_refused(tab)
}

test "a damaged log refuses an import from the example, which can still be played with" {
  tab = open_damaged()
  for label in ["More", "See the example"] { tab.click(label) }
  open_files(tab)
  choose(tab, "csv", file_of_m)
  expect_refused(tab)

  log_m(tab)
  expect tab.is_visible("Logged wafer #62.") and tab.stored(:unsent, "logbook") == misspelled()
}

test "a yes replaces the damaged text, even with the very log that the tab is showing" {
  tab = open_with(june_log())
  tab.store(:unsent, "logbook", misspelled())
  if each(false, true) { tab.reload() }
  replacement = each(Logbook(), june_log())
  for (is_full, saved) in [(true, misspelled()), (false, json.encode(replacement))] {
    tab.set_storage_full(is_full)
    open_files(tab)
    choose(tab, "json", transfer.to_backup(replacement))
    tab.click("Replace")
    expect tab.stored(:unsent, "logbook") == saved
    expect (tab.count(css("main .alert")) > 0) == is_full
  }

  expect tab.stored(:unsent, "logbook.unread") == misspelled()
}

test "a damaged log is reported, and isn't hidden behind the example" {
  tab = open_tab("/")
  tab.store(:unsent, "logbook", each("oops", `{"baselines":[]}`))
  tab.reload()
  expect tab.has_text(css("main .alert"), "can't be read")
}

test "a log that's damaged in the browser isn't charted, and its text outlasts a restore" {
  damaged = json.encode(long_log()).replace(`"reach":1.06`, `"reach":-1.06`)
  tab = open_tab("/")
  tab.store(:unsent, "logbook", damaged)
  tab.reload()
  expect tab.has_text(css("main .alert"), "can't be read") and tab.count(css(".column")) == 0

  open_files(tab)
  choose(tab, "json", transfer.to_backup(long_log()))
  tab.click("Replace")
  expect tab.count(css("main .alert")) == 0 and tab.count(css(".column")) == 22
  expect tab.stored(:unsent, "logbook.unread") == damaged
}

test "the backup of a log that can't be read has its text, and restores once that's mended" {
  tab = open_tab("/")
  tab.store(:unsent, "logbook", json.encode(long_log()).replace(`"reach":1.06`, `"reach":-1.06`))
  tab.reload()
  open_files(tab)
  tab.click("Download a backup")

  choose(tab, "json", tab.downloads()[0].text().replace(`"reach":-1.06`, `"reach":1.06`))
  tab.click("Replace")
  expect tab.count(css(".column")) == 22
  expect tab.stored(:unsent, "logbook") == json.encode(long_log())
}

test "however the saved log is damaged, the backup has all that's left of it" {
  sound = json.encode(long_log())
  damaged = each(Text("oops"), Text(sound.first_bytes(2_000)), sound.replace(`"id":3`, `"id":2`))
  tab = open_with(long_log())
  tab.store(:unsent, "logbook", damaged)

  // A tab that was open has the sound log until it's reloaded.
  for i, left in [sound, damaged] {
    open_files(tab)
    tab.click("Download a backup")
    expect tab.downloads()[i].text().contains(left)
    expect tab.is_enabled("Export CSV") == (left == sound)
    tab.reload()
  }
}

test "a damaged name in the browser's log doesn't let its limits be set again" {
  tab = open_tab("/")
  tab.store(:unsent, "logbook", json.encode(march_log()).replace(`"standard"`, `"standart"`))
  tab.reload()
  expect not tab.is_visible("Set limits") and tab.has_text(css("main .alert"), "can't be read")
}

test "damage to any name in the browser's log is reported" {
  var log = long_log()
  log.set_struck(11, "Dropped")
  sound = json.encode(log)
  names = Set.of(sound.split('"').list().filter(part => sound.contains("\"{part}\":")))
  expect names.has("standard") and names.has("struck_because")

  tab = open_with(log)
  var unnoticed = List<Text>()
  for name in names {
    tab.store(:unsent, "logbook", sound.replace("\"{name}\":", "\"{name}x\":"))
    if tab.count(css("main .alert"), showing: "can't be read") == 0 { unnoticed.push(name) }
  }

  expect unnoticed == []
  tab.store(:unsent, "logbook", sound)
  expect tab.count(css("main .alert")) == 0
}
