import json
import test_tabs { BrowserTab, css, open_tab }
import ./helpers { begin_strike, log_wafer, open_with, remove_maintenance }
import ./rules/samples { add_daily, june_log, morning_of, settled_wafers }

with test_tabs

type Change = wafer | maintenance | limits

fn make(tab: BrowserTab, wanted: Change) {
  match wanted {
    :wafer => log_wafer(tab, "100 101 100 99 100")
    :maintenance => for label in ["Log maintenance", "Save"] { tab.click(label) }
    :limits => for label in ["Set limits", "Accept limits"] { tab.click(label) }
  }
}

test "the browser asks before a reload exactly when some change isn't saved" {
  set_time_limit(120s)
  var settled = Logbook()
  add_daily(edit settled, settled_wafers(10))
  tab = open_with(settled)
  for i, wanted in [Change.limits, :wafer, :maintenance] {
    for is_full in [true, false] {
      tab.set_storage_full(is_full)
      make(tab, wanted)
      tab.reload()
      expect tab.browser_messages().size == i + 1
    }
  }
}

test "each form says that it won't be saved exactly when the example is showing" {
  var settled = Logbook()
  add_daily(edit settled, settled_wafers(10))
  tab = open_with(settled)
  is_in_example = each(true, false)
  if is_in_example {
    for label in ["More", "See the example"] { tab.click(label) }
    make(tab, :maintenance)
    for _ in 0..10 { tab.click("Simulate a wafer") }
  }

  latest = css("tbody tr:first-child button")
  forms: List<List<Text>> = [
    ["Log a wafer"],
    ["Log maintenance"],
    ["Set limits"],
    [latest, "Strike out"],
    [latest, "Correct"],
  ]
  var warned = List<Bool>()
  for clicks in forms {
    for target in clicks { tab.click(target) }
    warned.push(tab.is_visible("This goes in the example, and won't be saved."))
    tab.press("escape")
  }

  expect warned == List.filled(forms.size, is_in_example)
}

test "a yes to removing the example's maintenance leaves my own log as it was" {
  tab = open_with(june_log())
  for label in ["More", "See the example"] { tab.click(label) }
  make(tab, :maintenance)
  remove_maintenance(tab, "Cleaning, Mar 1")
  expect not tab.is_visible("Remove Cleaning, Mar 1")

  tab.reload()
  expect tab.count(css(".column")) == 10
  expect tab.texts(css("text.limit")) == ["106.58", "95.84", "1.32", "0.78"]
  expect tab.stored(:unsent, "logbook") == json.encode(june_log())
}

test "a log with just a cleaning is still there after a look at the example" {
  tab = open_tab("/")
  tab.click("Start your own log")
  make(tab, :maintenance)
  for label in ["More", "See the example", "Back to your log"] { tab.click(label) }
  tab.reload()
  tab.click("Maintenance")
  expect tab.texts(css(".work strong")) == ["Cleaning, Mar 1"]
}

test "nothing that's done in the example changes what's saved, however little that is" {
  set_time_limit(120s)
  var cleaned = Logbook()
  cleaned.add_maintenance(morning_of(1), :cleaning)
  own: Text? =
    each(none, some(Text("oops")), some(json.encode(cleaned)), some(json.encode(june_log())))
  tab = open_tab("/")
  tab.click("Start your own log")
  tab.store(:unsent, "logbook", own)
  tab.reload()

  latest = css("tbody tr:first-child button")
  always(
    () => tab.stored(:unsent, "logbook") == own,
    () => {
      for label in ["More", "See the example"] { tab.click(label) }
      make(tab, :wafer)
      for target in [latest, "Correct", "Save wafer"] { tab.click(target) }
      begin_strike(tab, "Dropped")
      for label in ["Strike out", "Put it back", "Close"] { tab.click(label) }
      make(tab, :maintenance)
      remove_maintenance(tab, "Cleaning, Mar 1")
      make(tab, :maintenance)
      for _ in 0..10 { tab.click("Simulate a wafer") }
      make(tab, :limits)
      tab.click(if own is none { "Start your own log" } else { "Back to your log" })
    },
  )
}
