import json
import test_tabs { BrowserTab, css, open_tab }
import ./helpers {
  begin_strike, choose, fill_spots, log_wafer, log_wafer_on, open_files, open_with, readings_m,
}
import ./rules/logbook { Logbook }
import ./rules/samples { day, june, june_log, march_log, wafer_m, wafer_of }
import ./rules/transfer

with test_tabs

fn click_point(tab: BrowserTab, number: Int) { tab.click(css(".column[data-entry='{number}']")) }

test "a warning's entry opens, and striking it out lifts the warning until it's put back" {
  tab = open_with(march_log())
  log_wafer(tab, "104 105 104.5 103 103.5")
  tab.click(css(".culprit"))
  expect tab.texts(css("dialog dd"))
    == ["104.00", "105.00", "104.50", "103.00", "103.50", "104.00 nm", "2.00 nm", "104.00 nm"]
  expect tab.texts(css("dialog .badge")) == ["Average: High outlier"]

  tab.click("Strike out")
  expect tab.is_disabled("Strike out")
  tab.click("Cancel")
  begin_strike(tab, "Wrong recipe")
  tab.click("Strike out")
  expect tab.is_visible("Struck out: Wrong recipe") and tab.count(css(".finding")) == 0

  tab.click("Put it back")
  expect tab.count(css(".finding")) == 1
}

test "correcting a wafer that set the limits keeps its old readings, and the limits too" {
  tab = open_with(march_log())
  click_point(tab, 3)
  tab.click("Correct")
  expect tab.value("Top") == "101.50"
  fill_spots(tab, "110 111 110 109 110")
  tab.click("Save wafer")

  expect tab.is_visible("Corrected from 100.50, 101.50, 100.50, 99.50, 100.50")
  expect tab.texts(css("dialog .badge")) == ["Average: High outlier"]
  expect tab.texts(css("text.limit")) == ["102.66", "97.34", "3.26", "1.14"]
  expect tab.count(css(".column")) == 10
}

test "a correction that's abandoned changes nothing, and doesn't leak into the next form" {
  tab = open_with(march_log())
  click_point(tab, 3)
  tab.click("Correct")
  tab.type("Center", "99")
  tab.click("Cancel")
  expect tab.texts(css("dialog dd"))[0] == "100.50"

  tab.click("Close")
  tab.click("Log a wafer")
  expect tab.value("Center") == ""
}

test "a correction doesn't overwrite one that another tab made meanwhile" {
  slow = open_with(march_log())
  quick = open_tab("/")
  for (tab, reading) in [(slow, "99"), (quick, "101")] {
    click_point(tab, 3)
    tab.click("Correct")
    tab.type("Center", reading)
  }

  quick.click("Save wafer")
  slow.click("Save wafer")
  expect slow.has_text(css("dialog .alert"), "another tab")
  expect quick.texts(css("dialog dd"))[0] == "101.00"
}

test "the keyboard can find out a wafer's edge" {
  tab = open_with(march_log())
  log_wafer(tab, "104 105 104.5 103 102.5")
  tab.press_in("#11", "enter")
  expect tab.texts(css("dialog .figures > div")).has("Edge 103.75 nm")
}

test "a wafer's sheet has every figure that pointing at it reads out" {
  tab = open_tab("/")
  tab.hover(css(".column[data-entry='55']"))
  pointed = tab.texts(css(".figure"))
  expect not pointed.is_empty()

  tab.press_in("#55", "enter")
  listed = tab.texts(css("dialog .figures > div"))
  expect pointed.filter(figure => not listed.any(it => figure.starts_with(it))) == []
}

test "a wafer can be corrected whatever its date" {
  var log = march_log()

  // These are in the year 22, today, tomorrow and in a century.
  log.add_entry(day(each(-730_000, 2192, 2193, 38_717)), wafer_of(100))
  tab = open_with(log)
  for label in ["#11", "Correct"] { tab.click(label) }
  tab.type("Center", "101")
  tab.click("Save wafer")
  expect tab.is_visible("Corrected from 100.00, 101.10, 100.00, 98.90, 100.00")
}

fn type_a_period(tab: BrowserTab, field: Str) { tab.type(field, "{tab.value(field)}.") }

test "an operator and a note of two lines don't run together when they're corrected" {
  set_time_limit(120s)
  (line_end, is_from_backup) = (each("\n", "\r\n"), each(false, true))
  (operator, note) = ("Kim{line_end}Lee", "flow 20{line_end}5 min late")
  tab = open_with(june_log())
  open_files(tab)
  if is_from_backup {
    var log = june_log()
    log.add_entry(june(11), wafer_m, operator: operator, note: note)
    choose(tab, "json", transfer.to_backup(log))
    tab.click("Replace")
  } else {
    header = "date,center,top,right,bottom,left,operator,note"
    choose(
      tab,
      "csv",
      "{header}{line_end}2026-06-11,102.05,101,101,101,101,\"{operator}\",\"{note}\"",
    )
    tab.click("Add")
  }

  for label in ["#11", "Correct"] { tab.click(label) }
  for field in ["Operator", "Note"] { type_a_period(tab, field) }
  tab.click("Save wafer")
  expect tab.texts(css("dialog p")) == ["Thursday, June 11, 2026 · Kim Lee.", "flow 20 5 min late."]
}

// These are all the characters that end a line in Unicode, and a tab.
const gaps = "\n\r\u{b}\u{c}\u{85}\u{2028}\u{2029}\t"

fn words_of(text: Str) -> List<Text> {
  var spaced = Text(text)
  for gap in gaps.chars { spaced = spaced.replace("{gap}", " ") }
  spaced.words().list().map(word => Text(word))
}

type Editing = untouched | typed_in | picked_and_typed_in

test "a correction keeps apart whatever was apart, and leaves alone what isn't touched" {
  set_time_limit(120s)
  var text = "0"
  for first in gaps.chars {
    for second in gaps.chars { text.add("{first}1{first}{second}2") }
  }

  var log = june_log()
  log.add_entry(june(11), wafer_m, operator: text, note: text)
  tab = open_with(log)
  for label in ["#11", "Correct"] { tab.click(label) }
  tab.type("Center", "102")
  editing = each(Editing.all)
  if editing == :picked_and_typed_in {
    tab.type("Operator", "0")
    for key in ["down", "enter"] { tab.press(key) }
  }

  if editing != :untouched {
    for field in ["Operator", "Note"] {
      for key in ["end", "."] { tab.press_in(field, key) }
    }
  }

  tab.click("Save wafer")
  saved = json.decode<Logbook>(tab.stored(:unsent, "logbook") else "").entries[10]
  expect saved.wafer.center == 102
  for now in [saved.operator, saved.note] {
    if editing == :untouched {
      expect now == text
    } else {
      expect words_of(now) == words_of("{text}.")
    }
  }
}

test "a wafer's sheet says that it helped to set the limits only if it did" {
  tab = open_with(june_log())
  log_wafer_on(tab, "2026-06-11", readings_m)
  helped = "This wafer helped to set the limits. They'll stay as they are, even if you change it."
  for number in [10, 11] {
    click_point(tab, number)
    expect tab.is_visible("Wafer #{number}") and tab.is_visible(helped) == (number == 10)
    tab.click("Close")
  }
}
