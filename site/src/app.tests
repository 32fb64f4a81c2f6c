import test_tabs { css, open_tab }
import ./helpers { choose, log_wafer, open_with, readings_t }
import ./rules/logbook { Logbook }
import ./rules/samples { add_daily, morning_of, settled_wafers, shifted_log, wafer_of }

with test_tabs

test "the example drifts until it's cleaned, and then settles under new limits" {
  tab = open_tab("/")
  tab.click("Simulate a wafer")
  expect tab.has_text(css(".banner h2"), "on the latest wafer (#62 · Mar 1)")

  tab.click("Log maintenance")
  tab.click("Save")
  for _ in 0..10 { tab.click("Simulate a wafer") }
  tab.click("Set limits")
  tab.click("Accept limits")
  expect tab.texts(css(".banner h2")) == ["Only ordinary scatter"]
}

const readme: Str = embed "../../README.md"

test "the README's example runs as it's shown" {
  rows =
    readme.lines().filter(line => line.starts_with("    date,") or line.starts_with("    2026-"))
  tab = open_tab("/")
  for label in ["Start your own log", "Open a file"] { tab.click(label) }
  choose(tab, "csv", rows.map(row => row.trim()).join("\n"))
  for label in ["Add", "Set limits"] { tab.click(label) }
  limits = tab.texts(css(".preview h3"))
  tab.click("Accept limits")
  log_wafer(tab, readings_t)
  expect tab.texts(css(".culprit")) == ["#11 · Mar 1 91.21"]

  said = limits + tab.texts(css(".heading strong, .evidence > p, .what-moved"))
  prose = readme.words().list().join(" ")
  expect said.size == 5 and said.filter(text => not prose.contains("\"{text}\"")) == []
}

test "the page fits a phone" {
  tab = open_tab("/")
  tab.resize(360, 740)
  for records in ["Baselines", "Maintenance"] {
    expect not tab.overflows_horizontally(css("html"))
    tab.click(records)
  }

  tab.click("Log a wafer")
  expect not tab.overflows_horizontally(css("html"))
    and not tab.overflows_horizontally(css("dialog"))
}

test "provisional badges fit the table, and a verdict fits a phone" {
  tab = open_with(shifted_log(-10, -10))
  badge = tab.bounding_boxes(css("tbody .badge"))[1]
  panel = tab.bounding_box(css("main > .panel"))
  expect badge.x + badge.width < panel.x + panel.width

  tab.resize(360, 740)
  for label in ["Baselines", "Wafers"] {
    tab.click(label)
    expect not tab.overflows_horizontally(css("html"))
  }
}

test "a link leads to the Korean page" {
  tab = open_tab("/")
  tab.click("KO")
  expect tab.is_visible("웨이퍼 기록")
  tab.click("EN")
  expect tab.is_visible("Log a wafer")
}

test "the example stays away once it's been left, even before the first wafer" {
  tab = open_tab("/")
  for label in ["Start your own log", "KO", "EN"] { tab.click(label) }
  expect tab.texts(css(".banner h2")) == ["Begin with this morning's test wafer"]
}

test "a log of 2,000 wafers and 50 baselines opens, and takes another wafer" {
  set_time_limit(120s)
  var log = Logbook()
  for index in 0..50 {
    if index > 0 {
      log.add_maintenance(morning_of(40 * index + 1), :cleaning, starts_baseline: true)
    }

    add_daily(edit log, settled_wafers(32) + List.filled(8, wafer_of(101)))
    log.accept(index, log.entries_of(index)[..20])
  }

  tab = open_with(log)
  log_wafer(tab, "101 102 101 100 101")
  expect tab.count(css(".finding")) == 50 and tab.count(css(".culprit")) == 9
}

test "random use doesn't break the page" {
  set_time_limit(120s)
  open_tab("/").run_random_steps(80)
}
