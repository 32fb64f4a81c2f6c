import test_tabs { BrowserTab, css, open_tab }
import ./helpers { cells_m, import_rows, open_with, timeline_of }
import ./rules/logbook { Logbook }
import ./rules/samples {
  add_daily, cleaned_log, june, june_log, march_log, morning_of, settled_wafers, start, wafer_m,
  wafer_of, wafer_t, with_wafers,
}
import ./rules/wafer { Wafer }

with test_tabs

fn percent(tab: BrowserTab, selector: Str, attribute: Str) -> F64 {
  written = tab.attribute(css(selector), attribute) else panic("it has no such attribute")
  written.replace("%", "").to_float() else panic("that isn't a percentage")
}

// Reads a point's value off the chart as a person would, by the first and last numbers on its axis.
fn plotted(tab: BrowserTab, chart: Str, selector: Str, attribute: Str) -> Text {
  svg = ".chart[aria-label='{chart}']"
  ticks = tab.texts(css("{svg} .tick")).filter_map(text => text.to_float())
  low = percent(tab, "{svg} > text:first-of-type", "y")
  high = percent(tab, "{svg} > text:last-of-type", "y")
  share = (percent(tab, "{svg} {selector}", attribute) - low) / (high - low)
  (ticks[0] + share * (ticks[ticks.size - 1] - ticks[0])).to_fixed(2)
}

test "every point, limit and cleaning is drawn where its numbers say" {
  var log = march_log()
  add_daily(edit log, [Wafer { ..wafer_of(100), center: 105 }])
  log.add_maintenance(morning_of(11), :cleaning)
  tab = open_with(log)

  last = ".dot[data-entry='11']"
  expect plotted(tab, "Average", last, "cy") == "101.00"
  expect plotted(tab, "Spread", last, "cy") == "6.10"
  expect plotted(tab, "Center, Edge", "[data-series=center] {last}", "cy") == "105.00"
  expect plotted(tab, "Center, Edge", "[data-series=edge] {last}", "cy") == "100.00"
  expect ["y1", "y2"].map(end => plotted(tab, "Average", ".join:last-of-type", end))
    == ["99.50", "101.00"]

  rails = [".rail.upper", ".rail.middle", ".rail.lower"]
  expect rails.map(rail => plotted(tab, "Average", rail, "y1")) == ["102.66", "100.00", "97.34"]
  expect rails.map(rail => plotted(tab, "Spread", rail, "y1")) == ["3.26", "2.20", "1.14"]

  expect tab.count(css(".dot.outlier")) == 1
    and tab.count(css("[data-series=spread] .outlier")) == 1
  expect tab.count(css("[aria-label=Average] rect.settled")) == 10
  pin = tab.bounding_box(css(".pin"))
  expect tab.bounding_box(css("[data-series=edge] [data-entry='10']")).x < pin.x
  expect pin.x < tab.bounding_box(css("[data-series=edge] {last}")).x
}

test "the center and the edge each have a line at their own usual thickness" {
  var log = Logbook()
  add_daily(edit log, settled_wafers(10)
    .map(wafer => Wafer { ..wafer, center: wafer.center + 0.5 }))
  log.accept(0, log.entries_of(0))
  tab = open_with(log)
  expect plotted(tab, "Center, Edge", "[data-series=center] .rail", "y1") == "100.50"
  expect plotted(tab, "Center, Edge", "[data-series=edge] .rail", "y1") == "100.00"
}

test "pointing at a wafer reads out its figures" {
  tab = open_with(march_log())
  tab.hover(css(".column[data-entry='3']"))
  expect tab.texts(css(".read-out")) == ["#3 · Mar 3, 2021"]
  expect tab.texts(css(".figure"))[..2] == ["Average 100.50 nm", "Spread 2.00 nm"]
}

test "the example's wafers are charted, but not the one that's struck out" {
  tab = open_tab("/")
  expect tab.count(css("[data-series=average] .dot")) == 60
  expect tab.count(css(".dot[data-entry='51']")) == 4
  expect tab.count(css(".dot[data-entry='52']")) == 0
  expect tab.texts(css(".band")) == ["Baseline 1", "Baseline 2"]

  // No line joins the two baselines.
  expect tab.count(css("[data-series=average] .join")) == 58
}

test "the charts can show fewer wafers, and slide back to earlier ones" {
  tab = open_tab("/")
  tab.click("30")
  expect tab.count(css(".column")) == 30 and tab.count(css(".pin")) == 2
  tab.type("Move through time", "30")
  expect tab.texts(css(".read-out")) == ["#30 · Jan 14"]
  expect tab.texts(css(".band")) == ["Baseline 1"] and tab.count(css(".pin")) == 0
}

test "provisional limits are drawn and labeled over their own baseline, apart from accepted ones" {
  tab = open_with(cleaned_log([wafer_t]))
  expect tab.texts(css(".provisional text.limit")) == ["106.58", "95.84", "1.32", "0.78"]
  rails = ["upper", "middle", "lower"].map(level => ".provisional .rail.{level}")
  expect rails.map(rail => plotted(tab, "Average", rail, "y1")) == ["106.58", "101.21", "95.84"]
  expect rails.map(rail => plotted(tab, "Spread", rail, "y1")) == ["1.32", "1.05", "0.78"]
  expect tab.count(css("[data-series=average] .rail")) == 6
  expect tab.attribute(css(".provisional .dot.outlier"), "data-entry") == "11"
  expect tab.count(css("[data-series=average] .provisional .dot")) == 1
  expect tab.texts(css(".legend li"))[4..]
    == ["Provisional limits, from Baseline 1", "Provisional warning"]
}

test "no limits are drawn after a recipe change" {
  var log = june_log()
  start(edit log, :recipe_change, 11)
  tab = open_with(log)
  expect tab.texts(css(".band")) == ["Baseline 1", "Baseline 2 · no limits yet"]
  expect tab.count(css(".provisional")) == 0 and tab.count(css("text.limit")) == 0
}

test "work on two days with no wafer between them has one mark, which names both" {
  tab = open_with(with_wafers(june_log(), [wafer_m, wafer_m], on: [11, 14].map(june)))
  for (work, date, note) in [
    ("Part change", "2026-06-12", "New lid"), ("Cleaning", "2026-06-13", "Wet"),
  ] {
    for label in ["Log maintenance", "Start a new baseline"] { tab.click(label) }
    for (field, text) in [("What was done", work), ("Done on", date), ("Note", note)] {
      tab.type(field, text)
    }

    tab.click("Save")
  }

  expect timeline_of(tab) == "1 2 3 4 5 6 7 8 9 10 11 | 12"
  expect tab.attribute(css(".pin span"), "aria-label")
    == "Part change, Jun 12: New lid / Cleaning, Jun 13: Wet"
}

test "earlier wafers that are imported go first, and a date 300 days back is read out with its year" {
  tab = open_with(june_log())
  import_rows(tab, ["2026-05-05,{cells_m}", "2026-05-06,{cells_m}"])
  expect timeline_of(tab) == "11 12 1 2 3 4 5 6 7 8 9 10"
  for (number, name) in [(11, "#11 · May 5, 2026"), (12, "#12 · May 6")] {
    tab.hover(css(".column[data-entry='{number}']"))
    expect tab.texts(css(".read-out")) == [name]
  }
}
