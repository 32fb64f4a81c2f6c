import test_tabs { BrowserTab, css, open_tab }
import ./helpers { log_wafer, log_wafer_on, open_with }
import ./rules/samples {
  add_daily, cleaned_log, domed, june, june_log, march_log, settled_wafers, start, wafer_of,
  wafer_t, with_wafers,
}
import ./rules/wafer { Nm }

with test_tabs

test "a wafer with a thin edge is named at once, with its limit and what moved" {
  tab = open_with(march_log())
  expect tab.count(css(".finding")) == 0
  log_wafer(tab, "100 96 95 94 97")

  expect tab.texts(css(".heading strong")) == ["Average: Low outlier", "Spread: High outlier"]
  expect tab.is_visible("This wafer is below the lower limit of 97.34 nm.")
  expect tab.texts(css(".culprit")) == ["#11 · Mar 1 96.40"]
  expect tab.texts(css(".what-moved")) == ["The edge got thinner, while the center held."]
  expect tab.texts(css(".shift")) == ["Center 0.00 nm", "Edge −4.50 nm"]
  expect tab.texts(css(".map text")) == ["0.00", "−5.10", "−5.00", "−4.90", "−3.00"]
  expect tab.texts(css(".map text[x='-33']")) == ["−3.00"]
  expect tab.texts(css(".map text[y='-33']")) == ["−5.10"]
  expect tab.has_text(css(".movement"), "Change from the settled period. Gray")

  tab.click(css(".finding:last-child button"))
  expect tab.is_visible("This wafer is above the upper limit of 3.26 nm.")
  expect tab.texts(css(".culprit")) == ["#11 · Mar 1 6.00"]
}

test "a warning on the spread compares the edge with the center, and so does the banner" {
  (readings, moved) = each(
    ("102.05 100.40 100.40 100.40 100.40", "Against the center, the edge got 0.60 nm thinner."),
    (
      "106.55 104.90 104.90 104.90 104.90",
      "Both the center and the edge got thicker. Against the center, the edge got 0.60 nm thinner.",
    ),
    ("102.05 100.80 101.80 100.80 99.80", "Against the center, the edge got 0.20 nm thinner."),
    (
      "102.05 100.81 101.81 100.81 99.81",
      "Neither the center nor the edge as a whole clearly moved.",
    ),
  )
  tab = open_with(june_log())
  log_wafer_on(tab, "2026-06-11", readings)

  expect tab.texts(css(".heading strong")) == ["Spread: High outlier"]
  expect tab.texts(css(".what-moved")) == [moved]
  expect tab.texts(css(".banner p")) == ["Spread: High outlier. {moved}"]
}

test "the eighth wafer of a run raises it, and just those eight are ringed on the chart" {
  var log = march_log()
  add_daily(edit log, List.filled(7, wafer_of(101)))
  tab = open_with(log)
  expect tab.count(css(".finding")) == 0
  log_wafer(tab, "101 102 101 100 101")

  expect tab.texts(css(".heading strong")) == ["Average: Long run above"]
  expect tab.is_visible("These 8 wafers in a row are above the usual 100.00 nm.")
  expect tab.count(css(".halo")) == 8 and tab.count(css(".dot.in_pattern")) == 8
  for number in 11..=18 {
    expect tab.count(css("[data-series=average] .halo[data-entry='{number}']")) == 1
    expect tab.texts(css(".culprit"))[number - 11].starts_with("#{number} ")
  }

  tab.click(css(".finding .heading"))
  expect tab.count(css(".halo")) == 0
}

test "a run below is measured from the middle line, and its bars point left" {
  var log = march_log()
  add_daily(edit log, [wafer_of(100)] + List.filled(8, wafer_of(97.4)))
  tab = open_with(log)
  expect tab.is_visible("These 8 wafers in a row are below the usual 100.00 nm.")
  expect tab.texts(css(".shift")) == ["Center −2.60 nm", "Edge −2.60 nm"]
  expect tab.count(css(".shift .thinner[x='0%'][width='50%']")) == 2
}

test "a steady fall is named, though it never leaves the limits" {
  var log = march_log()
  add_daily(edit log, List.filled_by(6, i => wafer_of(102.5 - Nm(i))))
  tab = open_with(log)
  expect tab.texts(css(".heading strong")) == ["Average: Steady fall"]
  expect tab.is_visible("It fell at every step across these 6 wafers.")
  expect tab.texts(css(".shift")) == ["Center −5.00 nm", "Edge −5.00 nm"]
}

test "the newest warnings come first, and only those with the latest wafer are current" {
  tab = open_tab("/")
  expect tab.texts(css(".heading small")) == [
    "#55–61 · Feb 18 – Feb 26",
    "#59–61 · Feb 24 – Feb 26",
    "#26–34 · Jan 8 – Jan 20",
    "#32–34 · Jan 18 – Jan 20",
    "#32–34 · Jan 18 – Jan 20",
    "#23 · Jan 5",
  ]
  expect tab.count(css(".finding .badge")) == 2
}

test "an old warning takes the charts back to it, and a new wafer brings them forward" {
  var log = march_log()
  add_daily(edit log, [wafer_of(110)] + settled_wafers(80))
  tab = open_with(log)
  expect tab.count(css(".dot.outlier")) == 0
  tab.click(css(".finding .heading"))
  expect tab.attribute(css(".dot.outlier"), "data-entry") == "11"

  log_wafer(tab, "100 101 100 99 100")
  expect tab.texts(css(".read-out")) == ["#92 · Mar 1"]
}

test "a warning after a cleaning is provisional in the list, the table and the wafer's sheet" {
  tab = open_with(cleaned_log([wafer_t]))
  expect tab.texts(css(".heading strong")) == ["Average: Low outlier"]
  expect tab.texts(css(".heading .provisional")) == ["Provisional, against Baseline 1"]
  expect tab.is_visible("This wafer is below the lower limit of 95.84 nm.")
  expect tab.texts(css(".culprit")) == ["#11 · Jun 12 91.21"]
  expect tab.texts(css(".what-moved")) == ["Both the center and the edge got thinner."]

  badge = "Average: Low outlier (Provisional, against Baseline 1)"
  expect tab.texts(css("tbody .badge")) == [badge]
  tab.click(css(".culprit"))
  expect tab.texts(css("dialog .badge")) == [badge]
}

test "a warning under accepted limits isn't provisional, though the next one is" {
  var log = june_log()
  log.add_entry(june(12), wafer_t)
  start(edit log, :cleaning, 13)
  log.add_entry(june(14), wafer_t)
  expect open_with(log).texts(css(".finding .heading")) == [
    "Average: Low outlier #12 · Jun 14 Provisional, against Baseline 1 Now",
    "Average: Low outlier #11 · Jun 12",
  ]
}

test "a thin edge after three thick centers is blamed on the edge, with that wafer's figures" {
  wafers = [domed(114, 101), domed(114.10, 101), domed(114, 101), domed(102.05, 93)]
  tab = open_with(with_wafers(june_log(), wafers))
  moved =
    "The edge got thinner, while the center held. Against the center, the edge got 8.00 nm thinner."
  expect tab.texts(css(".banner p")) == ["Spread: High outlier. {moved}"]
  expect tab.texts(css(".open .heading")) == ["Spread: High outlier #11–14 · Jun 11 – Jun 14 Now"]
  expect tab.texts(css(".what-moved")) == [moved]
  expect tab.texts(css(".shift")) == ["Center 0.00 nm", "Edge −8.00 nm"]
  expect tab.texts(css(".map text")) == ["0.00", "−8.00", "−8.00", "−8.00", "−8.00"]
  expect tab.texts(css(".movement > small")) == [
    "Change from the settled period, for the last of these wafers (#14) alone. Gray is ordinary scatter.",
  ]
}

test "a thick center and then a thin one don't cancel out, provisional or not" {
  is_cleaned = each(false, true)
  var log = june_log()
  if is_cleaned { start(edit log, :cleaning, 11) }
  tab = open_with(with_wafers(log, [domed(107, 101), domed(97.10, 101)]))
  moved =
    "The center got thinner, while the edge held. Against the center, the edge got 4.95 nm thicker."
  expect tab.has_text(css(".banner"), moved) and tab.texts(css(".what-moved")) == [moved]
  expect tab.has_text(css(".banner h2"), "Not back") == is_cleaned
}

test "a long run is still explained by all of its wafers" {
  wafers = List.filled(7, domed(105.05, 104)) + [domed(102.55, 101.50)]
  tab = open_with(with_wafers(june_log(), wafers))
  expect tab.texts(css(".open .heading small")) == ["#10–18 · Jun 10 – Jun 18"]
  expect tab.texts(css(".what-moved")) == ["Both the center and the edge got thicker."]
  expect tab.texts(css(".shift")) == ["Center +2.51 nm", "Edge +2.50 nm"]
  expect tab.texts(css(".movement > small"))
    == ["Change from the settled period. Gray is ordinary scatter."]
}
