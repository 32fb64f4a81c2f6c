import json
import test_tabs { BrowserTab, css }
import ./helpers { log_wafer_on, open_with, readings_t, remove_maintenance }
import ./rules/entry { Work }
import ./rules/samples {
  cleaned_log, domed, june, june_log, repeat, start, wafer_h, wafer_m, wafer_t,
}
import ./rules/wafer { Nm }

with test_tabs

fn banner(tab: BrowserTab) -> List<Text> { tab.texts(css(".banner :is(h2, .lead)")) }

test "a thin wafer after maintenance is flagged at once, and the machine isn't back" {
  var log = june_log()
  start(edit log, each(Work.cleaning, :part_change), 11)
  tab = open_with(log)
  expect banner(tab) == [
    "Baseline 2: Can't tell yet",
    "So far there are no wafers, and it takes 5 to tell. They'll be judged against the limits from Baseline 1.",
  ]

  log_wafer_on(tab, "2026-06-12", readings_t)
  expect banner(tab) == [
    "Baseline 2: Not back",
    "#11 has a provisional warning. Judged on #11, against the limits from Baseline 1.",
    "A warning on the latest wafer (#11 · Jun 12). Average: Low outlier (Provisional, against Baseline 1). Both the center and the edge got thinner.",
  ]
}

test "the banner and the list of baselines say which chart is off, and by how much" {
  within = "Both charts are within 2 standard errors of usual."
  rows: List<(Nm, Nm, Str, Str)> = [
    (104.01, 102.96, "Back to usual", within),
    (
      104.02,
      102.97,
      "Can't tell yet",
      "Average is 1.97 nm above usual, which is over 2 standard errors (1.96 nm).",
    ),
    (
      104.99,
      103.94,
      "Can't tell yet",
      "Average is 2.94 nm above usual, which is over 2 standard errors (1.96 nm).",
    ),
    (
      105.00,
      103.95,
      "Not back",
      "Average is 2.95 nm above usual, which is over 3 standard errors (2.94 nm). Both the center and the edge got thicker.",
    ),
    (102.15, 101, "Back to usual", within),
    (
      101.89,
      101,
      "Not back",
      "Spread is 0.16 nm below usual, which is over 3 standard errors (0.15 nm). Against the center, the edge got 0.16 nm thicker.",
    ),
    (
      99.25,
      98,
      "Not back",
      "Average is 2.96 nm below usual, which is over 3 standard errors (2.94 nm). Both the center and the edge got thinner. Spread is 0.20 nm above usual, which is over 3 standard errors (0.15 nm). Both the center and the edge got thinner. Against the center, the edge got 0.20 nm thinner.",
    ),
  ]
  tab = open_with(june_log())
  tab.click("Baselines")
  for (center, edge, name, reason) in rows {
    tab.store(:unsent, "logbook", json.encode(cleaned_log(List.filled(5, domed(center, edge)))))
    said = "{reason} Judged on #11–15, against the limits from Baseline 1."
    expect banner(tab) == ["Baseline 2: {name}", said]
    expect tab.texts(css(".recovery")) == ["{name} {said}"] and tab.count(css(".finding")) == 0
  }
}

test "a machine that was back isn't, once its own wafers make a long run" {
  var log = june_log()
  repeat(edit log, wafer_h, 11, 14)
  start(edit log, :cleaning, 15)
  repeat(edit log, wafer_h, 16, 22)
  tab = open_with(log)
  expect banner(tab)[0] == "Baseline 2: Back to usual" and banner(tab)[1].contains("on #17–21,")

  log_wafer_on(tab, "2026-06-23", "103.05 102 102 102 102")
  expect banner(tab)[..2] == [
    "Baseline 2: Not back",
    "#18–22 have a provisional warning. Judged on #18–22, against the limits from Baseline 1.",
  ]
  expect tab.texts(css(".finding .heading"))
    == ["Average: Long run above #15–22 · Jun 16 – Jun 23 Provisional, against Baseline 1 Now"]
}

test "after a recipe change there's no verdict, until it's taken back" {
  var log = june_log()
  start(edit log, :recipe_change, 11)
  log.add_entry(june(12), wafer_t)
  start(edit log, :cleaning, 13)
  log.add_entry(june(14), wafer_t)
  tab = open_with(log)
  tab.click("Baselines")
  expect banner(tab) == ["Baseline 3 has no limits yet, so nothing is being flagged"]
  expect tab.count(css(".recovery")) == 0 and tab.count(css(".finding")) == 0

  remove_maintenance(tab, "Recipe change, Jun 11")
  expect banner(tab)[0] == "Baseline 2: Not back"
  expect tab.count(css(".finding")) == 2 and tab.count(css(".finding .provisional")) == 1
}

test "a struck wafer isn't among the five" {
  var log = cleaned_log([wafer_m, wafer_m, wafer_t, wafer_m, wafer_m, wafer_m])
  log.set_struck(13, "Wrong recipe")
  expect banner(open_with(log)) == [
    "Baseline 2: Back to usual",
    "Both charts are within 2 standard errors of usual. Judged on #11–12, #14–16, against the limits from Baseline 1.",
  ]
}

test "a date in the future takes the verdict's place in the banner" {
  var log = cleaned_log(List.filled(5, wafer_m))
  log.add_entry(june(275), wafer_m)
  expect banner(open_with(log)) == ["A wafer is dated in the future (#16 · Mar 2)"]
}
