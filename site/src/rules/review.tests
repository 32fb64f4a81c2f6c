import ./entry { Mark, Work }
import ./samples {
  add_daily, cleaned_log, june, june_log, march_log, morning_of, repeat, settled_wafers, start,
  wafer_h, wafer_of, wafer_t,
}
import ./wafer { Nm }

fn warned(log: Logbook) -> List<(Pattern, List<Int>)> {
  warnings = review(log).flat_map(period => period.warnings)
  warnings.map(it => (it.pattern, it.entries.map(entry => entry.number)))
}

test "a run goes on through a routine cleaning, but not into a new baseline" {
  starts_baseline = each(false, true)
  var log = march_log()
  add_daily(edit log, List.filled(7, wafer_of(101)) + settled_wafers(10))
  log.add_maintenance(morning_of(15), :cleaning, starts_baseline: starts_baseline)
  if starts_baseline {
    // The new limits equal the old, so only the new start can have broken the run.
    log.accept(1, log.entries_of(1)[3..])
    expect log.baselines[1].standard?.average == log.baselines[0].standard?.average
    expect warned(log) == []
  } else {
    expect warned(log) == [(:run_above, [11, 12, 13, 14, 15, 16, 17, 18])]
  }
}

test "a slow drift crosses the limits instead of widening them" {
  var log = march_log()
  for step in 1..=30 { add_daily(edit log, [wafer_of(100 + Nm.units(10 * step))]) }

  expect warned(log).map(it => it.0) == [:above_limit, :run_above, :climb]
  expect warned(log)[0].1 == [37, 38, 39, 40]
}

test "a struck entry neither counts toward a run nor breaks it" {
  var log = march_log()
  add_daily(
    edit log,
    List.filled(4, wafer_of(101)) + [wafer_of(50)] + List.filled(4, wafer_of(101)),
  )
  expect warned(log) == [(:below_limit, [15])]
  log.set_struck(15, "Wrong recipe")
  expect warned(log) == [(:run_above, [11, 12, 13, 14, 16, 17, 18, 19])]
}

test "a new recipe isn't judged by the old one's limits" {
  var log = march_log()
  add_daily(edit log, [wafer_of(120)])
  log.add_maintenance(morning_of(11), :recipe_change, starts_baseline: true)
  expect warned(log) == []
}

fn learners(log: Logbook) -> List<Size?> { review(log).map(period => period.reference?.learned_by) }

test "work that isn't a recipe change leaves the machine watched by the earlier limits" {
  var log = june_log()
  start(edit log, each(Work.cleaning, :part_change, :other), 11)
  log.add_entry(june(12), wafer_t)
  expect warned(log) == [(:below_limit, [11])] and learners(log) == [none, 0]
}

test "a recipe change that's only marked on the timeline doesn't end the reference" {
  var log = cleaned_log([wafer_t])
  log.add_maintenance(Mark { date: june(11), after_serial: 0 }, :recipe_change)
  expect learners(log) == [none, 0]
}

test "a provisional run is counted from its own baseline's first wafer" {
  var log = june_log()
  repeat(edit log, wafer_h, 11, 14)
  start(edit log, :cleaning, 15)
  repeat(edit log, wafer_h, 16, 22)
  expect warned(log) == []

  log.add_entry(june(23), wafer_h)
  expect warned(log) == [(:run_above, [15, 16, 17, 18, 19, 20, 21, 22])]
}

test "no baseline after a recipe change has a reference, until that's taken back" {
  var log = june_log()
  start(edit log, :recipe_change, 11)
  log.add_entry(june(12), wafer_t)
  start(edit log, :cleaning, 13)
  log.add_entry(june(14), wafer_t)
  expect warned(log) == [] and learners(log) == [none, none, none]

  log.remove_maintenance(log.maintenance()[0])
  expect warned(log) == [(:below_limit, [11]), (:below_limit, [12])]
  expect learners(log) == [none, 0]
}
