import ./samples { accepted_log, add_daily, morning_of, settled_wafers, wafer_of }
import ./wafer { Nm }

fn warned(log: Logbook) -> List<(Pattern, List<Int>)> {
  warnings = review(log).flat_map(period => period.warnings)
  warnings.map(it => (it.pattern, it.entries.map(entry => entry.number)))
}

test "a run goes on through a routine cleaning, but not into a new baseline" {
  starts_baseline = each(false, true)
  var log = accepted_log()
  add_daily(edit log, List.filled(7, wafer_of(101)) + settled_wafers(10))
  log.add_maintenance(morning_of(15), :cleaning, starts_baseline: starts_baseline)
  if starts_baseline {
    // The new limits equal the old, so only the new start can have broken the run.
    log.accept(1, log.entries_of(1)[3..])
    expect log.baselines[1].standard?.average == log.baselines[0].standard?.average
    expect warned(log) == []
  } else {
    expect warned(log) == [(:run_above, [11, 12, 13, 14, 15, 16, 17, 18])]
  }
}

test "a slow drift crosses the limits instead of widening them" {
  var log = accepted_log()
  for step in 1..=30 { add_daily(edit log, [wafer_of(100 + Nm.units(10 * step))]) }

  expect warned(log).map(it => it.0) == [:above_limit, :run_above, :climb]
  expect warned(log)[0].1 == [37, 38, 39, 40]
}

test "a struck entry neither counts toward a run nor breaks it" {
  var log = accepted_log()
  add_daily(
    edit log,
    List.filled(4, wafer_of(101)) + [wafer_of(50)] + List.filled(4, wafer_of(101)),
  )
  expect warned(log) == [(:below_limit, [15])]
  log.set_struck(15, "Wrong recipe")
  expect warned(log) == [(:run_above, [11, 12, 13, 14, 16, 17, 18, 19])]
}

test "a new baseline isn't judged by the old one's limits" {
  var log = accepted_log()
  add_daily(edit log, [wafer_of(120)])
  log.add_maintenance(morning_of(11), :recipe_change, starts_baseline: true)
  expect warned(log) == []
}
