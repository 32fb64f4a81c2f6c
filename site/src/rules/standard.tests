import ./samples { daily, settled_wafers, wafer_of }

test "a settled period gives the limits that were worked out by hand" {
  standard = Standard.learn(daily(settled_wafers(10)))
  expect standard.average == Limits { middle: 100, reach: 2.66 }
  expect standard.spread == Limits { middle: 2.2, reach: 1.06 }
  expect Spot.all.map(spot => standard.usual(spot)) == [100, 101.1, 100, 98.9, 100]
  expect standard.learned_from == [1, 2, 3, 4, 5, 6, 7, 8, 9, 10]
}

test "nothing is learned from a period that's short, flat or disturbed" {
  expect Standard.learn(daily(settled_wafers(9))) fails :too_few
  expect Standard.learn(daily(List.filled(10, wafer_of(100)))) fails :no_scatter(:average)
  expect Standard.learn(daily(settled_wafers(12) + [wafer_of(110)])) fails :has_pattern(Warning {
    pattern: :above_limit,
    ..,
  })
}

test "the suggested stretch skips the wafers that hadn't settled yet" {
  expect suggest_settled(daily([wafer_of(80), wafer_of(90)] + settled_wafers(30))) == (2, 22)
  expect suggest_settled(daily([wafer_of(80)] + settled_wafers(11))) == (1, 12)
  expect suggest_settled(daily([wafer_of(80)] + settled_wafers(9))) is none
  expect suggest_settled([]) is none
}

test "each chart is judged by its own limits, and a warning names its own entries" {
  standard = Standard.learn(daily(settled_wafers(10)))
  wafers = [wafer_of(99), wafer_of(100, tilt: 2)] + List.filled(8, wafer_of(101)) + [wafer_of(97)]
  found = standard.warnings(daily(wafers))
  expect found.map(it => (it.measure, it.pattern, it.entries.map(entry => entry.number))) == [
    (:average, :below_limit, [11]),
    (:average, :run_above, [3, 4, 5, 6, 7, 8, 9, 10]),
    (:spread, :above_limit, [2]),
  ]
}
