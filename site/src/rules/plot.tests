import ./samples { daily, wafer_of }

test "a scale has round ticks, and larger values go higher up" {
  scale = Scale { low: 98.2, high: 102.2 }
  expect scale.ticks() == [99, 100, 101, 102]
  expect scale.y(101.2) == 25.0
  expect Scale { low: -0.02, high: 0.02 }.ticks() == [0, 0.01, 0.02]
}

test "no limit is drawn below zero, where a spread can't go" {
  standard = Standard.trial(daily([wafer_of(100, tilt: 0), wafer_of(100, tilt: 1)]))
  expect Series.spread.rails(standard).map(rail => rail.value) == [6.32, 1, 0]
}
