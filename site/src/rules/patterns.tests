const usual = Limits { middle: 10, reach: 3 }

fn found(pattern: Pattern, values: [Nm]) -> List<(Int, Int)> {
  pattern.find(values, usual).map(span => (span.start, span.end))
}

test "an outlier is past a limit, and not on it" {
  values: List<Nm> = [13, 13.01, 14, 10, 7, 6.99, 20]
  expect found(:above_limit, values) == [(1, 3), (6, 7)]
  expect found(:below_limit, values) == [(5, 6)]
}

test "a run takes eight values on one side" {
  expect found(:run_above, [9, 11, 11, 11, 11, 11, 11, 11, 9]) == []
  expect found(:run_above, [9, 11, 11, 11, 11, 11, 11, 11, 11, 9]) == [(1, 9)]
  expect found(:run_below, [9, 9, 9, 9, 9, 9, 9, 9, 9]) == [(0, 9)]
}

test "a value on the middle line ends a run" {
  expect found(:run_above, [11, 11, 11, 11, 10, 11, 11, 11, 11]) == []
}

test "a climb or a fall takes six values, and a tie ends it" {
  expect found(:climb, [9, 1, 2, 3, 4, 5, 5, 6]) == []
  values: List<Nm> = [1, 2, 3, 4, 5, 6, 5, 4, 3, 2, 1, 0]
  expect found(:climb, values) == [(0, 6)]
  expect found(:fall, values) == [(5, 12)]
}

test "an empty series shows nothing" (pattern: Pattern) { expect found(pattern, []) == [] }
