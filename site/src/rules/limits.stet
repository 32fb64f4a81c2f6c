// Control limits, and how they're learned.
import ./wafer { Nm }

// Ordinary scatter stays within `reach` of `middle`. The reach is three standard deviations.
pub data Limits { middle: Nm, reach: Nm }

pub fn Limits.upper(self) -> Nm { @middle + @reach }
pub fn Limits.lower(self) -> Nm { @middle - @reach }

// No figure can be negative, so showing zero for a lower limit that is says the same.
pub fn Limits.shown_lower(self) -> Nm { max(@lower(), 0) }

// No reading, average or spread is outside this range.
pub fn is_figure(value: Nm) -> Bool { 0 <= value <= 100_000 }

pub fn Limits.are_possible(self) -> Bool { is_figure(@middle) and 0 <= @reach <= 266_000 }

// The figure is `hundredths / divisor`, to the nearest 0.01 nm.
spec fn is_rounded_from(figure: Nm, hundredths: Int, divisor: Int) -> Bool {
  -divisor <= 2 * (figure.units * divisor - hundredths) <= divisor
}

pub spec fn is_mean_of(figure: Nm, values: [Nm]) -> Bool {
  is_rounded_from(figure, values.sum(value => value.units), values.size)
}

// The steps between the first `count` values, added up in hundredths of a nanometer.
spec fn total_steps(values: [Nm], count: Int) -> Int {
  range_list(1, count).sum(i => (values[i].units - values[i - 1].units).abs())
}

// README.md's formula: the mean ± 2.66 × the average step from one value to the next.
pub spec fn follows_formula(limits: Limits, values: [Nm]) -> Bool {
  is_mean_of(limits.middle, values)
    and is_rounded_from(
      limits.reach,
      266 * total_steps(values, values.size),
      100 * (values.size - 1),
    )
}

pub fn mean(values: [Nm]) -> Nm {
  require not values.is_empty()
  claim is_mean_of(result, values)
  claim if values.all(is_figure) { is_figure(result) }

  values.sum().div(values.size, :half_even)
}

// These are the limits of an individuals chart: 2.66 times the average step from one value to the
// next. The textbook X̄–R limits would be wrong here, because the five spots of one wafer differ by
// the film's shape, which says little about how much one day differs from another.
pub fn Limits.learn(values: [Nm]) -> Limits {
  require values.size >= 2
  claim follows_formula(result, values)
  claim if values.all(is_figure) { result.are_possible() }

  var steps: Nm = 0
  for i in 1..values.size {
    invariant steps.units == total_steps(values, i)
    invariant if values.all(is_figure) { 0 <= steps.units <= 10_000_000 * (i - 1) }

    steps += (values[i] - values[i - 1]).abs()
  }

  Limits { middle: mean(values), reach: (steps * 266).div(100 * (values.size - 1), :half_even) }
}

test "the limits come from the steps between neighbors" {
  // The steps are 2, 1 and 3, so the reach is 2.66 × 2.
  limits = Limits.learn([100, 102, 101, 98])
  expect (limits.lower(), limits.middle, limits.upper()) == (94.93, 100.25, 105.57)
}

test "a slow drift gives narrower limits than the same values in a jumble" {
  expect Limits.learn([1, 2, 3, 4, 5]) == Limits { middle: 3, reach: 2.66 }
  expect Limits.learn([3, 1, 5, 2, 4]) == Limits { middle: 3, reach: 7.32 }
}
