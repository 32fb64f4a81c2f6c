// What a baseline learns from a settled period, and the warnings that entries raise against it.
import ./entry { Entry, are_oldest_first }
import ./limits { Limits, follows_formula, is_figure, is_mean_of, mean }
import ./patterns { Pattern, shows }
import ./wafer { Measure, Nm, Spot }

pub const fewest_to_learn = 10
pub const best_to_learn = 20

// The machine's usual behavior. It holds numbers, and not formulas over the entries, so nothing
// that happens to those later can move it.
pub data Standard {
  average: Limits,
  spread: Limits,
  center: Limits,
  edge: Limits,
  spots: [Nm; 5],
  learned_from: List<Int>,
}

// `entries` are exactly the ones that make up the pattern, oldest first.
pub data Warning { measure: Measure, pattern: Pattern, entries: List<Entry> }
  where not entries.is_empty()

pub type Unsettled = too_few | no_scatter(Measure) | has_pattern(Warning)

pub fn Warning.numbers(self) -> List<Int> {
  claim result.size == @entries.size and every i, entry in @entries { result[i] == entry.number }

  @entries.map(entry => entry.number)
}

pub fn Warning.names(self, number: Int) -> Bool { @entries.any(entry => entry.number == number) }

pub fn Standard.limits(self, measure: Measure) -> Limits {
  // The claims about warnings call this, so they couldn't see it swap the two charts.
  claim result == if measure == :average { @average } else { @spread }

  match measure {
    :average => @average
    :spread => @spread
  }
}

pub fn Standard.usual(self, spot: Spot) -> Nm { @spots[Int(spot)] }

// Ten or more different wafers could have given figures of this size.
pub fn Standard.is_possible(self) -> Bool {
  @is_in_range()
    and @average.reach > 0
    and @spread.reach > 0
    and @learned_from.size >= 10
    and are_distinct(@learned_from)
}

pub fn are_distinct(numbers: [Int]) -> Bool {
  every later in 0..numbers.size {
    every earlier in 0..later { numbers[earlier] != numbers[later] }
  }
}

fn Standard.is_in_range(self) -> Bool {
  @average.are_possible()
    and @spread.are_possible()
    and @center.are_possible()
    and @edge.are_possible()
    and @spots.all(is_figure)
}

pub fn values_of(entries: [Entry], measure: Measure) -> List<Nm> {
  // The claims about limits and warnings call this too.
  claim result.size == entries.size and every i, entry in entries {
    result[i] == if measure == :average { entry.wafer.average() } else { entry.wafer.spread() }
  }

  entries.map(entry => entry.wafer.value(measure))
}

// Every figure of the standard comes from just these entries, by README.md's formula.
pub spec fn is_learned_from(standard: Standard, entries: [Entry]) -> Bool {
  standard.learned_from == entries.map(entry => entry.number)
    and follows_formula(standard.average, values_of(entries, :average))
    and follows_formula(standard.spread, values_of(entries, :spread))
    and follows_formula(standard.center, entries.map(entry => entry.wafer.center))
    and follows_formula(standard.edge, entries.map(entry => entry.wafer.edge()))
    and every spot: Spot {
      is_mean_of(standard.spots[Int(spot)], entries.map(entry => entry.wafer.at(spot)))
    }
}

// The standard that these entries would give, whether or not they're settled.
pub fn Standard.trial(entries: [Entry]) -> Standard {
  require entries.size >= 2
  claim is_learned_from(result, entries)
  claim result.is_in_range()

  var spots: [Nm; 5] = [0; 5]
  for spot in Spot.all {
    spots[Int(spot)] = mean(entries.map(entry => entry.wafer.at(spot)))
  }

  Standard {
    average: Limits.learn(values_of(entries, :average)),
    spread: Limits.learn(values_of(entries, :spread)),
    center: Limits.learn(entries.map(entry => entry.wafer.center)),
    edge: Limits.learn(entries.map(entry => entry.wafer.edge())),
    spots,
    learned_from: entries.map(entry => entry.number),
  }
}

// No stretch of the entries shows any pattern, on either chart.
spec fn shows_nothing(standard: Standard, entries: [Entry]) -> Bool {
  every measure: Measure {
    every pattern: Pattern {
      every start in 0..entries.size {
        every end in 0..=entries.size {
          not shows(pattern, standard.limits(measure), values_of(entries, measure), start, end)
        }
      }
    }
  }
}

// A period is settled if it's long enough, varies, and shows no pattern against its own limits.
pub spec fn is_settled(entries: [Entry]) -> Bool {
  if entries.size < 10 { return false }
  own = Standard.trial(entries)
  own.average.reach > 0 and own.spread.reach > 0 and shows_nothing(own, entries)
}

pub fn Standard.learn(entries: [Entry]) -> Standard {
  claim succeeds == is_settled(entries)
  claim if succeeds and are_distinct(result.learned_from) { result.is_possible() }
  claim if succeeds {
    result == Standard.trial(entries) and is_learned_from(result, entries)
  }

  claim if succeeds { entries.size >= 10 and result.warnings(entries).is_empty() }
  claim if succeeds { result.average.reach > 0 and result.spread.reach > 0 }

  if entries.size < fewest_to_learn { fail Unsettled.too_few }
  standard = Standard.trial(entries)
  if standard.average.reach <= 0 { fail Unsettled.no_scatter(:average) }
  if standard.spread.reach <= 0 { fail Unsettled.no_scatter(:spread) }
  if standard.warnings(entries).first() is some(warning) { fail Unsettled.has_pattern(warning) }

  standard
}

// Returns the start and end of a settled stretch. It's the earliest of the longest ones, since
// drift has had the least time to creep into that.
pub fn suggest_settled(entries: [Entry]) -> (Size, Size)? {
  for size in reverse fewest_to_learn..=min(best_to_learn, entries.size) {
    for start in 0..=entries.size - size {
      _ = Standard.learn(entries[start..start + size]) catch _ { continue }
      return (start, start + size)
    }
  }

  none
}

// The warning names an unbroken stretch of `entries`, and that stretch does show its pattern.
pub spec fn is_true_of(warning: Warning, standard: Standard, entries: [Entry]) -> Bool {
  limits = standard.limits(warning.measure)
  values = values_of(entries, warning.measure)
  any start in 0..entries.size {
    end = start + warning.entries.size
    shows(warning.pattern, limits, values, start, end) and warning.entries == entries[start..end]
  }
}

spec fn names_all(
  warning: Warning,
  measure: Measure,
  pattern: Pattern,
  entries: [Entry],
  start: Int,
  end: Int,
) -> Bool {
  warning.measure == measure and warning.pattern == pattern and every i, entry in entries {
    if start <= i < end { warning.entries.has(entry) }
  }
}

// Wherever some entries show this pattern, there's a warning of it that names them all.
pub spec fn misses_none(
  warnings: [Warning],
  measure: Measure,
  pattern: Pattern,
  standard: Standard,
  entries: [Entry],
) -> Bool {
  every start in 0..entries.size {
    every end in 0..=entries.size {
      if shows(pattern, standard.limits(measure), values_of(entries, measure), start, end) {
        any warning in warnings { names_all(warning, measure, pattern, entries, start, end) }
      }
    }
  }
}

spec fn overlap(a: Warning, b: Warning) -> Bool {
  a.measure == b.measure and a.pattern == b.pattern and a.entries.any(entry => b.entries.has(entry))
}

// No entry is named twice for one pattern on one chart. With `misses_none`, which asks for a
// warning of the whole run, that leaves no room for another of just a part.
pub spec fn repeats_none(warnings: [Warning]) -> Bool {
  every later in 0..warnings.size {
    every earlier in 0..later { not overlap(warnings[earlier], warnings[later]) }
  }
}

// `entries` have to be oldest first.
pub fn Standard.warnings(self, entries: [Entry]) -> List<Warning> {
  claim every warning in result { is_true_of(warning, self, entries) }
  claim every measure: Measure {
    every pattern: Pattern { misses_none(result, measure, pattern, self, entries) }
  }

  claim if are_oldest_first(entries) { repeats_none(result) }

  all = Measure.all.flat_map(measure => {
    Pattern.all.flat_map(pattern => @warnings_of(measure, pattern, entries))
  })

  prove every measure: Measure {
    every pattern: Pattern {
      @warnings_of(measure, pattern, entries).all(it => all.has(it))
    }
  }

  all
}

fn Standard.warnings_of(
  self,
  measure: Measure,
  pattern: Pattern,
  entries: [Entry],
) -> List<Warning> {
  claim every warning in result { is_true_of(warning, self, entries) }
  claim misses_none(result, measure, pattern, self, entries)
  claim every warning in result { warning.measure == measure and warning.pattern == pattern }
  claim if are_oldest_first(entries) { repeats_none(result) }

  spans = pattern.find(values_of(entries, measure), @limits(measure))
  spans.map(span => Warning { measure, pattern, entries: entries[span.start..span.end] })
}
