// Whether the machine came back to its earlier limits after maintenance.
import ./entry { Entry, are_oldest_first }
import ./limits { mean }
import ./movement { Movement }
import ./patterns { Pattern, shows }
import ./standard { Standard, Warning, is_true_of, misses_none, values_of }
import ./standard_error { three_errors, two_errors, variance_from_usual }
import ./wafer { Measure, Nm }

pub const wafers_to_judge = 5

// On one chart, the wafers' mean is `amount` from the middle, which is farther than `bound`.
pub data Offset { measure: Measure, amount: Nm, bound: Nm }

// The first that applies is the verdict.
pub type Verdict =
  | warned(numbers: List<Int>)  // Not back, since a warning names these.
  | too_few
  | far_off(List<Offset>)   // Not back, by over three standard errors.
  | in_doubt(List<Offset>)  // It's over two.
  | back

// `wafers` are the ones that were judged, oldest first.
pub data Recovery { wafers: List<Entry>, verdict: Verdict }

// Two and three standard errors of a mean's distance from one chart's middle.
data Tolerance { two_errors: Nm, three_errors: Nm }

fn Tolerance.of_mean(count: Size, measure: Measure, standard: Standard) -> Tolerance {
  (limits, variance) = (standard.limits(measure), variance_from_usual(count, standard))
  Tolerance {
    two_errors: two_errors(limits, variance),
    three_errors: three_errors(limits, variance),
  }
}

pub spec fn latest_five(entries: [Entry]) -> [Entry] { entries[max(0, entries.size - 5)..] }

// A stretch that shows a pattern reaches into the latest five.
spec fn has_late_pattern(entries: [Entry], standard: Standard) -> Bool {
  any measure: Measure {
    any pattern: Pattern {
      any start in 0..entries.size {
        any end in 0..=entries.size {
          end > entries.size - 5
            and shows(pattern, standard.limits(measure), values_of(entries, measure), start, end)
        }
      }
    }
  }
}

spec fn offset_of(five: [Entry], measure: Measure, standard: Standard) -> Nm {
  mean(values_of(five, measure)) - standard.limits(measure).middle
}

spec fn is_over_two(five: [Entry], measure: Measure, standard: Standard) -> Bool {
  offset_of(five, measure, standard).abs() > Tolerance.of_mean(5, measure, standard).two_errors
}

spec fn is_over_three(five: [Entry], measure: Measure, standard: Standard) -> Bool {
  offset_of(five, measure, standard).abs() > Tolerance.of_mean(5, measure, standard).three_errors
}

pub spec fn is_back(entries: [Entry], standard: Standard) -> Bool {
  entries.size >= 5 and not has_late_pattern(entries, standard) and every measure: Measure {
    not is_over_three(latest_five(entries), measure, standard)
      and not is_over_two(latest_five(entries), measure, standard)
  }
}

// `entries` are all that count toward one baseline, oldest first, and `standard` is its reference.
pub fn Recovery.judge(entries: [Entry], standard: Standard) -> Recovery {
  spec is_quiet = not has_late_pattern(entries, standard)
  claim result.wafers == latest_five(entries)
  claim if are_oldest_first(entries) {
    (result.verdict is :warned(_)) == not is_quiet
      and (result.verdict is :too_few) == (is_quiet and entries.size < 5)
      and (result.verdict is :far_off(_))
        == (is_quiet
          and entries.size >= 5
          and any measure: Measure { is_over_three(result.wafers, measure, standard) })
      and (result.verdict is :back) == is_back(entries, standard)
  }

  wafers = entries[max(0, entries.size - wafers_to_judge)..]
  named = named_among_latest(entries, standard)
  verdict: Verdict = if not named.is_empty() {
    :warned(named.map(entry => entry.number))
  } else if wafers.size < wafers_to_judge {
    :too_few
  } else {
    judge_means(wafers, standard)
  }

  Recovery { wafers, verdict }
}

// Nobody is told that the machine is back, or is let keep its limits, while one of the five is
// outside them.
pub proof fn back_is_inside_limits(entries: [Entry], standard: Standard) {
  require is_back(entries, standard)
  claim latest_five(entries).size == 5
  claim every measure: Measure {
    (limits, values) = (standard.limits(measure), values_of(entries, measure))
    every i in entries.size - 5..entries.size {
      limits.middle - limits.reach <= values[i] <= limits.middle + limits.reach
    }
  }

  // A wafer that's beyond a limit would be a pattern by itself.
  prove every measure: Measure {
    (limits, values) = (standard.limits(measure), values_of(entries, measure))
    every i in entries.size - 5..entries.size {
      not shows(:above_limit, limits, values, i, i + 1)
        and not shows(:below_limit, limits, values, i, i + 1)
    }
  }
}

// Those of the latest five that a warning names.
fn named_among_latest(entries: [Entry], standard: Standard) -> List<Entry> {
  claim if are_oldest_first(entries) {
    result.is_empty() == not has_late_pattern(entries, standard)
  }

  warnings = standard.warnings(entries)
  named = entries[max(0, entries.size - wafers_to_judge)..].filter(
    entry => warnings.any(warning => warning.entries.has(entry))
  )
  proof if are_oldest_first(entries) {
    if named.first() is some(entry) {
      if warnings.first_where(it => it.entries.has(entry)) is some(warning) {
        named_is_late(warning, entry, standard, entries)
      }
    } else {
      unnamed_is_not_late(warnings, standard, entries)
    }
  }

  named
}

proof fn named_is_late(warning: Warning, entry: Entry, standard: Standard, entries: [Entry]) {
  require are_oldest_first(entries) and is_true_of(warning, standard, entries)
  require warning.entries.has(entry) and latest_five(entries).has(entry)
  claim has_late_pattern(entries, standard)
}

proof fn unnamed_is_not_late(warnings: [Warning], standard: Standard, entries: [Entry]) {
  require every measure: Measure {
    every pattern: Pattern { misses_none(warnings, measure, pattern, standard, entries) }
  }

  require every i in max(0, entries.size - 5)..entries.size {
    not warnings.any(it => it.entries.has(entries[i]))
  }

  claim not has_late_pattern(entries, standard)
}

fn judge_means(wafers: [Entry], standard: Standard) -> Verdict {
  require wafers.size == wafers_to_judge
  spec is_far = any measure: Measure { is_over_three(wafers, measure, standard) }
  spec is_doubtful = any measure: Measure { is_over_two(wafers, measure, standard) }
  claim (result is :far_off(_)) == is_far
  claim (result is :in_doubt(_)) == (is_doubtful and not is_far)
  claim (result is :back) == not (is_doubtful or is_far)

  var far = List<Offset>(), doubtful = List<Offset>()
  for measure in Measure.all {
    amount = mean(values_of(wafers, measure)) - standard.limits(measure).middle
    tolerance = Tolerance.of_mean(wafers.size, measure, standard)
    if amount.abs() > tolerance.three_errors {
      far.push(Offset { measure, amount, bound: tolerance.three_errors })
    } else if amount.abs() > tolerance.two_errors {
      doubtful.push(Offset { measure, amount, bound: tolerance.two_errors })
    }
  }

  if not far.is_empty() { return :far_off(far) }
  if doubtful.is_empty() { :back } else { :in_doubt(doubtful) }
}

pub fn Recovery.numbers(self) -> List<Int> { @wafers.map(entry => entry.number) }

// What a long run of these wafers on that chart would say about the center and the edge.
pub fn Recovery.movement(self, measure: Measure, standard: Standard) -> Movement {
  Movement.on_chart(@wafers.map(entry => entry.wafer), measure, standard)
}
