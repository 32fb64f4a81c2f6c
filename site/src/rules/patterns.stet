// The patterns that tell drift from ordinary scatter, and the search for them in a series.
import ./limits { Limits }
import ./wafer { Nm }

// `least` is how many values in a row it takes.
pub table Pattern | least: Int {
  above_limit     | 1
  below_limit     | 1
  run_above       | 8
  run_below       | 8
  climb           | 6
  fall            | 6
}

// The values from `start` up to, but not including, `end`.
pub data Span { start: Size, end: Size }

// What each pattern means. A value exactly on a limit is inside it, one exactly on the middle line
// ends a run, and a repeated value ends a climb or a fall.
pub spec fn shows(pattern: Pattern, limits: Limits, values: [Nm], start: Int, end: Int) -> Bool {
  0 <= start and end <= values.size and match pattern {
    :above_limit => end > start
      and every i in start..end { values[i] > limits.middle + limits.reach }
    :below_limit => end > start
      and every i in start..end { values[i] < limits.middle - limits.reach }
    :run_above => end - start >= 8 and every i in start..end { values[i] > limits.middle }
    :run_below => end - start >= 8 and every i in start..end { values[i] < limits.middle }
    :climb => end - start >= 6 and every i in start + 1..end { values[i] > values[i - 1] }
    :fall => end - start >= 6 and every i in start + 1..end { values[i] < values[i - 1] }
  }
}

pub fn Pattern.is_outlier(self) -> Bool { self is :above_limit | :below_limit }

fn Pattern.admits(self, value: Nm, limits: Limits) -> Bool {
  match self {
    :above_limit => value > limits.upper()
    :below_limit => value < limits.lower()
    :run_above => value > limits.middle
    :run_below => value < limits.middle
    :climb | :fall => true
  }
}

fn Pattern.admits_step(self, from: Nm, to: Nm) -> Bool {
  match self {
    :climb => to > from
    :fall => to < from
    else => true
  }
}

// Returns where the values from `start` on stop fitting the pattern.
fn Pattern.end_from(self, start: Size, values: [Nm], limits: Limits) -> Size {
  require start < values.size

  for i in start..values.size {
    if not @admits(values[i], limits) { return i }
    if i > start and not @admits_step(values[i - 1], values[i]) { return i }
  }

  values.size
}

// Returns each stretch that shows the pattern, at its full length.
pub fn Pattern.find(self, values: [Nm], limits: Limits) -> List<Span> {
  // There are no false alarms.
  claim every span in result { shows(self, limits, values, span.start, span.end) }

  // Nothing is missed, and no stretch is cut short.
  claim every start in 0..values.size {
    every end in 0..=values.size {
      if shows(self, limits, values, start, end) {
        any span in result { span.start <= start and end <= span.end }
      }
    }
  }

  // No value is reported twice.
  claim every later in 0..result.size {
    every earlier in 0..later { result[earlier].end <= result[later].start }
  }

  var spans = List<Span>(), at: Size = 0
  while at < values.size {
    end = @end_from(at, values, limits)
    if end - at >= @least { spans.push(Span { start: at, end }) }
    at = max(end, at + 1)
  }

  spans
}
