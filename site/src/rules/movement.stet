// Whether it was the center or the edge of the wafer that moved.
import ./limits { mean }
import ./standard { Standard, Warning }
import ./standard_error { two_errors, variance_between, variance_from_usual }
import ./wafer { Measure, Nm, Spot, Wafer }

pub type Direction = thinner | steady | thicker

// `noise` is how far ordinary scatter could take it, which is two standard errors.
pub data Shift { amount: Nm, noise: Nm }

// `shape` is the edge's shift less the center's, which only a warning on the spread takes. The
// whole film's daily scatter cancels out of it, so it can be clear when neither of the others is.
pub data Movement { center: Shift, edge: Shift, spots: List<Nm>, shape: Shift? = none }

pub fn Shift.direction(self) -> Direction {
  if @amount > @noise { :thicker } else if @amount < -@noise { :thinner } else { :steady }
}

pub fn Movement.at(self, spot: Spot) -> Nm { @spots[Int(spot)] }

// A climb can pass through the middle line, and average out to nothing. So it's measured from its
// first wafer to its last, where other patterns are measured from the baseline. Outliers in a row
// may each have a cause of their own, so only the last is measured.
pub fn Movement.behind(warning: Warning, standard: Standard) -> Movement {
  claim if warning.pattern is :above_limit | :below_limit {
    last = warning.entries[warning.entries.size - 1].wafer
    result.center.amount == last.center - standard.center.middle
      and result.edge.amount == last.edge() - standard.edge.middle
      and every spot: Spot { result.at(spot) == last.at(spot) - standard.usual(spot) }
      and if result.shape is some(shape) {
        shape.amount == result.edge.amount - result.center.amount
      }
  }

  wafers = warning.entries.map(entry => entry.wafer)
  latest = wafers[wafers.size - 1]
  match warning.pattern {
    :above_limit | :below_limit => Movement.on_chart([latest], warning.measure, standard)
    :run_above | :run_below => Movement.on_chart(wafers, warning.measure, standard)
    :climb | :fall => Movement.between(wafers[0], latest, standard)
      .with_shape(warning.measure, standard, variance_between)
  }
}

// How far the mean of one or more wafers is from usual. For the spread's chart, it has the shape
// too.
pub fn Movement.on_chart(wafers: [Wafer], measure: Measure, standard: Standard) -> Movement {
  movement = Movement.from_usual(wafers, standard)
  movement.with_shape(measure, standard, variance_from_usual(wafers.size, standard))
}

fn Movement.with_shape(self, measure: Measure, standard: Standard, variance: F64) -> Movement {
  if measure != :spread { return self }
  amount = @edge.amount - @center.amount
  Movement { ..self, shape: Shift { amount, noise: two_errors(standard.spread, variance) } }
}

pub fn Movement.from_usual(wafers: [Wafer], standard: Standard) -> Movement {
  require not wafers.is_empty()

  variance = variance_from_usual(wafers.size, standard)
  center = mean(wafers.map(wafer => wafer.center)) - standard.center.middle
  edge = mean(wafers.map(wafer => wafer.edge())) - standard.edge.middle
  Movement {
    center: Shift { amount: center, noise: two_errors(standard.center, variance) },
    edge: Shift { amount: edge, noise: two_errors(standard.edge, variance) },
    spots: Spot.all.map(spot => mean(wafers.map(wafer => wafer.at(spot))) - standard.usual(spot)),
  }
}

fn Movement.between(first: Wafer, last: Wafer, standard: Standard) -> Movement {
  Movement {
    center: Shift {
      amount: last.center - first.center,
      noise: two_errors(standard.center, variance_between),
    },
    edge: Shift {
      amount: last.edge() - first.edge(),
      noise: two_errors(standard.edge, variance_between),
    },
    spots: Spot.all.map(spot => last.at(spot) - first.at(spot)),
  }
}
