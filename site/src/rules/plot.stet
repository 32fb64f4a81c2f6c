// Where things go from top to bottom on one chart. Every y is a percentage of its height.
import ./limits { Limits }
import ./standard { Standard }
import ./timeline { Band, Timeline }
import ./wafer { Measure, Nm, Wafer }

// The center and the edge are drawn to explain the other two, and raise no warnings of their own.
pub table Series | measure: Measure? {
  average        | :average
  spread         | :spread
  center         | none
  edge           | none
}

pub type Level = upper | middle | lower

// A horizontal line across one baseline.
pub data Rail { key level: Level, value: Nm }

pub type Flag = ordinary | in_pattern | outlier

pub data Scale { low: Nm, high: Nm } where low < high

pub fn Series.value(self, wafer: Wafer) -> Nm {
  match self {
    :average => wafer.average()
    :spread => wafer.spread()
    :center => wafer.center
    :edge => wafer.edge()
  }
}

pub fn Series.rails(self, judged_by: Standard?) -> List<Rail> {
  standard = judged_by else return []
  match self {
    :average => control_rails(standard.average)
    :spread => control_rails(standard.spread)
    :center => [Rail { level: :middle, value: standard.center.middle }]
    :edge => [Rail { level: :middle, value: standard.edge.middle }]
  }
}

fn control_rails(limits: Limits) -> List<Rail> {
  [
    Rail { level: :upper, value: limits.upper() },
    Rail { level: :middle, value: limits.middle },
    Rail { level: :lower, value: limits.shown_lower() },
  ]
}

pub fn Series.flag(self, band: Band, number: Int) -> Flag {
  spec naming = band.warnings.filter(
    it => it.measure == @measure and it.entries.any(entry => entry.number == number)
  )
  claim (result == :ordinary) == naming.is_empty()
  claim (result == :outlier) == naming.any(it => it.pattern is :above_limit | :below_limit)

  var flag = Flag.ordinary
  for warning in band.warnings {
    if warning.measure != @measure or not warning.names(number) { continue }
    if warning.pattern.is_outlier() { return :outlier }
    flag = :in_pattern
  }

  flag
}

// Leaves a margin round every point and rail that's in view.
pub fn Scale.fitting(timeline: Timeline, drawn: [Series]) -> Scale {
  var values = List<Nm>()
  for series in drawn {
    for band in timeline.bands {
      values.append(band.slots.map(slot => series.value(slot.entry.wafer)))
      values.append(series.rails(band.standard).map(rail => rail.value))
    }
  }

  (low, high) = (values.min() else 0, values.max() else 0)
  margin = max((high - low).div(10, :up), 0.02)
  Scale { low: low - margin, high: high + margin }
}

pub fn Scale.y(self, value: Nm) -> F64 { 100.0 * F64(@high - value) / F64(@high - @low) }

// Up to five round numbers for the axis.
pub fn Scale.ticks(self) -> List<Nm> {
  step = round_step((@high - @low).units / 5 + 1)
  first = max(0, @low.units.ceil_div(step))
  List.filled_by(@high.units / step - first + 1, i => Nm.units((first + i) * step))
}

fn round_step(least: Int) -> Int {
  var power = 1
  loop {
    for digit in [1, 2, 5] {
      if digit * power >= least { return digit * power }
    }

    power *= 10
  }
}
