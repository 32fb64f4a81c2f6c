// Judges a whole log, one baseline at a time.
import ./entry { Entry, is_past }
import ./logbook { Baseline, Logbook, Reference }
import ./patterns { Pattern }
import ./recovery { Recovery }
import ./standard { Standard, Warning, is_true_of, misses_none, repeats_none }
import ./wafer { Measure }

// A baseline with the entries that count toward it, oldest first, and the warnings that they raise.
// Those are provisional if it has a `reference`.
pub data Period {
  key index: Size,
  baseline: Baseline,
  reference: Reference?,
  entries: List<Entry>,
  warnings: List<Warning>,
}

// The limits that its wafers are judged by.
pub fn Period.standard(self) -> Standard? {
  claim result == if @baseline.standard is none { @reference?.standard } else { @baseline.standard }

  @baseline.standard else @reference?.standard
}

pub fn Period.recovery(self) -> Recovery? {
  claim (result is none) == (@reference is none)
  claim if @reference is some(reference) { result == Recovery.judge(@entries, reference.standard) }

  Recovery.judge(@entries, (try @reference).standard)
}

// No baseline starts between any two of these entries.
spec fn crosses_no_start(entries: [Entry], log: Logbook) -> Bool {
  every baseline in log.baselines {
    if baseline.cause is some(cause) {
      every a in entries {
        every b in entries { is_past(a, cause.mark) == is_past(b, cause.mark) }
      }
    }
  }
}

pub fn review(log: Logbook) -> List<Period> {
  claim result.size == log.baselines.size
  claim every i, period in result {
    period.index == i
      and period.baseline == log.baselines[i]
      and period.reference == log.reference(i)
      and period.entries == log.entries_of(i)
  }

  // A run of points is never counted across the start of a new baseline.
  claim every period in result {
    every warning in period.warnings { crosses_no_start(warning.entries, log) }
  }

  // Nor does a verdict count wafers from both sides of one.
  claim every period in result {
    if period.recovery() is some(recovery) { crosses_no_start(recovery.wafers, log) }
  }

  // Whoever looks up a warning's entries in the log finds those very ones, and none is struck out.
  claim every period in result {
    every warning in period.warnings {
      every entry in warning.entries {
        log.entries.get(entry.number - 1) == entry and entry.struck_because is none
      }
    }
  }

  claim every period in result { is_judged_fairly(period) }

  List.filled_by(log.baselines.size, index => review_period(log, index))
}

// Every warning is true by the baseline's accepted limits, or else by its reference, and none is
// missing or repeated. With neither, there are no warnings.
spec fn is_judged_fairly(period: Period) -> Bool {
  standard = period.standard() else return period.warnings.is_empty()
  period.warnings.all(warning => is_true_of(warning, standard, period.entries))
    and repeats_none(period.warnings)
    and every measure: Measure {
      every pattern: Pattern {
        misses_none(period.warnings, measure, pattern, standard, period.entries)
      }
    }
}

fn review_period(log: Logbook, index: Size) -> Period {
  var period = Period {
    index,
    baseline: log.baselines[index],
    reference: log.reference(index),
    entries: log.entries_of(index),
    warnings: [],
  }

  if period.standard() is some(standard) { period.warnings = standard.warnings(period.entries) }
  period
}

// For a preview of limits that haven't been accepted, in which only `stretch` is judged.
pub fn Period.as_if(self, trial: Standard, stretch: [Entry]) -> Period {
  Period {
    ..self,
    baseline: Baseline { ..@baseline, standard: trial },
    reference: none,
    warnings: trial.warnings(stretch),
  }
}
