// The whole log's warnings in one list, each with what's needed to explain it.
import ./entry { Entry }
import ./movement { Movement }
import ./patterns { Pattern }
import ./review { Period }
import ./standard { Standard, Warning }
import ./wafer { Measure }

// It `is_current` if it includes the latest wafer, and no baseline has started since. Its `id`
// stays the same as a run grows. If it's provisional, `provisional_from` is the baseline that
// learned the limits.
pub data Finding {
  key id: Text,
  warning: Warning,
  standard: Standard,
  provisional_from: Size?,
  is_current: Bool,
}

// All that a wafer's badge says about a warning.
pub data Badge { measure: Measure, pattern: Pattern, provisional_from: Size? }

pub fn Finding.badge(self) -> Badge {
  Badge {
    measure: @warning.measure,
    pattern: @warning.pattern,
    provisional_from: @provisional_from,
  }
}

pub fn Finding.first(self) -> Entry { @warning.entries[0] }
pub fn Finding.last(self) -> Entry { @warning.entries[@warning.entries.size - 1] }
pub fn Finding.movement(self) -> Movement { Movement.behind(@warning, @standard) }

// It's one of the period's warnings, and is explained by the limits that the period is judged by.
spec fn comes_from(finding: Finding, period: Period, is_last: Bool) -> Bool {
  has_latest = period.entries.last() is some(latest)
    and finding.warning.entries.any(entry => entry.number == latest.number)
  period.warnings.has(finding.warning)
    and period.standard() == finding.standard
    and period.reference?.learned_by == finding.provisional_from
    and finding.is_current == (is_last and has_latest)
}

// The newest comes first, and the longest of those that end together.
pub fn findings_of(periods: [Period]) -> List<Finding> {
  claim is_permutation(result.map(it => it.warning), periods.flat_map(it => it.warnings))
  claim every finding in result {
    any i, period in periods { comes_from(finding, period, i == periods.size - 1) }
  }

  claim every i, period in periods {
    every warning in period.warnings {
      any finding in result {
        finding.warning == warning and comes_from(finding, period, i == periods.size - 1)
      }
    }
  }

  var found = List<Finding>()
  for i, period in periods {
    found.append(findings_in(period, is_last: i + 1 == periods.size))
  }

  // Reversing it twice leaves ties as they were found.
  found.reversed()
    .sorted_by(it => (it.last().date, it.last().turn(), it.warning.entries.size))
    .reversed()
}

fn findings_in(period: Period, is_last: Bool = false) -> List<Finding> {
  claim result.map(it => it.warning) == period.warnings
  claim every finding in result { comes_from(finding, period, is_last) }

  period.warnings.map(warning => Finding {
    id: "{warning.measure.name}-{warning.pattern.name}-{warning.entries[0].number}",
    warning,
    standard: period.standard() else panic("only limits raise warnings"),
    provisional_from: period.reference?.learned_by,
    is_current: is_last and period.entries.last() is some(latest) and warning.names(latest.number),
  })
}

spec fn stands_for(badge: Badge, finding: Finding) -> Bool {
  badge.measure == finding.warning.measure
    and badge.pattern == finding.warning.pattern
    and badge.provisional_from == finding.provisional_from
}

// For each entry's number, the patterns that it's a part of.
pub fn flags_of(findings: [Finding]) -> Map<Int, List<Badge>> {
  claim every finding in findings {
    every entry in finding.warning.entries {
      result.get(entry.number) is some(raised)
        and any badge in raised { stands_for(badge, finding) }
    }
  }

  claim every number, raised in result {
    every badge in raised {
      any finding in findings {
        stands_for(badge, finding) and finding.warning.entries.any(entry => entry.number == number)
      }
    }
  }

  var flags = Map<Int, List<Badge>>()
  for finding in findings {
    for entry in finding.warning.entries {
      flags.get_or_insert(entry.number, []).push(finding.badge())
    }
  }

  flags
}
