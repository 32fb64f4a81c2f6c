// The whole log's warnings in one list, each with what's needed to explain it.
import ./entry { Entry }
import ./movement { Movement }
import ./review { Period }
import ./standard { Standard, Warning }

// It `is_current` if it includes the latest wafer, and no baseline has started since. Its `id`
// stays the same as a run grows.
pub data Finding { key id: Text, warning: Warning, standard: Standard, is_current: Bool }

pub fn Finding.first(self) -> Entry { @warning.entries[0] }
pub fn Finding.last(self) -> Entry { @warning.entries[@warning.entries.size - 1] }
pub fn Finding.movement(self) -> Movement { Movement.behind(@warning, @standard) }

// The newest comes first, and the longest of those that end together.
pub fn findings_of(periods: [Period]) -> List<Finding> {
  claim is_permutation(result.map(it => it.warning), periods.flat_map(it => it.warnings))

  latest = periods.last()?.entries.last()
  found = periods.flat_map(period => period.warnings.map(warning => Finding {
    id: "{warning.measure.name}-{warning.pattern.name}-{warning.entries[0].number}",
    warning,
    standard: period.baseline.standard else panic("only accepted limits raise warnings"),
    is_current: latest is some(entry) and warning.names(entry.number),
  }))

  found.sorted_by(it => (-it.last().date.day_number(), -it.last().number, -it.warning.entries.size))
}
