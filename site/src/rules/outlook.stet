// How the machine is doing now, which is what the banner says.
import time { Date }
import ./entry { Entry, Maintenance, are_oldest_first }
import ./findings { Finding, findings_of }
import ./logbook { Logbook, Reference }
import ./patterns { Pattern, shows }
import ./review { Period, review }
import ./standard { Standard, Warning, is_true_of, misses_none, values_of }
import ./wafer { Measure }

pub type Outlook =
  | future_baseline(cause: Maintenance)
  | future_wafer(Entry)
  | learning
  | recovering(Reference, current: List<Finding>)
  | warned(newest: Finding, count: Int)
  | ordinary_scatter(latest: Entry)
  | all_struck_out

spec fn reaches_future(period: Period, today: Date) -> Bool {
  (period.baseline.cause is some(cause) and cause.mark.date > today)
    or (period.entries.last() is some(latest) and latest.date > today)
}

// `last` is the log's last period, and `findings` are the whole log's.
pub fn outlook_of(last: Period, findings: [Finding], today: Date) -> Outlook {
  claim (result is :future_baseline(_) | :future_wafer(_)) == reaches_future(last, today)
  claim (result is :learning) == (last.standard() is none and not reaches_future(last, today))
  claim (result is :recovering(_, _))
    == (last.reference is not none and not reaches_future(last, today))
  claim if result is :recovering(reference, current) {
    last.reference == reference and current == findings.filter(it => it.is_current)
  }

  claim if result is :warned(newest, count) {
    newest == findings.first_where(it => it.is_current)
      and count == findings.count(it => it.is_current)
  }

  claim if result is :ordinary_scatter(latest) { last.entries.last() == latest }

  if last.baseline.cause is some(cause) and cause.mark.date > today {
    return :future_baseline(cause)
  }

  if last.entries.last() is some(latest) and latest.date > today { return :future_wafer(latest) }
  if last.reference is some(reference) {
    return :recovering(reference, findings.filter(it => it.is_current))
  }

  if last.baseline.standard is none { return :learning }
  if findings.first_where(it => it.is_current) is some(newest) {
    return :warned(newest, findings.count(it => it.is_current))
  }

  :ordinary_scatter(last.entries.last() else return :all_struck_out)
}

// Nothing that's dated in the future stands in for how the machine is doing today.
pub proof fn judges_only_the_past(
  log: Logbook,
  periods: List<Period>,
  outlook: Outlook,
  today: Date,
) {
  require periods == review(log)
  require outlook == outlook_of(periods[periods.size - 1], findings_of(periods), today)
  claim if outlook is :learning | :recovering(_, _) | :warned(_, _) | :ordinary_scatter(_) {
    log.entries.all(entry => entry.struck_because is not none or entry.date <= today)
      and every baseline in log.baselines {
        if baseline.cause is some(cause) { cause.mark.date <= today }
      }
  }
}

// There's a latest wafer, it's inside the limits of both charts, and no pattern ends at it.
spec fn ends_quietly(entries: [Entry], standard: Standard) -> Bool {
  entries.size > 0 and every measure: Measure {
    limits = standard.limits(measure)
    values = values_of(entries, measure)
    limits.middle - limits.reach <= values[entries.size - 1] <= limits.middle + limits.reach
      and every pattern: Pattern {
        every start in 0..entries.size { not shows(pattern, limits, values, start, entries.size) }
      }
  }
}

// Nobody is told that a drifting machine is fine, or that a steady one isn't.
pub proof fn ordinary_scatter_is_true(
  log: Logbook,
  periods: List<Period>,
  findings: List<Finding>,
  today: Date,
) {
  require periods == review(log) and findings == findings_of(periods)

  spec last = periods[periods.size - 1]
  claim (outlook_of(last, findings, today) is :ordinary_scatter(_))
    == (not reaches_future(last, today)
      and last.baseline.standard is some(standard)
      and ends_quietly(last.entries, standard))

  if last.baseline.standard is some(standard) and last.entries.last() is some(latest) {
    prove findings.any(it => it.is_current) == last.warnings.any(it => it.entries.has(latest))
    if last.warnings.first_where(it => it.entries.has(latest)) is some(warning) {
      named_is_not_quiet(warning, standard, last.entries)
    } else {
      unnamed_is_quiet(last.warnings, standard, last.entries)
    }
  }
}

proof fn named_is_not_quiet(warning: Warning, standard: Standard, entries: [Entry]) {
  require are_oldest_first(entries) and is_true_of(warning, standard, entries)
  require entries.size > 0 and warning.entries.has(entries[entries.size - 1])
  claim not ends_quietly(entries, standard)
}

proof fn unnamed_is_quiet(warnings: [Warning], standard: Standard, entries: [Entry]) {
  require every measure: Measure {
    every pattern: Pattern { misses_none(warnings, measure, pattern, standard, entries) }
  }

  require entries.size > 0 and not warnings.any(it => it.entries.has(entries[entries.size - 1]))
  claim ends_quietly(entries, standard)

  // A wafer that's beyond a limit would be a pattern by itself.
  prove every measure: Measure {
    (limits, values) = (standard.limits(measure), values_of(entries, measure))
    not shows(:above_limit, limits, values, entries.size - 1, entries.size)
      and not shows(:below_limit, limits, values, entries.size - 1, entries.size)
  }
}
