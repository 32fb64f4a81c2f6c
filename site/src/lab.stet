// The log that the page shows, and all that follows from it.
import ./calendar
import ./first_visit
import ./refusals
import ./rules/example { example_log, simulate_wafer }
import ./rules/findings { findings_of, flags_of }
import ./rules/logbook { Logbook, Refusal, apply_change }
import ./rules/review { review }
import ./saved_log

// The example can be changed like any log, but is never saved. Each tab makes its own choice of
// which to show, so that another tab can't swap the log behind an open form.
var example = example_log(calendar.today)
pub var is_example = saved_log.held is :nothing and not first_visit.has_left_example

pub live log = if @is_example { @example } else { saved_log.log }
pub live periods = review(@log)
pub live findings = findings_of(@periods)
pub live flags = flags_of(@findings)
pub live maintenance = @log.maintenance()

// The entries that are on the charts, oldest first.
pub live charted = @periods.flat_map(period => period.entries)

// `reason` is a sentence to show to the person.
pub data Refused { reason: Text }

// Every form changes the log through here, so a refusal is worded the same wherever it's met.
pub fn change<R: Owned>(make_change: pure fn(edit Logbook) -> R fails Refusal) -> R fails Refused {
  {
    if @is_example {
      apply_change(edit @example, make_change)
    } else {
      saved_log.change(make_change)
    }
  } catch failure {
    reason = match failure {
      Refusal(refusal) => refusals.explain(refusal)
      saved_log.Unreadable(_) => refusals.unreadable()
    }

    fail Refused { reason }
  }
}

pub fn show_own_log() {
  claim never uses Storage.set except [first_visit.leave_example]

  @is_example = false
  first_visit.leave_example()
}

pub fn show_example() {
  claim never uses Storage.set

  @example = example_log(calendar.today)
  @is_example = true
}

pub fn extend_example() {
  claim never uses Storage.set

  simulate_wafer(edit @example, calendar.today)
}
