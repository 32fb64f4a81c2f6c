// Wafers, entries and logs for the tests, on two calendars. Keep each test to one of them.
//
// Use June 2026 unless there's a reason not to. Its wafers and limits are those of README.md's
// example, and it has the samples of all that follows maintenance.
//
// Use March 2021 for limits that are round numbers, for dates old enough to be shown with their
// year, or for a log that's too long to fit between June 2026 and the page tests' today.
import time { Date }
import ./entry { Entry, Mark, Work }
import ./logbook { Logbook, Place }
import ./wafer { Nm, Wafer }

// The wafer's average is `average`, and its spread is twice `tilt`.
pub fn wafer_of(average: Nm, tilt: Nm = 1.1) -> Wafer {
  Wafer {
    center: average,
    top: average + tilt,
    right: average,
    bottom: average - tilt,
    left: average,
  }
}

pub fn domed(center: Nm, edge: Nm) -> Wafer { Wafer { ..wafer_of(edge, tilt: 0), center } }

// The log with more wafers. The first ones take the dates in `on`, and any others each come a day
// after the wafer before. An empty log's first is on day 1 of March.
pub fn with_wafers(take log: Logbook, wafers: [Wafer], on: [Date] = []) -> Logbook {
  for i, wafer in wafers {
    log.add_entry(on.get(i) else log.entries.last()?.date.plus_days(1) else day(1), wafer)
  }

  log
}

pub fn add_daily(edit log: Logbook, wafers: [Wafer]) { log = with_wafers(log, wafers) }

// The March calendar. In its logs, entry N is on day N.

// Day 1 is March 1, 2021.
pub fn day(number: Int) -> Date {
  Date { year: 2021, month: 3, day: 1 }.plus_days(number - 1) else panic("that's a date")
}

// An even number of these gives limits of 100 ± 2.66 for the average, and 2.2 ± 1.06 for the
// spread.
pub fn settled_wafers(count: Size) -> List<Wafer> {
  List.filled_by(count, i => if i % 2 == 0 {
    wafer_of(100.5, tilt: 1)
  } else {
    wafer_of(99.5, tilt: 1.2)
  })
}

pub fn daily(wafers: [Wafer]) -> List<Entry> {
  List.filled_by(wafers.size, i => Entry { number: i + 1, date: day(i + 1), wafer: wafers[i] })
}

pub fn morning_of(number: Int) -> Mark { Mark { date: day(number), after_serial: 0 } }

// Ten settled wafers, whose limits have been accepted. The last is below the middle line.
pub fn march_log() -> Logbook {
  var log = Logbook()
  add_daily(edit log, settled_wafers(10))
  log.accept(0, log.entries_of(0)) catch _ { panic("these wafers are settled") }
  log
}

// Three baselines, which start on days 1, 12 and 22. The first two are accepted, and learned from
// #1–10 and #12–21. #11 is an outlier, and there was a routine cleaning on day 5.
pub fn long_log() -> Logbook {
  var log = march_log()
  add_daily(edit log, [wafer_of(104)] + settled_wafers(11))
  log.add_maintenance(morning_of(12), :part_change, starts_baseline: true)
  log.add_maintenance(morning_of(22), :recipe_change, starts_baseline: true)
  log.add_maintenance(morning_of(5), :cleaning)
  log.accept(1, log.entries_of(1))
  log
}

// The June calendar.

pub fn june(number: Int) -> Date {
  Date { year: 2026, month: 6, day: 1 }.plus_days(number - 1) else panic("that's a date")
}

// The June log's usual wafers, and one that's above the middle line of only the average.
pub const wafer_a = domed(101, 100)
pub const wafer_b = domed(103.10, 102)
pub const wafer_h = domed(103.05, 102)

// M is exactly on both of the June log's middle lines, and T is 10 nm thinner.
pub const wafer_m = domed(102.05, 101)
pub const wafer_t = domed(92.05, 91)

// Adds the same wafer on each of these days of June.
pub fn repeat(edit log: Logbook, wafer: Wafer, first: Int, last: Int) {
  for number in first..=last { log.add_entry(june(number), wafer) }
}

// Starts a baseline on a day of June, after that day's wafers.
pub fn start(edit log: Logbook, work: Work, number: Int) {
  mark = log.mark_on(june(number), log.entries_on(june(number)).size)
  log.add_maintenance(mark, work, starts_baseline: true)
}

// Corrects just a wafer's date, to a day of June. `side` counts that day's sides from the earliest.
pub fn move(edit log: Logbook, number: Int, date: Int, side: Int = 0) {
  shown = copy log.entries[number - 1]
  to = Place { date: june(date), side: log.sides_on(june(date))[side] }
  log.correct(shown, shown.wafer, shown.operator, shown.note, to: to)
}

// Adds A, B, A… on these days of June.
pub fn alternate(edit log: Logbook, first: Int, last: Int) {
  for number in first..=last {
    log.add_entry(june(number), if (number - first) % 2 == 0 { wafer_a } else { wafer_b })
  }
}

// #1–10 are on June 1–10, 2026. Their limits are 101.21 ± 5.37 and 1.05 ± 0.27.
pub fn june_log() -> Logbook {
  var log = Logbook()
  alternate(edit log, 1, 10)
  log.accept(0, log.entries_of(0)) catch _ { panic("these wafers are settled") }
  log
}

// The June log, with H on June 11–18, which makes a long run of #10–18. A cleaning on June 20
// starts a second baseline, which learned from #19–28 on June 21–30.
pub fn june_run_log() -> Logbook {
  var log = june_log()
  for number in 11..=18 { log.add_entry(june(number), wafer_h) }
  log.add_maintenance(Mark { date: june(20), after_serial: 0 }, :cleaning, starts_baseline: true)
  alternate(edit log, 21, 30)
  log.accept(1, log.entries_of(1))
  log
}

// On June 11 there's a cleaning, then #11, and then a part change. Both start a baseline.
pub fn busy_day_log() -> Logbook {
  var log = june_log()
  log.add_entry(june(11), wafer_a)
  log.add_maintenance(Mark { date: june(11), after_serial: 0 }, :cleaning, starts_baseline: true)
  log.add_maintenance(
    Mark { date: june(11), after_serial: 11 },
    :part_change,
    starts_baseline: true,
  )
  log
}

// The June log, a cleaning on June 11, and then one of these wafers a day, as #11 onward.
pub fn cleaned_log(wafers: [Wafer]) -> Logbook {
  var log = june_log()
  start(edit log, :cleaning, 11)
  with_wafers(log, wafers, on: [june(12)])
}

// Keeps a baseline's reference, having been shown it and the latest wafers as they are now.
pub fn keep_reference(edit log: Logbook, index: Size) {
  cause = copy (log.baselines[index].cause else panic("it isn't the first"))
  reference = log.reference(index) else panic("it has a reference")
  entries = log.entries_of(index)
  log.keep(cause, reference.standard, entries[max(0, entries.size - 5)..])
}

// After the cleaning, #11 is thin, and #12–16 are back to usual on June 13–17.
pub fn recovered_log() -> Logbook { cleaned_log([wafer_t] + List.filled(5, wafer_m)) }

pub fn kept_log() -> Logbook {
  var log = recovered_log()
  keep_reference(edit log, 1)
  log
}

// After the cleaning, #11–20 on June 12–21 are like the first ten, but moved by this much.
pub fn shifted_log(center: Nm, edge: Nm) -> Logbook {
  cleaned_log(List.filled_by(10, i => {
    usual = if i % 2 == 0 { wafer_a } else { wafer_b }
    domed(usual.center + center, usual.top + edge)
  }))
}
