import ./samples { accepted_log, add_daily, day, morning_of, settled_wafers, wafer_of }

fn numbers_in(log: Logbook, index: Size) -> List<Int> { log.entries_of(index).map(it => it.number) }

test "entries are charted by date, and in the order they were logged within a day" {
  var log = Logbook()
  for number in [40, 2, 40, 1] { log.add_entry(day(number), wafer_of(100)) }
  expect numbers_in(log, 0) == [4, 2, 1, 3]
}

test "a struck entry stays in the log, and counts again once it's put back" {
  var log = Logbook()
  add_daily(edit log, settled_wafers(3))
  log.set_struck(2, "Dropped")
  expect numbers_in(log, 0) == [1, 3] and log.entries.size == 3
  log.set_struck(2, none)
  expect numbers_in(log, 0) == [1, 2, 3]
  expect log.set_struck(4, "No such wafer") fails :missing
}

test "a correction keeps the earlier readings, unless they didn't change" {
  var log = Logbook()
  log.add_entry(day(1), wafer_of(100))
  log.correct(copy log.entries[0], wafer_of(101), "", "")
  log.correct(copy log.entries[0], wafer_of(101), "Minji", "Measured again")
  expect log.entries[0].earlier_readings == [wafer_of(100)]
  expect log.entries[0].wafer == wafer_of(101) and log.entries[0].operator == "Minji"
}

test "a baseline can start between two wafers of one day" {
  var log = Logbook()
  log.add_entry(day(5), wafer_of(100))
  log.add_maintenance(Mark { date: day(5), after_entry: 1 }, :cleaning, starts_baseline: true)
  log.add_entry(day(5), wafer_of(100))
  log.add_entry(day(4), wafer_of(100))
  expect (numbers_in(log, 0), numbers_in(log, 1)) == ([3, 1], [2])
}

test "a wafer isn't added on a side that another tab has changed" {
  var log = accepted_log()
  whole_day = log.sides_on(day(11))[0]
  log.add_maintenance(morning_of(11), :cleaning, starts_baseline: true)
  expect log.add_entry_on(whole_day, day(11), wafer_of(100)) fails :missing

  before = log.sides_on(day(11))[0]
  log.remove_maintenance(log.maintenance()[0])
  expect log.add_entry_on(before, day(11), wafer_of(100)) fails :missing
}

test "a wafer isn't put on the wrong side of a start that names a wafer yet to be logged" {
  var log = accepted_log()
  log.add_maintenance(Mark { date: day(11), after_entry: 99 }, :cleaning, starts_baseline: true)
  expect log.add_entry_on(log.sides_on(day(11))[1], day(11), wafer_of(100)) fails :missing
}

test "limits are accepted once" {
  var log = accepted_log()
  add_daily(edit log, settled_wafers(10))
  expect log.accept(0, log.entries_of(0)) fails Refusal.already_accepted
}

test "limits aren't accepted from entries that have changed, or are another baseline's" {
  var log = Logbook()
  add_daily(edit log, settled_wafers(12))
  shown = log.entries_of(0)
  log.add_maintenance(morning_of(13), :cleaning, starts_baseline: true)
  expect log.accept(1, shown) fails Refusal.missing
  log.set_struck(4, "Scratched")
  expect log.accept(0, shown) fails Refusal.missing
}

test "a new baseline can't take the entries that the last one learned from" {
  var log = accepted_log()
  expect log.add_maintenance(
    morning_of(10),
    :other,
    starts_baseline: true,
  ) fails :cuts_settled_period(0, _)
  log.add_maintenance(morning_of(11), :other, starts_baseline: true)
  expect log.add_maintenance(morning_of(11), :other, starts_baseline: true) fails :already_starts(1)

  log.add_maintenance(morning_of(3), :cleaning)
  expect log.maintenance().map(done => done.mark.date) == [day(3), day(11)]
}

test "a baseline can be taken back only until its limits are accepted" {
  var log = accepted_log()
  add_daily(edit log, settled_wafers(10))
  log.add_maintenance(morning_of(11), :cleaning, starts_baseline: true)
  log.remove_maintenance(log.maintenance()[0])
  expect log.entries_of(0).size == 20

  log.add_maintenance(morning_of(11), :cleaning, starts_baseline: true)
  log.accept(1, log.entries_of(1))
  expect log.remove_maintenance(log.maintenance()[0]) fails :baseline_is_needed
}
