import ./samples {
  add_daily, cleaned_log, day, domed, june, june_log, keep_reference, kept_log, march_log,
  morning_of, move, recovered_log, repeat, settled_wafers, start, wafer_m, wafer_of, wafer_t,
}
import ./wafer { Wafer }

fn numbers_in(log: Logbook, index: Size) -> List<Int> { log.entries_of(index).map(it => it.number) }

test "entries are charted by date, and in the order they were logged within a day" {
  var log = Logbook()
  for number in [40, 2, 40, 1] { log.add_entry(day(number), wafer_of(100)) }
  expect numbers_in(log, 0) == [4, 2, 1, 3]
}

test "a struck entry stays in the log, and counts again once it's put back" {
  var log = Logbook()
  add_daily(edit log, settled_wafers(3))
  log.set_struck(2, "Dropped")
  expect numbers_in(log, 0) == [1, 3] and log.entries.size == 3
  log.set_struck(2, none)
  expect numbers_in(log, 0) == [1, 2, 3]
  expect log.set_struck(4, "No such wafer") fails :missing
}

test "a correction keeps the earlier readings, unless they didn't change" {
  var log = Logbook()
  log.add_entry(day(1), wafer_of(100))
  log.correct(copy log.entries[0], wafer_of(101), "", "")
  log.correct(copy log.entries[0], wafer_of(101), "Minji", "Measured again")
  expect log.entries[0].earlier_readings == [wafer_of(100)]
  expect log.entries[0].wafer == wafer_of(101) and log.entries[0].operator == "Minji"
}

test "a baseline can start between two wafers of one day" {
  var log = Logbook()
  log.add_entry(day(5), wafer_of(100))
  log.add_maintenance(Mark { date: day(5), after_serial: 1 }, :cleaning, starts_baseline: true)
  log.add_entry(day(5), wafer_of(100))
  log.add_entry(day(4), wafer_of(100))
  expect (numbers_in(log, 0), numbers_in(log, 1)) == ([3, 1], [2])
}

test "a wafer isn't added on a side that another tab has changed" {
  var log = march_log()
  whole_day = log.sides_on(day(11))[0]
  log.add_maintenance(morning_of(11), :cleaning, starts_baseline: true)
  expect log.add_entry_on(whole_day, day(11), wafer_of(100)) fails :missing

  before = log.sides_on(day(11))[0]
  log.remove_maintenance(log.maintenance()[0])
  expect log.add_entry_on(before, day(11), wafer_of(100)) fails :missing
}

test "a wafer isn't put on the wrong side of a start that names a wafer yet to be logged" {
  var log = march_log()
  log.add_maintenance(Mark { date: day(11), after_serial: 99 }, :cleaning, starts_baseline: true)
  expect log.add_entry_on(log.sides_on(day(11))[1], day(11), wafer_of(100)) fails :missing
}

test "limits are accepted once" {
  var log = march_log()
  add_daily(edit log, settled_wafers(10))
  expect log.accept(0, log.entries_of(0)) fails Refusal.already_accepted
}

test "limits aren't accepted from a stretch that isn't settled" {
  var log = Logbook()
  add_daily(edit log, settled_wafers(9))
  expect log.accept(0, log.entries_of(0)) fails :not_settled
}

test "limits aren't accepted from entries that have changed, or are another baseline's" {
  var log = Logbook()
  add_daily(edit log, settled_wafers(12))
  shown = log.entries_of(0)
  log.add_maintenance(morning_of(13), :cleaning, starts_baseline: true)
  expect log.accept(1, shown) fails Refusal.missing
  log.set_struck(4, "Scratched")
  expect log.accept(0, shown) fails Refusal.missing
}

test "a new baseline can't take the entries that the last one learned from" {
  var log = march_log()
  expect log.add_maintenance(morning_of(10), :other, starts_baseline: true) fails :cuts_off(
    0,
    :settled_period(_),
  )
  log.add_maintenance(morning_of(11), :other, starts_baseline: true)
  expect log.add_maintenance(morning_of(11), :other, starts_baseline: true) fails :already_starts(1)

  log.add_maintenance(morning_of(3), :cleaning)
  expect log.maintenance().map(done => done.mark.date) == [day(3), day(11)]
}

test "a baseline can be taken back only until its limits are accepted" {
  var log = march_log()
  add_daily(edit log, settled_wafers(10))
  log.add_maintenance(morning_of(11), :cleaning, starts_baseline: true)
  log.remove_maintenance(log.maintenance()[0])
  expect log.entries_of(0).size == 20

  log.add_maintenance(morning_of(11), :cleaning, starts_baseline: true)
  log.accept(1, log.entries_of(1))
  expect log.remove_maintenance(log.maintenance()[0]) fails :baseline_is_needed
}

test "limits aren't kept unless the machine is back" {
  var log = cleaned_log(
    each<List<Wafer>>(
      [],
      List.filled(4, wafer_m),
      [wafer_t] + List.filled(4, wafer_m),
      List.filled(5, domed(104.02, 102.97)),
      List.filled(5, domed(101.89, 101)),
    )
  )
  expect keep_reference(edit log, 1) fails :missing
}

test "kept limits are the earlier baseline's for good, and can't be taken back or replaced" {
  var log = kept_log()
  learned = copy log.baselines[0].standard
  log.correct(copy log.entries[0], wafer_m, "", "")
  log.set_struck(16, "Dropped")
  expect log.baselines.map(it => it.standard) == [learned, learned]
  expect log.baselines[1].confirmed_by == [12, 13, 14, 15, 16]
  expect log.remove_maintenance(log.maintenance()[0]) fails :baseline_is_needed
  expect log.accept(1, log.entries_of(1)) fails Refusal.already_accepted
}

type Meddling = strike | correct | move | add | split | new_recipe | take_back | keep

test "nothing is kept if the reference or the five wafers have changed since they were shown" {
  var log = recovered_log()
  (cause, shown) = (log.maintenance()[0], log.entries_of(1)[1..].list())
  reference = log.reference(1) else panic("a cleaning started it")
  match each(Meddling.all) {
    :strike => log.set_struck(16, "Dropped")
    :correct => log.correct(copy log.entries[13], domed(102.06, 101), "", "")
    :move => move(edit log, 16, 18)
    :add => log.add_entry(june(18), wafer_m)
    :split => start(edit log, :cleaning, 12)
    :new_recipe => start(edit log, :recipe_change, 10)
    :take_back => log.remove_maintenance(cause)
    :keep => keep_reference(edit log, 1)
  }

  expect log.keep(cause, reference.standard, shown) fails :missing
}

test "a baseline that kept its limits can only be split after the five, even if one is struck" {
  var log = kept_log()
  if each(true, false) { log.set_struck(16, "Dropped") }
  for number in [12, 16] {
    expect start(edit log, :cleaning, number) fails :cuts_off(1, :confirmation([
      12, 13, 14, 15, 16,
    ]))
  }

  start(edit log, :cleaning, 17)
  start(edit log, :recipe_change, 10)
  learned = log.baselines[0].standard else panic("they're accepted")
  expect log.baselines.map(it => it.standard == learned) == [true, false, true, false]
  expect log.reference(3) == Reference { standard: learned, learned_by: 0 }
}

test "a moved wafer goes after all that its new day has, and before all that's logged later" {
  var log = june_log()
  for date in [11, 12, 12, 13] { log.add_entry(june(date), wafer_m) }
  move(edit log, 14, 12)
  move(edit log, 11, 12)
  log.add_entry(june(12), wafer_m)
  log.add_entry_on(log.sides_on(june(12))[0], june(12), wafer_m)
  expect numbers_in(log, 0)[10..] == [12, 13, 14, 11, 15, 16]

  // Its own date doesn't move it, but going away and coming back does.
  move(edit log, 12, 12)
  for date in [11, 12] { move(edit log, 13, date) }
  expect numbers_in(log, 0)[10..] == [12, 14, 11, 15, 16, 13]
  expect log.entries[11].dates() == [june(12)]
  expect log.entries[12].dates() == [june(12), june(11), june(12)]
}

test "a wafer that a baseline learned from can move within it, but can't leave it" {
  var log = june_log()
  start(edit log, :cleaning, 12)
  was = copy log
  (date, side) = each((12, 1), (13, 0))
  expect move(edit log, 3, date, side: side) fails :leaves(0, :settled_period(_))
  expect log == was

  move(edit log, 3, 12, side: 0)
  expect numbers_in(log, 0) == [1, 2, 4, 5, 6, 7, 8, 9, 10, 3]
  expect log.baselines == was.baselines and log.find_altered_limits() is none
  expect start(edit log, :cleaning, 11) fails :cuts_off(0, :settled_period(_))
}

test "a wafer that confirmed kept limits can't leave their baseline, though its other wafers can" {
  var log = kept_log()
  expect move(edit log, 12, 10) fails :leaves(1, :confirmation(_))
  expect move(edit log, 10, 12) fails :leaves(0, :settled_period(_))

  move(edit log, 12, 20)
  move(edit log, 11, 10)
  expect numbers_in(log, 1) == [13, 14, 15, 16, 12]
  expect log.baselines == kept_log().baselines
}

test "nothing is corrected if the new day's sides have changed since they were shown" {
  var log = june_log()
  repeat(edit log, wafer_m, 11, 11)
  to = Place { date: june(12), side: log.sides_on(june(12))[0] }
  start(edit log, :cleaning, 12)
  was = copy log
  expect log.correct(was.entries[10], wafer_t, "Minji", "Late", to: to) fails :missing
  expect log == was
}

test "work stays as it was when a wafer moves away, and later work and wafers go around it" {
  var log = june_log()
  log.add_entry(june(11), wafer_m)
  log.add_maintenance(log.mark_on(june(11), 0), :other)
  start(edit log, :cleaning, 11)
  was = log.maintenance()
  move(edit log, 11, 12)
  expect log.maintenance() == was
  expect start(edit log, :part_change, 11) fails :already_starts(1)

  log.add_maintenance(log.mark_on(june(11), 0), :part_change)
  expect log.maintenance().map(done => done.work) == [:other, :cleaning, :part_change]
  move(edit log, 11, 11, side: 0)
  expect log.maintenance().all(done => not log.entries[10].is_after(done.mark))
}
