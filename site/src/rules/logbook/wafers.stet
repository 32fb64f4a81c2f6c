// Adding a wafer, correcting it and striking it out.
part of logbook

spec fn changes_only_entries(before: Logbook, after: Logbook) -> Bool {
  after.baselines == before.baselines
    and after.routine == before.routine
    and after.last_maintenance_id == before.last_maintenance_id
}

spec fn changes_only_entry(number: Int, before: Logbook, after: Logbook) -> Bool {
  changes_only_entries(before, after)
    and after.entries.size == before.entries.size
    and every i, entry in before.entries { entry.number == number or after.entries[i] == entry }
}

// The wafer goes after all else on its day. Returns the new entry's number.
pub fn Logbook.add_entry(
  edit self,
  date: Date,
  wafer: Wafer,
  operator: Str = "",
  note: Str = "",
) -> ignorable Int {
  claim {
    long_turn = @entries[result - 1].long_turn
    @entries == old @entries + [Entry { number: result, date, wafer, operator, note, long_turn }]
      and if @dates_corrected is none { long_turn is none }
  }

  claim changes_only_entries(old self, self)
  claim if names_only_logged(old self) {
    every entry in old @entries {
      if entry.date == date { comes_before(entry, @entries[result - 1]) }
    }
  }

  claim every mark: Mark {
    if mark.date == date and mark_predates(mark, (old self).next_serial()) {
      is_past(@entries[result - 1], mark)
    }
  }

  number = @entries.size + 1
  turn = long_turn_for(number, @next_serial())
  @entries.push(Entry { number, date, wafer, operator, note, long_turn: turn })
  number
}

// `side` is the one that the person chose, so if that day's baselines have changed since, nothing
// is added. Returns the new entry's number.
pub fn Logbook.add_entry_on(
  edit self,
  side: Side,
  date: Date,
  wafer: Wafer,
  operator: Str = "",
  note: Str = "",
) -> ignorable Int {
  claim if succeeds { (old self).sides_on(date).has(side) }
  claim if names_only_logged(old self) and (old self).sides_on(date).has(side) { succeeds }
  claim if fails { identical(self, old self) }
  claim changes_only_entries(old self, self)
  claim if succeeds {
    added = @entries[result - 1]
    @entries == old @entries + [added]
      and added == Entry { number: result, date, wafer, operator, note, long_turn: added.long_turn }
      and belongs_to(added, @baselines, side.baseline)
  }

  claim if succeeds and names_only_logged(old self) {
    follows_all(@entries[result - 1], old self, side.baseline)
  }

  number = @entries.size + 1
  @entries.push(@placed(Entry { number, date, wafer, operator, note }, side))
  number
}

// That day has that side, and no other baseline's limits rest on the wafer.
spec fn may_move(log: Logbook, number: Int, to: Place) -> Bool {
  log.sides_on(to.date).has(to.side) and every index, baseline in log.baselines {
    index == to.side.baseline or not rests_on(baseline, number)
  }
}

// `shown` is the entry as the person saw it, so one correction can't overwrite another unseen. The
// wafer is only moved if `to` has another date, and then goes where a new one would.
pub fn Logbook.correct(
  edit self,
  shown: Entry,
  wafer: Wafer,
  operator: Str,
  note: Str,
  to: Place? = none,
) {
  claim if fails { identical(self, old self) }
  claim changes_only_entry(shown.number, old self, self)
  claim if succeeds {
    now = @entries[shown.number - 1]
    now.wafer == wafer
      and now.operator == operator
      and now.note == note
      and now.struck_because == shown.struck_because
      and now.earlier_readings
        == if wafer == shown.wafer {
          shown.earlier_readings
        } else {
          shown.earlier_readings + [shown.wafer]
        }
  }

  claim if to is none or to?.date == shown.date {
    succeeds == (old @entries).has(shown) and keeps_places(old @entries, @entries)
  }

  claim if to is some(place) and place.date != shown.date {
    is_allowed = (old @entries).has(shown) and may_move(old self, shown.number, place)
    if succeeds { is_allowed } else { not (is_allowed and names_only_logged(old self)) }
  }

  claim if succeeds and to is some(place) and place.date != shown.date {
    now = @entries[shown.number - 1]
    now.date == place.date
      and dates_of(now) == dates_of(shown) + [place.date]
      and belongs_to(now, @baselines, place.side.baseline)
      and if names_only_logged(old self) { follows_all(now, old self, place.side.baseline) }
  }

  claim if fails Refusal.leaves(index, footing) {
    rests_on(@baselines[index], shown.number) and is_footing_of(footing, @baselines[index])
  }

  if @entry(shown.number) != shown { fail Refusal.missing }
  var entry = if to is some(place) and place.date != shown.date {
    @moved(shown, place)
  } else {
    shown
  }

  if entry.wafer != wafer {
    entry.earlier_readings.push(replace(edit entry.wafer, wafer))
  }

  entry.operator = operator
  entry.note = note
  if entry.date != shown.date { @dates_corrected = (@dates_corrected else 0) + 1 }
  @entries[shown.number - 1] = entry
}

// The entry as it would be at that place. A wafer that limits rest on can't leave their baseline.
fn Logbook.moved(self, entry: Entry, to: Place) -> Entry {
  require @entry(entry.number) == entry
  claim if names_only_logged(self) and may_move(self, entry.number, to) { succeeds }
  claim if succeeds {
    may_move(self, entry.number, to)
      and result == Entry {
        ..entry,
        date: to.date,
        earlier_dates: entry.dates(),
        long_turn: result.long_turn,
      }
      and belongs_to(result, @baselines, to.side.baseline)
      and if names_only_logged(self) { follows_all(result, self, to.side.baseline) }
  }

  claim if fails Refusal.leaves(index, footing) {
    rests_on(@baselines[index], entry.number) and is_footing_of(footing, @baselines[index])
  }

  moved = @placed(Entry { ..entry, date: to.date, earlier_dates: entry.dates() }, to.side)
  for index, baseline in @baselines {
    footing = baseline.footing() else continue
    if index != to.side.baseline and footing.numbers().has(entry.number) {
      fail Refusal.leaves(index, footing)
    }
  }

  moved
}

// A reason strikes the entry out, and none puts it back.
pub fn Logbook.set_struck(edit self, number: Int, reason: Text?) {
  claim succeeds == (old @entries).any(entry => entry.number == number)
  claim if fails { identical(self, old self) }
  claim changes_only_entry(number, old self, self)
  claim if succeeds {
    @entries[number - 1] == Entry { ..(old @entries)[number - 1], struck_because: reason }
  }

  if not (1 <= number <= @entries.size) { fail Refusal.missing }
  @entries[number - 1].struck_because = reason
}
