// Where on the timeline a wafer or maintenance can go.
part of logbook

// The part of one day that's in one baseline, and the work of that day that starts and ends it.
pub data Side { key baseline: Size, after: Maintenance?, before: Maintenance? }

// Where a correction is to put a wafer.
pub data Place { date: Date, side: Side }

fn Logbook.baseline_around(self, mark: Mark) -> Size {
  claim result < @baselines.size and every i, baseline in @baselines {
    if baseline.cause is some(cause) { is_later(mark, cause.mark) == (i <= result) }
  }

  @baselines.find_last_where(it => it.cause is not some(cause) or cause.mark.is_before(mark))
    else panic("the first baseline has no start")
}

// Two marks are at one place if they're on one day, and no wafer comes between them.
fn Logbook.is_same_place(self, mark: Mark, other: Mark) -> Bool {
  mark.date == other.date and @entries.all(entry => entry.is_after(mark) == entry.is_after(other))
}

// The baseline starts on the mark's day, and no wafer comes between the two.
spec fn starts_at(baseline: Baseline, mark: Mark, entries: [Entry]) -> Bool {
  cause = baseline.cause else return false
  cause.mark.date == mark.date
    and every entry in entries { is_past(entry, cause.mark) == is_past(entry, mark) }
}

// The marks of all the work that's at the same place as this one, oldest first. They differ if a
// wafer that came between them has been moved.
fn Logbook.marks_at(self, mark: Mark) -> List<Mark> {
  claim every other in result { @is_same_place(other, mark) }
  claim every baseline in @baselines {
    if baseline.cause is some(cause) and starts_at(baseline, mark, @entries) {
      result.last() is some(last) and not is_later(cause.mark, last)
    }
  }

  @maintenance().map(done => done.mark).filter(other => @is_same_place(other, mark))
}

// The mark that's after the first `count` of that day's entries, and before the rest.
pub fn Logbook.mark_on(self, date: Date, count: Size) -> Mark {
  require count <= @entries_on(date).size
  claim result.date == date
  claim if names_only_logged(self) {
    every i, entry in @entries_on(date) { is_past(entry, result) == (i >= count) }
  }

  mark = Mark.among(date, @entries_on(date), count)
  @marks_at(mark).last() else mark
}

// Where a wafer of that day could go, earliest first. There's a choice if a baseline started then.
pub fn Logbook.sides_on(self, date: Date) -> List<Side> {
  claim every side in result {
    side.baseline < @baselines.size and side == @side_of(side.baseline, date)
  }

  // No baseline that a wafer of that day could be in is left out.
  claim every entry: Entry {
    every index in 0..@baselines.size {
      if entry.date == date and belongs_to(entry, @baselines, index) {
        any side in result { side.baseline == index }
      }
    }
  }

  List.filled_by(@baselines.size, index => @side_of(index, date)).filter_map(side => side)
}

fn Logbook.side_of(self, index: Size, date: Date) -> Side? {
  require index < @baselines.size

  (start, end) = (@baselines[index].cause, @baselines.get(index + 1)?.cause)
  if start is some(work) and work.mark.date > date { return none }
  if end is some(work) and work.mark.date < date { return none }
  Side {
    baseline: index,
    after: if start?.mark.date == date { start } else { none },
    before: if end?.mark.date == date { end } else { none },
  }
}

// Each new wafer, and each move of one, takes the next of these for its turn (../turns.stet).
fn Logbook.next_serial(self) -> Int { @entries.size + (@dates_corrected else 0) + 1 }

// No turn has a serial that's yet to be given out. A backup isn't refused over this.
spec fn names_only_logged(log: Logbook) -> Bool {
  next = log.next_serial()
  every entry in log.entries { predates(entry, next) } and every baseline in log.baselines {
    if baseline.cause is some(cause) { mark_predates(cause.mark, next) }
  }
}

// It comes after all the wafers that the log has for its day in that baseline.
spec fn follows_all(placed: Entry, log: Logbook, index: Size) -> Bool {
  every entry in log.entries {
    if entry.date == placed.date and belongs_to(entry, log.baselines, index) {
      comes_before(entry, placed)
    }
  }
}

// The entry with a turn that makes it the last of its day's wafers on that side.
fn Logbook.placed(self, entry: Entry, side: Side) -> Entry {
  require 1 <= entry.number <= @entries.size + 1
  claim if fails { fails Refusal.missing }
  claim if names_only_logged(self) and @sides_on(entry.date).has(side) { succeeds }
  claim if succeeds {
    @sides_on(entry.date).has(side)
      and result == Entry { ..entry, long_turn: result.long_turn }
      and belongs_to(result, @baselines, side.baseline)
      and if names_only_logged(self) { follows_all(result, self, side.baseline) }
  }

  if not @sides_on(entry.date).has(side) { fail Refusal.missing }
  (serial, next) = (@next_serial(), @end_of(side))
  placed = Entry { ..entry, long_turn: long_turn_for(entry.number, serial, next: next) }
  proof if names_only_logged(self) {
    if next is some(mark) {
      goes_just_ahead(placed, serial, mark)
    } else {
      goes_last(placed, serial)
    }
  }

  if not is_in_baseline(placed, @baselines, side.baseline) { fail Refusal.missing }
  placed
}

// A wafer on that side goes ahead of the next start, and of the other work that's at the same
// place.
fn Logbook.end_of(self, side: Side) -> Mark? {
  claim (result is none) == (side.before is none)
  claim if result is some(mark) and side.before is some(work) {
    mark == work.mark
      or (@is_same_place(mark, work.mark)
        and is_later(work.mark, mark)
        and if side.after is some(start) { is_later(mark, start.mark) })
  }

  next = (try side.before).mark
  @marks_at(next).first_where(
    mark => mark.is_before(next) and (side.after is not some(start) or start.mark.is_before(mark))
  ) else next
}
