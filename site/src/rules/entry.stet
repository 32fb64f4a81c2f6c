// What's written in the log: test wafers, and work on the machine.
import time { Date }
import ./wafer { Wafer }

// An earlier date is refused as a slip where it's entered, though a log that has one still opens.
pub const earliest_date = Date { year: 2000, month: 1, day: 1 }

// As in a paper lab notebook, an entry is never erased. It can be corrected, which keeps what it
// said before, or struck out with a reason, which takes it off the charts.
pub data Entry {
  key number: Int,
  date: Date,
  wafer: Wafer,
  operator: Text = "",
  note: Text = "",
  earlier_readings: List<Wafer> = [],
  struck_because: Text? = none,
  late_turn: LateTurn? = none,
  // It's none and not empty at first, so that earlier releases can read the log until then.
  earlier_dates: List<Date>? = none,
} where late_turn is not some(turn) or turn[turn.size - 1] == number

// Every date that it has had, in the order that they were given.
pub fn Entry.dates(self) -> List<Date> { (@earlier_dates else []) + [@date] }

// A place on the timeline. It's on `date`, after any of that day's entries whose turn begins with
// `after_entry` or less, so a cleaning can come between the morning's wafer and the evening's. If
// it has a `late_turn`, it's just before the entry that has the same, or where such a one would be.
pub data Mark { date: Date, after_entry: Int, late_turn: LateTurn? = none }

// A day's turns sort like a book's section numbers, so there's room anywhere, and nothing ever has
// to move. Wafer #11's is [11], and a cleaning after it has [11, ∞]. If #21 is typed in later but
// came before that cleaning, its turn is [11, 21]. Work just before #21 has [11, 20, ∞], and
// if #22 came before that work, it has [11, 20, 22]. A recipe change that starts a baseline right
// after the cleaning's has [11, ∞, 0, ∞], so #23 can still come between them, as [11, ∞, 0, 23].
//
// A wafer that's moved to another day needs a turn as late as a new wafer's. So turns really go by
// a serial, which counts both new wafers and moves, and is followed by the wafer's number once the
// two differ. If #11 is moved in a log of 22 wafers, it has [23, 11], and then #23 has [24, 23].
pub type LateTurn = List<Int> where it.size >= 2 and it[it.size - 1] >= 1

pub type Work = cleaning | part_change | recipe_change | other

pub data Maintenance { key id: Int, mark: Mark, work: Work, note: Text = "" }

// The timeline's order, as the claims state it. The code has comparisons of its own, so that a slip
// in one of those can't change what's claimed.
pub spec fn comes_before(entry: Entry, other: Entry) -> Bool {
  opaque

  claim if result { entry.date <= other.date }

  if entry.date == other.date { rank(entry) < rank(other) } else { entry.date < other.date }
}

spec fn rank(entry: Entry) -> [Int] { entry.late_turn else [entry.number] }

spec fn mark_rank(mark: Mark) -> [Int] {
  turn = mark.late_turn else return [mark.after_entry, Int.max_value()]
  turn[..turn.size - 1] + [turn[turn.size - 1] - 1, Int.max_value()]
}

// The order is strict, so no entry is there twice.
pub spec fn are_oldest_first(entries: [Entry]) -> Bool {
  every later in 0..entries.size {
    every earlier in 0..later { comes_before(entries[earlier], entries[later]) }
  }
}

pub spec fn is_past(entry: Entry, mark: Mark) -> Bool {
  opaque

  claim if result { mark.date <= entry.date } else { entry.date <= mark.date }

  if entry.date == mark.date { mark_rank(mark) <= rank(entry) } else { mark.date < entry.date }
}

pub spec fn is_later(mark: Mark, other: Mark) -> Bool {
  opaque

  claim if result { other.date <= mark.date } else { mark.date <= other.date }

  if mark.date == other.date { mark_rank(other) < mark_rank(mark) } else { other.date < mark.date }
}

// Comparing turns is slow to reason about, so the log's proofs go by these three facts instead.
proof fn is_past_earlier_marks(entry: Entry, mark: Mark, earlier: Mark) {
  about is_past(entry, mark), is_later(mark, earlier)
  claim if is_past(entry, mark) and is_later(mark, earlier) { is_past(entry, earlier) }
}

proof fn is_past_marks_no_later(entry: Entry, mark: Mark, other: Mark) {
  about is_past(entry, mark), is_later(other, mark)
  claim if is_past(entry, mark) and not is_later(other, mark) { is_past(entry, other) }
}

proof fn marks_are_ordered(first: Mark, second: Mark, third: Mark) {
  about is_later(second, first), is_later(third, second)
  claim if is_later(second, first) and is_later(third, second) { is_later(third, first) }
  claim if is_later(third, first) { is_later(second, first) or is_later(third, second) }
  claim not (is_later(second, first) and is_later(first, second))
}

// With no late turns, as in any log that's older than they are, a day is in order of its numbers.
pub proof fn is_ordered_by_number(entry: Entry, other: Entry, mark: Mark, other_mark: Mark) {
  require entry.late_turn is none and other.late_turn is none
  require mark.late_turn is none and other_mark.late_turn is none
  claim comes_before(entry, other) == ((entry.date, entry.number) < (other.date, other.number))
  claim is_past(entry, mark) == ((mark.date, mark.after_entry) < (entry.date, entry.number))
  claim is_later(mark, other_mark)
    == ((other_mark.date, other_mark.after_entry) < (mark.date, mark.after_entry))
}

// Earlier releases had no room between a mark and the entry that shared its late turn. They never
// put ∞ in one, and so their logs are in the same order now.
pub proof fn is_ordered_as_before(entry: Entry, mark: Mark, other: Mark) {
  require not rank(entry).has(Int.max_value())
  require not (mark.late_turn else []).has(Int.max_value())
  require not (other.late_turn else []).has(Int.max_value())
  claim is_past(entry, mark) == ((mark.date, rank_before(mark)) <= (entry.date, rank(entry)))
  claim is_later(mark, other) == ((other.date, rank_before(other)) < (mark.date, rank_before(mark)))
}

spec fn rank_before(mark: Mark) -> [Int] { mark.late_turn else [mark.after_entry, Int.max_value()] }

pub fn Entry.turn(self) -> List<Int> { @late_turn else [@number] }

pub fn Mark.turn(self) -> List<Int> {
  claim result == mark_rank(self)

  @stem() + [Int.max_value()]
}

// What the turn of a wafer that's put just ahead of it begins with.
fn Mark.stem(self) -> List<Int> {
  var stem: List<Int> = @late_turn else return [@after_entry]
  stem[stem.size - 1] -= 1
  stem
}

// The turn is at least the stem and then ∞. That list isn't built, since a proof has to allow that
// a list may fail to grow, and the log's own claims make these comparisons.
fn is_beyond(turn: [Int], stem: [Int]) -> Bool {
  if turn.starts_with(stem) { turn.get(stem.size) == Int.max_value() } else { turn > stem }
}

pub fn Entry.is_after(self, mark: Mark) -> Bool {
  claim result == is_past(self, mark)

  @date > mark.date or (@date == mark.date and is_beyond(@turn(), mark.stem()))
}

pub fn Mark.is_before(self, other: Mark) -> Bool {
  claim result == is_later(other, self)

  if @date != other.date { return @date < other.date }
  (ours, theirs) = (@stem(), other.stem())
  if not ours.starts_with(theirs) { return is_beyond(theirs, ours) }
  ours != theirs and not is_beyond(ours, theirs)
}

pub fn oldest_first(entries: [Entry]) -> List<Entry> {
  claim is_permutation(result, entries)
  claim if have_own_numbers(entries) { are_oldest_first(result) }

  entries.sorted_by(entry => (entry.date, entry.turn()))
}

spec fn have_own_numbers(entries: [Entry]) -> Bool {
  every later in 0..entries.size {
    every earlier in 0..later { entries[earlier].number != entries[later].number }
  }
}

// Apart from any ∞ after the first, the turn has only numbers that are lower than this serial.
spec fn turn_predates(turn: [Int], serial: Int) -> Bool {
  turn[0] < serial and turn.all(it => it < serial or it == Int.max_value())
}

pub spec fn predates(entry: Entry, serial: Int) -> Bool {
  entry.number < serial and turn_predates(rank(entry), serial)
}

pub spec fn mark_predates(mark: Mark, serial: Int) -> Bool {
  turn_predates(mark_rank(mark), serial)
}

// The turn for a wafer that's put just ahead of `next`, or else last on its day.
pub fn late_turn_for(number: Int, serial: Int, next: Mark? = none) -> LateTurn? {
  require number >= 1

  own: List<Int> = if serial == number { [number] } else { [serial, number] }
  mark = next else return LateTurn.of(own)
  mark.stem() + own
}

// An entry that's put last comes after all that its day already has.
pub proof fn goes_last(added: Entry, serial: Int) {
  require added.number >= 1 and added.late_turn == late_turn_for(added.number, serial)
  claim every entry: Entry {
    if entry.date == added.date and predates(entry, serial) { comes_before(entry, added) }
  }

  claim every mark: Mark {
    if mark.date == added.date and mark_predates(mark, serial) { is_past(added, mark) }
  }
}

// One that's put ahead of a mark comes before it, and after all else that does.
pub proof fn goes_just_ahead(added: Entry, serial: Int, next: Mark) {
  require 1 <= added.number <= serial < Int.max_value() and added.date == next.date
  require added.late_turn == late_turn_for(added.number, serial, next: next)
  claim not is_past(added, next)
  claim every entry: Entry {
    if entry.date == added.date and predates(entry, serial) and not is_past(entry, next) {
      comes_before(entry, added)
    }
  }

  claim every mark: Mark {
    if mark_predates(mark, serial) and is_later(next, mark) { is_past(added, mark) }
  }
}

// The mark that's after the first `count` of one day's entries, and before the rest.
pub fn Mark.among(date: Date, entries: [Entry], count: Size) -> Mark {
  require count <= entries.size
  claim result.date == date
  claim if are_oldest_first(entries)
      and entries.all(it => it.date == date and it.number >= 1 and predates(it, Int.max_value())) {
    every i, entry in entries { is_past(entry, result) == (i >= count) }
  }

  if count == 0 {
    return Mark { date, after_entry: 0, late_turn: entries.first()?.late_turn }
  }

  Mark.between(date, entries[count - 1].turn(), entries.get(count))
}

// A later mark at the same place as this one. `entries` are that day's.
pub fn Mark.just_after(self, entries: [Entry]) -> Mark {
  claim result.date == @date and is_later(result, self)
  claim if are_oldest_first(entries)
      and entries.all(it => it.date == @date and it.number < Int.max_value()) {
    every entry in entries { is_past(entry, result) == is_past(entry, self) }
  }

  Mark.between(@date, @turn(), entries.first_where(entry => entry.is_after(self)))
}

// A mark that's after that turn, and before the day's next entry.
fn Mark.between(date: Date, turn: [Int], next: read Entry?) -> Mark {
  require not turn.is_empty()
  claim result.date == date and turn < mark_rank(result)
  claim if next is some(entry) and turn < rank(entry) { mark_rank(result) <= rank(entry) }

  mark = Mark { date, after_entry: turn[0], late_turn: next?.late_turn }
  if turn < mark.turn() { mark } else { Mark { ..mark, late_turn: turn + [1] } }
}
