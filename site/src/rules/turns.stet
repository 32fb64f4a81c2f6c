// The order of one day's wafers and work.
//
// Each has a turn, which is a list of numbers. Turns sort like a book's section numbers, so there's
// room between any two, and nothing has to move to let something in.
//
// - A wafer's turn is the next serial, which puts it after all that its day already has. Serials
//   count every wafer that's logged and every date that's corrected.
// - Work ends a section. Its turn is that section and then ∞, which follows all that's in it.
// - A wafer that's put ahead of work joins that section, so its serial comes after the section's.
//
// This is one day, in which the cleaning was logged first and the part change after #12.
//
//   [11]            #11
//   [11, 11, 13]    #13, put ahead of the part change
//   [11, 11, ∞]     a part change, which ends the section just before #12
//   [11, 12]        #12, put ahead of the cleaning
//   [11, ∞]         a cleaning, which ends #11's section
//   [11, ∞, 0, 14]  #14, put ahead of the recipe change
//   [11, ∞, 0, ∞]   a recipe change, which ends an empty section just after the cleaning
//
// A wafer's turn always ends in its number. Until a date is corrected, that's also its serial, and
// from then on it follows the serial. So if #11 is now moved it has [15, 11], and then #15 has
// [16, 15].
part of entry

// No serial gets this high.
const infinity = Int.max_value()
const first_serial = 1

// Only a turn of several numbers is saved. Any other wafer's is just its own number.
pub type LongTurn = List<Int> where it.size >= 2 and it[it.size - 1] >= 1

// A place on the timeline, which is the end of one of a day's sections. That's the section just
// before `before_turn`, whether or not a wafer has that turn. With none, it's [after_serial], where
// [0] is ahead of the day's first wafer. With both, `after_serial` is saved but never compared.
pub data Mark { date: Date, after_serial: Int, before_turn: LongTurn? = none }

pub Mark is Json {
  after_serial as "after_entry"
  before_turn as "late_turn"
}

pub fn Entry.turn(self) -> List<Int> { @long_turn else [@number] }

pub fn Mark.turn(self) -> List<Int> {
  claim result == mark_rank(self)

  @section() + [infinity]
}

// The section that it ends. As in a book, the one just before [11, 12] is [11, 11].
fn Mark.section(self) -> List<Int> {
  var section: List<Int> = @before_turn else return [@after_serial]
  section[section.size - 1] -= 1
  section
}

// The turn is at or after the section's end. That end isn't built, since a proof has to allow that
// a list may fail to grow, and the log's own claims make these comparisons.
fn is_beyond(turn: [Int], section: [Int]) -> Bool {
  if turn.starts_with(section) { turn.get(section.size) == infinity } else { turn > section }
}

pub fn Entry.is_after(self, mark: Mark) -> Bool {
  claim result == is_past(self, mark)

  @date > mark.date or (@date == mark.date and is_beyond(@turn(), mark.section()))
}

pub fn Mark.is_before(self, other: Mark) -> Bool {
  claim result == is_later(other, self)

  if @date != other.date { return @date < other.date }
  (ours, theirs) = (@section(), other.section())
  if not ours.starts_with(theirs) { return is_beyond(theirs, ours) }
  ours != theirs and not is_beyond(ours, theirs)
}

pub fn oldest_first(entries: [Entry]) -> List<Entry> {
  claim is_permutation(result, entries)
  claim if have_own_numbers(entries) { are_oldest_first(result) }

  entries.sorted_by(entry => (entry.date, entry.turn()))
}

// What's saved as the turn of a wafer that's put just ahead of `next`, or else last on its day.
pub fn long_turn_for(number: Int, serial: Int, next: Mark? = none) -> LongTurn? {
  require number >= 1

  own: List<Int> = if serial == number { [number] } else { [serial, number] }
  mark = next else return LongTurn.of(own)
  mark.section() + own
}

// The mark that's after the first `count` of one day's entries, and before the rest.
pub fn Mark.among(date: Date, entries: [Entry], count: Size) -> Mark {
  require count <= entries.size
  claim result.date == date
  claim if are_oldest_first(entries)
      and entries.all(it => it.date == date and it.number >= 1 and predates(it, infinity)) {
    every i, entry in entries { is_past(entry, result) == (i >= count) }
  }

  if count == 0 {
    return Mark { date, after_serial: 0, before_turn: entries.first()?.long_turn }
  }

  Mark.between(date, entries[count - 1].turn(), entries.get(count))
}

// A later mark at the same place as this one. `entries` are that day's.
pub fn Mark.just_after(self, entries: [Entry]) -> Mark {
  claim result.date == @date and is_later(result, self)
  claim if are_oldest_first(entries)
      and entries.all(it => it.date == @date and it.number < infinity) {
    every entry in entries { is_past(entry, result) == is_past(entry, self) }
  }

  Mark.between(@date, @turn(), entries.first_where(entry => entry.is_after(self)))
}

// A mark that's after that turn, and before the day's next entry.
fn Mark.between(date: Date, turn: [Int], next: read Entry?) -> Mark {
  require not turn.is_empty()
  claim result.date == date and turn < mark_rank(result)
  claim if next is some(entry) and turn < rank(entry) { mark_rank(result) <= rank(entry) }

  mark = Mark { date, after_serial: turn[0], before_turn: next?.long_turn }
  if turn < mark.turn() { return mark }

  // That section has already ended. The one just before the first serial, which is the turn and
  // then 0, is empty and comes right after the turn.
  Mark { ..mark, before_turn: turn + [first_serial] }
}

// The rest is for the prover. It states the order afresh, with a rank for each turn, so that a slip
// in the code above can't change what's claimed.

pub spec fn comes_before(entry: Entry, other: Entry) -> Bool {
  opaque

  claim if result { entry.date <= other.date }

  if entry.date == other.date { rank(entry) < rank(other) } else { entry.date < other.date }
}

spec fn rank(entry: Entry) -> [Int] { entry.long_turn else [entry.number] }

spec fn mark_rank(mark: Mark) -> [Int] {
  turn = mark.before_turn else return [mark.after_serial, infinity]
  turn[..turn.size - 1] + [turn[turn.size - 1] - 1, infinity]
}

// The order is strict, so no entry is there twice.
pub spec fn are_oldest_first(entries: [Entry]) -> Bool {
  every later in 0..entries.size {
    every earlier in 0..later { comes_before(entries[earlier], entries[later]) }
  }
}

pub spec fn is_past(entry: Entry, mark: Mark) -> Bool {
  opaque

  claim if result { mark.date <= entry.date } else { entry.date <= mark.date }

  if entry.date == mark.date { mark_rank(mark) <= rank(entry) } else { mark.date < entry.date }
}

pub spec fn is_later(mark: Mark, other: Mark) -> Bool {
  opaque

  claim if result { other.date <= mark.date } else { mark.date <= other.date }

  if mark.date == other.date { mark_rank(other) < mark_rank(mark) } else { other.date < mark.date }
}

spec fn have_own_numbers(entries: [Entry]) -> Bool {
  every later in 0..entries.size {
    every earlier in 0..later { entries[earlier].number != entries[later].number }
  }
}

// Apart from any ∞ after the first, the turn has only numbers that are lower than this serial.
spec fn turn_predates(turn: [Int], serial: Int) -> Bool {
  turn[0] < serial and turn.all(it => it < serial or it == infinity)
}

pub spec fn predates(entry: Entry, serial: Int) -> Bool {
  entry.number < serial and turn_predates(rank(entry), serial)
}

pub spec fn mark_predates(mark: Mark, serial: Int) -> Bool {
  turn_predates(mark_rank(mark), serial)
}

// Comparing turns is slow to reason about, so the log's proofs go by these three facts instead.
proof fn is_past_earlier_marks(entry: Entry, mark: Mark, earlier: Mark) {
  about is_past(entry, mark), is_later(mark, earlier)
  claim if is_past(entry, mark) and is_later(mark, earlier) { is_past(entry, earlier) }
}

proof fn is_past_marks_no_later(entry: Entry, mark: Mark, other: Mark) {
  about is_past(entry, mark), is_later(other, mark)
  claim if is_past(entry, mark) and not is_later(other, mark) { is_past(entry, other) }
}

proof fn marks_are_ordered(first: Mark, second: Mark, third: Mark) {
  about is_later(second, first), is_later(third, second)
  claim if is_later(second, first) and is_later(third, second) { is_later(third, first) }
  claim if is_later(third, first) { is_later(second, first) or is_later(third, second) }
  claim not (is_later(second, first) and is_later(first, second))
}

// An entry that's put last comes after all that its day already has.
pub proof fn goes_last(added: Entry, serial: Int) {
  require added.number >= 1 and added.long_turn == long_turn_for(added.number, serial)
  claim every entry: Entry {
    if entry.date == added.date and predates(entry, serial) { comes_before(entry, added) }
  }

  claim every mark: Mark {
    if mark.date == added.date and mark_predates(mark, serial) { is_past(added, mark) }
  }
}

// One that's put ahead of a mark comes before it, and after all else that does.
pub proof fn goes_just_ahead(added: Entry, serial: Int, next: Mark) {
  require 1 <= added.number <= serial < infinity and added.date == next.date
  require added.long_turn == long_turn_for(added.number, serial, next: next)
  claim not is_past(added, next)
  claim every entry: Entry {
    if entry.date == added.date and predates(entry, serial) and not is_past(entry, next) {
      comes_before(entry, added)
    }
  }

  claim every mark: Mark {
    if mark_predates(mark, serial) and is_later(next, mark) { is_past(added, mark) }
  }
}

// With no long turns, as in any log that's older than they are, a day is in order of its numbers.
pub proof fn is_ordered_by_number(entry: Entry, other: Entry, mark: Mark, other_mark: Mark) {
  require entry.long_turn is none and other.long_turn is none
  require mark.before_turn is none and other_mark.before_turn is none
  claim comes_before(entry, other) == ((entry.date, entry.number) < (other.date, other.number))
  claim is_past(entry, mark) == ((mark.date, mark.after_serial) < (entry.date, entry.number))
  claim is_later(mark, other_mark)
    == ((other_mark.date, other_mark.after_serial) < (mark.date, mark.after_serial))
}

// Earlier releases had no room between a mark and the entry that had its `before_turn`. They never
// put ∞ in one, and so their logs are in the same order now.
pub proof fn is_ordered_as_before(entry: Entry, mark: Mark, other: Mark) {
  require not rank(entry).has(infinity)
  require not (mark.before_turn else []).has(infinity)
  require not (other.before_turn else []).has(infinity)
  claim is_past(entry, mark) == ((mark.date, rank_before(mark)) <= (entry.date, rank(entry)))
  claim is_later(mark, other) == ((other.date, rank_before(other)) < (mark.date, rank_before(mark)))
}

spec fn rank_before(mark: Mark) -> [Int] { mark.before_turn else [mark.after_serial, infinity] }
