// The whole log of one machine, and every change that can be made to it.
import json { Json }
import time { Date }
import ./entry {
  Entry, Maintenance, Mark, Work, are_oldest_first, comes_before, goes_just_ahead, goes_last,
  is_later, is_past, late_turn_for, mark_predates, oldest_first, predates,
}
import ./recovery { Recovery, is_back, latest_five }
import ./standard { Standard, are_distinct, is_learned_from, is_settled }
import ./wafer { Wafer }

// A baseline lasts from the maintenance that caused it until the next baseline starts. The first
// has no cause. `standard` is none until someone accepts its limits. If they're an earlier
// baseline's, which it kept, `confirmed_by` has the five wafers that showed the machine was back.
pub data Baseline {
  cause: Maintenance? = none,
  standard: Standard? = none,
  confirmed_by: List<Int>? = none,
}

// The limits that a baseline is checked against while it has none, and the one that learned them.
pub data Reference { standard: Standard, learned_by: Size }

// The part of one day that's in one baseline, and the work of that day that starts and ends it.
pub data Side { key baseline: Size, after: Maintenance?, before: Maintenance? }

// Where a correction is to put a wafer.
pub data Place { date: Date, side: Side }

pub type Refusal =
  | missing     // Another tab has changed the log since it was shown.
  | unreadable  // The log that's saved can't be read, and a change would replace it.
  | already_accepted
  | already_starts(baseline: Size)  // It starts at the very place that a new one was to.
  // A new baseline would take wafers that this one learned from.
  | cuts_settled_period(baseline: Size, learned_from: List<Int>)
  // Or it would take wafers that confirmed this one's kept limits.
  | cuts_confirmation(baseline: Size, confirmed_by: List<Int>)
  // A wafer would leave the baseline that learned from it, or whose kept limits it confirmed.
  | leaves_settled_period(baseline: Size)
  | leaves_confirmation(baseline: Size)
  | baseline_is_needed  // The maintenance started a baseline that's accepted.

// `routine` is the maintenance that didn't start a baseline. A backup, or a log that's saved in the
// browser, is only read if it meets the claims on these fields.
pub type Logbook {
  pub readonly entries: List<Entry> = [],
  pub readonly baselines: List<Baseline> = [Baseline {}],
  pub readonly routine: List<Maintenance> = [],
  pub readonly last_maintenance_id: Int = 0,
  // Counting these afresh for each new wafer would slow a long import.
  pub readonly dates_corrected: Size? = none,
}
  // A number names one entry, for good.
  claim every i, entry in @entries { entry.number == i + 1 }
  claim (@dates_corrected else 0) == @entries.sum(entry => entry.earlier_dates?.size else 0)
  claim are_in_order(@baselines)
  claim every baseline in @baselines {
    if baseline.standard is some(standard) { standard.is_possible() }
  }
  // The wafers that a baseline learned from are its own, and stay so.
  // allow(slow-guard): a wafer is in only one baseline, so this looks at each at most once.
  claim every index, baseline in @baselines {
    if baseline.standard is some(standard) and baseline.confirmed_by is none {
      every number in standard.learned_from {
        1 <= number <= @entries.size and is_in_baseline(@entries[number - 1], @baselines, index)
      }
    }
  }
  // So are the five that confirmed kept limits.
  // allow(slow-guard): this looks at five wafers for each baseline.
  claim every index, baseline in @baselines {
    if baseline.confirmed_by is some(numbers) {
      numbers.size == 5 and are_distinct(numbers) and every number in numbers {
        1 <= number <= @entries.size and is_in_baseline(@entries[number - 1], @baselines, index)
      }
    }
  }
  claim are_kept_from_earlier(@baselines)
  claim have_own_ids(@routine, @baselines, @last_maintenance_id)
  // Limits stay fixed once they're accepted, whichever method is called.
  claim every method { keeps_accepted(old @baselines, @baselines) }
  // No method erases an entry, or loses dates or readings that it once had.
  claim every method { keeps_history(old @entries, @entries) }
  // Only a correction moves one on the timeline.
  claim every method except [correct] { keeps_places(old @entries, @entries) }
  // Nor can a log that has only maintenance be swapped for an empty one.
  claim every method { old @last_maintenance_id <= @last_maintenance_id }

pub Logbook is Json

// A baseline may be renumbered, but keeps its start, its limits and the wafers that they came from.
spec fn keeps_accepted(before: [Baseline], after: [Baseline]) -> Bool {
  every baseline in before { baseline.standard is none or after.has(baseline) }
}

// An entry can only have moved if it has gained a date.
spec fn keeps_history(before: [Entry], after: [Entry]) -> Bool {
  every i, was in before {
    after.get(i) is some(now)
      and dates_of(was).is_prefix_of(dates_of(now))
      and (dates_of(now).size > dates_of(was).size or is_unmoved(was, now))
      and (was.earlier_readings + [was.wafer]).is_prefix_of(now.earlier_readings + [now.wafer])
  }
}

spec fn keeps_places(before: [Entry], after: [Entry]) -> Bool {
  every i, was in before { after.get(i) is some(now) and is_unmoved(was, now) }
}

spec fn dates_of(entry: Entry) -> [Date] { (entry.earlier_dates else []) + [entry.date] }

spec fn is_unmoved(was: Entry, now: Entry) -> Bool {
  now.date == was.date and now.late_turn == was.late_turn and now.earlier_dates == was.earlier_dates
}

fn are_in_order(baselines: [Baseline]) -> Bool {
  baselines.size >= 1 and baselines[0].cause is none and every later in 0..baselines.size {
    every earlier in 0..later { baselines[earlier].starts_before(baselines[later]) }
  }
}

// Kept limits are exactly the ones that an earlier baseline learned.
fn are_kept_from_earlier(baselines: [Baseline]) -> Bool {
  every index, baseline in baselines {
    if baseline.confirmed_by is not none {
      baseline.standard is not none and any earlier in 0..index {
        baselines[earlier].confirmed_by is none and baselines[earlier].standard == baseline.standard
      }
    } else {
      true
    }
  }
}

// No two pieces of maintenance share an id, and none has one that's yet to be given out.
fn have_own_ids(routine: [Maintenance], baselines: [Baseline], last_id: Int) -> Bool {
  are_routine_distinct = every i, done in routine {
    done.id <= last_id and every earlier in 0..i { routine[earlier].id != done.id }
  }

  are_routine_distinct and every i, baseline in baselines {
    if baseline.cause is some(cause) {
      cause.id <= last_id
        and routine.all(done => done.id != cause.id)
        and every earlier in 0..i { baselines[earlier].cause?.id != cause.id }
    } else {
      true
    }
  }
}

fn Baseline.starts_before(self, other: Baseline) -> Bool {
  theirs = other.cause else return false
  ours = @cause else return true
  ours.mark.is_before(theirs.mark)
}

fn Baseline.had_started(self, entry: Entry) -> Bool {
  cause = @cause else return true
  entry.is_after(cause.mark)
}

pub fn Logbook.new() -> Logbook { Logbook {} }

pub fn Logbook.entry(self, number: Int) -> Entry? {
  claim every entry in @entries { (result == entry) == (entry.number == number) }

  @entries.get(number - 1)
}

fn is_in_baseline(entry: Entry, baselines: [Baseline], index: Size) -> Bool {
  require index < baselines.size

  baselines[index].had_started(entry)
    and (index + 1 == baselines.size or not baselines[index + 1].had_started(entry))
}

// The entry is past the start of this baseline and of each earlier one, and of no later one.
pub spec fn belongs_to(entry: Entry, baselines: [Baseline], index: Int) -> Bool {
  every i, baseline in baselines {
    if baseline.cause is some(cause) { is_past(entry, cause.mark) == (i <= index) }
  }
}

// No wafer falls between two baselines, or is in both.
pub proof fn has_one_baseline(log: Logbook, entry: Entry) {
  claim any index in 0..log.baselines.size {
    every i in 0..log.baselines.size { belongs_to(entry, log.baselines, i) == (i == index) }
  }

  if log.baselines.find_last_where(baseline => baseline.had_started(entry)) is some(index) {
    prove belongs_to(entry, log.baselines, index)
  }
}

// The entries that count toward a baseline, oldest first.
pub fn Logbook.entries_of(self, index: Size) -> List<Entry> {
  require index < @baselines.size
  claim every entry in result {
    @entries.get(entry.number - 1) == entry
      and entry.struck_because is none
      and belongs_to(entry, @baselines, index)
  }

  claim every entry in @entries {
    if entry.struck_because is none and belongs_to(entry, @baselines, index) { result.has(entry) }
  }

  claim are_oldest_first(result)

  oldest_first(
    @entries.filter(
      entry => entry.struck_because is none and is_in_baseline(entry, @baselines, index)
    )
  )
}

// The baseline at `from` has limits. None after it does, up to and including the one at `to`, and a
// recipe change started none of those.
pub spec fn hands_down(baselines: [Baseline], from: Int, to: Int) -> Bool {
  0 <= from < to < baselines.size
    and baselines[from].standard is not none
    and every i in from + 1..=to {
      baselines[i].standard is none and baselines[i].cause?.work != :recipe_change
    }
}

pub fn Logbook.reference(self, index: Size) -> Reference? {
  require index < @baselines.size
  claim (result is not none) == any from in 0..index { hands_down(@baselines, from, index) }
  claim every from in 0..index {
    if hands_down(@baselines, from, index) { result?.standard == @baselines[from].standard }
  }

  claim if result is some(found) {
    found.learned_by < index
      and @baselines[found.learned_by].standard == found.standard
      and @baselines[found.learned_by].confirmed_by is none
  }

  if @baselines[index].standard is not none { return none }
  @limits_in_force(index)
}

// The reference that a baseline would have, if this work started one at the mark.
pub fn Logbook.reference_after(self, work: Work, mark: Mark) -> Reference? {
  if work == :recipe_change { return none }
  @limits_in_force(@baseline_around(mark))
}

// The latest limits as of this baseline, unless a recipe change has started one since.
fn Logbook.limits_in_force(self, index: Size) -> Reference? {
  require index < @baselines.size

  latest = try @baselines[..index + 1].find_last_where(
    it => it.standard is not none or it.cause?.work == :recipe_change
  )
  standard = try @baselines[latest].standard
  Reference { standard, learned_by: @learner_of(standard) else panic("a baseline has them") }
}

// Limits name the wafers that they came from, so no two baselines can learn the same ones. Any that
// keep them come later.
pub fn Logbook.learner_of(self, standard: Standard) -> Size? {
  claim (result is none) == @baselines.all(baseline => baseline.standard != standard)
  claim every index, baseline in @baselines {
    (result == index) == (baseline.standard == standard and baseline.confirmed_by is none)
  }

  // A wafer is in only one baseline, so the first that they came from tells which learned them.
  prove every index, baseline in @baselines {
    if baseline.standard == standard and baseline.confirmed_by is none {
      1 <= standard.learned_from[0] <= @entries.size
        and belongs_to(@entries[standard.learned_from[0] - 1], @baselines, index)
    }
  }

  @baselines.find_where(baseline => baseline.standard == standard)
}

// All the work on the machine, oldest first.
pub fn Logbook.maintenance(self) -> List<Maintenance> {
  claim every done: Maintenance {
    result.has(done) == (@routine.has(done) or @baselines.any(baseline => baseline.cause == done))
  }

  claim every i in 1..result.size { not is_later(result[i - 1].mark, result[i].mark) }

  all = @routine + @baselines.filter_map(baseline => baseline.cause)
  all.sorted_by(done => (done.mark.date, done.mark.turn(), done.id))
}

// The work that started a baseline on any of these days. A wafer's date doesn't say which side of
// that it was coated on.
pub fn Logbook.starts_on(self, days: [Date]) -> List<Maintenance> {
  @baselines.filter_map(baseline => baseline.cause).filter(cause => days.has(cause.mark.date))
}

// Where a wafer of that day could go, earliest first. There's a choice if a baseline started then.
pub fn Logbook.sides_on(self, date: Date) -> List<Side> {
  claim every side in result {
    side.baseline < @baselines.size and side == @side_of(side.baseline, date)
  }

  // No baseline that a wafer of that day could be in is left out.
  claim every entry: Entry {
    every index in 0..@baselines.size {
      if entry.date == date and belongs_to(entry, @baselines, index) {
        any side in result { side.baseline == index }
      }
    }
  }

  List.filled_by(@baselines.size, index => @side_of(index, date)).filter_map(side => side)
}

fn Logbook.side_of(self, index: Size, date: Date) -> Side? {
  require index < @baselines.size

  (start, end) = (@baselines[index].cause, @baselines.get(index + 1)?.cause)
  if start is some(work) and work.mark.date > date { return none }
  if end is some(work) and work.mark.date < date { return none }
  Side {
    baseline: index,
    after: if start?.mark.date == date { start } else { none },
    before: if end?.mark.date == date { end } else { none },
  }
}

// That day's entries in their order, including any that are struck out.
pub fn Logbook.entries_on(self, date: Date) -> List<Entry> {
  claim is_permutation(result, @entries.filter(entry => entry.date == date))
  claim are_oldest_first(result)

  oldest_first(@entries.filter(entry => entry.date == date))
}

// The mark that's after the first `count` of that day's entries, and before the rest.
pub fn Logbook.mark_on(self, date: Date, count: Size) -> Mark {
  require count <= @entries_on(date).size
  claim result.date == date
  claim if names_only_logged(self) {
    every i, entry in @entries_on(date) { is_past(entry, result) == (i >= count) }
  }

  mark = Mark.among(date, @entries_on(date), count)
  @marks_at(mark).last() else mark
}

// The marks of all the work that's at the same place as this one, oldest first. They differ if a
// wafer that came between them has been moved.
fn Logbook.marks_at(self, mark: Mark) -> List<Mark> {
  claim every other in result { @is_same_place(other, mark) }
  claim every baseline in @baselines {
    if baseline.cause is some(cause) and starts_at(baseline, mark, @entries) {
      result.last() is some(last) and not is_later(cause.mark, last)
    }
  }

  @maintenance().map(done => done.mark).filter(other => @is_same_place(other, mark))
}

// Each new wafer, and each move of one, takes the next of these for its turn.
fn Logbook.next_serial(self) -> Int { @entries.size + (@dates_corrected else 0) + 1 }

// No turn has a serial that's yet to be given out. A backup isn't refused over this.
spec fn names_only_logged(log: Logbook) -> Bool {
  next = log.next_serial()
  every entry in log.entries { predates(entry, next) } and every baseline in log.baselines {
    if baseline.cause is some(cause) { mark_predates(cause.mark, next) }
  }
}

// Finds a baseline whose limits aren't the ones that its wafers give. If one of those has been
// corrected, there's no telling, since the log doesn't say whether that was before they were set.
pub fn Logbook.find_altered_limits(self) -> Size? {
  @baselines.find_where(baseline => {
    standard = baseline.standard else return false
    settled = standard.learned_from.map(number => @entries[number - 1])
    settled.all(entry => entry.earlier_readings.is_empty()) and Standard.trial(settled) != standard
  })
}

spec fn changes_only_entries(before: Logbook, after: Logbook) -> Bool {
  after.baselines == before.baselines
    and after.routine == before.routine
    and after.last_maintenance_id == before.last_maintenance_id
}

spec fn changes_only_entry(number: Int, before: Logbook, after: Logbook) -> Bool {
  changes_only_entries(before, after)
    and after.entries.size == before.entries.size
    and every i, entry in before.entries { entry.number == number or after.entries[i] == entry }
}

// It comes after all the wafers that the log has for its day in that baseline.
spec fn follows_all(placed: Entry, log: Logbook, index: Size) -> Bool {
  every entry in log.entries {
    if entry.date == placed.date and belongs_to(entry, log.baselines, index) {
      comes_before(entry, placed)
    }
  }
}

// The wafer goes after all else on its day. Returns the new entry's number.
pub fn Logbook.add_entry(
  edit self,
  date: Date,
  wafer: Wafer,
  operator: Str = "",
  note: Str = "",
) -> ignorable Int {
  claim {
    late_turn = @entries[result - 1].late_turn
    @entries == old @entries + [Entry { number: result, date, wafer, operator, note, late_turn }]
      and if @dates_corrected is none { late_turn is none }
  }

  claim changes_only_entries(old self, self)
  claim if names_only_logged(old self) {
    every entry in old @entries {
      if entry.date == date { comes_before(entry, @entries[result - 1]) }
    }
  }

  claim every mark: Mark {
    if mark.date == date and mark_predates(mark, (old self).next_serial()) {
      is_past(@entries[result - 1], mark)
    }
  }

  number = @entries.size + 1
  turn = late_turn_for(number, @next_serial())
  @entries.push(Entry { number, date, wafer, operator, note, late_turn: turn })
  number
}

// `side` is the one that the person chose, so if that day's baselines have changed since, nothing
// is added. Returns the new entry's number.
pub fn Logbook.add_entry_on(
  edit self,
  side: Side,
  date: Date,
  wafer: Wafer,
  operator: Str = "",
  note: Str = "",
) -> ignorable Int {
  claim if succeeds { (old self).sides_on(date).has(side) }
  claim if names_only_logged(old self) and (old self).sides_on(date).has(side) { succeeds }
  claim if fails { identical(self, old self) }
  claim changes_only_entries(old self, self)
  claim if succeeds {
    added = @entries[result - 1]
    @entries == old @entries + [added]
      and added == Entry { number: result, date, wafer, operator, note, late_turn: added.late_turn }
      and belongs_to(added, @baselines, side.baseline)
  }

  claim if succeeds and names_only_logged(old self) {
    follows_all(@entries[result - 1], old self, side.baseline)
  }

  number = @entries.size + 1
  @entries.push(@placed(Entry { number, date, wafer, operator, note }, side))
  number
}

// The entry with a turn that makes it the last of its day's wafers on that side.
fn Logbook.placed(self, entry: Entry, side: Side) -> Entry {
  require 1 <= entry.number <= @entries.size + 1
  claim if fails { fails Refusal.missing }
  claim if names_only_logged(self) and @sides_on(entry.date).has(side) { succeeds }
  claim if succeeds {
    @sides_on(entry.date).has(side)
      and result == Entry { ..entry, late_turn: result.late_turn }
      and belongs_to(result, @baselines, side.baseline)
      and if names_only_logged(self) { follows_all(result, self, side.baseline) }
  }

  if not @sides_on(entry.date).has(side) { fail Refusal.missing }
  (serial, next) = (@next_serial(), @end_of(side))
  placed = Entry { ..entry, late_turn: late_turn_for(entry.number, serial, next: next) }
  proof if names_only_logged(self) {
    if next is some(mark) {
      goes_just_ahead(placed, serial, mark)
    } else {
      goes_last(placed, serial)
    }
  }

  if not is_in_baseline(placed, @baselines, side.baseline) { fail Refusal.missing }
  placed
}

// A wafer on that side goes ahead of the next start, and of the other work that's at the same
// place.
fn Logbook.end_of(self, side: Side) -> Mark? {
  claim (result is none) == (side.before is none)
  claim if result is some(mark) and side.before is some(work) {
    mark == work.mark
      or (@is_same_place(mark, work.mark)
        and is_later(work.mark, mark)
        and if side.after is some(start) { is_later(mark, start.mark) })
  }

  next = (try side.before).mark
  @marks_at(next).first_where(
    mark => mark.is_before(next) and (side.after is not some(start) or start.mark.is_before(mark))
  ) else next
}

// The baseline learned its limits from this wafer or, if it kept earlier ones, was confirmed by it.
spec fn rests_on(baseline: Baseline, number: Int) -> Bool {
  baseline.standard is some(standard)
    and (baseline.confirmed_by else standard.learned_from).has(number)
}

// That day has that side, and no other baseline's limits rest on the wafer.
spec fn may_move(log: Logbook, number: Int, to: Place) -> Bool {
  log.sides_on(to.date).has(to.side) and every index, baseline in log.baselines {
    index == to.side.baseline or not rests_on(baseline, number)
  }
}

// `shown` is the entry as the person saw it, so one correction can't overwrite another unseen. The
// wafer is only moved if `to` has another date, and then goes where a new one would.
pub fn Logbook.correct(
  edit self,
  shown: Entry,
  wafer: Wafer,
  operator: Str,
  note: Str,
  to: Place? = none,
) {
  claim if fails { identical(self, old self) }
  claim changes_only_entry(shown.number, old self, self)
  claim if succeeds {
    now = @entries[shown.number - 1]
    now.wafer == wafer
      and now.operator == operator
      and now.note == note
      and now.struck_because == shown.struck_because
      and now.earlier_readings
        == if wafer == shown.wafer {
          shown.earlier_readings
        } else {
          shown.earlier_readings + [shown.wafer]
        }
  }

  claim if to is none or to?.date == shown.date {
    succeeds == (old @entries).has(shown) and keeps_places(old @entries, @entries)
  }

  claim if to is some(place) and place.date != shown.date {
    is_allowed = (old @entries).has(shown) and may_move(old self, shown.number, place)
    if succeeds { is_allowed } else { not (is_allowed and names_only_logged(old self)) }
  }

  claim if succeeds and to is some(place) and place.date != shown.date {
    now = @entries[shown.number - 1]
    now.date == place.date
      and dates_of(now) == dates_of(shown) + [place.date]
      and belongs_to(now, @baselines, place.side.baseline)
      and if names_only_logged(old self) { follows_all(now, old self, place.side.baseline) }
  }

  claim if fails Refusal.leaves_settled_period(index) {
    rests_on(@baselines[index], shown.number) and @baselines[index].confirmed_by is none
  }

  claim if fails Refusal.leaves_confirmation(index) {
    rests_on(@baselines[index], shown.number) and @baselines[index].confirmed_by is not none
  }

  if @entry(shown.number) != shown { fail Refusal.missing }
  var entry = if to is some(place) and place.date != shown.date {
    @moved(shown, place)
  } else {
    shown
  }

  if entry.wafer != wafer {
    entry.earlier_readings.push(replace(edit entry.wafer, wafer))
  }

  entry.operator = operator
  entry.note = note
  if entry.date != shown.date { @dates_corrected = (@dates_corrected else 0) + 1 }
  @entries[shown.number - 1] = entry
}

// The entry as it would be at that place. A wafer that limits rest on can't leave their baseline.
fn Logbook.moved(self, entry: Entry, to: Place) -> Entry {
  require @entry(entry.number) == entry
  claim if names_only_logged(self) and may_move(self, entry.number, to) { succeeds }
  claim if succeeds {
    may_move(self, entry.number, to)
      and result == Entry {
        ..entry,
        date: to.date,
        earlier_dates: entry.dates(),
        late_turn: result.late_turn,
      }
      and belongs_to(result, @baselines, to.side.baseline)
      and if names_only_logged(self) { follows_all(result, self, to.side.baseline) }
  }

  claim if fails Refusal.leaves_settled_period(index) {
    rests_on(@baselines[index], entry.number) and @baselines[index].confirmed_by is none
  }

  claim if fails Refusal.leaves_confirmation(index) {
    rests_on(@baselines[index], entry.number) and @baselines[index].confirmed_by is not none
  }

  moved = @placed(Entry { ..entry, date: to.date, earlier_dates: entry.dates() }, to.side)
  for index, baseline in @baselines {
    if index == to.side.baseline { continue }
    if baseline.confirmed_by is some(numbers) {
      if numbers.has(entry.number) { fail Refusal.leaves_confirmation(index) }
    } else if baseline.standard is some(standard) and standard.learned_from.has(entry.number) {
      fail Refusal.leaves_settled_period(index)
    }
  }

  moved
}

// A reason strikes the entry out, and none puts it back.
pub fn Logbook.set_struck(edit self, number: Int, reason: Text?) {
  claim succeeds == (old @entries).any(entry => entry.number == number)
  claim if fails { identical(self, old self) }
  claim changes_only_entry(number, old self, self)
  claim if succeeds {
    @entries[number - 1] == Entry { ..(old @entries)[number - 1], struck_because: reason }
  }

  if not (1 <= number <= @entries.size) { fail Refusal.missing }
  @entries[number - 1].struck_because = reason
}

// The baseline starts on the mark's day, and no wafer comes between the two.
spec fn starts_at(baseline: Baseline, mark: Mark, entries: [Entry]) -> Bool {
  cause = baseline.cause else return false
  cause.mark.date == mark.date
    and every entry in entries { is_past(entry, cause.mark) == is_past(entry, mark) }
}

// Only a recipe change can start a baseline right after other work has, and nothing can right after
// a recipe change.
spec fn is_in_the_way(baseline: Baseline, mark: Mark, work: Work, entries: [Entry]) -> Bool {
  starts_at(baseline, mark, entries)
    and (work != :recipe_change or baseline.cause?.work == :recipe_change)
}

// The mark is at or after the baseline's start, and before a wafer that it learned from or, if it
// kept earlier limits, one that confirmed them.
spec fn is_cut_short(baseline: Baseline, mark: Mark, entries: [Entry]) -> Bool {
  if baseline.cause is some(cause)
      and not is_later(mark, cause.mark)
      and not starts_at(baseline, mark, entries) {
    return false
  }

  standard = baseline.standard else return false
  any entry in entries {
    (baseline.confirmed_by else standard.learned_from).has(entry.number) and is_past(entry, mark)
  }
}

spec fn may_start_at(log: Logbook, mark: Mark, work: Work) -> Bool {
  every baseline in log.baselines {
    not is_in_the_way(baseline, mark, work, log.entries)
      and not is_cut_short(baseline, mark, log.entries)
  }
}

pub fn Logbook.add_maintenance(
  edit self,
  mark: Mark,
  work: Work,
  note: Str = "",
  starts_baseline: Bool = false,
) {
  spec logged = Maintenance { id: old @last_maintenance_id + 1, mark, work, note }
  claim succeeds == (not starts_baseline or may_start_at(old self, mark, work))
  claim if fails Refusal.already_starts(index) {
    is_in_the_way(@baselines[index], mark, work, @entries)
  }

  claim if fails Refusal.cuts_settled_period(index, numbers) {
    is_cut_short(@baselines[index], mark, @entries)
      and @baselines[index].standard?.learned_from == numbers
      and @baselines[index].confirmed_by is none
  }

  claim if fails Refusal.cuts_confirmation(index, numbers) {
    is_cut_short(@baselines[index], mark, @entries) and @baselines[index].confirmed_by == numbers
  }

  claim if fails { identical(self, old self) }
  claim @entries == old @entries
  claim if succeeds { @last_maintenance_id == old @last_maintenance_id + 1 }

  // The new baseline has no limits yet, and starts at the very mark that was given, or else right
  // after all the others that start at that place. They're as they were.
  claim if succeeds and starts_baseline {
    was = old @baselines
    @routine == old @routine and any index in 1..=was.size {
      @baselines[index].cause is some(cause)
        and cause == Maintenance { ..logged, mark: cause.mark }
        and @baselines == was[..index] + [Baseline { cause, standard: none }] + was[index..]
        and starts_at(@baselines[index], mark, @entries)
        and (cause.mark == mark or any baseline in was { starts_at(baseline, mark, @entries) })
        and every i in index..was.size { not starts_at(was[i], mark, @entries) }
    }
  }

  claim if not starts_baseline {
    @routine == old @routine + [logged] and @baselines == old @baselines
  }

  var done = Maintenance { id: @last_maintenance_id + 1, mark, work, note }
  if starts_baseline {
    done.mark = @mark_to_start_at(mark, work)

    // The two marks are at one place, so they cut the same baselines short, and only the one that's
    // split can be.
    prove every baseline in @baselines {
      starts_at(baseline, done.mark, @entries) == starts_at(baseline, mark, @entries)
    }

    prove every baseline in @baselines {
      is_cut_short(baseline, done.mark, @entries) == is_cut_short(baseline, mark, @entries)
    }

    prove every baseline in @baselines {
      if baseline.cause is some(cause) {
        is_later(done.mark, cause.mark) or is_later(cause.mark, done.mark)
      }
    }

    split = @baseline_to_split(done.mark)
    prove every i in split + 1..@baselines.size { not starts_at(@baselines[i], mark, @entries) }
    prove every i in 0..split { not is_cut_short(@baselines[i], done.mark, @entries) }
    @baselines.insert(split + 1, Baseline { cause: done })
  } else {
    @routine.push(done)
  }

  @last_maintenance_id += 1
}

// Where other work has started a baseline, a recipe change goes after all that's at that place. Any
// other second start there is refused.
fn Logbook.mark_to_start_at(self, mark: Mark, work: Work) -> Mark {
  claim succeeds
    == every baseline in @baselines { not is_in_the_way(baseline, mark, work, @entries) }
  claim if fails { fails Refusal.already_starts(_) }
  claim if fails Refusal.already_starts(index) {
    index < @baselines.size and is_in_the_way(@baselines[index], mark, work, @entries)
  }

  claim if succeeds {
    result.date == mark.date
      and every entry in @entries { is_past(entry, result) == is_past(entry, mark) }
      and (result == mark or any baseline in @baselines { starts_at(baseline, mark, @entries) })
      and every baseline in @baselines {
        if baseline.cause is some(cause) and starts_at(baseline, mark, @entries) {
          is_later(result, cause.mark)
        }
      }
  }

  var is_taken = false
  for index, baseline in @baselines {
    invariant is_taken == any i in 0..index { starts_at(@baselines[i], mark, @entries) }
    invariant every i in 0..index { not is_in_the_way(@baselines[i], mark, work, @entries) }

    if baseline.cause is some(cause) and @is_same_place(cause.mark, mark) {
      if work != :recipe_change or cause.work == :recipe_change {
        fail Refusal.already_starts(index)
      }

      is_taken = true
    }
  }

  if not is_taken { return mark }
  last = @marks_at(mark).last() else panic("that start is there")
  last.just_after(@entries_on(mark.date))
}

// Returns the baseline that the mark falls in, or fails if a new one can't start there.
fn Logbook.baseline_to_split(self, mark: Mark) -> Size {
  index = @baseline_around(mark)
  if @baselines[index].confirmed_by is some(numbers) {
    if numbers.any(number => @entries[number - 1].is_after(mark)) {
      fail Refusal.cuts_confirmation(index, numbers)
    }
  } else if @baselines[index].standard is some(standard)
      and standard.learned_from.any(number => @entries[number - 1].is_after(mark)) {
    fail Refusal.cuts_settled_period(index, standard.learned_from)
  }

  index
}

fn Logbook.baseline_around(self, mark: Mark) -> Size {
  claim result < @baselines.size and every i, baseline in @baselines {
    if baseline.cause is some(cause) { is_later(mark, cause.mark) == (i <= result) }
  }

  @baselines.find_last_where(it => it.cause is not some(cause) or cause.mark.is_before(mark))
    else panic("the first baseline has no start")
}

fn Logbook.is_same_place(self, mark: Mark, other: Mark) -> Bool {
  mark.date == other.date and @entries.all(entry => entry.is_after(mark) == entry.is_after(other))
}

// Maintenance that started a baseline can only be taken back while that has no limits.
pub fn Logbook.can_remove(self, id: Int) -> Bool {
  claim result
    == (@routine.any(done => done.id == id)
      or any baseline in @baselines { baseline.cause?.id == id and baseline.standard is none })

  @routine.any(done => done.id == id)
    or @baselines.any(baseline => baseline.cause?.id == id and baseline.standard is none)
}

// `shown` is the maintenance as the person saw it, since its id may be another's in a restored log.
pub fn Logbook.remove_maintenance(edit self, shown: Maintenance) {
  claim succeeds == (old @maintenance().has(shown) and old @can_remove(shown.id))
  claim if fails { identical(self, old self) }

  // That maintenance goes, along with any baseline that it started, and nothing else changes.
  claim if succeeds { @routine == (old @routine).filter(done => done != shown) }
  claim if succeeds {
    @baselines == (old @baselines).filter(baseline => baseline.cause != shown)
  }

  claim @entries == old @entries and @last_maintenance_id == old @last_maintenance_id

  if not @maintenance().has(shown) { fail Refusal.missing }
  if not @can_remove(shown.id) { fail Refusal.baseline_is_needed }
  if @routine.find_where(done => done.id == shown.id) is some(position) {
    @routine.remove(position)
  } else {
    index =
      @baselines.find_where(it => it.cause == shown) else panic("it's in one of the two lists")
    prove index >= 1 and @baselines[index].standard is none
    prove if index + 1 < @baselines.size { @baselines[index].starts_before(@baselines[index + 1]) }
    @baselines.remove(index)
  }
}

// They're some of `entries` in a row, with none left out between them.
spec fn is_stretch_of(stretch: [Entry], entries: [Entry]) -> Bool {
  any end in 0..=entries.size {
    any start in 0..=end { entries[start..end] == stretch }
  }
}

// Fixes a baseline's limits. `settled` is the stretch of its entries that the person was shown, so
// if those have changed since, nothing is accepted.
pub fn Logbook.accept(edit self, index: Size, settled: [Entry]) {
  claim succeeds
    == (index < old @baselines.size
      and (old @baselines)[index].standard is none
      and is_settled(settled)
      and is_stretch_of(settled, (old self).entries_of(index)))
  claim if fails { identical(self, old self) }
  claim if succeeds {
    settled.size >= 10
      and @baselines[index].standard is some(standard)
      and @baselines[index].confirmed_by is none
      and standard == Standard.trial(settled)
      and is_learned_from(standard, settled)
      and standard.warnings(settled).is_empty()
  }

  // Nothing changes but that one baseline's limits.
  claim identical(self, Logbook { ..old self, baselines: @baselines })
  claim @baselines.size == old @baselines.size and every i, was in old @baselines {
    @baselines[i].cause == was.cause and (i == index or @baselines[i] == was)
  }

  if index >= @baselines.size { fail Refusal.missing }
  if @baselines[index].standard is not none { fail Refusal.already_accepted }
  standard = Standard.learn(settled)
  if not has_stretch(@entries_of(index), settled) { fail Refusal.missing }
  prove are_oldest_first(settled)
  prove every entry in settled { @entries.get(entry.number - 1) == entry }
  prove every later in 0..settled.size {
    every earlier in 0..later { settled[earlier].number != settled[later].number }
  }

  prove standard.is_possible()
  @baselines[index].standard = standard
}

fn has_stretch(entries: [Entry], stretch: [Entry]) -> Bool {
  claim result == is_stretch_of(stretch, entries)

  any end in stretch.size..=entries.size { entries[end - stretch.size..end] == stretch }
}

// The machine is back at the reference of the baseline that `cause` started, by just these wafers.
spec fn may_keep(log: Logbook, cause: Maintenance, standard: Standard, wafers: [Entry]) -> Bool {
  any index, baseline in log.baselines {
    baseline.cause == cause
      and log.reference(index)?.standard == standard
      and is_back(log.entries_of(index), standard)
      and wafers == latest_five(log.entries_of(index))
  }
}

// Makes its reference the limits of the baseline that `cause` started. `standard` and `wafers` are
// what the person was shown, so if either has changed since, nothing is kept.
pub fn Logbook.keep(edit self, cause: Maintenance, standard: Standard, wafers: [Entry]) {
  claim succeeds == may_keep(old self, cause, standard, wafers)
  claim if fails { identical(self, old self) }

  // Nothing changes but that one baseline's limits.
  claim identical(self, Logbook { ..old self, baselines: @baselines })
  claim @baselines.size == old @baselines.size and every i, was in old @baselines {
    if succeeds and was.cause == cause {
      @baselines[i].cause == cause
        and @baselines[i].standard == standard
        and @baselines[i].confirmed_by == wafers.map(entry => entry.number)
    } else {
      @baselines[i] == was
    }
  }

  index = @baselines.find_where(baseline => baseline.cause == cause) else fail Refusal.missing
  prove every i, baseline in @baselines { (baseline.cause == cause) == (i == index) }
  if @reference(index)?.standard != standard { fail Refusal.missing }
  recovery = Recovery.judge(@entries_of(index), standard)
  if recovery.verdict != :back or recovery.wafers != wafers { fail Refusal.missing }
  numbers = recovery.numbers()
  prove are_oldest_first(wafers)
  prove every entry in wafers {
    @entries.get(entry.number - 1) == entry and is_in_baseline(entry, @baselines, index)
  }

  prove every later in 0..wafers.size {
    every earlier in 0..later { wafers[earlier].number != wafers[later].number }
  }

  prove numbers.size == 5 and are_distinct(numbers)
  @baselines[index] = Baseline { cause, standard, confirmed_by: numbers }
}

// The claims on every method don't stop a caller from assigning a whole new log. So the page makes
// its changes through here, and this is proved of each closure that it passes.
pub fn apply_change<R: Owned, E>(
  edit log: Logbook,
  make_change: pure fn(edit Logbook) -> R fails E,
) -> R fails E {
  claim keeps_accepted(old log.baselines, log.baselines)
  claim keeps_history(old log.entries, log.entries)
  claim old log.last_maintenance_id <= log.last_maintenance_id

  make_change(edit log)
}
