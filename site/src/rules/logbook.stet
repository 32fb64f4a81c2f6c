// The whole log of one machine, and the rules that it always keeps. Its parts, in logbook/, read it
// and make every change to it.
import json { Json }
import time { Date }
import ./entry {
  Entry, Maintenance, Mark, Work, are_oldest_first, comes_before, goes_just_ahead, goes_last,
  is_later, is_past, long_turn_for, mark_predates, oldest_first, predates,
}
import ./recovery { Recovery, is_back, latest_five }
import ./standard { Standard, are_distinct, is_learned_from, is_settled }
import ./wafer { Wafer }

part logbook/reading, logbook/places, logbook/wafers, logbook/maintenance, logbook/limits

// A baseline lasts from the maintenance that caused it until the next baseline starts. The first
// has no cause. `standard` is none until someone accepts its limits. If they're an earlier
// baseline's, which it kept, `confirmed_by` has the five wafers that showed the machine was back.
pub data Baseline {
  cause: Maintenance? = none,
  standard: Standard? = none,
  confirmed_by: List<Int>? = none,
}

// The wafers that a baseline's limits rest on, by number. They can never leave that baseline.
pub type Footing =
  | settled_period(List<Int>)  // It learned its limits from these.
  | confirmation(List<Int>)  // It kept earlier limits, once these showed that the machine was back.

pub type Refusal =
  | missing      // Another tab has changed the log since it was shown.
  | not_settled  // Limits can't be learned from those wafers.
  | already_accepted
  | already_starts(baseline: Size)     // It starts at the very place that a new one was to.
  | cuts_off(baseline: Size, Footing)  // A new baseline would take some of these wafers from it.
  | leaves(baseline: Size, Footing)    // One of these wafers would be moved out of it.
  | baseline_is_needed                 // The maintenance started a baseline that's accepted.

// `routine` is the maintenance that didn't start a baseline. A backup, or a log that's saved in the
// browser, is only read if it meets the claims on these fields.
pub type Logbook {
  pub readonly entries: List<Entry> = [],
  pub readonly baselines: List<Baseline> = [Baseline {}],
  pub readonly routine: List<Maintenance> = [],
  pub readonly last_maintenance_id: Int = 0,
  // Counting these afresh for each new wafer would slow a long import.
  pub readonly dates_corrected: Size? = none,
}
  // A number names one entry, for good.
  claim every i, entry in @entries { entry.number == i + 1 }
  claim (@dates_corrected else 0) == @entries.sum(entry => entry.earlier_dates?.size else 0)
  claim are_in_order(@baselines)
  claim every baseline in @baselines {
    if baseline.standard is some(standard) { standard.is_possible() }
  }
  // The wafers that a baseline learned from are its own, and stay so.
  // allow(slow-guard): a wafer is in only one baseline, so this looks at each at most once.
  claim every index, baseline in @baselines {
    if baseline.standard is some(standard) and baseline.confirmed_by is none {
      every number in standard.learned_from {
        1 <= number <= @entries.size and is_in_baseline(@entries[number - 1], @baselines, index)
      }
    }
  }
  // So are the five that confirmed kept limits.
  // allow(slow-guard): this looks at five wafers for each baseline.
  claim every index, baseline in @baselines {
    if baseline.confirmed_by is some(numbers) {
      numbers.size == 5 and are_distinct(numbers) and every number in numbers {
        1 <= number <= @entries.size and is_in_baseline(@entries[number - 1], @baselines, index)
      }
    }
  }
  claim are_kept_from_earlier(@baselines)
  claim have_own_ids(@routine, @baselines, @last_maintenance_id)
  // Limits stay fixed once they're accepted, whichever method is called.
  claim every method { keeps_accepted(old @baselines, @baselines) }
  // No method erases an entry, or loses dates or readings that it once had.
  claim every method { keeps_history(old @entries, @entries) }
  // Only a correction moves one on the timeline.
  claim every method except [correct] { keeps_places(old @entries, @entries) }
  // Nor can a log that has only maintenance be swapped for an empty one.
  claim every method { old @last_maintenance_id <= @last_maintenance_id }

pub Logbook is Json

// A baseline may be renumbered, but keeps its start, its limits and the wafers that they came from.
spec fn keeps_accepted(before: [Baseline], after: [Baseline]) -> Bool {
  every baseline in before { baseline.standard is none or after.has(baseline) }
}

// An entry can only have moved if it has gained a date.
spec fn keeps_history(before: [Entry], after: [Entry]) -> Bool {
  every i, was in before {
    after.get(i) is some(now)
      and dates_of(was).is_prefix_of(dates_of(now))
      and (dates_of(now).size > dates_of(was).size or is_unmoved(was, now))
      and (was.earlier_readings + [was.wafer]).is_prefix_of(now.earlier_readings + [now.wafer])
  }
}

spec fn keeps_places(before: [Entry], after: [Entry]) -> Bool {
  every i, was in before { after.get(i) is some(now) and is_unmoved(was, now) }
}

spec fn dates_of(entry: Entry) -> [Date] { (entry.earlier_dates else []) + [entry.date] }

spec fn is_unmoved(was: Entry, now: Entry) -> Bool {
  now.date == was.date and now.long_turn == was.long_turn and now.earlier_dates == was.earlier_dates
}

fn are_in_order(baselines: [Baseline]) -> Bool {
  baselines.size >= 1 and baselines[0].cause is none and every later in 0..baselines.size {
    every earlier in 0..later { baselines[earlier].starts_before(baselines[later]) }
  }
}

// Kept limits are exactly the ones that an earlier baseline learned.
fn are_kept_from_earlier(baselines: [Baseline]) -> Bool {
  every index, baseline in baselines {
    if baseline.confirmed_by is not none {
      baseline.standard is not none and any earlier in 0..index {
        baselines[earlier].confirmed_by is none and baselines[earlier].standard == baseline.standard
      }
    } else {
      true
    }
  }
}

// No two pieces of maintenance share an id, and none has one that's yet to be given out.
fn have_own_ids(routine: [Maintenance], baselines: [Baseline], last_id: Int) -> Bool {
  are_routine_distinct = every i, done in routine {
    done.id <= last_id and every earlier in 0..i { routine[earlier].id != done.id }
  }

  are_routine_distinct and every i, baseline in baselines {
    if baseline.cause is some(cause) {
      cause.id <= last_id
        and routine.all(done => done.id != cause.id)
        and every earlier in 0..i { baselines[earlier].cause?.id != cause.id }
    } else {
      true
    }
  }
}

fn Baseline.starts_before(self, other: Baseline) -> Bool {
  theirs = other.cause else return false
  ours = @cause else return true
  ours.mark.is_before(theirs.mark)
}

fn Baseline.had_started(self, entry: Entry) -> Bool {
  cause = @cause else return true
  entry.is_after(cause.mark)
}

pub fn Logbook.new() -> Logbook { Logbook {} }

fn is_in_baseline(entry: Entry, baselines: [Baseline], index: Size) -> Bool {
  require index < baselines.size

  baselines[index].had_started(entry)
    and (index + 1 == baselines.size or not baselines[index + 1].had_started(entry))
}

fn Baseline.footing(self) -> Footing? {
  if @confirmed_by is some(numbers) { return :confirmation(numbers) }
  :settled_period((try @standard).learned_from)
}

fn Footing.numbers(self) -> [Int] {
  match self {
    :settled_period(numbers) | :confirmation(numbers) => numbers
  }
}

// The baseline learned its limits from this wafer or, if it kept earlier ones, was confirmed by it.
spec fn rests_on(baseline: Baseline, number: Int) -> Bool {
  baseline.standard is some(standard)
    and (baseline.confirmed_by else standard.learned_from).has(number)
}

// A refusal that gives this footing names the right wafers, and the right reason.
spec fn is_footing_of(footing: Footing, baseline: Baseline) -> Bool {
  match footing {
    :settled_period(numbers) =>
      baseline.standard?.learned_from == numbers and baseline.confirmed_by is none
    :confirmation(numbers) => baseline.confirmed_by == numbers
  }
}

// The claims on every method don't stop a caller from assigning a whole new log. So the page makes
// its changes through here, and this is proved of each closure that it passes.
pub fn apply_change<R: Owned, E>(
  edit log: Logbook,
  make_change: pure fn(edit Logbook) -> R fails E,
) -> R fails E {
  claim keeps_accepted(old log.baselines, log.baselines)
  claim keeps_history(old log.entries, log.entries)
  claim old log.last_maintenance_id <= log.last_maintenance_id

  make_change(edit log)
}
