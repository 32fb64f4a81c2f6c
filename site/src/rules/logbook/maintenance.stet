// Logging work on the machine, which may start a baseline, and taking it back.
part of logbook

// Only a recipe change can start a baseline right after other work has, and nothing can right after
// a recipe change.
spec fn is_in_the_way(baseline: Baseline, mark: Mark, work: Work, entries: [Entry]) -> Bool {
  starts_at(baseline, mark, entries)
    and (work != :recipe_change or baseline.cause?.work == :recipe_change)
}

// The mark is at or after the baseline's start, and before a wafer that its limits rest on.
spec fn is_cut_short(baseline: Baseline, mark: Mark, entries: [Entry]) -> Bool {
  if baseline.cause is some(cause)
      and not is_later(mark, cause.mark)
      and not starts_at(baseline, mark, entries) {
    return false
  }

  any entry in entries { rests_on(baseline, entry.number) and is_past(entry, mark) }
}

spec fn may_start_at(log: Logbook, mark: Mark, work: Work) -> Bool {
  every baseline in log.baselines {
    not is_in_the_way(baseline, mark, work, log.entries)
      and not is_cut_short(baseline, mark, log.entries)
  }
}

pub fn Logbook.add_maintenance(
  edit self,
  mark: Mark,
  work: Work,
  note: Str = "",
  starts_baseline: Bool = false,
) {
  spec logged = Maintenance { id: old @last_maintenance_id + 1, mark, work, note }
  claim succeeds == (not starts_baseline or may_start_at(old self, mark, work))
  claim if fails Refusal.already_starts(index) {
    is_in_the_way(@baselines[index], mark, work, @entries)
  }

  claim if fails Refusal.cuts_off(index, footing) {
    is_cut_short(@baselines[index], mark, @entries) and is_footing_of(footing, @baselines[index])
  }

  claim if fails { identical(self, old self) }
  claim @entries == old @entries
  claim if succeeds { @last_maintenance_id == old @last_maintenance_id + 1 }

  // The new baseline has no limits yet, and starts at the very mark that was given, or else right
  // after all the others that start at that place. They're as they were.
  claim if succeeds and starts_baseline {
    was = old @baselines
    @routine == old @routine and any index in 1..=was.size {
      @baselines[index].cause is some(cause)
        and cause == Maintenance { ..logged, mark: cause.mark }
        and @baselines == was[..index] + [Baseline { cause, standard: none }] + was[index..]
        and starts_at(@baselines[index], mark, @entries)
        and (cause.mark == mark or any baseline in was { starts_at(baseline, mark, @entries) })
        and every i in index..was.size { not starts_at(was[i], mark, @entries) }
    }
  }

  claim if not starts_baseline {
    @routine == old @routine + [logged] and @baselines == old @baselines
  }

  var done = Maintenance { id: @last_maintenance_id + 1, mark, work, note }
  if starts_baseline {
    done.mark = @mark_to_start_at(mark, work)
    proof splits_alike(self, done.mark, mark)
    @baselines.insert(@baseline_to_split(done.mark) + 1, Baseline { cause: done })
  } else {
    @routine.push(done)
  }

  @last_maintenance_id += 1
}

// Where other work has started a baseline, a recipe change goes after all that's at that place. Any
// other second start there is refused.
fn Logbook.mark_to_start_at(self, mark: Mark, work: Work) -> Mark {
  claim succeeds
    == every baseline in @baselines { not is_in_the_way(baseline, mark, work, @entries) }
  claim if fails { fails Refusal.already_starts(_) }
  claim if fails Refusal.already_starts(index) {
    index < @baselines.size and is_in_the_way(@baselines[index], mark, work, @entries)
  }

  claim if succeeds {
    result.date == mark.date
      and every entry in @entries { is_past(entry, result) == is_past(entry, mark) }
      and (result == mark or any baseline in @baselines { starts_at(baseline, mark, @entries) })
      and every baseline in @baselines {
        if baseline.cause is some(cause) and starts_at(baseline, mark, @entries) {
          is_later(result, cause.mark)
        }
      }
  }

  var is_taken = false
  for index, baseline in @baselines {
    invariant is_taken == any i in 0..index { starts_at(@baselines[i], mark, @entries) }
    invariant every i in 0..index { not is_in_the_way(@baselines[i], mark, work, @entries) }

    if baseline.cause is some(cause) and @is_same_place(cause.mark, mark) {
      if work != :recipe_change or cause.work == :recipe_change {
        fail Refusal.already_starts(index)
      }

      is_taken = true
    }
  }

  if not is_taken { return mark }
  last = @marks_at(mark).last() else panic("that start is there")
  last.just_after(@entries_on(mark.date))
}

// Returns the baseline that the mark falls in, or fails if a new one can't start there.
fn Logbook.baseline_to_split(self, mark: Mark) -> Size {
  index = @baseline_around(mark)
  if @baselines[index].footing() is some(footing)
      and footing.numbers().any(number => @entries[number - 1].is_after(mark)) {
    fail Refusal.cuts_off(index, footing)
  }

  index
}

// `start` is at the same place as `mark`, and after any baseline's start that's there. So it would
// cut the same baselines short, and only the one that it falls in can be.
proof fn splits_alike(log: Logbook, start: Mark, mark: Mark) {
  require start.date == mark.date
  require every entry in log.entries { is_past(entry, start) == is_past(entry, mark) }
  require every baseline in log.baselines {
    if baseline.cause is some(cause) and starts_at(baseline, mark, log.entries) {
      is_later(start, cause.mark)
    }
  }

  spec split = log.baseline_around(start)
  claim every baseline in log.baselines {
    starts_at(baseline, start, log.entries) == starts_at(baseline, mark, log.entries)
  }

  claim every baseline in log.baselines {
    is_cut_short(baseline, start, log.entries) == is_cut_short(baseline, mark, log.entries)
  }

  claim every baseline in log.baselines {
    if baseline.cause is some(cause) { is_later(start, cause.mark) or is_later(cause.mark, start) }
  }

  claim every i in split + 1..log.baselines.size {
    not starts_at(log.baselines[i], mark, log.entries)
  }

  claim every i in 0..split { not is_cut_short(log.baselines[i], start, log.entries) }
}

// Maintenance that started a baseline can only be taken back while that has no limits.
pub fn Logbook.can_remove(self, id: Int) -> Bool {
  claim result
    == (@routine.any(done => done.id == id)
      or any baseline in @baselines { baseline.cause?.id == id and baseline.standard is none })

  @routine.any(done => done.id == id)
    or @baselines.any(baseline => baseline.cause?.id == id and baseline.standard is none)
}

// `shown` is the maintenance as the person saw it, since its id may be another's in a restored log.
pub fn Logbook.remove_maintenance(edit self, shown: Maintenance) {
  claim succeeds == (old @maintenance().has(shown) and old @can_remove(shown.id))
  claim if fails { identical(self, old self) }

  // That maintenance goes, along with any baseline that it started, and nothing else changes.
  claim if succeeds { @routine == (old @routine).filter(done => done != shown) }
  claim if succeeds {
    @baselines == (old @baselines).filter(baseline => baseline.cause != shown)
  }

  claim @entries == old @entries and @last_maintenance_id == old @last_maintenance_id

  if not @maintenance().has(shown) { fail Refusal.missing }
  if not @can_remove(shown.id) { fail Refusal.baseline_is_needed }
  if @routine.find_where(done => done.id == shown.id) is some(position) {
    @routine.remove(position)
  } else {
    index =
      @baselines.find_where(it => it.cause == shown) else panic("it's in one of the two lists")
    prove index >= 1 and @baselines[index].standard is none
    prove if index + 1 < @baselines.size { @baselines[index].starts_before(@baselines[index + 1]) }
    @baselines.remove(index)
  }
}
