// A baseline's limits: which it's checked against until it has some, and accepting or keeping them.
part of logbook

// The limits that a baseline is checked against while it has none, and the one that learned them.
pub data Reference { standard: Standard, learned_by: Size }

// The baseline at `from` has limits. None after it does, up to and including the one at `to`, and a
// recipe change started none of those.
pub spec fn hands_down(baselines: [Baseline], from: Int, to: Int) -> Bool {
  0 <= from < to < baselines.size
    and baselines[from].standard is not none
    and every i in from + 1..=to {
      baselines[i].standard is none and baselines[i].cause?.work != :recipe_change
    }
}

pub fn Logbook.reference(self, index: Size) -> Reference? {
  require index < @baselines.size
  claim (result is not none) == any from in 0..index { hands_down(@baselines, from, index) }
  claim every from in 0..index {
    if hands_down(@baselines, from, index) { result?.standard == @baselines[from].standard }
  }

  claim if result is some(found) {
    found.learned_by < index
      and @baselines[found.learned_by].standard == found.standard
      and @baselines[found.learned_by].confirmed_by is none
  }

  if @baselines[index].standard is not none { return none }
  @limits_in_force(index)
}

// The reference that a baseline would have, if this work started one at the mark.
pub fn Logbook.reference_after(self, work: Work, mark: Mark) -> Reference? {
  if work == :recipe_change { return none }
  @limits_in_force(@baseline_around(mark))
}

// The latest limits as of this baseline, unless a recipe change has started one since.
fn Logbook.limits_in_force(self, index: Size) -> Reference? {
  require index < @baselines.size

  latest = try @baselines[..index + 1].find_last_where(
    it => it.standard is not none or it.cause?.work == :recipe_change
  )
  standard = try @baselines[latest].standard
  Reference { standard, learned_by: @learner_of(standard) else panic("a baseline has them") }
}

// Limits name the wafers that they came from, so no two baselines can learn the same ones. Any that
// keep them come later.
pub fn Logbook.learner_of(self, standard: Standard) -> Size? {
  claim (result is none) == @baselines.all(baseline => baseline.standard != standard)
  claim every index, baseline in @baselines {
    (result == index) == (baseline.standard == standard and baseline.confirmed_by is none)
  }

  // A wafer is in only one baseline, so the first that they came from tells which learned them.
  prove every index, baseline in @baselines {
    if baseline.standard == standard and baseline.confirmed_by is none {
      1 <= standard.learned_from[0] <= @entries.size
        and belongs_to(@entries[standard.learned_from[0] - 1], @baselines, index)
    }
  }

  @baselines.find_where(baseline => baseline.standard == standard)
}

// They're some of `entries` in a row, with none left out between them.
spec fn is_stretch_of(stretch: [Entry], entries: [Entry]) -> Bool {
  any end in 0..=entries.size {
    any start in 0..=end { entries[start..end] == stretch }
  }
}

// Fixes a baseline's limits. `settled` is the stretch of its entries that the person was shown, so
// if those have changed since, nothing is accepted.
pub fn Logbook.accept(edit self, index: Size, settled: [Entry]) {
  claim succeeds
    == (index < old @baselines.size
      and (old @baselines)[index].standard is none
      and is_settled(settled)
      and is_stretch_of(settled, (old self).entries_of(index)))
  claim if fails { identical(self, old self) }
  claim if succeeds {
    settled.size >= 10
      and @baselines[index].standard is some(standard)
      and @baselines[index].confirmed_by is none
      and standard == Standard.trial(settled)
      and is_learned_from(standard, settled)
      and standard.warnings(settled).is_empty()
  }

  // Nothing changes but that one baseline's limits.
  claim identical(self, Logbook { ..old self, baselines: @baselines })
  claim @baselines.size == old @baselines.size and every i, was in old @baselines {
    @baselines[i].cause == was.cause and (i == index or @baselines[i] == was)
  }

  if index >= @baselines.size { fail Refusal.missing }
  if @baselines[index].standard is not none { fail Refusal.already_accepted }
  standard = Standard.learn(settled) catch _ { fail Refusal.not_settled }
  if not has_stretch(@entries_of(index), settled) { fail Refusal.missing }
  prove are_oldest_first(settled)
  prove every entry in settled { @entries.get(entry.number - 1) == entry }
  prove every later in 0..settled.size {
    every earlier in 0..later { settled[earlier].number != settled[later].number }
  }

  prove standard.is_possible()
  @baselines[index].standard = standard
}

fn has_stretch(entries: [Entry], stretch: [Entry]) -> Bool {
  claim result == is_stretch_of(stretch, entries)

  any end in stretch.size..=entries.size { entries[end - stretch.size..end] == stretch }
}

// The machine is back at the reference of the baseline that `cause` started, by just these wafers.
spec fn may_keep(log: Logbook, cause: Maintenance, standard: Standard, wafers: [Entry]) -> Bool {
  any index, baseline in log.baselines {
    baseline.cause == cause
      and log.reference(index)?.standard == standard
      and is_back(log.entries_of(index), standard)
      and wafers == latest_five(log.entries_of(index))
  }
}

// Makes its reference the limits of the baseline that `cause` started. `standard` and `wafers` are
// what the person was shown, so if either has changed since, nothing is kept.
pub fn Logbook.keep(edit self, cause: Maintenance, standard: Standard, wafers: [Entry]) {
  claim succeeds == may_keep(old self, cause, standard, wafers)
  claim if fails { identical(self, old self) }

  // Nothing changes but that one baseline's limits.
  claim identical(self, Logbook { ..old self, baselines: @baselines })
  claim @baselines.size == old @baselines.size and every i, was in old @baselines {
    if succeeds and was.cause == cause {
      @baselines[i].cause == cause
        and @baselines[i].standard == standard
        and @baselines[i].confirmed_by == wafers.map(entry => entry.number)
    } else {
      @baselines[i] == was
    }
  }

  index = @baselines.find_where(baseline => baseline.cause == cause) else fail Refusal.missing
  prove every i, baseline in @baselines { (baseline.cause == cause) == (i == index) }
  if @reference(index)?.standard != standard { fail Refusal.missing }
  recovery = Recovery.judge(@entries_of(index), standard)
  if recovery.verdict != :back or recovery.wafers != wafers { fail Refusal.missing }
  numbers = recovery.numbers()
  prove are_oldest_first(wafers)
  prove every entry in wafers {
    @entries.get(entry.number - 1) == entry and is_in_baseline(entry, @baselines, index)
  }

  prove every later in 0..wafers.size {
    every earlier in 0..later { wafers[earlier].number != wafers[later].number }
  }

  prove numbers.size == 5 and are_distinct(numbers)
  @baselines[index] = Baseline { cause, standard, confirmed_by: numbers }
}

// Finds a baseline whose limits aren't the ones that its wafers give. If one of those has been
// corrected, there's no telling, since the log doesn't say whether that was before they were set.
pub fn Logbook.find_altered_limits(self) -> Size? {
  @baselines.find_where(baseline => {
    standard = baseline.standard else return false
    settled = standard.learned_from.map(number => @entries[number - 1])
    settled.all(entry => entry.earlier_readings.is_empty()) and Standard.trial(settled) != standard
  })
}
