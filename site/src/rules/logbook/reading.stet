// Finding wafers and maintenance in the log, in the timeline's order.
part of logbook

pub fn Logbook.entry(self, number: Int) -> Entry? {
  claim every entry in @entries { (result == entry) == (entry.number == number) }

  @entries.get(number - 1)
}

// The entry is past the start of this baseline and of each earlier one, and of no later one.
pub spec fn belongs_to(entry: Entry, baselines: [Baseline], index: Int) -> Bool {
  every i, baseline in baselines {
    if baseline.cause is some(cause) { is_past(entry, cause.mark) == (i <= index) }
  }
}

// No wafer falls between two baselines, or is in both.
pub proof fn has_one_baseline(log: Logbook, entry: Entry) {
  claim any index in 0..log.baselines.size {
    every i in 0..log.baselines.size { belongs_to(entry, log.baselines, i) == (i == index) }
  }

  if log.baselines.find_last_where(baseline => baseline.had_started(entry)) is some(index) {
    prove belongs_to(entry, log.baselines, index)
  }
}

// The entries that count toward a baseline, oldest first.
pub fn Logbook.entries_of(self, index: Size) -> List<Entry> {
  require index < @baselines.size
  claim every entry in result {
    @entries.get(entry.number - 1) == entry
      and entry.struck_because is none
      and belongs_to(entry, @baselines, index)
  }

  claim every entry in @entries {
    if entry.struck_because is none and belongs_to(entry, @baselines, index) { result.has(entry) }
  }

  claim are_oldest_first(result)

  oldest_first(
    @entries.filter(
      entry => entry.struck_because is none and is_in_baseline(entry, @baselines, index)
    )
  )
}

// That day's entries in their order, including any that are struck out.
pub fn Logbook.entries_on(self, date: Date) -> List<Entry> {
  claim is_permutation(result, @entries.filter(entry => entry.date == date))
  claim are_oldest_first(result)

  oldest_first(@entries.filter(entry => entry.date == date))
}

// All the work on the machine, oldest first.
pub fn Logbook.maintenance(self) -> List<Maintenance> {
  claim every done: Maintenance {
    result.has(done) == (@routine.has(done) or @baselines.any(baseline => baseline.cause == done))
  }

  claim every i in 1..result.size { not is_later(result[i - 1].mark, result[i].mark) }

  all = @routine + @baselines.filter_map(baseline => baseline.cause)
  all.sorted_by(done => (done.mark.date, done.mark.turn(), done.id))
}

// The work that started a baseline on any of these days. A wafer's date doesn't say which side of
// that it was coated on.
pub fn Logbook.starts_on(self, days: [Date]) -> List<Maintenance> {
  @baselines.filter_map(baseline => baseline.cause).filter(cause => days.has(cause.mark.date))
}
