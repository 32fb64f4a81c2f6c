// What's written in the log: test wafers, and work on the machine.
import time { Date }
import ./wafer { Wafer }

// An earlier date is refused as a slip where it's entered, though a log that has one still opens.
pub const earliest_date = Date { year: 2000, month: 1, day: 1 }

// As in a paper lab notebook, an entry is never erased. It can be corrected, which keeps what it
// said before, or struck out with a reason, which takes it off the charts.
pub data Entry {
  key number: Int,
  date: Date,
  wafer: Wafer,
  operator: Text = "",
  note: Text = "",
  earlier_readings: List<Wafer> = [],
  struck_because: Text? = none,
}

// A place on the timeline. It's on `date`, after any of that day's entries whose number is up to
// `after_entry`, so a cleaning can come between the morning's wafer and the evening's.
pub data Mark { date: Date, after_entry: Int }

pub type Work = cleaning | part_change | recipe_change | other

pub data Maintenance { key id: Int, mark: Mark, work: Work, note: Text = "" }

// The timeline's order, as the claims state it. The code has comparisons of its own, so that a slip
// in one of those can't change what's claimed.
spec fn comes_before(entry: Entry, other: Entry) -> Bool {
  if entry.date == other.date { entry.number < other.number } else { entry.date < other.date }
}

// The order is strict, so no entry is there twice.
pub spec fn are_oldest_first(entries: [Entry]) -> Bool {
  every later in 0..entries.size {
    every earlier in 0..later { comes_before(entries[earlier], entries[later]) }
  }
}

pub spec fn is_past(entry: Entry, mark: Mark) -> Bool {
  if entry.date == mark.date { mark.after_entry < entry.number } else { mark.date < entry.date }
}

pub spec fn is_later(mark: Mark, other: Mark) -> Bool {
  if mark.date == other.date {
    other.after_entry < mark.after_entry
  } else {
    other.date < mark.date
  }
}

pub fn Entry.is_after(self, mark: Mark) -> Bool {
  claim result == is_past(self, mark)

  @date > mark.date or (@date == mark.date and @number > mark.after_entry)
}

pub fn Mark.is_before(self, other: Mark) -> Bool {
  @date < other.date or (@date == other.date and @after_entry < other.after_entry)
}
