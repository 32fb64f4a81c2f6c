// What's written in the log: test wafers, and work on the machine.
import json { Json }
import time { Date }
import ./wafer { Wafer }

// This has the order of one day's wafers and work, and with it `Mark` and `LongTurn`.
part turns

// An earlier date is refused as a slip where it's entered, though a log that has one still opens.
pub const earliest_date = Date { year: 2000, month: 1, day: 1 }

// As in a paper lab notebook, an entry is never erased. It can be corrected, which keeps what it
// said before, or struck out with a reason, which takes it off the charts.
pub data Entry {
  key number: Int,
  date: Date,
  wafer: Wafer,
  operator: Text = "",
  note: Text = "",
  earlier_readings: List<Wafer> = [],
  struck_because: Text? = none,
  long_turn: LongTurn? = none,  // Where it comes in its day, if its number doesn't say.
  // It's none and not empty at first, so that earlier releases can read the log until then.
  earlier_dates: List<Date>? = none,
} where long_turn is not some(turn) or turn[turn.size - 1] == number

pub Entry is Json { long_turn as "late_turn" }

// Every date that it has had, in the order that they were given.
pub fn Entry.dates(self) -> List<Date> { (@earlier_dates else []) + [@date] }

pub type Work = cleaning | part_change | recipe_change | other

// `mark` says when it was done.
pub data Maintenance { key id: Int, mark: Mark, work: Work, note: Text = "" }
