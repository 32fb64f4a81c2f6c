// Wafers and entries for the tests of the rules.
import time { Date }
import ./entry { Entry }
import ./wafer { Nm, Wafer }

// Day 1 is March 1, 2021.
pub fn day(number: Int) -> Date {
  Date { year: 2021, month: 3, day: 1 }.plus_days(number - 1) else panic("that's a date")
}

// The wafer's average is `average`, and its spread is twice `tilt`.
pub fn wafer_of(average: Nm, tilt: Nm = 1.1) -> Wafer {
  Wafer {
    center: average,
    top: average + tilt,
    right: average,
    bottom: average - tilt,
    left: average,
  }
}

// An even number of these gives limits of 100 ± 2.66 for the average, and 2.2 ± 1.06 for the
// spread.
pub fn settled_wafers(count: Size) -> List<Wafer> {
  List.filled_by(count, i => if i % 2 == 0 {
    wafer_of(100.5, tilt: 1)
  } else {
    wafer_of(99.5, tilt: 1.2)
  })
}

pub fn daily(wafers: [Wafer]) -> List<Entry> {
  List.filled_by(wafers.size, i => Entry { number: i + 1, date: day(i + 1), wafer: wafers[i] })
}
