// A made-up log of three months, for a first visit to show what the page does.
import random
import time { Date }
import ./entry { Mark }
import ./logbook { Logbook }
import ./wafer { Nm, Thickness, Wafer }

// This seed was picked for telling the story below clearly.
const seed = 94
const wafer_count = 61
const maintenance_count = 2
const operators: List<Text> = ["Minji", "Jiho", "Seoyeon", "Doyun", "Haeun"]

// These are the numbers of the wafers at which something happens.
const tilted = 23
const edge_starts_thinning = 26
const first_after_cleaning = 35
const first_after_part_change = 51
const misloaded = 52
const center_starts_climbing = 55

// The last wafer is on the working day before `today`.
pub fn example_log(today: Date) -> Logbook {
  days = working_days_before(today)
  var log = Logbook(), rng = random.new(seed)
  for i, day in days {
    log.add_entry(day, coat(i + 1, edit rng), operator: operators[rng.below(operators.size)])
  }

  add_history(edit log, days) catch _ { panic("the example breaks the log's rules") }
  log
}

// What the made-up machine coats next. Its center goes on thickening until someone logs more work.
pub fn simulate_wafer(edit log: Logbook, today: Date) {
  number = log.entries.size + 1
  is_mended = log.maintenance().any(done => done.id > maintenance_count)
  var rng = random.stream(seed, number)
  log.add_entry(today, coat(if is_mended { first_after_cleaning } else { number }, edit rng))
}

fn add_history(edit log: Logbook, days: [Date]) {
  log.accept(0, log.entries_of(0)[..20])
  log.add_maintenance(morning_of(first_after_cleaning, days), :cleaning, starts_baseline: true)
  log.accept(1, log.entries_of(1)[..14])
  log.add_maintenance(morning_of(first_after_part_change, days), :part_change)
  log.set_struck(misloaded, "Wrong recipe")
}

fn morning_of(number: Int, days: [Date]) -> Mark {
  Mark { date: days[number - 1], after_serial: 0 }
}

fn working_days_before(today: Date) -> List<Date> {
  var days = List<Date>(), day = today
  while days.size < wafer_count {
    day = day.plus_days(-1) else panic("today is long after the calendar's start")
    if day.weekday() <= 5 { days.push(day) }
  }

  days.reversed()
}

fn coat(number: Int, edit rng: random.Rng) -> Wafer {
  (center, edge) = true_profile(number)
  tilt = if number == tilted { 1.5 } else { 0.0 }
  scatter = 0.2 * rng.normal()
  Wafer {
    center: measure(center + scatter, edit rng),
    top: measure(edge + scatter + 0.2, edit rng),
    right: measure(edge + scatter - tilt, edit rng),
    bottom: measure(edge + scatter - 0.2, edit rng),
    left: measure(edge + scatter + tilt, edit rng),
  }
}

// What the machine would coat at the center and at the edge, if there were no scatter.
fn true_profile(number: Int) -> (F64, F64) {
  if number == misloaded { return (50.6, 49.9) }
  if number < first_after_cleaning {
    (101.0, 99.8 - 0.12 * F64(max(0, number - edge_starts_thinning + 1)))
  } else {
    (101.2 + 0.26 * F64(max(0, number - center_starts_climbing)), 100.2)
  }
}

fn measure(thickness: F64, edit rng: random.Rng) -> Thickness {
  Nm.from_float(thickness + 0.2 * rng.normal(), :half_even) else panic("it's near 100")
}
