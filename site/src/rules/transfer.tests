import ./example { example_log }
import ./entry { Mark }
import ./review { review }
import ./samples {
  add_daily, day, june, june_log, kept_log, long_log, move, start, wafer_m, wafer_of, with_wafers,
}
import ./wafer { Nm }

const header = "date,center,top,right,bottom,left\n"

test "a backup holds the whole log, and other JSON isn't one" {
  log = example_log(day(100))
  expect from_backup(to_backup(log)) == log
  expect from_backup(each(`{}`, `[]`, "", `{"entries":[]}`)) is none
}

// The page wrote this before a wafer could be put ahead of maintenance. Most of it is on one day.
const first_backup: Str = embed "first_backup.json"

test "an older backup opens with the order, limits and warnings that it had, and is written alike" {
  log = from_backup(first_backup) else panic("it's sound")
  periods = review(log)
  expect periods.map(period => period.entries.map(it => it.number))
    == [[1, 2, 3, 4, 5, 6, 7, 8, 9, 10, 12, 11, 13], [14, 15, 16, 17, 18, 19, 20, 21, 22, 23, 24]]
  expect periods.flat_map(period => period.warnings.map(it => (it.pattern.name, it.numbers())))
    == [("above_limit", [11, 13]), ("below_limit", [24])]
  expect to_backup(log) == first_backup
}

test "each kind of turn is saved under the names and values that earlier releases wrote" {
  var log = with_wafers(june_log(), [wafer_m])
  start(edit log, :cleaning, 11)
  log.add_entry_on(log.sides_on(june(11))[0], june(11), wafer_m)
  log.add_maintenance(log.mark_on(june(11), 1), :part_change, starts_baseline: true)
  log.add_entry_on(log.sides_on(june(11))[0], june(11), wafer_m)
  start(edit log, :recipe_change, 11)
  log.add_entry_on(log.sides_on(june(11))[2], june(11), wafer_m)
  move(edit log, 11, 12)
  log.add_entry(june(12), wafer_m)

  backup = to_backup(log)
  places = [
    `"late_turn":[15,11],`,
    `"late_turn":[11,12]}`,
    `"late_turn":[11,11,13]}`,
    `"late_turn":[11,9223372036854775807,0,14]}`,
    `"late_turn":[16,15]}`,
    `{"date":"2026-06-11","after_entry":11,"late_turn":[11,12]},"work":"part_change"`,
    `{"date":"2026-06-11","after_entry":11},"work":"cleaning"`,
    `{"date":"2026-06-11","after_entry":11,"late_turn":[11,9223372036854775807,1]},"work":"recipe_`,
  ]
  expect places.filter(place => not backup.contains(place)) == []
  expect from_backup(backup) == log
}

test "a wafer's turn is refused if it's damaged" {
  var log = Logbook()
  log.add_maintenance(Mark { date: day(1), after_serial: 0 }, :cleaning, starts_baseline: true)
  log.add_entry_on(log.sides_on(day(1))[0], day(1), wafer_of(100))
  backup = to_backup(log)
  expect from_backup(backup) == log
  expect from_backup(backup.replace("[0,1]", each("[]", "[1]", "[0,0]", "[0,2]"))) is none
}

test "a backup keeps a wafer's earlier dates, and is refused if one is damaged or lost" {
  var log = june_log()
  for date in [20, 5] { move(edit log, 3, date) }
  backup = to_backup(log)
  expect from_backup(backup) == log and log.entries[2].dates() == [june(3), june(20), june(5)]

  (sound, damaged) = each(
    ("2026-06-20", "2026-06-31"),
    (`,"2026-06-20"`, ""),
    (`,"dates_corrected":2`, ""),
    (`"dates_corrected":2`, `"dates_corrected":9223372036854775807`),
  )
  expect backup.contains(sound) and from_backup(backup.replace(sound, damaged)) is none
}

fn restores_with(sound: Str, damaged: Str) -> Bool {
  backup = to_backup(long_log())
  if not backup.contains(sound) { panic("the backup has no such text to damage") }
  from_backup(backup.replace(sound, damaged)) is not none
}

test restores_with {
  // A harmless edit, which shows that it's the damage below that's refused.
  `"operator":""`, `"operator":"김민지"`                => true

  // A wafer's number is repeated or skipped, or its readings or date are impossible.
  `"number":2,`, `"number":1,`                          => false
  `"number":22,`, `"number":23,`                        => false
  `"center":104.00`, `"center":0`                       => false
  `"center":104.00`, `"center":104.001`                 => false
  `"center":104.00,`, ""                                => false
  `"2021-03-11"`, `"2021-02-30"`                        => false

  // Baselines are out of order, start together, or have lost their start.
  `{"date":"2021-03-22"`, `{"date":"2021-03-11"`        => false
  `{"date":"2021-03-22"`, `{"date":"2021-03-12"`        => false
  `"cause":{"id":2`, `"lost":{"id":2`                   => false

  // Limits came from wafers that are another baseline's, aren't in the log, or are too few.
  `{"date":"2021-03-12"`, `{"date":"2021-03-10"`        => false
  `{"date":"2021-03-12"`, `{"date":"2021-03-13"`        => false
  `20,21]`, `20,99]`                                    => false
  `[1,2,3,`, `[0,2,3,`                                  => false
  `[1,2,3,`, `[-9223372036854775808,2,3,`               => false
  `[1,2,3,`, `[2,2,3,`                                  => false
  `[1,2,3,`, `[2,3,`                                    => false

  // No wafers could have given these limits.
  `"reach":1.06`, `"reach":-1.06`                       => false
  `"reach":1.06`, `"reach":0`                           => false
  `"reach":1.06`, `"reach":92233720368547758.07`        => false
  `"middle":2.20`, `"middle":-2.20`                     => false
  `"edge":{"middle":100.00`, `"edge":{"middle":1000000` => false
  `"spots":[100.00`, `"spots":[-92233720368547758.07`   => false

  // Two pieces of maintenance share an id, or the next one would.
  `"id":3`, `"id":2`                                    => false
  `"id":2`, `"id":1`                                    => false
  `_id":3`, `_id":2`                                    => false
  `_id":3`, `_id":9223372036854775807`                  => false

  // A name is misspelled, so that a part of the log would be dropped without a word.
  `"baselines"`, `"baseline"`                           => false
  `"standard"`, `"standart"`                            => false
  `"routine"`, `"routin"`                               => false
}

// The damage is done only from the second baseline on, which kept the first's limits.
fn restores_kept_with(sound: Str, damaged: Str) -> Bool {
  backup = to_backup(kept_log())
  (head, some(tail)) = backup.cut_text(`"cause"`) else panic("a baseline has a cause")
  if not tail.contains(sound) { panic("the backup has no such text to damage") }
  from_backup(head + `"cause"` + tail.replace(sound, damaged)) is not none
}

test restores_kept_with {
  `"note":""`, `"note":"Plasma"`         => true

  // The limits aren't the earlier baseline's.
  `"middle":101.21`, `"middle":101.22`   => false
  `"reach":0.27`, `"reach":0.28`         => false
  `"spots":[102.05`, `"spots":[102.06`   => false
  `[1,2,3,`, `[11,2,3,`                  => false

  // They aren't confirmed by five of the baseline's own wafers.
  `[12,13,14,15,16]`, `[]`               => false
  `[12,13,`, `[13,`                      => false
  `[12,13,`, `[11,12,13,`                => false
  `[12,13,`, `[13,13,`                   => false
  `[12,13,`, `[10,13,`                   => false
  `15,16]`, `15,17]`                     => false
  `,"confirmed_by":[12,13,14,15,16]`, "" => false
}

test "kept limits come back whole, but not if no earlier baseline learned them" {
  log = kept_log()
  backup = to_backup(log)
  expect from_backup(backup) == log and log.find_altered_limits() is none

  limits = backup.cut_text(`"baselines":[{`).1?.cut_text(`},{"cause"`).0 else panic("it has two")
  damaged = each(
    backup.replace(`[{` + limits, `[{`),
    backup.replace(`[{` + limits, `[{` + limits + `,"confirmed_by":[1,2,3,4,5]`),
    backup.replace(limits + `,"confirmed_by"`, `"confirmed_by"`),
  )
  expect damaged != backup and json.parse_object(damaged) is not none
  expect from_backup(damaged) is none
}

test "the widest limits that real readings can give aren't taken for damage" {
  var log = Logbook()
  thickest = wafer_of(100_000, tilt: 0)
  for _ in 0..5 {
    add_daily(edit log, [thickest, Wafer { ..wafer_of(0.01, tilt: 0), top: 100_000 }])
  }

  log.accept(0, log.entries_of(0))
  expect log.baselines[0].standard?.spread.reach == 265_999.97
  expect from_backup(to_backup(log)) == log
}

test "a backup that's cut short anywhere is refused" {
  backup = to_backup(long_log())
  for size in 0..backup.size { expect from_backup(backup.first_bytes(size)) is none }
}

test "exported wafers are imported as they were, and can't run as formulas" {
  var log = Logbook(), imported = Logbook()
  log.add_entry(
    day(1),
    Wafer { center: 1, top: 2, right: 3, bottom: 4, left: 5 },
    operator: "김민지",
    note: "=1+1",
  )
  log.set_struck(1, "Dropped, twice")
  expect to_csv(log).contains("1,2021-03-01,1.00,2.00,3.00,4.00,5.00,3.00,4.00,김민지,\"'=1+1\",")

  add_rows(edit imported, from_csv(to_csv(log), day(1)))
  expect imported == log
}

test "columns are found by name, and empty rows are passed over" {
  rows = from_csv("Left; Date;Center;Top;Right;Bottom\n5;2021-03-01;1;2;3;4\n;;;;;\n", day(1))
  expect rows.map(row => row.wafer) == [Wafer { center: 1, top: 2, right: 3, bottom: 4, left: 5 }]
}

test "a bad file is refused, with the line that's at fault" {
  good = "{header}2021-03-01,1,2,3,4,5\n"
  expect from_csv("{good}3/1/21,1,2,3,4,5", day(1)) fails :bad_date(3)
  expect from_csv("{good}2021-03-02,1,2,3,4,5", day(1)) fails :bad_date(3)
  expect from_csv("{good}2021-03-01,1,2,,4,5", day(1)) fails :bad_thickness(3)
  expect from_csv("{good}2021-03-01,1,2", day(1)) fails :not_csv(3)
  expect from_csv("date,center,top\n", day(1)) fails :missing_column("right")
}

test "a second import adds nothing, even after a correction" {
  var log = Logbook()
  rows = from_csv("{header}2021-03-02,1,2,3,4,5\n2021-03-01,1,2,3,4,5", day(2))
  add_rows(edit log, rows)
  log.correct(copy log.entries[0], wafer_of(100), "", "")
  add_rows(edit log, rows)
  expect log.entries.map(entry => entry.date) == [day(1), day(2)]
}

test "a row is left out if it has any of one wafer's dates with any of its readings" {
  var log = Logbook()
  log.add_entry(june(1), wafer_of(101))
  log.add_entry(june(4), wafer_of(104))
  for number in 2..=3 {
    move(edit log, 1, number)
    log.correct(copy log.entries[0], wafer_of(Nm(100 + number)), "", "")
  }

  (date, reading) = (each(1..=4), each(1..=4))
  wafer = wafer_of(Nm(100 + reading))
  row = Row { date: june(date), wafer, operator: "", note: "", struck_because: "" }
  expect new_rows(log, [row]).is_empty() == ((date == 4) == (reading == 4))
}

// With so few days and readings, most files repeat a row, or have one that's in the log.
type Few = Int where 1 <= it <= 2

test "an import adds each new wafer once, from its first row that counts, or else its first" (
  logged: List<(Few, Few)>,
  lines: List<(Few, Few, Bool)>,
) {
  var log = Logbook(), file = "date,center,top,right,bottom,left,note,struck_because\n"
  for (date, center) in logged { log.add_entry(day(date), wafer_of(Nm(center), tilt: 0)) }
  for i, (date, center, is_struck) in lines {
    file.add("{day(date)},{"{center},".repeat(5)}{i},{if is_struck { "Typo" } else { "" }}\n")
  }

  var taken = List<(Int, Int)>()
  for date in 1..=2 {
    for center in 1..=2 {
      if logged.any(it => it == (date, center)) { continue }
      first = lines.find_where(it => it == (date, center, false))
        else lines.find_where(it => it == (date, center, true))
        else continue
      taken.push((date, first))
    }
  }

  add_rows(edit log, from_csv(file, day(2)))
  expect log.entries[logged.size..].map(it => (it.note, it.struck_because is not none))
    == taken.sorted().map(((_, i)) => ("{i}", lines[i].2))
}
