import ./example { example_log }
import ./samples { day, wafer_of }

const header = "date,center,top,right,bottom,left\n"

test "a backup holds the whole log, and other JSON isn't one" {
  log = example_log(day(100))
  expect from_backup(to_backup(log)) == log
  expect from_backup(each(`{}`, `[]`, "", `{"entries":[]}`)) is none
}

test "exported wafers are imported as they were, and can't run as formulas" {
  var log = Logbook(), imported = Logbook()
  log.add_entry(
    day(1),
    Wafer { center: 1, top: 2, right: 3, bottom: 4, left: 5 },
    operator: "김민지",
    note: "=1+1",
  )
  log.set_struck(1, "Dropped, twice")
  expect to_csv(log).contains("1,2021-03-01,1.00,2.00,3.00,4.00,5.00,3.00,4.00,김민지,\"'=1+1\",")

  add_rows(edit imported, from_csv(to_csv(log), day(1)))
  expect imported == log
}

test "columns are found by name, and empty rows are passed over" {
  rows = from_csv("Left; Date;Center;Top;Right;Bottom\n5;2021-03-01;1;2;3;4\n;;;;;\n", day(1))
  expect rows.map(row => row.wafer) == [Wafer { center: 1, top: 2, right: 3, bottom: 4, left: 5 }]
}

test "a bad file is refused, with the line that's at fault" {
  good = "{header}2021-03-01,1,2,3,4,5\n"
  expect from_csv("{good}3/1/21,1,2,3,4,5", day(1)) fails :bad_date(3)
  expect from_csv("{good}2021-03-02,1,2,3,4,5", day(1)) fails :bad_date(3)
  expect from_csv("{good}2021-03-01,1,2,,4,5", day(1)) fails :bad_thickness(3)
  expect from_csv("{good}2021-03-01,1,2", day(1)) fails :not_csv(3)
  expect from_csv("date,center,top\n", day(1)) fails :missing_column("right")
}

test "a second import adds nothing, even after a correction" {
  var log = Logbook()
  rows = from_csv("{header}2021-03-02,1,2,3,4,5\n2021-03-01,1,2,3,4,5", day(2))
  add_rows(edit log, rows)
  log.correct(copy log.entries[0], wafer_of(100), "", "")
  add_rows(edit log, rows)
  expect log.entries.map(entry => entry.date) == [day(1), day(2)]
}
