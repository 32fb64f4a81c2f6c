// The log as files: its wafers as a spreadsheet, or all of it as a backup.
import csv
import json { Json }
import time { Date }
import ./entry { earliest_date }
import ./logbook { Logbook }
import ./wafer { Spot, Wafer }

pub data Row { date: Date, wafer: Wafer, operator: Text, note: Text, struck_because: Text }

pub type ImportProblem =
  | not_csv(line: Int)
  | missing_column(name: Text)
  | bad_date(line: Int)
  | bad_thickness(line: Int)

// The field's name tells a backup from any other JSON, which would read as an empty log.
data Backup { daily_test_wafer_log: Logbook }
Backup is Json { is_saved = true }

pub fn to_backup(log: Logbook) -> Text { json.encode(Backup { daily_test_wafer_log: log }) }

// A log's text as it stands, in a file that can be restored once someone has mended it.
pub fn unread_to_backup(text: Str) -> Text { `{"daily_test_wafer_log":` + text + "}" }

// Only damage gives a higher id, and counting on from one could overflow.
const highest_maintenance_id = 1_000_000_000

// Both are read strictly, since skipping a misspelled name would drop accepted limits unseen.
pub fn from_backup(text: Str) -> Logbook? {
  backup = json.decode_strict<Backup>(text) catch _ { return none }
  if_sound(backup.daily_test_wafer_log)
}

pub fn from_storage(text: Str) -> Logbook? {
  log = json.decode_strict<Logbook>(text) catch _ { return none }
  if_sound(log)
}

fn if_sound(log: Logbook) -> Logbook? {
  if log.last_maintenance_id <= highest_maintenance_id { log } else { none }
}

fn spot_columns() -> List<Text> { Spot.all.map(spot => Text(spot.name)) }

pub fn to_csv(log: Logbook) -> Text {
  var out = csv.Writer.for_people(',')
  out.write_row(
    ["number", "date"]
      + spot_columns()
      + ["average", "spread", "operator", "note", "struck_because"]
  )
  for entry in log.entries {
    out.write_cell("{entry.number}")
    out.write_cell("{entry.date}")
    for spot in Spot.all { out.write_cell("{entry.wafer.at(spot)}") }
    out.write_cell("{entry.wafer.average()}")
    out.write_cell("{entry.wafer.spread()}")
    out.write_cell(entry.operator)
    out.write_cell(entry.note)
    out.write_cell(entry.struck_because else "")
    out.end_row()
  }

  // Without this mark, Excel garbles Korean names.
  "\u{feff}{out.take_text()}"
}

// One bad row refuses the whole file, since a gap would change which runs are found.
pub fn from_csv(text: Str, today: Date) -> List<Row> fails ImportProblem {
  read_rows(text, today) catch csv.ParseError(e) { fail ImportProblem.not_csv(e.line) }
}

fn read_rows(text: Str, today: Date) -> List<Row> {
  var reader = csv.named_reader(text, csv.guess_separator(text)), rows = List<Row>()
  reader.rename_columns(name => name.trim().lower_ascii())
  for name in ["date"] + spot_columns() {
    if not reader.names.has(name) { fail ImportProblem.missing_column(name) }
  }

  while reader.next() {
    if not reader.row.all(it => it.is_blank()) { rows.push(read_row(reader, today)) }
  }

  rows
}

fn read_row(reader: csv.Reader, today: Date) -> Row {
  date = Date.parse(cell(reader, "date")) else fail ImportProblem.bad_date(reader.line)
  if not (earliest_date <= date <= today) { fail ImportProblem.bad_date(reader.line) }
  readings = spot_columns().map(name => cell(reader, name))
  Row {
    date,
    wafer: Wafer.read(readings) else fail ImportProblem.bad_thickness(reader.line),
    operator: cell(reader, "operator"),
    note: cell(reader, "note"),
    struck_because: cell(reader, "struck_because"),
  }
}

fn cell(reader: csv.Reader, name: Str) -> Text {
  csv.unescape_formula((reader.get(name) else "").trim())
}

fn Row.is_struck(self) -> Bool { not @struck_because.is_empty() }

// Of rows with the same date and readings, keeps the first that counts, or else the first.
pub fn without_repeats(rows: [Row]) -> List<Row> {
  var kept = Map<(Date, Wafer), Size>()
  for i, row in rows {
    edit best = kept.get_or_insert((row.date, row.wafer), i)
    if rows[best].is_struck() and not row.is_struck() { best = i }
  }

  kept.values().sorted().map(i => rows[i])
}

// Also leaves out the wafers that the log has, even if they've been corrected since. Otherwise a
// file that's imported twice would double every run.
pub fn new_rows(log: Logbook, rows: [Row]) -> List<Row> {
  var known = Set<(Date, Wafer)>()
  for entry in log.entries {
    for wafer in entry.earlier_readings + [entry.wafer] {
      for date in entry.dates() { known.add((date, wafer)) }
    }
  }

  without_repeats(rows).filter(row => not known.has((row.date, row.wafer)))
}

pub fn add_rows(edit log: Logbook, rows: [Row]) {
  for row in new_rows(log, rows).sorted_by(it => it.date) {
    number = log.add_entry(row.date, row.wafer, operator: row.operator, note: row.note)
    if row.is_struck() {
      log.set_struck(number, row.struck_because) catch _ { panic("it was just added") }
    }
  }
}
