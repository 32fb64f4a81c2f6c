import json
import test_tabs { css, open_tab }
import ./helpers {
  cells_m, choose, open_files, open_with, remove_maintenance, restore_elsewhere, start_baseline,
}
import ./rules/samples { day, june_log, long_log, march_log }

with test_tabs

test "a backup takes the log and its limits to another computer" {
  tab = open_with(march_log())
  other = restore_elsewhere(tab, 10)
  expect tab.downloads()[0].name == "test-wafers-2027-03-01.json"
  expect other.texts(css("text.limit")) == ["102.66", "97.34", "3.26", "1.14"]
}

test "a spreadsheet goes into the real log, and only once" {
  tab = open_tab("/")
  file = "date,center,top,right,bottom,left\n2027-02-01,101,100,100,100,100\n"
  open_files(tab)
  choose(tab, "csv", file)
  expect tab.is_visible("Add 1 wafer to your log?")
  tab.click("Add")
  expect tab.texts(css(".read-out")) == ["#1 · Feb 1"]

  open_files(tab)
  choose(tab, "csv", file)
  expect tab.is_visible("That file has no new wafers.")
}

test "rows that are twice in a file are added once, and raise no false run" {
  tab = open_with(june_log())
  rows = [11, 11, 12, 12, 13, 13, 14, 14].map(it => "2026-06-{it},103.05,102,102,102,102\n")
  open_files(tab)
  choose(tab, "csv", "date,center,top,right,bottom,left\n{rows.join("")}")
  expect tab.is_visible("Add 4 wafers to your log?")
  expect tab.is_visible("4 repeated rows are left out.")
  tab.click("Add")
  expect tab.count(css(".column")) == 14 and tab.count(css(".finding")) == 0
}

test "a repeated row counts if any of its copies isn't struck out" {
  tab = open_with(june_log())
  open_files(tab)
  choose(
    tab,
    "csv",
    """
      date,center,top,right,bottom,left,struck_because
      2026-06-15,101,100,100,100,100,Typo
      2026-06-15,101,100,100,100,100,
      2026-06-15,103.10,102,102,102,102,
      """,
  )
  expect tab.is_visible("Add 2 wafers to your log?")
  expect tab.is_visible("1 repeated row is left out.")
  tab.click("Add")
  expect tab.count(css(".column")) == 12 and not tab.is_visible("#13")
}

test "both ways to add a wafer say so exactly when its date leaves its baseline in doubt" {
  tab = open_with(long_log())
  days = [5, 11, 12, 13, 22, 23]
  var by_form = List<Int>(), by_file = List<Int>()
  tab.click("Log a wafer")
  for number in days {
    tab.type(css("#entry-date"), "{day(number)}")
    if tab.has_text(css("dialog"), "When was this wafer coated?") { by_form.push(number) }
  }

  tab.click("Cancel")
  open_files(tab)
  for number in days {
    choose(tab, "csv", "date,center,top,right,bottom,left\n{day(number)},1,1,1,1,1\n")
    if tab.has_text(css("dialog"), "counts as coated after") { by_file.push(number) }
    tab.click("Cancel")
  }

  expect by_form == [12, 22] and by_file == [12, 22]
}

test "a row for the day of a cleaning goes after it, with a caution whose advice works" {
  tab = open_with(june_log())
  start_baseline(tab, "Cleaning", "2026-06-11")
  open_files(tab)
  choose(tab, "csv", "date,center,top,right,bottom,left\n2026-06-11,111.05,110,110,110,110")
  expect tab.is_visible(
    "A wafer that's added for the day a baseline started (Cleaning, Jun 11) counts as coated after that. If it came before, remove that maintenance, and log it again after the wafer."
  )
  tab.click("Add")
  expect tab.has_text(css(".banner p"), "It has 1 wafer.")
  expect tab.count(css(".finding")) == 1 and tab.count(css(".finding .provisional")) == 1

  remove_maintenance(tab, "Cleaning, Jun 11")
  start_baseline(tab, "Cleaning", "2026-06-11")
  expect tab.has_text(css(".banner p"), "It has 0 wafers.") and tab.count(css(".finding")) == 1
  expect tab.count(css(".finding .provisional")) == 0
}

test "a wrong file is explained, and changes nothing" {
  tab = open_with(march_log())
  open_files(tab)
  choose(tab, "json", `{}`)
  expect tab.is_visible("That file isn't a backup from this page.")
  choose(
    tab,
    "csv",
    "date,center,top,right,bottom,left\n2027-02-01,1,1,1,1,1\n2027-02-02,1,x,1,1,1",
  )
  expect tab.has_text(css("dialog .alert"), "Line 3 needs five thicknesses")
  expect tab.count(css(".column")) == 10
}

test "a row from the year 0026, or from 1999, refuses its whole file" {
  tab = open_with(june_log())
  open_files(tab)
  early = each("0026-06-11", "1999-12-31")
  choose(tab, "csv", "date,center,top,right,bottom,left\n2026-06-11,1,1,1,1,1\n{early},1,1,1,1,1")
  expect tab.texts(css("dialog .alert")) == [
    "Line 3 needs a date such as 2026-03-09, not before 2000 and not in the future. Nothing was imported.",
  ]
  expect tab.count(css(".column")) == 10
}

test "a damaged backup is refused before any question, and the log keeps its limits" {
  (sound, damaged) = each(
    (`"number":2,`, `"number":1,`),
    (`{"date":"2021-03-22"`, `{"date":"2021-03-11"`),
    (`"reach":1.06`, `"reach":-1.06`),
  )
  backup = transfer.to_backup(long_log())
  tab = open_with(march_log())
  open_files(tab)
  choose(tab, "json", backup.replace(sound, damaged))
  expect tab.is_visible("That file isn't a backup from this page.")
    and not tab.is_visible("Replace")
  expect tab.stored(:unsent, "logbook") == json.encode(march_log())

  choose(tab, "json", backup)
  tab.click("Replace")
  expect tab.stored(:unsent, "logbook") == json.encode(long_log())
}

test "a backup's wafer from the future is pointed out before it's restored" {
  tab = open_with(march_log())
  open_files(tab)
  backup = transfer.to_backup(long_log())
  question = "Replace your log with this backup of 22 wafers?"
  choose(tab, "json", backup.replace("2021-03-11", "2027-03-01"))
  expect tab.is_visible(question)
  tab.click("Cancel")

  choose(tab, "json", backup.replace("2021-03-11", "2027-03-02"))
  expect tab.is_visible("{question} Wafer #11 is dated in the future.")
}

test "limits that were widened in a backup are pointed out before it's restored" {
  tab = open_with(march_log())
  open_files(tab)
  choose(tab, "json", transfer.to_backup(march_log()).replace(`"reach":2.66`, `"reach":9.66`))
  expect tab.is_visible(
    "Replace your log with this backup of 10 wafers? The limits of Baseline 1 don't match its wafers, so the file may have been altered."
  )
}

test "a change to any figure of a baseline's limits is pointed out, with that baseline's name" {
  tab = open_with(march_log())
  open_files(tab)
  backup = transfer.to_backup(long_log())
  second_baseline = backup.cut_text(`"cause"`).0.size
  var figures = 0, noticed = 0
  for at in second_baseline..backup.size {
    if backup[at] != '.' { continue }
    choose(tab, "json", "{backup[..at]}.7{backup[at + 2..]}")
    figures += 1
    if tab.has_text(css("dialog"), "The limits of Baseline 2 don't match") { noticed += 1 }
    tab.click("Cancel")
  }

  expect (figures, noticed) == (13, 13)
}

test "a backup replaces nothing if the answer is no" {
  tab = open_with(march_log())
  open_files(tab)
  choose(tab, "json", transfer.to_backup(long_log()))
  expect tab.is_visible("Replace your log with this backup of 22 wafers?")
  tab.click("Cancel")
  expect tab.stored(:unsent, "logbook") == json.encode(march_log())
}

test "the log is erased only after a yes" {
  tab = open_with(march_log())
  for (answer, wafers) in [("Cancel", 10), ("Erase", 0)] {
    tab.click("More")
    tab.click("Erase the log…")
    tab.click(answer)
    tab.reload()
    expect tab.count(css(".column")) == wafers
  }
}

test "looking at the example leaves the real log alone" {
  tab = open_with(march_log())
  tab.click("More")
  tab.click("See the example")
  expect tab.count(css(".column")) == 60
  open_files(tab)
  tab.click("Export CSV")
  expect tab.downloads()[0].text().lines().size == 11
  tab.click("Close")

  tab.click("Back to your log")
  expect tab.count(css(".column")) == 10
}

test "a file with tabs is imported by its columns' names, and one that isn't UTF-8 is refused" {
  tab = open_with(june_log())
  open_files(tab)
  choose(
    tab,
    "csv",
    "Left\tDate\tCenter\tTop\tRight\tBottom\n101\t2026-06-11\t102.05\t101\t101\t101",
  )
  tab.click("Add")
  expect tab.texts(css("tbody tr:first-child td"))[..8]
    == ["#11", "2026-06-11", "", "102.05", "101.00", "101.00", "101.00", "101.00"]

  // These two bytes are "김" in EUC-KR.
  saved = tab.stored(:unsent, "logbook")
  start = "date,center,top,right,bottom,left,operator\n2026-06-12,{cells_m},"
  open_files(tab)
  tab.add_file("old.csv", "text/csv", concat([start, [0xb1, 0xe8]]))
  tab.type(css("input[accept^='.csv']"), "old.csv")
  expect tab.texts(css("dialog .alert")) == ["Save the file as “CSV UTF-8”, and try again."]
  expect tab.stored(:unsent, "logbook") == saved
}
