// Getting the log out of the browser and back in. It's always the person's own log, even
// while the example is showing.
import browser
import icons { Icon }
import messages { translate }
import time { Date }
import uploads { FileButton }
import widgets/dialog
import ./calendar
import ./lab
import ./problem_alert { ProblemAlert }
import ./refusals
import ./rules/logbook { Logbook }
import ./rules/transfer { ImportProblem, Row }
import ./saved_log
import ./words

table Say                    | text: Literal? {
  not_csv(line: Int)         | `Line {line} can''t be read as CSV, so nothing was imported.`
  missing_column(name: Text) | `The file has no column named “{name}”, so nothing was imported.`
  bad_date(line: Int)        | `Line {line} needs a date such as 2026-03-09, not before 2000 and not in the future. Nothing was imported.`
  bad_thickness(line: Int)   | `Line {line} needs five thicknesses in nm, with up to two decimals. Nothing was imported.`
  add(count: Int)            | `Add {count, plural, one {# wafer} other {# wafers}} to your log?`
  repeats(count: Int)        | `{count, plural, one {# repeated row is} other {# repeated rows are}} left out.`
  counts_after(work: Text)   | `A wafer that''s added for the day a baseline started ({work}) counts as coated after that.`
  replace(count: Int)        | `Replace your log with this backup of {count, plural, one {# wafer} other {# wafers}}?`
  future(number: Int)        | `Wafer #{number} is dated in the future.`
  altered(baseline: Text)    | `The limits of {baseline} don''t match its wafers, so the file may have been altered.`
}

Say is translated

fn explain(problem: ImportProblem) -> Text {
  match problem {
    :not_csv(line) => say(:not_csv(line))
    :missing_column(name) => say(:missing_column(name))
    :bad_date(line) => say(:bad_date(line))
    :bad_thickness(line) => say(:bad_thickness(line))
  }
}

pub view FilesSheet(on.close) {
  var problem: Text? = none

  fn refuse(reason: Str) { @problem = reason }

  action import_wafers(file: File) {
    skip if running

    @problem = none
    saved_log.check_readable() catch _ { return refuse(refusals.unreadable()) }
    text = await Files.read_text(file)
      else return refuse(translate("Save the file as “CSV UTF-8”, and try again."))
    rows = transfer.from_csv(text, calendar.today) catch e { return refuse(explain(e)) }
    added = transfer.new_rows(saved_log.log, rows)
    if added.is_empty() { return refuse(translate("That file has no new wafers.")) }
    detail = import_detail(rows, added)
    if not await dialog.confirm(say(:add(added.size)), detail: detail, accept: translate("Add")) {
      return
    }

    lab.show_own_log()
    lab.change(log => transfer.add_rows(edit log, rows)) catch refused {
      return refuse(refused.reason)
    }

    await on.close()
  }

  action restore(file: File) {
    skip if running

    @problem = none
    log = transfer.from_backup(await Files.read_text(file) else "")
      else return refuse(translate("That file isn't a backup from this page."))
    if await replace_if_sure(log) { await on.close() }
  }

  <dialog.Dialog aria-labelledby="files-title" on.close={on.close()}>
    <div class="stack">
      <h2 id="files-title">{translate("Backup and spreadsheets")}</h2>
      <p>
        {translate(
          "Your log is kept only in this browser. A backup has all of it, including baselines and maintenance."
        )}
      </p>
      <div class="row">
        <button
          disabled={saved_log.held is :nothing}
          on.click={download(saved_log.backup(), "json")}
        >
          <Icon name={icons.download}/>{translate("Download a backup")}
        </button>
        <FileButton accept=".json" multiple={false} on.files={for file in value { restore(file) }}>
          <Icon name={icons.upload}/>{translate("Restore a backup")}
        </FileButton>
      </div>
      <p>
        {translate(
          "A spreadsheet has just the wafers. It needs these columns, though the last two can be left out:"
        )}
        " " <code>"date,center,top,right,bottom,left,operator,note"</code>
      </p>
      <div class="row">
        <button
          disabled={saved_log.held is :unreadable_text}
          on.click={download(transfer.to_csv(saved_log.log), "csv")}
        >
          <Icon name={icons.download}/>{translate("Export CSV")}
        </button>
        <FileButton
          accept=".csv,.tsv,.txt"
          multiple={false}
          on.files={for file in value { import_wafers(file) }}
        >
          <Icon name={icons.upload}/>{translate("Import CSV")}
        </FileButton>
      </div>
      <ProblemAlert problem={@problem}/>
      <div class="row"><button class="end" on.click={on.close()}>{translate("Close")}</button></div>
    </div>
  </dialog.Dialog>
}

fn import_detail(rows: [Row], added: [Row]) -> Text {
  var sentences = List<Text>()
  repeats = rows.size - transfer.without_repeats(rows).size
  if repeats > 0 { sentences.push(say(:repeats(repeats))) }
  if caution_about_order(saved_log.log, added.map(row => row.date)) is some(caution) {
    sentences.push(caution)
  }

  sentences.join(" ")
}

// An imported wafer goes after all the work of its day, which it may have come before.
fn caution_about_order(log: Logbook, dates: [Date]) -> Text? {
  starts = log.starts_on(dates)
  if starts.is_empty() { return none }
  caution = say(:counts_after(starts.map(words.maintenance_name).join(" / ")))
  if not starts.all(start => log.can_remove(start.id)) { return caution }
  remedy =
    translate("If it came before, remove that maintenance, and log it again after the wafer.")
  "{caution} {remedy}"
}

// Neither doubt refuses the backup, which may be the only copy, and it may be this computer's clock
// that's wrong.
fn restore_question(log: Logbook) -> Text {
  var sentences: List<Text> = [say(:replace(log.entries.size))]
  if log.entries.first_where(it => it.date > calendar.today and it.struck_because is none)
      is some(entry) {
    sentences.push(say(:future(entry.number)))
  }

  if log.find_altered_limits() is some(index) {
    sentences.push(say(:altered(words.baseline_name(index))))
  }

  sentences.join(" ")
}

fn download(text: Str, extension: Str) {
  Files.download(File([text], "test-wafers-{calendar.today}.{extension}"))
}

// With no backup, the log is erased. The question is worded here, so no caller can ask another.
fn replace_if_sure(backup: Logbook?) -> ignorable Bool {
  (question, yes) = if backup is some(log) {
    (restore_question(log), translate("Replace"))
  } else {
    (translate("Erase your whole log?"), translate("Erase"))
  }

  detail = translate("The wafers, baselines and maintenance that it has now will be lost.")
  if not await dialog.confirm(question, detail: detail, accept: yes, is_destructive: true) {
    return false
  }

  saved_log.replace(backup else Logbook())
  lab.show_own_log()
  true
}

pub action erase_log() {
  skip if running

  await replace_if_sure(none)
}
