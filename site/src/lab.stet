// The log that the page shows, and all that follows from it.
import json
import messages { translate }
import router
import storage
import ./calendar
import ./first_visit
import ./rules/example { example_log, simulate_wafer }
import ./rules/findings { findings_of, flags_of }
import ./rules/logbook { Logbook, Refusal, apply_change }
import ./rules/review { review }
import ./rules/transfer

const storage_key = "logbook"

// This area outlasts a browser that's killed.
live saved = storage.slot(storage_key, Logbook(), from_text: transfer.from_storage, area: :unsent)

pub live has_own_log = @saved.found is not none or @saved.is_unreadable
pub live is_unreadable = @saved.is_unreadable
pub live has_save_failed = @saved.has_failed

// A tab that was open before the damage still has the log. In any other, an empty one stands in.
pub live has_only_unread_text = @saved.is_unreadable and @saved.found is none

// The example can be changed like any log, but is never saved. Each tab makes its own choice of
// which to show, so that another tab can't swap the log behind an open form.
var example = example_log(calendar.today)
pub var is_example = not (@has_own_log or first_visit.has_left_example)

pub live own_log = @saved.value
pub live log = if @is_example { @example } else { @own_log }
pub live periods = review(@log)
pub live findings = findings_of(@periods)
pub live flags = flags_of(@findings)
pub live maintenance = @log.maintenance()

// The entries that are on the charts, oldest first.
pub live charted = @periods.flat_map(period => period.entries)

pub fn change<R: Owned, E>(make_change: pure fn(edit Logbook) -> R fails E | Refusal) -> R
    fails E | Refusal {
  if @is_example { return apply_change(edit @example, make_change) }
  if unread_text() is not none { fail Refusal.unreadable }
  change_own_log(make_change)
}

fn change_own_log<R: Owned, E>(make_change: pure fn(edit Logbook) -> R fails E) -> R fails E {
  @saved.change(own => apply_change(edit own, make_change))
}

// What's saved at this moment, if it can't be read. The slot may not have heard of the damage yet,
// and while it has an unsaved change it hears of nothing.
pub fn unread_text() -> Text? {
  @saved.read_again()
  if not (@is_unreadable or @has_save_failed) { return none }
  text = try Storage.get(:unsent, storage_key)
  if transfer.from_storage(text) is none { text } else { none }
}

pub fn backup() -> Text {
  if @has_only_unread_text and Storage.get(:unsent, storage_key) is some(text) {
    return transfer.unread_to_backup(text)
  }

  transfer.to_backup(@own_log)
}

pub fn show_own_log() {
  claim never uses Storage.set except [first_visit.leave_example]

  @is_example = false
  first_visit.leave_example()
}

pub fn show_example() {
  claim never uses Storage.set

  @example = example_log(calendar.today)
  @is_example = true
}

pub fn extend_example() {
  claim never uses Storage.set

  simulate_wafer(edit @example, calendar.today)
}

pub fn replace_own_log(replacement: Logbook) {
  @saved.set(replacement)

  // The slot doesn't save a value that it already has, even one that only stands in for unreadable
  // text. So this does what it would have done with any other.
  if not @has_save_failed and unread_text() is some(text) {
    _ = Storage.set(:unsent, storage_key, json.encode(replacement))
    _ = Storage.set(:unsent, "{storage_key}.unread", text)
  }

  show_own_log()
}

// A change that couldn't be saved is only in this tab's memory.
task guard_unsaved_changes {
  run while @has_save_failed

  await router.ask_before_leaving(
    translate(
      "The latest change isn't saved, and will be lost unless you've downloaded a backup. Leave anyway?"
    )
  )
}
