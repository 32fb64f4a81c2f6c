// The person's own log, as this browser keeps it. No other module reads or writes it there.
import json
import messages { translate }
import router
import storage
import ./rules/logbook { Logbook, apply_change }
import ./rules/transfer

const storage_key = "logbook"

// This area outlasts a browser that's killed.
live slot = storage.slot(storage_key, Logbook(), from_text: transfer.from_storage, area: :unsent)

// It's empty unless this tab holds a log.
pub live log = @slot.value

// Ask this for what there is to show, export or back up. A tab that was open before the saved log
// was damaged still holds the log.
pub type Held = nothing | log | unreadable_text

pub live held: Held = if @slot.found is not none {
  :log
} else if @slot.is_unreadable {
  :unreadable_text
} else {
  :nothing
}

// Ask this for what to tell the person. It's only what the tab has heard, so it doesn't say whether
// a change can be made. `check_readable` does.
pub type Trouble = unsaved_change | unreadable

pub live trouble: Trouble? = if @slot.has_failed {
  :unsaved_change
} else if @slot.is_unreadable {
  :unreadable
} else {
  none
}

pub data Unreadable {}

// Fails if what's saved at this moment can't be read, since a change would replace it.
pub fn check_readable() {
  if find_unreadable_text() is not none { fail Unreadable {} }
}

pub fn change<R: Owned, E>(make_change: pure fn(edit Logbook) -> R fails E) -> R
    fails E | Unreadable {
  check_readable()
  write_change(make_change)
}

fn write_change<R: Owned, E>(make_change: pure fn(edit Logbook) -> R fails E) -> R fails E {
  @slot.change(own => apply_change(edit own, make_change))
}

pub fn replace(replacement: Logbook) {
  @slot.set(replacement)
  if not @slot.has_failed { write_over_unreadable_text(replacement) }
}

pub fn backup() -> Text {
  if @held is :unreadable_text and stored_text() is some(text) {
    return transfer.unread_to_backup(text)
  }

  transfer.to_backup(@log)
}

// A change that couldn't be saved is only in this tab's memory.
task guard_unsaved_changes {
  run while @trouble is :unsaved_change

  await router.ask_before_leaving(
    translate(
      "The latest change isn't saved, and will be lost unless you've downloaded a backup. Leave anyway?"
    )
  )
}

// The slot deals in logs, so the rest is for text that isn't one. Only this goes around the slot.

fn stored_text() -> Text? { Storage.get(:unsent, storage_key) }

// The slot may not have heard of the damage yet, and while it has an unsaved change it hears of
// nothing.
fn find_unreadable_text() -> Text? {
  @slot.read_again()
  if @trouble is none { return none }
  text = try stored_text()
  if transfer.from_storage(text) is none { text } else { none }
}

// The slot doesn't save a log that it already has, even one that only stands in for unreadable
// text. This does what it would have done with any other, which includes keeping that text.
fn write_over_unreadable_text(replacement: Logbook) {
  text = find_unreadable_text() else return
  _ = Storage.set(:unsent, storage_key, json.encode(replacement))
  _ = Storage.set(:unsent, "{storage_key}.unread", text)
}
