// A new log isn't saved until it has something in it, so this remembers that it was started.
import storage

live saved = storage.slot("has_left_example", false, shows_notice: false)

pub live has_left_example = @saved.value

pub fn leave_example() { @saved.set(true) }
