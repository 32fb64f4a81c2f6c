// What the person is told when a change to the log is refused.
import messages { translate }
import ./rules/logbook { Refusal }
import ./rules/numbering
import ./words

table Say                               | text: Literal? {
  already_starts(baseline: Text)        | `{baseline} already starts at that very place.`
  cuts_settled_period(baseline: Text, numbers: Text) | `{baseline} learned its limits from {numbers}, so a new one has to start after those wafers.`
  cuts_confirmation(baseline: Text, numbers: Text) | `The limits that {baseline} kept were confirmed by {numbers}, so a new one has to start after those wafers.`
  leaves_settled_period(baseline: Text) | `{baseline} learned its limits from this wafer, so it has to stay in that baseline.`
  leaves_confirmation(baseline: Text)   | `The limits that {baseline} kept were confirmed by this wafer, so it has to stay in that baseline.`
}

Say is translated

pub fn explain(refusal: Refusal) -> Text {
  match refusal {
    :already_starts(index) => say(:already_starts(words.baseline_name(index)))
    :cuts_off(index, :settled_period(numbers)) =>
      say(:cuts_settled_period(words.baseline_name(index), numbering.shorten(numbers)))
    :cuts_off(index, :confirmation(numbers)) =>
      say(:cuts_confirmation(words.baseline_name(index), numbering.shorten(numbers)))
    :leaves(index, :settled_period(_)) => say(:leaves_settled_period(words.baseline_name(index)))
    :leaves(index, :confirmation(_)) => say(:leaves_confirmation(words.baseline_name(index)))

    // The page doesn't offer a change that would be refused for one of these. So the log must have
    // changed since it was offered.
    :missing | :not_settled | :already_accepted | :baseline_is_needed =>
      translate("Nothing was saved, because the log has been changed in another tab.")
  }
}

pub fn unreadable() -> Text {
  translate(
    "The log that's saved in this browser can't be read, so no change can be saved. In the ⋯ menu, download a backup, and then restore a backup or erase the log."
  )
}
