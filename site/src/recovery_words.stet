// The verdict on whether the machine came back, as the banner and the list of baselines give it.
import messages { translate }
import ./movement_view
import ./rules/logbook { Reference }
import ./rules/numbering
import ./rules/recovery { Offset, Recovery, Verdict, wafers_to_judge }
import ./words

table Say                                  | text: Literal? {
  warned(numbers: Text, count: Int)        | `{numbers} {count, plural, one {has} other {have}} a provisional warning.`
  too_few(count: Int, needed: Int)         | `So far there {count, plural, =0 {are no wafers} one {is # wafer} other {are # wafers}}, and it takes {needed} to tell.`
  above(measure: Text, amount: Text, errors: Int, bound: Text) | `{measure} is {amount} nm above usual, which is over {errors} standard errors ({bound} nm).`
  below(measure: Text, amount: Text, errors: Int, bound: Text) | `{measure} is {amount} nm below usual, which is over {errors} standard errors ({bound} nm).`
  judged_on(numbers: Text, baseline: Text) | `Judged on {numbers}, against the limits from {baseline}.`
  to_be_judged(baseline: Text)             | `They''ll be judged against the limits from {baseline}.`
}

Say is translated

pub fn name(verdict: Verdict) -> Text {
  match verdict {
    :warned(_) | :far_off(_) => translate("Not back")
    :too_few | :in_doubt(_) => translate("Can't tell yet")
    :back => translate("Back to usual")
  }
}

pub fn explain(recovery: Recovery, reference: Reference) -> Text {
  baseline = words.baseline_name(reference.learned_by)
  basis = if recovery.wafers.is_empty() {
    say(:to_be_judged(baseline))
  } else {
    say(:judged_on(numbering.shorten(recovery.numbers()), baseline))
  }

  "{reason(recovery, reference)} {basis}"
}

fn reason(recovery: Recovery, reference: Reference) -> Text {
  match recovery.verdict {
    :warned(numbers) => say(:warned(numbering.shorten(numbers), numbers.size))
    :too_few => say(:too_few(recovery.wafers.size, wafers_to_judge))
    :far_off(offsets) => offsets
      .map(offset => {
        moved = movement_view.what_moved(recovery.movement(offset.measure, reference.standard))
        "{describe(offset, 3)} {moved}"
      })
      .join(" ")
    :in_doubt(offsets) => offsets.map(offset => describe(offset, 2)).join(" ")
    :back => translate("Both charts are within 2 standard errors of usual.")
  }
}

fn describe(offset: Offset, errors: Int) -> Text {
  (measure, amount) = (words.measure_name(offset.measure), "{offset.amount.abs()}")
  if offset.amount > 0 {
    say(:above(measure, amount, errors, "{offset.bound}"))
  } else {
    say(:below(measure, amount, errors, "{offset.bound}"))
  }
}
