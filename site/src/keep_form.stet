// The question that's asked before a baseline keeps its reference.
import icons { Icon }
import messages { translate }
import widgets/dialog
import ./dialogs
import ./example_note { ExampleNote }
import ./lab
import ./limits_view { ReferenceLimits }
import ./problem_alert { ProblemAlert }
import ./rules/entry { Entry, Maintenance }
import ./rules/logbook { Reference }
import ./rules/numbering
import ./rules/recovery { Recovery }
import ./rules/review { Period }
import ./rules/wafer { Measure }
import ./words

table Say                            | text: Literal? {
  is_back(work: Text, numbers: Text) | `After the maintenance ({work}), {numbers} are back to usual.`
}

Say is translated

// It's all as it was when the question was asked, so that a yes is to just what was shown.
pub data Offer { cause: Maintenance, reference: Reference, wafers: List<Entry> }

pub view KeepButton(period: Period, recovery: Recovery) {
  if recovery.verdict is :back
      and period.baseline.cause is some(cause)
      and period.reference is some(reference) {
    <button on.click={dialogs.open(:keep(Offer { cause, reference, wafers: recovery.wafers }))}>
      <Icon name={icons.lock}/>{translate("Keep earlier limits")}
    </button>
  }
}

pub view KeepForm(offer: Offer, on.close) {
  var problem: Text? = none

  // Another tab may renumber the baseline that learned them.
  live reference = Reference {
    ..offer.reference,
    learned_by: lab.log.learner_of(offer.reference.standard) else offer.reference.learned_by,
  }

  fn keep() {
    shown = copy offer
    lab.change(log => log.keep(shown.cause, shown.reference.standard, shown.wafers)) catch refused {
      @problem = refused.reason
      return
    }

    on.close()
  }

  <dialog.Dialog aria-labelledby="keep-title" on.close={on.close()}>
    <form on.submit={keep()}>
      <h2 id="keep-title">{translate("Keep the earlier limits?")}</h2>
      <ExampleNote/>
      <ReferenceLimits reference={@reference}/>
      <p>
        {say(
          :is_back(
            words.maintenance_name(offer.cause),
            numbering.shorten(offer.wafers.map(entry => entry.number)),
          )
        )}
      </p>
      <ul class="list">
        for entry in offer.wafers {
          <li>
            <div>{words.entry_name(entry)}</div>
            for measure in Measure.all {
              <span class="number">
                <small class="muted">{words.measure_name(measure)}</small>
                " {entry.wafer.value(measure)} nm"
              </span>
            }
          </li>
        }
      </ul>
      <ProblemAlert problem={@problem}/>
      <small class="muted">
        {translate("Kept limits can never be changed, and the maintenance can't be removed.")}
      </small>
      <footer>
        <button type="button" on.click={on.close()}>{translate("Cancel")}</button>
        <button class="primary">{translate("Keep limits")}</button>
      </footer>
    </form>
  </dialog.Dialog>
}
