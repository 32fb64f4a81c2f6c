// The form in which someone picks a baseline's settled period, and fixes its limits.
import messages { translate }
import widgets/dialog
import ./chart { Chart, DateAxis }
import ./example_note { ExampleNote }
import ./lab
import ./limits_view { ReferenceLimits }
import ./problem_alert { ProblemAlert }
import ./rules/entry { Entry }
import ./rules/logbook { Reference }
import ./rules/numbering
import ./rules/plot { Series }
import ./rules/review { Period }
import ./rules/standard { Standard, best_to_learn, fewest_to_learn, suggest_settled }
import ./rules/timeline { Frame, Timeline }
import ./rules/wafer { Measure }
import ./words

table Say                                   | text: Literal? {
  too_few(least: Int)                       | `Pick a stretch of at least {least} wafers.`
  no_scatter(measure: Text)                 | `{measure} hardly varies over these wafers, so there''s no scatter to learn from.`
  has_pattern(warning: Text, entries: Text) | `This stretch isn''t settled. {warning}, at {entries}. Pick another, or log more wafers.`
  settled(count: Int)                       | `These {count} wafers are settled: they have no outlier, run, climb or fall.`
  more_is_better(best: Int)                 | `With {best}, the limits would be more reliable.`
  higher(measure: Text, amount: Text)       | `{measure}: the middle would be {amount} nm higher.`
  lower(measure: Text, amount: Text)        | `{measure}: the middle would be {amount} nm lower.`
  same(measure: Text)                       | `{measure}: the middle would stay the same.`
}

Say is translated

pub view AcceptForm(period: Period, on.close) {
  // These are the numbers of the stretch's first and last entries.
  var ends = suggested_ends(period.entries)
  var problem: Text? = none

  live start = period.entries.find_where(entry => entry.number == @ends.0) else period.entries.size
  live end = period.entries.find_where(entry => entry.number == @ends.1).map(i => i + 1) else 0
  live stretch: List<Entry> = period.entries[@start..max(@start, @end)]
  live objection = objection_to(@stretch)

  fn accept() {
    (index, shown) = (period.index, copy @stretch)
    lab.change(log => log.accept(index, shown)) catch refused {
      @problem = refused.reason
      return
    }

    on.close()
  }

  <dialog.Dialog class="roomy" aria-labelledby="accept-title" on.close={on.close()}>
    <form on.submit={accept()}>
      <h2 id="accept-title">
        "{words.baseline_name(period.index)}: {translate("pick a settled period")}"
      </h2>
      <ExampleNote/>
      <div class="ends">
        <EntryPicker label={translate("From")} entries={period.entries} number={edit @ends.0}/>
        <EntryPicker label={translate("Through")} entries={period.entries} number={edit @ends.1}/>
      </div>
      if @stretch.size >= 2 {
        <Preview period={period} stretch={@stretch} start={@start}/>
      }
      if period.reference is some(reference) {
        <Comparison reference={reference} stretch={@stretch}/>
      }
      <ProblemAlert problem={@problem}/>
      if @problem is none { <Judgment objection={@objection} count={@stretch.size}/> }
      <footer>
        <small class="muted">{translate("Accepted limits can never be changed.")}</small>
        <button type="button" on.click={on.close()}>{translate("Cancel")}</button>
        <button class="primary" disabled={@objection is not none}>
          {translate("Accept limits")}
        </button>
      </footer>
    </form>
  </dialog.Dialog>
}

fn suggested_ends(entries: [Entry]) -> (Int, Int) {
  if entries.is_empty() { return (0, 0) }
  (start, end) = suggest_settled(entries) else (0, min(entries.size, best_to_learn))
  (entries[start].number, entries[end - 1].number)
}

fn objection_to(stretch: [Entry]) -> Text? {
  _ = Standard.learn(stretch) catch unsettled {
    return match unsettled {
      :too_few => say(:too_few(fewest_to_learn))
      :no_scatter(measure) => say(:no_scatter(words.measure_name(measure)))
      :has_pattern(warning) =>
        say(:has_pattern(words.warning_name(warning), numbering.shorten(warning.numbers())))
    }
  }

  none
}

view EntryPicker(label: Str, entries: List<Entry>, edit number: Int) {
  <label>
    {label}
    <select value={edit @number}>
      for entry in entries {
        <option value="{entry.number}">{words.entry_name(entry)}</option>
      }
    </select>
  </label>
}

// New limits take in any drift since the last, so this says how much that is.
view Comparison(reference: Reference, stretch: List<Entry>) {
  <ReferenceLimits reference={reference}>
    if stretch.size >= 2 {
      trial = Standard.trial(stretch)
      for measure in Measure.all {
        <p class="move">{describe_move(measure, reference.standard, trial)}</p>
      }
    }
  </ReferenceLimits>
}

fn describe_move(measure: Measure, from: Standard, to: Standard) -> Text {
  name = words.measure_name(measure)
  amount = to.limits(measure).middle - from.limits(measure).middle
  if amount == 0 { return say(:same(name)) }
  if amount > 0 { say(:higher(name, "{amount}")) } else { say(:lower(name, "{amount.abs()}")) }
}

view Judgment(objection: Text?, count: Int) {
  <p
    class="alert"
    class.warning={objection is not none}
    class.success={objection is none}
    role="status"
  >
    if objection is some(reason) {
      {reason}
    } else {
      {say(:settled(count))}
      if count < best_to_learn { " {say(:more_is_better(best_to_learn))}" }
    }
  </p>
}

// The stretch and a few wafers on each side of it, under the limits that it would give.
view Preview(period: Period, stretch: List<Entry>, start: Int) {
  live trial = Standard.trial(stretch)
  live frame = Frame {
    start: max(0, start - 10),
    end: min(period.entries.size, start + stretch.size + 10),
  }

  live timeline = Timeline([period.as_if(@trial, stretch)], [], @frame)

  <div class="preview">
    for measure in Measure.all {
      <h3>"{words.measure_name(measure)} " <b>{words.range(@trial.limits(measure))}</b></h3>
      <Chart timeline={@timeline} drawn={Series.all.filter(series => series.measure == measure)}/>
    }
    <DateAxis timeline={@timeline}/>
  </div>
}
