// All that's known about one entry, with the ways to put it right.
import icons { Icon }
import locale
import messages { translate }
import unicode
import widgets/dialog
import ./example_note { ExampleNote }
import ./lab
import ./movement_view { MovementView }
import ./problem_alert { ProblemAlert }
import ./rules/entry { Entry }
import ./rules/movement { Movement }
import ./rules/wafer { Measure, Spot }
import ./words

table Say                   | text: Literal? {
  title(number: Int)        | `Wafer #{number}`
  struck(reason: Text)      | `Struck out: {reason}`
  corrected(readings: Text) | `Corrected from {readings}`
  redated(date: Text)       | `Date corrected from {date}`
}

Say is translated

pub view EntrySheet(entry: Entry, on.correct, on.close) {
  var is_striking = false
  var problem: Text? = none

  fn set_struck(reason: Text?) {
    number = entry.number
    lab.change(log => log.set_struck(number, reason)) catch refused {
      @problem = refused.reason
      return
    }

    @problem = none
    @is_striking = false
  }

  <dialog.Dialog aria-labelledby="sheet-title" on.close={on.close()}>
    <div class="stack">
      <hgroup>
        <h2 id="sheet-title">{say(:title(entry.number))}</h2>
        <p>
          {locale.date(entry.date, :full)} if not entry.operator.is_empty() {
            " · {entry.operator}"
          }
        </p>
      </hgroup>
      <Readings entry={entry}/>
      <Standing entry={entry}/>
      <ProblemAlert problem={@problem}/>
      if @is_striking {
        <StrikeForm on.strike={set_struck(value)} on.back={@is_striking = false}/>
      } else {
        <div class="row">
          if entry.struck_because is none {
            <button on.click={on.correct()}>
              <Icon name={icons.pencil}/>{translate("Correct")}
            </button>
            <button on.click={@is_striking = true}>
              <Icon name={icons.strikethrough}/>{translate("Strike out")}
            </button>
          } else {
            <button on.click={set_struck(none)}>{translate("Put it back")}</button>
          }
          <button class="end" autofocus on.click={on.close()}>{translate("Close")}</button>
        </div>
      }
    </div>
  </dialog.Dialog>
}

view Readings(entry: Entry) {
  <dl class="figures">
    for spot in Spot.all {
      <div><dt>{words.spot_name(spot)}</dt><dd>"{entry.wafer.at(spot)}"</dd></div>
    }
    for measure in Measure.all {
      <div><dt>{words.measure_name(measure)}</dt><dd>"{entry.wafer.value(measure)} nm"</dd></div>
    }
    <div><dt>{words.series_name(:edge)}</dt><dd>"{entry.wafer.edge()} nm"</dd></div>
  </dl>
  if not entry.note.is_empty() { <p>{entry.note}</p> }
  for i, wafer in entry.earlier_readings key i {
    <small class="muted">
      {say(:corrected(Spot.all.map(spot => "{wafer.at(spot)}").join(", ")))}
    </small>
  }
  for i, date in entry.earlier_dates else [] key i {
    <small class="muted">{say(:redated(locale.date(date, :full)))}</small>
  }
}

// How the entry compares with its baseline.
view Standing(entry: Entry) {
  live standard = lab.periods.first_where(period => period.entries.has(entry))?.baseline.standard

  if entry.struck_because is some(reason) { <p class="alert">{say(:struck(reason))}</p> }
  if lab.flags.has(entry.number) { <WarningBadges number={entry.number}/> }
  if @standard is some(standard) {
    <MovementView
      movement={Movement.from_usual([entry.wafer], standard)}
      caption={translate("Change from the settled period.")}
    />
    if standard.learned_from.has(entry.number) {
      <p class="alert">
        {translate(
          "This wafer helped to set the limits. They'll stay as they are, even if you change it."
        )}
      </p>
    }
  }
}

pub view WarningBadges(number: Int) {
  <span class="badges">
    for badge in lab.flags.get(number) else [] key "{badge.measure.name} {badge.pattern.name}" {
      <span
        class="badge"
        class.danger={badge.pattern.is_outlier()}
        class.warning={not badge.pattern.is_outlier()}
      >
        {words.badge_name(badge)}
      </span>
    }
  </span>
}

view StrikeForm(on.strike: Text, on.back) {
  var reason = ""
  live trimmed = Text(unicode.trim(@reason))

  <form on.submit={on.strike(@trimmed)}>
    <ExampleNote/>
    <label>
      {translate("Why shouldn't this wafer count?")}<input autofocus value={edit @reason}/>
    </label>
    <small class="muted">
      {translate("It leaves the charts, but stays in the log and can be put back.")}
    </small>
    <footer>
      <button type="button" on.click={on.back()}>{translate("Cancel")}</button>
      <button class="danger" disabled={@trimmed.is_empty()}>{translate("Strike out")}</button>
    </footer>
  </form>
}
