// The form for a morning's wafer, or for a correction to an earlier one.
import messages { translate }
import text_search
import time { Date }
import unicode
import widgets/combobox
import widgets/dialog
import widgets/toasts
import ./calendar
import ./example_note { ExampleNote }
import ./lab
import ./problem_alert { ProblemAlert }
import ./rules/entry { Entry }
import ./rules/logbook { Place, Side }
import ./rules/wafer { Spot, Wafer, read_thickness }
import ./saved_log
import ./words

table Say                                | text: Literal? {
  needs_thickness(spot: Text)            | `{spot}: enter a thickness from 0.01 to 100000 nm, with up to two decimals.`
  is_it_right(spot: Text, reading: Text) | `{spot} reads {reading} nm. Is that right?`
  correct(number: Int)                   | `Correct wafer #{number}`
  logged(number: Int)                    | `Logged wafer #{number}.`
  before(work: Text, baseline: Text)     | `Before {work}, in {baseline}`
  between(earlier: Text, later: Text, baseline: Text) | `Between {earlier} and {later}, in {baseline}`
  after(work: Text, baseline: Text)      | `After {work}, in {baseline}`
}

Say is translated

pub view EntryForm(corrected: Entry? = none, on.close) {
  var readings: List<Text> =
    Spot.all.map(spot => corrected.map(it => "{it.wafer.at(spot)}") else "")
  var date: Date? = corrected?.date else calendar.today
  var operator = corrected?.operator else ""
  var note = corrected?.note else ""
  var problem: Text? = none

  // A date that's left alone isn't checked, and its wafer stays where it is.
  live keeps_date = corrected is some(shown) and shown.date == @date

  // An answer stops counting if the date changes, or if another tab changes that day's baselines.
  var answer: Side? = none
  live sides = @date.map(day => lab.log.sides_on(day)) else []
  live side = @sides.first_where(it => @sides.size == 1 or it == @answer)

  fn refuse(reason: Str, field_id: Str) {
    @problem = reason
    Window.focus(field_id)
  }

  action submit() {
    skip if running

    if Spot.all.first_where(spot => read_thickness(@readings[Int(spot)]) is none) is some(spot) {
      return refuse(say(:needs_thickness(words.spot_name(spot))), "spot-{spot.name}")
    }

    wafer = Wafer.read(@readings) else panic("every reading is a thickness")
    var to: Place? = none
    if not @keeps_date {
      if calendar.problem_with_date(@date) is some(reason) { return refuse(reason, "entry-date") }
      to = Place {
        date: @date else return,
        side: @side else return refuse(translate("Choose when it was coated."), "side-0"),
      }
    }

    if not await is_meant(wafer) { return }
    save(wafer, to) catch refused {
      return refuse(refused.reason, if to is none { "spot-center" } else { "entry-date" })
    }

    on.close()
  }

  // `to` is none for a correction that leaves the date alone.
  fn save(wafer: Wafer, to: Place?) {
    (name, remark) = (Text(unicode.trim(@operator)), Text(unicode.trim(@note)))
    if copy corrected is some(shown) {
      lab.change(log => log.correct(shown, wafer, name, remark, to: to))
    } else {
      place = to else panic("a new wafer has no date to leave alone")
      number = lab.change(
        log => log.add_entry_on(place.side, place.date, wafer, operator: name, note: remark)
      )
      if saved_log.trouble is not :unsaved_change { toasts.show(say(:logged(number))) }
    }
  }

  <dialog.AlertDialog class="roomy" aria-labelledby="entry-title" on.close={on.close()}>
    <form novalidate on.submit={submit()} on.input={@problem = none}>
      <h2 id="entry-title">
        {corrected.map(it => say(:correct(it.number))) else translate("New test wafer")}
      </h2>
      <ExampleNote/>
      <div class="halves">
        <SpotFields readings={edit @readings}/>
        <div class="stack">
          <label>
            {translate("Date")}
            <input id="entry-date" type="date" value={edit @date}/>
          </label>
          <OperatorField operator={edit @operator}/>
          <label>
            {translate("Note")}<input value={on_one_line(@note)} on.input={@note = value}/>
          </label>
          <Preview wafer={Wafer.read(@readings)}/>
        </div>
      </div>
      if not @keeps_date and @sides.size > 1 {
        <SidePicker sides={@sides} chosen={@side} on.pick={@answer = value}/>
      }
      <ProblemAlert problem={@problem}/>
      <footer>
        <button type="button" on.click={on.close()}>{translate("Cancel")}</button>
        <button class="primary">{translate("Save wafer")}</button>
      </footer>
    </form>
  </dialog.AlertDialog>
}

// A field would drop line breaks, and run the lines together. Its var keeps them until it's edited.
fn on_one_line(text: Str) -> Text {
  text.replace("\r\n", " ").replace("\r", " ").replace("\n", " ")
}

fn is_meant(wafer: Wafer) -> Bool {
  spot = wafer.likely_typo() else return true
  await dialog.confirm(
    say(:is_it_right(words.spot_name(spot), "{wafer.at(spot)}")),
    detail: translate("That's far from the other spots."),
    accept: translate("Yes, save it"),
    decline: translate("Go back"),
  )
}

view SidePicker(sides: List<Side>, chosen: Side?, on.pick: Side) {
  <fieldset>
    <legend>{translate("A baseline started that day. When was this wafer coated?")}</legend>
    for i, side in sides {
      <label>
        <input
          type="radio"
          name="side"
          id="side-{i}"
          checked={side == chosen}
          on.change={on.pick(side)}
        />
        {side_name(side)}
      </label>
    }
  </fieldset>
}

fn side_name(side: Side) -> Text {
  baseline = words.baseline_name(side.baseline)
  (start, end) = (
    side.after.map(it => words.work_name(it.work)),
    side.before.map(it => words.work_name(it.work)),
  )
  match (start, end) {
    (none, some(work)) => say(:before(work, baseline))
    (some(earlier), some(later)) => say(:between(earlier, later, baseline))
    (some(work), none) => say(:after(work, baseline))
    (none, none) => baseline
  }
}

// The five fields, each where its spot is on the wafer.
view SpotFields(edit readings: List<Text>) {
  fn paste_all(event: TextEvent) {
    pasted: List<Text> = event.text.replace(",", " ").words().list().map(word => Text(word))
    if Wafer.read(pasted) is none { return }
    event.prevent_default()
    @readings = pasted
  }

  // Enter goes on to the next blank spot, and only saves once there's none.
  fn move_on(from: Spot, event: KeyEvent) {
    next =
      Spot.all[Int(from) + 1..].first_where(spot => @readings[Int(spot)].is_blank()) else return
    event.prevent_default()
    Window.focus("spot-{next.name}")
  }

  <div class="stack">
    <div class="wafer" role="group" aria-label={translate("Thickness in nm")}>
      for spot in Spot.all {
        <label class="spot-{spot.name}">
          {words.spot_name(spot)}
          <input
            id="spot-{spot.name}"
            inputmode="decimal"
            autocomplete="off"
            placeholder="nm"
            autofocus={spot == :center}
            value={edit @readings[Int(spot)]}
            on.paste={paste_all(event)}
            on.keydown.enter={move_on(spot, event)}
          />
        </label>
      }
    </div>
    <small class="muted">
      {translate("Notch down. You can paste all five at once: center, top, right, bottom, left.")}
    </small>
  </div>
}

view OperatorField(edit operator: Text) {
  live shown = on_one_line(@operator)
  live known = Set.of(lab.log.entries.reversed().map(entry => on_one_line(entry.operator))).keys()
  live matches = @known.filter(name => not name.is_empty() and text_search.contains(name, @shown))

  <label>
    {translate("Operator")}
    <combobox.Combobox
      text={@shown}
      options={@matches}
      on.input={@operator = value}
      on.pick={@operator = value}
    >
      view row(name) { {name} }
    </combobox.Combobox>
  </label>
}

view Preview(wafer: Wafer?) {
  <dl class="figures">
    <div>
      <dt>{translate("Average")}</dt><dd>{wafer.map(it => "{it.average()} nm") else "–"}</dd>
    </div>
    <div><dt>{translate("Spread")}</dt><dd>{wafer.map(it => "{it.spread()} nm") else "–"}</dd></div>
  </dl>
}
