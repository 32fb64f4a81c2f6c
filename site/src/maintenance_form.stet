// The form for a cleaning or other work on the machine, which may start a new baseline.
import messages { translate }
import time { Date }
import unicode
import widgets/dialog
import ./calendar
import ./example_note { ExampleNote }
import ./lab
import ./problem_alert { ProblemAlert }
import ./rules/entry { Work }
import ./rules/logbook { Reference }
import ./words

table Say                     | text: Literal? {
  after_wafer(number: Int)    | `After wafer #{number}`
  provisional(baseline: Text) | `Runs start over, and later wafers get provisional warnings against the limits from {baseline}.`
}

Say is translated

pub view MaintenanceForm(on.close) {
  var work = Work.cleaning
  var date: Date? = calendar.today
  var note = ""
  var starts_baseline = true
  var problem: Text? = none

  // The wafer is coated in the morning, so the work came after it unless the person says otherwise.
  var chosen_after: Int? = none
  live that_day = @date.map(day => lab.log.entries_on(day).map(entry => entry.number)) else []
  live wafers_before = if @chosen_after == 0 {
    0
  } else {
    @that_day.find_where(number => number == @chosen_after).map(i => i + 1) else @that_day.size
  }

  live mark = @date.map(day => lab.log.mark_on(day, @wafers_before))
  live reference = if @mark is some(mark) { lab.log.reference_after(@work, mark) } else { none }

  fn submit() {
    @problem = calendar.problem_with_date(@date)
    if @problem is not none { return }
    place = copy (@mark else return)
    (done, remark, starts) = (@work, Text(unicode.trim(@note)), @starts_baseline)
    lab.change(
      log => log.add_maintenance(place, done, note: remark, starts_baseline: starts)
    ) catch refused {
      @problem = refused.reason
      return
    }

    on.close()
  }

  <dialog.AlertDialog aria-labelledby="maintenance-title" on.close={on.close()}>
    <form novalidate on.submit={submit()} on.input={@problem = none}>
      <h2 id="maintenance-title">{translate("Work on the machine")}</h2>
      <ExampleNote/>
      <label>
        {translate("What was done")}
        <select value={edit @work}>
          for choice in Work.all {
            <option value={choice.name}>{words.work_name(choice)}</option>
          }
        </select>
      </label>
      <label>
        {translate("Done on")}
        <input type="date" value={edit @date} on.input={@chosen_after = none}/>
      </label>
      if not @that_day.is_empty() {
        <OrderPicker
          numbers={@that_day}
          after_entry={@that_day[..@wafers_before].last() else 0}
          on.pick={@chosen_after = value}
        />
      }
      <label>{translate("Note")}<input value={edit @note}/></label>
      <BaselineSwitch
        is_on={edit @starts_baseline}
        is_dated={@mark is not none}
        reference={@reference}
      />
      <ProblemAlert problem={@problem}/>
      <footer>
        <button type="button" on.click={on.close()}>{translate("Cancel")}</button>
        <button class="primary">{translate("Save")}</button>
      </footer>
    </form>
  </dialog.AlertDialog>
}

view OrderPicker(numbers: List<Int>, after_entry: Int, on.pick: Int) {
  <label>
    {translate("When that day")}
    <select value={after_entry} on.change={on.pick(value)}>
      <option value="0">{translate("Before the first wafer")}</option>
      for number in numbers {
        <option value="{number}">{say(:after_wafer(number))}</option>
      }
    </select>
  </label>
}

view BaselineSwitch(edit is_on: Bool, is_dated: Bool, reference: Reference?) {
  <div>
    <label>
      <input type="checkbox" role="switch" checked={edit @is_on}/>
      {translate("Start a new baseline")}
    </label>
    <small class="muted">
      if not @is_on {
        {translate("It's marked on the timeline, and the current limits and runs carry on.")}
      } else if reference is some(earlier) {
        {say(:provisional(words.baseline_name(earlier.learned_by)))}
      } else if is_dated {
        {translate("Runs start over, and later wafers aren't judged until you accept new limits.")}
      }
    </small>
  </div>
}
