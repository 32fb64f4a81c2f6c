// The records behind the charts: wafers, baselines and maintenance.
import messages { translate }
import widgets/dialog
import widgets/tabs
import widgets/toasts
import ./board { WorkIcon }
import ./dialogs
import ./entries_table { EntriesTable }
import ./keep_form { KeepButton }
import ./lab
import ./limits_view { FixedLimits }
import ./recovery_words
import ./rules/entry { Maintenance }
import ./rules/numbering
import ./rules/review { Period }
import ./rules/standard { fewest_to_learn }
import ./words

table Say                                  | text: Literal? {
  wafers(count: Int)                       | `{count, plural, one {# wafer} other {# wafers}}`
  learned_from(numbers: Text)              | `Learned from {numbers}`
  kept_from(baseline: Text, numbers: Text) | `Kept from {baseline}, which learned them from {numbers}`
  confirmed_by(numbers: Text)              | `Confirmed by {numbers}`
  started(baseline: Text)                  | `Started {baseline}`
}

Say is translated

type Records = wafers | baselines | maintenance

pub view History() {
  var shown = Records.wafers

  <section class="panel">
    <tabs.Tabs
      id="records"
      aria-label={translate("Records")}
      items={Records.all}
      selected={@shown}
      on.select={@shown = value}
    >
      view label(records) {
        match records {
          :wafers => "{translate("Wafers")}"
          :baselines => "{translate("Baselines")}"
          :maintenance => "{translate("Maintenance")}"
        }
      }
    </tabs.Tabs>
    <tabs.Panel id="records">
      match @shown {
        :wafers => <EntriesTable key={lab.is_example}/>
        :baselines => <ul class="list">
          for period in lab.periods.reversed() { <BaselineItem period={period}/> }
        </ul>
        :maintenance => <MaintenanceList/>
      }
    </tabs.Panel>
  </section>
}

view BaselineItem(period: Period) {
  live recovery = period.recovery()

  <li class="baseline">
    <div>
      <strong>{words.baseline_name(period.index)}</strong>
      <small>
        if period.baseline.cause is some(cause) { "{words.maintenance_name(cause)} · " }
        {say(:wafers(period.entries.size))}
      </small>
      if period.baseline.standard is some(standard) {
        learned_from = numbering.shorten(standard.learned_from)
        if period.baseline.confirmed_by is some(numbers)
            and lab.log.learner_of(standard) is some(learner) {
          <small>{say(:kept_from(words.baseline_name(learner), learned_from))}</small>
          <small>{say(:confirmed_by(numbering.shorten(numbers)))}</small>
        } else {
          <small>{say(:learned_from(learned_from))}</small>
        }
      }
      if period.reference is some(reference) and @recovery is some(recovery) {
        <p class="recovery">
          <span
            class="badge"
            class.success={recovery.verdict is :back}
            class.danger={recovery.verdict is :warned(_) | :far_off(_)}
          >
            {recovery_words.name(recovery.verdict)}
          </span>
          " {recovery_words.explain(recovery, reference)}"
        </p>
      }
    </div>
    if @recovery is some(recovery) { <KeepButton period={period} recovery={recovery}/> }
    if period.baseline.standard is some(standard) {
      <FixedLimits standard={standard}/>
    } else if period.entries.size >= fewest_to_learn {
      <button on.click={dialogs.open(:accept(period.baseline.cause))}>
        {translate("Set limits")}
      </button>
    } else {
      <span class="badge">{translate("no limits yet")}</span>
    }
  </li>
}

view MaintenanceList() {
  if lab.maintenance.is_empty() {
    <p class="empty">{translate("No maintenance has been logged.")}</p>
  }
  <ul class="list" tabindex="-1">
    for done in lab.maintenance.reversed() {
      <li class="work">
        <WorkIcon work={done.work}/>
        <div><strong>{words.maintenance_name(done)}</strong><small>{done.note}</small></div>
        if lab.log.baselines.find_where(baseline => baseline.cause == done) is some(index) {
          <span class="badge primary">{say(:started(words.baseline_name(index)))}</span>
        }
        if lab.log.can_remove(done.id) {
          <button
            class="ghost small"
            aria-label="{translate("Remove")} {words.maintenance_name(done)}"
            on.click={remove(done)}
          >
            {translate("Remove")}
          </button>
        }
      </li>
    }
  </ul>
}

action remove(done: Maintenance) {
  skip if running

  is_sure = await dialog.confirm(
    translate("Take this off the timeline?"),
    detail: words.maintenance_name(done),
    accept: translate("Remove"),
    is_destructive: true,
  )
  if not is_sure { return }
  lab.change(log => log.remove_maintenance(done)) catch refused {
    toasts.show(refused.reason, kind: :error)
  }
}
