// The three charts over one timeline.
import icons { Icon }
import messages { translate }
import ./chart { Chart, DateAxis }
import ./dialogs
import ./lab
import ./rules/entry { Entry, Maintenance, Work }
import ./rules/plot { Series }
import ./rules/timeline { Pin, Timeline }
import ./spotlight
import ./words

table Say                            | text: Literal? {
  provisional_limits(baseline: Text) | `Provisional limits, from {baseline}`
}

Say is translated

live timeline = Timeline(lab.periods, lab.maintenance, spotlight.frame)
live slots = @timeline.slots()

// The figures beside each chart's title are those of the wafer under the pointer, or else the last.
var pointed_at: Int? = none
live read_out = @slots.first_where(slot => slot.entry.number == @pointed_at) else @slots.last()

pub view Board() {
  <section id="charts" class="panel" aria-labelledby="charts-title">
    <header>
      <h2 id="charts-title">{translate("Control charts")}</h2>
      if @read_out is some(slot) {
        <span class="badge read-out">{words.entry_name(slot.entry)}</span>
      }
      if lab.charted.size > spotlight.frame_sizes[0] { <FramePicker/> }
    </header>
    if @slots.is_empty() { <NothingYet/> } else { <Plots/><Legend/> }
  </section>
}

view Plots() {
  <div class="plots" on.pointerleave={@pointed_at = none}>
    <Lane/>
    <TitledChart drawn={[:average]} hint={translate("of the five spots")}/>
    <TitledChart drawn={[:spread]} hint={translate("thickest spot less thinnest")}/>
    <TitledChart drawn={[:center, :edge]} hint={translate("average of the four outer spots")}/>
    <DateAxis timeline={@timeline}/>
    for slot in @slots key slot.entry.number {
      // The keyboard opens an entry from the table, or from a warning.
      <div
        role="presentation"
        class="column"
        data-entry={slot.entry.number}
        style.left="{slot.x}%"
        style.width="{@timeline.slot_width}%"
        on.pointerenter={@pointed_at = slot.entry.number}
        on.click={dialogs.open(:entry(slot.entry.number))}
      ></div>
    }
    for pin in @timeline.pins { <PinMark pin={pin}/> }
  </div>
}

view NothingYet() {
  <div class="empty">
    <Icon name={icons.chart_line}/>
    <p>
      {translate(
        "The charts begin with your first wafer. If you have earlier ones in a spreadsheet, bring them in."
      )}
    </p>
    <div class="row">
      <button on.click={dialogs.open(:new_entry)}>{translate("Log the first wafer")}</button>
      <button on.click={dialogs.open(:files)}>{translate("Open a file")}</button>
    </div>
  </div>
}

view FramePicker() {
  <div class="frame">
    if lab.charted.size > spotlight.frame_size {
      <input
        type="range"
        aria-label={translate("Move through time")}
        min={spotlight.frame_size}
        max={lab.charted.size}
        value={spotlight.frame.end}
        on.input={spotlight.end_frame_at(value)}
      />
    }
    <small id="frame-label" class="muted">{translate("Wafers")}</small>
    <div class="segmented" role="group" aria-labelledby="frame-label">
      for size in spotlight.frame_sizes {
        <button
          class="small"
          aria-pressed={size == spotlight.frame_size}
          on.click={spotlight.set_frame_size(size)}
        >
          "{size}"
        </button>
      }
    </div>
  </div>
}

view Lane() {
  <div class="lane">
    for band in @timeline.bands {
      <div
        class="band"
        class.learning={band.standard is none or band.provisional_from is not none}
        style.left="{band.left}%"
        style.width="{band.right - band.left}%"
      >
        <span>
          {words.baseline_name(band.index)}
          if band.standard is none { " · {translate("no limits yet")}" }
          if band.provisional_from is some(index) { " · {words.provisional(index)}" }
        </span>
      </div>
    }
  </div>
}

view PinMark(pin: Pin) {
  live label = pin.work.map(describe).join(" / ")
  live work = if pin.work.any(done => done.work == :cleaning) {
    Work.cleaning
  } else {
    pin.work[0].work
  }

  <div class="pin" style.left="{pin.x}%">
    <span role="img" tabindex="0" aria-label={@label} data-tip={@label}>
      <WorkIcon work={@work}/>
    </span>
  </div>
}

fn describe(done: Maintenance) -> Text {
  if done.note.is_empty() {
    words.maintenance_name(done)
  } else {
    "{words.maintenance_name(done)}: {done.note}"
  }
}

pub view WorkIcon(work: Work) {
  match work {
    :cleaning => <Icon name={icons.sparkles}/>
    :part_change => <Icon name={icons.wrench}/>
    :recipe_change => <Icon name={icons.flask_conical}/>
    :other => <Icon name={icons.flag}/>
  }
}

view TitledChart(drawn: List<Series>, hint: Str) {
  <h3>
    for series in drawn {
      <span class="figure" data-series={series.name}>
        "{words.series_name(series)} "
        if @read_out is some(slot) { <b>"{series.value(slot.entry.wafer)} nm"</b> }
      </span>
    }
    <small class="wide-only">{hint}</small>
  </h3>
  <Chart timeline={@timeline} drawn={drawn} highlighted={spotlight.finding?.warning}/>
}

view Legend() {
  live learners = Set.of(@timeline.bands.filter_map(band => band.provisional_from)).keys()

  <ul class="legend">
    <li class="limit">{translate("Fixed limits")}</li>
    <li class="settled">{translate("Settled period they came from")}</li>
    <li class="outlier">{translate("Outlier")}</li>
    <li class="pattern">{translate("Part of a run, climb or fall")}</li>
    for index in @learners {
      <li class="provisional">{say(:provisional_limits(words.baseline_name(index)))}</li>
    }
    if not @learners.is_empty() {
      <li class="provisional-dot">{translate("Provisional warning")}</li>
    }
  </ul>
}
