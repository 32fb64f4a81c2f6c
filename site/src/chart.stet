// One chart. It's drawn in percentages, so it fits any width without stretching its text.
import locale
import ./rules/plot { Level, Scale, Series }
import ./rules/standard { Warning }
import ./rules/timeline { Band, Timeline }
import ./words

pub view Chart(timeline: Timeline, drawn: List<Series>, highlighted: Warning? = none) {
  live scale = Scale.fitting(timeline, drawn)

  <svg class="chart" role="img" aria-label={drawn.map(words.series_name).join(", ")}>
    for band in timeline.bands { <Backdrop band={band} highlighted={highlighted}/> }
    for tick in @scale.ticks() {
      y = @scale.y(tick)
      <line class="grid" x1="0" x2="100%" y1="{y}%" y2="{y}%"/>
      <text class="tick" x="-8" y="{y}%">"{F64(tick)}"</text>
    }
    for series in drawn {
      <g class="series" data-series={series.name}>
        for band in timeline.bands {
          <g class.provisional={band.provisional_from is not none}>
            <Rails
              band={band}
              series={series}
              scale={@scale}
              is_labeled={band.index == timeline.bands.last()?.index}
            />
            <Trace band={band} series={series} scale={@scale} highlighted={highlighted}/>
          </g>
        }
      </g>
    }
  </svg>
}

// Shades the wafers that the limits were learned from, and those of the highlighted warning.
view Backdrop(band: Band, highlighted: Warning?) {
  for slot in band.slots key slot.entry.number {
    half = band.slots[0].x - band.left
    number = slot.entry.number
    is_highlighted = highlighted is some(warning) and warning.names(number)
    if is_highlighted or (band.standard is some(standard) and standard.learned_from.has(number)) {
      <rect
        class={if is_highlighted { "highlight" } else { "settled" }}
        x="{slot.x - half}%"
        width="{2.0 * half}%"
        height="100%"
      />
    }
  }
}

view Rails(band: Band, series: Series, scale: Scale, is_labeled: Bool) {
  for rail in series.rails(band.standard) {
    y = scale.y(rail.value)
    <line class="rail {rail.level.name}" x1="{band.left}%" x2="{band.right}%" y1="{y}%" y2="{y}%"/>
    if is_labeled and rail.level != :middle {
      <text class="limit {rail.level.name}" x="100%" dx="6" y="{y}%">"{rail.value}"</text>
    }
  }
}

// No line joins one baseline's points to the next one's.
view Trace(band: Band, series: Series, scale: Scale, highlighted: Warning?) {
  live heights = band.slots.map(slot => scale.y(series.value(slot.entry.wafer)))

  for i in 1..band.slots.size {
    <line
      class="join"
      x1="{band.slots[i - 1].x}%"
      y1="{@heights[i - 1]}%"
      x2="{band.slots[i].x}%"
      y2="{@heights[i]}%"
    />
  }
  for i, slot in band.slots key slot.entry.number {
    number = slot.entry.number
    if highlighted is some(warning)
        and warning.measure == series.measure
        and warning.names(number) {
      <circle class="halo" data-entry={number} cx="{slot.x}%" cy="{@heights[i]}%" r="7.5"/>
    }
    <circle
      class="dot {series.flag(band, number).name}"
      data-entry={number}
      cx="{slot.x}%"
      cy="{@heights[i]}%"
      r="3"
    />
  }
}

pub view DateAxis(timeline: Timeline) {
  <div class="dates" aria-hidden="true">
    for slot in timeline.dated_slots() key slot.entry.number {
      <span style.left="{slot.x}%">{locale.date(slot.entry.date, :month_and_day)}</span>
    }
  </div>
}
