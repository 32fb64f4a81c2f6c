// The list of warnings, in which one at a time opens to show its evidence.
import icons { Icon }
import messages { translate }
import ./dialogs
import ./lab
import ./movement_view { MovementView }
import ./rules/findings { Finding }
import ./rules/numbering
import ./rules/patterns { Pattern }
import ./spotlight
import ./words

table Say                             | text: Literal? {
  above_limit(count: Int, line: Text) | `{count, plural, one {This wafer is} other {These # wafers are}} above the upper limit of {line} nm.`
  below_limit(count: Int, line: Text) | `{count, plural, one {This wafer is} other {These # wafers are}} below the lower limit of {line} nm.`
  run_above(count: Int, line: Text)   | `These {count} wafers in a row are above the usual {line} nm.`
  run_below(count: Int, line: Text)   | `These {count} wafers in a row are below the usual {line} nm.`
  climb(count: Int)                   | `It rose at every step across these {count} wafers.`
  fall(count: Int)                    | `It fell at every step across these {count} wafers.`
  last_alone(number: Int)             | `Change from the settled period, for the last of these wafers (#{number}) alone.`
}

Say is translated

fn evidence(finding: Finding) -> Text {
  count = finding.warning.entries.size
  limits = finding.standard.limits(finding.warning.measure)
  match finding.warning.pattern {
    :above_limit => say(:above_limit(count, "{limits.upper()}"))
    :below_limit => say(:below_limit(count, "{limits.lower()}"))
    :run_above => say(:run_above(count, "{limits.middle}"))
    :run_below => say(:run_below(count, "{limits.middle}"))
    :climb => say(:climb(count))
    :fall => say(:fall(count))
  }
}

pub view Warnings() {
  <section class="panel warnings" aria-labelledby="warnings-title">
    <header>
      <h2 id="warnings-title">{translate("Warnings")}</h2>
      <span class="badge">"{lab.findings.size}"</span>
    </header>
    if lab.findings.is_empty() {
      <WhatIsWatched/>
    } else {
      <ul class="findings">
        for finding in lab.findings { <FindingCard finding={finding}/> }
      </ul>
    }
  </section>
}

view FindingCard(finding: Finding) {
  live is_open = spotlight.finding?.id == finding.id

  fn toggle() {
    spotlight.toggle(finding)
    await next_draw()
    Window.scroll_into_view("finding-{finding.id}")
  }

  <li id="finding-{finding.id}" class="finding" class.open={@is_open}>
    <button class="plain heading" aria-expanded={@is_open} on.click={await toggle()}>
      <PatternIcon pattern={finding.warning.pattern}/>
      <span>
        <strong>{words.warning_name(finding.warning)}</strong>
        <small>
          "{numbering.shorten(finding.warning.numbers())} · "
          {words.days(finding.first().date, finding.last().date)}
        </small>
        if finding.provisional_from is some(index) {
          <span class="provisional">{words.provisional(index)}</span>
        }
      </span>
      if finding.is_current { <span class="badge danger">{translate("Now")}</span> }
    </button>
    if @is_open { <Evidence finding={finding}/> }
  </li>
}

view Evidence(finding: Finding) {
  live caption = if finding.warning.pattern is :climb | :fall {
    translate("Change from the first of these wafers to the last.")
  } else if finding.warning.pattern.is_outlier() and finding.warning.entries.size > 1 {
    say(:last_alone(finding.last().number))
  } else {
    translate("Change from the settled period.")
  }

  <div class="evidence">
    <p>{evidence(finding)}</p>
    <div class="culprits">
      for entry in finding.warning.entries {
        <button class="plain culprit" on.click={dialogs.open(:entry(entry.number))}>
          "{words.entry_name(entry)} "
          <b>"{entry.wafer.value(finding.warning.measure)}"</b>
        </button>
      }
    </div>
    <MovementView movement={finding.movement()} caption={@caption}/>
  </div>
}

view WhatIsWatched() {
  <p class="muted">
    {translate(
      "There are none. Under accepted or provisional limits, both charts are watched for these patterns."
    )}
  </p>
  <Watched
    pattern={:above_limit}
    name={translate("Outlier")}
    rule={translate("One wafer outside the limits")}
  />
  <Watched
    pattern={:run_above}
    name={translate("Long run")}
    rule={translate("Eight in a row on one side of the middle line")}
  />
  <Watched
    pattern={:climb}
    name={translate("Steady climb or fall")}
    rule={translate("Six in a row that only rise, or only fall")}
  />
}

view Watched(pattern: Pattern, name: Str, rule: Str) {
  <div class="heading">
    <PatternIcon pattern={pattern}/>
    <span><strong>{name}</strong><small>{rule}</small></span>
  </div>
}

view PatternIcon(pattern: Pattern) {
  <span class="glyph" class.outlier={pattern.is_outlier()}>
    match pattern {
      :above_limit | :below_limit => <Icon name={icons.activity}/>
      :run_above => <Icon name={icons.arrow_up_from_line}/>
      :run_below => <Icon name={icons.arrow_down_from_line}/>
      :climb => <Icon name={icons.trending_up}/>
      :fall => <Icon name={icons.trending_down}/>
    }
  </span>
}
