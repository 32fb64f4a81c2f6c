// How the machine is doing, and the next thing to do.
import icons { Icon }
import messages { translate }
import ./calendar
import ./dialogs
import ./keep_form { KeepButton }
import ./lab
import ./movement_view { what_moved }
import ./recovery_words
import ./rules/findings { Finding }
import ./rules/logbook { Reference }
import ./rules/outlook { outlook_of }
import ./rules/recovery { Recovery }
import ./rules/review { Period }
import ./rules/standard { best_to_learn, fewest_to_learn }
import ./words

table Say                                     | text: Literal? {
  future_baseline(work: Text)                 | `A baseline starts in the future ({work})`
  future_wafer(entry: Text)                   | `A wafer is dated in the future ({entry})`
  learning(baseline: Text)                    | `{baseline} has no limits yet, so nothing is being flagged`
  progress(count: Int, least: Int, best: Int) | `It has {count, plural, one {# wafer} other {# wafers}}. Limits can be learned from {least}, and {best} are better.`
  steady(entry: Text)                         | `The latest wafer ({entry}) is inside the limits, and isn''t part of a pattern.`
  warned(count: Int, entry: Text)             | `{count, plural, one {A warning} other {# warnings}} on the latest wafer ({entry})`
  all_struck_out(baseline: Text)              | `Every wafer of {baseline} is struck out`
}

Say is translated

type Tone = neutral | good | bad

live period = lab.periods[lab.periods.size - 1]
live outlook = outlook_of(@period, lab.findings, calendar.today)

pub view Status() {
  if lab.log.entries.is_empty() {
    <Banner
      tone={:neutral}
      icon={icons.sunrise}
      title={translate("Begin with this morning's test wafer")}
      detail={translate(
        "Enter its thickness at five spots. After ten wafers, the page can learn what's usual."
      )}
    />
  } else {
    match @outlook {
      :future_baseline(cause) => <Banner
        tone={:bad}
        icon={icons.calendar_x}
        title={say(:future_baseline(words.maintenance_name(cause)))}
        detail={translate("Check this computer's date. If it's right, remove that maintenance.")}
      />
      :future_wafer(entry) => <Banner
        tone={:bad}
        icon={icons.calendar_x}
        title={say(:future_wafer(words.entry_name(entry)))}
        detail={translate("Check this computer's date. If it's right, correct that wafer's date.")}
      />
      :learning => <Banner
        tone={:neutral}
        icon={icons.hourglass}
        title={say(:learning(words.baseline_name(@period.index)))}
        detail={progress(@period)}
      >
        <Learning period={@period}/>
      </Banner>
      :recovering(reference, current) => if @period.recovery() is some(recovery) {
        <Recovering recovery={recovery} reference={reference} current={current}/>
      }
      :warned(finding, count) => <Banner
        tone={:bad}
        icon={icons.triangle_alert}
        title={say(:warned(count, words.entry_name(finding.last())))}
        detail={describe(finding)}
      />
      :ordinary_scatter(latest) => <Banner
        tone={:good}
        icon={icons.check}
        title={translate("Only ordinary scatter")}
        detail={say(:steady(words.entry_name(latest)))}
      />
      :all_struck_out => <Banner
        tone={:neutral}
        icon={icons.strikethrough}
        title={say(:all_struck_out(words.baseline_name(@period.index)))}
        detail={translate(
          "Its limits still apply. To learn new ones, log maintenance that starts a new baseline."
        )}
      />
    }
  }
}

fn describe(finding: Finding) -> Text {
  "{words.badge_name(finding.badge())}. {what_moved(finding.movement())}"
}

fn on_latest_wafer(current: [Finding]) -> List<Text> {
  newest = current.first() else return []
  ["{say(:warned(current.size, words.entry_name(newest.last())))}. {describe(newest)}"]
}

fn progress(period: Period) -> Text {
  say(:progress(period.entries.size, fewest_to_learn, best_to_learn))
}

view Recovering(recovery: Recovery, reference: Reference, current: List<Finding>) {
  (tone, icon) = match recovery.verdict {
    :warned(_) | :far_off(_) => (Tone.bad, icons.triangle_alert)
    :too_few | :in_doubt(_) => (Tone.neutral, icons.hourglass)
    :back => (Tone.good, icons.check)
  }

  <Banner
    tone={tone}
    icon={icon}
    title="{words.baseline_name(@period.index)}: {recovery_words.name(recovery.verdict)}"
    lead={[recovery_words.explain(recovery, reference)] + on_latest_wafer(current)}
    detail={progress(@period)}
  >
    <Learning period={@period}/>
    <KeepButton period={@period} recovery={recovery}/>
  </Banner>
}

view Learning(period: Period) {
  live count = period.entries.size

  <span class="tally" aria-hidden="true">
    for i in 0..best_to_learn { <span class.filled={i < @count}></span> }
  </span>
  if @count >= fewest_to_learn {
    <button on.click={dialogs.open(:accept(period.baseline.cause))}>
      <Icon name={icons.lock}/>{translate("Set limits")}
    </button>
  }
}

// The lines of `lead` come between the title and the detail.
view Banner(
  tone: Tone,
  icon: icons.Drawing,
  title: Str,
  detail: Str,
  lead: List<Text> = [],
  children: view(),
) {
  <section class="banner {tone.name}">
    <span class="lamp"><Icon name={icon}/></span>
    <div role="status">
      <h2>{title}</h2>
      for i, line in lead key i { <div class="lead">{line}</div> }
      <p class.muted={not lead.is_empty()}>{detail}</p>
    </div>
    children()
    if not lab.charted.any(entry => entry.date == calendar.today) {
      <span class="status warning">{translate("No wafer yet today")}</span>
    }
  </section>
}
