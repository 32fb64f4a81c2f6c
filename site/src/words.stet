// The names that several views give to the log's things, in the reader's language.
import locale
import messages { translate }
import time { Date }
import ./calendar
import ./rules/entry { Entry, Maintenance, Work }
import ./rules/findings { Badge }
import ./rules/limits { Limits }
import ./rules/patterns { Pattern }
import ./rules/plot { Series }
import ./rules/standard { Warning }
import ./rules/wafer { Measure, Spot }

table Say                     | text: Literal? {
  baseline(number: Int)       | `Baseline {number}`
  provisional(baseline: Text) | `Provisional, against {baseline}`
}

Say is translated

pub fn baseline_name(index: Int) -> Text { say(:baseline(index + 1)) }

// The year is left out of a recent date, where it's obvious.
pub fn day(date: Date) -> Text {
  is_recent = time.days_between(date, calendar.today).abs() < 300
  locale.date(date, if is_recent { :month_and_day } else { :medium })
}

pub fn days(first: Date, last: Date) -> Text {
  if first == last { day(first) } else { "{day(first)} – {day(last)}" }
}

pub fn entry_name(entry: Entry) -> Text { "#{entry.number} · {day(entry.date)}" }

pub fn range(limits: Limits) -> Text { "{limits.shown_lower()} – {limits.upper()} nm" }

pub fn series_name(series: Series) -> Text {
  match series {
    :average => translate("Average")
    :spread => translate("Spread")
    :center => translate("Center")
    :edge => translate("Edge")
  }
}

pub fn measure_name(measure: Measure) -> Text {
  match measure {
    :average => translate("Average")
    :spread => translate("Spread")
  }
}

pub fn warning_name(warning: Warning) -> Text { flag_name(warning.measure, warning.pattern) }

pub fn provisional(learned_by: Size) -> Text { say(:provisional(baseline_name(learned_by))) }

pub fn badge_name(badge: Badge) -> Text {
  name = flag_name(badge.measure, badge.pattern)
  if badge.provisional_from is some(index) { "{name} ({provisional(index)})" } else { name }
}

fn flag_name(measure: Measure, pattern: Pattern) -> Text {
  "{measure_name(measure)}: {pattern_name(pattern)}"
}

fn pattern_name(pattern: Pattern) -> Text {
  match pattern {
    :above_limit => translate("High outlier")
    :below_limit => translate("Low outlier")
    :run_above => translate("Long run above")
    :run_below => translate("Long run below")
    :climb => translate("Steady climb")
    :fall => translate("Steady fall")
  }
}

pub fn spot_name(spot: Spot) -> Text {
  match spot {
    :center => translate("Center")
    :top => translate("Top")
    :right => translate("Right")
    :bottom => translate("Bottom")
    :left => translate("Left")
  }
}

pub fn work_name(work: Work) -> Text {
  match work {
    :cleaning => translate("Cleaning")
    :part_change => translate("Part change")
    :recipe_change => translate("Recipe change")
    :other => translate("Other work")
  }
}

pub fn maintenance_name(done: Maintenance) -> Text {
  "{work_name(done.work)}, {day(done.mark.date)}"
}
