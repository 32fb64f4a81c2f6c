// The names that several views give to the log's things, in the reader's language.
import locale
import messages { translate }
import time { Date }
import ./rules/entry { Entry, Maintenance, Work }
import ./rules/plot { Series }
import ./rules/wafer { Spot }

table Say               | text: Literal? {
  baseline(number: Int) | `Baseline {number}`
}

Say is translated

pub fn baseline_name(index: Int) -> Text { say(:baseline(index + 1)) }

pub fn day(date: Date) -> Text { locale.date(date, :month_and_day) }

pub fn entry_name(entry: Entry) -> Text { "#{entry.number} · {day(entry.date)}" }

pub fn series_name(series: Series) -> Text {
  match series {
    :average => translate("Average")
    :spread => translate("Spread")
    :center => translate("Center")
    :edge => translate("Edge")
  }
}

pub fn spot_name(spot: Spot) -> Text {
  match spot {
    :center => translate("Center")
    :top => translate("Top")
    :right => translate("Right")
    :bottom => translate("Bottom")
    :left => translate("Left")
  }
}

pub fn work_name(work: Work) -> Text {
  match work {
    :cleaning => translate("Cleaning")
    :part_change => translate("Part change")
    :recipe_change => translate("Recipe change")
    :other => translate("Other work")
  }
}

pub fn maintenance_name(done: Maintenance) -> Text {
  "{work_name(done.work)}, {day(done.mark.date)}"
}
