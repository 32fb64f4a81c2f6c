// The log that the page shows, and all that follows from it.
import locale
import time { Date }
import ./rules/example { example_log }
import ./rules/review { review }

pub var log = example_log(local_today())

pub live periods = review(@log)
pub live maintenance = @log.maintenance()

// The entries that are on the charts, oldest first.
pub live charted = @periods.flat_map(period => period.entries)

fn local_today() -> Date { locale.local_date(Clock.now()) else time.date(Clock.now()) }
