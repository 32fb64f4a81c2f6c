// Today's date in the lab, and which dates can be entered.
import locale
import messages { translate }
import time { Date }
import ./rules/entry { earliest_date }

pub var today = local_today()

pub fn check_the_date() { @today = local_today() }

// A lab's computer may keep the page open for weeks.
task follow_the_date {
  loop {
    await sleep(30s)
    check_the_date()
  }
}

fn local_today() -> Date { locale.local_date(Clock.now()) else time.date(Clock.now()) }

pub fn problem_with_date(date: Date?) -> Text? {
  entered = date else return translate("Enter the date.")
  if entered < earliest_date { return translate("That date is before 2000.") }
  if entered > @today { translate("That date is in the future.") } else { none }
}
