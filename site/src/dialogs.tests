import clock { FakeClock }
import test_tabs { BrowserTab, css, wait }
import ./helpers { log_wafer, open_with }
import ./rules/samples { accepted_log }

// It's ten seconds before the end of March 1, 2027.
with Clock = FakeClock { ms: 1_803_945_590_000 }, test_tabs

// A page test can't put the computer to sleep. Waking leaves the page in just this state, in which
// the day has changed and no timer has run since.
fn open_as_the_day_changes() -> BrowserTab {
  tab = open_with(accepted_log())
  wait(15s)
  tab
}

test "a wafer that's logged as the computer wakes gets the new day's date" {
  tab = open_as_the_day_changes()
  log_wafer(tab, "100 101 100 99 100")
  expect tab.texts(css(".read-out")) == ["#11 · Mar 2"]
}

test "each dialog that uses the date has the new day's" {
  tab = open_as_the_day_changes()
  opener = each("Log maintenance", "Log a wafer", "More")
  tab.click(opener)
  if opener == "More" {
    tab.click("Backup and spreadsheets")
    tab.click("Download a backup")
    expect tab.downloads()[0].name == "test-wafers-2027-03-02.json"
  } else {
    expect tab.value(css("dialog [type=date]")) == "2027-03-02"
  }
}
