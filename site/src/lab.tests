import test_tabs { BrowserTab }
import ./helpers { log_wafer, open_with }
import ./rules/samples { add_daily, settled_wafers }

with test_tabs

type Change = wafer | maintenance | limits

fn make(tab: BrowserTab, wanted: Change) {
  match wanted {
    :wafer => log_wafer(tab, "100 101 100 99 100")
    :maintenance => for label in ["Log maintenance", "Save"] { tab.click(label) }
    :limits => for label in ["Set limits", "Accept limits"] { tab.click(label) }
  }
}

test "the browser asks before a reload exactly when some change isn't saved" {
  set_time_limit(120s)
  var settled = Logbook()
  add_daily(edit settled, settled_wafers(10))
  tab = open_with(settled)
  for i, wanted in [Change.limits, :wafer, :maintenance] {
    for is_full in [true, false] {
      tab.set_storage_full(is_full)
      make(tab, wanted)
      tab.reload()
      expect tab.browser_messages().size == i + 1
    }
  }
}
