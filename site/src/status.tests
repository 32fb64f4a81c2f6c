import test_tabs { css }
import ./helpers { log_wafer, open_with }
import ./rules/logbook { Logbook }
import ./rules/samples { accepted_log, add_daily, settled_wafers }

with test_tabs

test "an empty log says how to begin" {
  expect open_with(Logbook()).is_visible("Begin with this morning's test wafer")
}

test "limits are offered from the tenth wafer that counts" {
  var log = Logbook()
  add_daily(edit log, settled_wafers(10))
  log.set_struck(3, "Dropped")
  tab = open_with(log)
  expect tab.has_text(css(".banner p"), "It has 9 wafers.") and tab.count(css(".filled")) == 9
  expect tab.is_visible("No wafer yet today") and not tab.is_visible("Set limits")

  log_wafer(tab, "100 101 100 99 100")
  expect tab.is_visible("Set limits") and not tab.is_visible("No wafer yet today")
}

test "the banner follows the latest wafer, while the list keeps the earlier warning" {
  tab = open_with(accepted_log())
  log_wafer(tab, "104 105 104 103 104")
  expect tab.texts(css(".banner h2")) == ["A warning on the latest wafer (#11 · Mar 1)"]
  expect tab.is_visible("Average: High outlier. Both the center and the edge got thicker.")

  log_wafer(tab, "100 101 100 99 100")
  expect tab.texts(css(".banner h2")) == ["Only ordinary scatter"]
  expect tab.count(css(".finding")) == 1
}
