import ./logbook { Logbook }
import ./review { review }
import ./samples { add_daily, morning_of, settled_wafers }

// Thirty wafers, with a new baseline from the 21st. Nineteen are in view, so a slot is 5% wide.
fn timeline_back(back: Int) -> Timeline {
  var log = Logbook()
  add_daily(edit log, settled_wafers(30))
  log.add_maintenance(morning_of(21), :cleaning, starts_baseline: true)
  log.add_maintenance(morning_of(21), :part_change)
  log.add_maintenance(morning_of(3), :cleaning)
  Timeline(review(log), log.maintenance(), Frame.latest(30, 19, back: back))
}

test "a cleaning is pinned between its two wafers, where the bands meet" {
  timeline = timeline_back(0)
  expect timeline.bands.map(band => (band.index, band.left, band.right))
    == [(0, 0.0, 45.0), (1, 45.0, 100.0)]
  expect timeline.slots()[8..10].map(slot => (slot.entry.number, slot.x))
    == [(20, 42.5), (21, 47.5)]
  expect timeline.pins.map(pin => (pin.x, pin.work.size)) == [(45.0, 2)]
}

test "going back stops at the first wafer, and leaves out what came later" {
  timeline = timeline_back(99)
  expect timeline.bands.map(band => (band.slots[0].entry.number, band.slots.size)) == [(1, 19)]
  expect timeline.pins.map(pin => pin.x) == [10.0]
}
