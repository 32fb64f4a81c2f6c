// Generated histories of a log, for what the proofs leave out: backups, the list's keys and order,
// and the timeline.
import json
import ./entry { Mark }
import ./findings { findings_of }
import ./logbook { Logbook }
import ./review { review }
import ./samples { day, march_log, settled_wafers, wafer_of }
import ./standard { suggest_settled }
import ./timeline { Frame, Timeline }
import ./transfer { from_backup, from_storage, to_backup }
import ./wafer { Nm }

// With so few days, wafers and maintenance often share one, and are often logged out of order.
type Day = Int where 8 <= it <= 14
type Average = Int where 96 <= it <= 104
type Count = Int where 1 <= it <= 9

type Step =
  | coat(Day, Average, Count)
  | settle(Day)
  | correct(u8, Average)
  | strike(u8, Bool)
  | maintain(Day, u8, Bool)
  | take_back(Count)

type Steps = List<Step> where it.size <= 16

fn take_step(edit log: Logbook, step: Step) {
  size = log.entries.size
  match step {
    :coat(date, average, count) => for _ in 0..count {
      log.add_entry(day(date), wafer_of(Nm(average)))
    }
    :settle(date) => {
      for wafer in settled_wafers(10) { log.add_entry(day(date), wafer) }
      log.add_maintenance(
        Mark { date: day(date), after_serial: size },
        :other,
        starts_baseline: true,
      )
      index = log.baselines.find_where(it => it.cause?.id == log.last_maintenance_id) else return
      entries = log.entries_of(index)
      if suggest_settled(entries) is some((start, end)) { log.accept(index, entries[start..end]) }
    }
    :correct(which, average) =>
      log.correct(copy log.entries[Int(which) % size], wafer_of(Nm(average)), "김민지", `"again"`)
    :strike(which, is_struck) =>
      log.set_struck(Int(which) % size + 1, if is_struck { "" } else { none })
    :maintain(date, after, starts) => {
      mark = Mark { date: day(date), after_serial: Int(after) % (size + 1) }
      log.add_maintenance(mark, :cleaning, starts_baseline: starts)
    }
    :take_back(id) =>
      log.remove_maintenance(log.maintenance().first_where(done => done.id == id) else return)
  }
}

fn log_after(steps: [Step]) -> Logbook {
  var log = march_log()

  // It's proved which steps are refused.
  for step in steps {
    take_step(edit log, step) catch _ { continue }
  }

  log
}

test "any log comes back whole from its backup, and from the browser" (steps: Steps) {
  log = log_after(steps)
  expect from_backup(to_backup(log)) == log
  expect from_storage(json.encode(log)) == log
}

test "limits that the page accepted are never taken for altered ones" (steps: Steps) {
  expect log_after(steps).find_altered_limits() is none
}

test "warnings are listed newest first, and each opens by an id of its own" (steps: Steps) {
  findings = findings_of(review(log_after(steps)))
  expect Set.of(findings.map(it => it.id)).size == findings.size

  ends = findings.map(it => (it.last().date, it.last().number))
  expect ends == ends.sorted().reversed()
}

test "each wafer is drawn once, and on its own side of every cleaning" (steps: Steps) {
  log = log_after(steps)
  counted = log.entries.filter(it => it.struck_because is none).sorted_by(it => it.date)
  timeline = Timeline(review(log), log.maintenance(), Frame { start: 0, end: counted.size })
  expect timeline.slots().map(slot => slot.entry) == counted
  expect timeline.pins.flat_map(pin => pin.work) == log.maintenance()

  for pin in timeline.pins {
    for done in pin.work {
      expect timeline.slots().all(slot => {
        came_after = (slot.entry.date, slot.entry.number) > (done.mark.date, done.mark.after_serial)
        (slot.x > pin.x) == came_after
      })
    }
  }

  for band in timeline.bands {
    baseline = log.baselines[band.index]
    reference = log.reference(band.index)
    expect band.standard == (baseline.standard else reference?.standard)
    expect band.provisional_from == reference?.learned_by
    expect band.slots.all(slot => band.left < slot.x < band.right)
    if baseline.cause is some(cause) {
      expect timeline.pins.first_where(pin => pin.work.has(cause))?.x == band.left
    }
  }
}
