// Compares a log with a plain list of all that happened, in order, while wafers and maintenance are
// entered late and baselines are split and taken back.
import json
import ./findings { findings_of }
import ./logbook { Logbook, Refusal }
import ./review { review }
import ./samples { day, settled_wafers, wafer_of }
import ./timeline { Frame, Timeline }
import ./transfer { from_backup, from_storage, to_backup }
import ./wafer { Wafer }

type Kind = wafer | routine | start

// `id` is a wafer's number, or the id of maintenance.
data Event { day: Int, kind: Kind, id: Int }

// `learned` has each accepted baseline's wafers, by the id of its start. The first's is 0.
data Model { events: List<Event> = [], learned: Map<Int, List<Int>> = Map() }

// The place just before that day's `nth` event of this kind, or else at the day's end.
fn Model.place(self, date: Int, kind: Kind, nth: Int) -> Int {
  var found = List<Int>()
  for i, event in @events {
    if event.day == date and event.kind == kind { found.push(i) }
  }

  found.get(nth) else @events.count(it => it.day <= date)
}

// Work with no wafer between it is at one place. This goes back to where that begins.
fn Model.place_begins(self, date: Int, place: Int) -> Int {
  @events[..place].find_last_where(it => it.day < date or it.kind == :wafer).map(i => i + 1) else 0
}

fn Model.baseline_at(self, place: Int) -> Int { @events[..place].count(it => it.kind == :start) }

fn Model.start_at(self, place: Int) -> Int {
  @events[..place].last_where(it => it.kind == :start)?.id else 0
}

fn Model.refusal(self, date: Int, place: Int) -> Refusal? {
  index = @baseline_at(place)
  if @events[@place_begins(date, place)..place].any(it => it.kind == :start) {
    return :already_starts(index)
  }

  learned = try @learned.get(@start_at(place))
  is_cut = @events[place..].any(it => it.kind == :wafer and learned.has(it.id))
  if is_cut { :cuts_settled_period(index, learned) } else { none }
}

// With so few days, most steps share one. A Pick chooses among whatever is on offer.
type Day = Int where 1 <= it <= 2
type Pick = Int where 0 <= it <= 23

type Step =
  | coat(Day, Pick, is_high: Bool)
  | import_row(Day)
  | settle(Day, Pick)
  | maintain(Day, Pick)
  | start(Day, Pick)
  | take_back(Pick)

type Steps = List<Step> where it.size <= 30

// Returns the wafer's place in the model.
fn coat(edit log: Logbook, edit model: Model, date: Int, pick: Int, wafer: Wafer) -> ignorable Int {
  sides = log.sides_on(day(date))
  expect sides.size == 1 + model.events.count(it => it.day == date and it.kind == :start)

  nth = pick % sides.size
  end = model.place(date, :start, nth)
  place = if nth + 1 == sides.size { end } else { model.place_begins(date, end) }
  id = log.add_entry_on(sides[nth], day(date), wafer)
  model.events.insert(place, Event { day: date, kind: :wafer, id })
  place
}

fn settle(edit log: Logbook, edit model: Model, date: Int, pick: Int) {
  var place = 0
  for wafer in settled_wafers(10) { place = coat(edit log, edit model, date, pick, wafer) }
  if model.learned.has(model.start_at(place)) { return }

  settled = copy log.entries[log.entries.size - 10..]
  log.accept(model.baseline_at(place), settled)
  model.learned[model.start_at(place)] = settled.map(it => it.number)
}

fn maintain(edit log: Logbook, edit model: Model, date: Int, pick: Int, kind: Kind) {
  count = pick % (1 + model.events.count(it => it.day == date and it.kind == :wafer))
  place = model.place(date, :wafer, count)
  expected = if kind == :start { model.refusal(date, place) } else { none }
  mark = log.mark_on(day(date), count)
  log.add_maintenance(mark, :cleaning, starts_baseline: kind == :start) catch refusal {
    expect expected == refusal
    return
  }

  expect expected is none
  model.events.insert(place, Event { day: date, kind, id: log.last_maintenance_id })
}

fn take_back(edit log: Logbook, edit model: Model, pick: Int) {
  all = log.maintenance()
  if all.is_empty() { return }
  done = all[pick % all.size]
  if model.learned.has(done.id) {
    expect log.remove_maintenance(done) fails :baseline_is_needed
  } else {
    log.remove_maintenance(done)
    model.events.retain(it => it.kind == :wafer or it.id != done.id)
  }
}

fn expect_same(log: Logbook, model: Model) {
  periods = review(log)
  timeline = Timeline(periods, log.maintenance(), Frame { start: 0, end: log.entries.size })
  var drawn = timeline.slots().map(slot => (slot.x, true, slot.entry.number))
  for pin in timeline.pins { drawn.append(pin.work.map(done => (pin.x, false, done.id))) }
  drawn.sort_with((a, b) => a.0 < b.0)
  expect drawn.map(it => (it.1, it.2)) == model.events.map(it => (it.kind == :wafer, it.id))

  var baselines: List<(Int, List<Int>)> = [(0, [])]
  for event in model.events {
    if event.kind == :start { baselines.push((event.id, [])) }
    if event.kind == :wafer { baselines[baselines.size - 1].1.push(event.id) }
  }

  expect periods.map(it => (it.baseline.cause?.id else 0, it.entries.map(entry => entry.number)))
    == baselines
  expect periods.map(it => it.baseline.standard?.learned_from)
    == baselines.map(it => model.learned.get(it.0).map(numbers => copy numbers))

  charted = baselines.flat_map(it => it.1)
  ends = findings_of(periods).map(it => charted.find(it.last().number) else -1)
  expect ends == ends.sorted().reversed()
}

fn play(steps: [Step]) {
  var log = Logbook(), model = Model {}
  for step in steps {
    match step {
      :coat(date, pick, is_high) =>
        coat(edit log, edit model, date, pick, wafer_of(if is_high { 110 } else { 90 }))
      :import_row(date) => {
        id = log.add_entry(day(date), wafer_of(100))
        place = model.events.count(it => it.day <= date)
        model.events.insert(place, Event { day: date, kind: :wafer, id })
      }
      :settle(date, pick) => settle(edit log, edit model, date, pick)
      :maintain(date, pick) => maintain(edit log, edit model, date, pick, :routine)
      :start(date, pick) => maintain(edit log, edit model, date, pick, :start)
      :take_back(pick) => take_back(edit log, edit model, pick)
    }

    expect_same(log, model)
  }

  expect log.find_altered_limits() is none
  expect from_backup(to_backup(log)) == log and from_storage(json.encode(log)) == log
}

test "wafers and work stay where they were put, and limits stay with their wafers" (steps: Steps) {
  play(steps)
}

test "there's always room for a cleaning before a late wafer, and for a wafer before that" {
  var steps = List<Step>()
  for _ in 0..20 {
    steps.extend([:start(1, 0), :coat(1, 0, true), :coat(1, 1, false)])
  }

  for _ in 0..20 {
    steps.extend([:take_back(3), :start(1, 5), :coat(1, 2, true)])
  }

  play(steps)
}
