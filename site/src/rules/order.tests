// Compares a log with a plain list of all that happened, in order, while wafers and maintenance are
// entered late, dates are corrected, and baselines are split, taken back, or keep earlier limits.
import json
import ./entry { Work }
import ./findings { findings_of }
import ./logbook { Logbook, Place, Refusal }
import ./recovery { Verdict }
import ./review { Period, review }
import ./samples { day, keep_reference, settled_wafers, wafer_of }
import ./timeline { Frame, Timeline }
import ./transfer { from_backup, from_storage, to_backup }
import ./wafer { Wafer }

type Kind = wafer | routine | start

// `id` is a wafer's number, or the id of maintenance. Work that's logged where there's already some
// joins its `batch`, and no wafer can then come between them. A second start there begins a batch.
data Event { day: Int, kind: Kind, id: Int, batch: Int = 0 }

// `learned` has each accepted baseline's wafers, by the id of its start. The first's is 0.
// For one that kept its limits, `kept` has the start of the one that learned them, and the five.
data Model {
  events: List<Event> = [],
  learned: Map<Int, List<Int>> = Map(),
  kept: Map<Int, (Int, List<Int>)> = Map(),
  recipe_changes: List<Int> = [],
  outliers: List<Int> = [],
  earlier_days: Map<Int, List<Int>> = Map(),
}

// Each baseline's start, and its wafers.
fn Model.baselines(self) -> List<(Int, List<Int>)> {
  var baselines: List<(Int, List<Int>)> = [(0, [])]
  for event in @events {
    if event.kind == :start { baselines.push((event.id, [])) }
    if event.kind == :wafer { baselines[baselines.size - 1].1.push(event.id) }
  }

  baselines
}

// The start of the baseline that learned this one's own limits.
fn Model.learner(self, start: Int) -> Int? {
  if @learned.has(start) { start } else { @kept.get(start)?.0 }
}

// The same for its reference.
fn Model.reference(self, index: Int) -> Int? {
  starts = @baselines().map(it => it.0)
  if @learner(starts[index]) is not none { return none }
  for i in reverse 1..=index {
    if @recipe_changes.has(starts[i]) { return none }
    if @learner(starts[i - 1]) is some(learner) { return learner }
  }

  none
}

fn Model.latest_five(self, index: Int) -> List<Int> {
  wafers = @baselines()[index].1
  wafers[max(0, wafers.size - 5)..]
}

// Apart from the outliers, these steps' wafers are all close to usual.
fn Model.verdict(self, index: Int) -> Verdict? {
  if @reference(index) is none { return none }
  named = @latest_five(index).filter(number => @outliers.has(number))
  if not named.is_empty() { return :warned(named) }
  if @latest_five(index).size < 5 { :too_few } else { :back }
}

// The place just before that day's `nth` event of this kind, or else at the day's end.
fn Model.place(self, date: Int, kind: Kind, nth: Int) -> Int {
  var found = List<Int>()
  for i, event in @events {
    if event.day == date and event.kind == kind { found.push(i) }
  }

  found.get(nth) else @events.count(it => it.day <= date)
}

// Work with no wafer between it is at one place. This goes back to where that begins.
fn Model.place_begins(self, date: Int, place: Int) -> Int {
  @events[..place].find_last_where(it => it.day < date or it.kind == :wafer).map(i => i + 1) else 0
}

// Where a wafer goes on the `nth` side of that day. That's ahead of the work that's with the next
// start, unless it would then be ahead of its own baseline's too.
fn Model.place_on_side(self, date: Int, nth: Int) -> Int {
  end = @place(date, :start, nth)
  if nth == @events.count(it => it.day == date and it.kind == :start) { return end }
  begins = @place_begins(date, end)
  own_start = @events[begins..end].last_where(it => it.kind == :start) else return begins
  (@events.find_last_where(it => it.batch == own_start.batch) else panic("it's there")) + 1
}

fn Model.baseline_at(self, place: Int) -> Int { @events[..place].count(it => it.kind == :start) }

fn Model.start_at(self, place: Int) -> Int {
  @events[..place].last_where(it => it.kind == :start)?.id else 0
}

fn Model.refusal(self, date: Int, place: Int, work: Work) -> Refusal? {
  index = @baseline_at(place)

  // There can be several starts at one place, and then the first that's in the way is named.
  for at in @place_begins(date, place)..place {
    event = @events[at]
    if event.kind == :start and (work != :recipe_change or @recipe_changes.has(event.id)) {
      return :already_starts(@baseline_at(at) + 1)
    }
  }

  if @kept.get(@start_at(place)) is some((_, five))
      and @events[place..].any(it => it.kind == :wafer and five.has(it.id)) {
    return :cuts_off(index, :confirmation(five))
  }

  learned = try @learned.get(@start_at(place))
  is_cut = @events[place..].any(it => it.kind == :wafer and learned.has(it.id))
  if is_cut { :cuts_off(index, :settled_period(learned)) } else { none }
}

// With so few days, most steps share one. A Pick chooses among whatever is on offer.
type Day = Int where 1 <= it <= 2
type Pick = Int where 0 <= it <= 23

type Step =
  | coat(Day, Pick, is_high: Bool)
  | import_row(Day)
  | move(from_latest: Pick, Day, Pick)
  | settle(Day, Pick)
  | maintain(Day, Pick)
  | start(Day, Pick)
  | change_recipe(Day, Pick)
  | keep(Day, Pick)
  | take_back(Pick)

type Steps = List<Step> where it.size <= 30

// Returns the wafer's place in the model.
fn coat(edit log: Logbook, edit model: Model, date: Int, pick: Int, wafer: Wafer) -> ignorable Int {
  sides = log.sides_on(day(date))
  expect sides.size == 1 + model.events.count(it => it.day == date and it.kind == :start)

  nth = pick % sides.size
  place = model.place_on_side(date, nth)
  id = log.add_entry_on(sides[nth], day(date), wafer)
  model.events.insert(place, Event { day: date, kind: :wafer, id })
  place
}

fn move(edit log: Logbook, edit model: Model, from_latest: Int, date: Int, pick: Int) {
  if log.entries.is_empty() { return }
  id = log.entries.size - from_latest % log.entries.size
  from = model.events.find_where(it => it.kind == :wafer and it.id == id) else panic("it's there")
  (was_on, start) = (model.events[from].day, model.start_at(from))
  sides = log.sides_on(day(date))
  nth = pick % sides.size
  place = model.place_on_side(date, nth)

  var expected: Refusal? = none
  if was_on != date and model.start_at(place) != start {
    index = model.baseline_at(from)
    if model.learned.get(start) is some(numbers) and numbers.has(id) {
      expected = :leaves(index, :settled_period(numbers))
    }

    if model.kept.get(start) is some((_, five)) and five.has(id) {
      expected = :leaves(index, :confirmation(five))
    }
  }

  shown = copy log.entries[id - 1]
  log.correct(shown, shown.wafer, "", "", to: Place {
    date: day(date),
    side: sides[nth],
  }) catch refusal {
    expect expected == refusal
    return
  }

  expect expected is none
  if was_on == date { return }
  model.events.insert(place, Event { day: date, kind: :wafer, id })
  model.events.remove(if place <= from { from + 1 } else { from })
  model.earlier_days.get_or_insert(id, []).push(was_on)
}

fn settle(edit log: Logbook, edit model: Model, date: Int, pick: Int) {
  var place = 0
  for wafer in settled_wafers(10) { place = coat(edit log, edit model, date, pick, wafer) }
  if model.learner(model.start_at(place)) is not none { return }

  settled = copy log.entries[log.entries.size - 10..]
  log.accept(model.baseline_at(place), settled)
  model.learned[model.start_at(place)] = settled.map(it => it.number)
}

// Coats five usual wafers, and then tries to keep their baseline's reference.
fn keep(edit log: Logbook, edit model: Model, date: Int, pick: Int) {
  var place = 0
  for _ in 0..5 {
    place = coat(edit log, edit model, date, pick, wafer_of(100))
  }

  index = model.baseline_at(place)
  learner = model.reference(index) else return
  if model.verdict(index) == :back {
    keep_reference(edit log, index)
    model.kept[model.start_at(place)] = (learner, model.latest_five(index))
  } else {
    expect keep_reference(edit log, index) fails :missing
  }
}

fn maintain(
  edit log: Logbook,
  edit model: Model,
  date: Int,
  pick: Int,
  kind: Kind,
  work: Work = :cleaning,
) {
  count = pick % (1 + model.events.count(it => it.day == date and it.kind == :wafer))
  place = model.place(date, :wafer, count)
  expected = if kind == :start { model.refusal(date, place, work) } else { none }
  mark = log.mark_on(day(date), count)
  foretold = log.reference_after(work, mark)
  log.add_maintenance(mark, work, starts_baseline: kind == :start) catch refusal {
    expect expected == refusal
    return
  }

  expect expected is none
  id = log.last_maintenance_id
  already_there = copy model.events[model.place_begins(date, place)..place]
  is_second_start = kind == :start and already_there.any(it => it.kind == :start)
  batch = if is_second_start { id } else { already_there.last()?.batch else id }
  model.events.insert(place, Event { day: date, kind, id, batch })
  if kind == :start {
    expect log.reference(model.baseline_at(place) + 1) == foretold
  }

  if work == :recipe_change { model.recipe_changes.push(log.last_maintenance_id) }
}

fn take_back(edit log: Logbook, edit model: Model, pick: Int) {
  all = log.maintenance()
  if all.is_empty() { return }
  done = all[pick % all.size]
  if model.learner(done.id) is not none {
    expect log.remove_maintenance(done) fails :baseline_is_needed
  } else {
    log.remove_maintenance(done)
    model.events.retain(it => it.kind == :wafer or it.id != done.id)
  }
}

fn expect_same(log: Logbook, model: Model) {
  periods = review(log)
  timeline = Timeline(periods, log.maintenance(), Frame { start: 0, end: log.entries.size })
  var drawn = timeline.slots().map(slot => (slot.x, true, slot.entry.number))
  for pin in timeline.pins { drawn.append(pin.work.map(done => (pin.x, false, done.id))) }
  drawn.sort_with((a, b) => a.0 < b.0)
  expect drawn.map(it => (it.1, it.2)) == model.events.map(it => (it.kind == :wafer, it.id))

  expect log.maintenance().map(done => done.mark.date)
    == model.events.filter(it => it.kind != :wafer).map(it => day(it.day))
  for event in model.events.filter(it => it.kind == :wafer) {
    expect log.entries[event.id - 1].dates()
      == ((model.earlier_days.get(event.id) else []) + [event.day]).map(day)
  }

  baselines = model.baselines()
  expect periods.map(it => (it.baseline.cause?.id else 0, it.entries.map(entry => entry.number)))
    == baselines
  expect periods.map(it => it.baseline.standard?.learned_from)
    == baselines.map(it => model.learned.get(try model.learner(it.0)).map(numbers => copy numbers))
  for period in periods { expect_same_watch(period, log, model) }

  charted = baselines.flat_map(it => it.1)
  ends = findings_of(periods).map(it => charted.find(it.last().number) else -1)
  expect ends == ends.sorted().reversed()
}

fn expect_same_watch(period: Period, log: Logbook, model: Model) {
  (start, wafers) = model.baselines()[period.index]
  expect period.baseline.confirmed_by == model.kept.get(start).map(it => copy it.1)
  expect period.reference.map(it => log.baselines[it.learned_by].cause?.id else 0)
    == model.reference(period.index)
  expect period.recovery()?.verdict == model.verdict(period.index)

  learner = model.learner(start) else model.reference(period.index)
  expect period.standard()
    == log.baselines.first_where(it => learner == (it.cause?.id else 0))?.standard
  flagged = period.warnings.filter(it => it.pattern.is_outlier()).flat_map(it => it.numbers())
  expect flagged.sorted()
    == wafers.filter(number => learner is not none and model.outliers.has(number)).sorted()
}

fn play(steps: [Step]) {
  var log = Logbook(), model = Model {}
  for step in steps {
    match step {
      :coat(date, pick, is_high) => {
        coat(edit log, edit model, date, pick, wafer_of(if is_high { 110 } else { 90 }))
        model.outliers.push(log.entries.size)
      }
      :import_row(date) => {
        id = log.add_entry(day(date), wafer_of(100))
        place = model.events.count(it => it.day <= date)
        model.events.insert(place, Event { day: date, kind: :wafer, id })
      }
      :move(from_latest, date, pick) => move(edit log, edit model, from_latest, date, pick)
      :settle(date, pick) => settle(edit log, edit model, date, pick)
      :maintain(date, pick) => maintain(edit log, edit model, date, pick, :routine)
      :start(date, pick) => maintain(edit log, edit model, date, pick, :start)
      :change_recipe(date, pick) =>
        maintain(edit log, edit model, date, pick, :start, work: :recipe_change)
      :keep(date, pick) => keep(edit log, edit model, date, pick)
      :take_back(pick) => take_back(edit log, edit model, pick)
    }

    expect_same(log, model)
  }

  expect log.find_altered_limits() is none
  expect from_backup(to_backup(log)) == log and from_storage(json.encode(log)) == log
}

test "wafers and work stay where they were put, and limits stay with their wafers" (steps: Steps) {
  play(steps)
}

// Few histories would get this far by chance.
test "references and verdicts follow whatever happens around a baseline that kept its limits" (
  steps: Steps,
) {
  var all: List<Step> = [:settle(1, 0), :start(1, 10), :coat(1, 1, false), :keep(1, 1)]
  all.extend(steps)
  play(all)
}

test "there's always room for a cleaning before a late wafer, and for a wafer before that" {
  var steps = List<Step>()
  for _ in 0..20 {
    steps.extend([:start(1, 0), :coat(1, 0, true), :coat(1, 1, false)])
  }

  for _ in 0..20 {
    steps.extend([:take_back(3), :start(1, 5), :coat(1, 2, true)])
  }

  play(steps)
}

// A move only matters to the work around it if the day is crowded.
test "work that a moved wafer came between is then at one place, and keeps its order" (
  steps: Steps,
) {
  var all = List<Step>()
  for count in 0..4 {
    all.extend([
      if count % 2 == 0 { :maintain(1, count) } else { :start(1, count) },
      :import_row(1),
    ])
  }

  for from_latest in 1..4 { all.push(:move(from_latest, 2, 0)) }
  all.extend(steps)
  play(all)
}

// The two starts are before a wafer that was typed in late, before another, or at the day's end.
test "a recipe change follows other work's start, whatever then happens around the two" (
  steps: Steps,
) {
  var all: List<Step> = [:start(1, 0), :coat(1, 0, true), :import_row(1), :take_back(0)]
  place = each(0, 1, 2)
  all.extend([:start(1, place), :maintain(1, place), :change_recipe(1, place), :coat(1, 1, false)])
  all.extend(steps)
  play(all)
}

test "there's always room for a recipe change after a start, and for a wafer between them" {
  var steps: List<Step> = [:start(1, 0)]
  for _ in 0..10 {
    steps.extend([:change_recipe(1, 0), :coat(1, 1, true), :take_back(1)])
  }

  for count in 1..=10 {
    steps.extend([:start(1, count), :change_recipe(1, count), :maintain(1, count)])
  }

  for side in reverse 0..22 { steps.push(:coat(1, side, false)) }
  play(steps)
}
