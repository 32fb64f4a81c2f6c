// Where things go from left to right on the charts. Each wafer has a slot of the same width, so a
// weekend leaves no gap in a run. Every x is a percentage of the chart's width.
import ./entry { Entry, Maintenance }
import ./review { Period }
import ./standard { Standard, Warning }

// With fewer slots than this, a new log's first points would be spread far apart.
const fewest_slots = 12

pub data Slot { entry: Entry, x: F64 }

// The part of one baseline that's in view. If its limits are provisional, `provisional_from` is the
// baseline that learned them.
pub data Band {
  key index: Size,
  left: F64,
  right: F64,
  slots: List<Slot>,
  standard: Standard?,
  provisional_from: Size?,
  warnings: List<Warning>,
}

// All the maintenance that was done between two wafers.
pub data Pin { key position: Int, x: F64, work: List<Maintenance> }

pub data Timeline { bands: List<Band>, pins: List<Pin>, slot_width: F64 }

// The wafers in view, by their positions among all that are charted.
pub data Frame { start: Int, end: Int }

// The latest `size` of `total` wafers, after going `back` by that many.
pub fn Frame.latest(total: Size, size: Size, back: Int = 0) -> Frame {
  claim 0 <= result.start and result.end <= total and result.end - result.start == min(size, total)

  shown = min(size, total)
  end = total - back.clamp(0, total - shown)
  Frame { start: end - shown, end }
}

pub fn Timeline.new(periods: [Period], maintenance: [Maintenance], frame: Frame) -> Timeline {
  // The spare slot leaves room for a baseline that has no wafers yet.
  slot_width = 100.0 / F64(max(frame.end - frame.start + 1, fewest_slots))
  Timeline {
    bands: bands_of(periods, frame, slot_width),
    pins: pins_of(periods, maintenance, frame, slot_width),
    slot_width,
  }
}

pub fn Timeline.slots(self) -> List<Slot> { @bands.flat_map(band => band.slots) }

// The slots that get a date under them, which are few enough not to collide.
pub fn Timeline.dated_slots(self) -> List<Slot> {
  var dated = List<Slot>()
  for slot in reverse @slots() {
    if dated.all(later => later.x - slot.x > 12.0) { dated.push(slot) }
  }

  dated.reversed()
}

fn bands_of(periods: [Period], frame: Frame, slot_width: F64) -> List<Band> {
  var bands = List<Band>(), end = 0
  for i, period in periods {
    start = end
    end += period.entries.size
    (from, to) = (max(start, frame.start), min(end, frame.end))
    is_open_ended = i + 1 == periods.size and end == frame.end
    if from >= to and not is_open_ended { continue }

    left = F64(from - frame.start) * slot_width
    bands.push(Band {
      index: period.index,
      left,
      right: if is_open_ended { 100.0 } else { F64(to - frame.start) * slot_width },
      slots: List.filled_by(to - from, n => Slot {
        entry: period.entries[from - start + n],
        x: left + (F64(n) + 0.5) * slot_width,
      }),
      standard: period.standard(),
      provisional_from: period.reference?.learned_by,
      warnings: period.warnings,
    })
  }

  bands
}

fn pins_of(
  periods: [Period],
  maintenance: [Maintenance],
  frame: Frame,
  slot_width: F64,
) -> List<Pin> {
  var pins = Map<Int, Pin>()
  for done in maintenance {
    position = periods.sum(period => period.entries.count(entry => not entry.is_after(done.mark)))
    if not (frame.start <= position <= frame.end) { continue }
    x = F64(position - frame.start) * slot_width
    pins.get_or_insert(position, Pin { position, x, work: [] }).work.push(done)
  }

  pins.values()
}
