// What the person is looking at: a stretch of the timeline, and perhaps one warning.
import ./lab
import ./rules/findings { Finding }
import ./rules/timeline { Frame }

pub const frame_sizes = [30, 60, 120]

type Choice = whatever_is_current | nothing | finding(id: Text)

var choice = Choice.whatever_is_current
var back = 0
pub var frame_size = if Window.size().0 < 700 { 30 } else { 60 }

pub live frame = Frame.latest(lab.charted.size, @frame_size, back: @back)

pub live finding = match @choice {
  :whatever_is_current => lab.findings.first_where(it => it.is_current)
  :nothing => none
  :finding(id) => lab.findings.first_where(it => it.id == id)
}

pub fn set_frame_size(size: Int) { @frame_size = size }

pub fn end_frame_at(end: Int) { @back = lab.charted.size - end }

pub fn show(wanted: Finding) {
  @choice = :finding(wanted.id)
  start = lab.charted.find(wanted.first()) else return
  end = start + wanted.warning.entries.size
  if start < @frame.start or end > @frame.end {
    end_frame_at(end + max(0, @frame_size - (end - start)) / 2)
  }
}

pub fn toggle(wanted: Finding) {
  if @finding?.id == wanted.id { @choice = :nothing } else { show(wanted) }
}

// Whoever has just logged a wafer wants to see it.
task return_to_the_latest {
  restart on lab.is_example, lab.log.entries.size

  @choice = :whatever_is_current
  @back = 0
}
