import random
import ./patterns { Pattern }
import ./samples { daily, settled_wafers, wafer_of }

// The center and the edge are both usually 100, with a standard deviation of 2.66 / 3.
fn movement_of(pattern: Pattern, wafers: [Wafer]) -> Movement {
  standard = Standard.trial(daily(settled_wafers(10)))
  Movement.behind(Warning { measure: :average, pattern, entries: daily(wafers) }, standard)
}

test "a thin edge is told from a thick center, though their spread is the same" {
  thin_edge = movement_of(:above_limit, [Wafer { ..wafer_of(96), center: 100 }])
  expect thin_edge.edge == Shift { amount: -4, noise: 1.86 }
  expect (thin_edge.center.direction(), thin_edge.edge.direction()) == (:steady, :thinner)

  thick_center = movement_of(:above_limit, [Wafer { ..wafer_of(100), center: 104 }])
  expect (thick_center.center.direction(), thick_center.edge.direction()) == (:thicker, :steady)
}

test "a shift that's lost in one wafer's scatter shows over nine" {
  expect movement_of(:above_limit, [wafer_of(101)]).center.direction() == :steady
  expect movement_of(:run_above, List.filled(9, wafer_of(101))).center
    == Shift { amount: 1, noise: 0.81 }
}

// This covers the noise too, which the claim leaves out.
test "outliers in a row are explained just as the last would be by itself" (
  earlier: List<Wafer>,
  last: Wafer,
  measure: Measure,
) {
  standard = Standard.trial(daily(settled_wafers(10)))
  pattern = each(Pattern.above_limit, :below_limit)
  expect Movement.behind(Warning { measure, pattern, entries: daily(earlier + [last]) }, standard)
    == Movement.behind(Warning { measure, pattern, entries: daily([last]) }, standard)
}

test "a climb through the middle line is measured from end to end" {
  wafers = List.filled_by(7, i => wafer_of(Nm(97 + i)))
  expect movement_of(:climb, wafers).edge == Shift { amount: 6, noise: 2.51 }
}

test "a tilt moves neither, but shows at its spots" {
  tilt = movement_of(:above_limit, [Wafer { ..wafer_of(100), left: 103, right: 97 }])
  expect (tilt.center.direction(), tilt.edge.direction()) == (:steady, :steady)
  expect tilt.spots == [0, 0, -3, 0, 3]
}

// Ten wafers give the usual edge only to within 0.56 nm, however many are compared with it.
test "a long run doesn't blame the edge for less than the settled period could be off by" {
  run = movement_of(:run_above, List.filled(40, Wafer { ..wafer_of(100.4), center: 103 }))
  expect (run.center.direction(), run.edge.direction()) == (:thicker, :steady)
}

// Each reading has a standard deviation of 0.5 nm.
fn coat(count: Size, center: F64, edge: F64, edit rng: random.Rng) -> List<Wafer> {
  List.filled_by(count, _ => {
    readings = [center, edge, edge, edge, edge].map(it => (it + 0.5 * rng.normal()).to_fixed(2))
    Wafer.read(readings) else panic("they're all near 100")
  })
}

// Scatter passes two standard errors 5% of the time, or 9% if they come from just ten wafers.
test "on simulated machines, the part that moved is named, and the other seldom is" {
  (learned, judged) = (each(10, 20), each(1, 8, 40))
  has_center_moved = each(true, false)
  (center, edge) = if has_center_moved { (103.0, 100.0) } else { (100.0, 103.0) }
  var rng = random.new(1), found = 0, blamed = 0
  for _ in 0..500 {
    standard = Standard.trial(daily(coat(learned, 100.0, 100.0, edit rng)))
    seen = Movement.from_usual(coat(judged, center, edge, edit rng), standard)
    (moved, held) = if has_center_moved {
      (seen.center, seen.edge)
    } else {
      (seen.edge, seen.center)
    }

    if moved.direction() == :thicker { found += 1 }
    if held.direction() != :steady { blamed += 1 }
  }

  expect found >= 475
  expect blamed <= 65
}
