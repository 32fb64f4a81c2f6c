import messages
import random
import ./rules/patterns { Pattern }
import ./rules/samples { daily, domed, june_log }
import ./rules/standard { Standard, Warning }
import ./rules/wafer { Measure, Wafer }

with Intl = messages.English {}

fn what_moved_in(measure: Measure, pattern: Pattern, wafers: [Wafer], standard: Standard) -> Text {
  what_moved(Movement.behind(Warning { measure, pattern, entries: daily(wafers) }, standard))
}

// The June log's spread has a standard deviation of 0.09 nm. So two standard errors are 0.19 nm for
// one wafer, 0.09 nm for eight, and 0.25 nm from the first of a climb or a fall to its last.
test "just a warning on the spread names a change of shape, from two standard errors either way" {
  (pattern, count, noise) = each(
    (Pattern.above_limit, 1, 19),
    (Pattern.below_limit, 1, 19),
    (Pattern.run_above, 8, 9),
    (Pattern.run_below, 8, 9),
    (Pattern.climb, 6, 25),
    (Pattern.fall, 6, 25),
  )
  (film, alone) = each(
    (0, "Neither the center nor the edge as a whole clearly moved."),
    (9, "Both the center and the edge got thicker."),
    (-9, "Both the center and the edge got thinner."),
  )
  standard = june_log().baselines[0].standard else panic("it's accepted")
  for hundredths in -40..=40 {
    shape = Nm.units(hundredths)
    var wafers = List.filled(count, domed(102.05 + Nm(film), 101 + Nm(film) + shape))
    if pattern is :climb | :fall { wafers[0] = domed(102.05, 101) }

    way = if hundredths < 0 { "thinner" } else { "thicker" }
    against = "Against the center, the edge got {shape.abs()} nm {way}."
    expected = if hundredths.abs() <= noise {
      Text(alone)
    } else if film == 0 {
      against
    } else {
      "{alone} {against}"
    }

    expect what_moved_in(:spread, pattern, wafers, standard) == expected
    expect what_moved_in(:average, pattern, wafers, standard) == alone
  }
}

// The whole film varies by 2 nm from day to day, and each reading by a further 0.1 nm.
fn coat(count: Size, edge: F64, edit rng: random.Rng) -> List<Wafer> {
  List.filled_by(count, _ => {
    film = 2.0 * rng.normal()
    readings =
      [101.0, edge, edge, edge, edge].map(it => (it + film + 0.1 * rng.normal()).to_fixed(2))
    Wafer.read(readings) else panic("they're all near 100")
  })
}

test "on simulated machines with much daily scatter, a thin edge is named, and seldom a sound one" {
  learned = each(10, 20)
  (pattern, judged) =
    each((Pattern.above_limit, 1), (Pattern.above_limit, 8), (Pattern.run_above, 8))
  var rng = random.new(1), found = 0, blamed = 0
  for _ in 0..500 {
    standard = Standard.trial(daily(coat(learned, 100.0, edit rng)))
    thin = what_moved_in(:spread, pattern, coat(judged, 99.4, edit rng), standard)
    sound = what_moved_in(:spread, pattern, coat(judged, 100.0, edit rng), standard)
    if thin.ends_with("nm thinner.") { found += 1 }
    if sound.contains("Against the center") { blamed += 1 }
  }

  expect found >= 475
  expect blamed <= 65
}
