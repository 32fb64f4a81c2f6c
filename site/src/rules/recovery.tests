import ./movement { Shift }
import ./samples { daily, domed, june_log, settled_wafers, wafer_h, wafer_m, wafer_t }
import ./wafer { Wafer }

// 101.21 ± 5.37 and 1.05 ± 0.27, from ten wafers.
fn june_limits() -> Standard {
  june_log().baselines[0].standard else panic("they're accepted")
}

fn verdict_on(wafers: [Wafer]) -> Verdict { Recovery.judge(daily(wafers), june_limits()).verdict }

fn five_of(center: Nm, edge: Nm) -> Verdict { verdict_on(List.filled(5, domed(center, edge))) }

test five_of {
  104.01, 102.96 => :back
  104.02, 102.97 => :in_doubt([Offset { measure: :average, amount: 1.97, bound: 1.96 }])
  104.99, 103.94 => :in_doubt([Offset { measure: :average, amount: 2.94, bound: 1.96 }])
  105.00, 103.95 => :far_off([Offset { measure: :average, amount: 2.95, bound: 2.94 }])
  100.09, 99.04  => :back
  100.08, 99.03  => :in_doubt([Offset { measure: :average, amount: -1.97, bound: 1.96 }])
  99.10, 98.05   => :far_off([Offset { measure: :average, amount: -2.95, bound: 2.94 }])
  102.15, 101    => :back
  102.16, 101    => :in_doubt([Offset { measure: :spread, amount: 0.11, bound: 0.10 }])
  101.90, 101    => :in_doubt([Offset { measure: :spread, amount: -0.15, bound: 0.10 }])
  101.89, 101    => :far_off([Offset { measure: :spread, amount: -0.16, bound: 0.15 }])

  // The average is in doubt, but the spread decides.
  104.39, 103.50 => :far_off([Offset { measure: :spread, amount: -0.16, bound: 0.15 }])
}

test "a warning decides from the first wafer, and until it's no longer among the latest five" {
  expect verdict_on([]) == :too_few
  for later in 0..=4 {
    expect verdict_on([wafer_t] + List.filled(later, wafer_m)) == :warned([1])
    expect verdict_on(List.filled(later, wafer_m)) == :too_few
  }

  recovery = Recovery.judge(daily([wafer_t] + List.filled(5, wafer_m)), june_limits())
  expect recovery.verdict == :back and recovery.numbers() == [2, 3, 4, 5, 6]
}

test "a run counts against the latest five, even if it began before them and has ended" {
  expect verdict_on(List.filled(7, wafer_h)) == :back
  expect verdict_on(List.filled(8, wafer_h)) == :warned([4, 5, 6, 7, 8])
  expect verdict_on(List.filled(8, wafer_h) + List.filled(4, wafer_m)) == :warned([8])
  expect verdict_on(List.filled(8, wafer_h) + List.filled(5, wafer_m)) == :back
}

test "it's the mean that's judged, once it's rounded" {
  (near, far) = (domed(104.01, 102.96), domed(104.02, 102.97))
  expect verdict_on([near, far, near, far, near]) == :back
  expect verdict_on([far, near, far, near, far]) is :in_doubt(_)
  expect verdict_on([domed(106.05, 105), domed(98.05, 97)] + List.filled(3, wafer_m)) == :back
}

// k standard errors are k × reach / 3 × √((5 + n) / 5n). This rounds that with no floats.
fn exact_errors(k: Int, reach: Nm, learned: Int) -> Nm {
  (square, divisor) = ((2 * k * reach.units).pow(2) * (5 + learned), 45 * learned)
  twice = (square / divisor).isqrt()
  is_tie = twice % 2 == 1 and twice * twice * divisor == square
  Nm.units(if is_tie and twice % 4 == 1 { twice / 2 } else { (twice + 1) / 2 })
}

// With twenty wafers, three standard errors are half the reach, so every odd one is a tie.
test "standard errors are rounded exactly, and a tie goes to the even digit" {
  learned = each(10..=40)
  var standard = Standard.trial(daily(settled_wafers(learned)))
  for units in 1..=1000 {
    reach = Nm.units(units)
    standard.spread.reach = reach
    expect Tolerance.of_mean(5, :spread, standard) == Tolerance {
      two_errors: exact_errors(2, reach, learned),
      three_errors: exact_errors(3, reach, learned),
    }
  }
}

test "only the spread's verdict compares the edge with the center" {
  recovery = Recovery.judge(daily(List.filled(5, domed(101.89, 101))), june_limits())
  expect recovery.movement(:spread, june_limits()).shape == Shift { amount: 0.16, noise: 0.10 }
  expect recovery.movement(:average, june_limits()).shape is none
}
