import ./movement { Movement }
import ./review { review }
import ./samples { day }

test "the example shows a tilted wafer, a thinning edge and then a thickening center" {
  var story = List<Text>()
  for period in review(example_log(day(each(1..=7)))) {
    standard = period.baseline.standard else panic("both baselines are accepted")
    for warning in period.warnings {
      moved = Movement.behind(warning, standard)
      story.push(
        "{warning.entries[0].number}: {warning.measure.name} {warning.pattern.name}, {moved.center.direction().name} center, {moved.edge.direction().name} edge"
      )
    }
  }

  expect story == [
    "32: average below_limit, steady center, thinner edge",
    "26: average run_below, steady center, thinner edge",
    "23: spread above_limit, steady center, steady edge",
    "32: spread above_limit, steady center, thinner edge",
    "59: spread above_limit, thicker center, steady edge",
    "55: spread climb, thicker center, steady edge",
  ]
}
