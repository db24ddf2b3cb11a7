import ./units { Degrees, Focus, Rate }
import ./usual { usual_setup }

// The rate in use once this many comparisons have each shown `shown`.
fn in_use(entered: StepsPerDegree, comparisons: Int, shown: Int = 50) -> RateInUse {
  var history = History()
  for index in 0..=comparisons {
    history.add(Focus { position: 2 * index * shown, filter: "R", temperature: Degrees(2 * index) })
  }

  RateInUse(Setup { ..usual_setup, steps_per_degree: entered }, history)
}

test "with no entered rate, the first comparison gives one, even of 0" {
  shown = each(0, 50)
  expect in_use(entered: 0, comparisons: 0) is :unknown
  expect in_use(entered: 0, comparisons: 1, shown)
    == :learned(LearnedRate { steps_per_degree: Rate(shown), comparisons: 1 })
}

test "an entered rate gives way to the third comparison" {
  expect in_use(entered: 80, comparisons: each(0..=2)) == :entered(80)
  expect in_use(entered: 80, comparisons: 3)
    == :learned(LearnedRate { steps_per_degree: 50, comparisons: 3 })
}
