import ./job { greatest_step, highest_rise, least_step, lowest_rise }
import ./samples { house }
import ./variations { Variation }

test "each count gets the best depth that the headroom leaves it" {
  plan = Plan(house)
  expect plan.options.map(stair => (stair.count(), stair.depth / mm, broken_by(stair))) == [
    (13, 220, [:max_height]),
    (14, 244, []),
    // The line has to fall 2270 within 2960, so 180 steps can be no deeper than 234.7.
    (15, 234, []),
    (16, 220, []),
    (17, 220, [:min_height, :headroom]),
  ]
  expect plan.recommended?.count() == 14
}

test "nothing is recommended for a room that's too short" {
  plan = Plan(Job { ..house, room: 2899 * mm })
  expect plan.recommended is none
  expect (plan.nearest().count(), broken_by(plan.nearest())) == (14, [:room])
  expect Plan(Job { ..house, room: 2900 * mm }).recommended?.depth == 220 * mm
}

test "nothing is recommended if no mark lies between the limits on depth" {
  plan = Plan(Job { ..house, min_depth: 230 * mm + 1, max_depth: 231 * mm - 1 })
  expect plan.recommended is none and broken_by(plan.nearest()) == [:max_depth]
}

test "the extreme jobs have options" {
  step = each(least_step, greatest_step)
  job = Job { ..house, rise: each(lowest_rise, highest_rise), min_height: step, max_height: step }
  expect not Plan(job).options.is_empty()
}

test "trying every count and depth finds nothing better" (variation: Variation) {
  job = variation.job()
  var working_counts = Set<Int>(), discomforts = List<Int>()
  for count in 2..=job.rise / job.min_height + 3 {
    var stair = Stair(job, count, mm)
    for marks in job.min_depth / job.tape.mark - 2..=job.max_depth / job.tape.mark + 2 {
      stair.depth = marks * job.tape.mark
      if not broken_by(stair).is_empty() { continue }
      _ = working_counts.add(count)
      discomforts.push(discomfort(stair))
    }
  }

  plan = Plan(job)
  listed =
    plan.options.filter(stair => broken_by(stair).is_empty()).map(stair => Int(stair.count()))
  expect Set.of(listed) == working_counts
  expect plan.recommended.map(discomfort) == discomforts.min()
}
