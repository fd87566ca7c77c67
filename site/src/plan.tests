import ./job { greatest_step, highest_total_rise, least_step, lowest_total_rise }
import ./model { Model, all_that_fit }
import ./samples { house, turned_house }
import ./variations { Variation }

test "each count gets the best depth that the headroom leaves it" {
  plan = Plan(house)
  expect plan.options.map(stair => (stair.count(), stair.depth / mm, broken_by(stair))) == [
    (13, 220, [:max_height]),
    (14, 244, []),
    // The line has to fall 2270 within 2960, so 180 steps can be no deeper than 234.7.
    (15, 234, []),
    (16, 220, []),
    (17, 220, [:min_height, :headroom]),
  ]
  expect plan.recommended?.count() == 14
}

test "nothing is recommended for a room that's too short" {
  plan = Plan(Job { ..house, room: 2899 * mm })
  expect plan.recommended is none
  expect (plan.nearest().count(), broken_by(plan.nearest())) == (14, [:room])
  expect Plan(Job { ..house, room: 2900 * mm }).recommended?.depth == 220 * mm
}

test "nothing is recommended if no mark lies between the limits on depth" {
  plan = Plan(Job { ..house, min_depth: 230 * mm + 1, max_depth: 231 * mm - 1 })
  expect plan.recommended is none and broken_by(plan.nearest()) == [:max_depth]
}

test "the extreme jobs have options" {
  step = each(least_step, greatest_step)
  job = Job {
    ..each(house, turned_house),
    total_rise: each(lowest_total_rise, highest_total_rise),
    min_height: step,
    max_height: step,
  }

  expect not Plan(job).options.is_empty()
}

test "a count is listed when its steps are exactly at a limit on height" {
  job = Job { ..house, min_height: each(150, 180) * mm, max_height: each(180, 225) * mm }
  roomy = Job { ..job, ceiling: none, room: 5000 * mm, board_width: 300 * mm }
  fitting = Plan(roomy).options.filter(stair => broken_by(stair).is_empty())
  expect fitting.first()?.steps.tallest == job.max_height
  expect fitting.last()?.steps.shortest == job.min_height
}

test "trying every count and depth finds nothing better" (variation: Variation) {
  expect_nothing_better(variation.job())
}

test "trying every landing of a turn too finds nothing better" (variation: Variation) {
  set_time_limit(2m)
  expect_nothing_better(variation.turned_job())
}

fn expect_nothing_better(job: Job) {
  (plan, found) = (Plan(job), all_that_fit(job))
  expect found.all(model => plan.options.any(stair => stair.count() == model.count()))
  expect plan.recommended.map(stair => Model(stair)) == found.min_by(model => model.discomfort())
  for stair in plan.options {
    best = found.filter(model => model.count() == stair.count()).min_by(model => model.discomfort())
    expect broken_by(stair) == Model(stair).broken()
    expect broken_by(stair).is_empty() == (best is not none)
    if best is some(model) { expect Model(stair) == model }
  }
}

test "a count isn't blamed for a limit that another depth would keep" (variation: Variation) {
  job = variation.job()
  for stair in Plan(job).options {
    var model = Model(stair)
    for marks in job.min_depth.ceil_div(job.tape.mark)..=job.max_depth / job.tape.mark {
      model.depth = marks * job.tape.mark
      broken = model.broken()

      // Deeper steps can lengthen the foot, but that's no help if they break something else.
      is_too_deep = broken.any(limit => limit is :room | :headroom | :throat)
      for limit in broken_by(stair) {
        expect broken.has(limit) or (limit == :foot_length and is_too_deep)
      }
    }
  }
}

test "a turn that nothing suits has the least depth, and the landing that falls least short" (
  variation: Variation,
) {
  job = variation.turned_job()
  for stair in Plan(job).options {
    if not broken_by(stair).any(limit => limit.depends_on_depth) { continue }
    expect stair.depth == job.min_depth.ceil_div(job.tape.mark) * job.tape.mark
    expect Model(stair).with_each_landing().min_by(it => it.total_shortfall()) == Model(stair)
  }
}

test "a turn has the straight stair's steps, for each count of four or more" (
  variation: Variation,
) {
  job = if variation.is_on_marks { variation.turned_job() } else { variation.boarded_job() }
  turned = Plan(job).options.map(stair => stair.steps)
  straight = Plan(variation.job()).options.map(stair => stair.steps).filter(it => it.count() >= 4)
  if straight.is_empty() {
    expect turned.map(it => it.count()) == [4]
  } else {
    expect turned == straight
  }
}
