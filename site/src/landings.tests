import ./job { Job, greatest_step, highest_total_rise, least_step }
import ./model { Model }
import ./plan { Plan }
import ./samples { house, left_turn }
import ./tape { longest, mm }
import ./variations { Variation }

test "no landing that suits is passed over" (variation: Variation) {
  var stair = with_most_throat(variation.turned_stair())
  for depth in 50..500 by 15 {
    stair.depth = depth * mm
    expect some_landing_works(stair) == Model(stair)
      .with_each_landing()
      .any(model => { not model.broken().any(limit => limit.depends_on_depth) })
  }
}

test "the widest turn is planned, with every count and depth" {
  set_time_limit(2m)
  plan = Plan(Job {
    ..house,
    tape: :thirty_second,
    total_rise: highest_total_rise,
    room: longest,
    turn: Turn { ..left_turn, side_room: longest, flooring: each(none, some(18 * mm)) },
    min_height: least_step,
    max_height: greatest_step,
    min_depth: least_step,
    max_depth: greatest_step,
  })

  expect plan.options.size == 155
  expect plan.recommended is some(stair) and Model(stair).broken().is_empty()
}
