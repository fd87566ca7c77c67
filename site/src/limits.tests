import ./job { Ceiling, Job, Turn }
import ./model { Model }
import ./samples { ceiling, house, left_turn, turned_house }
import ./tape { mm }
import ./variations { Variation }

// The house, with one limit set `excess` tighter than its 15 steps of 180 by 240 can meet.
fn tightened(limit: Limit, excess: Int) -> Job {
  match limit {
    :min_height => Job { ..house, min_height: 180 * mm + excess }
    :max_height => Job { ..house, max_height: 180 * mm - excess }
    :min_depth => Job { ..house, min_depth: 240 * mm + excess }
    :max_depth => Job { ..house, max_depth: 240 * mm - excess }
    :room => Job { ..house, room: 3400 * mm - excess }
    // The landing is step 7, so this is 6 × 240 + 40 + 900.
    :side_room => Job { ..house, turn: Turn { ..left_turn, side_room: 2380 * mm - excess } }
    :headroom => Job { ..house, ceiling: Ceiling { ..ceiling, min_headroom: 1950 * mm + excess } }
    :throat => Job { ..house, min_throat: 136 * mm + excess }
    // The foot is (280 × 300 − 150 × 240) ÷ 180.
    :foot_length => Job { ..house, min_foot_length: 800 * mm / 3 + excess }
    :standing => Job { ..house, tread_thickness: (189 + excess) * mm, min_foot_length: 0 }
  }
}

test "a limit may be met exactly, but not passed by a tick" (limit: Limit) {
  for excess in 0..=1 {
    var job = tightened(limit, excess)
    if limit != :headroom { job.ceiling = none }
    expect broken_by(Stair(job, 15, 240 * mm)) == List.filled(excess, limit)
  }
}

test "it's the tallest and shortest steps that count, and not the average" {
  // Fourteen steps average 192.86, so some are 192 and some 193.
  job = Job { ..house, min_height: 192 * mm + mm / 2, max_height: 193 * mm - mm / 10 }
  expect broken_by(Stair(job, 14, 240 * mm)) == [:min_height, :max_height]
}

test "every limit that's broken is named" {
  expect broken_by(Stair(house, 18, 310 * mm)) == [:min_height, :max_depth, :room, :headroom]
}

test "the limits that are named are those that the built stair breaks" (variation: Variation) {
  stair = each(variation.stair(), variation.turned_stair())
  expect broken_by(stair) == Model(stair).broken()
}

test "the floor space has to hold a turn's whole landing" {
  // The upper flight is 7 × 240 + 40 long.
  job = Job { ..turned_house, room: 2620 * mm }
  expect broken_by(Stair(job, 15, 240 * mm)).is_empty()
  expect broken_by(Stair(Job { ..job, room: job.room - 1 }, 15, 240 * mm)) == [:room]
}
