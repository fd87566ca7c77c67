import ./job { Job }
import ./marks { board_length }
import ./samples { house }
import ./stair { Stair }
import ./stringer
import ./tape { mm }
import ./variations { Variation }

test "the outline of three steps" {
  three_steps = Stair(Job { ..house, total_rise: 540 * mm }, 3, 240 * mm)
  corners = [(0, 0), (0, 150), (240, 150), (240, 330), (480, 330), (480, 160), (266, 0)]
  expect outline(three_steps.top_flight()).map(((run, height)) => (run / mm, height / mm))
    == corners
}

test "a stringer that's given marks lies within its board" (variation: Variation) {
  stair = variation.stair()
  if not stringer.can_be_cut(stair.top_flight()) { return }
  (rise, run) = (F64(stair.job.total_rise), F64(stair.count() * stair.depth))
  slope = (rise * rise + run * run).sqrt()

  // The outline has one pitch, and steps.tests lets each tread be two marks off that either way.
  drift = F64(4 * stair.job.tape.mark)
  for (back, up) in outline(stair.top_flight()) {
    along = (F64(back) * run + F64(up) * rise) / slope
    across = (F64(back) * rise + F64(stair.notch_height(1) - up) * run) / slope
    expect 0.0 <= along <= F64(board_length(stair.top_flight()) + stair.job.tape.mark / 2 + 1)
    expect -drift <= across <= F64(stair.job.board_width) + drift
  }
}
