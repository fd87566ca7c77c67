import ./model { Model }
import ./samples { ceiling, house, left_turn, turned_house }
import ./stringer
import ./tape { mm }
import ./variations { Variation }

const stair = Stair(house, 15, 240 * mm)

test "the floor that's needed runs to the front of the first nosing" {
  expect stair.floor_needed() == (14 * 240 + 15 + 25) * mm
}

test "headroom is measured plumb from the nosing line to the end of the opening" {
  // The opening ends 2960 past the top nosing, where the line has fallen by three quarters of that.
  expect stair.headroom(ceiling) == (2220 - 20 - 250) * mm
}

test "the line runs on from the first nosing, and meets the floor one depth further out" {
  (opening, line) = each((3400, 180), (3404, 177), (3636, 3), (3640, 0), (3641, 0))
  expect stair.headroom(Ceiling { ..ceiling, opening: opening * mm }) == (2430 - line) * mm
}

test "with no opening, the stair runs into the ceiling" {
  expect stair.headroom(Ceiling { ..ceiling, opening: 0 }) == -270 * mm
}

test "a notch of 180 by 240 reaches 144 into the board" {
  expect stair.throat() == (280 - 144) * mm
  expect stair.pitch().to_degrees().to_fixed(2) == "36.87"
  expect stair.stride() == 600 * mm
}

test "the throat is rounded only once" {
  // A notch of 146 by 342 reaches 5,371,050.9 ticks into the board.
  shallow = Stair(Job { ..house, total_rise: 1460 * mm }, 10, 342 * mm)
  expect shallow.throat() == 280 * mm - 5_371_051
}

test "notches are lowered by the tread and raised by the lower flooring" {
  expect (stair.notch_height(1), stair.notch_height(14)) == (150 * mm, 2490 * mm)
}

test "a stringer has no foot under a very thick tread, or in very deep flooring" {
  expect stair.stands()
  expect not Stair(Job { ..house, tread_thickness: 190 * mm }, 15, 240 * mm).stands()
  expect Stair(Job { ..house, lower_flooring: 209 * mm }, 15, 240 * mm).stands()
  expect not Stair(Job { ..house, lower_flooring: 210 * mm }, 15, 240 * mm).stands()
}

test "a foot is no longer than the stringer's run, and is 0 if the stringer can't stand" {
  expect Stair(Job { ..house, total_rise: 360 * mm }, 2, 240 * mm).shortest_foot() == 240 * mm
  expect Stair(Job { ..house, tread_thickness: 190 * mm }, 15, 240 * mm).shortest_foot() == 0
  expect Stair(Job { ..house, lower_flooring: 207 * mm }, 15, 240 * mm).shortest_foot() == 4 * mm
  expect Stair(Job { ..house, lower_flooring: 213 * mm }, 15, 240 * mm).shortest_foot() == 0
}

test "nowhere under the ceiling is tighter than the headroom" (variation: Variation) {
  (job, varied) = (variation.job(), variation.stair())
  above = job.ceiling else return
  highest_allowed = job.height_of(above) - varied.headroom(above)
  for step in 1..=varied.count() {
    if varied.top_flight().nosing_out(step) >= above.opening {
      expect varied.steps.level(step) <= highest_allowed
    }

    expect varied.top_flight().nosing_line(varied.top_flight().nosing_out(step))
      == varied.steps.level(step)
  }

  for further in 0..100 {
    expect varied.top_flight().nosing_line(above.opening + further * 17 * mm) <= highest_allowed
  }
}

test "the headroom, the throat and the foot are the built stair's, to a tick" (
  variation: Variation,
) {
  varied = each(variation.stair(), variation.turned_stair())
  model = Model(varied)
  for index, flight in varied.flights() {
    expect F64(stringer.throat(flight)).is_near(model.stringers()[index].throat(), 1.0)
    expect F64(stringer.shortest_foot(flight))
      .is_near(model.stringers()[index].shortest_foot(), 1.0)
  }

  if varied.job.ceiling is some(above) {
    expect F64(varied.headroom(above)).is_near(model.headroom(above), 1.0)
  }
}

test "a little more opening never buys a lot more headroom" (variation: Variation) {
  varied = variation.stair()

  // The line bends only at the nosings, and where it meets the floor.
  for step in -1..=varied.count() {
    opening = varied.top_flight().nosing_out(step)
    if opening + mm > longest { continue }  // The form refuses such an opening.
    gained = varied.headroom(Ceiling { ..ceiling, opening: opening + mm })
      - varied.headroom(Ceiling { ..ceiling, opening: max(opening - mm, 0) })
    expect 0 <= gained <= (2 * mm * varied.steps.tallest).ceil_div(varied.depth)
  }
}

test "a turn's headroom is over the upper line, then the landing, and then the lower line" {
  // The landing is step 7, from 1720 to 2620 out. The side opening ends 1260 past its nosing.
  turned = Stair(turned_house, 15, 240 * mm)
  (opening, underfoot) = each(
    (0, 2700),
    (1720 * mm, 1440),
    (1840 * mm, 1350),
    (1960 * mm, 1260),
    (2620 * mm - 1, 1260),
    (2620 * mm, 315),
  )
  expect turned.headroom(Ceiling { ..ceiling, opening }) == (2430 - underfoot) * mm
}

test "a side opening may end over the landing's nosing, or beyond the lower line" {
  (side_opening, underfoot) = each((900, 1260), (940, 1260), (944, 1257), (2616, 3), (2700, 0))
  job = Job { ..house, turn: Turn { ..left_turn, side_opening: side_opening * mm } }
  expect Stair(job, 15, 240 * mm).headroom(ceiling) == (2430 - underfoot) * mm
}

test "either stringer may have the shorter foot, and each is held to its own run" {
  // The upper one's first notch is a whole step, so its foot is (280 × 300 − 180 × 240) ÷ 180.
  expect Stair(turned_house, 15, 240 * mm).shortest_foot() / mm == 226
  expect Stair(Job { ..turned_house, lower_flooring: 207 * mm }, 15, 240 * mm).shortest_foot()
    == 4 * mm
  wide = Stair(Job { ..turned_house, board_width: 360 * mm }, 15, 240 * mm)
  expect wide.landing_at(2).flights().map(it => stringer.shortest_foot(it) / mm) == [240, 360]
  expect wide.landing_at(13).flights().map(it => stringer.shortest_foot(it) / mm) == [400, 240]
}

test "the deck ends at the first mark that's past every foot that the upper stringer could have" (
  variation: Variation,
) {
  varied = variation.turned_stair()
  (job, turn) = (varied.job, varied.job.turn else panic("the stair has a turn"))
  front = F64(turn.width + job.riser_thickness + job.nosing)
  heels = Model(varied).stringers()[1].feet().map(foot => (front + foot).floor().to_int_clamped())
  length = varied.deck_length(turn)
  expect length % job.tape.mark == 0
  expect heels.all(heel => heel <= length) and heels.any(heel => heel > length - job.tape.mark)
}
