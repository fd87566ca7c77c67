import ./model { Model }
import ./samples { ceiling, house }
import ./tape { mm }
import ./variations { Variation }

const stair = Stair(house, 15, 240 * mm)

test "the floor that's needed runs to the front of the first nosing" {
  expect stair.floor_needed() == (14 * 240 + 15 + 25) * mm
}

test "headroom is measured plumb from the nosing line to the end of the opening" {
  // The opening ends 2960 past the top nosing, where the line has fallen by three quarters of that.
  expect stair.headroom(ceiling) == (2220 - 20 - 250) * mm
}

test "the line runs on from the first nosing, and meets the floor one depth further out" {
  (opening, line) = each((3400, 180), (3404, 177), (3636, 3), (3640, 0), (3641, 0))
  expect stair.headroom(Ceiling { ..ceiling, opening: opening * mm }) == (2430 - line) * mm
}

test "with no opening, the stair runs into the ceiling" {
  expect stair.headroom(Ceiling { ..ceiling, opening: 0 }) == -270 * mm
}

test "a notch of 180 by 240 reaches 144 into the board" {
  expect stair.throat() == (280 - 144) * mm
  expect stair.pitch().to_degrees().to_fixed(2) == "36.87"
  expect stair.stride() == 600 * mm
}

test "the throat is rounded only once" {
  // A notch of 146 by 342 reaches 5,371,050.9 ticks into the board.
  shallow = Stair(Job { ..house, rise: 1460 * mm }, 10, 342 * mm)
  expect shallow.throat() == 280 * mm - 5_371_051
}

test "notches are lowered by the tread and raised by the lower flooring" {
  expect (stair.notch_height(1), stair.notch_height(14)) == (150 * mm, 2490 * mm)
}

test "a stringer has no foot under a very thick tread, or in very deep flooring" {
  expect stair.has_foot()
  expect not Stair(Job { ..house, tread_thickness: 190 * mm }, 15, 240 * mm).has_foot()
  expect Stair(Job { ..house, lower_flooring: 209 * mm }, 15, 240 * mm).has_foot()
  expect not Stair(Job { ..house, lower_flooring: 210 * mm }, 15, 240 * mm).has_foot()
}

test "a foot is no longer than the stringer's run, and is 0 if the stringer can't stand" {
  expect Stair(Job { ..house, rise: 360 * mm }, 2, 240 * mm).foot_length() == 240 * mm
  expect Stair(Job { ..house, tread_thickness: 190 * mm }, 15, 240 * mm).foot_length() == 0
  expect Stair(Job { ..house, lower_flooring: 207 * mm }, 15, 240 * mm).foot_length() == 4 * mm
  expect Stair(Job { ..house, lower_flooring: 213 * mm }, 15, 240 * mm).foot_length() == 0
}

test "nowhere under the ceiling is tighter than the headroom" (variation: Variation) {
  (job, varied) = (variation.job(), variation.stair())
  above = job.ceiling else return
  highest_allowed = job.height_of(above) - varied.headroom(above)
  for step in 1..=varied.count() {
    if varied.top_flight().nosing_out(step) >= above.opening {
      expect varied.steps.level(step) <= highest_allowed
    }

    expect varied.top_flight().nosing_line(varied.top_flight().nosing_out(step))
      == varied.steps.level(step)
  }

  for further in 0..100 {
    expect varied.top_flight().nosing_line(above.opening + further * 17 * mm) <= highest_allowed
  }
}

test "the headroom, the throat and the foot are the built stair's, to a tick" (
  variation: Variation,
) {
  varied = variation.stair()
  model = Model(varied)
  expect F64(varied.throat()).is_near(model.throat(), 1.0)
  expect F64(varied.foot_length()).is_near(model.foot_length(), 1.0)
  if varied.job.ceiling is some(above) {
    expect F64(varied.headroom(above)).is_near(model.headroom(above), 1.0)
  }
}

test "a little more opening never buys a lot more headroom" (variation: Variation) {
  varied = variation.stair()

  // The line bends only at the nosings, and where it meets the floor.
  for step in -1..=varied.count() {
    opening = varied.top_flight().nosing_out(step)
    if opening + mm > longest { continue }  // The form refuses such an opening.
    gained = varied.headroom(Ceiling { ..ceiling, opening: opening + mm })
      - varied.headroom(Ceiling { ..ceiling, opening: max(opening - mm, 0) })
    expect 0 <= gained <= (2 * mm * varied.steps.tallest).ceil_div(varied.depth)
  }
}
