import ./job { Job }
import ./limits { broken_by }
import ./samples { floored_house, house }
import ./stringer
import ./tape { mm }
import ./variations { Variation }

test "no margin is made to look better than it is, or a whole mark worse" (variation: Variation) {
  stair = each(variation.stair(), variation.turned_stair())
  tape = stair.job.tape
  for made in Limit.all.filter_map(limit => check(stair, limit)) {
    gap = (made.actual - made.allowed).abs()
    if broken_by(stair).has(made.limit) {
      side = if made.actual > made.allowed { "over" } else { "under" }
      expect shortfall(stair, made.limit)
        == "{tape.show(gap.ceil_div(tape.mark) * tape.mark)} {side}"
    } else if gap < tape.mark {
      expect spare(tape, made.margin()) == "at the limit"
    } else {
      expect spare(tape, made.margin()) == "{tape.show(gap - gap % tape.mark)} to spare"
    }
  }
}

test "an upper stringer that can't stand is blamed on its tread or on its board" {
  // The steps are 180 high.
  (flooring, tread_thickness, board_width, reason) =
    each((0, 180, 280, "tread too thick"), (80, 100, 120, "board too narrow"))
  job = Job {
    ..floored_house(flooring * mm),
    lower_flooring: 20 * mm,
    tread_thickness: tread_thickness * mm,
    board_width: board_width * mm,
  }

  stair = Stair(job, 15, 240 * mm)
  expect stair.flights().map(flight => stringer.stands(flight)) == [true, false]
  expect shortfall(stair, :standing) == reason
}

test "millimeter heights that differ by less than is written are given once" {
  // The first of two steps is 180 high, and the second takes the rest.
  (extra, shown) = each((0, "180 mm"), (mm / 1000, "≈180 mm"), (mm / 100, "180 to 180.01 mm"))
  job = Job { ..house, total_rise: 360 * mm + extra }
  expect step_heights(Stair(job, 2, 240 * mm)) == shown
}
