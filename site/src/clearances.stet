// What it means to have enough headroom or wood, for the claims to hold the code to.
//
// These use only a stair's step heights, depth and job, and never divide or round. Don't have them
// call the code that they judge. A flight climbs from step `bottom`, where 0 is the floor, to
// `top`.
import ./job { Ceiling, Turn }
import ./stair { Stair }

// There's this much room everywhere under the ceiling: over the floor, over a landing, and over
// each point of the line from one nosing to the next, and from a flight's first one down to its
// foot.
pub spec fn has_headroom(stair: Stair, ceiling: Ceiling, room: Int) -> Bool {
  opaque

  (count, landing) = (stair.steps.heights.size, stair.landing)
  highest = stair.job.total_rise - stair.job.upper_flooring - ceiling.thickness - room
  if highest < 0 { return false }
  turn = stair.job.turn else return stays_under(stair, 0, count, ceiling.opening, highest)

  // The lower flight is in line with the landing, so what covers one's far edge covers the other's.
  is_covered = ceiling.opening < point_out(stair, count, landing + 1, 0) + turn.width
  clears_end = stays_under(stair, landing, count, ceiling.opening, highest)
    and stair.steps.heights[..landing].sum() <= highest
    and stays_under(stair, 0, landing, 0, highest)
  (clears_end or not is_covered)
    and stays_under(stair, 0, landing, turn.side_opening - turn.width, highest)
}

// Seen from above, a step of a turn lies within this far out from the upper floor's edge, and this
// far from the wall.
pub spec fn far_corner(stair: Stair, turn: Turn, step: Int) -> (Int, Int) {
  (count, landing) = (stair.steps.heights.size, stair.landing)
  if step > landing { return (point_out(stair, count, step, 0), turn.width) }
  (
    point_out(stair, count, landing + 1, 0) + turn.width,
    point_out(stair, landing, step, 0) + turn.width,
  )
}

pub spec fn is_under_ceiling(stair: Stair, ceiling: Ceiling, step: Int) -> Bool {
  turn = stair.job.turn
    else return point_out(stair, stair.steps.heights.size, step, 0) >= ceiling.opening
  (out, side) = far_corner(stair, turn, step)
  out > ceiling.opening or side > turn.side_opening
}

// No point of the nosings' line that's at least this far out is above `highest`.
pub spec fn stays_under(stair: Stair, bottom: Int, top: Int, out: Int, highest: Int) -> Bool {
  require 0 <= bottom < top <= stair.steps.heights.size

  every tread in bottom..top {
    every back in 0..=stair.depth {
      if point_out(stair, top, tread, back) >= out {
        point_height_times_depth(stair, tread, back) <= highest * stair.depth
      }
    }
  }
}

// These two place the point of that line that's `back` behind a tread's nosing. The floor is
// tread 0, with its nosing one depth in front of the first.
pub spec fn point_out(stair: Stair, top: Int, tread: Int, back: Int) -> Int {
  cut = (top - tread) * stair.depth
  cut + stair.job.riser_thickness + stair.job.nosing - back
}

pub spec fn point_height_times_depth(stair: Stair, tread: Int, back: Int) -> Int {
  require 0 <= tread < stair.steps.heights.size

  stair.steps.heights[..tread].sum() * stair.depth + stair.steps.heights[tread] * back
}

// The rises that are marked on a stringer, from each tick to the next. They're the steps after the
// first, but a lower stringer's last is the straight stair's.
pub spec fn marked_rises(stair: Stair, bottom: Int, top: Int) -> [Int] {
  require 0 <= bottom and bottom + 2 <= top <= stair.steps.heights.size

  is_lower = bottom == 0 and top < stair.steps.heights.size
  last = if is_lower { stair.straight.heights[top - 1] } else { stair.steps.heights[top - 1] }
  stair.steps.heights[bottom + 1..top - 1] + [last]
}

// The notch for any of the rises leaves this much wood behind it.
pub spec fn has_throat(stair: Stair, bottom: Int, top: Int, wood: Int) -> Bool {
  opaque

  require 0 <= bottom and bottom + 2 <= top <= stair.steps.heights.size

  every rise in marked_rises(stair, bottom, top) {
    reaches_at_most(rise, rise, stair.depth, stair.job.board_width - wood)
  }
}

// The first tread clears the subfloor, and the cut down from it ends inside the board, whichever of
// the rises the board is pitched for.
pub spec fn can_stand(stair: Stair, bottom: Int, top: Int) -> Bool {
  opaque

  require 0 <= bottom and bottom + 2 <= top <= stair.steps.heights.size

  front = front_cut(stair, bottom)
  front > 0 and every rise in marked_rises(stair, bottom, top) {
    reaches_at_most(front, rise, stair.depth, stair.job.board_width - 1)
  }
}

// The stringer stands on a level cut that's at least this long, whichever of the rises the board is
// pitched for.
pub spec fn has_foot_length(stair: Stair, bottom: Int, top: Int, length: Int) -> Bool {
  opaque

  require 0 <= bottom and bottom + 2 <= top <= stair.steps.heights.size

  if length <= 0 { return true }
  front = front_cut(stair, bottom)
  run = (top - bottom - 1) * stair.depth
  can_stand(stair, bottom, top)
    and length <= run
    and every rise in marked_rises(stair, bottom, top) {
      ends_in_board(front, length, rise, stair.depth, stair.job.board_width)
    }
}

// The stringer's foot ends within this far of its front, whichever of the rises the board is
// pitched for. One that can't stand has no foot.
pub spec fn foot_ends_within(stair: Stair, bottom: Int, top: Int, length: Int) -> Bool {
  opaque

  require 0 <= bottom and bottom + 2 <= top <= stair.steps.heights.size

  if length < 0 { return false }
  if not can_stand(stair, bottom, top) or length >= (top - bottom - 1) * stair.depth { return true }
  every rise in marked_rises(stair, bottom, top) {
    not ends_in_board(
      front_cut(stair, bottom),
      length + 1,
      rise,
      stair.depth,
      stair.job.board_width,
    )
  }
}

// What `can_stand` and the least foot length ask of the board for just one rise.
pub spec fn stands_for(stair: Stair, front: Int, rise: Int) -> Bool {
  front > 0
    and reaches_at_most(front, rise, stair.depth, stair.job.board_width - 1)
    and ends_in_board(front, stair.job.min_foot_length, rise, stair.depth, stair.job.board_width)
}

// A landing that has no flooring of its own is boarded with tread stock.
pub spec fn front_cut(stair: Stair, bottom: Int) -> Int {
  require 0 <= bottom < stair.steps.heights.size

  on_deck = stair.job.turn?.flooring else stair.job.tread_thickness
  flooring = if bottom == 0 { stair.job.lower_flooring } else { on_deck }
  flooring + stair.steps.heights[bottom] - stair.job.tread_thickness
}

// Going `down` from the board's edge and then `back` on the level reaches
// (down × depth + back × rise) ÷ √(rise² + depth²) across it. Both sides are squared here.
pub spec fn ends_in_board(down: Int, back: Int, rise: Int, depth: Int, width: Int) -> Bool {
  area = down * depth + back * rise
  area * area <= width * width * (rise * rise + depth * depth)
}

// An upright cut reaches cut × depth ÷ √(rise² + depth²) across a board that slopes by `rise`
// in each `depth`. Both sides are squared here.
pub spec fn reaches_at_most(cut: Int, rise: Int, depth: Int, reach: Int) -> Bool {
  reach >= 0 and (cut * depth) * (cut * depth) <= reach * reach * (rise * rise + depth * depth)
}
