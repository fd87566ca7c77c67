// The plain geometry of a cut in a sloping board, exact to a tick.
import ./clearances { ends_in_board, reaches_at_most }
import ./stair { Depth }
import ./tape { Length, longest }

part proofs/board

// How far an upright cut reaches across a board that slopes by `rise` in each `depth`.
pub fn across_board(cut: Size, rise: Length, depth: Depth) -> Int {
  require cut <= 2 * longest
  claim 0 <= result <= cut
  claim never panics

  // By Pythagoras, it's never less than the true reach, so the wood that's left isn't overstated.
  claim result * result * (rise * rise + depth * depth) >= (cut * depth) * (cut * depth)

  // Nor is it a whole tick more.
  claim every other: Int {
    reaches_at_most(cut, rise, depth, other) == (result <= other)
  }

  (area, slope_squared) = (cut * depth, rise * rise + depth * depth)
  slope = slope_squared.isqrt()
  var reach = area.ceil_div(slope)
  prove slope >= depth
  prove reach <= cut
  proof squares_keep_order(area, reach * slope)

  // The slope was rounded down, which can make that a tick or so too far.
  while reach > 0 and i128((reach - 1) * (reach - 1)) * slope_squared >= i128(area) * area {
    invariant reach * reach * slope_squared >= area * area

    reach -= 1
  }

  prove every other: Int { reaches_at_most(cut, rise, depth, other) == (reach <= other) } by {
    is_least_reach(cut, rise, depth, reach, other)
  }

  reach
}

// How far a level cut that starts `down` from a board's edge goes before it leaves the board, up to
// `most`.
pub fn level_cut(down: Size, rise: Length, depth: Depth, width: Length, most: Size) -> Int {
  require down <= 2 * longest
  proved require reaches_at_most(down, rise, depth, width - 1)
  claim 0 <= result <= most
  claim every other in 0..=most {
    ends_in_board(down, other, rise, depth, width) == (other <= result)
  }

  claim never panics

  if rise == 0 { return most }
  slope_squared = rise * rise + depth * depth
  slope = slope_squared.isqrt() + 1
  proof rounded_slope_overshoots(down, rise, depth, width, slope)
  var length = min((width * slope - down * depth) / rise, most)

  // The slope was rounded up, which can make that a tick or so too long.
  while length > 0 {
    invariant 0 <= length <= most and down * depth + length * rise <= width * slope
    invariant length == most or not ends_in_board(down, length + 1, rise, depth, width)

    area = down * depth + length * rise
    if i128(area) * area <= i128(width * width) * slope_squared { break }
    length -= 1
  }

  prove every other in 0..=most {
    ends_in_board(down, other, rise, depth, width) == (other <= length)
  } by {
    shorter_cut_ends_in_board(down, other, length, rise, depth, width)
    shorter_cut_ends_in_board(down, length + 1, other, rise, depth, width)
  }

  length
}
