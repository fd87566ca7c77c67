// The geometry of one straight stair.
//
// Heights are above the finished lower floor. A distance "out" is from the edge of the upper floor
// toward the foot of the stair.
import ./clearances {
  can_stand, ends_in_board, has_foot_length, has_headroom, has_throat, point_height_times_depth,
  point_out, reaches_at_most, stays_under,
}
import ./job { Ceiling, Job }
import ./steps { Count, Steps, divide }
import ./tape { Length, longest }

part proofs/stair

// From one nosing to the next.
pub type Depth = Int where 0 < it <= longest

pub type Stair { pub readonly job: Job, pub readonly steps: Steps, pub depth: Depth }
  // The finished steps add up exactly to the rise, and differ by at most one mark on the tape.
  claim @steps.heights.sum() == @job.rise
  claim every a in @steps.heights {
    every b in @steps.heights { a - b <= @job.tape.mark }
  }

  // Every tread's underside is a whole number of marks above the subfloor.
  claim every tread in 1..@steps.heights.size {
    (@job.lower_flooring + @steps.heights[..tread].sum() - @job.tread_thickness).floor_mod(
      @job.tape.mark
    ) == 0
  }

pub fn Stair.new(job: Job, count: Count, depth: Depth) -> Stair {
  claim result.job == job and result.count() == count and result.depth == depth
  claim never panics
  claim terminates

  Stair { job, steps: divide(job.rise, count, job.tape.mark, job.drop()), depth }
}

pub spec fn Stair.at_depth(self, depth: Depth) -> Stair { Stair { ..self, depth } }

pub fn Stair.count(self) -> Count { @steps.count() }

pub fn Stair.treads(self) -> Int { @count() - 1 }

// From the front of the stringer to its back.
pub fn Stair.run(self) -> Int { @treads() * @depth }

// How far out a step's nosing is. The bottom step is 1, and the last is the upper floor itself.
pub fn Stair.nosing_out(self, step: Int) -> Int { (@count() - step) * @depth + @job.overhang() }

pub fn Stair.floor_needed(self) -> Int { @nosing_out(1) }

// The nosings' line is carried on, and meets the floor one depth in front of the first nosing.
pub fn Stair.line_end(self) -> Int { @floor_needed() + @depth }

pub fn Stair.average_height(self) -> Int { @job.rise / @count() }

// Two step heights and a depth, which should come to about one walking pace.
pub fn Stair.stride(self) -> Int { 2 * @average_height() + @depth }

// In radians above the level.
pub fn Stair.pitch(self) -> F64 { F64(@job.rise).atan2(F64(@count() * @depth)) }

// The height of the line that joins the nosings, rounded up to a tick. Beyond its end, it's the
// floor's.
pub fn Stair.nosing_line(self, out: Int) -> Int {
  claim every other in 1..=@count() {
    if (@count() - other) * @depth + @job.overhang() >= out {
      @steps.heights[..other].sum() <= result
    }
  }

  // From here to the foot of the stair, the line is never higher, and it does get this high.
  claim result >= 0 and stays_under(self, out, result)
  claim if result > 0 { not stays_under(self, out, result - 1) }

  past_top = out - @job.overhang()
  if past_top <= 0 {
    proof line_is_highest_at(self, out, @count() - 1, @depth, @job.rise)
    return @job.rise
  }

  if out >= @line_end() { return 0 }
  step = @count() - past_top / @depth
  height = @steps.level(step) - @steps.heights[step - 1] * (past_top % @depth) / @depth
  proof line_is_highest_at(self, out, step - 1, @depth - past_top % @depth, height)
  prove every other in 1..=@count() {
    if (@count() - other) * @depth >= past_top {
      other < step or (other == step and past_top % @depth == 0)
    }
  }

  prove @steps.heights[..step - 1].sum() <= height
  height
}

// The stair falls away under a level ceiling, so the tightest place is the end of the opening.
pub fn Stair.headroom(self, ceiling: Ceiling) -> Int {
  // Nobody who stands on a step that reaches under the ceiling has less room than this.
  claim every step in 1..=@count() {
    if (@count() - step) * @depth + @job.riser_thickness + @job.nosing >= ceiling.opening {
      @steps.heights[..step].sum() + result + ceiling.thickness + @job.upper_flooring <= @job.rise
    }
  }

  // There's this much between the nosings too, and somewhere there isn't a tick more.
  claim every room: Int { has_headroom(self, ceiling, room) == (room <= result) }

  @job.height_of(ceiling) - @nosing_line(ceiling.opening)
}

// The wood that's left behind the deepest notch, measured square to the board's edge.
pub fn Stair.throat(self) -> Int {
  claim every wood: Length { has_throat(self, wood) == (wood <= result) }

  // The tallest step has the deepest notch.
  prove every reach: Length {
    every height in @steps.heights {
      if reaches_at_most(@steps.tallest, @steps.tallest, @depth, reach) {
        reaches_at_most(height, height, @depth, reach)
      }
    }
  }

  @job.board_width - across_board(@steps.tallest, @steps.tallest, @depth)
}

// How high the level cut for a tread is above the subfloor.
pub fn Stair.notch_height(self, tread: Int) -> Int { @steps.level(tread) - @job.drop() }

// Whether the cut down the front of the stringer reaches the subfloor before it leaves the board.
pub fn Stair.has_foot(self) -> Bool {
  claim result == can_stand(self)

  front = @notch_height(1)

  // The cut reaches furthest when the board is pitched for the shortest step.
  prove every height in @steps.heights {
    if reaches_at_most(front, @steps.shortest, @depth, @job.board_width - 1) {
      reaches_at_most(front, height, @depth, @job.board_width - 1)
    }
  } by {
    steeper_cut_reaches_less(front, @steps.shortest, height, @depth, @job.board_width - 1)
  }

  front > 0 and across_board(front, @steps.shortest, @depth) < @job.board_width
}

// The level cut that stands on the subfloor, rounded down to a tick.
pub fn Stair.foot_length(self) -> Int {
  claim every length: Int { has_foot_length(self, length) == (length <= result) }

  if not @has_foot() { return 0 }

  // A taller step shortens the foot in thin flooring, but lengthens it in deep.
  var least = @run()
  for at, height in @steps.distinct {
    invariant 0 <= least <= @run()
    invariant every other in @steps.distinct[..at] {
      every length in 0..=least {
        ends_in_board(@notch_height(1), length, other, @depth, @job.board_width)
      }
    }

    invariant every length: Int {
      if has_foot_length(self, length) { length <= least }
    }

    least = min(least, @foot_length_for(height))
  }

  least
}

// The foot's length if the board is pitched for a step of this height.
pub fn Stair.foot_length_for(self, height: Length) -> Int {
  proved require can_stand(self) and @steps.heights.has(height)

  level_cut(@notch_height(1), height, @depth, @job.board_width, @run())
}

// Marks are given only for a stringer that stands, and is still in one piece.
pub fn Stair.can_be_cut(self) -> Bool { @has_foot() and @throat() > 0 }

// How far an upright cut reaches across a board that slopes by `height` in each `depth`.
fn across_board(cut: Size, height: Length, depth: Depth) -> Int {
  require cut <= 2 * longest
  claim 0 <= result <= cut
  claim never panics

  // By Pythagoras, it's never less than the true reach, so the wood that's left isn't overstated.
  claim result * result * (height * height + depth * depth) >= (cut * depth) * (cut * depth)

  // Nor is it a whole tick more.
  claim every other: Int {
    reaches_at_most(cut, height, depth, other) == (result <= other)
  }

  (area, slope_squared) = (cut * depth, height * height + depth * depth)
  slope = slope_squared.isqrt()
  var reach = area.ceil_div(slope)
  prove slope >= depth
  prove reach <= cut
  proof squares_keep_order(area, reach * slope)

  // The slope was rounded down, which can make that a tick or so too far.
  while reach > 0 and i128((reach - 1) * (reach - 1)) * slope_squared >= i128(area) * area {
    invariant reach * reach * slope_squared >= area * area

    reach -= 1
  }

  prove every other: Int {
    reaches_at_most(cut, height, depth, other) == (reach <= other)
  } by {
    is_least_reach(cut, height, depth, reach, other)
  }

  reach
}

// How far a level cut that starts `down` from a board's edge goes before it leaves the board, up to
// `most`.
fn level_cut(down: Size, height: Length, depth: Depth, width: Length, most: Size) -> Int {
  require down <= 2 * longest
  proved require reaches_at_most(down, height, depth, width - 1)
  claim 0 <= result <= most
  claim every other in 0..=most {
    ends_in_board(down, other, height, depth, width) == (other <= result)
  }

  claim never panics

  if height == 0 { return most }
  slope_squared = height * height + depth * depth
  slope = slope_squared.isqrt() + 1
  proof rounded_slope_overshoots(down, height, depth, width, slope)
  var length = min((width * slope - down * depth) / height, most)

  // The slope was rounded up, which can make that a tick or so too long.
  while length > 0 {
    invariant 0 <= length <= most and down * depth + length * height <= width * slope
    invariant length == most or not ends_in_board(down, length + 1, height, depth, width)

    area = down * depth + length * height
    if i128(area) * area <= i128(width * width) * slope_squared { break }
    length -= 1
  }

  prove every other in 0..=most {
    ends_in_board(down, other, height, depth, width) == (other <= length)
  } by {
    shorter_cut_ends_in_board(down, other, length, height, depth, width)
    shorter_cut_ends_in_board(down, length + 1, other, height, depth, width)
  }

  length
}
