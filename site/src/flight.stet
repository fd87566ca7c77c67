// The geometry of one straight flight of a stair, and of the stringer under it.
//
// Steps are numbered, and levels are measured, through the whole stair. A distance "out" is from
// the edge that the stringer's top meets, toward the foot of the flight.
import ./clearances {
  can_stand, ends_in_board, foot_ends_within, front_cut, has_foot_length, has_throat, marked_rises,
  point_height_times_depth, point_out, reaches_at_most, stands_for, stays_under,
}
import ./role { Role }
import ./stair { Depth, Stair, rests_on_mark }
import ./tape { Length, longest }

part proofs/flight

// It climbs from step `bottom`, where 0 is the lower floor, to step `top`.
pub type Flight { pub readonly stair: Stair, pub readonly bottom: Int, pub readonly top: Int }
  claim 0 <= @bottom and @bottom + 2 <= @top <= @stair.steps.heights.size
  claim (@bottom == 0 and @top == @stair.landing) or @bottom == @stair.landing

pub fn Flight.new(stair: Stair, bottom: Int, top: Int) -> Flight {
  require 0 <= bottom <= top - 2 and top <= stair.count()
  require (bottom == 0 and top == stair.landing) or bottom == stair.landing

  Flight { stair, bottom, top }
}

pub fn Flight.role(self) -> Role {
  if @bottom > 0 { :upper } else if @top < @stair.count() { :lower } else { :only }
}

pub fn Flight.heights(self) -> [Int] { @stair.steps.heights[@bottom..@top] }

pub fn Flight.count(self) -> Int { @top - @bottom }

pub fn Flight.treads(self) -> Int { @count() - 1 }

// From the front of the stringer to its back.
pub fn Flight.run(self) -> Int { @treads() * @stair.depth }

pub fn Flight.nosing_out(self, step: Int) -> Int {
  (@top - step) * @stair.depth + @stair.job.overhang()
}

pub fn Flight.length(self) -> Int { @nosing_out(@bottom + 1) }

// The nosings' line is carried on, and comes down one depth in front of the first nosing.
pub fn Flight.line_end(self) -> Int { @nosing_out(@bottom) }

// The rise that a step is marked out for. A lower stringer is cut as for a landing of tread
// stock, wherever setting the deck to a mark leaves the finished one.
pub fn Flight.marked_rise(self, step: Int) -> Int {
  claim if @bottom + 1 < step < @top { result == @notch_height(step) - @notch_height(step - 1) }

  steps = if step == @top and @role() == :lower { @stair.straight } else { @stair.steps }
  steps.heights[step - 1]
}

// The rises that are marked from each tick to the next, each once. The first step isn't one of
// them, since it only settles the first notch.
pub fn Flight.rises(self) -> List<Int> {
  claim every rise: Int {
    result.has(rise) == marked_rises(@stair, @bottom, @top).has(rise)
  }

  claim not result.is_empty() and every rise in result { 0 <= rise <= longest }
  claim never panics
  claim terminates

  between = @heights()[1..@treads()]
  var rises = @stair.steps.distinct.filter(height => between.has(height))
  rises.push_unique(@marked_rise(@top))
  rises
}

pub fn Flight.tallest_rise(self) -> Length {
  claim marked_rises(@stair, @bottom, @top).has(result)
  claim every rise in marked_rises(@stair, @bottom, @top) { 0 <= rise <= result }
  claim never panics
  claim terminates

  @rises().max() else panic("a flight has a rise")
}

// In radians above the level.
pub fn Flight.pitch(self) -> F64 {
  F64(@heights()[..@treads()].sum() + @marked_rise(@top)).atan2(F64(@count() * @stair.depth))
}

// The level of the line that joins the nosings, rounded up to a tick. Beyond its end, it's the
// level that the flight starts from.
pub fn Flight.nosing_line(self, out: Int) -> Int {
  spec heights = @stair.steps.heights
  claim every other in 1..=@top {
    if (@top - other) * @stair.depth + @stair.job.overhang() >= out {
      heights[..other].sum() <= result
    }
  }

  // From here to the foot of the flight, the line is never higher, and it does get this high.
  claim result >= heights[..@bottom].sum() and stays_under(@stair, @bottom, @top, out, result)
  claim if result > heights[..@bottom].sum() {
    not stays_under(@stair, @bottom, @top, out, result - 1)
  }

  steps = @stair.steps
  depth = @stair.depth
  past_top = out - @stair.job.overhang()
  if past_top <= 0 {
    proof line_is_highest_at(self, out, @top - 1, depth, heights[..@top].sum())
    return steps.level(@top)
  }

  if out >= @line_end() { return steps.level(@bottom) }
  step = @top - past_top / depth
  height = steps.level(step) - steps.heights[step - 1] * (past_top % depth) / depth
  proof line_is_highest_at(self, out, step - 1, depth - past_top % depth, height)
  prove every other in 1..=@top {
    if (@top - other) * depth >= past_top {
      other < step or (other == step and past_top % depth == 0)
    }
  }

  prove heights[..step - 1].sum() <= height
  height
}

// The wood that's left behind the deepest notch, measured square to the board's edge.
pub fn Flight.throat(self) -> Int {
  claim every wood: Length { has_throat(@stair, @bottom, @top, wood) == (wood <= result) }
  claim never panics

  (tallest, depth) = (@tallest_rise(), @stair.depth)

  // The tallest rise has the deepest notch.
  prove every reach: Length {
    every rise in marked_rises(@stair, @bottom, @top) {
      if reaches_at_most(tallest, tallest, depth, reach) {
        reaches_at_most(rise, rise, depth, reach)
      }
    }
  } by {
    // A notch's upright cut grows faster than its slope does.
    lower_rise_reaches_less(rise, tallest, depth, reach)
  }

  @stair.job.board_width - across_board(tallest, tallest, depth)
}

// A stringer stands on the lower subfloor, or else on the deck.
pub fn Flight.base_height(self) -> Int {
  if @bottom == 0 { 0 } else { @stair.deck_height() }
}

// How high the level cut for a tread is above what the stringer stands on.
pub fn Flight.notch_height(self, step: Int) -> Int {
  require @bottom < step <= @top
  claim if step < @top { @stair.job.tape.has_mark_at(result) }
  claim never panics

  (height, base) = (@stair.notch_height(step), @base_height())
  prove if step < @top {
    rests_on_mark(@stair.job, @stair.steps, @stair.landing, step)
  }

  height - base
}

pub fn Flight.first_notch(self) -> Int {
  claim result == front_cut(@stair, @bottom)
  claim never panics

  @notch_height(@bottom + 1)
}

// A stringer stands if the cut down its front reaches its foot before it leaves the board.
pub fn Flight.stands(self) -> Bool {
  claim result == can_stand(@stair, @bottom, @top)
  claim never panics

  (front, depth, width) = (@first_notch(), @stair.depth, @stair.job.board_width)
  shortest = @rises().min() else panic("a flight has a rise")

  // The cut reaches furthest when the board is pitched for the shortest rise.
  prove every rise in marked_rises(@stair, @bottom, @top) { 0 <= shortest <= rise }
  prove every rise in marked_rises(@stair, @bottom, @top) {
    if reaches_at_most(front, shortest, depth, width - 1) {
      reaches_at_most(front, rise, depth, width - 1)
    }
  } by {
    // A steeper board has a longer slope to divide the cut by.
    steeper_cut_reaches_less(front, shortest, rise, depth, width - 1)
  }

  front > 0 and across_board(front, shortest, depth) < width
}

// The level cut that stands on the subfloor or the deck, at its shortest, rounded down to a tick.
pub fn Flight.shortest_foot(self) -> Int {
  claim every length: Int {
    has_foot_length(@stair, @bottom, @top, length) == (length <= result)
  }

  claim 0 <= result <= @run()
  claim never panics

  if not @stands() { return 0 }

  // A taller rise shortens the foot in thin flooring, but lengthens it in deep.
  var least = @run()
  rises = @rises()
  for at, rise in rises {
    invariant 0 <= least <= @run()
    invariant every other in rises[..at] { reaches_back(self, other, least) }

    invariant every length: Int {
      if has_foot_length(@stair, @bottom, @top, length) { length <= least }
    }

    least = min(least, @foot_for(rise))
  }

  proof foot_is_at_least(self, least)
  least
}

// The same cut at its longest, which is what a deck has to be under.
pub fn Flight.longest_foot(self) -> Int {
  claim every length: Int {
    foot_ends_within(@stair, @bottom, @top, length) == (result <= length)
  }

  if not @stands() { return 0 }
  var most = 0
  rises = @rises()
  for at, rise in rises {
    invariant 0 <= most <= @run()
    invariant every other in rises[..at] { leaves_board(self, other, most) }
    invariant every length: Int {
      if foot_ends_within(@stair, @bottom, @top, length) { most <= length }
    }

    most = max(most, @foot_for(rise))
  }

  proof foot_is_at_most(self, most)
  most
}

// The foot's length if the board is pitched for this rise.
pub fn Flight.foot_for(self, rise: Length) -> Int {
  proved require can_stand(@stair, @bottom, @top) and marked_rises(@stair, @bottom, @top).has(rise)
  claim 0 <= result <= @run() and reaches_back(self, rise, result)
  claim leaves_board(self, rise, result)
  claim every length: Int {
    if foot_ends_within(@stair, @bottom, @top, length) { result <= length }
  }

  claim every length: Int {
    if has_foot_length(@stair, @bottom, @top, length) { length <= result }
  }

  claim never panics

  level_cut(@first_notch(), rise, @stair.depth, @stair.job.board_width, @run())
}

// Nothing counts but the board and what's marked on it, whichever stairs two stringers are from.
pub proof fn same_cuts_measure_alike(one: Flight, other: Flight) {
  require one.stair.job.board_width == other.stair.job.board_width
  require one.stair.depth == other.stair.depth and one.first_notch() == other.first_notch()
  require one.count() == other.count() and every tick in 2..=one.count() {
    one.marked_rise(one.bottom + tick) == other.marked_rise(other.bottom + tick)
  }

  claim one.throat() == other.throat()
  claim one.stands() == other.stands() and one.shortest_foot() == other.shortest_foot()
  claim one.longest_foot() == other.longest_foot()

  own = marked_rises(one.stair, one.bottom, one.top)
  others = marked_rises(other.stair, other.bottom, other.top)
  prove every at in 0..one.treads() {
    own[at] == one.marked_rise(one.bottom + at + 2) == others[at]
  }

  prove own == others
  prove one.tallest_rise() == other.tallest_rise()
  prove can_stand(one.stair, one.bottom, one.top) == can_stand(other.stair, other.bottom, other.top)
  prove has_foot_length(other.stair, other.bottom, other.top, one.shortest_foot())
  prove has_foot_length(one.stair, one.bottom, one.top, other.shortest_foot())
  prove foot_ends_within(other.stair, other.bottom, other.top, one.longest_foot())
  prove foot_ends_within(one.stair, one.bottom, one.top, other.longest_foot())
}

// Marks are given only for a stringer that stands, and is still in one piece.
pub fn Flight.can_be_cut(self) -> Bool { @stands() and @throat() > 0 }

// Whether a stringer with this first notch would have a long enough foot, if it were pitched for
// this rise and had the run.
pub fn could_stand(stair: Stair, front: Int, rise: Length) -> Bool {
  require front <= 2 * longest
  claim result == stands_for(stair, front, rise)
  claim never panics

  (depth, width, least) = (stair.depth, stair.job.board_width, stair.job.min_foot_length)
  front > 0
    and across_board(front, rise, depth) < width
    and level_cut(front, rise, depth, width, least) == least
}

// How far an upright cut reaches across a board that slopes by `rise` in each `depth`.
fn across_board(cut: Size, rise: Length, depth: Depth) -> Int {
  require cut <= 2 * longest
  claim 0 <= result <= cut
  claim never panics

  // By Pythagoras, it's never less than the true reach, so the wood that's left isn't overstated.
  claim result * result * (rise * rise + depth * depth) >= (cut * depth) * (cut * depth)

  // Nor is it a whole tick more.
  claim every other: Int {
    reaches_at_most(cut, rise, depth, other) == (result <= other)
  }

  (area, slope_squared) = (cut * depth, rise * rise + depth * depth)
  slope = slope_squared.isqrt()
  var reach = area.ceil_div(slope)
  prove slope >= depth
  prove reach <= cut
  proof squares_keep_order(area, reach * slope)

  // The slope was rounded down, which can make that a tick or so too far.
  while reach > 0 and i128((reach - 1) * (reach - 1)) * slope_squared >= i128(area) * area {
    invariant reach * reach * slope_squared >= area * area

    reach -= 1
  }

  prove every other: Int { reaches_at_most(cut, rise, depth, other) == (reach <= other) } by {
    is_least_reach(cut, rise, depth, reach, other)
  }

  reach
}

// How far a level cut that starts `down` from a board's edge goes before it leaves the board, up to
// `most`.
fn level_cut(down: Size, rise: Length, depth: Depth, width: Length, most: Size) -> Int {
  require down <= 2 * longest
  proved require reaches_at_most(down, rise, depth, width - 1)
  claim 0 <= result <= most
  claim every other in 0..=most {
    ends_in_board(down, other, rise, depth, width) == (other <= result)
  }

  claim never panics

  if rise == 0 { return most }
  slope_squared = rise * rise + depth * depth
  slope = slope_squared.isqrt() + 1
  proof rounded_slope_overshoots(down, rise, depth, width, slope)
  var length = min((width * slope - down * depth) / rise, most)

  // The slope was rounded up, which can make that a tick or so too long.
  while length > 0 {
    invariant 0 <= length <= most and down * depth + length * rise <= width * slope
    invariant length == most or not ends_in_board(down, length + 1, rise, depth, width)

    area = down * depth + length * rise
    if i128(area) * area <= i128(width * width) * slope_squared { break }
    length -= 1
  }

  prove every other in 0..=most {
    ends_in_board(down, other, rise, depth, width) == (other <= length)
  } by {
    shorter_cut_ends_in_board(down, other, length, rise, depth, width)
    shorter_cut_ends_in_board(down, length + 1, other, rise, depth, width)
  }

  length
}
