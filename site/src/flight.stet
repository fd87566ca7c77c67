// The geometry of one straight flight of a stair, and the line of its nosings.
//
// Steps are numbered, and levels are measured, through the whole stair. A distance "out" is from
// the edge that the stringer's top meets, toward the foot of the flight.
import ./clearances { point_height_times_depth, point_out, stays_under }
import ./role { Role }
import ./stair { Stair }

part proofs/flight

// It climbs from step `bottom`, where 0 is the lower floor, to step `top`.
pub type Flight { pub readonly stair: Stair, pub readonly bottom: Int, pub readonly top: Int }
  claim 0 <= @bottom and @bottom + 2 <= @top <= @stair.steps.heights.size
  claim (@bottom == 0 and @top == @stair.landing) or @bottom == @stair.landing

pub fn Flight.new(stair: Stair, bottom: Int, top: Int) -> Flight {
  require 0 <= bottom <= top - 2 and top <= stair.count()
  require (bottom == 0 and top == stair.landing) or bottom == stair.landing

  Flight { stair, bottom, top }
}

pub fn Flight.role(self) -> Role {
  if @bottom > 0 { :upper } else if @top < @stair.count() { :lower } else { :only }
}

pub fn Flight.heights(self) -> [Int] { @stair.steps.heights[@bottom..@top] }

pub fn Flight.count(self) -> Int { @top - @bottom }

pub fn Flight.treads(self) -> Int { @count() - 1 }

// From the front of the stringer to its back.
pub fn Flight.run(self) -> Int { @treads() * @stair.depth }

pub fn Flight.nosing_out(self, step: Int) -> Int {
  (@top - step) * @stair.depth + @stair.job.overhang()
}

pub fn Flight.length(self) -> Int { @nosing_out(@bottom + 1) }

// The nosings' line is carried on, and comes down one depth in front of the first nosing.
pub fn Flight.line_end(self) -> Int { @nosing_out(@bottom) }

// The level of the line that joins the nosings, rounded up to a tick. Beyond its end, it's the
// level that the flight starts from.
pub fn Flight.nosing_line(self, out: Int) -> Int {
  spec heights = @stair.steps.heights
  claim every other in 1..=@top {
    if (@top - other) * @stair.depth + @stair.job.overhang() >= out {
      heights[..other].sum() <= result
    }
  }

  // From here to the foot of the flight, the line is never higher, and it does get this high.
  claim result >= heights[..@bottom].sum() and stays_under(@stair, @bottom, @top, out, result)
  claim if result > heights[..@bottom].sum() {
    not stays_under(@stair, @bottom, @top, out, result - 1)
  }

  steps = @stair.steps
  depth = @stair.depth
  past_top = out - @stair.job.overhang()
  if past_top <= 0 {
    proof line_is_highest_at(self, out, @top - 1, depth, heights[..@top].sum())
    return steps.level(@top)
  }

  if out >= @line_end() { return steps.level(@bottom) }
  step = @top - past_top / depth
  height = steps.level(step) - steps.heights[step - 1] * (past_top % depth) / depth
  proof line_is_highest_at(self, out, step - 1, depth - past_top % depth, height)
  prove every other in 1..=@top {
    if (@top - other) * depth >= past_top {
      other < step or (other == step and past_top % depth == 0)
    }
  }

  prove heights[..step - 1].sum() <= height
  height
}
