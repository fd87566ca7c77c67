// The geometry of a whole stair.
//
// Heights are above the finished lower floor.
import ./clearances { has_headroom }
import ./flight { Flight }
import ./job { Ceiling, Job }
import ./steps { Count, Steps, divide }
import ./tape { Length, longest }

// From one nosing to the next.
pub type Depth = Int where 0 < it <= longest

pub type Stair { pub readonly job: Job, pub readonly steps: Steps, pub depth: Depth }
  // The finished steps add up exactly to the rise, and differ by at most one mark on the tape.
  claim @steps.heights.sum() == @job.rise
  claim every a in @steps.heights {
    every b in @steps.heights { a - b <= @job.tape.mark }
  }

  // Every tread's underside is a whole number of marks above the subfloor.
  claim every tread in 1..@steps.heights.size {
    (@job.lower_flooring + @steps.heights[..tread].sum() - @job.tread_thickness).floor_mod(
      @job.tape.mark
    ) == 0
  }

pub fn Stair.new(job: Job, count: Count, depth: Depth) -> Stair {
  claim result.job == job and result.count() == count and result.depth == depth
  claim never panics
  claim terminates

  Stair { job, steps: divide(job.rise, count, job.tape.mark, job.drop()), depth }
}

pub spec fn Stair.at_depth(self, depth: Depth) -> Stair { Stair { ..self, depth } }

pub fn Stair.count(self) -> Count { @steps.count() }

// The flight that arrives at the upper floor.
pub fn Stair.top_flight(self) -> Flight { Flight(self, 0, @count()) }

pub fn Stair.floor_needed(self) -> Int { @top_flight().length() }

pub fn Stair.average_height(self) -> Int { @job.rise / @count() }

// Two step heights and a depth, which should come to about one walking pace.
pub fn Stair.stride(self) -> Int { 2 * @average_height() + @depth }

// In radians above the level.
pub fn Stair.pitch(self) -> F64 { F64(@job.rise).atan2(F64(@count() * @depth)) }

// The stair falls away under a level ceiling, so the tightest place is the end of the opening.
pub fn Stair.headroom(self, ceiling: Ceiling) -> Int {
  // Nobody who stands on a step that reaches under the ceiling has less room than this.
  claim every step in 1..=@count() {
    if (@count() - step) * @depth + @job.riser_thickness + @job.nosing >= ceiling.opening {
      @steps.heights[..step].sum() + result + ceiling.thickness + @job.upper_flooring <= @job.rise
    }
  }

  // There's this much between the nosings too, and somewhere there isn't a tick more.
  claim every room: Int { has_headroom(self, ceiling, room) == (room <= result) }

  @job.height_of(ceiling) - @top_flight().nosing_line(ceiling.opening)
}

// How high the level cut for a tread is above the lower subfloor.
pub fn Stair.notch_height(self, tread: Int) -> Int { @steps.level(tread) - @job.drop() }

pub fn Stair.throat(self) -> Int { @top_flight().throat() }

pub fn Stair.has_foot(self) -> Bool { @top_flight().has_foot() }

pub fn Stair.foot_length(self) -> Int { @top_flight().foot_length() }
