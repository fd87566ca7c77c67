// Everything that the carpenter has told us.
import ./tape { Length, Tape, mm }

// These ranges are far wider than any real stair needs. They keep the search for one short.
pub const lowest_total_rise = 100 * mm
pub const highest_total_rise = 8000 * mm
pub const least_step = 50 * mm
pub const greatest_step = 1000 * mm
pub const narrowest = 300 * mm
pub const widest = 3000 * mm

pub const thickest_flooring = 80 * mm

pub type TotalRise = Int where lowest_total_rise <= it <= highest_total_rise
pub type StepLimit = Int where least_step <= it <= greatest_step
pub type Width = Int where narrowest <= it <= widest
pub type LandingFlooring = Int where 0 <= it <= thickest_flooring

pub data Job {
  tape: Tape,

  // From the finished lower floor to the finished upper one. Elsewhere, a rise is a single step's.
  total_rise: TotalRise,
  lower_flooring: Length,
  upper_flooring: Length,

  // Both are measured out from the edge of the upper floor.
  room: Length,
  ceiling: Ceiling?,

  // A straight stair has none.
  turn: Turn? = none,

  tread_thickness: Length,
  riser_thickness: Length,
  nosing: Length,
  board_width: Length,

  min_height: StepLimit,
  max_height: StepLimit,
  min_depth: StepLimit,
  max_depth: StepLimit,
  min_throat: Length,
  min_foot_length: Length,
}

// `thickness` is from the finished ceiling to the top of the upper subfloor.
pub data Ceiling { opening: Length, thickness: Length, min_headroom: Length }

// A quarter turn at a square landing. `side_room` and `side_opening` run along the lower flight,
// from the wall on the upper flight's outer side.
pub data Turn {
  goes_left: Bool,
  width: Width,
  side_room: Length,
  side_opening: Length,

  // With none, the landing is boarded with tread stock.
  flooring: LandingFlooring? = none,
} where width <= side_opening

// Each flight has at least two steps.
pub fn Job.fewest_steps(self) -> Int {
  if @turn is none { 2 } else { 4 }
}

// From one subfloor to the other.
pub fn Job.floor_height(self) -> Int { @total_rise + @lower_flooring - @upper_flooring }

// How far the ceiling is above the finished lower floor.
pub fn Job.height_of(self, ceiling: Ceiling) -> Int {
  @total_rise - @upper_flooring - ceiling.thickness
}

// How much is cut off the stringer's foot. Each tread will raise its step, and the flooring will
// raise the floor round the stringer, which stands on the subfloor.
pub fn Job.drop(self) -> Int { @tread_thickness - @lower_flooring }

// The whole thickness that's laid on a landing's deck.
pub fn Job.landing_thickness(self) -> Length {
  if @turn?.flooring is some(flooring) { flooring } else { @tread_thickness }
}

// How far the finished landing goes up when its deck is set to the nearest mark.
pub fn Job.landing_lift(self) -> Int {
  claim 2 * result.abs() <= @tape.mark
  claim if @turn?.flooring is none { result == 0 }

  shift = @tread_thickness - @landing_thickness()
  @tape.round(shift) - shift
}

// How far a nosing stands out from the upright cut of its notch.
pub fn Job.overhang(self) -> Int { @riser_thickness + @nosing }
