// When a stringer gets a note. None of these is a limit, or changes a recommendation.
import ./clearances { can_stand, front_cut, has_throat }
import ./flight { Flight }
import ./stair { Stair }
import ./stringer { bearing }
import ./tape { Unit, inch, mm }

// A stringer that has less than this of the upper floor's edge to bear on needs other support.
table least_bearing(unit: Unit) -> Int {
  :millimeters => 38 * mm
  :inches      => inch * 3 / 2
}

// With no ceiling, the upper floor's depth isn't known, so this is false.
pub fn misses_upper_floor(stair: Stair) -> Bool {
  // Going down from the finished upper floor, its edge ends before any of the stringer is reached.
  spec job = stair.job
  spec to_stringer = stair.steps.heights[stair.steps.heights.size - 1] + job.tread_thickness
  claim result
    == (job.ceiling is some(ceiling) and job.upper_flooring + ceiling.thickness <= to_stringer)

  bearing(stair.top_flight()) is some(gap) and gap <= 0
}

pub fn barely_meets_upper_floor(stair: Stair) -> Bool {
  // Going down from the finished upper floor, its edge ends soon after the stringer is reached.
  spec job = stair.job
  spec to_stringer = stair.steps.heights[stair.steps.heights.size - 1] + job.tread_thickness
  spec enough = if job.tape == :millimeter { 38 * mm } else { inch + inch / 2 }
  claim result
    == (job.ceiling is some(ceiling)
      and to_stringer < job.upper_flooring + ceiling.thickness < to_stringer + enough)

  bearing(stair.top_flight()) is some(gap) and 0 < gap < least_bearing(stair.job.tape.unit)
}

// That wood rests on the floor or the deck, so it's no limit.
pub fn is_thin_under_first_tread(flight: Flight) -> Bool {
  spec stair = flight.stair
  claim result
    == (can_stand(stair, flight.bottom, flight.top)
      and has_throat(stair, flight.bottom, flight.top, 1)
      and front_cut(stair, flight.bottom) < stair.job.min_throat)

  stringer.can_be_cut(flight) and stringer.first_notch(flight) < flight.stair.job.min_throat
}
