// Measures a flight's stringer as it's cut.
import ./flight { Flight }
import ./role { Edge }

// How far the top level cut is above the top of the edge that it meets, which is usually negative.
pub fn top_cut(flight: Flight) -> Int {
  flight.stair.notch_height(flight.top - 1) - Edge(flight).height
}

// How far that cut is above the edge's underside, which is the ceiling, if there's one to go by.
pub fn bearing(flight: Flight) -> Int? { top_cut(flight) + try Edge(flight).depth }
