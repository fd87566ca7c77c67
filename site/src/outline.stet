// A stringer's shape, for the drawings.
import ./flight { Flight }
import ./stringer

// Says where a point of the standing stringer is once its board is laid flat. The point is given as
// its run from the front and its height above the foot.
pub type Tilt { sine: F64, cosine: F64, first_notch: Int }

pub fn Tilt.new(flight: Flight) -> Tilt {
  pitch = stringer.pitch(flight)
  Tilt { sine: pitch.sin(), cosine: pitch.cos(), first_notch: stringer.first_notch(flight) }
}

// From the board's lower end.
pub fn Tilt.along(self, run: Int, height: Int) -> F64 { F64(run) * @cosine + F64(height) * @sine }

// From the board's top edge.
pub fn Tilt.across(self, run: Int, height: Int) -> F64 {
  F64(run) * @sine + F64(@first_notch - height) * @cosine
}

// The corners of the stringer as it stands, each as its run from the front and its height above its
// foot.
pub fn outline(flight: Flight) -> List<(Int, Int)> {
  (depth, run, pitch) = (flight.stair.depth, flight.run(), stringer.pitch(flight))
  var corners: List<(Int, Int)> = [(0, 0)]
  for tread in 1..=flight.treads() {
    height = stringer.notch_height(flight, flight.bottom + tread)
    corners.extend([((tread - 1) * depth, height), (tread * depth, height)])
  }

  // The board's lower edge, if it went on, would pass this far below the front corner.
  below_front = F64(flight.stair.job.board_width) / pitch.cos() - F64(stringer.first_notch(flight))
  back = (F64(run) * pitch.tan() - below_front).round().to_int_clamped(0)
  heel = (below_front / pitch.tan()).round().to_int_clamped(0, run)
  corners + [(run, back), (heel, 0)]
}

// The first notch, counting from 1, whose throat lies wholly on the cut stringer. The foot can cut
// across a low notch's, and the last upright cut across a high one's.
pub fn notch_for_throat(flight: Flight) -> Int? {
  tilt = Tilt(flight)
  for notch in 1..flight.treads() {
    (run, height) =
      (notch * flight.stair.depth, stringer.notch_height(flight, flight.bottom + notch))
    wood = F64(flight.stair.job.board_width) - tilt.across(run, height)
    (down, back) = (wood * tilt.cosine, wood * tilt.sine)
    if wood > 0.0 and down <= F64(height) and back <= F64(flight.run() - run) { return notch }
  }

  none
}
