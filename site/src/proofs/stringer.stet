part of stringer

// Each level cut up to this long ends inside a board that's pitched for this rise.
spec fn reaches_back(flight: Flight, rise: Int, most: Int) -> Bool {
  stair = flight.stair
  every length in 0..=most {
    ends_in_board(front_cut(stair, flight.bottom), length, rise, stair.depth, stair.job.board_width)
  }
}

proof fn foot_is_at_least(flight: Flight, least: Int) {
  require can_stand(flight.stair, flight.bottom, flight.top) and least <= flight.run()
  require every rise in marked_rises(flight.stair, flight.bottom, flight.top) {
    reaches_back(flight, rise, least)
  }

  claim every length: Int {
    if length <= least {
      has_foot_length(flight.stair, flight.bottom, flight.top, length)
    }
  }
}

// Each level cut that's any longer, up to the whole run, leaves a board that's pitched for this
// rise.
spec fn leaves_board(flight: Flight, rise: Int, most: Int) -> Bool {
  stair = flight.stair
  every length in most + 1..=flight.run() {
    not ends_in_board(
      front_cut(stair, flight.bottom),
      length,
      rise,
      stair.depth,
      stair.job.board_width,
    )
  }
}

proof fn foot_is_at_most(flight: Flight, most: Int) {
  require most >= 0
  require every rise in marked_rises(flight.stair, flight.bottom, flight.top) {
    leaves_board(flight, rise, most)
  }

  claim every length: Int {
    if most <= length {
      foot_ends_within(flight.stair, flight.bottom, flight.top, length)
    }
  }
}
