// Holds a stair to the carpenter's limits.
import ./clearances { can_stand, far_corner, has_foot_length, has_headroom, has_throat }
import ./stair { Stair }
import ./stringer
import ./tape { longest }

pub table Limit | label: Str        | is_maximum: Bool | depends_on_depth: Bool {
  min_height    | "Min step height" | false            | false
  max_height    | "Max step height" | true             | false
  min_depth     | "Min step depth"  | false            | true
  max_depth     | "Max step depth"  | true             | true
  room          | "Floor space"     | true             | true
  side_room     | "Side space"      | true             | true
  headroom      | "Min headroom"    | false            | true
  throat        | "Min throat"      | false            | true
  foot_length   | "Min foot length" | false            | true

  // Nobody enters this one, but a stringer that can't stand can't be built.
  standing      | "Stringer foot"   | false            | true
}

pub data Check { limit: Limit, actual: Int, allowed: Int }

// How much there is to spare, which is negative if the limit is broken.
pub fn Check.margin(self) -> Int {
  if @limit.is_maximum { @allowed - @actual } else { @actual - @allowed }
}

// This is none if the carpenter has given no figure for the limit.
pub fn check(stair: Stair, limit: Limit) -> Check? {
  claim if result is some(made) {
    made.actual.abs() <= 1000 * longest and 0 <= made.allowed <= longest
  }

  claim never panics

  job = stair.job
  (actual, allowed): (Int, Int) = match limit {
    :min_height => (stair.steps.shortest, job.min_height)
    :max_height => (stair.steps.tallest, job.max_height)
    :min_depth => (stair.depth, job.min_depth)
    :max_depth => (stair.depth, job.max_depth)
    :room => (stair.floor_needed(), job.room)
    :side_room => {
      turn = try job.turn
      (stair.side_needed(turn), turn.side_room)
    }
    :headroom => {
      ceiling = try job.ceiling
      (stair.headroom(ceiling), ceiling.min_headroom)
    }
    :throat => (stair.throat(), job.min_throat)
    :foot_length => (stair.shortest_foot(), job.min_foot_length)
    :standing => return none
  }

  Check { limit, actual, allowed }
}

pub fn breaks(stair: Stair, limit: Limit) -> Bool {
  claim result == not keeps(stair, limit)
  claim never panics

  if limit == :standing { return not stair.stands() }

  // Some wood has to be left, even if none was asked for.
  if limit == :throat and stair.job.min_throat == 0 { return stair.throat() <= 0 }
  check(stair, limit) is some(made) and made.margin() < 0
}

// A limit is named if, and only if, the stair breaks it.
pub fn broken_by(stair: Stair) -> List<Limit> {
  claim every limit: Limit { result.has(limit) == not keeps(stair, limit) }
  claim result.is_empty() == fits(stair)

  // However loose the limits are, a stair that's said to fit has marks to cut it by.
  claim if result.is_empty() {
    stringer.can_be_cut(stair.first_flight()) and stringer.can_be_cut(stair.top_flight())
  }

  // No step of a turn that's said to fit is outside the space, and nor is any of its landing.
  claim if result.is_empty() and stair.job.turn is some(turn) {
    every step in 1..=stair.count() {
      (out, side) = far_corner(stair, turn, step)
      out <= stair.job.room and side <= turn.side_room
    }
  }

  Limit.all.filter(limit => breaks(stair, limit))
}

// What each limit means, stated apart from the code that checks it.
pub spec fn keeps(stair: Stair, limit: Limit) -> Bool {
  (job, count, landing) = (stair.job, stair.steps.heights.size, stair.landing)
  match limit {
    :min_height => every height in stair.steps.heights { height >= job.min_height }
    :max_height => every height in stair.steps.heights { height <= job.max_height }
    :min_depth => stair.depth >= job.min_depth
    :max_depth => stair.depth <= job.max_depth
    :room => match job.turn {
      some(turn) => flight_length(stair, count - landing) + turn.width <= job.room
      none => flight_length(stair, count) <= job.room
    }
    :side_room => match job.turn {
      some(turn) => flight_length(stair, landing) + turn.width <= turn.side_room
      none => true
    }
    :headroom => if job.ceiling is some(ceiling) {
      has_headroom(stair, ceiling, ceiling.min_headroom)
    } else {
      true
    }
    :throat => has_throat(stair, 0, landing, max(job.min_throat, 1))
      and (job.turn is none or has_throat(stair, landing, count, max(job.min_throat, 1)))
    :foot_length => has_foot_length(stair, 0, landing, job.min_foot_length)
      and (job.turn is none or has_foot_length(stair, landing, count, job.min_foot_length))
    :standing =>
      can_stand(stair, 0, landing) and (job.turn is none or can_stand(stair, landing, count))
  }
}

spec fn flight_length(stair: Stair, steps: Int) -> Int {
  (steps - 1) * stair.depth + stair.job.riser_thickness + stair.job.nosing
}

pub spec fn fits(stair: Stair) -> Bool {
  every limit: Limit { keeps(stair, limit) }
}
