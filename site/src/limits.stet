// Holds a stair to the carpenter's limits.
import ./clearances { can_stand, has_foot_length, has_headroom, has_throat }
import ./stair { Stair }

pub table Limit | label: Str        | is_maximum: Bool | depends_on_depth: Bool {
  min_height    | "Min step height" | false            | false
  max_height    | "Max step height" | true             | false
  min_depth     | "Min step depth"  | false            | true
  max_depth     | "Max step depth"  | true             | true
  room          | "Floor space"     | true             | true
  headroom      | "Min headroom"    | false            | true
  throat        | "Min throat"      | false            | true
  foot_length   | "Min foot length" | false            | true

  // Nobody enters this one, but a stringer with no foot can't be built.
  foot          | "Stringer foot"   | false            | true
}

pub data Check { limit: Limit, actual: Int, allowed: Int }

// How much there is to spare, which is negative if the limit is broken.
pub fn Check.margin(self) -> Int {
  if @limit.is_maximum { @allowed - @actual } else { @actual - @allowed }
}

// This is none if the carpenter has given no figure for the limit.
pub fn check(stair: Stair, limit: Limit) -> Check? {
  job = stair.job
  (actual, allowed): (Int, Int) = match limit {
    :min_height => (stair.steps.shortest, job.min_height)
    :max_height => (stair.steps.tallest, job.max_height)
    :min_depth => (stair.depth, job.min_depth)
    :max_depth => (stair.depth, job.max_depth)
    :room => (stair.floor_needed(), job.room)
    :headroom => {
      ceiling = try job.ceiling
      (stair.headroom(ceiling), ceiling.min_headroom)
    }
    :throat => (stair.throat(), job.min_throat)
    :foot_length => (stair.foot_length(), job.min_foot_length)
    :foot => return none
  }

  Check { limit, actual, allowed }
}

pub fn breaks(stair: Stair, limit: Limit) -> Bool {
  claim result == not keeps(stair, limit)

  if limit == :foot { return not stair.has_foot() }

  // Some wood has to be left, even if none was asked for.
  if limit == :throat and stair.job.min_throat == 0 { return stair.throat() <= 0 }
  check(stair, limit) is some(made) and made.margin() < 0
}

// A limit is named if, and only if, the stair breaks it.
pub fn broken_by(stair: Stair) -> List<Limit> {
  claim every limit: Limit { result.has(limit) == not keeps(stair, limit) }
  claim result.is_empty() == fits(stair)

  // However loose the limits are, a stair that's said to fit has marks to cut it by.
  claim if result.is_empty() { stair.top_flight().can_be_cut() }

  Limit.all.filter(limit => breaks(stair, limit))
}

// What each limit means, stated apart from the code that checks it.
pub spec fn keeps(stair: Stair, limit: Limit) -> Bool {
  (job, count) = (stair.job, stair.steps.heights.size)
  match limit {
    :min_height => every height in stair.steps.heights { height >= job.min_height }
    :max_height => every height in stair.steps.heights { height <= job.max_height }
    :min_depth => stair.depth >= job.min_depth
    :max_depth => stair.depth <= job.max_depth
    :room => (count - 1) * stair.depth + job.riser_thickness + job.nosing <= job.room
    :headroom => if job.ceiling is some(ceiling) {
      has_headroom(stair, ceiling, ceiling.min_headroom)
    } else {
      true
    }
    :throat => has_throat(stair, 0, count, max(job.min_throat, 1))
    :foot_length => has_foot_length(stair, 0, count, job.min_foot_length)
    :foot => can_stand(stair, 0, count)
  }
}

pub spec fn fits(stair: Stair) -> Bool {
  every limit: Limit { keeps(stair, limit) }
}
