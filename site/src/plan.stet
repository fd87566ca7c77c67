// Finds the stairs that are worth considering for a job, and recommends one.
import ./job { Job }
import ./landings {
  has_gentlest_rises, place_landing, some_landing_suits, some_landing_works, suits_at,
  with_most_throat,
}
import ./limits { broken_by, fits }
import ./stair { Depth, Stair, can_land_at, landings_agree }
import ./steps { Count }
import ./tape { Unit, inch, mm }

part proofs/plan

// The trade's rules of thumb. They only rank the stairs that fit, and never rule one out.
pub table ideal_stride(unit: Unit) -> Int {
  :millimeters => 630 * mm
  :inches      => 25 * inch
}

pub table ideal_height(unit: Unit) -> Int {
  :millimeters => 175 * mm
  :inches      => 7 * inch
}

pub type Plan {
  pub readonly job: Job,

  // One stair for each step count, from the fewest steps to the most.
  pub readonly options: List<Stair>,
  pub readonly recommended: Stair?,

  // Whether the rise is within the limits on height. One step has no stringer, so it's no option.
  pub readonly allows_one_step: Bool,
}
  // A stair that breaks any of this job's limits is never recommended.
  claim if @recommended is some(stair) { stair.job == @job and fits(stair) }
  // A stair is recommended whenever one of the options fits.
  claim if @recommended is none {
    every stair in @options { not fits(stair) }
  }
  // It's one of the options, and no other that fits is more comfortable.
  claim if @recommended is some(best) {
    @options.has(best) and every stair in @options {
      if fits(stair) { is_as_good(best, stair) }
    }
  }
  // Each option is for this job, and has a depth on its tape. Their counts go up one at a time.
  claim not @options.is_empty() and every index, stair in @options {
    stair.job == @job
      and @job.tape.has_mark_at(stair.depth)
      and stair.count() == @options[0].count() + index
  }
  // Every count that could share the rise within the limits on height is accounted for, unless it's
  // too few for a turn.
  claim every count: Int {
    if count * @job.min_height <= @job.total_rise <= count * @job.max_height {
      (count == 1 and @allows_one_step)
        or (@job.turn is not none and 2 <= count <= 3)
        or any stair in @options { stair.count() == count }
    }
  }
  // Any other stair with the same count and landing differs only in its depth.
  claim every stair in @options { has_same_steps_at_any_depth(stair) }
  // If any depth on the tape would make a count fit with any landing, it's listed with the best of
  // them.
  claim every stair in @options { has_best_depth(stair) }
  // Of the landings that fit at that depth, it has the nearest to halfway, or the lower of two.
  claim every stair in @options { has_best_landing(stair) }

// The carpenter is never told that a count doesn't fit, or that no stair does, when one would.
pub proof fn no_stair_is_missed(plan: Plan, count: Count, depth: Depth, landing: Int) {
  require plan.job.tape.has_mark_at(depth) and can_land_at(plan.job, count, landing)
  claim if Stair(plan.job, count, depth) returns made {
    other = made.landing_at(landing)
    if fits(other) {
      is_listed = any stair in plan.options { stair.count() == count and is_as_good(stair, other) }
      is_listed and plan.recommended is some(best) and is_as_good(best, other)
    }
  }

  if Stair(plan.job, count, depth) returns made and fits(made.landing_at(landing)) {
    fitting_count_is_listed(plan, made.landing_at(landing))
  }
}

spec fn has_same_steps_at_any_depth(stair: Stair) -> Bool {
  every depth: Depth {
    if Stair(stair.job, stair.count(), depth) returns other {
      other.landing_at(stair.landing).steps == stair.steps
    }
  }
}

spec fn has_best_depth(stair: Stair) -> Bool {
  every depth: Depth {
    every landing: Int {
      if stair.job.tape.has_mark_at(depth) and can_land_at(stair.job, stair.count(), landing) {
        other = stair.at_depth(depth).landing_at(landing)
        if fits(other) { is_as_good(stair, other) }
      }
    }
  }
}

spec fn has_best_landing(stair: Stair) -> Bool {
  every landing: Int {
    if can_land_at(stair.job, stair.count(), landing) and fits(stair.landing_at(landing)) {
      (own, other) =
        ((2 * stair.landing - stair.count()).abs(), (2 * landing - stair.count()).abs())
      own < other or (own == other and stair.landing <= landing)
    }
  }
}

spec fn is_as_good(stair: Stair, other: Stair) -> Bool {
  fits(stair) and distance_from_ideal(stair) <= distance_from_ideal(other)
}

// README.md's rule for comfort, stated apart from the code that ranks by it.
spec fn distance_from_ideal(stair: Stair) -> Int {
  (pace, step) = if stair.job.tape == :millimeter {
    (630 * mm, 175 * mm)
  } else {
    (25 * inch, 7 * inch)
  }

  height = stair.job.total_rise / stair.steps.heights.size
  (2 * height + stair.depth - pace).abs() + (height - step).abs()
}

pub fn Plan.new(job: Job) -> Plan {
  claim result.job == job
  claim never panics
  claim terminates

  // The counts whose steps could be of an allowed height, and one more each way to show why not.
  fewest = (job.total_rise - 1) / max(job.min_height, job.max_height)
  most = job.total_rise / min(job.min_height, job.max_height) + 1
  first = max(fewest, job.fewest_steps())

  var options = List<Stair>()
  for count in first..=max(most, first) {
    invariant options.size == count - first
    invariant every index, stair in options { stair.count() == first + index }
    invariant every stair in options { stair.job == job and job.tape.has_mark_at(stair.depth) }
    invariant every stair in options {
      has_same_steps_at_any_depth(stair) and has_best_depth(stair)
    }

    invariant every stair in options { has_best_landing(stair) }

    options.push(design(job, count))
  }

  prove every count: Int {
    if count * job.min_height <= job.total_rise <= count * job.max_height {
      fewest <= count <= most
    }
  }

  prove every count in first..=most { options[count - first].count() == count }
  fitting = options.filter(stair => broken_by(stair).is_empty())

  // So the best of those is the best of all that fit.
  prove every stair in options { fits(stair) == fitting.has(stair) }
  allows_one_step = job.min_height <= job.total_rise <= job.max_height
  Plan { job, options, recommended: fitting.min_by(discomfort), allows_one_step }
}

// The recommended stair, or else the one that comes nearest to fitting.
pub fn Plan.nearest(self) -> Stair {
  if @recommended is some(stair) { return stair }
  @options.min_by(badness) else panic("a plan has options")
}

// Steps of the wrong height are the worst fault, since no change to the room can mend them.
fn badness(stair: Stair) -> (Bool, Int, Int) {
  broken = broken_by(stair)
  (broken.any(limit => not limit.depends_on_depth), broken.size, discomfort(stair))
}

// The least and greatest allowed depths that are on the tape. If none is, they're the wrong way
// round.
pub fn depth_range(job: Job) -> (Depth, Depth) {
  (job.tape.round_up(job.min_depth), job.tape.round_down(job.max_depth))
}

fn design(job: Job, count: Count) -> Stair {
  require count >= job.fewest_steps()
  claim result.job == job and result.count() == count
  claim job.tape.has_mark_at(result.depth)
  claim has_same_steps_at_any_depth(result)
  claim has_best_depth(result)
  claim has_best_landing(result)
  claim never panics

  var stair = with_most_throat(Stair(job, count, job.min_depth))
  spec first = stair
  stair.depth = best_depth(stair)
  best = place_landing(stair)
  prove every other: Stair {
    if other.job == job
        and other.count() == count
        and job.tape.has_mark_at(other.depth)
        and fits(other) {
      is_as_good(best, other)
    }
  } by {
    prove first.at_depth(other.depth).landing_at(other.landing) == other
    prove suits_at(first.at_depth(other.depth), other.landing)
    prove some_landing_suits(stair)
    landings_agree(best, other)
  }

  best
}

// The most comfortable depth that there's room for. If there's none, it's the least that's allowed,
// which shows by how little the stair misses.
fn best_depth(given: Stair) -> Depth {
  proved require has_gentlest_rises(given)
  claim given.job.tape.has_mark_at(result)
  claim every depth: Depth {
    (best, other) = (given.at_depth(result), given.at_depth(depth))
    if given.job.tape.has_mark_at(depth) and some_landing_suits(other) {
      some_landing_suits(best) and distance_from_ideal(best) <= distance_from_ideal(other)
    }
  }

  claim never panics

  tape = given.job.tape
  (shallowest, deepest) = depth_range(given.job)
  var stair = copy given, best = shallowest, least_discomfort = Int.max_value()
  stair.depth = shallowest
  prove every depth: Depth {
    if tape.has_mark_at(depth) and some_landing_suits(given.at_depth(depth)) {
      shallowest <= depth <= deepest
    }
  } by {
    fitting_depth_is_in_range(given.at_depth(depth), shallowest, deepest)
  }

  while stair.depth <= deepest {
    // Only the depth changes, and the best so far is as good as any shallower one that suits.
    invariant stair == given.at_depth(stair.depth)
    invariant tape.has_mark_at(stair.depth) and tape.has_mark_at(best)
    invariant if least_discomfort < Int.max_value() {
      found = given.at_depth(best)
      some_landing_suits(found) and least_discomfort == distance_from_ideal(found)
    }

    invariant every depth: Depth {
      tried = given.at_depth(depth)
      if depth < stair.depth and tape.has_mark_at(depth) and some_landing_suits(tried) {
        least_discomfort <= distance_from_ideal(tried)
      }
    }

    if discomfort(stair) < least_discomfort and some_landing_works(stair) {
      (best, least_discomfort) = (stair.depth, discomfort(stair))
    }

    stair.depth += tape.mark
  }

  best
}

fn discomfort(stair: Stair) -> Int {
  claim result == distance_from_ideal(stair)

  unit = stair.job.tape.unit
  (stair.stride() - ideal_stride(unit)).abs() + (stair.average_height() - ideal_height(unit)).abs()
}
