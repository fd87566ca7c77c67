// Finds the stairs that are worth considering for a job, and recommends one.
import ./job { Job }
import ./limits { Limit, breaks, broken_by, fits }
import ./stair { Depth, Stair }
import ./steps { Count }
import ./tape { Unit, inch, mm }

// The trade's rules of thumb. They only rank the stairs that fit, and never rule one out.
pub table ideal_stride(unit: Unit) -> Int {
  :millimeters => 630 * mm
  :inches      => 25 * inch
}

pub table ideal_height(unit: Unit) -> Int {
  :millimeters => 175 * mm
  :inches      => 7 * inch
}

pub type Plan {
  pub readonly job: Job,

  // One stair for each step count, from the fewest steps to the most.
  pub readonly options: List<Stair>,
  pub readonly recommended: Stair?,
}
  // A stair that breaks any of this job's limits is never recommended.
  claim if @recommended is some(stair) { stair.job == @job and fits(stair) }
  // A stair is recommended whenever one of the options fits.
  claim if @recommended is none {
    every stair in @options { not fits(stair) }
  }

pub fn Plan.new(job: Job) -> Plan {
  claim result.job == job

  // The counts whose steps could be of an allowed height, and one more each way to show why not.
  fewest = (job.rise - 1) / max(job.min_height, job.max_height)
  most = job.rise / min(job.min_height, job.max_height) + 1

  var options = List<Stair>()
  for count in max(fewest, 2)..=max(most, 2) { options.push(design(job, count)) }
  fitting = options.filter(stair => broken_by(stair).is_empty())
  Plan { job, options, recommended: fitting.min_by(discomfort) }
}

// The recommended stair, or else the one that comes nearest to fitting.
pub fn Plan.nearest(self) -> Stair {
  if @recommended is some(stair) { return stair }
  @options.min_by(badness) else panic("a plan has options")
}

// Steps of the wrong height are the worst fault, since no change to the room can mend them.
fn badness(stair: Stair) -> (Bool, Int, Int) {
  broken = broken_by(stair)
  (broken.any(limit => not limit.depends_on_depth), broken.size, discomfort(stair))
}

// The least and greatest allowed depths that are on the tape. If none is, they're the wrong way
// round.
pub fn depth_range(job: Job) -> (Depth, Depth) {
  (job.tape.round_up(job.min_depth), job.tape.round_down(job.max_depth))
}

// Gives the steps the most comfortable depth that there's room for. If there's none, they get the
// least that's allowed, which shows by how little the stair misses.
fn design(job: Job, count: Count) -> Stair {
  claim result.job == job and result.count() == count

  (shallowest, deepest) = depth_range(job)
  var stair = Stair(job, count, shallowest)
  var best_depth = shallowest, least_discomfort = Int.max_value()
  while stair.depth <= deepest {
    if discomfort(stair) < least_discomfort and depth_works(stair) {
      (best_depth, least_discomfort) = (stair.depth, discomfort(stair))
    }

    stair.depth += job.tape.mark
  }

  stair.depth = best_depth
  stair
}

fn depth_works(stair: Stair) -> Bool {
  not Limit.all.any(limit => limit.depends_on_depth and breaks(stair, limit))
}

fn discomfort(stair: Stair) -> Int {
  unit = stair.job.tape.unit
  (stair.stride() - ideal_stride(unit)).abs() + (stair.average_height() - ideal_height(unit)).abs()
}
