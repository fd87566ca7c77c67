// A slow, plain stair builder, written from README.md, for other tests to compare with.
//
// It takes only the heights of the notches and the deck from the real code, and measures what
// they'd build. Don't have it call anything else there, or one slip would be in both. Heights are
// from the lower subfloor.
import ./job { Ceiling, Job }
import ./limits { Limit }
import ./marks { layout_marks }
import ./stair { Stair }
import ./tape { inch, mm }

// `surfaces` has the finished lower floor, each tread or landing, and the finished upper floor.
pub data Model {
  job: Job,
  surfaces: List<Int>,
  depth: Int,
  landing: Int? = none,

  // The height that a turn's step onto its landing has in the straight stair.
  straight_step: Int = 0,
}

pub fn Model.new(stair: Stair) -> Model {
  job = stair.job
  var surfaces: List<Int> = [job.lower_flooring], standing_on = 0, landing: Int? = none
  for mark in layout_marks(stair)[..stair.count() - 1] {
    if mark.notch_height is none { (standing_on, landing) = (stair.deck_height(), mark.step) }
    surfaces.push(
      standing_on + match mark.notch_height {
        some(height) => height + job.tread_thickness
        none => on_deck(job)
      }
    )
  }

  surfaces.push(job.lower_flooring + job.total_rise)
  var model = Model { job, surfaces, depth: stair.depth, landing }
  if landing is some(step) {
    model.straight_step = model.straightened().heights()[step - 1]
  }

  model
}

fn on_deck(job: Job) -> Int { job.turn?.flooring else job.tread_thickness }

pub fn Model.count(self) -> Int { @surfaces.size - 1 }

fn Model.heights(self) -> List<Int> {
  List.filled_by(@count(), below => @surfaces[below + 1] - @surfaces[below])
}

// Each flight as a straight stair, whose heights are from what its stringer stands on.
pub fn Model.flights(self) -> List<Model> {
  landing = @landing else return [self]
  deck = @surfaces[landing] - on_deck(@job)
  [
    Model { job: @job, surfaces: @surfaces[..landing + 1], depth: @depth },
    Model { job: @job, surfaces: @surfaces[landing..].map(it => it - deck), depth: @depth },
  ]
}

// Each flight as its stringer is marked out. A lower one's last step is the straight stair's.
pub fn Model.stringers(self) -> List<Model> {
  var flights = @flights()
  if @landing is some(step) {
    flights[0].surfaces[step] = @surfaces[step - 1] + @straight_step
  }

  flights
}

// From each of a stringer's ticks to the next.
fn Model.rises(self) -> List<Int> { @heights()[1..] }

fn Model.first_nosing(self) -> Int { (@count() - 1) * @depth + @job.riser_thickness + @job.nosing }

// The floor space that it takes, and then any side space.
pub fn Model.spaces(self) -> List<Int> {
  @flights().reversed().map(flight => flight.first_nosing() + (@job.turn?.width else 0))
}

// Starts a step away from a flight, and walks up the line of the nosings for as long as the ceiling
// is overhead.
fn Model.climb_under(self, opening: Int) -> F64 {
  var ahead = max(@first_nosing() + @depth - opening, 0), climbed = 0.0
  for height in @heights() {
    walked = min(ahead, @depth)
    climbed += F64(height * walked) / F64(@depth)
    ahead -= walked
  }

  climbed
}

pub fn Model.headroom(self, ceiling: Ceiling) -> F64 {
  overhead = @surfaces[@count()] - @job.upper_flooring - ceiling.thickness
  (some(turn), some(landing)) =
    (@job.turn, @landing) else return F64(overhead - @surfaces[0]) - @climb_under(ceiling.opening)

  if ceiling.opening < @spaces()[0] {
    F64(overhead - @surfaces[landing]) - @flights()[1].climb_under(ceiling.opening)
  } else {
    F64(overhead - @surfaces[0]) - @flights()[0].climb_under(turn.side_opening - turn.width)
  }
}

// How far an upright cut goes into a board that's pitched for this rise.
fn Model.reach(self, cut: Int, rise: Int) -> F64 {
  F64(cut) * F64(@depth) / F64(rise * rise + @depth * @depth).sqrt()
}

pub fn Model.throat(self) -> F64 {
  var deepest = 0.0
  for rise in @rises() { deepest = max(deepest, @reach(rise, rise)) }
  F64(@job.board_width) - deepest
}

fn Model.stands(self) -> Bool {
  front = @surfaces[1] - @job.tread_thickness
  front > 0 and @rises().all(rise => F64(@job.board_width) - @reach(front, rise) >= 1.0)
}

// The foot's length for each rise that the board could be pitched for.
pub fn Model.feet(self) -> List<F64> {
  if not @stands() { return [0.0] }
  (front, run) = (@surfaces[1] - @job.tread_thickness, F64((@count() - 1) * @depth))
  @rises().map(rise => {
    slope = F64(rise * rise + @depth * @depth).sqrt()
    min((F64(@job.board_width) * slope - F64(front * @depth)) / F64(rise), run)
  })
}

pub fn Model.shortest_foot(self) -> F64 { @feet().min() else panic("a stringer has a rise") }

pub fn Model.is_thin_under_first_tread(self) -> Bool {
  @stands() and @throat() >= 1.0 and @surfaces[1] - @job.tread_thickness < @job.min_throat
}

// How far the top level cut is above any ceiling.
fn Model.bearing(self) -> Int? {
  underside = @surfaces[@count()] - @job.upper_flooring - (try @job.ceiling).thickness
  @surfaces[@count() - 1] - @job.tread_thickness - underside
}

pub fn Model.ends_under_ceiling(self) -> Bool { @bearing() is some(gap) and gap <= 0 }

pub fn Model.needs_hanger(self) -> Bool {
  @bearing() is some(gap) and gap < if @job.tape == :millimeter { 38 * mm } else { 3 * inch / 2 }
}

pub fn Model.broken(self) -> List<Limit> {
  (job, stringers, spaces) = (@job, @stringers(), @spaces())
  Limit.all.filter(limit => match limit {
    :min_height => @heights().any(height => height < job.min_height)
    :max_height => @heights().any(height => height > job.max_height)
    :min_depth => @depth < job.min_depth
    :max_depth => @depth > job.max_depth
    :room => spaces[0] > job.room
    :side_room => job.turn is some(turn) and spaces[1] > turn.side_room
    :headroom => job.ceiling is some(ceiling) and @headroom(ceiling) < F64(ceiling.min_headroom)
    :throat => stringers.any(it => it.throat() < F64(max(job.min_throat, 1)))
    :foot_length => stringers.any(it => it.shortest_foot() < F64(job.min_foot_length))
    :standing => stringers.any(it => not it.stands())
  })
}

pub fn Model.discomfort(self) -> Int {
  (pace, step) = if @job.tape == :millimeter { (630 * mm, 175 * mm) } else { (25 * inch, 7 * inch) }
  height = @heights().sum() / @count()
  (height + height + @depth - pace).abs() + (height - step).abs()
}

// The stair with the same count and no turn.
pub fn Model.straightened(self) -> Model {
  Model { ..Model(Stair(Job { ..@job, turn: none }, @count(), mm)), job: @job, depth: @depth }
}

// Makes one step of a straight stair into a landing, on a deck that's set to the nearest mark.
pub fn Model.with_nearest_deck(self, landing: Int) -> Model {
  var model = Model { ..self, landing, straight_step: @heights()[landing - 1] }
  marks = F64(@surfaces[landing] - on_deck(@job)) / F64(@job.tape.mark)
  model.surfaces[landing] = (marks + 0.5).floor().to_int_clamped() * @job.tape.mark + on_deck(@job)
  model
}

pub fn Model.is_even(self) -> Bool {
  heights = @heights().sorted()
  heights[heights.size - 1] - heights[0] <= @job.tape.mark
}

// If the steps are uneven, this moves everything between the tallest and the shortest by a mark.
fn Model.evened(self, landing: Int) -> Model {
  if @is_even() { return self }
  heights = @heights()
  steps = List
    .filled_by(@count(), index => index + 1)
    .sorted_by(step => ((2 * step - 2 * landing - 1).abs(), -step))
  tall = steps.max_by(step => heights[step - 1]) else panic("a stair has steps")
  short = steps.min_by(step => heights[step - 1]) else panic("a stair has steps")
  var model = copy self
  for step in tall..short { model.surfaces[step] -= @job.tape.mark }
  for step in short..tall { model.surfaces[step] += @job.tape.mark }
  model
}

// The same count with each landing, from the nearest to halfway, and the lower of two first.
pub fn Model.with_each_landing(self) -> List<Model> {
  if @landing is none { return [self] }
  straight = @straightened()
  List
    .filled_by(@count() - 3, index => index + 2)
    .sorted_by(step => ((2 * step - @count()).abs(), step))
    .map(landing => straight.with_nearest_deck(landing).evened(landing))
}

// In marks. The limits on height and depth are left out, since the landing doesn't change them.
pub fn Model.total_shortfall(self) -> Int {
  job = @job
  var throat = 0.0, foot = 0.0
  for flight in @stringers() {
    throat = max(throat, F64(job.min_throat) - flight.throat())
    foot = max(foot, F64(job.min_foot_length) - flight.shortest_foot())
  }

  var gaps: List<F64> = [throat, foot, F64(@spaces()[0] - job.room)]
  if job.turn is some(turn) { gaps.push(F64(@spaces()[1] - turn.side_room)) }
  if job.ceiling is some(ceiling) { gaps.push(F64(ceiling.min_headroom) - @headroom(ceiling)) }
  gaps.filter(gap => gap > 0.0).sum(gap => (gap / F64(job.tape.mark)).ceil().to_int_clamped())
}

// Tries every step count and landing, with every depth on the tape from under the least to over the
// greatest.
pub fn all_that_fit(job: Job) -> List<Model> {
  var found = List<Model>()
  for count in (if job.turn is none { 2 } else { 4 })..=200 {
    // This only saves time, by passing over the counts whose steps are an inch out.
    if not (job.min_height - inch <= job.total_rise / count <= job.max_height + inch) { continue }
    var placings = Model(Stair(job, count, mm)).with_each_landing()
    for marks in job.min_depth / job.tape.mark - 2..=job.max_depth / job.tape.mark + 2 {
      for edit model in placings { model.depth = marks * job.tape.mark }
      if placings.first_where(it => it.broken().is_empty()) is some(fitting) { found.push(fitting) }
    }
  }

  found
}
