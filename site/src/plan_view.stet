// A turn from above, to scale. The lower flight climbs up the picture, toward the wall.
import ./drawing { Block, Dimension, Line, Point }
import ./job { Turn }
import ./limits { breaks }
import ./stair { Stair }
import ./wording

const margin = 110.0
const floor_strip = 44.0
const tallest_picture = 460.0

// This is fixed, so that the sliders under the picture stay put as they're moved.
const height = margin + tallest_picture + 50.0

// The room that "↑ Up" takes on a phone, where it's largest.
const way_up_width = 96.0
const way_up_height = 46.0

// Places the stair in the picture. `origin` is where the wall meets the upper floor's edge, and
// `hand` is -1 for a mirror image.
type Frame { origin: Point, scale: F64, hand: F64 }

fn Frame.new(stair: Stair, turn: Turn) -> Frame {
  job = stair.job
  (out, side) = (stair.floor_needed(), stair.side_needed(turn))
  side_opening = if job.ceiling is none { 0 } else { turn.side_opening }

  // A much longer space or opening runs off the picture, or the stair would be tiny.
  most = 2 * max(out, side)
  across = F64(max(job.room, job.ceiling?.opening else 0).clamp(out, most))
  down = F64(max(turn.side_room, side_opening).clamp(side, most))
  scale = min((drawing.width - 2.0 * margin) / across, tallest_picture / down)
  hand = if turn.goes_left { 1.0 } else { -1.0 }
  x = (drawing.width - hand * (across * scale - margin - floor_strip)) / 2.0
  Frame { origin: Point { x, y: margin }, scale, hand }
}

// What's beyond the picture is put just outside it, so that its label still shows.
fn Frame.at(self, out: Int, side: Int) -> Point {
  point = @origin.moved(@hand * F64(out) * @scale, F64(side) * @scale)
  Point { x: point.x.clamp(-10.0, drawing.width + 10.0), y: min(point.y, height + 10.0) }
}

// Two opposite corners of what can be seen of a step from above.
fn Frame.step(self, stair: Stair, turn: Turn, step: Int) -> (Point, Point) {
  (lower, upper) = (stair.first_flight(), stair.top_flight())
  if step == stair.count() {
    return (@origin.moved(-@hand * floor_strip, 0.0), @at(upper.nosing_out(step), turn.width))
  }

  if step > stair.landing {
    return (@at(upper.nosing_out(step + 1), 0), @at(upper.nosing_out(step), turn.width))
  }

  back = if step == stair.landing { 0 } else { turn.width + lower.nosing_out(step + 1) }
  (@at(upper.length(), back), @at(stair.floor_needed(), turn.width + lower.nosing_out(step)))
}

// The middle of the top of "↑ Up", as near to the first step as the lines allow. Two lines meet at
// the far corner of the space, and two at that of the opening.
fn Frame.way_up(self, stair: Stair, turn: Turn) -> Point {
  var corners: List<Point> = [@at(stair.job.room, turn.side_room)]
  if stair.job.ceiling is some(ceiling) { corners.push(@at(ceiling.opening, turn.side_opening)) }
  foot = @at(stair.floor_needed() - turn.width / 2, stair.side_needed(turn))

  var y = foot.y
  for corner in corners.sorted_by(it => it.y) {
    if y < corner.y < y + way_up_height { y = corner.y }
  }

  // It goes beside any that run on down past it, on the stair's side of the upper floor's edge.
  half = way_up_width / 2.0
  uprights = corners.filter(it => it.y > y).map(it => it.x) + [@origin.x]
  places = [foot.x] + uprights.flat_map(line => [line - half, line + half])
  x = places
    .filter(x => half <= x <= drawing.width - half and @hand * (x - @origin.x) > 0.0)
    .filter(x => uprights.all(line => x <= line - half or line + half <= x))
    .min_by(x => (x - foot.x).abs())
  Point { x: x else panic("three lines can't fill the picture"), y }
}

pub view PlanView(stair: Stair, turn: Turn) {
  live frame = Frame(stair, turn)

  <svg
    class="drawing plan-view"
    viewBox="0 0 {drawing.width} {height}"
    role="img"
    aria-label="The stair from above, turning {wording.direction(turn)} at step {stair.landing}"
  >
    <Block
      class="structure"
      from={Point { x: -2.0, y: margin - 14.0 }}
      to={Point { x: drawing.width + 2.0, y: margin }}
    />
    <Steps stair={stair} turn={turn} frame={@frame}/>
    if stair.job.ceiling is some(ceiling) {
      <g class="opening">
        tape = stair.job.tape
        corner = @frame.at(ceiling.opening, turn.side_opening)
        <Block from={@frame.origin} to={corner}/>
        <Extents
          frame={@frame}
          corner={corner}
          gap={40.0}
          out="{tape.show(ceiling.opening)} opening"
          side="{tape.show(turn.side_opening)} side opening"
        />
      </g>
    }
    <Space stair={stair} turn={turn} frame={@frame}/>
    <Numbers stair={stair} turn={turn} frame={@frame}/>
    label = @frame.way_up(stair, turn)
    <text class="way-up" x={label.x} y={label.y} dy="1.1em">"↑ Up"</text>
  </svg>
}

view Steps(stair: Stair, turn: Turn, frame: Frame) {
  for step in 1..=stair.count() {
    (from, to) = frame.step(stair, turn, step)
    is_level = step == stair.landing or step == stair.count()
    <g id="step-{step}" class="step" class.level={is_level}><Block from={from} to={to}/></g>
  }
}

view Numbers(stair: Stair, turn: Turn, frame: Frame) {
  for step in 1..=stair.count() {
    (from, to) = frame.step(stair, turn, step)
    room = 0.75 * min((to.x - from.x).abs(), to.y - from.y)
    <text
      class="step-label"
      x={(from.x + to.x) / 2.0}
      y={(from.y + to.y) / 2.0}
      style.font-size="min(1.1em, {room}px)"
    >
      "{step}"
    </text>
  }
}

view Space(stair: Stair, turn: Turn, frame: Frame) {
  <g class="space">
    (room, tape) = (stair.job.room, stair.job.tape)
    corner = frame.at(room, turn.side_room)
    <g class="room-end" class.broken={breaks(stair, :room)}>
      <Line from={frame.at(room, 0)} to={corner}/>
    </g>
    <g class="room-end" class.broken={breaks(stair, :side_room)}>
      <Line from={frame.at(0, turn.side_room)} to={corner}/>
    </g>
    <Extents
      frame={frame}
      corner={corner}
      gap={0.0}
      out="{tape.show(room)} floor space"
      side="{tape.show(turn.side_room)} side space"
    />
  </g>
}

// How far a corner is from the upper floor's edge and from the wall, written behind each of those.
view Extents(frame: Frame, corner: Point, gap: F64, out: Str, side: Str) {
  start = frame.origin.moved(0.0, -26.0 - gap)
  (left, right) = (min(start.x, corner.x), max(start.x, corner.x))

  <Dimension from={Point { ..start, x: left }} to={Point { ..start, x: right }} label={out}/>

  // Its label goes on the side that's away from the stair, and far enough down not to be cut off.
  top = frame.origin.moved(-frame.hand * (floor_strip + 14.0 + gap), 0.0)
  bottom = Point { ..top, y: corner.y }
  (from, to) = if frame.hand > 0.0 { (bottom, top) } else { (top, bottom) }

  drop = max(160.0 - (bottom.y - top.y) / 2.0, 0.0)

  <Dimension from={from} to={to} label={side} shift={-frame.hand * drop}/>
}
