// The stair from the side, to scale, climbing from left to right.
import ./drawing { Block, Dimension, Line, Point, points_text }
import ./job { Ceiling }
import ./limits { breaks }
import ./stair { Stair }
import ./stringer
import ./tape { mm }
import ./wording { shown_headroom }

const person_height = 1800 * mm
const least_margin = 90.0
const space_above = 100.0
const space_below = 96.0
const tallest_picture = 430.0

// Places the stair in the picture. `origin` is on the finished lower floor, under the upper one's
// edge.
type Frame { origin: Point, scale: F64 }

fn Frame.new(stair: Stair) -> Frame {
  // The end of a much longer room is left out, or the stair would be tiny.
  room = min(stair.job.room, stair.floor_needed() * 3 / 2)
  across = F64(max(max(stair.top_flight().line_end(), room), stair.job.ceiling?.opening else 0))
  up = F64(stair.job.rise + stair.job.lower_flooring)
  scale = min((drawing.width - 2.0 * least_margin) / across, tallest_picture / up)
  Frame {
    origin: Point {
      x: (drawing.width + across * scale) / 2.0,
      y: space_above + F64(stair.job.rise) * scale,
    },
    scale,
  }
}

fn Frame.at(self, out: Int, height: Int) -> Point {
  @origin.moved(-F64(out) * @scale, -F64(height) * @scale)
}

fn Frame.left(self, height: Int) -> Point { Point { ..@at(0, height), x: -2.0 } }

fn Frame.right(self, height: Int) -> Point { Point { ..@at(0, height), x: drawing.width + 2.0 } }

pub view SideView(stair: Stair) {
  live frame = Frame(stair)

  <svg
    class="drawing side-view"
    viewBox="0 0 {drawing.width} {@frame.at(0, -stair.job.lower_flooring).y + space_below}"
    role="img"
    aria-label="The stair of {stair.count()} steps, from the side"
  >
    if stair.job.ceiling is some(ceiling) {
      <ClearSpace stair={stair} ceiling={ceiling} frame={@frame}/>
    }
    <Floors stair={stair} frame={@frame}/>
    <Steps stair={stair} frame={@frame}/>
    <Dimensions stair={stair} frame={@frame}/>
    if stair.job.ceiling is some(ceiling) {
      <Headroom stair={stair} ceiling={ceiling} frame={@frame}/>
    }
  </svg>
}

view Floors(stair: Stair, frame: Frame) {
  <pattern
    id="hatching"
    width="8"
    height="8"
    patternUnits="userSpaceOnUse"
    patternTransform="rotate(45)"
  >
    <rect width="8" height="8"/>
    <line x1="4" y1="0" x2="4" y2="8"/>
  </pattern>
  <g>
    job = stair.job
    subfloor = frame.left(-job.lower_flooring)
    <Block
      class="structure"
      from={subfloor}
      to={frame.right(-job.lower_flooring).moved(0.0, 16.0)}
    />
    <Block class="flooring" from={subfloor} to={frame.right(0)}/>

    deck = job.rise - job.upper_flooring
    if job.ceiling is some(ceiling) {
      <Block class="structure" from={frame.right(deck)} to={frame.at(0, job.height_of(ceiling))}/>
      <Block
        class="structure ceiling"
        from={frame.left(deck)}
        to={frame.at(ceiling.opening, job.height_of(ceiling))}
      />
      <Block class="flooring" from={frame.left(deck)} to={frame.at(ceiling.opening, job.rise)}/>
    } else {
      <Block class="structure" from={frame.right(deck)} to={frame.at(0, -job.lower_flooring)}/>
    }
    <Block class="flooring" from={frame.right(deck)} to={frame.at(job.overhang(), job.rise)}/>
  </g>
}

view Steps(stair: Stair, frame: Frame) {
  <g>
    job = stair.job
    front = stair.top_flight().run()
    corners = stringer.outline(stair.top_flight())
      .map(((run, height)) => frame.at(front - run, height - job.lower_flooring))
    <polygon class="stringer" points={points_text(corners)}/>
    for step in 1..=stair.count() {
      cut = stair.top_flight().nosing_out(step) - job.overhang()
      (below, level) = (stair.steps.level(step - 1), stair.steps.level(step))
      <Block
        class="riser"
        from={frame.at(cut, below)}
        to={frame.at(cut + job.riser_thickness, level)}
      />
      if step < stair.count() {
        nosing = frame.at(stair.top_flight().nosing_out(step), level)
        <Block
          class="tread"
          from={nosing}
          to={frame.at(cut - stair.depth, level - job.tread_thickness)}
        />

        // Numbers would run together on a very long stair.
        if F64(stair.depth) * frame.scale > 30.0 {
          corner = frame.at(cut, level - job.tread_thickness)
          <text class="step-number" x={corner.x + 12.0} y={corner.y + 15.0}>"{step}"</text>
        }
      }
    }
  </g>
}

view Dimensions(stair: Stair, frame: Frame) {
  <g>
    job = stair.job
    top = frame.at(0, job.rise)
    <Dimension
      from={frame.origin.moved(55.0, 0.0)}
      to={top.moved(55.0, 0.0)}
      label="{job.tape.show(job.rise)} rise"
    />
    <Dimension
      from={frame.at(stair.floor_needed(), -job.lower_flooring).moved(0.0, 84.0)}
      to={frame.at(0, -job.lower_flooring).moved(0.0, 84.0)}
      label="{job.tape.show(stair.floor_needed())} of floor"
    />
    if job.ceiling is some(ceiling) {
      <Dimension
        from={frame.at(ceiling.opening, job.rise).moved(0.0, -40.0)}
        to={top.moved(0.0, -40.0)}
        label="{job.tape.show(ceiling.opening)} opening"
      />
    }
    <RoomEnd stair={stair} frame={frame}/>
  </g>
}

view RoomEnd(stair: Stair, frame: Frame) {
  (end, label) = (frame.at(stair.job.room, 0), "End of floor space")

  if breaks(stair, :room) {
    // The steps are in the way, so it's marked under the floor.
    under = frame.at(stair.job.room, -stair.job.lower_flooring).moved(0.0, 25.0)
    <g class="room-end broken">
      <Line from={end} to={under}/>
      <text x={under.x} y={under.y + 17.0}>{label}</text>
    </g>
  } else {
    <g class="room-end">
      <Line from={end} to={end.moved(0.0, -130.0)}/>
      <text x="8" y="-8" transform="translate({end.x} {end.y}) rotate(-90)">{label}</text>
    </g>
  }
}

// The space over the nosings that has to stay clear, and someone passing through it, for scale.
view ClearSpace(stair: Stair, ceiling: Ceiling, frame: Frame) {
  <g>
    // It goes on over the floor if the opening does, so that it always reaches the tightest place.
    underfoot = [
      frame.at(max(ceiling.opening, stair.top_flight().line_end()), 0),
      frame.at(stair.top_flight().line_end(), 0),
      frame.at(stair.floor_needed(), stair.steps.level(1)),
      frame.at(stair.job.overhang(), stair.job.rise),
    ]
    overhead = underfoot.map(point => point.moved(0.0, -F64(ceiling.min_headroom) * frame.scale))
    <g class="clear-space" class.broken={breaks(stair, :headroom)}>
      <polygon points={points_text(overhead.reversed() + underfoot)}/>
      <polyline points={points_text(underfoot)}/>
      <polyline points={points_text(overhead)}/>
    </g>

    // The person stands a little way up from the tightest place, so as not to hide its mark.
    step = (stair.count() - ceiling.opening / stair.depth + 1).clamp(1, stair.top_flight().treads())
    feet = frame.at(stair.top_flight().nosing_out(step) - stair.depth / 2, stair.steps.level(step))
    size = F64(person_height) * frame.scale
    if size < feet.y { <Person feet={feet} size={size}/> }
  </g>
}

view Person(feet: Point, size: F64) {
  <g class="person" transform="translate({feet.x} {feet.y}) scale({size / 180.0})">
    <ellipse cx="2" cy="-168" rx="10" ry="12"/>
    <path d="M-4-154C-15-149-15-130-11-110C-10-103-15-96-13-84L-8-50C-11-38-9-22-8-10L-10 0H14C14-5 5-5 2-10L5-48C9-62 12-80 11-95C11-108 14-122 13-134C12-144 8-149 4-154Z"/>
  </g>
}

view Headroom(stair: Stair, ceiling: Ceiling, frame: Frame) {
  <g class="headroom" class.broken={breaks(stair, :headroom)}>
    tape = stair.job.tape
    low = frame.at(ceiling.opening, stair.top_flight().nosing_line(ceiling.opening))
    high = frame.at(ceiling.opening, stair.job.height_of(ceiling))
    <Line from={low} to={high}/>
    <circle cx={low.x} cy={low.y} r="5"/>
    <circle cx={high.x} cy={high.y} r="5"/>
    <text y="-12" transform="translate({low.x} {(low.y + high.y) / 2.0}) rotate(-90)">
      "{tape.show(shown_headroom(stair, ceiling))} headroom"
    </text>
  </g>
}
