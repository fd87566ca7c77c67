// A flight and any landing from the side, to scale, climbing from left to right.
import ./drawing { Block, Dimension, Line, Point, points_text }
import ./flight { Flight }
import ./job { Ceiling }
import ./limits { breaks }
import ./outline { outline }
import ./role { DeckSpan, Span }
import ./rounding { shown_headroom }
import ./stair { Stair }
import ./stringer
import ./tape { mm }

const person_height = 1800 * mm
const least_margin = 90.0
const space_above = 100.0
const space_below = 96.0
const tallest_picture = 430.0

// How much of a flight's span has to be in the picture.
fn extent(flight: Flight) -> Int {
  span = Span(flight)

  // The end of a much longer room is left out, or the stair would be tiny.
  room = span.room.clamp(span.needed, span.needed * 3 / 2)
  max(max(span.stringer_top + flight.line_end(), room), span.opening else 0)
}

// Places a flight in the picture. `origin` is on the finished lower floor, where its span begins.
type Frame { origin: Point, scale: F64 }

// Both flights of a turn are drawn to one scale.
fn Frame.new(stair: Stair) -> Frame {
  across = F64(max(extent(stair.first_flight()), extent(stair.top_flight())))
  up = F64(stair.job.total_rise + stair.job.lower_flooring)
  scale = min((drawing.width - 2.0 * least_margin) / across, tallest_picture / up)
  Frame {
    origin: Point {
      x: (drawing.width + across * scale) / 2.0,
      y: space_above + F64(stair.job.total_rise) * scale,
    },
    scale,
  }
}

fn Frame.at(self, out: Int, height: Int) -> Point {
  @origin.moved(-F64(out) * @scale, -F64(height) * @scale)
}

fn Frame.left(self, height: Int) -> Point { Point { ..@at(0, height), x: -2.0 } }

fn Frame.right(self, height: Int) -> Point { Point { ..@at(0, height), x: drawing.width + 2.0 } }

pub view SideView(flight: Flight) {
  live span = Span(flight)
  live frame = Frame(flight.stair)

  // This one measures out from the stringer's top, as the flight does.
  live from_top = Frame { ..@frame, origin: @frame.at(@span.stringer_top, 0) }

  stair = flight.stair

  <svg
    class="drawing side-view side-{flight.role().name}"
    viewBox="0 0 {drawing.width} {@frame.at(0, -stair.job.lower_flooring).y + space_below}"
    role="img"
    aria-label="The {flight.role().subject} of {flight.count()} steps, from the side"
  >
    if flight.bottom == 0 { <Hatching/> }
    if stair.job.ceiling is some(ceiling) {
      <ClearSpace flight={flight} span={@span} ceiling={ceiling} frame={@from_top}/>
    }
    <Floors stair={stair} span={@span} frame={@frame}/>
    if @span.deck is some(deck) { <Landing stair={stair} deck={deck} frame={@frame}/> }
    <Steps flight={flight} frame={@from_top}/>
    <Dimensions stair={stair} span={@span} frame={@frame}/>
    if stair.job.ceiling is some(ceiling) and tightest_along(flight, ceiling) is some(out) {
      <Headroom flight={flight} ceiling={ceiling} out={out} frame={@from_top}/>
    }
  </svg>
}

// How far out the stair's tightest headroom is, unless it's over the other flight.
fn tightest_along(flight: Flight, ceiling: Ceiling) -> Int? {
  (tightest, out) = flight.stair.tightest_place(ceiling)
  if tightest.role() == flight.role() { out } else { none }
}

// One of these serves all the drawings.
view Hatching() {
  <pattern
    id="hatching"
    width="8"
    height="8"
    patternUnits="userSpaceOnUse"
    patternTransform="rotate(45)"
  >
    <rect width="8" height="8"/>
    <line x1="4" y1="0" x2="4" y2="8"/>
  </pattern>
}

view Floors(stair: Stair, span: Span, frame: Frame) {
  <g>
    job = stair.job
    subfloor = frame.left(-job.lower_flooring)
    <Block
      class="structure"
      from={subfloor}
      to={frame.right(-job.lower_flooring).moved(0.0, 16.0)}
    />
    <Block class="flooring" from={subfloor} to={frame.right(0)}/>

    top = job.total_rise - job.upper_flooring
    underside = if job.ceiling is some(ceiling) {
      job.height_of(ceiling)
    } else {
      -job.lower_flooring
    }
    if span.opening is some(opening) {
      <Block class="structure ceiling" from={frame.left(top)} to={frame.at(opening, underside)}/>
      <Block class="flooring" from={frame.left(top)} to={frame.at(opening, job.total_rise)}/>
    }
    if span.space.is_from_wall {
      <Block
        class="structure"
        from={frame.at(0, job.total_rise).moved(16.0, 0.0)}
        to={frame.at(0, -job.lower_flooring)}
      />
    } else {
      <Block class="structure" from={frame.right(top)} to={frame.at(0, underside)}/>
      <Block
        class="flooring"
        from={frame.right(top)}
        to={frame.at(job.overhang(), job.total_rise)}
      />
    }
  </g>
}

// How the deck is framed is up to the carpenter, so it's drawn as a plain box.
view Landing(stair: Stair, deck: DeckSpan, frame: Frame) {
  <g class="landing">
    (job, level) = (stair.job, stair.steps.level(stair.landing))
    DeckSpan { near, far, overhang } = deck
    corner = frame.at(near, level - job.landing_thickness())
    <Block class="platform" from={corner} to={frame.at(far, -job.lower_flooring)}/>
    <Block class="flooring" from={corner} to={frame.at(far + overhang, level)}/>
    if F64(far - near) * frame.scale > 110.0 {
      <text x={frame.at((near + far) / 2, 0).x} y={corner.y + 28.0}>"Landing"</text>
    }
  </g>
}

view Steps(flight: Flight, frame: Frame) {
  <g>
    (stair, job) = (flight.stair, flight.stair.job)
    base = stringer.base_height(flight) - job.lower_flooring
    corners = outline(flight).map(((run, height)) => frame.at(flight.run() - run, base + height))
    <polygon class="stringer" points={points_text(corners)}/>
    for step in flight.bottom + 1..=flight.top {
      cut = flight.nosing_out(step) - job.overhang()
      (below, level) = (stair.steps.level(step - 1), stair.steps.level(step))
      <Block
        class="riser"
        from={frame.at(cut, below)}
        to={frame.at(cut + job.riser_thickness, level)}
      />
      if step < flight.top {
        nosing = frame.at(flight.nosing_out(step), level)
        <Block
          class="tread"
          from={nosing}
          to={frame.at(cut - stair.depth, level - job.tread_thickness)}
        />

        // Numbers would run together on a very long stair.
        if F64(stair.depth) * frame.scale > 30.0 {
          corner = frame.at(cut, level - job.tread_thickness)
          <text class="step-number" x={corner.x + 12.0} y={corner.y + 15.0}>"{step}"</text>
        }
      }
    }
  </g>
}

view Dimensions(stair: Stair, span: Span, frame: Frame) {
  <g>
    job = stair.job
    top = frame.at(0, job.total_rise)
    <Dimension
      from={frame.origin.moved(55.0, 0.0)}
      to={top.moved(55.0, 0.0)}
      label="{job.tape.show(job.total_rise)} rise"
    />
    <Dimension
      from={frame.at(span.needed, -job.lower_flooring).moved(0.0, 84.0)}
      to={frame.at(0, -job.lower_flooring).moved(0.0, 84.0)}
      label="{job.tape.show(span.needed)} of {span.space.label}"
    />
    if span.opening is some(opening) {
      <Dimension
        from={frame.at(opening, job.total_rise).moved(0.0, -40.0)}
        to={top.moved(0.0, -40.0)}
        label="{job.tape.show(opening)} {span.space.opening}"
      />
    }
    <RoomEnd stair={stair} span={span} frame={frame}/>
  </g>
}

view RoomEnd(stair: Stair, span: Span, frame: Frame) {
  (end, label) = (frame.at(span.room, 0), "End of {span.space.limit.label.lower_ascii()}")

  if breaks(stair, span.space.limit) {
    // The steps are in the way, so it's marked under the floor.
    under = frame.at(span.room, -stair.job.lower_flooring).moved(0.0, 25.0)
    <g class="room-end broken">
      <Line from={end} to={under}/>
      <text x={under.x} y={under.y + 17.0}>{label}</text>
    </g>
  } else {
    <g class="room-end">
      <Line from={end} to={end.moved(0.0, -130.0)}/>
      <text x="8" y="-8" transform="translate({end.x} {end.y}) rotate(-90)">{label}</text>
    </g>
  }
}

// The space over the nosings that has to stay clear, and someone passing through it, for scale.
view ClearSpace(flight: Flight, span: Span, ceiling: Ceiling, frame: Frame) {
  <g>
    stair = flight.stair
    underfoot =
      walking_line(flight, span).map(((out, step)) => frame.at(out, stair.steps.level(step)))
    overhead = underfoot.map(point => point.moved(0.0, -F64(ceiling.min_headroom) * frame.scale))
    <g class="clear-space" class.broken={breaks(stair, :headroom)}>
      <polygon points={points_text(overhead.reversed() + underfoot)}/>
      <polyline points={points_text(underfoot)}/>
      <polyline points={points_text(overhead)}/>
    </g>

    // The person stands a little way up from the tightest place, so as not to hide its mark.
    if tightest_along(flight, ceiling) is some(out) {
      step = (flight.top - out / stair.depth + 1).clamp(flight.bottom + 1, flight.top - 1)
      feet = frame.at(flight.nosing_out(step) - stair.depth / 2, stair.steps.level(step))
      size = F64(person_height) * frame.scale
      if size < feet.y { <Person feet={feet} size={size}/> }
    }
  </g>
}

// The corners of the line that's underfoot, each as how far out it is and the step it's level with.
fn walking_line(flight: Flight, span: Span) -> List<(Int, Int)> {
  end = span.approach - span.stringer_top
  var corners: List<(Int, Int)> = [(max(end, flight.line_end()), flight.bottom)]
  for step in [flight.bottom, flight.bottom + 1, flight.top] {
    corners.push((flight.nosing_out(step), step))
  }

  // It goes on across the landing to the wall.
  if span.space.is_from_wall { corners.push((-span.stringer_top, flight.top)) }
  corners
}

view Person(feet: Point, size: F64) {
  <g class="person" transform="translate({feet.x} {feet.y}) scale({size / 180.0})">
    <ellipse cx="2" cy="-168" rx="10" ry="12"/>
    <path d="M-4-154C-15-149-15-130-11-110C-10-103-15-96-13-84L-8-50C-11-38-9-22-8-10L-10 0H14C14-5 5-5 2-10L5-48C9-62 12-80 11-95C11-108 14-122 13-134C12-144 8-149 4-154Z"/>
  </g>
}

view Headroom(flight: Flight, ceiling: Ceiling, out: Int, frame: Frame) {
  stair = flight.stair

  <g class="headroom" class.broken={breaks(stair, :headroom)}>
    tape = stair.job.tape
    low = frame.at(out, flight.nosing_line(out))
    high = frame.at(out, stair.job.height_of(ceiling))
    <Line from={low} to={high}/>
    <circle cx={low.x} cy={low.y} r="5"/>
    <circle cx={high.x} cy={high.y} r="5"/>
    <text y="-12" transform="translate({low.x} {(low.y + high.y) / 2.0}) rotate(-90)">
      "{tape.show(shown_headroom(stair, ceiling))} headroom"
    </text>
  </g>
}
