// What the side view, the plan and the drawing of the board share.

pub const width = 960.0

pub data Point { x: F64, y: F64 }

pub fn Point.moved(self, right: F64, down: F64) -> Point { Point { x: @x + right, y: @y + down } }

pub fn points_text(points: [Point]) -> Text {
  points.map(point => "{point.x.to_fixed(2)},{point.y.to_fixed(2)}").join(" ")
}

// A rectangle between any two opposite corners.
pub view Block(from: Point, to: Point, ...rect) {
  <rect
    x={min(from.x, to.x)}
    y={min(from.y, to.y)}
    width={(to.x - from.x).abs()}
    height={(to.y - from.y).abs()}
    ...
  />
}

pub view Line(from: Point, to: Point, ...line) {
  <line x1={from.x} y1={from.y} x2={to.x} y2={to.y} .../>
}

// A dimension line, with a slash at each end and its label along it, `shift` past the middle.
pub view Dimension(from: Point, to: Point, label: Str, shift: F64 = 0.0) {
  live degrees = (to.y - from.y).atan2(to.x - from.x).to_degrees()
  live middle = Point { x: (from.x + to.x) / 2.0, y: (from.y + to.y) / 2.0 }

  <g class="dimension">
    <Line from={from} to={to}/>
    <Line from={from.moved(-5.0, 5.0)} to={from.moved(5.0, -5.0)}/>
    <Line from={to.moved(-5.0, 5.0)} to={to.moved(5.0, -5.0)}/>
    <text x={shift} y="-8" transform="translate({@middle.x} {@middle.y}) rotate({@degrees})">
      {label}
    </text>
  </g>
}
