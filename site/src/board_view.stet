// The stringer as it's marked out on its board, whole and with the lower end enlarged.
import ./drawing { Block, Dimension, Line, Point, points_text }
import ./flight { Flight }
import ./marks { board_length, marks_for }
import ./outline { Tilt, notch_for_throat, outline }
import ./rounding { shown_throat }
import ./stringer

const margin = 40.0
const tape_width = 18.0

// Places a board in the picture. `origin` is where its lower end meets its top edge.
type Bench { origin: Point, scale: F64, tilt: Tilt }

// Makes the board as large as it can be, with `length` of it in the picture.
fn Bench.new(flight: Flight, top: F64, length: Int, tallest: F64) -> Bench {
  by_length = (drawing.width - 2.0 * margin) / F64(max(length, flight.stair.depth))
  scale =
    min(by_length, tallest / F64(max(flight.stair.job.board_width, flight.stair.steps.tallest)))
  Bench { origin: Point { x: margin, y: top }, scale, tilt: Tilt(flight) }
}

fn Bench.at(self, along: Int, across: Int) -> Point {
  @origin.moved(F64(along) * @scale, F64(across) * @scale)
}

// Where a point of the standing stringer is once the board is laid flat.
fn Bench.laid(self, run: Int, height: Int) -> Point {
  @origin.moved(@tilt.along(run, height) * @scale, @tilt.across(run, height) * @scale)
}

pub view BoardView(flight: Flight) {
  <div
    class="drawing board-view"
    role="img"
    aria-label="The {flight.role().stringer}, marked out on its board"
  >
    <WholeBoard flight={flight}/>
    <LowerEnd flight={flight}/>
  </div>
}

view WholeBoard(flight: Flight) {
  bench = Bench(flight, 135.0, board_length(flight), 110.0)

  <svg
    class="whole"
    viewBox="0 0 {drawing.width} {bench.at(0, flight.stair.job.board_width).y + 20.0}"
  >
    <Board flight={flight} bench={bench}/>
    <TapeMarks flight={flight} bench={bench}/>
  </svg>
}

view LowerEnd(flight: Flight) {
  (marks, depth, notch) = (marks_for(flight), flight.stair.depth, notch_for_throat(flight))

  // The figures end at the second mark, or at a throat beyond it. They stay in the left half, which
  // is all that a phone shows.
  end = max(marks[1].along_edge, marks[(notch else 1) - 1].along_edge + depth)
  length = max(depth * 3, end * 21 / 10)
  bench = Bench(flight, 75.0, length, 230.0)

  <svg
    class="lower-end"
    viewBox="0 0 {drawing.width} {bench.at(0, flight.stair.job.board_width).y + 40.0}"
  >
    <text class="caption" x={margin} y="32">"The lower end, enlarged"</text>
    <Board flight={flight} bench={bench}/>
    <FirstCuts flight={flight} bench={bench}/>
    if notch is some(at) { <Throat flight={flight} notch={at} bench={bench}/> }
  </svg>
}

view Board(flight: Flight, bench: Bench) {
  corners = outline(flight).map(((run, height)) => bench.laid(run, height))

  <Block
    class="waste"
    from={bench.origin}
    to={bench.at(board_length(flight), flight.stair.job.board_width)}
  />
  <polygon class="stringer" points={points_text(corners)}/>
}

view TapeMarks(flight: Flight, bench: Bench) {
  <Block
    class="tape"
    from={bench.origin.moved(0.0, -tape_width)}
    to={bench.at(board_length(flight), 0)}
  />
  for mark in marks_for(flight) key mark.step {
    point = bench.at(mark.along_edge, 0)
    <g id="mark-{mark.step}" class="tape-mark">
      <Line from={point} to={point.moved(0.0, -tape_width - 6.0)}/>

      // The labels would run together on a very long stair.
      if F64(flight.stair.depth) * bench.scale > 14.0 {
        <text class="step-number" x={point.x - 9.0} y={point.y - 5.0}>"{mark.step}"</text>
        <text class="reading" x="30" y="5" transform="translate({point.x} {point.y}) rotate(-75)">
          {flight.stair.job.tape.show(mark.along_edge)}
        </text>
      }
    </g>
  }
}

view FirstCuts(flight: Flight, bench: Bench) {
  tape = flight.stair.job.tape
  (first, second) = (stringer.first_notch(flight), stringer.marked_rise(flight, flight.bottom + 2))
  tip = bench.laid(0, first)
  corner = bench.laid(flight.stair.depth, first)

  <Dimension from={bench.laid(0, 0)} to={tip} label={tape.show(first)}/>
  <Dimension from={tip} to={corner} label={tape.show(flight.stair.depth)}/>
  <Dimension
    from={corner}
    to={bench.laid(flight.stair.depth, first + second)}
    label={tape.show_readable(second)}
  />
}

view Throat(flight: Flight, notch: Int, bench: Bench) {
  (job, height) = (flight.stair.job, stringer.notch_height(flight, flight.bottom + notch))
  corner = bench.laid(notch * flight.stair.depth, height)

  <Dimension
    from={Point { ..corner, y: bench.at(0, job.board_width).y }}
    to={corner}
    label={job.tape.show(shown_throat(flight))}
  />
}
