// The stringer as it's marked out on its board, whole and with the lower end enlarged.
import ./drawing { Block, Dimension, Line, Point, points_text }
import ./stair { Stair }
import ./stringer { board_length, layout_marks, outline }
import ./wording { shown_throat }

const margin = 40.0
const tape_width = 18.0

// Places a board in the picture. `origin` is where its lower end meets its top edge.
type Bench { origin: Point, scale: F64 }

// Makes the board as large as it can be, with `length` of it in the picture.
fn Bench.new(stair: Stair, top: F64, length: Int, tallest: F64) -> Bench {
  by_length = (drawing.width - 2.0 * margin) / F64(max(length, stair.depth))
  scale = min(by_length, tallest / F64(max(stair.job.board_width, stair.steps.tallest)))
  Bench { origin: Point { x: margin, y: top }, scale }
}

fn Bench.at(self, along: Int, across: Int) -> Point {
  @origin.moved(F64(along) * @scale, F64(across) * @scale)
}

// Where a point of the standing stringer is once the board is laid flat.
fn Bench.laid(self, stair: Stair, run: Int, height: Int) -> Point {
  (sine, cosine) = (stair.pitch().sin(), stair.pitch().cos())
  along = F64(run) * cosine + F64(height) * sine
  across = F64(run) * sine + F64(stair.notch_height(1) - height) * cosine
  @origin.moved(along * @scale, across * @scale)
}

pub view BoardView(stair: Stair) {
  <div class="drawing board-view" role="img" aria-label="The stringer, marked out on its board">
    <WholeBoard stair={stair}/>
    <LowerEnd stair={stair}/>
  </div>
}

view WholeBoard(stair: Stair) {
  bench = Bench(stair, 135.0, board_length(stair), 110.0)

  <svg class="whole" viewBox="0 0 {drawing.width} {bench.at(0, stair.job.board_width).y + 20.0}">
    <Board stair={stair} bench={bench}/>
    <TapeMarks stair={stair} bench={bench}/>
  </svg>
}

view LowerEnd(stair: Stair) {
  // The figures end at the second mark. That stays in the left half, which is all that a phone
  // shows.
  length = max(stair.depth * 3, layout_marks(stair)[1].along_edge * 21 / 10)
  bench = Bench(stair, 55.0, length, 230.0)

  <svg
    class="lower-end"
    viewBox="0 0 {drawing.width} {bench.at(0, stair.job.board_width).y + 40.0}"
  >
    <text class="caption" x={margin} y="38">"The lower end, enlarged"</text>
    <Board stair={stair} bench={bench}/>
    <FirstCuts stair={stair} bench={bench}/>
  </svg>
}

view Board(stair: Stair, bench: Bench) {
  corners = outline(stair).map(((run, height)) => bench.laid(stair, run, height))

  <Block
    class="waste"
    from={bench.origin}
    to={bench.at(board_length(stair), stair.job.board_width)}
  />
  <polygon class="stringer" points={points_text(corners)}/>
}

view TapeMarks(stair: Stair, bench: Bench) {
  <Block
    class="tape"
    from={bench.origin.moved(0.0, -tape_width)}
    to={bench.at(board_length(stair), 0)}
  />
  for mark in layout_marks(stair) key mark.step {
    point = bench.at(mark.along_edge, 0)
    <g id="mark-{mark.step}" class="tape-mark">
      <Line from={point} to={point.moved(0.0, -tape_width - 6.0)}/>

      // The labels would run together on a very long stair.
      if F64(stair.depth) * bench.scale > 14.0 {
        <text class="step-number" x={point.x - 9.0} y={point.y - 5.0}>"{mark.step}"</text>
        <text class="reading" x="30" y="5" transform="translate({point.x} {point.y}) rotate(-75)">
          {stair.job.tape.show(mark.along_edge)}
        </text>
      }
    </g>
  }
}

view FirstCuts(stair: Stair, bench: Bench) {
  tape = stair.job.tape
  (first, second) = (stair.notch_height(1), stair.steps.heights[1])
  tip = bench.laid(stair, 0, first)
  corner = bench.laid(stair, stair.depth, first)

  <Dimension from={bench.laid(stair, 0, 0)} to={tip} label={tape.show(first)}/>
  <Dimension from={tip} to={corner} label={tape.show(stair.depth)}/>
  <Dimension
    from={corner}
    to={bench.laid(stair, stair.depth, first + second)}
    label={tape.show(second)}
  />
  <Dimension
    from={Point { ..corner, y: bench.at(0, stair.job.board_width).y }}
    to={corner}
    label={tape.show(shown_throat(stair))}
  />
}
