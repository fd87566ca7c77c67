// What the carpenter takes to the bench.
import extra/data_table
import extra/zoomable { Zoomable }
import ./board_view { BoardView }
import ./chosen_stair { Warning }
import ./flight { Flight }
import ./job { Turn }
import ./marks { board_length, marks_for }
import ./prose { Prose }
import ./role { Covering }
import ./stair { Stair }
import ./steps { most_steps }
import ./stringer { bearing, top_cut }
import ./wording

// The table has no buttons for paging, so its one page has to hold the longest stair.
const every_row = data_table.Query { page_size: most_steps }

pub view Cutting(stair: Stair) {
  if stair.job.turn is some(turn) { <Deck stair={stair} turn={turn}/> }
  for flight in stair.flights() key flight.role().name { <Stringer flight={flight}/> }
}

view Deck(stair: Stair, turn: Turn) {
  tape = stair.job.tape

  <section class="deck">
    <h2>"Building the landing"</h2>
    <Warning stair={stair}/>
    <ol class="instructions">
      <li>
        "Build a deck with its top " <b>{tape.show(stair.deck_height())}</b>
        " above the lower subfloor, " <b>{tape.show(turn.width)}</b> " wide and "
        <b>{tape.show(stair.deck_length(turn))}</b> " long."
      </li>
      <li>
        "Set it lengthwise along the wall, with its far end "
        <b>{tape.show(stair.floor_needed())}</b>
        " out from the upper floor's edge. "
        match turn.flooring {
          none => "Board it with tread stock, round the upper stringer, to make step {stair.landing}."
          some(0) => "With no landing flooring, its top is step {stair.landing}."
          some(flooring) => {
            "Lay " <b>{wording.stock_size(tape, flooring)}</b> " of landing flooring on it, "
            "round the upper stringer, to make step {stair.landing}."
          }
        }
      </li>
    </ol>
  </section>
}

view Stringer(flight: Flight) {
  role = flight.role()

  <section class="cutting flight-{role.name}">
    <h2>"Marking the {role.stringer}"</h2>
    <Warning stair={flight.stair}/>
    if stringer.can_be_cut(flight) {
      <Instructions flight={flight}/>
      <Zoomable label={flight.role().titled("Stringer")} class="sheet">
        <BoardView flight={flight}/>
      </Zoomable>
      <MarkTable flight={flight}/>
      <p class="footnote muted">
        "Marks along the edge are rounded to your tape, and can leave a notch up to a mark out, "
        "so trim or shim each one to its height. "
        "Notch height and run check the cut stringer as it stands, up from the {role.start.base} and back "
        "from its front. Step height and level are finished sizes, with the treads and flooring laid."
        if role.start.levels_note is some(note) { " {note}" }
      </p>
    } else {
      <p>"This stringer can't be cut from this board, so there are no marks to give."</p>
    }
  </section>
}

view Instructions(flight: Flight) {
  (stair, role) = (flight.stair, flight.role())
  (job, tape) = (stair.job, stair.job.tape)
  top = top_cut(flight)

  <ol class="instructions">
    <li>
      "Take a board " <b>{tape.show(job.board_width)}</b> " wide and at least "
      <b>{tape.show(board_length(flight))}</b> " long. Hook the tape on its squared end, "
      "and tick every mark along the edge without moving it."
    </li>
    <li>
      "From each tick, lay the square for a level cut of " <b>{tape.show(stair.depth)}</b>
      " and an upright cut of the next step's height, up to its tick. "
      "Carry the last upright line right across the board."
    </li>
    <li>
      "Go down "
      <b>{tape.show(stringer.first_notch(flight))}</b>
      " from the first tick, and cut the foot "
      "level there. That already allows for the tread and the {Covering(flight).name}, so take no more off."
      if wording.first_tread_note(flight) is some(note) {
        " " <strong><Prose text={note}/></strong>
      }
    </li>
    <li>
      "Stand the stringer on the {role.start.base}. Its top level cut should be "
      <b>{tape.show(top.abs())}</b>
      " {if top > 0 { "above" } else { "below" }} the top of the {role.arrival.base}. "
      <Bearing flight={flight}/>
    </li>
    <li>
      "Finish the {role.arrival.surface} with its nosing " <b>{tape.show(job.overhang())}</b>
      " out from the edge that the stringer meets, so that the top tread is as deep as the rest."
    </li>
  </ol>
}

view Bearing(flight: Flight) {
  stair = flight.stair

  if bearing(flight) is some(gap) {
    if gap == 0 {
      "That's level with the ceiling."
    } else {
      "That's " <b>{stair.job.tape.show(gap.abs())}</b>
      " {if gap > 0 { "above" } else { "below" }} the ceiling."
    }
    if wording.upper_edge_note(stair) is some(note) { " " <strong>{note}</strong> }
  } else {
    "Check that the {flight.role().arrival.structure}'s edge reaches down to the stringer."
  }
}

view MarkTable(flight: Flight) {
  live columns = [
    data_table.column("step", "Step", sortable: false),
    data_table.column("along_edge", "Along the edge", sortable: false, cell_class: "along-edge"),
    data_table.column("notch_height", "Notch height", sortable: false),
    data_table.column("run", "Run", sortable: false),
    data_table.column("step_height", "Step height", sortable: false),
    data_table.column("finished_level", "Step level", sortable: false),
  ]
  live table = data_table.table(marks_for(flight), mark => "{mark.step}", @columns, every_row)

  <data_table.Table
    table={@table}
    label={flight.role().titled("Layout marks")}
    cards={false}
    class="ledger pin-first"
  >
    view cell(mark, field) {
      tape = flight.stair.job.tape
      match field {
        "along_edge" => "{tape.show(mark.along_edge)}"
        "notch_height" => if mark.notch_height is some(height) {
          {tape.show(height)}
        } else {
          {flight.role().arrival.surface}
        }
        "run" => "{tape.show(mark.run)}"
        "step_height" => "{tape.show_readable(mark.step_height)}"
        "finished_level" => "{tape.show_readable(mark.finished_level)}"
        else => "{mark.step}"
      }
    }
  </data_table.Table>
}
