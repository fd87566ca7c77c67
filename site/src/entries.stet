// What has been typed into the form, and how it becomes a job.
import json { Json }
import unicode
import ./field { Field, Shape, traits }
import ./job {
  Ceiling, Job, LandingFlooring, TotalRise, Turn, highest_total_rise, lowest_total_rise,
}
import ./reading { read_length }
import ./tape { Length, Tape, longest }

// A field that hasn't been typed in shows its example, so changing an example changes saved jobs
// and links too.
pub data Entries {
  tape: Tape = :sixteenth,
  shape: Shape = :straight,
  typed: Map<Field, Text> = Map(),
}

pub Entries is Json

pub data Mistake { key field: Field, message: Text }
pub type Outcome = job(Job) | mistakes(List<Mistake>)

pub fn Entries.text(self, field: Field) -> Text { @typed.get(field) else field.example(@tape.unit) }

fn Entries.length(self, field: Field) -> Length? { read_length(@text(field), @tape.unit) }

// The form leaves out a field that the shape doesn't have.
pub fn Entries.has(self, field: Field) -> Bool {
  @shape != :straight or not traits(field).is_for_turn
}

// The form disables a field that isn't needed.
pub fn Entries.needs(self, field: Field) -> Bool {
  // The opening can always be typed in, and that brings back the rest.
  claim if field == :opening or (@has(field) and not @text(:opening).is_blank()) { result }

  @has(field) and not (traits(field).needs_ceiling and @text(:opening).is_blank())
}

// An untouched example gives way to the new tape's own. Otherwise every length stays exactly as it
// was, so a bare number is given the unit that it was typed in. What isn't a length is left alone.
pub fn Entries.change_tape(edit self, tape: Tape) {
  if tape.unit != @tape.unit and not @typed.is_empty() {
    for field in Field.all {
      length = @length(field) else continue
      text = @text(field)
      is_bare = read_length(text, tape.unit) != length
      @typed[field] = if is_bare {
        "{unicode.trim(text)} {@tape.unit.symbol}"
      } else {
        without_needless_unit(text, tape)
      }
    }
  }

  @tape = tape
}

fn without_needless_unit(text: Str, tape: Tape) -> Text {
  text.strip_suffix(" {tape.unit.symbol}") else text
}

pub fn Entries.outcome(self) -> Outcome {
  // The limits that a stair is held to are the ones that were typed, and so is all the rest.
  claim if result is :job(job) {
    job.tape == @tape and every field: Field {
      is_unused = (job.ceiling is none
          and field is :side_opening | :floor_thickness | :min_headroom)
        or (@shape == :straight
          and field is :landing_flooring | :width | :side_room | :side_opening)
      is_unused or read_length(@text(field), @tape.unit) == length_in(job, field)
    }
  }

  claim if result is :job(job) {
    @shape == match job.turn {
      some(turn) => if turn.goes_left { Shape.turn_left } else { Shape.turn_right }
      none => Shape.straight
    }
  }

  // Headroom goes unchecked only if the opening was left blank, and not if it was mistyped.
  claim if result is :job(job) and job.ceiling is none { @text(:opening).is_blank() }

  // Likewise, the landing is taken to be tread stock only if its flooring was left blank.
  claim if result is :job(job) and job.turn is some(turn) and turn.flooring is none {
    @text(:landing_flooring).is_blank()
  }

  unreadable = Field.all.filter_map(field => Mistake { field, message: try @complaint(field) })
  if not unreadable.is_empty() { return :mistakes(unreadable) }

  total = @known(:floor_height) + @known(:upper_flooring) - @known(:lower_flooring)
  total_rise = TotalRise.of(total) else {
    message =
      "With the flooring, the rise has to be {@range_text(lowest_total_rise, highest_total_rise)}."
    return :mistakes([Mistake { field: :floor_height, message }])
  }

  :job(@job(total_rise))
}

// Where each field's length should end up, stated apart from the code that puts it there.
spec fn length_in(job: Job, field: Field) -> Int? {
  match field {
    :floor_height => job.lower_flooring + job.total_rise - job.upper_flooring
    :lower_flooring => job.lower_flooring
    :upper_flooring => job.upper_flooring
    :landing_flooring => try (try job.turn).flooring
    :room => job.room
    :side_room => (try job.turn).side_room
    :opening => (try job.ceiling).opening
    :side_opening => (try job.turn).side_opening
    :floor_thickness => (try job.ceiling).thickness
    :width => (try job.turn).width
    :tread_thickness => job.tread_thickness
    :riser_thickness => job.riser_thickness
    :nosing => job.nosing
    :board_width => job.board_width
    :min_height => job.min_height
    :max_height => job.max_height
    :min_depth => job.min_depth
    :max_depth => job.max_depth
    :min_headroom => (try job.ceiling).min_headroom
    :min_throat => job.min_throat
    :min_foot_length => job.min_foot_length
  }
}

fn Entries.complaint(self, field: Field) -> Text? {
  own = traits(field)
  if not @needs(field) or (own.may_be_blank and @text(field).is_blank()) { return none }
  example = (own.written_like else field).example(@tape.unit)
  length = @length(field) else return "Enter a length, such as {example}."
  if own.range is some((low, high)) and not field.allows(length) {
    return "This has to be {@range_text(low, high)}."
  }

  bound = try own.at_least
  least = try @length(bound.field)
  counts = bound.even_out_of_range or bound.field.allows(least)
  if counts and length < least { "This is less than {bound.name}." } else { none }
}

fn Entries.range_text(self, low: Int, high: Int) -> Text {
  "from {@tape.show(@tape.round_up(low))} to {@tape.show(@tape.round_down(high))}"
}

fn Entries.known(self, field: Field) -> Length {
  @length(field) else panic("the field was checked")
}

fn Entries.job(self, total_rise: TotalRise) -> Job {
  Job {
    tape: @tape,
    total_rise,
    lower_flooring: @known(:lower_flooring),
    upper_flooring: @known(:upper_flooring),
    room: @known(:room),
    ceiling: @length(:opening).map(opening => Ceiling {
      opening,
      thickness: @known(:floor_thickness),
      min_headroom: @known(:min_headroom),
    }),
    turn: @turn(),
    tread_thickness: @known(:tread_thickness),
    riser_thickness: @known(:riser_thickness),
    nosing: @known(:nosing),
    board_width: @known(:board_width),
    min_height: @known(:min_height),
    max_height: @known(:max_height),
    min_depth: @known(:min_depth),
    max_depth: @known(:max_depth),
    min_throat: @known(:min_throat),
    min_foot_length: @known(:min_foot_length),
  }
}

fn Entries.turn(self) -> Turn? {
  claim (result is none) == (@shape == :straight)
  claim if result is some(turn) {
    turn.goes_left == (@shape == :turn_left)
      and @length(:width) == turn.width
      and @length(:landing_flooring) == turn.flooring
      and @length(:side_room) == turn.side_room
      and (@length(:opening) is none or @length(:side_opening) == turn.side_opening)
  }

  if @shape == :straight { return none }
  Turn {
    goes_left: @shape == :turn_left,
    width: @known(:width),
    side_room: @known(:side_room),

    // With no ceiling, it's open all the way.
    side_opening: if @length(:opening) is none { longest } else { @known(:side_opening) },
    flooring: @length(:landing_flooring).map(length => LandingFlooring(length)),
  }
}
