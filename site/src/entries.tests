import ./samples { floored_house, house, house_entries, turned_house, turned_house_entries }
import ./tape { mm }

fn mistakes_with(field: Field, text: Str) -> List<(Field, Text)> {
  var entries = if house_entries().has(field) { house_entries() } else { turned_house_entries() }
  entries.typed[field] = text
  :mistakes(mistakes) = entries.outcome() else return []
  mistakes.map(mistake => (mistake.field, mistake.message))
}

test "each field goes to its place in the job" {
  expect house_entries().outcome() == :job(house)
  expect turned_house_entries().outcome() == :job(turned_house)
}

test "every tape's example is a job" (tape: Tape, shape: Shape) {
  expect Entries { tape, shape }.outcome() is :job(_)
}

// Saved jobs and links leave out the fields that weren't typed in, so they rely on these lengths.
test "a field that was saved untouched keeps its length" {
  expect Field.all.map(field => Entries { tape: :millimeter }.text(field)).join(", ")
    == "2650, 10, 18, , 4000, 2700, 3300, 2400, 250, 900, 32, 12, 20, 295, 160, 200, 240, 300, 2000, 125, 90"
  expect Field.all.map(field => Entries {}.text(field)).join(", ")
    == `8' 9 1/2", 1/2, 3/4, , 13', 9', 10' 11", 8', 10, 36, 1, 3/4, 1, 11 1/4, 6 1/2, 7 3/4, 10`
      + `, 12, 6' 8", 5, 3 1/2`
}

test "a field that can't be read is named" (field: Field) {
  expect mistakes_with(field, "tall").map(it => it.0) == [field]
}

test "only the opening and the landing flooring may be left blank" (field: Field) {
  expect mistakes_with(field, " ").is_empty() == (field is :opening | :landing_flooring)
}

test "with no opening, the ceiling's other fields aren't read" {
  var entries = house_entries()
  entries.typed[:opening] = ""
  entries.typed[:min_headroom] = "tall"
  expect entries.outcome() == :job(Job { ..house, ceiling: none })
}

test "lengths that make no stair are explained" {
  expect mistakes_with(:floor_height, "89")
    == [(:floor_height, "With the flooring, the rise has to be from 100 mm to 8000 mm.")]
  expect mistakes_with(:min_height, "0") == [(:min_height, "This has to be from 50 mm to 1000 mm.")]
  expect mistakes_with(:min_depth, "301") == [(:max_depth, "This is less than your minimum.")]
  expect mistakes_with(:min_depth, "300").is_empty()
}

test "a maximum is held to its minimum even while that's out of range" {
  expect mistakes_with(:min_depth, "1001") == [
    (:min_depth, "This has to be from 50 mm to 1000 mm."),
    (:max_depth, "This is less than your minimum."),
  ]
}

test "a turn's width has a range, and has to fit in the side opening" {
  expect mistakes_with(:width, each("299.999", "3000.001"))
    == [(:width, "This has to be from 300 mm to 3000 mm.")]
  expect mistakes_with(:width, "300").is_empty() and mistakes_with(:side_opening, "900").is_empty()
  (field, text) = each((Field.side_opening, "899.999"), (Field.width, "3000"))
  expect mistakes_with(field, text) == [(:side_opening, "This is less than the stair's width.")]
}

test "a landing's flooring may be from 0 to 80 mm, and is kept when the tape is changed" {
  (text, flooring) = each(("0", 0), ("80", 80 * mm), (`3/4"`, 1905 * mm / 100))
  var entries = turned_house_entries()
  entries.typed[:landing_flooring] = text
  expect entries.outcome() == :job(floored_house(flooring))
  entries.change_tape(:eighth)
  expect entries.outcome() == :job(Job { ..floored_house(flooring), tape: :eighth })
}

test "a landing's flooring that's too thick, or isn't a length, is explained" {
  expect mistakes_with(:landing_flooring, "80.001")
    == [(:landing_flooring, "This has to be from 0 mm to 80 mm.")]
  expect mistakes_with(:landing_flooring, each("tile", "-1"))
    == [(:landing_flooring, "Enter a length, such as 18.")]
}

test "a straight stair doesn't read a turn's fields" {
  var entries = house_entries()
  entries.typed[each(Field.landing_flooring, Field.width, Field.side_room, Field.side_opening)] =
    "wide"
  expect entries.outcome() == :job(house)
}

test "changing the tape changes no length" (tapes: List<Tape>) {
  var entries = turned_house_entries()
  for tape in tapes {
    entries.change_tape(tape)
    expect entries.outcome() == :job(Job { ..turned_house, tape })
    expect Entries { ..entries, shape: :straight }.outcome() == :job(Job { ..house, tape })
  }

  entries.change_tape(:millimeter)
  expect entries == turned_house_entries()
}

// What lengths are written with, so that generated text is often a length, or most of one.
const numbers: [Str] = ["", " ", "0", "7", "7.5", "7 1/2", "7 3/", "½", "2650", "8'", "8' 9"]
const units: [Str] = ["", " ", "mm", " mm", " MM", " m", " in", `"`, " mm mm", " in mm"]

test "changing the tape keeps each length, and leaves anything else as it was typed" (
  field: Field,
  from: Tape,
  to: Tape,
) {
  for number in numbers {
    for unit in units {
      before = Entries { tape: from, typed: Map.of([field], it => (it, "{number}{unit}")) }
      var after = copy before
      after.change_tape(to)
      expect after.tape == to
      for other in Field.all {
        match before.length(other) {
          some(length) => expect after.length(other) == length
          none => expect after.text(other) == before.text(other)
        }
      }
    }
  }
}
