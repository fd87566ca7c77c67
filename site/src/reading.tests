import ./tape { Tape }

test "feet and inches are read however they're written" {
  text = each(
    "105.5",
    "105 1/2",
    " 105-1/2 in ",
    "105½",
    `8' 9 1/2"`,
    `8'-9 1/2"`,
    "8 ft 9.5 inches",
    "8'9 1/2''",
    "8\u{2019} 9 1/2\u{201D}",
  )
  expect read_length(text, :inches) == 105 * inch + inch / 2
}

test "metric lengths are read in any of their units" {
  expect read_length(each("2650", "2650.", "2650MM", "265 cm", "2.65 m"), :millimeters) == 2650 * mm
}

test "a unit that's named overrides the tape's" {
  expect read_length("18 mm", :inches) == 18 * mm
  expect read_length(`3/4"`, :millimeters) == inch * 3 / 4
  expect read_length(".75 in", :millimeters) == inch * 3 / 4
  expect read_length("9'", :millimeters) == 108 * inch
}

test "what's unclear, inexact or too long is refused" {
  text = each(
    "",
    ".",
    "mm",
    "tall",
    "-5",
    "-1/2",
    "2,650",
    "7 3/",
    "71/2",
    "1/0",
    "7 1/3",
    "8 9",
    "1.2.3",
    "8' 9 mm",
    "31 m",
    "99999999999999999999",
    "0.0000001",
  )
  expect read_length(text, :inches) is none
}

test "a length on a tape reads back as it was shown" (tape: Tape, marks: u8, more: u8) {
  length = (Int(marks) * 32 + more) * tape.mark
  expect read_length(tape.show(length), each(Unit.inches, Unit.millimeters)) == length
}

test "no text makes the reader panic" (text: Text, unit: Unit) { _ = read_length(text, unit) }
