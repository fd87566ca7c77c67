test "inches are written as fractions in their lowest terms" {
  expect Tape.sixteenth.show(0) == `0"`
  expect Tape.sixteenth.show(105 * inch) == `105"`
  expect Tape.sixteenth.show(inch * 12 / 16) == `3/4"`
  expect Tape.sixteenth.show(7 * inch + inch * 9 / 16) == `7 9/16"`
  expect Tape.sixteenth.show(-inch * 3 / 2) == `−1 1/2"`
}

test "a length between two marks isn't rounded to one of them" {
  expect Tape.eighth.show(inch * 23 / 32) == `23/32"`
  expect Tape.eighth.show(inch * 73 / 10) == `7.3"`
  expect Tape.millimeter.show(mm * 1805 / 100) == "18.05 mm"
  expect Tape.millimeter.show(10 * inch) == "254 mm"
}

test "a length that can't be written exactly says so" {
  expect Tape.sixteenth.show(18 * mm) == `≈0.709"`
  expect Tape.millimeter.show(inch / 16) == "≈1.59 mm"
}

test "only a length that would be in decimal inches gives way to the nearest mark" {
  expect Tape.eighth.show_readable(inch * 73 / 10) == `≈7 1/4"`
  expect Tape.sixteenth.show_readable(inch * 73 / 10) == `≈7 5/16"`
  expect Tape.thirty_second.show_readable(18 * mm) == `≈23/32"`
  expect Tape.eighth.show_readable(inch * 23 / 32) == `23/32"`
  expect Tape.millimeter.show_readable(inch / 16) == "≈1.59 mm"
}

test "rounding finds the marks on either side" (tape: Tape, ticks: i32) {
  length = Int(ticks)
  (below, above) = (tape.round_down(length), tape.round_up(length))
  expect below % tape.mark == 0 and above % tape.mark == 0
  expect length - tape.mark < below <= length <= above < length + tape.mark
  expect (tape.round(length) - length).abs() == min(length - below, above - length)
}

test "a figure says whether it's exact" {
  expect Tape.eighth.figure(inch * 73 / 10) == Figure { number: "7.3", is_exact: true }
  expect Tape.eighth.figure(18 * mm) == Figure { number: "0.709", is_exact: false }
  expect Tape.eighth.rounded_figure(inch, inch) == Figure { number: "1", is_exact: true }
  expect Tape.eighth.rounded_figure(inch + 1, inch) == Figure { number: "1", is_exact: false }
}
