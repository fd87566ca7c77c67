import ./job { TotalRise }
import ./tape { Tape, inch, mm }

test "spare marks are spread up the stair" {
  steps = divide(2650 * mm, 14, mm, 25 * mm)
  expected = [189, 189, 190, 189, 189, 190, 189, 189, 190, 189, 189, 190, 189, 189]
  expect steps.heights == expected.map(height => height * mm)
  expect (steps.shortest, steps.tallest, steps.level(3)) == (189 * mm, 190 * mm, 568 * mm)
}

test "a rise that divides evenly gives equal steps" {
  expect divide(105 * inch, 14, inch / 16, inch).heights == List.filled(14, inch * 15 / 2)
}

test "a rise that's between two marks leaves its odd part in the top step" {
  expect divide(360 * mm + mm / 2, 2, mm, 0).heights == [180 * mm, 180 * mm + mm / 2]
}

test "a tread whose thickness is between two marks still rests on a mark" {
  heights = divide(21 * inch, 3, inch / 16, inch * 23 / 32).heights
  expect heights == [7 * inch + inch / 32, 7 * inch, 7 * inch - inch / 32]
}

test "any rise is shared out exactly and evenly" (
  rise: Length,
  count: Count,
  tape: Tape,
  drop: i32,
) {
  if rise < tape.mark { return }
  steps = divide(rise, count, tape.mark, drop)
  expect steps.count() == count and steps.heights.sum() == rise
  expect steps.tallest - steps.shortest <= tape.mark
  for tread in 1..count {
    expect (steps.level(tread) - drop) % tape.mark == 0

    // The treads don't drift from the straight line up the stair.
    expect (steps.level(tread) - rise * tread / count).abs() < 2 * tape.mark
  }
}

test "wherever a step is lifted, the steps stay even, and are the same ones in some order" (
  rise: TotalRise,
  count: Count,
  tape: Tape,
  drop: i32,
  part: i32,
) {
  (steps, lift) = (divide(rise, count, tape.mark, drop), tape.round(part) - part)
  for step in 2..count - 1 {
    lifted = steps.lifted(step, lift, tape.mark)
    expect lifted.heights.sum() == rise and lifted.tallest - lifted.shortest <= tape.mark
    expect lifted.heights.sorted() == steps.lifted(2, lift, tape.mark).heights.sorted()
    expect (lifted.level(step) - lift - drop) % tape.mark == 0
  }
}
