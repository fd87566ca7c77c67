// The page on an inch tape, which is how it opens. The figures were worked out apart from it.
import test_tabs { css, open_tab }
import ./samples { example_marks }
import ./visits { open_straight, rows, sum }

with test_tabs

test "the example's step counts" {
  tab = open_tab("/")
  expect tab.is_visible("2 step counts fit")
  cards = List.filled_by(5, index => {
    tab.texts(css("#steps-{13 + index} :is(.size, .outcome > *)")).join(" | ")
  })

  expect tab.count(css(".option")) == 5
  expect cards == [
    `8 1/8 to 8 3/16" high | 10" deep | Max step height: 7/16" over | Min throat: 1/8" under`,
    `7 1/2 to 7 9/16" high | 10" deep | Recommended`,
    `7 to 7 1/16" high | 10" deep | Fits`,
    `6 9/16 to 6 5/8" high | 10" deep | Min headroom: 5 5/16" under`,
    `6 3/16 to 6 1/4" high | 10" deep | Min step height: 5/16" under | Floor space: 5 3/4" over`
      + ` | Min headroom: 10 3/8" under`,
  ]
}

test "the example is set beside each limit" {
  // A notch of 7 9/16 by 10 leaves 5.218 of the board.
  expect rows(open_tab("/"), ".checks") == [
    `Min step height | 6 1/2" | 7 1/2" | 1" to spare`,
    `Max step height | 7 3/4" | 7 9/16" | 3/16" to spare`,
    `Min step depth | 10" | 10" | at the limit`,
    `Max step depth | 12" | 10" | 2" to spare`,
    `Floor space | 156" | 131 3/4" | 24 1/4" to spare`,
    `Min headroom | 80" | 86 7/8" | 6 7/8" to spare`,
    `Min throat | 5" | 5 3/16" | 3/16" to spare`,
    `Min foot length | 3 1/2" | 9 3/8" | 5 7/8" to spare`,
  ]
}

test "the example's headroom is rounded down wherever it's shown" {
  // The opening ends 3/4 behind the first nosing, where the line is 7 1/2 + 0.567 high. That leaves
  // 86.933, which is only just short of 86 15/16.
  tab = open_tab("/")
  expect tab.texts(css(".headroom")) == [`86 7/8" headroom`]
  expect tab.texts(css(".side-view .dimension"))
    == [`105 3/4" rise`, `131 3/4" of floor`, `131" opening`]
  expect tab.texts(css(".figures")) == [
    `105 1/2" + 3/4" − 1/2" = 105 3/4"`,
    `2 × 7 1/2" + 12 × 7 9/16" = 105 3/4"`,
    `2 × 105 3/4" ÷ 14 + 10" ≈ 25 1/8"`,
    `13 × 10" + 3/4" + 1" = 131 3/4"`,
    `105 1/2" − 10" − 1/2" = 95"`,
    `95" − 8 1/8" = 86 7/8"`,
    `7 1/2" − 1" + 1/2" = 7"`,
    `11 1/4" − 6 1/16" = 5 3/16"`,
    `(11 1/4" × √((7 9/16")² + (10")²) − 7" × 10") ÷ 7 9/16" = 9 3/8"`,
  ]
}

test "a sixteenth more depth breaks the headroom of 15 steps" {
  tab = open_tab("/")
  tab.click(css("#steps-15"))
  expect rows(tab, ".checks")[5] == `Min headroom | 80" | 80 3/8" | 3/8" to spare`

  // The slider counts in marks. This leaves 79.841 of headroom, and 5.469 of throat.
  tab.type("Step depth", "161")
  expect tab.texts(css("output")) == [`10 1/16"`]
  expect rows(tab, ".checks")[5] == `Min headroom | 80" | 79 13/16" | 3/16" under`
  expect rows(tab, ".checks")[6] == `Min throat | 5" | 5 7/16" | 7/16" to spare`
  expect tab.texts(css(".headroom.broken")) == [`79 13/16" headroom`]
  expect tab.texts(css(".board-view .dimension")) == [`6 1/2"`, `10 1/16"`, `7 1/16"`, `5 7/16"`]
}

test "the example's marks and instructions" {
  tab = open_tab("/")
  expect rows(tab, ".cutting") == example_marks
  expect tab.texts(css(".reading")) == tab.texts(css("td.along-edge"))
  expect tab.texts(css(".instructions b"))
    == [`11 1/4"`, `167 3/16"`, `10"`, `7"`, `7 3/4"`, `2 1/4"`, `1 3/4"`]
}

// Three open steps that rise 21 1/4, from paving that's 25/32 thicker than their treads.
const porch: [(Str, Str)] = [
  ("Height between floors", `1' 10"`),
  ("Flooring below", "1 1/2"),
  ("Tread thickness", "23/32"),
  ("Riser thickness", "0"),
  ("Ceiling opening", ""),
]

test "porch steps are notched on eighths, though their treads are between two" {
  expect rows(open_straight(porch, tape: `1/8"`), ".cutting") == [
    `1 | 4 1/4" | 7 7/8" | 0" | 7 3/32" | 7 3/32"`,
    `2 | 17 1/4" | 15" | 10 7/8" | 7 1/8" | 14 7/32"`,
    `3 | 30 1/4" | upper floor | 21 3/4" | 7 1/32" | 21 1/4"`,
  ]
}

test "the same porch steps, to a thirty-second" {
  expect rows(open_straight(porch, tape: `1/32"`), ".cutting") == [
    `1 | 4 5/16" | 7 7/8" | 0" | 7 3/32" | 7 3/32"`,
    `2 | 17 1/4" | 14 31/32" | 10 27/32" | 7 3/32" | 14 3/16"`,
    `3 | 30 7/32" | upper floor | 21 11/16" | 7 1/16" | 21 1/4"`,
  ]
}

test "a clearance that keeps a limit between two marks isn't shown as under it" {
  // The example has 86.933 of headroom, 5.218 of throat and 9.395 of foot.
  tab = open_straight([
    ("Min headroom", "86 29/32"), ("Min throat", "132 mm"), ("Min foot length", "9 25/64"),
  ])
  expect rows(tab, ".checks")[5..] == [
    `Min headroom | 86 29/32" | 86 29/32" | at the limit`,
    `Min throat | ≈5.197" | ≈5.197" | at the limit`,
    `Min foot length | 9 25/64" | 9 25/64" | at the limit`,
  ]
  expect tab.texts(css(".headroom")) == [`86 29/32" headroom`]
  expect tab.texts(css(".board-view .dimension"))[3] == `≈5.197"`
  expect sum(tab, "Tightest headroom").figures == `95" − 8 3/32" = 86 29/32"`
  expect sum(tab, "Throat").figures == `11 1/4" − ≈6.053" = ≈5.197"`
  expect sum(tab, "Foot length").figures.ends_with(` = 9 25/64"`)
}
