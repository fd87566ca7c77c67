// Headroom where the opening ends in front of the first nosing.
import test_tabs { css, open_tab }
import ./visits { card, corners, figure, number, open_house, open_straight, open_turn, rows, sum }

with test_tabs

// This gives twelve steps that are 10" deep, with their first nosing 111 3/4" out.
const low_house: (Str, Str) = ("Height between floors", "91")

test "an opening that only just clears the first nosing leaves too little room to step off" {
  tab = open_straight([low_house, ("Ceiling opening", "111 13/16")])
  expect tab.is_visible("No stair fits")
  tab.click(css("#steps-12"))
  expect tab.texts(css("output")) == [`10"`]
  expect rows(tab, ".checks")[4..6] == [
    `Floor space | 156" | 111 3/4" | 44 1/4" to spare`,
    `Min headroom | 80" | 72 15/16" | 7 1/16" under`,
  ]
}

test "the headroom grows with the opening, until the line meets the floor" {
  (opening, headroom, outcome) = each(
    ("121 1/16", `79 15/16"`, `Min headroom: 1/16" under`),
    ("121 1/8", `80"`, "Recommended"),
    ("121 3/4", `80 1/2"`, "Recommended"),
  )
  tab = open_straight([low_house, ("Ceiling opening", opening)])
  expect tab.is_visible("No stair fits") == (outcome != "Recommended")
  tab.click(css("#steps-12"))
  expect tab.texts(css("#steps-12 .outcome, .headroom, output"))
    == [outcome, "{headroom} headroom", `10"`]
}

test "the millimeter example's opening ends over the line, 18 mm past the first nosing" {
  tab = open_tab("/")
  tab.click("1 mm")
  expect tab.texts(css("#steps-14 .outcome, .headroom, output"))
    == ["Recommended", "2214 mm headroom", "250 mm"]
}

test "the working says whether the line or the floor is under the end of the opening" {
  tab = open_straight([low_house, ("Ceiling opening", "111 13/16")])
  expect sum(tab, "Tightest headroom").figures == `80 1/2" − 7 9/16" = 72 15/16"`
  expect sum(tab, "Tightest headroom").reason.contains("The line runs on to the floor")
  tab.type("Ceiling opening", "121 3/4")
  expect sum(tab, "Tightest headroom").figures == `80 1/2" − 0" = 80 1/2"`
  expect sum(tab, "Tightest headroom").reason.contains("only over the floor")
}

test "the band and the marker follow the line down to the floor, and then the floor" {
  (opening, line) = each((3520, 90), (3900, 0))
  tab = open_house()
  tab.type("Ceiling opening", "{opening}")
  tab.click(css("#steps-15"))
  tab.type("Step depth", "240")

  // The stringer's front corner is 3360 out, and 10 under the finished floor.
  outline = corners(tab, ".side-view .stringer")
  (front, subfloor) = outline[0]
  scale = (outline[28].0 - front) / 3360.0
  marker = (number(tab, ".headroom line", "x1"), number(tab, ".headroom line", "y1"))
  drawn = (corners(tab, ".clear-space polygon") + [marker]).map(((x, y)) => {
    (run, height) = (((x - front) / scale).round(), ((subfloor - y) / scale).round())
    (3360 - run.to_int_clamped(), height.to_int_clamped() - 10)
  })

  end = max(opening, 3640)
  expect drawn[..4] == [(40, 4700), (3400, 2180), (3640, 2000), (end, 2000)]
  expect drawn[4..8] == [(end, 0), (3640, 0), (3400, 180), (40, 2700)]
  expect drawn[8..] == [(opening, line)]
}

test "the working says whether the line or the floor is under the end of a side opening" {
  (side_opening, headroom, words) = each(
    (
      "120",
      `95"`,
      "The side opening clears the whole line of the nosings, so the ceiling is only over the floor.",
    ),
    ("108", `91 3/16"`, "The line runs on to the floor, one step depth past the first nosing."),
  )
  tab = open_turn([("Side opening", side_opening)])
  expect card(tab, 15).ends_with("Recommended") and figure(tab, "Min headroom") == headroom
  expect sum(tab, "Tightest headroom").reason.ends_with(words)
}
