// Each stringer is judged as it's cut, as the page shows it. The figures are the owner's.
import test_tabs { css }
import ./visits { answers, card, column, deck, notches, open_turn, sum }

with test_tabs

test "a lower foot that's too short breaks its limit, whatever flooring gives those cuts" {
  tab = open_turn([
    ("Height between floors", "98 1/4"),
    ("Floor space", "98"),
    ("Side opening", "120"),
    ("Max step depth", "10"),
    ("Min foot length", "11 1/4"),
    ("Landing flooring", each("10 mm", "3/8")),
  ])
  expect tab.is_visible("No stair fits")
  expect card(tab, 15) == `10" deep | Landing at step 8 | Min foot length: 1/16" under`
  tab.click(css("#steps-15"))
  expect answers(tab, "Foot length, lower") == [`11 3/16"`]
}

test "a lower foot that's just long enough is recommended, whatever flooring gives those cuts" {
  tab = open_turn([
    ("Height between floors", "103 7/8"),
    ("Min step height", "6 3/4"),
    ("Max step depth", "11 1/8"),
    ("Min foot length", "10 15/16"),
    ("Landing flooring", each("10 mm", "3/8")),
  ])
  expect card(tab, 15) == `11 1/8" deep | Landing at step 7 | Recommended`
  expect answers(tab, "Foot length, lower") == [`10 15/16"`]
}

test "throats that are just enough are recommended, whatever flooring gives those cuts" {
  tab = open_turn([
    ("Height between floors", "102 7/8"),
    ("Min step height", "6 3/4"),
    ("Min step depth", "11 1/4"),
    ("Min throat", "5 3/8"),
    ("Landing flooring", each("10 mm", "3/8")),
  ])
  expect card(tab, 15) == `11 1/4" deep | Landing at step 6 | Recommended`
  expect answers(tab, "Throat") == [`5 3/8"`, `5 3/8"`]
}

test "a lower throat that's too thin breaks its limit, whatever flooring gives those cuts" {
  tab = open_turn([
    ("Height between floors", "96 1/16"),
    ("Side opening", "120"),
    ("Min step depth", "11 1/8"),
    ("Min throat", "5 3/8"),
    ("Landing flooring", each("12 mm", "1/2", "")),
  ])
  expect card(tab, 14) == `11 1/4" deep | Landing at step 6 | Recommended`
  expect answers(tab, "Throat") == [`5 3/8"`, `5 3/8"`]

  // The slider counts in marks.
  tab.type("Step depth", "178")
  tab.type("Landing", "7")
  expect answers(tab, "Throat, lower") == [`5 5/16"`]
  expect tab.texts(css(".chosen .alert")) == [`This stair doesn't fit. Min throat: 1/16" under.`]
}

test "a taller first step doesn't count as one of the rises" {
  // The upper flight's other steps are all 6 13/16" high.
  tab = open_turn([("Height between floors", "108 13/16")])
  expect card(tab, 16) == `11 3/8" deep | Landing at step 7 | Recommended`
  expect notches(tab, "upper")[0] == `6 7/8"`
  expect answers(tab, "Foot length, upper") == [`10 3/8"`]
  expect answers(tab, "Throat, upper") == [`5 3/8"`]
  expect deck(tab).length == `48 3/16"`
}

test "the one landing that keeps a taller step off both stringers' rises is found" {
  tab = open_turn([("Height between floors", "108 13/16"), ("Min throat", "5 3/8")])
  expect card(tab, 16) == `11 3/8" deep | Landing at step 7 | Recommended`
  expect tab.has_text(css(".working"), `the tallest rise that's marked on it, 6 13/16".`)
  tab.type("Landing", "6")
  expect answers(tab, "Throat") == [`5 3/8"`, `5 5/16"`]
}

test "the deck reaches the back of the upper foot, where every rise is the same" {
  tab = open_turn([("Height between floors", "104 7/8"), ("Landing flooring", "0")], tape: `1/8"`)
  expect card(tab, 15) == `11" deep | Landing at step 7 | Recommended`
  expect notches(tab, "upper")[0] == `6 1/8"`
  expect column(tab, ".flight-upper", "Step height")[1..] == List.filled(7, Text(`7"`))
  expect deck(tab).length == `49 1/8"`
}

test "where the rises differ, the deck is for the longest foot, and the limit for the shortest" {
  tab = open_turn([("Floor space", "10'"), ("Landing flooring", "0")])
  expect column(tab, ".flight-upper", "Step height")[1..]
    == List.filled(6, Text(`7 1/16"`)) + [`7"`]
  expect answers(tab, "Foot length, upper") == [`11 3/8"`]
  expect deck(tab).length == `49 1/4"`
  expect sum(tab, "Deck length").figures == `36" + 3/4" + 1" + 11 1/2" = 49 1/4"`
  expect sum(tab, "Foot length, upper flight").reason.contains("Your limit takes the shortest foot")
  expect sum(tab, "Deck length").reason.contains("The deck takes the longest foot")
}
