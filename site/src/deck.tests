// The size of a landing's deck, as the page shows it.
import test_tabs
import ./visits { DeckSize, answers, card, column, deck, notches, open_turn, sum }

with test_tabs

test "a turn's deck and first notches in millimeters" {
  tab = open_turn([("Floor space", "2400")], tape: "1 mm")
  expect deck(tab) == DeckSize { height: "1497 mm", width: "900 mm", length: "1170 mm" }
  expect notches(tab, "lower")[0] == "167 mm" and notches(tab, "upper")[0] == "190 mm"
}

test "the deck for a turn with open risers" {
  tab = open_turn([
    ("Height between floors", "42"),
    ("Ceiling opening", ""),
    ("Riser thickness", "0"),
    ("Floor space", "60"),
  ])
  expect deck(tab) == DeckSize { height: `20 5/8"`, width: `36"`, length: `46 7/8"` }
}

test "the deck reaches the back of the upper foot, where every rise is the same" {
  tab = open_turn([("Height between floors", "104 7/8"), ("Landing flooring", "0")], tape: `1/8"`)
  expect card(tab, 15) == `11" deep | Landing at step 7 | Recommended`
  expect notches(tab, "upper")[0] == `6 1/8"`
  expect column(tab, ".flight-upper", "Step height")[1..] == List.filled(7, Text(`7"`))
  expect deck(tab).length == `49 1/8"`
}

test "where the rises differ, the deck is for the longest foot, and the limit for the shortest" {
  tab = open_turn([("Floor space", "10'"), ("Landing flooring", "0")])
  expect column(tab, ".flight-upper", "Step height")[1..]
    == List.filled(6, Text(`7 1/16"`)) + [`7"`]
  expect answers(tab, "Foot length, upper") == [`11 3/8"`]
  expect deck(tab).length == `49 1/4"`
  expect sum(tab, "Deck length").figures == `36" + 3/4" + 1" + 11 1/2" = 49 1/4"`
  expect sum(tab, "Foot length, upper flight").reason.contains("Your limit takes the shortest foot")
  expect sum(tab, "Deck length").reason.contains("The deck takes the longest foot")
}
