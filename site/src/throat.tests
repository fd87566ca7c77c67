// The limit on the wood behind a stringer's notches, as the page shows it.
import test_tabs { css }
import ./visits { answers, card, open_turn }

with test_tabs

test "throats that are just enough are recommended, whatever flooring gives those cuts" {
  tab = open_turn([
    ("Height between floors", "102 7/8"),
    ("Min step height", "6 3/4"),
    ("Min step depth", "11 1/4"),
    ("Min throat", "5 3/8"),
    ("Landing flooring", each("10 mm", "3/8")),
  ])
  expect card(tab, 15) == `11 1/4" deep | Landing at step 6 | Recommended`
  expect answers(tab, "Throat") == [`5 3/8"`, `5 3/8"`]
}

test "a lower throat that's too thin breaks its limit, whatever flooring gives those cuts" {
  tab = open_turn([
    ("Height between floors", "96 1/16"),
    ("Side opening", "120"),
    ("Min step depth", "11 1/8"),
    ("Min throat", "5 3/8"),
    ("Landing flooring", each("12 mm", "1/2", "")),
  ])
  expect card(tab, 14) == `11 1/4" deep | Landing at step 6 | Recommended`
  expect answers(tab, "Throat") == [`5 3/8"`, `5 3/8"`]

  // The slider counts in marks.
  tab.type("Step depth", "178")
  tab.type("Landing", "7")
  expect answers(tab, "Throat, lower") == [`5 5/16"`]
  expect tab.texts(css(".chosen .alert")) == [`This stair doesn't fit. Min throat: 1/16" under.`]
}

test "the one landing that keeps a taller step off both stringers' rises is found" {
  tab = open_turn([("Height between floors", "108 13/16"), ("Min throat", "5 3/8")])
  expect card(tab, 16) == `11 3/8" deep | Landing at step 7 | Recommended`
  expect tab.has_text(css(".working"), `the tallest rise that's marked on it, 6 13/16".`)
  tab.type("Landing", "6")
  expect answers(tab, "Throat") == [`5 3/8"`, `5 5/16"`]
}
