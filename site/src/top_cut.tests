// Whether the stringer's top meets the edge of the upper floor.
import test_tabs { BrowserTab, css, open_tab }
import ./tape { mm }
import ./visits { instructions, notch_lengths, open_house, open_straight }

with test_tabs

const warning = "The stringer misses the upper floor's edge, and needs a hanger board or a post."

const caution =
  "The stringer barely meets the upper floor's edge, and needs a hanger board or a post."

fn placing(tab: BrowserTab) -> Text { instructions(tab, "only")[3] }

test "the example's top cut is above the ceiling, and needs no hanger board" {
  tab = open_tab("/")
  expect placing(tab)
    == `Stand the stringer on the subfloor. Its top level cut should be 7 3/4" below the top of `
      + `the upper subfloor. That's 2 1/4" above the ceiling.`
  expect not tab.screen().contains("hanger board")
}

test "a stringer that misses the upper floor says so, and is still recommended" {
  (floor_depth, count, depth, place) =
    each(("6 1/4", 15, `10 7/16"`, `1" below`), ("7 3/4", 14, `10"`, "level with"))
  tab = open_straight([("Upper floor depth", floor_depth)])
  expect tab.texts(css("#steps-{count} .outcome, output")) == ["Recommended", depth]
  expect tab.texts(css(".chosen .alert")) == [warning]
  expect placing(tab).ends_with("subfloor. That's {place} the ceiling. {warning}")
}

test "a stringer that barely meets the upper floor says so, and is still recommended" {
  (tape, floor_depth, gap, is_barely) = each(
    (`1/16"`, "7 13/16", `1/16"`, true),
    (`1/16"`, "9 3/16", `1 7/16"`, true),
    (`1/16"`, "9.249", `1.499"`, true),
    (`1/16"`, "9 1/4", `1 1/2"`, false),
    ("1 mm", "240", "37 mm", true),
    ("1 mm", "241", "38 mm", false),
  )
  tab = open_straight([("Upper floor depth", floor_depth)], tape: tape)
  expect tab.texts(css("#steps-14 .outcome")) == ["Recommended"]
  expect tab.texts(css(".chosen .alert")) == if is_barely { [caution] } else { [] }
  ending = if is_barely { " {caution}" } else { "" }
  expect placing(tab).ends_with("That's {gap} above the ceiling.{ending}")
}

test "with no ceiling, the carpenter is told to check the edge" {
  tab = open_straight([("Upper floor depth", each("6 1/4", "7 13/16")), ("Ceiling opening", "")])
  expect placing(tab)
    .ends_with("subfloor. Check that the upper floor's edge reaches down to the stringer.")
  expect not placing(tab).contains("ceiling") and not tab.screen().contains("hanger board")
}

test "there's a warning just when the top notch is no higher than the ceiling, or barely higher" {
  set_time_limit(2m)
  tab = open_house()
  tab.type("Flooring below", each("0", "70"))
  tab.type("Flooring above", each("0", "90"))
  tab.type("Tread thickness", each("18", "60"))
  for gap in [-50, -1, 0, 1, 37, 38, 50] {
    // With a count picked, the notches stay where they are as the ceiling moves.
    tab.click(css(".option:last-child"))
    ceiling = (notch_lengths(tab, "only").last() else panic("there's no notch")) / mm - gap
    tab.type("Upper floor depth", "{2690 - ceiling}")
    place = if gap >= 38 {
      "{gap} mm above the ceiling."
    } else if gap > 0 {
      "{gap} mm above the ceiling. {caution}"
    } else if gap < 0 {
      "{-gap} mm below the ceiling. {warning}"
    } else {
      "level with the ceiling. {warning}"
    }

    expect placing(tab).ends_with("That's {place}")
    expect notch_lengths(tab, "only").last() == (ceiling + gap) * mm
    expect tab.has_text(css(".chosen"), warning) == (gap <= 0)
    expect tab.has_text(css(".chosen"), caution) == (0 < gap < 38)
  }
}
