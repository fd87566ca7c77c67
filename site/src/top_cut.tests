// Whether the stringer's top meets the edge of the upper floor.
import test_tabs { BrowserTab, css, open_tab }

with test_tabs

const warning = "The stringer misses the upper floor's edge, and needs a hanger board or a post."

fn placing(tab: BrowserTab) -> Text { tab.texts(css(".instructions li"))[3] }

test "the example's top cut is above the ceiling, and needs no hanger board" {
  tab = open_tab("/")
  expect placing(tab)
    == `Stand the stringer on the subfloor. Its top level cut should be 7 3/4" below the top of `
      + `the upper subfloor. That's 2 1/4" above the ceiling.`
  expect not tab.screen().contains("hanger board")
}

test "a stringer that misses the upper floor says so, and is still recommended" {
  (floor_depth, count, depth, place) =
    each(("6 1/4", 15, `10 7/16"`, `1" below`), ("7 3/4", 14, `10"`, "level with"))
  tab = open_tab("/")
  tab.type("Upper floor depth", floor_depth)
  expect tab.texts(css("#steps-{count} .outcome, output")) == ["Recommended", depth]
  expect tab.texts(css(".chosen .alert")) == [warning]
  expect placing(tab).ends_with("subfloor. That's {place} the ceiling. {warning}")
}

test "with no ceiling, the carpenter is told to check the edge" {
  tab = open_tab("/")
  tab.type("Upper floor depth", "6 1/4")
  tab.type("Ceiling opening", "")
  expect placing(tab)
    .ends_with("subfloor. Check that the upper floor's edge reaches down to the stringer.")
  expect not placing(tab).contains("ceiling") and not tab.screen().contains("hanger board")
}
