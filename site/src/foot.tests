// The limit on the length of the stringer's foot, as the page shows it.
import test_tabs { BrowserTab, css, open_tab }
import ./visits { rows }

with test_tabs

fn open_in_flooring(thickness: Str) -> BrowserTab {
  tab = open_tab("/")
  tab.click("1 mm")
  tab.type("Flooring below", thickness)
  tab
}

// A step count's depth, and then what's said of it.
fn card(tab: BrowserTab, count: Int) -> Text {
  tab.texts(css("#steps-{count} :is(.size + .size, .outcome > *)")).join(" | ")
}

test "a stringer that would stand on a sliver isn't recommended" {
  tab = open_in_flooring("220")
  expect tab.is_visible("No stair fits")
  expect card(tab, 14) == "240 mm deep | Min foot length: 87 mm under"
  expect card(tab, 13)
    == "240 mm deep | Min foot length: 90 mm under | Stringer foot: board too narrow"
  tab.click(css("#steps-14"))
  expect rows(tab, ".checks").last() == "Min foot length | 90 mm | 3 mm | 87 mm under"
}

test "in deep flooring, the steps are made shallower to lengthen the foot" {
  tab = open_in_flooring("150")
  expect card(tab, 14) == "256 mm deep | Recommended"
  expect card(tab, 13) == "240 mm deep | Min foot length: 6 mm under"
  expect rows(tab, ".checks").last() == "Min foot length | 90 mm | 90 mm | at the limit"
}
