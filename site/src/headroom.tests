// Headroom where the opening ends in front of the first nosing. The figures are the owner's.
import test_tabs { BrowserTab, css, open_tab }
import ./visits { rows }

with test_tabs

// Twelve steps that are 10" deep have their first nosing 111 3/4" out.
fn open_low_house(opening: Str) -> BrowserTab {
  tab = open_tab("/")
  tab.type("Height between floors", "91")
  tab.type("Ceiling opening", opening)
  tab
}

test "an opening that only just clears the first nosing leaves too little room to step off" {
  tab = open_low_house("111 13/16")
  expect tab.is_visible("No stair fits")
  tab.click(css("#steps-12"))
  expect tab.texts(css("output")) == [`10"`]
  expect rows(tab, ".checks")[4..6] == [
    `Floor space | 156" | 111 3/4" | 44 1/4" to spare`,
    `Min headroom | 80" | 72 15/16" | 7 1/16" under`,
  ]
}

test "the headroom grows with the opening, until the line meets the floor" {
  (opening, headroom, outcome) = each(
    ("121 1/16", `79 15/16"`, `Min headroom: 1/16" under`),
    ("121 1/8", `80"`, "Recommended"),
    ("121 3/4", `80 1/2"`, "Recommended"),
  )
  tab = open_low_house(opening)
  expect tab.is_visible("No stair fits") == (outcome != "Recommended")
  tab.click(css("#steps-12"))
  expect tab.texts(css("#steps-12 .outcome, .headroom, output"))
    == [outcome, "{headroom} headroom", `10"`]
}

test "the millimeter example's opening ends over the line, 18 mm past the first nosing" {
  tab = open_tab("/")
  tab.click("1 mm")
  expect tab.texts(css("#steps-14 .outcome, .headroom, output"))
    == ["Recommended", "2214 mm headroom", "250 mm"]
}
