import test_tabs { BrowserTab, css, open_tab }
import ./visits { answers, open_house, open_straight, open_turn, shown_sums, sum }

with test_tabs

test "the working for 15 steps of 180 by 240" {
  tab = open_house()
  tab.click(css("#steps-15"))
  tab.type("Step depth", "240")
  expect tab.texts(css(".figures")) == [
    "2690 mm + 20 mm − 10 mm = 2700 mm",
    "15 × 180 mm = 2700 mm",
    "2 × 2700 mm ÷ 15 + 240 mm ≈ 600 mm",
    "14 × 240 mm + 15 mm + 25 mm = 3400 mm",
    "2690 mm − 250 mm − 10 mm = 2430 mm",
    "2430 mm − 480 mm = 1950 mm",
    "180 mm − 40 mm + 10 mm = 150 mm",
    "280 mm − 144 mm = 136 mm",
    "(280 mm × √((180 mm)² + (240 mm)²) − 150 mm × 240 mm) ÷ 180 mm = 266 mm",
  ]
}

test "the step heights add up to the rise on each inch tape" {
  tab = open_tab("/")
  expect sum(tab, "Step heights").figures == `2 × 7 1/2" + 12 × 7 9/16" = 105 3/4"`
  tab.click(`1/8"`)
  tab.click(css("#steps-15"))
  expect sum(tab, "Step heights").figures == `9 × 7" + 6 × 7 1/8" = 105 3/4"`
  tab.click(`1/32"`)
  expect sum(tab, "Step heights").figures == `6 × 7 1/32" + 9 × 7 1/16" = 105 3/4"`
}

test "the foot is worked from the step that makes it shortest, unless it's the whole run or none" {
  (label, text, figures) = each(
    (
      "Flooring below",
      "10",
      "(295 mm × √((190 mm)² + (250 mm)²) − 167 mm × 250 mm) ÷ 190 mm = 267 mm",
    ),
    (
      "Flooring below",
      "150",
      "(295 mm × √((179 mm)² + (256 mm)²) − 297 mm × 256 mm) ÷ 179 mm = 90 mm",
    ),
    ("Height between floors", "352", "1 × 240 mm = 240 mm"),
    ("Tread thickness", "400", "0 mm"),
  )
  tab = open_straight([(label, text)], tape: "1 mm")
  expect sum(tab, "Foot length").figures == figures
}

// The rest of the working, from the sum with this title.
fn working_from(tab: BrowserTab, title: Str) -> List<Text> {
  all = shown_sums(tab)
  first = all.find_where(it => it.title == title) else panic("the working has no {title}")
  all[first..].map(it => "{it.title}: {it.figures}")
}

test "a turn's working has both spaces, both stringers and the deck" {
  tab = open_turn([("Floor space", "10'")])
  expect shown_sums(tab).size == 15
  expect working_from(tab, "Floor needed") == [
    `Floor needed: 7 × 10 7/8" + 3/4" + 1" + 36" = 113 7/8"`,
    `Side space needed: 6 × 10 7/8" + 3/4" + 1" + 36" = 103"`,
    `Ceiling height: 105 1/2" − 10" − 1/2" = 95"`,
    `Tightest headroom: 95" − 11 9/16" = 83 7/16"`,
    `First notch, lower flight: 7" − 1" + 1/2" = 6 1/2"`,
    `Throat, lower flight: 11 1/4" − 5 15/16" = 5 5/16"`,
    `Foot length, lower flight: (11 1/4" × √((7 1/16")² + (10 7/8")²) − 6 1/2" × 10 7/8")`
      + ` ÷ 7 1/16" = 10 5/8"`,
    `First notch, upper flight: 7" − 1" + 1" = 7"`,
    `Throat, upper flight: 11 1/4" − 5 15/16" = 5 5/16"`,
    `Foot length, upper flight: (11 1/4" × √((7 1/16")² + (10 7/8")²) − 7" × 10 7/8")`
      + ` ÷ 7 1/16" = 9 7/8"`,
    `Deck height: 49 3/8" − 1" + 1/2" = 48 7/8"`,
    `Deck length: 36" + 3/4" + 1" + 9 15/16" = 47 11/16"`,
  ]
}

test "the working uses the landing's own flooring" {
  tab = open_turn([("Floor space", "10'"), ("Landing flooring", "3/4")])
  expect working_from(tab, "First notch, upper flight") == [
    `First notch, upper flight: 7" − 1" + 3/4" = 6 3/4"`,
    `Throat, upper flight: 11 1/4" − 5 15/16" = 5 5/16"`,
    `Foot length, upper flight: (11 1/4" × √((7 1/16")² + (10 7/8")²) − 6 3/4" × 10 7/8")`
      + ` ÷ 7 1/16" = 10 1/4"`,
    `Deck height: 49 3/8" − 3/4" + 1/2" = 49 1/8"`,
    `Deck length: 36" + 3/4" + 1" + 10 5/16" = 48 1/16"`,
  ]
}

test "the working says what was done to put the deck on a mark" {
  // With tread stock, steps 1, 8 and 15 are 7" high, and the rest are 7 1/16".
  (flooring, landing, figures, words) = each(
    ("3/4", "7", `49 3/8" − 3/4" + 1/2" = 49 1/8"`, "less its flooring, plus the flooring below."),
    ("47/64", "7", `49 23/64" − 47/64" + 1/2" = 49 1/8"`, "so that the deck is on a mark."),
    ("49/64", "7", `49 21/64" − 49/64" + 1/2" = 49 1/16"`, "would make the steps uneven."),
    ("49/64", "6", `42 17/64" − 49/64" + 1/2" = 42"`, "1 tread is moved by a mark."),
  )
  tab = open_turn([("Landing", landing), ("Landing flooring", flooring)])
  expect sum(tab, "Deck height").figures == figures
  expect sum(tab, "Deck height").reason.ends_with(words)
}

test "a least foot of 10 leaves the lower one longer" {
  expect answers(open_turn([("Min foot length", "10")]), "Foot length") == [`10 3/4"`, `10"`]
}

test "the working says where a turn's headroom is tightest" {
  // The landing is from 77 7/8" to 113 7/8" out.
  tab = open_turn([("Landing", "6"), ("Landing", "7")])
  for (opening, words) in [
    ("60", "under the end of the opening, rounded down."),
    ("80", "runs on to the landing, one step depth past the first nosing."),
    ("100", "the ceiling, less the landing."),
    ("120", "under the end of the side opening, rounded down."),
  ] {
    tab.type("Ceiling opening", opening)
    expect sum(tab, "Tightest headroom").reason.ends_with(words)
  }
}
