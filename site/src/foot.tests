// The limit on the length of the stringer's foot, as the page shows it.
import test_tabs { css, open_blank_tab }
import ./visits { answers, card, card_heights, deck, notches, open_straight, open_turn, rows, sum }

with test_tabs

test "a stringer that would stand on a sliver isn't recommended" {
  tab = open_straight([("Flooring below", "220")], tape: "1 mm")
  expect tab.is_visible("No stair fits")
  expect card(tab, 14) == "240 mm deep | Min foot length: 87 mm under"
  expect card(tab, 13)
    == "240 mm deep | Min foot length: 90 mm under | Stringer foot: board too narrow"
  tab.click(css("#steps-14"))
  expect rows(tab, ".checks").last() == "Min foot length | 90 mm | 3 mm | 87 mm under"
}

test "in deep flooring, the steps are made shallower to lengthen the foot" {
  tab = open_straight([("Flooring below", "150")], tape: "1 mm")
  expect card(tab, 14) == "256 mm deep | Recommended"
  expect card(tab, 13) == "240 mm deep | Min foot length: 6 mm under"
  expect rows(tab, ".checks").last() == "Min foot length | 90 mm | 90 mm | at the limit"
}

test "with a minimum of 0, any foot will do, but there has to be one" {
  tab = open_straight([("Flooring below", "220")], tape: "1 mm")
  tab.type("Min foot length", "0")
  expect card(tab, 14) == "244 mm deep | Recommended"
  expect card(tab, 13) == "240 mm deep | Stringer foot: board too narrow"
}

test "in thin flooring, the steps are made deeper to lengthen the foot, if there's room" {
  tab = open_straight([("Min foot length", "9 1/2"), ("Floor space", "140")])
  expect card(tab, 14) == `10 7/16" deep | Recommended`
  tab.type("Floor space", "135")
  expect tab.is_visible("No stair fits")
  expect card(tab, 14) == `10" deep | Min foot length: 1/8" under`
}

test "a job that was saved or linked before there was this limit gets the example's" {
  tab = open_blank_tab()
  if each(true, false) {
    saved = `{"entries":{"tape":"millimeter","typed":[["lower_flooring","150"]]}}`
    tab.store(:local, "stairs-that-fit", saved)
    tab.visit("/")
  } else {
    tab.visit(
      "/?job=%7B%22entries%22%3A%7B%22tape%22%3A%22millimeter%22%2C%22typed%22%3A"
        + "%5B%5B%22lower_flooring%22%2C%22150%22%5D%5D%7D%7D"
    )
  }

  expect tab.value("Min foot length") == "90"
  expect card(tab, 14) == "256 mm deep | Recommended"
}

test "a lower foot that's too short breaks its limit, whatever flooring gives those cuts" {
  tab = open_turn([
    ("Height between floors", "98 1/4"),
    ("Floor space", "98"),
    ("Side opening", "120"),
    ("Max step depth", "10"),
    ("Min foot length", "11 1/4"),
    ("Landing flooring", each("10 mm", "3/8")),
  ])
  expect tab.is_visible("No stair fits")
  expect card(tab, 15) == `10" deep | Landing at step 8 | Min foot length: 1/16" under`
  tab.click(css("#steps-15"))
  expect answers(tab, "Foot length, lower") == [`11 3/16"`]
}

test "a lower foot that's just long enough is recommended, whatever flooring gives those cuts" {
  tab = open_turn([
    ("Height between floors", "103 7/8"),
    ("Min step height", "6 3/4"),
    ("Max step depth", "11 1/8"),
    ("Min foot length", "10 15/16"),
    ("Landing flooring", each("10 mm", "3/8")),
  ])
  expect card(tab, 15) == `11 1/8" deep | Landing at step 7 | Recommended`
  expect answers(tab, "Foot length, lower") == [`10 15/16"`]
}

test "a taller first step doesn't count as one of the rises" {
  // The upper flight's other steps are all 6 13/16" high.
  tab = open_turn([("Height between floors", "108 13/16")])
  expect card(tab, 16) == `11 3/8" deep | Landing at step 7 | Recommended`
  expect notches(tab, "upper")[0] == `6 7/8"`
  expect answers(tab, "Foot length, upper") == [`10 3/8"`]
  expect answers(tab, "Throat, upper") == [`5 3/8"`]
  expect deck(tab).length == `48 3/16"`
}

test "each stringer of a four-step turn can stand on its whole run" {
  tab = open_turn([
    ("Height between floors", "28"),
    ("Ceiling opening", ""),
    ("Stringer width", "15 1/4"),
    ("Min step depth", "11"),
    ("Max step depth", "11"),
  ])
  expect card_heights(tab, 4) == `7 1/16" high`
  expect card(tab, 4) == `11" deep | Landing at step 2 | Recommended`
  expect tab.count(css(".slider")) == 0
  for (flight, base) in [("lower", "subfloor"), ("upper", "deck")] {
    foot = sum(tab, "Foot length, {flight} flight")
    expect foot.figures == `1 × 11" = 11"`
    expect foot.reason == "The stringer's whole run stands on the {base}."
  }

  expect deck(tab).height == `13 5/8"` and deck(tab).length == `48 3/4"`
}
