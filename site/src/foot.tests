// The limit on the length of the stringer's foot, as the page shows it.
import test_tabs { css, open_blank_tab }
import ./visits { card, open_straight, rows }

with test_tabs

test "a stringer that would stand on a sliver isn't recommended" {
  tab = open_straight([("Flooring below", "220")], tape: "1 mm")
  expect tab.is_visible("No stair fits")
  expect card(tab, 14) == "240 mm deep | Min foot length: 87 mm under"
  expect card(tab, 13)
    == "240 mm deep | Min foot length: 90 mm under | Stringer foot: board too narrow"
  tab.click(css("#steps-14"))
  expect rows(tab, ".checks").last() == "Min foot length | 90 mm | 3 mm | 87 mm under"
}

test "in deep flooring, the steps are made shallower to lengthen the foot" {
  tab = open_straight([("Flooring below", "150")], tape: "1 mm")
  expect card(tab, 14) == "256 mm deep | Recommended"
  expect card(tab, 13) == "240 mm deep | Min foot length: 6 mm under"
  expect rows(tab, ".checks").last() == "Min foot length | 90 mm | 90 mm | at the limit"
}

test "with a minimum of 0, any foot will do, but there has to be one" {
  tab = open_straight([("Flooring below", "220")], tape: "1 mm")
  tab.type("Min foot length", "0")
  expect card(tab, 14) == "244 mm deep | Recommended"
  expect card(tab, 13) == "240 mm deep | Stringer foot: board too narrow"
}

test "in thin flooring, the steps are made deeper to lengthen the foot, if there's room" {
  tab = open_straight([("Min foot length", "9 1/2"), ("Floor space", "140")])
  expect card(tab, 14) == `10 7/16" deep | Recommended`
  tab.type("Floor space", "135")
  expect tab.is_visible("No stair fits")
  expect card(tab, 14) == `10" deep | Min foot length: 1/8" under`
}

test "a job that was saved or linked before there was this limit gets the example's" {
  tab = open_blank_tab()
  if each(true, false) {
    saved = `{"entries":{"tape":"millimeter","typed":[["lower_flooring","150"]]}}`
    tab.store(:local, "stairs-that-fit", saved)
    tab.visit("/")
  } else {
    tab.visit(
      "/?job=%7B%22entries%22%3A%7B%22tape%22%3A%22millimeter%22%2C%22typed%22%3A"
        + "%5B%5B%22lower_flooring%22%2C%22150%22%5D%5D%7D%7D"
    )
  }

  expect tab.value("Min foot length") == "90"
  expect card(tab, 14) == "256 mm deep | Recommended"
}
