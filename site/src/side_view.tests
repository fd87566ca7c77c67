import test_tabs { BrowserTab, css, open_blank_tab, open_tab }
import ./visits { corners, number, open_house, open_straight, open_turn }

with test_tabs

test "the drawing is labeled with the chosen stair's figures" {
  tab = open_house()
  tab.click(css("#steps-15"))
  expect tab.is_visible("15 steps at 37.6°")
  expect tab.texts(css(".side-view .dimension"))
    == ["2700 mm rise", "3316 mm of floor", "3000 mm opening"]

  // 2960 × 180 ÷ 234 − 270 is 2006.9, and a clearance is rounded down.
  expect tab.texts(css(".headroom")) == ["2006 mm headroom"]
  expect tab.count(css(".tread")) == 14 and tab.count(css(".side-view .broken")) == 0
}

test "the drawing is to scale" {
  tab = open_house()
  tab.click(css("#steps-15"))

  // Everything is measured from the stringer's front corner, which is on the subfloor.
  outline = corners(tab, ".side-view .stringer")
  (front, subfloor) = outline[0]
  scale = (outline[28].0 - front) / (14.0 * 234.0)
  runs = [
    (number(tab, ".headroom line", "x1"), 276.0),
    (number(tab, ".ceiling", "x") + number(tab, ".ceiling", "width"), 276.0),
    (number(tab, ".room-end line", "x1"), -724.0),
    (number(tab, ".stringer + .riser + .tread", "x"), -40.0),
  ]
  for (x, run) in runs { expect ((x - front) / scale).is_near(run, 0.2) }

  heights = [
    (outline[28].1, 2490.0),
    (number(tab, ".stringer + .riser + .tread", "y"), 190.0),
    (number(tab, ".headroom line", "y1"), 433.1),
    (number(tab, ".headroom line", "y2"), 2440.0),
    (number(tab, ".ceiling", "y") + number(tab, ".ceiling", "height"), 2440.0),
  ]
  for (y, height) in heights { expect ((subfloor - y) / scale).is_near(height, 0.2) }
}

test "a stair that doesn't fit can be looked at, under a warning" {
  tab = open_house()
  tab.click(css("#steps-17"))
  expect tab.texts(css(".chosen .alert"))
    == ["This stair doesn't fit. Min step height: 2 mm under. Min headroom: 133 mm under."]
  expect tab.count(css(".headroom.broken")) == 1
  expect tab.texts(css("#steps-14 .outcome")) == ["Recommended"]
  tab.click("Back to the recommended stair")
  expect tab.count(css(".alert")) == 0 and tab.count(css(".tread")) == 13
}

test "with no ceiling, there's no headroom to mark" {
  tab = open_house()
  tab.type("Ceiling opening", "")
  expect tab.count(css(".headroom, .ceiling")) == 0 and tab.is_disabled("Min headroom")
  expect tab.texts(css("#steps-15 .size")) == ["180 mm high", "270 mm deep"]
}

test "an opening that was cleared can be typed again, and its headroom is checked" {
  tab = open_house()
  tab.type("Ceiling opening", "")
  tab.type("Ceiling opening", "2000")
  expect tab.is_visible("No stair fits") and tab.count(css(".headroom.broken")) == 1
  expect tab.is_enabled("Min headroom") and tab.is_enabled("Upper floor depth")
}

test "the end of the floor space is marked when the stair passes it" {
  tab = open_house()
  tab.type("Floor space", "2850")
  expect tab.texts(css(".side-view .broken")) == ["End of floor space"]
}

test "picking the recommended stair follows the recommendation as the job changes" {
  tab = open_house()
  tab.click(css("#steps-14"))
  tab.type("Max step height", "190")
  expect tab.is_visible("15 steps at 37.6°") and tab.count(css(".alert")) == 0
}

test "an opening that's half typed isn't cleared by a change of tape" {
  tab = open_house()
  tab.click(`1/8"`)

  // This is what's left of "3000 mm" once its number has been deleted.
  tab.type("Ceiling opening", " mm")
  tab.click("1 mm")
  expect tab.is_visible("Waiting for 1 measurement") and tab.count(css(".best")) == 0
}

fn overlap(tab: BrowserTab, selector: Str, other: Str) -> Bool {
  others = tab.bounding_boxes(css(other))
  tab.bounding_boxes(css(selector)).any(box => others.any(it => it.overlaps(box)))
}

test "the end of a floor space that's overrun isn't drawn across the steps" {
  set_time_limit(2m)
  tab = open_straight([("Floor space", "110")])
  expect not overlap(tab, ".room-end > *", ".tread")
}

test "the zoom buttons don't cover the floor's dimension under a low deck" {
  set_time_limit(2m)
  tab = open_tab("/")
  tab.resize(1280, 800)
  tab.type("Height between floors", "42")
  tab.type("Ceiling opening", "")
  expect not overlap(tab, ".chosen .sheet button", ".side-view .dimension")
}

test "wherever the floor space ends, its label is clear, and the buttons cover no drawing" {
  set_time_limit(2m)
  (width, has_touch) = each((390, true), (768, true), (1280, false))
  tab = open_blank_tab()
  if has_touch { tab.add_touch_screen() }
  tab.resize(width, 800)
  tab.visit("/")
  for (room, flooring) in [
    ("0", "1/2"), ("66", "1/2"), ("131", "1/2"), ("140", "1/2"), ("60", "6"),
  ] {
    tab.type("Floor space", room)
    tab.type("Flooring below", flooring)
    drawn = ".side-view :is(.tread, .riser, .stringer, .flooring, .dimension > *)"
    expect not overlap(tab, ".room-end text", drawn)
    expect not overlap(tab, ".sheet button", ".drawing :is(g line, text, polygon)")
  }
}

test "each flight of a turn has its own space and opening, and the tighter has the headroom" {
  tab = open_turn([])
  expect tab.texts(css(".side-lower :is(.dimension, .room-end, .headroom)")) == [
    `105 3/4" rise`,
    `103" of side space`,
    `96" side opening`,
    "End of side space",
    `83 7/16" headroom`,
  ]
  expect tab.texts(css(".side-upper :is(.dimension, .room-end, .headroom)"))
    == [`105 3/4" rise`, `113 7/8" of floor`, `131" opening`, "End of floor space"]
  expect tab.texts(css(".side-view :is(.step-number, .landing)")).join(" ")
    == "Landing 1 2 3 4 5 6 Landing 8 9 10 11 12 13 14"
  tab.type("Landing", "8")
  expect tab.texts(css(".side-view .room-end.broken")) == ["End of side space"]
  tab.type("Landing", "5")
  expect tab.texts(css(".side-upper .headroom.broken")) == [`59 3/4" headroom`]
  expect tab.count(css(".headroom")) == 1
}

test "a turn's deck and tightest headroom are drawn to scale" {
  // In inches, back and up from the stringer's toe: the deck's top corner, and the marker's foot.
  (landing, flooring, flight, wanted) = each(
    ("7", "", "lower", [(65.25, 48.875), (5.25, 12.05)]),
    ("5", "", "upper", [(-37.75, 0.0), (-33.125, 1.0)]),
    ("7", "3", "lower", [(65.25, 46.875), (5.25, 12.05)]),
    ("5", "3", "upper", [(-37.75, 0.0), (-33.125, 3.0)]),
  )
  tab = open_turn([("Landing", landing), ("Landing flooring", flooring)])
  outline = corners(tab, ".side-{flight} .stringer")
  (toe, scale) = (outline[0], (outline[12].0 - outline[0].0) / (6.0 * 10.875))
  (deck, marker) = (".side-{flight} .platform", ".side-{flight} .headroom line")
  drawn = [
    (number(tab, deck, "x"), number(tab, deck, "y")),
    (number(tab, marker, "x1"), number(tab, marker, "y1")),
  ]
  for index, (x, y) in drawn {
    expect ((x - toe.0) / scale).is_near(wanted[index].0, 0.02)
    expect ((toe.1 - y) / scale).is_near(wanted[index].1, 0.02)
  }

  laid = number(tab, "{deck} + .flooring", "height") / scale
  expect laid.is_near(if flooring.is_empty() { 1.0 } else { 3.0 }, 0.02)
}
