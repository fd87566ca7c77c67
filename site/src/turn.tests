// A stair that turns at a landing, as the page shows it. The figures are the owner's.
import test_tabs { css, open_blank_tab, open_tab }
import ./visits { card, figure, link_from, open_turn, rows }

with test_tabs

test "a turn fits in 10' of floor, where a straight stair doesn't" {
  tab = open_turn([("Floor space", "10'")])
  for shape in ["Turn left", "Turn right"] {
    tab.click(shape)
    expect card(tab, 14) == `10" deep | Landing at step 7 | Fits`
    expect card(tab, 15) == `10 7/8" deep | Landing at step 7 | Recommended`
    expect card(tab, 16) == `10 1/4" deep | Landing at step 7 | Fits`
    expect rows(tab, ".checks")[4..7] == [
      `Floor space | 120" | 113 7/8" | 6 1/8" to spare`,
      `Side space | 108" | 103" | 5" to spare`,
      `Min headroom | 80" | 83 7/16" | 3 7/16" to spare`,
    ]
    expect figure(tab, "Min foot length") == `9 7/8"`
    expect tab.count(css("#field-width, #field-side_room, #field-side_opening")) == 3
  }

  tab.click("Straight")
  expect tab.is_visible("No stair fits") and figure(tab, "Side space") is none
  expect tab.count(css("#field-width, #field-side_room, #field-side_opening")) == 0
}

test "in 8' of floor, a turn needs more side space and opening" {
  tab = open_turn([("Floor space", "8'")])
  expect tab.is_visible("No stair fits")
  expect tab.texts(css(".option[aria-pressed=true] .count")) == ["14 steps"]
  expect card(tab, 14) == `10" deep | Landing at step 8 | Min headroom: 1 7/16" under`
  tab.type("Side space", "10'")
  tab.type("Side opening", "10'")
  expect card(tab, 14) == `10" deep | Landing at step 8 | Recommended`
  expect figure(tab, "Min headroom") == `95"`
  expect card(tab, 15) == `10 1/4" deep | Landing at step 9 | Fits`
}

test "an opening has to reach the landing's far edge to clear it" {
  tab = open_turn([("Side space", "100"), ("Ceiling opening", "97 3/4")])
  expect card(tab, 14) == `10" deep | Landing at step 7 | Recommended`
  expect figure(tab, "Min headroom") == `86 1/8"`
  tab.type("Ceiling opening", "97 11/16")
  expect tab.is_visible("No stair fits")
  tab.click(css("#steps-14"))
  tab.type("Landing", "7")
  expect figure(tab, "Min headroom") == `42 1/8"`
}

test "a side opening of just the stair's width needs a low landing, and a smaller one is refused" {
  tab = open_turn([("Side opening", "36"), ("Min headroom", "79")])
  expect card(tab, 14) == `10" deep | Landing at step 2 | Recommended`
  expect figure(tab, "Min headroom") == `79 15/16"`
  tab.type("Side opening", "35")
  expect tab.texts(css(".mistakes li")) == ["Side opening: This is less than the stair's width."]
  if each(true, false) {
    tab.click("Straight")
  } else {
    tab.type("Ceiling opening", "")
    expect tab.is_disabled("Side opening")
  }

  expect tab.count(css(".mistakes")) == 0 and tab.count(css(".best")) == 1
}

test "the upper stringer's foot can decide the depth" {
  tab = open_turn([("Min foot length", "10")])
  expect card(tab, 15) == `11 1/4" deep | Landing at step 7 | Recommended`
  expect card(tab, 14) == `10" deep | Landing at step 7 | Min foot length: 1 3/8" under`
}

test "the millimeter example turns in 2400 of floor" {
  tab = open_turn([("Floor space", "2400")], tape: "1 mm")
  expect card(tab, 14) == "247 mm deep | Landing at step 8 | Recommended"
  expect figure(tab, "Floor space") == "2167 mm" and figure(tab, "Side space") == "2661 mm"
  expect figure(tab, "Min headroom") == "2000 mm"
}

test "steps from a deck turn halfway, and a lower deck lists only four" {
  tab = open_turn([
    ("Height between floors", "42"),
    ("Ceiling opening", ""),
    ("Riser thickness", "0"),
    ("Floor space", "60"),
  ])
  expect card(tab, 6) == `10 15/16" deep | Landing at step 3 | Recommended`
  expect figure(tab, "Floor space") == `58 7/8"` and figure(tab, "Side space") == `58 7/8"`
  tab.type("Height between floors", "21")
  expect tab.is_visible("No stair fits") and tab.is_visible("A turn takes at least four steps.")
  expect tab.count(css(".option")) == 1
  expect card(tab, 4).ends_with(`deep | Landing at step 2 | Min step height: 1 3/16" under`)
}

test "moving the landing keeps the depth, and names what that breaks" {
  tab = open_turn([])
  expect card(tab, 15) == `10 7/8" deep | Landing at step 7 | Recommended`
  tab.type("Landing", "8")
  expect tab.texts(css("output, .chosen .alert")) == [
    `10 7/8"`,
    "Step 8",
    `This stair doesn't fit. Side space: 5 7/8" over. Min headroom: 3 5/8" under.`,
  ]
  tab.type("Landing", "6")
  expect tab.count(css(".alert")) == 0 and figure(tab, "Min headroom") == `90 7/16"`
  tab.type("Landing", "5")
  expect tab.texts(css(".chosen .alert"))
    == [`This stair doesn't fit. Min headroom: 20 1/4" under.`]
  tab.type("Step depth", "160")
  expect tab.texts(css("output")) == [`10"`, "Step 5"]
  tab.click("Back to the recommended stair")
  tab.type("Step depth", "192")
  expect tab.texts(css("output")) == [`12"`, "Step 7"]
}

test "the shape and a chosen landing are saved and linked" {
  tab = open_turn([])
  tab.click("Turn right")
  tab.type("Landing", "8")
  sheet = tab.texts(css("main"))
  expect tab.texts(css(".chosen h2")) == ["15 steps at 33.0°, turning right at step 8"]
  expect open_tab(link_from(tab), browser: "phone").texts(css("main")) == sheet
  tab.reload()
  expect tab.texts(css("main")) == sheet
  tab.click("Start over")
  expect tab.attribute("Straight", "aria-pressed") == "true"
}

test "a landing that the count can't have is passed over, and a job with no shape is straight" {
  (entries, landing, shown) = each(
    (`{"shape":"turn_left"}`, 1, `10 7/8", Step 7`),
    (`{"shape":"turn_left"}`, 2, `10 7/8", Step 2`),
    (`{"shape":"turn_left"}`, 13, `10 7/8", Step 13`),
    (`{"shape":"turn_left"}`, 14, `10 7/8", Step 7`),
    (`{"tape":"sixteenth","typed":[]}`, 8, `10"`),
  )
  tab = open_blank_tab()
  tab.store(
    :local,
    "stairs-that-fit",
    "\{\"entries\":{entries},\"choice\":\{\"count\":15,\"landing\":{landing}}}",
  )
  tab.visit("/")
  expect tab.texts(css("output")).join(", ") == shown
    and tab.has_text(css(".chosen h2"), "15 steps")
}
