import test_tabs { css }
import ./samples { house }
import ./tape { mm }
import ./visits {
  card, column, corners, deck, figure, instructions, lengths, notches, number, open_house,
  open_straight, open_turn, rows,
}

with test_tabs

test "the marks and instructions for four steps that aren't quite equal" {
  tab = open_house()
  tab.type("Height between floors", "711")
  tab.type("Step depth", "240")
  expect rows(tab, ".cutting") == [
    "1 | 90 mm | 150 mm | 0 mm | 180 mm | 180 mm",
    "2 | 391 mm | 331 mm | 240 mm | 181 mm | 361 mm",
    "3 | 691 mm | 511 mm | 480 mm | 180 mm | 541 mm",
    "4 | 991 mm | upper floor | 720 mm | 180 mm | 721 mm",
  ]
  expect tab.texts(css(".instructions b"))
    == ["280 mm", "991 mm", "240 mm", "150 mm", "200 mm", "50 mm", "40 mm"]
  expect tab.texts(css(".reading")) == ["90 mm", "391 mm", "691 mm", "991 mm"]
  expect tab.texts(css(".board-view .dimension")) == ["150 mm", "240 mm", "181 mm", "135 mm"]
}

test "each tick on the drawn tape meets the tip of its notch" {
  tab = open_house()
  outline = corners(tab, ".whole .stringer")
  for step in 1..=13 {
    (x, y) = outline[2 * step - 1]
    expect x.is_near(number(tab, "#mark-{step} line", "x1"), 0.3)
    expect y.is_near(number(tab, "#mark-{step} line", "y1"), 0.3)
  }
}

test "the longest stair has a row for every step" {
  tab = open_house()
  tab.type("Height between floors", "7990")
  tab.type("Min step height", "50")
  tab.click(css("#steps-161"))
  expect tab.count(css(".cutting tbody tr")) == 161
}

test "a weak stringer's marks come with a warning, and a severed one has none" {
  tab = open_house()
  tab.click(css("#steps-15"))
  tab.type("Step depth", "240")
  tab.type("Ceiling opening", "")
  tab.type("Stringer width", "200")
  expect tab.texts(css(".cutting .alert")) == ["This stair doesn't fit. Min throat: 64 mm under."]
  expect tab.count(css(".cutting tbody tr")) == 15
  tab.type("Stringer width", "144")
  expect tab.count(css(".cutting tbody tr, .board-view")) == 0
}

test "a tread that's thicker than its step is named" {
  tab = open_house()
  tab.type("Tread thickness", "400")
  expect tab.is_visible("No stair fits")
  expect tab.texts(css("#steps-14 .breach"))
    == ["Min foot length: 100 mm under", "Stringer foot: tread too thick"]
}

test "a stringer that's cut right through doesn't fit, even if no throat is asked for" {
  tab = open_house()
  tab.type("Ceiling opening", "")
  tab.type("Min throat", "0")
  tab.type("Min foot length", "0")
  tab.type("Min step depth", "240")

  // A notch of 180 by 240 reaches exactly this far.
  tab.type("Stringer width", "144")
  expect tab.texts(css("#steps-15 .outcome")) == ["Min throat: no wood left"]
}

test "a top cut that's over the upper subfloor is said to be above it" {
  // There are 16 steps, and the last is 183 high. Its flooring is 260 thick, and the tread is 40.
  tab = open_house()
  tab.type("Ceiling opening", "")
  tab.type("Flooring above", "260")
  expect tab.has_text(css(".instructions"), "be 37 mm above the top of the upper subfloor.")
}

test "a stringer that's placed as instructed gives the top step that's in the table" (
  flooring: u8,
  tread: u8,
  riser: u8,
) {
  set_time_limit(2m)
  (upper_flooring, tread_thickness) = (Int(flooring) * 2, Int(tread) / 4)
  tab = open_house()
  tab.type("Flooring above", "{upper_flooring}")
  tab.type("Tread thickness", "{tread_thickness}")
  tab.type("Riser thickness", "{riser}")

  sizes = lengths(tab.texts(css(".instructions b")))
  gap = sizes[4]
  top_cut = if tab.has_text(css(".instructions"), "above the top") { gap } else { -gap }
  expect lengths(column(tab, ".cutting", "Step height")).last()
    == (upper_flooring - tread_thickness) * mm - top_cut

  // Its top tread is as deep as the rest if the floor's nosing stands out as far as theirs do.
  expect sizes.last() == Int(riser) * mm + house.nosing
}

test "the instructions say where the upper floor's nosing goes" {
  // The riser is 15 thick, and the nosing is 25.
  expect open_house().has_text(css(".instructions"), "nosing 40 mm out from")
}

test "a turn has a deck, and marks and instructions for each stringer" {
  tab = open_turn([("Floor space", "10'")])
  expect tab.texts(css(".deck b")) == [`48 7/8"`, `36"`, `47 11/16"`, `113 7/8"`]
  expect rows(tab, ".flight-lower") == [
    `1 | 3 9/16" | 6 1/2" | 0" | 7" | 7"`,
    `2 | 16 1/2" | 13 9/16" | 10 7/8" | 7 1/16" | 14 1/16"`,
    `3 | 29 1/2" | 20 5/8" | 21 3/4" | 7 1/16" | 21 1/8"`,
    `4 | 42 7/16" | 27 11/16" | 32 5/8" | 7 1/16" | 28 3/16"`,
    `5 | 55 3/8" | 34 3/4" | 43 1/2" | 7 1/16" | 35 1/4"`,
    `6 | 68 3/8" | 41 13/16" | 54 3/8" | 7 1/16" | 42 5/16"`,
    `7 | 81 5/16" | landing | 65 1/4" | 7 1/16" | 49 3/8"`,
  ]
  expect rows(tab, ".flight-upper") == [
    `8 | 3 13/16" | 7" | 0" | 7" | 56 3/8"`,
    `9 | 16 3/4" | 14 1/16" | 10 7/8" | 7 1/16" | 63 7/16"`,
    `10 | 29 3/4" | 21 1/8" | 21 3/4" | 7 1/16" | 70 1/2"`,
    `11 | 42 11/16" | 28 3/16" | 32 5/8" | 7 1/16" | 77 9/16"`,
    `12 | 55 11/16" | 35 1/4" | 43 1/2" | 7 1/16" | 84 5/8"`,
    `13 | 68 5/8" | 42 5/16" | 54 3/8" | 7 1/16" | 91 11/16"`,
    `14 | 81 5/8" | 49 3/8" | 65 1/4" | 7 1/16" | 98 3/4"`,
    `15 | 94 9/16" | upper floor | 76 1/8" | 7" | 105 3/4"`,
  ]
  expect tab.texts(css(".flight-lower b"))
    == [`11 1/4"`, `81 5/16"`, `10 7/8"`, `6 1/2"`, `7 1/16"`, `1 3/4"`]
  expect tab.texts(css(".flight-upper b"))
    == [`11 1/4"`, `94 9/16"`, `10 7/8"`, `7"`, `7 1/4"`, `2 3/4"`, `1 3/4"`]
  expect tab.has_text(css(".flight-upper"), "Stand the stringer on the deck.")
  expect tab.texts(css(".reading")) == tab.texts(css("td.along-edge"))
  expect tab.texts(css(".flight-upper .dimension")) == [`7"`, `10 7/8"`, `7 1/16"`, `5 5/16"`]
}

test "with the landing at step 2, the lower stringer has one notch" {
  tab = open_turn([("Side opening", "36"), ("Min headroom", "79")])
  expect deck(tab).height == `14 9/16"`
  expect notches(tab, "lower") == [`7"`, "landing"]
}

test "only the upper stringer can need a hanger board, and the lower one checks the deck's edge" {
  tab = open_turn([("Upper floor depth", each("6 1/4", "8"))])
  for flight in ["lower", "upper"] {
    section = css(".flight-{flight}")
    expect tab.has_text(section, "hanger board") == (flight == "upper")
    expect tab.has_text(section, "Check that the deck's edge reaches") == (flight == "lower")
  }
}

test "a stringer that can't be cut has no marks, and the other's come with a warning" {
  tab = open_turn([("Tread thickness", "9")])
  expect tab.count(css(".flight-lower tbody tr")) == 0 and not notches(tab, "upper").is_empty()
  expect tab.has_text(css(".flight-upper .alert"), "Stringer foot: tread too thick.")
}

test "each of a turn's stringers is told what's laid round it, and where it arrives" {
  tab = open_turn([("Height between floors", "110 13/32"), ("Floor space", "10'")], tape: `1/32"`)
  tab.click("Turn right")
  expect card(tab, 15) == `10 1/4" deep | Landing at step 7 | Recommended`
  expect figure(tab, "Min headroom") == `90 3/16"`
  expect deck(tab).height == `51 1/8"` and deck(tab).length == `46 3/4"`
  for (flight, notch, covering, arrival) in [
    ("lower", `6 7/8"`, "flooring", "landing"),
    ("upper", `7 13/32"`, "boarding", "upper floor"),
  ] {
    [_, _, foot, _, finish] = instructions(tab, flight) else panic("there are five instructions")
    expect notches(tab, flight)[0] == notch and foot.starts_with("Go down {notch} from")
    expect foot.contains("allows for the tread and the {covering},")
    expect finish.starts_with("Finish the {arrival} with")
    expect tab.has_text(css(".flight-{flight} .footnote"), "Levels are from the lower floor.")
      == (flight == "upper")
  }
}

test "the millimeter example's marks, first notch and top cut" {
  tab = open_straight([], tape: "1 mm")
  marks = [101, 415, 729, 1043, 1357, 1671, 1985, 2299, 2613, 2927, 3241, 3555, 3869, 4182]
  expect column(tab, ".cutting", "Along the edge") == marks.map(mark => "{mark} mm")
  expect notches(tab, "only")[0] == "167 mm"
  expect tab.has_text(
    css(".instructions"),
    "203 mm below the top of the upper subfloor. That's 47 mm above the ceiling.",
  )
}
