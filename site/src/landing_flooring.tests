// A landing with its own flooring, as the page shows it.
import test_tabs { css, open_blank_tab, open_tab }
import ./tape { inch, mm }
import ./visits {
  answers, card, deck, figure, length, link_from, notch_lengths, notches, open_turn, rows, sum,
}

with test_tabs

test "thinner flooring raises the deck and lowers the upper notches, and a link has it too" {
  sent = open_turn([("Floor space", "10'"), ("Landing flooring", "3/4")])
  tab = if each(false, true) { open_tab(link_from(sent), browser: "phone") } else { sent }
  expect tab.value("Landing flooring") == "3/4"
  expect card(tab, 15) == `10 7/8" deep | Landing at step 7 | Recommended`
  expect figure(tab, "Min headroom") == `83 7/16"`
  expect deck(tab).height == `49 1/8"` and deck(tab).length == `48 1/16"`
  upper = rows(tab, ".flight-upper")
  expect upper[0] == `8 | 3 11/16" | 6 3/4" | 0" | 7" | 56 3/8"`
  expect notches(tab, "upper")[6] == `49 1/8"` and upper[7].starts_with(`15 | 94 3/8" |`)
  expect answers(tab, "Foot length") == [`10 5/8"`, `10 1/4"`]
    and figure(tab, "Min foot length") == `10 1/4"`
  lower = rows(tab, ".flight-lower")
  expect notches(tab, "lower")[0] == `6 1/2"` and notches(tab, "lower")[5] == `41 13/16"`
  expect lower[6].ends_with(`| 49 3/8"`)
  expect tab.has_text(css(".flight-lower"), `should be 7 5/16" below the top of the deck.`)
  tab.type("Landing flooring", "")
  expect rows(tab, ".flight-lower") == lower
}

test "no flooring isn't the same as a blank, which is the same as a tread" {
  (flooring, height, long, notch) = each(
    ("0", `49 7/8"`, `49 1/4"`, `6"`),
    ("", `48 7/8"`, `47 11/16"`, `7"`),
    ("1", `48 7/8"`, `47 11/16"`, `7"`),
  )
  tab = open_turn([("Floor space", "10'"), ("Landing flooring", flooring)])
  expect card(tab, 15) == `10 7/8" deep | Landing at step 7 | Recommended`
  expect deck(tab).height == height and deck(tab).length == long
  expect notches(tab, "upper")[0] == notch
}

test "thin flooring lengthens the upper foot, so the steps needn't be deeper" {
  tab = open_turn([("Min foot length", "10"), ("Landing flooring", "1/2")])
  expect card(tab, 15) == `10 7/8" deep | Landing at step 7 | Recommended`
  expect answers(tab, "Foot length") == [`10 5/8"`, `10 5/8"`]
  tab.type("Landing flooring", "")
  expect card(tab, 15) == `11 1/4" deep | Landing at step 7 | Recommended`
}

test "thick flooring shortens the upper foot, until no stair fits" {
  tab = open_turn([("Floor space", "10'"), ("Landing flooring", "2")])
  tab.type("Min foot length", "9")
  expect tab.is_visible("No stair fits")
  expect card(tab, 15) == `10" deep | Landing at step 7 | Min foot length: 7/8" under`
  expect card(tab, 16) == `10" deep | Landing at step 8 | Min foot length: 3/16" under`
}

test "18 mm of flooring in the millimeter example" {
  tab = open_turn([("Floor space", "2400"), ("Landing flooring", "18")], tape: "1 mm")
  expect card(tab, 14) == "247 mm deep | Landing at step 8 | Recommended"
  expect deck(tab).height == "1511 mm" and deck(tab).length == "1188 mm"
  expect notches(tab, "lower")[0] == "167 mm" and notches(tab, "upper")[0] == "176 mm"
}

test "flooring that's thicker than the treads, with open risers" {
  tab = open_turn([
    ("Height between floors", "42"),
    ("Ceiling opening", ""),
    ("Riser thickness", "0"),
    ("Floor space", "60"),
    ("Landing flooring", "1 1/2"),
  ])
  expect card(tab, 6) == `10 15/16" deep | Landing at step 3 | Recommended`
  expect deck(tab).height == `20 1/8"` and deck(tab).length == `46 1/16"`
  expect notches(tab, "upper") == [`7 9/16"`, `14 5/8"`, "upper floor"]
}

test "flooring that's too thick or isn't a length is refused, but only for a turn" {
  tab = open_turn([("Floor space", "10'"), ("Landing flooring", "3 1/8")])
  expect card(tab, 15).ends_with("Recommended") and deck(tab).height == `46 3/4"`
  (text, message) =
    each(("3 1/4", `This has to be from 0" to 3 1/8".`), ("tile", "Enter a length, such as 3/4."))
  tab.type("Landing flooring", text)
  expect tab.texts(css(".mistakes li")) == ["Landing flooring: {message}"]
  expect tab.count(css("#field-landing_flooring")) == 1
  tab.click("Straight")
  expect tab.count(css(".mistakes, #field-landing_flooring")) == 0
    and tab.is_visible("No stair fits")
}

test "it's blank in the example and in an older job or link, and stays so on another tape" {
  older = `{"entries":{"shape":"turn_left","typed":[["room","10'"]]}}`
  tab = open_blank_tab()
  match each("example", "saved", "link") {
    "example" => tab.visit("/")
    "saved" => {
      tab.store(:local, "stairs-that-fit", older)
      tab.visit("/")
      expect deck(tab).height == `48 7/8"` and deck(tab).length == `47 11/16"`
    }
    else => {
      link: Href = "/?job={older}"
      tab.visit("{link}")
      expect deck(tab).height == `48 7/8"` and deck(tab).length == `47 11/16"`
    }
  }

  tab.click("Turn right")
  for tape in [`1/16"`, "1 mm", `1/8"`] {
    tab.click(tape)
    expect tab.value("Landing flooring") == "" and tab.count(css(".deck")) == 1
  }

  expect tab.has_text(css("#note-landing_flooring"), "Blank means tread stock")
}

test "the flooring is still there after a reload" {
  tab = open_turn([("Floor space", "10'"), ("Landing flooring", "3/4")])
  tab.reload()
  expect tab.value("Landing flooring") == "3/4"
  expect deck(tab).height == `49 1/8"` and deck(tab).length == `48 1/16"`
}

test "the instructions name the flooring once it's entered, and then don't speak of tread stock" {
  (flooring, words) = each(
    ("", "Board it with tread stock, round the upper stringer, to make step 7."),
    ("1", `Lay 1" of landing flooring on it, round the upper stringer, to make step 7.`),
    ("0", "With no landing flooring, its top is step 7."),
  )
  tab = open_turn([("Floor space", "10'"), ("Landing flooring", flooring)])
  expect tab.has_text(css(".deck"), words)
  for old_words in ["tread stock", "boarding"] {
    expect tab.has_text(css("main"), old_words) == flooring.is_empty()
  }

  expect tab.has_text(css(".flight-upper"), "the landing flooring") == not flooring.is_empty()
}

test "built as printed, flooring that's between marks gives steps that are within a mark" {
  (tape, mark) = each((`1/8"`, inch / 8), (`1/16"`, inch / 16))
  (flooring, thickness) = each(("23/32", inch * 23 / 32), ("18 mm", 18 * mm))
  tab = open_turn([("Floor space", "10'"), ("Landing flooring", flooring)])
  tab.click(tape)
  for landing in 5..=9 {
    tab.type("Landing", "{landing}")
    height = length(deck(tab).height)
    cuts = notch_lengths(tab, "lower") + notch_lengths(tab, "upper").map(it => height + it)
    expect height % mark == 0 and cuts.all(cut => cut % mark == 0)

    // From the subfloor. The treads are 1" thick.
    var surfaces = [inch / 2] + cuts.map(cut => cut + inch) + [106 * inch + inch / 4]
    surfaces.insert(landing, height + thickness)
    steps = List.filled_by(surfaces.size - 1, below => surfaces[below + 1] - surfaces[below])
    expect steps.size == 15 and steps.all(a => steps.all(b => a - b <= mark))
  }
}

test "flooring that's between marks can move two treads of a low landing's flight" {
  tab = open_turn([("Landing", "3"), ("Landing flooring", "49/64")])
  expect notches(tab, "lower") == [`6 9/16"`, `13 5/8"`, "landing"]
  expect deck(tab).height == `20 7/8"` and deck(tab).length == `48"`
  expect sum(tab, "Deck height").reason
    .ends_with("To keep the steps even, 2 treads are moved by a mark.")
  expect tab.texts(css(".chosen .alert"))
    == [`This stair doesn't fit. Floor space: 1 3/8" over. Min headroom: 7" under.`]
}
