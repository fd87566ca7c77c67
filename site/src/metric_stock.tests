// Metric stock on an inch tape, and other lengths that are between marks, as the page shows them.
import test_tabs { css, open_tab }
import ./visits { card, card_heights, notches, open_straight, open_turn, rows, sum }

with test_tabs

const metric_stock: [(Str, Str)] = [
  ("Floor space", "10'"), ("Landing flooring", "18 mm"), ("Tread thickness", "27 mm"),
]

test "the cards and the limits give step heights as marks, and the working keeps its decimals" {
  tab = open_turn(metric_stock)
  expect card_heights(tab, 13) == `8 1/8 to ≈8 3/16" high`
  expect card_heights(tab, 14) == `≈7 1/2 to 7 9/16" high`
  tab.click(css("#steps-14"))
  expect rows(tab, ".checks")[0] == `Min step height | 6 1/2" | ≈7 1/2" | 1" to spare`
  expect not tab.has_text(css(".option-list"), ".")
  expect tab.has_text(css(".working"), `≈0.709"`)
}

test "a step that's just over the maximum isn't rounded down to it" {
  tab = open_turn(metric_stock)
  tab.type("Tread thickness", "1")
  tab.type("Height between floors", "108 1/4")
  tab.type("Min step height", "7 1/2")
  tab.type("Max step depth", "10")
  expect tab.is_visible("No stair fits") and card_heights(tab, 14) == `≈7 3/4 to ≈7 13/16" high`
  tab.click(css("#steps-14"))
  expect rows(tab, ".checks")[1] == `Max step height | 7 3/4" | ≈7 13/16" | 1/16" over`

  // The steps onto and off the landing are 7.729" and 7.771" high.
  tab.type("Max step height", "8")
  expect card_heights(tab, 14) == `≈7 3/4" high`
  tab.type("Min step height", "7 3/4")
  expect card_heights(tab, 14) == `≈7 11/16 to ≈7 3/4" high`
  expect rows(tab, ".checks")[0] == `Min step height | 7 3/4" | ≈7 11/16" | 1/16" under`
}

test "a range is given once if its ends show the same figure, and never runs backward" {
  // With the first tread's thickness, the first of two steps is 7" high, and with the other 7
  // 3/32".
  (tread, height, shown) = each(
    ("1", "13 3/4", `7" high`),
    ("1", "13.76", `≈7" high`),
    ("1", "13.74", `≈7" high`),
    ("23/32", "13.93", `7 3/32 to ≈7 1/8" high`),
  )
  tab = open_straight([("Tread thickness", tread), ("Height between floors", height)], tape: `1/8"`)
  expect card_heights(tab, 2) == shown
}

test "the drawing gives a rise as a mark" {
  // The second of two steps is 7.26" high.
  tab = open_straight([("Height between floors", "14.26")])
  expect tab.texts(css(".lower-end .dimension"))[2] == `≈7 1/4"`
}

test "landing flooring that inches can't give exactly is given in millimeters" {
  (tape, flooring, shown) = each(
    (`1/16"`, "18 mm", "18 mm"),
    (`1/16"`, "12.7 mm", `1/2"`),
    (`1/16"`, "0.7", `0.7"`),
    (`1/8"`, "23/32", `23/32"`),
    ("1 mm", `23/32"`, "≈18.26 mm"),
  )
  tab = open_turn(metric_stock)
  tab.click(tape)
  tab.type("Landing flooring", flooring)
  expect tab.has_text(css(".deck"), "Lay {shown} of landing flooring")
}

test "with 27 mm treads, the marks and the sum of the steps are still in fractions" {
  tab = open_straight([("Tread thickness", "27 mm")])
  tab.click(css("#steps-14"))
  expect rows(tab, ".cutting")[..2] == [
    `1 | 4 3/16" | 6 15/16" | 0" | ≈7 1/2" | ≈7 1/2"`,
    `2 | 16 3/4" | 14 1/2" | 10" | 7 9/16" | ≈15 1/16"`,
  ]

  // In each term, just one of the steps is off its mark.
  expect sum(tab, "Step heights").figures == `2 × ≈7 1/2" + 12 × ≈7 9/16" = 105 3/4"`
}

test "no inch tape has a decimal in its marks or its sum, or the same figure twice in the sum" {
  tab = open_tab("/")
  tab.click(each(`1/8"`, `1/16"`, `1/32"`))
  tab.type(each("Tread thickness", "Flooring below", "Flooring above"), each("18 mm", "1.1"))
  shown = sum(tab, "Step heights").figures
  expect shown.contains("≈") and not shown.contains(".")
  expect tab.has_text(css(".cutting tbody"), "≈") and not tab.has_text(css(".cutting tbody"), ".")
  terms = shown.cut_text(" = ").0.replace("≈", "")
  figures = terms.split_text(" + ").list().map(term => term.cut_text(" × ").1)
  expect figures.all(figure => figures.count(other => other == figure) == 1)
}

test "steps that only show the same figure aren't said to be the same" {
  tab = open_straight([("Tread thickness", "27 mm")])
  tab.click(css("#steps-14"))
  tab.type("Height between floors", "104.76")
  expect sum(tab, "Step heights").figures == `14 × ≈7 1/2" = ≈105"`
  expect sum(tab, "Step heights").reason.ends_with(`no two steps differ by more than 1/16".`)
}

test "the table of marks still fits a phone when its figures are approximate" {
  set_time_limit(2m)
  tab = open_straight([("Tread thickness", "27 mm")])
  tab.click(css("#steps-14"))
  tab.resize(390, 800)
  expect not tab.overflows_horizontally(css("html"))
  expect not tab.overflows_horizontally(css(".cutting .ledger"))
}

test "inch lengths are kept on the millimeter tape, and the page says so" {
  tab = open_straight([("Nosing", "1 1/4")])
  tab.click("1 mm")
  expect tab.is_visible(
    "Your lengths are kept as you measured them. Start over for an example in millimeters."
  )
  expect card_heights(tab, 15) == "179 to 179.7 mm high"
  expect card(tab, 15) == "254 mm deep | Recommended"
  expect notches(tab, "only")[0] == "167 mm"
  expect tab.has_text(css(".instructions"), "Finish the upper floor with its nosing 50.8 mm out")
}
