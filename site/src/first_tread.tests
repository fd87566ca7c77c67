// The note on how little wood is left under a stringer's first tread.
import test_tabs { BrowserTab, css, open_tab }
import ./samples { thick_treads }
import ./visits { answers, card, deck, notches, open_straight, open_turn, sum }

with test_tabs

fn note(wood: Str) -> Text { "Only {wood} of wood is left under the first tread." }

// What's stressed in the instruction that cuts a flight's foot.
fn by_the_cut(tab: BrowserTab, flight: Str) -> List<Text> {
  tab.texts(css(".flight-{flight} .instructions li:nth-child(3) strong"))
}

test "the example has wood enough, on either tape" {
  tab = open_tab("/")
  tab.click(each(`1/16"`, "1 mm"))
  expect tab.count(css(".alert, .instructions strong")) == 0
}

test "a low first notch gets a note, and the stair is still recommended" {
  tab = open_straight(thick_treads)
  expect card(tab, 14) == `10" deep | Recommended`
  expect tab.texts(css(".chosen .sheet + .alert")) == [note(`1 9/16"`)]
  expect by_the_cut(tab, "only") == [note(`1 9/16"`)]
}

test "each of a turn's stringers has its own note, unless its first notch is as high as the limit" {
  tab = open_turn([
    ("Tread thickness", "3"), ("Landing flooring", "0"), ("Upper floor depth", "12"),
  ])
  (lower, upper) = (note(`4 1/2"`), note(`4"`))
  by_the_views = css(".chosen :is(h3, .alert)")
  expect card(tab, 15).ends_with("Recommended")
  expect tab.texts(by_the_views)
    == ["Side view, lower flight", lower, "Side view, upper flight", upper, "Plan"]
  expect by_the_cut(tab, "lower") == [lower] and by_the_cut(tab, "upper") == [upper]

  tab.type("Min throat", "4 1/2")
  expect card(tab, 15).ends_with("Recommended")
  expect tab.texts(by_the_views)
    == ["Side view, lower flight", "Side view, upper flight", upper, "Plan"]
  expect by_the_cut(tab, "lower").is_empty() and by_the_cut(tab, "upper") == [upper]
}

test "a stringer that can't be cut has no such note" {
  tab = open_straight(thick_treads)
  tab.click(css("#steps-14"))
  expect tab.has_text(css("main"), "under the first tread")
  (label, text) = each(("Tread thickness", "8"), ("Stringer width", "5"))
  tab.type(label, text)
  expect tab.has_text(css(".cutting"), "can't be cut")
  expect not tab.has_text(css("main"), "under the first tread")
}

test "an upper stringer that can't stand has no marks, note or foot, and the lower keeps its own" {
  tab = open_turn([
    ("Tread thickness", "7 1/8"), ("Flooring below", "3"), ("Landing flooring", "0"),
  ])
  tab.click(css("#steps-15"))
  expect tab.texts(css("#steps-15 .breach"))
    == [`Min foot length: 3 1/2" under`, "Stringer foot: tread too thick"]
  expect notches(tab, "lower")[0] == `2 3/4"` and by_the_cut(tab, "lower") == [note(`2 3/4"`)]
  expect tab.count(css(".flight-upper tbody tr")) == 0
  expect tab.texts(css(".chosen .sheet + .alert, .instructions strong"))
      .filter(text => text.contains("first tread"))
    == [note(`2 3/4"`), note(`2 3/4"`)]
  expect answers(tab, "First notch, upper") == [`−1/4"`]
  expect sum(tab, "Foot length, upper flight").reason
    == "This stringer can't stand, so it has no foot."
  expect deck(tab).height == `51 3/16"` and deck(tab).length == `37 3/4"`
}
