import test_tabs { css, open_tab }
import ./samples { house_entries, turned_house_entries }
import ./visits { card, card_heights, figure, instructions, open_house, open_straight, rows }

with test_tabs

test "the page opens on an example that fits, whichever tape is chosen" {
  tab = open_tab("/")
  tab.click(each(`1/8"`, `1/16"`, `1/32"`, "1 mm"))
  expect tab.count(css(".option .best")) == 1
}

test "README.md's example gives what it says" {
  tab = open_straight([("Height between floors", "9'"), ("Floor space", "12'")])
  expect tab.is_visible("2 step counts fit") and card(tab, 14) == `10" deep | Fits`
  expect card_heights(tab, 15) == `7 3/16 to 7 1/4" high`
  expect card(tab, 15) == `10 1/8" deep | Recommended` and figure(tab, "Min headroom") == `81 3/8"`
  expect card(tab, 16) == `10" deep | Floor space: 7 3/4" over | Min headroom: 3 3/8" under`
  expect instructions(tab, "only")[0]
    .starts_with(`Take a board 11 1/4" wide and at least 178" long.`)
  expect rows(tab, ".cutting")[..3] == [
    `1 | 3 7/8" | 6 11/16" | 0" | 7 3/16" | 7 3/16"`,
    `2 | 16 5/16" | 13 15/16" | 10 1/8" | 7 1/4" | 14 7/16"`,
    `3 | 28 3/4" | 21 1/8" | 20 1/4" | 7 3/16" | 21 5/8"`,
  ]
}

test "each step count is listed with its size, and with any limit that it breaks" {
  tab = open_tab("/")
  tab.click("1 mm")
  for field, text in house_entries().typed { tab.type(field.label, text) }
  expect tab.is_visible("3 step counts fit")
  expect tab.texts(css(".option .count"))
    == ["13 steps", "14 steps", "15 steps", "16 steps", "17 steps"]
  expect tab.texts(css("#steps-14 .size")) == ["192 to 193 mm high", "244 mm deep"]
  expect tab.texts(css("#steps-15 .size")) == ["180 mm high", "234 mm deep"]
  expect tab.texts(css(".option:not(.misfit) .outcome")) == ["Recommended", "Fits", "Fits"]
  expect tab.texts(css("#steps-13 .breach")) == ["Max step height: 8 mm over"]

  // The opening ends 13 steps and 100 mm down, where the line has fallen 2065 + 72.3 of the 2270
  // needed.
  expect tab.texts(css("#steps-17 .breach"))
    == ["Min step height: 2 mm under", "Min headroom: 133 mm under"]
}

test "nothing is recommended until the shortfall that's named is made up" {
  tab = open_house()
  tab.type("Floor space", "2.85 m")
  expect tab.is_visible("No stair fits") and not tab.screen().lower_ascii().contains("recommended")
  expect tab.texts(css("#steps-14 .breach")) == ["Floor space: 50 mm over"]
  tab.type("Floor space", "2900")
  expect tab.is_visible("1 step count fits")
  expect tab.texts(css("#steps-14 .outcome")) == ["Recommended"]
}

test "a rise that suits a single step isn't said to suit no count" {
  tab = open_house()
  tab.type("Ceiling opening", "")
  tab.type("Height between floors", "190")
  expect tab.texts(css(".options hgroup > *")) == [
    "No stair of two or more steps fits",
    "A single step would be within your limits on height. It needs no stringer, so it isn't "
      + "drawn or checked here.",
  ]
  tab.type("Height between floors", "191")
  expect tab.is_visible("No stair fits") and not tab.screen().contains("A single step")
}

test "a half-typed length hides the answer, and says what to mend" {
  tab = open_straight([("Max step height", "7 3/"), ("Nosing", "")])
  expect tab.is_visible("Waiting for 2 measurements") and tab.count(css(".option")) == 0
  expect tab.attribute("Max step height", "aria-invalid") == "true"
  tab.click("Max step height:")
  expect tab.is_focused("Max step height") and tab.value("Max step height") == "7 3/"
  tab.type("Max step height", "7 3/4")
  tab.type("Nosing", "0")
  expect tab.count(css(".option .best")) == 1
}

test "changing to an inch tape keeps the lengths that were typed" {
  tab = open_house()
  tab.click(`1/8"`)
  expect tab.value("Height between floors") == "2690 mm"
  tab.click("1 mm")
  expect tab.value("Height between floors") == "2690"
}

test "the job and the chosen count outlast a reload" {
  tab = open_house()
  tab.click(css("#steps-16"))
  tab.reload()
  expect tab.value("Floor space") == "4000"
  expect tab.texts(css(".option[aria-pressed=true] .count")) == ["16 steps"]
}

test "a chosen count that's no longer listed gives way to the recommended one" {
  tab = open_house()
  tab.click(css("#steps-16"))
  tab.type("Height between floors", "515")
  expect tab.texts(css(".option[aria-pressed=true] .count")) == ["3 steps"]
}

test "two tabs work on the same job without undoing each other" {
  (first, second) = (open_tab("/"), open_tab("/"))
  first.type("Nosing", "3/4")
  second.type("Min throat", "4")
  expect first.value("Min throat") == "4" and second.value("Nosing") == "3/4"
}

test "the page still calculates when the browser can't save" {
  tab = open_house()
  tab.set_storage_full(true)
  tab.type("Floor space", "2.85 m")
  tab.type("Nosing", "30")
  expect tab.texts(css("#steps-14 .breach")) == ["Floor space: 55 mm over"]
}

test "no length, however absurd, breaks the page" {
  set_time_limit(8m)
  entries = each(house_entries(), turned_house_entries())
  tab = open_house()
  tab.click(entries.shape.label)
  for field, usual in entries.typed {
    for text in ["0", "0.001", "100", "1 m", "30 m"] {
      tab.type(field.label, text)
      expect tab.count(css(".flight-only, .flight-lower + .flight-upper, .mistakes")) == 1
      expect tab.count(css("[points*=NaN], [points*=inf], [transform*=NaN]")) == 0
    }

    tab.type(field.label, usual)
  }
}

test "the page survives random use" {
  set_time_limit(2m)
  tab = open_tab("/")
  tab.click(each("Straight", "Turn right"))
  tab.run_random_steps(60)
}

test "on a phone, nothing runs off the side, and a button leads past the form" {
  set_time_limit(2m)
  tab = open_tab("/")
  tab.resize(390, 800)
  expect not tab.overflows_horizontally(css("html"))
  expect not tab.overflows_horizontally(css(".cutting .ledger"))
  tab.click("See the stair ↓")
  expect tab.bounding_box(css(".options")).y < 100.0
}
