// The printed sheet, which is what goes to the saw. These run in Chromium, with its print styles.
import test_tabs { BrowserTab, css, open_tab, wait }
import ./samples { example_marks, thick_treads }
import ./visits { open_house, open_straight, open_turn, rows }

with test_tabs

fn put_on_paper(tab: BrowserTab) {
  // This is A4 with margins of 15 mm, which is narrower than US Letter.
  tab.resize(680, 1009)
  tab.set_printing(true)
}

// Whether everything that matches lies wholly inside the frame, where it can't be cut off.
fn is_inside(tab: BrowserTab, selector: Str, frame: Str) -> Bool {
  outer = tab.bounding_box(css(frame))
  tab.bounding_boxes(css("{frame} {selector}")).all(inner => {
    outer.x <= inner.x
      and inner.x + inner.width <= outer.x + outer.width
      and outer.y <= inner.y
      and inner.y + inner.height <= outer.y + outer.height
  })
}

fn expect_no_mark_cut_off(tab: BrowserTab) {
  expect not tab.overflows_horizontally(css("html"))
  expect is_inside(tab, "tbody tr > *", ".cutting .ledger")
  expect is_inside(tab, ".ledger", ".cutting") and is_inside(tab, ".cutting", "main")
  expect is_inside(tab, "text", ".cutting .sheet")
}

test "the sheet has every mark, limit and instruction, and no controls" {
  set_time_limit(2m)
  tab = open_tab("/")
  wanted = css(".instructions li, .drawing text, .checks tr, .figures, .cutting th, .footnote")
  on_screen = tab.texts(wanted)
  put_on_paper(tab)
  expect rows(tab, ".cutting") == example_marks
  expect tab.texts(wanted) == on_screen and on_screen.has(`86 7/8" headroom`)
  expect tab.texts(css("button, input, .alert")).is_empty()
  expect_no_mark_cut_off(tab)
}

test "a tall flight in thirty-seconds, whose figures are the widest, fits the paper" {
  set_time_limit(2m)
  tab = open_straight([("Height between floors", "300 1/32")], tape: `1/32"`)
  on_screen = rows(tab, ".cutting")
  put_on_paper(tab)
  expect rows(tab, ".cutting") == on_screen and on_screen.size == 40
  expect tab.texts(css(".reading")) == tab.texts(css("td.along-edge"))
  expect_no_mark_cut_off(tab)
}

test "the longest stair is printed down to its last mark" {
  set_time_limit(2m)
  tab = open_house()
  tab.type("Height between floors", "7990")
  tab.type("Max step height", "50")
  tab.type("Min step height", "50")
  tab.click(css("#steps-161"))
  on_screen = rows(tab, ".cutting")
  put_on_paper(tab)
  expect rows(tab, ".cutting") == on_screen and on_screen.size == 161
  expect_no_mark_cut_off(tab)
}

test "a stair that doesn't fit says so under its drawing, and again above its marks" {
  set_time_limit(2m)
  tab = open_tab("/")
  tab.click(css("#steps-13"))
  put_on_paper(tab)
  warning = `This stair doesn't fit. Max step height: 7/16" over. Min throat: 1/8" under.`
  expect tab.texts(css(".chosen .alert")) == [warning]

  // The marks start a new page, which may be the only one that's taken to the saw.
  expect tab.texts(css(".cutting .alert")) == [warning]
  expect tab.bounding_box(css(".cutting .alert")).y < tab.bounding_box(css(".instructions")).y
  expect rows(tab, ".cutting").size == 13
}

test "a depth that was slid too far keeps its warning, though the slider isn't printed" {
  set_time_limit(2m)
  tab = open_tab("/")
  tab.click(css("#steps-15"))
  tab.type("Step depth", "161")
  put_on_paper(tab)
  expect tab.texts(css(".cutting .alert")) == [`This stair doesn't fit. Min headroom: 3/16" under.`]
}

test "a stringer that misses the upper floor says so by the side view, and in the instructions" {
  set_time_limit(2m)
  tab = open_straight([("Upper floor depth", each("6 1/4", "7 3/4"))])
  put_on_paper(tab)
  expect tab.has_text(css(".chosen"), "needs a hanger board or a post")
  expect tab.has_text(css(".instructions"), "needs a hanger board or a post")
}

test "a stringer that barely meets the upper floor says so in both places too" {
  set_time_limit(2m)
  tab = open_straight([("Upper floor depth", each("7 13/16", "9 3/16"))])
  put_on_paper(tab)
  for place in [".chosen", ".instructions"] {
    expect tab.has_text(css(place), "The stringer barely meets the upper floor's edge")
  }
}

test "the note on the wood under the first tread is by the side view, and in the instructions" {
  set_time_limit(2m)
  tab = open_straight(thick_treads)
  put_on_paper(tab)
  for place in [".chosen", ".instructions"] {
    expect tab.has_text(css(place), `Only 1 9/16" of wood is left under the first tread.`)
  }

  expect_no_mark_cut_off(tab)
}

test "a drawing that was zoomed in on is printed whole" {
  set_time_limit(2m)
  tab = open_tab("/")
  for section in [".chosen", ".cutting"] {
    tab.click(css("{section} button[aria-label='Zoom in']"))
    tab.press("left")
    wait(1s)
    expect not is_inside(tab, ".drawing", "{section} .sheet")
  }

  put_on_paper(tab)
  expect is_inside(tab, ".drawing", ".chosen .sheet")
  expect_no_mark_cut_off(tab)
}

fn expect_whole_turn(tab: BrowserTab) {
  expect not tab.overflows_horizontally(css("html"))
  for drawing in [".side-lower", ".side-upper", ".plan-view"] {
    expect is_inside(tab, ":is(.dimension text, .headroom text, .step-label)", drawing)
  }

  for flight in [".flight-lower", ".flight-upper"] {
    expect is_inside(tab, "tbody tr > *", "{flight} .ledger")
    expect is_inside(tab, "text", "{flight} .sheet")
  }
}

test "a turn's sheet has its drawings, its deck and both stringers, each under any warning" {
  set_time_limit(2m)
  tab = open_turn([("Landing", "8")])
  wanted = css(".chosen h2, .instructions li, .drawing text, tbody tr, .figures, .footnote")
  on_screen = tab.texts(wanted)
  put_on_paper(tab)
  expect tab.texts(wanted) == on_screen and tab.texts(css("button, input")).is_empty()
  for section in [".chosen", ".deck", ".flight-lower", ".flight-upper"] {
    expect tab.has_text(css("{section} .alert"), `Side space: 5 7/8" over.`)
  }

  expect_whole_turn(tab)
}

test "a turn's sheet fits a phone, where the plan's figures can be read and are apart" {
  set_time_limit(2m)
  (shape, tape, side_opening) =
    each(("Turn left", `1/16"`, "96"), ("Turn right", "1 mm", "2400"), ("Turn left", "1 mm", "900"))
  tab = open_tab("/")
  tab.click(tape)
  tab.click(shape)
  tab.type("Side opening", side_opening)
  tab.resize(390, 800)
  expect_whole_turn(tab)
  figures = tab.bounding_boxes(css(".plan-view text"))
  for index, box in figures {
    expect box.height >= 13.0 and not figures[..index].any(other => other.overlaps(box))
  }

  tab.type("Side space", "30 m")
  expect is_inside(tab, "text", ".plan-view")
}
