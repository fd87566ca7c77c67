import test_tabs { BrowserTab, css, open_tab }
import ./samples { thick_treads }
import ./visits { corners, number, open_straight }

with test_tabs

fn expect_readable_on_a_phone(tab: BrowserTab, has_throat: Bool = true) {
  tab.resize(390, 800)

  // The throat's figure is upright, so its box is as wide as a line of the figures is high. Text of
  // 13 px, which is the table's size, has a line of 15.
  figures = tab.bounding_boxes(css(".board-view .dimension text"))
  expect if has_throat { figures.size == 4 and figures[3].width >= 15.0 } else { figures.size == 3 }
  caption = tab.bounding_box(css(".lower-end .caption"))
  sheet = tab.bounding_box(css(".cutting .sheet"))
  for index, box in figures {
    expect sheet.x <= box.x and box.x + box.width <= sheet.x + sheet.width
    expect not figures[..index].any(other => other.overlaps(box)) and not caption.overlaps(box)
  }
}

test "on a phone, the figures on the example's lower end can be read without zooming" {
  set_time_limit(2m)
  expect_readable_on_a_phone(open_tab("/"))
}

test "on a phone, the lower end's figures are large, whole and apart for other stringers too" {
  set_time_limit(2m)
  (tape, label, text) = each(
    ("1 mm", "Flooring below", "150"),
    ("1 mm", "Stringer width", "200"),
    (`1/16"`, "Min step depth", "11 15/16"),
    (`1/32"`, "Height between floors", "14 1/16"),
    (`1/32"`, "Height between floors", "21 1/16"),
  )
  tab = open_straight([(label, text)], tape: tape)
  expect_readable_on_a_phone(tab, has_throat: tab.count(css(".cutting tbody tr")) > 2)
}

const throat = ".lower-end .dimension:nth-of-type(4)"

// Each corner of the lower end's drawing that's at the back of a tread, from the bottom up.
fn notch_corners(tab: BrowserTab) -> List<(F64, F64)> {
  outline = corners(tab, ".lower-end .stringer")
  List.filled_by((outline.size - 3) / 2, index => outline[2 * index + 2])
}

// The notch that the throat is drawn from, counting from 1.
fn notch_with_throat(tab: BrowserTab) -> Int? {
  if tab.count(css(throat)) == 0 { return none }
  line = "{throat} line:first-child"
  (x, y) = (number(tab, line, "x2"), number(tab, line, "y2"))
  index = notch_corners(tab).find_where(it => it.0.is_near(x, 0.01) and it.1.is_near(y, 0.01))
  (index else panic("the throat isn't at a notch")) + 1
}

test "the throat is drawn at the first notch, or at the second if the foot cuts that wood away" {
  expect notch_with_throat(open_tab("/")) == 1
  tab = open_straight(thick_treads)
  expect tab.texts(css("#steps-14 .outcome, {throat}")) == ["Recommended", `5 1/8"`]
  expect notch_with_throat(tab) == 2
}

test "a stringer of two steps has no throat to draw" {
  tab = open_straight([("Height between floors", "14"), ("Ceiling opening", "")])
  expect tab.texts(css("#steps-2 .outcome")) == ["Recommended"]
  expect tab.count(css(".lower-end .dimension")) == 3
}

// A point is inside an outline if a level line from it crosses the outline an odd number of times.
fn is_inside(outline: [(F64, F64)], x: F64, y: F64) -> Bool {
  var crossings = 0
  for index, (x1, y1) in outline {
    (x2, y2) = outline[(index + 1) % outline.size]
    if (y1 > y) != (y2 > y) and x < x1 + (y - y1) * (x2 - x1) / (y2 - y1) { crossings += 1 }
  }

  crossings % 2 == 1
}

test "the throat is drawn at the first notch where all of it is on the cut stringer, if any is" {
  set_time_limit(4m)
  tab = open_straight([
    ("Ceiling opening", ""),
    ("Height between floors", each("14", "21", "28", "42")),
  ])
  for width in ["9 1/4", "11 1/4", "16", "24", "36"] {
    tab.type("Stringer width", width)
    for tread in ["0", "3", "6"] {
      tab.type("Tread thickness", tread)
      outline = corners(tab, ".lower-end .stringer")
      edge = number(tab, ".lower-end .waste", "y") + number(tab, ".lower-end .waste", "height")

      // A throat runs straight down the picture, from a notch's corner to the board's back edge.
      first = notch_corners(tab).find_where(((x, y)) => {
        [0.001, 0.25, 0.5, 0.75, 0.999].all(part => is_inside(outline, x, y + part * (edge - y)))
      })

      expect notch_with_throat(tab) == first.map(index => index + 1)
      if first is not none {
        line = "{throat} line:first-child"
        expect number(tab, line, "x1") == number(tab, line, "x2")
        expect number(tab, line, "y1").is_near(edge, 0.01)
      }
    }
  }
}

test "on a phone, a throat that's at a later notch is still in the picture" {
  set_time_limit(2m)
  expect_readable_on_a_phone(open_straight(thick_treads))
}
