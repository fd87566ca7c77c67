import test_tabs { BoundingBox, BrowserTab, css }
import ./visits { number, open_turn }

with test_tabs

// A rectangle's left, top, right and bottom.
fn edges(tab: BrowserTab, selector: Str) -> List<F64> {
  (x, y) = (number(tab, selector, "x"), number(tab, selector, "y"))
  [x, y, x + number(tab, selector, "width"), y + number(tab, selector, "height")]
}

test "the plan numbers every step, and gives both spaces and any opening" {
  tab = open_turn([])
  expect tab.texts(css(".step-label")) == List.filled_by(15, index => "{index + 1}")
  expect tab.texts(css(".plan-view .dimension"))
    == [`131" opening`, `96" side opening`, `156" floor space`, `108" side space`]
  expect tab.count(css(".plan-view .broken")) == 0
  tab.type("Landing", "8")
  tab.type("Ceiling opening", "")
  expect tab.count(css(".plan-view .broken")) == 1 and tab.count(css(".opening")) == 0
  tab.click("Straight")
  expect tab.count(css(".plan-view")) == 0
}

test "the plan is to scale, and a left turn climbs up the picture and then to the left" {
  tab = open_turn([("Floor space", "10'")])
  opening = edges(tab, ".opening rect")
  scale = (opening[2] - opening[0]) / 131.0
  for (selector, inches) in [
    (".opening rect", [0.0, 0.0, 131.0, 96.0]),
    ("#step-1 rect", [77.875, 92.125, 113.875, 103.0]),
    // The landing's nosing stands out from its square.
    ("#step-7 rect", [77.875, 0.0, 113.875, 37.75]),
    ("#step-8 rect", [67.0, 0.0, 77.875, 36.0]),
    ("#step-14 rect", [1.75, 0.0, 12.625, 36.0]),
  ] {
    for index, edge in edges(tab, selector) {
      expect ((edge - opening[index % 2]) / scale).is_near(inches[index], 0.01)
    }
  }

  end = ".space .room-end:first-child line"
  expect ((number(tab, end, "x2") - opening[0]) / scale).is_near(120.0, 0.01)
  expect ((number(tab, end, "y2") - opening[1]) / scale).is_near(108.0, 0.01)
}

test "a right turn's plan is the mirror image" {
  tab = open_turn([("Floor space", "10'")])
  selectors = List.filled_by(15, index => "#step-{index + 1} rect") + [".opening rect"]
  left_turn = selectors.map(selector => edges(tab, selector))
  tab.click("Turn right")
  for index, left in left_turn {
    right = edges(tab, selectors[index])
    expect (left[0] + right[2]).is_near(drawing.width, 0.01) and left[1] == right[1]
    expect (left[2] + right[0]).is_near(drawing.width, 0.01) and left[3] == right[3]
  }
}

// The plan's lines and the opening's sides. Each is given a thickness, or it would overlap nothing.
fn boundaries(tab: BrowserTab) -> List<BoundingBox> {
  opening = tab.bounding_box(css(".opening rect"))
  lines = tab.bounding_boxes(css(".plan-view line")) + [
    BoundingBox { ..opening, width: 0.0 },
    BoundingBox { ..opening, x: opening.x + opening.width, width: 0.0 },
    BoundingBox { ..opening, y: opening.y + opening.height, height: 0.0 },
  ]
  lines.map(line => BoundingBox {
    ..line,
    width: max(line.width, 0.1),
    height: max(line.height, 0.1),
  })
}

test "the way up is clear of the plan's lines and steps, wherever the spaces and the opening end" {
  set_time_limit(4m)
  (shape, width) = each(("Turn left", 1280), ("Turn right", 390))
  tab = open_turn([("Floor space", "10'"), ("Landing", "7")])
  tab.click(shape)
  tab.resize(width, 800)

  // The first step is from 77 7/8" to 113 7/8" out, and ends 103" from the wall.
  for (label, text) in [
    ("Side space", "108"), ("Side opening", "114"), ("Side space", "103"), ("Side space", "160"),
    ("Side opening", "150"), ("Floor space", "96"), ("Ceiling opening", "104"),
    ("Stair width", "12"), ("Floor space", "90"), ("Ceiling opening", "80"), ("Side space", "30 m"),
  ] {
    tab.type(label, text)
    (way_up, plan) = (tab.bounding_box(css(".way-up")), tab.bounding_box(css(".plan-view")))
    drawn = boundaries(tab) + tab.bounding_boxes(css(".step rect"))
    expect not drawn.any(it => it.overlaps(way_up))
    expect plan.x <= way_up.x and way_up.x + way_up.width <= plan.x + plan.width
  }
}
