import test_tabs { BrowserTab, css, open_tab }

with test_tabs

fn expect_readable_on_a_phone(tab: BrowserTab) {
  tab.resize(390, 800)

  // The throat's figure is upright, so its box is as wide as a line of the figures is high. Text of
  // 13 px, which is the table's size, has a line of 15.
  figures = tab.bounding_boxes(css(".board-view .dimension text"))
  expect figures.size == 4 and figures[3].width >= 15.0
  sheet = tab.bounding_box(css(".cutting .sheet"))
  for index, box in figures {
    expect sheet.x <= box.x and box.x + box.width <= sheet.x + sheet.width
    expect not figures[..index].any(other => other.overlaps(box))
  }
}

test "on a phone, the figures on the example's lower end can be read without zooming" {
  set_time_limit(2m)
  expect_readable_on_a_phone(open_tab("/"))
}

test "on a phone, the lower end's figures are large, whole and apart for other stringers too" {
  set_time_limit(2m)
  (tape, label, text) = each(
    ("1 mm", "Flooring below", "150"),
    ("1 mm", "Stringer width", "200"),
    (`1/16"`, "Min step depth", "11 15/16"),
    (`1/32"`, "Height between floors", "14 1/16"),
  )
  tab = open_tab("/")
  tab.click(tape)
  tab.type(label, text)
  expect_readable_on_a_phone(tab)
}
