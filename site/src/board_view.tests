import test_tabs { BrowserTab, css, open_tab }

with test_tabs

fn expect_readable_on_a_phone(tab: BrowserTab) {
  tab.resize(390, 800)

  // The throat's figure is upright, so its box is as wide as a line of the figures is high. Text of
  // 13 px, which is the table's size, has a line of 15.
  figures = tab.bounding_boxes(css(".board-view .dimension text"))
  expect figures.size == 4 and figures[3].width >= 15.0
}

test "on a phone, the figures on the example's lower end can be read without zooming" {
  set_time_limit(2m)
  expect_readable_on_a_phone(open_tab("/"))
}
