import test_tabs { css, open_tab }
import ./visits { open_turn }

with test_tabs

test "scrolling the page brings every field into view, whatever the window's size" {
  set_time_limit(2m)
  (width, height) = each(
    (1280, 800),
    (900, 400),
    (1920, 1080),
    (2560, 1440),
    (1920, 1312),
    (2560, 1520),
    (2560, 1600),
  )
  tab = open_tab("/")
  tab.click(each("Straight", "Turn left"))
  tab.resize(width, height)

  // The wheel is turned over the results, just far enough to reach the last field.
  last = css("#field-{Field.all[Field.all.size - 1].name}")
  tab.scroll_by(css("html"), 0.0, max(tab.bounding_box(last).y + 100.0 - F64(height), 0.0))
  (form, field) = (tab.bounding_box(css(".job-form")), tab.bounding_box(last))
  expect 0.0 <= field.y and field.y + field.height <= min(form.y + form.height, F64(height))
}

test "the height, the spaces and the landing flooring each take a whole row" {
  expect open_turn([]).texts(css(".field.full label"))
    == ["Height between floors", "Landing flooring", "Floor space", "Side space"]
}
