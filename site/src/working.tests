import test_tabs { css, open_tab }
import ./visits { open_house }

with test_tabs

test "the working for 15 steps of 180 by 240" {
  tab = open_house()
  tab.click(css("#steps-15"))
  tab.type("Step depth", "240")
  expect tab.texts(css(".figures")) == [
    "2690 mm + 20 mm − 10 mm = 2700 mm",
    "15 × 180 mm = 2700 mm",
    "2 × 2700 mm ÷ 15 + 240 mm ≈ 600 mm",
    "14 × 240 mm + 15 mm + 25 mm = 3400 mm",
    "2690 mm − 250 mm − 10 mm = 2430 mm",
    "2430 mm − 480 mm = 1950 mm",
    "180 mm − 40 mm + 10 mm = 150 mm",
    "280 mm − 144 mm = 136 mm",
    "(280 mm × √((180 mm)² + (240 mm)²) − 150 mm × 240 mm) ÷ 180 mm = 266 mm",
  ]
}

test "the step heights add up to the rise on each inch tape" {
  tab = open_tab("/")
  expect tab.texts(css(".figures"))[1] == `2 × 7 1/2" + 12 × 7 9/16" = 105 3/4"`
  tab.click(`1/8"`)
  tab.click(css("#steps-15"))
  expect tab.texts(css(".figures"))[1] == `9 × 7" + 6 × 7 1/8" = 105 3/4"`
  tab.click(`1/32"`)
  expect tab.texts(css(".figures"))[1] == `6 × 7 1/32" + 9 × 7 1/16" = 105 3/4"`
}

test "the foot is worked from the step that makes it shortest, unless it's the whole run or none" {
  (label, text, figures) = each(
    (
      "Flooring below",
      "10",
      "(295 mm × √((190 mm)² + (250 mm)²) − 167 mm × 250 mm) ÷ 190 mm = 267 mm",
    ),
    (
      "Flooring below",
      "150",
      "(295 mm × √((179 mm)² + (256 mm)²) − 297 mm × 256 mm) ÷ 179 mm = 90 mm",
    ),
    ("Height between floors", "352", "1 × 240 mm = 240 mm"),
    ("Tread thickness", "400", "0 mm"),
  )
  tab = open_tab("/")
  tab.click("1 mm")
  tab.type(label, text)
  expect tab.texts(css(".figures")).last() == figures
}
