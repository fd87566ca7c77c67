import test_tabs { css, open_blank_tab, open_tab }
import ./visits { link_from, open_house, rows }

with test_tabs

fn link_to_house() -> Text {
  tab = open_house()
  tab.click(css("#steps-15"))
  tab.type("Step depth", "230")
  link_from(tab)
}

test "a link opens the same stair, and a reload keeps what's changed afterward" {
  tab = open_tab(link_to_house(), browser: "phone")
  expect rows(tab, ".cutting")[1] == "2 | 385 mm | 330 mm | 230 mm | 180 mm | 360 mm"
  tab.type("Nosing", "22")
  tab.reload()
  expect tab.value("Nosing") == "22" and not tab.is_visible("Keep mine")
}

test "a link asks before it replaces someone's own measurements" {
  link = link_to_house()
  tab = open_tab("/", browser: "phone")
  tab.type("Nosing", "7/8")
  tab.close()
  opened = open_tab(link, browser: "phone")
  (answer, nosing) = each(("Keep mine", "7/8"), ("Replace them", "25"))
  opened.click(answer)
  expect opened.value("Nosing") == nosing
}

test "a damaged link says so" {
  tab = open_tab("/?job=%7B%22entries")
  expect tab.is_visible("That link is damaged, so this isn't the stair that was sent.")
}

test "a link that has lost a letter from a name isn't taken for another stair" {
  name = each("entries", "tape", "typed", "nosing", "choice", "count", "depth")
  link = link_to_house().replace("%22{name}%22", "%22{name[1..]}%22")
  tab = open_tab(link, browser: "phone")
  expect tab.is_visible("That link is damaged, so this isn't the stair that was sent.")
}

test "starting over asks first, and keeps the tape" {
  tab = open_house()
  tab.click("Start over")
  tab.click("Keep mine")
  expect tab.value("Height between floors") == "2690"
  tab.click("Start over")
  tab.click("Replace them")
  expect tab.value("Height between floors") == "2650"
}

test "a saved job that can't be read isn't quietly replaced by the example" {
  warning = "Your saved job couldn't be read, so this isn't that stair."
  expect not open_house().is_visible(warning)
  tab = open_blank_tab(browser: "phone")
  tab.store(:local, "stairs-that-fit", each(`{"entries`, `{"entries": {"tape": "cubit"}}`))
  tab.visit("/")
  expect tab.is_visible(warning)
}
