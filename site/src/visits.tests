// Helpers for the page tests.
import json
import test_tabs { BrowserTab, css, open_blank_tab, open_tab }
import ./reading { read_length }
import ./samples { house_entries }

// Opens the example on a tape, and types each text into the field with that label.
pub fn open_straight(changes: [(Str, Str)], tape: Str? = none) -> BrowserTab {
  tab = open_tab("/")
  fill_in(tab, changes, tape)
  tab
}

// The same, with a left turn.
pub fn open_turn(changes: [(Str, Str)], tape: Str? = none) -> BrowserTab {
  tab = open_tab("/")
  tab.click("Turn left")
  fill_in(tab, changes, tape)
  tab
}

fn fill_in(tab: BrowserTab, changes: [(Str, Str)], tape: Str?) {
  if tape is some(label) { tab.click(label) }
  for (label, text) in changes { tab.type(label, text) }
}

// Opens the page with the house from samples.tests already entered.
pub fn open_house() -> BrowserTab {
  tab = open_blank_tab()
  tab.store(:local, "stairs-that-fit", "\{\"entries\": {json.encode(house_entries())}}")
  tab.visit("/")
  tab
}

pub fn link_from(tab: BrowserTab) -> Text {
  tab.click("Copy link")
  link = tab.copied() else panic("nothing was copied")

  // The link has to name its site, though a test's tab is opened by the path alone.
  (_, some(site_and_path)) = link.cut_text("://") else panic("the link has no site")
  "/{site_and_path.cut('/').1 else ""}"
}

pub fn number(tab: BrowserTab, selector: Str, attribute: Str) -> F64 {
  tab.attribute(css(selector), attribute)?.to_float() else panic("{selector} has no {attribute}")
}

// The corners of a polygon in a drawing.
pub fn corners(tab: BrowserTab, selector: Str) -> List<(F64, F64)> {
  points = tab.attribute(css(selector), "points") else panic("{selector} has no points")
  points.words().list().filter_map(point => {
    (x, y) = point.cut(',')
    (try x.to_float(), try y?.to_float())
  })
}

pub fn card_heights(tab: BrowserTab, count: Int) -> Text {
  tab.texts(css("#steps-{count} .size"))[0]
}

// A step count's depth and landing, and then what's said of it.
pub fn card(tab: BrowserTab, count: Int) -> Text {
  tab.texts(css("#steps-{count} :is(.size + .size, .outcome > *)")).join(" | ")
}

// Each row of a table, with bars between its cells.
pub fn rows(tab: BrowserTab, section: Str) -> List<Text> {
  cells = tab.texts(css("{section} tbody tr > *"))
  width = tab.count(css("{section} thead th"))
  List.filled_by(cells.size / width, row => cells[row * width..(row + 1) * width].join(" | "))
}

// The cells under one of a table's headings.
pub fn column(tab: BrowserTab, section: Str, heading: Str) -> List<Text> {
  index = tab.texts(css("{section} thead th")).find(heading) else panic("{heading} is no heading")
  tab.texts(css("{section} tbody tr > :nth-child({index + 1})"))
}

// The chosen stair's figure in the table of limits.
pub fn figure(tab: BrowserTab, limit: Str) -> Text? {
  column(tab, ".checks", "This stair")[try column(tab, ".checks", "Limit").find(limit)]
}

// The notch heights of the "only", "lower" or "upper" flight, and then where it arrives.
pub fn notches(tab: BrowserTab, flight: Str) -> List<Text> {
  column(tab, ".flight-{flight}", "Notch height")
}

pub fn notch_lengths(tab: BrowserTab, flight: Str) -> List<Int> {
  cells = notches(tab, flight)
  lengths(cells[..cells.size - 1])
}

// Whatever the page shows has its unit, so the one that's given here makes no difference.
pub fn length(shown: Str) -> Int {
  read_length(shown, :inches) else panic("{shown} can't be measured")
}

pub fn lengths(shown: [Text]) -> List<Int> { shown.map(text => length(text)) }

pub data DeckSize { height: Text, width: Text, length: Text }

pub fn deck(tab: BrowserTab) -> DeckSize {
  [height, width, long, ..] = tab.texts(css(".deck li b")) else panic("there's no deck")
  DeckSize { height, width, length: long }
}

// One of the sums in the working.
pub data Sum { title: Text, figures: Text, reason: Text }

pub fn shown_sums(tab: BrowserTab) -> List<Sum> {
  parts = tab.texts(css(".working :is(dt, .figures, .reason)"))
  parts.chunks(3).map(part => Sum { title: part[0], figures: part[1], reason: part[2] })
}

pub fn sum(tab: BrowserTab, title: Str) -> Sum {
  shown_sums(tab).first_where(it => it.title == title) else panic("the working has no {title}")
}

// What each sum comes to, if its title starts like this.
pub fn answers(tab: BrowserTab, title: Str) -> List<Text> {
  shown_sums(tab)
    .filter(it => it.title.starts_with(title))
    .filter_map(it => Text(try it.figures.cut_text(" = ").1))
}

// The instructions for marking the "only", "lower" or "upper" flight's stringer.
pub fn instructions(tab: BrowserTab, flight: Str) -> List<Text> {
  tab.texts(css(".flight-{flight} .instructions li"))
}
