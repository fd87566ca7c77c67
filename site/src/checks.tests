import test_tabs { css }
import ./visits { open_house, rows }

with test_tabs

test "the recommended stair is set beside each limit" {
  // A notch of 193 by 244 reaches 151.4 into the board, and the first is 162 high.
  expect rows(open_house(), ".checks") == [
    "Min step height | 160 mm | 192 mm | 32 mm to spare",
    "Max step height | 200 mm | 193 mm | 7 mm to spare",
    "Min step depth | 220 mm | 244 mm | 24 mm to spare",
    "Max step depth | 300 mm | 244 mm | 56 mm to spare",
    "Floor space | 4000 mm | 3212 mm | 788 mm to spare",
    "Min headroom | 2000 mm | 2070 mm | 70 mm to spare",
    "Min throat | 120 mm | 128 mm | 8 mm to spare",
    "Min foot length | 100 mm | 246 mm | 146 mm to spare",
  ]
}

test "sliding the depth one mark too far breaks the headroom" {
  tab = open_house()
  tab.click(css("#steps-15"))
  expect tab.value("Step depth") == "234" and tab.count(css(".checks .danger")) == 0
  tab.type("Step depth", "235")
  expect rows(tab, ".checks")[5] == "Min headroom | 2000 mm | 1997 mm | 3 mm under"
  expect tab.count(css(".checks .danger")) == 1

  // The card that says "Fits" is about another stair now, so it isn't lit.
  expect tab.count(css(".option[aria-pressed=true]")) == 0
}

test "a depth that was set by hand stays until the limits or the tape rule it out" {
  tab = open_house()
  tab.type("Step depth", "220")
  tab.type("Nosing", "20")
  expect rows(tab, ".checks")[2] == "Min step depth | 220 mm | 220 mm | at the limit"
  tab.click(`1/8"`)
  expect tab.texts(css("output")) == [`9 7/8"`]
  tab.click("1 mm")
  tab.type("Min step depth", "225")
  expect tab.texts(css("output")) == ["244 mm"]
}

test "a depth that was set by hand gives way to a lower maximum" {
  tab = open_house()
  tab.type("Step depth", "250")
  tab.type("Max step depth", "249")
  expect tab.texts(css("output")) == ["244 mm"] and tab.value("Step depth") == "244"
}
