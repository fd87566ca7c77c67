import test_tabs { css, open_tab }
import ./tape { Length, Tape }

test "a line may break anywhere but within a length" {
  (text, pieces) = each(
    (`2 × 7 1/2" + 12 × ≈7 9/16"`, `2|×|7 1/2"|+|12|×|≈7 9/16"`),
    ("√((180 mm)² + (240 mm)²) ÷ 15", "√((180 mm)²|+|(240 mm)²)|÷|15"),
    (`as 105 1/2, 8' 9 1/2" or 2.65 m or 3 more`, `as|105 1/2,|8' 9 1/2"|or|2.65 m|or|3|more`),
    ("", ""),
  )
  expect unbroken_words(text).join("|") == pieces
}

test "any length that a tape shows stays whole" (tape: Tape, length: Length) {
  shown = tape.show(each(Int(length), tape.round(length), -tape.round(length)))
  expect unbroken_words("3 × {shown} over").join("|") == "3|×|{shown}|over"
}

test "on a phone, no length in the working or a warning takes two lines" with test_tabs {
  set_time_limit(2m)
  (tape, unit) = each((`1/16"`, `"`), ("1 mm", " mm"))
  tab = open_tab("/")
  tab.click(tape)
  tab.click(css("#steps-17"))
  tab.resize(320, 800)
  for place in [".working dd", ".alert", ".option", ".verdict"] {
    whole = tab.texts(css("{place} .unbroken")).count(text => text.contains(unit))
    expect whole > 0 and whole == tab.texts(css(place)).join("").split_text(unit).list().size - 1
    expect tab.bounding_boxes(css("{place} .unbroken")).all(box => box.height < 26.0)
  }
}
