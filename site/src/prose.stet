// Text that may wrap, but never in the middle of a length.

pub view Prose(text: Str) {
  for index, word in unbroken_words(text) key index {
    if index > 0 { " " }
    if word.bytes.any(byte => byte.is_digit()) {
      <span class="unbroken">{word}</span>
    } else {
      {word}
    }
  }
}

// Splits at spaces, but for those within a length such as 7 1/2", 8' 9" or 180 mm.
fn unbroken_words(text: Str) -> List<Text> {
  var words = List<Text>()
  for word in text.split(' ') {
    if words.last() is some(before) and continues_length(before, word) {
      words[words.size - 1].add(" {word}")
    } else {
      words.push(word)
    }
  }

  words
}

fn continues_length(before: Str, word: Str) -> Bool {
  before.bytes.last() is some('0'..='9' | '\'')
    and (word.bytes.first() is some('0'..='9') or word.starts_with("mm") or word == "m")
}
