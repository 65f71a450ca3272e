fn every_word(text: Str, unit: Unit) -> List<Finding> {
  chars = text.char_list()
  locate(chars, words.find(chars), unit)
}

test "each unit counts an accent and an emoji in its own way" {
  expect every_word("é😀cat", :chars)[1] == Finding { start: 2, end: 5, word: "cat" }
  expect every_word("é😀cat", :utf16)[1] == Finding { start: 3, end: 6, word: "cat" }
  expect every_word("é😀cat", :utf8)[1] == Finding { start: 6, end: 9, word: "cat" }
}

test "an editor that cuts its text at a finding gets the word" (pieces: List<Text>) {
  text = pieces.join(" 𐐀é ")
  for found in every_word(text, :utf8) { expect text[found.start..found.end] == found.word }

  for found in every_word(text, :utf16) {
    expect Text.from_utf16(text.to_utf16()[found.start..found.end]) == found.word
  }

  for found in every_word(text, :chars) {
    expect Text.from_chars(text.char_list()[found.start..found.end]) == found.word
  }
}
