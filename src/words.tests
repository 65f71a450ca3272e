import ./samples

fn split(text: Str) -> List<Text> {
  chars = text.char_list()
  find(chars).map(span => Text.from_chars(chars[span.start..span.end]))
}

test "spaces and punctuation end a word" {
  expect split("The cat, well-fed;sat.\nOn") == ["The", "cat", "well", "fed", "sat", "On"]
  expect split(each("", " ", "...", "'")) == []
}

test "an apostrophe belongs to a word only inside it" {
  expect split("'don't' ‘won’t’ cats' a''b") == ["don't", "won’t", "cats", "a", "b"]
}

test "a number isn't a word, but a digit doesn't hide a typo" {
  expect split("2027 3.14 1'000 he11o note²") == ["he11o", "note"]
}

test "accents and soft hyphens stay in their word, and emoji stay out" {
  expect split("cafe\u{301} hy\u{ad}phen हिन्दी") == ["cafe\u{301}", "hy\u{ad}phen", "हिन्दी"]
  expect split("❤\u{fe0f}love😀you") == ["love", "you"]
}

test "a text has the words that it would have without its soft hyphens" {
  for text in samples.short_words("a1 '\u{200c}\u{ad}", 6) {
    places = List.filled_by(text.size, at => u32(at)).filter(at => text[at] != '\u{ad}')
    visible = find(places.map(at => text[at]))
    expect find(text)
      == visible.map(span => Span { start: places[span.start], end: places[span.end - 1] + 1 })
    expect find(text).size <= most_in(Text.from_chars(text))
  }
}

test "a text never has more words than its quick count says" (pieces: List<Text>) {
  text = pieces.join(each("", " a", "é'", "\u{301} "))
  expect find(text.char_list()).size <= most_in(text)
}

test "the quick count splits words where `find` does, at any character but a joiner" {
  for code in 0..0x20000 {
    c = Char.of(u32(code)) else continue
    if not is_joiner(c) and c != soft_hyphen { expect most_in("a{c}b") == find(['a', c, 'b']).size }
  }
}
