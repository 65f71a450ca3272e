import unicode

// dictionary_capitals.stet is proved to find a word only if this holds.
test "adding capitals keeps an outline, for every character and beside any other" {
  for code in 0..0x20000 {
    c = Char.of(u32(code)) else continue
    if unicode.upper("{c}") == "{c}" and unicode.nfd("{c}") == "{c}" and not writing.is_mark(c) {
      continue
    }

    for word in ["{c}", "{c}\u{323}a", "ᾳ{c}"].map(text => writing.normalize(text.char_list())) {
      expect writing.capitalizations(word).all(written => outline(written) == outline(word))
    }

    expect outline([c]) == outline(writing.decomposed([c]))
  }
}
