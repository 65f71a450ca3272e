import ./samples { english }

fn Lexicon.likes(self, word: Str) -> Bool { @accepts(word.char_list()) }

test "a word may gain capitals, but not lose them" {
  lexicon = Lexicon(english())
  expect lexicon.likes(each("The", "THE", "A", "Retried", "CAFÉS", "DON'T", "Paris", "PARIS"))
}

test "capitals in other places are mistakes" {
  expect not Lexicon(english()).likes(each("paris", "tHe", "THe", "pARIS", "Teh", "TEH"))
}

test "it doesn't matter how an accent or an apostrophe is encoded" {
  lexicon = Lexicon(english())
  expect lexicon.likes(each("cafe\u{301}s", "don’t", "Don’t", "ad\u{ad}dress"))
  expect not lexicon.likes("cafe") and not lexicon.likes("dont")
}

test "a personal word may gain capitals, but no affixes" {
  var lexicon = Lexicon(english())
  lexicon.add_personal("zoe\u{308}".char_list())
  expect lexicon.likes("zoë") and lexicon.likes("Zoë") and lexicon.likes("ZOE\u{308}")
  expect not lexicon.likes("zoës") and not lexicon.likes("zoe")
}

test "a personal word is always accepted" (word: Text) {
  var lexicon = Lexicon(Frozen.of(dictionary.Dictionary([], [], [])))
  lexicon.add_personal(word.char_list())
  expect lexicon.likes(word)
}
