import ./model_words { Capitals, Encoding, Word }
import ./protocol
import ./samples { english }
import ./upload

fn Lexicon.likes(self, word: Str) -> Bool { @accepts(word.char_list()) }

test "a word may gain capitals, but not lose them" {
  lexicon = Lexicon(english())
  expect lexicon.likes(each("The", "THE", "A", "Retried", "CAFÉS", "DON'T", "Paris", "PARIS"))
}

test "capitals in other places are mistakes" {
  expect not Lexicon(english()).likes(each("paris", "tHe", "THe", "pARIS", "Teh", "TEH"))
}

test "it doesn't matter how an accent or an apostrophe is encoded" {
  lexicon = Lexicon(english())
  expect lexicon.likes(each("cafe\u{301}s", "don’t", "Don’t", "ad\u{ad}dress"))
  expect not lexicon.likes("cafe") and not lexicon.likes("dont")
}

fn listing(word: Str) -> Lexicon {
  stem = dictionary.Stem { word: word.char_list(), flags: [] }
  Lexicon(Frozen.of(dictionary.Dictionary([stem], [], [])))
}

test "capitals are read in other alphabets" {
  expect listing("İzmir").likes("İZMİR") and not listing("İzmir").likes("izmir")
  expect listing("için").likes("İçin") and listing("için").likes("İÇİN")
  expect listing("σεισμός").likes("ΣΕΙΣΜΌΣ") and listing("σ'το").likes("Σ'ΤΟ")
  expect listing("ǅep").likes("ǄEP") and listing("ǆep").likes("ǅep")
}

test "a letter may gain a capital even if only its lower case has a composed form" {
  expect listing("ǰa").likes(each("J\u{30c}a", "J\u{30c}A"))
  expect listing("μαΐου").likes("ΜΑΪ\u{301}ΟΥ")
}

// NOTES.md has this as an open question.
test "an accent that a rule adds to its stem's last letter is only accepted uncomposed" {
  stem = protocol.Stem { word: "cafe", flags: "A" }
  rule = protocol.Rule { flag: 'A', add: "\u{301}" }
  lexicon = Lexicon(Frozen.of(upload.load(protocol.Upload { stems: [stem], suffixes: [rule] })))
  expect lexicon.likes("cafe\u{301}") and not lexicon.likes("café")
}

test "a personal word may gain capitals, but no affixes" {
  var lexicon = Lexicon(english())
  lexicon.add_personal("zoe\u{308}".char_list())
  expect lexicon.likes("zoë") and lexicon.likes("Zoë") and lexicon.likes("ZOE\u{308}")
  expect not lexicon.likes("zoës") and not lexicon.likes("zoe")
}

test "a personal word is always accepted" (word: Text) {
  var lexicon = Lexicon(Frozen.of(dictionary.Dictionary([], [], [])))
  lexicon.add_personal(word.char_list())
  expect lexicon.likes(word)
}

test "it accepts just the model's words, in any capitals and encoding" (
  model: model_words.Dictionary,
  personal: Word,
  other: Word,
  encoding: Encoding,
) {
  var lexicon = Lexicon(Frozen.of(upload.load(model.upload()))), known = model.forms()
  lexicon.add_personal(encoding.apply(personal.text()).char_list())
  known.add(personal.text())
  accepted = model_words.spellings_of(known)

  for word in (known.keys() + model.near_misses() + [other.text()]).filter(model_words.is_word) {
    for written in Capitals.all.map(capitals => capitals.apply(word)) {
      expect lexicon.likes(encoding.apply(written)) == accepted.has(written)
    }
  }
}
