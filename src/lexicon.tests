import ./model_words { Capitals, Encoding, Word }
import ./protocol
import ./samples { english }
import ./upload

fn Lexicon.likes(self, word: Str) -> Bool { @accepts(word.char_list()) }

test "a word may gain capitals, but not lose them" {
  lexicon = Lexicon(english())
  expect lexicon.likes(each("The", "THE", "A", "Retried", "CAFÉS", "DON'T", "Paris", "PARIS"))
}

test "capitals in other places are mistakes" {
  expect not Lexicon(english()).likes(each("paris", "tHe", "THe", "pARIS", "Teh", "TEH"))
}

test "it doesn't matter how an accent or an apostrophe is encoded" {
  lexicon = Lexicon(english())
  expect lexicon.likes(each("cafe\u{301}s", "don’t", "Don’t", "ad\u{ad}dress"))
  expect not lexicon.likes("cafe") and not lexicon.likes("dont")
}

fn listing(word: Str) -> Lexicon {
  stem = dictionary.Stem { word: word.char_list(), flags: [] }
  Lexicon(Frozen.of(dictionary.Dictionary([stem], [], [])))
}

test "capitals are read in other alphabets" {
  expect listing("İzmir").likes("İZMİR") and not listing("İzmir").likes("izmir")
  expect listing("için").likes("İçin") and listing("için").likes("İÇİN")
  expect listing("σεισμός").likes("ΣΕΙΣΜΌΣ") and listing("σ'το").likes("Σ'ΤΟ")
  expect listing("ǅep").likes("ǄEP") and listing("ǆep").likes("ǅep")
}

// NOTES.md has these as open questions.
test "capitals follow no one language, and hide a word's inner capital" {
  expect not listing("ışık").likes("Işık") and not listing("kız").likes("KIZ")
  expect not listing("straße").likes("STRASSE") and listing("this").likes("THİS")
  expect not listing("O'Brien").likes("O'BRIEN")
}

test "a letter may gain a capital even if only its lower case has a composed form" {
  expect listing("ǰa").likes(each("J\u{30c}a", "J\u{30c}A"))
  expect listing("μαΐου").likes("ΜΑΪ\u{301}ΟΥ")
}

fn with_affix(word: Str, add: Str, first_letter: Str? = none) -> Lexicon {
  stems: List<protocol.Stem> = [protocol.Stem { word, flags: "A" }]
  rule = protocol.Rule { flag: 'A', strip: first_letter else "", add }
  sent = if first_letter is none {
    protocol.Upload { stems, suffixes: [rule] }
  } else {
    protocol.Upload { stems, prefixes: [rule] }
  }

  Lexicon(Frozen.of(upload.load(sent)))
}

test "what a rule adds may compose with its stem, or change places with its accents" {
  expect with_affix("cafe", "\u{301}").likes(each("cafe\u{301}", "café", "Cafe\u{301}", "CAFÉ"))
  expect with_affix("가", "\u{11ab}다").likes("간다") and with_affix("lê", "\u{323}").likes("lệ")

  // NFC puts an Arabic vowel ahead of the mark that doubles its letter.
  expect with_affix("رب\u{651}", "\u{64e}").likes("رب\u{64e}\u{651}")
  expect with_affix("ش\u{64e}مس", "الش\u{651}", "ش").likes("الش\u{64e}\u{651}مس")
}

test "a personal word may gain capitals, but no affixes" {
  var lexicon = Lexicon(english())
  lexicon.add_personal("zoe\u{308}".char_list())
  expect lexicon.likes("zoë") and lexicon.likes("Zoë") and lexicon.likes("ZOE\u{308}")
  expect not lexicon.likes("zoës") and not lexicon.likes("zoe")
}

test "a personal word is always accepted" (word: Text) {
  var lexicon = Lexicon(Frozen.of(dictionary.Dictionary([], [], [])))
  lexicon.add_personal(word.char_list())
  expect lexicon.likes(word)
}

test "it accepts just the model's words, in any capitals and encoding" (
  model: model_words.Dictionary,
  personal: Word,
  other: Word,
  encoding: Encoding,
) {
  var lexicon = Lexicon(Frozen.of(upload.load(model.upload()))), known = model.forms()
  lexicon.add_personal(encoding.apply(personal.text()).char_list())
  known.add(personal.text())
  accepted = model_words.spellings_of(known)

  for word in (known.keys() + model.near_misses() + [other.text()]).filter(model_words.is_word) {
    for written in Capitals.all.map(capitals => capitals.apply(word)) {
      expect lexicon.likes(encoding.apply(written)) == accepted.has(written)
    }
  }
}
