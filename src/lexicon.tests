import unicode
import ./affixes { Rule }
import ./model_words { Capitals, Encoding, Word }
import ./samples { Affix, english, tiny }
import ./upload

fn Lexicon.likes(self, word: Str) -> Bool { @accepts(word.char_list()) }

test "a word may gain capitals, but not lose them" {
  lexicon = Lexicon(english())
  expect lexicon.likes(each("The", "THE", "A", "Retried", "CAFÉS", "DON'T", "Paris", "PARIS"))
}

test "capitals in other places are mistakes" {
  expect not Lexicon(english()).likes(each("paris", "tHe", "THe", "pARIS", "Teh", "TEH"))
}

test "it doesn't matter how an accent or an apostrophe is encoded" {
  lexicon = Lexicon(english())
  expect lexicon.likes(each("cafe\u{301}s", "don’t", "Don’t", "ad\u{ad}dress"))
  expect not lexicon.likes("cafe") and not lexicon.likes("dont")
}

test "capitals are read in other alphabets" {
  expect tiny("İzmir").likes("İZMİR") and not tiny("İzmir").likes("izmir")
  expect tiny("için").likes("İçin") and tiny("için").likes("İÇİN")
  expect tiny("σεισμός").likes("ΣΕΙΣΜΌΣ") and tiny("σ'το").likes("Σ'ΤΟ")
  expect tiny("ǅep").likes("ǄEP") and tiny("ǆep").likes("ǅep")
}

test "capitals follow no one language" {
  expect tiny("ışık").likes("Işık") and tiny("kız").likes("KIZ")
  expect tiny("straße").likes("STRASSE") and tiny("this").likes("THİS")
}

test "every letter may be put into capitals, whatever is beside it" {
  for code in 0..0x20000 {
    c = Char.of(u32(code)) else continue
    if unicode.upper("{c}") == "{c}" { continue }
    word = unicode.nfc("{c}X{c}x")
    expect tiny(word).likes(unicode.upper(word))
    if unicode.title_char(c) != c { expect tiny(word).likes("{unicode.title_char(c)}X{c}x") }
  }
}

test "a letter may gain a capital even if only its lower case has a composed form" {
  expect tiny("ǰa").likes(each("J\u{30c}a", "J\u{30c}A"))
  expect tiny("μαΐου").likes("ΜΑΪ\u{301}ΟΥ")
}

test "what a rule adds may compose with its stem, or change places with its accents" {
  accented = tiny("cafe", [Affix { at: :end, add: "\u{301}" }])
  expect accented.likes(each("cafe\u{301}", "café", "Cafe\u{301}", "CAFÉ"))
  expect tiny("가", [Affix { at: :end, add: "\u{11ab}다" }]).likes("간다")
  expect tiny("lê", [Affix { at: :end, add: "\u{323}" }]).likes("lệ")

  // NFC puts an Arabic vowel ahead of the mark that doubles its letter.
  vowel = Affix { at: :end, add: "\u{64e}" }
  expect tiny("رب\u{651}", [vowel]).likes("رب\u{64e}\u{651}")
  article = Affix { at: :start, add: "الش\u{651}", strip: "ش" }
  expect tiny("ش\u{64e}مس", [article]).likes("الش\u{64e}\u{651}مس")
}

test "a personal word may gain capitals, but no affixes" {
  var lexicon = Lexicon(english())
  lexicon.add_personal("zoe\u{308}".char_list())
  expect lexicon.likes("zoë") and lexicon.likes("Zoë") and lexicon.likes("ZOE\u{308}")
  expect not lexicon.likes("zoës") and not lexicon.likes("zoe")
}

test "a personal word is always accepted" (word: Text) {
  var lexicon = Lexicon(Frozen.of(dictionary.Dictionary([], [], [])))
  lexicon.add_personal(word.char_list())
  expect lexicon.likes(word)
}

test "a removed word's capitals stay while another personal word has them" {
  var lexicon = Lexicon(english())
  (first, second) = each(("McFly", "McfLy"), ("straße", "strasse"), ("a1", "A1"))
  for word in [first, second] { lexicon.add_personal(word.char_list()) }
  lexicon.remove_personal(first.char_list())
  expect not lexicon.likes(first) and lexicon.likes(unicode.upper(first))
  lexicon.remove_personal(second.char_list())
  expect not lexicon.likes(second) and not lexicon.likes(unicode.upper(first))
}

test "removing a word leaves the lexicon as if it had never been added" (
  words: List<(Word, Capitals)>,
  removed: (Word, Capitals),
  encoding: Encoding,
) {
  gone = removed.1.apply(removed.0.text())
  var lexicon = Lexicon(english()), without = Lexicon(english())
  for word in [gone].list() + words.map(((word, capitals)) => capitals.apply(word.text())) {
    lexicon.add_personal(word.char_list())
    if word != gone { without.add_personal(word.char_list()) }
  }

  lexicon.remove_personal(encoding.apply(gone).char_list())
  expect lexicon == without
}

test "it accepts just the model's words, in any capitals and encoding" (
  model: model_words.Dictionary,
  personal: Word,
  other: Word,
  encoding: Encoding,
) {
  var lexicon = Lexicon(Frozen.of(upload.load(model.upload()))), known = model.forms()
  lexicon.add_personal(encoding.apply(personal.text()).char_list())
  known.add(personal.text())
  accepted = model_words.spellings_of(known)

  for word in (known.keys() + model.near_misses() + [other.text()]).filter(model_words.is_word) {
    for written in Capitals.all.map(capitals => capitals.apply(word)) {
      expect lexicon.likes(encoding.apply(written)) == accepted.has(written)
    }
  }
}

// ## Letters that their capitals don't give back

table Odd   | text: Str | in_capitals: Str | as_first: Str {
  dotted    | "i"       | "I"              | "I"
  dotless   | "ı"       | "I"              | "I"
  capital   | "I"       | "I"              | "I"
  s         | "s"       | "S"              | "S"
  sharp     | "ß"       | "SS"             | "Ss"
  big_sharp | "ẞ"       | "ẞ"              | "ẞ"
  ligature  | "ﬁ"       | "FI"             | "Fi"
  digraph   | "ǆ"       | "Ǆ"              | "ǅ"
  ordinal   | "º"       | "º"              | "º"
  dot_above | "\u{307}" | "\u{307}"        | "\u{307}"
}

type Piece = (Odd?, Odd?)
type Cut = Size where it <= 2

fn spell(pieces: [Piece]) -> List<Char> {
  letters = pieces.flat_map(piece => [piece.0, piece.1].filter_map(letter => letter))
  unicode.nfc(letters.map(letter => letter.text).join("")).char_list()
}

// Returns the word as it is, in capitals, and with a first capital.
fn ways_to_write(word: [Char]) -> List<Text> {
  letters = unicode.nfd(Text.from_chars(word))
    .char_list()
    .map(c => Odd.all.first_where(odd => odd.text == "{c}") else panic("it's in the table"))
  var capitalized = letters.map(letter => letter.text)
  if letters.first() is some(first) { capitalized[0] = first.as_first }
  [letters.map(letter => letter.text), letters.map(letter => letter.in_capitals), capitalized].map(
    parts => unicode.nfc(parts.join(""))
  )
}

test "a word may gain Unicode's capitals, and is accepted in no other new way" (
  stem: (Piece, Piece),
  prefix: (Cut, Piece),
  suffix: (Cut, Piece),
  personal: (Piece, Piece),
  combines: Bool,
) {
  word = spell([stem.0, stem.1])
  (start, end) = (word.first_items(prefix.0), word.last_items(suffix.0))
  before = Rule { flag: 'X', strip: start, add: spell([prefix.1]), condition: [], combines }
  after = Rule { ..before, strip: end, add: spell([suffix.1]) }
  stems = [dictionary.Stem { word, flags: ['X'] }]
  var lexicon = Lexicon(Frozen.of(dictionary.Dictionary(stems, [before], [after])))
  own = spell([personal.0, personal.1])
  lexicon.add_personal(own)

  suffixed = word[..word.size - end.size] + after.add
  both = before.add + (suffixed.strip_prefix(start) else word[start.size..])
  var known = [word, suffixed, before.add + word[start.size..], own].list()
  if combines { known.push(both) }
  forms = Set.of(known.map(writing.normalize))
  spellings = Set.of(known.flat_map(form => ways_to_write(form)))

  for right in (known + [both]).flat_map(form => ways_to_write(form)) {
    for typed in [
      right,
      unicode.nfd(right),
      right.replace("I", "İ"),
      unicode.lower(right),
      unicode.fold_full(right),
      unicode.upper(unicode.lower(right)),
    ] {
      is_read_as_known = writing.readings(typed.char_list()).any(reading => forms.has(reading))
      expect lexicon.likes(typed) == (spellings.has(unicode.nfc(typed)) or is_read_as_known)
    }
  }
}
