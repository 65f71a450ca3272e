import unicode
import ./affixes { Rule }
import ./dictionary { Stem }
import ./model_words { Capitals, Encoding, Word }
import ./samples { Affix, End, english, tiny }
import ./upload

fn offers(lexicon: Lexicon, word: Str, limit: Size = 5) -> List<Text> {
  corrections(lexicon, word.char_list(), limit).map(offer => Text.from_chars(offer))
}

fn suggest(word: Str, limit: Size = 5) -> List<Text> {
  var lexicon = Lexicon(english())
  for personal in ["zork", "McFly"] { lexicon.add_personal(personal.char_list()) }
  offers(lexicon, word, limit)
}

test "swapped and doubled letters rank ahead of other single edits" {
  expect suggest("teh") == ["the", "ten", "tie", "ties", "try"]
  expect suggest("adress") == ["address", "dress"]
}

test "two edits may be made in the same place" {
  expect suggest("clk").has("lock") and suggest("oxlck") == ["lock"]
}

test "corrections include built forms and personal words" {
  expect suggest("retryed", 1) == ["retried"]
  expect suggest("unlok", 1) == ["unlock"]
  expect suggest("cafes", 1) == ["cafés"]
  expect suggest("zrok") == ["zork"]
}

test "a form is found even if its rule strips most of the stem" {
  lexicon = tiny("good", [Affix { at: each(End.all), add: "best", strip: "good" }])
  expect offers(lexicon, "bset") == ["best"]
}

test "corrections keep the writer's capitals, and add those that are missing" {
  expect suggest("Teh", 1) == ["The"] and suggest("TEH", 1) == ["THE"]
  expect suggest("paris", 1) == ["Paris"] and suggest("tHe", 1) == ["the"]
  expect suggest("MCFLI") == ["MCFLY"] and suggest("MCFLY") == []
}

test "a final sigma in capitals isn't an edit" {
  expect offers(tiny("σεισμός"), "σισμος") == ["σεισμός"]
  expect offers(tiny("σεισμός"), "ΣΙΣΜΟΣ") == ["ΣΕΙΣΜΌΣ"]
}

test "no two characters that differ only in case are an edit apart" {
  for pair in unicode.case_pairs().chunks(2) {
    chars = pair.map(code => Char.of(u32(code)) else panic("it's a character"))
    [one, other] = chars.map(c => "x{c}x{c}x{c}") else panic("it's a pair")
    if not words.is_word(one.char_list()) or unicode.nfc(one) == unicode.nfc(other) { continue }
    expect offers(tiny(one), other) == [unicode.nfc(one)]
  }
}

// Three of a letter are more than the edits could make up for.
test "one slip in capitals is corrected, whichever letter the word has" {
  for code in 0..0x20000 {
    c = Char.of(u32(code)) else continue
    if unicode.upper("{c}") == "{c}" or not words.is_word(['x', c]) { continue }
    for listed in ["x{c}x{c}x{c}x", "x{c}\u{307}x{c}\u{308}x{c}\u{301}x"] {
      capitals = unicode.nfc(unicode.upper(unicode.nfd(listed)))
      expect offers(tiny(listed), "{capitals}Q") == [capitals]
    }

    capitalized = Text.from_chars(writing.with_casing([c, 'x', 'x'], :capitalized))
    if writing.casing_of(capitalized.char_list()) is :capitalized {
      expect offers(tiny("{c}xx"), "{capitalized}qq") == [capitalized]
    }
  }
}

test "a word isn't its own correction, and may have none" {
  expect not suggest("cat").has("cat") and not suggest("Cat").has("Cat")
  expect suggest("xylophone") == [] and suggest("teh", 0) == []
}

test "the corrections are the model's, in its order and with its capitals" (
  model: model_words.Dictionary,
  personal: Word,
  word: Word,
  capitals: Capitals,
  encoding: Encoding,
  few: Cut,
) {
  var lexicon = Lexicon(Frozen.of(upload.load(model.upload()))), known = model.forms()
  lexicon.add_personal(personal.text().char_list())
  known.add(personal.text())
  typo = capitals.apply(word.text())
  for limit in [few + 1, 1000] {
    expect offers(lexicon, encoding.apply(typo), limit)
      == model_words.corrections(known, typo).first_items(limit)
  }
}

// ## Affixes that compose with their stems

// Each row has two letters, and three characters that NFC may merge into them or reorder.
const scripts: List<Text> = [
  "eu\u{302}\u{301}\u{323}",
  "\u{1100}가\u{1161}\u{11ab}\u{11af}",
  "اب\u{651}\u{64e}\u{654}",
  "கஒ\u{bc6}\u{bbe}\u{bd7}",
]

type Script = Size where it < 4
type Pick = Size where it < 5
type Piece = (Pick?, Pick?, Pick?)
type Cut = Size where it <= 2

fn spell(script: Script, piece: Piece) -> List<Char> {
  composed([piece.0, piece.1, piece.2].filter_map(at => scripts[script].char_list()[try at]))
}

fn composed(word: [Char]) -> List<Char> { unicode.nfc(Text.from_chars(word)).char_list() }

test "a built word is accepted and offered as NFC writes it" (
  script: Script,
  stem: (Piece, Piece),
  prefix: (Cut, Piece),
  suffix: (Cut, Piece),
  combines: Bool,
  noise: Piece,
) {
  word = composed(spell(script, stem.0) + spell(script, stem.1))
  (start, end) = (word.first_items(prefix.0), word.last_items(suffix.0))
  before = Rule { flag: 'X', strip: start, add: spell(script, prefix.1), condition: [], combines }
  after = Rule { ..before, strip: end, add: spell(script, suffix.1) }
  lexicon =
    Lexicon(Frozen.of(dictionary.Dictionary([Stem { word, flags: ['X'] }], [before], [after])))

  suffixed = word[..word.size - end.size] + after.add
  both = before.add + (suffixed.strip_prefix(start) else word[start.size..])
  var forms = Set.of([word, composed(suffixed), composed(before.add + word[start.size..])])
  if combines { forms.add(composed(both)) }

  for form in forms.keys() + [both] {
    typos = [
      form,
      form.reversed(),
      form + spell(script, noise),
      form.first_items(2).list(),
      form.last_items(2).list(),
    ]
    for typed in typos.filter(words.is_word) {
      expect lexicon.accepts(typed) == forms.has(composed(typed))
      near = forms.filter(
        known => words.is_word(known)
          and similarity.plain_edits(known, composed(typed)) is some(1 | 2)
      )
      expect corrections(lexicon, typed, 5).sorted() == near.keys().sorted()
    }
  }
}

// ## Letters whose capitals fold to something else

type Odd = Size where it < 9
type OddPiece = (Odd?, Odd?, Odd?)

fn spell_odd(piece: OddPiece) -> List<Char> {
  letters = "isıßﬁǰᾳ\u{307}\u{30c}".char_list()
  composed([piece.0, piece.1, piece.2].filter_map(at => letters[try at]))
}

test "a built word is offered just if it's near as it's spelled, or as it's offered" (
  stem: (OddPiece, OddPiece),
  prefix: OddPiece,
  suffix: OddPiece,
  noise: OddPiece,
  casing: writing.Casing,
) {
  word = composed(spell_odd(stem.0) + spell_odd(stem.1))
  before = Rule { flag: 'X', strip: [], add: spell_odd(prefix), condition: [], combines: true }
  after = Rule { ..before, add: spell_odd(suffix) }
  lexicon =
    Lexicon(Frozen.of(dictionary.Dictionary([Stem { word, flags: ['X'] }], [before], [after])))

  forms = [word, before.add + word, word + after.add, before.add + word + after.add].map(composed)
  for form in forms {
    for slip in [form + spell_odd(noise), spell_odd(noise) + form, form[min(2, form.size)..]] {
      typed = writing.with_casing(slip, casing)
      if not words.is_word(typed) { continue }
      near = forms.filter(words.is_word).filter_map(known => {
        recased = writing.with_casing(known, writing.casing_of(typed))
        offer = if lexicon.accepts(recased) { recased } else { known }
        is_near =
          [known, offer].any(way => similarity.plain_edits(fold(way), fold(typed)) is not none)
        if is_near and offer != typed { offer } else { none }
      })

      expect corrections(lexicon, typed, 5).sorted() == Set.of(near).keys().sorted()
    }
  }
}
