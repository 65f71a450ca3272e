// What a condition means, from the text that's sent to the words that are built.
import unicode
import ./samples { Affix, End, tiny_upload }

// Whether a stem meets a condition, or none if the dictionary is refused.
fn meets(stem: Str, end: End, condition: Str) -> Bool? {
  sent = tiny_upload([stem], [Affix { at: end, add: "0", condition }])
  dictionary = load(sent) catch Refusal(_) { return none }
  dictionary.has(normalize(if end is :start { "0{stem}" } else { "{stem}0" }))
}

// Returns each character that Unicode can also write in another way. Hangul's are all alike, so it
// has only one in 97 of those.
fn decomposable() -> List<Char> {
  List
    .filled_by(0x30000, code => code)
    .filter(code => not (0xac00 <= code <= 0xd7a3) or code % 97 == 0)
    .filter_map(code => Char.of(u32(code)))
    .filter(c => unicode.nfd("{c}") != "{c}")
}

test "to a condition, every code point is one character, however it's written" {
  end = each(End.all)
  for c in decomposable() {
    parts = unicode.nfd("{c}")
    part = parts.char_list()[if end is :start { 0 } else { parts.char_count() - 1 }]
    for stem in ["{c}", parts] {
      for condition in [".", "{c}", parts, "[{c}]", "[{c}x]"] {
        expect meets(stem, end, condition) == true
      }

      for condition in ["..", "[^{c}]"] { expect meets(stem, end, condition) == false }
      if parts.char_count() == 1 { continue }
      expect meets(stem, end, "{part}") == false and meets(stem, end, "[^{part}]") == true
      expect meets("{part}", end, "[{c}]") == false
    }
  }
}

// Letters and marks that NFC merges, reorders, leaves in parts or replaces.
const troublesome = "eu\u{e9}\u{301}\u{323}\u{212b}\u{9af}\u{9bc}\u{9df}\u{9c7}\u{9be}\u{9cd}"
  + "\u{5e9}\u{5bc}\u{5c1}\u{fb2a}\u{1100}\u{1161}\u{ac00}\u{11a8}"

test "two characters in brackets mean either one, unless they'd make one character" {
  chars = troublesome.char_list()
  wholes = Set.of(decomposable().map(c => unicode.nfd("{c}")))
  wholes_in_hangul = ["\u{ac00}", "\u{ac01}"].map(text => unicode.nfd(text))
  for a in chars {
    for b in chars {
      pair = unicode.nfd("{a}{b}")
      is_one = wholes.has(pair) or wholes_in_hangul.has(pair)
      for c in chars {
        is_listed: Bool? = if is_one { none } else { c == a or c == b }
        expect meets("{c}", :end, "[{a}{b}]") == is_listed
        expect meets("{c}", :start, "[^{a}{b}]") == is_listed.map(is_met => not is_met)
      }
    }
  }
}

test "a letter is one character though a vowel point comes between its parts" {
  stem = each("\u{fb2a}\u{5b8}", "\u{5e9}\u{5b8}\u{5c1}")
  expect meets(stem, :start, "[\u{fb2a}]\u{5b8}") == true
    and meets(stem, :start, "\u{5e9}") == false
}

test "a prefix's condition sees a letter that the suffix completes" {
  (first, rest, whole) = each(("\u{91c}", "\u{93c}", "\u{95b}"), ("e", "\u{301}", "\u{e9}"))
  condition = each(first, whole)
  affixes = [Affix { at: :start, add: "0", condition }, Affix { at: :end, add: rest }]
  dictionary = load(tiny_upload([first], affixes))
  expect dictionary.has("0{first}{rest}".char_list()) == (condition == whole)
}
