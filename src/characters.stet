// What a condition counts as one character: whatever Unicode has as one code point. NFC composes
// most of those, but leaves some in parts, such as Bengali য় and Hindi ज़.
import unicode
import ./writing { decomposed }

// Every character that NFC leaves in parts is in one of these ranges of codes. They save searching
// all of Unicode in each build, and upload.tests does that search.
const ranges = [
  (0x344, 0xfb9),  // a Greek double accent, and Devanagari, Bengali, Gurmukhi, Oriya and Tibetan
  (0x2adc, 0x2adc),  // the mathematical sign for forking
  (0xfb1d, 0xfb4e),  // Hebrew letters with points
  (0x1d15e, 0x1d1c0),  // musical notes
]

// Those characters, by their parts.
const wholes: Map<List<Char>, Char> = Map.of(left_in_parts(), c => (decomposed([c]), c))

fn left_in_parts() -> List<Char> {
  ranges
    .flat_map(((first, last)) => List.filled_by(last + 1 - first, n => first + n))
    .filter_map(code => Char.of(u32(code)))
    .filter(c => unicode.nfc("{c}").char_count() > 1)
}

// A quick test, which every part but the first of those passes.
fn may_join(c: Char) -> Bool {
  match Int(c) {
    0x301 => true                          // the acute of the Greek double accent
    0x338 => true                          // the stroke through the sign for forking
    0x5b4..=0x5c2 => true                  // Hebrew points
    0x93c | 0x9bc | 0xa3c | 0xb3c => true  // the nuktas of Devanagari, Bengali, Gurmukhi and Oriya
    0xf72..=0xfb7 => true                  // Tibetan vowel signs and subjoined letters
    0x1d165..=0x1d172 => true              // the stems and flags of musical notes
    else => false
  }
}

pub fn may_have_parts(word: [Char]) -> Bool { word.any(may_join) }

// Returns the characters of any text, with straight apostrophes and no soft hyphens.
pub fn of(text: [Char]) -> List<Char> { of_normalized(writing.normalize(text)) }

// The same, for a word that's been through `writing.normalize`.
pub fn of_normalized(word: [Char]) -> List<Char> {
  claim if not may_have_parts(word) { result == word }

  if not may_have_parts(word) { return word.list() }
  var characters = List<Char>()
  for c in word {
    if may_join(c) and joining(characters, c) is some((at, whole)) {
      characters[at] = whole
    } else {
      characters.push(c)
    }
  }

  characters
}

// Returns the place of the character that this mark completes, and what the two make.
fn joining(earlier: [Char], mark: Char) -> (Size, Char)? {
  for at, c in reverse earlier {
    parts = decomposed([c, mark])
    if wholes.get(parts) is some(whole) { return (at, whole) }

    // NFC sorts a letter's marks, so a Hebrew vowel may come between a letter and its dot.
    if decomposed([mark, c]) != parts or c == mark { break }
  }

  none
}
