// The different ways of writing one word: its capitals, and the characters that encode it.
import unicode
import unicode/forms

spec fn code_points(word: [Char]) -> [Int] { word.map(c => Int(u32(c))) }

spec fn straightened(word: [Char]) -> [Char] {
  word.filter(c => c != '\u{ad}').map(c => if c == '’' { '\'' } else { c })
}

proof fn ascii_is_composed(codes: [Int]) {
  require every c in codes { 0 <= c < 128 }

  claim forms.normalize_spec(:nfc, codes) == codes

  unicode.utf8_round_trips_chars(codes)
  prove every b in unicode.utf8_of_chars(codes) { b < 128 }
  forms.form_matches_spec(:nfc, unicode.utf8_of_chars(codes))
}

// Composes accents, straightens apostrophes and drops soft hyphens.
pub fn normalize(word: [Char]) -> List<Char> {
  claim if every c in word { Int(c) < 128 } { result == word }

  // **Encodings.** The rest is Unicode's NFC, so no letter or accent is lost or changed.
  claim code_points(result) == forms.normalize_spec(:nfc, code_points(straightened(word)))

  if word.all(c => Int(c) < 128) {
    prove straightened(word) == word
    proof ascii_is_composed(code_points(word))
    return word.list()
  }

  plain = word.filter(c => c != '\u{ad}').map(c => if c == '’' { '\'' } else { c })
  proof forms.form_matches_spec(:nfc, Text.from_chars(plain))
  unicode.nfc(Text.from_chars(plain)).char_list()
}

pub fn decomposed(word: [Char]) -> List<Char> { unicode.nfd(Text.from_chars(word)).char_list() }

pub fn is_mark(c: Char) -> Bool { unicode.category(c) is :nonspacing_mark | :spacing_mark }

pub type Casing = uncapitalized | capitalized | all_capitals

spec fn is_capital(c: Char) -> Bool { unicode.lower_char(c) != c }

spec fn is_in_capitals(word: [Char]) -> Bool {
  word.size > 1
    and (any c in word { is_capital(c) })
    and every c in word { not unicode.is_lower(c) }
}

spec fn is_capitalized(word: [Char]) -> Bool {
  word.size > 0 and is_capital(word[0]) and not is_in_capitals(word)
}

pub fn casing_of(word: [Char]) -> Casing {
  claim (result is :all_capitals) == is_in_capitals(word)
  claim (result is :capitalized) == is_capitalized(word)

  if not has_capital(word) { return :uncapitalized }
  if word.size > 1 and not word.any(unicode.is_lower) { return :all_capitals }
  if unicode.lower_char(word[0]) != word[0] { :capitalized } else { :uncapitalized }
}

fn with_first(word: [Char], change: fn(Char) -> Char) -> List<Char> {
  var changed = word.list()
  if not word.is_empty() { changed[0] = change(word[0]) }
  changed
}

// A capital sigma is ς in lower case if it's the last letter, though not if it's also the first.
spec fn lowered_at(word: [Char], at: Int) -> Char {
  c = word.get(at) else return ' '
  is_last = every later in at + 1..word.size { not unicode.is_letter(word[later]) }
  if c == 'Σ' and unicode.is_letter(c) and at > 0 and is_last { 'ς' } else { unicode.lower_char(c) }
}

// Whether a writer may turn `listed` into `written`, by capitalizing it or writing it in capitals.
pub spec fn gains_capitals(listed: [Char], written: [Char]) -> Bool {
  if listed.size != written.size { return false }
  if is_capitalized(written) {
    return listed[0] == unicode.lower_char(written[0])
      and every at in 1..written.size { listed[at] == written[at] }
  }

  is_in_capitals(written)
    and (listed[0] == unicode.lower_char(written[0]) or listed[0] == unicode.title_char(written[0]))
    and every at in 1..written.size { listed[at] == lowered_at(written, at) }
}

// This keeps to one character for each, where `unicode.lower` would turn İ into i and a second dot.
fn lower_case(word: [Char]) -> List<Char> {
  claim result.size == word.size
  claim every at in 0..word.size { result[at] == lowered_at(word, at) }

  var lower = word.map(unicode.lower_char)
  if word.find_last_where(unicode.is_letter) is some(last) and last > 0 and word[last] == 'Σ' {
    lower[last] = 'ς'
  }

  lower
}

// Returns the words that this one could be, if the writer has added capitals.
fn without_added_capitals(word: [Char]) -> List<List<Char>> {
  claim every listed: List<Char> { result.has(listed) == gains_capitals(listed, word) }

  match casing_of(word) {
    :uncapitalized => []
    :capitalized => [with_first(word, unicode.lower_char)]
    :all_capitals => {
      lower = lower_case(word)
      [with_first(lower, _ => unicode.title_char(word[0])), lower]
    }
  }
}

// Returns the spellings that a dictionary might have for a word in a document. "The" may be "the",
// and "PARIS" may be "paris" or "Paris", but "paris" is never "Paris".
pub fn readings(word: [Char]) -> List<List<Char>> {
  // **Readings.** They're the word itself, and just those that it could be with capitals added.
  claim result.has(normalize(word))
  claim every listed: List<Char> {
    if gains_capitals(listed, normalize(word)) { result.has(normalize(listed)) }
  }

  claim every reading in result {
    reading == normalize(word) or any listed: List<Char> {
      gains_capitals(listed, normalize(word)) and reading == normalize(listed)
    }
  }

  // A word never loses capitals, so one that has none is only read as itself.
  claim if not any c in normalize(word) { is_capital(c) } { result == [normalize(word)] }

  // In ASCII, no reading adds, drops or changes a letter, an apostrophe or a digit.
  claim if every c in word { Int(c) < 128 } {
    every reading in result {
      reading.size == word.size and every at in 0..word.size {
        reading[at] == word[at] or reading[at] == word[at].lower_ascii()
      }
    }
  }

  // Plain lower-case letters are read in no other way.
  claim if every c in word { 'a' <= c <= 'z' } { result.size == 1 and result[0] == word }

  plain = normalize(word)

  // Some accents compose only with a lower-case letter, as in ǰ.
  var spellings = without_added_capitals(plain).map(normalize)
  spellings.push(plain)
  spellings
}

// Two words that Unicode counts as the same, apart from their apostrophes and soft hyphens, have
// the same readings.
pub proof fn encodings_are_read_alike(a: [Char], b: [Char]) {
  require forms.are_equivalent(:nfc, code_points(straightened(a)), code_points(straightened(b)))

  claim normalize(a) == normalize(b) and readings(a) == readings(b)
}

// ## Adding capitals

pub fn upper_case(word: [Char]) -> List<Char> { unicode.upper(Text.from_chars(word)).char_list() }

// A letter whose upper case is several keeps just one capital, so ﬁ becomes Fi.
fn title_case(c: Char) -> List<Char> {
  upper = upper_case([c])
  if upper.size == 1 { return [unicode.title_char(c)] }
  capital = upper.find_where(unicode.is_upper) else panic("it's the upper case of a letter")
  upper[..capital + 1] + upper[capital + 1..].map(unicode.lower_char)
}

// Adds the capitals that a casing calls for, by Unicode's mapping for no particular language.
pub fn with_casing(word: [Char], casing: Casing) -> List<Char> {
  // In ASCII, it raises the first letter or all of them, and changes nothing else.
  claim if every c in word { Int(c) < 128 } {
    result.size == word.size and every at in 0..word.size {
      result[at]
        == if casing is :all_capitals or (casing is :capitalized and at == 0) {
          word[at].upper_ascii()
        } else {
          word[at]
        }
    }
  }

  if word.all(c => Int(c) < 128) {
    return match casing {
      :uncapitalized => word.list()
      :capitalized => with_first(word, c => c.upper_ascii())
      :all_capitals => word.map(c => c.upper_ascii())
    }
  }

  // Some accents compose with only one case of a letter.
  parts = decomposed(word)
  normalize(match casing {
    :uncapitalized => parts
    :capitalized => parts.first_items(1).flat_map(title_case) + parts[min(1, parts.size)..]
    :all_capitals => upper_case(parts)
  })
}

pub fn has_capital(word: [Char]) -> Bool { word.any(c => unicode.lower_char(c) != c) }

// Returns the word with a first capital, and wholly in capitals. `readings` can't always undo that,
// as in "MCFLY" for "McFly" and "STRASSE" for "straße".
pub fn capitalizations(word: [Char]) -> List<List<Char>> {
  claim every written: List<Char> {
    result.has(written)
      == (has_capital(written)
        and (written == with_casing(word, :capitalized)
          or written == with_casing(word, :all_capitals)))
  }

  [with_casing(word, :capitalized), with_casing(word, :all_capitals)].filter(has_capital)
}
