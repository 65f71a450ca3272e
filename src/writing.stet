// The different ways of writing one word: its capitals, and the characters that encode it.
import unicode

// Composes accents, straightens apostrophes and drops soft hyphens.
pub fn normalize(word: [Char]) -> List<Char> {
  if word.all(c => Int(c) < 128) { return word.list() }
  plain = word.filter(c => c != '\u{ad}').map(c => if c == '’' { '\'' } else { c })
  unicode.nfc(Text.from_chars(plain)).char_list()
}

pub type Casing = uncapitalized | capitalized | all_capitals

pub fn casing_of(word: [Char]) -> Casing {
  if not word.any(c => unicode.lower_char(c) != c) { return :uncapitalized }
  if word.size > 1 and not word.any(unicode.is_lower) { return :all_capitals }
  if unicode.lower_char(word[0]) != word[0] { :capitalized } else { :uncapitalized }
}

fn with_first(word: [Char], change: fn(Char) -> Char) -> List<Char> {
  var changed = word.list()
  if not word.is_empty() { changed[0] = change(word[0]) }
  changed
}

// This keeps to one character for each, where `unicode.lower` would turn İ into i and a second dot.
fn lower_case(word: [Char]) -> List<Char> {
  var lower = word.map(unicode.lower_char)
  if word.find_last_where(unicode.is_letter) is some(last) and last > 0 and word[last] == 'Σ' {
    lower[last] = 'ς'
  }

  lower
}

// Returns the words that this one could be, if the writer has added capitals.
fn without_added_capitals(word: [Char]) -> List<List<Char>> {
  match casing_of(word) {
    :uncapitalized => []
    :capitalized => [with_first(word, unicode.lower_char)]
    :all_capitals => {
      lower = lower_case(word)
      [with_first(lower, _ => unicode.title_char(word[0])), lower]
    }
  }
}

// Returns the spellings that a dictionary might have for a word in a document. "The" may be "the",
// and "PARIS" may be "paris" or "Paris", but "paris" is never "Paris".
pub fn readings(word: [Char]) -> List<List<Char>> {
  // Plain lower-case letters are read in no other way.
  claim if every c in word { 'a' <= c <= 'z' } { result.size == 1 and result[0] == word }

  plain = normalize(word)

  // Some accents compose only with a lower-case letter, as in ǰ.
  var spellings = without_added_capitals(plain).map(normalize)
  spellings.push(plain)
  spellings
}

// Adds the capitals that a casing calls for.
pub fn with_casing(word: [Char], casing: Casing) -> List<Char> {
  match casing {
    :uncapitalized => word.list()
    :capitalized => with_first(word, unicode.title_char)
    :all_capitals => word.map(unicode.upper_char)
  }
}
