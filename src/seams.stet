// Stems and affixes are each in NFC, but a word that's put together from them may not be. "cafe"
// and an acute accent make "café", and 가 and ㄴ다 make 간다. This finds the affixes in such a
// word.
import ./affixes { Rule }
import ./writing { decomposed, is_mark }

// Whether NFC may merge this into what comes before it, or move it there. Apart from marks, that's
// Hangul's vowels and final consonants, and two vowels of Kirat Rai.
pub fn can_attach(c: Char) -> Bool {
  is_mark(c) or c is '\u{1161}'..='\u{11c2}' | '\u{16d67}' | '\u{16d68}'
}

// These stay the same, and in order, whatever is put beside them.
fn bare_letters(word: [Char]) -> List<Char> { decomposed(word).filter(c => not is_mark(c)) }

// What some rules add, by its bare letters.
type Additions { by_letters: Map<List<Char>, List<List<Char>>>, most_letters: Size }

fn Additions.new(rules: [Rule], is_wanted: fn([Char]) -> Bool) -> Additions {
  adds =
    Set.of(rules.map(rule => rule.add)).keys().filter(add => not add.is_empty() and is_wanted(add))
  by_letters = adds.group_by(add => bare_letters(add))
  Additions { most_letters: by_letters.keys().map(key => key.size).max() else 0, by_letters }
}

// Returns the empty affix, and those whose letters `end` gives for their size.
fn Additions.matching(self, longest: Size, end: fn(Size) -> List<Char>) -> List<List<Char>> {
  var found: List<List<Char>> = [[]]
  for size in 0..=min(longest, @most_letters) {
    if @by_letters.get(end(size)) is some(adds) { found.extend(adds) }
  }

  found
}

// The affixes that may compose with what they're added to. Most dictionaries have none.
pub type Seams { prefixes: Additions, suffixes: Additions }

pub fn Seams.new(has_attaching_stem: Bool, prefixes: [Rule], suffixes: [Rule]) -> Seams {
  // A prefix may strip a letter and leave its accent, so it can meet any character of a word.
  can_meet = has_attaching_stem or suffixes.any(rule => has_attaching(rule.add))
  Seams {
    prefixes: Additions(prefixes, _ => can_meet),
    suffixes: Additions(suffixes, add => can_attach(add[0])),
  }
}

pub fn has_attaching(word: [Char]) -> Bool { word.any(can_attach) }

fn Seams.is_empty(self) -> Bool {
  @prefixes.by_letters.is_empty() and @suffixes.by_letters.is_empty()
}

// Returns the other encodings in which rules might have built `word`, which is in NFC.
pub fn Seams.encodings(self, word: [Char]) -> List<List<Char>> {
  // **The same word.** None of them has lost, gained or changed a letter or an accent.
  claim every encoding in result { writing.normalize(encoding) == word }
  claim if every c in word { Int(c) < 128 } { result.is_empty() }

  if @is_empty() or word.all(c => Int(c) < 128) { return [] }

  // Take each pair of affixes out of the word, compose the rest, and put them back beside it.
  parts = decomposed(word)
  letters = bare_letters(word)
  suffixes = @suffixes.matching(letters.size, size => letters.last_items(size))
  var encodings = List<List<Char>>()
  for prefix in @prefixes.matching(letters.size, size => letters.first_items(size)) {
    for suffix in suffixes {
      middle = between(parts, decomposed(prefix), decomposed(suffix)) else continue
      guess = prefix + writing.normalize(middle) + suffix
      if guess != word and writing.normalize(guess) == word { encodings.push(guess) }
    }
  }

  encodings
}

// Removes these characters from each end, stepping over any that NFC has moved past them.
fn between(parts: [Char], start: [Char], end: [Char]) -> List<Char>? {
  var rest = parts.list()
  for c in start { _ = rest.remove(try rest.find(c)) }
  for c in reverse end {
    _ = rest.remove(try rest.find_last_where(other => other == c))
  }

  rest
}

// Passes on a built word in NFC.
pub fn Seams.with_composed(self, form: [Char], visit: fn([Char])) {
  if @is_empty() { visit(form) } else { visit(writing.normalize(form)) }
}

// Returns the part of a stem's piece that's the same in NFC, whichever affixes are put beside it.
pub fn Seams.untouched(self, piece: [Char]) -> [Char] {
  if @is_empty() { return piece }
  first = piece.find_where(c => not can_attach(c)) else return []
  last = piece.find_last_where(c => not can_attach(c)) else panic("one was just found")
  piece[first..last]
}
