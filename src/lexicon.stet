// Decides whether a word is accepted, by the dictionary and the writer's personal words.
import ./dictionary { Dictionary }
import ./tally { Tally }
import ./writing

pub type Lexicon {
  pub readonly dictionary: Frozen<Dictionary>,
  pub readonly personal: Set<List<Char>> = Set(),

  // How many personal words become each of these. "zork" and "Zork" both become "ZORK".
  personal_capitalizations: Tally = Tally(),

  pub readonly personal_weight: Int = 0,  // roughly the bytes that those two take
}
  claim every written: List<Char> {
    @personal_capitalizations.has(written)
      == any known in @personal { writing.capitalizations(known).has(written) }
  }

  claim every written: List<Char> {
    @personal_capitalizations.count(written)
      == @personal.keys().count(known => writing.capitalizations(known).has(written))
  }

pub fn Lexicon.new(take dictionary: Frozen<Dictionary>) -> Lexicon { Lexicon { dictionary } }

pub fn Lexicon.replace_dictionary(edit self, take dictionary: Frozen<Dictionary>) {
  @dictionary = dictionary
}

// No rule applies to a personal word.
pub spec fn Lexicon.knows(self, word: [Char]) -> Bool {
  @personal.has(word) or @dictionary.builds(word)
}

pub spec fn Lexicon.builds_uncomposed(self, word: [Char]) -> Bool {
  any encoding in @dictionary.seams.encodings(word) { @dictionary.builds(encoding) }
}

pub spec fn Lexicon.capitalizes_personal(self, word: [Char]) -> Bool {
  any known in @personal { writing.capitalizations(known).has(writing.normalize(word)) }
}

pub spec fn Lexicon.allows(self, word: [Char]) -> Bool {
  opaque
  @knows(word)
    or (any reading in writing.readings(word) { @knows(reading) or @builds_uncomposed(reading) })
    or @capitalizes_personal(word)
    or @dictionary.has_capitalization(writing.normalize(word))
}

pub spec fn Lexicon.allows_as_personal(self, word: [Char]) -> Bool {
  @personal.has(word)
    or (any reading in writing.readings(word) { @personal.has(reading) })
    or @capitalizes_personal(word)
}

// Whether the two differ only in that this one may have more personal words.
pub spec fn Lexicon.extends(self, before: Lexicon) -> Bool {
  identical(@dictionary, before.dictionary)
    and every known in before.personal { @personal.has(known) }
}

// Whether the two differ only in that this one may lack the personal words of `removed`.
pub spec fn Lexicon.lacks_only(self, removed: Lexicon, before: Lexicon) -> Bool {
  before.extends(self)
    and every known in before.personal { @personal.has(known) or removed.personal.has(known) }
}

fn Lexicon.has(self, word: [Char]) -> Bool {
  claim result == @knows(word)

  @dictionary.has(word) or @personal.has(word)
}

fn Lexicon.has_uncomposed(self, word: [Char]) -> Bool {
  claim result == @builds_uncomposed(word)

  @dictionary.seams.encodings(word).any(encoding => @dictionary.has(encoding))
}

fn Lexicon.has_capitalization(self, written: [Char]) -> Bool {
  @personal_capitalizations.has(written) or @dictionary.has_capitalization(written)
}

pub fn Lexicon.accepts(self, word: [Char]) -> Bool {
  claim result == @allows(word)

  // No guess about capitals or accents ever lets a plain typo through.
  claim if every c in word { 'a' <= c <= 'z' } { result == @knows(word) }

  // Most words are known as they're written, which saves working out their readings.
  @has(word)
    or writing.readings(word)
      .any(reading => (reading != word and @has(reading)) or @has_uncomposed(reading))
    or @has_capitalization(writing.normalize(word))
}

// Whether a personal word is enough to accept this one. That's quick, whatever the dictionary.
pub fn Lexicon.is_personal(self, word: [Char]) -> Bool {
  claim result == @allows_as_personal(word)
  claim if result { @allows(word) }

  @personal.has(word)
    or writing.readings(word).any(reading => @personal.has(reading))
    or @personal_capitalizations.has(writing.normalize(word))
}

// After a personal word is added, `is_personal` tells exactly which misspellings it has cured.
pub proof fn only_personal_words_are_cured(before: Lexicon, after: Lexicon, word: [Char]) {
  require after.extends(before)

  claim after.allows(word) == (before.allows(word) or after.allows_as_personal(word))
}

// A removal makes misspellings only of the ways to write its word, and cures none.
pub proof fn only_removed_words_are_lost(
  before: Lexicon,
  after: Lexicon,
  removed: Lexicon,
  word: [Char],
) {
  require after.lacks_only(removed, before)

  claim if after.allows(word) { before.allows(word) }
  claim if before.allows(word) { after.allows(word) or removed.allows_as_personal(word) }
}

pub fn Lexicon.add_personal(edit self, word: [Char]) {
  claim identical(@dictionary, old @dictionary)
  claim every known: List<Char> {
    @personal.has(known) == ((old @personal).has(known) or known == writing.normalize(word))
  }

  plain = writing.normalize(word)
  if not @personal.add(plain) { return }
  capitalizations = writing.capitalizations(plain)
  @personal_weight += weight_of(capitalizations + [plain])
  @personal_capitalizations.add(Set.of(capitalizations))
}

pub fn Lexicon.remove_personal(edit self, word: [Char]) {
  // **That word alone.** The dictionary and the other personal words stay.
  claim identical(@dictionary, old @dictionary)
  claim every known: List<Char> {
    @personal.has(known) == ((old @personal).has(known) and known != writing.normalize(word))
  }

  plain = writing.normalize(word)
  if not @personal.swap_remove(plain) { return }
  capitalizations = writing.capitalizations(plain)
  @personal_weight -= weight_of(capitalizations + [plain])
  @personal_capitalizations.remove(Set.of(capitalizations))
  prove every written: List<Char> {
    @personal_capitalizations.has(written)
      == any known in @personal { writing.capitalizations(known).has(written) }
  } by {
    count_range(@personal.keys(), known => writing.capitalizations(known).has(written))
  }
}

// Returns a lexicon with just this personal word, whose `is_personal` finds it in any capitals.
pub fn Lexicon.with_only(self, word: [Char]) -> Lexicon {
  claim every known: List<Char> {
    result.personal.has(known) == (known == writing.normalize(word))
  }

  var only = Lexicon(@dictionary)
  only.add_personal(word)
  only
}

fn weight_of(spellings: [List<Char>]) -> Int { spellings.sum(kept => 80 + 5 * kept.size) }
