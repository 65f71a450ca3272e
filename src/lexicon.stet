// Decides whether a word is accepted, by the dictionary and the writer's personal words.
import ./dictionary { Dictionary }
import ./writing

pub type Lexicon {
  pub readonly dictionary: Frozen<Dictionary>,
  pub readonly personal: Set<List<Char>> = Set(),
}

pub fn Lexicon.new(take dictionary: Frozen<Dictionary>) -> Lexicon { Lexicon { dictionary } }

// No rule applies to a personal word.
pub spec fn Lexicon.knows(self, word: [Char]) -> Bool {
  @personal.has(word) or @dictionary.builds(word)
}

fn Lexicon.has(self, word: [Char]) -> Bool {
  claim result == @knows(word)

  @dictionary.has(word) or @personal.has(word)
}

pub fn Lexicon.accepts(self, word: [Char]) -> Bool {
  claim result == (@knows(word) or any reading in writing.readings(word) { @knows(reading) })

  // No guess about capitals or accents ever lets a plain typo through.
  claim if every c in word { 'a' <= c <= 'z' } { result == @knows(word) }

  // Most words are known as they're written, which saves working out their readings.
  @has(word) or writing.readings(word).any(reading => reading != word and @has(reading))
}

pub fn Lexicon.add_personal(edit self, word: [Char]) {
  claim every known: List<Char> {
    @knows(known) == ((old self).knows(known) or known == writing.normalize(word))
  }

  @personal.add(writing.normalize(word))
}
