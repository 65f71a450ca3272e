// Prefix and suffix rules. The spec functions say what a rule builds. A lookup runs a rule
// backward, from a word to what it was built on, so that no list of every form is needed.
import ./condition { Condition }

// A stem allows the rules whose flags it has.
pub type Flag = Char

// If a word meets `condition` at one end, the rule replaces `strip` with `add` there. A word can
// have both a prefix and a suffix only if each rule `combines`.
pub data Rule {
  flag: Flag,
  strip: List<Char>,
  add: List<Char>,
  condition: Condition,
  combines: Bool,
}

pub spec fn Rule.fits_start(self, base: [Char]) -> Bool {
  @strip.is_prefix_of(base) and condition.is_met_at_start(@condition, base)
}

pub spec fn Rule.fits_end(self, base: [Char]) -> Bool {
  @strip.size <= base.size
    and base[base.size - @strip.size..] == @strip
    and condition.is_met_at_end(@condition, base)
}

pub spec fn Rule.prefixed(self, base: [Char]) -> [Char] {
  @add + base[min(@strip.size, base.size)..]
}

pub spec fn Rule.suffixed(self, base: [Char]) -> [Char] {
  base[..max(base.size - @strip.size, 0)] + @add
}

pub fn Rule.apply_prefix(self, base: [Char]) -> List<Char>? {
  claim (result is not none) == @fits_start(base)
  claim if result is some(word) { word == @prefixed(base) }

  if not condition.matches_start(@condition, base) { return none }
  @add + (try base.strip_prefix(@strip))
}

pub fn Rule.apply_suffix(self, base: [Char]) -> List<Char>? {
  claim (result is not none) == @fits_end(base)
  claim if result is some(word) { word == @suffixed(base) }

  if not condition.matches_end(@condition, base) { return none }
  (try base.strip_suffix(@strip)) + @add
}

// Returns the one base that this prefix turns into `word`, if there is one.
pub fn Rule.undo_prefix(self, word: [Char]) -> List<Char>? {
  claim if result is some(base) { @fits_start(base) and @prefixed(base) == word }
  claim every base: List<Char> {
    if @fits_start(base) and @prefixed(base) == word { result == base }
  }

  base = @strip + (try word.strip_prefix(@add))
  if condition.matches_start(@condition, base) { base } else { none }
}

// Returns the one base that this suffix turns into `word`, if there is one.
pub fn Rule.undo_suffix(self, word: [Char]) -> List<Char>? {
  claim if result is some(base) { @fits_end(base) and @suffixed(base) == word }
  claim every base: List<Char> {
    if @fits_end(base) and @suffixed(base) == word { result == base }
  }

  base = (try word.strip_suffix(@add)) + @strip
  if condition.matches_end(@condition, base) { base } else { none }
}

// The rules for one end of a word, indexed by what they add.
pub type Rules {
  pub readonly all: List<Rule>,
  pub readonly longest_add: Size,
  by_add: Map<List<Char>, List<Rule>>,
}
  claim every rule in @all { rule.add.size <= @longest_add }
  claim every rule in @all { @by_add.get(rule.add) is some(group) and group.has(rule) }
  claim every add, group in @by_add {
    every rule in group { rule.add == add and @all.has(rule) }
  }

pub fn Rules.new(take all: List<Rule>) -> Rules {
  claim result.all == all

  longest_add = all.map(rule => rule.add.size).max() else 0
  by_add = all.group_by(rule => rule.add)
  Rules { all, longest_add, by_add }
}

pub fn Rules.that_add(self, add: [Char]) -> [Rule] {
  claim every rule in result { rule.add == add and @all.has(rule) }
  claim every rule in @all {
    if rule.add == add { result.has(rule) }
  }

  @by_add.get(add) else return []
}
