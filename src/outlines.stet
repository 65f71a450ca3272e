// A word's outline is its letters in capitals, without their accents. Adding capitals doesn't
// change it, and a built word's is that of its parts, even if they compose. So rules can be undone
// on it.
import ./affixes { Rule }
import ./writing

fn outline_of_char(c: Char) -> List<Char> {
  if Int(c) < 128 { return [c.upper_ascii()] }
  writing.upper_case(writing.decomposed([c])).filter(part => not writing.is_mark(part))
}

pub spec fn outline_of(word: [Char]) -> [Char] {
  opaque
  word.flat_map(c => outline_of_char(c))
}

pub fn outline(word: [Char]) -> List<Char> {
  claim result == outline_of(word)

  word.flat_map(c => outline_of_char(c))
}

// Returns where each outline is in the list.
pub fn places_of(outlines: [List<Char>]) -> Map<List<Char>, List<Size>> {
  claim every at in 0..outlines.size { result.get(outlines[at]) is some(group) and group.has(at) }
  claim every key, group in result {
    every at in group { at < outlines.size and outlines[at] == key }
  }

  places: List<Size> = List.filled_by(outlines.size, at => at)
  places.group_by(at => outlines[at])
}

// The outlines of what some rules strip and add. A rule is known by its place in their list.
pub type Outlines {
  strips: List<List<Char>>,
  adds: List<List<Char>>,
  longest_add: Size,
  by_add: Map<List<Char>, List<Size>>,
}
  claim @strips.size == @adds.size
  claim every at in 0..@adds.size { @adds[at].size <= @longest_add }
  claim every at in 0..@adds.size { @by_add.get(@adds[at]) is some(group) and group.has(at) }
  claim every add, group in @by_add {
    every at in group { at < @adds.size and @adds[at] == add }
  }

pub spec fn Outlines.are_of(self, rules: [Rule]) -> Bool {
  @adds.size == rules.size and every at in 0..rules.size {
    @strips[at] == outline_of(rules[at].strip) and @adds[at] == outline_of(rules[at].add)
  }
}

pub fn Outlines.new(rules: [Rule]) -> Outlines {
  claim result.are_of(rules)

  adds = rules.map(rule => outline(rule.add))
  Outlines {
    strips: rules.map(rule => outline(rule.strip)),
    longest_add: adds.map(add => add.size).max() else 0,
    by_add: places_of(adds),
    adds,
  }
}

// ## Undoing rules

// Whether the rule at this place turns the outline `base` into `word`, as a prefix.
pub spec fn Outlines.prefixes(self, at: Int, base: [Char], word: [Char]) -> Bool {
  0 <= at < @adds.size
    and @adds[at].is_prefix_of(word)
    and base == @strips[at] + word[@adds[at].size..]
}

pub spec fn Outlines.suffixes(self, at: Int, base: [Char], word: [Char]) -> Bool {
  0 <= at < @adds.size
    and @adds[at].size <= word.size
    and word[word.size - @adds[at].size..] == @adds[at]
    and base == word[..word.size - @adds[at].size] + @strips[at]
}

pub proof fn prefix_is_outlined(outlines: Outlines, rules: [Rule], at: Int, base: [Char]) {
  require outlines.are_of(rules), 0 <= at < rules.size, rules[at].fits_start(base)

  claim outlines.prefixes(at, outline_of(base), outline_of(rules[at].prefixed(base)))
}

pub proof fn suffix_is_outlined(outlines: Outlines, rules: [Rule], at: Int, base: [Char]) {
  require outlines.are_of(rules), 0 <= at < rules.size, rules[at].fits_end(base)

  claim outlines.suffixes(at, outline_of(base), outline_of(rules[at].suffixed(base)))
}

// Returns the rules whose addition this outline begins with.
pub fn Outlines.at_start(self, word: [Char]) -> List<Size> {
  claim every at in 0..@adds.size {
    if @adds[at].is_prefix_of(word) { result.has(at) }
  }

  var found = List<Size>()
  for size in 0..min(word.size, @longest_add) + 1 {
    invariant every at in 0..@adds.size {
      if @adds[at].size < size and @adds[at].is_prefix_of(word) { found.has(at) }
    }

    if @by_add.get(word[..size]) is some(group) { found.extend(group) }
  }

  found
}

spec fn is_end_of(end: [Char], word: [Char]) -> Bool {
  end.size <= word.size and word[word.size - end.size..] == end
}

// Returns the rules whose addition this outline ends with.
pub fn Outlines.at_end(self, word: [Char]) -> List<Size> {
  claim every at in 0..@adds.size {
    if is_end_of(@adds[at], word) { result.has(at) }
  }

  var found = List<Size>()
  for size in 0..min(word.size, @longest_add) + 1 {
    invariant every at in 0..@adds.size {
      if @adds[at].size < size and is_end_of(@adds[at], word) { found.has(at) }
    }

    if @by_add.get(word[word.size - size..]) is some(group) { found.extend(group) }
  }

  found
}

pub fn Outlines.without_prefix(self, at: Size, word: [Char]) -> List<Char> {
  @strips[at] + word[@adds[at].size..]
}

pub fn Outlines.without_suffix(self, at: Size, word: [Char]) -> List<Char> {
  word[..word.size - @adds[at].size] + @strips[at]
}
