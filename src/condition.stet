// A rule's condition on the characters at one end of a word, written as in Hunspell: "[^aeiou]y".
import ./characters

// The characters that one position allows.
pub data CharClass { chars: List<Char>, is_negated: Bool }

pub type Condition = List<CharClass>

// `.` is any character, `[abc]` is one of those, `[^abc]` is any other, and anything else stands
// for itself.
spec fn CharClass.is_written_as(self, piece: [Char]) -> Bool {
  if piece.size == 1 {
    if piece[0] == '.' { return @is_negated and @chars.is_empty() }
    return piece[0] != '[' and piece[0] != ']' and not @is_negated and @chars == piece
  }

  if @chars.has(']') { return false }
  if @is_negated { return piece == ['[', '^'] + @chars + [']'] }
  piece == ['['] + @chars + [']'] and piece[1] != '^'
}

// Whether the pattern is the condition's classes, written one after another.
pub spec fn is_written_as(condition: [CharClass], pattern: [Char]) -> Bool {
  claim if result { condition.size <= pattern.size }

  if condition.is_empty() { return pattern.is_empty() }
  any size in 1..pattern.size + 1 {
    condition[0].is_written_as(pattern[..size]) and is_written_as(condition[1..], pattern[size..])
  }
}

// Reads the class that a pattern begins with, and returns it with the size of its piece.
fn parse_class(pattern: [Char]) -> (CharClass, Size)? {
  require not pattern.is_empty()

  claim if result is some((class, size)) {
    1 <= size <= pattern.size and class.is_written_as(pattern[..size])
  }

  claim every class: CharClass {
    every size in 1..pattern.size + 1 {
      if class.is_written_as(pattern[..size]) {
        result is some((found, found_size)) and found == class and found_size == size
      }
    }
  }

  match pattern[0] {
    '.' => (CharClass { chars: [], is_negated: true }, 1)
    '[' => {
      close = try pattern.find(']')
      is_negated = pattern[1] == '^'
      first = if is_negated { 2 } else { 1 }
      (CharClass { chars: pattern[first..close], is_negated }, close + 1)
    }
    ']' => none
    else => (CharClass { chars: [pattern[0]], is_negated: false }, 1)
  }
}

// Returns none if the pattern's brackets don't pair up.
pub fn parse(pattern: [Char]) -> Condition? {
  // **Conditions.** It gives the condition that's written, and refuses only what isn't one.
  claim if result is some(condition) { is_written_as(condition, pattern) }
  claim every condition: Condition {
    if is_written_as(condition, pattern) { result == condition }
  }

  var condition: Condition = [], at = 0
  while at < pattern.size {
    invariant every rest: Condition {
      if is_written_as(rest, pattern[at..]) { is_written_as(condition + rest, pattern) }
    }

    invariant every whole: Condition {
      if is_written_as(whole, pattern) {
        condition.is_prefix_of(whole) and is_written_as(whole[condition.size..], pattern[at..])
      }
    }

    (class, size) = try parse_class(pattern[at..])
    prove every rest: Condition {
      if is_written_as(rest, pattern[at + size..]) {
        is_written_as(condition + [class] + rest, pattern)
      }
    } by {
      prove ([class] + rest)[1..] == rest
    }

    condition.push(class)
    at += size
  }

  condition
}

// Writes each of a pattern's characters as one code point. Inside brackets each stands alone, so it
// returns none if two neighbors there would make one character.
pub fn plain_form(pattern: [Char]) -> List<Char>? {
  var plain = List<Char>(), rest = pattern
  while rest.find('[') is some(open) {
    size = rest[open..].find(']') else rest.size - open
    listed = rest[open..open + size].flat_map(c => characters.of([c]))
    for at in 1..listed.size {
      if characters.of(listed[at - 1..at + 1]).size == 1 { return none }
    }

    plain += characters.of(rest[..open]) + listed
    rest = rest[open + size..]
  }

  plain + characters.of(rest)
}

// Whether the characters of `word` from `start` on meet the condition.
spec fn is_met(condition: [CharClass], word: [Char], start: Int) -> Bool {
  0 <= start <= word.size - condition.size and every i in 0..condition.size {
    condition[i].chars.has(word[start + i]) != condition[i].is_negated
  }
}

fn matches(condition: [CharClass], word: [Char], start: Int) -> Bool {
  claim result == is_met(condition, word, start)

  if start < 0 or start > word.size - condition.size { return false }
  for i, class in condition {
    if class.chars.has(word[start + i]) == class.is_negated { return false }
  }

  true
}

// A prefix may go on after a suffix, which may have composed with the stem.
pub spec fn is_met_at_start(condition: [CharClass], base: [Char]) -> Bool {
  opaque
  if condition.is_empty() { return true }

  // A proof's lists can be of any size, and `base` may be one that it has joined. `characters.of`
  // is ordinary code, which takes only a list that could exist. Every real word passes this test.
  base.size <= Size.max_items() and is_met(condition, characters.of(base), 0)
}

pub spec fn is_met_at_end(condition: [CharClass], stem: [Char]) -> Bool {
  opaque
  if condition.is_empty() { return true }
  word = if characters.may_have_parts(stem) { characters.of_normalized(stem) } else { stem }
  is_met(condition, word, word.size - condition.size)
}

pub fn matches_start(condition: [CharClass], base: [Char]) -> Bool {
  claim result == is_met_at_start(condition, base)

  condition.is_empty() or matches(condition, characters.of(base), 0)
}

pub fn matches_end(condition: [CharClass], stem: [Char]) -> Bool {
  claim result == is_met_at_end(condition, stem)

  if condition.is_empty() { return true }

  // Most lookups come this way, so it saves a copy.
  if not characters.may_have_parts(stem) {
    return matches(condition, stem, stem.size - condition.size)
  }

  word = characters.of_normalized(stem)
  matches(condition, word, word.size - condition.size)
}
