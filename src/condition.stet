// A rule's condition on the characters at one end of a word, written as in Hunspell: "[^aeiou]y".

// The characters that one position allows.
pub data CharClass { chars: List<Char>, is_negated: Bool }

pub type Condition = List<CharClass>

// Reads a pattern, in which `.` is any character, `[abc]` is one of those, `[^abc]` is any other,
// and anything else stands for itself. Returns none if its brackets don't pair up.
pub fn parse(pattern: [Char]) -> Condition? {
  var condition: Condition = [], at = 0
  while at < pattern.size {
    match pattern[at] {
      '.' => condition.push(CharClass { chars: [], is_negated: true })
      '[' => {
        close = at + (try pattern[at..].find(']'))
        is_negated = pattern[at + 1] == '^'
        first = if is_negated { at + 2 } else { at + 1 }
        condition.push(CharClass { chars: pattern[first..close], is_negated })
        at = close
      }
      ']' => return none
      else => condition.push(CharClass { chars: [pattern[at]], is_negated: false })
    }

    at += 1
  }

  condition
}

// Whether the characters of `word` from `start` on meet the condition.
pub spec fn is_met(condition: [CharClass], word: [Char], start: Int) -> Bool {
  0 <= start <= word.size - condition.size and every i in 0..condition.size {
    condition[i].chars.has(word[start + i]) != condition[i].is_negated
  }
}

pub fn matches(condition: [CharClass], word: [Char], start: Int) -> Bool {
  claim result == is_met(condition, word, start)

  if start < 0 or start > word.size - condition.size { return false }
  for i, class in condition {
    if class.chars.has(word[start + i]) == class.is_negated { return false }
  }

  true
}
