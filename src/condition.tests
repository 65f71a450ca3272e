// Reads a pattern as an upload does.
fn read_pattern(pattern: Str) -> Condition? { parse(try plain_form(pattern.char_list())) }

fn starts(word: Str, pattern: Str) -> Bool {
  matches_start(read_pattern(pattern) else panic("bad pattern"), word.char_list())
}

test "a condition has characters, sets, negated sets and wildcards" {
  expect starts("by", "[^aeiou]y") and not starts("ay", "[^aeiou]y")
  expect starts("él", "[éè].") and not starts("el", "[éè].")
  expect starts("a", "") and starts("", "")
  expect not starts("a", "..")
}

test "inside brackets, only a leading ^ is special" {
  expect starts(".", "[.^[]") and starts("^", "[.^[]") and starts("[", "[.^[]")
  expect not starts("a", "[.^[]") and not starts("^", "[^^]") and starts("^", "^")
  expect not starts("a", "[]") and starts("a", "[^]")
}

test "brackets have to pair up" {
  expect read_pattern(each("[", "[^", "[ab", "a]", "[a]]")) is none
}

test "no pattern panics" (pattern: Text) {
  _ = parse(pattern.char_list())
  _ = read_pattern(pattern)
}
