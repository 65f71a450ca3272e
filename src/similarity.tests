import ./samples

// Returns the word, and all that one edit makes of it with these letters.
fn within_one_edit(word: [Char], letters: [Char]) -> Set<List<Char>> {
  var made = Set.of([word.list()])
  for at in 0..=word.size {
    (before, rest) = (word[..at], word[at..])
    made.extend(letters.map(c => before + [c] + rest))
    if rest.is_empty() { continue }
    made.add(before + rest[1..])
    made.extend(letters.map(c => before + [c] + rest[1..]))
    if rest.size >= 2 { made.add(before + [rest[1], rest[0]] + rest[2..]) }
  }

  made
}

// Counts up to two edits by making them. Each can be undone, so it works from both words.
pub fn plain_edits(a: [Char], b: [Char]) -> Int? {
  if a == b { return 0 }
  letters = Set.of(a + b).keys()
  near = within_one_edit(a, letters)
  if near.has(b) { return 1 }
  if near.has_any(within_one_edit(b, letters)) { 2 } else { none }
}

test "capitals change no other character's folding, and none becomes more than three" {
  casing: writing.Casing = each(:capitalized, :all_capitals)
  for code in 0..0x20000 {
    c = Char.of(u32(code)) else continue
    if writing.normalize([c]) != [c] { continue }
    folded = writing.with_casing([c], casing).map(fold_char)
    expect folded == [fold_char(c)] or (may_fold_otherwise(c) and folded.size <= longest_capital)
  }
}

test "the search agrees with making the edits, on all short words" {
  letters = "abc".char_list()
  all = samples.short_words("abc", 5)
  for a in all {
    once = within_one_edit(a, letters)
    twice = Set.of(once.keys().flat_map(word => within_one_edit(word, letters).keys()))
    for b in all {
      expect edits_between(a, b, 2) == [a == b, once.has(b), twice.has(b)].find(true)
    }
  }
}
