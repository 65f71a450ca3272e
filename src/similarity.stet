// How alike two words are.

// Returns the fewest edits that turn one word into the other, if that's at most `limit`. An edit
// inserts, deletes or replaces a character, or swaps two neighbors.
// allow(may-not-terminate): each level of the recursion lowers `limit`
pub fn edits_between(a: [Char], b: [Char], limit: Size) -> Int? {
  if (a.size - b.size).abs() > limit { return none }
  shared = a.common_prefix(b).size
  x = a[shared..]
  y = b[shared..]
  if x.is_empty() or y.is_empty() { return x.size + y.size }
  left = try Size.of(limit - 1)

  is_swap = x.size >= 2 and y.size >= 2 and x[0] == y[1] and x[1] == y[0]
  rests = [
    edits_between(x[1..], y, left),
    edits_between(x, y[1..], left),
    edits_between(x[1..], y[1..], left),
    if is_swap { edits_between(x[2..], y[2..], left) } else { none },
  ]
  1 + (try rests.filter_map(rest => rest).min())
}

// Counts the characters that are in only one of two words. That's 0 for the commonest slips, which
// are swapping two letters, and doubling one or failing to.
pub fn unshared_letters(a: [Char], b: [Char]) -> Int {
  a.count(c => not b.has(c)) + b.count(c => not a.has(c))
}
