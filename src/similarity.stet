// How alike two words are.
import unicode
import ./writing

// The most edits between a typo and its correction.
pub const max_edits = 2

// Lowering alone would keep ς apart from Σ, and folding alone would keep İ apart from i.
pub fn fold_char(c: Char) -> Char { unicode.fold_char(unicode.lower_char(c)) }

// Whether a word that has this character may fold to other letters once it's in capitals, as with ı
// and ß. It may be so for any accent, since some compose with just one case of a letter.
pub fn may_fold_otherwise(c: Char) -> Bool {
  Int(c) >= 128 and (c is '\u{300}'..='\u{36f}' | '\u{fb00}'..='\u{fb17}' or one_way_letters.has(c))
}

// The most characters that one becomes in capitals, as ﬃ does.
pub const longest_capital = 3

// The letters that their capitals don't give back. Only ligatures have higher codes.
const one_way_letters: Set<Char> = Set.of(
  List.filled_by(0x2000, code => Char.of(u32(code)) else panic("it's a character")).filter(c => {
    writing.with_casing([c], :all_capitals).map(unicode.lower_char)
      != writing.normalize([c]).map(unicode.lower_char)
  })
)

// Returns the fewest edits that turn one word into the other, if that's at most `limit`. An edit
// inserts, deletes or replaces a character, or swaps two neighbors.
// allow(may-not-terminate): each level of the recursion lowers `limit`
pub fn edits_between(a: [Char], b: [Char], limit: Size) -> Int? {
  if (a.size - b.size).abs() > limit { return none }
  shared = a.common_prefix(b).size
  x = a[shared..]
  y = b[shared..]
  if x.is_empty() or y.is_empty() { return x.size + y.size }
  left = try Size.of(limit - 1)

  rests = [
    edits_between(x[1..], y, left),
    edits_between(x, y[1..], left),
    edits_between(x[1..], y[1..], left),
    edits_besides_swap(x, y, left),
  ]
  1 + (try rests.filter_map(rest => rest).min())
}

// The other edits that it takes if the two words' first characters swap places. What's between them
// in `a` is deleted before the swap, and what's between them in `b` is inserted after it.
// allow(may-not-terminate): it never raises `limit`
fn edits_besides_swap(a: [Char], b: [Char], limit: Size) -> Int? {
  deleted = try a[1..].first_items(limit + 1).find(b[0])
  inserted = try b[1..].first_items(limit + 1).find(a[0])
  left = try Size.of(limit - deleted - inserted)
  deleted + inserted + (try edits_between(a[deleted + 2..], b[inserted + 2..], left))
}

// Counts the characters that are in only one of two words. That's 0 for the commonest slips, which
// are swapping two letters, and doubling one or failing to.
pub fn unshared_letters(a: [Char], b: [Char]) -> Int {
  a.count(c => not b.has(c)) + b.count(c => not a.has(c))
}
