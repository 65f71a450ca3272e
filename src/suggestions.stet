// Finds and ranks the corrections for a word. Nothing is prepared for this in advance.
import unicode
import ./affixes { Flag, Rule }
import ./dictionary { Stem }
import ./lexicon { Lexicon }
import ./similarity
import ./words
import ./writing

const max_edits = 2

// Returns up to `limit` accepted words within two edits of `word`, best first.
pub fn corrections(lexicon: Lexicon, word: [Char], limit: Size) -> List<List<Char>> {
  // **Corrections.** The search only proposes, and each one is checked before it's offered.
  claim every offered in result { words.is_word(offered) and lexicon.accepts(offered) }
  claim result.size <= limit
  claim every offered in result { writing.normalize(offered) != writing.normalize(word) }

  written = writing.normalize(word)
  best_forms(lexicon, written, limit)
    .first_items(limit)
    .filter_map(form => offer_for(lexicon, form, written))
}

// Returns a known word as it's offered in place of `written`, if it can be.
fn offer_for(lexicon: Lexicon, form: [Char], written: [Char]) -> List<Char>? {
  claim if result is some(offer) {
    words.is_word(offer) and lexicon.accepts(offer) and writing.normalize(offer) != written
  }

  recased = writing.with_casing(form, writing.casing_of(written))
  offer = if lexicon.accepts(recased) { recased } else { form.list() }
  if writing.normalize(offer) == written { return none }
  if words.is_word(offer) and lexicon.accepts(offer) { offer } else { none }
}

// Lowering alone would keep ς apart from Σ, and folding alone would keep İ apart from i.
fn fold_char(c: Char) -> Char { unicode.fold_char(unicode.lower_char(c)) }

fn fold(word: [Char]) -> List<Char> { word.map(fold_char) }

// The best has the fewest edits, then the fewest unshared letters, then the longest start in
// common.
type Rank { edits: Int, unshared: Int, start: Int, folded: List<Char>, form: List<Char> }

Rank is Ordered

// Returns the best known words near `written`, no two of which make the same offer. Rules may build
// millions that are near, so it keeps only the best so far.
fn best_forms(lexicon: Lexicon, written: [Char], limit: Size) -> List<List<Char>> {
  typo = fold(written)
  var best = List<(Rank, List<Char>)>()
  visit_candidates(lexicon, typo, form => {
    if (form.size - typo.size).abs() > max_edits { return }
    folded = fold(form)
    edits = similarity.edits_between(folded, typo, max_edits) else return
    unshared = similarity.unshared_letters(folded, typo)
    rank = Rank { edits, unshared, start: -folded.common_prefix(typo).size, folded, form }
    at = best.partition_point(((other, _)) => other <= rank)
    if at == limit or (at > 0 and best[at - 1].0 == rank) { return }
    offer = offer_for(lexicon, form, written) else return
    if best[..at].any(((_, other)) => other == offer) { return }
    best.retain(((_, other)) => other != offer)
    best.insert(at, (rank, offer))
    best.truncate(limit)
  })

  best.map(((rank, _)) => rank.form)
}

// The rules that a flag allows at one end of a word, and the most that any of them strips.
type Family { rules: List<read Rule> = [], longest_strip: Size = 0 }

fn families_of(rules: [Rule]) -> Map<Flag, Family> {
  var families = Map<Flag, Family>()
  for rule in rules {
    edit family = families.get_or_insert(rule.flag, Family {})
    family.rules.push(rule)
    family.longest_strip = max(family.longest_strip, rule.strip.size)
  }

  families
}

// Visits every known word that's near `typo`, and some that aren't.
fn visit_candidates(lexicon: Lexicon, typo: [Char], visit: fn([Char])) {
  for word in lexicon.personal { visit(word) }

  prefixes = families_of(lexicon.dictionary.prefixes.all)
  suffixes = families_of(lexicon.dictionary.suffixes.all)
  seams = lexicon.dictionary.seams
  letters = Set.of(typo)
  for stem in lexicon.dictionary.stems {
    // Every form keeps this part of its stem, and each letter there that the typo lacks takes an
    // edit. That rules out most stems before any form is built.
    start = longest_strip(stem, prefixes)
    end = stem.word.size - longest_strip(stem, suffixes)
    kept = seams.untouched(stem.word.slice(start, end) else [])
    if kept.count(c => not letters.has(fold_char(c))) > max_edits { continue }
    visit_forms(stem, prefixes, suffixes, form => seams.with_composed(form, visit))
  }
}

fn longest_strip(stem: Stem, families: Map<Flag, Family>) -> Size {
  var longest: Size = 0
  visit_families(stem, families, family => longest = max(longest, family.longest_strip))
  longest
}

fn visit_families(stem: Stem, families: Map<Flag, Family>, visit: fn(Family)) {
  for flag in stem.flags {
    if families.get(flag) is some(family) { visit(family) }
  }
}

fn visit_rules(stem: Stem, families: Map<Flag, Family>, visit: fn(Rule)) {
  visit_families(stem, families, family => {
    for rule in family.rules { visit(rule) }
  })
}

fn visit_forms(
  stem: Stem,
  prefixes: Map<Flag, Family>,
  suffixes: Map<Flag, Family>,
  visit: fn([Char]),
) {
  visit(stem.word)
  visit_rules(stem, prefixes, prefix => visit(prefix.apply_prefix(stem.word) else return))
  visit_rules(stem, suffixes, suffix => {
    suffixed = suffix.apply_suffix(stem.word) else return
    visit(suffixed)
    if not suffix.combines { return }
    visit_rules(stem, prefixes, prefix => {
      if prefix.combines { visit(prefix.apply_prefix(suffixed) else return) }
    })
  })
}
