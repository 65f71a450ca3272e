// Finds and ranks the corrections for a word. Nothing is prepared for this in advance.
import ./candidates
import ./lexicon { Lexicon }
import ./overlap { Typo }
import ./similarity { fold_char, max_edits }
import ./words
import ./writing

// Returns up to `limit` accepted words within two edits of `word`, best first. A word may be that
// near as it's spelled, or in the writer's capitals.
pub fn corrections(lexicon: Lexicon, word: [Char], limit: Size) -> List<List<Char>> {
  // **Corrections.** The search only proposes, and each one is checked before it's offered.
  claim every offered in result { words.is_word(offered) and lexicon.accepts(offered) }
  claim result.size <= limit
  claim every offered in result { writing.normalize(offered) != writing.normalize(word) }

  written = writing.normalize(word)
  best_forms(lexicon, written, limit)
    .first_items(limit)
    .filter_map(form => offer_for(lexicon, form, written))
}

// Returns a known word as it's offered in place of `written`, if it can be.
fn offer_for(lexicon: Lexicon, form: [Char], written: [Char]) -> List<Char>? {
  claim if result is some(offer) {
    words.is_word(offer) and lexicon.accepts(offer) and writing.normalize(offer) != written
  }

  recased = writing.with_casing(form, writing.casing_of(written))
  offer = if lexicon.accepts(recased) { recased } else { form.list() }
  if writing.normalize(offer) == written { return none }
  if words.is_word(offer) and lexicon.accepts(offer) { offer } else { none }
}

fn fold(word: [Char]) -> List<Char> { word.map(fold_char) }

// The best has the fewest edits, then the fewest unshared letters, then the longest start in
// common.
type Rank { edits: Int, unshared: Int, start: Int, folded: List<Char>, form: List<Char> }

Rank is Ordered

// Ranks a known word by one way of writing it, or returns none if that's too far from the typo.
fn rank_as(way: [Char], form: [Char], typo: Typo) -> Rank? {
  if (way.size - typo.letters.size).abs() > max_edits { return none }
  folded = fold(way)
  edits = try similarity.edits_between(folded, typo.letters, max_edits)
  unshared = similarity.unshared_letters(folded, typo.letters)
  Rank { edits, unshared, start: -folded.common_prefix(typo.letters).size, folded, form }
}

// The better of its ranks as it's spelled and as it's offered, which are the same for most words.
fn rank_of(form: [Char], typo: Typo) -> Rank? {
  spelled = rank_as(form, form, typo)
  if not form.any(c => typo.may_change(c)) { return spelled }
  offered = rank_as(writing.with_casing(form, typo.casing), form, typo) else return spelled
  if spelled is some(rank) and rank < offered { rank } else { offered }
}

// Returns the best known words near `written`, no two of which make the same offer. Rules may build
// millions that are near, so it keeps only the best so far.
fn best_forms(lexicon: Lexicon, written: [Char], limit: Size) -> List<List<Char>> {
  typo = Typo(written)
  var best = List<(Rank, List<Char>)>()
  candidates.visit_all(lexicon, typo, form => {
    rank = rank_of(form, typo) else return
    at = best.partition_point(((other, _)) => other <= rank)
    if at == limit or (at > 0 and best[at - 1].0 == rank) { return }
    offer = offer_for(lexicon, form, written) else return
    if best[..at].any(((_, other)) => other == offer) { return }
    best.retain(((_, other)) => other != offer)
    best.insert(at, (rank, offer))
    best.truncate(limit)
  })

  best.map(((rank, _)) => rank.form)
}
