// Finds the known words that may be near a typo. A dictionary can build billions, so its rules are
// sorted by their flag, then by their effect on a stem, and then by how they overlap the typo. Most
// of those groups are passed over whole.
import ./affixes { Flag, Rule }
import ./dictionary { Stem }
import ./lexicon { Lexicon }
import ./overlap { Overlap, Typo }
import ./seams { can_attach }
import ./writing

// All the prefixes, or all the suffixes. Any stem may go without one, so `no_affix` has no flag.
type RuleIndex { by_flag: Map<Flag, SameFlag> = Map(), no_affix: SameEffect }

// The rules that one flag allows, and the most that any of them strips.
type SameFlag { by_effect: Map<Effect, SameEffect> = Map(), longest_strip: Size = 0 }

// What a rule does to a stem: the `strip`, `attached` and `combines` of a SameEffect.
type Effect = (List<Char>, List<Char>, Bool)

// Rules that do the same to a stem, and differ only in what they put beside it.
type SameEffect {
  strip: List<Char>,
  attached: List<Char>,  // the start of a suffix, if that may compose with the stem
  combines: Bool,

  // False for `no_affix`, which goes with any rule at the other end, even one that doesn't combine.
  is_affix: Bool = true,

  // By the overlap of the rest of what they add, which is none if that alone rules a word out.
  by_overlap: Map<Overlap?, List<read Rule>> = Map(),
}

// Stands in for a missing affix, so that the same loops build words with two, one or none. A rule
// has to have a flag, but this one's is never read, since it's kept out of `by_flag`.
const no_change = Rule { flag: ' ', strip: [], add: [], condition: [], combines: true }

fn RuleIndex.new() -> RuleIndex {
  var no_affix = SameEffect { strip: [], attached: [], combines: true, is_affix: false }
  no_affix.by_overlap.get_or_insert(Overlap.empty(), []).push(no_change)
  RuleIndex { no_affix }
}

fn RuleIndex.add(edit self, rule: read Rule, attached: [Char], overlap: Overlap?) {
  from rule

  edit same_flag = @by_flag.get_or_insert(rule.flag, SameFlag {})
  same_flag.longest_strip = max(same_flag.longest_strip, rule.strip.size)
  effect = (copy rule.strip, attached.list(), rule.combines)
  edit same_effect = same_flag.by_effect.get_or_insert(effect, SameEffect {
    strip: copy rule.strip,
    attached,
    combines: rule.combines,
  })

  same_effect.by_overlap.get_or_insert(overlap, []).push(rule)
}

fn RuleIndex.visit_flags(self, stem: Stem, visit: fn(SameFlag)) {
  for flag in stem.flags {
    if @by_flag.get(flag) is some(same_flag) { visit(same_flag) }
  }
}

fn RuleIndex.longest_strip(self, stem: Stem) -> Size {
  var longest: Size = 0
  @visit_flags(stem, same_flag => longest = max(longest, same_flag.longest_strip))
  longest
}

fn RuleIndex.visit_effects(self, stem: Stem, visit: fn(SameEffect)) {
  visit(@no_affix)
  @visit_flags(stem, same_flag => {
    for _, same_effect in same_flag.by_effect { visit(same_effect) }
  })
}

// Visits every known word that's near `typo`, and some that aren't.
pub fn visit_all(lexicon: Lexicon, typo: Typo, visit: fn([Char])) {
  for word in lexicon.personal { visit(word) }

  var prefixes = RuleIndex(), suffixes = RuleIndex()
  for rule in lexicon.dictionary.prefixes.all { prefixes.add(rule, [], typo.overlap(rule.add)) }

  backward = typo.reversed()
  for rule in lexicon.dictionary.suffixes.all {
    size = rule.add.find_where(c => not can_attach(c)) else rule.add.size
    suffixes.add(rule, rule.add[..size], backward.overlap(rule.add[size..].reversed()))
  }

  seams = lexicon.dictionary.seams
  for stem in lexicon.dictionary.stems {
    // Every form keeps this part of its stem. That rules out most stems, unless they're short.
    start = prefixes.longest_strip(stem)
    end = stem.word.size - suffixes.longest_strip(stem)
    if typo.overlap(seams.untouched(stem.word.slice(start, end) else [])) is none { continue }

    suffixes.visit_effects(stem, suffix => {
      body = (stem.word.strip_suffix(suffix.strip) else return) + suffix.attached
      prefixes.visit_effects(stem, prefix => {
        visit_near_pairs(typo, prefix, body, suffix, (before, after) => {
          visit_forms(before, stem, after, form => seams.with_composed(form, visit))
        })
      })
    })
  }
}

// Visits each list of prefixes and list of suffixes whose overlaps may make a near word. `body` is
// the stem as `suffix` leaves it.
fn visit_near_pairs(
  typo: Typo,
  prefix: SameEffect,
  body: [Char],
  suffix: SameEffect,
  visit: fn([read Rule], [read Rule]),
) {
  if prefix.is_affix and suffix.is_affix and not (prefix.combines and suffix.combines) { return }
  rest = body.strip_prefix(prefix.strip) else {
    // The prefix may go on to strip some of the suffix, so their overlaps tell nothing.
    if prefix.strip.strip_prefix(body) is not none { visit_every_pair(prefix, suffix, visit) }
    return
  }

  // Nor do they if the prefix's last letter may take an accent.
  if prefix.is_affix and rest.first_items(1).any(can_attach) {
    return visit_every_pair(prefix, suffix, visit)
  }

  middle = if suffix.attached.is_empty() { rest.list() } else { writing.normalize(rest) }
  for of_prefix, prefixes in prefix.by_overlap {
    start = typo.extend(of_prefix else continue, middle) else continue
    for of_suffix, suffixes in suffix.by_overlap {
      if typo.may_be_near(start, of_suffix else continue) { visit(prefixes, suffixes) }
    }
  }
}

fn visit_every_pair(prefix: SameEffect, suffix: SameEffect, visit: fn([read Rule], [read Rule])) {
  for _, prefixes in prefix.by_overlap {
    for _, suffixes in suffix.by_overlap { visit(prefixes, suffixes) }
  }
}

fn visit_forms(prefixes: [read Rule], stem: Stem, suffixes: [read Rule], visit: fn([Char])) {
  for suffix in suffixes {
    suffixed = suffix.apply_suffix(stem.word) else continue
    for prefix in prefixes { visit(prefix.apply_prefix(suffixed) else continue) }
  }
}
