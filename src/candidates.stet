// Finds the known words that may be near a typo. A dictionary can build billions, so its rules are
// sorted into groups that overlap the typo alike, and most groups are passed over whole.
import ./affixes { Flag, Rule }
import ./dictionary { Stem }
import ./lexicon { Lexicon }
import ./overlap { Overlap, Typo }
import ./seams { can_attach }
import ./writing

// Rules that do the same to a stem, and differ only in what they put beside it.
type Kind {
  strip: List<Char>,
  attached: List<Char>,  // the start of a suffix, if that may compose with the stem
  combines: Bool,
  is_affix: Bool = true,

  // By the overlap of the rest of what they add.
  groups: Map<Overlap?, List<read Rule>> = Map(),
}

// The rules that a flag allows at one end of a word, and the most that any of them strips.
type Family { kinds: Map<(List<Char>, List<Char>, Bool), Kind> = Map(), longest_strip: Size = 0 }

// All the rules for one end of a word. `bare` leaves that end as it is.
type End { families: Map<Flag, Family> = Map(), bare: Kind }

const no_change = Rule { flag: ' ', strip: [], add: [], condition: [], combines: true }

fn End.new() -> End {
  var bare = Kind { strip: [], attached: [], combines: true, is_affix: false }
  bare.groups.get_or_insert(Overlap.empty(), []).push(no_change)
  End { bare }
}

fn End.add(edit self, rule: read Rule, attached: [Char], overlap: Overlap?) {
  from rule

  edit family = @families.get_or_insert(rule.flag, Family {})
  family.longest_strip = max(family.longest_strip, rule.strip.size)
  key = (copy rule.strip, attached.list(), rule.combines)
  edit kind = family.kinds.get_or_insert(key, Kind {
    strip: copy rule.strip,
    attached,
    combines: rule.combines,
  })

  kind.groups.get_or_insert(overlap, []).push(rule)
}

fn End.visit_families(self, stem: Stem, visit: fn(Family)) {
  for flag in stem.flags {
    if @families.get(flag) is some(family) { visit(family) }
  }
}

fn End.longest_strip(self, stem: Stem) -> Size {
  var longest: Size = 0
  @visit_families(stem, family => longest = max(longest, family.longest_strip))
  longest
}

fn End.visit_kinds(self, stem: Stem, visit: fn(Kind)) {
  visit(@bare)
  @visit_families(stem, family => {
    for _, kind in family.kinds { visit(kind) }
  })
}

// Visits every known word that's near `typo`, and some that aren't.
pub fn visit_all(lexicon: Lexicon, typo: Typo, visit: fn([Char])) {
  for word in lexicon.personal { visit(word) }

  var prefixes = End(), suffixes = End()
  for rule in lexicon.dictionary.prefixes.all { prefixes.add(rule, [], typo.overlap(rule.add)) }

  backward = typo.reversed()
  for rule in lexicon.dictionary.suffixes.all {
    size = rule.add.find_where(c => not can_attach(c)) else rule.add.size
    suffixes.add(rule, rule.add[..size], backward.overlap(rule.add[size..].reversed()))
  }

  seams = lexicon.dictionary.seams
  for stem in lexicon.dictionary.stems {
    // Every form keeps this part of its stem. That rules out most stems, unless they're short.
    start = prefixes.longest_strip(stem)
    end = stem.word.size - suffixes.longest_strip(stem)
    if typo.overlap(seams.untouched(stem.word.slice(start, end) else [])) is none { continue }

    suffixes.visit_kinds(stem, last => {
      body = (stem.word.strip_suffix(last.strip) else return) + last.attached
      prefixes.visit_kinds(stem, first => visit_groups(typo, first, body, last, (before, after) => {
        visit_forms(before, stem, after, form => seams.with_composed(form, visit))
      }))
    })
  }
}

// Visits the pairs of groups that may make a near word. `body` is the stem as `last` leaves it.
fn visit_groups(
  typo: Typo,
  first: Kind,
  body: [Char],
  last: Kind,
  visit: fn([read Rule], [read Rule]),
) {
  if first.is_affix and last.is_affix and not (first.combines and last.combines) { return }
  rest = body.strip_prefix(first.strip) else {
    // The prefix may go on to strip some of the suffix, so their overlaps tell nothing.
    if first.strip.strip_prefix(body) is not none { visit_every_group(first, last, visit) }
    return
  }

  // Nor do they if the prefix's last letter may take an accent.
  if first.is_affix and rest.first_items(1).any(can_attach) {
    return visit_every_group(first, last, visit)
  }

  middle = if last.attached.is_empty() { rest.list() } else { writing.normalize(rest) }
  for of_prefix, prefixes in first.groups {
    start = typo.extend(of_prefix else continue, middle) else continue
    for of_suffix, suffixes in last.groups {
      if typo.may_be_near(start, of_suffix else continue) { visit(prefixes, suffixes) }
    }
  }
}

fn visit_every_group(first: Kind, last: Kind, visit: fn([read Rule], [read Rule])) {
  for _, prefixes in first.groups {
    for _, suffixes in last.groups { visit(prefixes, suffixes) }
  }
}

fn visit_forms(prefixes: [read Rule], stem: Stem, suffixes: [read Rule], visit: fn([Char])) {
  for suffix in suffixes {
    suffixed = suffix.apply_suffix(stem.word) else continue
    for prefix in prefixes { visit(prefix.apply_prefix(suffixed) else continue) }
  }
}
