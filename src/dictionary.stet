// The stems and rules that an editor has uploaded, and the words that they make.
part dictionary_capitals

import ./affixes { Flag, Rule, Rules }
import ./outlines { Outlines, outline, outline_of }
import ./seams { Seams }
import ./writing

// A word that's listed twice is two stems, and a form can't take a flag from each.
pub data Stem { word: List<Char>, flags: List<Flag> }

pub type Dictionary {
  pub readonly stems: List<Stem>,
  pub readonly prefixes: Rules,
  pub readonly suffixes: Rules,
  pub readonly seams: Seams,
  by_word: Map<List<Char>, List<Stem>>,
  by_outline: Map<List<Char>, List<Size>>,  // places in `stems`
  prefix_outlines: Outlines,
  suffix_outlines: Outlines,
}
  claim every stem in @stems { @by_word.get(stem.word) is some(group) and group.has(stem) }
  claim every word, group in @by_word {
    every stem in group { stem.word == word and @stems.has(stem) }
  }

  claim every _, group in @by_outline {
    every at in group { at < @stems.size }
  }
  claim every at in 0..@stems.size {
    @by_outline.get(outline_of(@stems[at].word)) is some(group) and group.has(at)
  }

  claim @prefix_outlines.are_of(@prefixes.all) and @suffix_outlines.are_of(@suffixes.all)

pub fn Dictionary.new(
  take stems: List<Stem>,
  take prefixes: List<Rule>,
  take suffixes: List<Rule>,
) -> Dictionary {
  claim result.stems == stems
  claim result.prefixes.all == prefixes and result.suffixes.all == suffixes

  by_word = stems.group_by(stem => stem.word)
  by_outline = outlines.places_of(stems.map(stem => outline(stem.word)))
  has_attaching_stem = stems.any(stem => seams.has_attaching(stem.word))
  Dictionary {
    seams: Seams(has_attaching_stem, prefixes, suffixes),
    prefix_outlines: Outlines(prefixes),
    suffix_outlines: Outlines(suffixes),
    stems,
    prefixes: Rules(prefixes),
    suffixes: Rules(suffixes),
    by_word,
    by_outline,
  }
}

// ## What a stem builds

pub spec fn Stem.builds_with_suffix(self, suffix: Rule, word: [Char]) -> Bool {
  @flags.has(suffix.flag) and suffix.fits_end(@word) and suffix.suffixed(@word) == word
}

pub spec fn Stem.builds_with_prefix(self, prefix: Rule, word: [Char]) -> Bool {
  @flags.has(prefix.flag) and prefix.fits_start(@word) and prefix.prefixed(@word) == word
}

// The suffix goes on first, and the prefix has to fit the result.
pub spec fn Stem.builds_with_both(self, prefix: Rule, suffix: Rule, word: [Char]) -> Bool {
  base = suffix.suffixed(@word)
  prefix.combines
    and suffix.combines
    and @flags.has(prefix.flag)
    and @flags.has(suffix.flag)
    and suffix.fits_end(@word)
    and prefix.fits_start(base)
    and prefix.prefixed(base) == word
}

pub spec fn Dictionary.builds(self, word: [Char]) -> Bool {
  any stem in @stems {
    stem.word == word
      or (any suffix in @suffixes.all { stem.builds_with_suffix(suffix, word) })
      or (any prefix in @prefixes.all { stem.builds_with_prefix(prefix, word) })
      or (any prefix in @prefixes.all {
        any suffix in @suffixes.all { stem.builds_with_both(prefix, suffix, word) }
      })
  }
}

// ## Looking a word up

pub fn Dictionary.has(self, word: [Char]) -> Bool {
  // **Accepted words.** It has exactly the words that are listed, or that a stem's rules build.
  claim result == @builds(word)

  @has_stem(word, none, none) or @has_suffixed(word, none) or @has_prefixed(word)
}

fn Stem.allows(self, flag: Flag?) -> Bool { @flags.has(flag else return true) }

// Whether one stem is spelled `word`, and has both flags.
fn Dictionary.has_stem(self, word: [Char], flag: Flag?, other_flag: Flag?) -> Bool {
  claim result == any stem in @stems {
    stem.word == word and stem.allows(flag) and stem.allows(other_flag)
  }

  group = @by_word.get(word) else return false
  group.any(stem => stem.allows(flag) and stem.allows(other_flag))
}

// Whether this suffix builds `word`. If a prefix has been taken off that, the stem has to allow the
// prefix too, and the suffix has to combine.
spec fn Dictionary.suffix_builds(self, suffix: Rule, word: [Char], prefix_flag: Flag?) -> Bool {
  (prefix_flag is none or suffix.combines) and any stem in @stems {
    stem.builds_with_suffix(suffix, word) and stem.allows(prefix_flag)
  }
}

fn Dictionary.has_suffixed(self, word: [Char], prefix_flag: Flag?) -> Bool {
  claim result == any suffix in @suffixes.all { @suffix_builds(suffix, word, prefix_flag) }

  for size in 0..min(word.size, @suffixes.longest_add) + 1 {
    invariant every suffix in @suffixes.all {
      suffix.add.size >= size or not @suffix_builds(suffix, word, prefix_flag)
    }

    group = @suffixes.that_add(word[word.size - size..])
    for at, suffix in group {
      invariant every tried in group[..at] { not @suffix_builds(tried, word, prefix_flag) }

      if prefix_flag is not none and not suffix.combines { continue }
      base = suffix.undo_suffix(word) else continue
      if @has_stem(base, suffix.flag, prefix_flag) { return true }
    }
  }

  false
}

// Whether this prefix builds `word`, with or without a suffix.
spec fn Dictionary.prefix_builds(self, prefix: Rule, word: [Char]) -> Bool {
  any stem in @stems {
    stem.builds_with_prefix(prefix, word)
      or any suffix in @suffixes.all { stem.builds_with_both(prefix, suffix, word) }
  }
}

fn Dictionary.has_with_prefix(self, prefix: Rule, word: [Char]) -> Bool {
  claim result == @prefix_builds(prefix, word)

  base = prefix.undo_prefix(word) else return false
  @has_stem(base, prefix.flag, none) or (prefix.combines and @has_suffixed(base, prefix.flag))
}

fn Dictionary.has_prefixed(self, word: [Char]) -> Bool {
  claim result == any prefix in @prefixes.all { @prefix_builds(prefix, word) }

  for size in 0..min(word.size, @prefixes.longest_add) + 1 {
    invariant every prefix in @prefixes.all {
      prefix.add.size >= size or not @prefix_builds(prefix, word)
    }

    group = @prefixes.that_add(word[..size])
    for at, prefix in group {
      invariant every tried in group[..at] { not @prefix_builds(tried, word) }

      if @has_with_prefix(prefix, word) { return true }
    }
  }

  false
}
