// Finds a word whose capitals hide how it's listed, as "NATO'S" hides "NATO's". It undoes rules on
// the word's outline, to find the stems that it may come from. Then it applies those rules to each
// stem as it's listed, and adds capitals to what they build.
part of dictionary

pub spec fn Dictionary.builds_capitalized(self, written: [Char]) -> Bool {
  any word: List<Char> { @builds(word) and writing.capitalizations(word).has(written) }
}

// Whether `written`, which is in NFC, is a listed or built word with capitals added.
pub fn Dictionary.has_capitalization(self, written: [Char]) -> Bool {
  // **Only added capitals.** The word is listed, or built by rules that its own stem allows.
  claim if result {
    writing.has_capital(written) and @builds_capitalized(written)
  }

  // **None is missed,** so long as adding capitals keeps a word's outline. That's up to Unicode's
  // tables, which outlines.tests tries.
  claim every word: List<Char> {
    if @builds(word)
        and writing.capitalizations(word).has(written)
        and outline_of(word) == outline_of(written) {
      result
    }
  }

  if not writing.has_capital(written) { return false }
  whole = outline(written)
  is_found = @has_base(whole, none, written)
    or @prefix_outlines.at_start(whole)
      .any(at => @has_base(@prefix_outlines.without_prefix(at, whole), at, written))

  prove every way: Way {
    if @capitalizes_by(way, written) and outline_of(way.word) == whole { is_found }
  } by {
    if way.prefix is some(at) {
      outlines.prefix_is_outlined(@prefix_outlines, @prefixes.all, at, @base_of(way))
    }
  }

  prove every word: List<Char> {
    if @builds(word) {
      any way: Way { way.word == word and @builds_by(way) }
    }
  } by {
    built_word_has_a_way(self, word)
  }

  is_found
}

// `base` is the outline of the word before it got the prefix that's at this place, if any.
fn Dictionary.has_base(self, base: [Char], prefix: Size?, written: [Char]) -> Bool {
  claim if result { @builds_capitalized(written) }

  claim every way: Way {
    if @capitalizes_by(way, written)
        and way.prefix == prefix
        and outline_of(@base_of(way)) == base {
      result
    }
  } by {
    if way.suffix is some(at) {
      outlines.suffix_is_outlined(@suffix_outlines, @suffixes.all, at, way.stem.word)
    }
  }

  @has_outlined_stem(base, prefix, none, written)
    or @suffix_outlines.at_end(base)
      .any(at => @has_outlined_stem(@suffix_outlines.without_suffix(at, base), prefix, at, written))
}

fn Dictionary.has_outlined_stem(
  self,
  base: [Char],
  prefix: Size?,
  suffix: Size?,
  written: [Char],
) -> Bool {
  claim if result { @builds_capitalized(written) }
  claim every way: Way {
    if @capitalizes_by(way, written)
        and way.prefix == prefix
        and way.suffix == suffix
        and outline_of(way.stem.word) == base {
      result
    }
  }

  group = @by_outline.get(base) else return false
  group.any(at => @gives(@stems[at], prefix, suffix, written))
}

// Whether a stem allows the rules at these places, and `written` is what they build with capitals.
fn Dictionary.gives(self, stem: Stem, prefix: Size?, suffix: Size?, written: [Char]) -> Bool {
  claim if result and @stems.has(stem) { @builds_capitalized(written) }
  claim every way: Way {
    if @capitalizes_by(way, written)
        and way.prefix == prefix
        and way.suffix == suffix
        and way.stem == stem {
      result
    }
  }

  var word = copy stem.word
  if suffix is some(at) {
    rule = @suffixes.all[at]
    if not stem.flags.has(rule.flag) or (prefix is not none and not rule.combines) { return false }
    word = rule.apply_suffix(word) else return false
  }

  if prefix is some(at) {
    rule = @prefixes.all[at]
    if not stem.flags.has(rule.flag) or (suffix is not none and not rule.combines) { return false }
    word = rule.apply_prefix(word) else return false
  }

  writing.capitalizations(word).has(written)
}

// ## The terms of the proof

// A stem, the places of the rules that are applied to it, and the word that they build.
data Way { stem: Stem, prefix: Size?, suffix: Size?, word: List<Char> }

spec fn Dictionary.builds_by(self, way: Way) -> Bool {
  @stems.has(way.stem) and match (way.prefix, way.suffix) {
    (none, none) => way.stem.word == way.word
    (none, some(last)) =>
      last < @suffixes.all.size and way.stem.builds_with_suffix(@suffixes.all[last], way.word)
    (some(first), none) =>
      first < @prefixes.all.size and way.stem.builds_with_prefix(@prefixes.all[first], way.word)
    (some(first), some(last)) => first < @prefixes.all.size
      and last < @suffixes.all.size
      and way.stem.builds_with_both(@prefixes.all[first], @suffixes.all[last], way.word)
  }
}

spec fn Dictionary.capitalizes_by(self, way: Way, written: [Char]) -> Bool {
  @builds_by(way) and writing.capitalizations(way.word).has(written)
}

spec fn Dictionary.base_of(self, way: Way) -> [Char] {
  if way.suffix is some(at) and at < @suffixes.all.size {
    @suffixes.all[at].suffixed(way.stem.word)
  } else {
    way.stem.word
  }
}

proof fn built_word_has_a_way(dictionary: Dictionary, word: List<Char>) {
  require dictionary.builds(word)

  claim any way: Way { way.word == word and dictionary.builds_by(way) }

  prove every stem in dictionary.stems {
    dictionary.builds_by(Way { stem, prefix: none, suffix: none, word }) == (stem.word == word)
      and (every last in 0..dictionary.suffixes.all.size {
        dictionary.builds_by(Way { stem, prefix: none, suffix: last, word })
          == stem.builds_with_suffix(dictionary.suffixes.all[last], word)
      })
      and every first in 0..dictionary.prefixes.all.size {
        dictionary.builds_by(Way { stem, prefix: first, suffix: none, word })
            == stem.builds_with_prefix(dictionary.prefixes.all[first], word)
          and every last in 0..dictionary.suffixes.all.size {
            dictionary.builds_by(Way { stem, prefix: first, suffix: last, word })
              == stem.builds_with_both(
                dictionary.prefixes.all[first],
                dictionary.suffixes.all[last],
                word,
              )
          }
      }
  }
}
