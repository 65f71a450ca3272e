// Dictionaries and words for the tests to share.
import json
import ./dictionary { Dictionary }
import ./lexicon { Lexicon }
import ./protocol { Rule, Stem, Upload }
import ./upload

pub const english_json = """
  "stems": [
    \{"word": "a"}, \{"word": "the"}, \{"word": "on"}, \{"word": "ten"}, \{"word": "don’t"},
    \{"word": "cat", "flags": "S"}, \{"word": "mat", "flags": "S"}, \{"word": "sat"},
    \{"word": "try", "flags": "SDR"}, \{"word": "play", "flags": "SDR"},
    \{"word": "lock", "flags": "SDU"}, \{"word": "bake", "flags": "D"},
    \{"word": "tie", "flags": "S"}, \{"word": "tie", "flags": "R"},
    \{"word": "address"}, \{"word": "dress"}, \{"word": "café", "flags": "S"}, \{"word": "Paris"}
  ],
  "prefixes": [\{"flag": "R", "add": "re"}, \{"flag": "U", "add": "un", "combines": false}],
  "suffixes": [
    \{"flag": "S", "add": "s", "condition": "[^y]"},
    \{"flag": "S", "add": "s", "condition": "[aeiou]y"},
    \{"flag": "S", "strip": "y", "add": "ies", "condition": "[^aeiou]y"},
    \{"flag": "D", "add": "d", "condition": "e"},
    \{"flag": "D", "add": "ed", "condition": "[^ey]"},
    \{"flag": "D", "add": "ed", "condition": "[aeiou]y"},
    \{"flag": "D", "strip": "y", "add": "ied", "condition": "[^aeiou]y"}
  ]
  """

pub fn english_upload() -> Upload {
  json.decode<Upload>("\{{english_json}}") catch e { panic("{e}") }
}

pub fn english() -> Frozen<Dictionary> {
  Frozen.of(upload.load(english_upload())) catch e { panic("{e.message}") }
}

// ## Tiny dictionaries

pub type End = start | end

// A prefix or a suffix.
pub data Affix { at: End, add: Text, strip: Text = "", condition: Text = "" }

// Every stem allows every affix.
pub fn tiny_upload(stems: [Text], affixes: [Affix] = []) -> Upload {
  Upload {
    stems: Frozen.of(stems.map(word => Stem { word, flags: "A" })),
    prefixes: Frozen.of(rules_at(:start, affixes)),
    suffixes: Frozen.of(rules_at(:end, affixes)),
  }
}

fn rules_at(end: End, affixes: [Affix]) -> List<Rule> {
  affixes.filter(affix => affix.at == end).map(affix => Rule {
    flag: 'A',
    strip: affix.strip,
    add: affix.add,
    condition: affix.condition,
  })
}

// The same for one stem, once it's loaded.
pub fn tiny(stem: Str, affixes: [Affix] = []) -> Lexicon {
  Lexicon(Frozen.of(upload.load(tiny_upload([stem], affixes)))) catch e { panic("{e.message}") }
}

// ## Words

// Returns every word that has up to `longest` of these letters, even the empty one.
pub fn short_words(letters: Str, longest: Size) -> List<List<Char>> {
  var all: List<List<Char>> = [[]], at = 0
  while all[at].size < longest {
    for c in letters.chars { all.push(all[at] + [c]) }
    at += 1
  }

  all
}

expect short_words("ab", 2).map(word => Text.from_chars(word))
  == ["", "a", "b", "aa", "ab", "ba", "bb"]
