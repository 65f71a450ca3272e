// A plain model of words and dictionaries, which lists every form of every stem and calls none of
// the server's code. It has only a few letters, so that rules often overlap.
import ./protocol { Upload }
import ./similarity

// An apostrophe comes between two letters, so that any run of these is a word.
pub table Letter | text: Str {
  a              | "a"
  b              | "b"
  accented       | "é"
  capital        | "A"
  elided         | "b'a"
  sharp          | "ß"
}

pub data Word { first: Letter, second: Letter?, third: Letter?, fourth: Letter? }

fn spell(letters: [Letter?]) -> Text { letters.filter_map(l => l).map(l => l.text).join("") }

pub fn Word.text(self) -> Text { spell([@first, @second, @third, @fourth]) }

pub fn is_word(text: Str) -> Bool { text.split('\'').all(part => not part.is_empty()) }

// ## Ways of writing a word

fn upper(text: Str) -> Text { text.upper_ascii().replace("é", "É").replace("ß", "SS") }

fn lower(text: Str) -> Text { text.lower_ascii().replace("É", "é") }

fn first_and_rest(text: Str) -> (Text, Text) {
  chars = text.char_list()
  first = chars.first_items(1)
  (Text.from_chars(first), Text.from_chars(chars[first.size..]))
}

pub type Capitals = unchanged | capitalized | everywhere | nowhere | after_first

pub fn Capitals.apply(self, text: Str) -> Text {
  (first, rest) = first_and_rest(text)
  match self {
    :unchanged => text
    :capitalized => upper(first).replace("SS", "Ss") + rest
    :everywhere => upper(text)
    :nowhere => lower(text)
    :after_first => first + upper(rest)
  }
}

pub data Encoding { is_decomposed: Bool, is_curly: Bool, is_hyphenated: Bool }

pub fn Encoding.apply(self, text: Str) -> Text {
  var encoded = "{text}"
  if @is_hyphenated {
    encoded = encoded.replace("ab", "a\u{ad}b").replace("AB", "A\u{ad}\u{ad}B")
    encoded = encoded.replace("b'a", "b\u{ad}'\u{ad}a").replace("B'A", "B'\u{ad}A")
  }

  if @is_decomposed {
    encoded = encoded.replace("é", "e\u{301}").replace("É", "E\u{301}")
  }

  if @is_curly { encoded = encoded.replace("'", "’") }
  encoded
}

// Returns every way in which these words may be written.
pub fn spellings_of(known: Set<Text>) -> Set<Text> {
  var spellings = Set<Text>()
  for word in known {
    spellings.extend([word, upper(word), Capitals.capitalized.apply(word)])
  }

  spellings
}

// ## Dictionaries

type Affix = (Letter?, Letter?)
type Test = anything | exactly(Letter) | one_of(Letter, Letter) | none_of(Letter, Letter?)

// Inside brackets, an accent can't be written apart from its letter.
fn Test.pattern(self, is_decomposed: Bool) -> Text {
  match self {
    :anything => "."
    :exactly(:accented) if is_decomposed => "e\u{301}"
    :exactly(letter) => first_and_rest(letter.text).0
    :one_of(x, y) => "[{spell([x, y])}]"
    :none_of(x, y) => "[^{spell([x, y])}]"
  }
}

fn Test.passes(self, c: Char) -> Bool {
  match self {
    :anything => true
    :exactly(letter) => letter.text.char_list()[0] == c
    :one_of(x, y) => spell([x, y]).char_list().has(c)
    :none_of(x, y) => not spell([x, y]).char_list().has(c)
  }
}

type Rule { is_x: Bool, strip: Affix, add: Affix, tests: (Test?, Test?, Test?), combines: Bool }
type Stem { word: Word, has_x: Bool, has_y: Bool }

pub type Dictionary {
  stems: List<Stem>,
  prefixes: List<Rule>,
  suffixes: List<Rule>,
  encoding: Encoding,
} where stems.size <= 8 and prefixes.size <= 4 and suffixes.size <= 4

fn Stem.allows(self, rule: Rule) -> Bool {
  if rule.is_x { @has_x } else { @has_y }
}

fn Rule.condition(self) -> List<Test> { [@tests.0, @tests.1, @tests.2].filter_map(test => test) }

fn Rule.passes(self, chars: [Char]) -> Bool {
  tests = @condition()
  chars.size == tests.size and every i in 0..tests.size { tests[i].passes(chars[i]) }
}

fn Rule.before(self, base: Str) -> Text? {
  if not @passes(base.char_list().first_items(@condition().size)) { return none }
  spell([@add.0, @add.1]) + (try base.strip_prefix(spell([@strip.0, @strip.1])))
}

fn Rule.after(self, base: Str) -> Text? {
  if not @passes(base.char_list().last_items(@condition().size)) { return none }
  (try base.strip_suffix(spell([@strip.0, @strip.1]))) + spell([@add.0, @add.1])
}

pub fn Dictionary.forms(self) -> Set<Text> {
  var forms = Set<Text>()
  for stem in @stems {
    prefixes = @prefixes.filter(rule => stem.allows(rule))
    forms.add(stem.word.text())
    forms.extend(prefixes.filter_map(prefix => prefix.before(stem.word.text())))
    for suffix in @suffixes.filter(rule => stem.allows(rule)) {
      form = suffix.after(stem.word.text()) else continue
      forms.add(form)
      combining = prefixes.filter(prefix => prefix.combines and suffix.combines)
      forms.extend(combining.filter_map(prefix => prefix.before(form)))
    }
  }

  forms
}

// Returns the forms that there would be if no flag or condition ever held a rule back.
pub fn Dictionary.near_misses(self) -> List<Text> {
  var loose = copy self
  for edit stem in loose.stems { (stem.has_x, stem.has_y) = (true, true) }
  for edit rule in loose.prefixes { (rule.tests, rule.combines) = ((none, none, none), true) }
  for edit rule in loose.suffixes { (rule.tests, rule.combines) = ((none, none, none), true) }
  loose.forms().keys()
}

fn Rule.upload(self, encoding: Encoding) -> protocol.Rule {
  protocol.Rule {
    flag: if @is_x { 'x' } else { 'y' },
    strip: encoding.apply(spell([@strip.0, @strip.1])),
    add: encoding.apply(spell([@add.0, @add.1])),
    condition: Encoding { ..encoding, is_decomposed: false }.apply(
      @condition().map(test => test.pattern(encoding.is_decomposed)).join("")
    ),
    combines: @combines,
  }
}

pub fn Dictionary.upload(self) -> Upload {
  Upload {
    stems: Frozen.of(@stems.map(stem => protocol.Stem {
      word: @encoding.apply(stem.word.text()),
      flags: "x".repeat(Int(stem.has_x)) + "y".repeat(Int(stem.has_y)),
    })),
    prefixes: Frozen.of(@prefixes.map(rule => rule.upload(@encoding))),
    suffixes: Frozen.of(@suffixes.map(rule => rule.upload(@encoding))),
  }
}

// ## Corrections

// The fewest edits, then the fewest letters that only one has, then the longest start in common.
fn rank(form: Str, typo: Str) -> (Int, Int, Int, Text) {
  (a, b) = (lower(form).char_list(), lower(typo).char_list())
  unshared = (a + b).count(c => not (a.has(c) and b.has(c)))
  (similarity.plain_edits(a, b) else 3, unshared, -a.common_prefix(b).size, lower(form))
}

// Returns all the corrections for a word, best first.
pub fn corrections(known: Set<Text>, typo: Str) -> List<Text> {
  (first, rest) = first_and_rest(typo)
  capitals: Capitals = if rest != "" and typo == upper(typo) {
    :everywhere
  } else if first == upper(first) {
    :capitalized
  } else {
    :unchanged
  }

  accepted = spellings_of(known)
  ranked = known.keys().filter(is_word).map(form => {
    offer = if accepted.has(capitals.apply(form)) { capitals.apply(form) } else { form }
    (min(rank(form, typo), rank(offer, typo)), "{form}", offer)
  })

  var offers = List<Text>()
  for ((edits, _, _, _), _, offer) in ranked.sorted() {
    if edits <= 2 and offer != typo { offers.push_unique(offer) }
  }

  offers
}
