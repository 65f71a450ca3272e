// Finds the words in a paragraph.
import unicode

// The characters from `start` up to `end`. A document may keep millions of these, so they're small.
pub data Span { start: u32, end: u32 }

// A letter, an accent or a digit. Variation selectors are marks too, but they follow emoji.
fn is_word_char(c: Char) -> Bool {
  match unicode.category(c) {
    :nonspacing_mark => c is not '\u{fe00}'..='\u{fe0f}'
    :spacing_mark | :decimal_number => true
    else => unicode.is_letter(c)
  }
}

const soft_hyphen = '\u{ad}'

// An apostrophe, or the zero-width non-joiner or joiner.
fn is_joiner(c: Char) -> Bool { c is '\'' | '’' | '\u{200c}' | '\u{200d}' }

// Returns the place of the last character before `at` that isn't a soft hyphen, or else -1.
fn visible_before(text: [Char], at: Size) -> Int {
  require at <= text.size

  claim -1 <= result < at and (result == -1 or text[result] != soft_hyphen)
  claim every between in result + 1..at { text[between] == soft_hyphen }

  var place = at - 1
  while place >= 0 and text[place] == soft_hyphen { place -= 1 }
  place
}

// The same for the first one after `at`, or else the text's size.
fn visible_after(text: [Char], at: Size) -> Int {
  require at < text.size

  claim at < result <= text.size and (result == text.size or text[result] != soft_hyphen)
  claim every between in at + 1..result { text[between] == soft_hyphen }

  var place = at + 1
  while place < text.size and text[place] == soft_hyphen { place += 1 }
  place
}

fn has_word_char(text: [Char], at: Int) -> Bool { 0 <= at < text.size and is_word_char(text[at]) }

// A joiner is part of a word only inside it, as in "don't", so quotation marks never are.
fn is_visible_in_word(text: [Char], at: Int) -> Bool {
  if at < 0 or at >= text.size { return false }
  if is_word_char(text[at]) { return true }
  is_joiner(text[at])
    and has_word_char(text, visible_before(text, at))
    and has_word_char(text, visible_after(text, at))
}

// A text has the same words as it would without its soft hyphens, and those inside one are in it.
pub fn is_in_word(text: [Char], at: Int) -> Bool {
  if text.get(at) != soft_hyphen { return is_visible_in_word(text, at) }
  is_visible_in_word(text, visible_before(text, at))
    and is_visible_in_word(text, visible_after(text, at))
}

// A word is as long as it can be, and has a letter, so a number isn't one.
pub spec fn is_word_at(text: [Char], span: Span) -> Bool {
  opaque

  claim if result { span.start < span.end <= text.size }

  span.start < span.end <= text.size
    and (every at in span.start..span.end { is_in_word(text, at) })
    and not is_in_word(text, span.start - 1)
    and not is_in_word(text, span.end)
    and any at in span.start..span.end { unicode.is_letter(text[at]) }
}

// This has 1 for each word character and 0 for any other, in the commonest alphabets.
const word_char_bits: List<u8> =
  List.filled_by(0x1000, code => u8(Int(Char.of(u32(code)) is some(c) and is_word_char(c))))

// Returns a quick upper bound on how many words a text has. "don't" counts as two.
pub fn most_in(text: Str) -> Int {
  // A document's first findings wait for this. Bools would branch at each end of every word.
  var count = 0, previous: u8 = 0
  for c in text.chars {
    bit = word_char_bits.get(Int(c)) else u8(Int(is_word_char(c)))
    count += Int(bit & ~previous)
    previous = bit
  }

  count
}

// Whether all of the text is one word.
pub fn is_word(text: [Char]) -> Bool {
  claim result == (u32.of(text.size) is some(end) and is_word_at(text, Span { start: 0, end }))

  find(text) is [only] and only.start == 0 and only.end == text.size
}

// **Taking a correction.** A word that replaces another in a paragraph is a whole word there, and
// doesn't run into its neighbors.
pub proof fn replacement_is_a_word(
  text: [Char],
  span: Span,
  word: [Char],
  edited: [Char],
  new_span: Span,
) {
  require is_word_at(text, span), is_word(word)
  require edited == text[..span.start] + word + text[span.end..]
  require new_span.start == span.start and new_span.end == span.start + word.size

  claim is_word_at(edited, new_span) and edited[new_span.start..new_span.end] == word

  prove every at in new_span.start..new_span.end { is_in_word(edited, at) }
}

pub fn find(text: [Char]) -> List<Span> {
  // **Whole words.** It finds every word once, in order, and nothing else.
  claim every span in result { is_word_at(text, span) }
  claim every span: Span {
    if is_word_at(text, span) { result.has(span) }
  }

  claim every i in 1..result.size { result[i - 1].end < result[i].start }

  var spans = List<Span>(), start: Size = 0, has_letter = false
  for end in 0..text.size + 1 {
    invariant start <= end and not is_in_word(text, start - 1)
    invariant every at in start..end { is_in_word(text, at) }
    invariant has_letter == any at in start..end { unicode.is_letter(text[at]) }
    invariant every span: Span {
      if is_word_at(text, span) and span.end < end { spans.has(span) }
    }

    // A run of soft hyphens is all inside a word or all outside, so only its first is looked into.
    is_in_run = text.get(end) == soft_hyphen and text.get(end - 1) == soft_hyphen
    is_inside = if is_in_run { start < end } else { is_in_word(text, end) }
    if is_inside {
      has_letter = has_letter or unicode.is_letter(text[end])
    } else {
      if has_letter { spans.push(Span { start: u32(start), end: u32(end) }) }
      start = end + 1
      has_letter = false
    }
  }

  spans
}
