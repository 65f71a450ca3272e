// Turns words' places into the positions that an editor counts in.
import ./words { Span }

pub type Unit = chars | utf8 | utf16

fn Unit.width(self, c: Char) -> Int {
  match self {
    :chars => 1
    :utf8 => c.utf8_size()
    :utf16 => if Int(c) < 0x10000 { 1 } else { 2 }
  }
}

// A word as it's written, and where it starts and ends in its paragraph.
pub data Finding { start: Int, end: Int, word: Text }

pub spec fn Finding.is_at(self, text: [Char], span: Span, unit: Unit) -> Bool {
  opaque
  span.start <= span.end <= text.size
    and @start == text[..span.start].sum(c => unit.width(c))
    and @end == text[..span.end].sum(c => unit.width(c))
    and @word == Text.from_chars(text[span.start..span.end])
}

// Two words with one finding are spelled alike, so withdrawing a finding never hits another word.
pub proof fn finding_tells_its_word(finding: Finding, text: [Char], a: Span, b: Span, unit: Unit) {
  require finding.is_at(text, a, unit), finding.is_at(text, b, unit)

  claim text[a.start..a.end] == text[b.start..b.end]

  x = text[a.start..a.end]
  y = text[b.start..b.end]
  prove x.map(c => Int(u32(c))) == y.map(c => Int(u32(c)))
}

pub fn locate(text: [Char], spans: [Span], unit: Unit) -> List<Finding> {
  // **Exact positions.** Each finding has its span's word, and counts all that comes before it.
  claim result.size == spans.size
  claim every i in 0..spans.size { result[i].is_at(text, spans[i], unit) }

  claim every finding: Finding {
    result.has(finding) == any span in spans { finding.is_at(text, span, unit) }
  }

  if spans.is_empty() { return [] }
  offsets = offsets_of(text, unit)
  spans.map(span => Finding {
    start: offsets[span.start],
    end: offsets[span.end],
    word: Text.from_chars(text[span.start..span.end]),
  })
}

// Returns where each character starts, and then where the text ends.
fn offsets_of(text: [Char], unit: Unit) -> List<Int> {
  claim result.size == text.size + 1
  claim every i in 0..result.size { result[i] == text[..i].sum(c => unit.width(c)) }

  var offsets: List<Int> = [0]
  for at, next in text { offsets.push(offsets[at] + unit.width(next)) }

  offsets
}
