// Decides whether there's memory for a request, before any is spent on it. A connection that runs
// out is dropped with all its documents, so each estimate is of the most that a request can take.
// The scripts in test/ fail if one is too low.
import server/config
import ./paragraphs { Paragraphs }
import ./protocol { Refusal, max_line_size }

// An editor has to be able to send the longest line, or it would be dropped before it was refused.
const room_to_read = 3 * max_line_size

pub fn busy() -> Refusal { Refusal(:busy, "the server is short of memory") }

// `kept` is what will stay in use, and `passing` is what's needed for a moment, between reads.
pub fn has_room(kept: Int, passing: Int = 0) -> Bool {
  config.has_memory_for_growth(kept + max(passing, room_to_read))
}

// The bytes that a document takes besides its text, if every word of it is underlined.
pub data Needs {
  underlines: Int = 0,  // that are still to come
  report: Int = 0,      // to check its worst paragraph, or withdraw its underlines, and say so
}

// Underlines stay, so they add up. Reports are made one at a time.
pub fn Needs.plus(self, other: Needs) -> Needs {
  Needs { underlines: @underlines + other.underlines, report: max(@report, other.report) }
}

pub fn needs_of(paragraphs: Paragraphs, may_gain_underlines: fn(Size) -> Bool) -> Needs {
  var needs = Needs {}
  paragraphs.visit((number, paragraph) => {
    if may_gain_underlines(number) {
      needs.underlines += with_slack(8 * paragraph.most_words) + 64
    }

    needs.report = max(needs.report, 40 * paragraph.text.size + 140 * paragraph.most_words)
  })

  needs
}

// The allocator rounds sizes up.
fn with_slack(bytes: Int) -> Int { bytes + bytes / 8 }
