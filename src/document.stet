// An open document, and how far its check has got. There's a part for each way in which its
// underlines change, and one for the terms that the claims use.
part document_checking, document_withdrawing, document_rechecking, document_editing, document_rules

import ./findings { Finding, Unit }
import ./lexicon { Lexicon }
import ./memory { Needs }
import ./offload
import ./paragraphs { Paragraph, Paragraphs, total_weight, weight_of }
import ./schedule { Schedule, Screen }
import ./splice { Splice }
import ./underlines { Underlines }
import ./words { Span }

// It would take centuries to report this many paragraphs, but only minutes to give credit for them.
const max_credit = 1 << 56

// Some of one paragraph's findings, from left to right.
pub data Report { paragraph: Size, findings: List<Finding> }

// Its bulk is Frozen, because that's the only memory that `config.has_memory_for_growth` counts.
pub type Document {
  pub readonly paragraphs: Paragraphs,
  pub readonly version: Int,  // how many edits it has had
  pub readonly weight: Int,   // of all its paragraphs
  pub readonly needs: Needs,  // as of when it was opened or last edited
  pub readonly unit: Unit,
  pub readonly schedule: Schedule,

  // For each paragraph, the findings that have been reported and not withdrawn.
  pub readonly underlines: Underlines,

  // How many more paragraphs the editor will take, if it sets a limit. Without one, the reports
  // that are already in the network's buffers reach it ahead of those for a new screen.
  pub readonly credit: Size?,

  pub readonly rechecks: Rechecks?,  // none once no paragraph is waiting in them
}
  claim @schedule.is_waiting.size == @paragraphs.size and @underlines.all().size == @paragraphs.size
  claim @weight == total_weight(@paragraphs.all())
  claim if @rechecks is some(left) { left.are_within(@schedule) }

pub fn Document.new(
  take paragraphs: Paragraphs,
  unit: Unit,
  screen: Screen,
  credit: Size?,
) -> Document {
  require screen.end <= paragraphs.size

  claim result.paragraphs == paragraphs and result.schedule.screen == screen
  claim every is_waiting in result.schedule.is_waiting { is_waiting }
  claim every spans in result.underlines.all() { spans.is_empty() }
  claim result.unit == unit and result.credit == credit and result.version == 0
  claim result.rechecks is none
  claim result.weight == total_weight(paragraphs.all())

  schedule = Schedule(paragraphs.size, screen)
  Document {
    version: 0,
    weight: paragraphs.weight(),
    needs: memory.needs_of(paragraphs, paragraph => schedule.is_waiting[paragraph]),
    underlines: Underlines(paragraphs.size),
    paragraphs,
    schedule,
    unit,
    credit,
    rechecks: none,
  }
}

// Whether it has this paragraph, and has reported it.
pub fn Document.is_checked(self, paragraph: Int) -> Bool {
  0 <= paragraph < @paragraphs.size and not @schedule.is_waiting[paragraph]
}

// Whether this version's `checked` is due, or has been sent.
pub fn Document.is_finished(self) -> Bool {
  claim result
    == (not @delays_checked() and every is_waiting in @schedule.is_waiting { not is_waiting })

  @schedule.next() is none and not @delays_checked()
}

// Its unchecked paragraphs count in full until the last of them is checked.
pub fn Document.remaining_needs(self) -> Needs {
  if @schedule.next() is none { Needs { report: @needs.report } } else { @needs }
}

pub fn Document.scroll(edit self, screen: Screen) {
  require screen.end <= @paragraphs.size

  // **Scrolling** moves the screen, and changes nothing else.
  claim @schedule.screen == screen and @schedule.is_waiting == (old @schedule).is_waiting
  claim identical(self, Document { ..old self, schedule: @schedule, rechecks: @rechecks })
  claim @has_same_text_and_progress(old self)
  claim every lexicon: Lexicon {
    if (old self).is_exact_but_for_rechecks(lexicon) { @is_exact_but_for_rechecks(lexicon) }
  }

  @schedule.scroll(screen)
  if edit @rechecks is some(left) { left.schedule.scroll(screen) }
}

pub fn Document.add_credit(edit self, paragraphs: u32) {
  claim never panics
  claim identical(self, Document { ..old self, credit: @credit })

  if @credit is some(left) { @credit = min(left + paragraphs, max_credit) }
}
