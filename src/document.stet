// An open document, and how far its check has got.
import ./findings { Finding, Unit }
import ./lexicon { Lexicon }
import ./memory { Needs }
import ./offload
import ./paragraphs { Paragraph, Paragraphs, weight_of }
import ./schedule { Schedule, Screen }
import ./splice { Splice }
import ./underlines { Underlines }
import ./words { Span }

// It would take centuries to report this many paragraphs, but only minutes to give credit for them.
const max_credit = 1 << 56

// Some of one paragraph's findings, from left to right.
pub data Report { paragraph: Size, findings: List<Finding> }

// The reported paragraphs that the removal of a personal word hasn't looked at yet.
pub data Rechecks {
  removed: Lexicon,  // has just that word
  schedule: Schedule,
  delays_checked: Bool,  // whether this version has yet to get its `checked`
}

// Its bulk is Frozen, because that's the only memory that `config.has_memory_for_growth` counts.
pub type Document {
  pub readonly paragraphs: Paragraphs,
  pub readonly version: Int,  // how many edits it has had
  pub readonly weight: Int,   // of all its paragraphs
  pub readonly needs: Needs,  // as of when it was opened or last edited
  pub readonly unit: Unit,
  pub readonly schedule: Schedule,

  // For each paragraph, the findings that have been reported and not withdrawn.
  pub readonly underlines: Underlines,

  // How many more paragraphs the editor will take, if it sets a limit. Without one, the reports
  // that are already in the network's buffers reach it ahead of those for a new screen.
  pub readonly credit: Size?,

  pub readonly rechecks: Rechecks?,  // none once no paragraph is waiting in them
}
  claim @schedule.is_waiting.size == @paragraphs.size and @underlines.all().size == @paragraphs.size
  claim @weight == @paragraphs.all().sum(text => text.size + 64)
  claim if @rechecks is some(left) { left.are_within(@schedule) }

spec fn Rechecks.are_within(self, first: Schedule) -> Bool {
  @schedule.is_waiting.size == first.is_waiting.size
    and @schedule.screen == first.screen
    and (any is_waiting in @schedule.is_waiting { is_waiting })
    and every paragraph in 0..first.is_waiting.size {
      not first.is_waiting[paragraph] or (not @schedule.is_waiting[paragraph] and @delays_checked)
    }
}

// Whether it has this paragraph, and has reported it.
pub fn Document.is_checked(self, paragraph: Int) -> Bool {
  0 <= paragraph < @paragraphs.size and not @schedule.is_waiting[paragraph]
}

// Whether this version's `checked` is due, or has been sent.
pub fn Document.is_finished(self) -> Bool {
  claim result
    == (not @delays_checked() and every is_waiting in @schedule.is_waiting { not is_waiting })

  @schedule.next() is none and not @delays_checked()
}

pub fn Document.delays_checked(self) -> Bool { @rechecks is some(left) and left.delays_checked }

// ## What has to be underlined

pub spec fn is_misspelling(text: [Char], span: Span, lexicon: Lexicon) -> Bool {
  words.is_word_at(text, span) and not lexicon.allows(text[span.start..span.end])
}

// Whether a paragraph's underlines are exactly its misspellings, or none if it isn't checked yet.
pub spec fn Document.is_exact_at(self, paragraph: Int, lexicon: Lexicon) -> Bool {
  0 <= paragraph < @paragraphs.size and every span: Span {
    @underlines.all()[paragraph].has(span)
      == (@is_checked(paragraph)
        and is_misspelling(@paragraphs.all()[paragraph].char_list(), span, lexicon))
  }
}

// Whether every paragraph is exact, but for those that a removal has yet to check again.
pub spec fn Document.is_exact_but_for_rechecks(self, lexicon: Lexicon) -> Bool {
  opaque
  every paragraph in 0..@paragraphs.size {
    @is_exact_at(paragraph, lexicon)
      or (@awaits_recheck(paragraph) and @may_lack_underlines_at(paragraph, lexicon))
  }
}

pub spec fn Document.has_underline(self, paragraph: Int, finding: Finding) -> Bool {
  0 <= paragraph < @paragraphs.size and any span in @underlines.all()[paragraph] {
    finding.is_at(@paragraphs.all()[paragraph].char_list(), span, @unit)
  }
}

// Whether a paragraph would be exact, if the underlines on personal words were taken away.
pub spec fn Document.is_exact_but_for_withdrawals_at(
  self,
  paragraph: Int,
  lexicon: Lexicon,
) -> Bool {
  if not (0 <= paragraph < @paragraphs.size) { return false }
  text = @paragraphs.all()[paragraph].char_list()
  every span: Span {
    if @underlines.all()[paragraph].has(span) {
      @is_checked(paragraph)
        and words.is_word_at(text, span)
        and (lexicon.allows_as_personal(text[span.start..span.end])
          or is_misspelling(text, span, lexicon))
    } else {
      not (@is_checked(paragraph) and is_misspelling(text, span, lexicon))
    }
  }
}

pub spec fn Document.is_exact_but_for_withdrawals(self, lexicon: Lexicon) -> Bool {
  opaque
  @rechecks is none and every paragraph in 0..@paragraphs.size {
    @is_exact_but_for_withdrawals_at(paragraph, lexicon)
  }
}

pub proof fn only_withdrawals_are_due(document: Document, before: Lexicon, after: Lexicon) {
  require document.is_exact_but_for_rechecks(before),
    document.rechecks is none,
    after.extends(before)

  claim document.is_exact_but_for_withdrawals(after)

  prove every paragraph in 0..document.paragraphs.size {
    document.is_exact_but_for_withdrawals_at(paragraph, after)
  } by {
    only_withdrawals_are_due_at(document, paragraph, before, after)
  }
}

proof fn only_withdrawals_are_due_at(
  document: Document,
  paragraph: Int,
  before: Lexicon,
  after: Lexicon,
) {
  require document.is_exact_at(paragraph, before), after.extends(before)

  claim document.is_exact_but_for_withdrawals_at(paragraph, after)

  text = document.paragraphs.all()[paragraph].char_list()
  prove every span: Span {
    if words.is_word_at(text, span) {
      after.allows(text[span.start..span.end])
        == (before.allows(text[span.start..span.end])
          or after.allows_as_personal(text[span.start..span.end]))
    }
  } by {
    if words.is_word_at(text, span) {
      lexicon.only_personal_words_are_cured(before, after, text[span.start..span.end])
    }
  }
}

// ## Checking

pub fn Document.new(
  take paragraphs: Paragraphs,
  unit: Unit,
  screen: Screen,
  credit: Size?,
) -> Document {
  require screen.end <= paragraphs.size

  claim result.paragraphs == paragraphs and result.schedule.screen == screen
  claim every is_waiting in result.schedule.is_waiting { is_waiting }
  claim every spans in result.underlines.all() { spans.is_empty() }
  claim result.unit == unit and result.credit == credit and result.version == 0
  claim result.rechecks is none
  claim result.weight == paragraphs.all().sum(text => text.size + 64)

  schedule = Schedule(paragraphs.size, screen)
  Document {
    version: 0,
    weight: paragraphs.weight(),
    needs: memory.needs_of(paragraphs, paragraph => schedule.is_waiting[paragraph]),
    underlines: Underlines(paragraphs.size),
    paragraphs,
    schedule,
    unit,
    credit,
    rechecks: none,
  }
}

// What a `scroll` or a `more` leaves alone.
pub spec fn Document.has_same_text_and_progress(self, before: Document) -> Bool {
  @paragraphs == before.paragraphs
    and @version == before.version
    and @unit == before.unit
    and @underlines.all() == before.underlines.all()
    and @schedule.is_waiting == before.schedule.is_waiting
    and @is_finished() == before.is_finished()
    and (@rechecks is none) == (before.rechecks is none)
}

pub fn Document.scroll(edit self, screen: Screen) {
  require screen.end <= @paragraphs.size

  // **Scrolling** moves the screen, and changes nothing else.
  claim @schedule.screen == screen and @schedule.is_waiting == (old @schedule).is_waiting
  claim identical(self, Document { ..old self, schedule: @schedule, rechecks: @rechecks })
  claim @has_same_text_and_progress(old self)
  claim every lexicon: Lexicon {
    if (old self).is_exact_but_for_rechecks(lexicon) { @is_exact_but_for_rechecks(lexicon) }
  }

  @schedule.scroll(screen)
  if edit @rechecks is some(left) { left.schedule.scroll(screen) }
}

pub fn Document.add_credit(edit self, paragraphs: u32) {
  claim never panics
  claim identical(self, Document { ..old self, credit: @credit })

  if @credit is some(left) { @credit = min(left + paragraphs, max_credit) }
}

pub fn misspellings(text: [Char], lexicon: Lexicon) -> List<Span> {
  // **Underlines.** A word is underlined exactly when it isn't accepted.
  claim every span: Span { result.has(span) == is_misspelling(text, span, lexicon) }

  words.find(text).filter(span => not lexicon.accepts(text[span.start..span.end]))
}

// What the check of a paragraph has to report.
pub spec fn findings_in(paragraph: Str, lexicon: Lexicon, unit: Unit) -> [Finding] {
  text = paragraph.char_list()
  findings.locate(text, misspellings(text, lexicon), unit)
}

// How far the next paragraph is from the screen, or none if there's none, or no credit for it.
pub fn Document.next_distance(self) -> Int? {
  claim (result is none)
    == (@credit == 0 or every is_waiting in @schedule.is_waiting { not is_waiting })
  claim if result is some(distance) {
    @schedule.next() is some(next) and distance == @schedule.screen.distance_to(next)
  }

  if @credit == 0 { return none }
  @schedule.screen.distance_to(try @schedule.next())
}

// Whether just this paragraph has been checked since `before`, and has taken one of its credit.
pub spec fn Document.has_advanced(self, paragraph: Size, before: Document) -> Bool {
  paragraph < before.paragraphs.size
    and before.schedule.is_waiting[paragraph]
    and @schedule.is_waiting == before.schedule.is_waiting.with_item_at(paragraph, false)
    and @schedule.screen == before.schedule.screen
    and @paragraphs == before.paragraphs
    and @version == before.version
    and @weight == before.weight
    and @unit == before.unit
    and identical(@rechecks, before.rechecks)
    and if before.credit is some(had) {
      @credit is some(left) and left == had - 1
    } else {
      @credit is none
    }
}

pub fn Document.check_next(edit self, lexicon: Lexicon) -> Report {
  require @next_distance() is not none

  claim if succeeds {
    result.paragraph == (old @schedule).next() and @has_advanced(result.paragraph, old self)
  }

  claim @paragraphs == old @paragraphs and @unit == old @unit

  // **The same findings.** They depend on the paragraph and the lexicon, and not on the screen.
  claim if succeeds {
    result.findings == findings_in(@paragraphs.all()[result.paragraph], lexicon, @unit)
  }

  // What's reported is remembered, so that it can be withdrawn.
  claim if succeeds {
    @underlines.all() == (old @underlines).all().with_item_at(
      result.paragraph,
      misspellings(@paragraphs.all()[result.paragraph].char_list(), lexicon),
    )
  }

  claim if succeeds and (old self).is_exact_but_for_rechecks(lexicon) {
    @is_exact_but_for_rechecks(lexicon)
  }

  claim if succeeds {
    every finding: Finding {
      result.findings.has(finding) == @has_underline(result.paragraph, finding)
    }
  }

  paragraph = @schedule.next() else panic("there's a paragraph to check")
  text = @paragraphs.at(paragraph).char_list()
  spans = offload.run(() => misspellings(text, lexicon))
  @schedule.mark_done(paragraph)
  if @credit is some(left) { @credit = left - 1 }
  report = Report { paragraph, findings: findings.locate(text, spans, @unit) }
  @underlines.set(paragraph, spans)
  report
}

pub spec fn Document.differs_only_in_underlines(self, before: Document) -> Bool {
  @differs_only_in_underlines_and_rechecks(before) and identical(@rechecks, before.rechecks)
}

pub spec fn Document.differs_only_in_underlines_and_rechecks(self, before: Document) -> Bool {
  @paragraphs == before.paragraphs
    and @version == before.version
    and @weight == before.weight
    and @unit == before.unit
    and identical(@schedule, before.schedule)
    and @credit == before.credit
}

// Whether the report's underlines were there before, and are the only ones that have gone.
pub spec fn Document.has_lost(self, report: Report, before: Document) -> Bool {
  paragraph = report.paragraph
  (every finding in report.findings { before.has_underline(paragraph, finding) })
    and (every finding: Finding {
      @has_underline(paragraph, finding)
        == (before.has_underline(paragraph, finding) and not report.findings.has(finding))
    })
    and every other: Size {
      other == paragraph or every finding: Finding {
        @has_underline(other, finding) == before.has_underline(other, finding)
      }
    }
}

// Removes a paragraph's underlines from personal words, and returns them.
pub fn Document.withdraw(edit self, paragraph: Size, lexicon: Lexicon) -> List<Finding> {
  require paragraph < @paragraphs.size

  // **Withdrawing.** The underlines on personal words go and are reported, and all others stay.
  spec chars = (old @paragraphs).all()[paragraph].char_list()
  spec before = (old @underlines).all()[paragraph]
  spec kept = before.filter(span => not lexicon.is_personal(chars[span.start..span.end]))
  spec gone = before.filter(span => lexicon.is_personal(chars[span.start..span.end]))
  claim @underlines.all() == (old @underlines).all().with_item_at(paragraph, kept)
  claim result == findings.locate(chars, gone, @unit)
  claim @differs_only_in_underlines(old self)

  claim if (old self).is_exact_but_for_withdrawals_at(paragraph, lexicon) {
    @is_exact_at(paragraph, lexicon)
  }

  claim @has_lost(Report { paragraph, findings: result }, old self)

  if @underlines.of(paragraph).is_empty() { return [] }
  text = @paragraphs.at(paragraph).char_list()
  cured = @underlines.of(paragraph).filter(span => lexicon.is_personal(text[span.start..span.end]))
  if cured.is_empty() { return [] }
  left =
    @underlines.of(paragraph).filter(span => not lexicon.is_personal(text[span.start..span.end]))
  @underlines.set(paragraph, left)
  withdrawn = findings.locate(text, cured, @unit)

  // No underline that stays has the same finding as one that goes.
  prove every finding in withdrawn {
    every stays in @underlines.all()[paragraph] { not finding.is_at(text, stays, @unit) }
  } by {
    if cured.first_where(span => finding.is_at(text, span, @unit)) is some(goes) {
      if finding.is_at(text, stays, @unit) {
        findings.finding_tells_its_word(finding, text, stays, goes, @unit)
      }
    }
  }

  withdrawn
}

// ## Checking again, when a personal word is removed

// Whether a checked paragraph is underlined only at misspellings, though it may lack some.
pub spec fn Document.may_lack_underlines_at(self, paragraph: Int, lexicon: Lexicon) -> Bool {
  @is_checked(paragraph) and every span in @underlines.all()[paragraph] {
    is_misspelling(@paragraphs.all()[paragraph].char_list(), span, lexicon)
  }
}

spec fn has_removed_word(text: [Char], removed: Lexicon) -> Bool {
  opaque
  any span: Span {
    words.is_word_at(text, span) and removed.allows_as_personal(text[span.start..span.end])
  }
}

// Whether a paragraph has a removed word, and hasn't been checked since the removal.
pub spec fn Document.awaits_recheck(self, paragraph: Int) -> Bool {
  @rechecks is some(left)
    and 0 <= paragraph < @paragraphs.size
    and left.schedule.is_waiting[paragraph]
    and has_removed_word(@paragraphs.all()[paragraph].char_list(), left.removed)
}

// A removal's rechecks cover every underline that it calls for.
pub proof fn only_rechecks_are_due(
  was: Document,
  now: Document,
  before: Lexicon,
  after: Lexicon,
  removed: Lexicon,
) {
  require was.is_exact_but_for_rechecks(before), was.rechecks is none
  require now.has_begun_rechecks(removed, was), after.lacks_only(removed, before)

  claim now.is_exact_but_for_rechecks(after)

  prove every paragraph in 0..now.paragraphs.size {
    now.is_exact_at(paragraph, after)
      or (now.awaits_recheck(paragraph) and now.may_lack_underlines_at(paragraph, after))
  } by {
    only_rechecks_are_due_at(was, paragraph, before, after, removed)
  }
}

proof fn only_rechecks_are_due_at(
  document: Document,
  paragraph: Int,
  before: Lexicon,
  after: Lexicon,
  removed: Lexicon,
) {
  require document.is_exact_at(paragraph, before), after.lacks_only(removed, before)

  spec text = document.paragraphs.all()[paragraph].char_list()
  claim if document.is_checked(paragraph) and has_removed_word(text, removed) {
    document.may_lack_underlines_at(paragraph, after)
  } else {
    document.is_exact_at(paragraph, after)
  }

  prove every span: Span {
    if words.is_word_at(text, span) {
      is_misspelling(text, span, before) == is_misspelling(text, span, after)
        or (is_misspelling(text, span, after) and has_removed_word(text, removed))
    }
  } by {
    if words.is_word_at(text, span) {
      lexicon.only_removed_words_are_lost(before, after, removed, text[span.start..span.end])
    }
  }
}

fn finds_removed_word(text: [Char], removed: Lexicon) -> Bool {
  claim result == has_removed_word(text, removed)

  for span in words.find(text) {
    if removed.is_personal(text[span.start..span.end]) { return true }
  }

  false
}

// Returns the bytes that underlines would take on every word of its reported paragraphs.
pub fn Document.most_room_for_rechecks(self) -> Int {
  memory.needs_of(@paragraphs, paragraph => @is_checked(paragraph)).underlines
}

// The same for just those that have a removed word, which takes reading them all.
pub fn Document.room_for_rechecks(self, removed: Lexicon) -> Int {
  memory.needs_of(@paragraphs, paragraph => {
    @is_checked(paragraph) and finds_removed_word(@paragraphs.at(paragraph).char_list(), removed)
  }).underlines
}

// Whether the checked paragraphs that have the removed word await a recheck, and that's all that
// has changed.
pub spec fn Document.has_begun_rechecks(self, removed: Lexicon, before: Document) -> Bool {
  opaque
  identical(self, Document { ..before, rechecks: @rechecks })
    and @is_finished() == before.is_finished()
    and every paragraph in 0..@paragraphs.size {
      @awaits_recheck(paragraph)
        == (@is_checked(paragraph)
          and has_removed_word(@paragraphs.all()[paragraph].char_list(), removed))
    }
}

// Has the reported paragraphs wait to be looked at. The others will be checked without the removed
// word when their turn comes.
pub fn Document.begin_rechecks(edit self, removed: Lexicon) {
  require @rechecks is none

  claim @has_begun_rechecks(removed, old self)

  is_checked = @schedule.is_waiting.map(is_waiting => not is_waiting)
  schedule = Schedule.of(is_checked, @schedule.screen)
  if schedule.next() is none { return }
  @rechecks = Rechecks { removed, schedule, delays_checked: not @is_finished() }
}

// How far the next paragraph to look at is from the screen, or none if there's none.
pub fn Document.recheck_distance(self) -> Int? {
  claim (result is none) == (@rechecks is none)
  claim every paragraph in 0..@paragraphs.size {
    if @awaits_recheck(paragraph) {
      result is some(distance) and distance <= @schedule.screen.distance_to(paragraph)
    }
  }

  left = try @rechecks
  @schedule.screen.distance_to(left.schedule.next() else panic("one is always waiting"))
}

// How many bytes a turn reads in search of a removed word. A turn for each paragraph would be slow.
const max_stretch = 16 << 10

// Returns the next paragraphs to look at, as far as the first that has the removed word.
fn Document.stretch_without_word(self, left: Rechecks, first: Size) -> List<Size> {
  claim every paragraph in result {
    paragraph < @paragraphs.size
      and not has_removed_word(@paragraphs.all()[paragraph].char_list(), left.removed)
  }

  // It doesn't go on past the screen, since another document's may be waiting.
  screen = @schedule.screen
  end = if screen.distance_to(first) == 0 { screen.end } else { @paragraphs.size }
  step = if first < screen.start { -1 } else { 1 }
  var stretch = List<Size>(), weight = 0, at: Int = first
  while 0 <= at < end and weight < max_stretch and left.schedule.is_waiting[at] {
    if finds_removed_word(@paragraphs.at(at).char_list(), left.removed) { break }
    stretch.push(at)
    weight += weight_of(@paragraphs.at(at))
    at += step
  }

  stretch
}

// Checks the next of its rechecks if that has the removed word, or else passes over some that
// don't. Returns its report if it has gained underlines, and the weight of what was looked at.
pub fn Document.recheck_next(edit self, lexicon: Lexicon) -> (Report?, Int) {
  proved require @rechecks is not none and @is_exact_but_for_rechecks(lexicon)

  claim @differs_only_in_underlines_and_rechecks(old self)
  claim if succeeds { @is_exact_but_for_rechecks(lexicon) }
  claim if succeeds and @rechecks is not none { @is_finished() == (old self).is_finished() }
  claim if succeeds and (old self).is_finished() { @is_finished() }
  claim if succeeds {
    if result.0 is some(report) {
      old @rechecks is some(was)
        and was.schedule.next() == report.paragraph
        and @has_regained(report, old self)
    } else {
      @underlines.all() == (old @underlines).all()
    }
  }

  left = @rechecks else panic("there's a paragraph to look at")
  first = left.schedule.next() else panic("one is always waiting")
  stretch = offload.run(() => @stretch_without_word(left, first))
  if not stretch.is_empty() {
    prove every paragraph in stretch { @is_exact_at(paragraph, lexicon) }
    @end_rechecks_of(stretch)
    return (none, stretch.sum(paragraph => weight_of(@paragraphs.at(paragraph))))
  }

  prove @may_lack_underlines_at(first, lexicon)
  report = @recheck(first, lexicon)
  @end_rechecks_of([first])
  (report, weight_of(@paragraphs.at(first)))
}

// Whether a report has all of a checked paragraph's underlines, and they're all that has changed.
pub spec fn Document.has_regained(self, report: Report, before: Document) -> Bool {
  paragraph = report.paragraph
  before.is_checked(paragraph)
    and (every finding: Finding {
      report.findings.has(finding) == @has_underline(paragraph, finding)
        and if before.has_underline(paragraph, finding) { report.findings.has(finding) }
    })
    and every other: Size {
      other == paragraph or every finding: Finding {
        @has_underline(other, finding) == before.has_underline(other, finding)
      }
    }
}

fn Document.end_rechecks_of(edit self, done: [Size]) {
  require every paragraph in done { paragraph < @paragraphs.size }

  claim identical(self, Document { ..old self, rechecks: @rechecks })
  claim @delays_checked() == (@rechecks is not none and (old self).delays_checked())
  claim every lexicon: Lexicon {
    if (old self).is_exact_but_for_rechecks(lexicon)
        and every paragraph in done { (old self).is_exact_at(paragraph, lexicon) } {
      @is_exact_but_for_rechecks(lexicon)
    }
  }

  edit left = @rechecks else return
  spec was_waiting = left.schedule.is_waiting
  for at, paragraph in done {
    invariant every other in 0..was_waiting.size {
      left.schedule.is_waiting[other] == (was_waiting[other] and not done[..at].has(other))
    }

    left.schedule.mark_done(paragraph)
  }

  if left.schedule.next() is none { @rechecks = none }
}

// Returns all of a checked paragraph's findings, or none if they're as they were.
fn Document.recheck(edit self, paragraph: Size, lexicon: Lexicon) -> Report? {
  require paragraph < @paragraphs.size

  claim @differs_only_in_underlines(old self)
  claim if succeeds {
    @underlines.all() == (old @underlines).all()
      .with_item_at(paragraph, misspellings(@paragraphs.all()[paragraph].char_list(), lexicon))
  }

  claim if succeeds {
    if result is some(report) {
      report.paragraph == paragraph and every finding: Finding {
        report.findings.has(finding) == @has_underline(paragraph, finding)
      }
    } else {
      identical(self, old self)
    }
  }

  claim if succeeds and (old self).may_lack_underlines_at(paragraph, lexicon) {
    @is_exact_at(paragraph, lexicon)
      and if result is some(report) { @has_regained(report, old self) }
  }

  claim if succeeds and (old self).is_exact_but_for_rechecks(lexicon) and @is_checked(paragraph) {
    @is_exact_but_for_rechecks(lexicon)
  }

  text = @paragraphs.at(paragraph).char_list()
  spans = offload.run(() => misspellings(text, lexicon))
  if spans == @underlines.of(paragraph) { return none }
  report = Report { paragraph, findings: findings.locate(text, spans, @unit) }
  @underlines.set(paragraph, spans)
  report
}

// ## Editing

// Whether an edit turns `before` into this, wherever it puts the screen. The new paragraphs are
// unchecked and have no underlines, and the others are as they were, under their new numbers.
pub spec fn Document.is_edit_of(
  self,
  before: Document,
  splice: Splice,
  added: [Paragraph],
) -> Bool {
  texts = before.paragraphs.all()
  splice.end <= texts.size
    and splice.count == added.size
    and @paragraphs.all() == texts[..splice.start] + added + texts[splice.end..]
    and @version == before.version + 1
    and @unit == before.unit
    and @credit == before.credit
    and @delays_checked() == (@rechecks is not none)
    and (@rechecks is none or before.rechecks is not none)
    and every paragraph in 0..@paragraphs.size {
      if splice.old_number(paragraph) is some(was) {
        @schedule.is_waiting[paragraph] == before.schedule.is_waiting[was]
          and @underlines.all()[paragraph] == before.underlines.all()[was]
          and @awaits_recheck(paragraph) == before.awaits_recheck(was)
      } else {
        @schedule.is_waiting[paragraph] and @underlines.all()[paragraph].is_empty()
      }
    }
}

pub proof fn edit_keeps_underlines_exact(
  before: Document,
  after: Document,
  splice: Splice,
  added: [Paragraph],
  lexicon: Lexicon,
) {
  require before.is_exact_but_for_rechecks(lexicon), after.is_edit_of(before, splice, added)

  claim after.is_exact_but_for_rechecks(lexicon)
}

// Returns the next version, which shares most of its memory with this one. `screen` is in the new
// numbers.
pub fn Document.edited(self, splice: Splice, added: Paragraphs, screen: Screen) -> Document {
  require splice.end <= @paragraphs.size, splice.count == added.size
  require screen.end <= @paragraphs.size + splice.growth()

  claim result.is_edit_of(self, splice, added.all()) and result.schedule.screen == screen

  paragraphs = @paragraphs.spliced(splice.start, splice.end, added)
  schedule = @schedule.edited(splice, screen)
  Document {
    version: @version + 1,
    weight: paragraphs.weight(),
    needs: memory.needs_of(paragraphs, paragraph => schedule.is_waiting[paragraph]),
    underlines: @underlines.edited(splice),
    paragraphs,
    schedule,
    unit: @unit,
    credit: @credit,
    rechecks: if @rechecks is some(left) { left.edited(splice, screen) } else { none },
  }
}

// The new paragraphs will be checked without the removed word, so they don't wait here.
fn Rechecks.edited(self, splice: Splice, screen: Screen) -> Rechecks? {
  schedule = @schedule.edited(splice, screen, skips_new: true)
  if schedule.next() is none { return none }
  Rechecks { removed: @removed, schedule, delays_checked: true }
}
