// The terms that a document's claims use, and the lemmas about them. None of this runs.
part of document

// ## What has to be underlined

pub spec fn is_misspelling(text: [Char], span: Span, lexicon: Lexicon) -> Bool {
  words.is_word_at(text, span) and not lexicon.allows(text[span.start..span.end])
}

// What the check of a paragraph has to report.
pub spec fn findings_in(paragraph: Str, lexicon: Lexicon, unit: Unit) -> [Finding] {
  text = paragraph.char_list()
  findings.locate(text, misspellings(text, lexicon), unit)
}

pub spec fn Document.has_underline(self, paragraph: Int, finding: Finding) -> Bool {
  0 <= paragraph < @paragraphs.size and any span in @underlines.all()[paragraph] {
    finding.is_at(@paragraphs.all()[paragraph].char_list(), span, @unit)
  }
}

// Whether a paragraph's underlines are exactly its misspellings, or none if it isn't checked yet.
pub spec fn Document.is_exact_at(self, paragraph: Int, lexicon: Lexicon) -> Bool {
  0 <= paragraph < @paragraphs.size and every span: Span {
    @underlines.all()[paragraph].has(span)
      == (@is_checked(paragraph)
        and is_misspelling(@paragraphs.all()[paragraph].char_list(), span, lexicon))
  }
}

// Whether every paragraph is exact, but for those that a removal has yet to check again.
pub spec fn Document.is_exact_but_for_rechecks(self, lexicon: Lexicon) -> Bool {
  opaque
  every paragraph in 0..@paragraphs.size {
    @is_exact_at(paragraph, lexicon)
      or (@awaits_recheck(paragraph) and @may_lack_underlines_at(paragraph, lexicon))
  }
}

// Whether every paragraph would be exact, if the underlines on personal words were taken away.
pub spec fn Document.is_exact_but_for_withdrawals(self, lexicon: Lexicon) -> Bool {
  opaque
  @rechecks is none and every paragraph in 0..@paragraphs.size {
    @is_exact_but_for_withdrawals_at(paragraph, lexicon)
  }
}

// ## What a step leaves alone

// Its screen and its credit may differ, as after a `scroll` or a `more`.
pub spec fn Document.has_same_text_and_progress(self, before: Document) -> Bool {
  @paragraphs == before.paragraphs
    and @version == before.version
    and @unit == before.unit
    and @underlines.all() == before.underlines.all()
    and @schedule.is_waiting == before.schedule.is_waiting
    and @is_finished() == before.is_finished()
    and (@rechecks is none) == (before.rechecks is none)
}

pub spec fn Document.differs_only_in_underlines_and_rechecks(self, before: Document) -> Bool {
  @paragraphs == before.paragraphs
    and @version == before.version
    and @weight == before.weight
    and @unit == before.unit
    and identical(@schedule, before.schedule)
    and @credit == before.credit
}

pub spec fn Document.differs_only_in_underlines(self, before: Document) -> Bool {
  @differs_only_in_underlines_and_rechecks(before) and identical(@rechecks, before.rechecks)
}

// ## Checking

// Whether just this paragraph has been checked since `before`, and has taken one of its credit.
pub spec fn Document.has_advanced(self, paragraph: Size, before: Document) -> Bool {
  paragraph < before.paragraphs.size
    and before.schedule.is_waiting[paragraph]
    and @schedule.is_waiting == before.schedule.is_waiting.with_item_at(paragraph, false)
    and @schedule.screen == before.schedule.screen
    and @paragraphs == before.paragraphs
    and @version == before.version
    and @weight == before.weight
    and @unit == before.unit
    and identical(@rechecks, before.rechecks)
    and if before.credit is some(had) {
      @credit is some(left) and left == had - 1
    } else {
      @credit is none
    }
}

// ## Withdrawing

// Whether a paragraph would be exact, if the underlines on personal words were taken away.
pub spec fn Document.is_exact_but_for_withdrawals_at(
  self,
  paragraph: Int,
  lexicon: Lexicon,
) -> Bool {
  if not (0 <= paragraph < @paragraphs.size) { return false }
  text = @paragraphs.all()[paragraph].char_list()
  every span: Span {
    if @underlines.all()[paragraph].has(span) {
      @is_checked(paragraph)
        and words.is_word_at(text, span)
        and (lexicon.allows_as_personal(text[span.start..span.end])
          or is_misspelling(text, span, lexicon))
    } else {
      not (@is_checked(paragraph) and is_misspelling(text, span, lexicon))
    }
  }
}

// Whether the report's underlines were there before, and are the only ones that have gone.
pub spec fn Document.has_lost(self, report: Report, before: Document) -> Bool {
  paragraph = report.paragraph
  (every finding in report.findings { before.has_underline(paragraph, finding) })
    and (every finding: Finding {
      @has_underline(paragraph, finding)
        == (before.has_underline(paragraph, finding) and not report.findings.has(finding))
    })
    and every other: Size {
      other == paragraph or every finding: Finding {
        @has_underline(other, finding) == before.has_underline(other, finding)
      }
    }
}

pub proof fn only_withdrawals_are_due(document: Document, before: Lexicon, after: Lexicon) {
  require document.is_exact_but_for_rechecks(before),
    document.rechecks is none,
    after.extends(before)

  claim document.is_exact_but_for_withdrawals(after)

  prove every paragraph in 0..document.paragraphs.size {
    document.is_exact_but_for_withdrawals_at(paragraph, after)
  } by {
    only_withdrawals_are_due_at(document, paragraph, before, after)
  }
}

proof fn only_withdrawals_are_due_at(
  document: Document,
  paragraph: Int,
  before: Lexicon,
  after: Lexicon,
) {
  require document.is_exact_at(paragraph, before), after.extends(before)

  claim document.is_exact_but_for_withdrawals_at(paragraph, after)

  text = document.paragraphs.all()[paragraph].char_list()
  prove every span: Span {
    if words.is_word_at(text, span) {
      after.allows(text[span.start..span.end])
        == (before.allows(text[span.start..span.end])
          or after.allows_as_personal(text[span.start..span.end]))
    }
  } by {
    if words.is_word_at(text, span) {
      lexicon.only_personal_words_are_cured(before, after, text[span.start..span.end])
    }
  }
}

// ## Rechecking

// Whether some paragraphs wait here, and only ones that have had their `first` check. If any
// haven't had that yet, `checked` is still to come.
spec fn Rechecks.are_within(self, first: Schedule) -> Bool {
  @schedule.is_waiting.size == first.is_waiting.size
    and @schedule.screen == first.screen
    and (any is_waiting in @schedule.is_waiting { is_waiting })
    and every paragraph in 0..first.is_waiting.size {
      not first.is_waiting[paragraph] or (not @schedule.is_waiting[paragraph] and @delays_checked)
    }
}

spec fn has_removed_word(text: [Char], removed: Lexicon) -> Bool {
  opaque
  any span: Span {
    words.is_word_at(text, span) and removed.allows_as_personal(text[span.start..span.end])
  }
}

// Whether a paragraph has a removed word, and hasn't been checked since the removal.
pub spec fn Document.awaits_recheck(self, paragraph: Int) -> Bool {
  @rechecks is some(left)
    and 0 <= paragraph < @paragraphs.size
    and left.schedule.is_waiting[paragraph]
    and has_removed_word(@paragraphs.all()[paragraph].char_list(), left.removed)
}

// Whether a checked paragraph is underlined only at misspellings, though it may lack some.
pub spec fn Document.may_lack_underlines_at(self, paragraph: Int, lexicon: Lexicon) -> Bool {
  @is_checked(paragraph) and every span in @underlines.all()[paragraph] {
    is_misspelling(@paragraphs.all()[paragraph].char_list(), span, lexicon)
  }
}

// Whether the checked paragraphs that have the removed word await a recheck, and that's all that
// has changed.
pub spec fn Document.has_begun_rechecks(self, removed: Lexicon, before: Document) -> Bool {
  opaque
  identical(self, Document { ..before, rechecks: @rechecks })
    and @is_finished() == before.is_finished()
    and every paragraph in 0..@paragraphs.size {
      @awaits_recheck(paragraph)
        == (@is_checked(paragraph)
          and has_removed_word(@paragraphs.all()[paragraph].char_list(), removed))
    }
}

// Whether a report has all of a checked paragraph's underlines, and they're all that has changed.
pub spec fn Document.has_regained(self, report: Report, before: Document) -> Bool {
  paragraph = report.paragraph
  before.is_checked(paragraph)
    and (every finding: Finding {
      report.findings.has(finding) == @has_underline(paragraph, finding)
        and if before.has_underline(paragraph, finding) { report.findings.has(finding) }
    })
    and every other: Size {
      other == paragraph or every finding: Finding {
        @has_underline(other, finding) == before.has_underline(other, finding)
      }
    }
}

// A removal's rechecks cover every underline that it calls for.
pub proof fn only_rechecks_are_due(
  was: Document,
  now: Document,
  before: Lexicon,
  after: Lexicon,
  removed: Lexicon,
) {
  require was.is_exact_but_for_rechecks(before), was.rechecks is none
  require now.has_begun_rechecks(removed, was), after.lacks_only(removed, before)

  claim now.is_exact_but_for_rechecks(after)

  prove every paragraph in 0..now.paragraphs.size {
    now.is_exact_at(paragraph, after)
      or (now.awaits_recheck(paragraph) and now.may_lack_underlines_at(paragraph, after))
  } by {
    only_rechecks_are_due_at(was, paragraph, before, after, removed)
  }
}

proof fn only_rechecks_are_due_at(
  document: Document,
  paragraph: Int,
  before: Lexicon,
  after: Lexicon,
  removed: Lexicon,
) {
  require document.is_exact_at(paragraph, before), after.lacks_only(removed, before)

  spec text = document.paragraphs.all()[paragraph].char_list()
  claim if document.is_checked(paragraph) and has_removed_word(text, removed) {
    document.may_lack_underlines_at(paragraph, after)
  } else {
    document.is_exact_at(paragraph, after)
  }

  prove every span: Span {
    if words.is_word_at(text, span) {
      is_misspelling(text, span, before) == is_misspelling(text, span, after)
        or (is_misspelling(text, span, after) and has_removed_word(text, removed))
    }
  } by {
    if words.is_word_at(text, span) {
      lexicon.only_removed_words_are_lost(before, after, removed, text[span.start..span.end])
    }
  }
}

// ## Editing

// Whether an edit turns `before` into this, wherever it puts the screen. The new paragraphs are
// unchecked and have no underlines, and the others are as they were, under their new numbers.
pub spec fn Document.is_edit_of(
  self,
  before: Document,
  splice: Splice,
  added: [Paragraph],
) -> Bool {
  texts = before.paragraphs.all()
  splice.end <= texts.size
    and splice.count == added.size
    and @paragraphs.all() == texts[..splice.start] + added + texts[splice.end..]
    and @version == before.version + 1
    and @unit == before.unit
    and @credit == before.credit
    and @delays_checked() == (@rechecks is not none)
    and (@rechecks is none or before.rechecks is not none)
    and every paragraph in 0..@paragraphs.size {
      if splice.old_number(paragraph) is some(was) {
        @schedule.is_waiting[paragraph] == before.schedule.is_waiting[was]
          and @underlines.all()[paragraph] == before.underlines.all()[was]
          and @awaits_recheck(paragraph) == before.awaits_recheck(was)
      } else {
        @schedule.is_waiting[paragraph] and @underlines.all()[paragraph].is_empty()
      }
    }
}

pub proof fn edit_keeps_underlines_exact(
  before: Document,
  after: Document,
  splice: Splice,
  added: [Paragraph],
  lexicon: Lexicon,
) {
  require before.is_exact_but_for_rechecks(lexicon), after.is_edit_of(before, splice, added)

  claim after.is_exact_but_for_rechecks(lexicon)
}
