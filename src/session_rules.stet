// The terms that a session's claims use. None of this runs.
part of session

// ## What always holds between requests

// Whether every checked paragraph's underlines are exactly its misspellings, under today's personal
// words.
spec fn Session.is_current(self) -> Bool {
  every _, document in @documents { @lexicon is some(lexicon) and document.is_current(lexicon) }
}

spec fn Session.is_nearly_current(self) -> Bool {
  @lexicon is some(lexicon)
    and every _, document in @documents { document.is_nearly_current(lexicon) }
}

spec fn Session.has_told(self, call: CallId) -> Bool {
  if @documents.get(call) is some(document) {
    @transcript.describes(call, document)
  } else {
    @transcript.is_silent_on(call)
  }
}

// Whether the underlines are current, and the editor believes just what's true of each call. This
// isn't a claim on the type, because a failure can cut a withdrawal short. That ends the
// connection, and every caller has to prove that it doesn't use such a session again.
pub spec fn Session.is_in_step(self) -> Bool {
  @is_current() and every call: CallId { @has_told(call) }
}

// **What the writer sees.** Once a paragraph has been reported, the findings that haven't been
// withdrawn are exactly its misspellings. The screen has no part in that.
pub proof fn editor_shows_the_misspellings(
  session: Session,
  call: CallId,
  paragraph: Size,
  finding: Finding,
  span: Span,
) {
  require session.is_in_step(), session.documents.has(call)
  require paragraph < session.documents[call].paragraphs.size

  spec open = session.documents[call]
  spec text = open.paragraphs[paragraph].char_list()
  spec is_reported = session.transcript.says(call, :reported(paragraph))
  spec is_shown = session.transcript.says(call, :underlined(paragraph, finding))

  claim if session.transcript.says(call, :checked) { is_reported }
  claim if is_shown {
    is_reported and any place: Span {
      words.is_word_at(text, place) and finding.is_at(text, place, open.unit)
    }
  }

  claim if is_reported and words.is_word_at(text, span) and finding.is_at(text, span, open.unit) {
    session.lexicon is some(lexicon) and is_shown == not lexicon.allows(text[span.start..span.end])
  }

  prove session.has_told(call)
  prove session.transcript.says(call, :checked) == Fact.checked.is_true_of(open)
  prove is_reported == Fact.reported(paragraph).is_true_of(open)
  prove is_shown == open.has_underline(paragraph, finding)
  prove session.lexicon is some(lexicon) and open.is_current_at(paragraph, lexicon)
  if open.underlines[paragraph].first_where(place => finding.is_at(text, place, open.unit))
      is some(underline) {
    prove open.underlines[paragraph].has(underline)
    if finding.is_at(text, span, open.unit) {
      findings.finding_tells_its_word(finding, text, span, underline, open.unit)
    }
  }
}
