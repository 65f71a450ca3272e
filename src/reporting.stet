// Changes a document's underlines, and tells its editor of each change.
import tasks
import ./document { Document, Report }
import ./lexicon { Lexicon }
import ./offload { Canceled }
import ./paragraphs { weight_of }
import ./protocol { CallId, Edited, Reply }
import ./splice { Splice }
import ./transcript { Fact, Transcript, withdrawal_falsifies_what_it_lists }

// Checks the next paragraph, and returns its weight.
pub fn report_next<E>(
  edit document: Document,
  call: CallId,
  lexicon: Lexicon,
  edit transcript: Transcript,
  send: fn(CallId, take Reply) fails E,
) -> Int fails E | Canceled {
  proved require document.is_exact_but_for_rechecks(lexicon)
    and transcript.describes(call, document)

  claim if succeeds {
    document.is_exact_but_for_rechecks(lexicon) and transcript.describes(call, document)
  }

  claim transcript.differs_only_on(call, old transcript)
  claim if succeeds {
    (old document).schedule.next() is some(paragraph)
      and document.has_advanced(paragraph, old document)
  }

  report = document.check_next(lexicon)
  weight = weight_of(document.paragraphs.at(report.paragraph))
  prove every fact: Fact {
    fact is :checked
      or fact.is_true_of(document)
        == fact.is_believed_after(:findings(report), fact.is_true_of(old document))
  }

  transcript.tell(call, :findings(report), send)
  if document.is_finished() { confirm_check(document, call, edit transcript, send) }
  weight
}

// Sends `checked`.
inline fn confirm_check<E>(
  document: Document,
  call: CallId,
  edit transcript: Transcript,
  send: fn(CallId, take Reply) fails E,
) fails E {
  // **It means a fresh check's underlines,** so no removal has any left to bring back.
  proved require document.is_finished() and document.rechecks is none
  proved require not transcript.says(call, :checked)

  transcript.tell(call, :checked, send)
}

// Answers the edit that made this version of the document.
pub fn confirm_edit<E>(
  document: Document,
  splice: Splice,
  call: CallId,
  edit transcript: Transcript,
  send: fn(CallId, take Reply) fails E,
) fails E {
  proved require transcript.is_one_edit_behind(call, document, splice)
  proved require document.rechecks is none or document.delays_checked()

  claim if succeeds { transcript.describes(call, document) }
  claim transcript.differs_only_on(call, old transcript)
  claim if succeeds {
    transcript.answer_since(old transcript, call) is :edited(edited)
      and edited.version == document.version
  }

  transcript.tell_edited(call, Edited { version: document.version }, splice, send)
  if document.is_finished() { confirm_check(document, call, edit transcript, send) }
}

// Goes on with the rechecks, and reports a paragraph that a removed word has left with more
// underlines. Returns the weight of what it looked at.
pub fn report_again<E>(
  edit document: Document,
  call: CallId,
  lexicon: Lexicon,
  edit transcript: Transcript,
  send: fn(CallId, take Reply) fails E,
) -> Int fails E | Canceled {
  proved require document.rechecks is not none
  proved require document.is_exact_but_for_rechecks(lexicon)
    and transcript.describes(call, document)

  claim if succeeds {
    document.is_exact_but_for_rechecks(lexicon) and transcript.describes(call, document)
  }

  claim transcript.differs_only_on(call, old transcript)
  claim document.differs_only_in_underlines_and_rechecks(old document)

  was_finished = document.is_finished()
  (gained, weight) = document.recheck_next(lexicon)
  if gained is some(report) { transcript.tell_again(call, report, send) }
  if document.is_finished() and not was_finished {
    confirm_check(document, call, edit transcript, send)
  }

  weight
}

// Withdraws every underline that's on a personal word.
pub fn withdraw_all<E>(
  edit document: Document,
  call: CallId,
  lexicon: Lexicon,
  edit transcript: Transcript,
  send: fn(CallId, take Reply) fails E,
) fails E | Canceled {
  proved require document.is_exact_but_for_withdrawals(lexicon)
    and transcript.describes(call, document)

  claim if succeeds {
    document.is_exact_but_for_rechecks(lexicon) and transcript.describes(call, document)
  }

  claim transcript.differs_only_on(call, old transcript)
  claim document.differs_only_in_underlines(old document)
  claim transcript.sent.size >= (old transcript).sent.size

  for paragraph in 0..document.paragraphs.size {
    // The editor has heard of every withdrawal so far.
    invariant transcript.describes(call, document)

    // Only the paragraphs from here on may still have underlines on personal words.
    invariant every done in 0..paragraph { document.is_exact_at(done, lexicon) }
    invariant every later in paragraph..document.paragraphs.size {
      document.is_exact_but_for_withdrawals_at(later, lexicon)
    }

    withdraw_at(edit document, paragraph, call, lexicon, edit transcript, send)
    if not tasks.yield_now() { fail Canceled {} }
  }
}

fn withdraw_at<E>(
  edit document: Document,
  paragraph: Size,
  call: CallId,
  lexicon: Lexicon,
  edit transcript: Transcript,
  send: fn(CallId, take Reply) fails E,
) fails E {
  proved require document.is_exact_but_for_withdrawals_at(paragraph, lexicon)
  proved require transcript.describes(call, document)

  claim document.is_exact_at(paragraph, lexicon) and transcript.describes(call, document)
  claim transcript.differs_only_on(call, old transcript)
  claim transcript.sent.size >= (old transcript).sent.size
  claim document.differs_only_in_underlines(old document)
  claim every other in 0..document.paragraphs.size {
    other == paragraph or document.underlines.all()[other] == (old document).underlines.all()[other]
  }

  claim every other in 0..document.paragraphs.size {
    if other != paragraph and (old document).is_exact_but_for_withdrawals_at(other, lexicon) {
      document.is_exact_but_for_withdrawals_at(other, lexicon)
    }
  }

  findings = document.withdraw(paragraph, lexicon)

  // The editor will stop believing just what has stopped being true.
  proof withdrawal_falsifies_what_it_lists(old document, document, Report { paragraph, findings })
  if not findings.is_empty() {
    transcript.tell(call, :withdrawn(Report { paragraph, findings }), send)
  }
}
