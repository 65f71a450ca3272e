// The terms that a session's claims use. None of this runs.
part of session

// ## What always holds between requests

// Whether every checked paragraph's underlines are exactly its misspellings, under today's personal
// words. Until `removed` is sent, some may still lack those on the removed word.
spec fn Session.is_exact_but_for_rechecks(self) -> Bool {
  every _, document in @documents {
    @lexicon is some(lexicon)
      and document.is_exact_but_for_rechecks(lexicon)
      and (document.rechecks is none or @is_removing())
  }
}

spec fn Session.is_exact_but_for_withdrawals(self) -> Bool {
  @lexicon is some(lexicon)
    and every _, document in @documents { document.is_exact_but_for_withdrawals(lexicon) }
}

spec fn Session.has_told(self, call: CallId) -> Bool {
  if @documents.get(call) is some(document) {
    @transcript.describes(call, document)
  } else {
    @transcript.is_silent_on(call)
  }
}

// Whether the underlines are right, and the editor believes just what's true of each call. This
// isn't a claim on the type, because a failure can cut a withdrawal short. That ends the
// connection, and every caller has to prove that it doesn't use such a session again.
pub spec fn Session.is_in_step(self) -> Bool {
  @is_exact_but_for_rechecks() and every call: CallId { @has_told(call) }
}

// **What the writer sees.** Once a paragraph has been reported, the findings that haven't been
// withdrawn are exactly its misspellings. The screen has no part in that. A removal may leave one
// waiting for its underlines, but not past `removed`, or past a `checked` that's sent meanwhile.
pub proof fn editor_shows_the_misspellings(
  session: Session,
  call: CallId,
  paragraph: Size,
  finding: Finding,
  span: Span,
) {
  require session.is_in_step(), session.documents.has(call)
  require paragraph < session.documents[call].paragraphs.size

  spec open = session.documents[call]
  spec text = open.paragraphs.all()[paragraph].char_list()
  spec is_reported = session.transcript.says(call, :reported(paragraph))
  spec is_shown = session.transcript.says(call, :underlined(paragraph, finding))

  claim if session.transcript.says(call, :checked) { is_reported }
  claim if is_shown {
    is_reported and any place: Span {
      words.is_word_at(text, place) and finding.is_at(text, place, open.unit)
    }
  }

  claim if is_reported and words.is_word_at(text, span) and finding.is_at(text, span, open.unit) {
    session.lexicon is some(lexicon)
      and (is_shown == not lexicon.allows(text[span.start..span.end])
        or (open.awaits_recheck(paragraph) and not is_shown))
  }

  claim if open.awaits_recheck(paragraph) { session.is_removing() }

  prove is_shown == open.has_underline(paragraph, finding)
  prove session.lexicon is some(lexicon)
    and (open.is_exact_at(paragraph, lexicon)
      or (open.awaits_recheck(paragraph) and open.may_lack_underlines_at(paragraph, lexicon)))
  if open.underlines.all()[paragraph].first_where(place => finding.is_at(text, place, open.unit))
      is some(underline) {
    prove open.underlines.all()[paragraph].has(underline)
    if finding.is_at(text, span, open.unit) {
      findings.finding_tells_its_word(finding, text, span, underline, open.unit)
    }
  }
}

// ## What each request does

// Whether it's what a writer does to a document without waiting, even while a word is being
// removed.
pub spec fn may_overtake_removal(request: Request) -> Bool {
  request is :change(_) | :scroll(_) | :more(_)
}

spec fn Session.has_personal_word(self, word: [Char]) -> Bool {
  @lexicon is some(lexicon) and lexicon.personal.has(word)
}

spec fn Session.weight_apart_from(self, call: CallId) -> Int {
  @documents.values().sum(open => open.weight) - (@documents.get(call)?.weight else 0)
}

spec fn Session.has_room_for(self, paragraphs: Paragraphs) -> Bool {
  weight = @documents.values().sum(open => open.weight) + total_weight(paragraphs.all())
  @documents.size < @quotas.documents and weight <= @quotas.weight
}

spec fn Session.allows_edit(self, open: Document, change: Edit) -> Bool {
  texts = open.paragraphs.all()
  if not (change.version == open.version and change.start <= change.end <= texts.size) {
    return false
  }

  after = texts[..change.start] + change.paragraphs.all() + texts[change.end..]
  others = @documents.values().sum(each => each.weight) - open.weight
  (change.screen?.end else 0) <= after.size and others + total_weight(after) <= @quotas.weight
}

spec fn Session.can_add(self, word: Str) -> Bool {
  opaque
  @lexicon is some(lexicon)
    and words.is_word(word.char_list())
    and (lexicon.personal.size < @quotas.personal_words
      or lexicon.personal.has(writing.normalize(word.char_list())))
}

spec fn Session.can_remove(self, word: Str) -> Bool {
  opaque
  words.is_word(word.char_list()) and @has_personal_word(writing.normalize(word.char_list()))
}

// Whether that personal word alone has come.
spec fn Session.has_added(self, word: Str, before: Session) -> Bool {
  opaque
  @lexicon is some(now)
    and before.lexicon is some(was)
    and identical(now.dictionary, was.dictionary)
    and every known: List<Char> {
      now.personal.has(known)
        == (was.personal.has(known) or known == writing.normalize(word.char_list()))
    }
}

// Whether that personal word alone has gone.
spec fn Session.has_removed(self, word: Str, before: Session) -> Bool {
  opaque
  @lexicon is some(now)
    and before.lexicon is some(was)
    and identical(now.dictionary, was.dictionary)
    and every known: List<Char> {
      now.personal.has(known)
        == (was.personal.has(known) and known != writing.normalize(word.char_list()))
    }
}

spec fn is_short_of_memory() -> Bool { config.has_memory_for_growth returned false }

spec fn is_busy_for(request: Request) -> Bool {
  is_short_of_memory()
    or (request is :suggest(_) and offload.attempt<List<List<Char>>> returned none)
}

// Whether README.md allows this request now.
spec fn Session.is_valid(self, call: CallId, request: Request) -> Bool {
  opaque
  is_open = @documents.has(call)
  match request {
    :dictionary(uploaded) => @documents.is_empty() and upload.is_valid(uploaded)
    :check(opening) => not is_open
      and @lexicon is not none
      and opening.screen.end <= opening.paragraphs.size
      and @has_room_for(opening.paragraphs)
    :change(change) => is_open and @allows_edit(@documents[call], change)
    :scroll(scroll) => is_open and scroll.screen.end <= @documents[call].paragraphs.size
    :more(_) | :close => is_open
    :suggest(query) =>
      not is_open and @lexicon is not none and words.is_word(query.word.char_list())
    :add_word(PersonalWord { word }) => not is_open and @can_add(word)
    :remove_word(PersonalWord { word }) => not is_open and @can_remove(word)
  }
}

// Whether the dictionary and the personal words are as a request leaves them.
spec fn Session.has_words_after(self, request: Request, before: Session) -> Bool {
  opaque
  match request {
    :dictionary(uploaded) => @lexicon is some(now)
      and upload.is_from(now.dictionary, uploaded)
      and every known: List<Char> { now.personal.has(known) == before.has_personal_word(known) }
    :add_word(PersonalWord { word }) => @has_added(word, before)
    :remove_word(PersonalWord { word }) => @has_removed(word, before)
    :check(_) | :change(_) | :scroll(_) | :more(_) | :close | :suggest(_) =>
      identical(@lexicon, before.lexicon)
  }
}

// Whether a request on a checking call turns `was` into `now`.
spec fn is_document_after(now: Document?, request: Request, was: Document?) -> Bool {
  opaque
  match request {
    :check(opening) => now is some(open)
      and open.paragraphs == opening.paragraphs
      and open.version == 0
      and open.unit == opening.unit
      and open.schedule.screen == opening.screen
      and (if opening.credit is some(credit) {
        open.credit == Size(credit)
      } else {
        open.credit is none
      })
      and every is_waiting in open.schedule.is_waiting { is_waiting }
    :change(change) => now is some(open)
      and was is some(earlier)
      and change.splice() is some(splice)
      and open.is_edit_of(earlier, splice, change.paragraphs.all())
      and if change.screen is some(screen) {
        open.schedule.screen == screen
      } else {
        open.schedule.screen.has_followed(earlier.schedule.screen, splice, open.paragraphs.size)
      }
    :scroll(scroll) => now is some(open)
      and was is some(earlier)
      and open.has_same_text_and_progress(earlier)
      and open.credit == earlier.credit
      and open.schedule.screen == scroll.screen
    :more(more) => now is some(open)
      and was is some(earlier)
      and open.has_same_text_and_progress(earlier)
      and open.schedule.screen == earlier.schedule.screen
      and if earlier.credit is some(left) {
        open.credit is some(credit) and credit == min(left + more.credit, 1 << 56)
      } else {
        open.credit is none
      }
    :close | :dictionary(_) | :suggest(_) | :add_word(_) | :remove_word(_) => now is none
  }
}

// Whether a call is as it was, apart from its underlines.
spec fn Session.keeps(self, call: CallId, before: Session) -> Bool {
  if before.documents.get(call) is some(was) {
    @documents.get(call) is some(now) and now.differs_only_in_underlines_and_rechecks(was)
  } else {
    not @documents.has(call)
  }
}

spec fn Session.has_carried_out(self, call: CallId, request: Request, before: Session) -> Bool {
  @has_words_after(request, before)
    and is_document_after(@documents.get(call), request, before.documents.get(call))
    and (request is not :remove_word(_) or @removal?.call == call)
    and every other: CallId { other == call or @keeps(other, before) }
}

// Whether this is the reply that ends a request. Some have none, and a removal's comes in a turn.
spec fn is_answer(reply: Reply?, request: Request, lexicon: Lexicon?) -> Bool {
  opaque
  match request {
    :dictionary(uploaded) => reply is :loaded(loaded) and loaded.stems == uploaded.stems.size
    :check(opening) => if opening.paragraphs.size == 0 { reply is :checked } else { reply is none }
    :change(change) => reply is :edited(edited) and edited.version == change.version + 1
    :scroll(_) | :more(_) | :remove_word(_) => reply is none
    :close => reply is :closed
    :suggest(query) => reply is :corrections(offered)
      and lexicon is some(known)
      and offered.words.size <= query.limit
      and every word in offered.words {
        words.is_word(word.char_list()) and known.allows(word.char_list())
      }
    :add_word(_) => reply is :added
  }
}

spec fn Session.answer(self, call: CallId, before: Session) -> Reply? {
  @transcript.answer_since(before.transcript, call)
}

// ## What a turn does

// Whether no document with credit has an unchecked paragraph that's nearer than this to its screen.
spec fn Session.has_nothing_nearer(self, distance: Int) -> Bool {
  every _, open in @documents {
    open.credit == 0 or every paragraph in 0..open.paragraphs.size {
      open.is_checked(paragraph) or distance <= open.schedule.screen.distance_to(paragraph)
    }
  }
}
