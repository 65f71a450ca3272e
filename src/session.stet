// All that the server knows about one editor, and what each of its requests does.
part session_turns, session_memory, session_rules

import server/config
import ./document { Document }
import ./findings { Finding }
import ./lexicon { Lexicon }
import ./memory { Needs }
import ./offload { Canceled }
import ./paragraphs { Paragraphs, total_weight }
import ./protocol {
  CallId, Corrections, Edit, Edited, Loaded, More, PersonalWord, Opening, Query, Refusal, Reply,
  Request, Scroll, Upload,
}
import ./reporting
import ./schedule { Screen }
import ./suggestions
import ./transcript { Fact, Transcript }
import ./upload
import ./words { Span }
import ./writing

// What one connection may keep or spend.
pub data Quotas {
  documents: Size = 1000,
  weight: Size = 64 << 20,  // of all its open documents
  personal_words: Size = 100_000,
  time_to_suggest: Duration = 10s,
}

pub type Session {
  quotas: Quotas,
  lexicon: Lexicon? = none,
  documents: Map<CallId, Document> = Map(),  // by the number of their checking call
  removal: Removal? = none,
  transcript: Transcript = Transcript(),
}

// A `remove_word` whose word has gone, but whose underlines aren't all back yet.
type Removal {
  call: CallId,
  underlines: Int,         // the most bytes that they may take
  has_edit: Bool = false,  // whether the writer has typed since it began
}

pub fn Session.new(quotas: Quotas = Quotas {}) -> Session {
  claim result.is_in_step()

  Session { quotas }
}

pub fn Session.is_removing(self) -> Bool { @removal is not none }

pub fn Session.is_open(self, call: CallId) -> Bool { @documents.has(call) }

// Carries out a request, and passes its replies to `send`.
pub fn Session.handle<E>(
  edit self,
  call: CallId,
  take request: Request,
  send: fn(CallId, take Reply) fails E,
) fails E | Canceled {
  proved require @is_in_step() and (not @is_removing() or may_overtake_removal(request))

  claim if succeeds { @is_in_step() }
  claim @quotas == old @quotas

  // **A refused request changes nothing,** and the error is all that's sent. A valid one is only
  // refused if the server is short of memory, or gives up on a search for corrections.
  claim if succeeds and @answer(call, old self) is :error(_) {
    identical(@lexicon, old @lexicon)
      and identical(@documents, old @documents)
      and @removal == old @removal
      and @transcript.sent.size == (old @transcript).sent.size + 1
      and (is_busy_for(old request) or not (old self).is_valid(call, old request))
  }

  // **Any other does what it asks,** and nothing else, and gets its answer.
  claim if succeeds and @answer(call, old self) is not :error(_) {
    (old self).is_valid(call, old request)
      and @has_carried_out(call, old request, old self)
      and is_answer(@answer(call, old self), old request, @lexicon)
  }

  // Only a `remove_word` begins a removal, and only a turn ends one.
  claim if succeeds and request is not :remove_word(_) { @removal?.call == (old @removal)?.call }

  splice = if request is :change(change) { change.splice() } else { none }
  reply = @run(call, request) catch Refusal(refusal) { :error(refusal) }
  prove every other: CallId { other == call or @has_told(other) }
  if reply is :edited(_) and splice is some(made) {
    return reporting.confirm_edit(@documents[call], made, call, edit @transcript, send)
  }

  if reply is :added { @withdraw_underlines(send) }
  if reply is some(answer) { @transcript.tell(call, answer, send) }
}

fn Session.run(edit self, call: CallId, take request: Request) -> Reply? {
  proved require @is_exact_but_for_rechecks()
    and (not @is_removing() or may_overtake_removal(request))

  claim if succeeds and result is :added {
    @is_exact_but_for_withdrawals()
  } else {
    @is_exact_but_for_rechecks()
  }

  claim if succeeds {
    @removal?.call == if old request is :remove_word(_) { call } else { (old @removal)?.call }
  }

  claim identical(@transcript, old @transcript) and @quotas == old @quotas
  claim if fails Refusal(_) {
    is_busy_for(old request) or not (old self).is_valid(call, old request)
  }

  claim if succeeds { (old self).is_valid(call, old request) }
  claim if succeeds { @has_words_after(old request, old self) }
  claim if succeeds {
    is_document_after(@documents.get(call), old request, (old @documents).get(call))
  }

  claim if succeeds { is_answer(result, old request, @lexicon) }
  claim if fails { identical(self, old self) }
  claim every other: CallId {
    other == call
      or (@keeps(other, old self) and if (old self).has_told(other) { @has_told(other) })
  }

  claim if succeeds {
    match result {
      :closed => not @documents.has(call)
      :checked => not (old @documents).has(call)
        and @documents.get(call) is some(opened)
        and opened.paragraphs.size == 0
      :edited(edited) => old request is :change(change)
        and change.splice() is some(splice)
        and @documents.get(call) is some(now)
        and now.version == edited.version
        and (now.rechecks is none or now.delays_checked())
        and if (old self).has_told(call) { @transcript.is_one_edit_behind(call, now, splice) }
      :findings(_) | :withdrawn(_) | :removed | :error(_) => false
      else => if (old self).has_told(call) { @has_told(call) }
    }
  }

  // Corrections are computed only when they're asked for.
  claim if request is not :suggest(_) { suggestions.corrections never called }

  if request.starts_call() and @documents.has(call) {
    fail Refusal(:call_in_use, "call {call} is checking a document")
  }

  match take request {
    :dictionary(uploaded) => :loaded(@load(uploaded))
    :check(opening) => @open(call, opening)
    :change(change) => :edited(@change(call, change))
    :scroll(Scroll { screen }) => {
      edit document = @documents.get(call) else fail no_such_call(call)
      check_screen(screen, document.paragraphs.size)
      document.scroll(screen)
      none
    }
    :more(More { credit }) => {
      edit document = @documents.get(call) else fail no_such_call(call)
      document.add_credit(credit)
      none
    }
    :close => {
      _ = @documents.swap_remove(call) else fail no_such_call(call)
      :closed
    }
    :suggest(query) => :corrections(@suggest(query))
    :add_word(PersonalWord { word }) => {
      @add_word(word)
      :added
    }
    :remove_word(PersonalWord { word }) => {
      @remove_word(call, word)
      none
    }
  }
}

fn no_dictionary() -> Refusal { Refusal(:no_dictionary, "upload a dictionary first") }

fn no_such_call(call: CallId) -> Refusal {
  Refusal(:no_such_call, "call {call} isn't checking a document")
}

fn Session.load(edit self, uploaded: Upload) -> Loaded {
  claim if fails { identical(self, old self) }
  claim identical(self, Session { ..old self, lexicon: @lexicon })
  claim if fails Refusal(_) {
    is_short_of_memory() or not (@documents.is_empty() and upload.is_valid(uploaded))
  }

  claim if succeeds {
    @documents.is_empty() and upload.is_valid(uploaded) and result.stems == uploaded.stems.size
  }

  claim if succeeds { @has_words_after(:dictionary(uploaded), old self) }

  // Their underlines would be out of date.
  if not @documents.is_empty() { fail Refusal(:documents_open, "close every document first") }

  @check_memory_for_dictionary(uploaded)
  dictionary = offload.run(() => Frozen.of(upload.load(uploaded)))
  if edit @lexicon is some(lexicon) {
    lexicon.replace_dictionary(dictionary)
  } else {
    @lexicon = Lexicon(dictionary)
  }

  Loaded { stems: uploaded.stems.size }
}

fn check_screen(screen: Screen, paragraph_count: Size) fails Refusal {
  if screen.end > paragraph_count {
    fail Refusal(:bad_request, "the screen can't end after {paragraph_count}")
  }
}

fn Session.open(edit self, call: CallId, take opening: Opening) -> Reply? {
  claim if fails Refusal(_) {
    is_short_of_memory() or not (old self).is_valid(call, :check(old opening))
  }

  claim if succeeds {
    is_document_after(@documents.get(call), :check(old opening), none)
  }

  if @lexicon is none { fail no_dictionary() }
  Opening { paragraphs, unit, screen, credit } = take opening
  check_screen(screen, paragraphs.size)

  if @documents.size >= @quotas.documents {
    fail Refusal(:over_quota, "only {@quotas.documents} documents can be open at once")
  }

  opened = offload.run(() => Document(paragraphs, unit, screen, credit.map(n => Size(n))))
  prove opened.weight == total_weight(paragraphs.all())
  @check_quota_for_document(call, opened)
  @check_memory_for_document(call, opened)
  @documents[call] = opened
  if paragraphs.size == 0 { :checked } else { none }
}

// The next version is made beside this one, so a refusal leaves the document as it was.
fn Session.change(edit self, call: CallId, change: Edit) -> Edited {
  claim if fails { identical(self, old self) }
  claim if fails Refusal(_) {
    is_short_of_memory() or not (old self).is_valid(call, :change(change))
  }

  claim if succeeds { (old self).is_valid(call, :change(change)) }
  claim if succeeds {
    is_document_after(@documents.get(call), :change(change), (old @documents).get(call))
  }

  claim if (old self).is_exact_but_for_rechecks() { @is_exact_but_for_rechecks() }
  claim if succeeds and (old self).has_told(call) {
    change.splice() is some(made)
      and @documents.get(call) is some(now)
      and @transcript.is_one_edit_behind(call, now, made)
  }

  // A deletion doesn't depend on how much memory is left.
  claim if change.paragraphs.size == 0 { config.has_memory_for_growth never called }

  open = @documents.get(call) else fail no_such_call(call)
  if change.version != open.version {
    fail Refusal(:wrong_version, "the document is at version {open.version}")
  }

  size = open.paragraphs.size
  splice = change.splice() else fail Refusal(:bad_request, "the range can't end before it starts")
  if splice.end > size {
    fail Refusal(:bad_request, "the range can't end after {size}")
  }

  screen = change.screen else open.schedule.screen.following(splice, size)
  check_screen(screen, size + splice.growth())

  next = offload.run(() => open.edited(splice, change.paragraphs, screen))
  prove @allows_edit(open, change) == (@weight_apart_from(call) + next.weight <= @quotas.weight)
  @check_quota_for_document(call, next)

  // A deletion only gives memory back, so a full server lets it through.
  if splice.count > 0 { @check_memory_for_document(call, next) }
  prove if @is_exact_but_for_rechecks() {
    @lexicon is some(lexicon) and next.is_exact_but_for_rechecks(lexicon)
  } by {
    if @lexicon is some(lexicon) {
      document.edit_keeps_underlines_exact(open, next, splice, change.paragraphs.all(), lexicon)
    }
  }

  proof transcript.edit_renumbers_the_facts(open, next, splice, change.paragraphs.all())
  edited = Edited { version: next.version }
  @documents[call] = next
  if edit @removal is some(removal) { removal.has_edit = true }
  edited
}

// ## Corrections and personal words

fn one_word(text: Str) -> List<Char> fails Refusal {
  word = text.char_list()
  if not words.is_word(word) { fail Refusal(:bad_request, "that isn't one word") }
  word
}

fn Session.suggest(self, query: Query) -> Corrections {
  claim if succeeds { is_answer(:corrections(result), :suggest(query), @lexicon) }
  claim if succeeds {
    @lexicon is not none and words.is_word(query.word.char_list())
  }

  lexicon = @lexicon else fail no_dictionary()
  word = one_word(query.word)
  offers = offload.attempt(
    @quotas.time_to_suggest,
    () => suggestions.corrections(lexicon, word, query.limit),
  ) else fail Refusal(:busy, "there wasn't the time or the memory to find the corrections")
  Corrections { words: offers.map(offer => Text.from_chars(offer)) }
}

fn Session.add_word(edit self, text: Str) {
  proved require @is_exact_but_for_rechecks() and not @is_removing()

  claim if fails { identical(self, old self) }
  claim identical(self, Session { ..old self, lexicon: @lexicon })
  claim if fails Refusal(_) { is_short_of_memory() or not (old self).can_add(text) }
  claim if succeeds { (old self).can_add(text) and @has_added(text, old self) }
  claim if succeeds { @is_exact_but_for_withdrawals() }

  lexicon = @lexicon else fail no_dictionary()
  word = one_word(text)
  if not lexicon.personal.has(writing.normalize(word)) {
    if lexicon.personal.size >= @quotas.personal_words {
      fail Refusal(:over_quota, "there can be only {@quotas.personal_words} personal words")
    }

    @check_memory_for_word()
    edit changed = @lexicon else panic("it was just read")
    changed.add_personal(word)
  }

  prove every _, open in @documents {
    @lexicon is some(now) and open.is_exact_but_for_withdrawals(now)
  } by {
    if old @lexicon is some(before) and @lexicon is some(after) {
      document.only_withdrawals_are_due(open, before, after)
    }
  }
}

fn Session.withdraw_underlines<E>(edit self, send: fn(CallId, take Reply) fails E)
    fails E | Canceled {
  proved require @is_exact_but_for_withdrawals() and every call: CallId { @has_told(call) }

  claim if succeeds { @is_in_step() }
  claim if succeeds {
    every call: CallId { @keeps(call, old self) }
  }

  claim identical(@lexicon, old @lexicon) and @quotas == old @quotas and @removal == old @removal
  claim @transcript.sent.size >= (old @transcript).sent.size

  lexicon = @lexicon else panic("a personal word was just added to it")
  calls = @documents.keys().sorted()
  for at, call in calls {
    invariant every other, open in @documents {
      open.is_exact_but_for_withdrawals(lexicon)
        and (calls[at..].has(other) or open.is_exact_but_for_rechecks(lexicon))
    }

    invariant every other: CallId { @has_told(other) }
    invariant every other: CallId { @keeps(other, old self) }

    reporting.withdraw_all(edit @documents[call], call, lexicon, edit @transcript, send)
    proof document.only_withdrawals_are_due(@documents[call], lexicon, lexicon)
  }
}

// This only takes the word out. Its underlines come back in turns, and the last sends `removed`.
fn Session.remove_word(edit self, call: CallId, text: Str) {
  proved require @is_exact_but_for_rechecks() and not @is_removing()

  claim if fails { identical(self, old self) }
  claim identical(@transcript, old @transcript) and @quotas == old @quotas
  claim if fails Refusal(_) { is_short_of_memory() or not (old self).can_remove(text) }
  claim if succeeds { (old self).can_remove(text) and @has_removed(text, old self) }
  claim if succeeds { @is_exact_but_for_rechecks() and @removal?.call == call }
  claim every other: CallId {
    @keeps(other, old self) and if (old self).has_told(other) { @has_told(other) }
  }

  lexicon = @lexicon else fail no_dictionary()
  word = one_word(text)
  if not lexicon.personal.has(writing.normalize(word)) {
    fail Refusal(:no_such_word, "that isn't a personal word")
  }

  removed = lexicon.with_only(word)
  @removal = Removal { call, underlines: @check_memory_for_removal(removed) }
  edit changed = @lexicon else panic("it was just read")
  changed.remove_personal(word)
  begin_rechecks(edit @documents, removed)
  prove every other, open in @documents {
    @lexicon is some(now) and open.is_exact_but_for_rechecks(now)
  } by {
    if old @lexicon is some(before) and @lexicon is some(after) {
      document.only_rechecks_are_due((old @documents)[other], open, before, after, removed)
    }
  }

  prove every other: CallId {
    if (old self).has_told(other) { @has_told(other) }
  } by {
    if (old @documents).get(other) is some(was) {
      transcript.beginning_rechecks_changes_no_fact(was, @documents[other], removed)
    }
  }
}

fn begin_rechecks(edit documents: Map<CallId, Document>, removed: Lexicon) {
  proved require every _, open in documents { open.rechecks is none }

  claim every call: CallId {
    if (old documents).get(call) is some(was) {
      documents.get(call) is some(now) and now.has_begun_rechecks(removed, was)
    } else {
      not documents.has(call)
    }
  }

  for _, edit open in documents { open.begin_rechecks(removed) }
}
