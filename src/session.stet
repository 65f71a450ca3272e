// All that the server knows about one editor, and what each of its requests does.
part session_rules

import server/config
import ./document { Document }
import ./findings { Finding }
import ./lexicon { Lexicon }
import ./memory { Needs }
import ./offload { Canceled }
import ./paragraphs { Paragraphs }
import ./protocol {
  CallId, Corrections, Edit, Edited, Loaded, More, PersonalWord, Opening, Query, Refusal, Reply,
  Request, Scroll, Upload,
}
import ./reporting
import ./schedule { Schedule, Screen }
import ./suggestions
import ./transcript { Fact, Transcript }
import ./upload
import ./words { Span }
import ./writing

// What one connection may keep or spend.
pub data Quotas {
  documents: Size = 1000,
  weight: Size = 64 << 20,  // of all its open documents
  personal_words: Size = 100_000,
  time_to_suggest: Duration = 10s,
}

pub type Session {
  quotas: Quotas,
  lexicon: Lexicon? = none,
  documents: Map<CallId, Document> = Map(),  // by the number of their checking call
  transcript: Transcript = Transcript(),
}

// For each open document, the paragraphs that the removal of a word leaves to be checked again.
type Rechecks = Map<CallId, Schedule>

pub fn Session.new(quotas: Quotas = Quotas {}) -> Session {
  claim result.is_in_step()

  Session { quotas }
}

// Carries out a request, and passes its replies to `send`.
pub fn Session.handle<E>(
  edit self,
  call: CallId,
  take request: Request,
  send: fn(CallId, take Reply) fails E,
) fails E | Canceled {
  proved require @is_in_step()

  claim if succeeds { @is_in_step() }
  claim @quotas == old @quotas

  // **A refused request changes nothing,** and the error is all that's sent. A valid one is only
  // refused if the server is short of memory, or gives up on a search for corrections.
  claim if succeeds and @answer(call, old self) is :error(_) {
    identical(@lexicon, old @lexicon)
      and identical(@documents, old @documents)
      and @transcript.sent.size == (old @transcript).sent.size + 1
      and (is_busy_for(old request) or not (old self).is_valid(call, old request))
  }

  // **Any other does what it asks,** and nothing else, and gets its answer.
  claim if succeeds and @answer(call, old self) is not :error(_) {
    (old self).is_valid(call, old request)
      and @has_carried_out(call, old request, old self)
      and is_answer(@answer(call, old self), old request, @lexicon)
  }

  // Only a removal has a paragraph reported a second time.
  claim if request is not :remove_word(_) { Session.restore_underlines never called }

  splice = if request is :change(change) { change.splice() } else { none }
  var rechecks: Rechecks = Map()
  reply = @run(call, request, edit rechecks) catch Refusal(refusal) { :error(refusal) }
  if reply is :edited(_) and splice is some(made) {
    return reporting.confirm_edit(@documents[call], made, call, edit @transcript, send)
  }

  if reply is :added { @withdraw_underlines(send) }
  if reply is :removed { @restore_underlines(rechecks, send) }
  if reply is some(answer) { @transcript.tell(call, answer, send) }
}

fn Session.run(edit self, call: CallId, take request: Request, edit rechecks: Rechecks) -> Reply? {
  proved require @is_current()

  claim if succeeds and result is :added {
    @is_nearly_current()
  } else if succeeds and result is :removed {
    @is_current_but_for(rechecks)
  } else {
    @is_current()
  }

  claim identical(@transcript, old @transcript) and @quotas == old @quotas
  claim if fails Refusal(_) {
    is_busy_for(old request) or not (old self).is_valid(call, old request)
  }

  claim if succeeds { (old self).is_valid(call, old request) }
  claim if succeeds { @has_words_after(old request, old self) }
  claim if succeeds {
    is_document_after(@documents.get(call), old request, (old @documents).get(call))
  }

  claim if succeeds { is_answer(result, old request, @lexicon) }
  claim if fails { identical(self, old self) }
  claim every other: CallId {
    other == call or identical(@documents.get(other), (old @documents).get(other))
  }

  claim if succeeds {
    match result {
      :closed => not @documents.has(call)
      :checked => not (old @documents).has(call)
        and @documents.get(call) is some(opened)
        and opened.paragraphs.size == 0
      :edited(edited) => old request is :change(change)
        and change.splice() is some(splice)
        and @documents.get(call) is some(now)
        and now.version == edited.version
        and if (old self).has_told(call) { @transcript.is_one_edit_behind(call, now, splice) }
      :findings(_) | :withdrawn(_) | :error(_) => false
      else => if (old self).has_told(call) { @has_told(call) }
    }
  }

  // Corrections are computed only when they're asked for.
  claim if request is not :suggest(_) { suggestions.corrections never called }

  if request.starts_call() and @documents.has(call) {
    fail Refusal(:call_in_use, "call {call} is checking a document")
  }

  match take request {
    :dictionary(uploaded) => :loaded(@load(uploaded))
    :check(opening) => @open(call, opening)
    :change(change) => :edited(@change(call, change))
    :scroll(Scroll { screen }) => {
      edit document = @documents.get(call) else fail no_such_call(call)
      check_screen(screen, document.paragraphs.size)
      document.scroll(screen)
      none
    }
    :more(More { credit }) => {
      edit document = @documents.get(call) else fail no_such_call(call)
      document.add_credit(credit)
      none
    }
    :close => {
      _ = @documents.swap_remove(call) else fail no_such_call(call)
      :closed
    }
    :suggest(query) => :corrections(@suggest(query))
    :add_word(PersonalWord { word }) => {
      @add_word(word)
      prove every _, open in @documents {
        @lexicon is some(now) and open.is_nearly_current(now)
      } by {
        if old @lexicon is some(before) and @lexicon is some(after) {
          document.only_withdrawals_are_due(open, before, after)
        }
      }

      :added
    }
    :remove_word(PersonalWord { word }) => {
      rechecks = @remove_word(call, word)
      :removed
    }
  }
}

fn no_dictionary() -> Refusal { Refusal(:no_dictionary, "upload a dictionary first") }

fn no_such_call(call: CallId) -> Refusal {
  Refusal(:no_such_call, "call {call} isn't checking a document")
}

fn Session.load(edit self, uploaded: Upload) -> Loaded {
  claim if fails { identical(self, old self) }
  claim identical(self, Session { ..old self, lexicon: @lexicon })
  claim if fails Refusal(_) {
    is_short_of_memory() or not (@documents.is_empty() and upload.is_valid(uploaded))
  }

  claim if succeeds {
    @documents.is_empty() and upload.is_valid(uploaded) and result.stems == uploaded.stems.size
  }

  claim if succeeds { @has_words_after(:dictionary(uploaded), old self) }

  // Their underlines would be out of date.
  if not @documents.is_empty() { fail Refusal(:documents_open, "close every document first") }

  @check_memory(upload.memory_to_load(uploaded))
  dictionary = offload.run(() => Frozen.of(upload.load(uploaded)))
  if edit @lexicon is some(lexicon) {
    lexicon.replace_dictionary(dictionary)
  } else {
    @lexicon = Lexicon(dictionary)
  }

  Loaded { stems: uploaded.stems.size }
}

fn check_screen(screen: Screen, paragraph_count: Size) fails Refusal {
  if screen.end > paragraph_count {
    fail Refusal(:bad_request, "the screen can't end after {paragraph_count}")
  }
}

fn Session.open(edit self, call: CallId, take opening: Opening) -> Reply? {
  claim if fails Refusal(_) {
    is_short_of_memory() or not (old self).is_valid(call, :check(old opening))
  }

  claim if succeeds {
    is_document_after(@documents.get(call), :check(old opening), none)
  }

  if @lexicon is none { fail no_dictionary() }
  Opening { paragraphs, unit, screen, credit } = take opening
  check_screen(screen, paragraphs.size)

  if @documents.size >= @quotas.documents {
    fail Refusal(:over_quota, "only {@quotas.documents} documents can be open at once")
  }

  opened = offload.run(() => Document(paragraphs, unit, screen, credit.map(n => Size(n))))
  prove opened.weight == paragraphs.all().sum(text => text.size + 64)
  @check_weight_with(call, opened)
  @check_memory_with(call, opened.needs)
  @documents[call] = opened
  if paragraphs.size == 0 { :checked } else { none }
}

// The next version is made beside this one, so a refusal leaves the document as it was.
fn Session.change(edit self, call: CallId, change: Edit) -> Edited {
  claim if fails { identical(self, old self) }
  claim if fails Refusal(_) {
    is_short_of_memory() or not (old self).is_valid(call, :change(change))
  }

  claim if succeeds { (old self).is_valid(call, :change(change)) }
  claim if succeeds {
    is_document_after(@documents.get(call), :change(change), (old @documents).get(call))
  }

  claim if (old self).is_current() { @is_current() }
  claim if succeeds and (old self).has_told(call) {
    change.splice() is some(made)
      and @documents.get(call) is some(now)
      and @transcript.is_one_edit_behind(call, now, made)
  }

  // A deletion doesn't depend on how much memory is left.
  claim if change.paragraphs.size == 0 { config.has_memory_for_growth never called }

  open = @documents.get(call) else fail no_such_call(call)
  if change.version != open.version {
    fail Refusal(:wrong_version, "the document is at version {open.version}")
  }

  size = open.paragraphs.size
  splice = change.splice() else fail Refusal(:bad_request, "the range can't end before it starts")
  if splice.end > size {
    fail Refusal(:bad_request, "the range can't end after {size}")
  }

  screen = change.screen else open.schedule.screen.following(splice, size)
  check_screen(screen, size + splice.growth())

  next = offload.run(() => open.edited(splice, change.paragraphs, screen))
  prove @allows_edit(open, change) == (@weight_apart_from(call) + next.weight <= @quotas.weight)
  @check_weight_with(call, next)

  // A deletion only gives memory back, so a full server lets it through.
  if splice.count > 0 { @check_memory_with(call, next.needs) }
  prove if @is_current() { @lexicon is some(lexicon) and next.is_current(lexicon) } by {
    if @lexicon is some(lexicon) {
      document.edit_leaves_it_current(open, next, splice, change.paragraphs.all(), lexicon)
    }
  }

  proof transcript.edit_renumbers_the_facts(open, next, splice, change.paragraphs.all())
  edited = Edited { version: next.version }
  @documents[call] = next
  edited
}

// This takes `document` in place of any that the call has.
fn Session.check_weight_with(self, call: CallId, document: Document) fails Refusal {
  claim succeeds == (@weight_apart_from(call) + document.weight <= @quotas.weight)

  replaced = @documents.get(call)?.weight else 0
  if @documents.map((_, open) => open.weight).sum() - replaced + document.weight > @quotas.weight {
    fail Refusal(:over_quota, "the open documents can't be over {@quotas.weight} bytes in all")
  }
}

// This takes `needs` in place of those of any document that the call has.
fn Session.check_memory_with(self, call: CallId, needs: Needs) fails Refusal {
  claim if fails { is_short_of_memory() }

  var to_come = needs.underlines, report = needs.report
  for other, open in @documents {
    if other == call { continue }
    if open.schedule.next() is not none { to_come += open.needs.underlines }
    report = max(report, open.needs.report)
  }

  memory.check(to_come + @personal_weight(), report)
}

fn Session.personal_weight(self) -> Int { @lexicon?.personal_weight else 0 }

// This leaves room to report on any paragraph that's open, and counts the personal words.
fn Session.check_memory(self, kept: Int = 0) fails Refusal {
  report = @documents.map((_, open) => open.needs.report).max() else 0
  memory.check(kept + @personal_weight(), report)
}

// ## Corrections and personal words

fn one_word(text: Str) -> List<Char> fails Refusal {
  word = text.char_list()
  if not words.is_word(word) { fail Refusal(:bad_request, "that isn't one word") }
  word
}

fn Session.suggest(self, query: Query) -> Corrections {
  claim if succeeds { is_answer(:corrections(result), :suggest(query), @lexicon) }
  claim if succeeds {
    @lexicon is not none and words.is_word(query.word.char_list())
  }

  lexicon = @lexicon else fail no_dictionary()
  word = one_word(query.word)
  offers = offload.attempt(
    @quotas.time_to_suggest,
    () => suggestions.corrections(lexicon, word, query.limit),
  ) else fail Refusal(:busy, "there wasn't the time or the memory to find the corrections")
  Corrections { words: offers.map(offer => Text.from_chars(offer)) }
}

fn Session.add_word(edit self, text: Str) {
  claim if fails { identical(self, old self) }
  claim identical(self, Session { ..old self, lexicon: @lexicon })
  claim if succeeds {
    @lexicon is some(now) and old @lexicon is some(before) and now.extends(before)
  }

  lexicon = @lexicon else fail no_dictionary()
  word = one_word(text)
  if lexicon.personal.has(writing.normalize(word)) { return }
  if lexicon.personal.size >= @quotas.personal_words {
    fail Refusal(:over_quota, "there can be only {@quotas.personal_words} personal words")
  }

  @check_memory()
  edit changed = @lexicon else panic("it was just read")
  changed.add_personal(word)
}

fn Session.withdraw_underlines<E>(edit self, send: fn(CallId, take Reply) fails E)
    fails E | Canceled {
  proved require @is_nearly_current() and every call: CallId { @has_told(call) }

  claim if succeeds { @is_in_step() }
  claim if succeeds {
    every call: CallId { @keeps(call, old self) }
  }

  claim identical(@lexicon, old @lexicon) and @quotas == old @quotas
  claim @transcript.sent.size >= (old @transcript).sent.size

  lexicon = @lexicon else panic("a personal word was just added to it")
  calls = @documents.keys().sorted()
  for at, call in calls {
    invariant every other, open in @documents {
      open.is_nearly_current(lexicon) and (calls[at..].has(other) or open.is_current(lexicon))
    }

    invariant every other: CallId { @has_told(other) }
    invariant every other: CallId { @keeps(other, old self) }

    reporting.withdraw_all(edit @documents[call], call, lexicon, edit @transcript, send)
    proof document.only_withdrawals_are_due(@documents[call], lexicon, lexicon)
  }
}

// The paragraphs are found first, so that a refusal for want of memory changes nothing.
fn Session.remove_word(edit self, call: CallId, text: Str) -> Rechecks {
  proved require @is_current()

  claim if fails { identical(self, old self) }
  claim identical(self, Session { ..old self, lexicon: @lexicon })
  claim if fails Refusal(_) { is_short_of_memory() or not (old self).can_remove(text) }
  claim if succeeds { (old self).can_remove(text) and @has_removed(text, old self) }
  claim if succeeds { @is_current_but_for(result) }

  lexicon = @lexicon else fail no_dictionary()
  word = one_word(text)
  if not lexicon.personal.has(writing.normalize(word)) {
    fail Refusal(:no_such_word, "that isn't a personal word")
  }

  removed = lexicon.with_only(word)
  var rechecks: Rechecks = Map(), underlines = 0
  for other, open in @documents {
    invariant every any_call: CallId {
      if @documents.has(any_call) and not _rest.has(any_call) {
        rechecks.get(any_call) is some(found) and @documents[any_call].has_rechecks(found, removed)
      } else {
        not rechecks.has(any_call)
      }
    }

    waiting = offload.run(() => open.rechecks(removed))
    underlines += memory.needs_of(open.paragraphs, waiting.is_checked).underlines
    rechecks[other] = waiting
  }

  // Otherwise it only gives memory back, so a full server lets it through.
  if underlines > 0 { @check_memory_with(call, Needs { underlines }) }
  edit changed = @lexicon else panic("it was just read")
  changed.remove_personal(word)
  prove every other, open in @documents {
    @lexicon is some(now) and open.is_current_but_for(rechecks[other], now)
  } by {
    if old @lexicon is some(before) and @lexicon is some(after) {
      document.only_rechecks_are_due(open, rechecks[other], before, after, removed)
    }
  }

  rechecks
}

fn Session.restore_underlines<E>(
  edit self,
  take rechecks: Rechecks,
  send: fn(CallId, take Reply) fails E,
) fails E | Canceled {
  proved require @is_current_but_for(rechecks) and every call: CallId { @has_told(call) }

  claim if succeeds { @is_in_step() }
  claim if succeeds {
    every call: CallId { @keeps(call, old self) }
  }

  claim identical(@lexicon, old @lexicon) and @quotas == old @quotas
  claim @transcript.sent.size >= (old @transcript).sent.size

  lexicon = @lexicon else panic("a personal word was just removed from it")
  while next_recheck(rechecks) is some(Turn { call, .. }) {
    invariant @is_current_but_for(rechecks)
    invariant every other: CallId { @has_told(other) }
    invariant every other: CallId { @keeps(other, old self) }

    edit document = @documents[call]
    reporting.report_again(
      edit document,
      edit rechecks[call],
      call,
      lexicon,
      edit @transcript,
      send,
    )
  }
}

// Returns the document to go on with, in the same order as `next_turn`.
fn next_recheck(rechecks: Rechecks) -> Turn? {
  claim if result is some(turn) {
    rechecks.get(turn.call) is some(chosen)
      and chosen.next() is some(paragraph)
      and chosen.screen.distance_to(paragraph) == turn.distance
  }

  claim every call, waiting in rechecks {
    if waiting.next() is some(paragraph) {
      result is some(turn)
        and (turn.distance, turn.call) <= (waiting.screen.distance_to(paragraph), call)
    }
  }

  var best: Turn? = none
  for call, waiting in rechecks {
    distance = waiting.screen.distance_to(waiting.next() else continue)
    if best is some(turn) and (turn.distance, turn.call) < (distance, call) { continue }
    best = Turn { call, distance }
  }

  best
}

// ## Checking

// A document that has a paragraph to check, and how far that is from its screen.
pub data Turn { call: CallId, distance: Int }

// Returns the document to go on with. Of equals, it's the one with the lowest call number.
pub fn Session.next_turn(self) -> Turn? {
  claim if result is some(turn) {
    @documents.get(turn.call) is some(chosen) and chosen.next_distance() == turn.distance
  }

  // **Visible first, in every document.** None is left waiting with a nearer paragraph.
  claim every call, waiting in @documents {
    if waiting.next_distance() is some(distance) {
      result is some(turn) and (turn.distance, turn.call) <= (distance, call)
    }
  }

  claim if result is some(turn) { @has_nothing_nearer(turn.distance) }

  var best: Turn? = none
  for call, document in @documents {
    distance = document.next_distance() else continue
    if best is some(turn) and (turn.distance, turn.call) < (distance, call) { continue }
    best = Turn { call, distance }
  }

  best
}

// Checks one paragraph of the document that `next_turn` chose, and returns its weight.
pub fn Session.take_turn<E>(edit self, turn: Turn, send: fn(CallId, take Reply) fails E) -> Int
    fails E | Canceled {
  proved require @is_in_step() and @next_turn() == turn

  claim if succeeds { @is_in_step() }
  claim suggestions.corrections never called

  // **Visible first.** It reports one paragraph, and no unchecked one was nearer to its screen.
  claim if succeeds {
    (old @documents).get(turn.call) is some(was)
      and was.schedule.next() is some(paragraph)
      and @documents.get(turn.call) is some(now)
      and now.has_advanced(paragraph, was)
      and turn.distance == was.schedule.screen.distance_to(paragraph)
      and (old self).has_nothing_nearer(turn.distance)
  }

  claim identical(@lexicon, old @lexicon) and @quotas == old @quotas
  claim every other: CallId {
    other == turn.call or identical(@documents.get(other), (old @documents).get(other))
  }

  edit document = @documents.get(turn.call) else panic("a turn is for an open document")
  lexicon = @lexicon else panic("an open document has a dictionary")
  reporting.report_next(edit document, turn.call, lexicon, edit @transcript, send)
}
