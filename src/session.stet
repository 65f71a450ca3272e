// All that the server knows about one editor, and what each of its requests does.
import tasks
import ./document { Document, Report }
import ./lexicon { Lexicon }
import ./offload { Canceled }
import ./protocol {
  CallId, Corrections, Loaded, More, NewWord, Opening, Query, Refusal, Reply, Request, Scroll,
  Upload,
}
import ./schedule { Screen }
import ./suggestions
import ./upload
import ./words

pub type Session {
  lexicon: Lexicon? = none,
  documents: Map<CallId, Document> = Map(),  // by the number of their checking call
}

pub fn Session.new() -> Session { Session {} }

// Carries out a request, and passes its replies to `send`. A refused request changes nothing.
pub fn Session.handle<E>(
  edit self,
  call: CallId,
  take request: Request,
  send: fn(CallId, take Reply) fails E,
) fails E | Canceled {
  reply = @run(call, request) catch Refusal(refusal) { :error(refusal) }
  if reply is :added { @withdraw_underlines(send) }
  if reply is some(answer) { send(call, answer) }
}

fn Session.run(edit self, call: CallId, take request: Request) -> Reply? {
  // Corrections are computed only when they're asked for.
  claim if request is not :suggest(_) { suggestions.corrections never called }

  if request.starts_call() and @documents.has(call) {
    fail Refusal(:call_in_use, "call {call} is checking a document")
  }

  match take request {
    :dictionary(uploaded) => :loaded(@load(uploaded))
    :check(opening) => @open(call, opening)
    :scroll(Scroll { screen }) => {
      edit document = @documents.get(call) else fail no_such_call(call)
      check_screen(screen, document.paragraphs.size)
      document.scroll(screen)
      none
    }
    :more(More { credit }) => {
      edit document = @documents.get(call) else fail no_such_call(call)
      document.add_credit(credit)
      none
    }
    :close => {
      _ = @documents.swap_remove(call) else fail no_such_call(call)
      :closed
    }
    :suggest(query) => :corrections(@suggest(query))
    :add_word(NewWord { word }) => {
      @add_word(word)
      :added
    }
  }
}

fn no_dictionary() -> Refusal { Refusal(:no_dictionary, "upload a dictionary first") }

fn no_such_call(call: CallId) -> Refusal {
  Refusal(:no_such_call, "call {call} isn't checking a document")
}

fn Session.load(edit self, uploaded: Upload) -> Loaded {
  // Their underlines would be out of date.
  if not @documents.is_empty() { fail Refusal(:documents_open, "close every document first") }

  dictionary = offload.run(() => Frozen.of(upload.load(uploaded)))
  @lexicon = Lexicon(dictionary, @lexicon?.personal else Set())
  Loaded { stems: uploaded.stems.size }
}

fn check_screen(screen: Screen, paragraph_count: Size) fails Refusal {
  if screen.end > paragraph_count {
    fail Refusal(:bad_request, "the screen can't end after {paragraph_count}")
  }
}

fn Session.open(edit self, call: CallId, take opening: Opening) -> Reply? fails Refusal {
  if @lexicon is none { fail no_dictionary() }
  Opening { paragraphs, unit, screen, credit } = take opening
  check_screen(screen, paragraphs.size)

  is_empty = paragraphs.is_empty()
  @documents[call] = Document(paragraphs, unit, screen, credit.map(n => Size(n)))
  if is_empty { :checked } else { none }
}

// ## Corrections and personal words

fn one_word(text: Str) -> List<Char> fails Refusal {
  word = text.char_list()
  if not words.is_word(word) { fail Refusal(:bad_request, "that isn't one word") }
  word
}

fn Session.suggest(self, query: Query) -> Corrections {
  lexicon = @lexicon else fail no_dictionary()
  word = one_word(query.word)
  offers = offload.run(() => suggestions.corrections(lexicon, word, query.limit))
  Corrections { words: offers.map(offer => Text.from_chars(offer)) }
}

fn Session.add_word(edit self, word: Str) {
  edit lexicon = @lexicon else fail no_dictionary()
  lexicon.add_personal(one_word(word))
}

fn Session.withdraw_underlines<E>(edit self, send: fn(CallId, take Reply) fails E)
    fails E | Canceled {
  lexicon = @lexicon else panic("a personal word was just added to it")
  for call in @documents.keys().sorted() {
    edit document = @documents[call]
    for paragraph in 0..document.paragraphs.size {
      findings = document.withdraw(paragraph, lexicon)
      if not findings.is_empty() { send(call, :withdrawn(Report { paragraph, findings })) }
      if not tasks.yield_now() { fail Canceled {} }
    }
  }
}

// ## Checking

// A document that has a paragraph to check, and how far that is from its screen.
pub data Turn { call: CallId, distance: Int }

// Returns the document to go on with. Of equals, it's the one with the lowest call number.
pub fn Session.next_turn(self) -> Turn? {
  claim if result is some(turn) {
    @documents.get(turn.call) is some(chosen) and chosen.next_distance() == turn.distance
  }

  // **Visible first, in every document.** None is left waiting with a nearer paragraph.
  claim every _, waiting in @documents {
    if waiting.next_distance() is some(distance) {
      result is some(turn) and turn.distance <= distance
    }
  }

  var best: Turn? = none
  for call, document in @documents {
    distance = document.next_distance() else continue
    if best is some(turn) and (turn.distance, turn.call) < (distance, call) { continue }
    best = Turn { call, distance }
  }

  best
}

// Checks one paragraph of the document that `next_turn` chose, and returns its size in bytes.
pub fn Session.take_turn<E>(edit self, turn: Turn, send: fn(CallId, take Reply) fails E) -> Size
    fails E | Canceled {
  edit document = @documents.get(turn.call) else panic("a turn is for an open document")
  report = document.check_next(@lexicon else panic("an open document has a dictionary"))
  size = document.paragraphs[report.paragraph].size
  send(turn.call, :findings(report))
  if document.schedule.next() is none { send(turn.call, :checked) }
  size
}
