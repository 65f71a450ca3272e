// Compares a session with the plain model in model_server.tests.
import runtime
import ./backlog
import ./model_server { Line, Model, Regrets, Step, without_message }
import ./model_words
import ./paragraphs { Paragraph }

type Turns = u8 where it <= 3

// Whether a request has to wait for `removed`.
fn Session.holds_back(self, call: CallId, request: Request) -> Bool {
  @is_removing() and backlog.before_request(self, call, request).is_left_in(self)
}

fn Session.expect_step(edit self, edit model: Model, step: Step) {
  var probe = copy model
  asked = probe.take_step(step)
  expect @holds_back(asked.call, asked.request) == model.holds_back(step)
  while model.holds_back(step) { expect @expect_turn(edit model) }
  exchange = model.take_step(step)
  before = copy self
  var replies = List<Line>()
  @handle(
    exchange.call,
    exchange.request,
    (to, take reply) => replies.push((to, without_message(reply))),
  )
  expect model.without_owed(replies) == exchange.replies
  if replies is [(_, :error(_))] {
    expect @documents == before.documents and @lexicon == before.lexicon
  }
}

// Returns false if there was nothing to check.
fn Session.expect_turn(edit self, edit model: Model) -> Bool {
  var replies = List<Line>()

  // A removal's turn may find nothing to report.
  while replies.is_empty() and @next_turn() is some(turn) {
    _ = @take_turn(turn, (to, take reply) => replies.push((to, reply)))
    replies = model.without_owed(replies)
  }

  expected = model.take_turn()
  expect model.without_owed(replies) == expected
  if replies is [(_, :removed)] { expect not model.is_owed_checked() }
  not replies.is_empty()
}

test "every reply is the model's, whatever is asked and whenever" (
  first: Step,
  dictionary: model_words.Dictionary,
  steps: List<(Step, Turns)>,
) {
  var session = Session(Quotas { documents: 2, personal_words: 3 })
  var model = Model { max_documents: 2, max_personal_words: 3 }
  session.expect_step(edit model, first)
  session.expect_step(edit model, :upload(dictionary))
  for (step, turns) in steps {
    session.expect_step(edit model, step)
    for _ in 0..turns { _ = session.expect_turn(edit model) }
  }

  for call, open in copy session.documents {
    for _ in 0..open.paragraphs.size by 3 { session.expect_step(edit model, :more(call, 3)) }
  }

  while session.expect_turn(edit model) {}
  expect session.documents.all((_, open) => open.schedule.next() is none)
}

test "the underlines that come back are the model's, whatever is typed meanwhile" (
  dictionary: model_words.Dictionary,
  regrets: Regrets,
  turns: Turns,
  meanwhile: Turns,
) {
  var session = Session(), model = Model {}
  for step in [Step.upload(dictionary)] + regrets.steps() {
    session.expect_step(edit model, step)
    is_removing = model.removal is not none
    for _ in 0..if is_removing { meanwhile } else { turns } { _ = session.expect_turn(edit model) }
  }

  while session.expect_turn(edit model) {}
}

// ## Quotas

// Returns the code that a request is refused with, if it is.
fn Session.refuses(edit self, call: CallId, take request: Request) -> protocol.ErrorCode? {
  var code: protocol.ErrorCode? = none
  @handle(call, request, (_, take reply) => {
    if reply is :error(refusal) { code = refusal.code }
  })

  code
}

fn session_with(quotas: Quotas) -> Session {
  var session = Session(quotas)
  expect session.refuses(0, :dictionary(Upload { stems: Frozen.of([]) })) is none
  session
}

test "closing a document makes room for another" {
  var session = session_with(each(Quotas { documents: 2 }, Quotas { weight: 2 * (3 + 64) }))
  check: Request = :check(Opening { paragraphs: Paragraphs(["teh"]) })
  expect session.refuses(1, check) is none
  expect session.refuses(2, check) is none
  expect session.refuses(3, check) == :over_quota
  expect session.refuses(1, :close) is none
  expect session.refuses(3, check) is none
}

fn replacing(version: Int, start: Size, end: Size, texts: [Paragraph]) -> Request {
  :change(Edit { version, start, end, paragraphs: Paragraphs(texts) })
}

test "the quotas apply to a document as an edit would leave it" {
  var session = session_with(Quotas { documents: 2, weight: 3 * (3 + 64) })
  expect session.refuses(1, :check(Opening { paragraphs: Paragraphs(["teh", "cat"]) })) is none
  expect session.refuses(2, :check(Opening { paragraphs: Paragraphs(["teh"]) })) is none

  before = copy session.documents
  expect session.refuses(1, replacing(0, 0, 1, ["tehs"])) == :over_quota
  expect session.refuses(1, replacing(0, 0, 1, ["t", "eh"])) == :over_quota
  expect session.documents == before
  expect session.refuses(1, replacing(0, 0, 1, ["the"])) is none

  // A deletion makes just its own room, for any of the documents.
  expect session.refuses(1, replacing(1, 0, 1, [])) is none
  expect session.refuses(2, replacing(0, 0, 0, ["dogs"])) == :over_quota
  expect session.refuses(2, replacing(0, 0, 0, ["dog"])) is none
}

test "a personal word counts once toward the quota" {
  var session = session_with(Quotas { personal_words: 1 })
  expect session.refuses(1, :add_word(PersonalWord { word: "zork" })) is none
  expect session.refuses(1, :add_word(PersonalWord { word: "zork" })) is none
  expect session.refuses(1, :add_word(PersonalWord { word: "grue" })) == :over_quota
}

test "a server that's short of memory refuses what would add to it, and nothing else" {
  var session = session_with(Quotas {})
  check: Request = :check(Opening { paragraphs: Paragraphs(["teh"]) })
  expect session.refuses(1, check) is none

  runtime.simulate_memory_shortage(true)
  before = copy session.documents
  expect session.refuses(2, check) == :busy
  expect session.refuses(1, replacing(0, 0, 1, ["the"])) == :busy
  expect session.documents == before
  expect session.refuses(2, :add_word(PersonalWord { word: "zork" })) == :busy
  expect session.refuses(2, :suggest(Query { word: "teh" })) is none
  expect session.refuses(1, :more(More { credit: 1 })) is none
  expect session.refuses(1, :scroll(Scroll { screen: Screen { start: 0, end: 1 } })) is none
  expect session.refuses(1, replacing(0, 0, 1, [])) is none
  expect session.refuses(1, :close) is none
  expect session.refuses(2, :dictionary(Upload { stems: Frozen.of([]) })) == :busy
}

test "a removal needs memory only if a reported paragraph has its word" {
  var session = session_with(Quotas {})
  for word in ["teh", "zork"] {
    expect session.refuses(2, :add_word(PersonalWord { word })) is none
  }

  opening = Opening { paragraphs: Paragraphs(["teh", "zork"]), credit: 1 }
  expect session.refuses(1, :check(opening)) is none
  _ = session.take_turn(session.next_turn() else panic("it has credit"), (_, take _reply) => {})

  runtime.simulate_memory_shortage(true)
  before = copy session
  expect session.refuses(2, :remove_word(PersonalWord { word: "teh" })) == :busy
  expect session.documents == before.documents and session.lexicon == before.lexicon
  expect session.refuses(2, :remove_word(PersonalWord { word: "grue" })) == :no_such_word
  expect session.refuses(2, :remove_word(PersonalWord { word: "zork" })) is none
}

test "an edit waits for a removal if there may not be memory for both" {
  var session = session_with(Quotas {})
  expect session.refuses(2, :add_word(PersonalWord { word: "teh" })) is none
  expect session.refuses(1, :check(Opening { paragraphs: Paragraphs(["teh"]) })) is none
  _ = session.take_turn(session.next_turn() else panic("it's unchecked"), (_, take _reply) => {})
  expect session.refuses(2, :remove_word(PersonalWord { word: "teh" })) is none
  expect not session.holds_back(1, replacing(0, 0, 0, ["the"]))

  runtime.simulate_memory_shortage(true)
  expect session.holds_back(1, replacing(0, 0, 0, ["the"]))
  expect not session.holds_back(1, replacing(0, 0, 1, []))
}

test "the needs of the open documents leave out the underlines of those that are checked" {
  var session = session_with(Quotas {})
  expect session.refuses(1, :check(Opening { paragraphs: Paragraphs(["teh zork"]) })) is none
  expect session.refuses(2, :check(Opening { paragraphs: Paragraphs(["teh"]) })) is none
  (long, short) = (session.documents[1].needs, session.documents[2].needs)
  expect session.needs_of_documents()
    == Needs { underlines: long.underlines + short.underlines, report: long.report }
  expect session.needs_of_documents(except: 1) == short

  _ = session.take_turn(session.next_turn() else panic("it's unchecked"), (_, take _reply) => {})
  expect session.needs_of_documents() == Needs { underlines: short.underlines, report: long.report }
}
