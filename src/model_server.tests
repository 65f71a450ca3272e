// A plain model of one connection, which says exactly what replies each request gets. It works a
// paragraph's findings out afresh each time, and calls none of the server's code.
import ./document { Report }
import ./findings { Finding, Unit }
import ./model_words { Capitals, Dictionary, Encoding, Word }
import ./paragraphs { Paragraph, Paragraphs }
import ./protocol {
  CallId, Corrections, Edit, Edited, ErrorCode, Loaded, More, PersonalWord, Opening, Query, Refusal,
  Reply, Request, Scroll,
}
import ./schedule { Screen }

// A word to type. Random ones would seldom be known, or be underlined when they're added.
type Choice = fresh(Word) | known(u8) | in_document(u8)

type Typed { choice: Choice, capitals: Capitals, encoding: Encoding }
type Passage = List<List<Typed>> where it.size <= 5 and it.all(words => words.size <= 4)
type Call = u32 where it <= 2
type Few = u32 where it <= 3

// A screen that's inside its document, or else ends just past it.
type Place = inside(u8, Few) | outside

// An edit to one of the open documents, if there are any. Most have no fault.
type Change { tab: u8, from: u8, removed: Few, passage: Passage, place: Place?, fault: u8 }

type WordRequest = suggest | add_word | remove_word

pub type Step =
  | upload(Dictionary)
  | upload_broken
  | open(Call, Passage, Place, Unit, Few?)
  | change(Change)
  | scroll(Call, Place)
  | more(Call, Few)
  | close(Call)
  | suggest(Typed, Few)
  | add_word(Typed)
  | remove_word(Typed)
  | take_back(u8, Encoding)  // a `remove_word` for one of the personal words, if there are any
  | on_open_call(Typed, WordRequest)  // with the number of a checking call
  | not_a_word(WordRequest)

// Random steps seldom remove a word that an open document has. These open two documents, add some
// of their words, edit them, and then take the words back while they go on typing and scrolling.
pub type Regrets {
  documents: [(Passage, u8, Unit, Few?); 2],
  words: [(u8, Capitals, Encoding); 4],
  change: Change,
  meanwhile: [(Change?, u8?); 4],
}

pub fn Regrets.steps(self) -> List<Step> {
  var steps = List<Step>()
  for call, (passage, top, unit, credit) in @documents {
    steps.push(:open(Call(call), passage, :inside(top, 1), unit, credit))
  }

  for (n, capitals, encoding) in @words {
    steps.push(:add_word(Typed { choice: :in_document(n), capitals, encoding }))
  }

  steps.push(:change(@change))
  for at, (n, _, encoding) in @words {
    steps.push(:take_back(n, encoding))
    if @meanwhile[at].0 is some(change) { steps.push(:change(change)) }
    if @meanwhile[at].1 is some(top) { steps.push(:scroll(Call(at % 2), :inside(top, 1))) }
  }

  steps
}

// A reply and its call. An error's message is left empty.
pub type Line = (CallId, Reply)

pub fn without_message(reply: Reply) -> Reply {
  if reply is :error(refusal) { :error(Refusal(refusal.code, "")) } else { reply }
}

pub data Exchange { call: CallId, request: Request, replies: List<Line> }

// A word as the model knows it, and as it's sent.
type Written { plain: Text, sent: Text }

type Tab {
  paragraphs: List<List<Written>>,
  screen: Screen,
  unit: Unit,
  credit: Int?,
  reported: Set<Int> = Set(),
  version: Int = 0,
  stale: Set<Int> = Set(),        // reported, and lacking an underline on a removed word
  is_owed_checked: Bool = false,  // sometime before `removed`
}

type Removal { has_edit: Bool = false }

pub data Model {
  max_documents: Size = 1000,
  max_personal_words: Size = 100_000,
  forms: Set<Text>? = none,
  personal: Set<Text> = Set(),
  tabs: Map<CallId, Tab> = Map(),
  removal: Removal? = none,
}

const spare_call = 9
const separator = " '😀"

fn Model.known(self) -> Set<Text> { @personal.union(@forms else Set()) }

fn Model.write(self, typed: Typed) -> Written {
  (words, n) = match typed.choice {
    :fresh(word) => (List.filled(1, word.text()), u8(0))
    :known(n) => (@known().keys().filter(model_words.is_word), n)
    :in_document(n) =>
      (@tabs.values().flat_map(tab => tab.paragraphs.flat_map(p => p.map(w => w.plain))), n)
  }

  plain = typed.capitals.apply(if words.is_empty() { "ab" } else { words[Int(n) % words.size] })
  Written { sent: typed.encoding.apply(plain), plain }
}

fn Place.screen(self, paragraph_count: Size) -> Screen {
  :inside(from, size) = self else return Screen { start: 0, end: paragraph_count + 1 }
  start = Int(from) % (paragraph_count + 1)
  Screen { start, end: min(start + size, paragraph_count) }
}

fn Tab.findings(self, paragraph: Int, known: Set<Text>) -> List<Finding> {
  accepted = model_words.spellings_of(known)
  var findings = List<Finding>(), before = ""
  for word in @paragraphs[paragraph] {
    if not accepted.has(word.plain) {
      findings.push(Finding {
        start: @size_of(before),
        end: @size_of(before + word.sent),
        word: word.sent,
      })
    }

    before += word.sent + separator
  }

  findings
}

fn Tab.size_of(self, text: Str) -> Int {
  match @unit {
    :chars => text.char_count()
    :utf8 => text.size
    :utf16 => text.to_utf16().size
  }
}

// ## Requests

fn answered(call: CallId, take request: Request, take reply: Reply?) -> Exchange {
  Exchange { call, request, replies: if reply is some(answer) { [(call, answer)] } else { [] } }
}

fn refused(call: CallId, take request: Request, code: ErrorCode) -> Exchange {
  answered(call, request, :error(Refusal(code, "")))
}

// Whether a step has to wait for `removed`.
pub fn Model.holds_back(self, step: Step) -> Bool {
  @removal is not none and match step {
    :change(_) => @tabs.is_empty()
    :scroll(call, _) | :more(call, _) => not @tabs.has(call)
    else => true
  }
}

// Carries out a step, and returns the request for it and the replies that it has to get.
pub fn Model.take_step(edit self, step: Step) -> Exchange {
  match step {
    :upload(dictionary) => {
      request: Request = :dictionary(dictionary.upload())
      if not @tabs.is_empty() { return refused(spare_call, request, :documents_open) }
      @forms = dictionary.forms()
      answered(spare_call, request, :loaded(Loaded { stems: dictionary.upload().stems.size }))
    }
    :upload_broken => {
      broken = protocol.Upload {
        stems: Frozen.of([]),
        suffixes: Frozen.of([protocol.Rule { flag: 'x', add: "", condition: "[a" }]),
      }

      refused(
        spare_call,
        :dictionary(broken),
        if @tabs.is_empty() { :bad_request } else { :documents_open },
      )
    }
    :open(call, typed, place, unit, credit) => {
      paragraphs = typed.map(words => words.map(word => @write(word)))
      @open(call, paragraphs, place.screen(paragraphs.size), unit, credit)
    }
    :change(change) => @change(change)
    :scroll(call, place) => {
      screen = place.screen(@tabs.get(call)?.paragraphs.size else 0)
      request: Request = :scroll(Scroll { screen })
      edit tab = @tabs.get(call) else return refused(call, request, :no_such_call)
      if place is :outside { return refused(call, request, :bad_request) }
      tab.screen = screen
      answered(call, request, none)
    }
    :more(call, credit) => {
      request: Request = :more(More { credit })
      edit tab = @tabs.get(call) else return refused(call, request, :no_such_call)
      tab.credit = tab.credit.map(left => left + credit)
      answered(call, request, none)
    }
    :close(call) => {
      if @tabs.swap_remove(call) is none { return refused(call, :close, :no_such_call) }
      answered(call, :close, :closed)
    }
    :suggest(typed, limit) => @suggest(@write(typed), Int(limit) + 1)
    :add_word(typed) => @add_word(@write(typed))
    :remove_word(typed) => @remove_word(@write(typed))
    :take_back(n, encoding) => {
      plain = if @personal.is_empty() { "ab" } else { @personal.keys()[Int(n) % @personal.size] }
      @remove_word(Written { sent: encoding.apply(plain), plain })
    }
    :on_open_call(typed, kind) => {
      call = @tabs.keys().first() else return @add_word(@write(typed))
      refused(call, word_request(@write(typed).sent, kind), :call_in_use)
    }
    :not_a_word(kind) => {
      code: ErrorCode = if @forms is none { :no_dictionary } else { :bad_request }
      refused(spare_call, word_request("a b", kind), code)
    }
  }
}

fn word_request(word: Str, kind: WordRequest) -> Request {
  match kind {
    :suggest => :suggest(Query { word })
    :add_word => :add_word(PersonalWord { word })
    :remove_word => :remove_word(PersonalWord { word })
  }
}

fn as_sent(paragraphs: [List<Written>]) -> Paragraphs {
  Paragraphs(paragraphs.map(words => Paragraph(words.map(word => word.sent).join(separator))))
}

fn Model.open(
  edit self,
  call: CallId,
  paragraphs: [List<Written>],
  screen: Screen,
  unit: Unit,
  credit: u32?,
) -> Exchange {
  request: Request = :check(Opening { paragraphs: as_sent(paragraphs), unit, screen, credit })
  if @tabs.has(call) { return refused(call, request, :call_in_use) }
  if @forms is none { return refused(call, request, :no_dictionary) }
  if screen.end > paragraphs.size { return refused(call, request, :bad_request) }
  if @tabs.size == @max_documents { return refused(call, request, :over_quota) }
  @tabs[call] = Tab { paragraphs, screen, unit, credit: credit.map(n => Int(n)) }
  answered(call, request, if paragraphs.is_empty() { :checked } else { none })
}

fn Model.change(edit self, change: Change) -> Exchange {
  added = change.passage.map(words => words.map(word => @write(word)))
  if @tabs.is_empty() {
    nowhere = Edit { version: 0, start: 0, end: 0, paragraphs: as_sent(added) }
    return refused(spare_call, :change(nowhere), :no_such_call)
  }

  call = @tabs.keys()[Int(change.tab) % @tabs.size]
  edit tab = @tabs[call]
  size = tab.paragraphs.size
  start = Int(change.from) % (size + 1)
  end = min(start + change.removed, size)
  screen = change.place.map(place => place.screen(size - (end - start) + added.size))
  asked = Edit { version: tab.version, start, end, paragraphs: as_sent(added), screen }

  (faulty, code): (Edit, ErrorCode?) = match change.fault % 16 {
    1 => (Edit { ..asked, version: tab.version - 1 }, :wrong_version)
    2 => (Edit { ..asked, version: tab.version + 1, start: size + 1 }, :wrong_version)
    3 => (Edit { ..asked, start: end + 1 }, :bad_request)
    4 => (Edit { ..asked, end: size + 1 }, :bad_request)
    else => (asked, if change.place is :outside { :bad_request } else { none })
  }

  if code is some(reason) { return refused(call, :change(faulty), reason) }

  tab.replace(start, end, added)
  if screen is some(given) { tab.screen = given }
  var replies: List<Line> = [(call, :edited(Edited { version: tab.version }))]
  if edit @removal is some(removal) { removal.has_edit = true }
  Exchange { call, request: :change(asked), replies: replies + @ending_of(call) }
}

fn renumbered(paragraphs: Set<Int>, start: Size, end: Size, shift: Int) -> Set<Int> {
  stay = paragraphs.keys().filter(at => at < start or at >= end)
  Set.of(stay.map(at => if at < start { at } else { at + shift }))
}

fn Tab.replace(edit self, start: Size, end: Size, added: [List<Written>]) {
  shift = added.size - (end - start)
  @version += 1
  @paragraphs = @paragraphs[..start] + added + @paragraphs[end..]
  @reported = renumbered(@reported, start, end, shift)
  @stale = renumbered(@stale, start, end, shift)

  var top = @screen.start
  if top > start and top >= end {
    top += shift
  } else if top > start + added.size {
    top = start + added.size
  }

  @screen = Screen { start: top, end: min(top + @screen.end - @screen.start, @paragraphs.size) }
}

fn Model.suggest(self, word: Written, limit: protocol.Limit) -> Exchange {
  request: Request = :suggest(Query { word: word.sent, limit })
  if @forms is none { return refused(spare_call, request, :no_dictionary) }
  words = model_words.corrections(@known(), word.plain).first_items(limit).list()
  answered(spare_call, request, :corrections(Corrections { words }))
}

fn Model.add_word(edit self, word: Written) -> Exchange {
  request: Request = :add_word(PersonalWord { word: word.sent })
  if @forms is none { return refused(spare_call, request, :no_dictionary) }
  if @personal.size == @max_personal_words and not @personal.has(word.plain) {
    return refused(spare_call, request, :over_quota)
  }

  known_before = @known()
  @personal.add(word.plain)
  var replies = List<Line>()
  for call in @tabs.keys().sorted() {
    tab = @tabs[call]
    for paragraph in tab.reported.keys().sorted() {
      remaining = tab.findings(paragraph, @known())
      findings = tab.findings(paragraph, known_before).filter(found => not remaining.has(found))
      if not findings.is_empty() {
        replies.push((call, :withdrawn(Report { paragraph, findings })))
      }
    }
  }

  replies.push((spare_call, :added))
  Exchange { call: spare_call, request, replies }
}

fn Model.remove_word(edit self, word: Written) -> Exchange {
  request: Request = :remove_word(PersonalWord { word: word.sent })
  if @forms is none { return refused(spare_call, request, :no_dictionary) }
  known_before = @known()
  if not @personal.swap_remove(word.plain) { return refused(spare_call, request, :no_such_word) }

  known = @known()
  for _, edit tab in @tabs {
    tab.stale = tab.reported.filter(at => tab.findings(at, known) != tab.findings(at, known_before))
  }

  @removal = Removal {}
  answered(spare_call, request, none)
}

// ## Checking

// The nearest goes first, then the lowest call, and then the one that isn't above its screen.
type Rank = (Int, CallId, Bool, Size)

fn Tab.rank(self, call: CallId, at: Size) -> Rank {
  distance = max(0, max(@screen.start - at, at + 1 - @screen.end))
  (distance, call, at < @screen.start, at)
}

// Returns the next replies, or none if there's nothing to do.
pub fn Model.take_turn(edit self) -> List<Line> {
  var waiting = List<Rank>(), stale = List<Rank>()
  for call, tab in @tabs {
    for at in 0..tab.paragraphs.size {
      if tab.stale.has(at) { stale.push(tab.rank(call, at)) }
      if tab.credit != 0 and not tab.reported.has(at) { waiting.push(tab.rank(call, at)) }
    }
  }

  removal = @removal else return @report(waiting.min() else return [])
  if waiting.filter(rank => rank.0 == 0).min() is some(next) { return @report(next) }
  if stale.filter(rank => rank.0 == 0).min() is some(next) { return @report(next) }
  if removal.has_edit and waiting.min() is some(next) { return @report(next) }
  if stale.min() is some(next) { return @report(next) }
  @removal = none
  [(spare_call, :removed)]
}

fn Model.report(edit self, rank: Rank) -> List<Line> {
  (_, call, _, paragraph) = rank
  findings = @tabs[call].findings(paragraph, @known())
  replies: List<Line> = [(call, :findings(Report { paragraph, findings }))]
  edit tab = @tabs[call]
  if tab.stale.swap_remove(paragraph) { return replies }
  tab.reported.add(paragraph)
  tab.credit = tab.credit.map(left => left - 1)
  replies + @ending_of(call)
}

// Returns `checked` if it's due at once. During a removal, it's only owed.
fn Model.ending_of(edit self, call: CallId) -> List<Line> {
  edit tab = @tabs[call]
  is_reported = tab.reported.size == tab.paragraphs.size
  tab.is_owed_checked = is_reported and @removal is not none
  if is_reported and @removal is none { [(call, :checked)] } else { [] }
}

// Takes any `checked` that's owed out of some replies. One that comes before its document has all
// its underlines back stays in, and so differs from the model's replies.
pub fn Model.without_owed(edit self, replies: [Line]) -> List<Line> {
  var rest = List<Line>()
  for (call, reply) in replies {
    if reply is :checked
        and edit @tabs.get(call) is some(tab)
        and tab.is_owed_checked
        and tab.stale.is_empty() {
      tab.is_owed_checked = false
    } else {
      rest.push((call, reply))
    }
  }

  rest
}

pub fn Model.is_owed_checked(self) -> Bool { @tabs.any((_, tab) => tab.is_owed_checked) }
