// The messages on the wire. Each is one line of JSON, with a "type", and the number of the "call"
// that it belongs to. The editor chooses those numbers, so calls can share a connection.
import format { Flat }
import json { Json }
import ./document { Report }
import ./findings { Unit }
import ./paragraphs { Paragraphs }
import ./schedule { Screen }
import ./splice { Splice }

pub const max_line_size = 16 << 20

pub type CallId = u32

pub type ShortText = Text where it.size <= 256
pub type Rules = List<Rule> where it.size <= 50_000
pub type Limit = Int where 1 <= it <= 100

// ## From the editor

pub data Message is Json { call: CallId, request: Flat<Request> }

// What can be large is Frozen, so that it's counted as memory in use, and is never copied.
pub type Request =
  | dictionary(Upload)
  | check(Opening)
  | change(Edit)
  | scroll(Scroll)
  | more(More)
  | close
  | suggest(Query)
  | add_word(PersonalWord)
  | remove_word(PersonalWord)

// `edit` is a reserved word, so that request has another name in the code.
pub Request is Json {
  tag = :member("type")
  change as "edit"
}

// Whether a request begins a call. The others belong to a checking call that's already open.
pub fn Request.starts_call(self) -> Bool {
  match self {
    :dictionary(_) | :check(_) | :suggest(_) | :add_word(_) | :remove_word(_) => true
    :change(_) | :scroll(_) | :more(_) | :close => false
  }
}

pub data Upload is Json {
  stems: Frozen<List<Stem>>,
  prefixes: Frozen<Rules> = Frozen.of([]),
  suffixes: Frozen<Rules> = Frozen.of([]),
}

// Each character of `flags` allows the rules that have it as their flag.
pub data Stem { word: ShortText, flags: ShortText = "" }

pub data Rule {
  flag: Char,
  strip: ShortText = "",
  add: ShortText,
  condition: ShortText = "",
  combines: Bool = true,
}

pub data Opening {
  paragraphs: Paragraphs,
  unit: Unit = :chars,
  screen: Screen = Screen { start: 0, end: 0 },
  credit: u32? = none,  // how many paragraphs to report before waiting for `more`, or else all
}

// The range isn't tested as it's decoded, because a wrong version has to be refused first.
pub data Edit {
  version: Int,
  start: Size,
  end: Size,
  paragraphs: Paragraphs,
  screen: Screen? = none,  // in the new numbers
}

// Returns none if the range ends before it starts.
pub fn Edit.splice(self) -> Splice? {
  claim (result is none) == (@end < @start)
  claim if result is some(splice) {
    splice.start == @start and splice.end == @end and splice.count == @paragraphs.size
  }

  if @end < @start { return none }
  Splice { start: @start, end: @end, count: @paragraphs.size }
}

pub data Scroll { screen: Screen }
pub data More { credit: u32 }
pub data Query { word: ShortText, limit: Limit = 5 }
pub data PersonalWord { word: ShortText }

pub fn decode(line: [u8]) -> Message fails Refusal {
  json.decode_strict<Message>(line) catch e { fail Refusal(:bad_request, e.public_message()) }
}

data Header is Json { call: CallId }

// A line that couldn't be decoded may still say which call it belongs to.
pub fn call_of(line: [u8]) -> CallId? {
  header = json.decode<Header>(line) catch _ { return none }
  header.call
}

// ## From the server

pub type Reply =
  | loaded(Loaded)
  | findings(Report)
  | checked
  | edited(Edited)
  | withdrawn(Report)
  | closed
  | corrections(Corrections)
  | added
  | removed
  | error(Refusal)

pub Reply is Json { tag = :member("type") }

pub data Loaded { stems: Size }
pub data Edited { version: Int }
pub data Corrections { words: List<Text> }
pub data Refusal { code: ErrorCode, message: Text }

pub fn Refusal.new(code: ErrorCode, message: Str) -> Refusal { Refusal { code, message } }

pub type ErrorCode =
  | bad_request
  | no_dictionary
  | documents_open
  | call_in_use
  | no_such_call
  | no_such_word
  | wrong_version
  | over_quota
  | too_long
  | busy

data Envelope is Json { call: CallId?, reply: Flat<Reply> }

// Returns the line for a reply. One that has no call is about the whole connection.
pub fn encode(call: CallId?, take reply: Reply) -> Text {
  json.encode(Envelope { call, reply: Flat(reply) }) + "\n"
}
