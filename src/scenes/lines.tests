// Requests and replies as they are on the wire. They're spelled out here, and not encoded by the
// server's own types, so that a slip in those fails a test.
//
// Unless a test says otherwise, its document is on call 1, and a request about a word is on call 2.
import json

// A screen's start and end, which a test may get wrong on purpose.
pub type Range = (Int, Int)

// Each of `fields` begins with its comma, so that one can be left out.
fn line(kind: Str, call: Int, fields: [Text] = []) -> Text {
  "\{\"type\":\"{kind}\",\"call\":{call}{fields.join("")}}"
}

fn text_field(name: Str, text: Str?) -> Text { ",\"{name}\":{json.quote(text else return "")}" }
fn number_field(name: Str, number: Int?) -> Text { ",\"{name}\":{number else return ""}" }
fn list_field(name: Str, texts: [Text]) -> Text { ",\"{name}\":{json.encode(texts.list())}" }

fn screen_field(screen: Range?) -> Text {
  (start, end) = screen else return ""
  ",\"screen\":\{\"start\":{start},\"end\":{end}}"
}

// ## Requests

pub fn dictionary(fields: Str, call: Int = 1) -> Text { line("dictionary", call, [",{fields}"]) }

pub fn check(
  paragraphs: [Text],
  call: Int = 1,
  screen: Range? = none,
  credit: Int? = none,
  unit: Str? = none,
) -> Text {
  line("check", call, [
    list_field("paragraphs", paragraphs),
    screen_field(screen),
    number_field("credit", credit),
    text_field("unit", unit),
  ])
}

// An `edit`, which is a reserved word.
pub fn change(
  version: Int,
  start: Int,
  end: Int,
  paragraphs: [Text],
  screen: Range? = none,
) -> Text {
  line("edit", 1, [
    number_field("version", version),
    number_field("start", start),
    number_field("end", end),
    list_field("paragraphs", paragraphs),
    screen_field(screen),
  ])
}

pub fn scroll(screen: Range, call: Int = 1) -> Text { line("scroll", call, [screen_field(screen)]) }

pub fn more(credit: Int, call: Int = 1) -> Text {
  line("more", call, [number_field("credit", credit)])
}

pub fn close(call: Int = 1) -> Text { line("close", call) }

pub fn suggest(word: Str, call: Int = 2, limit: Int? = none) -> Text {
  line("suggest", call, [text_field("word", word), number_field("limit", limit)])
}

pub fn add_word(word: Str, call: Int = 2) -> Text {
  line("add_word", call, [text_field("word", word)])
}

pub fn remove_word(word: Str, call: Int = 2) -> Text {
  line("remove_word", call, [text_field("word", word)])
}

// ## Replies

pub const checked = `{"type":"checked","call":1}`
pub const added = `{"type":"added","call":2}`
pub const removed = `{"type":"removed","call":2}`

pub fn loaded(stems: Int) -> Text { line("loaded", 1, [number_field("stems", stems)]) }
pub fn edited(version: Int) -> Text { line("edited", 1, [number_field("version", version)]) }
pub fn closed(call: Int = 1) -> Text { line("closed", call) }

pub fn corrections(words: [Text], call: Int = 2) -> Text {
  line("corrections", call, [list_field("words", words)])
}

// The findings of a paragraph that's just one misspelled word.
pub fn found(paragraph: Int, word: Str) -> Text {
  finding = "\{\"start\":0,\"end\":{word.size},\"word\":\"{word}\"}"
  line("findings", 1, [number_field("paragraph", paragraph), ",\"findings\":[{finding}]"])
}
