// Edits documents on the built server, for the time and the memory that it takes.
import net
import ./dictionaries { cats }
import ./harness { Editor, check, least_memory, paragraphs, with_server }

// An editor with one document, on call 1.
type Typist { editor: Editor, version: Int = 0 }

fn Typist.new(port: net.Port, document: Str) -> Typist {
  var editor = Editor(port, cats)
  _ = editor.open(1, document)
  Typist { editor }
}

// Sends an edit, and returns its first reply.
fn Typist.send(edit self, start: Int, end: Int, added: Str) -> Text {
  @editor.send("edit", 1, "\"version\":{@version},\"start\":{start},\"end\":{end},{added}")
  reply = @editor.read()
  if reply == `{"type":"edited","call":1,"version":` + "{@version + 1}}" { @version += 1 }
  reply
}

fn Typist.replace(edit self, start: Int, end: Int, added: Str) {
  reply = @send(start, end, added)
  check(reply.starts_with(`{"type":"edited"`), "an edit got {reply}")
}

// Together these paragraphs are far more than the server's memory.
fn try_typing_all_day(port: net.Port) {
  var typist = Typist(port, paragraphs("cat", 3))
  added = paragraphs("cat ".repeat(50_000) + "czt", 1)
  findings = `{"type":"findings","call":1,"paragraph":1,"findings":`
    + `[{"start":200000,"end":200003,"word":"czt"}]}`
  for _ in 0..2000 {
    typist.replace(1, 2, added)
    check(typist.editor.read() == findings, "the findings of a replaced paragraph")
    check(typist.editor.read() == `{"type":"checked","call":1}`, "the end of an edit's check")
  }
}

// It's compared with the first check, and not with the clock, since machines differ.
fn try_typing_in_a_book(port: net.Port) {
  text = "cats ".repeat(66) + "dog"
  opened = Clock.monotonic()
  var typist = Typist(port, paragraphs(text, 30_000)), times = List<Duration>()
  first_check = Clock.monotonic() - opened
  for n in 0..101 {
    count = 1 + n % 2
    started = Clock.monotonic()
    typist.replace(n * 290, n * 290 + 1, paragraphs(text, count))
    check(typist.editor.read_until("checked") == count, "the findings of a keystroke")
    times.push(Clock.monotonic() - started)
  }

  median = times.sorted()[50]
  check(median * 30 < first_check, "a keystroke took {median}, and the book {first_check}")
}

// Edits can make a document longer than a line could carry.
fn try_largest_document(port: net.Port) {
  var typist = Typist(port, paragraphs("", 0) + `,"credit":0`)
  grow_to_quota(edit typist, "", 1 << 20, 1 << 19)
  grow_to_quota(edit typist, " ".repeat(960), 1 << 16, 1 << 14)
}

fn grow_to_quota(edit typist: Typist, text: Str, most: Size, step: Size) {
  for _ in 0..most / step { typist.replace(0, 0, paragraphs(text, step)) }
  check(typist.send(0, 0, paragraphs("", 1)).contains("over_quota"), "a paragraph over the quota")
  typist.replace(most / 2, most / 2 + 1, paragraphs(text, 1))
  typist.replace(0, most, paragraphs("", 0))
  check(typist.editor.read_until("checked") == 0, "findings in an empty document")
}

// Each edit has to be made or refused as busy, and the document has to outlast that.
fn try_inserting_until_busy(port: net.Port, text: Str, step: Size) {
  var typist = Typist(port, paragraphs("dog", 1)), added = 0
  loop {
    reply = typist.send(0, 0, paragraphs(text, step))
    if reply.contains(`"call":1,"code":"busy"`) { break }
    check(reply.starts_with(`{"type":"edited"`), "an edit got {reply}")
    _ = typist.editor.read_until("checked")
    added += step
  }

  check(added >= 2 * step, "only {added} paragraphs fit")
  typist.replace(0, added, paragraphs(text, 0))
  _ = typist.editor.read_until("checked")
  typist.replace(0, 0, paragraphs(text, step))
  _ = typist.editor.read_until("checked")
  withdrawal = typist.editor.ask("add_word", 2, "dog")
  check(withdrawal.contains("\"paragraph\":{step},"), "the first underline is kept")
}

fn main() {
  with_server(memory: least_memory, port => try_typing_all_day(port))
  with_server(memory: least_memory, port => try_inserting_until_busy(port, "x ".repeat(500), 4000))
  with_server(port => {
    try_typing_in_a_book(port)
    try_largest_document(port)
  })
}
