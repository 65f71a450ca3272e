// Makes the costliest request of each kind, one at a time, while a server fills up. Each has to be
// carried out or refused as busy, and no editor may lose a document.
import net
import ./dictionaries { cats, dictionary, prolific_dictionary, stems }
import ./harness { Editor, check, least_memory, paragraphs, with_server }

// An editor, and the calls of its open documents.
type Writer { editor: Editor, calls: List<Int> = [] }

// Opens a document without checking it, and returns its call, or none if the server is busy.
fn Writer.open_unchecked(edit self, document: Str) -> Int? {
  call = 10 + @calls.size

  // Without credit, an open document has no reply. So a later request shows that it has got none.
  @editor.send("check", call, document + `,"credit":0`)
  @editor.send_word("suggest", 1, "zzzzzz")
  if @editor.read_unless_busy(call, "corrections") is none {
    _ = @editor.read_until("corrections")
    return none
  }

  @calls.push(call)
  call
}

fn Writer.finish(edit self, call: Int) {
  @editor.send("more", call, `"credit":1000000`)
  _ = @editor.read_until("checked")
}

fn Writer.close_all(edit self) {
  for call in replace(edit @calls, []) { @editor.close(call) }
}

// The most findings that one reply can have.
fn densest_paragraph() -> Text { paragraphs("x ".repeat(1 << 19), 1) }

// The memory may go on reading a request, decoding it, keeping it or checking it.
fn make_costly_requests(edit writer: Writer) {
  writer.editor.send("dictionary", 1, dictionary(stems(1_390_000, flags: "", _ => "")))
  check(writer.editor.read_unless_busy(1, "loaded") is none, "a dictionary that can't fit")

  for document in [paragraphs(" ".repeat(1 << 20), 15), paragraphs(" ".repeat(12), 880_000)] {
    _ = writer.open_unchecked(document)
    writer.close_all()
  }

  for document in [densest_paragraph(), paragraphs("X".repeat(1 << 20), 1)] {
    if writer.open_unchecked(document) is some(call) { writer.finish(call) }
    writer.close_all()
  }
}

// Opens ever smaller documents until a small one is refused, and only then has them checked.
fn Writer.fill(edit self, paragraph: Str, most: Size) {
  var count = most
  while count > most / 16 {
    if @open_unchecked(paragraphs(paragraph, count)) is none { count /= 2 }
  }

  for call in copy @calls { @finish(call) }
}

fn try_before_and_after_filling(port: net.Port, paragraph: Str, most: Size) {
  var writers = List.filled_by(3, _ => Writer { editor: Editor(port, cats) })
  var asker = Editor(port, prolific_dictionary(1000, 0x4e00))  // It has a million forms.
  writers[0].finish(
    writers[0].open_unchecked(densest_paragraph()) else panic("an empty server has room")
  )
  make_costly_requests(edit writers[1])

  writers[2].fill(paragraph, most)
  check(writers[2].calls.size >= 2, "only {writers[2].calls.size} documents fit")
  make_costly_requests(edit writers[1])
  asker.send_word("suggest", 1, "a")
  _ = asker.read_until("corrections")
  writers[0].editor.send_word("add_word", 1, "x")
  if writers[0].editor.read_unless_busy(1, "added") is not none {
    writers[0].editor.send_word("remove_word", 1, "x")
    _ = writers[0].editor.read_unless_busy(1, "removed")
  }

  for edit writer in writers { writer.close_all() }
}

// What each connection keeps for its paragraphs adds up, though no one request is large.
fn try_many_full_editors(port: net.Port) {
  large = dictionary(stems(75_000, flags: "", n => "w{n}"))
  var writers = List.filled_by(15, _ => Writer { editor: Editor(port, cats) })
  for edit writer in writers[..12] {
    writer.editor.send("dictionary", 1, large)
    _ = writer.editor.read_unless_busy(1, "loaded")
    _ = writer.open_unchecked(paragraphs("", 1 << 20))
  }

  for edit writer in writers[12..] {
    for _ in 0..3 {
      _ = writer.open_unchecked(paragraphs(" ".repeat(1 << 20), 15))
    }
  }

  writers[14].fill("x ".repeat(500), 4000)
  _ = writers[13].open_unchecked(paragraphs(" ".repeat(1 << 20), 15))
  for edit writer in writers { writer.close_all() }
}

fn main() {
  for (paragraph, most) in [("x ".repeat(500), 8000), ("x ".repeat(16), 100_000)] {
    with_server(memory: least_memory, port => try_before_and_after_filling(port, paragraph, most))
  }

  with_server(memory: "1G", port => try_many_full_editors(port))
}
