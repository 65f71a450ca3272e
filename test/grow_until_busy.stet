// Gives a server with little memory ever more of one thing: editors, stems, rules or documents. It
// has to say `busy` in the end, but not too soon. Edits and removals do this in their own scripts.
import net
import ./dictionaries { cats, dictionary, rules, stems }
import ./harness { Editor, check, least_memory, paragraphs, with_server }

// Four editors keep within their quotas, but together they ask for more memory than there is.
fn try_opening_until_busy(port: net.Port, document: Str) {
  var editors = List.filled_by(4, _ => Editor(port, cats)), opened = 0
  while editors[opened % 4].open_unless_busy(opened, document) is not none { opened += 1 }
  check(opened >= 6, "only {opened} documents fit")

  // Nobody has lost a document, and closing them makes room.
  for call in 0..opened { editors[call % 4].close(call) }

  check(editors[0].open_unless_busy(1, document) is not none, "room after documents are closed")
}

// Each is nearly as long as a line can be, and is all misspellings.
fn try_long_documents(port: net.Port, word: Str, count: Size) {
  paragraph_count = 14_000
  var editor = Editor(port, `"stems":[{"word":"cat"}]`), checked = List<Int>()
  document = paragraphs("{word} ".repeat(count), paragraph_count)
  for call in 1..=4 {
    findings = editor.open_unless_busy(call, document) else continue
    check(findings == paragraph_count * count, "the findings of call {call}")
    checked.push(call)
  }

  check(checked.has(1), "the first document is checked")
  for call in checked { editor.close(call) }
}

// Uploads ever larger dictionaries, until one is refused.
fn try_growing_dictionary(port: net.Port, of_size: fn(Size) -> Text) {
  var editor = Editor(port, cats), size: Size = 1000
  loop {
    editor.send("dictionary", 1, of_size(size))
    reply = editor.read()
    if reply.contains(`"call":1,"code":"busy"`) { break }
    check(reply.contains(`"loaded"`), "a dictionary of {size} got {reply}")
    size += size / 2
  }

  check(size > 10_000, "a dictionary of only {size} was refused")
  answer = editor.ask("suggest", 1, "a")
  check(answer.contains(`"corrections"`), "corrections after a dictionary is refused")
}

fn numbered_stems(count: Size, length: Size) -> Text {
  dictionary(stems(count, n => "w{n.zero_pad(length)}"))
}

fn longest_conditions(count: Size) -> Text {
  half = rules(count / 2, condition: "x".repeat(32), n => "{n}")
  dictionary("", prefixes: half, suffixes: half)
}

fn try_too_many_editors(port: net.Port) {
  var editors = List.filled_by(4, _ => Editor(port, cats))
  var late = Editor.connect(port)
  late.send("dictionary", 0, cats)
  check(late.read().starts_with(`{"type":"error","code":"busy"`), "an editor that doesn't fit")
  for edit editor in editors {
    check(editor.open_unless_busy(1, paragraphs("dog", 1)) is not none, "one that did")
  }
}

fn main() {
  with_server(memory: least_memory, port => try_too_many_editors(port))
  with_server(
    memory: least_memory,
    port => try_growing_dictionary(port, size => numbered_stems(size, 6)),
  )
  with_server(
    memory: least_memory,
    port => try_growing_dictionary(port, size => numbered_stems(size, 255)),
  )
  with_server(memory: least_memory, port => try_growing_dictionary(port, longest_conditions))

  // The memory may go on text, on a few long lines, on underlines, or on tiny paragraphs.
  text = "cats".pad_end(1000)
  for document in [
    paragraphs(text, 1000),
    paragraphs(text, 16_000),
    paragraphs("x ".repeat(500), 500),
    paragraphs("x", 50_000),
  ] {
    with_server(memory: least_memory, port => try_opening_until_busy(port, document))
  }

  with_server(memory: least_memory, port => try_long_documents(port, "dog", 250))
  with_server(memory: "512M", port => try_long_documents(port, "x", 500))
}
