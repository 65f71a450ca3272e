// Opens long documents one at a time, until the built server has no memory for more.
import net
import ./harness { Editor, check, least_memory, paragraphs, with_server }

const paragraph_count = 14_000

fn try_four_documents(port: net.Port, word: Str, count: Size) {
  var editor = Editor(port, `"stems":[{"word":"cat"}]`), checked = List<Int>()
  document = paragraphs("{word} ".repeat(count), paragraph_count)
  for call in 1..=4 {
    findings = editor.open_unless_busy(call, document) else continue
    check(findings == paragraph_count * count, "the findings of call {call}")
    checked.push(call)
  }

  check(checked.has(1), "the first document is checked")
  for call in checked { editor.close(call) }
}

fn main() {
  with_server(memory: least_memory, port => try_four_documents(port, "dog", 250))
  with_server(memory: "512M", port => try_four_documents(port, "x", 500))
}
