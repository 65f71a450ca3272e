// Opens long documents one at a time, until the built server has no memory for more.
import exec
import net
import settings
import ./harness { Editor, check, paragraphs, with_server }

const paragraph_count = 14_000

fn try_four_documents(port: net.Port, word: Str, count: Size) {
  var editor = Editor(port, `"stems":[{"word":"cat"}]`), checked = List<Int>()
  document = paragraphs("{word} ".repeat(count), paragraph_count)
  for call in 1..=4 {
    editor.send("check", call, document)
    findings = editor.read_unless_busy(call, "checked") else continue
    check(findings == paragraph_count * count, "the findings of call {call}")
    checked.push(call)
  }

  check(checked.has(1), "the first document is checked")
  for call in checked { editor.close(call) }
}

fn main() {
  port = settings.port("PORT") else panic("PORT isn't set")
  small = [exec.EnvVar { name: "STET_MEMORY", value: "256M" }]
  larger = [exec.EnvVar { name: "STET_MEMORY", value: "512M" }]
  with_server(port, [], small, () => try_four_documents(port, "dog", 250))
  with_server(port, [], larger, () => try_four_documents(port, "x", 500))
}
