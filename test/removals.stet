// Removes personal words on the built server, at its limits.
import exec
import net
import settings
import ./harness { Editor, cats, check, paragraphs, with_server }

// Sends a request about a word, and returns its first reply.
fn ask(edit editor: Editor, kind: Str, word: Str) -> Text {
  editor.send(kind, 0, "\"word\":\"{word}\"")
  editor.read()
}

const added = `{"type":"added","call":0}`
const removed = `{"type":"removed","call":0}`

fn try_most_words(port: net.Port) {
  var editor = Editor(port, `"stems":[{"word":"the"},{"word":"cat"}]`)
  for n in 0..100_000 { editor.send("add_word", 0, "\"word\":\"w{n}\"") }
  for _ in 0..100_000 { _ = editor.read_until("added") }
  check(ask(edit editor, "add_word", "Zork").contains("over_quota"), "a word over the quota")
  check(ask(edit editor, "remove_word", "w7") == removed, "a removal at the quota")
  check(ask(edit editor, "add_word", "Zork") == added, "a word in place of a removed one")
  check(ask(edit editor, "add_word", "w7").contains("over_quota"), "the removed word, with no room")

  // This would take hours if each removal looked at all the other words.
  for n in 8..100_000 { editor.send("remove_word", 0, "\"word\":\"w{n}\"") }
  for _ in 8..100_000 { check(editor.read() == removed, "one of many removals") }
}

// Underlines take no memory while their word is personal, so more documents fit than could have
// them all back. The removal has to be busy until enough are closed, and lose none of the others.
fn try_filling_memory(port: net.Port, words: Size, count: Size) {
  var editor = Editor(port, cats), open = 0
  check(ask(edit editor, "add_word", "x") == added, "a personal word")
  while open < 12 {
    editor.send("check", open + 1, paragraphs("x ".repeat(words), count))
    if editor.read_unless_busy(open + 1, "checked") is none { break }
    open += 1
  }

  opened = open
  loop {
    editor.send("remove_word", 0, `"word":"x"`)
    if editor.read_unless_busy(0, "removed") is some(findings) {
      check(findings == open * count * words, "the underlines that come back")
      break
    }

    editor.close(open)
    open -= 1
  }

  check(0 < open < opened, "there was room for the underlines of {open} of {opened} documents")
}

fn main() {
  port = settings.port("PORT") else panic("PORT isn't set")
  with_server(port, [], [], () => try_most_words(port))

  small_memory = [exec.EnvVar { name: "STET_MEMORY", value: "256M" }]
  for (words, count) in [(500, 3000), (16, 50_000)] {
    with_server(port, [], small_memory, () => try_filling_memory(port, words, count))
  }
}
