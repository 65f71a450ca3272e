// Removes personal words on the built server, at its limits.
import exec
import json
import net
import settings
import tasks
import ./harness { Editor, cats, check, paragraphs, with_server }

// Sends a request about a word, and returns its first reply.
fn ask(edit editor: Editor, kind: Str, word: Str) -> Text {
  editor.send(kind, 0, "\"word\":\"{word}\"")
  editor.read()
}

const added = `{"type":"added","call":0}`
const removed = `{"type":"removed","call":0}`

fn try_most_words(port: net.Port) {
  var editor = Editor(port, `"stems":[{"word":"the"},{"word":"cat"}]`)
  for n in 0..100_000 { editor.send("add_word", 0, "\"word\":\"w{n}\"") }
  for _ in 0..100_000 { _ = editor.read_until("added") }
  check(ask(edit editor, "add_word", "Zork").contains("over_quota"), "a word over the quota")
  check(ask(edit editor, "remove_word", "w7") == removed, "a removal at the quota")
  check(ask(edit editor, "add_word", "Zork") == added, "a word in place of a removed one")
  check(ask(edit editor, "add_word", "w7").contains("over_quota"), "the removed word, with no room")

  // This would take hours if each removal looked at all the other words.
  for n in 8..100_000 { editor.send("remove_word", 0, "\"word\":\"w{n}\"") }
  for _ in 8..100_000 { check(editor.read() == removed, "one of many removals") }
}

// Underlines take no memory while their word is personal, so more documents fit than could have
// them all back. The removal has to be busy until enough are closed, and lose none of the others.
fn try_filling_memory(port: net.Port, words: Size, count: Size) {
  var editor = Editor(port, cats), open = 0
  check(ask(edit editor, "add_word", "x") == added, "a personal word")
  while open < 12 {
    editor.send("check", open + 1, paragraphs("x ".repeat(words), count))
    if editor.read_unless_busy(open + 1, "checked") is none { break }
    open += 1
  }

  opened = open
  loop {
    editor.send("remove_word", 0, `"word":"x"`)
    if editor.read_unless_busy(0, "removed") is some(findings) {
      check(findings == open * count * words, "the underlines that come back")
      break
    }

    editor.close(open)
    open -= 1
  }

  check(0 < open < opened, "there was room for the underlines of {open} of {opened} documents")
}

fn report(call: Int, paragraph: Int, findings: Str) -> Text {
  `{"type":"findings",` + "\"call\":{call},\"paragraph\":{paragraph},\"findings\":[{findings}]}"
}

fn zork_in(call: Int, paragraph: Int) -> Text {
  report(call, paragraph, `{"start":336,"end":340,"word":"Zork"}`)
}

// The waits are compared with the whole removal's, and not with the clock, since machines differ.
fn try_typing_during_removal(port: net.Port) {
  var editor = Editor(port, `"stems":[{"word":"the"},{"word":"cat"}]`)
  check(ask(edit editor, "add_word", "Zork") == added, "a personal word")
  texts = List.filled_by(3000, n => "the cat ".repeat(42) + if n % 500 == 0 { "Zork" } else { "" })
  for call in 1..=20 {
    editor.send(
      "check",
      call,
      `"screen":{"start":1500,"end":1510},"paragraphs":` + json.encode(texts),
    )
    _ = editor.read_until("checked")
  }

  started = Clock.monotonic()
  editor.send("remove_word", 0, `"word":"Zork"`)
  for call in 1..=20 {
    check(editor.read() == zork_in(call, 1500), "a screen's underline")
  }

  for_screens = Clock.monotonic() - started

  _ = tasks.sleep(20ms - for_screens)
  typed = Clock.monotonic()
  editor.send("edit", 1, `"version":0,"start":1501,"end":1502,"paragraphs":["the cta","the cat"]`)
  typo = report(1, 1501, `{"start":4,"end":7,"word":"cta"}`)
  var replies = List<Text>()
  while not replies.has(typo) { replies.push(editor.read()) }
  for_edit = Clock.monotonic() - typed

  checked = `{"type":"checked","call":1}`
  while not (replies.has(removed) and replies.has(checked)) { replies.push(editor.read()) }
  whole = Clock.monotonic() - started
  check(for_screens * 3 < whole, "the screens took {for_screens} of {whole}")
  check(for_edit * 3 < whole, "the edit took {for_edit} of {whole}")

  // What's reported before `edited` has its old number.
  edited = replies.find(`{"type":"edited","call":1,"version":1}`) else panic("it wasn't edited")
  for call in 1..=20 {
    end = replies.find(if call == 1 { checked } else { removed }) else panic("it was just read")
    for number in [0, 500, 1000, 2000, 2500] {
      moved = number + Int(call == 1 and number > 1500)
      is_back = replies[..edited].has(zork_in(call, number))
        or replies[edited..end].has(zork_in(call, moved))
      check(is_back, "the underline in paragraph {number} of call {call}")
    }
  }

  check(replies.size == 20 * 5 + 5, "there were {replies.size} replies")
}

// The removal is finished, and the last line is ignored since it has no newline.
fn try_half_close_during_removal(port: net.Port) {
  var editor = Editor(port, `"stems":[{"word":"the"},{"word":"cat"}]`)
  check(ask(edit editor, "add_word", "Zork") == added, "a personal word")
  editor.send("check", 1, paragraphs("Zork", 3) + `,"screen":{"start":1,"end":2}`)
  _ = editor.read_until("checked")

  editor.send("remove_word", 2, `"word":"Zork"`)
  editor.socket.add(`{"type":"close","call":1}`)
  Net.shutdown(editor.socket)
  underlines = [1, 2, 0].map(paragraph => report(1, paragraph, `{"start":0,"end":4,"word":"Zork"}`))
  replies = editor.read_to_end()
  check(replies == underlines + [`{"type":"removed","call":2}`], "a half-close got {replies}")
}

// Each removal is well within the limit on computing, and together they're far over it.
fn try_run_of_removals(port: net.Port) {
  var editor = Editor(port, cats)
  for n in 0..200 {
    check(ask(edit editor, "add_word", "w{n}") == added, "a personal word")
  }

  editor.send("check", 1, paragraphs("cats ".repeat(66), 3000))
  _ = editor.read_until("checked")
  for n in 0..200 { editor.send("remove_word", 0, "\"word\":\"w{n}\"") }
  for _ in 0..200 { check(editor.read() == removed, "one of a run of removals") }
}

fn main() {
  port = settings.port("PORT") else panic("PORT isn't set")
  with_server(port, [], [], () => {
    try_typing_during_removal(port)
    try_half_close_during_removal(port)
    try_most_words(port)
  })

  with_server(port, ["--compute-limit", "1s"], [], () => try_run_of_removals(port))

  small_memory = [exec.EnvVar { name: "STET_MEMORY", value: "256M" }]
  for (words, count) in [(500, 3000), (16, 50_000)] {
    with_server(port, [], small_memory, () => try_filling_memory(port, words, count))
  }
}
