// Removes personal words on the built server, at its limits.
import json
import net
import tasks
import ./dictionaries { cats, the_and_cat }
import ./harness { Editor, added, check, least_memory, paragraphs, with_server }

const removed = `{"type":"removed","call":0}`

fn try_most_words(port: net.Port) {
  var editor = Editor(port, the_and_cat)
  editor.add_numbered_words(100_000)
  check(editor.ask("add_word", 0, "Zork").contains("over_quota"), "a word over the quota")
  check(editor.ask("remove_word", 0, "w7") == removed, "a removal at the quota")
  check(editor.ask("add_word", 0, "Zork") == added, "a word in place of a removed one")
  check(editor.ask("add_word", 0, "w7").contains("over_quota"), "the removed word, with no room")

  // This would take hours if each removal looked at all the other words.
  for n in 8..100_000 { editor.send_word("remove_word", 0, "w{n}") }
  for _ in 8..100_000 { check(editor.read() == removed, "one of many removals") }
}

// Underlines take no memory while their word is personal, so more documents fit than could have
// them all back. The removal has to be busy until enough are closed, and lose none of the others.
fn try_removal_without_room(port: net.Port, words: Size, count: Size) {
  var editor = Editor(port, cats), open = 0
  check(editor.ask("add_word", 0, "x") == added, "a personal word")
  document = paragraphs("x ".repeat(words), count)
  while open < 12 and editor.open_unless_busy(open + 1, document) is not none { open += 1 }

  opened = open
  loop {
    editor.send_word("remove_word", 0, "x")
    if editor.read_unless_busy(0, "removed") is some(findings) {
      check(findings == open * count * words, "the underlines that come back")
      break
    }

    editor.close(open)
    open -= 1
  }

  check(0 < open < opened, "there was room for the underlines of {open} of {opened} documents")
}

fn report(call: Int, paragraph: Int, findings: Str) -> Text {
  `{"type":"findings",` + "\"call\":{call},\"paragraph\":{paragraph},\"findings\":[{findings}]}"
}

fn zork_in(call: Int, paragraph: Int) -> Text {
  report(call, paragraph, `{"start":336,"end":340,"word":"Zork"}`)
}

// The waits are compared with the whole removal's, and not with the clock, since machines differ.
fn try_typing_during_removal(port: net.Port) {
  var editor = Editor(port, the_and_cat)
  check(editor.ask("add_word", 0, "Zork") == added, "a personal word")
  texts = List.filled_by(3000, n => "the cat ".repeat(42) + if n % 500 == 0 { "Zork" } else { "" })
  document = `"screen":{"start":1500,"end":1510},"paragraphs":` + json.encode(texts)
  for call in 1..=20 { _ = editor.open(call, document) }

  started = Clock.monotonic()
  editor.send_word("remove_word", 0, "Zork")
  for call in 1..=20 {
    check(editor.read() == zork_in(call, 1500), "a screen's underline")
  }

  for_screens = Clock.monotonic() - started

  _ = tasks.sleep(20ms - for_screens)
  typed = Clock.monotonic()
  editor.send("edit", 1, `"version":0,"start":1501,"end":1502,"paragraphs":["the cta","the cat"]`)
  typo = report(1, 1501, `{"start":4,"end":7,"word":"cta"}`)
  var replies = List<Text>()
  while not replies.has(typo) { replies.push(editor.read()) }
  for_edit = Clock.monotonic() - typed

  checked = `{"type":"checked","call":1}`
  while not (replies.has(removed) and replies.has(checked)) { replies.push(editor.read()) }
  whole = Clock.monotonic() - started
  check(for_screens * 3 < whole, "the screens took {for_screens} of {whole}")
  check(for_edit * 3 < whole, "the edit took {for_edit} of {whole}")

  // What's reported before `edited` has its old number.
  edited = replies.find(`{"type":"edited","call":1,"version":1}`) else panic("it wasn't edited")
  for call in 1..=20 {
    end = replies.find(if call == 1 { checked } else { removed }) else panic("it was just read")
    for number in [0, 500, 1000, 2000, 2500] {
      moved = number + Int(call == 1 and number > 1500)
      is_back = replies[..edited].has(zork_in(call, number))
        or replies[edited..end].has(zork_in(call, moved))
      check(is_back, "the underline in paragraph {number} of call {call}")
    }
  }

  check(replies.size == 20 * 5 + 5, "there were {replies.size} replies")
}

// The removal is finished, and the last line is ignored since it has no newline.
fn try_half_close_during_removal(port: net.Port) {
  var editor = Editor(port, the_and_cat)
  check(editor.ask("add_word", 0, "Zork") == added, "a personal word")
  _ = editor.open(1, paragraphs("Zork", 3) + `,"screen":{"start":1,"end":2}`)

  editor.send_word("remove_word", 2, "Zork")
  editor.socket.add(`{"type":"close","call":1}`)
  Net.shutdown(editor.socket)
  underlines = [1, 2, 0].map(paragraph => report(1, paragraph, `{"start":0,"end":4,"word":"Zork"}`))
  replies = editor.read_to_end()
  check(replies == underlines + [`{"type":"removed","call":2}`], "a half-close got {replies}")
}

// Each removal is well within the limit on computing, and together they're far over it.
fn try_run_of_removals(port: net.Port) {
  var editor = Editor(port, cats)
  editor.add_numbered_words(200)
  _ = editor.open(1, paragraphs("cats ".repeat(66), 3000))
  for n in 0..200 { editor.send_word("remove_word", 0, "w{n}") }
  for _ in 0..200 { check(editor.read() == removed, "one of a run of removals") }
}

fn main() {
  with_server(port => {
    try_typing_during_removal(port)
    try_half_close_during_removal(port)
    try_most_words(port)
  })

  with_server(compute_limit: 1s, port => try_run_of_removals(port))

  for (words, count) in [(500, 3000), (16, 50_000)] {
    with_server(memory: least_memory, port => try_removal_without_room(port, words, count))
  }
}
