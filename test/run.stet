// Tries the built server, for what a simulation can't show: real sockets, the largest messages, and
// work that takes time.
import json
import net
import tasks
import ./dictionaries { cats, dictionary, rules, slow_dictionary, stems }
import ./harness { Editor, check, paragraphs, with_server }

const max_line_size = 16 << 20

fn try_largest_dictionary(port: net.Port) {
  listed = stems(max_line_size / 32 - 4, n => "w{n.zero_pad(7)}")
  var editor = Editor(port, dictionary(listed, suffixes: rules(1, _ => "s")))
  findings = editor.open(1, paragraphs("w0000000 w0500000s w0500000x", 1))
  check(findings == 1, "findings with the largest dictionary")
  editor.send("suggest", 2, `"word":"0w500000s","limit":1`)
  check(editor.read().contains(`["w0500000s"]`), "a correction from the largest dictionary")
}

// The editor sends all that its quota allows before it reads a reply.
fn try_largest_documents(port: net.Port) {
  var editor = Editor(port, cats)
  document = paragraphs("cats ".repeat(199) + "dogs", 15_750)
  for call in 1..=4 { editor.send("check", call, document) }
  var findings = 0
  for _ in 1..=4 { findings += editor.read_until("checked") }
  check(findings == 4 * 15_750, "findings in the largest documents")

  editor.send_word("add_word", 5, "dogs")
  check(editor.read_until("added") == findings, "withdrawals from the largest documents")
  editor.send_word("remove_word", 5, "dogs")
  check(editor.read_until("removed") == findings, "underlines back in the largest documents")
  editor.send("check", 5, document)
  check(editor.read().contains("over_quota"), "a document over the quota")
}

// The claims take these limits from the code, so only this says that they're README.md's.
fn try_most_documents_and_words(port: net.Port) {
  var editor = Editor(port, cats)
  editor.add_numbered_words(100_000)
  reply = editor.ask("add_word", 1, "w100000")
  check(reply.contains("over_quota"), "a personal word over the quota")

  for call in 0..=1000 { editor.send("check", call, paragraphs("", 0)) }
  for _ in 0..1000 { _ = editor.read_until("checked") }
  check(editor.read().contains("over_quota"), "one document too many")
}

fn try_largest_paragraph(port: net.Port) {
  var editor = Editor(port, cats)
  densest = paragraphs("x ".repeat(1 << 19), 1)
  check(editor.open(1, densest) == 1 << 19, "findings in the largest paragraph")
  hyphenated = paragraphs("cat" + "\u{ad}".repeat((1 << 19) - 2) + "s", 1)
  check(editor.open(3, hyphenated) == 0, "findings in a word with the most soft hyphens")
  editor.send("check", 2, paragraphs("x".repeat((1 << 20) + 1), 1))
  check(editor.read().contains("bad_request"), "a paragraph over the limit")
  editor.socket.add(" ".repeat(max_line_size + 1) + "\n")
  check(editor.read().contains("too_long"), "a line over the limit")
}

// Credit doesn't pace this check, so the scroll has to be noticed while the server is busy. The
// findings are far more than the network's buffers hold, so the check can't be over by then.
fn try_scroll_during_check(port: net.Port) {
  var editor = Editor(port, cats)
  editor.send("check", 1, paragraphs("x ".repeat(100), 20_000))
  _ = editor.read()
  editor.send("scroll", 1, `"screen":{"start":19999,"end":20000}`)
  var earlier = 1
  while not editor.read().contains(`"paragraph":19999,`) { earlier += 1 }
  check(earlier < 10_000, "a scroll waited for {earlier} paragraphs")
}

fn try_half_close(port: net.Port) {
  var editor = Editor(port, cats)
  editor.send("check", 1, paragraphs("dog", 5000))
  Net.shutdown(editor.socket)
  check(editor.read_until("checked") == 5000, "findings after the editor has stopped sending")
}

// The document is tiny, but takes many seconds to check.
fn try_requests_during_slow_check(port: net.Port) {
  requests = [
    (`{"type":"scroll","call":1,"screen":{"start":399,"end":400}}`, `"paragraph":399,`),
    (`{"type":"check","call":2,"paragraphs":["a"],"screen":{"start":0,"end":1}}`, `"call":2`),
    (`{"type":"suggest","call":2,"word":"a"}`, `"corrections"`),
    (`{"type":"add_word","call":2,"word":"a"}`, `"added"`),
    (`{"type":"close","call":1}`, `"closed"`),
  ]
  for (request, answer) in requests {
    var editor = Editor(port, slow_dictionary(1000))
    editor.send("check", 1, paragraphs("dog", 400))
    _ = editor.read()
    editor.socket.add("{request}\n")
    var earlier = 1
    while not editor.read().contains(answer) { earlier += 1 }
    check(earlier < 200, "{request} waited for {earlier} slow paragraphs")
  }
}

fn try_many_editors_beside_a_slow_one(port: net.Port) {
  slow = Editor(port, slow_dictionary(10_000))
  slow.send("check", 1, paragraphs("dog ".repeat(100), 1))  // This takes minutes.
  tasks.each_index(50, n => {
    var editor = Editor(port, cats)
    for call in 1..=20 {
      editor.send("check", call, paragraphs("cats dog ".repeat(n), 10))
    }

    var findings = 0
    for _ in 1..=20 { findings += editor.read_until("checked") }
    check(findings == 200 * n, "findings for one of many editors")
  })

  check(net.read_would_block(slow.socket), "the others waited for the slow editor")
}

const compute_limit = 1s

// The time may go on one paragraph, or on many that are each well within the limit.
fn try_computing_for_too_long(port: net.Port) {
  var other = Editor(port, cats)
  for (rule_count, words, count) in [
    (1000, 100_000, 1),
    (1000, 1, 100_000),
    (150, 1, 100_000),
    (150, 300, 300),
  ] {
    var slow = Editor(port, slow_dictionary(rule_count))
    document = paragraphs("dog ".repeat(words), count)
    started = Clock.monotonic()
    slow.send("check", 1, document)
    check(tasks.within(60s, () => slow.is_dropped()) is :whole(true), "a slow check is dropped")
    check(Clock.monotonic() - started >= compute_limit / 2, "a slow check is dropped too soon")
  }

  check(other.open(1, paragraphs("cats dog", 1)) == 1, "findings after another editor was dropped")
}

// The paragraph below the screen is never finished, so findings that wait for it are lost.
fn try_screen_above_slow_paragraph(port: net.Port) {
  for size in [1, 600] {
    var editor = Editor(port, slow_dictionary(1000))
    document = json.encode(List<Text>.filled(size, "") + ["dog ".repeat(100_000)])
    editor.send("check", 1, "\"paragraphs\":{document},\"screen\":\{\"start\":0,\"end\":{size}}")
    for at in 0..size {
      check(editor.read().contains("\"paragraph\":{at},"), "a screen's findings")
    }
  }
}

// Each check is quick, and the limit starts again whenever the server waits for the editor.
fn try_computing_with_pauses(port: net.Port) {
  var editor = Editor(port, slow_dictionary(1000)), spent = 0s
  while spent < compute_limit * 3 {
    _ = tasks.sleep(2ms)
    started = Clock.monotonic()
    check(editor.open(1, paragraphs("dog", 1)) == 1, "findings between pauses")
    spent += Clock.monotonic() - started
    editor.close(1)
  }
}

fn main() {
  with_server(port => {
    try_largest_dictionary(port)
    try_largest_documents(port)
    try_most_documents_and_words(port)
    try_largest_paragraph(port)
    try_scroll_during_check(port)
    try_requests_during_slow_check(port)
    try_half_close(port)
    try_many_editors_beside_a_slow_one(port)
  })

  with_server(compute_limit: compute_limit, port => {
    try_computing_for_too_long(port)
    try_computing_with_pauses(port)
    try_screen_above_slow_paragraph(port)
  })
}
