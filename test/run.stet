// Tries the built server, for what a simulation can't show: real sockets, the largest messages, and
// work that takes time. It's given the program's path in PROGRAM, and a free port in PORT.
import error
import exec
import json
import net
import settings
import streams
import tasks
import unix

const max_line_size = 16 << 20

type Editor { socket: net.Conn, lines: streams.LineReader }

fn Editor.connect(port: net.Port) -> Editor {
  Editor { socket: net.connect("127.0.0.1", port), lines: streams.LineReader.new(64 << 20) }
}

fn Editor.new(port: net.Port, dictionary: Str) -> Editor {
  var editor = Editor.connect(port)
  editor.send("dictionary", 0, dictionary)
  _ = editor.read_until("loaded")
  editor
}

fn Editor.send(self, kind: Str, call: Int, fields: Str) {
  @socket.add("\{\"type\":\"{kind}\",\"call\":{call},{fields}}\n")
}

fn Editor.read(edit self) -> Text {
  if not @socket.next_line(edit @lines) { panic("the server closed the connection") }
  @lines.line().utf8_lossy()
}

// Returns how many findings arrive before a reply of this kind.
fn Editor.read_until(edit self, kind: Str) -> Int {
  var findings = 0
  loop {
    reply = @read()
    if reply.starts_with("\{\"type\":\"{kind}\"") { return findings }
    if reply.starts_with(`{"type":"error"`) { panic("refused: {reply}") }
    findings += reply.count(`"word":`)
  }
}

// Whether the connection ends before the check does.
fn Editor.is_dropped(edit self) -> Bool {
  while @socket.next_line(edit @lines) catch error.Error { cause: :gone, .. } { false } {
    if @lines.line().starts_with(`{"type":"checked"`) { return false }
  }

  true
}

fn paragraphs(text: Str, count: Size) -> Text {
  `"paragraphs":` + json.encode(List.filled(count, "{text}"))
}

fn check(is_right: Bool, what: Str) {
  if not is_right { panic("wrong: {what}") }
}

const cats = `"stems":[{"word":"cat","flags":"S"}],"suffixes":[{"flag":"S","add":"s"}]`

fn try_largest_dictionary(port: net.Port) {
  stems =
    List.filled_by(max_line_size / 32 - 4, n => "\{\"word\":\"w{n.zero_pad(7)}\",\"flags\":\"S\"}")
  var editor = Editor(port, `"suffixes":[{"flag":"S","add":"s"}],"stems":[` + stems.join(",") + "]")
  editor.send("check", 1, paragraphs("w0000000 w0500000s w0500000x", 1))
  check(editor.read_until("checked") == 1, "findings with the largest dictionary")
  editor.send("suggest", 2, `"word":"0w500000s","limit":1`)
  check(editor.read().contains(`["w0500000s"]`), "a correction from the largest dictionary")
}

// The editor sends all that its quota allows before it reads a reply.
fn try_largest_documents(port: net.Port) {
  var editor = Editor(port, cats)
  document = paragraphs("cats ".repeat(199) + "dogs", 15_750)
  for call in 1..=4 { editor.send("check", call, document) }
  var findings = 0
  for _ in 1..=4 { findings += editor.read_until("checked") }
  check(findings == 4 * 15_750, "findings in the largest documents")

  editor.send("add_word", 5, `"word":"dogs"`)
  check(editor.read_until("added") == findings, "withdrawals from the largest documents")
  editor.send("check", 5, document)
  check(editor.read().contains("over_quota"), "a document over the quota")
}

fn try_largest_paragraph(port: net.Port) {
  var editor = Editor(port, cats)
  editor.send("check", 1, paragraphs("x ".repeat(1 << 19), 1))
  check(editor.read_until("checked") == 1 << 19, "findings in the largest paragraph")
  editor.send("check", 2, paragraphs("x".repeat((1 << 20) + 1), 1))
  check(editor.read().contains("bad_request"), "a paragraph over the limit")
  editor.socket.add(" ".repeat(max_line_size + 1) + "\n")
  check(editor.read().contains("too_long"), "a line over the limit")
}

// Credit doesn't pace this check, so the scroll has to be noticed while the server is busy. The
// findings are far more than the network's buffers hold, so the check can't be over by then.
fn try_scroll_during_check(port: net.Port) {
  var editor = Editor(port, cats)
  editor.send("check", 1, paragraphs("x ".repeat(100), 20_000))
  _ = editor.read()
  editor.send("scroll", 1, `"screen":{"start":19999,"end":20000}`)
  var earlier = 1
  while not editor.read().contains(`"paragraph":19999,`) { earlier += 1 }
  check(earlier < 10_000, "a scroll waited for {earlier} paragraphs")
}

fn try_half_close(port: net.Port) {
  var editor = Editor(port, cats)
  editor.send("check", 1, paragraphs("dog", 5000))
  Net.shutdown(editor.socket)
  check(editor.read_until("checked") == 5000, "findings after the editor has stopped sending")
}

// Each lookup in this dictionary tries every pair of its rules.
fn slow_dictionary(rule_count: Size) -> Text {
  rules = List.filled(rule_count, `{"flag":"X","add":""}`).join(",")
  "\"stems\":[],\"prefixes\":[{rules}],\"suffixes\":[{rules}]"
}

// The document is tiny, but takes many seconds to check.
fn try_requests_during_slow_check(port: net.Port) {
  requests = [
    (`{"type":"scroll","call":1,"screen":{"start":399,"end":400}}`, `"paragraph":399,`),
    (`{"type":"check","call":2,"paragraphs":["a"],"screen":{"start":0,"end":1}}`, `"call":2`),
    (`{"type":"suggest","call":2,"word":"a"}`, `"corrections"`),
    (`{"type":"add_word","call":2,"word":"a"}`, `"added"`),
    (`{"type":"close","call":1}`, `"closed"`),
  ]
  for (request, answer) in requests {
    var editor = Editor(port, slow_dictionary(1000))
    editor.send("check", 1, paragraphs("dog", 400))
    _ = editor.read()
    editor.socket.add("{request}\n")
    var earlier = 1
    while not editor.read().contains(answer) { earlier += 1 }
    check(earlier < 200, "{request} waited for {earlier} slow paragraphs")
  }
}

fn try_many_editors_beside_a_slow_one(port: net.Port) {
  slow = Editor(port, slow_dictionary(10_000))
  slow.send("check", 1, paragraphs("dog ".repeat(100), 1))  // This takes minutes.
  tasks.each_index(50, n => {
    var editor = Editor(port, cats)
    for call in 1..=20 {
      editor.send("check", call, paragraphs("cats dog ".repeat(n), 10))
    }

    var findings = 0
    for _ in 1..=20 { findings += editor.read_until("checked") }
    check(findings == 200 * n, "findings for one of many editors")
  })

  check(net.read_would_block(slow.socket), "the others waited for the slow editor")
}

const compute_limit = 1s

// The time may go on one paragraph, or on many that are each well within the limit.
fn try_computing_for_too_long(port: net.Port) {
  var other = Editor(port, cats)
  for (rules, words, count) in [
    (1000, 100_000, 1),
    (1000, 1, 100_000),
    (150, 1, 100_000),
    (150, 300, 300),
  ] {
    var slow = Editor(port, slow_dictionary(rules))
    document = paragraphs("dog ".repeat(words), count)
    started = Clock.monotonic()
    slow.send("check", 1, document)
    check(tasks.within(60s, () => slow.is_dropped()) is :whole(true), "a slow check is dropped")
    check(Clock.monotonic() - started >= compute_limit / 2, "a slow check is dropped too soon")
  }

  other.send("check", 1, paragraphs("cats dog", 1))
  check(other.read_until("checked") == 1, "findings after another editor was dropped")
}

// The paragraph below the screen is never finished, so findings that wait for it are lost.
fn try_screen_above_slow_paragraph(port: net.Port) {
  for size in [1, 600] {
    var editor = Editor(port, slow_dictionary(1000))
    document = json.encode(List<Text>.filled(size, "") + ["dog ".repeat(100_000)])
    editor.send("check", 1, "\"paragraphs\":{document},\"screen\":\{\"start\":0,\"end\":{size}}")
    for at in 0..size {
      check(editor.read().contains("\"paragraph\":{at},"), "a screen's findings")
    }
  }
}

// Each check is quick, and the limit starts again whenever the server waits for the editor.
fn try_computing_with_pauses(port: net.Port) {
  var editor = Editor(port, slow_dictionary(1000)), spent = 0s
  while spent < compute_limit * 3 {
    _ = tasks.sleep(2ms)
    started = Clock.monotonic()
    editor.send("check", 1, paragraphs("dog", 1))
    check(editor.read_until("checked") == 1, "findings between pauses")
    spent += Clock.monotonic() - started
    editor.socket.add(`{"type":"close","call":1}` + "\n")
    _ = editor.read_until("closed")
  }
}

// Checks a document, and returns false if the server says that it's busy.
fn Editor.has_room_for(edit self, call: Int, document: Str) -> Bool {
  @send("check", call, document)
  if @read().contains("\"call\":{call},\"code\":\"busy\"") { return false }
  _ = @read_until("checked")
  true
}

// Four editors keep within their quotas, but together they ask for more memory than there is.
fn try_filling_memory(port: net.Port, document: Str) {
  var editors = List.filled_by(4, _ => Editor(port, cats)), opened = 0
  while editors[opened % 4].has_room_for(opened, document) { opened += 1 }
  check(opened >= 6, "only {opened} documents fit")

  // Nobody has lost a document, and closing them makes room.
  for call in 0..opened {
    editors[call % 4].socket.add("\{\"type\":\"close\",\"call\":{call}}\n")
    _ = editors[call % 4].read_until("closed")
  }

  check(editors[0].has_room_for(1, document), "room after documents are closed")
}

fn try_too_many_editors(port: net.Port) {
  var editors = List.filled_by(4, _ => Editor(port, cats))
  var late = Editor.connect(port)
  late.send("dictionary", 0, cats)
  check(late.read().starts_with(`{"type":"error","code":"busy"`), "an editor that doesn't fit")
  for edit editor in editors {
    check(editor.has_room_for(1, paragraphs("dog", 1)), "one that did")
  }
}

fn with_server<E>(port: net.Port, flags: [Text], variables: [exec.EnvVar], work: fn() fails E) {
  program = Env.get("PROGRAM") else panic("PROGRAM isn't set")
  command = exec.any_program(program, ["--listen", "127.0.0.1:{port}"] + flags)
  :started(server) = exec.start(command, exec.Start {
    output: :pipe,
    error: :inherit,
    settings: variables,
  }) else panic("the server didn't start")

  if Exec.stream(server, :output)?.next() is none { panic("the server didn't start") }

  work()

  // On Windows, :term is a kill.
  stopped = exec.stop(server, :term, 10s)
  check(stopped is :exited(0) or Process.system() is :windows, "the exit after SIGTERM")
}

fn main() {
  port = settings.port("PORT") else panic("PORT isn't set")
  with_server(port, [], [], () => {
    try_largest_dictionary(port)
    try_largest_documents(port)
    try_largest_paragraph(port)
    try_scroll_during_check(port)
    try_requests_during_slow_check(port)
    try_half_close(port)
    try_many_editors_beside_a_slow_one(port)
  })

  with_server(port, ["--compute-limit", "{compute_limit}"], [], () => {
    try_computing_for_too_long(port)
    try_computing_with_pauses(port)
    try_screen_above_slow_paragraph(port)
  })

  small_memory = [exec.EnvVar { name: "STET_MEMORY", value: "256M" }]
  with_server(port, [], small_memory, () => try_too_many_editors(port))

  // The memory may go on text, on a few long lines, on underlines, or on tiny paragraphs.
  text = "cats".pad_end(1000)
  for document in [
    paragraphs(text, 1000),
    paragraphs(text, 16_000),
    paragraphs("x ".repeat(500), 500),
    paragraphs("x", 50_000),
  ] {
    with_server(port, [], small_memory, () => try_filling_memory(port, document))
  }
}
