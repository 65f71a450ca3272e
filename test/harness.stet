// What the scripts share: a server to try, and editors that talk to it.
import error
import exec
import json
import net
import settings
import streams
import unix

pub const added = `{"type":"added","call":0}`

pub type Editor { pub socket: net.Conn, lines: streams.LineReader }

pub fn Editor.connect(port: net.Port) -> Editor {
  Editor { socket: net.connect("127.0.0.1", port), lines: streams.LineReader.new(64 << 20) }
}

pub fn Editor.new(port: net.Port, dictionary: Str) -> Editor {
  var editor = Editor.connect(port)
  editor.send("dictionary", 0, dictionary)
  _ = editor.read_until("loaded")
  editor
}

pub fn Editor.send(self, kind: Str, call: Int, fields: Str) {
  @socket.add("\{\"type\":\"{kind}\",\"call\":{call},{fields}}\n")
}

pub fn Editor.send_word(self, kind: Str, call: Int, word: Str) {
  @send(kind, call, "\"word\":\"{word}\"")
}

// Sends a request about a word, and returns its first reply.
pub fn Editor.ask(edit self, kind: Str, call: Int, word: Str) -> Text {
  @send_word(kind, call, word)
  @read()
}

// Adds `count` personal words, from "w0" on, without waiting for each.
pub fn Editor.add_numbered_words(edit self, count: Size) {
  for n in 0..count { @send_word("add_word", 0, "w{n}") }
  for _ in 0..count { check(@read() == added, "a personal word") }
}

// Opens a document, and returns how many findings arrive before `checked`.
pub fn Editor.open(edit self, call: Int, document: Str) -> Int {
  @send("check", call, document)
  @read_until("checked")
}

// The same, but returns none if it's refused as busy.
pub fn Editor.open_unless_busy(edit self, call: Int, document: Str) -> Int? {
  @send("check", call, document)
  @read_unless_busy(call, "checked")
}

pub fn Editor.read(edit self) -> Text {
  if not @socket.next_line(edit @lines) { panic("the server closed the connection") }
  @lines.line().utf8_lossy()
}

// Returns every reply until the server ends the connection.
pub fn Editor.read_to_end(edit self) -> List<Text> {
  var replies = List<Text>()
  while @socket.next_line(edit @lines) { replies.push(@lines.line().utf8_lossy()) }
  replies
}

// Returns how many findings arrive before a reply of this kind.
pub fn Editor.read_until(edit self, kind: Str) -> Int { @read_on(@read(), kind) }

// The same, but returns none if the first reply refuses this call as busy.
pub fn Editor.read_unless_busy(edit self, call: Int, kind: Str) -> Int? {
  first = @read()
  if first.starts_with(`{"type":"error",` + "\"call\":{call},\"code\":\"busy\"") { return none }
  @read_on(first, kind)
}

fn Editor.read_on(edit self, take first: Text, kind: Str) -> Int {
  var findings = 0, reply = first
  while not reply.starts_with("\{\"type\":\"{kind}\"") {
    if reply.starts_with(`{"type":"error"`) { panic("refused: {reply}") }
    findings += reply.count(`"word":`)
    reply = @read()
  }

  findings
}

pub fn Editor.close(edit self, call: Int) {
  @socket.add("\{\"type\":\"close\",\"call\":{call}}\n")
  _ = @read_until("closed")
}

// Whether the connection ends before the check does.
pub fn Editor.is_dropped(edit self) -> Bool {
  while @socket.next_line(edit @lines) catch error.Error { cause: :gone, .. } { false } {
    if @lines.line().starts_with(`{"type":"checked"`) { return false }
  }

  true
}

pub fn paragraphs(text: Str, count: Size) -> Text {
  `"paragraphs":` + json.encode(List.filled(count, "{text}"))
}

pub fn check(is_right: Bool, what: Str) {
  if not is_right { panic("wrong: {what}") }
}

// The least that README.md says to give a server.
pub const least_memory: Setting = "256M"

// Runs `work` beside a new server, whose path is in PROGRAM, on the free port that's in PORT.
pub fn with_server<E>(
  memory: Setting? = none,
  compute_limit: Duration? = none,
  work: fn(net.Port) fails E,
) {
  program = Env.get("PROGRAM") else panic("PROGRAM isn't set")
  port = settings.port("PORT") else panic("PORT isn't set")
  var flags: List<Text> = ["--listen", "127.0.0.1:{port}"], variables = List<exec.EnvVar>()
  if compute_limit is some(limit) { flags += ["--compute-limit", "{limit}"] }
  if memory is some(value) { variables.push(exec.EnvVar { name: "STET_MEMORY", value }) }

  command = exec.any_program(program, flags)
  :started(server) = exec.start(command, exec.Start {
    output: :pipe,
    error: :inherit,
    settings: variables,
  }) else panic("the server didn't start")

  if Exec.stream(server, :output)?.next() is none { panic("the server didn't start") }

  work(port)

  // On Windows, :term is a kill.
  stopped = exec.stop(server, :term, 10s)
  check(stopped is :exited(0) or Process.system() is :windows, "the exit after SIGTERM")
}
