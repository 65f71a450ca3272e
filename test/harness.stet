// What the scripts share: a server to try, and editors that talk to it.
import error
import exec
import json
import net
import streams
import unix

pub type Editor { pub socket: net.Conn, lines: streams.LineReader }

pub fn Editor.connect(port: net.Port) -> Editor {
  Editor { socket: net.connect("127.0.0.1", port), lines: streams.LineReader.new(64 << 20) }
}

pub fn Editor.new(port: net.Port, dictionary: Str) -> Editor {
  var editor = Editor.connect(port)
  editor.send("dictionary", 0, dictionary)
  _ = editor.read_until("loaded")
  editor
}

pub fn Editor.send(self, kind: Str, call: Int, fields: Str) {
  @socket.add("\{\"type\":\"{kind}\",\"call\":{call},{fields}}\n")
}

pub fn Editor.read(edit self) -> Text {
  if not @socket.next_line(edit @lines) { panic("the server closed the connection") }
  @lines.line().utf8_lossy()
}

// Returns every reply until the server ends the connection.
pub fn Editor.read_to_end(edit self) -> List<Text> {
  var replies = List<Text>()
  while @socket.next_line(edit @lines) { replies.push(@lines.line().utf8_lossy()) }
  replies
}

// Returns how many findings arrive before a reply of this kind.
pub fn Editor.read_until(edit self, kind: Str) -> Int { @read_on(@read(), kind) }

// The same, but returns none if the first reply refuses this call as busy.
pub fn Editor.read_unless_busy(edit self, call: Int, kind: Str) -> Int? {
  first = @read()
  if first.starts_with(`{"type":"error",` + "\"call\":{call},\"code\":\"busy\"") { return none }
  @read_on(first, kind)
}

fn Editor.read_on(edit self, take first: Text, kind: Str) -> Int {
  var findings = 0, reply = first
  while not reply.starts_with("\{\"type\":\"{kind}\"") {
    if reply.starts_with(`{"type":"error"`) { panic("refused: {reply}") }
    findings += reply.count(`"word":`)
    reply = @read()
  }

  findings
}

pub fn Editor.close(edit self, call: Int) {
  @socket.add("\{\"type\":\"close\",\"call\":{call}}\n")
  _ = @read_until("closed")
}

// Whether the connection ends before the check does.
pub fn Editor.is_dropped(edit self) -> Bool {
  while @socket.next_line(edit @lines) catch error.Error { cause: :gone, .. } { false } {
    if @lines.line().starts_with(`{"type":"checked"`) { return false }
  }

  true
}

pub fn paragraphs(text: Str, count: Size) -> Text {
  `"paragraphs":` + json.encode(List.filled(count, "{text}"))
}

pub fn check(is_right: Bool, what: Str) {
  if not is_right { panic("wrong: {what}") }
}

pub const cats = `"stems":[{"word":"cat","flags":"S"}],"suffixes":[{"flag":"S","add":"s"}]`

pub fn with_server<E>(port: net.Port, flags: [Text], variables: [exec.EnvVar], work: fn() fails E) {
  program = Env.get("PROGRAM") else panic("PROGRAM isn't set")
  command = exec.any_program(program, ["--listen", "127.0.0.1:{port}"] + flags)
  :started(server) = exec.start(command, exec.Start {
    output: :pipe,
    error: :inherit,
    settings: variables,
  }) else panic("the server didn't start")

  if Exec.stream(server, :output)?.next() is none { panic("the server didn't start") }

  work()

  // On Windows, :term is a kill.
  stopped = exec.stop(server, :term, 10s)
  check(stopped is :exited(0) or Process.system() is :windows, "the exit after SIGTERM")
}
