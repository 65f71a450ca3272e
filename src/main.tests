// These tests run the real main on a simulated network and clock.
import server/scenarios { checkpoint, send_sigterm, write_bytes }
import ./samples

fn with_server(scenario: fn()) {
  scenarios.run(main, settings: ["--listen", "127.0.0.1:8090"], scenario)
}

// Sends a line on the named connection, and returns the lines that arrive within a second.
fn send(editor: Str, line: Str) -> List<Text> {
  write_bytes(editor, "{line}\n", 1s).bytes().utf8_lossy().lines().map(reply => "{reply}")
}

fn is_refusal(replies: [Text], call: Int, code: Str) -> Bool {
  replies is [reply] and reply.starts_with(`{"type":"error","call":` + "{call},\"code\":\"{code}\"")
}

fn upload(editor: Str) {
  line = `{"type":"dictionary","call":1,` + samples.english_json.replace("\n", "") + "}"
  expect send(editor, line) == [`{"type":"loaded","call":1,"stems":18}`]
}

test "a bad request is refused, and the connection goes on" with scenarios {
  with_server(() => {
    replies = send("a", `{"type":"dictionary","call":7,"stems":[{"wrod":"cat"}]}`)
    expect is_refusal(replies, 7, "bad_request")
    expect replies[0].contains("stems[0].wrod")
    upload("a")
  })
}

test "a dictionary with a malformed rule is refused" with scenarios {
  with_server(() => {
    rule = each(`{"flag":"S","add":"s","condition":"[^y"}`, `{"flag":"SS","add":"s"}`)
    replies = send("a", `{"type":"dictionary","call":1,"stems":[],"suffixes":[` + rule + "]}")
    expect is_refusal(replies, 1, "bad_request")
  })
}

test "a line without a call closes the connection" with scenarios {
  with_server(() => {
    reply = write_bytes("a", "hello\n", 1s)
    expect reply.bytes().starts_with(`{"type":"error","code":"bad_request"`)
    expect reply.is_closed()
  })
}

test "a shutdown doesn't wait for an idle editor" with scenarios {
  with_server(() => {
    upload("a")
    since = checkpoint()
    send_sigterm()
    expect since.exit_codes() == [0]
    expect checkpoint().at - since.at < 1000
  })
}
