// Runs the real main on a simulated network and clock. The tests here are of the server as a whole,
// and those of each part of the protocol are in scenes/.
import format { Flat }
import json
import tasks
import server/scenarios { checkpoint, send_sigterm }
import ./model_server { Model, Step, without_message }
import ./model_words
import ./protocol
import ./scenes/editor { decode, english, load, send }

pub fn with_flags(flags: [Text], scenario: fn()) {
  scenarios.run(main, settings: ["--listen", "127.0.0.1:8090"] + flags, scenario)
}

pub fn with_server(scenario: fn()) { with_flags([], scenario) }

// Work takes no time in a scene, so test/run.stet tries a shorter limit on the built server.
test "a connection may compute for two minutes, unless the command line says otherwise"
    with scenarios {
  with_server(() => {
    help = scenarios.run_command("--help").stdout
    expect help.lines().any(line => line.contains("--compute-limit") and line.contains("120s"))
  })
}

test "a shutdown doesn't wait for an idle editor" with scenarios {
  with_server(() => {
    load(english)
    since = checkpoint()
    send_sigterm()
    expect since.exit_codes() == [0]
    expect checkpoint().at - since.at < 1000
  })
}

// ## Whole conversations

type Script { dictionary: model_words.Dictionary, steps: List<Step> } where steps.size <= 12

// Plays a script on one connection, checks each reply against the model, and returns them as sent.
fn play(editor: Str, script: Script) -> List<Text> {
  var model = Model {}, transcript = List<Text>()
  for step in [Step.upload(script.dictionary)] + script.steps {
    exchange = model.take_step(step)
    var expected = copy exchange.replies
    loop {
      turn = model.take_turn()
      if turn.is_empty() { break }
      expected.append(turn)
    }

    request = protocol.Message { call: exchange.call, request: Flat(exchange.request) }
    replies = send(json.encode(request), editor)
    expect replies.map(decode).map(((call, reply)) => (call, without_message(reply))) == expected
    transcript.append(replies)
  }

  transcript
}

test "an editor is sent the model's replies, and the same bytes whatever others do" (
  mine: Script,
  others: (Script, Script),
) with scenarios {
  var alone = List<Text>()
  with_server(() => alone = play("me", mine))
  with_server(() => {
    // One has come and gone, and two more use the same call numbers at the same time.
    _ = play("gone", others.0)
    scenarios.close("gone")
    editors = [("a", others.0), ("me", mine), ("b", others.1)]
    transcripts =
      simulate(only: [], () => tasks.map(editors, ((name, script)) => play(name, script)))
    expect transcripts[1] == alone
  })
}
