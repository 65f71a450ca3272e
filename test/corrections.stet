// Asks the built server for corrections, with rules that build billions of words.
import net
import settings
import tasks
import ./harness { Editor, check, paragraphs, with_server }

// Writes a number in base 399, lowest digit first, with a Hangul syllable for each digit.
fn syllables(number: Int, count: Size) -> Text {
  Text.from_chars(List.filled_by(count, place => {
    Char.of(u32(0xac00 + 28 * (number / 399.pow(place) % 399))) else panic("it's a syllable")
  }))
}

fn stems(count: Size, word: fn(Size) -> Text) -> Text {
  listed = List.filled_by(count, n => "\{\"word\":\"{word(n)}\",\"flags\":\"N\"}")
  `"stems":[` + listed.join(",") + "]"
}

fn rules(count: Size, add: fn(Size) -> Text) -> Text {
  List.filled_by(count, n => "\{\"flag\":\"N\",\"add\":\"{add(n)}\"}").join(",")
}

fn short_stems() -> Text { stems(100_000, n => syllables(n, 2 + n % 2)) }

// Returns the reply, which has to come in time.
fn suggest(edit editor: Editor, word: Str, limit: Duration) -> Text {
  editor.send("suggest", 2, "\"word\":\"{word}\"")
  :whole(reply) = tasks.within(limit, () => editor.read() catch _ { "" })
    else panic("wrong: {word} had no reply in {limit}")
  reply
}

fn corrections(words: [Text]) -> Text {
  `{"type":"corrections","call":2,"words":["` + words.join(`","`) + `"]}`
}

fn try_many_endings(port: net.Port) {
  endings = rules(10_000, n => "이" + syllables(n, 2)) + `,{"flag":"V","add":"\u11ab다"}`
  var editor = Editor(port, "{short_stems()},\"suffixes\":[{endings}]")
  editor.send("check", 1, paragraphs("가가이가가 가가이가감", 1))
  check(editor.read().ends_with(`:[{"start":6,"end":11,"word":"가가이가감"}]}`), "the finding")
  _ = editor.read_until("checked")

  reply = suggest(edit editor, "가가이가감", 2s)
  check(reply == corrections(["가", "개", "갸", "걔", "거"].map(last => "가가이가{last}")), reply)
  editor.close(1)
}

fn main() {
  port = settings.port("PORT") else panic("PORT isn't set")
  with_server(port, [], [], () => try_many_endings(port))
}
