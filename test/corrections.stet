// Asks the built server for corrections, with rules that build billions of words.
import net
import tasks
import ./dictionaries { dictionary, prolific_dictionary, rules, slow_dictionary, stems }
import ./harness { Editor, check, paragraphs, with_server }

// Writes a number in base 399, lowest digit first, with a Hangul syllable for each digit.
fn syllables(number: Int, count: Size) -> Text {
  Text.from_chars(List.filled_by(count, place => {
    Char.of(u32(0xac00 + 28 * (number / 399.pow(place) % 399))) else panic("it's a syllable")
  }))
}

fn short_stems() -> Text { stems(100_000, n => syllables(n, 2 + n % 2)) }

fn reply_within(edit editor: Editor, limit: Duration) -> Text {
  reply = tasks.limit_waits(limit, () => editor.read()) catch _ { "" }
  check(not reply.is_empty(), "there was no reply in {limit}")
  reply
}

fn suggest(edit editor: Editor, word: Str) -> Text {
  editor.send_word("suggest", 2, word)
  reply_within(edit editor, 2s)
}

fn corrections(words: [Text]) -> Text {
  `{"type":"corrections","call":2,"words":["` + words.join(`","`) + `"]}`
}

fn try_many_endings(port: net.Port) {
  endings = rules(10_000, n => "이" + syllables(n, 2)) + `,{"flag":"V","add":"\u11ab다"}`
  var editor = Editor(port, dictionary(short_stems(), suffixes: endings))
  editor.send("check", 1, paragraphs("가가이가가 가가이가감", 1))
  check(editor.read().ends_with(`:[{"start":6,"end":11,"word":"가가이가감"}]}`), "the finding")
  _ = editor.read_until("checked")

  reply = suggest(edit editor, "가가이가감")
  check(reply == corrections(["가", "개", "갸", "걔", "거"].map(last => "가가이가{last}")), reply)
  editor.close(1)
}

// Writes a number with the commonest letters, so that many stems are like any typo.
fn letters(number: Int, count: Size) -> Text {
  Text.from_chars(List.filled_by(count, place => Char("etaoinshr"[number / 9.pow(place) % 9])))
}

fn expect_best(port: net.Port, fields: Str, cases: [(Text, Text)]) {
  var editor = Editor(port, fields)
  for (word, best) in cases {
    reply = suggest(edit editor, word)
    check(reply.contains("\"words\":[\"{best}\""), "{word} got {reply}")
  }
}

// The many rules may be at either end or both, and may compose with their stems.
fn try_other_shapes(port: net.Port) {
  beginnings = rules(10_000, n => syllables(n, 2) + "이")
  composing = rules(10_000, n => "\u{11ab}" + syllables(n, 2))
  expect_best(port, dictionary(short_stems(), prefixes: beginnings), [("감가이가가", "가가이가가")])
  expect_best(port, dictionary(short_stems(), suffixes: composing), [("가간가감", "가간가가")])
  expect_best(port, dictionary(short_stems(), prefixes: beginnings, suffixes: composing), [
    ("개가이갸간걔감", "개가이갸간걔가"),
  ])

  latin = dictionary(
    stems(90_000, n => letters(n, 3 + n % 4)),
    prefixes: rules(20, n => letters(n, 2)),
    suffixes: rules(1200, n => letters(n, 4)),
  )
  longest = letters(1, 2) + letters(12_347, 6) + letters(1000, 4)
  expect_best(port, latin, [("teh", "tehe"), ("TEH", "TEHE"), ("{longest}x", longest)])
}

// Each of `count` requests is refused in its turn, and the document outlasts them.
fn try_giving_up(port: net.Port, fields: Str, word: Str, count: Size, limit: Duration) {
  var editor = Editor(port, fields)
  _ = editor.open(1, paragraphs("", 1))
  for _ in 0..count { editor.send_word("suggest", 2, word) }
  for _ in 0..count {
    started = Clock.monotonic()
    reply = reply_within(edit editor, limit + 2s)
    check(reply.starts_with(`{"type":"error","call":2,"code":"busy"`), "{word} got {reply}")
    check(Clock.monotonic() - started > limit / 2, "{word} was refused too soon")
  }

  check(suggest(edit editor, "zzzzzzzz").ends_with(`"words":[]}`), "corrections after busy")
  editor.close(1)
}

fn main() {
  // It has 2.5 billion forms.
  endless = prolific_dictionary(50_000, 0x20000)

  // It's quick to find this one's stem, but that takes seconds to accept with a capital.
  slow = slow_dictionary(50_000, stems(1, _ => "ab"))

  with_server(port => {
    try_many_endings(port)
    try_other_shapes(port)
    try_giving_up(port, endless, "a", 1, 10s)
  })

  // The limit on computing mustn't end the connection first, however many requests are waiting.
  with_server(compute_limit: 1s, port => {
    try_giving_up(port, endless, "a", 5, 500ms)
    try_giving_up(port, slow, "A", 5, 500ms)
  })
}
