// What the scenes share: editors that talk to the server, and ways to read what they're sent.
import format { Flat }
import json { Json }
import server/scenarios { write_bytes }
import /src/document { Report }
import /src/protocol { CallId, Reply }
import /src/samples { Affix }
import ./lines { Range, add_word, added, check, dictionary, loaded }

// ## Dictionaries and documents

pub const english = samples.english_json.replace("\n", "")
pub const the_and_cat = `"stems":[{"word":"the"},{"word":"cat"}]`

// Words with capitals in odd places.
pub const names = `"stems":[{"word":"O'Brien"},{"word":"PhD"},{"word":"iPhone"},{"word":"straße"},`
  + `{"word":"McDonald","flags":"M"},{"word":"NATO","flags":"M"}],`
  + `"suffixes":[{"flag":"M","add":"'s"}]`

// The fields of a dictionary in which every stem allows every affix.
pub fn tiny(stems: [Text], affixes: [Affix] = []) -> Text {
  object = json.encode(samples.tiny_upload(stems, affixes))
  object[1..object.size - 1]
}

// Paragraphs that each have one mistake.
pub fn typos(count: Size) -> List<Text> { List.filled(count, "teh cat") }

// ## Sending

// Sends a line on an editor's connection, and returns the lines that arrive within a second.
pub fn send(line: Str, editor: Str = "a") -> List<Text> {
  write_bytes(editor, "{line}\n", 1s).bytes().utf8_lossy().lines().map(reply => "{reply}")
}

// The same for several lines in one write.
pub fn send_all(requests: [Text]) -> List<Text> { send(requests.join("\n")) }

// Uploads a dictionary, and expects all its stems to be loaded.
pub fn load(fields: Str, editor: Str = "a") {
  expect send(dictionary(fields), editor) == [loaded(fields.count(`"word"`))]
}

// Adds personal words, and expects no underlines to be withdrawn.
pub fn add_all(words: [Text]) {
  for word in words { expect send(add_word(word)) == [added] }
}

// ## Reading replies

data Envelope is Json { call: CallId, reply: Flat<Reply> }

pub fn decode(line: Str) -> (CallId, Reply) {
  envelope = json.decode_strict<Envelope>(line) catch e { panic("{e}") }
  (envelope.call, envelope.reply.value)
}

fn report_in(line: Str) -> (CallId, Report)? {
  match decode(line) {
    (call, :findings(report) | :withdrawn(report)) => (call, report)
    else => none
  }
}

// Returns the call and the paragraph of each report among the replies.
pub fn order_of(replies: [Text]) -> List<(Int, Int)> {
  replies
    .filter_map(reply => report_in(reply))
    .map(((call, report)) => (Int(call), Int(report.paragraph)))
}

// Returns where each finding in a reply starts and ends.
pub fn places_in(reply: Str) -> List<Range> {
  (_, report) = report_in(reply) else panic("{reply} has no findings")
  report.findings.map(found => (found.start, found.end))
}

// Checks a document of one paragraph, and returns where its findings are.
pub fn underlines(text: Str) -> List<Range> { places_in(send(check([text]))[0]) }

pub fn is_refusal(replies: [Text], call: Int, code: Str) -> Bool {
  replies is [reply] and reply.starts_with(`{"type":"error","call":` + "{call},\"code\":\"{code}\"")
}
