// These tests run the real main on a simulated network and clock.
import format { Flat }
import json { Json }
import tasks
import server/scenarios { checkpoint, close, send_sigterm, wait, write_bytes }
import ./model_server { Model, Step, without_message }
import ./model_words
import ./protocol
import ./samples

fn with_server(scenario: fn()) {
  scenarios.run(main, settings: ["--listen", "127.0.0.1:8090"], scenario)
}

// Sends a line on the named connection, and returns the lines that arrive within a second.
fn send(editor: Str, line: Str) -> List<Text> {
  write_bytes(editor, "{line}\n", 1s).bytes().utf8_lossy().lines().map(reply => "{reply}")
}

fn is_refusal(replies: [Text], call: Int, code: Str) -> Bool {
  replies is [reply] and reply.starts_with(`{"type":"error","call":` + "{call},\"code\":\"{code}\"")
}

fn upload(editor: Str) {
  line = `{"type":"dictionary","call":1,` + samples.english_json.replace("\n", "") + "}"
  expect send(editor, line) == [`{"type":"loaded","call":1,"stems":18}`]
}

// Returns the call and the paragraph of each report among the replies.
fn order_of(replies: [Text]) -> List<(Int, Int)> {
  replies.filter_map(reply => {
    parsed = json.parse(reply) catch e { panic("{e}") }
    (try parsed.at("call").as_int(), try parsed.at("paragraph").as_int())
  })
}

// Returns a request to check `count` paragraphs, each with one mistake.
fn check_line(call: Int, count: Size, fields: Str) -> Text {
  paragraphs = json.encode(List.filled(count, "teh cat"))
  "\{\"type\":\"check\",\"call\":{call},\"paragraphs\":{paragraphs},{fields}}"
}

test "findings arrive paragraph by paragraph, starting on screen" with scenarios {
  with_server(() => {
    upload("a")
    request = `{"type":"check","call":2,"unit":"utf16","screen":{"start":1,"end":2},`
      + `"paragraphs":["Teh cat","😀 cats trys","The cat sat."]}`
    expect send("a", request) == [
      `{"type":"findings","call":2,"paragraph":1,"findings":[{"start":8,"end":12,"word":"trys"}]}`,
      `{"type":"findings","call":2,"paragraph":2,"findings":[]}`,
      `{"type":"findings","call":2,"paragraph":0,"findings":[{"start":0,"end":3,"word":"Teh"}]}`,
      `{"type":"checked","call":2}`,
    ]
    expect send("a", `{"type":"close","call":2}`) == [`{"type":"closed","call":2}`]
  })
}

test "a second document's screen doesn't wait for the rest of the first" with scenarios {
  with_server(() => {
    upload("a")
    first = check_line(2, 3, `"screen":{"start":0,"end":1}`)
    second = check_line(3, 3, `"screen":{"start":2,"end":3}`)
    expect order_of(send("a", "{first}\n{second}"))
      == [(2, 0), (3, 2), (2, 1), (3, 1), (2, 2), (3, 0)]
  })
}

test "a scroll changes which paragraphs come next" with scenarios {
  with_server(() => {
    upload("a")
    opening = check_line(2, 7, `"screen":{"start":0,"end":2},"credit":3`)
    expect order_of(send("a", opening)) == [(2, 0), (2, 1), (2, 2)]
    expect send("a", `{"type":"scroll","call":2,"screen":{"start":5,"end":7}}`) == []
    expect order_of(send("a", `{"type":"more","call":2,"credit":1}`)) == [(2, 5)]

    rest = send("a", `{"type":"more","call":2,"credit":100}`)
    expect order_of(rest) == [(2, 6), (2, 4), (2, 3)]
    expect rest.last() == `{"type":"checked","call":2}`
  })
}

test "a scroll overtakes a check that has no limit on its credit" with scenarios {
  with_server(() => {
    upload("a")
    scroll = `{"type":"scroll","call":2,"screen":{"start":98,"end":100}}`
    order = order_of(send("a", check_line(2, 100, `"screen":{"start":0,"end":1}`) + "\n" + scroll))
    expect order[..4] == [(2, 0), (2, 98), (2, 99), (2, 97)]
    expect order.sorted() == List.filled_by(100, paragraph => (2, paragraph))
  })
}

test "a document without credit doesn't hold up another, and can be closed" with scenarios {
  with_server(() => {
    upload("a")
    expect send("a", check_line(2, 2, `"screen":{"start":0,"end":2},"credit":0`)) == []
    expect order_of(send("a", check_line(3, 2, `"credit":2`))) == [(3, 0), (3, 1)]
    expect send("a", `{"type":"close","call":2}`) == [`{"type":"closed","call":2}`]
    expect is_refusal(send("a", `{"type":"more","call":2,"credit":1}`), 2, "no_such_call")
  })
}

test "a refused scroll leaves the check as it was" with scenarios {
  with_server(() => {
    upload("a")
    expect send("a", check_line(2, 2, `"credit":0`)) == []
    scroll = `{"type":"scroll","call":2,"screen":{"start":1,"end":3}}`
    expect is_refusal(send("a", scroll), 2, "bad_request")
    expect order_of(send("a", `{"type":"more","call":2,"credit":2}`)) == [(2, 0), (2, 1)]
  })
}

test "corrections are a call of their own, in the middle of a check" with scenarios {
  with_server(() => {
    upload("a")
    _ = send("a", check_line(2, 2, `"credit":1`))
    expect send("a", `{"type":"suggest","call":3,"word":"Teh","limit":2}`)
      == [`{"type":"corrections","call":3,"words":["The","Ten"]}`]
    expect is_refusal(send("a", `{"type":"suggest","call":2,"word":"teh"}`), 2, "call_in_use")
    expect is_refusal(send("a", `{"type":"suggest","call":3,"word":"a b"}`), 3, "bad_request")
    expect order_of(send("a", `{"type":"more","call":2,"credit":1}`)) == [(2, 1)]
  })
}

test "there are five corrections, unless a limit asks for 1 to 100" with scenarios {
  with_server(() => {
    stems = ["bat", "cat", "fat", "hat", "mat", "pat", "rat"]
    load(`"stems":[` + stems.map(word => "\{\"word\":\"{word}\"}").join(",") + "]")
    request = `{"type":"suggest","call":2,"word":"zat"`
    expect send("a", request + "}")
      == [`{"type":"corrections","call":2,"words":["bat","cat","fat","hat","mat"]}`]
    expect send("a", request + `,"limit":100}`)
      == [`{"type":"corrections","call":2,"words":["bat","cat","fat","hat","mat","pat","rat"]}`]
    expect is_refusal(send("a", request + ",\"limit\":{each(0, 101)}}"), 2, "bad_request")
  })
}

test "a stem that isn't one word is never matched or offered" with scenarios {
  with_server(() => {
    expect underlines(punctuated, "Wi-Fi etc.") == [(0, 2), (3, 5), (6, 9)]
    expect send("a", word_line("suggest", "WiFi", 3))
      == [`{"type":"corrections","call":3,"words":[]}`]
  })
}

test "a correction has the writer's capitals, but a straight apostrophe" with scenarios {
  with_server(() => {
    load(punctuated)
    (word, offers) = each(("Iphone", `["IPhone"]`), ("dosen’t", `["doesn't"]`))
    expect send("a", word_line("suggest", word))
      == [`{"type":"corrections","call":2,"words":` + offers + "}"]
  })
}

const punctuated = `"stems":[{"word":"Wi-Fi"},{"word":"etc."},{"word":"iPhone"},{"word":"doesn't"}]`

test "a personal word withdraws its underlines in every document, and no others" with scenarios {
  with_server(() => {
    upload("a")
    _ = send("a", `{"type":"check","call":2,"paragraphs":["teh zorks","Zork teh zork"]}`)
    _ = send("a", `{"type":"check","call":3,"paragraphs":["ZORK","zork"],"credit":1}`)
    expect send("a", `{"type":"add_word","call":4,"word":"zork"}`) == [
      `{"type":"withdrawn","call":2,"paragraph":1,"findings":`
        + `[{"start":0,"end":4,"word":"Zork"},{"start":9,"end":13,"word":"zork"}]}`,
      `{"type":"withdrawn","call":3,"paragraph":0,"findings":[{"start":0,"end":4,"word":"ZORK"}]}`,
      `{"type":"added","call":4}`,
    ]

    // It isn't withdrawn twice, or underlined in what's checked later.
    expect send("a", `{"type":"add_word","call":5,"word":"zork"}`) == [`{"type":"added","call":5}`]
    expect send("a", `{"type":"more","call":3,"credit":1}`)[0]
      == `{"type":"findings","call":3,"paragraph":1,"findings":[]}`
  })
}

test "personal words outlast a change of dictionary" with scenarios {
  with_server(() => {
    upload("a")
    _ = send("a", `{"type":"add_word","call":2,"word":"teh"}`)
    _ = send("a", `{"type":"dictionary","call":3,"stems":[]}`)
    replies = send("a", check_line(4, 1, `"credit":1`))
    expect replies[0].ends_with(`[{"start":4,"end":7,"word":"cat"}]}`)
  })
}

test "a personal word has to be one word" with scenarios {
  with_server(() => {
    expect is_refusal(send("a", `{"type":"add_word","call":2,"word":"a"}`), 2, "no_dictionary")
    upload("a")
    word = json.quote(each("", "two words", "x-ray", "42", "'tis"))
    expect is_refusal(
      send("a", `{"type":"add_word","call":2,"word":` + word + "}"),
      2,
      "bad_request",
    )
  })
}

test "a request's word can't begin or end with a soft hyphen" with scenarios {
  with_server(() => {
    load(the_and_cat)
    line = word_line(each("add_word", "remove_word", "suggest"), each("\u{ad}Zork", "Zork\u{ad}"))
    expect is_refusal(send("a", line), 2, "bad_request")
  })
}

test "a word may have 256 bytes, and no more" with scenarios {
  with_server(() => {
    load(the_and_cat)
    longest = "\u{e9}".repeat(128)
    expect add(longest) == [added]
    expect is_refusal(add("{longest}a"), 2, "bad_request")
  })
}

test "editors that act at once keep their own words" with scenarios {
  with_server(() => {
    replies = simulate(only: [], () => tasks.map(["teh", "zork", "cta"], word => {
      upload(word)
      _ = send(word, `{"type":"check","call":2,"paragraphs":["teh zork cta"]}`)
      send(word, `{"type":"add_word","call":3,"word":` + json.quote(word) + "}")[0]
    }))

    expect replies[0].ends_with(`:[{"start":0,"end":3,"word":"teh"}]}`)
    expect replies[1].ends_with(`:[{"start":4,"end":8,"word":"zork"}]}`)
    expect replies[2].ends_with(`:[{"start":9,"end":12,"word":"cta"}]}`)
  })
}

test "calls that are out of order are refused" with scenarios {
  with_server(() => {
    check = `{"type":"check","call":2,"paragraphs":[]}`
    expect is_refusal(send("a", check), 2, "no_dictionary")
    upload("a")
    expect is_refusal(send("a", `{"type":"close","call":2}`), 2, "no_such_call")
    expect send("a", check) == [`{"type":"checked","call":2}`]
    expect is_refusal(send("a", check), 2, "call_in_use")
    expect is_refusal(send("a", `{"type":"dictionary","call":3,"stems":[]}`), 3, "documents_open")
  })
}

test "a screen has to be inside its document" with scenarios {
  with_server(() => {
    upload("a")
    screen = each(`{"start":0,"end":4}`, `{"start":2,"end":1}`, `{"start":-1,"end":1}`)
    expect is_refusal(send("a", check_line(2, 3, `"screen":` + screen)), 2, "bad_request")
  })
}

test "a bad request is refused, and the connection goes on" with scenarios {
  with_server(() => {
    replies = send("a", `{"type":"dictionary","call":7,"stems":[{"wrod":"cat"}]}`)
    expect is_refusal(replies, 7, "bad_request")
    expect replies[0].contains("stems[0].wrod")
    upload("a")
  })
}

test "half an emoji refuses its document, and leaves the call free" with scenarios {
  with_server(() => {
    load(the_and_cat)
    broken = `{"type":"check","call":1,"paragraphs":["teh","\ud83d"]}`
    expect is_refusal(send("a", broken), 1, "bad_request")
    expect send("a", `{"type":"check","call":1,"paragraphs":["teh"]}`) == [found(0, "teh"), checked]
  })
}

test "a dictionary with a malformed rule is refused" with scenarios {
  with_server(() => {
    rule = each(
      `{"flag":"S","add":"s","condition":"[^y"}`,
      `{"flag":"SS","add":"s"}`,
      `{"flag":"S","add":"s","condition":"` + ".".repeat(33) + `"}`,
    )
    replies = send("a", `{"type":"dictionary","call":1,"stems":[],"suffixes":[` + rule + "]}")
    expect is_refusal(replies, 1, "bad_request")
  })
}

test "a line without a call closes the connection" with scenarios {
  with_server(() => {
    reply = write_bytes("a", "hello\n", 1s)
    expect reply.bytes().starts_with(`{"type":"error","code":"bad_request"`)
    expect reply.is_closed()
  })
}

test "half a request doesn't hold up the findings" with scenarios {
  with_server(() => {
    upload("a")
    reply = write_bytes("a", check_line(2, 2, `"credit":2`) + "\n" + `{"type":"clo`, 1s)
    expect reply.bytes().ends_with(`{"type":"checked","call":2}` + "\n")
    expect send("a", `se","call":2}`) == [`{"type":"closed","call":2}`]
  })
}

test "a writer can pause for hours" with scenarios {
  with_server(() => {
    upload("a")
    _ = send("a", check_line(2, 2, `"credit":1`))
    wait(5h, jumps: 5)
    expect order_of(send("a", `{"type":"more","call":2,"credit":1}`)) == [(2, 1)]
  })
}

// Asks for far more findings than the network holds, and lets the server fill it. With any timeout
// but zero, the write itself would read them all.
fn check_without_reading(editor: Str) {
  expect write_bytes(editor, check_line(2, 3000, `"unit":"utf8"`) + "\n", 0s).bytes().is_empty()
  wait(1s)
}

test "an editor that stops reading, or drops its connection, doesn't affect another"
    with scenarios {
  with_server(() => {
    upload("a")
    upload("b")
    check_without_reading("a")
    if each(true, false) { close("a") }
    expect order_of(send("b", check_line(2, 2, `"credit":2`))) == [(2, 0), (2, 1)]
  })
}

test "an editor is dropped if it stalls for a minute in the middle of a line" with scenarios {
  with_server(() => {
    upload("a")
    expect not write_bytes("a", `{"type":"clo`, 55s).is_closed()
    expect write_bytes("a", "", 10s).is_closed()
  })
}

test "an editor is dropped if it reads nothing for a minute while replies wait" with scenarios {
  with_server(() => {
    upload("a")
    is_patient = each(true, false)
    check_without_reading("a")
    wait(if is_patient { 55s } else { 65s })
    rest = write_bytes("a", "", 5s)
    expect rest.bytes().ends_with(`{"type":"checked","call":2}` + "\n") == is_patient
    expect rest.is_closed() != is_patient
  })
}

test "waiting for an editor to read isn't computing" with scenarios {
  scenarios.run(main, settings: ["--listen", "127.0.0.1:8090", "--compute-limit", "30s"], () => {
    upload("a")
    check_without_reading("a")
    wait(55s)
    expect write_bytes("a", "", 5s).bytes().ends_with(`{"type":"checked","call":2}` + "\n")
  })
}

// Work takes no time in a scene, so test/run.stet tries a shorter limit on the built server.
test "a connection may compute for two minutes, unless the command line says otherwise"
    with scenarios {
  with_server(() => {
    help = scenarios.run_command("--help").stdout
    expect help.lines().any(line => line.contains("--compute-limit") and line.contains("120s"))
  })
}

test "a shutdown doesn't wait for an idle editor" with scenarios {
  with_server(() => {
    upload("a")
    since = checkpoint()
    send_sigterm()
    expect since.exit_codes() == [0]
    expect checkpoint().at - since.at < 1000
  })
}

// ## Capitals

const names = `"stems":[{"word":"O'Brien"},{"word":"PhD"},{"word":"iPhone"},{"word":"straße"},`
  + `{"word":"McDonald","flags":"M"},{"word":"NATO","flags":"M"}],`
  + `"suffixes":[{"flag":"M","add":"'s"}]`

fn load(dictionary: Str) {
  expect send("a", `{"type":"dictionary","call":1,` + dictionary + "}")[0].contains("loaded")
}

// Returns where each finding in a reply starts and ends.
fn places_in(reply: Str) -> List<(Int, Int)> {
  heard = json.decode_strict<Heard>(reply) catch e { panic("{e}") }
  match heard.reply.value {
    :findings(report) | :withdrawn(report) => report.findings.map(found => (found.start, found.end))
    else => panic("{reply} has no findings")
  }
}

fn underlines(dictionary: Str, text: Str) -> List<(Int, Int)> {
  load(dictionary)
  places_in(send("a", `{"type":"check","call":2,"paragraphs":[` + json.quote(text) + "]}")[0])
}

test "a word with an inner capital may be written in capitals" with scenarios {
  with_server(() => {
    expect underlines(names, "O'BRIEN O’BRIEN MCDONALD'S NATO'S PHD IPHONE") == []
  })
}

test "it may not lose a capital, gain just some, or take another stem's rule" with scenarios {
  with_server(() => {
    expect underlines(names, "Mcdonald mcdonald O'brien McDONALD PHD'S")
      == [(0, 8), (9, 17), (18, 25), (26, 34), (35, 40)]
  })
}

test "ß becomes SS and ı becomes I, but only in capitals" with scenarios {
  with_server(() => {
    dictionary = `"stems":[{"word":"straße"},{"word":"kız"},{"word":"ışık"},`
      + `{"word":"Fuß","flags":"P"}],`
      + `"suffixes":[{"flag":"P","strip":"uß","add":"üße","condition":"uß"}]`
    expect underlines(dictionary, "STRASSE STRAẞE FÜSSE KIZ Işık strasse Strasse kiz")
      == [(30, 37), (38, 45), (46, 49)]
  })
}

test "two stems that look alike in capitals don't pool their flags" with scenarios {
  with_server(() => {
    dictionary = `"stems":[{"word":"PhD","flags":"P"},{"word":"phd","flags":"S"}],`
      + `"prefixes":[{"flag":"P","add":"post"}],"suffixes":[{"flag":"S","add":"s"}]`
    expect underlines(dictionary, "POSTPHD PHDS POSTPHDS") == [(13, 21)]
  })
}

test "a personal word withdraws its underlines in capitals too" with scenarios {
  with_server(() => {
    expect underlines(names, "MCFLY McFly Mcfly mcfly").size == 4
    replies = send("a", `{"type":"add_word","call":3,"word":"McFly"}`)
    expect replies.size == 2 and places_in(replies[0]) == [(0, 5), (6, 11)]
  })
}

test "a correction doesn't undo the writer's capitals" with scenarios {
  with_server(() => {
    load(names)
    (word, offers) = each(
      ("MCDONLD", `["MCDONALD"]`),
      ("STRASE", `["STRASSE"]`),
      ("strase", `["straße"]`),
      ("mcdonald", `["McDonald","McDonald's"]`),
    )
    expect send("a", `{"type":"suggest","call":2,"word":` + json.quote(word) + "}")
      == [`{"type":"corrections","call":2,"words":` + offers + "}"]
  })
}

test "a typo in capitals is compared with a word as it would be offered" with scenarios {
  with_server(() => {
    stems = ["kırmızı", "sınıf", "sinir", "ışık", "ilik", "straße"]
    load(`"stems":[` + stems.map(word => "\{\"word\":\"{word}\"}").join(",") + "]")
    expect add("Yıldırım") == [added]
    (word, offers) = each(
      ("KIRMZI", `["KIRMIZI"]`),
      ("SINIFF", `["SINIF","SINIR"]`),
      ("Işkk", `["Işık","Ilik"]`),
      ("STRASSEE", `["STRASSE"]`),
      ("STRAẞEE", `["STRASSE"]`),
      ("sinif", `["sinir","sınıf"]`),
      ("YILDIRM", `["YILDIRIM"]`),
    )
    expect send("a", word_line("suggest", word))
      == [`{"type":"corrections","call":2,"words":` + offers + "}"]
  })
}

// ## Conditions

// Every stem allows the one rule, which is among the `prefixes` or the `suffixes`.
fn one_rule(stems: [Text], end: Str, add: Str, condition: Str) -> Text {
  listed = stems.map(word => "\{\"word\":\"{word}\",\"flags\":\"A\"}").join(",")
  rule = "\{\"flag\":\"A\",\"add\":\"{add}\",\"condition\":\"{condition}\"}"
  "\"stems\":[{listed}],\"{end}\":[{rule}]"
}

test "a letter in brackets isn't confused with its first part" with scenarios {
  with_server(() => {
    stem = each("উপা\u{9df}", "উপা\u{9af}\u{9bc}")
    (condition, place) =
      each(("[\u{9df}]", (0, 6)), ("\u{9be}[\u{9df}]", (0, 6)), ("[^\u{9df}]", (7, 12)))
    dictionary = one_rule(["কার্য", stem], "suffixes", "\u{9c7}", condition)
    expect underlines(dictionary, "কার্যে উপা\u{9df}\u{9c7}") == [place]
  })
}

test "a letter with a nukta is one character, at either end" with scenarios {
  with_server(() => {
    (dictionary, text, places): (Text, Text, List<(Int, Int)>) = each(
      (one_rule(["पहा\u{95c}"], "suffixes", "\u{940}", "\u{93e}."), "पहा\u{95c}ी", []),
      (one_rule(["\u{95b}\u{94b}र"], "prefixes", "बे", "\u{91c}"), "बे\u{95b}\u{94b}र", [(0, 5)]),
    )
    expect underlines(dictionary, text) == places
  })
}

test "a prefix may strip a letter from its nukta, unless its condition rules that out"
    with scenarios {
  with_server(() => {
    (condition, places): (Text, List<(Int, Int)>) = each(("", []), ("\u{91c}", [(0, 3)]))
    dictionary = `"stems":[{"word":"\u095b\u094b\u0930","flags":"A"}],`
      + `"prefixes":[{"flag":"A","strip":"\u091c","add":"\u0915","condition":"`
      + condition
      + `"}]`
    expect underlines(dictionary, "\u{958}\u{94b}\u{930}") == places
  })
}

test "neighbors in brackets that would make one character are refused" with scenarios {
  with_server(() => {
    condition = each("[\u{9c7}\u{9be}]", "[aeiou\u{301}]", "[\u{9af}\u{9bc}]")
    dictionary = one_rule(["a"], each("prefixes", "suffixes"), "s", condition)
    replies = send("a", `{"type":"dictionary","call":1,` + dictionary + "}")
    expect is_refusal(replies, 1, "bad_request") and replies[0].contains(condition)
  })
}

test "other neighbors in brackets stand alone, and those outside compose" with scenarios {
  with_server(() => {
    (dictionary, text, places): (Text, Text, List<(Int, Int)>) = each(
      (one_rule(["মা", "ছেলে"], "suffixes", "কে", "[\u{9be}\u{9c7}]"), "মাকে ছেলেকে", []),
      (one_rule(["caf\u{e9}", "cake"], "suffixes", "s", "e\u{301}"), "caf\u{e9}s cakes", [(6, 11)]),
    )
    expect underlines(dictionary, text) == places
  })
}

// ## Soft hyphens

test "a soft hyphen never splits a word, and stays outside it at either end" with scenarios {
  with_server(() => {
    stems = `"stems":[{"word":"hyphenation"},{"word":"dell'acqua"},{"word":"the"},{"word":"cat"}]`
    (text, places): (Text, List<(Int, Int)>) = each(
      ("hyphen\u{ad}\u{ad}ation", []),
      ("dell’\u{ad}acqua", []),
      ("dell\u{ad}’acqua", []),
      ("the\u{ad}\u{ad}cat", [(0, 8)]),
      ("\u{ad}teh\u{ad}", [(1, 4)]),
    )
    expect underlines(stems, text) == places
  })
}

test "a word can be removed with a soft hyphen beside its apostrophe" with scenarios {
  with_server(() => {
    load_and_add(["O'Brien"])
    expect remove("O'\u{ad}Brien") == [removed]
  })
}

// ## Edits

const the_and_cat = `"stems":[{"word":"the"},{"word":"cat"}]`
const checked = `{"type":"checked","call":1}`
const a_to_f: List<Text> = ["a", "b", "c", "d", "e", "f"]

// Loads a dictionary and opens a document on call 1. Any `fields` begin with a comma.
fn open(paragraphs: [Text], fields: Str = "") -> List<Text> {
  load(the_and_cat)
  send("a", `{"type":"check","call":1,"paragraphs":` + "{json.encode(paragraphs.list())}{fields}}")
}

fn edit_line(version: Int, start: Int, end: Int, paragraphs: [Text], fields: Str = "") -> Text {
  `{"type":"edit","call":1,`
    + "\"version\":{version},\"start\":{start},\"end\":{end},"
    + "\"paragraphs\":{json.encode(paragraphs.list())}{fields}}"
}

fn change(version: Int, start: Int, end: Int, paragraphs: [Text], fields: Str = "") -> List<Text> {
  send("a", edit_line(version, start, end, paragraphs, fields))
}

fn more(credit: Int) -> List<Text> { send("a", `{"type":"more","call":1,"credit":` + "{credit}}") }
fn on_screen(start: Int, end: Int) -> Text { ",\"screen\":\{\"start\":{start},\"end\":{end}}" }
fn edited(version: Int) -> Text { `{"type":"edited","call":1,"version":` + "{version}}" }

// The reply for a paragraph that's just one misspelled word.
fn found(paragraph: Int, word: Str) -> Text {
  `{"type":"findings","call":1,"paragraph":`
    + "{paragraph},\"findings\":[\{\"start\":0,\"end\":{word.size},\"word\":\"{word}\"}]}"
}

test "an edit's paragraphs are reported, and the others keep their underlines" with scenarios {
  with_server(() => {
    expect open(["teh cat", "the Zork"], `,"unit":"utf16"`).last() == checked
    expect change(0, 0, 1, ["the", "😀 czt"]) == [
      `{"type":"edited","call":1,"version":1}`,
      `{"type":"findings","call":1,"paragraph":0,"findings":[]}`,
      `{"type":"findings","call":1,"paragraph":1,"findings":[{"start":3,"end":6,"word":"czt"}]}`,
      checked,
    ]
    expect send("a", `{"type":"add_word","call":2,"word":"Zork"}`) == [
      `{"type":"withdrawn","call":1,"paragraph":2,"findings":[{"start":4,"end":8,"word":"Zork"}]}`,
      `{"type":"added","call":2}`,
    ]
    expect send("a", `{"type":"add_word","call":2,"word":"teh"}`) == [`{"type":"added","call":2}`]
  })
}

test "an edit may delete, insert, repeat the text or change nothing" with scenarios {
  with_server(() => {
    expect open(["aa", "bb"]).last() == checked
    expect change(0, 0, 2, []) == [edited(1), checked]
    expect change(1, 0, 0, ["aa"]) == [edited(2), found(0, "aa"), checked]
    expect change(2, 0, 1, ["aa"]) == [edited(3), found(0, "aa"), checked]
    expect change(3, 1, 1, []) == [edited(4), checked]
  })
}

test "an edit above the screen moves it, in the middle of a check" with scenarios {
  with_server(() => {
    expect open(a_to_f, on_screen(3, 5) + `,"credit":1`) == [found(3, "d")]
    expect change(0, 0, 1, ["x", "y", "z"]) == [edited(1)]
    order = [(6, "e"), (7, "f"), (4, "c"), (3, "b"), (2, "z"), (1, "y"), (0, "x")]
    expect more(9) == order.map(((paragraph, word)) => found(paragraph, word)) + [checked]
  })
}

test "a screen whose text is replaced stays near it, unless the edit has another" with scenarios {
  with_server(() => {
    expect open(a_to_f, on_screen(3, 4) + `,"credit":0`) == []
    (fields, replies) = each(
      ("", [found(2, "f"), found(1, "x"), found(0, "a"), checked]),
      (on_screen(0, 1), [found(0, "a"), found(1, "x"), found(2, "f"), checked]),
    )
    expect change(0, 1, 5, ["x"], fields) == [edited(1)]
    expect more(9) == replies
  })
}

test "an edit's paragraphs spend credit that was more than the document's length" with scenarios {
  with_server(() => {
    expect open(["cat"], `,"credit":1`).last() == checked
    expect more(3) == []
    expect change(0, 1, 1, ["w", "x", "y", "z"])
      == [edited(1), found(1, "w"), found(2, "x"), found(3, "y")]
    expect more(1) == [found(4, "z"), checked]
  })
}

test "a refused edit keeps the version" with scenarios {
  with_server(() => {
    expect is_refusal(change(0, 0, 0, []), 1, "no_such_call")
    expect open(["cat"]).last() == checked
    expect is_refusal(change(0, 0, 2, ["aa"]), 1, "bad_request")
    expect is_refusal(change(1, 0, 5, ["bb"]), 1, "wrong_version")
    expect is_refusal(change(0, 0, 1, [], on_screen(0, 1)), 1, "bad_request")
    expect is_refusal(change(0, 1, 0, []), 1, "bad_request")
    expect is_refusal(change(-1, 1, 0, [], on_screen(0, 9)), 1, "wrong_version")
    expect change(0, 0, 1, ["cc"]) == [edited(1), found(0, "cc"), checked]
  })
}

test "edits that don't wait for replies share a checked, and stop at a refused one" with scenarios {
  with_server(() => {
    expect open(["cat"]).last() == checked
    lines = [
      edit_line(0, 1, 1, ["aa", "bb"]),
      edit_line(1, 1, 2, ["cc"]),
      edit_line(2, 0, 9, []),
      edit_line(3, 0, 3, []),
    ]
    replies = send("a", lines.join("\n"))
    expect replies[..2] == [edited(1), edited(2)]
    expect is_refusal(replies[2..3], 1, "bad_request")
    expect is_refusal(replies[3..4], 1, "wrong_version")
    expect replies[4..] == [found(1, "cc"), found(2, "bb"), checked]
  })
}

test "deleting all that's waiting ends the check, with no credit" with scenarios {
  with_server(() => {
    expect open(a_to_f, `,"credit":1`) == [found(0, "a")]
    expect change(0, 1, 6, []) == [edited(1), checked]
  })
}

test "an edit's screen goes ahead of another document's check" with scenarios {
  with_server(() => {
    expect open(a_to_f).last() == checked
    other = check_line(0, 3, `"screen":{"start":0,"end":1}`)
    expect order_of(send("a", other + "\n" + edit_line(0, 3, 5, ["x", "y"], on_screen(4, 5))))
      == [(0, 0), (1, 4), (0, 1), (1, 3), (0, 2)]
  })
}

// ## Removing a personal word

const added = `{"type":"added","call":2}`
const removed = `{"type":"removed","call":2}`

fn word_line(kind: Str, word: Str, call: Int = 2) -> Text {
  "\{\"type\":\"{kind}\",\"call\":{call},\"word\":{json.quote(word)}}"
}

fn add(word: Str) -> List<Text> { send("a", word_line("add_word", word)) }

fn remove(word: Str, call: Int = 2) -> List<Text> {
  send("a", word_line("remove_word", word, call))
}

fn load_and_add(words: [Text]) {
  load(the_and_cat)
  for word in words { expect add(word) == [added] }
}

test "a removed word is a misspelling, until it's added again" with scenarios {
  with_server(() => {
    load_and_add(["Zork"])
    expect remove("Zork") == [removed]
    expect places_in(open(["the Zork ZORK"])[0]) == [(4, 8), (9, 13)]
    expect add("Zork") == [
      `{"type":"withdrawn","call":1,"paragraph":0,"findings":`
        + `[{"start":4,"end":8,"word":"Zork"},{"start":9,"end":13,"word":"ZORK"}]}`,
      added,
    ]
  })
}

test "a removed word is no longer a correction" with scenarios {
  with_server(() => {
    load_and_add(["teh"])
    suggest = word_line("suggest", "tehh")
    expect send("a", suggest) == [`{"type":"corrections","call":2,"words":["teh","the"]}`]
    expect remove("teh") == [removed]
    expect send("a", suggest) == [`{"type":"corrections","call":2,"words":["the"]}`]
  })
}

test "capitals matter to a removal" with scenarios {
  with_server(() => {
    load_and_add(["zork", "Zork"])
    expect is_refusal(remove("ZORK"), 2, "no_such_word")
    expect remove("zork") == [removed]
    expect open(["zork Zork ZORK"]) == [found(0, "zork"), checked]
  })
}

test "one removal is enough, in any encoding" with scenarios {
  with_server(() => {
    load_and_add(["caf\u{e9}’s", "caf\u{e9}’s"])
    word = each("cafe\u{301}'s", "ca\u{ad}f\u{e9}’s")
    expect remove(word) == [removed]
    expect is_refusal(remove(word), 2, "no_such_word")
  })
}

test "a removal leaves the dictionary alone" with scenarios {
  with_server(() => {
    load(the_and_cat)
    expect is_refusal(remove("cat"), 2, "no_such_word")
    expect add("cat") == [added]
    expect remove("cat") == [removed]
    expect places_in(open(["cat"])[0]) == []
  })
}

test "a removal is refused as an addition is, before its word is looked for" with scenarios {
  with_server(() => {
    expect is_refusal(remove("Zork"), 2, "no_dictionary")
    load_and_add(["Zork"])
    expect open(["the cat"]).last() == checked
    expect is_refusal(remove("Zork", call: 1), 1, "call_in_use")
    expect is_refusal(remove("grue", call: 1), 1, "call_in_use")
    expect is_refusal(remove("two words"), 2, "bad_request")
    expect remove("Zork") == [removed]
  })
}

test "a removed word is underlined again in an open document, with no credit" with scenarios {
  with_server(() => {
    load_and_add(["Zork", "cat"])
    expect open(["teh Zork cat", "teh cat", "Zork"], `,"credit":2`).size == 2
    expect remove("cat") == [removed]
    expect remove("Zork") == [
      `{"type":"findings","call":1,"paragraph":0,"findings":`
        + `[{"start":0,"end":3,"word":"teh"},{"start":4,"end":8,"word":"Zork"}]}`,
      removed,
    ]
    expect more(1) == [found(2, "Zork"), checked]
    expect order_of(add("Zork")) == [(1, 0), (1, 2)]
  })
}

test "underlines come back on screen first, in every document" with scenarios {
  with_server(() => {
    load_and_add(["teh"])
    _ = send("a", check_line(3, 3, `"screen":{"start":0,"end":1}`))
    _ = send("a", check_line(4, 3, `"screen":{"start":0,"end":1}`))
    expect send("a", `{"type":"scroll","call":4,"screen":{"start":1,"end":2}}`) == []
    expect order_of(remove("teh")) == [(3, 0), (4, 1), (3, 1), (4, 2), (4, 0), (3, 2)]
  })
}

test "a screen that's more than a batch doesn't wait for a removal" with scenarios {
  with_server(() => {
    load_and_add(["Zork"])
    expect open(["Zork"]).last() == checked
    long_screen = check_line(3, 600, `"screen":{"start":0,"end":600}`)
    order = order_of(send("a", long_screen + "\n" + word_line("remove_word", "Zork")))
    expect order == List.filled_by(600, paragraph => (3, paragraph)) + [(1, 0)]
  })
}

// Removes "Zork" from a checked document whose second paragraph is on screen, and sends more lines
// without waiting.
fn remove_and_send(lines: [Text]) -> List<Text> {
  load_and_add(["Zork"])
  expect open(["Zork", "Zork", "cat", "Zork", "Zork"], on_screen(1, 2)).last() == checked
  send("a", ([word_line("remove_word", "Zork")] + lines).join("\n"))
}

fn zorks(paragraphs: [Int]) -> List<Text> { paragraphs.map(paragraph => found(paragraph, "Zork")) }

test "an edit overtakes a removal, and its checked waits for the underlines" with scenarios {
  with_server(() => {
    expect remove_and_send([edit_line(0, 1, 2, ["aa", "bb"])])
      == zorks([1])
        + [edited(1), found(1, "aa"), found(2, "bb")]
        + zorks([0, 4, 5])
        + [checked, removed]
  })
}

test "a scroll overtakes a removal" with scenarios {
  with_server(() => {
    expect remove_and_send([`{"type":"scroll","call":1` + on_screen(4, 5) + "}"])
      == zorks([1, 4, 3, 0]) + [removed]
  })
}

test "an edit that deletes all of a removal's work ends it" with scenarios {
  with_server(() => {
    expect remove_and_send([edit_line(0, 0, 5, [])]) == zorks([1]) + [edited(1), checked, removed]
  })
}

test "an edit that's off screen doesn't wait for a removal either" with scenarios {
  with_server(() => {
    expect remove_and_send([edit_line(0, 5, 5, ["aa"])])
      == zorks([1]) + [edited(1), found(5, "aa")] + zorks([0, 3, 4]) + [checked, removed]
  })
}

test "other requests wait for a removal, even if they're refused or end the connection"
    with scenarios {
  with_server(() => {
    line = each(
      word_line("add_word", "Zork"),
      word_line("remove_word", "Zork"),
      `{"type":"close","call":1}`,
      `{"type":"more","call":2,"credit":1}`,
      `{"type":"suggest","call":2}`,
      "hello",
    )
    replies = remove_and_send([line])
    expect replies.size > 5 and replies[..5] == zorks([1, 0, 3, 4]) + [removed]
  })
}

test "a malformed request on an open call is refused without waiting for a removal" with scenarios {
  with_server(() => {
    load_and_add(["Zork"])
    expect open(["Zork", "Zork", "Zork"], on_screen(1, 2)).last() == checked
    replies = send("a", word_line("remove_word", "Zork") + "\n" + edit_line(7, -1, 0, []))
    expect replies[..1] == zorks([1])
    expect is_refusal(replies[1..2], 1, "bad_request")
    expect replies[2..] == zorks([2, 0]) + [removed]
  })
}

test "a request that waited for a removal goes ahead of a check that's off screen" with scenarios {
  with_server(() => {
    load_and_add(["Zork"])
    expect open(["Zork"]).last() == checked
    lines = [
      check_line(3, 2, `"credit":2`),
      word_line("remove_word", "Zork"),
      `{"type":"close","call":3}`,
    ]
    expect send("a", lines.join("\n")) == [found(0, "Zork"), removed, `{"type":"closed","call":3}`]
  })
}

// ## Whole conversations

type Script { dictionary: model_words.Dictionary, steps: List<Step> } where steps.size <= 12

data Heard is Json { call: u32, reply: Flat<protocol.Reply> }

// Plays a script on one connection, checks each reply against the model, and returns them as sent.
fn play(editor: Str, script: Script) -> List<Text> {
  var model = Model {}, transcript = List<Text>()
  for step in [Step.upload(script.dictionary)] + script.steps {
    exchange = model.take_step(step)
    var expected = copy exchange.replies
    loop {
      turn = model.take_turn()
      if turn.is_empty() { break }
      expected.append(turn)
    }

    lines = send(editor, json.encode(protocol.Message {
      call: exchange.call,
      request: Flat(exchange.request),
    }))

    heard = lines.map(line => json.decode_strict<Heard>(line))
    expect heard.map(line => (line.call, without_message(line.reply.value))) == expected
    transcript.append(lines)
  }

  transcript
}

test "an editor is sent the model's replies, and the same bytes whatever others do" (
  mine: Script,
  others: (Script, Script),
) with scenarios {
  var alone = List<Text>()
  with_server(() => alone = play("me", mine))
  with_server(() => {
    // One has come and gone, and two more use the same call numbers at the same time.
    _ = play("gone", others.0)
    close("gone")
    editors = [("a", others.0), ("me", mine), ("b", others.1)]
    transcripts =
      simulate(only: [], () => tasks.map(editors, ((name, script)) => play(name, script)))
    expect transcripts[1] == alone
  })
}
