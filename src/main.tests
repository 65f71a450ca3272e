// These tests run the real main on a simulated network and clock.
import format { Flat }
import json
import tasks
import server/scenarios { checkpoint, send_sigterm, wait, write_bytes }
import ./model_server { Model, Step, without_message }
import ./model_words
import ./protocol
import ./samples { Affix, End }
import ./scenes/editor {
  add_all, decode, english, is_refusal, load, order_of, places_in, send, send_all, the_and_cat,
  tiny, typos, underlines,
}
import ./scenes/lines {
  Range, add_word, added, change, check, checked, close, closed, corrections, dictionary, edited,
  found, more, remove_word, removed, scroll, suggest,
}

fn with_server(scenario: fn()) {
  scenarios.run(main, settings: ["--listen", "127.0.0.1:8090"], scenario)
}

test "findings arrive paragraph by paragraph, starting on screen" with scenarios {
  with_server(() => {
    load(english)
    request = `{"type":"check","call":2,"unit":"utf16","screen":{"start":1,"end":2},`
      + `"paragraphs":["Teh cat","😀 cats trys","The cat sat."]}`
    expect send(request) == [
      `{"type":"findings","call":2,"paragraph":1,"findings":[{"start":8,"end":12,"word":"trys"}]}`,
      `{"type":"findings","call":2,"paragraph":2,"findings":[]}`,
      `{"type":"findings","call":2,"paragraph":0,"findings":[{"start":0,"end":3,"word":"Teh"}]}`,
      `{"type":"checked","call":2}`,
    ]
    expect send(close(call: 2)) == [closed(call: 2)]
  })
}

test "a second document's screen doesn't wait for the rest of the first" with scenarios {
  with_server(() => {
    load(english)
    requests = [check(typos(3), screen: (0, 1)), check(typos(3), call: 2, screen: (2, 3))]
    expect order_of(send_all(requests)) == [(1, 0), (2, 2), (1, 1), (2, 1), (1, 2), (2, 0)]
  })
}

test "a scroll changes which paragraphs come next" with scenarios {
  with_server(() => {
    load(english)
    opening = check(typos(7), screen: (0, 2), credit: 3)
    expect order_of(send(opening)) == [(1, 0), (1, 1), (1, 2)]
    expect send(scroll((5, 7))) == []
    expect order_of(send(more(1))) == [(1, 5)]

    rest = send(more(100))
    expect order_of(rest) == [(1, 6), (1, 4), (1, 3)]
    expect rest.last() == checked
  })
}

test "a scroll overtakes a check that has no limit on its credit" with scenarios {
  with_server(() => {
    load(english)
    order = order_of(send_all([check(typos(100), screen: (0, 1)), scroll((98, 100))]))
    expect order[..4] == [(1, 0), (1, 98), (1, 99), (1, 97)]
    expect order.sorted() == List.filled_by(100, paragraph => (1, paragraph))
  })
}

test "a document without credit doesn't hold up another, and can be closed" with scenarios {
  with_server(() => {
    load(english)
    expect send(check(typos(2), screen: (0, 2), credit: 0)) == []
    expect order_of(send(check(typos(2), call: 2, credit: 2))) == [(2, 0), (2, 1)]
    expect send(close()) == [closed()]
    expect is_refusal(send(more(1)), 1, "no_such_call")
  })
}

test "a refused scroll leaves the check as it was" with scenarios {
  with_server(() => {
    load(english)
    expect send(check(typos(2), credit: 0)) == []
    expect is_refusal(send(scroll((1, 3))), 1, "bad_request")
    expect order_of(send(more(2))) == [(1, 0), (1, 1)]
  })
}

test "corrections are a call of their own, in the middle of a check" with scenarios {
  with_server(() => {
    load(english)
    _ = send(check(typos(2), credit: 1))
    expect send(suggest("Teh", limit: 2)) == [corrections(["The", "Ten"])]
    expect is_refusal(send(suggest("teh", call: 1)), 1, "call_in_use")
    expect is_refusal(send(suggest("a b")), 2, "bad_request")
    expect order_of(send(more(1))) == [(1, 1)]
  })
}

test "there are five corrections, unless a limit asks for 1 to 100" with scenarios {
  with_server(() => {
    load(tiny(["bat", "cat", "fat", "hat", "mat", "pat", "rat"]))
    expect send(suggest("zat")) == [corrections(["bat", "cat", "fat", "hat", "mat"])]
    expect send(suggest("zat", limit: 100))
      == [corrections(["bat", "cat", "fat", "hat", "mat", "pat", "rat"])]
    expect is_refusal(send(suggest("zat", limit: each(0, 101))), 2, "bad_request")
  })
}

test "a stem that isn't one word is never matched or offered" with scenarios {
  with_server(() => {
    load(punctuated)
    expect underlines("Wi-Fi etc.") == [(0, 2), (3, 5), (6, 9)]
    expect send(suggest("WiFi")) == [corrections([])]
  })
}

test "a correction has the writer's capitals, but a straight apostrophe" with scenarios {
  with_server(() => {
    load(punctuated)
    (word, offers): (Text, List<Text>) = each(("Iphone", ["IPhone"]), ("dosen’t", ["doesn't"]))
    expect send(suggest(word)) == [corrections(offers)]
  })
}

const punctuated = `"stems":[{"word":"Wi-Fi"},{"word":"etc."},{"word":"iPhone"},{"word":"doesn't"}]`

test "a personal word withdraws its underlines in every document, and no others" with scenarios {
  with_server(() => {
    load(english)
    _ = send(check(["teh zorks", "Zork teh zork"]))
    _ = send(check(["ZORK", "zork"], call: 2, credit: 1))
    expect send(add_word("zork", call: 3)) == [
      `{"type":"withdrawn","call":1,"paragraph":1,"findings":`
        + `[{"start":0,"end":4,"word":"Zork"},{"start":9,"end":13,"word":"zork"}]}`,
      `{"type":"withdrawn","call":2,"paragraph":0,"findings":[{"start":0,"end":4,"word":"ZORK"}]}`,
      `{"type":"added","call":3}`,
    ]

    // It isn't withdrawn twice, or underlined in what's checked later.
    expect send(add_word("zork", call: 4)) == [`{"type":"added","call":4}`]
    expect send(more(1, call: 2))[0] == `{"type":"findings","call":2,"paragraph":1,"findings":[]}`
  })
}

test "personal words outlast a change of dictionary" with scenarios {
  with_server(() => {
    load(english)
    add_all(["teh"])
    load(`"stems":[]`)
    replies = send(check(typos(1), credit: 1))
    expect replies[0].ends_with(`[{"start":4,"end":7,"word":"cat"}]}`)
  })
}

test "a personal word has to be one word" with scenarios {
  with_server(() => {
    expect is_refusal(send(add_word("a")), 2, "no_dictionary")
    load(english)
    word = each("", "two words", "x-ray", "42", "'tis")
    expect is_refusal(send(add_word(word)), 2, "bad_request")
  })
}

test "a request's word can't begin or end with a soft hyphen" with scenarios {
  with_server(() => {
    load(the_and_cat)
    word = each("\u{ad}Zork", "Zork\u{ad}")
    line = each(add_word(word), remove_word(word), suggest(word))
    expect is_refusal(send(line), 2, "bad_request")
  })
}

test "a word may have 256 bytes, and no more" with scenarios {
  with_server(() => {
    load(the_and_cat)
    longest = "\u{e9}".repeat(128)
    expect send(add_word(longest)) == [added]
    expect is_refusal(send(add_word("{longest}a")), 2, "bad_request")
  })
}

test "editors that act at once keep their own words" with scenarios {
  with_server(() => {
    replies = simulate(only: [], () => tasks.map(["teh", "zork", "cta"], word => {
      load(english, editor: word)
      _ = send(check(["teh zork cta"]), editor: word)
      send(add_word(word), editor: word)[0]
    }))

    expect replies[0].ends_with(`:[{"start":0,"end":3,"word":"teh"}]}`)
    expect replies[1].ends_with(`:[{"start":4,"end":8,"word":"zork"}]}`)
    expect replies[2].ends_with(`:[{"start":9,"end":12,"word":"cta"}]}`)
  })
}

test "calls that are out of order are refused" with scenarios {
  with_server(() => {
    expect is_refusal(send(check([])), 1, "no_dictionary")
    load(english)
    expect is_refusal(send(close()), 1, "no_such_call")
    expect send(check([])) == [checked]
    expect is_refusal(send(check([])), 1, "call_in_use")
    expect is_refusal(send(dictionary(`"stems":[]`, call: 2)), 2, "documents_open")
  })
}

test "a screen has to be inside its document" with scenarios {
  with_server(() => {
    load(english)
    screen = each((0, 4), (2, 1), (-1, 1))
    expect is_refusal(send(check(typos(3), screen: screen)), 1, "bad_request")
  })
}

test "a bad request is refused, and the connection goes on" with scenarios {
  with_server(() => {
    replies = send(`{"type":"dictionary","call":7,"stems":[{"wrod":"cat"}]}`)
    expect is_refusal(replies, 7, "bad_request")
    expect replies[0].contains("stems[0].wrod")
    load(english)
  })
}

test "half an emoji refuses its document, and leaves the call free" with scenarios {
  with_server(() => {
    load(the_and_cat)
    broken = `{"type":"check","call":1,"paragraphs":["teh","\ud83d"]}`
    expect is_refusal(send(broken), 1, "bad_request")
    expect send(check(["teh"])) == [found(0, "teh"), checked]
  })
}

test "a dictionary with a malformed rule is refused" with scenarios {
  with_server(() => {
    rule = each(
      `{"flag":"S","add":"s","condition":"[^y"}`,
      `{"flag":"SS","add":"s"}`,
      `{"flag":"S","add":"s","condition":"` + ".".repeat(33) + `"}`,
    )
    replies = send(dictionary(`"stems":[],"suffixes":[` + rule + "]"))
    expect is_refusal(replies, 1, "bad_request")
  })
}

test "a line without a call closes the connection" with scenarios {
  with_server(() => {
    reply = write_bytes("a", "hello\n", 1s)
    expect reply.bytes().starts_with(`{"type":"error","code":"bad_request"`)
    expect reply.is_closed()
  })
}

test "half a request doesn't hold up the findings" with scenarios {
  with_server(() => {
    load(english)
    reply = write_bytes("a", check(typos(2), credit: 2) + "\n" + `{"type":"clo`, 1s)
    expect reply.bytes().ends_with("{checked}\n")
    expect send(`se","call":1}`) == [closed()]
  })
}

test "a writer can pause for hours" with scenarios {
  with_server(() => {
    load(english)
    _ = send(check(typos(2), credit: 1))
    wait(5h, jumps: 5)
    expect order_of(send(more(1))) == [(1, 1)]
  })
}

// Asks for far more findings than the network holds, and lets the server fill it. With any timeout
// but zero, the write itself would read them all.
fn check_without_reading(editor: Str) {
  expect write_bytes(editor, check(typos(3000), unit: "utf8") + "\n", 0s).bytes().is_empty()
  wait(1s)
}

test "an editor that stops reading, or drops its connection, doesn't affect another"
    with scenarios {
  with_server(() => {
    load(english)
    load(english, editor: "b")
    check_without_reading("a")
    if each(true, false) { scenarios.close("a") }
    expect order_of(send(check(typos(2), credit: 2), editor: "b")) == [(1, 0), (1, 1)]
  })
}

test "an editor is dropped if it stalls for a minute in the middle of a line" with scenarios {
  with_server(() => {
    load(english)
    expect not write_bytes("a", `{"type":"clo`, 55s).is_closed()
    expect write_bytes("a", "", 10s).is_closed()
  })
}

test "an editor is dropped if it reads nothing for a minute while replies wait" with scenarios {
  with_server(() => {
    load(english)
    is_patient = each(true, false)
    check_without_reading("a")
    wait(if is_patient { 55s } else { 65s })
    rest = write_bytes("a", "", 5s)
    expect rest.bytes().ends_with("{checked}\n") == is_patient
    expect rest.is_closed() != is_patient
  })
}

test "waiting for an editor to read isn't computing" with scenarios {
  scenarios.run(main, settings: ["--listen", "127.0.0.1:8090", "--compute-limit", "30s"], () => {
    load(english)
    check_without_reading("a")
    wait(55s)
    expect write_bytes("a", "", 5s).bytes().ends_with("{checked}\n")
  })
}

// Work takes no time in a scene, so test/run.stet tries a shorter limit on the built server.
test "a connection may compute for two minutes, unless the command line says otherwise"
    with scenarios {
  with_server(() => {
    help = scenarios.run_command("--help").stdout
    expect help.lines().any(line => line.contains("--compute-limit") and line.contains("120s"))
  })
}

test "a shutdown doesn't wait for an idle editor" with scenarios {
  with_server(() => {
    load(english)
    since = checkpoint()
    send_sigterm()
    expect since.exit_codes() == [0]
    expect checkpoint().at - since.at < 1000
  })
}

// ## Capitals

const names = `"stems":[{"word":"O'Brien"},{"word":"PhD"},{"word":"iPhone"},{"word":"straße"},`
  + `{"word":"McDonald","flags":"M"},{"word":"NATO","flags":"M"}],`
  + `"suffixes":[{"flag":"M","add":"'s"}]`

test "a word with an inner capital may be written in capitals" with scenarios {
  with_server(() => {
    load(names)
    expect underlines("O'BRIEN O’BRIEN MCDONALD'S NATO'S PHD IPHONE") == []
  })
}

test "it may not lose a capital, gain just some, or take another stem's rule" with scenarios {
  with_server(() => {
    load(names)
    expect underlines("Mcdonald mcdonald O'brien McDONALD PHD'S")
      == [(0, 8), (9, 17), (18, 25), (26, 34), (35, 40)]
  })
}

test "ß becomes SS and ı becomes I, but only in capitals" with scenarios {
  with_server(() => {
    fields = `"stems":[{"word":"straße"},{"word":"kız"},{"word":"ışık"},`
      + `{"word":"Fuß","flags":"P"}],`
      + `"suffixes":[{"flag":"P","strip":"uß","add":"üße","condition":"uß"}]`
    load(fields)
    expect underlines("STRASSE STRAẞE FÜSSE KIZ Işık strasse Strasse kiz")
      == [(30, 37), (38, 45), (46, 49)]
  })
}

test "two stems that look alike in capitals don't pool their flags" with scenarios {
  with_server(() => {
    fields = `"stems":[{"word":"PhD","flags":"P"},{"word":"phd","flags":"S"}],`
      + `"prefixes":[{"flag":"P","add":"post"}],"suffixes":[{"flag":"S","add":"s"}]`
    load(fields)
    expect underlines("POSTPHD PHDS POSTPHDS") == [(13, 21)]
  })
}

test "a personal word withdraws its underlines in capitals too" with scenarios {
  with_server(() => {
    load(names)
    expect underlines("MCFLY McFly Mcfly mcfly").size == 4
    replies = send(add_word("McFly", call: 3))
    expect replies.size == 2 and places_in(replies[0]) == [(0, 5), (6, 11)]
  })
}

test "a correction doesn't undo the writer's capitals" with scenarios {
  with_server(() => {
    load(names)
    (word, offers): (Text, List<Text>) = each(
      ("MCDONLD", ["MCDONALD"]),
      ("STRASE", ["STRASSE"]),
      ("strase", ["straße"]),
      ("mcdonald", ["McDonald", "McDonald's"]),
    )
    expect send(suggest(word)) == [corrections(offers)]
  })
}

test "a typo in capitals is compared with a word as it would be offered" with scenarios {
  with_server(() => {
    load(tiny(["kırmızı", "sınıf", "sinir", "ışık", "ilik", "straße"]))
    expect send(add_word("Yıldırım")) == [added]
    (word, offers): (Text, List<Text>) = each(
      ("KIRMZI", ["KIRMIZI"]),
      ("SINIFF", ["SINIF", "SINIR"]),
      ("Işkk", ["Işık", "Ilik"]),
      ("STRASSEE", ["STRASSE"]),
      ("STRAẞEE", ["STRASSE"]),
      ("sinif", ["sinir", "sınıf"]),
      ("YILDIRM", ["YILDIRIM"]),
    )
    expect send(suggest(word)) == [corrections(offers)]
  })
}

// ## Conditions

test "a letter in brackets isn't confused with its first part" with scenarios {
  with_server(() => {
    stem = each("উপা\u{9df}", "উপা\u{9af}\u{9bc}")
    (condition, place) =
      each(("[\u{9df}]", (0, 6)), ("\u{9be}[\u{9df}]", (0, 6)), ("[^\u{9df}]", (7, 12)))
    load(tiny(["কার্য", stem], [Affix { at: :end, add: "\u{9c7}", condition }]))
    expect underlines("কার্যে উপা\u{9df}\u{9c7}") == [place]
  })
}

test "a letter with a nukta is one character, at either end" with scenarios {
  with_server(() => {
    (fields, text, places): (Text, Text, List<Range>) = each(
      (
        tiny(["पहा\u{95c}"], [Affix { at: :end, add: "\u{940}", condition: "\u{93e}." }]),
        "पहा\u{95c}ी",
        [],
      ),
      (
        tiny(["\u{95b}\u{94b}र"], [Affix { at: :start, add: "बे", condition: "\u{91c}" }]),
        "बे\u{95b}\u{94b}र",
        [(0, 5)],
      ),
    )
    load(fields)
    expect underlines(text) == places
  })
}

test "a prefix may strip a letter from its nukta, unless its condition rules that out"
    with scenarios {
  with_server(() => {
    (condition, places): (Text, List<Range>) = each(("", []), ("\u{91c}", [(0, 3)]))
    prefix = Affix { at: :start, strip: "\u{91c}", add: "\u{915}", condition }
    load(tiny(["\u{95b}\u{94b}\u{930}"], [prefix]))
    expect underlines("\u{958}\u{94b}\u{930}") == places
  })
}

test "neighbors in brackets that would make one character are refused" with scenarios {
  with_server(() => {
    condition = each("[\u{9c7}\u{9be}]", "[aeiou\u{301}]", "[\u{9af}\u{9bc}]")
    replies = send(dictionary(tiny(["a"], [Affix { at: each(End.all), add: "s", condition }])))
    expect is_refusal(replies, 1, "bad_request") and replies[0].contains(condition)
  })
}

test "other neighbors in brackets stand alone, and those outside compose" with scenarios {
  with_server(() => {
    (fields, text, places): (Text, Text, List<Range>) = each(
      (
        tiny(["মা", "ছেলে"], [Affix { at: :end, add: "কে", condition: "[\u{9be}\u{9c7}]" }]),
        "মাকে ছেলেকে",
        [],
      ),
      (
        tiny(["caf\u{e9}", "cake"], [Affix { at: :end, add: "s", condition: "e\u{301}" }]),
        "caf\u{e9}s cakes",
        [(6, 11)],
      ),
    )
    load(fields)
    expect underlines(text) == places
  })
}

// ## Soft hyphens

test "a soft hyphen never splits a word, and stays outside it at either end" with scenarios {
  with_server(() => {
    load(tiny(["hyphenation", "dell'acqua", "the", "cat"]))
    (text, places): (Text, List<Range>) = each(
      ("hyphen\u{ad}\u{ad}ation", []),
      ("dell’\u{ad}acqua", []),
      ("dell\u{ad}’acqua", []),
      ("the\u{ad}\u{ad}cat", [(0, 8)]),
      ("\u{ad}teh\u{ad}", [(1, 4)]),
    )
    expect underlines(text) == places
  })
}

test "a word can be removed with a soft hyphen beside its apostrophe" with scenarios {
  with_server(() => {
    load(the_and_cat)
    add_all(["O'Brien"])
    expect send(remove_word("O'\u{ad}Brien")) == [removed]
  })
}

// ## Edits

const a_to_f: List<Text> = ["a", "b", "c", "d", "e", "f"]

test "an edit's paragraphs are reported, and the others keep their underlines" with scenarios {
  with_server(() => {
    load(the_and_cat)
    expect send(check(["teh cat", "the Zork"], unit: "utf16")).last() == checked
    expect send(change(0, 0, 1, ["the", "😀 czt"])) == [
      `{"type":"edited","call":1,"version":1}`,
      `{"type":"findings","call":1,"paragraph":0,"findings":[]}`,
      `{"type":"findings","call":1,"paragraph":1,"findings":[{"start":3,"end":6,"word":"czt"}]}`,
      checked,
    ]
    expect send(add_word("Zork")) == [
      `{"type":"withdrawn","call":1,"paragraph":2,"findings":[{"start":4,"end":8,"word":"Zork"}]}`,
      added,
    ]
    expect send(add_word("teh")) == [added]
  })
}

test "an edit may delete, insert, repeat the text or change nothing" with scenarios {
  with_server(() => {
    load(the_and_cat)
    expect send(check(["aa", "bb"])).last() == checked
    expect send(change(0, 0, 2, [])) == [edited(1), checked]
    expect send(change(1, 0, 0, ["aa"])) == [edited(2), found(0, "aa"), checked]
    expect send(change(2, 0, 1, ["aa"])) == [edited(3), found(0, "aa"), checked]
    expect send(change(3, 1, 1, [])) == [edited(4), checked]
  })
}

test "an edit above the screen moves it, in the middle of a check" with scenarios {
  with_server(() => {
    load(the_and_cat)
    expect send(check(a_to_f, screen: (3, 5), credit: 1)) == [found(3, "d")]
    expect send(change(0, 0, 1, ["x", "y", "z"])) == [edited(1)]
    order = [(6, "e"), (7, "f"), (4, "c"), (3, "b"), (2, "z"), (1, "y"), (0, "x")]
    expect send(more(9)) == order.map(((paragraph, word)) => found(paragraph, word)) + [checked]
  })
}

test "a screen whose text is replaced stays near it, unless the edit has another" with scenarios {
  with_server(() => {
    load(the_and_cat)
    expect send(check(a_to_f, screen: (3, 4), credit: 0)) == []
    (screen, replies): (Range?, List<Text>) = each(
      (none, [found(2, "f"), found(1, "x"), found(0, "a"), checked]),
      ((0, 1), [found(0, "a"), found(1, "x"), found(2, "f"), checked]),
    )
    expect send(change(0, 1, 5, ["x"], screen)) == [edited(1)]
    expect send(more(9)) == replies
  })
}

test "an edit's paragraphs spend credit that was more than the document's length" with scenarios {
  with_server(() => {
    load(the_and_cat)
    expect send(check(["cat"], credit: 1)).last() == checked
    expect send(more(3)) == []
    expect send(change(0, 1, 1, ["w", "x", "y", "z"]))
      == [edited(1), found(1, "w"), found(2, "x"), found(3, "y")]
    expect send(more(1)) == [found(4, "z"), checked]
  })
}

test "a refused edit keeps the version" with scenarios {
  with_server(() => {
    expect is_refusal(send(change(0, 0, 0, [])), 1, "no_such_call")
    load(the_and_cat)
    expect send(check(["cat"])).last() == checked
    expect is_refusal(send(change(0, 0, 2, ["aa"])), 1, "bad_request")
    expect is_refusal(send(change(1, 0, 5, ["bb"])), 1, "wrong_version")
    expect is_refusal(send(change(0, 0, 1, [], screen: (0, 1))), 1, "bad_request")
    expect is_refusal(send(change(0, 1, 0, [])), 1, "bad_request")
    expect is_refusal(send(change(-1, 1, 0, [], screen: (0, 9))), 1, "wrong_version")
    expect send(change(0, 0, 1, ["cc"])) == [edited(1), found(0, "cc"), checked]
  })
}

test "edits that don't wait for replies share a checked, and stop at a refused one" with scenarios {
  with_server(() => {
    load(the_and_cat)
    expect send(check(["cat"])).last() == checked
    requests = [
      change(0, 1, 1, ["aa", "bb"]),
      change(1, 1, 2, ["cc"]),
      change(2, 0, 9, []),
      change(3, 0, 3, []),
    ]
    replies = send_all(requests)
    expect replies[..2] == [edited(1), edited(2)]
    expect is_refusal(replies[2..3], 1, "bad_request")
    expect is_refusal(replies[3..4], 1, "wrong_version")
    expect replies[4..] == [found(1, "cc"), found(2, "bb"), checked]
  })
}

test "deleting all that's waiting ends the check, with no credit" with scenarios {
  with_server(() => {
    load(the_and_cat)
    expect send(check(a_to_f, credit: 1)) == [found(0, "a")]
    expect send(change(0, 1, 6, [])) == [edited(1), checked]
  })
}

test "an edit's screen goes ahead of another document's check" with scenarios {
  with_server(() => {
    load(the_and_cat)
    expect send(check(a_to_f)).last() == checked
    other = check(typos(3), call: 0, screen: (0, 1))
    expect order_of(send_all([other, change(0, 3, 5, ["x", "y"], screen: (4, 5))]))
      == [(0, 0), (1, 4), (0, 1), (1, 3), (0, 2)]
  })
}

// ## Removing a personal word

test "a removed word is a misspelling, until it's added again" with scenarios {
  with_server(() => {
    load(the_and_cat)
    add_all(["Zork"])
    expect send(remove_word("Zork")) == [removed]
    expect underlines("the Zork ZORK") == [(4, 8), (9, 13)]
    expect send(add_word("Zork")) == [
      `{"type":"withdrawn","call":1,"paragraph":0,"findings":`
        + `[{"start":4,"end":8,"word":"Zork"},{"start":9,"end":13,"word":"ZORK"}]}`,
      added,
    ]
  })
}

test "a removed word is no longer a correction" with scenarios {
  with_server(() => {
    load(the_and_cat)
    add_all(["teh"])
    expect send(suggest("tehh")) == [corrections(["teh", "the"])]
    expect send(remove_word("teh")) == [removed]
    expect send(suggest("tehh")) == [corrections(["the"])]
  })
}

test "capitals matter to a removal" with scenarios {
  with_server(() => {
    load(the_and_cat)
    add_all(["zork", "Zork"])
    expect is_refusal(send(remove_word("ZORK")), 2, "no_such_word")
    expect send(remove_word("zork")) == [removed]
    expect send(check(["zork Zork ZORK"])) == [found(0, "zork"), checked]
  })
}

test "one removal is enough, in any encoding" with scenarios {
  with_server(() => {
    load(the_and_cat)
    add_all(["caf\u{e9}’s", "caf\u{e9}’s"])
    word = each("cafe\u{301}'s", "ca\u{ad}f\u{e9}’s")
    expect send(remove_word(word)) == [removed]
    expect is_refusal(send(remove_word(word)), 2, "no_such_word")
  })
}

test "a removal leaves the dictionary alone" with scenarios {
  with_server(() => {
    load(the_and_cat)
    expect is_refusal(send(remove_word("cat")), 2, "no_such_word")
    expect send(add_word("cat")) == [added]
    expect send(remove_word("cat")) == [removed]
    expect underlines("cat") == []
  })
}

test "a removal is refused as an addition is, before its word is looked for" with scenarios {
  with_server(() => {
    expect is_refusal(send(remove_word("Zork")), 2, "no_dictionary")
    load(the_and_cat)
    add_all(["Zork"])
    expect send(check(["the cat"])).last() == checked
    expect is_refusal(send(remove_word("Zork", call: 1)), 1, "call_in_use")
    expect is_refusal(send(remove_word("grue", call: 1)), 1, "call_in_use")
    expect is_refusal(send(remove_word("two words")), 2, "bad_request")
    expect send(remove_word("Zork")) == [removed]
  })
}

test "a removed word is underlined again in an open document, with no credit" with scenarios {
  with_server(() => {
    load(the_and_cat)
    add_all(["Zork", "cat"])
    expect send(check(["teh Zork cat", "teh cat", "Zork"], credit: 2)).size == 2
    expect send(remove_word("cat")) == [removed]
    expect send(remove_word("Zork")) == [
      `{"type":"findings","call":1,"paragraph":0,"findings":`
        + `[{"start":0,"end":3,"word":"teh"},{"start":4,"end":8,"word":"Zork"}]}`,
      removed,
    ]
    expect send(more(1)) == [found(2, "Zork"), checked]
    expect order_of(send(add_word("Zork"))) == [(1, 0), (1, 2)]
  })
}

test "underlines come back on screen first, in every document" with scenarios {
  with_server(() => {
    load(the_and_cat)
    add_all(["teh"])
    _ = send(check(typos(3), call: 3, screen: (0, 1)))
    _ = send(check(typos(3), call: 4, screen: (0, 1)))
    expect send(scroll((1, 2), call: 4)) == []
    expect order_of(send(remove_word("teh"))) == [(3, 0), (4, 1), (3, 1), (4, 2), (4, 0), (3, 2)]
  })
}

test "a screen that's more than a batch doesn't wait for a removal" with scenarios {
  with_server(() => {
    load(the_and_cat)
    add_all(["Zork"])
    expect send(check(["Zork"])).last() == checked
    long_screen = check(typos(600), call: 3, screen: (0, 600))
    order = order_of(send_all([long_screen, remove_word("Zork")]))
    expect order == List.filled_by(600, paragraph => (3, paragraph)) + [(1, 0)]
  })
}

// Removes "Zork" from a checked document whose second paragraph is on screen, and sends more lines
// without waiting.
fn remove_and_send(requests: [Text]) -> List<Text> {
  load(the_and_cat)
  add_all(["Zork"])
  expect send(check(["Zork", "Zork", "cat", "Zork", "Zork"], screen: (1, 2))).last() == checked
  send_all([remove_word("Zork")] + requests)
}

fn zorks(paragraphs: [Int]) -> List<Text> { paragraphs.map(paragraph => found(paragraph, "Zork")) }

test "an edit overtakes a removal, and its checked waits for the underlines" with scenarios {
  with_server(() => {
    expect remove_and_send([change(0, 1, 2, ["aa", "bb"])])
      == zorks([1])
        + [edited(1), found(1, "aa"), found(2, "bb")]
        + zorks([0, 4, 5])
        + [checked, removed]
  })
}

test "a scroll overtakes a removal" with scenarios {
  with_server(() => {
    expect remove_and_send([scroll((4, 5))]) == zorks([1, 4, 3, 0]) + [removed]
  })
}

test "an edit that deletes all of a removal's work ends it" with scenarios {
  with_server(() => {
    expect remove_and_send([change(0, 0, 5, [])]) == zorks([1]) + [edited(1), checked, removed]
  })
}

test "an edit that's off screen doesn't wait for a removal either" with scenarios {
  with_server(() => {
    expect remove_and_send([change(0, 5, 5, ["aa"])])
      == zorks([1]) + [edited(1), found(5, "aa")] + zorks([0, 3, 4]) + [checked, removed]
  })
}

test "other requests wait for a removal, even if they're refused or end the connection"
    with scenarios {
  with_server(() => {
    line = each(
      add_word("Zork"),
      remove_word("Zork"),
      close(),
      more(1, call: 2),
      `{"type":"suggest","call":2}`,
      "hello",
    )
    replies = remove_and_send([line])
    expect replies.size > 5 and replies[..5] == zorks([1, 0, 3, 4]) + [removed]
  })
}

test "a malformed request on an open call is refused without waiting for a removal" with scenarios {
  with_server(() => {
    load(the_and_cat)
    add_all(["Zork"])
    expect send(check(["Zork", "Zork", "Zork"], screen: (1, 2))).last() == checked
    replies = send_all([remove_word("Zork"), change(7, -1, 0, [])])
    expect replies[..1] == zorks([1])
    expect is_refusal(replies[1..2], 1, "bad_request")
    expect replies[2..] == zorks([2, 0]) + [removed]
  })
}

test "a request that waited for a removal goes ahead of a check that's off screen" with scenarios {
  with_server(() => {
    load(the_and_cat)
    add_all(["Zork"])
    expect send(check(["Zork"])).last() == checked
    requests = [check(typos(2), call: 3, credit: 2), remove_word("Zork"), close(call: 3)]
    expect send_all(requests) == [found(0, "Zork"), removed, closed(call: 3)]
  })
}

// ## Whole conversations

type Script { dictionary: model_words.Dictionary, steps: List<Step> } where steps.size <= 12

// Plays a script on one connection, checks each reply against the model, and returns them as sent.
fn play(editor: Str, script: Script) -> List<Text> {
  var model = Model {}, transcript = List<Text>()
  for step in [Step.upload(script.dictionary)] + script.steps {
    exchange = model.take_step(step)
    var expected = copy exchange.replies
    loop {
      turn = model.take_turn()
      if turn.is_empty() { break }
      expected.append(turn)
    }

    request = protocol.Message { call: exchange.call, request: Flat(exchange.request) }
    replies = send(json.encode(request), editor)
    expect replies.map(decode).map(((call, reply)) => (call, without_message(reply))) == expected
    transcript.append(replies)
  }

  transcript
}

test "an editor is sent the model's replies, and the same bytes whatever others do" (
  mine: Script,
  others: (Script, Script),
) with scenarios {
  var alone = List<Text>()
  with_server(() => alone = play("me", mine))
  with_server(() => {
    // One has come and gone, and two more use the same call numbers at the same time.
    _ = play("gone", others.0)
    scenarios.close("gone")
    editors = [("a", others.0), ("me", mine), ("b", others.1)]
    transcripts =
      simulate(only: [], () => tasks.map(editors, ((name, script)) => play(name, script)))
    expect transcripts[1] == alone
  })
}
