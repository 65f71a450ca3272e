// Adding personal words and taking them back, one request at a time.
import server/scenarios
import /src/main { with_server }
import ./editor {
  add_all, english, is_refusal, load, names, order_of, places_in, send, the_and_cat, typos,
  underlines,
}
import ./lines {
  add_word, added, check, checked, corrections, found, more, remove_word, removed, scroll, suggest,
}

// ## Adding

test "a personal word withdraws its underlines in every document, and no others" with scenarios {
  with_server(() => {
    load(english)
    _ = send(check(["teh zorks", "Zork teh zork"]))
    _ = send(check(["ZORK", "zork"], call: 2, credit: 1))
    expect send(add_word("zork", call: 3)) == [
      `{"type":"withdrawn","call":1,"paragraph":1,"findings":`
        + `[{"start":0,"end":4,"word":"Zork"},{"start":9,"end":13,"word":"zork"}]}`,
      `{"type":"withdrawn","call":2,"paragraph":0,"findings":[{"start":0,"end":4,"word":"ZORK"}]}`,
      `{"type":"added","call":3}`,
    ]

    // It isn't withdrawn twice, or underlined in what's checked later.
    expect send(add_word("zork", call: 4)) == [`{"type":"added","call":4}`]
    expect send(more(1, call: 2))[0] == `{"type":"findings","call":2,"paragraph":1,"findings":[]}`
  })
}

test "a personal word withdraws its underlines in capitals too" with scenarios {
  with_server(() => {
    load(names)
    expect underlines("MCFLY McFly Mcfly mcfly").size == 4
    replies = send(add_word("McFly", call: 3))
    expect replies.size == 2 and places_in(replies[0]) == [(0, 5), (6, 11)]
  })
}

test "personal words outlast a change of dictionary" with scenarios {
  with_server(() => {
    load(english)
    add_all(["teh"])
    load(`"stems":[]`)
    replies = send(check(typos(1), credit: 1))
    expect replies[0].ends_with(`[{"start":4,"end":7,"word":"cat"}]}`)
  })
}

test "a personal word has to be one word" with scenarios {
  with_server(() => {
    expect is_refusal(send(add_word("a")), 2, "no_dictionary")
    load(english)
    word = each("", "two words", "x-ray", "42", "'tis")
    expect is_refusal(send(add_word(word)), 2, "bad_request")
  })
}

// ## Removing

test "a removed word is a misspelling, until it's added again" with scenarios {
  with_server(() => {
    load(the_and_cat)
    add_all(["Zork"])
    expect send(remove_word("Zork")) == [removed]
    expect underlines("the Zork ZORK") == [(4, 8), (9, 13)]
    expect send(add_word("Zork")) == [
      `{"type":"withdrawn","call":1,"paragraph":0,"findings":`
        + `[{"start":4,"end":8,"word":"Zork"},{"start":9,"end":13,"word":"ZORK"}]}`,
      added,
    ]
  })
}

test "a removed word is no longer a correction" with scenarios {
  with_server(() => {
    load(the_and_cat)
    add_all(["teh"])
    expect send(suggest("tehh")) == [corrections(["teh", "the"])]
    expect send(remove_word("teh")) == [removed]
    expect send(suggest("tehh")) == [corrections(["the"])]
  })
}

test "capitals matter to a removal" with scenarios {
  with_server(() => {
    load(the_and_cat)
    add_all(["zork", "Zork"])
    expect is_refusal(send(remove_word("ZORK")), 2, "no_such_word")
    expect send(remove_word("zork")) == [removed]
    expect send(check(["zork Zork ZORK"])) == [found(0, "zork"), checked]
  })
}

test "one removal is enough, in any encoding" with scenarios {
  with_server(() => {
    load(the_and_cat)
    add_all(["caf\u{e9}’s", "caf\u{e9}’s"])
    word = each("cafe\u{301}'s", "ca\u{ad}f\u{e9}’s")
    expect send(remove_word(word)) == [removed]
    expect is_refusal(send(remove_word(word)), 2, "no_such_word")
  })
}

test "a word can be removed with a soft hyphen beside its apostrophe" with scenarios {
  with_server(() => {
    load(the_and_cat)
    add_all(["O'Brien"])
    expect send(remove_word("O'\u{ad}Brien")) == [removed]
  })
}

test "a removal leaves the dictionary alone" with scenarios {
  with_server(() => {
    load(the_and_cat)
    expect is_refusal(send(remove_word("cat")), 2, "no_such_word")
    expect send(add_word("cat")) == [added]
    expect send(remove_word("cat")) == [removed]
    expect underlines("cat") == []
  })
}

test "a removal is refused as an addition is, before its word is looked for" with scenarios {
  with_server(() => {
    expect is_refusal(send(remove_word("Zork")), 2, "no_dictionary")
    load(the_and_cat)
    add_all(["Zork"])
    expect send(check(["the cat"])).last() == checked
    expect is_refusal(send(remove_word("Zork", call: 1)), 1, "call_in_use")
    expect is_refusal(send(remove_word("grue", call: 1)), 1, "call_in_use")
    expect is_refusal(send(remove_word("two words")), 2, "bad_request")
    expect send(remove_word("Zork")) == [removed]
  })
}

test "a removed word is underlined again in an open document, with no credit" with scenarios {
  with_server(() => {
    load(the_and_cat)
    add_all(["Zork", "cat"])
    expect send(check(["teh Zork cat", "teh cat", "Zork"], credit: 2)).size == 2
    expect send(remove_word("cat")) == [removed]
    expect send(remove_word("Zork")) == [
      `{"type":"findings","call":1,"paragraph":0,"findings":`
        + `[{"start":0,"end":3,"word":"teh"},{"start":4,"end":8,"word":"Zork"}]}`,
      removed,
    ]
    expect send(more(1)) == [found(2, "Zork"), checked]
    expect order_of(send(add_word("Zork"))) == [(1, 0), (1, 2)]
  })
}

test "underlines come back on screen first, in every document" with scenarios {
  with_server(() => {
    load(the_and_cat)
    add_all(["teh"])
    _ = send(check(typos(3), call: 3, screen: (0, 1)))
    _ = send(check(typos(3), call: 4, screen: (0, 1)))
    expect send(scroll((1, 2), call: 4)) == []
    expect order_of(send(remove_word("teh"))) == [(3, 0), (4, 1), (3, 1), (4, 2), (4, 0), (3, 2)]
  })
}
