// Edits, during a check and after it.
import server/scenarios
import /src/main { with_server }
import ./editor { is_refusal, load, order_of, send, send_all, the_and_cat, typos }
import ./lines { Range, add_word, added, change, check, checked, edited, found, more }

const a_to_f: List<Text> = ["a", "b", "c", "d", "e", "f"]

test "an edit's paragraphs are reported, and the others keep their underlines" with scenarios {
  with_server(() => {
    load(the_and_cat)
    expect send(check(["teh cat", "the Zork"], unit: "utf16")).last() == checked
    expect send(change(0, 0, 1, ["the", "😀 czt"])) == [
      `{"type":"edited","call":1,"version":1}`,
      `{"type":"findings","call":1,"paragraph":0,"findings":[]}`,
      `{"type":"findings","call":1,"paragraph":1,"findings":[{"start":3,"end":6,"word":"czt"}]}`,
      checked,
    ]
    expect send(add_word("Zork")) == [
      `{"type":"withdrawn","call":1,"paragraph":2,"findings":[{"start":4,"end":8,"word":"Zork"}]}`,
      added,
    ]
    expect send(add_word("teh")) == [added]
  })
}

test "an edit may delete, insert, repeat the text or change nothing" with scenarios {
  with_server(() => {
    load(the_and_cat)
    expect send(check(["aa", "bb"])).last() == checked
    expect send(change(0, 0, 2, [])) == [edited(1), checked]
    expect send(change(1, 0, 0, ["aa"])) == [edited(2), found(0, "aa"), checked]
    expect send(change(2, 0, 1, ["aa"])) == [edited(3), found(0, "aa"), checked]
    expect send(change(3, 1, 1, [])) == [edited(4), checked]
  })
}

test "an edit above the screen moves it, in the middle of a check" with scenarios {
  with_server(() => {
    load(the_and_cat)
    expect send(check(a_to_f, screen: (3, 5), credit: 1)) == [found(3, "d")]
    expect send(change(0, 0, 1, ["x", "y", "z"])) == [edited(1)]
    order = [(6, "e"), (7, "f"), (4, "c"), (3, "b"), (2, "z"), (1, "y"), (0, "x")]
    expect send(more(9)) == order.map(((paragraph, word)) => found(paragraph, word)) + [checked]
  })
}

test "a screen whose text is replaced stays near it, unless the edit has another" with scenarios {
  with_server(() => {
    load(the_and_cat)
    expect send(check(a_to_f, screen: (3, 4), credit: 0)) == []
    (screen, replies): (Range?, List<Text>) = each(
      (none, [found(2, "f"), found(1, "x"), found(0, "a"), checked]),
      ((0, 1), [found(0, "a"), found(1, "x"), found(2, "f"), checked]),
    )
    expect send(change(0, 1, 5, ["x"], screen)) == [edited(1)]
    expect send(more(9)) == replies
  })
}

test "an edit's paragraphs spend credit that was more than the document's length" with scenarios {
  with_server(() => {
    load(the_and_cat)
    expect send(check(["cat"], credit: 1)).last() == checked
    expect send(more(3)) == []
    expect send(change(0, 1, 1, ["w", "x", "y", "z"]))
      == [edited(1), found(1, "w"), found(2, "x"), found(3, "y")]
    expect send(more(1)) == [found(4, "z"), checked]
  })
}

test "a refused edit keeps the version" with scenarios {
  with_server(() => {
    expect is_refusal(send(change(0, 0, 0, [])), 1, "no_such_call")
    load(the_and_cat)
    expect send(check(["cat"])).last() == checked
    expect is_refusal(send(change(0, 0, 2, ["aa"])), 1, "bad_request")
    expect is_refusal(send(change(1, 0, 5, ["bb"])), 1, "wrong_version")
    expect is_refusal(send(change(0, 0, 1, [], screen: (0, 1))), 1, "bad_request")
    expect is_refusal(send(change(0, 1, 0, [])), 1, "bad_request")
    expect is_refusal(send(change(-1, 1, 0, [], screen: (0, 9))), 1, "wrong_version")
    expect send(change(0, 0, 1, ["cc"])) == [edited(1), found(0, "cc"), checked]
  })
}

test "edits that don't wait for replies share a checked, and stop at a refused one" with scenarios {
  with_server(() => {
    load(the_and_cat)
    expect send(check(["cat"])).last() == checked
    requests = [
      change(0, 1, 1, ["aa", "bb"]),
      change(1, 1, 2, ["cc"]),
      change(2, 0, 9, []),
      change(3, 0, 3, []),
    ]
    replies = send_all(requests)
    expect replies[..2] == [edited(1), edited(2)]
    expect is_refusal(replies[2..3], 1, "bad_request")
    expect is_refusal(replies[3..4], 1, "wrong_version")
    expect replies[4..] == [found(1, "cc"), found(2, "bb"), checked]
  })
}

test "deleting all that's waiting ends the check, with no credit" with scenarios {
  with_server(() => {
    load(the_and_cat)
    expect send(check(a_to_f, credit: 1)) == [found(0, "a")]
    expect send(change(0, 1, 6, [])) == [edited(1), checked]
  })
}

test "an edit's screen goes ahead of another document's check" with scenarios {
  with_server(() => {
    load(the_and_cat)
    expect send(check(a_to_f)).last() == checked
    other = check(typos(3), call: 0, screen: (0, 1))
    expect order_of(send_all([other, change(0, 3, 5, ["x", "y"], screen: (4, 5))]))
      == [(0, 0), (1, 4), (0, 1), (1, 3), (0, 2)]
  })
}
