// What goes ahead of a removal that's under way, and what waits for it.
import server/scenarios
import /src/main { with_server }
import ./editor { add_all, is_refusal, load, order_of, send, send_all, the_and_cat, typos }
import ./lines {
  add_word, change, check, checked, close, closed, edited, found, more, remove_word, removed,
  scroll,
}

// Removes "Zork" from a checked document whose second paragraph is on screen, and sends more lines
// without waiting.
fn remove_and_send(requests: [Text]) -> List<Text> {
  load(the_and_cat)
  add_all(["Zork"])
  expect send(check(["Zork", "Zork", "cat", "Zork", "Zork"], screen: (1, 2))).last() == checked
  send_all([remove_word("Zork")] + requests)
}

fn zorks(paragraphs: [Int]) -> List<Text> { paragraphs.map(paragraph => found(paragraph, "Zork")) }

test "a screen that's more than a batch doesn't wait for a removal" with scenarios {
  with_server(() => {
    load(the_and_cat)
    add_all(["Zork"])
    expect send(check(["Zork"])).last() == checked
    long_screen = check(typos(600), call: 3, screen: (0, 600))
    order = order_of(send_all([long_screen, remove_word("Zork")]))
    expect order == List.filled_by(600, paragraph => (3, paragraph)) + [(1, 0)]
  })
}

test "an edit overtakes a removal, and its checked waits for the underlines" with scenarios {
  with_server(() => {
    expect remove_and_send([change(0, 1, 2, ["aa", "bb"])])
      == zorks([1])
        + [edited(1), found(1, "aa"), found(2, "bb")]
        + zorks([0, 4, 5])
        + [checked, removed]
  })
}

test "a scroll overtakes a removal" with scenarios {
  with_server(() => {
    expect remove_and_send([scroll((4, 5))]) == zorks([1, 4, 3, 0]) + [removed]
  })
}

test "an edit that deletes all of a removal's work ends it" with scenarios {
  with_server(() => {
    expect remove_and_send([change(0, 0, 5, [])]) == zorks([1]) + [edited(1), checked, removed]
  })
}

test "an edit that's off screen doesn't wait for a removal either" with scenarios {
  with_server(() => {
    expect remove_and_send([change(0, 5, 5, ["aa"])])
      == zorks([1]) + [edited(1), found(5, "aa")] + zorks([0, 3, 4]) + [checked, removed]
  })
}

test "a malformed request on an open call is refused without waiting for a removal" with scenarios {
  with_server(() => {
    load(the_and_cat)
    add_all(["Zork"])
    expect send(check(["Zork", "Zork", "Zork"], screen: (1, 2))).last() == checked
    replies = send_all([remove_word("Zork"), change(7, -1, 0, [])])
    expect replies[..1] == zorks([1])
    expect is_refusal(replies[1..2], 1, "bad_request")
    expect replies[2..] == zorks([2, 0]) + [removed]
  })
}

test "other requests wait for a removal, even if they're refused or end the connection"
    with scenarios {
  with_server(() => {
    line = each(
      add_word("Zork"),
      remove_word("Zork"),
      close(),
      more(1, call: 2),
      `{"type":"suggest","call":2}`,
      "hello",
    )
    replies = remove_and_send([line])
    expect replies.size > 5 and replies[..5] == zorks([1, 0, 3, 4]) + [removed]
  })
}

test "a request that waited for a removal goes ahead of a check that's off screen" with scenarios {
  with_server(() => {
    load(the_and_cat)
    add_all(["Zork"])
    expect send(check(["Zork"])).last() == checked
    requests = [check(typos(2), call: 3, credit: 2), remove_word("Zork"), close(call: 3)]
    expect send_all(requests) == [found(0, "Zork"), removed, closed(call: 3)]
  })
}
