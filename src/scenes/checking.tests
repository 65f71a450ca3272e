// The order of a check's findings, as screens and credit change it.
import server/scenarios
import /src/main { with_server }
import ./editor { english, is_refusal, load, order_of, send, send_all, typos }
import ./lines { check, checked, close, closed, more, scroll }

test "findings arrive paragraph by paragraph, starting on screen" with scenarios {
  with_server(() => {
    load(english)
    request = `{"type":"check","call":2,"unit":"utf16","screen":{"start":1,"end":2},`
      + `"paragraphs":["Teh cat","😀 cats trys","The cat sat."]}`
    expect send(request) == [
      `{"type":"findings","call":2,"paragraph":1,"findings":[{"start":8,"end":12,"word":"trys"}]}`,
      `{"type":"findings","call":2,"paragraph":2,"findings":[]}`,
      `{"type":"findings","call":2,"paragraph":0,"findings":[{"start":0,"end":3,"word":"Teh"}]}`,
      `{"type":"checked","call":2}`,
    ]
    expect send(close(call: 2)) == [closed(call: 2)]
  })
}

test "a second document's screen doesn't wait for the rest of the first" with scenarios {
  with_server(() => {
    load(english)
    requests = [check(typos(3), screen: (0, 1)), check(typos(3), call: 2, screen: (2, 3))]
    expect order_of(send_all(requests)) == [(1, 0), (2, 2), (1, 1), (2, 1), (1, 2), (2, 0)]
  })
}

test "a scroll changes which paragraphs come next" with scenarios {
  with_server(() => {
    load(english)
    opening = check(typos(7), screen: (0, 2), credit: 3)
    expect order_of(send(opening)) == [(1, 0), (1, 1), (1, 2)]
    expect send(scroll((5, 7))) == []
    expect order_of(send(more(1))) == [(1, 5)]

    rest = send(more(100))
    expect order_of(rest) == [(1, 6), (1, 4), (1, 3)]
    expect rest.last() == checked
  })
}

test "a scroll overtakes a check that has no limit on its credit" with scenarios {
  with_server(() => {
    load(english)
    order = order_of(send_all([check(typos(100), screen: (0, 1)), scroll((98, 100))]))
    expect order[..4] == [(1, 0), (1, 98), (1, 99), (1, 97)]
    expect order.sorted() == List.filled_by(100, paragraph => (1, paragraph))
  })
}

test "a document without credit doesn't hold up another, and can be closed" with scenarios {
  with_server(() => {
    load(english)
    expect send(check(typos(2), screen: (0, 2), credit: 0)) == []
    expect order_of(send(check(typos(2), call: 2, credit: 2))) == [(2, 0), (2, 1)]
    expect send(close()) == [closed()]
    expect is_refusal(send(more(1)), 1, "no_such_call")
  })
}

test "a refused scroll leaves the check as it was" with scenarios {
  with_server(() => {
    load(english)
    expect send(check(typos(2), credit: 0)) == []
    expect is_refusal(send(scroll((1, 3))), 1, "bad_request")
    expect order_of(send(more(2))) == [(1, 0), (1, 1)]
  })
}

test "a screen has to be inside its document" with scenarios {
  with_server(() => {
    load(english)
    screen = each((0, 4), (2, 1), (-1, 1))
    expect is_refusal(send(check(typos(3), screen: screen)), 1, "bad_request")
  })
}
