// Requests that are malformed or out of order. A refusal that's particular to one request is tested
// with that request.
import server/scenarios { write_bytes }
import /src/main { with_server }
import ./editor { english, is_refusal, load, send, the_and_cat }
import ./lines { add_word, added, check, checked, close, dictionary, found, remove_word, suggest }

test "calls that are out of order are refused" with scenarios {
  with_server(() => {
    expect is_refusal(send(check([])), 1, "no_dictionary")
    load(english)
    expect is_refusal(send(close()), 1, "no_such_call")
    expect send(check([])) == [checked]
    expect is_refusal(send(check([])), 1, "call_in_use")
    expect is_refusal(send(dictionary(`"stems":[]`, call: 2)), 2, "documents_open")
  })
}

test "a bad request is refused, and the connection goes on" with scenarios {
  with_server(() => {
    replies = send(`{"type":"dictionary","call":7,"stems":[{"wrod":"cat"}]}`)
    expect is_refusal(replies, 7, "bad_request")
    expect replies[0].contains("stems[0].wrod")
    load(english)
  })
}

test "half an emoji refuses its document, and leaves the call free" with scenarios {
  with_server(() => {
    load(the_and_cat)
    broken = `{"type":"check","call":1,"paragraphs":["teh","\ud83d"]}`
    expect is_refusal(send(broken), 1, "bad_request")
    expect send(check(["teh"])) == [found(0, "teh"), checked]
  })
}

test "a dictionary with a malformed rule is refused" with scenarios {
  with_server(() => {
    rule = each(
      `{"flag":"S","add":"s","condition":"[^y"}`,
      `{"flag":"SS","add":"s"}`,
      `{"flag":"S","add":"s","condition":"` + ".".repeat(33) + `"}`,
    )
    replies = send(dictionary(`"stems":[],"suffixes":[` + rule + "]"))
    expect is_refusal(replies, 1, "bad_request")
  })
}

test "a request's word can't begin or end with a soft hyphen" with scenarios {
  with_server(() => {
    load(the_and_cat)
    word = each("\u{ad}Zork", "Zork\u{ad}")
    line = each(add_word(word), remove_word(word), suggest(word))
    expect is_refusal(send(line), 2, "bad_request")
  })
}

test "a word may have 256 bytes, and no more" with scenarios {
  with_server(() => {
    load(the_and_cat)
    longest = "\u{e9}".repeat(128)
    expect send(add_word(longest)) == [added]
    expect is_refusal(send(add_word("{longest}a")), 2, "bad_request")
  })
}

test "a line without a call closes the connection" with scenarios {
  with_server(() => {
    reply = write_bytes("a", "hello\n", 1s)
    expect reply.bytes().starts_with(`{"type":"error","code":"bad_request"`)
    expect reply.is_closed()
  })
}
