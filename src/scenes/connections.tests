// Editors that are slow or silent, or that act at the same time.
import tasks
import server/scenarios { wait, write_bytes }
import /src/main { with_flags, with_server }
import ./editor { english, load, order_of, send, typos }
import ./lines { add_word, check, checked, closed, more }

// Asks for far more findings than the network holds, and lets the server fill it. With any timeout
// but zero, the write itself would read them all.
fn check_without_reading(editor: Str) {
  expect write_bytes(editor, check(typos(3000), unit: "utf8") + "\n", 0s).bytes().is_empty()
  wait(1s)
}

test "half a request doesn't hold up the findings" with scenarios {
  with_server(() => {
    load(english)
    reply = write_bytes("a", check(typos(2), credit: 2) + "\n" + `{"type":"clo`, 1s)
    expect reply.bytes().ends_with("{checked}\n")
    expect send(`se","call":1}`) == [closed()]
  })
}

test "a writer can pause for hours" with scenarios {
  with_server(() => {
    load(english)
    _ = send(check(typos(2), credit: 1))
    wait(5h, jumps: 5)
    expect order_of(send(more(1))) == [(1, 1)]
  })
}

test "an editor is dropped if it stalls for a minute in the middle of a line" with scenarios {
  with_server(() => {
    load(english)
    expect not write_bytes("a", `{"type":"clo`, 55s).is_closed()
    expect write_bytes("a", "", 10s).is_closed()
  })
}

test "an editor is dropped if it reads nothing for a minute while replies wait" with scenarios {
  with_server(() => {
    load(english)
    is_patient = each(true, false)
    check_without_reading("a")
    wait(if is_patient { 55s } else { 65s })
    rest = write_bytes("a", "", 5s)
    expect rest.bytes().ends_with("{checked}\n") == is_patient
    expect rest.is_closed() != is_patient
  })
}

test "waiting for an editor to read isn't computing" with scenarios {
  with_flags(["--compute-limit", "30s"], () => {
    load(english)
    check_without_reading("a")
    wait(55s)
    expect write_bytes("a", "", 5s).bytes().ends_with("{checked}\n")
  })
}

test "an editor that stops reading, or drops its connection, doesn't affect another"
    with scenarios {
  with_server(() => {
    load(english)
    load(english, editor: "b")
    check_without_reading("a")
    if each(true, false) { scenarios.close("a") }
    expect order_of(send(check(typos(2), credit: 2), editor: "b")) == [(1, 0), (1, 1)]
  })
}

test "editors that act at once keep their own words" with scenarios {
  with_server(() => {
    replies = simulate(only: [], () => tasks.map(["teh", "zork", "cta"], word => {
      load(english, editor: word)
      _ = send(check(["teh zork cta"]), editor: word)
      send(add_word(word), editor: word)[0]
    }))

    expect replies[0].ends_with(`:[{"start":0,"end":3,"word":"teh"}]}`)
    expect replies[1].ends_with(`:[{"start":4,"end":8,"word":"zork"}]}`)
    expect replies[2].ends_with(`:[{"start":9,"end":12,"word":"cta"}]}`)
  })
}
