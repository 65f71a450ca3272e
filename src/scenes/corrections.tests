// What a `suggest` offers.
import server/scenarios
import /src/main { with_server }
import ./editor { english, is_refusal, load, names, order_of, send, tiny, typos, underlines }
import ./lines { add_word, added, check, corrections, more, suggest }

const punctuated = `"stems":[{"word":"Wi-Fi"},{"word":"etc."},{"word":"iPhone"},{"word":"doesn't"}]`

test "corrections are a call of their own, in the middle of a check" with scenarios {
  with_server(() => {
    load(english)
    _ = send(check(typos(2), credit: 1))
    expect send(suggest("Teh", limit: 2)) == [corrections(["The", "Ten"])]
    expect is_refusal(send(suggest("teh", call: 1)), 1, "call_in_use")
    expect is_refusal(send(suggest("a b")), 2, "bad_request")
    expect order_of(send(more(1))) == [(1, 1)]
  })
}

test "there are five corrections, unless a limit asks for 1 to 100" with scenarios {
  with_server(() => {
    load(tiny(["bat", "cat", "fat", "hat", "mat", "pat", "rat"]))
    expect send(suggest("zat")) == [corrections(["bat", "cat", "fat", "hat", "mat"])]
    expect send(suggest("zat", limit: 100))
      == [corrections(["bat", "cat", "fat", "hat", "mat", "pat", "rat"])]
    expect is_refusal(send(suggest("zat", limit: each(0, 101))), 2, "bad_request")
  })
}

test "a stem that isn't one word is never matched or offered" with scenarios {
  with_server(() => {
    load(punctuated)
    expect underlines("Wi-Fi etc.") == [(0, 2), (3, 5), (6, 9)]
    expect send(suggest("WiFi")) == [corrections([])]
  })
}

// ## Capitals

test "a correction has the writer's capitals, but a straight apostrophe" with scenarios {
  with_server(() => {
    load(punctuated)
    (word, offers): (Text, List<Text>) = each(("Iphone", ["IPhone"]), ("dosen’t", ["doesn't"]))
    expect send(suggest(word)) == [corrections(offers)]
  })
}

test "a correction doesn't undo the writer's capitals" with scenarios {
  with_server(() => {
    load(names)
    (word, offers): (Text, List<Text>) = each(
      ("MCDONLD", ["MCDONALD"]),
      ("STRASE", ["STRASSE"]),
      ("strase", ["straße"]),
      ("mcdonald", ["McDonald", "McDonald's"]),
    )
    expect send(suggest(word)) == [corrections(offers)]
  })
}

test "a typo in capitals is compared with a word as it would be offered" with scenarios {
  with_server(() => {
    load(tiny(["kırmızı", "sınıf", "sinir", "ışık", "ilik", "straße"]))
    expect send(add_word("Yıldırım")) == [added]
    (word, offers): (Text, List<Text>) = each(
      ("KIRMZI", ["KIRMIZI"]),
      ("SINIFF", ["SINIF", "SINIR"]),
      ("Işkk", ["Işık", "Ilik"]),
      ("STRASSEE", ["STRASSE"]),
      ("STRAẞEE", ["STRASSE"]),
      ("sinif", ["sinir", "sınıf"]),
      ("YILDIRM", ["YILDIRIM"]),
    )
    expect send(suggest(word)) == [corrections(offers)]
  })
}
