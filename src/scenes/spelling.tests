// Which words are underlined.
import server/scenarios
import /src/main { with_server }
import /src/samples { Affix, End }
import ./editor { is_refusal, load, names, send, tiny, underlines }
import ./lines { Range, dictionary }

// ## Capitals

test "a word with an inner capital may be written in capitals" with scenarios {
  with_server(() => {
    load(names)
    expect underlines("O'BRIEN O’BRIEN MCDONALD'S NATO'S PHD IPHONE") == []
  })
}

test "it may not lose a capital, gain just some, or take another stem's rule" with scenarios {
  with_server(() => {
    load(names)
    expect underlines("Mcdonald mcdonald O'brien McDONALD PHD'S")
      == [(0, 8), (9, 17), (18, 25), (26, 34), (35, 40)]
  })
}

test "ß becomes SS and ı becomes I, but only in capitals" with scenarios {
  with_server(() => {
    fields = `"stems":[{"word":"straße"},{"word":"kız"},{"word":"ışık"},`
      + `{"word":"Fuß","flags":"P"}],`
      + `"suffixes":[{"flag":"P","strip":"uß","add":"üße","condition":"uß"}]`
    load(fields)
    expect underlines("STRASSE STRAẞE FÜSSE KIZ Işık strasse Strasse kiz")
      == [(30, 37), (38, 45), (46, 49)]
  })
}

test "two stems that look alike in capitals don't pool their flags" with scenarios {
  with_server(() => {
    fields = `"stems":[{"word":"PhD","flags":"P"},{"word":"phd","flags":"S"}],`
      + `"prefixes":[{"flag":"P","add":"post"}],"suffixes":[{"flag":"S","add":"s"}]`
    load(fields)
    expect underlines("POSTPHD PHDS POSTPHDS") == [(13, 21)]
  })
}

// ## Conditions

test "a letter in brackets isn't confused with its first part" with scenarios {
  with_server(() => {
    stem = each("উপা\u{9df}", "উপা\u{9af}\u{9bc}")
    (condition, place) =
      each(("[\u{9df}]", (0, 6)), ("\u{9be}[\u{9df}]", (0, 6)), ("[^\u{9df}]", (7, 12)))
    load(tiny(["কার্য", stem], [Affix { at: :end, add: "\u{9c7}", condition }]))
    expect underlines("কার্যে উপা\u{9df}\u{9c7}") == [place]
  })
}

test "a letter with a nukta is one character, at either end" with scenarios {
  with_server(() => {
    (fields, text, places): (Text, Text, List<Range>) = each(
      (
        tiny(["पहा\u{95c}"], [Affix { at: :end, add: "\u{940}", condition: "\u{93e}." }]),
        "पहा\u{95c}ी",
        [],
      ),
      (
        tiny(["\u{95b}\u{94b}र"], [Affix { at: :start, add: "बे", condition: "\u{91c}" }]),
        "बे\u{95b}\u{94b}र",
        [(0, 5)],
      ),
    )
    load(fields)
    expect underlines(text) == places
  })
}

test "a prefix may strip a letter from its nukta, unless its condition rules that out"
    with scenarios {
  with_server(() => {
    (condition, places): (Text, List<Range>) = each(("", []), ("\u{91c}", [(0, 3)]))
    prefix = Affix { at: :start, strip: "\u{91c}", add: "\u{915}", condition }
    load(tiny(["\u{95b}\u{94b}\u{930}"], [prefix]))
    expect underlines("\u{958}\u{94b}\u{930}") == places
  })
}

test "neighbors in brackets that would make one character are refused" with scenarios {
  with_server(() => {
    condition = each("[\u{9c7}\u{9be}]", "[aeiou\u{301}]", "[\u{9af}\u{9bc}]")
    replies = send(dictionary(tiny(["a"], [Affix { at: each(End.all), add: "s", condition }])))
    expect is_refusal(replies, 1, "bad_request") and replies[0].contains(condition)
  })
}

test "other neighbors in brackets stand alone, and those outside compose" with scenarios {
  with_server(() => {
    (fields, text, places): (Text, Text, List<Range>) = each(
      (
        tiny(["মা", "ছেলে"], [Affix { at: :end, add: "কে", condition: "[\u{9be}\u{9c7}]" }]),
        "মাকে ছেলেকে",
        [],
      ),
      (
        tiny(["caf\u{e9}", "cake"], [Affix { at: :end, add: "s", condition: "e\u{301}" }]),
        "caf\u{e9}s cakes",
        [(6, 11)],
      ),
    )
    load(fields)
    expect underlines(text) == places
  })
}

// ## Soft hyphens

test "a soft hyphen never splits a word, and stays outside it at either end" with scenarios {
  with_server(() => {
    load(tiny(["hyphenation", "dell'acqua", "the", "cat"]))
    (text, places): (Text, List<Range>) = each(
      ("hyphen\u{ad}\u{ad}ation", []),
      ("dell’\u{ad}acqua", []),
      ("dell\u{ad}’acqua", []),
      ("the\u{ad}\u{ad}cat", [(0, 8)]),
      ("\u{ad}teh\u{ad}", [(1, 4)]),
    )
    expect underlines(text) == places
  })
}
