import ./samples

test "an editor may give any amount of credit" {
  // It takes 2^24 `more` requests to get here.
  var document = Document(Paragraphs(["a", "b"]), :chars, Screen { start: 0, end: 0 }, 1 << 56)
  document.add_credit(u32.max_value())
  expect document.credit == 1 << 56
}

test "credit is kept even if it's more than the document's length" {
  var document = Document(Paragraphs(["a", "b"]), :chars, Screen { start: 0, end: 0 }, 5)
  document.add_credit(3)
  expect document.credit == 8
}

fn checked(texts: [Paragraph]) -> Document {
  lexicon = Lexicon(samples.english())
  var document = Document(Paragraphs(texts), :chars, Screen { start: 0, end: 0 }, none)
  while document.next_distance() is not none { _ = document.check_next(lexicon) }
  document
}

fn Document.replacing(self, start: Size, end: Size, texts: [Paragraph]) -> Document {
  @edited(Splice { start, end, count: texts.size }, Paragraphs(texts), Screen { start: 0, end: 0 })
}

test "an edit leaves only its new paragraphs to check, and ends as a fresh check would" {
  var texts = List.filled_by(200, n => Paragraph("cat ".repeat(n % 7) + "teh"))
  (start, end) = each((0, 0), (3, 4), (60, 130), (200, 200), (0, 200))
  added: List<Paragraph> = each([], ["zork"], List.filled(70, Paragraph("the czt")))
  var document = checked(texts).replacing(start, end, added)
  expect document.version == 1

  lexicon = Lexicon(samples.english())
  for paragraph in start..start + added.size {
    expect document.check_next(lexicon).paragraph == paragraph
  }

  expect document.next_distance() is none
  texts.replace_range(start, end, added)
  fresh = checked(texts)
  expect document.paragraphs.size == texts.size and document.weight == fresh.weight
  for paragraph, text in texts {
    expect document.paragraphs.at(paragraph) == text
    expect document.underlines.of(paragraph) == fresh.underlines.of(paragraph)
  }
}

test "an edited document needs no room for what was replaced or is checked already" {
  edited = checked(["x ".repeat(1000), "teh", "cat"]).replacing(0, 1, ["a dog"])
  expect edited.needs == checked(["a dog"]).needs
}

test "the checked paragraphs that have a removed word are checked again, from the screen" {
  var lexicon = Lexicon(samples.english())
  for word in ["zork", "Zork"] { lexicon.add_personal(word.char_list()) }
  texts: List<Paragraph> = ["teh zo\u{ad}rk", "zorks", "ZORK", "zork", "zork"]
  var document = Document(Paragraphs(texts), :chars, Screen { start: 0, end: 0 }, 4)
  while document.next_distance() is not none { _ = document.check_next(lexicon) }
  document.scroll(Screen { start: 3, end: 5 })

  removed = lexicon.with_only("zork".char_list())
  expect 0 < document.room_for_rechecks(removed) < document.most_room_for_rechecks()
  lexicon.remove_personal("zork".char_list())
  document.begin_rechecks(removed)

  // "Zork" still allows "ZORK", and the last paragraph hasn't been reported.
  var reports = List<(Int, List<Int>)>()
  while document.rechecks is not none {
    report = document.recheck_next(lexicon).0 else continue
    reports.push((report.paragraph, report.findings.map(found => found.start)))
  }

  expect reports == [(3, [0]), (0, [0, 4])] and document.underlines.of(0).size == 2
}
