test "an editor may give any amount of credit" {
  // It takes 2^24 `more` requests to get here.
  var document =
    Document(Paragraphs(["a", "b"]), :chars, Screen { start: 0, end: 0 }, 1 << 56, Needs {})
  document.add_credit(u32.max_value())
  expect document.credit == 1 << 56
}

test "credit is kept even if it's more than the document's length" {
  var document = Document(Paragraphs(["a", "b"]), :chars, Screen { start: 0, end: 0 }, 5, Needs {})
  document.add_credit(3)
  expect document.credit == 8
}
