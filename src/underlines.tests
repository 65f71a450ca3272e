test "each paragraph keeps its own underlines, across pages" (changes: List<(u8, List<Span>)>) {
  var underlines = Underlines(256), plain = List.filled(256, List<Span>())
  for (paragraph, spans) in changes {
    underlines.set(paragraph, spans)
    plain[paragraph] = spans
  }

  for paragraph, spans in plain { expect underlines.of(paragraph) == spans }
}
