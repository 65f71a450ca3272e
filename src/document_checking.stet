// Checks each paragraph for the first time.
part of document

pub fn misspellings(text: [Char], lexicon: Lexicon) -> List<Span> {
  // **Underlines.** A word is underlined exactly when it isn't accepted.
  claim every span: Span { result.has(span) == is_misspelling(text, span, lexicon) }

  words.find(text).filter(span => not lexicon.accepts(text[span.start..span.end]))
}

// How far the next paragraph is from the screen, or none if there's none, or no credit for it.
pub fn Document.next_distance(self) -> Int? {
  claim (result is none)
    == (@credit == 0 or every is_waiting in @schedule.is_waiting { not is_waiting })
  claim if result is some(distance) {
    @schedule.next() is some(next) and distance == @schedule.screen.distance_to(next)
  }

  if @credit == 0 { return none }
  @schedule.screen.distance_to(try @schedule.next())
}

pub fn Document.check_next(edit self, lexicon: Lexicon) -> Report {
  require @next_distance() is not none

  claim if succeeds {
    result.paragraph == (old @schedule).next() and @has_advanced(result.paragraph, old self)
  }

  claim @paragraphs == old @paragraphs and @unit == old @unit

  // **The same findings.** They depend on the paragraph and the lexicon, and not on the screen.
  claim if succeeds {
    result.findings == findings_in(@paragraphs.all()[result.paragraph], lexicon, @unit)
  }

  // What's reported is remembered, so that it can be withdrawn.
  claim if succeeds {
    @underlines.all() == (old @underlines).all().with_item_at(
      result.paragraph,
      misspellings(@paragraphs.all()[result.paragraph].char_list(), lexicon),
    )
  }

  claim if succeeds and (old self).is_exact_but_for_rechecks(lexicon) {
    @is_exact_but_for_rechecks(lexicon)
  }

  claim if succeeds {
    every finding: Finding {
      result.findings.has(finding) == @has_underline(result.paragraph, finding)
    }
  }

  paragraph = @schedule.next() else panic("there's a paragraph to check")
  text = @paragraphs.at(paragraph).char_list()
  spans = offload.run(() => misspellings(text, lexicon))
  @schedule.mark_done(paragraph)
  if @credit is some(left) { @credit = left - 1 }
  report = Report { paragraph, findings: findings.locate(text, spans, @unit) }
  @underlines.set(paragraph, spans)
  report
}
