// Takes underlines away, when a personal word is added.
part of document

// Removes a paragraph's underlines from personal words, and returns them.
pub fn Document.withdraw(edit self, paragraph: Size, lexicon: Lexicon) -> List<Finding> {
  require paragraph < @paragraphs.size

  // **Withdrawing.** The underlines on personal words go and are reported, and all others stay.
  spec chars = (old @paragraphs).all()[paragraph].char_list()
  spec before = (old @underlines).all()[paragraph]
  spec kept = before.filter(span => not lexicon.is_personal(chars[span.start..span.end]))
  spec gone = before.filter(span => lexicon.is_personal(chars[span.start..span.end]))
  claim @underlines.all() == (old @underlines).all().with_item_at(paragraph, kept)
  claim result == findings.locate(chars, gone, @unit)
  claim @differs_only_in_underlines(old self)

  claim if (old self).is_exact_but_for_withdrawals_at(paragraph, lexicon) {
    @is_exact_at(paragraph, lexicon)
  }

  claim @has_lost(Report { paragraph, findings: result }, old self)

  if @underlines.of(paragraph).is_empty() { return [] }
  text = @paragraphs.at(paragraph).char_list()
  cured = @underlines.of(paragraph).filter(span => lexicon.is_personal(text[span.start..span.end]))
  if cured.is_empty() { return [] }
  left =
    @underlines.of(paragraph).filter(span => not lexicon.is_personal(text[span.start..span.end]))
  @underlines.set(paragraph, left)
  withdrawn = findings.locate(text, cured, @unit)

  // No underline that stays has the same finding as one that goes.
  prove every finding in withdrawn {
    every stays in @underlines.all()[paragraph] { not finding.is_at(text, stays, @unit) }
  } by {
    if cured.first_where(span => finding.is_at(text, span, @unit)) is some(goes) {
      if finding.is_at(text, stays, @unit) {
        findings.finding_tells_its_word(finding, text, stays, goes, @unit)
      }
    }
  }

  withdrawn
}
