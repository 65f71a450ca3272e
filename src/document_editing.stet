// Makes a document's next version.
part of document

// Returns the next version, which shares most of its memory with this one. `screen` is in the new
// numbers.
pub fn Document.edited(self, splice: Splice, added: Paragraphs, screen: Screen) -> Document {
  require splice.end <= @paragraphs.size, splice.count == added.size
  require screen.end <= @paragraphs.size + splice.growth()

  claim result.is_edit_of(self, splice, added.all()) and result.schedule.screen == screen

  paragraphs = @paragraphs.spliced(splice.start, splice.end, added)
  schedule = @schedule.edited(splice, screen)
  Document {
    version: @version + 1,
    weight: paragraphs.weight(),
    needs: memory.needs_of(paragraphs, paragraph => schedule.is_waiting[paragraph]),
    underlines: @underlines.edited(splice),
    paragraphs,
    schedule,
    unit: @unit,
    credit: @credit,
    rechecks: if @rechecks is some(left) { left.edited(splice, screen) } else { none },
  }
}

// The new paragraphs will be checked without the removed word, so they don't wait here.
fn Rechecks.edited(self, splice: Splice, screen: Screen) -> Rechecks? {
  schedule = @schedule.edited(splice, screen, skips_new: true)
  if schedule.next() is none { return none }
  Rechecks { removed: @removed, schedule, delays_checked: true }
}
