// Checks reported paragraphs again, when a personal word is removed.
part of document

// The reported paragraphs that the removal of a personal word hasn't looked at yet.
pub data Rechecks {
  removed: Lexicon,  // has just that word
  schedule: Schedule,
  delays_checked: Bool,  // whether this version has yet to get its `checked`
}

pub fn Document.delays_checked(self) -> Bool { @rechecks is some(left) and left.delays_checked }

fn finds_removed_word(text: [Char], removed: Lexicon) -> Bool {
  claim result == has_removed_word(text, removed)

  for span in words.find(text) {
    if removed.is_personal(text[span.start..span.end]) { return true }
  }

  false
}

// Returns the bytes that underlines would take on every word of its reported paragraphs.
pub fn Document.most_room_for_rechecks(self) -> Int {
  memory.needs_of(@paragraphs, paragraph => @is_checked(paragraph)).underlines
}

// The same for just those that have a removed word, which takes reading them all.
pub fn Document.room_for_rechecks(self, removed: Lexicon) -> Int {
  memory.needs_of(@paragraphs, paragraph => {
    @is_checked(paragraph) and finds_removed_word(@paragraphs.at(paragraph).char_list(), removed)
  }).underlines
}

// Has the reported paragraphs wait to be looked at. The others will be checked without the removed
// word when their turn comes.
pub fn Document.begin_rechecks(edit self, removed: Lexicon) {
  require @rechecks is none

  claim @has_begun_rechecks(removed, old self)

  is_checked = @schedule.is_waiting.map(is_waiting => not is_waiting)
  schedule = Schedule.of(is_checked, @schedule.screen)
  if schedule.next() is none { return }
  @rechecks = Rechecks { removed, schedule, delays_checked: not @is_finished() }
}

// How far the next paragraph to look at is from the screen, or none if there's none.
pub fn Document.recheck_distance(self) -> Int? {
  claim (result is none) == (@rechecks is none)
  claim every paragraph in 0..@paragraphs.size {
    if @awaits_recheck(paragraph) {
      result is some(distance) and distance <= @schedule.screen.distance_to(paragraph)
    }
  }

  left = try @rechecks
  @schedule.screen.distance_to(left.schedule.next() else panic("one is always waiting"))
}

// How many bytes a turn reads in search of a removed word. A turn for each paragraph would be slow.
const max_stretch = 16 << 10

// Returns the next paragraphs to look at, as far as the first that has the removed word.
fn Document.stretch_without_word(self, left: Rechecks, first: Size) -> List<Size> {
  claim every paragraph in result {
    paragraph < @paragraphs.size
      and not has_removed_word(@paragraphs.all()[paragraph].char_list(), left.removed)
  }

  // It doesn't go on past the screen, since another document's may be waiting.
  screen = @schedule.screen
  end = if screen.distance_to(first) == 0 { screen.end } else { @paragraphs.size }
  step = if first < screen.start { -1 } else { 1 }
  var stretch = List<Size>(), weight = 0, at: Int = first
  while 0 <= at < end and weight < max_stretch and left.schedule.is_waiting[at] {
    if finds_removed_word(@paragraphs.at(at).char_list(), left.removed) { break }
    stretch.push(at)
    weight += weight_of(@paragraphs.at(at))
    at += step
  }

  stretch
}

// Checks the next of its rechecks if that has the removed word, or else passes over some that
// don't. Returns its report if it has gained underlines, and the weight of what was looked at.
pub fn Document.recheck_next(edit self, lexicon: Lexicon) -> (Report?, Int) {
  proved require @rechecks is not none and @is_exact_but_for_rechecks(lexicon)

  claim @differs_only_in_underlines_and_rechecks(old self)
  claim if succeeds { @is_exact_but_for_rechecks(lexicon) }
  claim if succeeds and @rechecks is not none { @is_finished() == (old self).is_finished() }
  claim if succeeds and (old self).is_finished() { @is_finished() }
  claim if succeeds {
    if result.0 is some(report) {
      old @rechecks is some(was)
        and was.schedule.next() == report.paragraph
        and @has_regained(report, old self)
    } else {
      @underlines.all() == (old @underlines).all()
    }
  }

  left = @rechecks else panic("there's a paragraph to look at")
  first = left.schedule.next() else panic("one is always waiting")
  stretch = offload.run(() => @stretch_without_word(left, first))
  if not stretch.is_empty() {
    prove every paragraph in stretch { @is_exact_at(paragraph, lexicon) }
    @end_rechecks_of(stretch)
    return (none, stretch.sum(paragraph => weight_of(@paragraphs.at(paragraph))))
  }

  prove @may_lack_underlines_at(first, lexicon)
  report = @recheck(first, lexicon)
  @end_rechecks_of([first])
  (report, weight_of(@paragraphs.at(first)))
}

fn Document.end_rechecks_of(edit self, done: [Size]) {
  require every paragraph in done { paragraph < @paragraphs.size }

  claim identical(self, Document { ..old self, rechecks: @rechecks })
  claim @delays_checked() == (@rechecks is not none and (old self).delays_checked())
  claim every lexicon: Lexicon {
    if (old self).is_exact_but_for_rechecks(lexicon)
        and every paragraph in done { (old self).is_exact_at(paragraph, lexicon) } {
      @is_exact_but_for_rechecks(lexicon)
    }
  }

  edit left = @rechecks else return
  spec was_waiting = left.schedule.is_waiting
  for at, paragraph in done {
    invariant every other in 0..was_waiting.size {
      left.schedule.is_waiting[other] == (was_waiting[other] and not done[..at].has(other))
    }

    left.schedule.mark_done(paragraph)
  }

  if left.schedule.next() is none { @rechecks = none }
}

// Returns all of a checked paragraph's findings, or none if they're as they were.
fn Document.recheck(edit self, paragraph: Size, lexicon: Lexicon) -> Report? {
  require paragraph < @paragraphs.size

  claim @differs_only_in_underlines(old self)
  claim if succeeds {
    @underlines.all() == (old @underlines).all()
      .with_item_at(paragraph, misspellings(@paragraphs.all()[paragraph].char_list(), lexicon))
  }

  claim if succeeds {
    if result is some(report) {
      report.paragraph == paragraph and every finding: Finding {
        report.findings.has(finding) == @has_underline(paragraph, finding)
      }
    } else {
      identical(self, old self)
    }
  }

  claim if succeeds and (old self).may_lack_underlines_at(paragraph, lexicon) {
    @is_exact_at(paragraph, lexicon)
      and if result is some(report) { @has_regained(report, old self) }
  }

  claim if succeeds and (old self).is_exact_but_for_rechecks(lexicon) and @is_checked(paragraph) {
    @is_exact_but_for_rechecks(lexicon)
  }

  text = @paragraphs.at(paragraph).char_list()
  spans = offload.run(() => misspellings(text, lexicon))
  if spans == @underlines.of(paragraph) { return none }
  report = Report { paragraph, findings: findings.locate(text, spans, @unit) }
  @underlines.set(paragraph, spans)
  report
}
