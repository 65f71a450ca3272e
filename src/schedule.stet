// The order in which a document's paragraphs are checked: those on screen from the top down, and
// then outward, since the writer may scroll either way.
import ./splice { Splice }

// The paragraphs from `start` up to `end` are on screen. An empty one only says where to begin.
pub data Screen { start: Size, end: Size } where start <= end, "can't end before it starts"

// How many paragraphs the writer has to scroll by to see this one.
pub fn Screen.distance_to(self, paragraph: Size) -> Int {
  claim result >= 0
  claim (result == 0) == (@start <= paragraph < @end)

  if paragraph < @start { @start - paragraph } else { max(paragraph - @end + 1, 0) }
}

// Whether this is where an edit without a screen moves `before`, and leaves `size` paragraphs.
pub spec fn Screen.has_followed(self, before: Screen, splice: Splice, size: Int) -> Bool {
  is_on_top = if before.start > splice.start and before.start >= splice.end {
    splice.old_number(@start) == before.start
  } else {
    @start == min(before.start, splice.start + splice.count)
  }

  is_on_top and @end == min(@start + before.end - before.start, size)
}

// Returns the screen after an edit to a document of `size` paragraphs.
pub fn Screen.following(self, splice: Splice, size: Size) -> Screen {
  require @end <= size, splice.end <= size

  // **The screen follows its text.**
  claim result.has_followed(self, splice, size + splice.growth())

  // An edit that's wholly above or below the screen leaves the same paragraphs on it.
  claim if (splice.start < @start and splice.end <= @start) or splice.start >= @end {
    every paragraph in 0..size + splice.growth() {
      (result.start <= paragraph < result.end)
        == (splice.old_number(paragraph) is some(was) and @start <= was < @end)
    }
  }

  top = if @start > splice.start and @start >= splice.end {
    @start + splice.growth()
  } else {
    min(@start, splice.start + splice.count)
  }

  Screen { start: top, end: min(top + (@end - @start), size + splice.growth()) }
}

// The paragraphs from `above` up to `below` are the longest run that touches the top of the screen
// and has none waiting. So the next to take its turn is just outside that run.
pub type Schedule {
  pub readonly is_waiting: List<Bool>,  // for each paragraph, whether its turn is still to come
  pub readonly screen: Screen,
  above: Size,
  below: Size,
}
  claim @screen.end <= @is_waiting.size
  claim @above <= @screen.start <= @below <= @is_waiting.size
  claim every paragraph in @above..@below { not @is_waiting[paragraph] }
  claim @above == 0 or @is_waiting[@above - 1]
  claim @below == @is_waiting.size or @is_waiting[@below]

pub fn Schedule.new(paragraph_count: Size, screen: Screen) -> Schedule {
  require screen.end <= paragraph_count

  claim result.is_waiting.size == paragraph_count and result.screen == screen
  claim every is_waiting in result.is_waiting { is_waiting }

  is_waiting = List.filled(paragraph_count, true)
  Schedule { is_waiting, screen, above: screen.start, below: screen.start }
}

pub fn Schedule.of(take is_waiting: List<Bool>, screen: Screen) -> Schedule {
  require screen.end <= is_waiting.size

  claim result.is_waiting == old is_waiting and result.screen == screen

  (above, below) = widest_run(is_waiting, screen.start, screen.start)
  Schedule { is_waiting, screen, above, below }
}

// Returns the paragraph whose turn is next.
pub fn Schedule.next(self) -> Size? {
  // **Nothing is skipped or repeated,** wherever the screen has been.
  claim (result is none) == every is_waiting in @is_waiting { not is_waiting }
  claim if result is some(next) { next < @is_waiting.size and @is_waiting[next] }

  // **Visible first.** No paragraph that's waiting is nearer to the screen.
  claim if result is some(next) {
    every other in 0..@is_waiting.size {
      not @is_waiting[other] or @screen.distance_to(next) <= @screen.distance_to(other)
    }
  }

  if @below == @is_waiting.size { return Size.of(@above - 1) }
  if @above > 0 and @screen.distance_to(@above - 1) < @screen.distance_to(@below) {
    return @above - 1
  }

  @below
}

pub fn Schedule.mark_done(edit self, paragraph: Size) {
  require paragraph < @is_waiting.size

  claim @is_waiting == (old @is_waiting).with_item_at(paragraph, false)
  claim @screen == old @screen

  @is_waiting[paragraph] = false
  (@above, @below) = widest_run(@is_waiting, @above, @below)
}

pub fn Schedule.scroll(edit self, screen: Screen) {
  require screen.end <= @is_waiting.size

  claim @is_waiting == old @is_waiting and @screen == screen

  // Staying inside the run is the usual case, and saves walking it again.
  if not (@above <= screen.start <= @below) {
    (@above, @below) = widest_run(@is_waiting, screen.start, screen.start)
  }

  @screen = screen
}

// Returns the schedule after an edit. `screen` is in the new numbers.
pub fn Schedule.edited(self, splice: Splice, screen: Screen, skips_new: Bool = false) -> Schedule {
  require splice.end <= @is_waiting.size, screen.end <= @is_waiting.size + splice.growth()

  // The new paragraphs are waiting unless they're skipped, and the others are as they were.
  claim result.screen == screen and result.is_waiting.size == @is_waiting.size + splice.growth()
  claim every paragraph, is_waiting in result.is_waiting {
    is_waiting
      == if splice.old_number(paragraph) is some(was) { @is_waiting[was] } else { not skips_new }
  }

  var is_waiting = copy @is_waiting
  is_waiting.replace_range(splice.start, splice.end, List.filled(splice.count, not skips_new))
  Schedule.of(is_waiting, screen)
}

// Widens a run of paragraphs that aren't waiting, as far as it goes.
fn widest_run(is_waiting: [Bool], start: Size, end: Size) -> (Size, Size) {
  require start <= end <= is_waiting.size

  var above = start, below = end
  while above > 0 and not is_waiting[above - 1] { above -= 1 }
  while below < is_waiting.size and not is_waiting[below] { below += 1 }
  (above, below)
}
