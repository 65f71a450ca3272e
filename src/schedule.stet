// The order in which a document's paragraphs are checked: those on screen from the top down, and
// then outward, since the writer may scroll either way.
import ./splice { Splice }

// The paragraphs from `start` up to `end` are on screen. An empty one only says where to begin.
pub data Screen { start: Size, end: Size } where start <= end, "can't end before it starts"

// How many paragraphs the writer has to scroll by to see this one.
pub fn Screen.distance_to(self, paragraph: Size) -> Int {
  claim result >= 0
  claim (result == 0) == (@start <= paragraph < @end)

  if paragraph < @start { @start - paragraph } else { max(paragraph - @end + 1, 0) }
}

// Whether this is where an edit without a screen moves `before`, and leaves `size` paragraphs.
pub spec fn Screen.has_followed(self, before: Screen, splice: Splice, size: Int) -> Bool {
  is_on_top = if before.start > splice.start and before.start >= splice.end {
    splice.old_number(@start) == before.start
  } else {
    @start == min(before.start, splice.start + splice.count)
  }

  is_on_top and @end == min(@start + before.end - before.start, size)
}

// Returns the screen after an edit to a document of `size` paragraphs.
pub fn Screen.following(self, splice: Splice, size: Size) -> Screen {
  require @end <= size, splice.end <= size

  // **The screen follows its text.**
  claim result.has_followed(self, splice, size + splice.growth())

  // An edit that's wholly above or below the screen leaves the same paragraphs on it.
  claim if (splice.start < @start and splice.end <= @start) or splice.start >= @end {
    every paragraph in 0..size + splice.growth() {
      (result.start <= paragraph < result.end)
        == (splice.old_number(paragraph) is some(was) and @start <= was < @end)
    }
  }

  top = if @start > splice.start and @start >= splice.end {
    @start + splice.growth()
  } else {
    min(@start, splice.start + splice.count)
  }

  Screen { start: top, end: min(top + (@end - @start), size + splice.growth()) }
}

// The paragraphs from `above` up to `below` are the longest run of checked ones that touches the
// top of the screen. So the next to check is just outside that run.
pub type Schedule {
  pub readonly is_checked: List<Bool>,
  pub readonly screen: Screen,
  above: Size,
  below: Size,
}
  claim @screen.end <= @is_checked.size
  claim @above <= @screen.start <= @below <= @is_checked.size
  claim every paragraph in @above..@below { @is_checked[paragraph] }
  claim @above == 0 or not @is_checked[@above - 1]
  claim @below == @is_checked.size or not @is_checked[@below]

pub fn Schedule.new(paragraph_count: Size, screen: Screen) -> Schedule {
  require screen.end <= paragraph_count

  claim result.is_checked.size == paragraph_count and result.screen == screen
  claim every is_checked in result.is_checked { not is_checked }

  is_checked = List.filled(paragraph_count, false)
  Schedule { is_checked, screen, above: screen.start, below: screen.start }
}

pub fn Schedule.of(take is_checked: List<Bool>, screen: Screen) -> Schedule {
  require screen.end <= is_checked.size

  claim result.is_checked == old is_checked and result.screen == screen

  (above, below) = checked_run(is_checked, screen.start, screen.start)
  Schedule { is_checked, screen, above, below }
}

// Returns the paragraph to check next.
pub fn Schedule.next(self) -> Size? {
  // **Nothing is skipped or repeated,** wherever the screen has been.
  claim (result is none) == every is_checked in @is_checked { is_checked }
  claim if result is some(next) { next < @is_checked.size and not @is_checked[next] }

  // **Visible first.** No unchecked paragraph is nearer to the screen.
  claim if result is some(next) {
    every other in 0..@is_checked.size {
      @is_checked[other] or @screen.distance_to(next) <= @screen.distance_to(other)
    }
  }

  if @below == @is_checked.size { return Size.of(@above - 1) }
  if @above > 0 and @screen.distance_to(@above - 1) < @screen.distance_to(@below) {
    return @above - 1
  }

  @below
}

pub fn Schedule.mark_checked(edit self, paragraph: Size) {
  require paragraph < @is_checked.size

  claim @is_checked == (old @is_checked).with_item_at(paragraph, true)
  claim @screen == old @screen

  @is_checked[paragraph] = true
  (@above, @below) = checked_run(@is_checked, @above, @below)
}

pub fn Schedule.scroll(edit self, screen: Screen) {
  require screen.end <= @is_checked.size

  claim @is_checked == old @is_checked and @screen == screen

  // Staying inside the run is the usual case, and saves walking it again.
  if not (@above <= screen.start <= @below) {
    (@above, @below) = checked_run(@is_checked, screen.start, screen.start)
  }

  @screen = screen
}

// Returns the schedule after an edit. `screen` is in the new numbers.
pub fn Schedule.edited(self, splice: Splice, screen: Screen, skips_new: Bool = false) -> Schedule {
  require splice.end <= @is_checked.size, screen.end <= @is_checked.size + splice.growth()

  // The new paragraphs are waiting unless they're skipped, and the others are as they were.
  claim result.screen == screen and result.is_checked.size == @is_checked.size + splice.growth()
  claim every paragraph, is_checked in result.is_checked {
    is_checked
      == if splice.old_number(paragraph) is some(was) { @is_checked[was] } else { skips_new }
  }

  var is_checked = copy @is_checked
  is_checked.replace_range(splice.start, splice.end, List.filled(splice.count, skips_new))
  Schedule.of(is_checked, screen)
}

// Widens a run of checked paragraphs as far as it goes.
fn checked_run(is_checked: [Bool], start: Size, end: Size) -> (Size, Size) {
  require start <= end <= is_checked.size

  var above = start, below = end
  while above > 0 and is_checked[above - 1] { above -= 1 }
  while below < is_checked.size and is_checked[below] { below += 1 }
  (above, below)
}
