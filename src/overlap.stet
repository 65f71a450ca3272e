// Tells from one piece of a word that the whole can't be near a typo.
//
// An edit of any kind leaves all but one of a word's letters in order. So if two words are near,
// dropping up to `max_edits` letters from each leaves the same ones. Unlike a count of edits, that
// can be worked out for each end of a word, and then put together.
import ./similarity { fold_char, longest_capital, max_edits }
import ./writing { Casing }

// How the start of a word overlaps a typo. If `n` of its letters may be dropped, the rest can be
// found in order among the typo's first `used[n]`. That's past the typo's end if they can't be.
// `size` is the most letters that it may have, in the typo's capitals or its own.
pub type Overlap { size: Int = 0, used: [Int; max_edits + 1] = [0; max_edits + 1] }

pub fn Overlap.empty() -> Overlap { Overlap {} }

// A writer's word, with its case folded.
pub type Typo { pub readonly letters: List<Char>, pub readonly casing: Casing }

pub fn Typo.new(written: [Char]) -> Typo {
  Typo { letters: written.map(fold_char), casing: writing.casing_of(written) }
}

// For the overlaps of words' ends, which are read backward too.
pub fn Typo.reversed(self) -> Typo { Typo { ..self, letters: @letters.reversed() } }

// Whether the typo's capitals may turn this character into other letters.
pub fn Typo.may_change(self, c: Char) -> Bool {
  @casing is not :uncapitalized and similarity.may_fold_otherwise(c)
}

// Returns none if no word that has this piece is near.
pub fn Typo.overlap(self, piece: [Char]) -> Overlap? { @extend(Overlap {}, piece) }

// Returns the overlap once a piece has been put after `start`.
pub fn Typo.extend(self, start: Overlap, piece: [Char]) -> Overlap? {
  var size = start.size, used = start.used
  for c in piece {
    // Whatever it becomes is taken to match.
    if @may_change(c) {
      size += longest_capital
      continue
    }

    size += 1
    letter = fold_char(c)
    for dropped in reverse 0..used.size {
      used[dropped] = @place_after(letter, used[dropped])
      if dropped > 0 { used[dropped] = min(used[dropped], used[dropped - 1]) }
    }

    if used[max_edits] > @letters.size { return none }
  }

  Overlap { size, used }
}

fn Typo.place_after(self, letter: Char, from: Int) -> Int {
  for at in from..@letters.size {
    if @letters[at] == letter { return at + 1 }
  }

  @letters.size + 1
}

// Whether a word that's made of this start and this end may be near.
pub fn Typo.may_be_near(self, start: Overlap, end: Overlap) -> Bool {
  for early in 0..=max_edits {
    for late in 0..=max_edits - early {
      shared = start.size + end.size - early - late
      if start.used[early] + end.used[late] <= @letters.size <= shared + max_edits { return true }
    }
  }

  false
}
