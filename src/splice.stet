// What an edit does to the numbers of a document's paragraphs.

// The paragraphs from `start` up to `end` are replaced by `count` new ones.
pub data Splice { start: Size, end: Size, count: Size } where start <= end

pub fn Splice.growth(self) -> Int { @count - (@end - @start) }

// The number that a paragraph had before the edit, or none if it's one of the new ones.
pub spec fn Splice.old_number(self, paragraph: Int) -> Int? {
  if paragraph < @start { return paragraph }
  if paragraph < @start + @count { none } else { paragraph - @start - @count + @end }
}
