// A list of underlines for each paragraph of a document.
import ./paged_list { PagedList }
import ./splice { Splice }
import ./words { Span }

// Each list is Frozen, so that copying a page doesn't copy its underlines.
pub type Underlines { lists: PagedList<Frozen<List<Span>>> }

pub spec fn Underlines.all(self) -> [List<Span>] {
  opaque

  claim result.size == @lists.size

  @lists.all().map(spans => spans.value)
}

pub fn Underlines.new(size: Size) -> Underlines {
  claim result.all().size == size and every spans in result.all() { spans.is_empty() }

  Underlines { lists: PagedList.filled(size, Frozen.of(List<Span>())) }
}

pub fn Underlines.of(self, paragraph: Size) -> [Span] {
  require paragraph < @lists.size

  claim result == @all()[paragraph]

  @lists.at(paragraph)
}

pub fn Underlines.set(edit self, paragraph: Size, take spans: List<Span>) {
  require paragraph < @lists.size

  claim @all() == (old self).all().with_item_at(paragraph, old spans)

  if spans.is_empty() and @of(paragraph).is_empty() { return }
  @lists.set(paragraph, Frozen.of(spans))
}

// Returns the underlines after an edit. Its new paragraphs have none yet.
pub fn Underlines.edited(self, splice: Splice) -> Underlines {
  require splice.end <= @lists.size

  claim result.all().size == @all().size + splice.growth()
  claim every paragraph, spans in result.all() {
    if splice.old_number(paragraph) is some(was) { spans == @all()[was] } else { spans.is_empty() }
  }

  blank = Underlines(splice.count)
  Underlines { lists: @lists.spliced(splice.start, splice.end, blank.lists, _ => 0) }
}
