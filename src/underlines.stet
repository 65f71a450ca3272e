// A list of underlines for each paragraph of a document. It's kept in Frozen pages, so that
// `config.has_memory_for_growth` counts it, and a change copies only one page.
import ./words { Span }

const page_size = 64

type Page = List<Frozen<List<Span>>>

pub type Underlines { pub readonly size: Size, pages: List<Frozen<Page>> }
  claim @size <= @pages.size * page_size
  claim every page in @pages { page.size == page_size }

pub spec fn Underlines.all(self) -> [List<Span>] {
  opaque

  claim result.size == @size

  range_list(0, @size).map(at => @pages[at / page_size][at % page_size].value)
}

pub fn Underlines.new(size: Size) -> Underlines {
  claim result.size == size and every spans in result.all() { spans.is_empty() }

  blank = Frozen.of(List.filled(page_size, Frozen.of(List<Span>())))
  Underlines { size, pages: List.filled(size / page_size + 1, blank) }
}

pub fn Underlines.of(self, paragraph: Size) -> [Span] {
  require paragraph < @size

  claim result == @all()[paragraph]

  @pages[paragraph / page_size][paragraph % page_size]
}

pub fn Underlines.set(edit self, paragraph: Size, take spans: List<Span>) {
  require paragraph < @size

  claim @size == old @size and @all() == (old self).all().with_item_at(paragraph, old spans)

  if spans.is_empty() and @of(paragraph).is_empty() { return }
  var page = copy @pages[paragraph / page_size].value
  page[paragraph % page_size] = Frozen.of(spans)
  @pages[paragraph / page_size] = Frozen.of(page)
}
