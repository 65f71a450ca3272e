// A long list that's kept in small Frozen pages. So `config.has_memory_for_growth` counts it, and a
// change copies only the pages that it touches. Changing one large Frozen would copy all of it, and
// a Frozen for each item is slow to make and to share.

const max_page_size = 64

// `start` is how many items come before the page.
type Page<T: Owned> { start: Size, items: Frozen<List<T>> }

spec fn items_in<T: Owned>(pages: [Page<T>]) -> [T] { pages.flat_map(page => page.items.value) }

pub type PagedList<T: Copy + Owned> { pub readonly size: Size = 0, pages: List<Page<T>> = [] }
  claim @size == items_in(@pages).size
  claim every number in 0..@pages.size { @pages[number].start == items_in(@pages[..number]).size }

pub spec fn PagedList.all(self) -> [T] {
  opaque

  claim result.size == @size

  items_in(@pages)
}

fn PagedList.push_page(edit self, take items: Frozen<List<T>>) {
  claim @all() == (old self).all() + (old items).value

  if items.is_empty() { return }
  start = @size
  @size += items.size
  @pages.push(Page { start, items })
}

pub fn PagedList.filled(size: Size, item: T) -> PagedList<T> {
  claim result.size == size and every each in result.all() { identical(each, item) }

  var list = PagedList<T> {}
  full = Frozen.of(List.filled(max_page_size, item))
  while size - list.size >= max_page_size { list.push_page(full) }
  list.push_page(Frozen.of(List.filled(size - list.size, item)))
  list
}

// Returns the number of the page that has an item.
fn PagedList.page_of(self, index: Size) -> Size {
  require index < @size

  claim result < @pages.size and 0 <= index - @pages[result].start < @pages[result].items.size

  @pages.partition_point(page => page.start <= index) - 1
}

pub fn PagedList.at(self, index: Size) -> read T {
  require index < @size

  claim identical(result, @all()[index])

  page = @pages[@page_of(index)]
  page.items[index - page.start]
}

pub fn PagedList.set(edit self, index: Size, take item: T) {
  require index < @size

  claim @size == old @size and identical(@all(), (old self).all().with_item_at(index, old item))

  number = @page_of(index)
  var items = copy @pages[number].items.value
  items[index - @pages[number].start] = item
  @pages[number].items = Frozen.of(items)
}
