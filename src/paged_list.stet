// A long list that's kept in small Frozen pages. So `config.has_memory_for_growth` counts it, and a
// change copies only the pages that it touches. Changing one large Frozen would copy all of it, and
// a Frozen for each item is slow to make and to share.

const max_page_size = 64
const max_page_bytes = 32 << 10  // unless it has only one item

fn is_small(size: Int, bytes: Int) -> Bool { size <= max_page_size and bytes <= max_page_bytes }

// `start` is how many items come before the page.
type Page<T: Owned> { start: Size, items: Frozen<List<T>> }

spec fn items_in<T: Owned>(pages: [Page<T>]) -> [T] { pages.flat_map(page => page.items.value) }

pub type PagedList<T: Copy + Owned> { pub readonly size: Size = 0, pages: List<Page<T>> = [] }
  claim @size == items_in(@pages).size
  claim every number in 0..@pages.size { @pages[number].start == items_in(@pages[..number]).size }

pub spec fn PagedList.all(self) -> [T] {
  opaque

  claim result.size == @size

  items_in(@pages)
}

fn PagedList.push_page(edit self, take items: Frozen<List<T>>) {
  claim @all() == (old self).all() + (old items).value

  if items.is_empty() { return }
  start = @size
  @size += items.size
  @pages.push(Page { start, items })
}

pub fn PagedList.filled(size: Size, item: T) -> PagedList<T> {
  claim result.size == size and every each in result.all() { identical(each, item) }

  var list = PagedList<T> {}
  full = Frozen.of(List.filled(max_page_size, item))
  while size - list.size >= max_page_size { list.push_page(full) }
  list.push_page(Frozen.of(List.filled(size - list.size, item)))
  list
}

// `bytes_in` says how much there is to copy in an item.
pub fn PagedList.of<T: Copy + Owned, S>(
  sources: [S],
  item_for: fn(S) -> T,
  bytes_in: fn(T) -> Int,
) -> PagedList<T> {
  claim identical(result.all(), sources.map(item_for))

  var list = PagedList<T> {}, page = List<T>(), bytes = 0
  for at, source in sources {
    invariant identical(list.all() + page, sources[..at].map(item_for))

    item = item_for(source)
    if not is_small(page.size + 1, bytes + bytes_in(item)) {
      list.push_page(Frozen.of(page.take()))
      bytes = 0
    }

    bytes += bytes_in(item)
    page.push(item)
  }

  list.push_page(Frozen.of(page))
  list
}

// Visits each item and its index, in order. That's faster than looking each one up.
pub fn PagedList.visit(self, visit: fn(Size, T)) {
  for page in @pages {
    for at, item in page.items { visit(page.start + at, item) }
  }
}

pub fn PagedList.sum(self, f: fn(T) -> Int) -> Int {
  claim result == @all().sum(f)

  @pages.sum(page => page.items.sum(f))
}

// Returns the number of the page that has an item.
fn PagedList.page_of(self, index: Size) -> Size {
  require index < @size

  claim result < @pages.size and 0 <= index - @pages[result].start < @pages[result].items.size

  @pages.partition_point(page => page.start <= index) - 1
}

pub fn PagedList.at(self, index: Size) -> read T {
  require index < @size

  claim identical(result, @all()[index])

  page = @pages[@page_of(index)]
  page.items[index - page.start]
}

pub fn PagedList.set(edit self, index: Size, take item: T) {
  require index < @size

  claim @size == old @size and identical(@all(), (old self).all().with_item_at(index, old item))

  number = @page_of(index)
  var items = copy @pages[number].items.value
  items[index - @pages[number].start] = item
  @pages[number].items = Frozen.of(items)
}

// ## Splicing

// Returns a list that has `added` in place of the items from `start` up to `end`.
pub fn PagedList.spliced(
  self,
  start: Size,
  end: Size,
  added: PagedList<T>,
  bytes_in: fn(T) -> Int,
) -> PagedList<T> {
  require start <= end <= @size

  claim identical(result.all(), @all()[..start] + added.all() + @all()[end..])

  var list = PagedList<T> {}
  list.append_range(self, 0, start, bytes_in)
  list.append_range(added, 0, added.size, bytes_in)
  list.append_range(self, end, @size, bytes_in)
  list
}

fn PagedList.append_range(
  edit self,
  other: PagedList<T>,
  start: Size,
  end: Size,
  bytes_in: fn(T) -> Int,
) {
  require start <= end <= other.size

  claim identical(@all(), (old self).all() + other.all()[start..end])

  for number, page in other.pages {
    invariant identical(
      @all(),
      (old self).all() + other.all()[start..items_in(other.pages[..number]).size.clamp(start, end)],
    )

    from = max(start - page.start, 0)
    to = min(end - page.start, page.items.size)
    if to - from == page.items.size {
      @append_page(page.items, bytes_in)
    } else if from < to {
      @append_page(Frozen.of(copy page.items[from..to]), bytes_in)
    }
  }
}

// Joins it to the last page if they fit in one, or a day's edits would leave ever smaller pages.
fn PagedList.append_page(edit self, items: Frozen<List<T>>, bytes_in: fn(T) -> Int) {
  claim identical(@all(), (old self).all() + items.value)

  last = @pages.last() else return @push_page(items)
  if not is_small(last.items.size + items.size, last.items.sum(bytes_in) + items.sum(bytes_in)) {
    return @push_page(items)
  }

  @pages[@pages.size - 1].items = Frozen.of(last.items.value + items.value)
  @size += items.size
}
