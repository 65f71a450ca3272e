fn PagedList.items(self) -> List<T> { List.filled_by(@size, index => @at(index)) }

test "a filled list has its size, however much of its last page that takes" {
  size = each(0, 1, 63, 64, 65, 128, 200)
  expect PagedList.filled(size, 7).items() == List.filled(size, 7)
}

test "changing a list leaves its copies alone" {
  var list = PagedList.filled(200, 7)
  before = copy list
  index = each(0, 63, 64, 199)
  list.set(index, 8)
  expect list.items() == List.filled_by(200, at => if at == index { 8 } else { 7 })
  expect before.items() == List.filled(200, 7)
}

// In these tests an item stands for this many bytes, so that a few of them can fill a page.
fn bytes_in(item: u8) -> Int {
  if item < 128 { 0 } else { 400 * (Int(item) - 127) }
}

fn list_of(items: [u8]) -> PagedList<u8> { PagedList.of(items, item => item, bytes_in) }

fn has_small_pages(list: PagedList<u8>) -> Bool {
  list.pages.all(
    page => page.items.size == 1
      or (1 < page.items.size <= 64 and page.items.sum(bytes_in) <= 32 << 10)
  )
}

test "a list has the items that it's made of, in small pages" (items: List<u8>, repeats: u8) {
  plain = items.repeat(repeats)
  list = list_of(plain)
  expect list.items() == plain and has_small_pages(list)
  expect list.sum(item => Int(item)) == plain.sum(item => Int(item))

  var visited = List<(Int, u8)>()
  list.visit((index, item) => visited.push((index, item)))
  expect visited == List.filled_by(plain.size, index => (index, plain[index]))
}

// Whether no two neighbors would fit in one page.
fn has_few_pages(list: PagedList<u8>) -> Bool {
  List.filled_by(max(list.pages.size - 1, 0), at => at).all(at => {
    both = list.pages[at].items.value + list.pages[at + 1].items.value
    both.size > 64 or both.sum(bytes_in) > 32 << 10
  })
}

type Repeats = u8 where it <= 20

test "splices give what they do in a plain list, and leave few and small pages" (
  splices: List<(u16, u8, List<u8>, Repeats)>,
) {
  var list = list_of([]), plain = List<u8>()
  for (from, removed, items, repeats) in splices.first_items(12) {
    start = Int(from) % (plain.size + 1)
    end = min(start + removed, plain.size)
    added = items.repeat(repeats)
    list = list.spliced(start, end, list_of(added), bytes_in)
    plain.replace_range(start, end, added)
    expect list.items() == plain and has_small_pages(list) and has_few_pages(list)
  }
}

test "inserting one item at a time doesn't make a page for each" {
  var list = PagedList.filled(640, u8(0))
  for _ in 0..640 { list = list.spliced(65, 65, list_of([1]), bytes_in) }
  expect list.items() == List.filled_by(1280, at => u8(Int(65 <= at < 705)))
  expect has_few_pages(list)
}
