fn PagedList.items(self) -> List<T> { List.filled_by(@size, index => @at(index)) }

test "a filled list has its size, however much of its last page that takes" {
  size = each(0, 1, 63, 64, 65, 128, 200)
  expect PagedList.filled(size, 7).items() == List.filled(size, 7)
}

test "changing a list leaves its copies alone" {
  var list = PagedList.filled(200, 7)
  before = copy list
  index = each(0, 63, 64, 199)
  list.set(index, 8)
  expect list.items() == List.filled_by(200, at => if at == index { 8 } else { 7 })
  expect before.items() == List.filled(200, 7)
}
