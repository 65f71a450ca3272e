// Checks up to `count` paragraphs, and returns them in order.
fn Schedule.run(edit self, count: Int) -> List<Int> {
  var order = List<Int>()
  while order.size < count and @next() is some(paragraph) {
    @mark_done(paragraph)
    order.push(paragraph)
  }

  order
}

test "the screen is checked from the top down, and then what's around it" {
  var schedule = Schedule(9, Screen { start: 4, end: 7 })
  expect schedule.run(99) == [4, 5, 6, 7, 3, 8, 2, 1, 0]
}

test "a scroll takes effect at once, and checks nothing twice" {
  var schedule = Schedule(9, Screen { start: 0, end: 2 })
  expect schedule.run(3) == [0, 1, 2]
  schedule.scroll(Screen { start: 7, end: 9 })
  expect schedule.run(1) == [7]
  schedule.scroll(Screen { start: 1, end: 4 })
  expect schedule.run(99) == [3, 4, 5, 6, 8]
}

test "an empty screen or an empty document" {
  var at_end = Schedule(3, Screen { start: 3, end: 3 })
  expect at_end.run(99) == [2, 1, 0]
  expect Schedule(0, Screen { start: 0, end: 0 }).next() is none
}

test "the screen follows its text" {
  ((start, end, count), expected) = each(
    ((0, 1, 3), (5, 7)),  // above it
    ((1, 3, 0), (1, 3)),  // up to its top
    ((3, 3, 2), (3, 5)),  // inserted at its top, so the new ones are on screen
    ((3, 4, 0), (3, 5)),  // its top is deleted
    ((2, 4, 4), (3, 5)),
    ((1, 5, 1), (2, 3)),  // its top's number is past the new ones
    ((4, 6, 0), (3, 4)),  // cut short
    ((5, 6, 9), (3, 5)),  // below it
    ((0, 6, 0), (0, 0)),
  )
  screen = Screen { start: 3, end: 5 }.following(Splice { start, end, count }, 6)
  expect (screen.start, screen.end) == expected
}

test "after an edit, the new paragraphs wait their turn with those that weren't checked" {
  var schedule = Schedule(6, Screen { start: 0, end: 2 })
  expect schedule.run(4) == [0, 1, 2, 3]
  schedule = schedule.edited(Splice { start: 1, end: 2, count: 2 }, Screen { start: 4, end: 5 })
  expect schedule.run(99) == [5, 6, 2, 1]
}
