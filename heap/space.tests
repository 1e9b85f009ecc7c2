test "objects are packed across page edges, up to the last word" {
  var space = Space.new(pages: 3, page_words: 8, roots: 1)
  expect space.allocate(4, 3) == 3
  expect space.allocate(11, 0) is none
  expect space.allocate(0, 10) == 12
  expect space.allocate(0, 0) is none
  expect space.used_words == 24 and space.object_count == 3
  expect space.link_count(3) == 4 and space.data_count(3) == 3
}

test "a write dirties only its own page, and only while pages are watched" {
  var space = Space.new(pages: 4, page_words: 8, roots: 20)
  space.write(7, 0)
  expect space.dirty.count() == 0
  space.is_watched = true
  space.write(8, 0)
  space.write(15, 0)
  expect space.dirty.count() == 1 and space.dirty.has(1)
}

test "a new object dirties every page that it's on" {
  var space = Space.new(pages: 4, page_words: 8, roots: 13)
  space.is_watched = true
  expect space.allocate(8, 0) == 15
  expect List.filled_by(4, page => space.dirty.has(page)) == [false, true, true, true]
}
