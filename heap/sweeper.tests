// Three blocks, whose first two words are the root table.
fn empty_space() -> Space { Space.new(pages: 3, page_words: 64, roots: 0) }

test "a dead object is freed across blocks, and its neighbors are kept" {
  var space = empty_space()
  expect space.allocate(136, 0) == 2 and space.allocate(1, 0) == 140
  for object in [0, 140] { space.marks.add(object) }
  var sweeper = Sweeper.start(edit space)
  while not space.is_swept() { expect sweeper.sweep(edit space, 1) == 1 }
  expect space.used_words() == 5 and space.object_count() == 2
  expect not space.has_object_at(2) and space.has_object_at(140)
  expect List.filled_by(3, block => space.marks.in_block(block)) == [0, 0, 0]
  expect space.allocate(136, 0) == 2
}

test "a new object across the sweep's edge doesn't share the fate of the one that ended there" {
  var space = empty_space()
  expect space.allocate(60, 0) == 2
  space.marks.add(0)
  var sweeper = Sweeper.start(edit space)
  _ = sweeper.sweep(edit space, 1)
  expect space.allocate(188, 0) == 2
  _ = sweeper.sweep(edit space, 2)
  expect space.used_words() == 192
}
