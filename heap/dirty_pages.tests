test "a page that's written after it was taken is dirty again" {
  var dirty = DirtyPages.new(4)
  dirty.add(2)
  expect dirty.take_oldest() == 2
  expect not dirty.has(2)
  dirty.add(2)
  expect dirty.take_oldest() == 2
  expect dirty.take_oldest() is none
}

test "pages are taken once each, oldest first" {
  var dirty = DirtyPages.new(4)
  for page in [u32(3), 0, 3, 1, 0] { dirty.add(page) }
  expect dirty.count() == 3
  expect dirty.take_oldest() == 3
  expect dirty.take_oldest() == 0
  expect dirty.take_oldest() == 1
  expect dirty.count() == 0
}
