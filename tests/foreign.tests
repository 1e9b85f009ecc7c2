// What a heap does with the objects of a heap that was made separately.
import dirtymark { Foreign, Freed, Layout, Object, PagedHeap }

// Returns a new heap, and its first object, which is its root.
fn heap_with(word: u64) -> (PagedHeap, Object) {
  var heap = PagedHeap.new(Layout { pages: 4, roots: 1 })
  object = heap.allocate(links: 1, data: 1)
  heap.set_root(0, object)
  heap.set_data(object, 0, word)
  (heap, object)
}

test "another heap's object can't be read or written" {
  (a, x) = heap_with(5)
  var (b, y) = heap_with(7)
  expect b.set_data(x, 0, 99) fails Foreign { .. }
  expect b.data(x, 0) fails Foreign { .. }
  expect b.link(x, 0) fails Foreign { .. }
  expect b.set_link(x, 0, y) fails Foreign { .. }
  expect b.link_count(x) fails Foreign { .. }
  expect b.data_count(x) fails Foreign { .. }
  expect not b.has(x) and x != y
  expect b.data(y, 0) == 7 and a.data(x, 0) == 5
}

test "another heap's object can't be linked, and trying dirties nothing" {
  (_, x) = heap_with(5)
  var (b, y) = heap_with(7)
  b.start_collection()
  expect b.set_root(0, x) fails Foreign { .. }
  expect b.set_link(y, 0, x) fails Foreign { .. }
  expect b.dirty_pages() == 0 and b.root(0) == y and b.link(y, 0) is none

  while b.phase() != :idle { b.step() }
  expect b.object_count() == 1
}

test "an object that its own heap has freed is still another heap's, whatever the index" {
  var (a, x) = heap_with(5)
  (b, _) = heap_with(7)
  a.set_root(0, none)
  a.collect()
  expect a.data(x, 0) fails Freed { .. }
  expect b.data(x, each(0, 50)) fails Foreign { .. }
}

test "a heap refuses the objects of one that was dropped to make way for it" {
  var (heap, x) = heap_with(5)
  heap = heap_with(5).0
  expect not heap.has(x)
  expect heap.data(x, 0) fails Foreign { .. }
}

test "a copy accepts the objects that were made before it, and no other heap's" {
  (a, x) = heap_with(5)
  (_, y) = heap_with(7)
  var c = copy a
  expect c.has(x) and c.data(x, 0) == 5
  c.set_data(x, 0, 6)
  expect c.data(x, 0) == 6 and a.data(x, 0) == 5
  expect c.data(y, 0) fails Foreign { .. }
}
