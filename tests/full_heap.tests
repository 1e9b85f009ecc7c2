// Heaps that have no room left. test/full_heap.stet times programs that keep asking.
import dirtymark { Layout, NoRoom, PagedHeap }
import ./helpers { step_to_end }

test "the roots can fill a heap" {
  var heap = PagedHeap.new(Layout { pages: 1, page_words: 4, roots: 2 })
  expect heap.used_words() == 4
  expect heap.allocate(links: 0) fails NoRoom { .. }
}

// The time limit is the test. If each refusal searches the whole heap, this takes many minutes.
test "a program that's out of room can ask again after every step, and isn't held up" {
  set_time_limit(30s)
  var heap = PagedHeap.new(Layout { pages: 1 << 15, roots: 1 })
  heap.set_root(0, heap.allocate(links: 200_000))
  _ = heap.allocate(links: 0, data: (1 << 24) - heap.used_words() - 2)

  heap.start_collection()
  while heap.phase() != :sweeping {
    expect heap.allocate(1) fails NoRoom { .. }
    heap.step_within(1)
  }

  heap.step()
  expect heap.allocate(1) succeeds
}

// The heap remembers where it had no room, so this tries a lone dead object in every block.
test "a full heap has room as soon as the sweep has passed a dead object, wherever it is" {
  words = each(8192, 9088)
  address = 64 * each(1..127) + each(0, 16, 40)
  budget = each(1, 3)
  var heap = PagedHeap.new(Layout { pages: words / 64, page_words: 64, roots: 2 })
  heap.set_root(0, heap.allocate(links: 0, data: address - 6))
  _ = heap.allocate(links: 0, data: 30)
  heap.set_root(1, heap.allocate(links: 0, data: words - heap.used_words() - 2))

  heap.start_collection()
  while heap.used_words() > words - 32 {
    expect heap.allocate(links: 0, data: 30) fails NoRoom { .. }
    heap.step_within(budget)
  }

  expect Int(heap.allocate(links: 0, data: 30).address) == address
}

// No proof says that the marker's queue has room. Here every object that the heap can hold waits in
// it at once, and a repeated link is stored once more after the last. The counts lie on each side
// of the sizes at which the marker changes its method, and the largest needs a second piece.
test "as many objects as fit can wait to be traced, whether tracing or a rescan finds them" {
  count = each(1, 2, 30, 31, 32, 33, 255, 256, 257, 1000)
  is_hidden = each(false, true)
  var heap = PagedHeap.new(Layout { pages: 3 * count + 3, page_words: 1, roots: count + 1 })
  objects = List.filled_by(count, _ => heap.allocate(0))
  expect heap.allocate(0) fails NoRoom { .. }

  heap.start_collection()
  if is_hidden { heap.step_within(count + 1) }  // This reads all but the last of the roots.
  for index in 0..=count { heap.set_root(index, objects[index % count]) }
  step_to_end(edit heap)
  expect objects.all(object => heap.has(object)) and heap.object_count() == count
}
