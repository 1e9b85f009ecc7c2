// Where new objects go.
import dirtymark { Layout, NoRoom, PagedHeap }

fn place(edit heap: PagedHeap, words: Size) -> Int { heap.allocate(0, words - 2).address }

// Returns a heap that has just been collected. It's free at 4..14, at 16..116, and from 118 on.
fn heap_with_gaps() -> PagedHeap {
  var heap = PagedHeap.new(Layout { pages: 2, roots: 2 })
  for root, gap in [10, 100] {
    _ = place(edit heap, gap)
    heap.set_root(root, heap.allocate(0))
  }

  heap.collect()
  heap
}

test "after a collection, an object of any size goes in the lowest gap that fits" {
  var heap = heap_with_gaps()
  (words, address) = each((2, 4), (10, 4), (11, 16), (33, 16), (100, 16), (101, 118))
  expect place(edit heap, words) == address
}

test "an object doesn't follow one of a larger class up the heap" {
  var heap = heap_with_gaps()
  expect place(edit heap, 5) == 4
  expect place(edit heap, 129) == 118
  expect place(edit heap, 33) == 16
  expect place(edit heap, 5) == 9
}

test "an object follows the last of its own class, until nothing above that has room" {
  var heap = heap_with_gaps()
  expect place(edit heap, 128) == 118
  expect place(edit heap, 65) == 246
  expect place(edit heap, 713) == 311
  expect place(edit heap, 100) == 16
  expect place(edit heap, 11) fails NoRoom { .. }
  expect place(edit heap, 10) == 4
}

// The garbage adds up to five heaps, so a search that only went on upward would leave survivors all
// over this one.
test "small survivors leave the top of the heap clear, however many collections there are" {
  var heap = PagedHeap.new(Layout { pages: 40, roots: 100 })
  for root in 0..100 {
    for _ in 0..100 { _ = place(edit heap, 10) }
    heap.set_root(root, heap.allocate(0))
    heap.collect()
  }

  expect place(edit heap, 18_000) succeeds
}
