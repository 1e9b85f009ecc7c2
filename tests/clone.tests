// What a clone holds, and how it counts as a new object.
import dirtymark { Layout, Object, PagedHeap, Tend }

fn new_heap() -> PagedHeap { PagedHeap.new(Layout { pages: 4, roots: 1 }) }

data Contents { links: List<Object?> = [], data: List<u64> = [] }

fn make(edit heap: PagedHeap, contents: Contents) -> Object {
  object = heap.allocate(contents.links.size, contents.data.size)
  for index, target in contents.links { heap.set_link(object, index, target) }
  for index, word in contents.data { heap.set_data(object, index, word) }
  object
}

fn contents_of(heap: PagedHeap, object: Object) -> Contents {
  Contents {
    links: List.filled_by(heap.link_count(object), index => heap.link(object, index)),
    data: List.filled_by(heap.data_count(object), index => heap.data(object, index)),
  }
}

// Returns A, which links to B and to itself, and B.
fn make_pair(edit heap: PagedHeap) -> (Object, Object) {
  b = heap.allocate(links: 0)
  a = make(edit heap, Contents { links: [b, none], data: [7, 8, 9] })
  heap.set_link(a, 1, a)
  (a, b)
}

test "a clone has its original's links and data, and neither sees the other's writes" {
  var heap = new_heap()
  (a, b) = make_pair(edit heap)
  clone = heap.clone(a)
  expect clone != a and contents_of(heap, clone) == Contents { links: [b, a], data: [7, 8, 9] }
  expect heap.object_count() == 3 and heap.used_words() == 19

  heap.set_link(clone, 0, none)
  heap.set_data(clone, 0, 1)
  expect contents_of(heap, a) == Contents { links: [b, a], data: [7, 8, 9] }
  heap.set_data(a, 2, 2)
  expect contents_of(heap, clone) == Contents { links: [none, a], data: [1, 8, 9] }
}

test "a clone's words count toward the next collection, which only a tend begins" {
  var heap = new_heap()
  original = heap.allocate(links: 0, data: 1020)
  heap.set_root(0, original)
  expect heap.tend() == Tend { work: 0 }
  clone = heap.clone(original)
  expect heap.used_words() == 2047 and heap.phase() == :idle

  heap.tend()
  expect heap.phase() != :idle
  while heap.phase() != :idle { heap.tend() }
  expect heap.object_count() == 1 and heap.has(original) and not heap.has(clone)
}
