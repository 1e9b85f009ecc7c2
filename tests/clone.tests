// What a clone holds, and how it counts as a new object.
import dirtymark { Foreign, Freed, Layout, NoRoom, Object, PagedHeap, Tend }
import ./helpers { tend_to_end }

fn new_heap() -> PagedHeap { PagedHeap.new(Layout { pages: 4, roots: 1 }) }

data Contents { links: List<Object?> = [], data: List<u64> = [] }

fn make(edit heap: PagedHeap, contents: Contents) -> Object {
  object = heap.allocate(contents.links.size, contents.data.size)
  for index, target in contents.links { heap.set_link(object, index, target) }
  for index, word in contents.data { heap.set_data(object, index, word) }
  object
}

fn contents_of(heap: PagedHeap, object: Object) -> Contents {
  Contents {
    links: List.filled_by(heap.link_count(object), index => heap.link(object, index)),
    data: List.filled_by(heap.data_count(object), index => heap.data(object, index)),
  }
}

// Returns A, which links to B and to itself, and B.
fn make_pair(edit heap: PagedHeap) -> (Object, Object) {
  b = heap.allocate(links: 0)
  a = make(edit heap, Contents { links: [b, none], data: [7, 8, 9] })
  heap.set_link(a, 1, a)
  (a, b)
}

test "a clone has its original's links and data, and neither sees the other's writes" {
  var heap = new_heap()
  (a, b) = make_pair(edit heap)
  clone = heap.clone(a)
  expect clone != a and contents_of(heap, clone) == Contents { links: [b, a], data: [7, 8, 9] }
  expect heap.object_count() == 3 and heap.used_words() == 19

  heap.set_link(clone, 0, none)
  heap.set_data(clone, 0, 1)
  expect contents_of(heap, a) == Contents { links: [b, a], data: [7, 8, 9] }
  heap.set_data(a, 2, 2)
  expect contents_of(heap, clone) == Contents { links: [none, a], data: [1, 8, 9] }
}

test "a clone of another size has as much as fits and is empty beyond that, in used memory too" {
  var heap = new_heap()
  if each(false, true) {
    _ = make(edit heap, Contents { data: List.filled(2000, u64(99)) })
    heap.collect()
  }

  (a, b) = make_pair(edit heap)
  longer = heap.clone(a, links: 4)
  wider = heap.clone(a, links: 1, data: 5)
  shorter = heap.clone(a, links: 0, data: 2)
  used_words = heap.used_words()
  empty = heap.clone(a, links: 0, data: 0)
  expect contents_of(heap, longer) == Contents { links: [b, a, none, none], data: [7, 8, 9] }
  expect contents_of(heap, wider) == Contents { links: [b], data: [7, 8, 9, 0, 0] }
  expect contents_of(heap, shorter) == Contents { data: [7, 8] }
  expect contents_of(heap, empty) == Contents {} and heap.used_words() == used_words + 2
}

test "a clone doesn't keep its original, and a freed or foreign one is refused before room is" {
  var heap = new_heap(), other = new_heap()
  (b, d) = (heap.allocate(links: 0), heap.allocate(links: 0))
  a = make(edit heap, Contents { links: [b, d] })
  clone = heap.clone(a, links: 1)
  heap.set_root(0, clone)
  heap.collect()
  expect heap.has(clone) and heap.has(b) and not heap.has(a) and not heap.has(d)

  foreign = other.allocate(links: 0)
  expect heap.clone(a) fails Freed { .. }
  expect heap.clone(foreign) fails Foreign { .. }
  expect heap.clone(a, data: 5000) fails Freed { .. }
  expect heap.clone(foreign, data: 5000) fails Foreign { .. }
  expect heap.object_count() == 2 and heap.tend() == Tend { work: 0 } and heap.phase() == :idle
}

test "a clone that doesn't fit is a failed request, with the clone's sizes" {
  var heap = new_heap()
  contents = Contents { links: [none], data: List.filled_by(10, index => u64(index + 1)) }
  original = make(edit heap, contents)
  heap.set_root(0, original)
  expect heap.clone(original, data: 5000) fails NoRoom { links: 1, data: 5000 }
  expect heap.phase() == :idle and heap.object_count() == 1
  expect contents_of(heap, original) == contents
  heap.tend()
  expect heap.phase() != :idle
}

test "the largest sizes don't overflow" {
  var heap = new_heap()
  (a, _) = make_pair(edit heap)
  expect heap.clone(a, links: 1 << 32) fails NoRoom { data: 3, .. }
  expect heap.clone(a, links: 1 << 56, data: 1 << 56) fails NoRoom { .. }
}

test "a clone goes where a new object of its size would" {
  layout = Layout { pages: 16, roots: 1 }
  var making = PagedHeap.new(layout), cloning = PagedHeap.new(layout)
  for count in 1..=60 {
    data = [3, 40, 500][(count - 1) % 3]
    made = making.allocate(links: 0, data)
    cloned = if cloning.root(0) is some(last) {
      cloning.clone(last, data: data)
    } else {
      cloning.allocate(links: 0, data)
    }

    expect cloned.address == made.address
    making.set_root(0, made)
    cloning.set_root(0, cloned)
    if count % 10 == 0 {
      making.collect()
      cloning.collect()
    }
  }
}

test "a clone's words count toward the next collection, which only a tend begins" {
  var heap = new_heap()
  original = heap.allocate(links: 0, data: 1020)
  heap.set_root(0, original)
  expect heap.tend() == Tend { work: 0 }
  clone = heap.clone(original)
  expect heap.used_words() == 2047 and heap.phase() == :idle

  heap.tend()
  expect heap.phase() != :idle
  tend_to_end(edit heap)
  expect heap.object_count() == 1 and heap.has(original) and not heap.has(clone)
}
