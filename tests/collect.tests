// What a whole collection keeps and frees.
import dirtymark { Freed, Layout, NoRoom, PagedHeap }
import ./helpers { step_to_end }

fn small_heap() -> PagedHeap { PagedHeap.new(Layout { pages: 4, page_words: 8, roots: 1 }) }

test "a ring is kept while a root leads to it, and freed afterward" {
  var heap = small_heap()
  a = heap.allocate(1)
  b = heap.allocate(1)
  heap.set_link(a, 0, b)
  heap.set_link(b, 0, a)
  heap.set_root(0, a)
  heap.collect()
  expect heap.has(a) and heap.has(b)

  heap.set_root(0, none)
  heap.collect()
  expect not heap.has(a) and not heap.has(b)
  expect heap.object_count() == 0 and heap.used_words() == 3
}

test "data that looks like an address keeps nothing alive" {
  var heap = small_heap()
  holder = heap.allocate(links: 1, data: 1)
  garbage = heap.allocate(0)
  heap.set_root(0, holder)
  heap.set_data(holder, 0, garbage.address)
  heap.collect()
  expect heap.has(holder) and not heap.has(garbage)
}

test "freed neighbors make room for one large object, which starts empty" {
  var heap = small_heap()
  for _ in 0..9 { heap.set_data(heap.allocate(links: 0, data: 1), 0, 7) }
  expect heap.allocate(1) fails NoRoom { .. }
  heap.collect()
  large = heap.allocate(links: 13, data: 14)
  for index in 0..13 { expect heap.link(large, index) is none }
  for index in 0..14 { expect heap.data(large, index) == 0 }
}

test "a freed object isn't mistaken for the one that takes its place" {
  var heap = small_heap()
  gone = heap.allocate(links: 1, data: 26)
  heap.collect()
  heir = heap.allocate(links: 1, data: 26)
  expect heir.address == gone.address and heir != gone
  expect not heap.has(gone)
  expect heap.link(gone, 0) fails Freed { .. }
  expect heap.data(gone, 0) fails Freed { .. }
  expect heap.link_count(gone) fails Freed { .. }
  expect heap.data_count(gone) fails Freed { .. }
  expect heap.set_data(gone, 0, 1) fails Freed { .. }
  expect heap.set_link(gone, 0, heir) fails Freed { .. }
  expect heap.set_link(heir, 0, gone) fails Freed { .. }
  expect heap.set_root(0, gone) fails Freed { .. }
  expect heap.root(0) is none and heap.link(heir, 0) is none and heap.data(heir, 0) == 0
}

test "steps keep what was marked or made during their collection, and `collect` doesn't" {
  var stepped = PagedHeap.new(Layout { pages: 4, roots: 1 })
  a = stepped.allocate(links: 1)
  stepped.set_root(0, a)
  stepped.start_collection()
  stepped.step_within(2)
  stepped.set_root(0, none)
  b = stepped.allocate(links: 0)
  var collected = copy stepped

  step_to_end(edit stepped)
  expect stepped.has(a) and stepped.has(b) and stepped.used_words() == 8
  collected.collect()
  expect not collected.has(a) and not collected.has(b) and collected.used_words() == 3
}
