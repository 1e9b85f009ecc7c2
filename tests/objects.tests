// Making a heap and its objects, and reading and writing them.
import dirtymark { Foreign, Freed, Layout, NoRoom, Object, PagedHeap }
import sim
import tasks

fn small_heap() -> PagedHeap { PagedHeap.new(Layout { pages: 4, page_words: 8, roots: 2 }) }

test "an object starts empty, and keeps what's written to it" {
  var heap = small_heap()
  a = heap.allocate(links: 2, data: 9)
  b = heap.allocate(links: 0)
  expect heap.link_count(a) == 2 and heap.data_count(a) == 9
  expect heap.root(1) is none and heap.link(a, 1) is none and heap.data(a, 8) == 0

  heap.set_root(1, a)
  heap.set_link(a, 1, b)
  heap.set_data(a, 0, u64.max_value())
  expect heap.root(0) is none and heap.root(1) == a
  expect heap.link(a, 0) is none and heap.link(a, 1) == b
  expect heap.data(a, 0) == u64.max_value()
  expect heap.object_count() == 2 and heap.used_words() == 4 + 13 + 2

  heap.set_link(a, 1, none)
  expect heap.link(a, 1) is none
}

test "an object that doesn't fit is refused, and nothing changes" {
  var heap = small_heap()
  (links, data) = each((27, 0), (0, 27), (1 << 32, 0), (1 << 55, 1 << 55))
  expect heap.allocate(links, data) fails NoRoom { .. }
  expect heap.used_words() == 4
  expect heap.allocate(13, 13) succeeds
}

type Place = root | link | data

fn write_to(place: Place, index: Int) {
  var heap = small_heap()
  object = heap.allocate(links: 2, data: 2)
  match place {
    :root => heap.set_root(index, object)
    :link => heap.set_link(object, index, object)
    :data => heap.set_data(object, index, 1)
  }
}

test "an index out of range panics, and can't reach a neighboring word" {
  sim.allow_panics(1)
  place = each(Place.all)
  index = each(-1, 2)
  expect write_to(place, 1) succeeds
  expect tasks.isolated(() => write_to(place, index)) fails tasks.StopReport { .. }
}

fn read_from(place: Place, index: Int) {
  var heap = PagedHeap.new(Layout { pages: 4, roots: 1 })
  object = heap.allocate(links: 1, data: 1)
  match place {
    :root => _ = heap.root(index)
    :link => _ = heap.link(object, index)
    :data => _ = heap.data(object, index)
  }
}

test "reading at an index out of range panics too" {
  sim.allow_panics(1)
  place = each(Place.all)
  index = each(-1, 1)
  expect read_from(place, 0) succeeds
  expect tasks.isolated(() => read_from(place, index)) fails tasks.StopReport { .. }
}

test "a heap with no roots keeps nothing" {
  var heap = PagedHeap.new(Layout { pages: 1, page_words: 4, roots: 0 })
  expect heap.allocate(links: 0).address == 2
  heap.collect()
  expect heap.object_count() == 0 and heap.used_words() == 2
}

fn layout_of(pages: Size, page_words: Size, roots: Size) -> Layout {
  Layout { pages, page_words, roots }
}

test "a layout panics if the roots don't fit, a page isn't a power of two or the heap is too large" {
  sim.allow_panics(1)
  (pages, page_words, roots) = each((1, 4, 3), (4, 12, 1), (8_388_609, 512, 1))
  expect tasks.isolated(() => layout_of(pages, page_words, roots)) fails tasks.StopReport { .. }
}

test "an object can be a key in the program's own tables" {
  var heap = small_heap(), names = Map<Object, Text>()
  first = heap.allocate(0)
  names[first] = "first"
  names[heap.allocate(0)] = "second"
  expect names.size == 2 and names.get(first) == "first"
}

test "failures say what went wrong" {
  expect "{NoRoom { links: 2, data: 3 }}"
    == "the heap has no room for an object with 2 links and 3 words of data"
  expect "{Freed { address: 9 }}" == "the object that was at address 9 has been freed"
  expect "{Foreign { address: 9 }}" == "the object at address 9 belongs to another heap"
}
