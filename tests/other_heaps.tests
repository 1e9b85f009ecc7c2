// What a heap does with the objects of a heap that was made separately, and with its copies.
import dirtymark { Foreign, Freed, Layout, Object, PagedHeap }
import sim
import tasks
import ./helpers { rooted_table, step_to_end }

// Returns a new heap, and its first object, which is its root.
fn heap_with(word: u64) -> (PagedHeap, Object) {
  var heap = PagedHeap.new(Layout { pages: 4, roots: 1 })
  object = heap.allocate(links: 1, data: 1)
  heap.set_root(0, object)
  heap.set_data(object, 0, word)
  (heap, object)
}

test "another heap's object can't be read or written" {
  (a, x) = heap_with(5)
  var (b, y) = heap_with(7)
  expect b.set_data(x, 0, 99) fails Foreign { .. }
  expect b.data(x, 0) fails Foreign { .. }
  expect b.link(x, 0) fails Foreign { .. }
  expect b.set_link(x, 0, y) fails Foreign { .. }
  expect b.link_count(x) fails Foreign { .. }
  expect b.data_count(x) fails Foreign { .. }
  expect not b.has(x) and x != y
  expect b.data(y, 0) == 7 and a.data(x, 0) == 5
}

test "another heap's object can't be linked, and trying dirties nothing" {
  (_, x) = heap_with(5)
  var (b, y) = heap_with(7)
  b.start_collection()
  expect b.set_root(0, x) fails Foreign { .. }
  expect b.set_link(y, 0, x) fails Foreign { .. }
  expect b.dirty_pages() == 0 and b.root(0) == y and b.link(y, 0) is none

  step_to_end(edit b)
  expect b.object_count() == 1
}

test "an object that its own heap has freed is still another heap's, whatever the index" {
  var (a, x) = heap_with(5)
  (b, _) = heap_with(7)
  a.set_root(0, none)
  a.collect()
  expect a.data(x, 0) fails Freed { .. }
  expect b.data(x, each(0, 50)) fails Foreign { .. }
}

test "a heap refuses the objects of one that was dropped to make way for it" {
  var (heap, x) = heap_with(5)
  heap = heap_with(5).0
  expect not heap.has(x)
  expect heap.data(x, 0) fails Foreign { .. }
}

// The freed object and the other heap's have one link each, as the live one does.
data Mix { heap: PagedHeap, live: Object, freed: Object, foreign: Object }

fn Mix.new() -> Mix {
  var (heap, live) = heap_with(5)
  freed = heap.allocate(links: 1)
  heap.collect()
  Mix { heap, live, freed, foreign: heap_with(7).1 }
}

test "an owner is checked before the index and the target" {
  var mix = Mix.new()
  expect mix.heap.set_link(mix.freed, 5, mix.foreign) fails Freed { .. }
  expect mix.heap.set_link(mix.foreign, 5, mix.freed) fails Foreign { .. }
}

fn store_out_of_range(is_root: Bool, is_freed: Bool) {
  var mix = Mix.new()
  target = if is_freed { mix.freed } else { mix.foreign }
  if is_root { mix.heap.set_root(1, target) } else { mix.heap.set_link(mix.live, 5, target) }
}

test "an index is checked before the target" {
  sim.allow_panics(1)
  (is_root, is_freed) = (each(false, true), each(false, true))
  expect tasks.isolated(() => store_out_of_range(is_root, is_freed)) fails tasks.StopReport { .. }
}

test "a copy accepts the objects that were made before it, and no other heap's" {
  (a, x) = heap_with(5)
  (_, y) = heap_with(7)
  var c = copy a
  expect c.has(x) and c.data(x, 0) == 5
  c.set_data(x, 0, 6)
  expect c.data(x, 0) == 6 and a.data(x, 0) == 5
  expect c.data(y, 0) fails Foreign { .. }
}

test "a copy of a nearly empty heap can be filled, and copied again while it's marking" {
  set_time_limit(120s)
  entry_count = 2_000_000
  var first = PagedHeap.new(Layout { pages: 131_072, roots: 1 })
  first.set_root(0, first.allocate(links: 1))

  var second = copy first
  table = rooted_table(edit second, links: entry_count, data: 1)

  second.start_collection()
  for _ in 0..5 { second.step() }
  var third = copy second
  while second.phase() != :idle { expect second.step() == third.step() }

  for heap in [second, third] {
    expect heap.phase() == :idle and heap.object_count() == entry_count + 1
    for index in 0..entry_count {
      expect heap.data(heap.link(table, index) else panic("it's set"), 0) == u64(index)
    }
  }

  expect first.object_count() == 1 and first.has(first.root(0) else panic("it's set"))
}
