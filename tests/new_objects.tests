// Objects that are made during a collection.
import dirtymark { Layout, PagedHeap }
import ./helpers { reach_catch_up, step_to_end }

// This is 100 MB.
const buffer_words = 13_107_200

test "a large new object has no dirty pages but those that are written" {
  var heap = PagedHeap.new(Layout { pages: 32_768, roots: 1 })
  heap.start_collection()
  buffer = heap.allocate(links: 0, data: buffer_words)
  expect heap.dirty_pages() == 0
  heap.set_root(0, buffer)
  expect heap.dirty_pages() == 1
  heap.set_data(buffer, buffer_words - 1, 5)
  expect heap.dirty_pages() == 2

  pause = heap.step().pause else panic("the first step pauses")
  expect pause.reason == :target_met and pause.backlogs == []
  expect pause.dirty_pages == 2 and pause.has_finished
  step_to_end(edit heap)
  expect heap.data(buffer, buffer_words - 1) == 5
}

test "a new object survives, and so does an old one whose only link it holds" {
  var heap = PagedHeap.new(Layout { pages: 16, page_words: 8, roots: 1 })
  p = heap.allocate(links: 0, data: 1)
  heap.set_root(0, p)
  heap.start_collection()
  q = heap.allocate(links: 20)
  expect heap.dirty_pages() == 0
  heap.set_link(q, 19, p)
  heap.set_root(0, q)
  expect heap.dirty_pages() == 2
  r = heap.allocate(links: 0, data: 30)
  expect heap.dirty_pages() == 2

  step_to_end(edit heap, budget: 1)
  expect heap.has(p) and heap.has(q) and heap.has(r)
  heap.collect()
  expect heap.has(p) and heap.has(q) and not heap.has(r)
}

test "a large object that's made during catch-up changes no step and no pause" {
  (links, data) = each((0, buffer_words), (buffer_words, 0))
  budget = each(none, 4096)
  layout = Layout { pages: 32_768, roots: 1 }
  var heap = PagedHeap.new(layout), without = PagedHeap.new(layout)
  reach_catch_up(edit heap)
  reach_catch_up(edit without)
  large = heap.allocate(links, data)
  steps = step_to_end(edit heap, budget)
  expect steps[0].work == 4096
  expect steps == step_to_end(edit without, budget)
  expect heap.has(large)
}
