// Clones that are made during a collection.
import dirtymark { Layout, PagedHeap, Policy }
import ./helpers { chain }

// The only other way to the chain is through the original, which is let go of at the same time.
test "a clone keeps what it links to, at whichever step of a collection it's made" {
  policy = Policy { target_dirty_pages: 0, trace_limit: each(0, 100) }
  var heap = PagedHeap.new(Layout { pages: 32, page_words: 4, roots: 2 }, policy)
  (first, last) = chain(edit heap, 3)
  original = heap.allocate(links: 2)
  heap.set_link(original, 1, first)
  heap.set_root(1, original)
  heap.start_collection()
  heap.set_root(0, none)  // This gives catch-up a round.
  for _ in 0..each(0..20) { heap.step_within(1) }

  (phase, dirty_pages) = (heap.phase(), heap.dirty_pages())
  clone = heap.clone(original)
  expect heap.phase() == phase and heap.dirty_pages() == dirty_pages
  heap.set_root(1, clone)
  while heap.phase() != :idle { heap.step_within(1) }
  expect heap.link(clone, 1) == first and heap.has(first) and heap.has(last)

  heap.collect()
  expect heap.object_count() == 4 and not heap.has(original)
}

test "a clone links its targets again, but doesn't keep an original that was garbage" {
  var heap = PagedHeap.new(Layout { pages: 4, roots: 1 })
  (original, last) = chain(edit heap, 3)
  heap.start_collection()
  clone = heap.clone(original)
  while heap.phase() != :idle { heap.step() }
  expect heap.has(clone) and heap.has(last) and not heap.has(original)
}
