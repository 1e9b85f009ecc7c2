// Clones that are made during a collection.
import dirtymark { Layout, PagedHeap, Policy }
import ./helpers { chain, reach_catch_up, rooted_table, step_to_end }

// The only other way to the chain is through the original, which is let go of at the same time.
test "a clone keeps what it links to, at whichever step of a collection it's made" {
  policy = Policy { target_dirty_pages: 0, trace_limit: each(0, 100) }
  var heap = PagedHeap.new(Layout { pages: 32, page_words: 4, roots: 2 }, policy)
  (first, last) = chain(edit heap, 3)
  original = heap.allocate(links: 2)
  heap.set_link(original, 1, first)
  heap.set_root(1, original)
  heap.start_collection()
  heap.set_root(0, none)  // This gives catch-up a round.
  for _ in 0..each(0..20) { heap.step_within(1) }

  (phase, dirty_pages) = (heap.phase(), heap.dirty_pages())
  clone = heap.clone(original)
  expect heap.phase() == phase and heap.dirty_pages() == dirty_pages
  heap.set_root(1, clone)
  step_to_end(edit heap, budget: 1)
  expect heap.link(clone, 1) == first and heap.has(first) and heap.has(last)

  heap.collect()
  expect heap.object_count() == 4 and not heap.has(original)
}

test "a clone links its targets again, but doesn't keep an original that was garbage" {
  var heap = PagedHeap.new(Layout { pages: 4, roots: 1 })
  (original, last) = chain(edit heap, 3)
  heap.start_collection()
  clone = heap.clone(original)
  step_to_end(edit heap)
  expect heap.has(clone) and heap.has(last) and not heap.has(original)
}

test "a clone's targets survive the collection, even if its links are changed at once" {
  var heap = PagedHeap.new(Layout { pages: 4, roots: 1 })
  (original, target) = chain(edit heap, 2)
  heap.start_collection()
  clone = heap.clone(original)
  heap.set_link(clone, 0, none)
  step_to_end(edit heap)
  expect not heap.has(original) and heap.has(target) and heap.has(clone)

  heap.collect()
  expect heap.object_count() == 0
}

test "a link that doesn't fit in the clone keeps nothing" {
  var heap = PagedHeap.new(Layout { pages: 4, roots: 1 })
  (original, target) = chain(edit heap, 2)
  heap.start_collection()
  clone = heap.clone(original, links: 0, data: 1)
  step_to_end(edit heap)
  expect heap.has(clone) and not heap.has(target)
}

test "a large clone dirties no page, and doesn't move the collection on" {
  words = 1_000_000
  var heap = PagedHeap.new(Layout { pages: 32_768, roots: 2 })
  heap.set_root(0, chain(edit heap, 500_000).0)
  buffer = heap.allocate(links: 0, data: words)
  for index in 0..words { heap.set_data(buffer, index, u64(index)) }
  heap.set_root(1, buffer)
  heap.start_collection()
  heap.step()

  dirty_pages = heap.dirty_pages()
  clone = heap.clone(buffer)
  expect heap.dirty_pages() == dirty_pages and heap.phase() == :marking
  expect heap.data_count(clone) == words
  for index in 0..words { expect heap.data(clone, index) == u64(index) }
}

// If its links were left for the collector to read, each pause would give up at `trace_limit`.
test "doubling a traced table leaves tends no more to do than making an empty one does" {
  var heap = PagedHeap.new(Layout { pages: 4096, roots: 1 }, Policy { extra_limit: 0 })
  table = rooted_table(edit heap, links: 20_000)
  reach_catch_up(edit heap)

  var without = copy heap
  while heap.phase() != :idle {
    _ = heap.clone(table, links: 40_000)
    _ = without.allocate(links: 40_000)
    expect heap.tend() == without.tend()
  }
}
