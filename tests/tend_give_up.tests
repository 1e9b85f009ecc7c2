// What a tend does after a pause that gives up.
import dirtymark { Layout, PagedHeap, Policy, Tend }
import ./helpers { chain, hide_from_marker, tend_to_end }

// Only the pause can find the chain. A buffer that's made afterward gives the next tend extra.
fn hiding_a_chain(length: Int, buffer_words: Size?, policy: Policy = Policy {}) -> PagedHeap {
  var heap = PagedHeap.new(Layout { pages: 32_768, roots: 1 }, policy)
  heap.set_root(0, heap.allocate(links: 1))
  first = chain(edit heap, length).0
  hide_from_marker(edit heap, root: 0, first)
  if buffer_words is some(data) { _ = heap.allocate(links: 0, data) }
  heap
}

fn objects_at_end(edit heap: PagedHeap) -> Int {
  tend_to_end(edit heap)
  heap.object_count()
}

test "a tend spends the rest of its extra after a pause that gives up" {
  var heap = hiding_a_chain(100_000, buffer_words: 100_000)
  tend = heap.tend()
  expect tend.pause?.has_finished == false and tend.pause?.work == 8704
  expect tend.work == 65_538 and tend.is_behind and heap.phase() == :marking
  expect objects_at_end(edit heap) == 100_002
}

test "a step stops at that pause, and so does a tend that has no extra" {
  var stepped = hiding_a_chain(100_000, buffer_words: 100_000)
  step = stepped.step()
  expect step.work == 2 and step.pause?.has_finished == false and step.pause?.work == 8704

  var tended = hiding_a_chain(100_000, buffer_words: none)
  expect tended.tend() == Tend { work: 2, pause: step.pause, is_behind: false }
}

test "a tend stops at a pause that finishes" {
  var heap = hiding_a_chain(4000, buffer_words: 100_000)
  tend = heap.tend()
  expect tend.pause?.has_finished == true and tend.pause?.work == 8512
  expect tend.work == 2 and heap.phase() == :sweeping
}

test "a tend that runs out of objects to mark leaves the second pause to the next" {
  var heap = hiding_a_chain(5000, buffer_words: 100_000)
  tend = heap.tend()
  expect tend.pause?.has_finished == false and tend.pause?.work == 8704
  expect tend.work == 2 + 10_000 - 8192 and heap.phase() == :marking
  expect heap.tend().pause?.has_finished == true
  expect objects_at_end(edit heap) == 5002
}

test "a step with no budget can be that second pause, and it still sees the program's writes" {
  (is_rooted, dirty_pages, work) = each((false, 0, 0), (true, 1, 513))
  var heap = PagedHeap.new(Layout { pages: 32_768, roots: 1 })
  heap.set_root(0, heap.allocate(links: 1))
  first = chain(edit heap, 5000).0
  loose = heap.allocate(links: 0)
  hide_from_marker(edit heap, root: 0, first)
  _ = heap.allocate(links: 0, data: 100_000)
  tend = heap.tend()
  expect tend.work == 1810 and tend.pause?.has_finished == false and heap.phase() == :marking

  if is_rooted { heap.set_root(0, loose) }
  pause = heap.step_within(0).pause else panic("nothing is left to mark")
  expect pause.has_finished and pause.dirty_pages == dirty_pages and pause.work == work
  expect heap.has(loose) == is_rooted
}

// There are two words of work before the pause.
test "what a tend did before its pause counts against the step's budget first" {
  (step_work, work) = each((1, 101), (2, 102), (3, 102))
  var heap = hiding_a_chain(5000, buffer_words: 100_000, Policy { step_work, extra_limit: 100 })
  tend = heap.tend()
  expect tend.pause?.has_finished == false and tend.work == work
}
