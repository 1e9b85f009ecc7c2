// When a tend begins a collection.
import dirtymark { Layout, NoRoom, PagedHeap, Policy, StartShare, Tend }
import sim
import tasks
import ./helpers { step_to_end, tend_to_end }

// It has 2,045 words free.
fn new_heap(policy: Policy = Policy {}) -> PagedHeap {
  PagedHeap.new(Layout { pages: 4, roots: 1 }, policy)
}

fn make(edit heap: PagedHeap, data: Size) { _ = heap.allocate(links: 0, data) }

fn expect_quiet(edit heap: PagedHeap) {
  for _ in 0..1000 {
    expect heap.tend() == Tend { work: 0 } and heap.phase() == :idle
  }
}

// These heaps are so small that one tend marks and pauses, and the next sweeps.
fn expect_collection(edit heap: PagedHeap) {
  expect heap.phase() == :idle
  expect heap.tend().pause?.reason == :target_met and heap.phase() == :sweeping
  expect heap.tend() == Tend { work: 32 } and heap.phase() == :idle
}

fn heap_with_root(data: Size) -> PagedHeap {
  var heap = new_heap()
  heap.set_root(0, heap.allocate(links: 0, data))
  heap
}

test "tends do nothing until half of a new heap's free words are used" {
  var under = heap_with_root(data: 1020), over = heap_with_root(data: 1021)
  expect_quiet(edit under)
  expect_collection(edit over)
  expect_quiet(edit over)
}

// Returns a heap that has made 512 of the 1,022 words that its last collection left free.
fn heap_that_is_due_again() -> PagedHeap {
  var heap = heap_with_root(data: 1021)
  expect_collection(edit heap)
  make(edit heap, data: 508)
  expect_quiet(edit heap)
  make(edit heap, data: 0)
  heap
}

test "the next collection goes by the words that the last one left free" {
  var heap = heap_that_is_due_again()
  expect_collection(edit heap)
  expect heap.object_count() == 1
}

test "a collection counts however it was run" {
  var heap = heap_that_is_due_again()
  if each(true, false) {
    heap.collect()
  } else {
    heap.start_collection()
    step_to_end(edit heap)
  }

  expect_quiet(edit heap)
}

test "the policy sets the share" {
  var under = new_heap(Policy { start_share: 10 }), over = copy under
  make(edit under, data: 202)
  expect_quiet(edit under)
  make(edit over, data: 203)
  expect_collection(edit over)

  var heap = new_heap(Policy { start_share: 100 })
  make(edit heap, data: 2041)
  expect_quiet(edit heap)
  make(edit heap, data: 0)
  expect_collection(edit heap)
}

fn policy_with(start_share: Int) -> Policy { Policy { start_share } }

test "a share has to be from 1 to 100" {
  sim.allow_panics(1)
  (good, bad) = each((1, 0), (100, 101))
  expect policy_with(good).start_share == good and StartShare.of(bad) is none
  expect tasks.isolated(() => policy_with(bad)) fails tasks.StopReport { .. }
}

test "a heap that's full of live objects isn't collected again and again" {
  var heap = heap_with_root(data: 2043)
  expect_collection(edit heap)
  expect_quiet(edit heap)
}

test "a failed request has the next tend begin a collection, and no step does" {
  var heap = new_heap()
  make(edit heap, data: 998)
  expect_quiet(edit heap)
  expect make(edit heap, data: 1500) fails NoRoom { .. }
  expect heap.phase() == :idle
  expect heap.step().work == 0 and heap.phase() == :idle
  expect_collection(edit heap)
  expect make(edit heap, data: 1500) succeeds
}

test "a request that could never fit leads to just one collection" {
  var heap = new_heap()
  expect make(edit heap, data: 5000) fails NoRoom { .. }
  expect_collection(edit heap)
  expect_quiet(edit heap)
}

test "a request that fails during a collection leads to another, and words made then don't" {
  var refused = new_heap()
  refused.start_collection()
  make(edit refused, data: 2000)
  var served = copy refused
  expect make(edit refused, data: 2000) fails NoRoom { .. }
  refused.start_collection()  // This begins nothing, so the failure still counts.

  tend_to_end(edit served)
  expect_quiet(edit served)
  tend_to_end(edit refused)
  expect_collection(edit refused)
  expect_quiet(edit refused)
}
