// A collection step by step: its work, its rounds of catch-up and its pauses.
import dirtymark { Freed, Layout, PagedHeap, Pause, Policy, Step }
import ./helpers { chain, hide_from_marker, rooted_table, run_collection, step_to_end }

const page_words = 16

// The program writes to `pages` pages in turn, one after each step. Marking is just over 128 pages'
// worth of work.
fn pause_under_writes(policy: Policy, budget: Size, pages: Int) -> Pause {
  var heap = PagedHeap.new(Layout { pages: 512, page_words, roots: 2 }, policy)
  buffer = heap.allocate(links: 0, data: 128 * page_words)
  heap.set_root(0, buffer)
  heap.set_root(1, chain(edit heap, 1024).0)
  var turns = 0
  pauses = run_collection(edit heap, budget, (edit running) => {
    if pages > 0 { running.set_data(buffer, (turns % pages) * page_words, 1) }
    turns += 1
  })

  expect pauses.size == 1 and pauses[0].has_finished
  pauses[0]
}

test "a quiet program gets no rounds, and an empty pause" {
  pause = pause_under_writes(Policy {}, budget: 32, pages: 0)
  expect pause.reason == :target_met and pause.backlogs == []
  expect pause.dirty_pages == 0 and pause.work == 0
}

test "a collector that's twice as fast as the program halves the backlog down to the target" {
  pause = pause_under_writes(Policy { target_dirty_pages: 8 }, budget: 2 * page_words, pages: 128)
  expect pause.reason == :target_met and pause.backlogs == [64, 32, 16]
  expect pause.dirty_pages == 8 and pause.work == 8 * page_words
}

test "the round limit ends a catch-up that's still gaining" {
  pause = pause_under_writes(Policy { max_rounds: 2 }, budget: 2 * page_words, pages: 128)
  expect pause.reason == :round_limit and pause.backlogs == [64, 32] and pause.dirty_pages == 16
}

test "catch-up ends when the program dirties pages as fast as they're rescanned" {
  pause = pause_under_writes(Policy { target_dirty_pages: 0 }, budget: 2, pages: 1)
  expect pause.reason == :stopped_falling and pause.backlogs == [1] and pause.dirty_pages == 1
}

// Keeps the only link to a list away from the marker until the catch-up is about to end.
fn hide_a_list(policy: Policy, length: Int) -> List<Pause> {
  var heap = PagedHeap.new(Layout { pages: 512, page_words, roots: 2 }, policy)
  holder = heap.allocate(1)
  (first, last) = chain(edit heap, length)
  heap.set_link(holder, 0, first)
  heap.set_root(0, holder)
  hide_from_marker(edit heap, root: 1, first)
  heap.set_link(holder, 0, none)

  pauses = step_to_end(edit heap, budget: 8).filter_map(step => step.pause)
  expect heap.has(last) and heap.object_count() == length + 1
  pauses
}

test "a link that's moved behind the marker is found by the pause" {
  pauses = hide_a_list(Policy {}, length: 10)
  expect pauses.map(pause => (pause.work, pause.has_finished)) == [(page_words + 20, true)]
}

test "a pause that finds a long hidden list stays brief, and a later one finishes" {
  length = each(51, 2000)
  pauses = hide_a_list(Policy { trace_limit: 100 }, length)
  expect pauses.map(pause => (pause.work, pause.has_finished))
    == [(page_words + 100, false), (0, true)]
}

test "without a real limit, the first pause finishes" {
  pauses = hide_a_list(Policy { trace_limit: 1 << 56 }, length: 2000)
  expect pauses.map(pause => pause.has_finished) == [true]
}

// The marker changes its method at 32 links, and its queue's first piece ends at 512 objects.
test "a table costs a word of work for each link and each object, whatever its size" {
  (links, work) = each((31, 65), (32, 67), (33, 69), (511, 1025), (512, 1027), (513, 1029))
  var heap = PagedHeap.new(Layout { pages: 8, roots: 1 })
  rooted_table(edit heap, links)

  heap.start_collection()
  step = heap.step()
  pause = step.pause else panic("the first step pauses")
  expect step.work == work and pause.has_finished and pause.dirty_pages == 0 and pause.work == 0
  expect heap.step() == Step { work: 64 }
  expect heap.phase() == :idle and heap.object_count() == links + 1
}

test "garbage can't be linked again between the pause and its sweep" {
  var heap = PagedHeap.new(Layout { pages: 16, page_words, roots: 1 })
  garbage = heap.allocate(0)
  heap.start_collection()
  heap.step_within(100)
  expect heap.phase() == :sweeping and heap.object_count() == 1
  expect heap.set_root(0, garbage) fails Freed { .. }
}

test "a program that allocates after every step can't keep a collection from ending" {
  var heap = PagedHeap.new(Layout { pages: 512, page_words, roots: 1 })
  heap.set_root(0, chain(edit heap, 50).0)
  var count = 50
  _ = run_collection(edit heap, 1, (edit running) => {
    object = running.allocate(1)
    running.set_link(object, 0, running.root(0))
    running.set_root(0, object)
    count += 1
  })

  expect heap.object_count() == count
  heap.collect()
  expect heap.object_count() == count
}
