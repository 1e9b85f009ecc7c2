// How much a tend does.
import dirtymark { Layout, Object, PagedHeap, Policy, Tend }
import random
import ./helpers { chain }

const chain_length = 500_000

// This is 100 MB.
const buffer_words = 13_107_200

// Returns a heap that has just begun to collect a rooted chain, and the chain's last object.
fn collecting_a_chain(policy: Policy = Policy {}) -> (PagedHeap, Object) {
  var heap = PagedHeap.new(Layout { pages: 32_768, roots: 1 }, policy)
  (first, last) = chain(edit heap, chain_length)
  heap.set_root(0, first)
  heap.start_collection()
  (heap, last)
}

test "a tend is just a step if nothing has been made" {
  var tended = collecting_a_chain().0, stepped = copy tended, rounds = 0
  var written = tended.root(0) else panic("it's set")
  while stepped.phase() != :idle {
    // This dirties a new page or two in each turn.
    for _ in 0..200 {
      next = stepped.link(written, 0) else panic("the chain is long enough")
      stepped.set_link(written, 0, next)
      tended.set_link(written, 0, next)
      written = next
    }

    step = stepped.step()
    expect tended.tend() == Tend { work: step.work, pause: step.pause, is_behind: false }
    rounds += step.pause?.backlogs.size else 0
  }

  expect tended.phase() == :idle and rounds > 0
}

test "a small object before each tend adds a little work, and no tend is behind" {
  var heap = collecting_a_chain().0
  while heap.phase() != :idle {
    _ = heap.allocate(links: 0, data: 2)
    tend = heap.tend()
    expect tend.work <= 4296 and not tend.is_behind
    if heap.phase() == :marking { expect tend.work > 4096 }
  }
}

test "a large object's work is spread over tends, which are behind until it's done" {
  (extra_limit, work) = each((65_536, 69_632), (0, 4096))
  var (heap, last) = collecting_a_chain(Policy { extra_limit })
  buffer = heap.allocate(links: 0, data: buffer_words)
  for _ in 0..2 { expect heap.tend() == Tend { work, is_behind: true } }
  expect heap.step().work == 4096

  while heap.tend().is_behind {}
  expect heap.phase() == :idle
  expect heap.has(last) and heap.has(buffer) and heap.object_count() == chain_length + 1
  expect heap.tend() == Tend { work: 0, is_behind: false }

  // The next collection owes nothing either.
  heap.start_collection()
  expect heap.tend() == Tend { work: 4096, is_behind: false }
}

// The room is a quarter of the heap, so each word that's made costs 20.
fn three_quarters_full(policy: Policy) -> PagedHeap {
  var heap = PagedHeap.new(Layout { pages: 800, roots: 1 }, policy)
  heap.set_root(0, heap.allocate(links: 600 * 512 - 5))
  heap.start_collection()
  heap
}

test "what's over the limit is owed to later tends, and to a copy's, but not to steps" {
  var heap = three_quarters_full(Policy { step_work: 10, extra_limit: 800 })
  _ = heap.allocate(links: 0, data: 98)
  expect heap.tend() == Tend { work: 810, is_behind: true }
  expect heap.step().work == 10

  var same = copy heap
  for (work, is_behind) in [(810, true), (410, false), (10, false)] {
    expect heap.tend() == Tend { work, is_behind } and same.tend() == Tend { work, is_behind }
  }
}

test "a tend that does exactly the limit isn't behind" {
  var heap = three_quarters_full(Policy { step_work: 10, extra_limit: 800 })
  _ = heap.allocate(links: 0, data: 38)
  expect heap.tend() == Tend { work: 810, is_behind: false }
}

test "a tend stops at a pause that finishes, and only what was over the limit stays owed" {
  (extra_limit, is_behind, next_work) = each((20_000, false, 10), (19_000, true, 1010))
  var heap = three_quarters_full(Policy { step_work: 10, extra_limit })
  heap.set_root(0, none)
  _ = heap.allocate(links: 0, data: 998)
  tend = heap.tend()
  expect tend.work == 2 and tend.pause?.has_finished == true and heap.phase() == :sweeping
  expect tend.is_behind == is_behind
  expect heap.tend() == Tend { work: next_work, is_behind: false }
}

test "a collection that began with no room is tended once its sweep has made some" {
  var heap = PagedHeap.new(Layout { pages: 4, roots: 1 }, Policy { step_work: 2 })
  _ = heap.allocate(links: 0, data: 2043)
  while heap.used_words() == 2048 { heap.tend() }
  _ = heap.allocate(links: 0)
  expect heap.tend() == Tend { work: 30, is_behind: false } and heap.phase() == :idle
}

test "the largest settings don't overflow" {
  var heap = three_quarters_full(Policy { step_work: 1 << 56, extra_limit: 1 << 56 })
  _ = heap.allocate(links: 0, data: 200 * 512 - 2)
  expect heap.tend().pause is not none and not heap.tend().is_behind and heap.phase() == :idle
}

// The program writes to every page of a table of links in each turn, or to a few. It may also take
// steps that have no budget, which let its writes go unpaid for and catch-up run for many rounds.
test "a tended collection ends before half its room is made, whatever the program writes" {
  percent_full = each(5, 50, 97)
  writes = each(0, 3, 40, 400)
  (max_rounds, is_wasting_steps) = each((12, false), (1000, false), (1000, true))
  policy = Policy { step_work: 1, target_dirty_pages: 0, max_rounds, extra_limit: 1 << 56 }
  var heap = PagedHeap.new(Layout { pages: 400, page_words: 64, roots: 1 }, policy)
  var rng = random.new(1)
  table = heap.allocate(links: 256 * percent_full)
  heap.set_root(0, table)
  room = 400 * 64 - heap.used_words()

  var made = 0
  heap.start_collection()
  while heap.phase() != :idle {
    for _ in 0..writes {
      heap.set_link(table, rng.below(heap.link_count(table)), table)
    }

    if is_wasting_steps { heap.step_within(0) }
    _ = heap.allocate(links: 0, data: room / 100 - 2)
    made += room / 100
    expect 2 * made < room

    tend = heap.tend()
    expect not tend.is_behind and tend.pause?.has_finished != false
  }
}
