// How many dirty pages a pause has, with paced steps, tends and fixed budgets.
import dirtymark { Layout, PagedHeap, Pause, Policy }
import random
import ./helpers { chain, hide_from_marker, run_collection }

// These are the defaults, scaled down to pages of 8 words.
const page_words = 8
const policy = Policy { step_work: 8 * page_words, trace_limit: 16 * page_words }

fn heap_of_lists(roots: Size, list_length: Int) -> PagedHeap {
  var heap = PagedHeap.new(Layout { pages: roots * list_length, page_words, roots }, policy)
  for index in 0..roots { heap.set_root(index, chain(edit heap, list_length).0) }
  heap
}

// This dirties pages all over the table of roots, and hides some lists from the marker.
fn swap_roots(edit heap: PagedHeap, edit rng: random.Rng, swaps: Int) {
  for _ in 0..swaps {
    (a, b) = (rng.below(heap.layout.roots), rng.below(heap.layout.roots))
    moved = heap.root(a)
    heap.set_root(a, heap.root(b))
    heap.set_root(b, moved)
  }
}

test "paced steps keep every pause near one turn's writes, whatever the heap's size" {
  (roots, list_length) = each((500, 1), (50_000, 1), (2000, 100))
  swaps = each(1, 6, 60)
  var heap = heap_of_lists(roots, list_length), rng = random.new(1)
  pages_a_turn = 2 * swaps

  heap.start_collection()
  while heap.phase() != :idle {
    step = heap.step()
    expect step.work <= policy.step_work + 4 * pages_a_turn * page_words
    if step.pause is some(pause) {
      expect pause.dirty_pages <= 8 + pages_a_turn * 4 / 3
      expect pause.work <= pause.dirty_pages * page_words + policy.trace_limit
    }

    swap_roots(edit heap, edit rng, swaps)
  }

  expect heap.object_count() == roots * list_length
}

test "tends keep pauses as brief, in any mix with steps" {
  (roots, list_length) = each((500, 1), (50_000, 1), (2000, 100))
  swaps = each(1, 6, 60)
  percent_tends = each(20, 100)
  var heap = heap_of_lists(roots, list_length), rng = random.new(1)
  pages_a_turn = 2 * swaps

  heap.start_collection()
  while heap.phase() != :idle {
    pause = if rng.below(100) < percent_tends { heap.tend().pause } else { heap.step().pause }
    expect (pause?.dirty_pages else 0) <= 8 + pages_a_turn * 4 / 3
    swap_roots(edit heap, edit rng, swaps)
    _ = heap.allocate(links: 0, data: rng.below(4))
  }
}

test "a fixed budget that the program outruns stalls with a large backlog, and loses nothing" {
  var heap = heap_of_lists(roots: 50_000, list_length: 1), rng = random.new(1)
  pauses = run_collection(
    edit heap,
    policy.step_work,
    (edit running) => swap_roots(edit running, edit rng, 6),
  )
  expect pauses[0].reason == :stopped_falling and pauses[0].dirty_pages > 1000
  expect heap.object_count() == 50_000
}

test "a step does nothing until a collection is started" {
  var heap = heap_of_lists(roots: 4, list_length: 1)
  heap.set_root(0, none)
  step = heap.step()
  expect step.work == 0 and step.pause is none
  expect heap.phase() == :idle and heap.dirty_pages() == 0 and heap.object_count() == 4
}

// A round that traces up to its limit then lasts for two steps, however few its pages. That's why
// the bound of 8 + 4n/3 pages is only promised for pages of at least the default size.
test "with tiny pages and the default policy, a pause can have two turns' pages" {
  var heap = PagedHeap.new(Layout { pages: 1 << 16, page_words: 1, roots: 2 })
  buffer = heap.allocate(links: 0, data: 1000)
  list = chain(edit heap, 10_000).0
  heap.set_root(0, buffer)
  heap.set_root(1, chain(edit heap, 100).0)
  hide_from_marker(edit heap, root: 1, list)

  var pause: Pause? = none, written = 0
  while pause is none {
    for word in written..written + 100 { heap.set_data(buffer, word, 1) }
    written += 100
    pause = heap.step().pause
  }

  expect pause?.dirty_pages == 200
}
