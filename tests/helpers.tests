// Set-up that the tests in this folder share.
import dirtymark { Object, PagedHeap, Pause, Step }

// Makes a linked list, and returns its first and last objects.
pub fn chain(edit heap: PagedHeap, length: Int) -> (Object, Object) {
  last = heap.allocate(1)
  var first = last
  for _ in 1..length {
    object = heap.allocate(1)
    heap.set_link(object, 0, first)
    first = object
  }

  (first, last)
}

// Runs a collection to its end, with a turn for the program after each step, and returns its
// pauses.
pub fn run_collection<E>(
  edit heap: PagedHeap,
  budget: Size,
  turn: fn(edit PagedHeap) fails E,
) -> List<Pause> fails E {
  var pauses = List<Pause>()
  heap.start_collection()
  while heap.phase() != :idle {
    if heap.step_within(budget).pause is some(pause) { pauses.push(pause) }
    turn(edit heap)
  }

  pauses
}

// Makes root 0 a table of links, each to a new object of its own. An entry's data is its index.
pub fn rooted_table(edit heap: PagedHeap, links: Size, data: Size = 0) -> ignorable Object {
  table = heap.allocate(links)
  heap.set_root(0, table)
  for index in 0..links {
    entry = heap.allocate(links: 0, data)
    for word in 0..data { heap.set_data(entry, word, u64(index)) }
    heap.set_link(table, index, entry)
  }

  table
}

// Begins a collection, and roots an object just after the marker has read the roots. So only a
// rescan of the roots' page can find it there.
pub fn hide_from_marker(edit heap: PagedHeap, root: Int, object: Object) {
  heap.start_collection()
  heap.step_within(1 + heap.layout.roots)
  heap.set_root(root, object)
}

// Begins a collection, and steps it into a first round of 100 dirty pages of the default size.
pub fn reach_catch_up(edit heap: PagedHeap) {
  written = heap.allocate(links: 0, data: 100 * 512)
  heap.start_collection()
  for page in 0..100 { heap.set_data(written, page * 512, 1) }
  while heap.phase() == :marking { heap.step() }
  expect heap.phase() == :catching_up
}

// Steps until the collection ends. The steps are paced, unless they're given a budget.
pub fn step_to_end(edit heap: PagedHeap, budget: Size? = none) -> ignorable List<Step> {
  var steps = List<Step>()
  while heap.phase() != :idle {
    steps.push(if budget is some(fixed) { heap.step_within(fixed) } else { heap.step() })
  }

  steps
}

pub fn tend_to_end(edit heap: PagedHeap) {
  while heap.phase() != :idle { heap.tend() }
}
