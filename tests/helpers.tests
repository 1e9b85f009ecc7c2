import dirtymark { Object, PagedHeap, Pause }

// Makes a linked list, and returns its first and last objects.
pub fn chain(edit heap: PagedHeap, length: Int) -> (Object, Object) {
  last = heap.allocate(1)
  var first = last
  for _ in 1..length {
    object = heap.allocate(1)
    heap.set_link(object, 0, first)
    first = object
  }

  (first, last)
}

// Runs a collection to its end, with a turn for the program after each step, and returns its
// pauses.
pub fn run_collection<E>(
  edit heap: PagedHeap,
  budget: Size,
  turn: fn(edit PagedHeap) fails E,
) -> List<Pause> fails E {
  var pauses = List<Pause>()
  heap.start_collection()
  while heap.phase() != :idle {
    if heap.step_within(budget).pause is some(pause) { pauses.push(pause) }
    turn(edit heap)
  }

  pauses
}
