// A program that moves thousands of entries from the head of a long queue to its tail, and tends
// once after each turn, never runs out of room. Few of its pauses give up.
import dirtymark { Layout, Object, PagedHeap }

const length = 1_800_000
const turns = 6000
const head = 0
const tail = 1

type Problem = gave_up_often | out_of_order | wrong_length

fn rooted(heap: PagedHeap, root: Int) -> Object { heap.root(root) else panic("the root is set") }

fn append(edit heap: PagedHeap, entry: Object) {
  if heap.root(tail) is some(last) {
    heap.set_link(last, 0, entry)
  } else {
    heap.set_root(head, entry)
  }

  heap.set_root(tail, entry)
}

fn move_first(edit heap: PagedHeap) {
  entry = rooted(heap, head)
  heap.set_root(head, heap.link(entry, 0))
  heap.set_link(entry, 0, none)
  append(edit heap, entry)
}

fn run_queue(moves_a_turn: Int) {
  var heap = PagedHeap.new(Layout { pages: 16_384, roots: 2 }), given_up = 0
  for place in 0..length {
    entry = heap.allocate(links: 1, data: 1)
    heap.set_data(entry, 0, u64(place))
    append(edit heap, entry)
  }

  for _ in 0..turns {
    for _ in 0..moves_a_turn { move_first(edit heap) }
    for _ in 0..375 { _ = heap.allocate(links: 0, data: 6) }
    if heap.tend().pause?.has_finished == false { given_up += 1 }
  }

  Log.line("moving {moves_a_turn} a turn, {given_up} pauses gave up")
  if given_up >= 100 { fail Problem.gave_up_often }

  var next = heap.root(head)
  for place in 0..length {
    entry = next else fail Problem.wrong_length
    if heap.data(entry, 0) != u64((place + turns * moves_a_turn) % length) {
      fail Problem.out_of_order
    }

    next = heap.link(entry, 0)
    if (next is none) != (entry == rooted(heap, tail)) { fail Problem.wrong_length }
  }

  if next is not none { fail Problem.wrong_length }
}

fn main() {
  for moves_a_turn in [8500, 12_000] { run_queue(moves_a_turn) }
}
