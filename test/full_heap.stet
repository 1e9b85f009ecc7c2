// However full or broken up a heap is, and whatever sizes are asked for, allocating throughout a
// collection costs about as much as filling and collecting the heap does. A search that goes over
// the same words again after each step costs hundreds of times more.
import dirtymark { Layout, PagedHeap, Policy }
import random
import unix { Process }

const heap_words = 1 << 23

// How many times longer the collection may take with a program that keeps asking for room.
const most_slowdown = 10

// Other scripts run beside this one, so it doesn't go by the wall clock.
fn cpu_time() -> Int { Process.read_clock(:thread) }

// Makes objects of up to `most_data` words until one is refused, and keeps some of them.
fn fill(edit heap: PagedHeap, edit rng: random.Rng, most_data: Size, percent_kept: Int) {
  loop {
    object = heap.allocate(links: 1, data: rng.below(most_data + 1)) catch _ { return }
    if rng.below(100) < percent_kept {
      heap.set_link(object, 0, heap.root(0))
      heap.set_root(0, object)
    }
  }
}

fn keeps_up(seed: Int) -> Bool {
  var rng = random.new(seed)
  (old_data, new_data) = (4 << rng.below(8), 4 << rng.below(21))
  percent_kept = 100 - (80 >> rng.below(8))
  has_gaps = rng.below(2) == 0
  policy = Policy { step_work: 16 << rng.below(3) }

  start = cpu_time()
  var heap = PagedHeap.new(Layout { pages: heap_words / 512, roots: 1 }, policy)
  fill(edit heap, edit rng, old_data, percent_kept)
  if has_gaps {
    heap.collect()
    fill(edit heap, edit rng, new_data, percent_kept: 0)
  }

  var quiet = copy heap
  quiet.start_collection()
  while quiet.phase() != :idle { quiet.step() }

  limit = cpu_time() + most_slowdown * (cpu_time() - start)
  var steps = 0
  heap.start_collection()
  while heap.phase() != :idle {
    fill(edit heap, edit rng, new_data, percent_kept: 0)
    heap.step()
    steps += 1
    if steps % 256 == 0 and cpu_time() > limit {
      Log.line("seed {seed} was held up, and was still {heap.phase()} after {steps} steps")
      return false
    }
  }

  true
}

fn main() -> u8 {
  var failures = 0
  for seed in 0..60 {
    if not keeps_up(seed) { failures += 1 }
  }

  if failures == 0 { return 0 }
  Log.line("{failures} programs were held up")
  1
}
