// Times a collection beside a program that keeps moving links, and compares its pause with
// stopping the program throughout.
import dirtymark { Layout, Object, PagedHeap }
import random

const live_objects = 4_000_000

type Shape = tree | scattered_tree | scattered_list

// Links 0 and 1 give the shape, and the program moves link 2 around.
const links = 3
const object_words = 2 + links + 1

// Returns the live objects. As many dead ones lie between them.
fn build(edit heap: PagedHeap, shape: Shape, count: Size, edit rng: random.Rng) -> List<Object> {
  var objects = List<Object>()
  for _ in 0..count {
    objects.push(heap.allocate(links, data: 1))
    _ = heap.allocate(links, data: 1)
  }

  if shape != :tree { rng.shuffle(edit objects) }
  heap.set_root(0, objects[0])
  fan_out = if shape == :scattered_list { 1 } else { 2 }
  for n in 1..count {
    heap.set_link(objects[(n - 1) / fan_out], (n - 1) % fan_out, objects[n])
  }

  objects
}

fn measure(shape: Shape, count: Size, writes_a_turn: Int) {
  var rng = random.new(1)
  var heap = PagedHeap.new(Layout { pages: 2 * count * object_words / 512 + 2, roots: 1 })
  objects = build(edit heap, shape, count, edit rng)

  var steps = List<Duration>(), longest_pause = 0s, most_dirty = 0, most_rounds = 0
  heap.start_collection()
  while heap.phase() != :idle {
    for _ in 0..writes_a_turn {
      heap.set_link(objects[rng.below(count)], 2, objects[rng.below(count)])
    }

    start = Clock.monotonic()
    step = heap.step()
    took = Clock.monotonic() - start
    if step.pause is some(pause) {
      longest_pause = max(longest_pause, took)
      most_dirty = max(most_dirty, pause.dirty_pages)
      most_rounds = max(most_rounds, pause.backlogs.size)
    } else {
      steps.push(took)
    }
  }

  if heap.object_count() != count { panic("exactly the live objects are left") }
  start = Clock.monotonic()
  heap.collect()
  all_at_once = Clock.monotonic() - start

  steps.sort()
  Console.print("{shape}, {writes_a_turn} writes a turn:")
  Console.print(
    "  {steps.size} steps: median {steps[steps.size / 2]}, longest {steps[steps.size - 1]}"
  )
  Console.print(
    "  the step that paused: {longest_pause}, {most_dirty} pages, after {most_rounds} rounds"
  )
  Console.print("  all at once: {all_at_once}")
}

fn main() {
  for shape in Shape.all {
    for writes in [4, 64] { measure(shape, live_objects, writes) }
  }
}
