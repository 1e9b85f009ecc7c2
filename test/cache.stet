// A cache of two million entries in 512 MB, which only ever tends, never runs out of room. That
// holds with some large entries too, which need long gaps between the small ones that survive.
import dirtymark { Layout, Object, PagedHeap }
import random

const slots = 2_000_000
const entries = 20_000_000

data Run { entries_a_turn: Int, has_large_entries: Bool, may_be_behind: Bool = true }

const runs = [
  Run { entries_a_turn: 2000, has_large_entries: false },
  Run { entries_a_turn: 16, has_large_entries: false, may_be_behind: false },
  Run { entries_a_turn: 2000, has_large_entries: true },
  Run { entries_a_turn: 200, has_large_entries: true },
  Run { entries_a_turn: 16, has_large_entries: true },
]

type Problem = fell_behind | lost_an_entry

fn run_cache(run: Run, seed: Int) {
  var heap = PagedHeap.new(Layout { pages: 131_072, roots: 1 }), rng = random.new(seed)
  var stored = List<Object?>.filled(slots, none)
  table = heap.allocate(links: slots)
  heap.set_root(0, table)

  for count in 1..=entries {
    is_large = run.has_large_entries and rng.below(500) == 0
    entry =
      heap.allocate(links: 2, data: if is_large { 200 + rng.below(2001) } else { rng.below(12) })
    slot = rng.below(slots)
    heap.set_link(table, slot, entry)
    stored[slot] = entry
    if count % run.entries_a_turn != 0 { continue }
    if heap.tend().is_behind and not run.may_be_behind { fail Problem.fell_behind }
  }

  for slot, entry in stored {
    is_freed = entry is some(object) and not heap.has(object)
    if is_freed or heap.link(table, slot) != entry { fail Problem.lost_an_entry }
  }
}

fn main() {
  for seed, run in runs {
    Log.line("{run}")
    run_cache(run, seed)
  }
}
