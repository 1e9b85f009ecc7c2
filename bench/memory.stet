// Runs the case that's named, and fails unless its peak is under the limit. With no name, it lists
// the cases.
import dirtymark { Layout, PagedHeap }
import random
import unix { Process }

table Case          | limit_mb: Int {
  batches           | 200
  pool              | 200
  large_batches     | 1200
  copies            | 150
  copy_of_half_full | 1200
  after_full_heaps  | 200
  default_pages     | 280
  eight_word_pages  | 310
  one_word_pages    | 480
}

fn nearly_empty(pages: Size) -> PagedHeap {
  var heap = PagedHeap.new(Layout { pages, roots: 1 })
  heap.set_root(0, heap.allocate(links: 1))
  heap
}

// Reading the heaps keeps the build from leaving them out, or dropping them early.
fn check_kept(heaps: [PagedHeap]) {
  for heap in heaps {
    if heap.root(0) is none { panic("every heap keeps its root") }
  }
}

fn make_batches(pages: Size) {
  for _ in 0..8 { check_kept(List.filled_by(100, _ => nearly_empty(pages))) }
}

fn replace_in_pool() {
  var heaps = List.filled_by(100, _ => nearly_empty(16_384)), rng = random.new(1)
  for _ in 0..2000 { heaps[rng.below(100)] = nearly_empty(16_384) }
  check_kept(heaps)
}

fn keep_copies(buffers: Int, copies: Int) {
  var heaps: List<PagedHeap> = [nearly_empty(262_144)]
  for _ in 0..buffers { _ = heaps[0].allocate(links: 0, data: 510) }
  for _ in 0..copies { heaps.push(copy heaps[0]) }
  check_kept(heaps)
}

// Each heap that's kept is made just after a full one has been dropped.
fn follow_full_heaps() {
  check_kept(List.filled_by(100, _ => {
    fill_and_drop(4096)
    nearly_empty(4096)
  }))
}

fn fill_and_drop(pages: Size) {
  var heap = nearly_empty(pages)
  for _ in 1..pages { _ = heap.allocate(links: 0, data: 510) }
  check_kept([heap])
}

// The limits are README.md's figures, with a little to spare.
fn dirty_every_page(page_words: Size) {
  words = 1 << 25
  var heap = PagedHeap.new(Layout { pages: words / page_words, page_words, roots: 1 })
  buffer = heap.allocate(links: 0, data: words - 5)
  heap.set_root(0, buffer)
  heap.start_collection()
  for index in 0..words - 5 { heap.set_data(buffer, index, 1) }
  while heap.phase() != :idle { heap.step() }
  check_kept([heap])
}

fn main() -> u8 {
  [name] = Env.args() else {
    for case in Case.all { Console.print(case.name) }
    return 0
  }

  case = Case.from_name("{name}") else panic("a case's name")
  match case {
    :batches => make_batches(16_384)
    :pool => replace_in_pool()
    :large_batches => make_batches(262_144)
    :copies => keep_copies(buffers: 0, copies: 10)
    :copy_of_half_full => keep_copies(buffers: 131_072, copies: 1)
    :after_full_heaps => follow_full_heaps()
    :default_pages => dirty_every_page(512)
    :eight_word_pages => dirty_every_page(8)
    :one_word_pages => dirty_every_page(1)
  }

  :ok(_, _, peak) = Process.resource_usage() else panic("the system reports the peak")
  Console.print("{case.name}: {peak >> 20} MB, with a limit of {case.limit_mb}")
  if peak < case.limit_mb << 20 { 0 } else { 1 }
}
