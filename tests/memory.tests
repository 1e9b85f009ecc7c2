// What a heap asks the system for. That doesn't depend on what it's given, which may be memory that
// costs nothing until it's written, or may be a dropped heap's. test/memory.sh has the real peaks.
import dirtymark { Layout, PagedHeap }
import random
import sim

const kilobyte = 1024

type History {
  heap: PagedHeap,
  rng: random.Rng,
  // The end of the highest object so far, and the most objects that there have been at once.
  reached_words: Size = 0,
  most_objects: Size = 0,
}

// The heap has between 32 KB and 1 GB.
fn History.new(seed: Int) -> History {
  var rng = random.new(seed)
  pages = 8 + (rng.below(262_144) >> rng.below(12))
  History { heap: PagedHeap.new(Layout { pages, roots: 4 }), rng }
}

// Makes a table, with a new object in each slot that there's room for.
fn History.add_table(edit self, links: Size, data: Size, root: Int?) {
  {
    table = @heap.allocate(links)
    @reached_words = max(@reached_words, Int(table.address) + 2 + links)
    if root is some(index) { @heap.set_root(index, table) }
    for index in 0..links {
      entry = @heap.allocate(links: 0, data)
      @reached_words = max(@reached_words, Int(entry.address) + 2 + data)
      @heap.set_link(table, index, entry)
    }
  } catch _ {}

  @most_objects = max(@most_objects, @heap.object_count())
}

fn History.go_on(edit self) {
  match @rng.below(6) {
    0 | 1 => {
      (links, data) = (@rng.below(1 << @rng.below(18)), @rng.below(1 << @rng.below(5)))
      root = if @rng.below(4) > 0 { @rng.below(4) } else { none }
      @add_table(links, data, root)
    }
    2 => @heap.start_collection()
    3 => for _ in 0..@rng.below(100) { @heap.tend() }
    4 => @heap.collect()
    else => @heap = copy @heap
  }
}

// The words that have been reached and their bitmaps, the marker's queue, and 1% of the full size.
fn History.fair_bytes(self) -> Int {
  queue_bytes = 4 * @most_objects + min(64 * @most_objects, 2048 * kilobyte)
  full_bytes = 8 * @heap.layout.pages * @heap.layout.page_words
  8 * @reached_words * 105 / 100 + queue_bytes + full_bytes / 100 + 128 * kilobyte
}

// A copy has every list that its original has, whether or not that has been written.
test "a copy costs what its original has used, whatever that has done" {
  var history = History.new(each(0..30)), copies = List<PagedHeap>()
  for _ in 0..12 {
    expect sim.bytes_allocated(() => copies.push(copy history.heap)) <= history.fair_bytes()
    copies.clear()
    history.go_on()
  }
}

// Memory that's only reserved counts too, since it may be what a dropped heap had written. A list
// that doubles is at most twice as long as it has to be, and has asked for as much again on the
// way.
test "a heap asks for memory only as it uses it, whether it's new or a copy" {
  var history = History.new(each(0..30)), others = List<PagedHeap>()
  layout = history.heap.layout
  expect sim.bytes_allocated(() => others.push(PagedHeap.new(layout))) <= history.fair_bytes()
  for _ in 0..12 {
    bytes = sim.bytes_allocated(() => history.go_on())
    expect bytes <= 4 * history.fair_bytes()
  }
}

// Moving a list to make it longer would hold the program up for as long as the list is large.
test "a step asks for little memory, however much is waiting to be traced" {
  set_time_limit(120s)
  var history = History.new(each(0..4))
  history.heap = PagedHeap.new(Layout { pages: 32_768, roots: 4 })
  history.add_table(links: 1_000_000 + history.rng.below(1_000_000), data: 0, root: 0)
  history.heap.start_collection()
  while history.heap.phase() != :idle {
    if history.rng.below(100) == 0 { history.heap = copy history.heap }
    expect sim.bytes_allocated(() => _ = history.heap.step()) <= 1100 * kilobyte
  }
}
