// Times a language runtime's use of the heap: trees, long lists, tables and buffers that stay live,
// and a stream of new objects, of which nine in ten die young and the rest replace old ones.
//
//   runtime [PAGES [PAGE_WORDS]]
//
// Everything is scaled to the heap, which by default has 1 GB, four million live objects and fifty
// million new ones. The answers go to standard output, so that two builds can be compared, and the
// times go to standard error.
import dirtymark { Layout, Object, PagedHeap, Step }
import random

const full_words = 1 << 27

const tree_depth = 9
const lists = 8
const tables = 4
const buffers = 4
const stack_slots = 16

// The first root of each kind. Root 0 is a table of all the trees.
const list_roots = 1
const table_roots = list_roots + lists
const buffer_roots = table_roots + tables
const stack_roots = buffer_roots + buffers

// With the work on old objects, a turn makes about fifty calls.
const young_a_turn = 9

type Runtime {
  heap: PagedHeap,
  rng: random.Rng = random.new(1),
  trees: Size,
  table_slots: Size,
  buffer_words: Size,
  // A node of each list, which moves along it.
  cursors: List<Object> = [],
  // A hash of all that the heap has answered.
  digest: u64 = 0,
}

fn Runtime.note(edit self, answer: u64) { @digest = @digest.rotate_left(5) +% answer }

// Makes an object of up to 16 words with its header, or one time in a thousand of up to 100. It has
// at least the given links and data.
fn Runtime.make(edit self, links: Size, data: Size) -> Object {
  least = 2 + links + data
  most = if @rng.below(1000) == 0 { 100 } else { 16 }
  spare = @rng.below(most - least + 1)
  object = @heap.allocate(links + spare / 4, data + spare - spare / 4)
  @note(object.address)
  object
}

fn Runtime.make_node(edit self, links: Size) -> Object {
  node = @make(links, data: 1)
  @heap.set_data(node, 0, @rng.next())
  node
}

// allow(deep-input): the depth is at most `tree_depth`
fn Runtime.make_tree(edit self, depth: Int) -> Object {
  decreases depth

  node = @make_node(links: 2)
  if depth > 1 {
    for side in 0..2 { @heap.set_link(node, side, @make_tree(depth - 1)) }
  }

  node
}

fn Runtime.build(edit self, list_length: Size) {
  forest = @heap.allocate(@trees)
  @heap.set_root(0, forest)
  for tree in 0..@trees { @heap.set_link(forest, tree, @make_tree(tree_depth)) }

  for root in list_roots..table_roots {
    for _ in 0..list_length {
      node = @make_node(links: 1)
      @heap.set_link(node, 0, @heap.root(root))
      @heap.set_root(root, node)
    }

    @cursors.push(@rooted(root))
  }

  for root in table_roots..buffer_roots {
    table = @heap.allocate(@table_slots)
    @heap.set_root(root, table)
    for slot in 0..@table_slots { @heap.set_link(table, slot, @make_node(links: 0)) }
  }

  for root in buffer_roots..stack_roots { @heap.set_root(root, @heap.allocate(0, @buffer_words)) }
}

fn Runtime.rooted(self, root: Int) -> Object { @heap.root(root) else panic("the root is set") }

fn Runtime.child(self, object: Object, index: Int) -> Object {
  @heap.link(object, index) else panic("the link is set")
}

// Returns a node that's `depth` links down a random tree.
fn Runtime.descend(edit self, depth: Int) -> Object {
  var node = @child(@rooted(0), @rng.below(@trees)), path = @rng.next()
  for _ in 0..depth {
    node = @child(node, Int(path & 1))
    path >>= 1
  }

  node
}

// Moves a list's cursor on, and returns it. It's never left at the last node.
fn Runtime.advance(edit self, list: Int) -> Object {
  next = @child(@cursors[list], 0)
  @cursors[list] = if @heap.link(next, 0) is none { @rooted(list_roots + list) } else { next }
  @cursors[list]
}

fn Runtime.any_table(edit self) -> Object { @rooted(table_roots + @rng.below(tables)) }

// Temporaries, which are held by the stack until their slots are used again.
fn Runtime.make_young(edit self) {
  for _ in 0..young_a_turn / 3 {
    leaf = @make(links: 0, data: 0)
    value = @make_node(links: 0)
    pair = @make_node(links: 2)
    @heap.set_link(pair, 0, leaf)
    @heap.set_link(pair, 1, value)
    @heap.set_root(stack_roots + @rng.below(stack_slots), pair)
    @note(@heap.data(@child(pair, 1), 0))
  }
}

fn Runtime.replace_old(edit self) {
  match @rng.below(4) {
    0 => @heap.set_link(@any_table(), @rng.below(@table_slots), @make_node(links: 0))
    1 => @replace_child(@advance(@rng.below(lists)), 0, links: 1)
    else => {
      // Half of a tree's nodes are leaves, and half of the rest are just above them.
      height = min(@rng.next().trailing_zeros(), tree_depth - 2)
      @replace_child(@descend(tree_depth - 2 - height), @rng.below(2), links: 2)
    }
  }
}

fn Runtime.replace_child(edit self, parent: Object, index: Int, links: Size) {
  before = @child(parent, index)
  after = @make_node(links)
  for link in 0..links { @heap.set_link(after, link, @heap.link(before, link)) }
  @heap.set_link(parent, index, after)
}

fn Runtime.swap_links(edit self, a: Object, a_index: Int, b: Object, b_index: Int) {
  moved = @heap.link(a, a_index)
  @heap.set_link(a, a_index, @heap.link(b, b_index))
  @heap.set_link(b, b_index, moved)
}

fn Runtime.update(edit self, object: Object, index: Int) {
  value = @heap.data(object, index)
  @note(value)
  @heap.set_data(object, index, value +% 1)
}

fn Runtime.use_old(edit self) {
  match @rng.below(8) {
    0 => @swap_links(@any_table(), @rng.below(@table_slots), @any_table(), @rng.below(@table_slots))
    1 => {
      depth = @rng.below(tree_depth - 1)
      @swap_links(@descend(depth), 0, @descend(depth), 1)
    }
    2 => @update(@descend(@rng.below(tree_depth)), 0)
    3 => @update(@rooted(buffer_roots + @rng.below(buffers)), @rng.below(@buffer_words))
    4 => {
      list = @rng.below(lists)
      for _ in 0..3 { @note(@heap.data(@advance(list), 0)) }
    }
    5 => @update(@child(@any_table(), @rng.below(@table_slots)), 0)
    else => @note(@heap.data(@child(@any_table(), @rng.below(@table_slots)), 0))
  }
}

// Ten new objects, and some work on old ones.
fn Runtime.turn(edit self) {
  @make_young()
  @replace_old()
  @use_old()
}

fn Runtime.note_step(edit self, step: Step) {
  @note(u64(step.work + @heap.dirty_pages() + @heap.used_words()))
  pause = step.pause else return
  Console.print("pause ({pause.reason}) after {pause.backlogs}: {pause.dirty_pages} pages")
}

fn argument(index: Int, default: Size) -> Size {
  word = Env.args().get(index) else return default
  Size.of(word.to_int() else panic("a number")) else panic("a size")
}

fn main() {
  page_words = argument(1, 512)
  pages = argument(0, full_words / page_words)
  words = pages * page_words
  start = Clock.monotonic()
  var runtime = Runtime {
    heap: PagedHeap.new(Layout { pages, page_words, roots: stack_roots + stack_slots }),
    trees: (4096 * words).ceil_div(full_words),
    table_slots: (250_000 * words).ceil_div(full_words),
    buffer_words: (250_000 * words).ceil_div(full_words),
  }

  runtime.build(list_length: (115_000 * words).ceil_div(full_words))
  Console.print("{runtime.heap.object_count()} objects in {runtime.heap.used_words()} words")
  built = Clock.monotonic()

  var steps = List<Duration>(), longest_pause = 0s
  for _ in 0..2_500_000 * words / full_words {
    for _ in 0..2 { runtime.turn() }

    if runtime.heap.used_words() * 5 >= words * 3 { runtime.heap.start_collection() }
    if runtime.heap.phase() == :idle {
      runtime.heap.step()
      continue
    }

    before = Clock.monotonic()
    step = runtime.heap.step()
    took = Clock.monotonic() - before
    steps.push(took)
    if step.pause is not none { longest_pause = max(longest_pause, took) }
    runtime.note_step(step)
  }

  end = Clock.monotonic()
  Console.print("{runtime.heap.object_count()} objects at the end, digest {runtime.digest.hex(16)}")

  var collecting = 0s
  for took in steps { collecting += took }
  steps.sort()
  Log.line("total {end - start}, building {built - start}, {steps.size} steps {collecting}")
  if steps.last() is some(longest) {
    Log.line("median step {steps[steps.size / 2]}, 99.9% {steps[steps.size * 999 / 1000]}")
    Log.line("longest step {longest}, longest that paused {longest_pause}")
  }
}
