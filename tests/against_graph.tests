// Runs programs on the heap and on a plain graph, which knows nothing of pages, marks or rounds.
import dirtymark { Layout, NoRoom, Object, PagedHeap, Policy, Step }
import random

const roots = 3

data Node { object: Object, links: List<Size?>, data: List<u64> }

// Nodes are known by their positions, and are never removed.
type World {
  heap: PagedHeap,
  policy: Policy,
  nodes: List<Node> = [],
  roots: List<Size?> = List.filled(roots, none),
  // The nodes that the heap still had after the last step, and those made since.
  held: List<Size> = [],
  // What was unreachable when this collection began, and hasn't been linked again.
  garbage: List<Size> = [],
  // The nodes from here on were made since the last collection began.
  first_new: Size = 0,
}

// Each number picks among whatever there is at the time.
type Action =
  | allocate(u8, u8)
  | clone(u8, u8, u8, u8)
  | link(u8, u8, u8)
  | unlink(u8, u8)
  | move(u8, u8, u8, u8)
  | write(u8, u8)
  | step(u8)
  | collect

fn World.new(page_words: Size, policy: Policy) -> World {
  World {
    heap: PagedHeap.new(Layout { pages: 704 / page_words, page_words, roots }, policy),
    policy,
  }
}

fn World.reachable(self) -> Set<Size> {
  var found = Set<Size>(), waiting = copy @roots
  while waiting.pop() is some(link) {
    node = link else continue
    if found.add(node) { waiting.extend(@nodes[node].links) }
  }

  found
}

fn World.object(self, node: Size?) -> Object? { @nodes[try node].object }

fn World.pick(self, choice: u8) -> Size? {
  if @held.is_empty() { none } else { @held[Int(choice) % @held.size] }
}

// Returns a node and one of its links, or else none and a root.
fn World.pick_slot(self, owner: u8, slot: u8) -> (Size?, Size) {
  if owner % 5 != 0 and @pick(owner) is some(node) and not @nodes[node].links.is_empty() {
    return (node, Int(slot) % @nodes[node].links.size)
  }

  (none, Int(slot) % roots)
}

// Returns what the slot held before.
fn World.store(edit self, slot: (Size?, Size), target: Size?) -> Size? {
  (owner, index) = slot
  if owner is some(node) {
    @heap.set_link(@nodes[node].object, index, @object(target))
    replace(edit @nodes[node].links[index], target)
  } else {
    @heap.set_root(index, @object(target))
    replace(edit @roots[index], target)
  }
}

fn World.act(edit self, action: Action) {
  match action {
    :allocate(size, place) => @allocate(size, place)
    :clone(choice, links, data, place) => if @pick(choice) is some(node) {
      @clone(node, pick_size(links), pick_size(data), place)
    }
    :link(owner, slot, target) => _ = @store(@pick_slot(owner, slot), @pick(target))
    :unlink(owner, slot) => _ = @store(@pick_slot(owner, slot), none)
    :move(from, from_slot, to, to_slot) => {
      moved = @store(@pick_slot(from, from_slot), none)
      if moved is not none { _ = @store(@pick_slot(to, to_slot), moved) }
    }
    :write(choice, value) => if @pick(choice) is some(node) and not @nodes[node].data.is_empty() {
      index = Int(value) % @nodes[node].data.size
      @heap.set_data(@nodes[node].object, index, value)
      @nodes[node].data[index] = value
    }
    :step(budget) => @step(if budget < 200 { Int(budget) % 12 } else { budget })
    :collect => {
      @first_new = @nodes.size
      @heap.collect()
      @check_objects()
      expect @heap.object_count() == @reachable().size
    }
  }

  // A collection may keep garbage that the program links again.
  if action is not :step(_) { @forget_touched_garbage() }
}

fn World.allocate(edit self, size: u8, place: u8) {
  links = if size < 240 { Int(size) % 5 } else { Int(size) - 170 }
  data = if place < 250 { Int(place) % 3 } else { 70 }
  object = @heap.allocate(links, data) catch _ {
    @expect_no_room(links, data)
    return
  }

  node = @nodes.size
  @nodes.push(Node { object, links: List.filled(links, none), data: List.filled(data, u64(0)) })

  // It goes in front of what the slot held, so that deep structures grow.
  displaced = @store(@pick_slot(place, size), node)
  if links > 0 { _ = @store((node, links - 1), displaced) }
  @held.push(node)
}

fn pick_size(choice: u8) -> Size? {
  if choice % 2 == 0 { none } else { Int(choice) / 2 % 7 }
}

// Half of the time, the clone takes its original's place, in the roots and once in each object.
fn World.clone(edit self, original: Size, links: Size?, data: Size?, place: u8) {
  from = copy @nodes[original]
  (link_count, data_count) = (links else from.links.size, data else from.data.size)
  object = @heap.clone(from.object, links, data) catch NoRoom(refusal) {
    expect refusal == NoRoom { links: link_count, data: data_count }
    @expect_no_room(link_count, data_count)
    return
  }

  node = @nodes.size
  @nodes.push(Node {
    object,
    links: List.filled_by(link_count, index => from.links.get(index) else none),
    data: List.filled_by(data_count, index => from.data.get(index) else 0),
  })

  if place % 2 == 0 { @redirect(original, node) }
  @held.push(node)
}

fn World.redirect(edit self, from: Size, to: Size) {
  for index in 0..roots {
    if @roots[index] == from { _ = @store((none, index), to) }
  }

  for owner in copy @held {
    if @nodes[owner].links.find(from) is some(index) { _ = @store((owner, index), to) }
  }
}

fn World.expect_no_room(self, links: Size, data: Size) {
  is_garbage_in_the_way = @heap.phase() == :sweeping and @heap.used_words() > @held_words()
  expect @longest_gap() < 2 + links + data or is_garbage_in_the_way
}

fn World.size_of(self, node: Size) -> Int { 2 + @nodes[node].links.size + @nodes[node].data.size }

fn World.held_words(self) -> Int { 2 + roots + @held.sum(node => @size_of(node)) }

fn World.longest_gap(self) -> Int {
  var end = 2 + roots, longest = 0
  for node in @held.sorted_by(held => @nodes[held].object.address) {
    address = Int(@nodes[node].object.address)
    longest = max(longest, address - end)
    end = address + @size_of(node)
  }

  max(longest, @heap.layout.pages * @heap.layout.page_words - end)
}

// Drops from `garbage` whatever can be reached from anything else that's held.
fn World.forget_touched_garbage(edit self) {
  var waiting = copy @roots
  for node in @held {
    if not @garbage.has(node) { waiting.extend(@nodes[node].links) }
  }

  while waiting.pop() is some(link) {
    node = link else continue
    at = @garbage.find(node) else continue
    @garbage.swap_remove(at)
    waiting.extend(@nodes[node].links)
  }
}

fn World.step(edit self, budget: Size) {
  if @heap.phase() == :idle {
    reachable = @reachable()
    @garbage = @held.filter(node => not reachable.has(node))
    @first_new = @nodes.size
    @heap.start_collection()
  }

  @check_step(@heap.step_within(budget), budget)
  @check_objects()
  if @heap.phase() == :idle {
    expect @garbage.all(node => not @heap.has(@nodes[node].object))
    expect @heap.object_count() == @held.size
    expect @heap.used_words() == @held_words()
  }
}

fn World.check_step(self, step: Step, budget: Size) {
  expect step.work <= budget
  pause = step.pause else return
  expect pause.work <= pause.dirty_pages * @heap.layout.page_words + @policy.trace_limit
  expect @heap.dirty_pages() == 0 and pause.has_finished == (@heap.phase() == :sweeping)

  counts = pause.backlogs + [pause.dirty_pages]
  for rounds, count in counts {
    should_end = count <= @policy.target_dirty_pages
      or (rounds > 0 and count >= counts[rounds - 1])
      or rounds == @policy.max_rounds
    expect should_end == (rounds == pause.backlogs.size)
  }
}

// Every reachable object is there, and every object that's there is whole, reachable or not.
fn World.check_objects(edit self) {
  @held = @held.filter(node => @heap.has(@nodes[node].object))
  expect Set.of(@held).has_all(@reachable())
  expect @held.count(node => node >= @first_new) == @nodes.size - @first_new
  for index, root in @roots { expect @heap.root(index) == @object(root) }
  for held in @held {
    node = @nodes[held]
    for index, link in node.links {
      expect @heap.link(node.object, index) == @object(link)
      if @object(link) is some(target) { expect @heap.has(target) }
    }

    for index, word in node.data { expect @heap.data(node.object, index) == word }
  }
}

// With the program still, any collection ends, however small its steps.
fn World.settle(edit self) {
  for _ in 0..1000 {
    if @heap.phase() != :idle { @step(13) }
  }

  expect @heap.phase() == :idle
  @act(:collect)
}

type PageShift = Int where 0 <= it <= 6
type Few = Int where 0 <= it <= 4

test "short programs agree with a plain graph" (
  shift: PageShift,
  target: Few,
  rounds: Few,
  limit: Few,
  actions: List<Action>,
) {
  var world = World.new(1 << shift, Policy {
    target_dirty_pages: target,
    max_rounds: rounds,
    trace_limit: limit,
  })

  for action in actions { world.act(action) }
  world.settle()
}

// These fill the heap, and go through many collections.
test "long programs agree with a plain graph" {
  set_time_limit(120s)
  var rng = random.new(each(0..60))
  policy = Policy {
    target_dirty_pages: rng.below(3),
    max_rounds: rng.below(5),
    trace_limit: rng.below(4).pow(4),
  }

  var world = World.new(1 << rng.below(7), policy)
  step_share = 1 + rng.below(12)
  for _ in 0..1500 {
    [a, b, c, d] = List.filled_by(4, _ => u8(rng.below(256))) else panic("there are four")
    world.act(match rng.below(11 + step_share) {
      0..=2 => :allocate(a, b)
      3 => :link(a, b, c)
      4 => if d < 64 { :unlink(a, b) } else { :write(a, b) }
      5..=9 => :move(a, b, c, d)
      10 => :clone(a, b, c, d)
      else => :step(a)
    })
  }

  world.settle()
}

// The sweep counts an object as gone at its first word, and may stop before its last.
test "a half-swept object is still in the way, until the sweep has passed all of it" {
  var world = World.new(page_words: 1, policy: Policy {})
  for _ in 0..4 { world.act(:allocate(255, 250)) }  // Each takes 157 words, and a fifth won't fit.
  world.act(:unlink(1, 84))                         // This drops the first.
  while world.heap.phase() != :sweeping { world.step(1) }

  for _ in 0..3 {
    world.act(:allocate(255, 250))
    expect world.nodes.size == 4
    world.step(1)
    expect world.heap.object_count() == 3
  }

  world.act(:allocate(255, 250))
  expect world.nodes.size == 5
}
