// Runs the same calls on the package and on plain_heap.tests, and compares every answer.
import dirtymark { Foreign, Freed, Layout, NoRoom, Object, PagedHeap, Policy, StartShare }
import random
import ./plain_heap { PlainHeap }

const roots = 4

// Once a program has written this, the package tells freed objects from live ones another way.
const like_a_stamp: u64 = 0x8f5b_21c7_0000_0002

// An object, with the serial number that the plain heap gave it.
data Handle { object: Object, serial: Int }

// The handles include some that have been freed.
type Pair { fast: PagedHeap, plain: PlainHeap, handles: List<Handle> = [] }

// Numbers other than sizes pick among whatever there is at the time.
type Call =
  | allocate(u8, u8)
  | allocate_large(u16, Bool)
  | clone(u16, u8?, u8?)
  | set_root(u8, u16)
  | set_link(u16, u16, u16)
  | insert(u16, u16)
  | set_data(u16, u16, u64)
  | start
  | step
  | step_within(u16)
  | tend
  | collect

fn Pair.new(pages: Size, page_words: Size, policy: Policy) -> Pair {
  layout = Layout { pages, page_words, roots }
  Pair { fast: PagedHeap.new(layout, policy), plain: PlainHeap.new(layout, policy) }
}

fn Pair.has(self, handle: Handle) -> Bool {
  has = @plain.has(handle.object.address, handle.serial)
  expect @fast.has(handle.object) == has
  if not has { expect @fast.link_count(handle.object) fails Freed { .. } }
  has
}

// Returns an object that can be used, counting back from the newest.
fn Pair.pick(self, choice: u16) -> Object? {
  if @handles.is_empty() { return none }
  handle = @handles[@handles.size - 1 - Int(choice) % @handles.size]
  if @has(handle) { handle.object } else { none }
}

fn address_of(object: Object?) -> Size { Int(object?.address else 0) }

fn Pair.call(edit self, call: Call) {
  match call {
    :allocate(links, data) => @allocate(Int(links) % 5, Int(data) % 12)
    :allocate_large(size, has_links) => {
      links = if has_links { Int(size) % 700 } else { 0 }
      @allocate(links, Int(size) % 700 - links)
    }
    :clone(original, links, data) => if @pick(original) is some(object) {
      @clone(object, links.map(count => Int(count)), data.map(count => Int(count)))
    }
    :set_root(slot, target) => @set_root(Int(slot) % roots, @pick(target))
    :set_link(owner, slot, target) => if @pick_link(owner, slot) is some((object, index)) {
      @set_link(object, index, @pick(target))
    }
    :insert(owner, slot) => @insert_newest(owner, slot)
    :set_data(owner, slot, value) => if @pick(owner) is some(object) {
      count = @fast.data_count(object)
      if count > 0 {
        @fast.set_data(object, Int(slot) % count, value)
        @plain.set_data(object.address, Int(slot) % count, value)
      }
    }
    :start => {
      @fast.start_collection()
      @plain.start_collection()
    }
    :step => expect @fast.step() == @plain.step()
    :step_within(budget) => expect @fast.step_within(budget) == @plain.step_within(budget)
    :tend => expect @fast.tend() == @plain.tend()
    :collect => {
      @fast.collect()
      @plain.collect()
    }
  }

  expect @fast.phase() == @plain.phase and @fast.dirty_pages() == @plain.dirty.size
  expect @fast.object_count() == @plain.objects.size - 1
}

fn Pair.allocate(edit self, links: Size, data: Size) {
  address = @plain.allocate(links, data)
  object = @fast.allocate(links, data) catch _ {
    expect address is none
    return
  }

  expect address == Int(object.address)
  @handles.push(Handle { object, serial: @plain.last_serial })
}

fn Pair.clone(edit self, original: Object, links: Size?, data: Size?) {
  address = @plain.clone(original.address, links, data)
  object = @fast.clone(original, links, data) catch NoRoom(_) {
    expect address is none
    return
  }

  expect address == Int(object.address)
  @handles.push(Handle { object, serial: @plain.last_serial })
}

fn Pair.pick_link(self, owner: u16, slot: u16) -> (Object, Size)? {
  object = try @pick(owner)
  count = @fast.link_count(object)
  if count == 0 { none } else { (object, Int(slot) % count) }
}

fn Pair.set_root(edit self, index: Size, target: Object?) {
  @fast.set_root(index, target)
  @plain.set_link(0, index, address_of(target))
}

fn Pair.set_link(edit self, object: Object, index: Size, target: Object?) {
  @fast.set_link(object, index, target)
  @plain.set_link(object.address, index, address_of(target))
}

// Puts the newest object in front of what a link or a root held, so that live structures grow.
fn Pair.insert_newest(edit self, owner: u16, slot: u16) {
  (newest, last) = @pick_link(0, slot) else return
  if @pick_link(owner, slot) is some((object, index)) {
    @set_link(newest, last, @fast.link(object, index))
    @set_link(object, index, newest)
  } else {
    @set_link(newest, last, @fast.root(Int(slot) % roots))
    @set_root(Int(slot) % roots, newest)
  }
}

fn Pair.compare_objects(edit self) {
  expect @fast.used_words() == @plain.used_words()
  for index, link in @plain.cell(0).links { expect address_of(@fast.root(index)) == link }

  live = Map.of(@handles.filter(h => @has(h)), h => (Int(h.object.address), h.object))
  for address, object in live {
    cell = @plain.cell(address)
    expect @fast.link_count(object) == cell.links.size
    expect @fast.data_count(object) == cell.data.size
    for index, link in cell.links { expect @fast.link(object, index) == live.get(link) }
    for index, word in cell.data { expect @fast.data(object, index) == word }
  }

  // Most freed handles are dropped, so that most calls find a live one.
  @handles = @handles.filter(handle => @has(handle) or handle.serial % 16 == 0)
}

type PageShift = Int where 0 <= it <= 9
type Few = Int where 0 <= it <= 4

test "short programs get the plain heap's answers" (
  shift: PageShift,
  spare_pages: Few,
  limit: Few,
  start_share: StartShare,
  extra_limit: Size,
  calls: List<Call>,
) {
  policy = Policy {
    step_work: 5,
    target_dirty_pages: spare_pages,
    trace_limit: limit,
    start_share,
    extra_limit,
  }

  var pair = Pair.new((200 >> shift) + 1 + spare_pages, 1 << shift, policy)
  for call in calls {
    pair.call(call)
    pair.compare_objects()
  }
}

// This is usually a few words, or else left out.
fn random_size(edit rng: random.Rng) -> u8? {
  if rng.below(2) == 0 {
    none
  } else {
    u8(rng.below(if rng.below(16) == 0 { 256 } else { 6 }))
  }
}

// How often a random program makes each kind of call. Each program has its own weight for steps.
table Kind       | weight: Int {
  allocate       | 400
  allocate_large | 4
  set_root       | 2
  set_link       | 94
  insert         | 350
  set_data       | 129
  set_odd_data   | 1
  start          | 19
  extreme_step   | 1
  clone          | 60
  step           | 0
}

fn random_kind(edit rng: random.Rng, step_weight: Int) -> Kind {
  var left = rng.below(Kind.all.sum(kind => kind.weight) + step_weight)
  for kind in Kind.all {
    if left < kind.weight { return kind }
    left -= kind.weight
  }

  :step
}

fn random_call(edit rng: random.Rng, step_weight: Int, budget: Int) -> Call {
  (a, b, c) = (u16.wrap(rng.next()), u16.wrap(rng.next()), u16.wrap(rng.next()))
  match random_kind(edit rng, step_weight) {
    :allocate => :allocate(u8.wrap(a), u8.wrap(b))
    :allocate_large => :allocate_large(a >> rng.below(11), b % 2 == 0)
    :set_root => :set_root(u8.wrap(a), b)
    :set_link => :set_link(a, b, c)
    :insert => :insert(a, b)
    :set_data => :set_data(a, b, rng.next() >> rng.below(64))
    :set_odd_data => :set_data(a, b, if c % 8 == 0 { like_a_stamp } else { 0 })
    :start => :start
    :extreme_step => if a % 4 == 0 { :collect } else { :step_within(0) }
    :clone => :clone(a, random_size(edit rng), random_size(edit rng))
    :step => if a % 2 == 0 { :step } else { :step_within(u16(rng.below(budget))) }
  }
}

fn random_policy(edit rng: random.Rng, step_work: Int) -> Policy {
  Policy {
    step_work,
    target_dirty_pages: rng.below(4),
    max_rounds: rng.below(6),
    trace_limit: rng.below(6).pow(4),
  }
}

// The program fills its heap several times over. If it tends, only tends begin its collections,
// though steps help them along.
data LongProgram { words: Size, page_words: Size, policy: Policy, step_weight: Int, tends: Bool }

fn LongProgram.run(self, edit rng: random.Rng) {
  var pair = Pair.new(@words.ceil_div(@page_words), @page_words, @policy)
  for n in 0..2000 + @words {
    call = random_call(edit rng, @step_weight, budget: @policy.step_work)
    pair.call(if @tends and (call is :start or rng.below(10) == 0) { :tend } else { call })
    if n % 500 == 0 { pair.compare_objects() }
  }

  pair.compare_objects()
}

test "long programs get the plain heap's answers" {
  set_time_limit(120s)
  var rng = random.new(each(0..40))
  page_words = 1 << rng.below(10)
  words = 300 + (rng.below(20_000) >> rng.below(4))
  step_work = 4 << rng.below(9)
  policy = random_policy(edit rng, step_work)
  step_weight = 20 << rng.below(5)
  LongProgram { words, page_words, policy, step_weight, tends: false }.run(edit rng)
}

test "long programs that tend get the plain heap's answers" {
  set_time_limit(120s)
  var rng = random.new(each(0..40))
  page_words = 1 << rng.below(8)
  words = 300 + rng.below(5000)
  step_work = 1 << rng.below(8)
  var policy = random_policy(edit rng, step_work)
  policy.start_share = 1 + rng.below(100)
  policy.extra_limit = rng.below(6).pow(4)
  step_weight = rng.below(100)
  LongProgram { words, page_words, policy, step_weight, tends: true }.run(edit rng)
}

type Widening = by_tracing | by_cloning | by_rescanning

// Thousands of objects wait to be traced at once here, so the marker's queue has many pieces. The
// heap is replaced by its copy now and then.
test "wide graphs get the plain heap's answers" {
  set_time_limit(120s)
  var rng = random.new(each(0..10))
  budget = 16 << rng.below(8)
  var pair = Pair.new(100, 512, Policy { step_work: budget, trace_limit: rng.below(6).pow(4) })
  pair.allocate(links: 3000, data: 0)
  for _ in 0..6000 { pair.allocate(links: rng.below(4), data: 0) }
  objects = pair.handles.map(handle => handle.object)
  for owner in objects {
    for index in 0..pair.fast.link_count(owner) {
      pair.set_link(owner, index, objects[rng.below(objects.size)])
    }
  }

  table = objects[0]
  for way in Widening.all {
    // The first step reads this root, and stops there.
    pair.set_root(0, if way == :by_tracing { table } else { none })
    pair.call(:start)
    pair.call(:step_within(2))
    if way == :by_cloning { pair.clone(table, none, none) }
    pair.set_root(0, table)
    if way == :by_rescanning {
      for index in 0..3000 by 500 { pair.set_link(table, index, table) }
    }

    while pair.fast.phase() != :idle {
      if rng.below(20) == 0 { pair.fast = copy pair.fast }
      pair.call(:step)
    }

    pair.compare_objects()
  }
}

// Gives another heap's object to every call that takes one. The plain heap isn't told, so anything
// that this changed would show in a later answer.
fn Pair.offer(edit self, foreign: Object, index: Int, choice: u16) {
  own = @pick(choice)
  expect not @fast.has(foreign) and @handles.all(handle => handle.object != foreign)
  expect @fast.link_count(foreign) fails Foreign { .. }
  expect @fast.data_count(foreign) fails Foreign { .. }
  expect @fast.clone(foreign, data: Int(choice)) fails Foreign { .. }
  expect @fast.link(foreign, index) fails Foreign { .. }
  expect @fast.data(foreign, index) fails Foreign { .. }
  expect @fast.set_data(foreign, index, like_a_stamp) fails Foreign { .. }
  expect @fast.set_link(foreign, index, own) fails Foreign { .. }
  expect @fast.set_root(Int(choice) % roots, foreign) fails Foreign { .. }
  if @pick_link(choice, choice) is some((owner, slot)) {
    expect @fast.set_link(owner, slot, foreign) fails Foreign { .. }
  }
}

// The other heap's program is either a different one, or the very same, whose objects are then at
// the same addresses and of the same ages.
test "no object of another heap changes any answer, whatever either heap has done" {
  seed = each(0..10)
  other_seed = each(seed, seed + 10)
  (pages, other_pages) = each((100, 100), (40, 400))
  policy = Policy { step_work: 16, target_dirty_pages: 1, trace_limit: 16 }
  var other = Pair.new(other_pages, 8, policy), other_rng = random.new(other_seed)
  for _ in 0..1000 {
    other.call(random_call(edit other_rng, step_weight: 200, budget: 16))
  }

  var pair = Pair.new(pages, 8, policy), rng = random.new(seed), offers = random.new(seed + 20)
  for _ in 0..1000 {
    pair.call(random_call(edit rng, step_weight: 200, budget: 16))
    foreign = other.handles[offers.below(other.handles.size)].object
    pair.offer(foreign, index: offers.below(8) - 1, choice: u16.wrap(offers.next()))
  }

  pair.compare_objects()
}
