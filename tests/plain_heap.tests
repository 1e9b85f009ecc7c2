// The heap and its collector, written with no thought for speed. The package has to give exactly
// these answers, down to each address and each step's work. It shares no code with the package.
import dirtymark { Layout, Pause, Phase, Policy, Step, StopReason, Tend }

// The object at address 0 is the table of roots, and a link to it stands for none.
pub data Cell { serial: Int, links: List<Size>, data: List<u64>, is_marked: Bool = false }

fn Cell.size(self) -> Size { 2 + @links.size + @data.size }

pub data PlainHeap {
  layout: Layout,
  policy: Policy,
  objects: Map<Int, Cell> = Map(),
  // The object that each word belongs to.
  owners: List<Size?>,
  // For each size class, where its last object ended, if it has had one since a collection ended.
  next_fit: Map<Int, Size> = Map(),
  last_serial: Int = 0,
  phase: Phase = :idle,
  // The dirty pages, oldest first.
  dirty: Deque<Size> = Deque(),
  dirty_after_step: Size = 0,
  // The marked objects that haven't been traced, and the unread links of the one that's being
  // traced.
  queue: Deque<Size> = Deque(),
  unread: Deque<Size> = Deque(),
  backlogs: List<Size> = [],
  // What's left of this round.
  pages_left: Size = 0,
  words_left: Deque<Size> = Deque(),
  trace_left: Size = 0,
  // The words before this one have been swept.
  swept: Size = 0,
  // What's left of dead objects that the sweep has begun to free.
  dead_words: Deque<Size> = Deque(),
  free_at_end: Size = 0,
  made_since_end: Size = 0,
  has_failed_since_start: Bool = false,
  // These are about the collection that's under way.
  room: Size = 0,
  made_since_start: Size = 0,
  extra_granted: Size = 0,
  shortfall: Size = 0,
}

pub fn PlainHeap.new(layout: Layout, policy: Policy) -> PlainHeap {
  owners = List<Size?>.filled(layout.pages * layout.page_words, none)
  var heap = PlainHeap { layout, policy, owners }
  _ = heap.allocate(layout.roots, 0)
  heap.end_collection()
  heap
}

pub fn PlainHeap.cell(self, address: Size) -> edit Cell {
  @objects.get(address) else panic("there's an object there")
}

pub fn PlainHeap.has(self, address: Size, serial: Int) -> Bool {
  cell = @objects.get(address) else return false
  cell.serial == serial and (cell.is_marked or not @awaits_sweep(address))
}

fn PlainHeap.awaits_sweep(self, address: Size) -> Bool { @phase == :sweeping and address >= @swept }

fn PlainHeap.is_marking(self) -> Bool { @phase is :marking | :catching_up }

pub fn PlainHeap.used_words(self) -> Size { @owners.count(owner => owner is not none) }

fn PlainHeap.find_gap(self, size: Size, from: Size) -> Size? {
  var free = 0
  for at in from..@owners.size {
    free = if @owners[at] is none { free + 1 } else { 0 }
    if free == size { return at + 1 - size }
  }

  none
}

pub fn PlainHeap.allocate(edit self, links: Size, data: Size) -> Size? {
  size = 2 + links + data
  var class = 32
  while class < size { class *= 2 }
  gap = @find_gap(size, @next_fit.get(class) else 0) else @find_gap(size, 0)
  if gap is none { @has_failed_since_start = true }
  address = try gap
  @made_since_end += size
  @made_since_start += size
  @next_fit[class] = address + size
  @last_serial += 1
  @objects[address] = Cell {
    serial: @last_serial,
    links: List.filled(links, 0),
    data: List.filled(data, u64(0)),
    is_marked: @is_marking() or @awaits_sweep(address),
  }

  for at in address..address + size { @owners[at] = address }
  address
}

pub fn PlainHeap.clone(edit self, original: Size, links: Size?, data: Size?) -> Size? {
  from = copy @cell(original)
  address = try @allocate(links else from.links.size, data else from.data.size)
  edit clone = @cell(address)
  for index, edit link in clone.links { link = from.links.get(index) else 0 }
  for index, edit word in clone.data { word = from.data.get(index) else 0 }
  if @is_marking() {
    for word in address..address + @cell(address).size() { @read(word) }
  }

  address
}

pub fn PlainHeap.set_link(edit self, address: Size, index: Size, target: Size) {
  @cell(address).links[index] = target
  @touch(address + 2 + index)
}

pub fn PlainHeap.set_data(edit self, address: Size, index: Size, value: u64) {
  @cell(address).data[index] = value
  @touch(address + 2 + @cell(address).links.size + index)
}

fn PlainHeap.touch(edit self, word: Size) {
  page = word / @layout.page_words
  if @is_marking() and not @dirty.has(page) { @dirty.push_back(page) }
}

pub fn PlainHeap.start_collection(edit self) {
  if @phase != :idle { return }
  @phase = :marking
  @has_failed_since_start = false
  @room = @owners.size - @used_words()
  (@made_since_start, @extra_granted, @shortfall) = (0, 0, 0)
  @mark(0)
}

pub fn PlainHeap.tend(edit self) -> Tend {
  share = (@free_at_end * @policy.start_share).ceil_div(100)
  if @made_since_end >= max(share, 1) or @has_failed_since_start { @start_collection() }
  extra = min(@owed(), @policy.extra_limit)
  @extra_granted += extra
  step_budget = @step_budget()
  step = @step_within(step_budget + extra)
  extra_spent = max(step.work - step_budget, 0)
  marked = if step.pause?.has_finished == false { @trace(extra - extra_spent) } else { 0 }
  Tend { work: step.work + marked, pause: step.pause, is_behind: @owed() > 0 }
}

fn PlainHeap.owed(self) -> Int {
  if @phase == :idle { return 0 }
  @made_since_start * (10 * @owners.size + 5 * @shortfall) / max(2 * @room, 2) - @extra_granted
}

pub fn PlainHeap.collect(edit self) {
  while @phase != :idle { _ = @step_within(1 << 56) }
  @start_collection()
  while @phase != :idle { _ = @step_within(1 << 56) }
}

pub fn PlainHeap.step(edit self) -> Step { @step_within(@step_budget()) }

fn PlainHeap.step_budget(self) -> Size { @policy.step_work + 4 * @newly_dirty_words() }

fn PlainHeap.newly_dirty_words(self) -> Size {
  if @phase == :catching_up { (@dirty.size - @dirty_after_step) * @layout.page_words } else { 0 }
}

pub fn PlainHeap.step_within(edit self, budget: Size) -> Step {
  if budget < @newly_dirty_words() { @shortfall += @newly_dirty_words() - budget }
  step = match @phase {
    :idle => Step { work: 0 }
    :marking | :catching_up => @mark_within(budget)
    :sweeping => Step { work: @sweep(budget) }
  }

  @dirty_after_step = @dirty.size
  step
}

fn PlainHeap.mark_within(edit self, budget: Size) -> Step {
  var work = 0
  if @phase == :marking {
    work = @trace(budget)
    if not @has_traced_all() { return Step { work } }
    @phase = :catching_up
    @backlogs = []
    @trace_left = 0
  }

  loop {
    work += @run_round(budget - work)
    has_rescanned = @pages_left == 0 and @words_left.is_empty()
    if not has_rescanned or (@trace_left > 0 and not @has_traced_all()) { return Step { work } }

    @pages_left = @dirty.size
    @trace_left = @policy.trace_limit
    if @stop_reason() is some(reason) { return Step { work, pause: @pause(reason) } }
    @backlogs.push(@dirty.size)
  }
}

fn PlainHeap.stop_reason(self) -> StopReason? {
  if @dirty.size <= @policy.target_dirty_pages { return :target_met }
  if @backlogs.last() is some(before) and @dirty.size >= before { return :stopped_falling }
  if @backlogs.size == @policy.max_rounds { :round_limit } else { none }
}

fn PlainHeap.pause(edit self, reason: StopReason) -> Pause {
  dirty_pages = @dirty.size
  work = @run_round(1 << 56)
  has_finished = @has_traced_all()
  @phase = if has_finished { :sweeping } else { :marking }
  @swept = 0
  Pause { reason, backlogs: @backlogs, dirty_pages, work, has_finished }
}

fn PlainHeap.run_round(edit self, budget: Size) -> Size {
  var work = 0
  while work < budget and (@pages_left > 0 or not @words_left.is_empty()) {
    if @words_left.is_empty() {
      page = @dirty.pop_front() else panic("the round counted it")
      @pages_left -= 1
      for word in 0..@layout.page_words { @words_left.push_back(page * @layout.page_words + word) }
    }

    @read(@words_left.pop_front() else panic("a page has words"))
    work += 1
  }

  traced = @trace(min(budget - work, @trace_left))
  @trace_left -= traced
  work + traced
}

fn PlainHeap.has_traced_all(self) -> Bool { @queue.is_empty() and @unread.is_empty() }

fn PlainHeap.trace(edit self, budget: Size) -> Size {
  for work in 0..budget {
    if @unread.pop_front() is some(word) {
      @read(word)
    } else {
      object = @queue.pop_front() else return work
      for index in 0..@cell(object).links.size { @unread.push_back(object + 2 + index) }
    }
  }

  budget
}

// If a word is a marked object's link, this marks its target.
fn PlainHeap.read(edit self, word: Size) {
  owner = @owners[word] else return
  if @cell(owner).is_marked and @cell(owner).links.get(word - owner - 2) is some(target) {
    @mark(target)
  }
}

fn PlainHeap.mark(edit self, object: Size) {
  if not replace(edit @cell(object).is_marked, true) { @queue.push_back(object) }
}

// Each 64 words count as one piece of work.
fn PlainHeap.sweep(edit self, budget: Size) -> Size {
  work = min(budget, (@owners.size - @swept).ceil_div(64))
  end = min(@swept + 64 * work, @owners.size)
  for at in @swept..end {
    if @owners[at] == at and not replace(edit @cell(at).is_marked, false) {
      for word in at..at + @cell(at).size() { @dead_words.push_back(word) }
      @objects.swap_remove(at)
    }

    if @dead_words.pop_front() is some(word) { @owners[word] = none }
  }

  @swept = end
  if end == @owners.size { @end_collection() }
  work
}

fn PlainHeap.end_collection(edit self) {
  @phase = :idle
  @next_fit.clear()
  @free_at_end = @owners.size - @used_words()
  @made_since_end = 0
}
