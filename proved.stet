// The rules that span several calls, proved for every program. Each is a function that makes only
// public calls and returns whether the rule held. Users can't import this file.
import ./dirtymark {
  Layout, Object, PagedHeap, Pause, Policy, StepWork, freeing_keeps_the_rest, keeps_target,
  link_place, places_differ,
}
import ./heap/space { root_table }

// An object is named by its place among those that the program has so far.
pub type Action =
  | allocate(Size, Size)
  | clone(Size, Size?, Size?)
  | root(Int)
  | link(Size, Int)
  | set_root(Int, Size?)
  | set_link(Size, Int, Size?)
  | set_data(Size, Int, u64)

pub type Call = act(Action) | tend | start_collection | step | step_within(Size) | collect

// A heap after any calls at all, and every object that it has returned, freed or not. Any objects
// of separately made heaps may be among them, so each law covers a program that mixes those in.
pub type Program { pub readonly heap: PagedHeap, pub readonly objects: List<Object> = [] }
  claim @heap.is_sound() and every object in @objects { @heap.can_judge(object) }

pub fn Program.new(layout: Layout, policy: Policy) -> Program {
  Program { heap: PagedHeap.new(layout, policy) }
}

// Returns false if the call failed.
pub fn Program.call(edit self, call: Call) -> ignorable Bool {
  claim @heap.follows(old @heap)
  claim if call is :act(action) {
    @has_acted(old self, action, result)
  } else {
    @heap.has_only_freed(old @heap) and @heap.has_kept(old @heap, none)
  }

  match call {
    :act(action) => return @act(action)
    :tend => _ = @heap.tend()
    :start_collection => @heap.start_collection()
    :step => _ = @heap.step()
    :step_within(budget) => _ = @heap.step_within(budget)
    :collect => @heap.collect()
  }

  proof freeing_keeps_the_rest(old @heap, @heap)
  true
}

fn Program.act(edit self, action: Action) -> ignorable Bool {
  claim @heap.follows(old @heap) and @heap.has_not_stepped(old @heap)
  claim @has_acted(old self, action, result)
  claim @heap.made_words()
    == (old @heap).made_words() + if result { (old self).words_made_by(action) } else { 0 }

  {
    match action {
      :allocate(links, data) => @objects.push(@heap.allocate(links, data))
      :clone(original, links, data) => @objects.push(@heap.clone(@objects[original], links, data))
      :root(index) => @note(@heap.root(index))
      :link(owner, index) => @note(@heap.link(@objects[owner], index))
      :set_root(index, target) => @heap.set_root(index, @named(target))
      :set_link(owner, index, target) => @heap.set_link(@objects[owner], index, @named(target))
      :set_data(owner, index, value) => @heap.set_data(@objects[owner], index, value)
    }
  } catch _ {
    return false
  }

  true
}

// The words that an action makes, if it succeeds.
fn Program.words_of(self, action: Action) -> Int {
  match action {
    :allocate(links, data) => 2 + links + data
    :clone(name, links, data) => {
      original = @objects[name]
      (
        2 + (links else @heap.link_count(original)) + (data else @heap.data_count(original))
      ) catch _ {
        0
      }
    }
    else => 0
  }
}

spec fn Program.words_made_by(self, action: Action) -> Int {
  match action {
    :allocate(links, data) => 2 + links + data
    :clone(name, links, data) => {
      original = @object(name) else return 0
      sizes = @heap.clone_sizes(original, links, data)
      2 + sizes.0 + sizes.1
    }
    else => 0
  }
}

fn Program.note(edit self, found: Object?) {
  proved require @heap.can_judge_any(found)

  if found is some(object) { @objects.push(object) }
}

fn Program.named(self, name: Size?) -> Object? { @objects[try name] }

// An action frees nothing, and changes only the word that it sets.
spec fn Program.has_acted(self, before: Program, action: Action, has_succeeded: Bool) -> Bool {
  (every object: Object {
    if before.heap.holds(object) { @heap.holds(object) }
  })
    and @heap.has_kept(before.heap, if has_succeeded { before.place_set_by(action) } else { none })
    and (not has_succeeded or @has_stored(before, action))
}

spec fn Program.place_set_by(self, action: Action) -> Int? {
  match action {
    :set_root(index, _) => link_place(root_table, index)
    :set_link(owner, index, _) => link_place(@address(owner), index)
    :set_data(owner, index, _) => @heap.data_place(@address(owner), index)
    else => none
  }
}

spec fn Program.has_stored(self, before: Program, action: Action) -> Bool {
  match action {
    :set_root(index, target) => @heap.links(root_table, index, before.object(target))
    :set_link(owner, index, target) =>
      before.holds(owner) and @heap.links(before.address(owner), index, before.object(target))
    :set_data(owner, index, value) =>
      before.holds(owner) and @heap.has_data(before.address(owner), index, value)
    else => true
  }
}

spec fn Program.object(self, name: Size?) -> Object? {
  if name is some(at) { @objects.get(at) } else { none }
}

spec fn Program.address(self, name: Int) -> Int { @objects.get(name)?.address else -1 }

spec fn Program.holds(self, name: Int) -> Bool {
  @objects.get(name) is some(object) and @heap.holds(object)
}

// Whatever the program has done so far, its next call frees nothing on any path from a root.
pub fn keeps_what_is_reachable(edit program: Program, call: Call, root: Int, path: [Int]) -> Bool {
  claim succeeds and result

  before = copy program.heap
  program.call(call)
  var reached = before.root(root)
  proof keeps_target(before, program.heap, root_table, root, reached)
  for index in path {
    invariant before.can_judge_any(reached) and before.holds_any(reached)
    invariant program.heap.holds_any(reached)

    object = reached else break
    reached = before.link(object, index)
    proof keeps_target(before, program.heap, object.address, index, reached)
  }

  if reached is some(object) { program.heap.has(object) } else { true }
}

// A root changes only when it's set.
pub fn keeps_roots(edit program: Program, call: Call, index: Int) -> Bool {
  claim result

  before = copy program
  has_succeeded = program.call(call)
  proof places_differ(before.heap)
  program.heap.root(index)
    == if has_succeeded and call is :act(:set_root(set, target)) and set == index {
      before.named(target)
    } else {
      before.heap.root(index)
    }
}

// As long as an object hasn't been freed, a link changes only when it's set.
pub fn keeps_links(edit program: Program, call: Call, name: Size, index: Int) -> Bool {
  claim succeeds and result

  before = copy program
  object = before.objects[name]
  has_succeeded = program.call(call)
  if not program.heap.has(object) { return true }
  prove before.heap.holds(object) and program.heap.holds(object)
  proof places_differ(before.heap)
  is_set = has_succeeded
    and call is :act(:set_link(owner, set, _))
    and before.objects[owner] == object
    and set == index
  prove (has_succeeded
      and call is :act(action)
      and before.place_set_by(action) == link_place(object.address, index)
      and 0 <= index < before.heap.link_count(object))
    == is_set
  expected = if is_set and call is :act(:set_link(_, _, target)) {
    before.named(target)
  } else {
    before.heap.link(object, index)
  }

  // A link that wasn't set has the same word, and its target hasn't been freed.
  prove if not is_set { before.heap.links(object.address, index, expected) }
  prove if not is_set { program.heap.links(object.address, index, expected) } by {
    keeps_target(before.heap, program.heap, object.address, index, expected)
  }

  program.heap.link_count(object) == before.heap.link_count(object)
    and program.heap.link(object, index) == expected
}

// The same goes for its data.
pub fn keeps_data(edit program: Program, call: Call, name: Size, index: Int) -> Bool {
  claim succeeds and result

  before = copy program
  object = before.objects[name]
  has_succeeded = program.call(call)
  if not program.heap.has(object) { return true }
  prove before.heap.holds(object) and program.heap.holds(object)
  proof places_differ(before.heap)
  is_set = has_succeeded
    and call is :act(:set_data(owner, set, _))
    and before.objects[owner] == object
    and set == index
  expected = if is_set and call is :act(:set_data(_, _, value)) {
    value
  } else {
    before.heap.data(object, index)
  }

  program.heap.data_count(object) == before.heap.data_count(object)
    and program.heap.data(object, index) == expected
}

// A clone has the sizes that were asked for, or else its original's. It reads as the original did
// as far as both sizes go, and is empty beyond that.
pub fn clone_starts_alike(
  program: Program,
  name: Size,
  links: Size?,
  data: Size?,
  index: Size,
) -> Bool {
  claim succeeds and result

  (before, original) = (program.heap, program.objects[name])
  var heap = copy before
  clone = heap.clone(original, links, data) catch _ { return true }
  (had_links, had_data) = (before.link_count(original), before.data_count(original))
  (link_count, data_count) = (heap.link_count(clone), heap.data_count(clone))
  if link_count != (links else had_links) or data_count != (data else had_data) { return false }

  link = if index < had_links { before.link(original, index) } else { none }
  word = if index < had_data { before.data(original, index) } else { 0 }
  (index >= link_count or heap.link(clone, index) == link)
    and (index >= data_count or heap.data(clone, index) == word)
}

// Which of a clone and its original is written, and with what.
pub data Write { is_to_clone: Bool, index: Int, value: Stored }

pub type Stored = link(Size?) | data(u64)

// However long after a clone was made, a write to it doesn't change its original, nor the other way
// round.
pub fn clone_stays_apart(
  edit program: Program,
  name: Size,
  links: Size?,
  data: Size?,
  calls: [Call],
  write: Write,
  index: Size,
) -> Bool {
  claim succeeds and result

  original = program.objects[name]
  clone = program.heap.clone(original, links, data) catch _ { return true }
  program.objects.push(clone)
  for call in calls {
    invariant program.heap.can_judge(original) and program.heap.can_judge(clone)

    program.call(call)
  }

  (written, other) = if write.is_to_clone { (clone, original) } else { (original, clone) }
  before = program.heap
  if not before.has(other) { return true }
  var heap = copy before
  match write.value {
    :link(target) => heap.set_link(written, write.index, program.named(target))
    :data(word) => heap.set_data(written, write.index, word)
  } catch _ {
    return true
  }

  proof places_differ(before)
  (index >= before.link_count(other) or heap.link(other, index) == before.link(other, index))
    and (index >= before.data_count(other) or heap.data(other, index) == before.data(other, index))
}

// A freed object never comes back, whatever is later made or written where it was.
pub fn stays_freed(edit program: Program, name: Size, calls: [Call]) -> Bool {
  claim result

  object = program.objects[name]
  if program.heap.has(object) { return true }
  for call in calls {
    invariant program.heap.can_judge(object) and not program.heap.holds(object)

    program.call(call)
  }

  not program.heap.has(object)
}

// A call that's given a freed object fails.
pub fn refuses_freed(
  edit program: Program,
  name: Size,
  other: Size,
  index: Int,
  value: u64,
) -> Bool {
  claim result

  if program.heap.has(program.objects[name]) { return true }
  not program.act(:link(name, index))
    and not program.act(:clone(name, none, none))
    and not program.act(:set_data(name, index, value))
    and not program.act(:set_link(name, index, other))
    and not program.act(:set_link(other, index, name))
    and not program.act(:set_root(index, name))
}

// Every call refuses a separately made heap's object, and changes nothing. This holds for any heap,
// even one that a copy's objects have corrupted.
pub fn refuses_foreign(
  edit heap: PagedHeap,
  edit other: PagedHeap,
  own: Object,
  index: Int,
  value: u64,
) -> Bool {
  spec are_apart = (old heap).is_apart_from(old other)

  claim if are_apart { result and identical(heap, old heap) }

  foreign = other.allocate(links: 1, data: 1) catch _ { return true }
  if heap.has(foreign) or (heap.has(own) and own == foreign) { return false }
  for call in 0..9 {
    {
      match call {
        0 => _ = heap.link_count(foreign)
        1 => _ = heap.data_count(foreign)
        2 => _ = heap.link(foreign, index)
        3 => _ = heap.data(foreign, index)
        4 => heap.set_data(foreign, index, value)
        5 => heap.set_link(foreign, index, own)
        6 => heap.set_link(own, index, foreign)
        7 => _ = heap.clone(foreign)
        else => heap.set_root(index, foreign)
      }
    } catch _ {
      continue
    }

    return false
  }

  true
}

// However small the steps, and whatever the program does between them, a collection ends. The turns
// are repeated for as long as that takes.
pub fn collection_ends(edit program: Program, turns: [List<Action>], budget: StepWork) {
  require not turns.is_empty()
  claim terminates
  claim program.heap.phase() == :idle

  var turn = 0
  while program.heap.phase() != :idle {
    spec distance = program.heap.distance()

    decreases (distance.0, distance.1, distance.2, distance.3)

    // It can't fall forever.
    prove distance.0 >= 0 and distance.1 >= 0 and distance.2 >= 0 and distance.3 >= 0
    program.heap.step_within(budget)

    // The step brings the end closer, and the program's turn can't put it further off.
    prove program.heap.distance() < distance
    program.take_turn(turns[turn % turns.size])
    turn += 1
  }
}

fn Program.take_turn(edit self, actions: [Action]) {
  claim @heap.has_not_stepped(old @heap)

  for action in actions { @act(action) }
}

// What a program does, and whether it then tends or steps.
pub data Turn { actions: List<Action>, tends: Bool }

// If a program dirties at most `most` pages between paced steps and tends, no pause has more than
// 8 + 4 * most / 3 of them, whatever the heap's size.
pub fn pauses_are_brief(edit program: Program, turns: [Turn], most: Size) -> Bool {
  require program.heap.phase() == :idle
  claim if has_defaults(old program.heap) { result }

  program.heap.start_collection()
  for turn in turns {
    invariant if has_defaults(old program.heap) {
      has_defaults(program.heap) and program.heap.is_on_pace(most)
    }

    invariant program.heap.newly_dirty() == 0

    dirty_pages = program.heap.dirty_pages()
    program.take_turn(turn.actions)
    prove if has_defaults(old program.heap) { program.heap.is_on_pace(most) }
    if program.heap.dirty_pages() - dirty_pages > most { return true }
    pause = if turn.tends { program.heap.tend().pause } else { program.heap.step().pause }
    prove if has_defaults(old program.heap) {
      program.heap.is_on_pace(most) and (pause?.dirty_pages else 0) <= 8 + 4 * most / 3
    }

    if (pause?.dirty_pages else 0) > 8 + 4 * most / 3 { return false }
  }

  true
}

// The default policy, and pages of at least the default size.
spec fn has_defaults(heap: PagedHeap) -> Bool {
  heap.policy() == Policy {} and heap.layout.page_words >= 512
}

// A collection that's tended ends before the program has made half the words that were free when it
// began, whatever the policy and whatever other calls are mixed in. That's so long as the program
// makes at most a hundredth of them between tends, no tend is behind and no pause gives up.
pub fn ends_within_half_its_room(
  edit program: Program,
  is_begun_by_tend: Bool,
  calls: [Call],
) -> Bool {
  require program.heap.phase() == :idle
  claim result

  room = program.heap.layout.pages * program.heap.layout.page_words - program.heap.used_words()
  if room < 100 { return true }  // No object is as small as a hundredth of that.
  if is_begun_by_tend {
    if not program.tend_in_time() { return true }
  } else {
    program.heap.start_collection()
  }

  var made = 0, made_by_last_tend = 0
  for call in calls {
    invariant program.heap.phase() != :idle and program.heap.is_on_schedule()
    invariant program.heap.room() == room and program.heap.made_words() == made
    invariant made_by_last_tend <= program.heap.most_made()
      and 100 * (made - made_by_last_tend) <= room

    match call {
      :act(action) => {
        words = program.words_of(action)
        if program.act(action) { made += words }
      }
      :tend => {
        if not program.tend_in_time() { return true }
        made_by_last_tend = made
      }
      :start_collection => program.heap.start_collection()
      :step => if gives_up(program.heap.step().pause) { return true }
      :step_within(budget) => if gives_up(program.heap.step_within(budget).pause) { return true }
      :collect => program.heap.collect()
    }

    if program.heap.phase() == :idle or 100 * (made - made_by_last_tend) > room { return true }
    if 2 * made >= room { return false }
  }

  true
}

// Tends, and returns whether a collection is still under way that the promise applies to.
fn Program.tend_in_time(edit self) -> Bool {
  tend = @heap.tend()
  @heap.phase() != :idle and not tend.is_behind and not gives_up(tend.pause)
}

fn gives_up(pause: Pause?) -> Bool { pause?.has_finished == false }
