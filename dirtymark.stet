// A mostly concurrent garbage collector for a simulated paged heap. It has no write barrier, and
// learns of the program's writes only from each page's dirty flag.

pub module

import clock { random_id }
import ./heap/catch_up
import ./heap/collector { Collector }
import ./heap/link { no_link }
import ./heap/space { Space, header_words, max_words, root_table }

part promises, lemmas

pub type Policy = collector.Policy
pub type StepWork = collector.StepWork
pub type StartShare = collector.StartShare
pub type Phase = collector.Phase
pub type Step = collector.Step
pub type Tend = collector.Tend
pub type Pause = collector.Pause
pub type StopReason = catch_up.StopReason

// The heap's size is fixed. A word has 64 bits, so the default page has 4 KiB.
pub data Layout { pages: Size, page_words: Size = 512, roots: Size }
  where page_words.is_power_of_two(), "a page's size has to be a power of two",
    pages <= max_words / page_words, "a heap has at most 2^32 words",
    header_words + roots <= pages * page_words, "the roots have to fit in the heap"

// Refers to an object, but doesn't keep it alive. Any heap that was made separately refuses it.
pub type Object { pub readonly address: u32, heap_id: u32, serial: u64 }

Object is Equal

// No run of free words was long enough.
pub data NoRoom { links: Size, data: Size }

NoRoom is Shown {
  fn text(self) -> Text {
    "the heap has no room for an object with {@links} links and {@data} words of data"
  }
}

// The object wasn't reachable from a root, and has been collected.
pub data Freed { address: u32 }

Freed is Shown {
  fn text(self) -> Text { "the object that was at address {@address} has been freed" }
}

// The object came from a heap that was made separately. Its address is in that heap.
pub data Foreign { address: u32 }

Foreign is Shown {
  fn text(self) -> Text { "the object at address {@address} belongs to another heap" }
}

pub type PagedHeap {
  pub readonly layout: Layout,
  // Drawn at random, and shared only with the heap's copies. Callers must never see it, so that
  // their runs repeat. It has 32 bits, which fit beside an Object's address.
  id: u32,
  space: Space,
  collector: Collector,
}
  claim @collector.is_in_order(@space) and @space.page_words() == @layout.page_words
  claim @space.size == @layout.pages * @layout.page_words
  // Pages are only watched while a collection is marking. At other times none is dirty.
  claim @collector.is_marking() or @space.dirty.count() == 0
  // The settings and the identity never change, and only the collector's own calls move a
  // collection on.
  claim every pub method { @policy() == (old self).policy() and @layout == old @layout }
  claim every pub method { @id == old @id }
  claim every pub method except [tend, start_collection, step, step_within, collect] {
    @has_not_stepped(old self)
  }
  // A clone may add to the marker's queue. The program's other calls leave even that alone.
  claim every pub method except [tend, start_collection, step, step_within, collect, clone] {
    @collector.has_same_marker(old @collector)
  }
  // Only a write gives the collector a page to rescan. Each claims that it's just its own.
  claim every pub method except [set_root, set_link, set_data] {
    @space.dirty.count() <= (old @space).dirty.count()
  }
  // The heap stays sound, and no freed object comes back. The four calls that are left out claim
  // the same, if it can judge the objects that they're given.
  claim every pub method except [set_root, set_link, set_data, clone] {
    if (old self).is_sound() { @follows(old self) }
  }

// The heap takes a random number to know its own objects by, so importers grant `Random.bytes`.
pub fn PagedHeap.new(layout: Layout, policy: Policy = Policy {}) -> PagedHeap uses Random.bytes {
  claim result.is_sound() and result.policy() == policy
  claim last random_id(limit) returned drawn and limit == 1 << 32 and result.id == drawn

  id = u32(random_id(1 << 32))
  space = Space.new(layout.pages, layout.page_words, layout.roots)
  PagedHeap { layout, id, collector: Collector.new(policy, space), space }
}

// Call this between the program's turns, in place of `start_collection` and `step`. It begins a
// collection once the program has used up the policy's `start_share` of the free words, or has been
// refused room. Any object that isn't reachable from a root may be freed.
//
// It does a step's work, and extra for the words made during the collection, so as to end that
// before half of its room is used. If it's behind, the program may tend again at once to catch up.
// It pauses at most once. If that pause gives up, it goes on marking with its unspent extra.
pub fn PagedHeap.tend(edit self) -> ignorable Tend {
  claim result.work <= (old self).step_budget() + @policy().extra_limit
  claim terminates
  claim if (old self).is_sound() {
    @has_only_freed(old self) and ((old self).phase() == :idle or @has_advanced(old self, 1))
  }

  claim @ends_catch_up_by_rule(old self, result.step()) and @has_paused_briefly(result.step())
  claim every most: Size { @keeps_pace(old self, result.step(), most) }
  claim if (old self).is_sound() { @keeps_schedule(old self, result) }
  claim @newly_dirty() == 0

  @collector.tend(edit @space)
}

// Begins a collection, unless one is under way. Only steps and tends move it forward.
pub fn PagedHeap.start_collection(edit self) {
  claim @phase() != :idle and ((old self).phase() == :idle or identical(self, old self))
  claim if (old self).is_sound() { @has_only_freed(old self) }
  claim if (old self).is_sound() and (old self).phase() == :idle {
    @is_on_schedule() and @room() == (old self).free_words() and @made_words() == 0
  }

  @collector.start(edit @space)
}

// Does a little of the collector's work, and then the pause if it's due. Any object that isn't
// reachable from a root may be freed.
//
// During catch-up, the step grows with the number of pages dirtied since the last one. That keeps
// the backlog falling until it's about what the program dirties between two steps.
pub fn PagedHeap.step(edit self) -> ignorable Step {
  claim terminates
  claim if (old self).is_sound() { @has_only_freed(old self) and @has_advanced(old self, 1) }
  claim @ends_catch_up_by_rule(old self, result) and @has_paused_briefly(result)
  claim every most: Size { @keeps_pace(old self, result, most) }
  claim if (old self).is_sound() { @stays_on_schedule(old self, result) }
  claim @newly_dirty() == 0

  @step_within(@collector.paced_budget(@space))
}

// This is `step` with a fixed budget. If the program dirties pages faster than that can rescan
// them, catch-up stalls, and the pause has the whole backlog to rescan.
pub fn PagedHeap.step_within(edit self, budget: Size) -> ignorable Step {
  claim result.work <= budget
  claim terminates
  claim if (old self).is_sound() {
    @has_only_freed(old self) and @has_advanced(old self, budget)
  }

  claim @ends_catch_up_by_rule(old self, result) and @has_paused_briefly(result)
  claim if budget >= (old self).step_budget() {
    every most: Size { @keeps_pace(old self, result, most) }
  }

  claim if (old self).is_sound() { @stays_on_schedule(old self, result) }

  @collector.step(edit @space, budget)
}

// Frees everything that's unreachable, without letting the program run, so it isn't brief.
pub fn PagedHeap.collect(edit self) {
  claim @phase() == :idle
  claim if (old self).is_sound() { @has_only_freed(old self) }

  // A collection that's under way may already have marked what's now garbage.
  @collector.finish(edit @space)
  @collector.start(edit @space)
  @collector.finish(edit @space)
}

pub fn PagedHeap.phase(self) -> Phase { @collector.phase() }

pub fn PagedHeap.dirty_pages(self) -> Size { @space.dirty.count() }

// Makes an object whose links are none and whose data is 0. It takes two more words for its header.
// This dirties no page and never collects, so link the object from a root at any time before the
// next step or tend.
pub fn PagedHeap.allocate(edit self, links: Size, data: Size = 0) -> Object fails NoRoom {
  claim if (old self).is_sound() { @has_kept(old self, none) } by {
    prove every owner: Int {
      if (old @space).plan.is_object(owner) {
        @space.plan.shape(owner) == (old @space).plan.shape(owner)
      }
    }
  }

  claim if (old self).is_sound() {
    if succeeds {
      @can_judge(result)
        and @holds(result)
        and @space.has_added(old @space, result.address, links, data)
    } else {
      @space.holds_same(old @space)
    }
  }

  claim if succeeds { @owns(result) }
  claim @made_words()
    == (old self).made_words() + if succeeds { header_words + links + data } else { 0 }
  claim identical(@space.dirty, old @space.dirty)

  address = @space.allocate(links, data) else {
    @collector.notice_refusal()
    fail NoRoom { links, data }
  }

  @collector.notice_made(links, data)
  proof if (old self).is_sound() {
    collector.adding_keeps_sound(@collector, old @space, @space, address, links, data)
  }

  Object { address: u32(address), heap_id: @id, serial: @space.serials.last }
}

// Makes an object with another's first links and first words of data, as many of each as fit, and
// empty beyond that. A size that's left out is the original's. The links' targets aren't cloned.
// This counts as an `allocate`, and takes time by the clone's size.
pub fn PagedHeap.clone(
  edit self,
  original: Object,
  links: Size? = none,
  data: Size? = none,
) -> Object fails Freed | Foreign | NoRoom {
  spec was_ready = (old self).is_sound() and (old self).can_judge(original)
  spec sizes = (old self).clone_sizes(original, links, data)

  claim (fails Foreign(_)) == not @owns(original)
  claim if fails Freed(_) or fails Foreign(_) { identical(self, old self) }
  claim if was_ready { (succeeds or fails NoRoom(_)) == (old self).holds(original) }
  claim if was_ready and fails NoRoom(refusal) {
    refusal.links == sizes.0 and refusal.data == sizes.1
  }

  claim if was_ready { @follows(old self) }
  claim if was_ready { @has_kept(old self, none) }
  claim if was_ready {
    every object: Object {
      if (old self).holds(object) { @holds(object) }
    }
  }

  claim if was_ready and succeeds {
    @can_judge(result)
      and @holds(result)
      and not (old @space.plan).is_object(result.address)
      and @space.plan.shape(result.address).links == sizes.0
      and @space.plan.shape(result.address).data == sizes.1
  }

  claim if was_ready and succeeds { @starts_like(result.address, original.address) }
  claim if was_ready {
    @made_words()
      == (old self).made_words() + if succeeds { header_words + sizes.0 + sizes.1 } else { 0 }
  }

  claim identical(@space.dirty, old @space.dirty)

  address = @address_of(original)
  link_count = links else @space.link_count(address)
  data_count = data else @space.data_count(address)
  prove if was_ready {
    (link_count, data_count) == sizes and @space.plan.is_object(address)
  }

  clone = @allocate(link_count, data_count)

  spec empty = @space
  @space.fill_from(clone.address, original: address)
  proof if (old self).is_sound() and (old self).can_judge(original) {
    adding_keeps_owners(old @space, empty, clone.address, link_count, data_count)
    collector.filling_spares_the_rest(@collector, empty, @space, clone.address, address)
  }

  @collector.notice_links(edit @space, clone.address)
  proof if (old self).is_sound() and (old self).can_judge(original) {
    filling_makes_a_clone(old self, empty, self, clone.address, address, link_count, data_count)
  }

  clone
}

// Whether an object can still be used. If not, any call that's given it fails with Foreign if
// it's another heap's, and otherwise with Freed.
pub fn PagedHeap.has(self, object: Object) -> Bool {
  claim if @is_sound() and @can_judge(object) { result == @holds(object) }
  claim if result { @owns(object) }

  object.heap_id == @id and @space.has(object.address, object.serial)
}

pub fn PagedHeap.root(self, index: Int) -> Object? {
  claim if @is_sound() { @links(root_table, index, result) }

  @target(@link_address(root_table, index))
}

pub fn PagedHeap.set_root(edit self, index: Int, target: Object?) fails Freed | Foreign {
  spec word = link_place(root_table, index)

  claim (fails Foreign(_)) == not @owns_any(target)
  claim if fails { identical(self, old self) }
  claim if (old self).is_sound() and (old self).can_judge_any(target) {
    @follows(old self)
      and succeeds == (old self).holds_any(target)
      and if succeeds {
        @links(root_table, index, target) and @has_only_changed(old self, word)
      }
  }

  claim if succeeds { @will_notice(word) and @has_dirtied_only(old self, word) }

  @space.write(@link_address(root_table, index), @link_word(target))
}

pub fn PagedHeap.link(self, object: Object, index: Int) -> Object? fails Freed | Foreign {
  claim (fails Foreign(_)) == not @owns(object)
  claim if @is_sound() and @can_judge(object) {
    succeeds == @holds(object) and if succeeds { @links(object.address, index, result) }
  }

  @target(@link_address(@address_of(object), index))
}

pub fn PagedHeap.set_link(edit self, object: Object, index: Int, target: Object?)
    fails Freed | Foreign {
  spec word = link_place(object.address, index)

  claim if not @owns(object) { fails Foreign(_) }
  claim if not @owns_any(target) { fails }
  claim if fails { identical(self, old self) }
  claim if (old self).is_sound()
      and (old self).can_judge(object)
      and (old self).can_judge_any(target) {
    @follows(old self)
      and succeeds == ((old self).holds(object) and (old self).holds_any(target))
      and (fails Foreign(_))
        == (not @owns(object) or ((old self).holds(object) and not @owns_any(target)))
      and if succeeds {
        @links(object.address, index, target) and @has_only_changed(old self, word)
      }
  }

  claim if succeeds { @will_notice(word) and @has_dirtied_only(old self, word) }

  @space.write(@link_address(@address_of(object), index), @link_word(target))
}

pub fn PagedHeap.data(self, object: Object, index: Int) -> u64 fails Freed | Foreign {
  claim (fails Foreign(_)) == not @owns(object)
  claim if @is_sound() and @can_judge(object) {
    succeeds == @holds(object) and if succeeds { @has_data(object.address, index, result) }
  }

  @space.words[@data_address(@address_of(object), index)]
}

pub fn PagedHeap.set_data(edit self, object: Object, index: Int, value: u64) fails Freed | Foreign {
  spec word = (old self).data_place(object.address, index)

  claim (fails Foreign(_)) == not @owns(object)
  claim if fails { identical(self, old self) }
  claim if (old self).is_sound() and (old self).can_judge(object) {
    @follows(old self)
      and succeeds == (old self).holds(object)
      and if succeeds {
        @has_data(object.address, index, value)
          and @has_only_changed(old self, word)
          and @will_notice(word)
          and @has_dirtied_only(old self, word)
      }
  }

  @space.write_data(@data_address(@address_of(object), index), value)
}

pub fn PagedHeap.link_count(self, object: Object) -> Size fails Freed | Foreign {
  claim (fails Foreign(_)) == not @owns(object)
  claim if @is_sound() and @can_judge(object) {
    succeeds == @holds(object) and if succeeds { result == @space.plan.shape(object.address).links }
  }

  @space.link_count(@address_of(object))
}

pub fn PagedHeap.data_count(self, object: Object) -> Size fails Freed | Foreign {
  claim (fails Foreign(_)) == not @owns(object)
  claim if @is_sound() and @can_judge(object) {
    succeeds == @holds(object) and if succeeds { result == @space.plan.shape(object.address).data }
  }

  @space.data_count(@address_of(object))
}

// How many objects take up memory, whether or not they're reachable.
pub fn PagedHeap.object_count(self) -> Int { @space.object_count() - 1 }

// This includes the headers and the table of roots.
pub fn PagedHeap.used_words(self) -> Size { @space.used_words() }

inline fn PagedHeap.address_of(self, object: Object) -> u32 fails Freed | Foreign {
  if object.heap_id != @id { fail Foreign { address: object.address } }
  if not @has(object) { fail Freed { address: object.address } }
  object.address
}

inline fn PagedHeap.link_address(self, object: u32, index: Int) -> Size {
  require 0 <= index < @space.link_count(object)

  Int(object) + header_words + index
}

inline fn PagedHeap.data_address(self, object: u32, index: Int) -> Size {
  require 0 <= index < @space.data_count(object)

  Int(object) + header_words + @space.link_count(object) + index
}

inline fn PagedHeap.link_word(self, target: Object?) -> u64 fails Freed | Foreign {
  if target is some(object) { @space.link_to(@address_of(object)) } else { no_link }
}

inline fn PagedHeap.target(self, link_address: Size) -> Object? {
  address = @space.follow(link_address)
  if address == no_link {
    none
  } else {
    Object { address, heap_id: @id, serial: @space.serial(address) }
  }
}
