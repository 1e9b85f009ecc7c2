// Lemmas for the proofs in dirtymark.stet and proved.stet. They promise nothing more to a user.
part of dirtymark

// The collector can't free an object's target without freeing the object.
pub proof fn keeps_target(
  before: PagedHeap,
  heap: PagedHeap,
  owner: Int,
  index: Int,
  target: Object?,
) {
  claim if before.is_sound()
      and heap.is_sound()
      and heap.has_only_freed(before)
      and heap.space.plan.is_object(owner)
      and before.links(owner, index, target) {
    heap.holds_any(target)
  } by {
    prove heap.space.plan.owner(link_place(owner, index)) == owner
    prove heap.space.plan.is_link(link_place(owner, index))
  }
}

pub proof fn freeing_keeps_the_rest(before: PagedHeap, heap: PagedHeap) {
  require heap.is_sound(), heap.has_only_freed(before)
  claim heap.has_kept(before, none)

  // This is all that's needed of a sound heap.
  prove heap.space.plan.is_valid()
}

proof fn adding_keeps_owners(before: Space, space: Space, object: Size, links: Size, data: Size) {
  require before.plan.is_valid(), space.has_added(before, object, links, data)
  claim not before.plan.is_taken(object)
  claim every word: Int {
    if before.plan.is_taken(word) { space.plan.owner(word) == before.plan.owner(word) }
  }
}

// An empty object that's filled from another starts like it, and the rest are as they were.
proof fn filling_makes_a_clone(
  before: PagedHeap,
  empty: Space,
  heap: PagedHeap,
  clone: Size,
  original: Size,
  links: Size,
  data: Size,
) {
  require before.space.plan.is_valid(), before.space.plan.is_object(original)
  require empty.has_added(before.space, clone, links, data)
  require heap.space.plan == empty.plan, heap.space.has_filled(empty, clone, original)
  claim heap.space.plan.shape(clone).links == links and heap.space.plan.shape(clone).data == data
  claim heap.starts_like(clone, original)
  claim heap.has_kept(before, none)

  adding_keeps_owners(before.space, empty, clone, links, data)
  prove every word: Int {
    if before.space.plan.is_taken(word) { heap.space.word(word) == before.space.word(word) }
  }

  prove every word in original..before.space.plan.end(original) {
    heap.space.word(word) == empty.word(word)
  }
}

// No two objects share a word.
pub proof fn places_differ(heap: PagedHeap) {
  require heap.is_sound()
  claim every a: Int {
    every b: Int {
      if heap.space.plan.is_object(a) and heap.space.plan.is_object(b) and a < b {
        heap.space.plan.end(a) <= b
      }
    }
  }

  claim every a: Int {
    if heap.space.plan.is_object(a) {
      heap.space.plan.shape(a).links >= 0 and heap.space.plan.shape(a).data >= 0
    }
  }
}
