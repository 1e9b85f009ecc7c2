// What the marker keeps true while a collection is marking.
part of marker

pub spec fn Marker.is_at_rest(self) -> Bool {
  @is_done() and @batch.is_empty() and @piece.size <= @piece.objects.size
}

// This holds between calls.
pub spec fn Marker.is_sound(self, space: Space) -> Bool { @is_tracing(space) and @batch.is_empty() }

spec fn Marker.is_tracing(self, space: Space) -> Bool { @is_tracing_from(@head, space) }

spec fn Marker.is_tracing_from(self, head: Int, space: Space) -> Bool {
  space.is_sound()
    and space.is_watched
    and can_mark(space.plan, space.marks, @queue)
    and @batch.leads_to_objects(space.plan)
    and 0 <= head <= @piece.size <= @piece.objects.size
    and @next_link <= @links_end
    and (every link in @next_link..@links_end { space.plan.is_link(link) })
    and every object: Int {
      times_in(@piece.objects, head, @piece.size, object) + @queue.times(object)
        == times_due(space, object)
    }
}

// How many times an address has to be in the queue: once for a marked object that hasn't been
// renewed, and otherwise never. An object that was renewed but not marked would make it negative.
spec fn times_due(space: Space, object: Int) -> Int {
  Int(space.plan.is_object(object) and space.marks.is_set(object)) - Int(space.is_renewed(object))
}

spec fn Marker.has_lone_object(self) -> Bool {
  @head + 1 == @piece.size and @queue.is_empty() and @next_link == @links_end
}

// A link that tracing has passed and won't read again, and whose target isn't marked. Only a rescan
// can save that target.
pub spec fn Marker.has_missed(self, space: Space, link: Int) -> Bool {
  space.plan.is_link(link)
    and space.is_renewed(space.plan.owner(link))
    and not (@next_link <= link < @links_end)
    and not @batch.will_mark(space.marks, space.target(link))
}

// The marker has changed no object, and has marked the target of each link that it passed.
pub spec fn Marker.has_kept_up(self, space: Space, before: Marker, space_before: Space) -> Bool {
  space.has_same_contents(space_before) and every link: Int {
    if @has_missed(space, link) { before.has_missed(space_before, link) }
  }
}

// A limit on the work of tracing, which begins at the size of the heap.
pub spec fn Marker.work_left(self, space: Space) -> Int {
  space.unrenewed_words() + @links_end - @next_link
}

// No link in from..to is missed, if its object begins before `next`.
spec fn Marker.has_rescanned(self, space: Space, from: Int, to: Int, next: Int) -> Bool {
  every link in from..to {
    if space.plan.owner(link) < next { not @has_missed(space, link) }
  }
}

proof fn taking_first(objects: [u32], from: Int, to: Int) {
  claim if 0 <= from < to <= objects.size {
    every object: Int {
      times_in(objects, from, to, object)
        == Int(objects[from] == object) + times_in(objects, from + 1, to, object)
    }
  }
}

proof fn clearing_lowest(bits: u64) {
  require bits != 0
  claim has_bit(bits, bits.trailing_zeros())
  claim (bits & u64(bits - 1)).trailing_zeros() > bits.trailing_zeros()
  claim every k in 0..64 {
    has_bit(bits & u64(bits - 1), k) == (has_bit(bits, k) and k != bits.trailing_zeros())
  }
}

// With nothing left to trace and nothing missed, the marks are all that a sweep needs.
pub proof fn marking_is_complete(marker: Marker, space: Space) {
  require marker.is_sound(space), marker.is_done()
  require every link: Int { not marker.has_missed(space, link) }
  claim space.is_ready_to_sweep() and space.is_renewed(root_table) and marker.is_at_rest()

  prove every link: Int {
    if space.plan.is_link(link) and space.is_renewed(space.plan.owner(link)) {
      space.is_renewed(space.target(link))
    }
  }
}

// A new object is marked and renewed already, and has no links, so the marker needn't hear of it.
pub proof fn adding_misses_nothing(
  marker: Marker,
  before: Space,
  space: Space,
  object: Size,
  links: Int,
  data: Int,
) {
  require marker.is_sound(before), space.is_sound(), space.is_watched, links >= 0, data >= 0
  require space.has_added(before, object, links, data)
  claim marker.is_sound(space)
  claim every link: Int {
    if marker.has_missed(space, link) { marker.has_missed(before, link) }
  }

  prove space.plan.is_object(object) and not before.plan.is_object(object)

  marking_one(space.plan, u32(object))
  prove every word: Int {
    if before.plan.is_taken(word) {
      space.plan.owner(word) == before.plan.owner(word) and before.plan.owner(word) != object
    }
  }

  prove every other: Int { times_due(space, other) == times_due(before, other) }
  prove space.plan.covers(space.marks)
}
