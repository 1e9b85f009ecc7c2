// What the collector keeps true from one step to the next.
part of collector

pub spec fn Collector.is_marking(self) -> Bool { @state is :marking | :catching_up(_, _) }

// This holds whatever objects the program passes in, even another heap's.
pub spec fn Collector.is_in_order(self, space: Space) -> Bool {
  has_flag_for_each_page(space)
    and space.is_watched == @is_marking()
    and (space.is_watched or space.dirty.count() == 0)
}

spec fn has_flag_for_each_page(space: Space) -> Bool {
  space.dirty.pages() * space.page_words() == space.size <= max_words
}

// This holds as long as the program only passes in objects that came from this heap.
pub spec fn Collector.is_sound(self, space: Space) -> Bool {
  space.plan.is_object(root_table) and match @state {
    :idle => space.is_sound() and space.is_swept() and @marker.is_at_rest()
    :marking => misses_are_dirty(@marker, space)
    :catching_up(_, round) => round.is_sound(space, @marker)
    :sweeping(sweeper) => sweeper.is_sound(space) and @marker.is_at_rest()
  }
}

spec fn misses_are_dirty(marker: Marker, space: Space) -> Bool {
  marker.is_sound(space) and every link: Int {
    if marker.has_missed(space, link) { space.is_dirty(link) }
  }
}

pub proof fn adding_keeps_sound(
  collector: Collector,
  before: Space,
  space: Space,
  object: Int,
  links: Int,
  data: Int,
) {
  require collector.is_sound(before), space.is_sound(), links >= 0, data >= 0
  require space.has_added(before, object, links, data),
    space.has_only_dirtied(before),
    space.has_same_garbage(before)
  require space.is_watched == before.is_watched, space.unswept == before.unswept
  require space.size == before.size, space.page_words() == before.page_words()
  claim collector.is_sound(space)

  if collector.is_marking() {
    adding_misses_nothing(collector.marker, before, space, object, links, data)
  }
}
