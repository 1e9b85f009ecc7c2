// What the collector keeps true from one step to the next.
part of collector

pub spec fn Collector.is_marking(self) -> Bool { @state is :marking | :catching_up(_, _) }

// This holds whatever objects the program passes in, even another heap's.
pub spec fn Collector.is_in_order(self, space: Space) -> Bool {
  has_flag_for_each_page(space)
    and space.is_watched == @is_marking()
    and (space.is_watched or space.dirty.count() == 0)
}

spec fn has_flag_for_each_page(space: Space) -> Bool {
  space.dirty.pages() * space.page_words() == space.size <= max_words
}
