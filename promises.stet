// The terms that the public calls' claims use. proved.stet puts those claims together.
part of dirtymark

// A new heap is sound, and stays so while the program only passes in objects that it has made.
pub spec fn PagedHeap.is_sound(self) -> Bool { @collector.is_sound(@space) }

// This is true of every object that the heap has returned, even once it has been freed.
pub spec fn PagedHeap.has_made(self, object: Object) -> Bool {
  object.address != root_table and @space.has_made(object.address, object.serial)
}

pub spec fn PagedHeap.has_made_any(self, target: Object?) -> Bool {
  if target is some(object) { @has_made(object) } else { true }
}

// The object hasn't been freed.
pub spec fn PagedHeap.holds(self, object: Object) -> Bool {
  @space.plan.has(object.address, object.serial)
}

pub spec fn PagedHeap.holds_any(self, target: Object?) -> Bool {
  if target is some(object) { @holds(object) } else { true }
}

// The link in this word leads to this target, which hasn't been freed.
spec fn PagedHeap.leads_to(self, link: Int, target: Object?) -> Bool {
  @space.target(link) == (target?.address else no_link)
    and @has_made_any(target)
    and @holds_any(target)
}

// The heap is still sound, and no freed object has come back.
pub spec fn PagedHeap.follows(self, before: PagedHeap) -> Bool {
  @is_sound() and every object: Object {
    if before.has_made(object) {
      @has_made(object) and (before.holds(object) or not @holds(object))
    }
  }
}

// Objects may have been freed, but the roots and the objects that are left are as they were.
pub spec fn PagedHeap.has_only_freed(self, before: PagedHeap) -> Bool {
  @space.has_only_freed(before.space)
}

// No object has been made or freed, and no other word has changed.
spec fn PagedHeap.has_only_changed(self, before: PagedHeap, address: Int) -> Bool {
  @space.plan == before.space.plan
    and @space.has_written(before.space, address, @space.word(address))
}

spec fn link_word_of(object: Int, index: Int) -> Int { object + header_words + index }

spec fn PagedHeap.data_word_of(self, object: Object, index: Int) -> Int {
  @space.plan.links_end(object.address) + index
}

// If a collection is marking, the page that has this word is dirty.
spec fn PagedHeap.will_notice(self, word: Int) -> Bool {
  @phase() is :idle | :sweeping or @space.dirty.has(word / @layout.page_words)
}
