// The terms that the public calls' claims use. proved.stet puts those claims together.
part of dirtymark

// A new heap is sound, and stays so while the program only passes in objects that it can judge.
pub spec fn PagedHeap.is_sound(self) -> Bool { @collector.is_sound(@space) }

// The object came from this heap, or from one of its copies.
pub spec fn PagedHeap.owns(self, object: Object) -> Bool { object.heap_id == @id }

pub spec fn PagedHeap.owns_any(self, target: Object?) -> Bool {
  if target is some(object) { @owns(object) } else { true }
}

// The two were made separately, and drew different identities.
pub spec fn PagedHeap.is_apart_from(self, other: PagedHeap) -> Bool { @id != other.id }

// This is true of every object that the heap has returned, even once it has been freed, and of
// every other heap's. It only leaves out those that a copy has made since the two parted.
pub spec fn PagedHeap.can_judge(self, object: Object) -> Bool {
  not @owns(object)
    or (object.address != root_table and @space.has_made(object.address, object.serial))
}

pub spec fn PagedHeap.can_judge_any(self, target: Object?) -> Bool {
  if target is some(object) { @can_judge(object) } else { true }
}

// The object is this heap's, and hasn't been freed.
pub spec fn PagedHeap.holds(self, object: Object) -> Bool {
  @owns(object) and @space.plan.has(object.address, object.serial)
}

pub spec fn PagedHeap.holds_any(self, target: Object?) -> Bool {
  if target is some(object) { @holds(object) } else { true }
}

// One of an object's links, or of the roots, leads to this target, which hasn't been freed.
pub spec fn PagedHeap.links(self, owner: Int, index: Int, target: Object?) -> Bool {
  0 <= index < @space.plan.shape(owner).links
    and @space.target(link_place(owner, index)) == (target?.address else no_link)
    and @can_judge_any(target)
    and @holds_any(target)
}

pub spec fn PagedHeap.has_data(self, owner: Int, index: Int, value: u64) -> Bool {
  0 <= index < @space.plan.shape(owner).data and @space.word(@data_place(owner, index)) == value
}

// An object has another's first links and first words of data, and is empty beyond those.
pub spec fn PagedHeap.starts_like(self, clone: Int, original: Int) -> Bool {
  (shape, had) = (@space.plan.shape(clone), @space.plan.shape(original))
  (every index in 0..shape.links {
    @space.target(link_place(clone, index))
      == if index < had.links { @space.target(link_place(original, index)) } else { no_link }
  })
    and every index in 0..shape.data {
      @space.word(@data_place(clone, index))
        == if index < had.data { @space.word(@data_place(original, index)) } else { 0 }
    }
}

// The numbers of links and of words of data that a clone is to have.
pub spec fn PagedHeap.clone_sizes(self, original: Object, links: Size?, data: Size?) -> (Int, Int) {
  had = @space.plan.shape(original.address)
  (
    if links is some(count) { count } else { had.links },
    if data is some(count) { count } else { had.data },
  )
}

// The heap is still sound, and no freed object has come back.
pub spec fn PagedHeap.follows(self, before: PagedHeap) -> Bool {
  @is_sound() and @id == before.id and every object: Object {
    if before.can_judge(object) {
      @can_judge(object) and (before.holds(object) or not @holds(object))
    }
  }
}

// Objects may have been freed, but the roots and the objects that are left are as they were.
pub spec fn PagedHeap.has_only_freed(self, before: PagedHeap) -> Bool {
  @id == before.id and @space.has_only_freed(before.space)
}

// No object has been made or freed, and no other word has changed.
spec fn PagedHeap.has_only_changed(self, before: PagedHeap, address: Int) -> Bool {
  @space.plan == before.space.plan
    and @space.has_written(before.space, address, @space.word(address))
}

// The roots, and the objects that are in both heaps, are the same apart from one word.
pub spec fn PagedHeap.has_kept(self, before: PagedHeap, but: Int?) -> Bool {
  opaque
  every owner: Int {
    if before.space.plan.is_object(owner) and @space.plan.is_object(owner) {
      @space.plan.shape(owner) == before.space.plan.shape(owner)
        and every word in owner + header_words..before.space.plan.end(owner) {
          but == word or @space.word(word) == before.space.word(word)
        }
    }
  }
}

// The addresses of an object's links and data.
pub spec fn link_place(owner: Int, index: Int) -> Int { owner + header_words + index }

pub spec fn PagedHeap.data_place(self, owner: Int, index: Int) -> Int {
  @space.plan.links_end(owner) + index
}

// If a collection is marking, the page that has this word is dirty.
spec fn PagedHeap.will_notice(self, word: Int) -> Bool {
  @phase() is :idle | :sweeping or @space.dirty.has(word / @layout.page_words)
}

// The page that has this word may have become dirty. No other flag has changed.
spec fn PagedHeap.has_dirtied_only(self, before: PagedHeap, word: Int) -> Bool {
  @space.dirty.count() <= before.space.dirty.count() + 1 and every page: Int {
    page == word / @layout.page_words or @space.dirty.has(page) == before.space.dirty.has(page)
  }
}

pub spec fn PagedHeap.policy(self) -> Policy { @collector.policy }

// The step paused exactly if the stop rule said to, given the heap's policy and real dirty counts.
spec fn PagedHeap.ends_catch_up_by_rule(self, before: PagedHeap, step: Step) -> Bool {
  @collector.follows_stop_rule(before.collector, step)
    and @collector.counts_truly(@space, before.collector, before.space, step)
}

// How far a collection is from its end.
pub spec fn PagedHeap.distance(self) -> (Int, Int, Int, Int) { @collector.distance(@space) }

// The program's own calls don't move a collection on, and can't set it back.
pub spec fn PagedHeap.has_not_stepped(self, before: PagedHeap) -> Bool {
  @collector.has_same_state(before.collector)
    and @layout == before.layout
    and @distance() <= before.distance()
    and (@is_on_schedule() or not before.is_on_schedule())
}

// The step left a collection closer to its end, unless it had no budget.
spec fn PagedHeap.has_advanced(self, before: PagedHeap, budget: Int) -> Bool {
  @collector.has_advanced(@space, before.collector, before.space, budget)
}

// This catch-up, if there is one, has kept ahead of a program that dirties at most `most` pages
// between steps.
pub spec fn PagedHeap.is_on_pace(self, most: Size) -> Bool {
  @collector.is_on_pace(@layout.page_words, most)
}

// The budget that `step` would have now.
pub spec fn PagedHeap.step_budget(self) -> Int { @collector.paced_work(@space) }

pub spec fn PagedHeap.newly_dirty(self) -> Int { @collector.newly_dirty(@space) }

// If the heap was on pace, and at most `most` pages were newly dirty, then it's still on pace, and
// any pause had at most 8 + 4 * most / 3 pages. The policy has to suit the size of a page.
spec fn PagedHeap.keeps_pace(self, before: PagedHeap, step: Step, most: Size) -> Bool {
  @collector.keeps_pace(@space, before.collector, before.space, step, most)
}

pub spec fn PagedHeap.free_words(self) -> Int { @space.unused_words() }

// The words that were free when this collection began, and those that have been made since.
pub spec fn PagedHeap.room(self) -> Int { @collector.ledger.room }

pub spec fn PagedHeap.made_words(self) -> Int { @collector.ledger.made_words }

// The work that this collection has left is covered by the extra that tends have yet to do.
pub spec fn PagedHeap.is_on_schedule(self) -> Bool { @collector.is_on_schedule(@space) }

// The most that can have been made, at a tend that leaves a collection on schedule.
pub spec fn PagedHeap.most_made(self) -> Int { @collector.most_made() }

spec fn PagedHeap.keeps_schedule(self, before: PagedHeap, tend: Tend) -> Bool {
  @collector.keeps_schedule(@space, before.collector, before.space, tend)
}

// A step can't put a collection behind its schedule, unless its pause gives up.
spec fn PagedHeap.stays_on_schedule(self, before: PagedHeap, step: Step) -> Bool {
  @collector.has_same_count(@space, before.collector)
    and (@phase() == :idle or @most_made() >= before.most_made())
    and (@is_on_schedule() or step.gives_up() or not before.is_on_schedule())
}

spec fn PagedHeap.has_paused_briefly(self, step: Step) -> Bool {
  collector.is_brief(step.pause, @layout.page_words, @policy())
}
