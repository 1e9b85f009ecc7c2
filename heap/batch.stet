// Links that have been read, and whose targets are about to be marked.
//
// Nearly every mark is missing from the cache, and the number of links in an object is hard to
// predict. So links are gathered first, and then marked by loops that don't branch on what they
// read, which lets the misses overlap. The targets are still marked and queued in order.
import ./link { guess_of, no_link, target_of }
import ./marks { Marks }
import ./plan { Plan, marking_one }
import ./prefetch { prefetch_object }
import ./queue { Queue }
import ./space { header_words, word_at }

// A batch is marked once it has this many links.
const capacity = 256

// Up to `few_links` are gathered `copy_links` at a time, and the extra ones are then overwritten.
pub const few_links = 32
const copy_links = 4

// How far ahead in the queue an object is fetched.
pub const prefetch_distance = 16

// Marks have only been added, and only to objects. Each of those has been queued once.
pub spec fn queues_new_marks(
  plan: Plan,
  marks_before: Marks,
  queue_before: Queue,
  marks: Marks,
  queue: Queue,
) -> Bool {
  plan.covers(marks)
    and queue.is_valid()
    and (every word: Int {
      if marks_before.is_set(word) { marks.is_set(word) }
    })
    and every object: Int {
      queue.times(object) - queue_before.times(object)
        == Int(plan.is_object(object) and marks.is_set(object) and not marks_before.is_set(object))
    }
}

pub spec fn can_mark(plan: Plan, marks: Marks, queue: Queue) -> Bool {
  plan.is_valid()
    and plan.is_object(no_link)
    and plan.covers(marks)
    and marks.is_set(no_link)
    and queue.is_valid()
}

spec fn lead_to_objects(links: [u64], plan: Plan) -> Bool {
  every link in links { plan.is_object(target_of(link)) }
}

pub type Batch {
  links: [u64; capacity + few_links] = [0; capacity + few_links],
  size: Int = 0,
  targets: [u32; capacity + few_links] = [0; capacity + few_links],
} where 0 <= size < capacity + few_links

pub spec fn Batch.is_empty(self) -> Bool { @size == 0 }

pub spec fn Batch.leads_to_objects(self, plan: Plan) -> Bool {
  every i in 0..@size { plan.is_object(target_of(@links[i])) }
}

// Whether an object is marked already, or will be by the next flush.
pub spec fn Batch.will_mark(self, marks: Marks, object: Int) -> Bool {
  marks.is_set(object) or @has_link_to(object)
}

spec fn Batch.has_link_to(self, object: Int) -> Bool {
  opaque
  any i in 0..@size { target_of(@links[i]) == object }
}

pub fn Batch.new() -> Batch {
  claim result.is_empty()

  Batch {}
}

// Takes the links in words[first..first + count]. It may mark their targets now, or leave that to
// `flush`.
pub inline fn Batch.add(
  edit self,
  words: [u64],
  plan: ProofOnly<Plan>,
  first: Size,
  count: Size,
  edit marks: Marks,
  edit queue: Queue,
) {
  spec was_ready = can_mark(plan, old marks, old queue)
    and (old self).leads_to_objects(plan)
    and every at in first..first + count { plan.is_object(target_of(word_at(words, at))) }

  claim if was_ready {
    queues_new_marks(plan, old marks, old queue, marks, queue) and @leads_to_objects(plan)
  }

  claim if was_ready {
    every object: Int {
      if (old self).will_mark(old marks, object) { @will_mark(marks, object) }
    }
  }

  claim if was_ready {
    every at in first..first + count { @will_mark(marks, target_of(word_at(words, at))) }
  }

  if count > few_links or first + few_links > words.size {
    @add_many(words, plan, words[first..first + count], edit marks, edit queue)
    return
  }

  if @size >= capacity { @flush(words, plan, edit marks, edit queue) }
  spec before = self
  var at = 0
  loop {
    invariant every i in @size..@size + at {
      i < @links.size and @links[i] == word_at(words, first + i - @size)
    }

    @links[@size + at..@size + at + copy_links].copy_from(
      words[first + at..first + at + copy_links]
    )
    at += copy_links
    if at >= count { break }
  }

  @size += count
  prove every object: Int {
    if before.has_link_to(object) { @has_link_to(object) }
  }

  prove every word in first..first + count { @has_link_to(target_of(word_at(words, word))) } by {
    prove @links[before.size + word - first] == word_at(words, word)
  }
}

fn Batch.add_many(
  edit self,
  words: [u64],
  plan: ProofOnly<Plan>,
  links: [u64],
  edit marks: Marks,
  edit queue: Queue,
) {
  spec was_ready = can_mark(plan, old marks, old queue)
    and (old self).leads_to_objects(plan)
    and lead_to_objects(links, plan)

  claim @is_empty()
  claim if was_ready { queues_new_marks(plan, old marks, old queue, marks, queue) }
  claim if was_ready {
    every object: Int {
      if (old self).will_mark(old marks, object) { marks.is_set(object) }
    }
  }

  claim if was_ready {
    every link in links { marks.is_set(target_of(link)) }
  }

  @flush(words, plan, edit marks, edit queue)
  var done: Size = 0
  while done < links.size {
    end = min(done + capacity, links.size)
    mark_targets(words, plan, links[done..end], edit @targets, edit marks, edit queue)
    done = end
  }
}

// Marks the links' targets, and adds to the queue those that weren't marked before.
pub fn Batch.flush(
  edit self,
  words: [u64],
  plan: ProofOnly<Plan>,
  edit marks: Marks,
  edit queue: Queue,
) {
  spec was_ready = can_mark(plan, old marks, old queue) and (old self).leads_to_objects(plan)

  claim @is_empty()
  claim if was_ready { queues_new_marks(plan, old marks, old queue, marks, queue) }
  claim if was_ready {
    every object: Int {
      if (old self).will_mark(old marks, object) { marks.is_set(object) }
    }
  }

  if @size == 0 { return }
  mark_targets(words, plan, @links[..@size], edit @targets, edit marks, edit queue)
  @size = 0
}

inline fn mark_targets(
  words: [u64],
  plan: ProofOnly<Plan>,
  links: [u64],
  edit targets: [u32],
  edit marks: Marks,
  edit queue: Queue,
) {
  spec was_ready = can_mark(plan, old marks, old queue) and lead_to_objects(links, plan)

  require links.size <= targets.size
  claim if was_ready { queues_new_marks(plan, old marks, old queue, marks, queue) }
  claim if was_ready {
    every link in links { marks.is_set(target_of(link)) }
  }

  spec is_ready = can_mark(plan, marks, queue) and lead_to_objects(links, plan)
  var count = 0
  for done, link in links {
    invariant if is_ready {
      every i in 0..count { plan.is_object(targets[i]) }
    }

    invariant every i in 0..done {
      target_of(links[i]) == no_link or any j in 0..count { targets[j] == target_of(links[i]) }
    }

    target = target_of(link)
    targets[count] = target
    count += Int(target != no_link)
  }

  for target in targets[..count] { marks.prefetch(target) }

  queue.make_room(count)

  // Nothing else fetches the start of a piece, which is all of it when a list is being traced.
  var size = queue.last.size
  if size < prefetch_distance {
    for link in links.first_items(2 * prefetch_distance) {
      prefetch_links(words, target_of(link))
      prefetch_links(words, guess_of(link))
    }
  }

  for done, target in targets[..count] {
    invariant if is_ready {
      queues_new_marks(plan, old marks, old queue, marks, queue.with_last_size(size))
        and every i in 0..done { marks.is_set(targets[i]) }
    }

    proof if is_ready { marking_one(plan, target) }

    // A target that's marked already is stored too, and the next one overwrites it.
    queue.store(size, target)
    size += Int(not marks.has(target))
    marks.add(target)
  }

  queue.keep_stored(size)
}

// Fetches an object's header and its first few links.
pub inline fn prefetch_links(words: [u64], object: u32) {
  prefetch_object(words, object, last: header_words + copy_links - 1)
}
