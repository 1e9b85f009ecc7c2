// Marks what's reachable, breadth first, a limited number of words at a time.
import ./batch { Batch, few_links, prefetch_distance, prefetch_links, can_mark, queues_new_marks }
import ./bitmap { block_words }
import ./link { guess_of, target_of }
import ./plan { marking_one }
import ./prefetch { prefetch_lines }
import ./queue { Piece, Queue, times_in }
import ./space { Space, header_words, root_table }

part marker_rules

// This much of a page is fetched before its rescan. The processor follows a longer one by itself.
const rescan_prefetch_words = 512

pub type Marker {
  // The marked objects whose links haven't been read are piece[head..], and then all of `queue`.
  piece: Piece,
  head: Size = 0,
  queue: Queue,
  // The links that are left of the object being traced. A large one takes many steps.
  next_link: Size = 0,
  links_end: Size = 0,
  // It's empty between calls.
  batch: Batch = Batch.new(),
}
  claim @head <= @piece.size and @next_link <= @links_end

pub fn Marker.new() -> Marker {
  claim result.is_at_rest()

  Marker { piece: Piece.new(), queue: Queue.new() }
}

// The last sweep has already cleared the marks.
pub fn Marker.start(edit self, edit space: Space) {
  claim not @is_done()
  claim if (old self).is_at_rest() and (old space).is_unmarked() and space.is_watched {
    @is_sound(space)
  }

  space.marks.add(root_table)
  @queue.push(root_table)
}

// Whether every marked object's links have been read at least once.
pub fn Marker.is_done(self) -> Bool {
  @head == @piece.size and @queue.is_empty() and @next_link == @links_end
}

// Follows links until it's done or has spent the budget, and returns what it spent: one for each
// object, and one for each link. It renews each object as it leaves the queue, which is just once.
pub fn Marker.trace(edit self, edit space: Space, budget: Size) -> Size {
  claim result <= budget
  claim result == budget or @is_done()
  claim if (old self).is_done() { result == 0 and @is_done() }
  claim if result == 0 { @is_done() == (old self).is_done() }
  claim if (old self).is_sound(old space) {
    @work_left(space) + result <= (old self).work_left(old space)
  }

  claim if (old self).is_sound(old space) {
    @is_sound(space) and @has_kept_up(space, old self, old space)
  }

  var left = budget
  while left > 0 and not @is_done() {
    decreases left
    invariant left < budget or @is_done() == (old self).is_done()

    invariant if (old self).is_sound(old space) {
      @is_sound(space) and @has_kept_up(space, old self, old space)
    }

    if @next_link == @links_end {
      if @head == @piece.size { @start_next_piece() }
      if @head + 1 == @piece.size and @queue.is_empty() { left -= @trace_chain(edit space, left) }

      left -= @trace_piece(edit space, left)
    } else {
      count = min(left, @links_end - @next_link)
      @read_links(edit space, count)
      left -= count
    }

    @flush(edit space)
  }

  budget - left
}

// Goes on with an object that's partly traced.
inline fn Marker.read_links(edit self, edit space: Space, count: Size) {
  proved require @next_link + count <= @links_end
  claim @next_link == old @next_link + count
  claim if (old self).is_tracing(old space) {
    @is_tracing(space) and @has_kept_up(space, old self, old space)
  }

  @batch.add(space.words, space.plan, @next_link, count, edit space.marks, edit @queue)
  @next_link += count
}

inline fn Marker.flush(edit self, edit space: Space) {
  claim if (old self).is_tracing(old space) {
    @is_sound(space) and @has_kept_up(space, old self, old space)
  }

  @batch.flush(space.words, space.plan, edit space.marks, edit @queue)
}

fn Marker.start_next_piece(edit self) {
  @queue.take_piece(edit @piece)
  @head = 0
}

// Traces the only object in the queue, and goes on while each leads to just one more. That's a
// list, which has no misses to overlap, so a batch would only slow it down.
inline fn Marker.trace_chain(edit self, edit space: Space, budget: Size) -> Size {
  spec was_ready = (old self).is_sound(old space)

  proved require @has_lone_object()
  claim result <= budget and @next_link == old @next_link and @links_end == old @links_end
  claim result > 0 or @head == old @head
  claim if was_ready {
    @work_left(space) + result <= (old self).work_left(old space)
  }

  claim if was_ready {
    @is_sound(space) and @has_kept_up(space, old self, old space)
  }

  spec is_ready = @is_sound(space)

  // The queue stays empty until the chain ends, so every object's finds are stored from place 0.
  @queue.make_room(few_links)
  var object = @piece.objects[@head], left = budget
  loop {
    decreases left

    invariant if is_ready {
      space.is_sound()
        and can_mark(space.plan, space.marks, @queue)
        and (every other: Int { Int(other == object) == times_due(space, other) })
        and @has_kept_up(space, old self, old space)
    }

    first = Int(object) + header_words
    count = space.link_count(object)
    if count >= min(left, few_links) {
      // This one is left to `trace_piece`. It may never have been queued, so it takes the place of
      // the chain's first object, which has then been traced.
      @piece.objects[@head] = object
      proof if is_ready { taking_first(@piece.objects, @head, @piece.size) }
      return budget - left
    }

    spec (traced, unrenewed) = (object, space)
    prove if is_ready { times_due(space, object) == 1 }
    space.renew(object)
    left -= 1 + count
    spec (marks, queue) = (space.marks, @queue)
    prove if is_ready {
      every at in first..first + count {
        space.plan.owner(at) == traced and space.plan.is_object(space.target(at))
      }
    }

    var found = 0
    for done, link in space.words[first..first + count] {
      invariant found == 0
        or (found <= @queue.last.objects.size and @queue.last.objects[found - 1] == object)
      invariant if is_ready {
        queues_new_marks(space.plan, marks, queue, space.marks, @queue.with_last_size(found))
          and every at in first..first + done { space.marks.is_set(space.target(at)) }
      }

      prove link == space.word(first + done)

      // An empty link needs no test of its own. It's the root table's address, which is marked.
      if not space.marks.has(target_of(link)) {
        object = target_of(link)
        prefetch_links(space.words, guess_of(link))
        proof if is_ready { marking_one(space.plan, object) }
        space.marks.add(object)
        @queue.store(found, object)
        found += 1
      }
    }

    // A lone object is traced next, without entering the queue.
    if found != 1 {
      @head += 1
      @queue.keep_stored(found)
      return budget - left
    }

    proof taking_first(@queue.last.objects, 0, 1)
  }
}

// Traces objects until their piece ends, or it has begun one that the budget doesn't cover.
inline fn Marker.trace_piece(edit self, edit space: Space, budget: Size) -> Size {
  spec was_ready = (old self).is_tracing(old space) and old @next_link == old @links_end

  claim result <= budget and (result > 0 or budget == 0 or old @head == @piece.size)
  claim if was_ready {
    @work_left(space) + result <= (old self).work_left(old space)
  }

  claim if was_ready {
    @is_tracing(space) and @has_kept_up(space, old self, old space)
  }

  spec is_ready = @is_tracing(space) and @next_link == @links_end
  var head = @head, left = budget
  objects = @piece.objects[..@piece.size]
  while head < objects.size and left > 0 {
    invariant head <= objects.size and (left < budget or head == @head)
    invariant if is_ready {
      @work_left(space) + budget - left <= (old self).work_left(old space)
    }

    invariant if is_ready {
      @is_tracing_from(head, space) and @has_kept_up(space, old self, old space)
    }

    spec object = objects[head]
    proof taking_first(@piece.objects, head, @piece.size)
    prove if is_ready { times_due(space, object) == 1 and space.may_renew(object) }
    if objects.get(head + prefetch_distance) is some(later) { prefetch_links(space.words, later) }
    first = Int(objects[head]) + header_words
    count = space.link_count(objects[head])
    space.renew(objects[head])
    head += 1
    left -= 1
    prove if is_ready {
      every at in first..first + count {
        space.plan.owner(at) == object
          and space.plan.is_link(at)
          and space.plan.is_object(space.target(at))
      }
    }

    if count > left {
      (@next_link, @links_end) = (first, first + count)
      break
    }

    @batch.add(space.words, space.plan, first, count, edit space.marks, edit @queue)
    left -= count
  }

  @head = head
  budget - left
}

// Reads again the links in from..to that belong to marked objects, and marks their targets. Only
// that part of a straddling object is read, since the rest has its own page's flag.
pub fn Marker.rescan(edit self, edit space: Space, from: Size, to: Size) {
  spec was_ready = (old self).is_sound(old space) and from < to

  claim if was_ready {
    @is_sound(space) and @has_kept_up(space, old self, old space)
  }

  claim if was_ready {
    every link in from..to { not @has_missed(space, link) }
  }

  spec is_ready = @is_sound(space) and from < to
  space.record_run()
  prefetch_lines(space.words, from, min(to - from, rescan_prefetch_words))
  if space.object_across(from) is some(object) { @rescan_object(edit space, object, from, to) }
  prove if is_ready { @is_sound(space) }
  prove if is_ready { @has_kept_up(space, old self, old space) }

  // The only object that begins before `from` and has links here is the one across that edge.
  prove if is_ready { @has_rescanned(space, from, to, from) }
  for block in from / block_words..min(to, space.words.size).ceil_div(block_words) {
    invariant if is_ready { @is_sound(space) }
    invariant if is_ready {
      @has_rescanned(space, from, to, max(from, block * block_words))
    }

    @rescan_block(edit space, block, from, to)
  }
}

// Marks the targets of all of a marked object's links, and leaves them in the queue to be traced.
pub fn Marker.mark_links(edit self, edit space: Space, object: Size) {
  spec was_ready = (old self).is_sound(old space) and (old space.plan).is_object(object)

  claim (old self).is_done() or not @is_done()
  claim if was_ready {
    @is_sound(space) and @has_kept_up(space, old self, old space)
  }

  claim if was_ready {
    every link: Int {
      if space.plan.owner(link) == object { not @has_missed(space, link) }
    }
  }

  @rescan_object(edit space, object, from: 0, to: space.size)
}

// Rescans the objects that begin in one block, and in from..to.
inline fn Marker.rescan_block(edit self, edit space: Space, block: Size, from: Size, to: Size) {
  spec was_ready = (old self).is_sound(old space)

  claim if was_ready {
    @is_sound(space) and @has_kept_up(space, old self, old space)
  }

  claim if was_ready {
    every link in from..to {
      if max(from, block * block_words) <= space.plan.owner(link) < (block + 1) * block_words {
        not @has_missed(space, link)
      }
    }
  }

  spec is_ready = @is_sound(space)
  first = block * block_words
  var starts = space.starts.in_block(block, from, to)
  prove if is_ready {
    every word: Int { space.starts.is_set(word) == space.plan.is_object(word) }
  }

  while starts != 0 {
    decreases starts
    invariant if is_ready {
      @is_sound(space) and @has_kept_up(space, old self, old space)
    }

    invariant if is_ready {
      every k in 0..64 {
        if has_bit(starts, k) { space.plan.is_object(first + k) }
      }
    }

    invariant if is_ready {
      every link in from..to {
        if max(from, first) <= space.plan.owner(link) < first + block_words
            and @has_missed(space, link) {
          has_bit(starts, space.plan.owner(link) - first)
        }
      }
    }

    proof clearing_lowest(starts)
    @rescan_object(edit space, first + starts.trailing_zeros(), from, to)
    starts &= starts - 1
  }
}

// Nearly every target is marked already, so this branch is predicted, and needs no batch.
inline fn Marker.rescan_object(edit self, edit space: Space, object: Size, from: Size, to: Size) {
  spec was_ready = (old self).is_sound(old space) and (old space.plan).is_object(object)

  claim (old @queue).is_empty() or not @queue.is_empty()
  claim if was_ready {
    @is_sound(space) and @has_kept_up(space, old self, old space)
  }

  claim if was_ready {
    every link in from..to {
      if space.plan.owner(link) == object { not @has_missed(space, link) }
    }
  }

  spec is_ready = @is_sound(space) and space.plan.is_object(object)
  if not space.marks.has(object) { return }
  links = object + header_words
  for at in max(links, from)..min(links + space.link_count(object), to) {
    invariant if is_ready {
      queues_new_marks(space.plan, old space.marks, old @queue, space.marks, @queue)
        and every link in max(links, from)..at { space.marks.is_set(space.target(link)) }
    }

    target = target_of(space.words[at])
    prove if is_ready { space.plan.is_link(at) and space.plan.is_object(target) }
    if not space.marks.has(target) {
      proof if is_ready { marking_one(space.plan, target) }
      space.marks.add(target)
      @queue.push(target)
    }
  }
}
