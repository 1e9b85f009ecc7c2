// Marks what's reachable, breadth first, a limited number of words at a time.
import ./batch { Batch, Level, few_links, prefetch_distance, prefetch_links }
import ./bitmap { block_words }
import ./link { guess_of, target_of }
import ./prefetch { prefetch_lines }
import ./space { Space, header_words, root_table }

// This much of a page is fetched before its rescan. The processor follows a longer one by itself.
const rescan_prefetch_words = 512

pub type Marker {
  // The queue of marked objects whose links haven't been read is level[head..] and then all of
  // `next_level`. Reusing two lists keeps only the two widest levels in memory.
  level: Level,
  head: Size = 0,
  next_level: Level,
  // The links that are left of the object being traced. A large one takes many steps.
  next_link: Size = 0,
  links_end: Size = 0,
  // It's empty between calls.
  batch: Batch = Batch.new(),
}

pub fn Marker.new(heap_words: Size) -> Marker {
  // With room for every object, a pause never waits for a level to be moved. The zeros take no
  // memory until they're written, and then in small pages, so no step waits for a huge one either.
  room = heap_words / header_words + 1
  Marker {
    level: Level { objects: List.filled(room, u32(0)) },
    next_level: Level { objects: List.filled(room, u32(0)) },
  }
}

// The last sweep has already cleared the marks.
pub fn Marker.start(edit self, edit space: Space) {
  space.marks.add(root_table)
  @next_level.objects[0] = root_table
  @next_level.size = 1
}

// Whether every marked object's links have been read at least once.
pub fn Marker.is_done(self) -> Bool {
  @head == @level.size and @next_level.size == 0 and @next_link == @links_end
}

// Follows links until it's done or has spent the budget, and returns what it spent: one for each
// object, and one for each link. It renews each object as it leaves the queue, which is just once.
pub fn Marker.trace(edit self, edit space: Space, budget: Size) -> Size {
  claim result <= budget
  claim result == budget or @is_done()

  var left = budget
  while left > 0 and not @is_done() {
    if @next_link == @links_end {
      if @head == @level.size { @start_next_level() }
      if @head + 1 == @level.size and @next_level.size == 0 {
        left -= @trace_chain(edit space, left)
      }

      left -= @trace_level(edit space, left)
    } else {
      count = min(left, @links_end - @next_link)
      @batch.add(space.words, space.plan, @next_link, count, edit space.marks, edit @next_level)
      @next_link += count
      left -= count
    }

    @batch.flush(space.words, space.plan, edit space.marks, edit @next_level)
  }

  budget - left
}

fn Marker.start_next_level(edit self) {
  swap(edit @level, edit @next_level)
  @head = 0
  @next_level.size = 0
}

// Traces the only object in the queue, and goes on while each leads to just one more. That's a
// list, which has no misses to overlap, so a batch would only slow it down.
inline fn Marker.trace_chain(edit self, edit space: Space, budget: Size) -> Size {
  var object = @level.objects[@head], left = budget
  loop {
    first = Int(object) + header_words
    count = space.link_count(object)
    if count >= min(left, few_links) {
      @level.objects[@head] = object
      return budget - left
    }

    space.renew(object)
    left -= 1 + count
    var found = 0
    for link in space.words[first..first + count] {
      // An empty link needs no test of its own. It's the root table's address, which is marked.
      if not space.marks.has(target_of(link)) {
        object = target_of(link)
        prefetch_links(space.words, guess_of(link))
        space.marks.add(object)
        @next_level.objects[found] = object
        found += 1
      }
    }

    if found != 1 {
      @head += 1
      @next_level.size = found
      return budget - left
    }
  }
}

// Traces objects until their level ends, or it has begun one that the budget doesn't cover.
inline fn Marker.trace_level(edit self, edit space: Space, budget: Size) -> Size {
  var head = @head, left = budget
  objects = @level.objects[..@level.size]
  while head < objects.size and left > 0 {
    if objects.get(head + prefetch_distance) is some(later) { prefetch_links(space.words, later) }
    first = Int(objects[head]) + header_words
    count = space.link_count(objects[head])
    space.renew(objects[head])
    head += 1
    left -= 1
    if count > left {
      (@next_link, @links_end) = (first, first + count)
      break
    }

    @batch.add(space.words, space.plan, first, count, edit space.marks, edit @next_level)
    left -= count
  }

  @head = head
  budget - left
}

// Reads again the links in from..to that belong to marked objects, and marks their targets. Only
// that part of a straddling object is read, since the rest has its own page's flag.
pub fn Marker.rescan(edit self, edit space: Space, from: Size, to: Size) {
  space.record_run()
  prefetch_lines(space.words, from, min(to - from, rescan_prefetch_words))
  if space.object_across(from) is some(object) { @rescan_object(edit space, object, from, to) }
  for block in from / block_words..min(to, space.words.size).ceil_div(block_words) {
    var starts = space.starts.in_block(block, from, to)
    while starts != 0 {
      @rescan_object(edit space, block * block_words + starts.trailing_zeros(), from, to)
      starts &= starts - 1
    }
  }
}

// Nearly every target is marked already, so this branch is predicted, and needs no batch.
inline fn Marker.rescan_object(edit self, edit space: Space, object: Size, from: Size, to: Size) {
  if not space.marks.has(object) { return }
  links = object + header_words
  for at in max(links, from)..min(links + space.link_count(object), to) {
    target = target_of(space.words[at])
    if not space.marks.has(target) {
      space.marks.add(target)
      @next_level.objects[@next_level.size] = target
      @next_level.size += 1
    }
  }
}
