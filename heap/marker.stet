// Marks what's reachable, a limited number of words at a time.
import ./bitmap { Bitmap }
import ./space { Space, header_words, root_table }

// How far ahead in the queue a header is fetched, so that cache misses overlap.
const prefetch_distance = 16

pub type Marker {
  // queue[head..] are the marked objects whose links haven't been read yet.
  queue: List<u32>,
  head: Size = 0,
  // The links that are left of the object being traced. A large one takes many steps.
  next_link: Size = 0,
  links_end: Size = 0,
}

pub fn Marker.new(heap_words: Size) -> Marker {
  // An object is queued at most once in a collection. With room for them all, a pause never waits
  // for the queue to be moved.
  var queue = List<u32>()
  queue.reserve(heap_words / header_words)
  Marker { queue }
}

// The last sweep has already cleared the marks.
pub fn Marker.start(edit self, edit space: Space) {
  @queue.clear()
  @head = 0
  space.marks.add(root_table)
  @queue.push(root_table)
}

// Whether every marked object's links have been read at least once.
pub fn Marker.is_done(self) -> Bool { @head == @queue.size and @next_link == @links_end }

// Follows links until it's done or has spent the budget, and returns what it spent: one for each
// object, and one for each link.
pub fn Marker.trace(edit self, edit space: Space, budget: Size) -> Size {
  tested claim result <= budget
  tested claim result == budget or @is_done()

  var left = budget
  while left > 0 and not @is_done() {
    if @next_link == @links_end {
      if @queue.get(@head + prefetch_distance) is some(later) {
        space.words.prefetch(later)
        space.words.prefetch(Int(later) + 4)  // The first links may be in the next cache line.
      }

      object = @queue[@head]
      @head += 1
      @next_link = Int(object) + header_words
      @links_end = @next_link + space.link_count(object)
      left -= 1
    }

    count = min(left, @links_end - @next_link)
    @mark_targets(edit space.marks, space.words[@next_link..@next_link + count])
    @next_link += count
    left -= count
  }

  budget - left
}

// Reads again the links in from..to that belong to marked objects, and marks their targets. Only
// that part of a straddling object is read, since the rest has its own page's flag.
pub fn Marker.rescan(edit self, edit space: Space, from: Size, to: Size) {
  space.record_run()
  across = space.object_across(from)
  words = space.words[..]
  edit marks = space.marks
  if across is some(object) { @rescan_object(edit marks, words, object, from, to) }
  space.starts.each_in(from, to, object => @rescan_object(edit marks, words, object, from, to))
}

inline fn Marker.rescan_object(
  edit self,
  edit marks: Bitmap,
  words: [u64],
  object: Size,
  from: Size,
  to: Size,
) {
  if not marks.has(object) { return }
  links = object + header_words
  first = max(links, from)
  end = min(links + Int(u32.wrap(words[object])), to)
  if first < end { @mark_targets(edit marks, words[first..end]) }
}

// An empty link needs no test of its own. It's the root table's address, which is always marked.
inline fn Marker.mark_targets(edit self, edit marks: Bitmap, links: [u64]) {
  for link in links {
    target = u32(link)
    if not marks.has(target) {
      marks.add(target)
      @queue.push(target)
    }
  }
}
