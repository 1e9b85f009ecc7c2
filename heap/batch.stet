// Links that have been read, and whose targets are about to be marked.
//
// Nearly every mark is missing from the cache, and the number of links in an object is hard to
// predict. So links are gathered first, and then marked by loops that don't branch on what they
// read, which lets the misses overlap. The targets are still marked and queued in order.
import ./link { guess_of, no_link, target_of }
import ./marks { Marks }
import ./prefetch { prefetch_object }
import ./space { header_words }

// A batch is marked once it has this many links.
const capacity = 256

// Up to `few_links` are gathered `copy_links` at a time, and the extra ones are then overwritten.
pub const few_links = 32
const copy_links = 4

// How far ahead in a level an object is fetched.
pub const prefetch_distance = 16

// Marked objects that are equally far from where the marker began. They're objects[..size], and the
// list always has room for one more.
pub data Level { objects: List<u32>, size: Size = 0 }

pub type Batch {
  links: [u64; capacity + few_links] = [0; capacity + few_links],
  size: Int = 0,
  targets: [u32; capacity + few_links] = [0; capacity + few_links],
} where 0 <= size < capacity + few_links

pub fn Batch.new() -> Batch { Batch {} }

// Takes the links in words[first..first + count]. It may mark their targets now, or leave that to
// `flush`.
pub inline fn Batch.add(
  edit self,
  words: [u64],
  first: Size,
  count: Size,
  edit marks: Marks,
  edit level: Level,
) {
  if count > few_links or first + few_links > words.size {
    @add_many(words, words[first..first + count], edit marks, edit level)
    return
  }

  if @size >= capacity { @flush(words, edit marks, edit level) }
  var at = 0
  loop {
    @links[@size + at..@size + at + copy_links].copy_from(
      words[first + at..first + at + copy_links]
    )
    at += copy_links
    if at >= count { break }
  }

  @size += count
}

fn Batch.add_many(edit self, words: [u64], links: [u64], edit marks: Marks, edit level: Level) {
  @flush(words, edit marks, edit level)
  for part in links.chunks(capacity) {
    mark_targets(words, part, edit @targets, edit marks, edit level)
  }
}

// Marks the links' targets, and adds to the level those that weren't marked before.
pub fn Batch.flush(edit self, words: [u64], edit marks: Marks, edit level: Level) {
  claim @size == 0

  if @size == 0 { return }
  mark_targets(words, @links[..@size], edit @targets, edit marks, edit level)
  @size = 0
}

inline fn mark_targets(
  words: [u64],
  links: [u64],
  edit targets: [u32],
  edit marks: Marks,
  edit level: Level,
) {
  require links.size <= targets.size

  var count = 0
  for link in links {
    target = target_of(link)
    targets[count] = target
    count += Int(target != no_link)
  }

  for target in targets[..count] { marks.prefetch(target) }

  // Nothing else fetches the start of a level, which is all of it when a list is being traced.
  var size = level.size
  if size < prefetch_distance {
    for link in links.first_items(2 * prefetch_distance) {
      prefetch_links(words, target_of(link))
      prefetch_links(words, guess_of(link))
    }
  }

  for target in targets[..count] {
    level.objects[size] = target
    size += Int(not marks.has(target))
    marks.add(target)
  }

  level.size = size
}

// Fetches an object's header and its first few links.
pub inline fn prefetch_links(words: [u64], object: u32) {
  prefetch_object(words, object, last: header_words + copy_links - 1)
}
