// Marked objects that are waiting to be traced, oldest first.
//
// They're kept in pieces, so that the memory follows the most that have waited at once. A list with
// room for every object would take a quarter of the heap's size, once it was copied or given memory
// that had been used before. One that doubled would hold up the step that moved it.

// A marker starts with two pieces of this size. Room can't be made for more objects at once.
const least_piece = 512

// New pieces soon grow to this size, 1 MB, which usually comes from the system in small pages.
// Short ones are likelier to be cut from a huge page, and then a step waits for all of that.
const largest_piece = 1 << 18

// Some objects that are next to each other in the queue. They're objects[..size].
pub data Piece { objects: List<u32>, size: Size = 0 }

type FilledPiece = Piece where 0 < it.size <= it.objects.size

pub type Queue {
  earlier: Deque<FilledPiece> = Deque(),
  pub readonly last: Piece,
  // These are kept for reuse, so that no step waits for memory to be given back either.
  spares: List<List<u32>> = [],
  newest_size: Size = least_piece,
}

pub fn Piece.new() -> Piece {
  claim result.size == 0

  Piece { objects: List.filled(least_piece, u32(0)) }
}

pub fn Queue.new() -> Queue { Queue { last: Piece.new() } }

pub fn Queue.is_empty(self) -> Bool { @last.size == 0 and @earlier.is_empty() }

// A hot loop adds objects in three moves, so that it tests for room only once and keeps the size in
// a register: it calls `make_room`, then `store` for each object, and then `keep_stored`.
//
// This leaves room in the last piece for `count` more objects. Every piece has room for
// `least_piece`, so a queue that's empty stays in its piece.
pub inline fn Queue.make_room(edit self, count: Size) {
  require count <= least_piece
  claim @holds_same(old self)

  if @last.size + count > @last.objects.size { @add_piece() }
}

// Puts an object in the last piece, at or past its end. It isn't in the queue yet.
pub inline fn Queue.store(edit self, at: Size, object: u32) {
  proof if at < @last.objects.size { storing_next(@last.objects, at, object) }
  @last.objects[at] = object
}

// Takes in what has been stored, up to this size of the last piece.
pub inline fn Queue.keep_stored(edit self, size: Size) { @last.size = size }

fn Queue.add_piece(edit self) {
  claim @holds_same(old self)

  objects = @spares.pop() else {
    @newest_size = min(4 * @newest_size, largest_piece)
    List.filled(@newest_size, u32(0))
  }

  @earlier.push_back(replace(edit @last, Piece { objects }))
}

pub inline fn Queue.push(edit self, object: u32) {
  claim not @is_empty() and @is_valid()
  claim every other: Int {
    @times(other) == (old self).times(other) + Int(other == object)
  }

  @make_room(1)
  @last.objects[@last.size] = object
  @last.size += 1
}

// Takes the oldest piece, in exchange for one whose objects have all been traced.
pub inline fn Queue.take_piece(edit self, edit piece: Piece) {
  claim (old self).is_empty() or piece.size > 0
  claim if (old self).is_valid() { @is_valid() and piece.size <= piece.objects.size }
  claim every object: Int {
    times_in(piece.objects, 0, piece.size, object) + @times(object) == (old self).times(object)
  }

  if @earlier.pop_front() is some(first) {
    @spares.push(replace(edit piece, first).objects)
  } else {
    swap(edit piece, edit @last)
    @last.size = 0
  }
}

// How many times an object is in the queue.
pub spec fn Queue.times(self, object: Int) -> Int {
  times_among(@earlier.items(), object) + times_in(@last.objects, 0, @last.size, object)
}

pub spec fn Queue.is_valid(self) -> Bool { @last.size <= @last.objects.size }

spec fn Queue.holds_same(self, before: Queue) -> Bool {
  @is_empty() == before.is_empty()
    and (@is_valid() or not before.is_valid())
    and every object: Int { @times(object) == before.times(object) }
}

// The queue as it will be after `keep_stored(size)`.
pub spec fn Queue.with_last_size(self, size: Size) -> Queue {
  Queue { ..self, last: Piece { objects: @last.objects, size } }
}

spec fn times_among(pieces: [FilledPiece], object: Int) -> Int {
  opaque

  claim result >= 0
  claim if pieces.size == 0 { result == 0 }

  pieces.sum(piece => times_in(piece.objects, 0, piece.size, object))
}

// How many times an object is in objects[from..to].
pub spec fn times_in(objects: [u32], from: Int, to: Int, object: Int) -> Int {
  opaque

  claim result >= 0
  claim if from >= to { result == 0 }

  if 0 <= from < to <= objects.size { objects[from..to].count(each => each == object) } else { 0 }
}

// Storing just past the end changes no count, and then taking that in adds one.
proof fn storing_next(objects: [u32], size: Int, next: u32) {
  require 0 <= size < objects.size
  claim every object: Int {
    times_in(objects.with_item_at(size, next), 0, size, object)
      == times_in(objects, 0, size, object)
  }

  claim every object: Int {
    times_in(objects.with_item_at(size, next), 0, size + 1, object)
      == times_in(objects, 0, size, object) + Int(object == next)
  }
}
