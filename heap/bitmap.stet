// One bit for each word of the heap. The blocks are public so that a sweep can work on 64 words at
// a time.

pub const block_words = 64

pub data Bitmap { blocks: List<u64> }

pub fn Bitmap.new(size: Size) -> Bitmap {
  Bitmap { blocks: List.filled(size.ceil_div(block_words), u64(0)) }
}

pub fn Bitmap.has(self, at: Size) -> Bool { (@blocks[at >> 6] & bit(at)) != 0 }

pub fn Bitmap.add(edit self, at: Size) { @blocks[at >> 6] |= bit(at) }

pub fn Bitmap.add_range(edit self, from: Size, to: Size) {
  require from < to

  for block in (from >> 6)..=((to - 1) >> 6) { @blocks[block] |= mask_in(block, from, to) }
}

// Visits each position in from..to whose bit is set.
pub inline fn Bitmap.each_in(self, from: Size, to: Size, visit: fn(Size)) {
  require from < to

  for block in (from >> 6)..=((to - 1) >> 6) {
    var bits = @blocks[block] & mask_in(block, from, to)
    while bits != 0 {
      visit(block * block_words + bits.trailing_zeros())
      bits &= bits - 1
    }
  }
}

// Returns the last position up to `at` whose bit is set, looking only in its own block.
pub fn Bitmap.last_in_block(self, at: Size) -> Size? {
  bits = @blocks[at >> 6] <<% (63 - (at & 63))
  if bits == 0 { none } else { at - bits.leading_zeros() }
}

// Returns where the first run of `length` clear bits in from..to begins.
pub fn Bitmap.find_gap(self, length: Size, from: Size, to: Size) -> Size? {
  var start = from
  loop {
    start = try @find(false, start, to)
    if length > to - start { return none }
    start = @find(true, start, start + length) else return start
  }
}

// Returns the first position in from..to whose bit is as wanted.
inline fn Bitmap.find(self, wanted: Bool, from: Size, to: Size) -> Size? {
  if from >= to { return none }
  for block in (from >> 6)..=((to - 1) >> 6) {
    bits = if wanted { @blocks[block] } else { ~@blocks[block] }
    found = bits & mask_in(block, from, to)
    if found != 0 { return block * block_words + found.trailing_zeros() }
  }

  none
}

fn bit(at: Size) -> u64 { u64(1) << (at & 63) }

// Returns the bits of a block that lie in from..to, which has to overlap it.
inline fn mask_in(block: Int, from: Size, to: Size) -> u64 {
  first = block * block_words
  (~u64(0) <<% max(from - first, 0)) & (~u64(0) >> max(first + block_words - to, 0))
}
