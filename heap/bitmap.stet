// One bit for each word of the heap. The blocks are public so that a sweep can work on 64 words at
// a time.

pub const block_words = 64

pub data Bitmap { blocks: List<u64> }

// It starts with no bits, and can grow to `capacity` without being moved.
pub fn Bitmap.new(capacity: Size) -> Bitmap {
  var blocks = List<u64>()
  blocks.reserve_exact(capacity.ceil_div(block_words))
  Bitmap { blocks }
}

pub fn Bitmap.grow_to(edit self, size: Size) { @blocks.grow_to(size.ceil_div(block_words), 0) }

pub fn Bitmap.has(self, at: Size) -> Bool { (@blocks[at >> 6] & bit(at)) != 0 }

pub fn Bitmap.add(edit self, at: Size) { @blocks[at >> 6] |= bit(at) }

pub inline fn Bitmap.add_range(edit self, from: Size, to: Size) {
  require from < to

  if to - from >= block_words or (from >> 6) + 1 >= @blocks.size {
    @add_long_range(from, to)
    return
  }

  // This doesn't branch on whether the range crosses into a second block.
  bits = (u64(1) << (to - from)) - 1
  @blocks[from >> 6] |= bits <<% (from & 63)
  @blocks[(from >> 6) + 1] |= bits >> 1 >> (63 - (from & 63))
}

fn Bitmap.add_long_range(edit self, from: Size, to: Size) {
  require from < to

  for block in (from >> 6)..=((to - 1) >> 6) { @blocks[block] |= mask_in(block, from, to) }
}

// Returns the 64 bits that begin at `from`. The block after `from`'s has to exist.
pub inline fn Bitmap.window(self, from: Size) -> u64 {
  high = @blocks[(from >> 6) + 1] <<% 1 <<% (63 - (from & 63))
  high | (@blocks[from >> 6] >> (from & 63))
}

// Returns the part of a block that lies in from..to, which has to overlap it.
pub inline fn Bitmap.in_block(self, block: Size, from: Size, to: Size) -> u64 {
  @blocks[block] & mask_in(block, from, to)
}

// Returns the last position in from..to whose bit is set.
pub fn Bitmap.find_last(self, from: Size, to: Size) -> Size? {
  require from < to

  for block in reverse (from >> 6)..((to - 1) >> 6) + 1 {
    bits = @in_block(block, from, to)
    if bits != 0 { return block * block_words + bits.bit_width() - 1 }
  }

  none
}

// Returns where the first run of `length` clear bits in from..to begins. The bits that haven't been
// added yet count as clear.
pub fn Bitmap.find_gap(self, length: Size, from: Size, to: Size) -> Size? {
  // The bits from `start` up to this block are clear.
  var start = from, wanted = ~u64(0) <<% (from & 63)
  for block in (from >> 6)..@blocks.size {
    first = block * block_words
    taken = @blocks[block] & wanted
    if first + taken.trailing_zeros() - start >= length { break }
    if taken != 0 {
      runs = if length < block_words { run_starts<6>(~taken & wanted, length) } else { 0 }
      if runs != 0 {
        start = first + runs.trailing_zeros()
        break
      }

      start = first + taken.bit_width()
    }

    wanted = ~u64(0)
  }

  if length <= to - start { start } else { none }
}

// Returns the bits at which `length` set bits in a row begin. Each pass halves what's left to test.
pub inline fn run_starts<passes>(bits: u64, length: Size) -> u64 {
  require 1 <= length <= 1 << passes

  var runs = bits
  for pass in 0..passes { runs &= runs >> ((length - 1 + (1 << pass)) >> (pass + 1)) }
  runs
}

fn bit(at: Size) -> u64 { u64(1) << (at & 63) }

// Returns the bits of a block that lie in from..to, which has to overlap it.
inline fn mask_in(block: Int, from: Size, to: Size) -> u64 {
  first = block * block_words
  (~u64(0) <<% max(from - first, 0)) & (~u64(0) >> max(first + block_words - to, 0))
}
