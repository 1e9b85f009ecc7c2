// One bit for each word of the heap. The blocks are public so that a sweep can work on 64 words at
// a time.

pub const block_words = 64

pub data Bitmap { blocks: List<u64> }

// The bits that haven't been added yet count as clear.
pub spec fn Bitmap.is_set(self, at: Int) -> Bool {
  opaque
  0 <= at < block_words * @blocks.size and has_bit(@blocks[at / block_words], at % block_words)
}

pub fn Bitmap.new() -> Bitmap {
  claim result.blocks.size == 0 and every at: Int { not result.is_set(at) }

  Bitmap { blocks: [] }
}

pub fn Bitmap.grow_to(edit self, size: Size) {
  claim @blocks.size == max(size.ceil_div(block_words), old @blocks.size)
  claim every at: Int { @is_set(at) == (old self).is_set(at) }

  @blocks.grow_to(size.ceil_div(block_words), 0)
}

pub fn Bitmap.has(self, at: Size) -> Bool {
  claim result == @is_set(at)

  (@blocks[at >> 6] & bit(at)) != 0
}

pub fn Bitmap.add(edit self, at: Size) {
  claim @blocks.size == old @blocks.size
  claim every other: Int { @is_set(other) == (other == at or (old self).is_set(other)) }

  @blocks[at >> 6] |= bit(at)
}

pub inline fn Bitmap.add_range(edit self, from: Size, to: Size) {
  require from < to
  claim @blocks.size == old @blocks.size
  claim every at: Int { @is_set(at) == (from <= at < to or (old self).is_set(at)) }

  if to - from >= block_words or (from >> 6) + 1 >= @blocks.size {
    @add_long_range(from, to)
    return
  }

  // This doesn't branch on whether the range crosses into a second block.
  bits = (u64(1) << (to - from)) - 1
  @add_in_block(from >> 6, bits <<% (from & 63))
  @add_in_block((from >> 6) + 1, bits >> 1 >> (63 - (from & 63)))
}

fn Bitmap.add_long_range(edit self, from: Size, to: Size) {
  require from < to
  claim @blocks.size == old @blocks.size
  claim every at: Int { @is_set(at) == (from <= at < to or (old self).is_set(at)) }

  for block in (from >> 6)..((to - 1) >> 6) + 1 {
    invariant every at: Int {
      @is_set(at) == (from <= at < min(to, block * block_words) or (old self).is_set(at))
    }

    @add_in_block(block, mask_in(block, from, to))
  }
}

inline fn Bitmap.add_in_block(edit self, block: Size, bits: u64) {
  claim @blocks.size == old @blocks.size
  claim every at: Int {
    @is_set(at) == ((old self).is_set(at) or has_bit(bits, at - block * block_words))
  }

  @blocks[block] |= bits
}

pub inline fn Bitmap.remove_in_block(edit self, block: Size, bits: u64) {
  claim @blocks.size == old @blocks.size
  claim every at: Int {
    @is_set(at) == ((old self).is_set(at) and not has_bit(bits, at - block * block_words))
  }

  @blocks[block] &= ~bits
}

// Returns the 64 bits that begin at `from`. The block after `from`'s has to exist.
pub inline fn Bitmap.window(self, from: Size) -> u64 {
  claim every at in from..from + block_words { has_bit(result, at - from) == @is_set(at) }

  high = @blocks[(from >> 6) + 1] <<% 1 <<% (63 - (from & 63))
  high | (@blocks[from >> 6] >> (from & 63))
}

// Returns how many clear bits there are in a row at `from`, up to 63.
pub inline fn Bitmap.short_gap(self, from: Size) -> Size {
  claim result < block_words and (result == block_words - 1 or @is_set(from + result))
  claim every at in from..from + result { not @is_set(at) }

  (@window(from) | (1 << (block_words - 1))).trailing_zeros()
}

pub inline fn Bitmap.block(self, block: Size) -> u64 {
  claim every at in block * block_words..(block + 1) * block_words {
    has_bit(result, at - block * block_words) == @is_set(at)
  }

  @blocks[block]
}

// Returns the part of a block that lies in from..to, which has to overlap it.
pub inline fn Bitmap.in_block(self, block: Size, from: Size, to: Size) -> u64 {
  claim every at in block * block_words..(block + 1) * block_words {
    has_bit(result, at - block * block_words) == (from <= at < to and @is_set(at))
  }

  @blocks[block] & mask_in(block, from, to)
}

// Returns the last position in from..to whose bit is set.
pub fn Bitmap.find_last(self, from: Size, to: Size) -> Size? {
  require from < to
  claim if result is some(last) { from <= last < to and @is_set(last) }
  claim every at in from..to {
    if @is_set(at) { result is some(last) and at <= last }
  }

  for block in reverse (from >> 6)..min(((to - 1) >> 6) + 1, @blocks.size) {
    bits = @in_block(block, from, to)
    if bits != 0 { return block * block_words + bits.bit_width() - 1 }
  }

  none
}

// Returns where the first run of `length` clear bits in from..to begins. The bits that haven't been
// added yet count as clear.
pub fn Bitmap.find_gap(self, length: Size, from: Size, to: Size) -> Size? {
  claim if result is some(gap) {
    from <= gap and gap + length <= to and every at in gap..gap + length { not @is_set(at) }
  }

  var start = from, wanted = ~u64(0) <<% (from & 63)
  for block in (from >> 6)..@blocks.size {
    // The bits from `start` up to this block are clear.
    invariant from <= start and every at in start..block * block_words { not @is_set(at) }
    invariant every k in 0..64 { has_bit(wanted, k) == (block * block_words + k >= from) }

    if length > to - start { break }
    first = block * block_words
    taken = @blocks[block] & wanted
    if first + taken.trailing_zeros() - start >= length { break }
    if taken != 0 {
      runs = if length < block_words { run_starts<6>(~taken & wanted, length) } else { 0 }
      if runs != 0 {
        start = first + runs.trailing_zeros()
        break
      }

      start = first + taken.bit_width()
    }

    wanted = ~u64(0)
  }

  if length <= to - start { start } else { none }
}

// Returns the bits at which `length` set bits in a row begin. Each pass halves what's left to test.
pub inline fn run_starts<passes>(bits: u64, length: Size) -> u64 {
  require 1 <= length <= 1 << passes
  claim every at in 0..64 {
    every k in 0..64 {
      if has_bit(result, at) and at <= k < at + length { has_bit(bits, k) and at + length <= 64 }
    }
  } by bits

  var runs = bits
  for pass in 0..passes { runs &= runs >> ((length - 1 + (1 << pass)) >> (pass + 1)) }
  runs
}

fn bit(at: Size) -> u64 { u64(1) << (at & 63) }

// Returns the bits of a block that lie in from..to, which has to overlap it.
inline fn mask_in(block: Int, from: Size, to: Size) -> u64 {
  claim every k in 0..64 { has_bit(result, k) == (from <= block * block_words + k < to) }

  first = block * block_words
  (~u64(0) <<% max(from - first, 0)) & (~u64(0) >> max(first + block_words - to, 0))
}
