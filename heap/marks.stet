// Which objects are marked. An object has at least two words, so one bit for each pair of words is
// enough, and the cache holds twice as many of them.
import ./bitmap { Bitmap }

pub type Marks { pairs: Bitmap }

pub spec fn Marks.is_set(self, word: Int) -> Bool {
  opaque
  word >= 0 and @pairs.is_set(word / 2)
}

pub fn Marks.new() -> Marks {
  claim every word: Int { not result.is_set(word) }

  Marks { pairs: Bitmap.new() }
}

pub fn Marks.grow_to(edit self, words: Size) {
  claim every word: Int { @is_set(word) == (old self).is_set(word) }

  @pairs.grow_to(words.ceil_div(2))
}

pub fn Marks.has(self, object: Size) -> Bool {
  claim result == @is_set(object)

  @pairs.has(object >> 1)
}

pub fn Marks.add(edit self, object: Size) {
  claim every word: Int {
    @is_set(word) == ((old self).is_set(word) or (word >= 0 and word / 2 == object / 2))
  }

  @pairs.add(object >> 1)
}

pub fn Marks.prefetch(self, object: Size) { @pairs.blocks.prefetch(object >> 7) }

// Returns a bit for each word of a block of 64. An object's first word has its mark, and the other
// words' bits mean nothing.
pub fn Marks.in_block(self, block: Size) -> u64 {
  claim every word in 64 * block..64 * block + 64 {
    has_bit(result, word - 64 * block) == @is_set(word)
  }

  doubled(u32.wrap(@pairs.blocks[block >> 1] >> (32 * (block & 1))))
}

pub fn Marks.clear_block(edit self, block: Size) {
  claim every word: Int {
    @is_set(word) == ((old self).is_set(word) and not (64 * block <= word < 64 * block + 64))
  }

  @pairs.remove_in_block(block >> 1, u64(0xffff_ffff) << (32 * (block & 1)))
}

fn doubled(bits: u32) -> u64 {
  claim every at in 0..64 { ((result >> at) & 1) == ((u64(bits) >> (at >> 1)) & 1) } by bits

  var wide = u64(bits)
  wide = (wide | (wide <<% 16)) & 0x0000_ffff_0000_ffff
  wide = (wide | (wide <<% 8)) & 0x00ff_00ff_00ff_00ff
  wide = (wide | (wide <<% 4)) & 0x0f0f_0f0f_0f0f_0f0f
  wide = (wide | (wide <<% 2)) & 0x3333_3333_3333_3333
  wide = (wide | (wide <<% 1)) & 0x5555_5555_5555_5555
  wide | (wide <<% 1)
}
