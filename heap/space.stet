// The simulated memory, and the objects that are laid out in it.
//
// An object is a run of 64-bit words that may begin anywhere and cross any number of pages:
//
//   1 word    how many links it has (the low half), and how many words of data (the high half)
//   1 word    a serial number that no other object has had
//   links     each is the address of an object, or 0 for none
//   data      which the collector never reads
//
// The object at address 0 is the table of roots. It's in paged memory like any other, so a pause
// only has to look at the roots that have changed.
import ./bitmap { Bitmap, block_words }
import ./dirty_pages { DirtyPages }

pub const header_words = 2
pub const root_table = 0
pub const no_link = 0

// Addresses are kept in 32 bits.
pub const max_words = 1 << 32

// The memory grows by about this many words at a time.
const growth_words = 4096

pub type Space {
  pub readonly size: Size,
  // The words that allocation has reached so far. The rest are free. This list and the bitmaps are
  // reserved and then grown, since that gets them huge pages, and `List.filled` with 0 doesn't.
  pub readonly words: List<u64>,
  page_shift: Int,
  pub dirty: DirtyPages,
  // Writes only set flags while this is true, as a runtime only protects pages while it marks.
  pub is_watched: Bool = false,
  // Every word of every object.
  pub readonly used: Bitmap,
  // The first word of every object.
  pub readonly starts: Bitmap,
  // The first word of every marked object.
  pub marks: Bitmap,
  // For each block that begins inside an object, that object's address. Other entries are stale.
  crossings: List<u32>,
  // The search for free words goes on from where the last one ended.
  next_fit: Size = 0,
  last_serial: u64 = 0,
  pub readonly used_words: Size = 0,
  pub readonly object_count: Size = 0,
} where 0 <= page_shift <= 32

pub fn Space.new(pages: Size, page_words: Size, roots: Size) -> Space {
  require page_words.is_power_of_two()

  size = pages * page_words
  var words = List<u64>()
  words.reserve_exact(size)
  var space = Space {
    size,
    words,
    page_shift: page_words.trailing_zeros(),
    dirty: DirtyPages.new(pages),
    used: Bitmap.new(size),
    starts: Bitmap.new(size),
    marks: Bitmap.new(size),
    crossings: List.filled(size.ceil_div(block_words), u32(0)),
  }

  _ = space.allocate(roots, 0) else panic("the roots fit in the heap")
  space
}

// Returns the address of a new object, or none if no run of free words is long enough.
pub fn Space.allocate(edit self, links: Size, data: Size) -> Size? {
  size = Size.of(header_words + links + data) else return none
  address = @used.find_gap(size, @next_fit, @size) else try @used.find_gap(size, 0, @size)
  end = address + size
  @words[address..min(end, @words.size)].fill(0)
  if end > @words.size { @grow_to(min(end.round_up(growth_words), @size)) }

  @used.add_range(address, end)
  @starts.add(address)
  @crossings[address / block_words + 1..end.ceil_div(block_words)].fill(u32(address))
  @next_fit = end
  @used_words += size
  @object_count += 1
  @last_serial += 1

  @words[address] = u64(links) | (u64(data) << 32)
  @words[address + 1] = @last_serial
  if @is_watched {
    for page in @page_of(address)..=@page_of(end - 1) { @dirty.add(u32(page)) }
  }

  address
}

fn Space.grow_to(edit self, size: Size) {
  @words.grow_to(size, 0)
  @used.grow_to(size)
  @starts.grow_to(size)
  @marks.grow_to(size)
}

// Frees the given words of a block. An object is gone once its first word is.
pub fn Space.free_in_block(edit self, block: Size, dead: u64) {
  if dead == 0 { return }
  @used_words -= dead.count_ones()
  @object_count -= (dead & @starts.blocks[block]).count_ones()
  @used.blocks[block] &= ~dead
  @starts.blocks[block] &= ~dead
}

// This is all that happens when the program writes. It doesn't matter what the word is for.
pub fn Space.write(edit self, address: Size, value: u64) {
  tested claim @words[address] == value
  tested claim if old @is_watched { @dirty.has(@page_of(address)) }

  @words[address] = value
  if @is_watched { @dirty.add(u32(@page_of(address))) }
}

pub fn Space.page_of(self, address: Size) -> Size {
  claim result == address / @page_words()

  address >> @page_shift
}

pub fn Space.page_words(self) -> Size { 1 << @page_shift }

pub fn Space.has_object_at(self, address: Size) -> Bool {
  address < @words.size and @starts.has(address)
}

// Whether a word belongs to an object, and isn't its first.
pub fn Space.is_inside_object(self, address: Size) -> Bool {
  address < @words.size and @used.has(address) and not @starts.has(address)
}

// Returns the object that begins before a word and includes it, however many pages back that is.
pub fn Space.object_across(self, address: Size) -> Size? {
  if not @is_inside_object(address) { return none }
  @starts.last_in_block(address) else Int(@crossings[address / block_words])
}

pub fn Space.link_count(self, object: Size) -> Size { Int(u32.wrap(@words[object])) }

pub fn Space.data_count(self, object: Size) -> Size { Int(@words[object] >> 32) }

pub fn Space.serial(self, object: Size) -> u64 { @words[object + 1] }
