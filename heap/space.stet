// The simulated memory, and the objects that are laid out in it.
//
// An object is a run of 64-bit words that may begin anywhere and cross any number of pages:
//
//   1 word    a stamp, which gives a serial number that no other object has had
//   1 word    how many links it has (the low half), and how many words of data (the high half)
//   links     each has the address of an object, or 0 for none (see link.stet)
//   data      which the collector never reads
//
// The object at address 0 is the table of roots. It's in paged memory like any other, so a pause
// only has to look at the roots that have changed.
//
// This file has the data, and how to find an object in it. Each job has a part in space/.
import ./bitmap { Bitmap, block_words, run_starts }
import ./dirty_pages { DirtyPages }
import ./gaps { Gaps }
import ./link { guess_of, link_word, no_link, target_of }
import ./marks { Marks }
import ./plan { Plan, Shape, is_chosen }
import ./prefetch { prefetch_lines, prefetch_object }
import ./serials { Serials, renewed }

part space/placing, space/access, space/cloning, space/stamps, space/sweeping, space_rules

pub const header_words = 2
pub const root_table = 0

// Addresses are kept in 32 bits.
pub const max_words = 1 << 32

// `crossings` has an entry for each stretch of this many words, whatever the size of a page.
const stretch_words = 1024

type Address = Int where 0 <= it <= max_words

pub type Space {
  pub readonly size: Size,
  // The words that allocation has reached so far. The rest are free. This list and the bitmaps
  // aren't reserved in advance, since they might be given memory that a dropped heap had filled.
  pub readonly words: List<u64>,
  page_shift: Int,
  // Every word of every object, once `record_run` has been called.
  pub readonly used: Bitmap,
  // How many words `used` has.
  recorded_words: Int = 0,
  // The first word of every object.
  pub readonly starts: Bitmap,
  // For each stretch that begins inside an object, that object's address, unless it came from a
  // short run. Other entries are stale.
  crossings: List<u32>,
  pub marks: Marks,
  pub readonly plan: ProofOnly<Plan>,

  // These are for access.stet. Writes only set flags while pages are watched, as a runtime only
  // protects pages while it marks.
  pub dirty: DirtyPages,
  pub is_watched: Bool = false,

  // These are for placing.stet. New objects are cut in order from a run of free words. Those in
  // run_start..next_fit aren't in `used` yet, and next_fit..run_end is all zeros. A small object's
  // search begins at `next_fit`.
  run_start: Address = 0,
  next_fit: Address = 0,
  run_end: Address = 0,
  // Where the search begins for each class of larger objects.
  next_large_fit: [Size; size_classes] = [0; size_classes],
  gaps: Gaps,

  // These are for stamps.stet.
  pub readonly serials: Serials,
  // For each address, whether an object there has been renewed in this collection.
  pub readonly renewed: ProofOnly<List<Bool>>,

  // These are for sweeping.stet. The sweep has yet to pass the words from `unswept` on. Unless one
  // is under way, there are none.
  pub readonly unswept: Size,
  freed_objects: Size = 0,
} where 0 <= page_shift <= 32

pub fn Space.new(pages: Size, page_words: Size, roots: Size) -> Space {
  require page_words.is_power_of_two()
  claim if pages * page_words <= max_words {
    result.is_sound() and result.plan.is_object(root_table) and result.is_swept()
  }

  claim result.size == pages * page_words and result.page_words() == page_words
  claim result.dirty.pages() == pages and result.dirty.count() == 0 and not result.is_watched

  size = pages * page_words
  var space = Space {
    size,
    words: [],
    page_shift: page_words.trailing_zeros(),
    dirty: DirtyPages.new(pages),
    used: Bitmap.new(),
    starts: Bitmap.new(),
    marks: Marks.new(),
    gaps: Gaps.new(size, region_words),
    unswept: size,
    serials: Serials.new(size),
    crossings: List.filled(size.ceil_div(stretch_words), u32(0)),
    plan: proof_only(Plan.empty(size)),
    renewed: proof_only(range_list(0, size).map(_ => false)),
  }

  if space.allocate(roots, 0) != root_table { panic("the roots fit at the start of the heap") }
  space
}

pub fn Space.used_words(self) -> Size { @recorded_words + @next_fit - @run_start }

pub fn Space.free_words(self) -> Size { @size - @used_words() }

pub fn Space.object_count(self) -> Size { @serials.issued() - @freed_objects }

pub fn Space.page_of(self, address: Size) -> Size {
  claim result == address / @page_words()

  address >> @page_shift
}

pub fn Space.page_words(self) -> Size { 1 << @page_shift }

pub fn Space.has_object_at(self, address: Size) -> Bool { @starts.has(address) }

// Whether a word belongs to an object, and isn't its first.
pub fn Space.is_inside_object(self, address: Size) -> Bool {
  claim if @is_sound() {
    result == (@used.is_set(address) and not @starts.is_set(address))
  }

  address < @words.size and @used.has(address) and not @starts.has(address)
}

// Returns the object that begins before a word and includes it, however many pages back that is.
pub fn Space.object_across(self, address: Size) -> Size? {
  spec is_asked_well = @is_sound() and @is_watched and @is_recorded()

  claim if is_asked_well {
    (result is not none) == (0 <= @plan.owner(address) < address)
  }

  claim if is_asked_well and result is some(object) { object == @plan.owner(address) }

  if not @is_inside_object(address) { return none }
  stretch = address / stretch_words
  @starts.find_last(max(stretch * stretch_words - short_run_words, 0), address)
    else Int(@crossings[stretch])
}

pub fn Space.link_count(self, object: Size) -> Size {
  claim if @is_sound() and @plan.is_object(object) { result == @plan.shape(object).links }

  Int(u32.wrap(@words[object + 1]))
}

pub fn Space.data_count(self, object: Size) -> Size {
  claim if @is_sound() and @plan.is_object(object) { result == @plan.shape(object).data }

  Int(@words[object + 1] >> 32)
}
