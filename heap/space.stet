// The simulated memory, and the objects that are laid out in it.
//
// An object is a run of 64-bit words that may begin anywhere and cross any number of pages:
//
//   1 word    a stamp, which gives a serial number that no other object has had
//   1 word    how many links it has (the low half), and how many words of data (the high half)
//   links     each has the address of an object, or 0 for none (see link.stet)
//   data      which the collector never reads
//
// The object at address 0 is the table of roots. It's in paged memory like any other, so a pause
// only has to look at the roots that have changed.
//
// Each size class fills the heap's gaps in order from the bottom, and starts again when a
// collection ends. So small objects reuse the low gaps, and never follow a large one up into open
// space.
import ./bitmap { Bitmap, block_words, run_starts }
import ./dirty_pages { DirtyPages }
import ./gaps { Gaps }
import ./link { guess_of, link_word, no_link, target_of }
import ./marks { Marks }
import ./plan { Plan, Shape, is_chosen }
import ./prefetch { prefetch_lines, prefetch_object }
import ./serials { Serials, renewed }

part space_rules

pub const header_words = 2
pub const root_table = 0

// Addresses are kept in 32 bits.
pub const max_words = 1 << 32

// The memory grows by about this many words at a time.
const growth_words = 4096

// Objects of up to `small_words` are one size class, and are cut from runs of up to
// `short_run_words`. Both fit in one window of a bitmap.
const small_words = 32
const short_run_words = block_words - 1

// A larger object's class is the power of two that its size rounds up to.
const size_classes = 64

// A search that goes further than this is left to `gaps`, which remembers where it failed.
const region_words = 1024

// How far ahead of the search for a gap the memory is fetched.
const prefetch_words = 256

// Where an object's data begins isn't known until its header has arrived, so this word is fetched.
const typical_data_word = 6

// `crossings` has an entry for each stretch of this many words, whatever the size of a page.
const stretch_words = 1024

type Address = Int where 0 <= it <= max_words

pub type Space {
  pub readonly size: Size,
  // The words that allocation has reached so far. The rest are free. This list and the bitmaps
  // aren't reserved in advance, since they might be given memory that a dropped heap had filled.
  pub readonly words: List<u64>,
  page_shift: Int,
  pub dirty: DirtyPages,
  // Writes only set flags while this is true, as a runtime only protects pages while it marks.
  pub is_watched: Bool = false,
  // Every word of every object, once `record_run` has been called.
  pub readonly used: Bitmap,
  // The first word of every object.
  pub readonly starts: Bitmap,
  pub marks: Marks,
  pub gaps: Gaps,
  // The sweep has yet to pass the words from here on. Unless one is under way, there are none.
  pub readonly unswept: Size,
  // For each stretch that begins inside an object, that object's address, unless it came from a
  // short run. Other entries are stale.
  crossings: List<u32>,
  // New objects are cut in order from a run of free words. Those in run_start..next_fit aren't in
  // `used` yet, and next_fit..run_end is all zeros. A small object's search begins at `next_fit`.
  run_start: Address = 0,
  next_fit: Address = 0,
  run_end: Address = 0,
  // Where the search begins for each class of larger objects.
  next_large_fit: [Size; size_classes] = [0; size_classes],
  pub readonly serials: Serials,
  // How many words `used` has.
  recorded_words: Int = 0,
  freed_objects: Size = 0,
  pub readonly plan: ProofOnly<Plan>,
  // For each address, whether an object there has been renewed in this collection.
  pub readonly renewed: ProofOnly<List<Bool>>,
} where 0 <= page_shift <= 32

pub fn Space.new(pages: Size, page_words: Size, roots: Size) -> Space {
  require page_words.is_power_of_two()
  claim if pages * page_words <= max_words {
    result.is_sound() and result.plan.is_object(root_table) and result.is_swept()
  }

  claim result.size == pages * page_words and result.page_words() == page_words
  claim result.dirty.pages() == pages and result.dirty.count() == 0 and not result.is_watched

  size = pages * page_words
  var space = Space {
    size,
    words: [],
    page_shift: page_words.trailing_zeros(),
    dirty: DirtyPages.new(pages),
    used: Bitmap.new(),
    starts: Bitmap.new(),
    marks: Marks.new(),
    gaps: Gaps.new(size, region_words),
    unswept: size,
    serials: Serials.new(size),
    crossings: List.filled(size.ceil_div(stretch_words), u32(0)),
    plan: proof_only(Plan.empty(size)),
    renewed: proof_only(range_list(0, size).map(_ => false)),
  }

  if space.allocate(roots, 0) != root_table { panic("the roots fit at the start of the heap") }
  space
}

// Returns the address of a new object, or none if no run of free words is long enough.
//
// An object that's made during a collection survives it. So a pause never has to trace new objects,
// and allocating can't keep marking from ending.
pub inline fn Space.allocate(edit self, links: Size, data: Size) -> Size? {
  claim if (old self).is_sound() { @is_sound() and @has_same_garbage(old self) }
  claim if @is_watched { @unrenewed_words() <= (old self).unrenewed_words() }

  claim if (old self).is_sound() {
    if result is some(address) {
      @has_added(old self, address, links, data)
    } else {
      @holds_same(old self) and @has_same_marks(old self) and @renewed == old @renewed
    }
  }

  size = header_words + links + data
  if size > small_words { return @allocate_large(links, data) }
  if @next_fit + size > @run_end and not @open_run(size) { return none }
  @cut_object(links, data)
}

// Gives an object a run of its own, and then goes back to where the small ones had got to.
fn Space.allocate_large(edit self, links: Size, data: Size) -> Size? {
  claim if (old self).is_sound() { @is_sound() and @has_same_garbage(old self) }
  claim if @is_watched { @unrenewed_words() <= (old self).unrenewed_words() }

  claim if (old self).is_sound() {
    if result is some(address) {
      @has_added(old self, address, links, data)
    } else {
      @holds_same(old self) and @has_same_marks(old self) and @renewed == old @renewed
    }
  }

  size = header_words + links + data
  class = (size - 1).bit_width()
  next_small_fit = @next_fit
  @record_run()
  if not @open_exact_run(size, from: @next_large_fit[class]) { return none }
  address = @cut_object(links, data)
  @next_large_fit[class] = address + size

  // Recording it takes time by the object's size, so that mustn't be left for a step or a pause.
  @close_run(next_small_fit)
  address
}

// Sends every size class back to the bottom of the heap.
pub fn Space.rewind(edit self) {
  claim if (old self).is_sound() { @is_sound() and @has_same_garbage(old self) }

  @close_run(next_fit: 0)
  @next_large_fit.fill(0)
}

// Records the run and gives up the rest of it. The next small object's search begins at `next_fit`.
fn Space.close_run(edit self, next_fit: Address) {
  claim if (old self).agrees_with_plan() and next_fit <= @words.size {
    @is_sound() and @has_same_garbage(old self)
  }

  @record_run()
  (@run_start, @next_fit, @run_end) = (next_fit, next_fit, next_fit)
}

// Makes an object at the start of what's left of the run.
inline fn Space.cut_object(edit self, links: Size, data: Size) -> Size {
  spec was_sound =
    (old self).agrees_with_plan() and (old self).has_run_for(header_words + links + data)

  claim if was_sound {
    @agrees_with_plan() and @has_added(old self, result, links, data)
  }

  claim if was_sound { @has_same_garbage(old self) }
  claim if @is_watched { @unrenewed_words() <= (old self).unrenewed_words() }

  address = @next_fit
  @next_fit = address + header_words + links + data
  stamp = @serials.issue()
  @words[address + 1] = u64(links) | (u64(data) << 32)
  @words[address] = stamp
  @starts.add(address)
  @plan = proof_only(@plan.with_object(address, Shape { links, data, serial: @serials.last }))
  if @is_watched or address >= @unswept { @adopt(address) }
  proof if @is_watched {
    plan.choosing_more(old @plan, old @renewed, @plan, @renewed, 0, 0, @renewed.size)
  }

  proof if (old self).agrees_with_plan() and (old self).has_run_for(header_words + links + data) {
    before = old self
    prove every word: Int {
      word == address or word == address + 1 or @word(word) == before.word(word)
    }

    prove every word in address..@next_fit {
      not before.plan.is_taken(word) and not @used.is_set(word) and before.word(word) == 0
    }

    prove @has_added(before, address, links, data)
    plan.adding_keeps_valid(before.plan, address, Shape { links, data, serial: @serials.last })
    prove @sizes_agree()
    prove bitmaps_agree(@plan, @used, @starts, @run_start, @next_fit, @words.size)
    prove garbage_awaits_sweep(@plan, @used, @starts, @unswept)
    prove headers_agree(@plan, @words)
    prove links_lead_to_objects(@plan, @words)
    prove stamps_agree(@plan, @words, @starts, @serials, @renewed)
    prove @is_watched or marks_suit_sweep(@plan, @marks, @starts, @unswept, @words.size)
  }

  address
}

// Starts a run at the next gap that has room for a small object, or returns false. Sizes and gaps
// are too varied to predict, so this hardly branches on either.
fn Space.open_run(edit self, size: Int) -> Bool {
  spec was_sound = (old self).is_sound()

  require header_words <= size <= small_words
  claim if was_sound {
    if result { @agrees_with_plan() and @has_run_for(size) } else { @is_sound() }
  }

  claim if was_sound {
    @holds_same(old self) and @has_same_marks(old self) and @has_same_garbage(old self)
  }

  @record_run()
  var from = @next_fit
  end = min(from + region_words, @words.size)
  while from + 3 * block_words <= end {
    prefetch_lines(@words, from + prefetch_words, block_words)
    fits = run_starts<5>(~@used.window(from), size)
    if fits != 0 {
      start = from + fits.trailing_zeros()
      prove has_bit(fits, start - from)
      prove every word in start..start + size { not @used.is_set(word) }
      @open_short_run(start, size)
      return true
    }

    from += block_words - size + 1
  }

  @open_exact_run(size, from: @next_fit)
}

// Starts a run at a gap that has at least `size` words, and takes as much of it as a window shows.
inline fn Space.open_short_run(edit self, start: Size, size: Int) {
  spec was_sound = (old self).is_sound()
    and old @run_start == old @next_fit
    and size <= short_run_words
    and every word in start..start + size { not (old @used).is_set(word) }

  claim if was_sound { @agrees_with_plan() and @has_run_for(size) }
  claim if was_sound { @holds_same(old self) }

  end = start + @used.short_gap(start)
  clear_short_run(edit @words[start..end])
  (@run_start, @next_fit, @run_end) = (start, start, end)
}

// Starts a run that's just long enough for one object, of any size and anywhere in the heap.
fn Space.open_exact_run(edit self, size: Int, from: Size) -> Bool {
  spec was_sound =
    (old self).is_sound() and size >= header_words and old @run_start == old @next_fit

  claim if was_sound {
    if result { @agrees_with_plan() and @has_run_for(size) } else { @is_sound() }
  }

  claim if was_sound {
    @holds_same(old self) and @has_same_marks(old self) and @has_same_garbage(old self)
  }

  start = @find_gap(size, from) else return false
  end = start + size
  @words[start..min(end, @words.size)].fill(0)
  if end + 4 * block_words > @words.size { @grow_to(min(end + growth_words, @size)) }
  @crossings[start / stretch_words + 1..end.ceil_div(stretch_words)].fill(u32(start))
  (@run_start, @next_fit, @run_end) = (start, start, end)
  true
}

// Returns the first gap after `from` that has room for `size` words, or else the first in the heap.
fn Space.find_gap(edit self, size: Int, from: Size) -> Size? {
  if size > @size { return none }
  @gaps.find(@used, size, from) else @gaps.find(@used, size, 0)
}

// This is `fill(0)` without a loop to mispredict. The stores that would go past the end are made to
// the last four words again.
inline fn clear_short_run(edit run: [u64]) {
  require run.size <= short_run_words
  claim every word in run { word == 0 }

  if run.size < 4 {
    run.fill(0)
    return
  }

  for quad in 0..block_words / 4 {
    at = min(4 * quad, run.size - 4)
    run[at..at + 4].fill(0)
  }
}

// Brings `used` up to date, so call it before reading that.
pub inline fn Space.record_run(edit self) {
  claim @is_recorded()
  claim if (old self).agrees_with_plan() { @agrees_with_plan() and @has_same_garbage(old self) }

  if @run_start == @next_fit { return }
  @used.add_range(@run_start, @next_fit)
  @recorded_words += @next_fit - @run_start
  @run_start = @next_fit
}

// Keeps the newest object through this collection. Its pages stay as they are, since it has no link
// to find yet.
fn Space.adopt(edit self, object: Size) {
  claim every word: Int {
    @marks.is_set(word) == ((old @marks).is_set(word) or (word >= 0 and word / 2 == object / 2))
  }

  claim if @is_watched {
    @has_renewed(old self, object)
  } else {
    @words == old @words and @renewed == old @renewed
  }

  @marks.add(object)
  if @is_watched { @renew(object) }
}

pub fn Space.used_words(self) -> Size { @recorded_words + @next_fit - @run_start }

pub fn Space.free_words(self) -> Size { @size - @used_words() }

pub fn Space.object_count(self) -> Size { @serials.issued() - @freed_objects }

fn Space.grow_to(edit self, size: Size) {
  claim @words.size == max(size, old @words.size)
  claim @used.blocks.size == max(size.ceil_div(block_words), old @used.blocks.size)
  claim every word: Int { @word(word) == (old self).word(word) }
  claim every word: Int { @used.is_set(word) == (old @used).is_set(word) }
  claim every word: Int { @starts.is_set(word) == (old @starts).is_set(word) }
  claim @has_same_marks(old self)

  // The list's room doubles, but never passes the size of the heap.
  @words.reserve_exact(min(1 << size.bit_width(), @size) - @words.size)
  @words.grow_to(size, 0)
  @used.grow_to(size)
  @starts.grow_to(size)
  @marks.grow_to(size)
}

// Frees the given words of a block. An object is gone once its first word is.
inline fn Space.free_in_block(edit self, block: Size, dead: u64) {
  @recorded_words -= dead.count_ones()
  @freed_objects += (dead & @starts.blocks[block]).count_ones()
  @used.remove_in_block(block, dead)
  @starts.remove_in_block(block, dead)
}

// The flag is all that the collector learns of a write. It doesn't matter what the word is for.
pub inline fn Space.write(edit self, address: Size, value: u64) {
  claim @words[address] == value
  claim @has_only_dirtied(old self) and if old @is_watched { @is_dirty(address) }
  claim @has_written(old self, address, value)
  claim if (old self).is_sound() and (old self).may_store(address, value) { @is_sound() }

  @words[address] = value
  if @is_watched { @dirty.add(u32(@page_of(address))) }
}

pub inline fn Space.write_data(edit self, address: Size, value: u64) {
  claim @has_only_dirtied(old self) and if old @is_watched { @is_dirty(address) }
  claim @has_written(old self, address, value)
  claim if (old self).is_sound() and @plan.is_data(address) { @is_sound() }

  @serials.note_data(value)
  prove if (old self).is_sound() { @is_sound() }
  @write(address, value)
}

// Gives a new object as many of another's links and data as fit. It isn't the program's write, so
// it sets no flag.
pub fn Space.fill_from(edit self, object: Size, original: Size) {
  spec was_ready = (old self).is_sound()
    and (old @plan).is_object(object)
    and (old @plan).is_object(original)
    and object != original

  claim if was_ready { @is_sound() and @has_filled(old self, object, original) }

  (from, to) = (original + header_words, object + header_words)
  (from_links, to_links) = (@link_count(original), @link_count(object))
  data = min(@data_count(original), @data_count(object))
  @copy_links(from, to, min(from_links, to_links))
  @copy_data(from + from_links, to + to_links, data)
}

inline fn Space.copy_links(edit self, from: Size, to: Size, count: Size) {
  spec was_ready = (old self).is_sound()
    and (every word in from..from + count { (old @plan).is_link(word) })
    and every word in to..to + count { (old @plan).is_link(word) }

  claim @has_copied(old self, from, to, count)
  claim if was_ready { @is_sound() }

  @words.copy_items(from, to, count)
}

// A word that was harmless where it was written may look like a stamp at its new address.
inline fn Space.copy_data(edit self, from: Size, to: Size, count: Size) {
  spec was_ready = (old self).is_sound()
    and every word in to..to + count { (old @plan).is_data(word) }

  claim @has_copied(old self, from, to, count)
  claim if was_ready { @is_sound() }

  for done, word in @words[from..from + count] {
    invariant if old @serials.has_lookalikes { @serials.has_lookalikes }
    invariant every at in from..from + done { @serials.is_harmless(@word(at), @serials.last) }

    @serials.note_data(word)
  }

  @words.copy_items(from, to, count)
}

// Returns the word for a link to an object.
pub inline fn Space.link_to(self, object: u32) -> u64 {
  claim target_of(result) == object
  claim if @is_sound() and @plan.is_object(object) { @is_link_word(result) }

  // For an object with no links, this reads their count, which is 0.
  next = @words[Int(object) + header_words - 1 + min(@link_count(object), 1)]
  link_word(object, guess: target_of(next))
}

// Returns the target of the link at an address, and fetches what the program is likely to read
// next.
pub inline fn Space.follow(self, address: Size) -> u32 {
  claim result == @target(address)

  link = @words[address]
  @words.prefetch(Int(target_of(link)) + typical_data_word)
  prefetch_object(@words, guess_of(link), last: header_words + 1)
  target_of(link)
}

pub fn Space.page_of(self, address: Size) -> Size {
  claim result == address / @page_words()

  address >> @page_shift
}

pub fn Space.page_words(self) -> Size { 1 << @page_shift }

// Whether the object with this serial number is at this address. One that's only waiting for the
// sweep isn't, since it's too late to link to it.
pub inline fn Space.has(self, address: u32, serial: u64) -> Bool {
  claim if @is_sound() and @has_made(address, serial) { result == @plan.has(address, serial) }

  // An object's stamp reads as its serial number, and nothing else that's left there does.
  proof serials.stamp_reads_true(
    @serials,
    @word(address),
    @plan.shape(address).serial,
    @is_renewed(address),
  )
  proof serials.others_read_false(@serials, @word(address), serial, @plan.shape(address).serial)
  address < @words.size
    and @serial(address) == serial
    and (not @serials.has_lookalikes or @has_object_at(address))
}

pub fn Space.has_object_at(self, address: Size) -> Bool { @starts.has(address) }

// Keeps an object through the end of this collection. It isn't the program's write, so it sets no
// flag.
pub inline fn Space.renew(edit self, object: Size) {
  claim @has_renewed(old self, object)
  claim if (old self).may_renew(object) { @is_sound() }
  claim if (old self).may_renew(object) {
    @unrenewed_words() + @plan.end(object) - object <= (old self).unrenewed_words()
  }

  @words[object] = renewed(@words[object])
  @renewed =
    proof_only(if object < @renewed.size { @renewed.with_item_at(object, true) } else { @renewed })
  proof if (old self).may_renew(object) {
    plan.choosing_more(@plan, old @renewed, @plan, @renewed, object, @plan.end(object), @size)
    prove run_is_free(@plan, @used, @words, @next_fit, @run_end)
    prove headers_agree(@plan, @words)
    prove stamps_agree(@plan, @words, @starts, @serials, @renewed)
  }
}

// Stops watching pages, and gives up every object that hasn't been renewed.
pub fn Space.start_sweep(edit self) {
  spec was_ready = (old self).is_ready_to_sweep()

  claim @unswept == 0 and not @is_watched and @plan == (old @plan).with_only(old @renewed)
  claim if was_ready { @is_sound() and not @is_inside_garbage(0) }

  @record_run()
  spec before = self
  @is_watched = false
  @serials.age_all()
  @unswept = 0
  @plan = proof_only(@plan.with_only(@renewed))
  @renewed = proof_only(range_list(0, @size).map(_ => false))
  proof if (old self).is_ready_to_sweep() {
    plan.removing_keeps_valid(before.plan, before.renewed)
    prove every word: Int { @used.is_set(word) == before.plan.is_taken(word) }
    prove every word: Int { @starts.is_set(word) == before.plan.is_object(word) }
    prove bitmaps_agree(@plan, @used, @starts, @run_start, @next_fit, @words.size)
    prove run_is_free(@plan, @used, @words, @next_fit, @run_end)
    prove garbage_awaits_sweep(@plan, @used, @starts, @unswept)
    prove headers_agree(@plan, @words)
    prove crossings_agree(@plan, @crossings)
    prove links_lead_to_objects(@plan, @words)
    prove stamps_agree(@plan, @words, @starts, @serials, @renewed)
  }
}

// Moves the sweep past its next block, whose garbage is `dead`.
pub inline fn Space.sweep_block(edit self, block: Size, dead: u64) {
  spec first = block * block_words
  spec was_ready = (old self).is_ready_for_block(block) and (old self).is_garbage_of(block, dead)

  claim @unswept == min(first + block_words, @size)
  claim @used.blocks.size == old @used.blocks.size
  claim if was_ready { @is_sound() }
  claim every word: Int {
    word < first + block_words
      or (@used.is_set(word) == (old @used).is_set(word)
        and @starts.is_set(word) == (old @starts).is_set(word))
  }

  @marks.clear_block(block)
  @free_in_block(block, dead)
  @unswept = min((block + 1) * block_words, @size)
  proof if (old self).is_ready_for_block(block) and (old self).is_garbage_of(block, dead) {
    before = old self
    prove every word: Int {
      @used.is_set(word)
        == (before.used.is_set(word) and (@plan.is_taken(word) or word >= @unswept))
    }

    prove every word: Int {
      @starts.is_set(word)
        == (before.starts.is_set(word) and (@plan.is_taken(word) or word >= @unswept))
    }

    prove @sizes_agree()
    prove bitmaps_agree(@plan, @used, @starts, @run_start, @next_fit, @words.size)
    prove garbage_awaits_sweep(@plan, @used, @starts, @unswept)
    prove stamps_agree(@plan, @words, @starts, @serials, @renewed)
    prove marks_suit_sweep(@plan, @marks, @starts, @unswept, @words.size)
  }
}

// Moves the sweep on to a block, over any that allocation hasn't reached.
pub fn Space.skip_to_block(edit self, block: Size) {
  spec end = min(block * block_words, old @size)
  spec skips_nothing = old @unswept == end or (old @words.size <= old @unswept <= end)

  claim @unswept == end
  claim if (old self).is_sound() and skips_nothing {
    @is_sound() and @is_inside_garbage(@unswept) == (old self).is_inside_garbage(old @unswept)
  }

  @unswept = min(block * block_words, @size)
}

pub fn Space.is_swept(self) -> Bool { @unswept == @size }

// Whether a word belongs to an object, and isn't its first.
pub fn Space.is_inside_object(self, address: Size) -> Bool {
  claim if @is_sound() {
    result == (@used.is_set(address) and not @starts.is_set(address))
  }

  address < @words.size and @used.has(address) and not @starts.has(address)
}

// Returns the object that begins before a word and includes it, however many pages back that is.
pub fn Space.object_across(self, address: Size) -> Size? {
  spec is_asked_well = @is_sound() and @is_watched and @is_recorded()

  claim if is_asked_well {
    (result is not none) == (0 <= @plan.owner(address) < address)
  }

  claim if is_asked_well and result is some(object) { object == @plan.owner(address) }

  if not @is_inside_object(address) { return none }
  stretch = address / stretch_words
  @starts.find_last(max(stretch * stretch_words - short_run_words, 0), address)
    else Int(@crossings[stretch])
}

pub fn Space.link_count(self, object: Size) -> Size {
  claim if @is_sound() and @plan.is_object(object) { result == @plan.shape(object).links }

  Int(u32.wrap(@words[object + 1]))
}

pub fn Space.data_count(self, object: Size) -> Size {
  claim if @is_sound() and @plan.is_object(object) { result == @plan.shape(object).data }

  Int(@words[object + 1] >> 32)
}

pub fn Space.serial(self, object: Size) -> u64 {
  claim if @is_sound() and @plan.is_object(object) {
    result == @plan.shape(object).serial and @has_made(object, result)
  }

  @serials.read(@words[object])
}
