// Finds room for new objects, and grows the memory as they reach it.
//
// Each size class fills the heap's gaps in order from the bottom, and starts again when a
// collection ends. So small objects reuse the low gaps, and never follow a large one up into open
// space.
part of space

// The memory grows by about this many words at a time.
const growth_words = 4096

// Objects of up to `small_words` are one size class, and are cut from runs of up to
// `short_run_words`. Both fit in one window of a bitmap.
const small_words = 32
const short_run_words = block_words - 1

// A larger object's class is the power of two that its size rounds up to.
const size_classes = 64

// A search that goes further than this is left to `gaps`, which remembers where it failed.
const region_words = 1024

// How far ahead of the search for a gap the memory is fetched.
const prefetch_words = 256

// Returns the address of a new object, or none if no run of free words is long enough.
//
// An object that's made during a collection survives it. So a pause never has to trace new objects,
// and allocating can't keep marking from ending.
pub inline fn Space.allocate(edit self, links: Size, data: Size) -> Size? {
  claim @has_allocated(old self, result, links, data)

  size = header_words + links + data
  if size > small_words { return @allocate_large(links, data) }
  if @next_fit + size > @run_end and not @open_run(size) { return none }
  @cut_object(links, data)
}

// Gives an object a run of its own, and then goes back to where the small ones had got to.
fn Space.allocate_large(edit self, links: Size, data: Size) -> Size? {
  claim @has_allocated(old self, result, links, data)

  size = header_words + links + data
  class = (size - 1).bit_width()
  next_small_fit = @next_fit
  @record_run()
  if not @open_exact_run(size, from: @next_large_fit[class]) { return none }
  address = @cut_object(links, data)
  @next_large_fit[class] = address + size

  // Recording it takes time by the object's size, so that mustn't be left for a step or a pause.
  @close_run(next_small_fit)
  address
}

// Sends every size class back to the bottom of the heap.
pub fn Space.rewind(edit self) {
  claim if (old self).is_sound() { @is_sound() and @has_same_garbage(old self) }

  @close_run(next_fit: 0)
  @next_large_fit.fill(0)
}

// Records the run and gives up the rest of it. The next small object's search begins at `next_fit`.
fn Space.close_run(edit self, next_fit: Address) {
  claim if (old self).agrees_with_plan() and next_fit <= @words.size {
    @is_sound() and @has_same_garbage(old self)
  }

  @record_run()
  (@run_start, @next_fit, @run_end) = (next_fit, next_fit, next_fit)
}

// Makes an object at the start of what's left of the run.
inline fn Space.cut_object(edit self, links: Size, data: Size) -> Size {
  spec was_sound =
    (old self).agrees_with_plan() and (old self).has_run_for(header_words + links + data)

  claim if was_sound {
    @agrees_with_plan() and @has_added(old self, result, links, data)
  }

  claim if was_sound { @has_same_garbage(old self) }
  claim if @is_watched { @unrenewed_words() <= (old self).unrenewed_words() }

  address = @next_fit
  @next_fit = address + header_words + links + data
  stamp = @serials.issue()
  @words[address + 1] = u64(links) | (u64(data) << 32)
  @words[address] = stamp
  @starts.add(address)
  @plan = proof_only(@plan.with_object(address, Shape { links, data, serial: @serials.last }))
  if @is_watched or address >= @unswept { @adopt(address) }
  proof if @is_watched {
    plan.choosing_more(old @plan, old @renewed, @plan, @renewed, 0, 0, @renewed.size)
  }

  proof if (old self).agrees_with_plan() and (old self).has_run_for(header_words + links + data) {
    before = old self
    prove every word: Int {
      word == address or word == address + 1 or @word(word) == before.word(word)
    }

    prove every word in address..@next_fit {
      not before.plan.is_taken(word) and not @used.is_set(word) and before.word(word) == 0
    }

    prove @has_added(before, address, links, data)
    plan.adding_keeps_valid(before.plan, address, Shape { links, data, serial: @serials.last })
    prove @sizes_agree()
    prove bitmaps_agree(@plan, @used, @starts, @run_start, @next_fit, @words.size)
    prove garbage_awaits_sweep(@plan, @used, @starts, @unswept)
    prove headers_agree(@plan, @words)
    prove links_lead_to_objects(@plan, @words)
    prove stamps_agree(@plan, @words, @starts, @serials, @renewed)
    prove @is_watched or marks_suit_sweep(@plan, @marks, @starts, @unswept, @words.size)
  }

  address
}

// Starts a run at the next gap that has room for a small object, or returns false. Sizes and gaps
// are too varied to predict, so this hardly branches on either.
fn Space.open_run(edit self, size: Int) -> Bool {
  require header_words <= size <= small_words
  claim if (old self).is_sound() { @has_sought_run(old self, size, is_found: result) }

  @record_run()
  var from = @next_fit
  end = min(from + region_words, @words.size)
  while from + 3 * block_words <= end {
    prefetch_lines(@words, from + prefetch_words, block_words)
    fits = run_starts<5>(~@used.window(from), size)
    if fits != 0 {
      start = from + fits.trailing_zeros()
      prove has_bit(fits, start - from)
      prove every word in start..start + size { not @used.is_set(word) }
      @open_short_run(start, size)
      return true
    }

    from += block_words - size + 1
  }

  @open_exact_run(size, from: @next_fit)
}

// Starts a run at a gap that has at least `size` words, and takes as much of it as a window shows.
inline fn Space.open_short_run(edit self, start: Size, size: Int) {
  spec was_sound = (old self).is_sound()
    and old @run_start == old @next_fit
    and size <= short_run_words
    and every word in start..start + size { not (old @used).is_set(word) }

  claim if was_sound { @agrees_with_plan() and @has_run_for(size) }
  claim if was_sound { @holds_same(old self) }

  end = start + @used.short_gap(start)
  clear_short_run(edit @words[start..end])
  (@run_start, @next_fit, @run_end) = (start, start, end)
}

// Starts a run that's just long enough for one object, of any size and anywhere in the heap.
fn Space.open_exact_run(edit self, size: Int, from: Size) -> Bool {
  spec was_sound =
    (old self).is_sound() and size >= header_words and old @run_start == old @next_fit

  claim if was_sound { @has_sought_run(old self, size, is_found: result) }

  start = @find_gap(size, from) else return false
  end = start + size
  @words[start..min(end, @words.size)].fill(0)
  if end + 4 * block_words > @words.size { @grow_to(min(end + growth_words, @size)) }
  @crossings[start / stretch_words + 1..end.ceil_div(stretch_words)].fill(u32(start))
  (@run_start, @next_fit, @run_end) = (start, start, end)
  true
}

// Returns the first gap after `from` that has room for `size` words, or else the first in the heap.
fn Space.find_gap(edit self, size: Int, from: Size) -> Size? {
  if size > @size { return none }
  @gaps.find(@used, size, from) else @gaps.find(@used, size, 0)
}

// This is `fill(0)` without a loop to mispredict. The stores that would go past the end are made to
// the last four words again.
inline fn clear_short_run(edit run: [u64]) {
  require run.size <= short_run_words
  claim every word in run { word == 0 }

  if run.size < 4 {
    run.fill(0)
    return
  }

  for quad in 0..block_words / 4 {
    at = min(4 * quad, run.size - 4)
    run[at..at + 4].fill(0)
  }
}

// Brings `used` up to date, so call it before reading that.
pub inline fn Space.record_run(edit self) {
  claim @is_recorded()
  claim if (old self).agrees_with_plan() { @agrees_with_plan() and @has_same_garbage(old self) }

  if @run_start == @next_fit { return }
  @used.add_range(@run_start, @next_fit)
  @recorded_words += @next_fit - @run_start
  @run_start = @next_fit
}

fn Space.grow_to(edit self, size: Size) {
  claim @words.size == max(size, old @words.size)
  claim @used.blocks.size == max(size.ceil_div(block_words), old @used.blocks.size)
  claim every word: Int { @word(word) == (old self).word(word) }
  claim every word: Int { @used.is_set(word) == (old @used).is_set(word) }
  claim every word: Int { @starts.is_set(word) == (old @starts).is_set(word) }
  claim @has_same_marks(old self)

  // The list's room doubles, but never passes the size of the heap.
  @words.reserve_exact(min(1 << size.bit_width(), @size) - @words.size)
  @words.grow_to(size, 0)
  @used.grow_to(size)
  @starts.grow_to(size)
  @marks.grow_to(size)
}
