// Finds gaps, and remembers where it found none. So a program that keeps asking a full heap for
// room only pays to search the parts that have been swept since.
//
// The heap is halved again and again into regions. Region 1 is all of it, and the halves of region
// n are 2n and 2n + 1.
import ./bitmap { Bitmap }

pub type Gaps {
  pub readonly heap_words: Size,
  // A region of this many words or fewer isn't halved.
  region_words: Size,
  // For each region, a length that no gap inside it has, or 0 if none is known. Allocating only
  // shortens gaps, so it stays true until words are freed there.
  too_long: List<Size>,
} where region_words > 0

data Region { number: Size, from: Size, to: Size }

pub fn Gaps.new(heap_words: Size, region_words: Size) -> Gaps {
  Gaps { heap_words, region_words, too_long: List.filled(4 * heap_words.ceil_div(region_words), 0) }
}

// Returns where the first run of `length` free words begins, at or after `from`.
pub fn Gaps.find(edit self, used: Bitmap, length: Size, from: Size) -> Size? {
  claim if result is some(gap) { is_gap(used, gap, length, @heap_words) }

  // It's usually close by.
  used.find_gap(length, from, min(from + 2 * @region_words, @heap_words))
    else @find_in(@whole_heap(), used, length, from)
}

fn Gaps.find_in(edit self, region: Region, used: Bitmap, length: Size, from: Size) -> Size? {
  decreases region.to - region.from
  claim if result is some(gap) { is_gap(used, gap, length, region.to) }
  claim @heap_words == old @heap_words

  start = max(from, region.from)
  if region.to - start < length or 0 < @too_long[region.number] <= length { return none }

  found = if region.to - region.from <= @region_words {
    used.find_gap(length, start, region.to)
  } else {
    (low, high) = region.halves()
    @find_in(low, used, length, from)
      else find_across(used, length, start, high.from, region.to)
      else @find_in(high, used, length, from)
  }

  if found is none and start == region.from { @too_long[region.number] = length }
  found
}

// Tries the one gap in from..to that reaches `middle`, and reads no further than its ends.
fn find_across(used: Bitmap, length: Size, from: Size, middle: Size, to: Size) -> Size? {
  claim if result is some(gap) { is_gap(used, gap, length, to) }

  if from >= middle { return none }
  start = if used.find_last(from, middle) is some(last) { last + 1 } else { from }
  used.find_gap(length, start, min(start + length, to))
}

// Has to be told whenever words in from..to may have been freed.
pub fn Gaps.forget(edit self, from: Size, to: Size) { @forget_in(@whole_heap(), from, to) }

fn Gaps.forget_in(edit self, region: Region, from: Size, to: Size) {
  decreases region.to - region.from
  claim @heap_words == old @heap_words

  if to <= region.from or region.to <= from { return }

  // A step mustn't be the first to write here, or it might wait for a huge page.
  if @too_long[region.number] != 0 { @too_long[region.number] = 0 }
  if region.to - region.from <= @region_words { return }
  (low, high) = region.halves()
  @forget_in(low, from, to)
  @forget_in(high, from, to)
}

fn Gaps.whole_heap(self) -> Region { Region { number: 1, from: 0, to: @heap_words } }

fn Region.halves(self) -> (Region, Region) {
  middle = (@from + @to) / 2
  (
    Region { number: 2 * @number, from: @from, to: middle },
    Region { number: 2 * @number + 1, from: middle, to: @to },
  )
}

spec fn is_gap(used: Bitmap, gap: Int, length: Int, end: Int) -> Bool {
  gap + length <= end and every at in gap..gap + length { not used.is_set(at) }
}
