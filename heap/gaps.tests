import random

// The regions are tiny, so that gaps and freed words often begin or end at their edges.
test "a search finds the first gap, whatever earlier ones found and wherever words were freed" {
  var rng = random.new(each(0..200))
  size = 1 + rng.below(200)
  var gaps = Gaps.new(size, region_words: 1 + rng.below(8)), used = Bitmap.new()

  // Allocation may not have reached the end of the heap.
  reached = if rng.below(2) == 0 { size } else { 1 + rng.below(size) }
  used.grow_to(reached)
  used.add_range(0, reached)

  longest = 2 << rng.below(6)
  for _ in 0..300 {
    length = 1 + rng.below(longest)
    if rng.below(4) == 0 {
      from = rng.below(reached)
      to = min(from + length, reached)
      for word in from..to { used.remove_in_block(word / 64, u64(1) << (word % 64)) }
      gaps.forget(from, to)
    } else {
      from = if rng.below(2) == 0 { 0 } else { rng.below(size + 1) }
      found = gaps.find(used, length, from)
      expect found == used.find_gap(length, from, size)
      gap = found else continue
      used.grow_to(gap + length)
      used.add_range(gap, gap + length)
    }
  }
}
