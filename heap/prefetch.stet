// Hints that bring words of the heap into the cache. They change no answer, and may be out of
// range.

const line_words = 8

// Fetches the start of an object, up to its word `last`, which may be in the next cache line.
pub inline fn prefetch_object(words: [u64], object: u32, last: Size) {
  words.prefetch(object)
  words.prefetch(Int(object) + last)
}

pub inline fn prefetch_lines(words: [u64], from: Int, count: Int) {
  for word in 0..count by line_words { words.prefetch(from + word) }
}
