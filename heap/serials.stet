// Serial numbers, which tell from one word of a header whether an object is still there.
//
// A header holds a stamp, which reads as the object's serial number only while it's kept up to
// date. Every stamp ages when marking finishes, and the marker has renewed those of the objects
// that it reached. So the others are out of date at once, though nothing has touched them.
//
// The word where a freed object began may since have become data, with any value. Serial numbers
// begin far from the values that programs use, so data hardly ever reads as one. If some might,
// `has_lookalikes` says so from then on, and the bitmap of starts has to be asked too.

// Serial numbers are even, so that the lowest bit can absorb a renewal.
const first_serial: u64 = 0x8f5b_21c7_0000_0000

// What a word reads as rises by one with each collection. Within this many of them, a word below
// `least_lookalike` can't rise to be a serial number.
const watched_collections = 1 << 24
const least_lookalike = first_serial - watched_collections - 1

pub type Serials {
  // The newest object's.
  pub readonly last: u64 = first_serial,
  // How many collections have finished marking.
  age: u64 = 0,
  pub readonly has_lookalikes: Bool,
}

pub fn Serials.new(heap_words: Size) -> Serials {
  // The high half of a word that the heap writes for itself is less than its size.
  Serials { has_lookalikes: heap_words > least_lookalike >> 32 }
}

// Takes the next serial number, and returns its stamp.
pub fn Serials.issue(edit self) -> u64 {
  @last += 2
  @last - @age
}

pub fn Serials.issued(self) -> Size { Int((@last - first_serial) / 2) }

// This is meant to wrap, since it may be given any word.
pub fn Serials.read(self, stamp: u64) -> u64 { (stamp +% @age +% 1) & ~u64(1) }

// Returns a stamp that reads the same both before and after the next `age_all`. An object that's to
// survive has to be renewed exactly once in each collection.
pub fn renewed(stamp: u64) -> u64 { stamp - 1 }

// Makes every stamp that hasn't been renewed read as more than its serial number, for good. The
// objects that take its place have higher ones still.
pub fn Serials.age_all(edit self) {
  @age += 1
  if @age >= watched_collections { @has_lookalikes = true }
}

// Has to be told of each word of data that the program writes. A word above the newest serial
// number is safe, since no object can begin at its address without overwriting it.
pub fn Serials.note_data(edit self, word: u64) {
  // This is least_lookalike <= word <= last, in one branch that's easy to predict.
  if word -% least_lookalike <= @last -% least_lookalike { @has_lookalikes = true }
}
