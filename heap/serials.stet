// Serial numbers, which tell from one word of a header whether an object is still there.
//
// A header holds a stamp, which reads as the object's serial number only while it's kept up to
// date. Every stamp ages when marking finishes, and the marker has renewed those of the objects
// that it reached. So the others are out of date at once, though nothing has touched them.
//
// The word where a freed object began may since have become data, with any value. Serial numbers
// begin far from the values that programs use, so data hardly ever reads as one. If some might,
// `has_lookalikes` says so from then on, and the bitmap of starts has to be asked too.

// Serial numbers are even, so that the lowest bit can absorb a renewal.
const first_serial: u64 = 0x8f5b_21c7_0000_0000

// What a word reads as rises by one with each collection. Within this many of them, a word below
// `least_lookalike` can't rise to be a serial number.
const watched_collections = 1 << 24
const least_lookalike = first_serial - watched_collections - 1

pub type Serials {
  // The newest object's.
  pub readonly last: u64 = first_serial,
  // How many collections have finished marking.
  age: u64 = 0,
  pub readonly has_lookalikes: Bool,
}
  claim @last >= first_serial and @last % 2 == 0
  claim @has_lookalikes or @age < watched_collections

pub spec fn Serials.has_issued(self, serial: Int) -> Bool {
  first_serial < serial <= @last and serial % 2 == 0
}

// The stamp of an object that can be used, and that has been renewed once in this collection or not
// at all.
pub spec fn Serials.is_stamp(self, word: u64, serial: Int, is_renewed: Bool) -> Bool {
  @has_issued(serial) and word + @age + Int(is_renewed) == serial
}

// The stamp of an object that the last collection didn't renew.
pub spec fn Serials.has_expired(self, word: u64, serial: Int) -> Bool { word + @age == serial + 1 }

// A word that can't be taken for the stamp of this serial number or an older one, now or later.
pub spec fn Serials.is_harmless(self, word: u64, serial: Int) -> Bool {
  @has_lookalikes or word < least_lookalike or word + @age > serial
}

// Whether the words that a heap of this size writes for itself are all harmless.
pub spec fn Serials.suits(self, heap_words: Int) -> Bool {
  @has_lookalikes or heap_words <= least_lookalike >> 32
}

pub fn Serials.new(heap_words: Size) -> Serials {
  claim result.suits(heap_words)

  // The high half of a word that the heap writes for itself is less than its size.
  Serials { has_lookalikes: heap_words > least_lookalike >> 32 }
}

// Takes the next serial number, and returns its stamp.
pub fn Serials.issue(edit self) -> u64 {
  claim @is_stamp(result, @last, is_renewed: false) and @last > old @last

  @last += 2
  @last - @age
}

pub fn Serials.issued(self) -> Size { Int((@last - first_serial) / 2) }

// This is meant to wrap, since it may be given any word.
pub fn Serials.read(self, stamp: u64) -> u64 {
  spec sum = (stamp + @age + 1) % (1 << 64)

  claim result == sum - sum % 2

  (stamp +% @age +% 1) & ~u64(1)
}

// Returns a stamp that reads the same both before and after the next `age_all`. An object that's to
// survive has to be renewed exactly once in each collection.
pub fn renewed(stamp: u64) -> u64 { stamp - 1 }

// Makes every stamp that hasn't been renewed read as more than its serial number, for good. The
// objects that take its place have higher ones still.
pub fn Serials.age_all(edit self) {
  @age += 1
  if @age >= watched_collections { @has_lookalikes = true }
}

// Has to be told of each word of data that the program writes. A word above the newest serial
// number is safe, since no object can begin at its address without overwriting it.
pub fn Serials.note_data(edit self, word: u64) {
  claim @is_harmless(word, @last)
  claim if old @has_lookalikes { @has_lookalikes }

  // This is least_lookalike <= word <= last, in one branch that's easy to predict.
  if word -% least_lookalike <= @last -% least_lookalike { @has_lookalikes = true }
}

// A stamp reads as its object's serial number, whether or not it has been renewed.
pub proof fn stamp_reads_true(serials: Serials, word: u64, serial: Int, is_renewed: Bool) {
  claim if serials.is_stamp(word, serial, is_renewed) { serials.read(word) == serial }
}

// Nothing else that's left at an address reads as `serial`, if `newest` was the last to be there.
pub proof fn others_read_false(serials: Serials, word: u64, serial: Int, newest: Int) {
  claim if serials.has_issued(serial) and serial <= newest <= serials.last {
    if serials.has_expired(word, newest)
        or (serials.is_harmless(word, newest) and not serials.has_lookalikes) {
      serials.read(word) != serial
    }
  }
}
