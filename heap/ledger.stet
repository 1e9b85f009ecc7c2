// The counts that tends go by: when a collection is due, and how much extra work it's owed.
//
// Before its pause, a collection traces the heap at most once, and rescans it at most once beyond
// what paced steps pay for. Tends spread that work over two fifths of the room, and
// tending_rules.stet has why that's enough.
import ./space { header_words }

// The counts start again whenever a collection begins or ends, apart from `has_refused`.
pub type Ledger {
  // The words that were free then, and those that the program has made since.
  pub readonly room: Size,
  pub readonly made_words: Int = 0,
  // Whether a request has failed since a collection last began.
  has_refused: Bool = false,
  // The extra work that tends have been allowed, including any that they had no use for.
  pub readonly extra_granted: i128 = 0,
  // By how much fixed budgets have fallen short of rescanning the pages dirtied before them.
  pub readonly shortfall: Size = 0,
}
  claim @made_words >= 0

// A new heap counts as just collected.
pub fn Ledger.new(free_words: Size) -> Ledger { Ledger { room: free_words } }

pub fn Ledger.note_start(edit self, free_words: Size) { self = Ledger { room: free_words } }

// A request that failed during this collection makes the next one due.
pub fn Ledger.note_end(edit self, free_words: Size) {
  self = Ledger { room: free_words, has_refused: @has_refused }
}

pub fn Ledger.note_made(edit self, links: Size, data: Size) {
  @made_words += header_words + links + data
}

pub fn Ledger.note_refusal(edit self) { @has_refused = true }

pub fn Ledger.note_budget(edit self, budget: Size, new_rescan_work: Int) {
  @shortfall += max(new_rescan_work - budget, 0)
}

pub fn Ledger.grant_extra(edit self, extra: Size) { @extra_granted += extra }

pub fn Ledger.is_collection_due(self, start_share: Int) -> Bool {
  @has_refused or (@made_words > 0 and 100 * @made_words >= start_share * @room)
}

// The extra work that's due by now, and that no tend has been granted. A collection that began with
// no room can still be given new objects, once its sweep has freed some.
pub fn Ledger.extra_owed(self, heap_words: Size) -> i128 {
  claim if @room > 0 {
    is_due_for(@extra_granted + result, @most_work(heap_words), @made_words, @room)
  }

  most_work = i128(2 * heap_words + @shortfall)
  5 * most_work * @made_words / (2 * max(@room, 1)) - @extra_granted
}

// A heap's worth of tracing, and one of rescanning beyond what steps' own budgets pay for.
pub spec fn Ledger.most_work(self, heap_words: Int) -> Int { 2 * heap_words + @shortfall }

// `due` is 5/2 of `most` for the whole room, in proportion and rounded down.
pub spec fn is_due_for(due: Int, most: Int, made: Int, room: Int) -> Bool {
  opaque
  2 * room * due <= 5 * most * made < 2 * room * (due + 1)
}

// Only the counts of the program's requests may have changed.
pub spec fn Ledger.has_only_noted_requests(self, before: Ledger) -> Bool {
  identical(self, Ledger { ..before, made_words: @made_words, has_refused: @has_refused })
}
