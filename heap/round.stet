// One round of catch-up. It rescans the pages that were dirty when it began, and then traces what
// it found there. The pause is one more round, with the program stopped.
import ./marker { Marker }
import ./space { Space, max_words }

pub type Round {
  pub readonly pages_left: Size,
  // What's left of the page being rescanned.
  next_word: Size = 0,
  page_end: Size = 0,
  // What it may still spend on tracing. Without a limit, one link to a large unmarked structure
  // would lengthen the pause, or lengthen a round while the dirty pages piled up.
  trace_left: Size,
}
  claim @next_word <= @page_end <= @next_word + max_words

// This is the central rule: each link that the marker has missed is on a dirty page, or in what's
// left of the page being rescanned. A new clone is excused until the marker is told of its links.
pub spec fn Round.covers_misses(self, space: Space, marker: Marker, excused: Int?) -> Bool {
  marker.is_sound(space) and every link: Int {
    if marker.has_missed(space, link) and excused != space.plan.owner(link) {
      space.is_dirty(link) or @next_word <= link < @page_end
    }
  }
}

pub fn Round.new(dirty_pages: Size, trace_limit: Size) -> Round {
  Round { pages_left: dirty_pages, trace_left: trace_limit }
}

// It has nothing to rescan or trace.
pub fn Round.empty() -> Round { Round.new(dirty_pages: 0, trace_limit: 0) }

// A round that reaches its limit leaves the rest of the tracing in the marker's queue.
pub fn Round.is_done(self, marker: Marker) -> Bool {
  @has_rescanned_all() and (marker.is_done() or @trace_left == 0)
}

pub fn Round.has_rescanned_all(self) -> Bool { @pages_left == 0 and @next_word == @page_end }

// Works until it's done or has spent the budget, and returns what it spent. A rescan costs one for
// each word of the page, whatever is there.
pub fn Round.run(edit self, edit space: Space, edit marker: Marker, budget: Size) -> Size {
  spec was_sound = (old self).covers_misses(old space, old marker, excused: none)

  claim result <= budget
  claim result == budget or @is_done(marker)
  claim result == (old self).work_left(space.page_words()) - @work_left(space.page_words())
  claim @work_left(space.page_words()) >= 0
  claim if was_sound {
    marker.work_left(space) + old @trace_left - @trace_left <= (old marker).work_left(old space)
  }

  claim if (old self).rescan_left(space.page_words()) <= budget { @has_rescanned_all() }
  claim if (old self).has_rescanned_all() and (old marker).is_done() {
    result == 0 and @is_done(marker)
  }

  // It clears the flags of its own pages, and no others.
  claim space.dirty.count() - @pages_left == (old space).dirty.count() - old @pages_left
  claim @pages_left <= old @pages_left and @trace_left <= old @trace_left
  claim space.dirty.pages() == (old space).dirty.pages()
  claim if was_sound {
    @covers_misses(space, marker, excused: none) and space.has_same_contents(old space)
  }

  spec is_sound = @covers_misses(space, marker, excused: none)
  var left = budget
  while left > 0 and not @has_rescanned_all() {
    decreases left
    invariant if is_sound {
      @covers_misses(space, marker, excused: none) and space.has_same_contents(old space)
    }

    if @next_word == @page_end {
      page = space.dirty.take_oldest() else panic("only a round clears flags")
      @pages_left -= 1
      @next_word = Int(page) * space.page_words()
      @page_end = @next_word + space.page_words()

      // Every link that the cleared flag stood for is now in what's left to rescan.
      prove every word: Int {
        if word >= 0 and word / space.page_words() == page { @next_word <= word < @page_end }
      }
    }

    count = min(left, @page_end - @next_word)
    marker.rescan(edit space, @next_word, @next_word + count)
    @next_word += count
    left -= count
  }

  traced = marker.trace(edit space, min(left, @trace_left))
  @trace_left -= traced
  budget - left + traced
}

pub spec fn Round.rescan_left(self, page_words: Int) -> Int {
  @pages_left * page_words + @page_end - @next_word
}

pub spec fn Round.work_left(self, page_words: Int) -> Int { @rescan_left(page_words) + @trace_left }
