// What it means for a space to agree with its plan. Every call that's given real objects keeps it
// so.
part of space

// A word that allocation hasn't reached is 0.
pub spec fn word_at(words: [u64], address: Int) -> u64 { words.get(address) else 0 }

pub spec fn Space.word(self, address: Int) -> u64 { word_at(@words, address) }

pub spec fn Space.target(self, link: Int) -> Int { target_of(@word(link)) }

pub spec fn Space.is_dirty(self, word: Int) -> Bool { @dirty.has(word / @page_words()) }

// No flag has been cleared, and none has been set unless pages are watched.
pub spec fn Space.has_only_dirtied(self, before: Space) -> Bool {
  @dirty.pages() == before.dirty.pages()
    and @dirty.count() >= before.dirty.count()
    and (@is_watched or @dirty.count() == before.dirty.count())
    and every page: Int {
      if before.dirty.has(page) { @dirty.has(page) }
    }
}

// This is true of every object that the space has made, whether or not it has since been freed.
pub spec fn Space.has_made(self, address: Int, serial: Int) -> Bool {
  @serials.has_issued(serial) and serial <= @plan.shape(address).serial
}

pub spec fn Space.is_renewed(self, object: Int) -> Bool { is_chosen(@renewed, object) }

// This falls by an object's size when it's renewed, so a collection only traces so much.
pub spec fn Space.unrenewed_words(self) -> Int { @plan.words_left_out(@renewed, @renewed.size) }

// A word of a freed object, which the sweep has yet to reach.
pub spec fn Space.is_garbage(self, word: Int) -> Bool {
  @used.is_set(word) and not @plan.is_taken(word)
}

pub spec fn Space.is_inside_garbage(self, word: Int) -> Bool {
  @is_garbage(word) and not @starts.is_set(word)
}

pub spec fn Space.has_same_garbage(self, before: Space) -> Bool {
  every word: Int { @is_inside_garbage(word) == before.is_inside_garbage(word) }
}

pub spec fn Space.unused_words(self) -> Int { @size - @recorded_words - (@next_fit - @run_start) }

// Whether `used` is up to date.
pub spec fn Space.is_recorded(self) -> Bool { @run_start == @next_fit }

// The run is short, so the step that has to record it is never held up.
pub spec fn Space.is_sound(self) -> Bool {
  @agrees_with_plan() and @run_end - @run_start <= short_run_words
}

// This also holds while a long run is open, which is only until its one object is recorded.
spec fn Space.agrees_with_plan(self) -> Bool {
  @sizes_agree()
    and @plan.is_valid()
    and bitmaps_agree(@plan, @used, @starts, @run_start, @next_fit, @words.size)
    and run_is_free(@plan, @used, @words, @next_fit, @run_end)
    and garbage_awaits_sweep(@plan, @used, @starts, @unswept)
    and headers_agree(@plan, @words)
    and crossings_agree(@plan, @crossings)
    and links_lead_to_objects(@plan, @words)
    and stamps_agree(@plan, @words, @starts, @serials, @renewed)
    and (@is_watched or marks_suit_sweep(@plan, @marks, @starts, @unswept, @words.size))
    and every address: Int {
      if @is_renewed(address) { @is_watched and @plan.is_object(address) }
    }
}

spec fn Space.sizes_agree(self) -> Bool {
  @plan.size() == @size
    and @renewed.size == @size
    and @gaps.heap_words == @size
    and @size <= max_words
    and @serials.suits(@size)
    and @run_start <= @next_fit <= @run_end <= @words.size <= @size
    and @words.size <= block_words * @used.blocks.size
    and (@unswept == @size
      or (@unswept < @size and @unswept % block_words == 0 and not @is_watched))
}

// The bitmaps show each object of the plan, though `used` may lack the run's. They may show more.
spec fn bitmaps_agree(
  plan: Plan,
  used: Bitmap,
  starts: Bitmap,
  run_start: Int,
  next_fit: Int,
  reached: Int,
) -> Bool {
  opaque
  (every word: Int {
    if plan.is_taken(word) {
      starts.is_set(word) == plan.is_object(word)
        and (used.is_set(word) or run_start <= word < next_fit)
    } else {
      not (run_start <= word < next_fit) and (used.is_set(word) or not starts.is_set(word))
    }
  })
    and every word: Int {
      if used.is_set(word) { 0 <= word < reached }
    }
}

spec fn run_is_free(plan: Plan, used: Bitmap, words: [u64], from: Int, to: Int) -> Bool {
  opaque
  every word in from..to {
    not plan.is_taken(word) and not used.is_set(word) and word_at(words, word) == 0
  }
}

// Garbage lies ahead of the sweep, in whole objects, apart from one that the sweep is inside.
spec fn garbage_awaits_sweep(plan: Plan, used: Bitmap, starts: Bitmap, unswept: Int) -> Bool {
  opaque
  (every word: Int {
    if used.is_set(word) and not plan.is_taken(word) { word >= unswept }
  })
    and every word: Int {
      every next in word + 1..word + 2 {
        (if starts.is_set(word) and not plan.is_taken(word) {
          used.is_set(next) and not plan.is_taken(next)
        })
          and if used.is_set(next)
              and not plan.is_taken(next)
              and not starts.is_set(next)
              and next > unswept {
                used.is_set(word) and not plan.is_taken(word)
              }
      }
    }
}

spec fn headers_agree(plan: Plan, words: [u64]) -> Bool {
  opaque
  every object: Int {
    if plan.is_object(object) {
      word_at(words, object + 1) % (1 << 32) == plan.shape(object).links
        and word_at(words, object + 1) / (1 << 32) == plan.shape(object).data
    }
  }
}

// An object that begins too far before a stretch for `object_across` to find has an entry there.
spec fn crossings_agree(plan: Plan, crossings: [u32]) -> Bool {
  opaque
  every stretch in 0..crossings.size {
    if 0 <= plan.owner(stretch * stretch_words) < stretch * stretch_words - short_run_words {
      crossings[stretch] == plan.owner(stretch * stretch_words)
    }
  }
}

// No object links to a freed one, so whatever can be reached from a root is in the plan. A link's
// guess is inside the heap, so no copy of its word can be taken for a stamp.
spec fn links_lead_to_objects(plan: Plan, words: [u64]) -> Bool {
  opaque
  every word: Int {
    if plan.is_link(word) {
      link = word_at(words, word)
      (target_of(link) == no_link or plan.is_object(target_of(link)))
        and guess_of(link) < plan.size()
    }
  }
}

// The word at an address reads as a serial number that was issued there only if that object is
// still in the plan.
spec fn stamps_agree(
  plan: Plan,
  words: [u64],
  starts: Bitmap,
  serials: Serials,
  renewed: [Bool],
) -> Bool {
  opaque
  every address: Int {
    word = word_at(words, address)
    newest = plan.shape(address).serial
    newest <= serials.last
      and if plan.is_object(address) {
        serials.is_stamp(word, newest, is_chosen(renewed, address))
      } else if starts.is_set(address) {
        serials.has_expired(word, newest)
      } else {
        serials.is_harmless(word, newest)
      }
  }
}

// Ahead of the sweep, the objects in the plan are marked and garbage isn't. Behind it, nothing is.
spec fn marks_suit_sweep(
  plan: Plan,
  marks: Marks,
  starts: Bitmap,
  unswept: Int,
  reached: Int,
) -> Bool {
  opaque
  (every word: Int {
    if marks.is_set(word) { unswept <= word - word % block_words < reached }
  })
    and every word: Int {
      if starts.is_set(word) and word >= unswept { marks.is_set(word) == plan.is_object(word) }
    }
}

// Whether the objects and what they hold are as they were, whatever has become of free words.
pub spec fn Space.holds_same(self, before: Space) -> Bool {
  @plan == before.plan and every word: Int {
    if before.plan.is_taken(word) { @word(word) == before.word(word) }
  }
}

pub spec fn Space.has_same_marks(self, before: Space) -> Bool {
  every word: Int { @marks.is_set(word) == before.marks.is_set(word) }
}

// A run has just been opened for an object of this size.
spec fn Space.has_run_for(self, size: Int) -> Bool {
  @next_fit + size <= @run_end
    and (@run_end - @run_start <= short_run_words
      or (@is_recorded() and @next_fit + size == @run_end and every stretch in 0..@crossings.size {
        if @next_fit < stretch * stretch_words < @run_end { @crossings[stretch] == @next_fit }
      }))
}

// A run has been opened if one was found, and the objects are as they were.
spec fn Space.has_sought_run(self, before: Space, size: Int, is_found: Bool) -> Bool {
  (if is_found { @agrees_with_plan() and @has_run_for(size) } else { @is_sound() })
    and @holds_same(before)
    and @has_same_marks(before)
    and @has_same_garbage(before)
}

pub spec fn Space.may_renew(self, object: Int) -> Bool {
  @is_sound() and @is_watched and @plan.is_object(object) and not @is_renewed(object)
}

// Only stamps have changed.
pub spec fn Space.has_same_contents(self, before: Space) -> Bool {
  every word: Int { @plan.is_object(word) or @word(word) == before.word(word) }
}

// One object's stamp has been renewed, and no other word has changed.
pub spec fn Space.has_renewed(self, before: Space, object: Int) -> Bool {
  @words.size == before.words.size
    and @renewed.size == before.renewed.size
    and (every word: Int { @word(word) == before.word(word) - Int(word == object) })
    and every address: Int {
      @is_renewed(address)
        == (before.is_renewed(address) or (address == object and object < @renewed.size))
    }
}

// An empty object has been made from free words, and the others are as they were.
pub spec fn Space.has_added(self, before: Space, object: Size, links: Int, data: Int) -> Bool {
  end = object + header_words + links + data
  end <= @size
    and @plan == before.plan.with_object(object, Shape { links, data, serial: @serials.last })
    and @serials.last > before.serials.last
    and (every word in object..end { not before.plan.is_taken(word) })
    and (every word in object + header_words..end { @word(word) == 0 })
    and (every word: Int {
      if before.plan.is_taken(word) { @word(word) == before.word(word) }
    })
    and (every address: Int {
      @is_renewed(address) == (before.is_renewed(address) or (address == object and @is_watched))
    })
    and every word: Int {
      @marks.is_set(word)
        == (before.marks.is_set(word)
          or (word >= 0 and word / 2 == object / 2 and (@is_watched or object >= @unswept)))
    }
}

// An object has been added, or else no object has changed. Neither gives the marker more to do.
pub spec fn Space.has_allocated(self, before: Space, object: Size?, links: Int, data: Int) -> Bool {
  if @is_watched and @unrenewed_words() > before.unrenewed_words() { return false }
  if not before.is_sound() { return true }
  @is_sound()
    and @has_same_garbage(before)
    and if object is some(address) {
      @has_added(before, address, links, data)
    } else {
      @holds_same(before) and @has_same_marks(before) and @renewed == before.renewed
    }
}

pub spec fn Space.has_written(self, before: Space, address: Int, value: u64) -> Bool {
  every word: Int {
    @word(word) == if word == address { value } else { before.word(word) }
  }
}

spec fn Space.has_copied(self, before: Space, from: Int, to: Int, count: Int) -> Bool {
  every word: Int {
    @word(word)
      == if to <= word < to + count { before.word(word - to + from) } else { before.word(word) }
  }
}

// An object has been given as many of another's links and data as fit, and no other word has
// changed.
pub spec fn Space.has_filled(self, before: Space, object: Int, original: Int) -> Bool {
  (links, data) = (object + header_words, @plan.links_end(object))
  every word: Int {
    @word(word)
      == if links <= word < data and word - links < @plan.shape(original).links {
        before.word(word - object + original)
      } else if data <= word < @plan.end(object) and word - data < @plan.shape(original).data {
        before.word(word - data + @plan.links_end(original))
      } else {
        before.word(word)
      }
  }
}

pub spec fn Space.has_only_new_words(self, before: Space) -> Bool {
  identical(self, Space { ..before, words: @words, serials: @serials })
}

pub spec fn Space.is_link_word(self, value: u64) -> Bool {
  (target_of(value) == no_link or @plan.is_object(target_of(value))) and guess_of(value) < @size
}

// What the program may write, and where.
pub spec fn Space.may_store(self, address: Int, value: u64) -> Bool {
  (@plan.is_link(address) and @is_link_word(value))
    or (@plan.is_data(address) and @serials.is_harmless(value, @serials.last))
}

// Objects may have been freed, but those that are left are as they were.
pub spec fn Space.has_only_freed(self, before: Space) -> Bool {
  (every address: Int { @plan.shape(address) == before.plan.shape(address) })
    and @serials.last == before.serials.last
    and every word: Int {
      if @plan.is_taken(word) {
        @plan.owner(word) == before.plan.owner(word)
          and (@plan.is_object(word) or @word(word) == before.word(word))
      }
    }
}

// As it is between collections, with its table of roots.
pub spec fn Space.is_unmarked(self) -> Bool {
  @is_sound()
    and @plan.is_object(root_table)
    and every word: Int { not @marks.is_set(word) and not @is_renewed(word) }
}

// Marking has ended: the marked objects have been renewed, and they link only to each other.
pub spec fn Space.is_ready_to_sweep(self) -> Bool {
  @is_sound()
    and @is_watched
    and @plan.covers(@marks)
    and (every object: Int {
      if @plan.is_object(object) { @marks.is_set(object) == @is_renewed(object) }
    })
    and every word: Int {
      if @plan.is_link(word) and @is_renewed(@plan.owner(word)) { @is_renewed(@target(word)) }
    }
}

pub spec fn Space.is_ready_for_block(self, block: Int) -> Bool {
  @is_sound() and @is_recorded() and @unswept == block * block_words < @size
}

pub spec fn Space.is_garbage_of(self, block: Int, bits: u64) -> Bool {
  every word in block * block_words..(block + 1) * block_words {
    has_bit(bits, word - block * block_words) == @is_garbage(word)
  }
}

// How the bitmaps show whether a word ahead of the sweep is garbage.
pub proof fn garbage_shows(space: Space, word: Int) {
  require space.is_sound(), space.is_recorded(), word >= space.unswept
  claim if space.starts.is_set(word) {
    space.is_garbage(word) == not space.marks.is_set(word)
  } else if word > space.unswept {
    space.is_garbage(word) == (space.used.is_set(word) and space.is_garbage(word - 1))
  }
}
