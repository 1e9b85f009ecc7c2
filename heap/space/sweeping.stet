// Where the sweep has got to, and what changes as it passes. sweeper.stet finds the dead words.
part of space

// Stops watching pages, and gives up every object that hasn't been renewed.
pub fn Space.start_sweep(edit self) {
  spec was_ready = (old self).is_ready_to_sweep()

  claim @unswept == 0 and not @is_watched and @plan == (old @plan).with_only(old @renewed)
  claim if was_ready { @is_sound() and not @is_inside_garbage(0) }

  @record_run()
  spec before = self
  @is_watched = false
  @serials.age_all()
  @unswept = 0
  @plan = proof_only(@plan.with_only(@renewed))
  @renewed = proof_only(range_list(0, @size).map(_ => false))
  proof if (old self).is_ready_to_sweep() {
    plan.removing_keeps_valid(before.plan, before.renewed)
    prove every word: Int { @used.is_set(word) == before.plan.is_taken(word) }
    prove every word: Int { @starts.is_set(word) == before.plan.is_object(word) }
    prove bitmaps_agree(@plan, @used, @starts, @run_start, @next_fit, @words.size)
    prove run_is_free(@plan, @used, @words, @next_fit, @run_end)
    prove garbage_awaits_sweep(@plan, @used, @starts, @unswept)
    prove headers_agree(@plan, @words)
    prove crossings_agree(@plan, @crossings)
    prove links_lead_to_objects(@plan, @words)
    prove stamps_agree(@plan, @words, @starts, @serials, @renewed)
  }
}

// Moves the sweep past its next block, whose garbage is `dead`.
pub inline fn Space.sweep_block(edit self, block: Size, dead: u64) {
  spec first = block * block_words
  spec was_ready = (old self).is_ready_for_block(block) and (old self).is_garbage_of(block, dead)

  claim @unswept == min(first + block_words, @size)
  claim @used.blocks.size == old @used.blocks.size
  claim if was_ready { @is_sound() }
  claim every word: Int {
    word < first + block_words
      or (@used.is_set(word) == (old @used).is_set(word)
        and @starts.is_set(word) == (old @starts).is_set(word))
  }

  @marks.clear_block(block)
  @free_in_block(block, dead)
  @unswept = min((block + 1) * block_words, @size)
  proof if (old self).is_ready_for_block(block) and (old self).is_garbage_of(block, dead) {
    before = old self
    prove every word: Int {
      @used.is_set(word)
        == (before.used.is_set(word) and (@plan.is_taken(word) or word >= @unswept))
    }

    prove every word: Int {
      @starts.is_set(word)
        == (before.starts.is_set(word) and (@plan.is_taken(word) or word >= @unswept))
    }

    prove @sizes_agree()
    prove bitmaps_agree(@plan, @used, @starts, @run_start, @next_fit, @words.size)
    prove garbage_awaits_sweep(@plan, @used, @starts, @unswept)
    prove stamps_agree(@plan, @words, @starts, @serials, @renewed)
    prove marks_suit_sweep(@plan, @marks, @starts, @unswept, @words.size)
  }
}

// Frees the given words of a block. An object is gone once its first word is.
inline fn Space.free_in_block(edit self, block: Size, dead: u64) {
  @recorded_words -= dead.count_ones()
  @freed_objects += (dead & @starts.blocks[block]).count_ones()
  @used.remove_in_block(block, dead)
  @starts.remove_in_block(block, dead)
}

// Ends a step's sweep of the blocks in from..to. It skips any that allocation hasn't reached, and
// lets searches for a gap see what was freed.
pub fn Space.finish_blocks(edit self, from: Size, to: Size) {
  spec end = min(to * block_words, old @size)
  spec skips_nothing = old @unswept == end or (old @words.size <= old @unswept <= end)

  claim @unswept == end
  claim if (old self).is_sound() and skips_nothing {
    @is_sound() and @is_inside_garbage(@unswept) == (old self).is_inside_garbage(old @unswept)
  }

  @gaps.forget(from * block_words, to * block_words)
  @unswept = min(to * block_words, @size)
}

pub fn Space.is_swept(self) -> Bool { @unswept == @size }
