// Frees unmarked objects 64 words at a time. It works on bitmaps alone, and never reads an object.
import ./bitmap { block_words }
import ./space { Space, garbage_shows }

// The space has the sweep's position, since allocating goes by it too.
pub type Sweeper {
  // Whether the next block begins in the middle of a dead object.
  is_in_dead_object: Bool = false,
}

// The sweeper knows whether the sweep is inside garbage.
pub spec fn Sweeper.is_sound(self, space: Space) -> Bool {
  space.is_sound()
    and not space.is_watched
    and @is_in_dead_object == space.is_inside_garbage(space.unswept)
}

pub fn Sweeper.start(edit space: Space) -> Sweeper {
  claim if (old space).is_ready_to_sweep() { result.is_sound(space) }

  space.start_sweep()
  Sweeper {}
}

// Sweeps at most `budget` blocks, clears their marks, and returns how many it swept.
pub fn Sweeper.sweep(edit self, edit space: Space, budget: Size) -> Size {
  spec was_sound = (old self).is_sound(old space)

  claim result <= budget
  claim if was_sound { @is_sound(space) }
  claim if was_sound {
    space.unswept == min(old space.unswept + budget * block_words, space.size)
  }

  space.record_run()

  // The blocks that allocation hasn't reached count as work, though there's nothing to do in them.
  first = space.unswept.ceil_div(block_words)
  count = min(budget, space.size.ceil_div(block_words) - first)
  for block in first..min(first + count, space.used.blocks.size) {
    invariant if (old self).is_sound(old space) {
      space.is_sound()
        and space.unswept == min(block * block_words, space.size)
        and @is_in_dead_object == space.is_inside_garbage(space.unswept)
    }

    @is_in_dead_object = sweep_block(edit space, block, @is_in_dead_object)
  }

  space.finish_blocks(first, first + count)
  count
}

// Returns whether the block after it begins in the middle of a dead object.
inline fn sweep_block(edit space: Space, block: Size, is_in_dead_object: Bool) -> Bool {
  spec was_ready = (old space).is_ready_for_block(block)
    and is_in_dead_object == (old space).is_inside_garbage(block * block_words)

  claim space.unswept == min((block + 1) * block_words, space.size)
  claim space.used.blocks.size == old space.used.blocks.size
  claim if was_ready {
    space.is_sound() and result == space.is_inside_garbage(space.unswept)
  }

  marked = space.marks.in_block(block)
  dead = dead_words(space.used.block(block), space.starts.block(block), marked, is_in_dead_object)
  proof if space.is_ready_for_block(block)
      and is_in_dead_object == space.is_inside_garbage(block * block_words) {
    first = block * block_words
    prove every word in first..first + block_words {
      has_bit(dead, word - first) == space.is_garbage(word)
    } by {
      garbage_shows(space, word)
    }

    garbage_shows(space, first + block_words)
  }

  space.sweep_block(block, dead)

  // This is settled now, and not when the next block is swept. If the dead object ends at the edge,
  // the program may put a new one across that edge in between.
  dead >> 63 == 1 and space.is_inside_object((block + 1) * block_words)
}

// Returns the words of a block that belong to unmarked objects. Adding 1 just after a dead object's
// first word sends a carry through the rest of it, which stops at the next object or free word.
fn dead_words(used: u64, starts: u64, marked: u64, is_in_dead_object: Bool) -> u64 {
  // An object's first word is dead if it's unmarked, and its others share the fate of the one
  // before.
  claim every at in 0..64 {
    has_bit(result, at)
      == if has_bit(starts, at) {
        not has_bit(marked, at)
      } else {
        has_bit(used, at) and if at == 0 { is_in_dead_object } else { has_bit(result, at - 1) }
      }
  } by bits

  dead_starts = starts & ~marked
  bodies = used & ~starts
  carries = (dead_starts <<% 1) | u64(Int(is_in_dead_object))
  dead_starts | (bodies & ~(bodies +% carries))
}
