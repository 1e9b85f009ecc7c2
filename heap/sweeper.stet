// Frees unmarked objects 64 words at a time. It works on bitmaps alone, and never reads an object.
import ./bitmap { block_words }
import ./space { Space }

pub type Sweeper {
  next_block: Size = 0,
  // Whether the next block begins in the middle of a dead object.
  is_in_dead_object: Bool = false,
}

pub fn Sweeper.start(edit space: Space) -> Sweeper {
  space.start_sweep()
  Sweeper {}
}

// Sweeps at most `budget` blocks, clears their marks, and returns how many it swept.
pub fn Sweeper.sweep(edit self, edit space: Space, budget: Size) -> Size {
  claim result <= budget

  space.record_run()

  // The blocks that allocation hasn't reached count as work, though there's nothing to do in them.
  count = min(budget, space.size.ceil_div(block_words) - @next_block)
  for block in @next_block..min(@next_block + count, space.used.blocks.size) {
    marked = space.marks.in_block(block)
    space.marks.clear_block(block)
    dead =
      dead_words(space.used.blocks[block], space.starts.blocks[block], marked, @is_in_dead_object)
    space.free_in_block(block, dead)

    // This is settled now, and not when the next block is swept. If the dead object ends at the
    // edge, the program may put a new one across that edge in between.
    @is_in_dead_object = is_set(dead, 63) and space.is_inside_object((block + 1) * block_words)
  }

  @next_block += count
  space.unswept = min(@next_block * block_words, space.size)
  count
}

// Returns the words of a block that belong to unmarked objects. Adding 1 just after a dead object's
// first word sends a carry through the rest of it, which stops at the next object or free word.
fn dead_words(used: u64, starts: u64, marked: u64, is_in_dead_object: Bool) -> u64 {
  // An object's first word is dead if it's unmarked, and its others share the fate of the one
  // before.
  claim every at in 0..64 {
    is_set(result, at)
      == if is_set(starts, at) {
        not is_set(marked, at)
      } else {
        is_set(used, at) and if at == 0 { is_in_dead_object } else { is_set(result, at - 1) }
      }
  } by bits

  dead_starts = starts & ~marked
  bodies = used & ~starts
  carries = (dead_starts <<% 1) | u64(Int(is_in_dead_object))
  dead_starts | (bodies & ~(bodies +% carries))
}

fn is_set(bits: u64, at: Int) -> Bool { ((bits >> at) & 1) == 1 }
