import random
import ./link { link_word }
import ./queue { Piece }

const words = 2000

// Half are empty, and the guess may be anything.
fn any_link(edit rng: random.Rng) -> u64 {
  link_word(u32(2 * rng.below(words / 2) * rng.below(2)), guess: u32.wrap(rng.next()))
}

test "targets are marked and queued in the order of their links, however they're gathered" (
  seed: u8,
) {
  var rng = random.new(seed), marks = Marks.new(), batch = Batch.new()
  var queue = Queue.new(), expected = List<u32>()
  memory = List.filled_by(words, _ => any_link(edit rng))
  plan: ProofOnly<Plan> = proof_only(Plan.empty(words))
  marks.grow_to(words)
  for _ in 0..rng.below(200) {
    count = if rng.below(50) == 0 { rng.below(3 * capacity) } else { rng.below(few_links + 2) }
    first = if rng.below(50) == 0 { words - count } else { rng.below(words - count) }
    batch.add(memory, plan, first, count, edit marks, edit queue)
    for link in memory[first..first + count] {
      if target_of(link) != no_link { expected.push_unique(target_of(link)) }
    }
  }

  batch.flush(memory, plan, edit marks, edit queue)
  var piece = Piece.new(), queued = List<u32>()
  while not queue.is_empty() {
    queue.take_piece(edit piece)
    queued.extend(piece.objects[..piece.size])
  }

  expect queued == expected
  expect expected.all(object => marks.has(object))
}
