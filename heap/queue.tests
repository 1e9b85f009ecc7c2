import random

test "objects leave in the order that they came, and pieces are reused" {
  var rng = random.new(each(0..20)), queue = Queue.new(), piece = Piece.new()
  var pushed: u32 = 0, taken: u32 = 0, most_waiting = 0
  for _ in 0..200 {
    for _ in 0..rng.below(1 << rng.below(14)) {
      queue.push(pushed)
      pushed += 1
    }

    most_waiting = max(most_waiting, Int(pushed - taken))
    for _ in 0..rng.below(3) {
      queue.take_piece(edit piece)
      for object in piece.objects[..piece.size] {
        expect object == taken
        taken += 1
      }
    }

    expect queue.is_empty() == (taken == pushed)
    expect queue.newest_size <= max(16 * most_waiting, least_piece)
  }
}
