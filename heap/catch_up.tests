// Returns how many rounds ran, and why there were no more.
fn outcome(target: Size, max_rounds: Size, counts: [Size]) -> (Size, StopReason)? {
  var catch_up = CatchUp.new(target, max_rounds)
  for count in counts {
    if catch_up.decide(count) is some(reason) { return (catch_up.backlogs.size, reason) }
  }

  none
}

test outcome {
  4, 3, [4]              => (0, :target_met)
  4, 3, [40, 20, 4]      => (2, :target_met)
  0, 3, [2, 1, 0]        => (2, :target_met)
  4, 3, [40, 20, 20]     => (2, :stopped_falling)
  4, 3, [40, 41]         => (1, :stopped_falling)
  4, 3, [40, 39, 38]     => none
  4, 3, [40, 39, 38, 37] => (3, :round_limit)
  4, 0, [5]              => (0, :round_limit)
  4, 1, [40, 4]          => (1, :target_met)
  4, 1, [40, 40]         => (1, :stopped_falling)
}
