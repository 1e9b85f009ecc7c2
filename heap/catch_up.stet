// Decides when more rounds would stop shortening the pause.

pub type StopReason = target_met | stopped_falling | round_limit

// One series of rounds. `backlogs` has the number of dirty pages that each round began with.
pub type CatchUp {
  pub readonly target: Size,
  pub readonly max_rounds: Size,
  pub readonly backlogs: List<Size> = [],
}
  // Catch-up can't go on forever, or chase a program that's keeping ahead of it.
  claim @backlogs.size <= @max_rounds
  claim every i in 1..@backlogs.size { @backlogs[i] < @backlogs[i - 1] }
  claim every backlog in @backlogs { backlog > @target }

pub fn CatchUp.new(target: Size, max_rounds: Size) -> CatchUp {
  claim result.target == target and result.max_rounds == max_rounds and result.backlogs == []

  CatchUp { target, max_rounds }
}

// Takes the dirty count before the first round, and after each. It returns why it's time to pause,
// or else counts another round.
pub fn CatchUp.decide(edit self, dirty_pages: Size) -> StopReason? {
  spec rounds = old @backlogs.size
  spec is_small = dirty_pages <= (old @target)
  spec has_stalled = rounds > 0 and dirty_pages >= (old @backlogs)[rounds - 1]

  claim (result is not none) == (is_small or has_stalled or rounds == @max_rounds)
  claim if result == :target_met { is_small }
  claim if result == :stopped_falling { has_stalled and not is_small }
  claim if result == :round_limit { not has_stalled and not is_small }
  claim @backlogs == if result is none { old @backlogs + [dirty_pages] } else { old @backlogs }
  claim @target == old @target and @max_rounds == old @max_rounds

  if dirty_pages <= @target { return :target_met }
  if @backlogs.last() is some(before) and dirty_pages >= before { return :stopped_falling }
  if @backlogs.size >= @max_rounds { return :round_limit }
  @backlogs.push(dirty_pages)
  none
}
