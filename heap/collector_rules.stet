// What the collector keeps true from one step to the next, and what each step does.
part of collector

pub spec fn Collector.is_marking(self) -> Bool { @state is :marking | :catching_up(_, _) }

// This holds whatever objects the program passes in, even a copy's. The collector's claims take it
// as a condition, since every importer would have to prove a `proved require` again.
pub spec fn Collector.is_in_order(self, space: Space) -> Bool {
  @is_set_up(space) and @has_work_in_phase(space) and @newly_dirty(space) >= 0
}

spec fn Collector.is_set_up(self, space: Space) -> Bool {
  has_flag_for_each_page(space)
    and space.is_watched == @is_marking()
    and (space.is_watched or space.dirty.count() == 0)
    and @pages_left() <= space.dirty.count()
    and (@state is not :catching_up(_, _)
      or (@state is :catching_up(catch_up, _)
        and catch_up.target == @policy.target_dirty_pages
        and catch_up.max_rounds == @policy.max_rounds))
}

// A step never stops at the end of a phase or a round. It goes on to the next, or to the pause.
// But a tend can't pause twice, so it may stop with nothing left to mark.
spec fn Collector.has_work_in_phase(self, space: Space) -> Bool {
  match @state {
    :idle | :marking => true
    :catching_up(catch_up, round) => not round.is_done(@marker) and catch_up.backlogs.size > 0
    :sweeping(_) => not space.is_swept()
  }
}

// A catch-up that has no count yet is in the empty round that follows marking.
spec fn Collector.is_in_catch_up(self, space: Space) -> Bool {
  @is_set_up(space)
    and @state is :catching_up(catch_up, round)
    and (catch_up.backlogs.size > 0 or (round.is_done(@marker) and @marker.is_done()))
}

spec fn has_flag_for_each_page(space: Space) -> Bool {
  space.dirty.pages() * space.page_words() == space.size and 0 < space.size <= max_words
}

// The dirty count that each round of this catch-up began with.
pub spec fn Collector.backlogs(self) -> [Size] {
  if @state is :catching_up(catch_up, _) { catch_up.backlogs } else { [] }
}

spec fn Collector.rounds_left(self) -> Int {
  if @state is :catching_up(catch_up, _) { catch_up.max_rounds - catch_up.backlogs.size } else { 0 }
}

// The round that's under way, or else an empty one.
spec fn Collector.round(self) -> Round {
  if @state is :catching_up(_, round) { round } else { Round.empty() }
}

// How many of the dirty pages this round has yet to take.
spec fn Collector.pages_left(self) -> Int { @round().pages_left }

// The other dirty pages, which are the backlog that this round will leave.
spec fn Collector.next_backlog(self, space: Space) -> Int { space.dirty.count() - @pages_left() }

// The stop rule as SPEC.md gives it, for the dirty count after some number of rounds.
spec fn Policy.verdict(self, counts: [Size], rounds: Int) -> StopReason? {
  require 0 <= rounds < counts.size

  if counts[rounds] <= @target_dirty_pages { return :target_met }
  if rounds > 0 and counts[rounds] >= counts[rounds - 1] { return :stopped_falling }
  if rounds >= @max_rounds { :round_limit } else { none }
}

// A step pauses exactly when the rule says so of a dirty count, and gives the rule's reason.
pub spec fn Collector.follows_stop_rule(self, before: Collector, step: Step) -> Bool {
  counts = @counts_after(step)
  @policy == before.policy
    and (not before.is_marking() or @is_marking() or step.pause is not none)
    and every rounds in 0..counts.size {
      @policy.verdict(counts, rounds)
        == if rounds == counts.size - 1 { step.pause?.reason } else { none }
    }
}

// The counts that the rule is given are real. Earlier ones are kept, and a new one is of the pages
// that are dirty when a round ends. The next round takes them all, so if that ends too, none is
// left.
pub spec fn Collector.counts_truly(
  self,
  space: Space,
  before: Collector,
  space_before: Space,
  step: Step,
) -> Bool {
  @has_counted(space, @counts_after(step), before.backlogs(), before.next_backlog(space_before))
}

spec fn Collector.has_counted(
  self,
  space: Space,
  counts: [Size],
  earlier: [Size],
  backlog: Int,
) -> Bool {
  earlier.size <= counts.size
    and (every rounds in 0..earlier.size { counts[rounds] == earlier[rounds] })
    and (every rounds in earlier.size..counts.size {
      counts[rounds] == if rounds == earlier.size { backlog } else { 0 }
    })
    and @next_backlog(space) == if counts.size == earlier.size { backlog } else { 0 }
}

spec fn Collector.counts_after(self, step: Step) -> [Size] {
  if step.pause is some(pause) { pause.backlogs + [pause.dirty_pages] } else { @backlogs() }
}

// The most work that this round has left.
spec fn Collector.round_left(self, space: Space) -> Int { @round().work_left(space.page_words()) }

// A round that goes on has used the step's whole budget, and a new one has only its backlog to do.
spec fn Collector.has_spent(self, space: Space, before: Collector, budget: Int) -> Bool {
  rounds = @backlogs().size
  rounds == 0
    or if rounds == before.backlogs().size {
      @round_left(space) == before.round_left(space) - budget
    } else {
      @round_left(space) <= @backlogs()[rounds - 1] * space.page_words() + @policy.trace_limit
    }
}

// How far a collection is from its end, to be compared from the left. No part is negative, so this
// can't fall forever. A pause that gives up goes back to marking, which has to trace something.
// If a tend then traces all there is, the whole of the next catch-up is still to come.
pub spec fn Collector.distance(self, space: Space) -> (Int, Int, Int, Int) {
  match @state {
    :idle => (0, 0, 0, 0)
    :sweeping(_) => (1, space.size - space.unswept, 0, 0)
    :marking =>
      (2, @marker.work_left(space), if @marker.is_done() { 2 + @policy.max_rounds } else { 0 }, 0)
    :catching_up(catch_up, round) => (
      2,
      @marker.work_left(space),
      1 + catch_up.max_rounds - catch_up.backlogs.size,
      round.work_left(space.page_words()),
    )
  }
}

// A step with any budget at all brings a collection closer to its end.
pub spec fn Collector.has_advanced(
  self,
  space: Space,
  before: Collector,
  space_before: Space,
  budget: Int,
) -> Bool {
  if budget > 0 and before.state is not :idle {
    @distance(space) < before.distance(space_before)
  } else {
    @distance(space) <= before.distance(space_before)
  }
}

// This holds as long as the heap isn't given an object that a copy made after the two parted.
pub spec fn Collector.is_sound(self, space: Space) -> Bool { @is_sound_but_for(space, none) }

// The marker may also have missed any links of one object.
pub spec fn Collector.is_sound_but_for(self, space: Space, excused: Int?) -> Bool {
  space.plan.is_object(root_table) and match @state {
    :idle => space.is_sound() and space.is_swept() and @marker.is_at_rest()
    :marking | :catching_up(_, _) => space.plan.is_object(excused else root_table)
      and @round().covers_misses(space, @marker, excused)
    :sweeping(sweeper) => sweeper.is_sound(space) and @marker.is_at_rest()
  }
}

// Most claims about what a step frees, or how far it gets, take this as their condition.
pub spec fn Collector.is_intact(self, space: Space) -> Bool {
  @is_in_order(space) and @is_sound(space)
}

// If it was intact, it's still sound, and the objects that it hasn't freed are as they were.
spec fn Collector.stays_sound(self, space: Space, before: Collector, space_before: Space) -> Bool {
  not before.is_intact(space_before) or (@is_sound(space) and space.has_only_freed(space_before))
}

// What every step and every tend does, whatever its budget.
spec fn Collector.has_stepped(
  self,
  space: Space,
  before: Collector,
  space_before: Space,
  step: Step,
) -> Bool {
  space.dirty.count() <= space_before.dirty.count()
    and is_brief(step.pause, space.page_words(), @policy)
    and @stays_sound(space, before, space_before)
    and (not before.is_in_order(space_before)
      or (@follows_stop_rule(before, step) and @counts_truly(space, before, space_before, step)))
}

// A step keeps to its budget, and gets that much further. It stops at a pause that gives up.
spec fn Collector.has_used_budget(
  self,
  space: Space,
  before: Collector,
  space_before: Space,
  step: Step,
  budget: Int,
) -> Bool {
  step.work <= budget
    and (not step.gives_up() or @state is :marking)
    and (not before.is_intact(space_before)
      or (@has_advanced(space, before, space_before, budget)
        and @has_worked(space, before, space_before, step, budget)))
}

// A pause keeps to its dirty pages' words and `trace_limit`.
pub spec fn is_brief(pause: Pause?, page_words: Int, policy: Policy) -> Bool {
  made = pause else return true
  made.work <= made.dirty_pages * page_words + policy.trace_limit
}

// Only the marker, and the counts of the program's requests, may have changed.
pub spec fn Collector.has_same_state(self, before: Collector) -> Bool {
  identical(self, Collector { ..before, marker: @marker, ledger: @ledger })
    and @ledger.has_only_noted_requests(before.ledger)
}

pub spec fn Collector.has_same_marker(self, before: Collector) -> Bool {
  identical(@marker, before.marker)
}

pub proof fn adding_keeps_sound(
  collector: Collector,
  before: Space,
  space: Space,
  object: Size,
  links: Int,
  data: Int,
) {
  require collector.is_sound(before), space.is_sound(), links >= 0, data >= 0
  require space.has_added(before, object, links, data),
    space.has_only_dirtied(before),
    space.has_same_garbage(before)
  require space.is_watched == before.is_watched, space.unswept == before.unswept
  require space.size == before.size, space.page_words() == before.page_words()
  claim collector.is_sound(space)

  if collector.is_marking() {
    adding_misses_nothing(collector.marker, before, space, object, links, data)
  }
}

pub proof fn filling_spares_the_rest(
  collector: Collector,
  before: Space,
  space: Space,
  object: Size,
  original: Size,
) {
  require collector.is_sound(before), space.is_sound(), space.plan.is_object(object)
  require space.has_filled(before, object, original), space.has_only_new_words(before)
  claim collector.is_sound_but_for(space, object)
}
