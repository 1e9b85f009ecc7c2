// Takes a collection through its phases, a step at a time.
//
// Why nothing reachable is freed: while marking, each link from a marked object to an unmarked one
// is either still to be read by the marker, or on a page that's dirty or being rescanned. A write
// keeps that true by setting the flag, and a clone by marking its links' targets. Sweeping only
// begins when a pause has left none of those.
// `Round.covers_misses` states that rule, and each step is proved to keep it.
import ./catch_up { CatchUp, StopReason }
import ./ledger { Ledger, is_due_for }
import ./marker { Marker, adding_misses_nothing, marking_is_complete }
import ./round { Round }
import ./space { Space, max_words, root_table }
import ./sweeper { Sweeper }

part tending, collector_rules, pacing_rules, tending_rules

// This is more than any heap has work for.
const unlimited = 1 << 56

// A paced step rescans this many pages for each that the program has just dirtied, so each round
// cuts the backlog to about a quarter.
const pace = 4

pub type StepWork = Int where 1 <= it <= unlimited
pub type StartShare = Int where 1 <= it <= 100

// Work is counted in words that the collector looks at.
pub data Policy {
  // A paced step's budget, before it adds anything to keep ahead of the program.
  step_work: StepWork = 4096,
  // Catch-up ends once no more than this many pages are dirty.
  target_dirty_pages: Size = 8,
  // The most rounds that come before a pause. With paced steps, 12 are enough for the largest heap
  // of default pages.
  max_rounds: Size = 12,
  // The most work that a round or a pause does beyond rescanning its dirty pages.
  trace_limit: Size = 8192,
  // A tend begins a collection once the program has made this percentage of the words that the last
  // one left free.
  start_share: StartShare = 50,
  // The most work that a tend adds to a paced step's.
  extra_limit: Size = 65_536,
}

pub type Phase = idle | marking | catching_up | sweeping

// What a step did. Its `work` leaves out the pause's.
pub data Step { work: Size, pause: Pause? = none }

pub data Pause {
  reason: StopReason,
  // How many pages were dirty at the start of each round before it.
  backlogs: List<Size>,
  dirty_pages: Size,
  work: Size,
  // If it's false, the pause reached `trace_limit`, and the heap goes back to marking.
  has_finished: Bool,
}

type State = idle | marking | catching_up(CatchUp, Round) | sweeping(Sweeper)

pub type Collector {
  pub readonly policy: Policy,
  marker: Marker,
  state: State = :idle,
  dirty_after_step: Size = 0,
  pub readonly ledger: Ledger,
}

pub fn Collector.new(policy: Policy, space: Space) -> Collector {
  claim result.policy == policy and result.phase() == :idle
  claim result.marker.is_at_rest()

  Collector { policy, marker: Marker.new(), ledger: Ledger.new(space.free_words()) }
}

pub fn Collector.phase(self) -> Phase {
  match @state {
    :idle => :idle
    :marking => :marking
    :catching_up(_, _) => :catching_up
    :sweeping(_) => :sweeping
  }
}

pub fn Collector.start(edit self, edit space: Space) {
  claim if (old self).is_in_order(old space) { @is_in_order(space) }
  claim @stays_sound(space, old self, old space)

  claim if old @state is :idle and (old self).is_sound(old space) {
    @is_on_schedule(space)
      and @ledger.room == (old space).unused_words()
      and @ledger.made_words == 0
  }

  if @state is not :idle { return }
  @ledger.note_start(space.free_words())
  space.is_watched = true
  @marker.start(edit space)
  @state = :marking
}

// Has to be told of a new object that starts with links, since it's never traced and no flag leads
// to them. Reading them now leaves steps and pauses only the objects that were there before.
pub fn Collector.notice_links(edit self, edit space: Space, object: Size) {
  claim if (old self).is_in_order(old space) { @is_in_order(space) }
  claim if (old self).is_in_order(old space) and (old self).is_sound_but_for(old space, object) {
    @is_sound(space)
  }

  if space.is_watched { @marker.mark_links(edit space, object) }
}

// Returns a budget for the next step that gains on the program, however fast it's writing.
pub fn Collector.paced_budget(self, space: Space) -> Size {
  claim result == @paced_work(space)

  min(@policy.step_work + pace * @new_rescan_work(space), unlimited)
}

// The rescanning that the program has added to a catch-up since the last step.
fn Collector.new_rescan_work(self, space: Space) -> Int {
  if @state is not :catching_up(_, _) { return 0 }
  (space.dirty.count() - @dirty_after_step) * space.page_words()
}

// Advances the collection, and keeps the counts that pace later steps and tends.
pub fn Collector.step(edit self, edit space: Space, budget: Size) -> Step {
  spec was_in_order = (old self).is_in_order(old space)

  claim @has_stepped(space, old self, old space, result)
  claim @has_used_budget(space, old self, old space, result, budget)
  claim if was_in_order { @is_in_order(space) }
  claim if was_in_order and budget >= (old self).paced_work(old space) {
    every most: Size { @keeps_pace(space, old self, old space, result, most) }
  }

  claim @has_same_count(space, old self)
  claim @state is :idle
    or (@ledger.extra_granted == old @ledger.extra_granted
      and @ledger.shortfall == old @ledger.shortfall + (old self).falls_short_by(old space, budget))
  claim if (old self).is_intact(old space) and (old self).is_on_schedule(old space) {
    result.gives_up() or @is_on_schedule(space)
  }

  spec is_in_order = @is_in_order(space)
  @ledger.note_budget(budget, @new_rescan_work(space))
  step = @advance(edit space, budget)
  @dirty_after_step = space.dirty.count()
  prove every most: Size {
    if is_in_order and budget >= (old self).paced_work(old space) {
      @keeps_pace(space, old self, old space, step, most)
    }
  } by {
    pacing_holds(self, space, old self, old space, step, budget, most)
  }

  step
}

// Spends a budget on the phase that's under way.
fn Collector.advance(edit self, edit space: Space, budget: Size) -> Step {
  claim @has_stepped(space, old self, old space, result)
  claim @has_used_budget(space, old self, old space, result, budget)
  claim if (old self).is_in_order(old space) {
    @is_set_up(space) and @has_work_in_phase(space) and @has_spent(space, old self, budget)
  }

  claim @has_same_count(space, old self) and (@state is :idle or identical(@ledger, old @ledger))

  match edit @state {
    :idle => Step { work: 0 }
    :marking => @mark(edit space, budget)
    :catching_up(_, _) => @run_rounds(edit space, budget)
    :sweeping(sweeper) => {
      work = sweeper.sweep(edit space, budget)
      if space.is_swept() { @end(edit space) }
      Step { work }
    }
  }
}

// Traces, and goes on to catch-up if that leaves nothing to trace.
fn Collector.mark(edit self, edit space: Space, budget: Size) -> Step {
  traced = @marker.trace(edit space, budget)
  if not @marker.is_done() { return Step { work: traced } }

  // An empty round leads straight to the first decision.
  @state = :catching_up(CatchUp.new(@policy.target_dirty_pages, @policy.max_rounds), Round.empty())
  rest = @run_rounds(edit space, budget - traced)
  Step { work: traced + rest.work, pause: rest.pause }
}

// Runs rounds of catch-up, until the budget is spent or it's time to pause.
fn Collector.run_rounds(edit self, edit space: Space, budget: Size) -> Step {
  spec is_ready = @is_in_catch_up(space)
  spec is_sound = is_ready and @is_sound(space)
  var work: Size = 0
  while edit @state is :catching_up(catch_up, round) {
    decreases @rounds_left()
    invariant work <= budget and space.dirty.count() <= (old space).dirty.count()
    invariant if is_ready { @is_in_catch_up(space) and @has_spent(space, old self, 0) }
    invariant if is_ready { work == 0 or @backlogs().size > (old self).backlogs().size }
    invariant if is_ready {
      @has_counted(space, @backlogs(), (old self).backlogs(), (old self).next_backlog(old space))
    }

    invariant if is_sound { @is_sound(space) and space.has_only_freed(old space) }
    invariant if is_sound {
      @marker.work_left(space) <= (old @marker).work_left(old space)
        and @work_to_pause(space) + work <= (old self).work_to_pause(old space)
    }

    work += round.run(edit space, edit @marker, budget - work)
    if not round.is_done(@marker) { break }

    // The pause comes in the same step as the decision, so no more pages get dirty in between.
    if catch_up.decide(space.dirty.count()) is some(reason) {
      backlogs = copy catch_up.backlogs
      return Step { work, pause: @pause(edit space, reason, backlogs) }
    }

    round = Round.new(space.dirty.count(), @policy.trace_limit)
  }

  Step { work }
}

// Runs a last round with the program stopped, and begins the sweep if that leaves nothing to trace.
fn Collector.pause(
  edit self,
  edit space: Space,
  reason: StopReason,
  take backlogs: List<Size>,
) -> Pause {
  spec was_set_up = (old self).is_set_up(old space) and old space.is_watched
  spec was_sound = was_set_up and Round.empty().covers_misses(old space, old @marker, excused: none)

  claim if was_set_up {
    @is_set_up(space) and @has_work_in_phase(space) and space.dirty.count() == 0
  }

  claim space.dirty.count() <= result.dirty_pages == (old space).dirty.count()
  claim result.reason == reason and result.backlogs == backlogs
  claim @phase() == if result.has_finished { :sweeping } else { :marking }
  claim result.has_finished == @marker.is_done()
  claim if was_sound and not result.has_finished {
    @marker.work_left(space) <= (old @marker).work_left(old space)
  }

  claim is_brief(result, space.page_words(), @policy)
  claim if was_sound { @is_sound(space) and space.has_only_freed(old space) }

  spec is_sound = @is_set_up(space) and Round.empty().covers_misses(space, @marker, excused: none)
  dirty_pages = space.dirty.count()
  var round = Round.new(dirty_pages, @policy.trace_limit)
  work = round.run(edit space, edit @marker, unlimited)

  // Giving up can't go on forever. Each time, the catch-up or the pause has marked an object that's
  // older than the collection, and there are only so many.
  has_finished = @marker.is_done()
  proof if is_sound and has_finished {
    prove space.dirty.count() == 0
    marking_is_complete(@marker, space)
  }

  spec traced = space
  @state = if has_finished { :sweeping(Sweeper.start(edit space)) } else { :marking }
  proof if is_sound {
    // Tracing changed only stamps, and the sweep's start only takes objects out of the plan.
    prove traced.has_only_freed(old space)
    prove space.has_only_freed(traced)
  }

  Pause { reason, backlogs, dirty_pages, work, has_finished }
}

fn Collector.end(edit self, edit space: Space) {
  space.rewind()
  @ledger.note_end(space.free_words())
  @state = :idle
}

// Runs the collection that's under way to its end, without letting the program run.
pub fn Collector.finish(edit self, edit space: Space) {
  claim @phase() == :idle
  claim if (old self).is_in_order(old space) { @is_in_order(space) }
  claim @stays_sound(space, old self, old space)

  while @state is not :idle { _ = @step(edit space, unlimited) }
}
