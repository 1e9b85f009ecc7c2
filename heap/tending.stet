// Begins collections and steps them for the program, by the counts in the ledger.
part of collector

// What a tend did. Its `work` leaves out the pause's, and includes any marking after that. If it's
// behind, `extra_limit` made it leave some work to later tends.
pub data Tend { work: Size, pause: Pause? = none, is_behind: Bool = false }

// One of these has to be told of each request for room.
pub fn Collector.notice_made(edit self, links: Size, data: Size) { @ledger.note_made(links, data) }

pub fn Collector.notice_refusal(edit self) { @ledger.note_refusal() }

// Begins a collection if one is due, and steps it with a paced budget and the extra that's owed.
pub fn Collector.tend(edit self, edit space: Space) -> Tend {
  spec was_in_order = (old self).is_in_order(old space)
  spec was_intact = (old self).is_intact(old space)

  claim @has_stepped(space, old self, old space, result.step())
  claim result.work <= (old self).paced_work(old space) + @policy.extra_limit
  claim if was_in_order { @is_in_order(space) and @newly_dirty(space) == 0 }
  claim if was_in_order { @has_done_its_extra(old self, result) }
  claim if was_in_order {
    every most: Size { @keeps_pace(space, old self, old space, result.step(), most) }
  }

  claim if was_intact {
    old @state is :idle or @has_advanced(space, old self, old space, 1)
  }

  claim if was_intact { @keeps_schedule(space, old self, old space, result) }

  if @state is :idle {
    if not @ledger.is_collection_due(@policy.start_share) { return Tend { work: 0 } }
    @start(edit space)
  }

  spec (before, space_before) = (self, space)
  spec is_in_time = @is_intact(space) and @is_in_time(space)
  owed = @ledger.extra_owed(space.size)
  extra = Size(min(owed, @policy.extra_limit))

  // This is no longer owed, even if marking ends before it's spent. The rate allows for that.
  @ledger.grant_extra(extra)
  budget = min(@paced_budget(space) + extra, unlimited)
  step = @step(edit space, budget)

  // What follows only traces, which leaves this true.
  prove if was_in_order { @is_in_order(space) and @newly_dirty(space) == 0 }
  proof if is_in_time and owed == extra and @state is not :idle and not step.gives_up() {
    schedule_holds(self, space, before, space_before, step, budget)
  }

  // Stopping at every pause would let a program that keeps making them give up outrun the marker.
  // The step's own budget is spent first, and what's left of that isn't carried past the pause.
  var work = step.work
  if step.pause?.has_finished == false {
    work += @marker.trace(edit space, min(extra, budget - work))
  }

  Tend { work, pause: step.pause, is_behind: owed > extra and @state is not :idle }
}
