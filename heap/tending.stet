// Begins collections and steps them for the program, by how many words it has made.
//
// Before its pause, a collection traces the heap at most once, and rescans it at most once beyond
// what paced steps pay for. Tends spread that work over two fifths of the room, and
// tending_rules.stet has why that's enough.
part of collector

// What a tend did. Its `work` leaves out the pause's, and includes any marking after that. If it's
// behind, `extra_limit` made it leave some work to later tends.
pub data Tend { work: Size, pause: Pause? = none, is_behind: Bool = false }

pub fn Collector.tend(edit self, edit space: Space) -> Tend {
  spec was_in_order = (old self).is_in_order(old space)

  claim result.work <= (old self).paced_work(old space) + @policy.extra_limit
  claim space.dirty.count() <= (old space).dirty.count()
  claim if result.pause is some(pause) {
    pause.work <= pause.dirty_pages * space.page_words() + @policy.trace_limit
  }

  claim if was_in_order { @is_in_order(space) and @newly_dirty(space) == 0 }
  claim if was_in_order { @follows_stop_rule(old self, result.step()) }
  claim if was_in_order { @counts_truly(space, old self, old space, result.step()) }
  claim if was_in_order {
    every most: Size { @keeps_pace(space, old self, old space, result.step(), most) }
  }

  claim if was_in_order and (old self).is_sound(old space) {
    old @state is :idle or @has_advanced(space, old self, old space, 1)
  }

  claim if was_in_order and (old self).is_sound(old space) {
    @is_sound(space) and space.has_only_freed(old space)
  }

  claim if was_in_order and (old self).is_sound(old space) {
    @keeps_schedule(space, old self, old space, result)
  }

  claim if was_in_order { @has_done_its_extra(old self, result) }

  if @state is :idle {
    if not @is_due(space) { return Tend { work: 0 } }
    @start(edit space)
  }

  spec (before, space_before) = (self, space)
  spec is_in_time = @is_in_order(space) and @is_sound(space) and @is_in_time(space)
  owed = @extra_due(space) - @extra_paid
  extra = Size(min(owed, @policy.extra_limit))

  // This counts as paid even if marking ends before it's spent. The rate allows for that.
  @extra_paid += extra
  budget = min(@paced_budget(space) + extra, unlimited)
  step = @step(edit space, budget)
  proof if is_in_time and owed == extra and @state is not :idle and not step.gives_up() {
    schedule_holds(self, space, before, space_before, step, budget)
  }

  // Stopping at every pause would let a program that keeps making them give up outrun the marker.
  // The step's own budget is spent first, and what's left of that isn't carried past the pause.
  var work = step.work
  if step.pause?.has_finished == false {
    work += @marker.trace(edit space, min(extra, budget - work))
  }

  Tend { work, pause: step.pause, is_behind: owed > extra and @state is not :idle }
}

fn Collector.is_due(self, space: Space) -> Bool {
  space.has_refused
    or (space.made_words > 0 and 100 * space.made_words >= @policy.start_share * @room)
}

// The extra work that this collection's tends should have done by now. A collection that began with
// no room can still be given new objects, once its sweep has freed some.
fn Collector.extra_due(self, space: Space) -> i128 {
  claim if @room > 0 {
    is_due_for(result, @most_work(space), space.made_words, @room)
  }

  most_work = i128(2 * space.size + @shortfall)
  5 * most_work * space.made_words / (2 * max(@room, 1))
}

// Has to be called whenever a collection begins or ends.
fn Collector.restart_count(edit self, edit space: Space) {
  @room = space.free_words()
  @extra_paid = 0
  @shortfall = 0
  space.made_words = 0
}
