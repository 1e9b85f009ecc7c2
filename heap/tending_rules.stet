// Why a tended collection ends before half its room is made.
//
// The extra work that tends have been granted, and the most that's left before the pause, never add
// up to more than `most_work`. All of that is due once two fifths of the room is made, so the next
// tend that isn't behind has paused. The sweep is a 64th of a heap's worth, so it's over soon
// after.
part of collector

pub spec fn Tend.step(self) -> Step { Step { work: @work, pause: @pause } }

pub spec fn Step.gives_up(self) -> Bool { @pause is some(pause) and not pause.has_finished }

// What a budget leaves unpaid of the rescanning that the program has just added.
spec fn Collector.falls_short_by(self, space: Space, budget: Int) -> Int {
  if @state is not :catching_up(_, _) { return 0 }
  max(@newly_dirty(space) * space.page_words() - budget, 0)
}

// The most that's left before the pause. Until catch-up begins, every page might need a rescan.
spec fn Collector.work_to_pause(self, space: Space) -> Int {
  @marker.work_left(space)
    + if @state is :catching_up(_, round) {
      round.rescan_left(space.page_words()) + @next_backlog(space) * space.page_words()
    } else {
      space.size
    }
}

// The same, as of the last step. So the program's writes don't change it.
spec fn Collector.work_after_step(self, space: Space) -> Int {
  @marker.work_left(space)
    + if @state is :catching_up(_, round) {
      round.rescan_left(space.page_words())
        + (@dirty_after_step - round.pages_left) * space.page_words()
    } else {
      space.size
    }
}

pub spec fn Collector.is_on_schedule(self, space: Space) -> Bool {
  @ledger.room <= space.size and match @state {
    :idle => true
    :sweeping(_) => 64 * @ledger.extra_granted <= 66 * @ledger.most_work(space.size) + space.unswept
    else => @marker.work_left(space) <= space.size
      and @ledger.extra_granted <= @ledger.most_work(space.size)
      and @ledger.extra_granted + @work_after_step(space) <= @ledger.most_work(space.size)
  }
}

// The most that can have been made at a tend that isn't behind, and doesn't end the collection.
pub spec fn Collector.most_made(self) -> Int {
  percent = if @is_marking() { 40 } else { 45 }
  percent * @ledger.room / 100
}

// A step uses its whole budget, unless it pauses or ends the collection.
spec fn Collector.has_worked(
  self,
  space: Space,
  before: Collector,
  space_before: Space,
  step: Step,
  budget: Int,
) -> Bool {
  match before.state {
    :idle => @state is :idle and step.pause is none
    :sweeping(_) => step.pause is none
      and (@state is :idle
        or (@state is :sweeping(_) and space.unswept == space_before.unswept + 64 * budget))
    else => if step.pause is some(pause) {
      not pause.has_finished or @state is :sweeping(_)
    } else {
      @is_marking()
        and @marker.work_left(space) <= before.marker.work_left(space_before)
        and @work_to_pause(space) + budget <= before.work_to_pause(space_before)
    }
  }
}

// Only a collection's end restarts the count.
pub spec fn Collector.has_same_count(self, space: Space, before: Collector) -> Bool {
  @ledger.room <= max(before.ledger.room, space.size)
    and (@state is :idle
      or (@ledger.room == before.ledger.room and @ledger.made_words == before.ledger.made_words))
}

// The collection is on schedule, and the program has made at most a hundredth of its room since the
// last tend. With less room than 100, that's nothing.
spec fn Collector.is_in_time(self, space: Space) -> Bool {
  @ledger.room >= 100
    and @is_on_schedule(space)
    and @ledger.made_words <= @most_made() + @ledger.room / 100
}

// A tend that comes in time, isn't behind and doesn't give up leaves time for the next.
pub spec fn Collector.keeps_schedule(
  self,
  space: Space,
  before: Collector,
  space_before: Space,
  tend: Tend,
) -> Bool {
  if @state is :idle { return true }
  has_begun = before.state is :idle
  is_in_time = if has_begun { @ledger.room >= 100 } else { before.is_in_time(space_before) }
  (if has_begun {
    @ledger.room == space_before.unused_words() and @ledger.made_words == 0
  } else {
    @has_same_count(space, before)
  })
    and (not is_in_time
      or tend.is_behind
      or tend.step().gives_up()
      or (@is_on_schedule(space) and @ledger.made_words <= @most_made()))
}

// A pause that gives up is no reason to skip extra work that has been granted. Only having nothing
// left to mark is.
spec fn Collector.has_done_its_extra(self, before: Collector, tend: Tend) -> Bool {
  extra = @ledger.extra_granted
    - if before.state is :idle { 0 } else { before.ledger.extra_granted }
  not tend.step().gives_up() or tend.work >= extra or @marker.is_done()
}

proof fn due_follows_made(due: Int, most: Int, made: Int, room: Int) {
  require is_due_for(due, most, made, room), room >= 100, most >= 2 * room, made >= 0
  claim if 100 * made <= 41 * room { 64 * due <= 66 * most }
  claim if due <= most { 100 * made <= 40 * room }
  claim if 64 * due <= 67 * most { 100 * made <= 45 * room }
}

// This is about a tend that has been granted all that was due.
proof fn schedule_holds(
  collector: Collector,
  space: Space,
  before: Collector,
  space_before: Space,
  step: Step,
  budget: Size,
) {
  spec extra = collector.ledger.extra_granted - before.ledger.extra_granted

  require before.is_in_order(space_before),
    before.is_in_time(space_before),
    space.size == space_before.size
  require collector.is_in_order(space), collector.newly_dirty(space) == 0
  require collector.state is not :idle, not step.gives_up(), space.unswept <= space.size
  require is_due_for(
    collector.ledger.extra_granted,
    before.ledger.most_work(space_before.size),
    collector.ledger.made_words,
    before.ledger.room,
  )
  require extra >= 0, budget == min(before.paced_work(space_before) + extra, unlimited)
  require collector.has_worked(space, before, space_before, step, budget)
  require collector.has_same_count(space, before),
    collector.ledger.shortfall == before.ledger.shortfall

  claim collector.is_on_schedule(space) and collector.ledger.made_words <= collector.most_made()

  due_follows_made(
    collector.ledger.extra_granted,
    before.ledger.most_work(space_before.size),
    collector.ledger.made_words,
    before.ledger.room,
  )

  // A step that's still marking has used its whole budget, so that wasn't cut down to `unlimited`.
  if collector.is_marking() {
    prove 0 <= collector.work_after_step(space) == collector.work_to_pause(space)
    prove before.work_to_pause(space_before) <= 3 * max_words
  }
}
