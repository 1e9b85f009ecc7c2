// Why paced steps leave a pause at most 8 + 4n/3 pages, if the program dirties n between steps.
//
// A round of b pages has at most b + 8 pages' worth of work beyond one step's, and each page that's
// dirtied pays for four of those. So it leaves at most (b + 8) / 4 pages, and the n of its last
// turn. That levels off at (8 + 4n) / 3, and whatever is above it falls to a quarter in each round.
part of collector

// The default policy suits any heap whose pages have at least 512 words.
spec fn Policy.suits(self, space: Space) -> Bool {
  @target_dirty_pages <= 8
    and @max_rounds >= 12
    and @step_work <= max_words
    and @trace_limit <= @step_work + 8 * space.page_words()
    and space.dirty.pages() <= 1 << 24
}

pub spec fn Collector.newly_dirty(self, space: Space) -> Int {
  space.dirty.count() - @dirty_after_step
}

pub spec fn Collector.paced_work(self, space: Space) -> Int {
  if @state is not :catching_up(_, _) { return @policy.step_work }
  min(@policy.step_work + pace * @newly_dirty(space) * space.page_words(), unlimited)
}

// Three times the pages by which a backlog is above where it levels off.
spec fn excess(backlog: Int, most: Size) -> Int { 3 * backlog - 4 * most - 8 }

// The most excess that there can be after some rounds.
spec fn excess_limit(rounds: Int) -> Int { 1 << (2 * (13 - min(max(rounds, 0), 13))) }

pub spec fn Collector.is_on_pace(self, page_words: Int, most: Size) -> Bool {
  opaque
  :catching_up(catch_up, round) = @state else return true
  backlog = catch_up.backlogs.last() else return true
  dirtied = @dirty_after_step - round.pages_left
  paid = if dirtied == 0 { 0 } else { @policy.step_work + 4 * dirtied * page_words }
  0 <= dirtied
    and paid + round.work_left(page_words) <= backlog * page_words + @policy.trace_limit
    and excess(backlog, most) <= excess_limit(catch_up.backlogs.size - 1)
}

pub spec fn Collector.keeps_pace(
  self,
  space: Space,
  before: Collector,
  space_before: Space,
  step: Step,
  most: Size,
) -> Bool {
  opaque
  not (before.policy.suits(space_before)
      and before.is_on_pace(space_before.page_words(), most)
      and before.newly_dirty(space_before) <= most)
    or (@is_on_pace(space.page_words(), most)
      and (step.pause?.dirty_pages else 0) <= 8 + 4 * most / 3)
}

proof fn pacing_holds(
  collector: Collector,
  space: Space,
  before: Collector,
  space_before: Space,
  step: Step,
  budget: Size,
  most: Size,
) {
  require before.is_in_order(space_before),
    collector.is_in_order(space),
    collector.newly_dirty(space) == 0
  require space.page_words() == space_before.page_words()
  require collector.follows_stop_rule(before, step),
    collector.counts_truly(space, before, space_before, step)
  require collector.has_spent(space, before, budget)
  require step.pause is none or collector.backlogs().size == 0
  require budget >= before.paced_work(space_before)
  claim collector.keeps_pace(space, before, space_before, step, most)

  page_words = space.page_words()
  if not (before.policy.suits(space_before)
      and before.is_on_pace(page_words, most)
      and before.newly_dirty(space_before) <= most) {
    return
  }

  rounds = before.backlogs().size
  counts = collector.counts_after(step)
  next = before.next_backlog(space_before)
  prove 0 <= before.newly_dirty(space_before) * page_words <= max_words
  if rounds > 0 {
    backlog = before.backlogs()[rounds - 1]
    dirtied = before.dirty_after_step - before.pages_left()
    prove dirtied == 0 or 4 * dirtied * page_words <= (backlog + 8) * page_words
    prove 4 * dirtied <= backlog + 8
    prove 4 * excess(next, most) <= excess(backlog, most)
    prove excess_limit(rounds - 1) <= 4 * excess_limit(rounds)
  }

  prove excess(next, most) <= excess_limit(rounds)
  prove collector.is_on_pace(page_words, most)
  if step.pause is some(pause) { prove pause.dirty_pages == counts[counts.size - 1] }
}
