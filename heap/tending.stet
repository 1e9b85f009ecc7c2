// Begins collections and steps them for the program, by how many words it has made.
part of collector

// What a tend did. Its `work` and `pause` are as a step's.
pub data Tend { work: Size, pause: Pause? = none }

pub fn Collector.tend(edit self, edit space: Space) -> Tend {
  if @state is :idle {
    if not @is_due(space) { return Tend { work: 0 } }
    @start(edit space)
  }

  Step { work, pause } = take @step(edit space, @paced_budget(space))
  Tend { work, pause }
}

fn Collector.is_due(self, space: Space) -> Bool {
  space.has_refused
    or (space.made_words > 0 and 100 * space.made_words >= @policy.start_share * @room)
}

// Has to be called whenever a collection begins or ends.
fn Collector.restart_count(edit self, edit space: Space) {
  @room = space.free_words()
  space.made_words = 0
}
