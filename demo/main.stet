// A program that uses the package. It keeps a table of sessions, and goes on replacing them while a
// collection runs.
import dirtymark { Layout, Object, PagedHeap, Pause }

const sessions = 100_000

// The session that was in the slot, and its buffer, become garbage.
fn open_session(edit heap: PagedHeap, table: Object, slot: Int) {
  session = heap.allocate(links: 1, data: 1)
  heap.set_data(session, 0, u64(slot))
  heap.set_link(session, 0, heap.allocate(links: 0, data: 6))
  heap.set_link(table, slot, session)
}

fn print_pause(pause: Pause) {
  for index, backlog in pause.backlogs { Console.print("round {index + 1}: {backlog} dirty pages") }

  Console.print("pause ({pause.reason}): {pause.dirty_pages} dirty pages, {pause.work} words")
}

fn main() {
  var heap = PagedHeap.new(Layout { pages: 8192, roots: 1 })
  table = heap.allocate(links: sessions)
  heap.set_root(0, table)
  for n in 0..2 * sessions { open_session(edit heap, table, n % sessions) }
  Console.print("before: {heap.object_count()} objects")

  var steps = 0, work = 0
  heap.start_collection()
  while heap.phase() != :idle {
    // The program's turn. When it ends, whatever is still needed has to be reachable from a root.
    for n in 0..3 {
      open_session(edit heap, table, (3 * steps + n) * 7919 % sessions)
    }

    step = heap.step()
    if step.pause is some(pause) { print_pause(pause) }
    steps += 1
    work += step.work
  }

  Console.print("after: {heap.object_count()} objects, in {steps} steps that took {work} words")
}
