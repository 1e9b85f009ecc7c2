// A table of two million links is doubled by a clone, in an idle heap and in each phase of a
// collection. It keeps every entry, and leaves the collector no page to rescan.
import dirtymark { Layout, Object, PagedHeap, Phase }

const entry_count = 2_000_000

type Problem = dirtied_pages | long_pause | wrong_count | wrong_link

fn double_table(phase: Phase) {
  var heap = PagedHeap.new(Layout { pages: 131_072, roots: 1 })
  table = heap.allocate(links: entry_count)
  heap.set_root(0, table)
  entries = List.filled_by(entry_count, _ => heap.allocate(links: 0))
  for index, entry in entries { heap.set_link(table, index, entry) }
  collect_until(edit heap, table, phase)

  dirty_pages = heap.dirty_pages()
  doubled = heap.clone(table, links: 2 * entry_count)
  if heap.dirty_pages() != dirty_pages { fail Problem.dirtied_pages }
  heap.set_root(0, doubled)
  while heap.phase() != :idle {
    pause = heap.tend().pause else continue
    if not pause.has_finished or pause.dirty_pages > 8 { fail Problem.long_pause }
  }

  heap.collect()
  if heap.object_count() != entry_count + 1 { fail Problem.wrong_count }
  for index in 0..2 * entry_count {
    if heap.link(doubled, index) != entries.get(index) { fail Problem.wrong_link }
  }
}

fn collect_until(edit heap: PagedHeap, table: Object, phase: Phase) {
  if phase == :idle { return }
  heap.start_collection()

  // These writes give catch-up a round.
  for index in 0..100 * 512 by 512 { heap.set_link(table, index, heap.link(table, index)) }
  while heap.phase() != phase { heap.step() }
}

fn main() {
  for phase in Phase.all {
    Log.line("{phase}")
    double_table(phase)
  }
}
