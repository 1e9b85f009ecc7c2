import dirtymark { Layout, PagedHeap }
import ./helpers { rooted_table }

const entry_count = 2_000_000

test "a copy of a nearly empty heap can be filled, and copied again while it's marking" {
  set_time_limit(120s)
  var first = PagedHeap.new(Layout { pages: 131_072, roots: 1 })
  first.set_root(0, first.allocate(links: 1))

  var second = copy first
  table = rooted_table(edit second, links: entry_count, data: 1)

  second.start_collection()
  for _ in 0..5 { second.step() }
  var third = copy second
  while second.phase() != :idle { expect second.step() == third.step() }

  for heap in [second, third] {
    expect heap.phase() == :idle and heap.object_count() == entry_count + 1
    for index in 0..entry_count {
      expect heap.data(heap.link(table, index) else panic("it's set"), 0) == u64(index)
    }
  }

  expect first.object_count() == 1 and first.has(first.root(0) else panic("it's set"))
}
