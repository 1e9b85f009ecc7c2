// The proofs only cover calls that return, so this runs each law on a program where it does.

// Object 0 is rooted and links to 1. Object 2 has been freed, and another collection is marking.
fn running_program() -> Program {
  var program = Program.new(Layout { pages: 8, page_words: 4, roots: 1 }, Policy {})
  for _ in 0..3 { program.call(:act(:allocate(1, 1))) }
  program.call(:act(:set_root(0, 0)))
  program.call(:act(:set_link(0, 0, 1)))
  program.call(:collect)
  program.call(:start_collection)
  program.call(:step_within(3))
  program
}

test "every law can be run with every kind of call" {
  var program = running_program()
  expect program.objects.map(object => program.heap.has(object)) == [true, true, false]
  call: Call = each(
    :act(:allocate(2, 2)),
    :act(:allocate(99, 0)),
    :act(:clone(0, none, none)),
    :act(:clone(0, 2, 0)),
    :act(:clone(0, 99, none)),
    :act(:clone(2, none, none)),
    :act(:root(0)),
    :act(:link(0, 0)),
    :act(:set_root(0, 1)),
    :act(:set_link(0, 0, none)),
    :act(:set_link(0, 0, 2)),
    :act(:set_data(0, 0, 7)),
    :tend,
    :start_collection,
    :step,
    :step_within(1),
    :collect,
  )

  expect match each(0..6) {
    0 => keeps_what_is_reachable(edit program, call, root: 0, path: [0])
    1 => keeps_roots(edit program, call, index: 0)
    2 => keeps_links(edit program, call, name: 0, index: 0)
    3 => keeps_data(edit program, call, name: 0, index: 0)
    4 => stays_freed(edit program, name: 2, calls: [call, :collect, :act(:allocate(1, 1))])
    else => refuses_freed(edit program, name: 2, other: 0, index: 0, value: 7)
  }
}

test "the laws of clones can be run" {
  var program = running_program()
  (links, data) = (each(none, 0, 2), each(none, 0, 2))
  index = each(0, 1)
  expect clone_starts_alike(program, name: 0, links, data, index)

  value: Stored = each(:link(none), :data(7))
  write = Write { is_to_clone: links == 2 and data == 2, index: 0, value }
  expect clone_stays_apart(edit program, name: 0, links, data, calls: [:step], write, index)
}

test "the law of other heaps' objects can be run" {
  var heap = running_program().heap, other = running_program().heap
  own = heap.root(0) else panic("it's set")
  expect refuses_foreign(edit heap, edit other, own, index: 0, value: 7)
}

test "a collection ends while the program keeps allocating and moving links" {
  var program = running_program()
  turns: List<List<Action>> = [[:allocate(1, 0), :set_link(0, 0, none)], [:set_link(0, 0, 1)]]
  collection_ends(edit program, turns, budget: 1)
  expect program.heap.has(program.objects[0])
}

test "paced steps end a busy collection with a brief pause" {
  var program = Program.new(Layout { pages: 256, roots: 1 }, Policy {})
  program.act(:allocate(100_000, 0))
  program.act(:set_root(0, 0))
  is_mixed = each(false, true)
  turns = List.filled_by(100, turn => Turn {
    actions: List.filled_by(6, write => Action.set_link(0, (6 * turn + write) * 997 % 100_000, 0)),
    tends: is_mixed and turn % 2 == 0,
  })

  expect pauses_are_brief(edit program, turns, most: 6) and program.heap.phase() == :idle
}

test "tends end a collection that steps alone would take too long over" {
  var program = Program.new(Layout { pages: 64, roots: 1 }, Policy { step_work: 1 })
  program.act(:allocate(20_000, 0))
  program.act(:set_root(0, 0))
  turn: List<Call> = [:act(:allocate(0, 100)), :act(:set_link(0, 0, 0)), :step_within(0), :tend]
  calls = List.filled(60, turn).flat_map(each_turn => each_turn)
  expect ends_within_half_its_room(edit program, is_begun_by_tend: each(false, true), calls)
  expect program.heap.phase() == :idle and program.objects.size > 10
}
