// The proofs only cover calls that return, so this runs each law on a program where it does.

// Object 0 is rooted and links to 1. Object 2 has been freed, and another collection is marking.
fn running_program() -> Program {
  var program = Program.new(Layout { pages: 8, page_words: 4, roots: 1 }, Policy {})
  for _ in 0..3 { program.call(:allocate(1, 1)) }
  program.call(:set_root(0, 0))
  program.call(:set_link(0, 0, 1))
  program.call(:collect)
  program.call(:start_collection)
  program.call(:step_within(3))
  program
}

test "every law can be run with every kind of call" {
  var program = running_program()
  expect program.objects.map(object => program.heap.has(object)) == [true, true, false]
  call: Call = each(
    :allocate(2, 2),
    :allocate(99, 0),
    :root(0),
    :link(0, 0),
    :set_root(0, 1),
    :set_link(0, 0, none),
    :set_link(0, 0, 2),
    :set_data(0, 0, 7),
    :start_collection,
    :step,
    :step_within(1),
    :collect,
  )

  expect match each(0..6) {
    0 => keeps_what_is_reachable(edit program, call, root: 0, path: [0])
    1 => keeps_roots(edit program, call, index: 0)
    2 => keeps_links(edit program, call, name: 0, index: 0)
    3 => keeps_data(edit program, call, name: 0, index: 0)
    4 => stays_freed(edit program, name: 2, calls: [call, :collect, :allocate(1, 1)])
    else => refuses_freed(edit program, name: 2, other: 0, index: 0, value: 7)
  }
}
