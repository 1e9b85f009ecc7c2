import ./space { header_words }

// A rooted table, which has been traced, and an object that nothing links to yet.
data Scene { space: Space, marker: Marker, table: Size, loose: Size }

// The padding moves the table's header and links across the edges of pages and blocks.
fn traced_scene(page_words: Size, padding: Size, links: Size) -> Scene {
  var space = Space.new(pages: 512 / page_words, page_words, roots: 1), marker = Marker.new()
  _ = space.allocate(0, padding)
  table = space.allocate(links, 1) else panic("it fits")
  loose = space.allocate(3, 0) else panic("it fits")
  space.write(header_words, u64(table))
  space.is_watched = true
  marker.start(edit space)
  _ = marker.trace(edit space, 1000)
  Scene { space, marker, table, loose }
}

fn Scene.link_loose(edit self, index: Size) {
  @space.write(@table + header_words + index, u64(@loose))
}

fn Scene.run_round(edit self, budget: Size, trace_limit: Size = 1000) -> Int {
  var round = Round.new(@space.dirty.count(), trace_limit), work = 0
  while not round.is_done(@marker) { work += round.run(edit @space, edit @marker, budget) }
  work
}

test "a new link is found in any slot of an object that straddles pages" {
  page_words = each(1, 8, 64, 256)
  padding = each(0, 57, 58, 59)
  budget = each(1, 7, 1000)
  before = traced_scene(page_words, padding, links: 300)
  for index in 0..300 {
    var scene = copy before
    scene.link_loose(index)
    expect scene.run_round(budget) == page_words + 4
    expect scene.space.marks.has(scene.loose) and scene.space.dirty.count() == 0
  }
}

test "a write to a page in the middle of its rescan is noticed" {
  var scene = traced_scene(page_words: 64, padding: 0, links: 50)
  scene.space.write(scene.table + header_words, 0)
  var round = Round.new(dirty_pages: 1, trace_limit: 1000)
  _ = round.run(edit scene.space, edit scene.marker, 32)
  expect not scene.space.dirty.has(0)

  // The rescan has already passed this slot.
  scene.link_loose(0)
  _ = round.run(edit scene.space, edit scene.marker, 32)
  expect round.is_done(scene.marker) and not scene.space.marks.has(scene.loose)
  expect scene.space.dirty.has(0)

  _ = scene.run_round(1000)
  expect scene.space.marks.has(scene.loose)
}

test "data and unmarked objects on a dirty page mark nothing" {
  var scene = traced_scene(page_words: 64, padding: 0, links: 2)
  scene.link_loose(2)  // This is the table's word of data.
  scene.space.write(scene.loose + header_words, u64(scene.loose))
  _ = scene.run_round(1000)
  expect not scene.space.marks.has(scene.loose)
}

test "a round stops tracing at its limit" {
  var scene = traced_scene(page_words: 8, padding: 0, links: 2)
  scene.link_loose(0)
  expect scene.run_round(budget: 3, trace_limit: 2) == 8 + 2
  expect not scene.marker.is_done()
}

test "a rescan reads an object that an earlier link on the same page has just marked" {
  var scene = traced_scene(page_words: 64, padding: 0, links: 2)
  last = scene.space.allocate(0, 0) else panic("it fits")
  scene.space.marks.clear_block(0)
  for object in [0, scene.table] { scene.space.marks.add(object) }
  scene.link_loose(0)
  scene.space.write(scene.loose + header_words, u64(last))
  _ = scene.run_round(1000, trace_limit: 0)
  expect scene.space.marks.has(last)
}
