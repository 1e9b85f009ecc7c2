test "objects are packed across page edges, up to the last word" {
  var space = Space.new(pages: 3, page_words: 8, roots: 1)
  expect space.allocate(4, 3) == 3
  expect space.allocate(11, 0) is none
  expect space.allocate(0, 10) == 12
  expect space.allocate(0, 0) is none
  expect space.used_words() == 24 and space.object_count() == 3
  expect space.link_count(3) == 4 and space.data_count(3) == 3
}

test "a write dirties only its own page, and only while pages are watched" {
  var space = Space.new(pages: 4, page_words: 8, roots: 20)
  space.write(7, 0)
  expect space.dirty.count() == 0
  space.is_watched = true
  space.write(8, 0)
  space.write(15, 0)
  expect space.dirty.count() == 1 and space.dirty.has(1)
}

test "a new object leaves each page that it's on as it was, clean or dirty" {
  var space = Space.new(pages: 4, page_words: 8, roots: 13)
  space.is_watched = true
  space.write(14, 0)
  expect space.allocate(8, 0) == 15
  expect List.filled_by(4, page => space.dirty.has(page)) == [false, true, false, false]
}

test "a short run of any length is cleared" {
  var run = List.filled(each(0..=short_run_words), u64(7))
  clear_short_run(edit run)
  expect run.all(word => word == 0)
}

test "each word of an object leads back to it, however it lies across a stretch's edge" {
  before_edge = each(1, 2, 15, 50, 70)
  size = each(2, 16, 17, 32, 33, 49, 2500)
  var space = Space.new(pages: 16, page_words: 512, roots: stretch_words - before_edge - 4)
  _ = space.allocate(0, 0)
  object = space.allocate(size - header_words, 0) else panic("it fits")
  space.record_run()
  expect space.object_across(object) is none and space.object_across(object + size) is none
  for word in object + 1..object + size { expect space.object_across(word) == object }
}

test "data where a freed object began can't bring it back" {
  var space = Space.new(pages: 1, page_words: 64, roots: 0)
  _ = space.allocate(0, 0)
  gone = space.allocate(0, 58) else panic("it fits")
  (serial, stamp) = (space.serial(gone), space.words[gone])
  space.record_run()
  space.serials.age_all()
  space.free_in_block(0, ~u64(3))
  heir = space.allocate(0, 60) else panic("it fits")
  expect heir + header_words == gone

  // One of these is the stamp that the marker would have given it.
  space.write_data(gone, stamp - u64(each(0..4)))
  expect not space.has(u32(gone), serial) and space.has(u32(heir), space.serials.last)
}

// A step records the run before it rescans or sweeps, and doesn't count that as work.
test "a new object of any size leaves the next step at most a short run to record" {
  var space = Space.new(pages: 64, page_words: 512, roots: 1)
  size = each(2, small_words, short_run_words, short_run_words + 1, 30_000)
  _ = space.allocate(0, size - header_words)
  expect space.used_words() - space.recorded_words <= short_run_words
}

test "cloned data where a freed object began can't bring it back" {
  var space = Space.new(pages: 1, page_words: 64, roots: 0)
  original = space.allocate(0, 1) else panic("it fits")

  // This is written before the stamp that it looks like has been issued, so it's harmless there.
  space.write_data(original + header_words, space.serials.last + 4 - u64(each(0..4)))
  _ = space.allocate(0, 0)
  gone = space.allocate(0, 55) else panic("it fits")
  serial = space.serial(gone)
  space.record_run()
  space.serials.age_all()
  space.free_in_block(0, ~u64(31))
  space.rewind()
  clone = space.allocate(0, 1) else panic("it fits")
  expect clone + header_words == gone and not space.serials.has_lookalikes

  space.fill_from(clone, original)
  expect not space.has(u32(gone), serial)
}
