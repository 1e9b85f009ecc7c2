test "a stamp reads as its serial number until a collection passes without renewing it" {
  var serials = Serials.new(100)
  for _ in 0..each(0, 1, 2) { serials.age_all() }
  var stamp = serials.issue()
  serial = serials.last
  for _ in 0..each(0, 1, 2) {
    stamp = renewed(stamp)
    expect serials.read(stamp) == serial
    serials.age_all()
  }

  expect serials.read(stamp) == serial
  for _ in 0..4 {
    serials.age_all()
    expect serials.read(stamp) > serial
  }
}

test "data that reads as an older serial number, now or later, is noticed" {
  var serials = Serials.new(100)
  for _ in 0..3 { _ = serials.issue() }
  word = each(first_serial, least_lookalike) - 4 + u64(each(0..16))
  serials.note_data(word)
  serials.age = each(0, 1, 2, watched_collections - 2, watched_collections + 8)
  serials.age_all()
  expect serials.has_lookalikes or not (first_serial < serials.read(word) <= serials.last)
}

test "ordinary data leaves the quick test in use" {
  var serials = Serials.new(1 << 31)
  serials.note_data(each(0, 1, 1 << 63, u64.max_value(), 0x9e37_79b9_7f4a_7c15))
  expect not serials.has_lookalikes
}

expect Serials.new(1 << 32).has_lookalikes
