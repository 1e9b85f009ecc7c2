const size = 200

type Position = Int where 0 <= it <= size
type Length = Int where 1 <= it <= size

test "ranges and gaps agree with a list of Bools" (
  ranges: List<(Position, Length)>,
  length: Length,
  from: Position,
  to: Position,
) {
  var bitmap = Bitmap.new(), plain = List.filled(size, false)
  bitmap.grow_to(size)
  for (start, count) in ranges.first_items(4) {
    if start + count > size { continue }
    bitmap.add_range(start, start + count)
    plain[start..start + count].fill(true)
  }

  expect List.filled_by(size, at => bitmap.has(at)) == plain
  expect bitmap.find_gap(length, from, to) == plain_gap(plain, length, from, to)
  if from < to {
    last = plain[from..to].find_last_where(is_set => is_set)
    expect bitmap.find_last(from, to) == last.map(at => from + at)
  }

  if from + 64 <= size {
    window = bitmap.window(from)
    expect List.filled_by(64, at => ((window >> at) & 1) == 1) == plain[from..from + 64]
  }
}

fn plain_gap(bits: [Bool], length: Int, from: Int, to: Int) -> Size? {
  for start in from..to - length + 1 {
    if not bits[start..start + length].has(true) { return start }
  }

  none
}

test "a gap is found only if it's long enough, across any block edges" {
  start = each(0, 1, 63, 64, 65)
  length = each(1, 63, 64, 65, 130)
  var bitmap = Bitmap.new()
  bitmap.grow_to(size)
  if start > 0 { bitmap.add_range(0, start) }
  bitmap.add(start + length)
  bitmap.add_range(start + length + 1, size)
  expect bitmap.find_gap(length, 0, size) == start
  expect bitmap.find_gap(length + 1, 0, size) is none
}

test "a gap may run on past the bits that have been added" {
  var bitmap = Bitmap.new()
  bitmap.grow_to(64)
  bitmap.add_range(0, 60)
  expect bitmap.find_gap(140, 0, size) == 60 and bitmap.find_gap(141, 0, size) is none
  expect bitmap.find_gap(3, 64, size) == 64
}

test "a short gap inside one block is found at every length" {
  length = each(1..=62)
  var bitmap = Bitmap.new()
  bitmap.grow_to(64)
  bitmap.add(0)
  bitmap.add_range(1 + length, 64)
  expect bitmap.find_gap(length, 0, 64) == 1 and bitmap.find_gap(length + 1, 0, 64) is none
}
