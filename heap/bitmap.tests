const size = 200

type Position = Int where 0 <= it <= size
type Length = Int where 1 <= it <= size

test "ranges and gaps agree with a list of Bools" (
  ranges: List<(Position, Length)>,
  length: Length,
  from: Position,
  to: Position,
) {
  var bitmap = Bitmap.new(size), plain = List.filled(size, false)
  for (start, count) in ranges.first_items(4) {
    if start + count > size { continue }
    bitmap.add_range(start, start + count)
    plain[start..start + count].fill(true)
  }

  expect List.filled_by(size, at => bitmap.has(at)) == plain
  expect bitmap.find_gap(length, from, to) == plain_gap(plain, length, from, to)
}

fn plain_gap(bits: [Bool], length: Int, from: Int, to: Int) -> Size? {
  for start in from..to - length + 1 {
    if not bits[start..start + length].has(true) { return start }
  }

  none
}

test "a gap is found only if it's long enough, across any block edges" {
  start = each(0, 1, 63, 64, 65)
  length = each(1, 63, 64, 65, 130)
  var bitmap = Bitmap.new(size)
  if start > 0 { bitmap.add_range(0, start) }
  bitmap.add(start + length)
  bitmap.add_range(start + length + 1, size)
  expect bitmap.find_gap(length, 0, size) == start
  expect bitmap.find_gap(length + 1, 0, size) is none
}
