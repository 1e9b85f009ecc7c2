test "a mark is in its own block, and only clearing that block removes it" {
  object = each(0, 1, 62, 63, 64, 65, 127, 128, 190)
  var marks = Marks.new()
  marks.grow_to(192)
  marks.add(object)
  for block in 0..3 {
    if block != object / 64 {
      expect marks.in_block(block) == 0
      marks.clear_block(block)
    }
  }

  expect marks.has(object) and ((marks.in_block(object / 64) >> (object % 64)) & 1) == 1
  marks.clear_block(object / 64)
  expect not marks.has(object)
}
