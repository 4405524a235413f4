import /test/support/plain

test "the count of failed checks agrees with one made a cell at a time" (seed: Int) {
  cells = plain.random_cells(seed)
  expect failed_checks(cells) == plain.failed_checks(cells)
}

test "filling in the parity passes every check, and leaves the payload alone" (seed: Int) {
  original = plain.random_cells(seed)
  var cells = copy original
  fill(edit cells)
  expect plain.failed_checks(cells) == 0
  expect cells[..4104] == original[..4104]
}

test "one wrong payload cell fails four checks" (seed: Int, cell: u16) {
  var cells = plain.random_cells(seed)
  fill(edit cells)
  plain.flip(edit cells, Int(cell) % (payload_words * 64))
  expect failed_checks(cells) == 4
}

test "a read of all zeros or all ones fails half of the checks" {
  expect failed_checks([each(u8(0), 0xff); matrix.page_bytes]) == 2016
}
