import ./matrix { cell_count }
import /test/support/plain

// Inverts about 2% of the cells, as ten years' fading does.
fn fade(edit cells: Cells) {
  for cell in 0..cell_count by 53 { plain.flip(edit cells, cell) }
}

test "no cell of a random page looks stuck" {
  expect suspects(plain.random_cells(seed: each(0..50))) is none
}

test "a bit that's stuck in every word is spotted, even through noise" {
  (k, is_one) = (each(0, 13, 63), each(true, false))
  var cells = plain.random_cells(seed: k)
  for cell in k..cell_count by 64 { plain.force(edit cells, cell, is_one) }
  fade(edit cells)
  expect suspects(cells) == [u64(1) << k; word_count]
}

test "the whole words in a run of one byte are spotted, even through noise" {
  word = each(1, 510, word_count - 6)
  var cells = plain.random_cells(seed: word), expected: Mask = [0; word_count]
  cells[word * 8 - 2..word * 8 + 48].fill(each(u8(0), 0x5a, 0xff))
  fade(edit cells)
  expected[word..word + 6].fill(u64.max_value())
  expect suspects(cells) == expected
}
