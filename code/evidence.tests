import random
import ./matrix { cell_count, page_bytes }
import ./page { data_bytes }
import /test/support/plain

const parity_start = payload_words * 64

// A read from so far off the valley that only this share of the cells which hold `value` show it.
fn one_sided(take cells: Cells, value: Bool, share: F64, seed: Int) -> Cells {
  var rng = random.new(seed)
  for cell in 0..cell_count {
    if plain.is_one(cells, cell) == value and not rng.chance(share) { plain.flip(edit cells, cell) }
  }

  cells
}

test "a read from far off the valley bears out its page, but not one that differs by a bit" (
  seed: Int,
  at: u16,
  value: Bool,
) {
  var data = copy plain.random_cells(seed)[..data_bytes]
  cells = page.encode(0, data)
  data[Int(at) / 8 % data_bytes] ^= u8(1) << (at % 8)
  sensed = one_sided(cells, value, share: each(1.0, 0.5, 0.06), seed)
  expect bears_out(sensed, cells)
  expect not bears_out(sensed, page.encode(0, data))
}

test "a read of all zeros or all ones bears nothing out, even if the data undoes the scrambling" {
  byte = each(u8(0), 0xff)
  data = copy page.encode(0, [each(byte, 42); data_bytes])[..data_bytes]
  expect not bears_out([byte; page_bytes], page.encode(0, data))
}

test "in the payload and in the parity, it takes 64 ones or zeros, with at most one in eight wrong" {
  (from, to) = each((0, parity_start), (parity_start, cell_count))
  (shown, wrong, is_enough) =
    each((63, 0, false), (64, 0, true), (64, 8, true), (64, 9, false), (800, 101, false))

  // The even cells hold `value`. In this part, only the first few of them and of the odd ones show
  // it.
  value = each(true, false)
  cells = [if value { u8(0x55) } else { u8(0xaa) }; page_bytes]
  var sensed = copy cells
  for cell in from + 2 * (shown - wrong)..to by 2 { plain.flip(edit sensed, cell) }
  for cell in from + 1..from + 2 * wrong by 2 { plain.flip(edit sensed, cell) }
  expect bears_out(sensed, cells) == is_enough
}
