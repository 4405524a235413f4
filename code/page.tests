import /test/support/pages { random_photo }
import /test/support/plain

test "a page gives back its data, but only at its own address" (
  seed: Int,
  address: u64,
  other: u64,
) {
  data = random_photo(seed)
  cells = encode(address, data)
  expect verified_data(address, cells) == data
  expect (verified_data(other, cells) is none) == (other != address)
}

test "a page whose checksum passes is refused if its parity doesn't" {
  var cells = encode(7, random_photo(1))
  plain.flip(edit cells, each(4104 * 8, matrix.cell_count - 1))
  expect verified_data(7, cells) is none
}

test "a page whose parity passes is refused if its checksum doesn't" {
  var cells = encode(7, random_photo(1))
  plain.flip(edit cells, each(0, 4096 * 8 - 1, 4096 * 8, 4104 * 8 - 1))
  parity.fill(edit cells)
  expect verified_data(7, cells) is none
}

test "any parity is put right if the checksum passes, and none if it doesn't" (seed: Int) {
  written = encode(7, random_photo(seed))
  var cells = plain.random_cells(seed)
  cells[..4104].copy_from(written[..4104])
  expect with_fresh_parity(7, cells) == written
  expect with_fresh_parity(8, cells) is none

  plain.flip(edit cells, each(0, 4104 * 8 - 1))
  expect with_fresh_parity(7, cells) is none
}

test "uniform data charges about half of the cells" {
  cells = encode(each(u64(0), 1), List.filled(data_bytes, each(u8(0), 0xff)))
  expect (cells.sum(byte => byte.count_ones()) - 18_432).abs() < 400
}

test "the stored format hasn't changed" {
  expect crc.crc32(0, encode(7, List.filled_by(data_bytes, at => u8(at % 251)))) == 2_700_503_552
}
