// How a page is stored: 4,096 bytes of scrambled data, 8 of checksum, and then 504 of parity.

import crc
import splitmix
import ./matrix { Cells, page_bytes }
import ./parity

pub const data_bytes = 4096

// Which page of a chip this is.
pub type Address = u64

pub fn encode(address: Address, data: [u8]) -> Cells {
  require data.size == data_bytes

  var cells = [u8(0); page_bytes]
  scramble(address, data, edit cells[..data_bytes])
  cells.store_le64(data_bytes, checksum(address, cells))
  parity.fill(edit cells)
  cells
}

// Returns the data that these cells hold, or none unless their parity and checksum both pass.
pub fn verified_data(address: Address, cells: Cells) -> List<u8>? {
  spec parity_passes = parity.passes_every_check(cells)
  spec checksum_passes = cells.load_le64(4096) == crc.crc64_of(address, cells[..4096])

  claim (result is not none) == (parity_passes and checksum_passes)

  if parity.failed_checks(cells) != 0 { return none }
  if cells.load_le64(data_bytes) != checksum(address, cells) { return none }

  var data = List.filled(data_bytes, u8(0))
  scramble(address, cells[..data_bytes], edit data)
  data
}

// Starting from the address means that a sound page from somewhere else doesn't pass for this one.
fn checksum(address: Address, cells: Cells) -> u64 { crc.crc64(address, cells[..data_bytes]) }

// Mixes in a stream of random bits, so that about half of the cells are charged even if the data is
// all zeros. Doing it again undoes it.
simd fn scramble(address: Address, source: [u8], edit target: [u8]) {
  require source.size == data_bytes, target.size == data_bytes

  var state = splitmix.mix(address)
  for word in 0..data_bytes / 8 {
    target.store_le64(word * 8, source.load_le64(word * 8) ^ splitmix.next(edit state))
  }
}
