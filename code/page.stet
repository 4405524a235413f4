// How a page is stored: 4,096 bytes of scrambled data, 8 of checksum, and then 504 of parity.

import crc
import splitmix
import ./matrix { Cells, page_bytes }
import ./parity

pub const data_bytes = 4096

// Which page of a chip this is.
pub type Address = u64

pub fn encode(address: Address, data: [u8]) -> Cells {
  require data.size == data_bytes

  claim is_scrambled(address, data, result[..4096]) and checksum_passes(address, result)

  var cells = [u8(0); page_bytes]
  scramble(address, data, edit cells[..data_bytes])
  cells.store_le64(data_bytes, checksum(address, cells))
  parity.fill(edit cells)
  cells
}

// Returns the data that these cells hold, or none unless their parity and checksum both pass.
pub fn verified_data(address: Address, cells: Cells) -> List<u8>? {
  claim (result is not none)
    == (parity.passes_every_check(cells) and checksum_passes(address, cells))
  claim if result is some(data) { is_scrambled(address, cells[..4096], data) }

  if parity.failed_checks(cells) != 0 { return none }
  if cells.load_le64(data_bytes) != checksum(address, cells) { return none }

  var data = List.filled(data_bytes, u8(0))
  scramble(address, cells[..data_bytes], edit data)
  data
}

// Returns these cells with their parity worked out afresh, or none unless their checksum passes.
//
// Wrong cells in the parity staircase can hide each other from any decoder, but they needn't be
// found once the payload is right.
pub fn with_fresh_parity(address: Address, cells: Cells) -> Cells? {
  if cells.load_le64(data_bytes) != checksum(address, cells) { return none }

  var mended = cells
  parity.fill(edit mended)
  mended
}

// Cells that begin as `encode` made them give the data that it was given, and never any other.
pub proof fn gives_what_was_encoded(address: Address, data: [u8], cells: Cells) {
  require data.size == 4096, cells[..4096] == encode(address, data)[..4096]

  claim if verified_data(address, cells) is some(found) { found == data }

  if verified_data(address, cells) is some(found) {
    prove every at in 0..4096 { found[at] == data[at] } by {
      loads_same(found, at / 8 * 8, data, at / 8 * 8)
    }
  }
}

spec fn checksum_passes(address: Address, cells: Cells) -> Bool {
  cells.load_le64(4096) == crc.crc64_of(address, cells[..4096])
}

// Whether the target is the source, with this address's stream of random bits mixed in.
spec fn is_scrambled(address: Address, source: [u8], target: [u8]) -> Bool {
  source.size == 4096 and target.size == 4096 and every word in 0..512 {
    target.load_le64(word * 8) == source.load_le64(word * 8) ^ random_word(address, word)
  }
}

spec fn random_word(address: Address, word: Int) -> u64 {
  splitmix.mix(u64.wrap(splitmix.mix(address) + (word + 1) * splitmix.increment))
}

// Starting from the address means that a sound page from somewhere else doesn't pass for this one.
fn checksum(address: Address, cells: Cells) -> u64 { crc.crc64(address, cells[..data_bytes]) }

// Mixes in a stream of random bits, so that about half of the cells are charged even if the data is
// all zeros. Doing it again undoes it.
simd fn scramble(address: Address, source: [u8], edit target: [u8]) {
  require source.size == data_bytes, target.size == data_bytes

  claim is_scrambled(address, source, target)

  var state = splitmix.mix(address)
  for word in 0..data_bytes / 8 {
    invariant state == u64.wrap(splitmix.mix(address) + word * splitmix.increment)
    invariant every done in 0..word {
      target.load_le64(done * 8) == source.load_le64(done * 8) ^ random_word(address, done)
    }

    target.store_le64(word * 8, source.load_le64(word * 8) ^ splitmix.next(edit state))
  }
}
