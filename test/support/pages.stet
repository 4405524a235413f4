// Data and cells for the tests, and for the programs that the scripts run.

import random
import /code/matrix { Cells }
import /code/page { data_bytes }
import /code/parity
import ./plain

pub const photo = List.filled(data_bytes, u8(42))

pub fn random_photo(seed: i128) -> List<u8> {
  var rng = random.new(seed)
  rng.bytes(data_bytes)
}

// Random cells that pass every parity check, though not the checksum.
pub fn valid_cells(seed: Int) -> Cells {
  var cells = plain.random_cells(seed)
  parity.fill(edit cells)
  cells
}
