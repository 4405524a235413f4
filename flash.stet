// What the package needs from a flash chip.

pub module

import ./code/matrix
import ./code/page

// Which page of a chip this is.
pub type Address = page.Address

// One of the 256 voltages that a chip can compare its cells with, from lowest to highest.
pub type Threshold = u8

// A page's 4,608 bytes as the chip sees them, with a bit for each cell.
pub type Cells = matrix.Cells

pub port Flash {
  // Sets a cell's bit to 1 if its voltage is below the threshold, and otherwise to 0. So, as in any
  // NAND chip, an erased cell is a 1, and a charged one is a 0 until it fades.
  read(address: Address, threshold: Threshold, edit cells: Cells) -> done | fault
}
