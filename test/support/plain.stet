// Slow and obvious ways to work with cells, one at a time, for tests to compare against.

import random
import /code/matrix { Cells, groups, page_bytes }

pub fn is_one(cells: Cells, cell: Int) -> Bool { ((cells[cell / 8] >> (cell % 8)) & 1) == 1 }

pub fn flip(edit cells: Cells, cell: Int) { cells[cell / 8] ^= u8(1) << (cell % 8) }

pub fn force(edit cells: Cells, cell: Int, value: Bool) {
  if is_one(cells, cell) != value { flip(edit cells, cell) }
}

pub fn random_cells(seed: Int) -> Cells {
  var rng = random.new(seed), cells = [u8(0); page_bytes]
  cells.copy_from(rng.bytes(page_bytes))
  cells
}

pub fn failed_checks(cells: Cells) -> Int {
  var count = 0
  for links in groups {
    for k in 0..64 {
      ones = links.count(link => is_one(cells, link.word * 64 + (k + link.turn) % 64))
      if ones % 2 != k % 2 { count += 1 }
    }
  }

  count
}

pub fn differences(one: Cells, other: Cells) -> Int {
  List.filled_by(page_bytes, at => (one[at] ^ other[at]).count_ones()).sum()
}
