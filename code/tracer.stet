// Finds a few wrong cells by search, however well they hide each other from the decoders.
//
// A failed check has a wrong cell, so trying each of its cells in turn can't miss them all.

import ./matrix { Cells, checks_per_payload_cell, groups, words }
import ./parity { Failures }

// Each one more would make the longest search about 35 times as long.
const most_cells = 4

// Some cells that may be wrong, and the checks that would still fail if they were flipped.
data Lead { flips: List<Flip>, failures: Failures }

data Flip { word: matrix.Word, bit: u64 }

// Returns the nearest cells that pass every check, or none if they differ in more than four.
pub fn repair(sensed: Cells) -> Cells? {
  var leads: List<Lead> = [Lead { flips: [], failures: parity.all_failures(sensed) }]
  for flips_left in reverse 0..=most_cells {
    var longer = List<Lead>()
    for lead in leads {
      group =
        lead.failures.find_where(failed => failed != 0) else return flipped(sensed, lead.flips)
      if not can_be_cleared(lead.failures, flips_left) { continue }

      check = u64(1) << lead.failures[group].trailing_zeros()
      for link in groups[group] {
        flip = Flip { word: link.word, bit: check.rotate_left(link.turn) }
        failures = failures_after(lead.failures, flip)
        if can_be_cleared(failures, flips_left - 1) {
          longer.push(Lead { flips: lead.flips + [flip], failures })
        }
      }
    }

    leads = longer
  }

  none
}

// No cell is in more checks than a payload cell is.
simd fn can_be_cleared(failures: Failures, flips: Int) -> Bool {
  failures.sum(failed => failed.count_ones()) <= flips * checks_per_payload_cell
}

fn failures_after(take failures: Failures, flip: Flip) -> Failures {
  for member in words[flip.word] { failures[member.group] ^= flip.bit.rotate_right(member.turn) }
  failures
}

fn flipped(take cells: Cells, flips: [Flip]) -> Cells {
  for flip in flips {
    cells.store_le64(flip.word * 8, cells.load_le64(flip.word * 8) ^ flip.bit)
  }

  cells
}
