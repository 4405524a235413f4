// A shortcut for lightly faded pages, which flips each cell that nearly all of its checks blame. It
// needs no confidences, and takes a fraction of the decoder's time.

import ./matrix { Cells, Membership, words }
import ./parity { Failures }

// Beyond this many failed checks, it gets stuck too often to be worth trying.
pub const most_failures = 400

const max_rounds = 6

// Returns cells that pass every check, or none if it gets stuck.
pub simd fn repair(sensed: Cells) -> Cells? {
  var cells = sensed, failures = parity.all_failures(sensed)
  for round in 0..max_rounds {
    for word, memberships in words {
      // At first so many checks fail that right cells often fail three of their four, or both of
      // two.
      needed = if round == 0 { 4 } else { min(memberships.size, 3) }
      flips = blamed(memberships, failures, needed)
      if flips == 0 { continue }
      cells.store_le64(word * 8, cells.load_le64(word * 8) ^ flips)
      for member in memberships { failures[member.group] ^= flips.rotate_right(member.turn) }
    }

    if failures.all(failed => failed == 0) { return cells }
  }

  none
}

// Returns the cells of a word that fail at least `needed` of their checks.
inline fn blamed(memberships: [Membership], failures: Failures, needed: Int) -> u64 {
  require needed >= memberships.size - 1

  if needed > memberships.size { return 0 }
  var pass_one: u64 = 0, pass_two: u64 = 0
  for member in memberships {
    passing = ~failures[member.group].rotate_left(member.turn)
    pass_two |= pass_one & passing
    pass_one |= passing
  }

  if needed == memberships.size { ~pass_one } else { ~pass_two }
}
