// Counts a page's failed parity checks, and sets its parity cells so that none fail.

import ./matrix { Cells, Link, group_count, groups, odd_checks, payload_words }

pub simd fn failed_checks(cells: Cells) -> Int {
  var count = 0
  for links in groups { count += failures(cells, links).count_ones() }
  count
}

// Sets the parity words to suit the payload words.
pub fn fill(edit cells: Cells) {
  start = payload_words * 8
  cells[start..].fill(0)

  // In the xor of all the groups, every parity word but the first cancels out.
  var first: u64 = 0
  for links in groups { first ^= failures(cells, links) }
  cells.store_le64(start, first)

  // That leaves each group in turn with one unknown word.
  for step in 1..group_count {
    cells.store_le64(start + step * 8, failures(cells, groups[step - 1]))
  }
}

// Returns a bit for each of a group's checks, which is set if it fails.
pub inline fn failures(cells: Cells, links: [Link]) -> u64 {
  var sum = odd_checks
  for link in links {
    sum ^= cells.load_le64(link.word * 8).rotate_right(link.turn)
  }

  sum
}
