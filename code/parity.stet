// Counts a page's failed parity checks, and sets its parity cells so that none fail.

import ./matrix { Cells, Link, group_count, groups, is_one, odd_checks, payload_words }

// A bit for each check, which is set if it fails.
pub type Failures = [u64; group_count]

// Check k of a group needs an odd number of ones if k is odd, and otherwise an even number.
pub spec fn check_fails(cells: Cells, links: [Link], k: Int) -> Bool {
  links.count(link => is_one(cells, link.word, (k + link.turn) % 64)) % 2 != k % 2
}

pub spec fn passes_every_check(cells: Cells) -> Bool {
  every links in groups { failed_in_group(cells, links) == 0 }
}

pub spec fn failed_in_group(cells: Cells, links: [Link]) -> Int {
  claim 0 <= result <= 64

  range_list(0, 64).count(k => check_fails(cells, links, k))
}

pub simd fn failed_checks(cells: Cells) -> Int {
  claim result == groups.sum(links => failed_in_group(cells, links))
  claim (result == 0) == passes_every_check(cells)

  var count = 0
  for at, links in groups {
    invariant count == groups[..at].sum(done => failed_in_group(cells, done))
    invariant count >= 0
      and (count == 0) == every done in groups[..at] { failed_in_group(cells, done) == 0 }

    failed = failures(cells, links)
    proof ones_are_counted(failed)
    prove failed.count_ones() == failed_in_group(cells, links)
    count += failed.count_ones()
  }

  count
}

// Sets the parity words to suit the payload words.
pub fn fill(edit cells: Cells) {
  claim cells[..payload_words * 8] == (old cells)[..payload_words * 8]

  start = payload_words * 8
  cells[start..].fill(0)

  // In the xor of all the groups, every parity word but the first cancels out.
  var first: u64 = 0
  for links in groups { first ^= failures(cells, links) }
  cells.store_le64(start, first)

  // That leaves each group in turn with one unknown word.
  for step in 1..group_count {
    cells.store_le64(start + step * 8, failures(cells, groups[step - 1]))
  }
}

pub inline fn all_failures(cells: Cells) -> Failures {
  var all: Failures = [0; group_count]
  for group, links in groups { all[group] = failures(cells, links) }
  all
}

// Returns a bit for each of a group's checks, which is set if it fails.
pub inline fn failures(cells: Cells, links: [Link]) -> u64 {
  claim every k in 0..64 { has_bit(result, k) == check_fails(cells, links, k) }

  var sum = odd_checks
  for at, link in links {
    invariant every k in 0..64 { has_bit(sum, k) == check_fails(cells, links[..at], k) }

    proof matrix.word_has_cells(cells, link.word)
    proof xor_of_rotated(sum, cells.load_le64(link.word * 8), link.turn)
    sum ^= cells.load_le64(link.word * 8).rotate_right(link.turn)
  }

  sum
}

pub proof fn ones_are_counted(bits: u64) {
  claim bits.count_ones() == range_list(0, 64).count(k => has_bit(bits, k))
}

proof fn xor_of_rotated(sum: u64, bits: u64, turn: Int) {
  require 0 <= turn < 64
  claim every k in 0..64 {
    has_bit(sum ^ bits.rotate_right(turn), k) == (has_bit(sum, k) != has_bit(bits, (k + turn) % 64))
  }
}
