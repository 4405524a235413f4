// Decides whether a read is evidence that a page holds the cells that a repair found.
//
// A repair draws on earlier reads too, and the page may have been written again since those. Its
// old cells would still pass their parity and checksum.

import ./matrix { Cells, payload_words, word_count }

// With fewer, other cells could match by luck.
const least_witnesses = 64

// The parity is judged by itself, since even one changed bit of data changes about half of it.
pub simd fn bears_out(sensed: Cells, cells: Cells) -> Bool {
  claim if sensed == cells { result }

  bears_out_words(sensed, cells, 0, payload_words)
    and bears_out_words(sensed, cells, payload_words, word_count)
}

// A threshold that's too low reads few ones, but those are right, and one that's too high does the
// same for zeros. So either kind of cell will do.
inline fn bears_out_words(sensed: Cells, cells: Cells, from: Int, to: Int) -> Bool {
  require 0 <= from <= to <= word_count

  var ones = 0, wrong_ones = 0, wrong_zeros = 0
  for word in from..to {
    invariant if sensed == cells { wrong_ones == 0 and wrong_zeros == 0 }

    (seen, expected) = (sensed.load_le64(word * 8), cells.load_le64(word * 8))
    prove (seen & ~seen) == 0 and (~seen & seen) == 0 by bits
    ones += seen.count_ones()
    wrong_ones += (seen & ~expected).count_ones()
    wrong_zeros += (~seen & expected).count_ones()
  }

  zeros = (to - from) * 64 - ones
  are_convincing(ones, wrong_ones) or are_convincing(zeros, wrong_zeros)
}

inline fn are_convincing(witnesses: Int, wrong: Int) -> Bool {
  witnesses >= least_witnesses and wrong * 8 <= witnesses
}
