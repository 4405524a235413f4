// Spots cells that look stuck, from patterns that scrambled data almost never has.

import masks
import ./matrix { Cells, word_count }

// A bit for each cell of a page, which is set if it looks stuck.
pub type Mask = [u64; word_count]

// Random bytes differ from their neighbors in about 32 of a word's bits, and stuck ones only by
// noise.
const most_changes = 12

// Returns none if no cell looks stuck.
pub simd fn suspects(sensed: Cells) -> Mask? {
  var mask: Mask = [stuck_lines(sensed); word_count]
  for word in 0..word_count {
    bits = sensed.load_le64(word * 8)
    if (bits ^ bits.rotate_left(8)).count_ones() <= most_changes { mask[word] = u64.max_value() }
  }

  if mask.any(bits => bits != 0) { mask } else { none }
}

// Returns the bits that are the same in over two thirds of the words, as on a broken bus line.
inline fn stuck_lines(sensed: Cells) -> u64 {
  var ones = [u16(0); 64]
  for word in 0..word_count {
    bits = sensed.load_le64(word * 8)
    for k in 0..64 { ones[k] += u16((bits >> k) & 1) }
  }

  masks.bitmask_x64(k => not (word_count / 3 <= ones[k] <= 2 * word_count / 3))
}
