import random
import /test/support/pages { valid_cells }
import /test/support/plain

// Returns a valid page, and a copy with about this many cells wrong.
fn damaged(wrong: Int, seed: Int) -> (Cells, Cells) {
  valid = valid_cells(seed)
  var sensed = valid, rng = random.new(seed)
  for _ in 0..wrong { plain.flip(edit sensed, rng.below(matrix.cell_count)) }
  (valid, sensed)
}

test "one wrong cell is repaired in any word" {
  (valid, _) = damaged(0, 1)
  for word in 0..matrix.word_count {
    var sensed = copy valid
    plain.flip(edit sensed, word * 64 + word % 64)
    expect repair(sensed) == valid
  }
}

test "nine in ten pages with 50 wrong cells are repaired" {
  pages = List.filled_by(100, seed => damaged(50, seed))
  expect pages.count(((valid, sensed)) => repair(sensed) == valid) >= 90
}

test "a page is either repaired exactly or given up on" (wrong: u8, seed: Int) {
  (valid, sensed) = damaged(wrong, seed)
  if repair(sensed) is some(cells) { expect cells == valid }
}

expect repair(damaged(600, 1).1) is none
