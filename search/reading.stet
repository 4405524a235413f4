// What one read says about its threshold, without knowing the data.

import ../code/matrix { Cells, cell_count, check_count, word_count }
import ../code/parity
import ../flash { Threshold }

pub type CheckCount = Int where 0 <= it <= check_count
pub type CellCount = Int where 0 <= it <= cell_count

// `ones` is the number of cells whose voltage was below the threshold.
pub data Reading { threshold: Threshold, failed_checks: CheckCount, ones: CellCount }

pub simd fn Reading.new(threshold: Threshold, cells: Cells) -> Reading {
  claim never panics
  claim result.threshold == threshold and result.failed_checks == parity.failed_checks(cells)
  claim result.ones == range_list(0, word_count).sum(word => ones_in_word(cells, word))

  var ones = 0
  for word in 0..word_count {
    proof matrix.word_has_cells(cells, word)
    proof parity.ones_are_counted(cells.load_le64(word * 8))
    prove cells.load_le64(word * 8).count_ones() == ones_in_word(cells, word)
    ones += cells.load_le64(word * 8).count_ones()
  }

  Reading { threshold, failed_checks: parity.failed_checks(cells), ones }
}

spec fn ones_in_word(cells: Cells, word: Int) -> Int {
  range_list(0, 64).count(k => matrix.is_one(cells, word, k))
}

// Returns the reading that failed the fewest checks, or the earliest of those that tie.
pub fn best(readings: [Reading]) -> Reading {
  require not readings.is_empty()

  claim readings.has(result)
  claim every other in readings { result.failed_checks <= other.failed_checks }

  readings[find_best(readings)]
}

// Returns the position of that reading.
pub fn find_best(readings: [Reading]) -> Size {
  require not readings.is_empty()

  claim result < readings.size

  readings.find_min_by(reading => reading.failed_checks) else panic("there's at least one reading")
}
