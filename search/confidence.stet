// Combines several reads of a page into a confidence for each cell.
//
// The reads cut the cells into bands. One that lies deep in the valley holds about as many erased
// cells as charged ones, so its cells are weak, and one far up a slope holds nearly all of one
// kind.

import ../code/decoder { Confidences, max_confidence }
import ../code/matrix { Cells, cell_count, word_count }
import ./reading { Reading }
import ./valley { Valley }

// Each snapshot has the cells that were sensed for the reading in the same position.
pub fn combine(
  valley: Valley,
  readings: [Reading],
  snapshots: [Cells],
  edit confidences: Confidences,
) {
  require not readings.is_empty(), snapshots.size == readings.size

  order = List.filled_by(readings.size, at => at).sorted_by(at => readings[at].ones)
  edges = [0] + order.map(at => Int(readings[at].ones)) + [cell_count]
  bands = List.filled_by(edges.size - 1, at => band_confidence(valley, edges[at], edges[at + 1]))

  // A cell starts in the lowest band, and climbs by a step for each read that it was above. If
  // noise made its reads disagree, it ends up between two bands, and so is still within their
  // range.
  confidences.fill([bands[0]; 64])
  for rank, at in order {
    raise_zeros(snapshots[at], bands[rank + 1] - bands[rank], edit confidences)
  }
}

// Between the offsets a and b, the odds that a cell is a charged one come to exactly `exp(a + b)`.
fn band_confidence(valley: Valley, low_ones: Int, high_ones: Int) -> i8 {
  log_odds = valley.offset(low_ones) + valley.offset(high_ones)
  i8((4.0 * log_odds).round().to_int_clamped(-max_confidence, max_confidence))
}

simd fn raise_zeros(cells: Cells, step: i8, edit confidences: Confidences) {
  for word in 0..word_count {
    bits = cells.load_le64(word * 8)
    var steps = [i8(0); 64]
    for k in 0..64 {
      steps[k] = if ((bits >> k) & 1) == 0 { step } else { 0 }
    }

    for k in 0..64 { confidences[word][k] = confidences[word][k] +% steps[k] }
  }
}
