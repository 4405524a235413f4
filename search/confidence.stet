// Combines several reads of a page into a confidence for each cell.
//
// The reads cut the cells into bands. One that lies deep in the valley holds about as many erased
// cells as charged ones, so its cells are weak, and one far up a slope holds nearly all of one
// kind.

import ../code/decoder { Confidences, Lanes, are_within, max_confidence }
import ../code/exact
import ../code/matrix { Cells, cell_count, payload_words, word_count }
import ../code/stuck { Mask }
import ./reading { Reading }
import ./valley { Valley }

type Confidence = i8 where -max_confidence <= it <= max_confidence

// Each snapshot has the cells that were sensed for the reading in the same position.
pub fn combine(
  valley: Valley,
  readings: [Reading],
  snapshots: [Cells],
  edit confidences: Confidences,
) {
  require not readings.is_empty(), snapshots.size == readings.size

  claim are_within(confidences, -max_confidence, max_confidence)
  claim before exact.sum(a, b) { exact.fits(a + b) }

  order = List.filled_by(readings.size, at => at).sorted_by(at => readings[at].ones)
  edges = [0] + order.map(at => Int(readings[at].ones)) + [cell_count]
  bands = List.filled_by(edges.size - 1, at => band_confidence(valley, edges[at], edges[at + 1]))

  // A cell starts in the lowest band, and climbs by a step for each read that it was above. If
  // noise made its reads disagree, it ends up between two bands, and so is still within their
  // range.
  confidences.fill([bands[0]; 64])
  var highest = bands[0]
  for rank, at in order {
    invariant are_within(confidences, -max_confidence, highest)

    // The bands do rise, but this way the range doesn't rest on how floats are rounded.
    next = max(bands[rank + 1], highest)
    raise_zeros(snapshots[at], next - highest, edit confidences)
    highest = next
  }
}

// How many cells of one confidence were guessed to be zeros, and how many ones. Each starts at a
// half, so that their odds are always finite.
data Tally { zeros: F64 = 0.5, ones: F64 = 0.5 }

// Replaces each confidence with the odds that the cells which had it show in a guess at the page.
//
// `combine` supposes a symmetric valley with no stuck cells, and is too sure of some bands if
// that's wrong. Even a decoder that fails flips many of their wrong cells, which shows how sure to
// be.
pub fn revise(guess: Cells, edit confidences: Confidences) {
  claim are_within(confidences, -max_confidence, max_confidence)

  var tallies = [Tally {}; 256]
  for word in 0..word_count {
    bits = guess.load_le64(word * 8)
    for k in 0..64 {
      edit tally = tallies[Int(confidences[word][k]) + 128]
      if ((bits >> k) & 1) == 0 { tally.zeros += 1.0 } else { tally.ones += 1.0 }
    }
  }

  revised = tallies.map(tally => confidence_of((tally.zeros / tally.ones).ln()))
  for word in 0..word_count {
    for k in 0..64 {
      confidences[word][k] = revised[Int(confidences[word][k]) + 128]
    }
  }
}

// Weakens the parity, so that the payload's cells outweigh a run of wrong ones there.
pub fn doubt_parity(edit confidences: Confidences) {
  claim if are_within(old confidences, -max_confidence, max_confidence) {
    are_within(confidences, -max_confidence, max_confidence)
  }

  for word in payload_words..word_count {
    for k in 0..64 { confidences[word][k] /= 3 }
  }
}

// Takes away all confidence in these cells, so that their checks alone decide them.
pub simd fn ignore(mask: Mask, edit confidences: Confidences) {
  claim if are_within(old confidences, -max_confidence, max_confidence) {
    are_within(confidences, -max_confidence, max_confidence)
  }

  for word in 0..word_count {
    for k in 0..64 {
      if ((mask[word] >> k) & 1) == 1 { confidences[word][k] = 0 }
    }
  }
}

// Between the offsets a and b, the odds that a cell is a charged one come to exactly `exp(a + b)`.
fn band_confidence(valley: Valley, low_ones: Int, high_ones: Int) -> Confidence {
  confidence_of(valley.offset(low_ones) + valley.offset(high_ones))
}

fn confidence_of(log_odds: F64) -> Confidence {
  i8((4.0 * log_odds).round().to_int_clamped(-max_confidence, max_confidence))
}

simd fn raise_zeros(cells: Cells, step: i8, edit confidences: Confidences) {
  spec has_room = 0 <= step and are_within(old confidences, -128, 127 - step)

  claim before exact.sum(a, b) {
    if has_room { exact.fits(a + b) }
  }

  claim every word in 0..word_count { is_raised((old confidences)[word], step, confidences[word]) }

  for word in 0..word_count {
    invariant every done in 0..word { is_raised((old confidences)[done], step, confidences[done]) }
    invariant every later in word..word_count { confidences[later] == (old confidences)[later] }

    bits = cells.load_le64(word * 8)
    var steps = [i8(0); 64]
    for k in 0..64 {
      steps[k] = if ((bits >> k) & 1) == 0 { step } else { 0 }
    }

    for k in 0..64 {
      confidences[word][k] = exact.sum(confidences[word][k], steps[k])
    }
  }
}

// Whether each lane either stayed as it was or rose by the step.
spec fn is_raised(before: Lanes, step: i8, after: Lanes) -> Bool {
  every k in 0..64 { after[k] == before[k] or after[k] == before[k] +% step }
}
