import /test/support/plain
import ./samples { read_after, written }

fn combined(readings: [Reading], snapshots: [Cells]) -> Confidences {
  var confidences = [[i8(0); 64]; word_count]
  combine(valley.estimate(readings) else panic("no valley"), readings, snapshots, edit confidences)
  confidences
}

test "three reads repair a page that none of them can alone" {
  (readings, snapshots) = read_after(2800, [95, 91, 99])
  var repairer = decoder.Decoder()
  for at in 0..3 {
    expect repairer.repair(combined([readings[at]], [snapshots[at]])) is none
  }

  expect repairer.repair(combined(readings, snapshots)) == written
}

test "cells are wrong about as often as their confidence says" {
  (readings, snapshots) = read_after(3650, [94, 86, 102, 90, 98])
  confidences = combined(readings, snapshots)
  is_weak = each(true, false)
  var predicted = 0.0, wrong = 0.0
  for cell in 0..cell_count {
    confidence = confidences[cell / 64][cell % 64]
    if (confidence.abs() < 8) != is_weak { continue }
    predicted += 1.0 / (1.0 + (F64(confidence.abs()) / 4.0).exp())
    if (confidence < 0) != plain.is_one(written, cell) { wrong += 1.0 }
  }

  expect wrong / 2.0 < predicted < wrong * 2.0
}

test "a revised confidence is the odds that its cells show in the guess" {
  // Every fourth cell is guessed to be a one in the first half of the page, and none in the second.
  var guess = [u8(0); 4608], confidences = [[i8(-5); 64]; word_count]
  guess[..2304].fill(0x11)
  confidences[..288].fill([27; 64])
  revise(guess, edit confidences)
  expect confidences[..288].all(lanes => lanes == [4; 64])  // 4 * ln(3) is 4.4.
  expect confidences[288..].all(lanes => lanes == [27; 64])
}

test "confidences stay in the decoder's range when reads contradict each other" (
  others: List<Reading>,
) {
  readings = [Reading { threshold: 0, failed_checks: 4, ones: 18_000 }] + others
  snapshots = List.filled_by(readings.size, seed => plain.random_cells(seed))
  for lanes in combined(readings, snapshots) {
    expect lanes.all(confidence => confidence.abs() <= 27)
  }
}

test "confidences stay in that range even if the valley is upside down, or no number at all" {
  (readings, _) = read_after(3650, [94, 86, 102])
  snapshots = List.filled_by(3, seed => plain.random_cells(seed))
  valley = Valley { center: each(18_432.0, 18_000.0), floor: each(-500.0, -1.0, 0.0, 0.0 / 0.0) }
  var confidences = [[i8(0); 64]; word_count]
  combine(valley, readings, snapshots, edit confidences)
  expect confidences.all(lanes => lanes.all(confidence => confidence.abs() <= 27))
}
