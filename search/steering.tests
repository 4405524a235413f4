import ./samples { read_after }

fn next_after(readings: [Reading]) -> Threshold? {
  next_threshold(readings, valley.estimate(readings))
}

test "six reads get to the bottom of the valley from anywhere" {
  var thresholds: List<Threshold> = [each(u8(0), 64, 90, 128, 255)], readings = List<Reading>()
  for _ in 0..6 {
    readings = read_after(1825, thresholds).0
    thresholds.push(next_after(readings) else panic("no threshold"))
  }

  // After five years, the card's two curves cross at 96.
  expect 93 <= reading.best(readings).threshold <= 99
}

test "each threshold is chosen exactly once, whatever the reads find" (
  first: Reading,
  rest: [Reading; 3],
) {
  var readings: List<Reading> = [first]
  for at in 1..256 {
    threshold = next_after(readings) else panic("it stopped early")
    readings.push(Reading { ..rest[at % 3], threshold })
  }

  expect Set.of(readings.map(taken => taken.threshold)).size == 256
  expect next_after(readings) is none
}

test "the best threshold lies between reads on opposite slopes, but never beyond the reads" {
  (thresholds, low, high) =
    each(([u8(90), 102], 94, 98), ([u8(128), 90], 90, 90), ([u8(88), 90], 90, 90))
  (readings, _) = read_after(1825, thresholds)
  expect low <= best_threshold(readings, valley.estimate(readings) else panic("no valley")) <= high
}
