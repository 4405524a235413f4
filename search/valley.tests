import /test/support/plain
import ./samples { read_after, written }

test "failed checks tell how many cells are wrong, to within 15%" {
  (readings, snapshots) = read_after(1825, [each(u8(90), 96, 102)])
  wrong = F64(plain.differences(snapshots[0], written))
  expect (errors_behind(readings[0].failed_checks) - wrong).abs() < 0.15 * wrong
}

test "nonsense shows no valley, even if every cell reads the same" {
  (readings, _) = read_after(1825, [0, 64, 128, 255])
  expect estimate(readings) is none
}

test "a read on each slope finds the bottom that lies between them" {
  (slopes, _) = read_after(3650, [88, 100], seed: each(0..5))
  valley = estimate(slopes) else panic("no valley")
  expect (valley.center - 18_432.0).abs() < 300.0
  expect 400.0 < valley.floor < 800.0
}

test "failed checks overrule the guess that the data is balanced" {
  actual = Valley { center: 9000.0, floor: 500.0 }
  readings = [-1.2, 0.4, 1.2].map(offset => {
    failed_checks = failures_from(500.0 * offset.cosh()).to_int_clamped(0, check_count)
    Reading {
      threshold: 0,
      failed_checks,
      ones: actual.ones_at(offset).to_int_clamped(0, cell_count),
    }
  })

  valley = estimate(readings) else panic("no valley")
  expect (valley.center - 9000.0).abs() < 60.0 and (valley.floor - 500.0).abs() < 60.0
}

test "offsets are finite, however odd the readings" (first: Reading, rest: List<Reading>) {
  if estimate([first] + rest) is some(valley) {
    expect valley.offset(0).is_finite() and valley.offset(cell_count).is_finite()
    expect valley.offset(0) < valley.offset(cell_count)
  }
}

test "a valley that one lucky read suggested is dropped when its neighbors are nonsense" {
  readings = [
    Reading { threshold: 128, failed_checks: 1882, ones: 15_888 },
    Reading { threshold: 130, failed_checks: 2006, ones: 17_672 },
    Reading { threshold: 127, failed_checks: 2003, ones: 14_975 },
    Reading { threshold: 129, failed_checks: 2039, ones: 16_728 },
  ]

  expect estimate(readings[..1]) is not none
  expect estimate(readings) is none
}

test "a read that passes every check shows a valley, whatever the others say" (
  others: List<Reading>,
) {
  expect estimate(others + [Reading { threshold: 0, failed_checks: 0, ones: 18_432 }]) is not none
}
