// Chooses the threshold for a page's next read.
//
// The reads so far leave gaps of unread thresholds, and the next read splits one of those. That's
// what keeps a threshold from being read twice, whatever the floating-point estimates say.

import ../code/matrix { cell_count }
import ../flash { Threshold }
import ./reading { CellCount, Reading, best }
import ./valley { Valley, clear_failures }

// How far to move from a known read, as an offset. Each such move multiplies the odds by about 5.
const stride = 0.8

// A gap with fewer cells can't hide a valley, since the reads at its ends would have shown it.
const least_hiding_cells = cell_count / 32

// This many reads on one side of the valley mean that the search is creeping.
const creeping_reads = 3

// The thresholds strictly between two ends.
data Gap { low: End, high: End } where low.threshold + 1 < high.threshold

// A reading, or one that's imagined just outside the chip's range. It's clear if it's surely not
// nonsense.
data End { threshold: Int, ones: CellCount, is_clear: Bool = false }
  where if is_clear { 0 <= threshold <= 255 } else { -1 <= threshold <= 256 }

pub spec fn is_read(readings: [Reading], threshold: Int) -> Bool {
  any reading in readings { reading.threshold == threshold }
}

// Returns none only when every threshold has been read.
pub fn next_threshold(readings: [Reading], valley: Valley?) -> Threshold? {
  claim if result is some(next) { not is_read(readings, next) }
  claim if result is none {
    every threshold in 0..256 { is_read(readings, threshold) }
  }

  gaps = unread_gaps(readings)

  // An imagined end has every cell on one side, but a level may lie beyond the chip's range. Each
  // step toward that end then falls short, and halving gets there sooner.
  center = valley.map(known => known.center) else F64(cell_count / 2)
  outer = gaps.first_where(candidate => candidate.is_outermost() and candidate.holds(center))
  if readings.size >= creeping_reads and outer is some(gap) { return gap.threshold_at(0.5) }

  if valley is some(known) {
    gap = try gaps.max_by(candidate => candidate.gain(known))
    return gap.threshold_at(gap.share_at(known, gap.aim(known)))
  }

  // The checks say nothing yet, but the valley is usually where half of the cells read as ones.
  if gaps.first_where(candidate => candidate.hides_middle()) is some(gap) {
    return gap.threshold_at(gap.share_below(F64(cell_count / 2)))
  }

  // It wasn't there, so try the gap with the most room for one.
  gap = try gaps.max_by(candidate => candidate.width() * (candidate.cells() + 1))
  gap.threshold_at(0.5)
}

// Returns the threshold at the valley's bottom if there's a clear read on each side of that, and
// otherwise the best one that was read. A page is often repaired from two reads on opposite slopes,
// and if either were remembered, the next page would need two as well.
pub fn best_threshold(readings: [Reading], valley: Valley) -> Threshold {
  require not readings.is_empty()

  claim result == best(readings).threshold or any below in readings {
    any above in readings {
      are_around_bottom(readings, valley, below, above)
        and makes_sense(below)
        and makes_sense(above)
        and below.threshold <= result <= above.threshold
    }
  }

  gaps = unread_gaps(readings)
  gap = gaps.first_where(candidate => candidate.brackets(valley))
    else return best(readings).threshold
  u8(
    gap.low.threshold
      + (gap.share_at(valley, 0.0) * F64(gap.width())).round().to_int_clamped(0, gap.width())
  )
}

// Whether two reads are on opposite sides of the valley's bottom, with no other between them.
spec fn are_around_bottom(
  readings: [Reading],
  valley: Valley,
  below: Reading,
  above: Reading,
) -> Bool {
  F64(below.ones) <= valley.center <= F64(above.ones)
    and every other in readings { not (below.threshold < other.threshold < above.threshold) }
}

// Whether a read failed far fewer checks than the 2,016 that nonsense does.
spec fn makes_sense(taken: Reading) -> Bool { taken.failed_checks <= 1824 }

fn unread_gaps(readings: [Reading]) -> List<Gap> {
  claim every gap in result {
    gap.is_unread(readings) and gap.low.is_from(readings) and gap.high.is_from(readings)
  }

  claim if result.is_empty() {
    every threshold in 0..256 { is_read(readings, threshold) }
  }

  var gaps = List<Gap>()
  if gap_above(End { threshold: -1, ones: 0 }, readings) is some(gap) { gaps.push(gap) }
  for at, reading in readings {
    invariant if gaps.is_empty() {
      is_read(readings, 0) and every done in readings[..at] {
        done.threshold == 255 or is_read(readings, done.threshold + 1)
      }
    }

    if gap_above(End(reading), readings) is some(gap) { gaps.push(gap) }
  }

  // With no gaps, each threshold that was read leads on to the next.
  prove every threshold in 0..256 {
    if gaps.is_empty() { is_read(readings, threshold) }
  }

  gaps
}

fn gap_above(low: End, readings: [Reading]) -> Gap? {
  claim if result is some(gap) {
    gap.is_unread(readings) and gap.low == low and gap.high.is_from(readings)
  }

  claim if result is none { low.threshold >= 255 or is_read(readings, low.threshold + 1) }

  var high = End { threshold: 256, ones: cell_count }
  for reading in readings {
    if low.threshold < reading.threshold < high.threshold { high = End(reading) }
  }

  if low.threshold + 1 < high.threshold { Gap { low, high } } else { none }
}

fn End.new(reading: Reading) -> End {
  is_clear = reading.failed_checks <= clear_failures
  End { threshold: reading.threshold, ones: reading.ones, is_clear }
}

// Whether this end is one of the readings, unless it's an imagined one.
spec fn End.is_from(self, readings: [Reading]) -> Bool {
  @threshold is -1 | 256 or any reading in readings { self == End(reading) }
}

spec fn Gap.is_unread(self, readings: [Reading]) -> Bool {
  every reading in readings { not (@low.threshold < reading.threshold < @high.threshold) }
}

fn Gap.width(self) -> Int { @high.threshold - @low.threshold }

// Noise can give the higher end fewer ones, and the gap then counts as empty.
fn Gap.cells(self) -> Int { max(@high.ones - @low.ones, 0) }

fn Gap.is_outermost(self) -> Bool { @low.threshold == -1 or @high.threshold == 256 }

// Whether a read with this many ones would lie within the gap.
fn Gap.holds(self, ones: F64) -> Bool { F64(@low.ones) <= ones <= F64(@high.ones) }

fn Gap.hides_middle(self) -> Bool {
  @low.ones <= cell_count / 2 <= @high.ones and @cells() >= least_hiding_cells
}

// Nonsense looks the same however far off it is, so it can't help to place the bottom.
fn Gap.brackets(self, valley: Valley) -> Bool {
  @low.is_clear and @high.is_clear and @holds(valley.center)
}

// The offset that's nearest to the valley's bottom, while a stride clear of both ends.
fn Gap.aim(self, valley: Valley) -> F64 {
  (low, high) = (valley.offset(@low.ones) + stride, valley.offset(@high.ones) - stride)
  if low < high { F64(0).clamp(low, high) } else { (low + high) / 2.0 }
}

// How much a read at this gap's aim would tell about the data.
fn Gap.gain(self, valley: Valley) -> F64 {
  if @cells() == 0 { return 0.0 }
  (low, split, high) = (valley.offset(@low.ones), @aim(valley), valley.offset(@high.ones))
  doubt(low, high) - doubt(low, split) - doubt(split, high)
}

// The entropy of the cells between two offsets, in units that are the same all along a valley.
fn doubt(low: F64, high: F64) -> F64 {
  (charged, erased) = (high.exp() - low.exp(), (-low).exp() - (-high).exp())
  charged * (1.0 + erased / charged).ln() + erased * (1.0 + charged / erased).ln()
}

// How far across the gap an offset lies. Supposing that its cells are evenly spread falls short,
// since they thin out near the valley, and supposing that of its offsets goes too far. This is in
// between.
fn Gap.share_at(self, valley: Valley, offset: F64) -> F64 {
  if @cells() == 0 { return 0.5 }
  (low, high) = (valley.offset(@low.ones), valley.offset(@high.ones))
  (@share_below(valley.ones_at(offset)) + (offset - low) / (high - low)) / 2.0
}

// The share of the gap's cells that lie below a read with this many ones.
fn Gap.share_below(self, ones: F64) -> F64 { (ones - F64(@low.ones)) / F64(@cells()) }

// The unread threshold that's nearest to this share of the way across.
fn Gap.threshold_at(self, share: F64) -> Threshold {
  claim @low.threshold < result < @high.threshold

  u8(@low.threshold + (share * F64(@width())).round().to_int_clamped(1, @width() - 1))
}
