// Estimates the valley between the two charge levels, from the checks that each read failed.
//
// A place is measured by how many cells lie below it, so nothing here depends on a chip's voltages.
// Near the valley, each level's tail falls off about exponentially. So at an *offset* of x from the
// bottom, `floor / 2 * exp(x)` charged cells are misread, and `floor / 2 * exp(-x)` erased ones.
// That makes `floor * cosh(x)` errors in all, and `floor * sinh(x)` more ones than at the bottom.

import math { pi }
import ../code/matrix { cell_count, check_count }
import ./reading { Reading, best }

// Nonsense fails half of the checks, give or take `check_noise`.
const nonsense_failures = F64(check_count / 2)
const check_noise = 32

// A read that fails more than this can't be told from nonsense. About 4% of its cells are wrong.
const faint_failures = check_count / 2 - 4 * check_noise

// Nonsense gets down to `faint_failures` by luck now and then, but not to this.
pub const clear_failures = check_count / 2 - 6 * check_noise

const cells_per_check = F64(matrix.groups.sum(links => links.size)) / F64(matrix.group_count)

// Scrambled data puts the valley within about this many cells of the page's middle.
const balance_noise = 150.0

const candidate_count = 15

// A read at the very bottom would find `center` ones, and get `floor` cells wrong.
pub data Valley { center: F64, floor: F64 }

// Returns the valley that best explains the readings, or none if they're all nonsense.
pub fn estimate(readings: [Reading]) -> Valley? {
  require not readings.is_empty()

  claim if readings.any(taken => taken.failed_checks <= clear_failures) { result is not none }

  nearest = best(readings)
  if nearest.failed_checks > faint_failures { return none }

  // The valleys that would give the best reading its errors lie on a half circle around it. At
  // least one error is supposed, since a floor of 0 would make every offset infinite.
  errors = max(errors_behind(nearest.failed_checks), 1.0)
  candidates = List.filled_by(candidate_count, at => {
    angle = pi * (F64(at) + 0.5) / F64(candidate_count)
    Valley { center: F64(nearest.ones) + errors * angle.cos(), floor: errors * angle.sin() }
  })

  likeliest = try candidates.min_by(candidate => candidate.misfit(readings) + candidate.imbalance())
  is_believable = nearest.failed_checks <= clear_failures or likeliest.beats_luck(readings)
  if is_believable { likeliest } else { none }
}

// How far above the bottom a read with this many ones was.
pub fn Valley.offset(self, ones: Int) -> F64 { ((F64(ones) - @center) / @floor).asinh() }

pub fn Valley.ones_at(self, offset: F64) -> F64 { @center + @floor * offset.sinh() }

fn Valley.misfit(self, readings: [Reading]) -> F64 {
  math.sum_of(readings, taken => {
    surprise(taken.failed_checks, failures_from(@floor.hypot(F64(taken.ones) - @center)))
  })
}

// One reading can't say which side the valley is on, so the middle of the page is favored. The log
// keeps that mild, and lets the failed checks overrule it if the data is lopsided after all.
fn Valley.imbalance(self) -> F64 {
  2.0 * (1.0 + ((@center - F64(cell_count / 2)) / balance_noise).powi(2)).ln()
}

// A faint valley is dropped if the reads around it don't bear it out, or one lucky read would draw
// the whole budget to the wrong place.
fn Valley.beats_luck(self, readings: [Reading]) -> Bool {
  as_nonsense = math.sum_of(readings, taken => surprise(taken.failed_checks, nonsense_failures))
  as_nonsense - @misfit(readings) >= surprise(faint_failures, nonsense_failures)
}

fn surprise(failed_checks: Int, expected: F64) -> F64 {
  ((F64(failed_checks) - expected) / F64(check_noise)).powi(2)
}

// How many checks this many wrong cells fail on average. A check fails if it has an odd number.
fn failures_from(errors: F64) -> F64 {
  agreement = max(1.0 - 2.0 * errors / F64(cell_count), 0.0)
  nonsense_failures * (1.0 - agreement.pow(cells_per_check))
}

// The inverse of `failures_from`.
fn errors_behind(failed_checks: Int) -> F64 {
  agreement = (1.0 - F64(failed_checks) / nonsense_failures).pow(1.0 / cells_per_check)
  F64(cell_count) / 2.0 * (1.0 - agreement)
}
