// Remembers a good threshold for each band of ages.
//
// Charge leaks by about as much each time that a page's age doubles, so the bands double too: 0
// days, 1, 2 to 3, 4 to 7 and so on.

import ../flash { Threshold }

const band_count = 33

type Band = Int where 0 <= it < band_count

pub type Memory { usual: Threshold, by_band: [Threshold?; band_count] }

pub Memory is Equal

// Returns a memory that has learned nothing, and suggests the chip's usual threshold for every age.
pub fn Memory.new(usual: Threshold) -> Memory { Memory { usual, by_band: [none; band_count] } }

// Returns the threshold that was last remembered for pages of a similar age.
pub fn Memory.get(self, age_days: u32) -> Threshold? { @by_band[band_of(age_days)] }

// Returns where to read first. If nothing is remembered for this age, the nearest band that has a
// threshold stands in, or the younger of two that are equally near.
pub fn Memory.suggest(self, age_days: u32) -> Threshold {
  claim if @get(age_days) is some(known) { result == known }

  if @get(age_days) is some(known) { return known }
  band = band_of(age_days)
  for distance in 1..band_count {
    if @by_band.get(band - distance) is some(some(younger)) { return younger }
    if @by_band.get(band + distance) is some(some(older)) { return older }
  }

  @usual
}

pub fn Memory.remember(edit self, age_days: u32, threshold: Threshold) {
  claim every other: u32 {
    @get(other)
      == if are_similar(other, age_days) { some(threshold) } else { (old self).get(other) }
  }

  @by_band[band_of(age_days)] = threshold
}

pub spec fn are_similar(one_age: u32, other_age: u32) -> Bool {
  one_age.bit_width() == other_age.bit_width()
}

fn band_of(age_days: u32) -> Band { age_days.bit_width() }
