// A simulated camera card, whose pages fade as the days pass.
//
// The voltages of a page's cells form two bell curves, one erased and one charged. Each time that
// the page's age doubles, the charged one sinks and both spread. The numbers are made up, to give a
// card that needs rescuing within a year and is near its end after ten.

pub module

import random
import ./code/matrix { word_count }
import ./flash { Address, Cells, Flash, Threshold }

// Halfway between the levels of a new page.
pub const usual_threshold: Threshold = 128

// How a card behaves. Voltages are in steps of the threshold, and spreads are standard deviations.
pub data Physics {
  erased: Level = Level { voltage: 64.0, spread: 12.0, drift: 0.0, widening: 0.1 },
  charged: Level = Level { voltage: 192.0, spread: 10.0, drift: -5.5, widening: 0.45 },

  // The spread of the pace at which pages fade, as a share of the usual pace.
  page_variation: F64 = 0.02,

  // The spread of a cell's voltage from one read to the next.
  read_noise: F64 = 1.0,
}

// A level when it's new, and what each doubling of its age adds to its voltage and its spread.
pub data Level { voltage: F64, spread: F64, drift: F64, widening: F64 }

pub type Card {
  physics: Physics,
  rng: random.Rng,
  pages: Map<Address, StoredPage> = Map(),
  today: Int = 0,
}

// The seed decides where each cell lies on its curve, so the same cells are weak in every read.
type StoredPage { cells: Cells, day_written: Int, seed: u64 }

// Cards with the same seed give the same answers to the same calls.
pub fn Card.new(seed: Int, physics: Physics = Physics {}) -> Card {
  Card { physics, rng: random.new(seed) }
}

// Stores a page at full charge, in place of any that was there.
pub fn Card.write(edit self, address: Address, cells: Cells) {
  @pages[address] = StoredPage { cells, day_written: @today, seed: @rng.next() }
}

pub fn Card.leave_in_drawer(edit self, days: u32) { @today += days }

pub Card is Flash {
  // It's a fault to read a page that was never written.
  fn read(edit self, address: Address, threshold: Threshold, edit cells: Cells) -> Flash.read {
    page = @pages.get(address) else return :fault
    var nature = random.new(page.seed)
    pace = 1.0 + @physics.page_variation * nature.normal()
    doublings = pace * F64(1 + @today - page.day_written).log2()
    levels = [@physics.charged.after(doublings), @physics.erased.after(doublings)]

    for word in 0..word_count {
      written = page.cells.load_le64(word * 8)
      var sensed: u64 = 0
      for k in 0..64 {
        (middle, spread) = levels[Int((written >> k) & 1)]
        voltage = middle + spread * nature.normal() + @physics.read_noise * @rng.normal()
        sensed |= u64(voltage < F64(threshold)) << k
      }

      cells.store_le64(word * 8, sensed)
    }

    :done
  }
}

// Returns the level's voltage and spread.
fn Level.after(self, doublings: F64) -> (F64, F64) {
  (@voltage + @drift * doublings, @spread + @widening * doublings)
}
