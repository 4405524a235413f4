// Simulated cards for the tests, and for the programs that the scripts run.

import readlevels { Reading, encode }
import readlevels/card { Card, Level, Physics }
import readlevels/flash { Address, Cells, Flash, Threshold }
import ./pages { photo, random_photo }
import ./plain

// A good page holds `photo`, and a random one the `random_photo` of its address. A misplaced page
// was encoded for another address, and reading an unwritten one is a fault.
pub type Content = good | random | misplaced | erased | unwritten | exactly(Cells)

// A card that has had these pages, from address 0 on, for this many days.
pub fn card_of(
  contents: [Content],
  days: u32 = 0,
  seed: Int = 1,
  physics: Physics = Physics {},
) -> Card {
  var written = Card(seed, physics)
  for at, content in contents {
    address = u64(at)
    match content {
      :good => written.write(address, encode(address, photo))
      :random => written.write(address, encode(address, random_photo(address)))
      :misplaced => written.write(address, encode(address + 1, photo))
      :erased => written.write(address, [0xff; 4608])
      :unwritten => {}
      :exactly(cells) => written.write(address, cells)
    }
  }

  written.leave_in_drawer(days)
  written
}

// A level that doesn't fade.
pub fn steady(voltage: F64, spread: F64) -> Level {
  Level { voltage, spread, drift: 0.0, widening: 0.0 }
}

// A card that notes its reads, and reports a fault for any more than `most_reads` of them.
pub data WatchedCard {
  source: Card,
  most_reads: Size? = none,

  // Each read that it was asked for, and what each one that it completed found.
  asked: List<(Address, Threshold)> = [],
  seen: List<Reading> = [],
}

pub WatchedCard is Flash {
  fn read(edit self, address: Address, threshold: Threshold, edit cells: Cells) -> Flash.read {
    @asked.push((address, threshold))
    if @most_reads == @seen.size { return :fault }
    outcome = with Flash = edit @source { Flash.read(address, threshold, edit cells) }
    if outcome is :done { @seen.push(Reading(threshold, cells)) }
    outcome
  }
}

// A card on which some cells of each page read as they're listed, at every threshold.
pub data StuckCard { source: Card, stuck: Map<Int, Bool> }

pub StuckCard is Flash {
  fn read(edit self, address: Address, threshold: Threshold, edit cells: Cells) -> Flash.read {
    outcome = with Flash = edit @source { Flash.read(address, threshold, edit cells) }
    for cell, value in @stuck { plain.force(edit cells, cell, value) }
    outcome
  }
}
