// Recovers faded flash pages, by counting the parity checks that fail at different read thresholds
// and steering toward the best one.
//
// Store each page as `encode` makes it. To read it, provide the Flash port and call
// `Reader.recover`. To share your reads among many pages, see rescue.stet.

pub module

import ./code/evidence
import ./code/matrix
import ./code/page
import ./flash { Address, Cells, Flash, Threshold }
import ./recovery { Recovery }
import ./repair { Repairer }
import ./search/memory { are_similar }
import ./search/reading
import ./search/steering
import ./search/valley

// The size of a page's data.
pub const data_bytes = page.data_bytes

// How many parity checks a page has. A read of nonsense fails about half of them.
pub const check_count = matrix.check_count

pub type Memory = memory.Memory
pub type Reading = reading.Reading
pub type CellCount = reading.CellCount
pub type CheckCount = reading.CheckCount

// A good page. `readings` has each read in order, and `threshold` is the best that they point to.
pub data Recovered { data: List<u8>, threshold: Threshold, readings: List<Reading> }

pub data Unrecovered { reason: Reason, readings: List<Reading> }
pub type Reason = budget_spent | every_threshold_tried | flash_fault

Unrecovered is Shown {
  fn text(self) -> Text {
    reads = @readings.size.with_noun("read", "reads")
    match @reason {
      :budget_spent => "the page wasn't recovered within its budget of {reads}"
      :every_threshold_tried => "the page wasn't recovered, though every threshold was tried"
      :flash_fault => "the flash reported a fault after {reads}"
    }
  }
}

// Returns the cells to store for a page. They can only be recovered from the same address.
pub fn encode(address: Address, data: [u8]) -> Cells {
  require data.size == data_bytes

  claim result == page.encode(address, data)

  page.encode(address, data)
}

// Reads the pages of one card. It holds about 250 KB of working memory, so keep it for the next
// page.
pub type Reader { pub memory: Memory, internal repairer: Repairer }

pub fn Reader.new(usual_threshold: Threshold) -> Reader {
  Reader { memory: Memory(usual_threshold), repairer: Repairer() }
}

// Reads a page until it can be repaired, but at most `budget` times in all, and remembers its best
// threshold for other pages of its age.
pub fn Reader.recover(edit self, address: Address, age_days: u32, budget: Size) -> Recovered
    fails Unrecovered uses Flash {
  // It reads only this page, never twice at one threshold, and never beyond the budget.
  claim before Flash.read(asked, _, _) { asked == address }
  claim before Flash.read(_, chosen, _) { not Flash.read(threshold: chosen) called }
  claim Flash.read.calls.size <= budget

  // It only gives up for a reason that's true, and a fault is always the end.
  claim if fails Unrecovered { reason: :budget_spent, .. } { Flash.read.calls.size == budget }
  claim if fails Unrecovered { reason: :every_threshold_tried, .. } {
    every tried: Threshold { Flash.read(threshold: tried) called }
  }

  claim (fails Unrecovered { reason: :flash_fault, .. }) == (Flash.read returned :fault)
  claim before Flash.read(_, _, _) { Flash.read never returned :fault }

  // Whether or not it succeeds, it reports each read that the flash completed.
  claim if succeeds { are_the_reads(result.readings) }
  claim if fails failure { are_the_reads(failure.readings) }

  // What it returns came from cells whose parity and checksum both passed, and which its latest
  // read bears out.
  claim if succeeds {
    last page.verified_data(address, cells) returned some(verified)
      and verified == result.data
      and is_borne_out(address, cells)
  }

  // A read that needs no repair is never refused.
  claim every Flash.read(_, _, cells) returned outcome {
    if outcome is :done and page.verified_data(address, cells) is some(intact) {
      succeeds and result.data == intact
    }
  }

  // It starts where the memory suggests, and only a success changes that, for similar ages alone.
  claim before Flash.read(_, chosen, _) {
    Flash.read called or chosen == (old @memory).suggest(age_days)
  }

  claim if fails { identical(@memory, old @memory) }
  claim if succeeds {
    every age: u32 {
      @memory.get(age)
        == if are_similar(age, age_days) { some(result.threshold) } else { (old @memory).get(age) }
    }
  }

  // The threshold that it reports and remembers is the best for the valley that all its reads show.
  claim if succeeds {
    valley.estimate(result.readings) is some(found)
      and result.threshold == steering.best_threshold(result.readings, found)
  }

  var recovery = Recovery(address, age_days, budget)
  loop {
    decreases budget - recovery.reads()

    // The readings have just the thresholds that were read.
    invariant recovery.stage is :failed(:flash_fault) or every tried: Threshold {
      (Flash.read(threshold: tried) called) == steering.is_read(recovery.readings, tried)
    }

    invariant are_the_reads(recovery.readings)
    invariant (recovery.stage is :failed(:flash_fault)) == (Flash.read returned :fault)

    if recovery.stage is :failed(reason) {
      fail Unrecovered { reason, readings: recovery.readings }
    }

    if recovery.advance(edit self) is some(recovered) { return recovered }
  }
}

// Whether a page's latest read was completed, and bears these cells out.
internal spec fn is_borne_out(address: Address, cells: Cells) -> Bool {
  last Flash.read(address, _, sensed) returned :done and evidence.bears_out(sensed, cells)
}

// Whether there's one reading for each read that wasn't a fault, in order, and each is of the cells
// that the flash gave.
spec fn are_the_reads(readings: [Reading]) -> Bool {
  calls = Flash.read.calls
  readings.size == calls.size - Int(Flash.read returned :fault)
    and (every at, taken in readings { taken.threshold == calls[at].args.threshold })
    and every Flash.read(_, threshold, cells) returned outcome {
      outcome is :fault or readings.has(Reading(threshold, cells))
    }
}
