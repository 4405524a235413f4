// The state of one page's recovery, and the step that each read takes. `Reader.recover` runs one to
// its end, and a rescue takes turns among many.

import ./code/evidence
import ./code/matrix
import ./code/page
import ./flash { Address, Cells, Flash, Threshold }
import ./readlevels { Reader, Reading, Reason, Recovered }
import ./search/steering
import ./search/valley

// It can be left between any two reads and carried on later.
pub type Recovery {
  pub readonly address: Address,
  pub readonly age_days: u32,
  pub readonly budget: Size,
  pub readonly stage: Stage,
  pub readonly readings: List<Reading> = [],
}
  claim @reads() <= @budget and @reads() <= 256
  claim @readings.all_distinct(taken => Int(taken.threshold))
  claim match @stage {
    :unfinished(search) => @readings.size < @budget and search.follows(@readings)
    :failed(:budget_spent) => @readings.size == @budget
    :failed(:every_threshold_tried) => every tried: Threshold { steering.is_read(@readings, tried) }
    :failed(:flash_fault) | :succeeded => true
  }

// Only a recovery that's unfinished holds any cells.
pub type Stage = unfinished(Search) | succeeded | failed(Reason)

// `snapshots` has the cells behind each reading. There's no `next_threshold` for the first read,
// which goes by what's remembered when it's made.
pub type Search { snapshots: List<Cells> = [], next_threshold: Threshold? = none }

spec fn Search.follows(self, readings: [Reading]) -> Bool {
  @snapshots.size == readings.size and match @next_threshold {
    some(next) => not readings.is_empty() and not steering.is_read(readings, next)
    none => readings.is_empty()
  }
}

pub fn Recovery.new(address: Address, age_days: u32, budget: Size) -> Recovery {
  stage: Stage = if budget == 0 { :failed(:budget_spent) } else { :unfinished(Search {}) }
  Recovery { address, age_days, budget, stage }
}

// A fault is a read too, though it leaves no reading.
pub spec fn Recovery.reads(self) -> Int { @readings.size + Int(@stage is :failed(:flash_fault)) }

// Makes an unfinished recovery's next read, and returns the page if that brings it back.
pub fn Recovery.advance(edit self, edit reader: Reader) -> Recovered? uses Flash {
  require @stage is :unfinished(_)

  :unfinished(search) = edit @stage else never
  threshold = search.next_threshold else reader.memory.suggest(@age_days)

  // There are only 256 thresholds to read.
  spec thresholds = @readings.map(taken => taken.threshold) + [threshold]
  proof pigeonhole_in_range(thresholds, tried => Int(tried), 0, 256)

  latest = search.snapshots.size
  search.snapshots.push([0; matrix.page_bytes])
  if Flash.read(@address, threshold, edit search.snapshots[latest]) is :fault {
    @stage = :failed(:flash_fault)
    return none
  }

  @readings.push(Reading(threshold, search.snapshots[latest]))
  estimate = valley.estimate(@readings)
  if estimate is some(found)
      and reader.repairer.repair(@address, found, @readings, search.snapshots) is some(cells)
      and evidence.bears_out(search.snapshots[latest], cells)
      and page.verified_data(@address, cells) is some(data) {
    best = steering.best_threshold(@readings, found)
    reader.memory.remember(@age_days, best)
    @stage = :succeeded
    return Recovered { data, threshold: best, readings: @readings }
  }

  search.next_threshold = steering.next_threshold(@readings, estimate)
  if search.next_threshold is none {
    @stage = :failed(:every_threshold_tried)
  } else if @readings.size == @budget {
    @stage = :failed(:budget_spent)
  }

  none
}
