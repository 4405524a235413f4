// Rescues many pages a little at a time, so that hopeless ones don't eat the reads that easier ones
// need.
//
// List the pages in a `Rescue`, and call `run` with as many reads as you can spare, as often as you
// like.

pub module

import ./code/matrix
import ./flash { Address, Flash }
import ./readlevels { Reader, Reading, Reason, Recovered, Recovery }

const reads_per_round = 8

// 95% of a page's cells, rounded up.
const least_blank_ones = (matrix.cell_count * 95).ceil_div(100)

pub data Page { address: Address, age_days: u32 }

// A good page, with all that a single recovery returns.
pub data Rescued { address: Address, recovered: Recovered }

// A page looks blank if its first read didn't bring it back, and was nearly all ones. It's then set
// aside until `try_blank_pages` is called.
pub type State = waiting | back | lost(Reason) | looks_blank

// `readings` has each read of the page that the flash completed, in order.
pub data Progress { state: State, readings: List<Reading> }

// How many pages are in each state.
pub data Counts { waiting: Size, back: Size, lost: Size, looks_blank: Size }

pub data ListedTwice { address: Address }

ListedTwice is Shown {
  fn text(self) -> Text { "page {@address} is listed twice" }
}

// It's unique, since a copy would repeat this one's reads and hand its pages over again.
pub unique type Rescue {
  entries: Map<Address, Entry> = Map(),

  // The next turn of each page that's waiting.
  queue: Heap<Turn> = Heap(),

  // The pages that look blank.
  set_aside: List<Address> = [],

  back_count: Size = 0,
  lost_count: Size = 0,

  // The reads of all runs so far, including faults.
  pub readonly total_reads: Size = 0,
}

// `position` is the page's place in the caller's list.
type Entry { position: Size, recovery: Recovery, is_set_aside: Bool = false }

data Turn { round: Size, position: Size, address: Address }

// Starts a rescue in which each page may be read `budget` times, over all runs. It reads nothing.
pub fn Rescue.new(pages: [Page], budget: Size) -> Rescue fails ListedTwice {
  var rescue = Rescue {}
  for position, page in pages {
    if rescue.entries.has(page.address) { fail ListedTwice { address: page.address } }
    rescue.entries[page.address] = Entry {
      position,
      recovery: Recovery(page.address, page.age_days, budget),
    }

    rescue.place(page.address)
  }

  rescue
}

// Reads until the allowance is spent or no page is waiting, and hands over the pages that came
// back, in that order. The rescue doesn't keep their data.
pub fn Rescue.run(edit self, edit reader: Reader, allowance: Size) -> List<Rescued> uses Flash {
  var rescued = List<Rescued>()
  for _ in 0..allowance {
    Turn { address, .. } = @queue.pop(is_earlier) else break
    @total_reads += 1
    if @entries[address].read(edit reader) is some(recovered) {
      rescued.push(Rescued { address, recovered })
    }

    @place(address)
  }

  rescued
}

// Lets the pages that now look blank carry on from their first read, or loses them if that spent
// their budget. They're never set aside again.
pub fn Rescue.try_blank_pages(edit self) {
  for address in replace(edit @set_aside, []) {
    @entries[address].is_set_aside = false
    @place(address)
  }
}

// Returns none if the page wasn't listed.
pub fn Rescue.progress(self, address: Address) -> Progress? {
  entry = try @entries.get(address)
  Progress { state: entry.state(), readings: entry.recovery.readings }
}

pub fn Rescue.counts(self) -> Counts {
  Counts {
    waiting: @queue.size,
    back: @back_count,
    lost: @lost_count,
    looks_blank: @set_aside.size,
  }
}

// Queues or counts a page, as its state calls for.
fn Rescue.place(edit self, address: Address) {
  entry = @entries[address]
  match entry.state() {
    :waiting => @queue.push(entry.turn(), is_earlier)
    :back => @back_count += 1
    :lost(_) => @lost_count += 1
    :looks_blank => @set_aside.push(address)
  }
}

// Reads a waiting page once, and returns it if that brings it back.
fn Entry.read(edit self, edit reader: Reader) -> Recovered? uses Flash {
  is_first = @recovery.readings.is_empty()
  if reader.advance(edit @recovery) is some(recovered) { return recovered }
  @is_set_aside = is_first and @recovery.readings is [first] and first.ones >= least_blank_ones
  none
}

fn Entry.state(self) -> State {
  if @is_set_aside { return :looks_blank }
  match @recovery.stage {
    :unfinished(_) => :waiting
    :succeeded => :back
    :failed(reason) => :lost(reason)
  }
}

fn Entry.turn(self) -> Turn {
  round = @recovery.readings.size / reads_per_round
  Turn { round, position: @position, address: @recovery.address }
}

fn is_earlier(a: Turn, b: Turn) -> Bool { (a.round, a.position) < (b.round, b.position) }
