// Rescues many pages a little at a time, so that hopeless ones don't eat the reads that easier ones
// need.
//
// List the pages in a `Rescue`, and call `run` with as many reads as you can spare, as often as you
// like.

pub module

import ./code/matrix
import ./flash { Address, Flash, Threshold }
import ./readlevels { Reader, Reading, Reason, Recovered, Recovery }
import ./search/steering

const reads_per_round = 8

// 95% of a page's cells, rounded up.
const least_blank_ones = (matrix.cell_count * 95).ceil_div(100)

pub data Page { address: Address, age_days: u32 }

// A good page, with all that a single recovery returns.
pub data Rescued { address: Address, recovered: Recovered }

// A page looks blank if its first read didn't bring it back, and was nearly all ones. It's then set
// aside until `try_blank_pages` is called.
pub type State = waiting | back | lost(Reason) | looks_blank

// `readings` has each read of the page that the flash completed, in order.
pub data Progress { state: State, readings: List<Reading> }

// How many pages are in each state.
pub data Counts { waiting: Size, back: Size, lost: Size, looks_blank: Size }

pub data ListedTwice { address: Address }

ListedTwice is Shown {
  fn text(self) -> Text { "page {@address} is listed twice" }
}

// It's unique, since a copy would repeat this one's reads and hand its pages over again.
pub unique type Rescue {
  entries: Map<Address, Entry>,
  roster: Roster,

  // The reads of all runs so far, including faults.
  pub readonly total_reads: Size = 0,
}
  claim every address, entry in @entries { entry.recovery.address == address }
  claim @roster.has_turns_of(@entries)
  claim @roster.has_blanks_of(@entries)
  claim @roster.has_counts_of(@entries)

// `position` is the page's place in the caller's list.
type Entry { position: Size, recovery: Recovery, is_set_aside: Bool = false }

// The pages by state, so that no call has to go through them all.
type Roster {
  // The next turn of each page that's waiting.
  queue: Heap<Turn> = Heap(),

  set_aside: List<Address> = [],
  back_count: Size = 0,
  lost_count: Size = 0,
}
  claim is_heap(@queue.items(), is_earlier)

data Turn { round: Size, position: Size, address: Address }

// Starts a rescue in which each page may be read `budget` times, over all runs. It reads nothing.
pub fn Rescue.new(pages: [Page], budget: Size) -> Rescue fails ListedTwice uses nothing {
  claim fails == pages.any(page => times_listed(pages, page.address) > 1)
  claim if fails refusal { times_listed(pages, refusal.address) > 1 }
  claim if succeeds {
    every address: Address {
      result.reads_left(address) == if times_listed(pages, address) > 0 { budget } else { 0 }
    }
  }

  var entries = Map<Address, Entry>(), roster = Roster {}
  for position, page in pages {
    invariant every address, entry in entries { entry.recovery.address == address }
    invariant roster.has_turns_of(entries)
    invariant roster.has_blanks_of(entries)
    invariant roster.has_counts_of(entries)
    invariant every address: Address {
      times_listed(pages[..position], address) == Int(entries.has(address))
    }

    invariant every _, entry in entries {
      entry.recovery.budget == budget and entry.recovery.reads() == 0
    }

    if entries.has(page.address) { fail ListedTwice { address: page.address } }
    entry = Entry { position, recovery: Recovery(page.address, page.age_days, budget) }
    roster.add(entry)
    entries[page.address] = entry
  }

  Rescue { entries, roster }
}

pub spec fn times_listed(pages: [Page], address: Address) -> Int {
  pages.count(page => page.address == address)
}

// Reads until the allowance is spent or no page is waiting, and hands over the pages that came
// back, in that order. The rescue doesn't keep their data.
pub fn Rescue.run(edit self, edit reader: Reader, allowance: Size) -> List<Rescued> uses Flash {
  // It spends its allowance, unless no page is left waiting, and never more.
  claim Flash.read.calls.size <= allowance
  claim Flash.read.calls.size == allowance or @counts().waiting == 0
  claim @total_reads == old @total_reads + Flash.read.calls.size

  // It makes no read that this run or an earlier one has made, and charges each to its page.
  claim before Flash.read(address, threshold, _) {
    (old self).may_read(address, threshold) and not Flash.read(address, threshold) called
  }

  claim @accounts_for_reads(old self)

  var rescued = List<Rescued>()
  for spent in 0..allowance {
    invariant Flash.read.calls.size == spent and @total_reads == old @total_reads + spent
    invariant @accounts_for_reads(old self)

    if @roster.queue.is_empty() { break }
    if @read_next(edit reader) is some(page) { rescued.push(page) }
  }

  rescued
}

// What's left of a page's budget. One that wasn't listed has none.
pub spec fn Rescue.reads_left(self, address: Address) -> Int {
  claim result >= 0

  entry = @entries.get(address) else return 0
  entry.recovery.budget - entry.recovery.reads()
}

// Whether a page's recovery is unfinished, and has no reading at this threshold.
pub spec fn Rescue.may_read(self, address: Address, threshold: Threshold) -> Bool {
  @entries.get(address) is some(entry)
    and entry.recovery.stage is :unfinished(_)
    and not steering.is_read(entry.recovery.readings, threshold)
}

// Whether each read since `earlier` came out of its page's budget, and can't be made again.
pub spec fn Rescue.accounts_for_reads(self, earlier: Rescue) -> Bool {
  every address: Address {
    @reads_left(address) == earlier.reads_left(address) - Flash.read(address).calls.size
      and every threshold: Threshold {
        if @may_read(address, threshold) {
          earlier.may_read(address, threshold) and not Flash.read(address, threshold) called
        }
      }
  }
}

// Reads the page whose turn it is, and returns it if that brings it back.
fn Rescue.read_next(edit self, edit reader: Reader) -> Rescued? uses Flash {
  require not @roster.queue.is_empty()

  claim Flash.read.calls.size == 1 and @total_reads == old @total_reads + 1
  claim before Flash.read(address, threshold, _) { (old self).may_read(address, threshold) }
  claim @accounts_for_reads(old self)

  address = @roster.take_turn().address
  edit entry = @entries[address]
  recovered = entry.read(edit reader)
  @roster.add(entry)
  @total_reads += 1
  Rescued { address, recovered: try recovered }
}

// Lets the pages that now look blank carry on from their first read, or loses them if that spent
// their budget. They're never set aside again.
pub fn Rescue.try_blank_pages(edit self) uses nothing {
  claim @counts().looks_blank == 0 and @total_reads == old @total_reads
  claim @has_recoveries_of(old self)

  while @roster.set_aside.pop() is some(address) {
    invariant every listed, entry in @entries { entry.recovery.address == listed }
    invariant @roster.has_turns_of(@entries)
    invariant @roster.has_blanks_of(@entries)
    invariant @roster.has_counts_of(@entries)
    invariant @has_recoveries_of(old self)

    edit entry = @entries[address]
    entry.is_set_aside = false
    @roster.add(entry)
  }
}

// Whether each page's recovery is just where it was.
pub spec fn Rescue.has_recoveries_of(self, earlier: Rescue) -> Bool {
  every address: Address {
    identical(@entries.get(address)?.recovery, earlier.entries.get(address)?.recovery)
  }
}

// Returns none if the page wasn't listed.
pub fn Rescue.progress(self, address: Address) -> Progress? {
  entry = try @entries.get(address)
  Progress { state: entry.state(), readings: entry.recovery.readings }
}

pub fn Rescue.counts(self) -> Counts {
  Counts {
    waiting: @roster.queue.size,
    back: @roster.back_count,
    lost: @roster.lost_count,
    looks_blank: @roster.set_aside.size,
  }
}

fn Roster.add(edit self, entry: Entry) {
  claim every turn: Turn {
    @times_queued(turn) == (old self).times_queued(turn) + Int(entry.waits_for(turn))
  }

  match entry.state() {
    :waiting => @queue.push(entry.turn(), is_earlier)
    :back => @back_count += 1
    :lost(_) => @lost_count += 1
    :looks_blank => @set_aside.push(entry.recovery.address)
  }
}

fn Roster.take_turn(edit self) -> Turn {
  require not @queue.is_empty()

  claim every turn: Turn {
    @times_queued(turn) == (old self).times_queued(turn) - Int(turn == result)
  }

  claim (old self).times_queued(result) > 0
  claim every turn: Turn {
    (old self).times_queued(turn) == 0 or not is_earlier(turn, result)
  }

  @queue.pop(is_earlier) else never
}

// Whether the queue has each waiting page's turn once, and nothing else.
spec fn Roster.has_turns_of(self, entries: Map<Address, Entry>) -> Bool {
  every turn: Turn {
    @times_queued(turn) == Int(entries.get(turn.address) is some(entry) and entry.waits_for(turn))
  }
}

spec fn Roster.times_queued(self, turn: Turn) -> Int {
  @queue.items().count(other => other == turn)
}

spec fn Entry.waits_for(self, turn: Turn) -> Bool { @state() is :waiting and @turn() == turn }

spec fn Roster.has_blanks_of(self, entries: Map<Address, Entry>) -> Bool {
  every address: Address {
    @set_aside.count(other => other == address)
      == Int(entries.get(address) is some(entry) and entry.is_set_aside)
  }
}

spec fn Roster.has_counts_of(self, entries: Map<Address, Entry>) -> Bool {
  @queue.size == entries.values().count(entry => entry.state() is :waiting)
    and @set_aside.size == entries.values().count(entry => entry.state() is :looks_blank)
    and @back_count == entries.values().count(entry => entry.state() is :back)
    and @lost_count == entries.values().count(entry => entry.state() is :lost(_))
}

// Reads a waiting page once, and returns it if that brings it back.
fn Entry.read(edit self, edit reader: Reader) -> Recovered? uses Flash {
  claim @position == old @position and @recovery.address == old @recovery.address

  is_first = @recovery.readings.is_empty()
  if reader.advance(edit @recovery) is some(recovered) { return recovered }
  @is_set_aside = is_first and @recovery.readings is [first] and first.ones >= least_blank_ones
  none
}

fn Entry.state(self) -> State {
  if @is_set_aside { return :looks_blank }
  match @recovery.stage {
    :unfinished(_) => :waiting
    :succeeded => :back
    :failed(reason) => :lost(reason)
  }
}

fn Entry.turn(self) -> Turn {
  round = @recovery.readings.size / reads_per_round
  Turn { round, position: @position, address: @recovery.address }
}

fn is_earlier(a: Turn, b: Turn) -> Bool { (a.round, a.position) < (b.round, b.position) }
