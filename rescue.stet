// Rescues many pages a little at a time, so that hopeless ones don't eat the reads that easier ones
// need.
//
// List the pages in a `Rescue`, and call `run` with as many reads as you can spare, as often as you
// like. Between runs, `add_pages` puts more on the list.
//
// The terms that the claims use are defined in proofs/rescue.stet.

pub module

part proofs/rescue

import ./code/matrix
import ./code/page { verified_data }
import ./flash { Address, Flash, Threshold }
import ./readlevels { Memory, Reader, Reading, Reason, Recovered, is_borne_out }
import ./recovery { Recovery }
import ./search/memory { are_similar }
import ./search/steering

// The claims below spell these two out, as the 8 and the 35,021 that README.md promises. If they
// used the constants, a slip in one would change the claim too, and it would still be proved.
const reads_per_round = 8

// 95% of a page's cells, rounded up.
const least_blank_ones = (matrix.cell_count * 95).ceil_div(100)

pub data Page { address: Address, age_days: u32 }

// A good page, with all that a single recovery returns.
pub data Rescued { address: Address, recovered: Recovered }

// A page looks blank if its first read didn't bring it back, and was nearly all ones. It's then set
// aside until `try_blank_pages` is called.
pub type State = waiting | back | lost(Reason) | looks_blank

// `readings` has each read of the page that the flash completed, in order.
pub data Progress { state: State, readings: List<Reading> }

// How many pages are in each state.
pub data Counts { waiting: Size, back: Size, lost: Size, looks_blank: Size }

pub data ListedTwice { address: Address }

ListedTwice is Shown {
  fn text(self) -> Text { "page {@address} is listed twice" }
}

// It's unique, since a copy would repeat this one's reads and hand its pages over again.
pub unique type Rescue {
  entries: Map<Address, Entry>,
  roster: Roster,

  // How often each page may be read, over all runs.
  budget: Size,

  // The reads of all runs so far, including faults.
  pub readonly total_reads: Size = 0,
}
  claim every address, entry in @entries { entry.recovery.address == address }
  claim every _, entry in @entries { entry.position < @entries.size }
  claim @roster.has_turns_of(@entries)
  claim @roster.has_blanks_of(@entries)
  claim @roster.has_counts_of(@entries)
  claim @total_reads == reads_of(@entries)

// `position` is the page's place in the caller's list.
type Entry { position: Size, recovery: Recovery, is_set_aside: Bool = false }
  // The number is meant to be independent of `least_blank_ones`.
  claim if @is_set_aside { @recovery.readings is [first] and first.ones >= 35_021 }
  claim if @is_set_aside { @recovery.stage is not (:succeeded | :failed(:flash_fault)) }

// The pages by state, so that no call has to go through them all.
type Roster {
  // The next turn of each page that's waiting.
  queue: Heap<Turn> = Heap(),

  set_aside: List<Address> = [],
  back_count: Size = 0,
  lost_count: Size = 0,
}
  claim is_heap(@queue.items(), is_earlier)

data Turn { round: Size, position: Size, address: Address }

// Starts a rescue in which each page may be read `budget` times, over all runs. It reads nothing.
pub fn Rescue.new(pages: [Page], budget: Size) -> Rescue fails ListedTwice uses nothing {
  claim fails == pages.any(page => times_listed(pages, page.address) > 1)
  claim if fails refusal { times_listed(pages, refusal.address) > 1 }
  claim if succeeds { result.whole_budget() == budget }
  claim if succeeds {
    every address: Address {
      result.reads_left(address) == if times_listed(pages, address) > 0 { budget } else { 0 }
    }
  }

  claim if succeeds {
    every position, page in pages {
      result.entries.get(page.address) is some(entry)
        and entry.position == position
        and entry.recovery.age_days == page.age_days
        and entry.state() == if budget == 0 { :lost(:budget_spent) } else { :waiting }
    }
  }

  var rescue = Rescue { entries: Map(), roster: Roster {}, budget }
  rescue.entries.reserve(pages.size)
  rescue.add_pages(pages)
  rescue
}

// Adds pages to the end of the list, each with the whole budget. If the batch repeats an address,
// or has one that's already listed, none of it is added.
pub fn Rescue.add_pages(edit self, batch: [Page]) fails ListedTwice uses nothing {
  spec has_repeat = batch.any(page => times_listed(batch, page.address) > 1)

  // A refusal names a page that's at fault, and changes nothing.
  claim fails == (has_repeat or batch.any(page => (old self).is_listed(page.address)))
  claim if fails refusal {
    if has_repeat {
      times_listed(batch, refusal.address) > 1
    } else {
      times_listed(batch, refusal.address) > 0 and @is_listed(refusal.address)
    }
  }

  claim if fails { identical(self, old self) }

  // The batch comes after every earlier page, in order, and nothing else changes.
  claim if succeeds { @extends(old self, batch) }
  claim @total_reads == old @total_reads and @whole_budget() == (old self).whole_budget()

  if first_repeat(batch) is some(address) { fail ListedTwice { address } }

  // Starting a page afresh would repeat its reads, and could hand it over again.
  if batch.first_where(page => @entries.has(page.address)) is some(page) {
    fail ListedTwice { address: page.address }
  }

  for page in batch { @add_page(page) }
}

fn Rescue.add_page(edit self, page: Page) {
  proved require not @entries.has(page.address)

  recovery = Recovery(page.address, page.age_days, @budget)
  entry = Entry { position: @entries.size, recovery }
  @roster.add(entry)
  @entries[page.address] = entry
}

// The first address that's met for a second time.
fn first_repeat(pages: [Page]) -> Address? {
  claim if result is some(address) {
    times_listed(pages, address) > 1
  } else {
    every address: Address { times_listed(pages, address) <= 1 }
  }

  var seen = Set<Address>()
  seen.reserve(pages.size)
  for at, page in pages {
    invariant every address: Address {
      times_listed(pages[..at], address) == Int(seen.has(address))
    }

    if not seen.add(page.address) { return page.address }
  }

  none
}

// Reads until the allowance is spent or no page is waiting, and hands over the pages that came
// back, in that order. The rescue doesn't keep their data.
pub fn Rescue.run(edit self, edit reader: Reader, allowance: Size) -> List<Rescued> uses Flash {
  // It spends its allowance, unless no page is left waiting, and never more.
  claim Flash.read.calls.size <= allowance
  claim Flash.read.calls.size == allowance or @counts().waiting == 0
  claim @total_reads == old @total_reads + Flash.read.calls.size

  // It makes no read that this run or an earlier one has made.
  claim before Flash.read(address, threshold, _) {
    (old self).may_read(address, threshold) and not Flash.read(address, threshold) called
  }

  // No page goes beyond its budget. That follows from the next claim too, but a caller's proof
  // would need a long search to see it.
  claim every address: Address {
    Flash.read(address).calls.size <= (old self).reads_left(address)
  }

  // These say what's left for later runs, so that a proof can follow a whole rescue.
  claim @accounts_for_reads(old self)
  claim @has_list_of(old self)

  // Every read is made by `read_next`, which claims their order.
  claim never uses Flash except [Rescue.read_next]

  // It hands over each page that came back, once, and only those pages alter the memory.
  claim @hands_over(result, old self)
  claim every page in result { is_verified(page) }
  claim @learns_only_from(result, old reader.memory, reader.memory)
  claim if result.is_empty() { identical(reader.memory, old reader.memory) }

  var rescued = List<Rescued>()
  for spent in 0..allowance {
    // What's claimed of the whole run holds after each read.
    invariant Flash.read.calls.size == spent and @total_reads == old @total_reads + spent
    invariant @accounts_for_reads(old self)
    invariant @has_list_of(old self)
    invariant @hands_over(rescued, old self)
    invariant every page in rescued { @is_back(page.address) and is_verified(page) }
    invariant @learns_only_from(rescued, old reader.memory, reader.memory)
    invariant if rescued.is_empty() { identical(reader.memory, old reader.memory) }

    if @roster.queue.is_empty() { break }
    if @read_next(edit reader) is some(page) { rescued.push(page) }
  }

  rescued
}

// Reads the page whose turn it is, and returns it if that brings it back.
fn Rescue.read_next(edit self, edit reader: Reader) -> Rescued? uses Flash {
  require not @roster.queue.is_empty()

  claim Flash.read.calls.size == 1 and @total_reads == old @total_reads + 1
  claim before Flash.read(address, threshold, _) { (old self).may_read(address, threshold) }
  claim @accounts_for_reads(old self)

  // No waiting page is in a lower round, or earlier in the list and in the same round. The 8 is
  // meant to be independent of `reads_per_round`.
  claim before Flash.read(address, _, _) {
    (old @entries).get(address) is some(chosen)
      and chosen.state() is :waiting
      and every _, other in old @entries {
        other.state() is not :waiting
          or (chosen.recovery.reads() / 8, chosen.position)
            <= (other.recovery.reads() / 8, other.position)
      }
  }

  // A page's first read goes by what's remembered at that moment.
  claim before Flash.read(address, threshold, _) {
    recovery = (old @entries)[address].recovery
    recovery.reads() > 0 or threshold == (old reader.memory).suggest(recovery.age_days)
  }

  claim every address: Address {
    Int(@is_back(address)) - Int((old self).is_back(address))
      == Int(result is some(page) and page.address == address)
  }

  claim every address: Address {
    @entries.get(address)?.position == (old @entries).get(address)?.position
      and @entries.get(address)?.recovery.age_days == (old @entries).get(address)?.recovery.age_days
  }

  // A page that's back isn't read again, so the read that bore it out stays its latest.
  claim every address: Address {
    not (old self).is_back(address) or Flash.read(address) never called
  }

  claim if result is some(page) { is_verified(page) }
  claim if result is some(page) {
    every age: u32 {
      reader.memory.get(age)
        == if are_similar(age, @entries[page.address].recovery.age_days) {
          some(page.recovered.threshold)
        } else {
          (old reader.memory).get(age)
        }
    }
  } else {
    identical(reader.memory, old reader.memory)
  }

  turn = @roster.take_turn()
  address = turn.address
  prove every _, other in old @entries {
    other.state() is not :waiting or not is_earlier(other.turn(), turn)
  } by {
    prove other.state() is not :waiting or (old @roster).times_queued(other.turn()) == 1
  }

  edit entry = @entries[address]
  recovered = entry.read(edit reader)
  @roster.add(entry)

  // No page has more than 256 reads, so the total can't overflow.
  proof sum_bounds(@entries.values(), listed => listed.recovery.reads(), 0, 256)
  @total_reads += 1
  Rescued { address, recovered: try recovered }
}

// Lets the pages that now look blank carry on from their first read, or loses them if that spent
// their budget. They're never set aside again.
pub fn Rescue.try_blank_pages(edit self) uses nothing {
  claim @counts().looks_blank == 0 and @total_reads == old @total_reads
  claim @has_recoveries_of(old self)

  while not @roster.set_aside.is_empty() {
    invariant @has_recoveries_of(old self)

    @try_last_blank_page()
  }
}

// It's inline so that the compiler can see that the loop above ends.
inline fn Rescue.try_last_blank_page(edit self) {
  require not @roster.set_aside.is_empty()

  address = @roster.set_aside.pop() else never
  edit entry = @entries[address]

  // The page had no turn in the queue, so it gets just the one.
  prove entry.is_set_aside and @roster.times_queued(entry.turn()) == 0
  entry.is_set_aside = false
  @roster.add(entry)
}

// Returns none if the page wasn't listed.
pub fn Rescue.progress(self, address: Address) -> Progress? uses nothing {
  entry = try @entries.get(address)
  Progress { state: entry.state(), readings: entry.recovery.readings }
}

pub fn Rescue.counts(self) -> Counts uses nothing {
  claim result.waiting == @entries.values().count(entry => entry.state() is :waiting)
  claim result.back == @entries.values().count(entry => entry.state() is :back)
  claim result.lost == @entries.values().count(entry => entry.state() is :lost(_))
  claim result.looks_blank == @entries.values().count(entry => entry.state() is :looks_blank)

  Counts {
    waiting: @roster.queue.size,
    back: @roster.back_count,
    lost: @roster.lost_count,
    looks_blank: @roster.set_aside.size,
  }
}

inline fn Roster.add(edit self, entry: Entry) {
  claim every turn: Turn {
    @times_queued(turn) == (old self).times_queued(turn) + Int(entry.waits_for(turn))
  }

  match entry.state() {
    :waiting => @queue.push(entry.turn(), is_earlier)
    :back => @back_count += 1
    :lost(_) => @lost_count += 1
    :looks_blank => @set_aside.push(entry.recovery.address)
  }
}

fn Roster.take_turn(edit self) -> Turn {
  require not @queue.is_empty()

  claim every turn: Turn {
    @times_queued(turn) == (old self).times_queued(turn) - Int(turn == result)
  }

  claim (old self).times_queued(result) > 0
  claim every turn: Turn {
    (old self).times_queued(turn) == 0 or not is_earlier(turn, result)
  }

  @queue.pop(is_earlier) else never
}

// Reads a waiting page once, and returns it if that brings it back.
fn Entry.read(edit self, edit reader: Reader) -> Recovered? uses Flash {
  require @state() is :waiting

  claim @position == old @position and @recovery.address == old @recovery.address
  claim @recovery.reads() == (old @recovery).reads() + 1
  claim (result is not none) == (@state() is :back)

  is_first = @recovery.readings.is_empty()
  if @recovery.advance(edit reader) is some(recovered) { return recovered }
  @is_set_aside = is_first and @recovery.readings is [first] and first.ones >= least_blank_ones
  none
}

fn Entry.state(self) -> State {
  if @is_set_aside { return :looks_blank }
  match @recovery.stage {
    :unfinished(_) => :waiting
    :succeeded => :back
    :failed(reason) => :lost(reason)
  }
}

fn Entry.turn(self) -> Turn {
  round = @recovery.readings.size / reads_per_round
  Turn { round, position: @position, address: @recovery.address }
}

fn is_earlier(a: Turn, b: Turn) -> Bool { (a.round, a.position) < (b.round, b.position) }
