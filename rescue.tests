import ./card { Card, Physics, usual_threshold }
import ./flash { Cells, Threshold }
import ./readlevels { Memory, data_bytes, encode }

const photo = List.filled(data_bytes, u8(42))

// A misplaced page was encoded for another address, and reading an unwritten one is a fault.
type Kind = good | misplaced | erased | unwritten

// A card with a page of each kind in turn, from address 0.
fn card_of(kinds: [Kind], days: u32 = 0, seed: Int = 1, physics: Physics = Physics {}) -> Card {
  var written = Card(seed, physics)
  for at, kind in kinds {
    address = u64(at)
    match kind {
      :good => written.write(address, encode(address, photo))
      :misplaced => written.write(address, encode(address + 1, photo))
      :erased => written.write(address, [0xff; 4608])
      :unwritten => {}
    }
  }

  written.leave_in_drawer(days)
  written
}

fn first_pages(count: Size, age_days: u32 = 0) -> List<Page> {
  List.filled_by(count, at => Page { address: u64(at), age_days })
}

fn addresses_of(rescued: [Rescued]) -> List<Address> { rescued.map(one => one.address) }

fn thresholds_of(readings: [Reading]) -> List<Threshold> { readings.map(taken => taken.threshold) }

fn Rescue.state_of(self, address: Address) -> State? { @progress(address)?.state }

fn Rescue.thresholds_read(self, address: Address) -> List<Threshold> {
  thresholds_of((@progress(address) else panic("the page is listed")).readings)
}

test "each run carries on where the last one stopped"
    with Flash = card_of([:good, :good, :good], days: 1000) {
  var reader = Reader(usual_threshold), rescue = Rescue(first_pages(3, age_days: 1000), budget: 12)
  expect rescue.run(edit reader, allowance: 0) == []
  expect Flash.read never called

  expect rescue.run(edit reader, allowance: 1) == []
  expect reader.memory == Memory(usual_threshold)
  expect rescue.state_of(0) == :waiting and rescue.thresholds_read(0) == [128]

  [first] = rescue.run(edit reader, allowance: 1) else panic("one page should come back")
  expect first.address == 0 and first.recovered.data == photo
  expect thresholds_of(first.recovered.readings) == [128, 103]
  expect reader.memory.get(1000) == 103

  expect addresses_of(rescue.run(edit reader, allowance: 10)) == [1, 2]
  expect rescue.run(edit reader, allowance: 10) == []
  expect Flash.read.calls.map(call => (call.args.address, call.args.threshold))
    == [(0, 128), (0, 103), (1, 103), (2, 103)]
  expect rescue.total_reads == 4
  expect rescue.progress(0) == Progress { state: :back, readings: first.recovered.readings }
  expect rescue.progress(3) is none
}

test "pages take turns in rounds of eight reads, in the order of the list"
    with Flash = card_of([:misplaced, :good, :misplaced]) {
  (first, last) = each((u64(0), u64(2)), (u64(2), u64(0)))
  pages = [first, 1, last].map(address => Page { address, age_days: 0 })
  var reader = Reader(usual_threshold), rescue = Rescue(pages, budget: 18)
  expect addresses_of(rescue.run(edit reader, allowance: 100)) == [1]

  turns = [(8, first), (1, 1), (8, last), (8, first), (8, last), (2, first), (2, last)]
  expect Flash.read.calls.map(call => call.args.address)
    == turns.flat_map(((reads, address)) => List.filled(reads, address))

  expect rescue.total_reads == 37 and rescue.state_of(1) == :back
  for address in [first, last] {
    expect rescue.state_of(address) == :lost(:budget_spent)
    expect Set.of(rescue.thresholds_read(address)).size == 18
  }
}

// A card that notes each read that it's asked for.
type WatchedCard { source: Card, asked: List<(Address, Threshold)> = [] }

WatchedCard is Flash {
  fn read(edit self, address: Address, threshold: Threshold, edit cells: Cells) -> Flash.read {
    @asked.push((address, threshold))
    with Flash = edit @source { Flash.read(address, threshold, edit cells) }
  }
}

test "37 runs of one read do just what one run does" {
  var watched = WatchedCard { source: card_of([:misplaced, :good, :misplaced]) }
  var twin = copy watched
  var reader = Reader(usual_threshold), whole = Rescue(first_pages(3), budget: 18)
  rescued = with Flash = edit watched { whole.run(edit reader, allowance: 100) }

  var other = Reader(usual_threshold), split = Rescue(first_pages(3), budget: 18)
  var pieces = List<Rescued>()
  with Flash = edit twin {
    for _ in 0..37 { pieces.append(split.run(edit other, allowance: 1)) }
  }

  expect twin.asked == watched.asked and pieces == rescued and other.memory == reader.memory
  for address in u64(0)..3 { expect split.progress(address) == whole.progress(address) }
}

test "a page is lost as soon as its reason is true" with Flash = card_of([:misplaced]) {
  (budget, reads, reason) = each(
    (0, 0, Reason.budget_spent),
    (1, 1, Reason.budget_spent),
    (255, 255, Reason.budget_spent),
    (256, 256, Reason.every_threshold_tried),
    (300, 256, Reason.every_threshold_tried),
  )

  var reader = Reader(usual_threshold), rescue = Rescue(first_pages(1), budget)
  expect rescue.run(edit reader, allowance: reads) == []
  expect rescue.state_of(0) == :lost(reason)
  expect rescue.run(edit reader, allowance: 1000) == []
  expect Flash.read.calls.size == reads and reader.memory == Memory(usual_threshold)
}

test "a budget of 0 loses every page before any run" {
  rescue = Rescue(first_pages(3), budget: 0)
  expect rescue.counts() == Counts { waiting: 0, back: 0, lost: 3 }
  expect rescue.progress(2) == Progress { state: :lost(:budget_spent), readings: [] }
}

test "a fault loses only its page, and uses one read" with Flash = card_of([:misplaced, :good]) {
  var reader = Reader(usual_threshold), rescue = Rescue(first_pages(2), budget: 12)
  _ = rescue.run(edit reader, allowance: 2)
  Flash.read.answer_next(:fault)
  expect rescue.run(edit reader, allowance: 1) == []
  expect rescue.state_of(0) == :lost(:flash_fault) and rescue.thresholds_read(0).size == 2
  expect rescue.counts() == Counts { waiting: 1, back: 0, lost: 1 } and rescue.total_reads == 3
  expect addresses_of(rescue.run(edit reader, allowance: 1)) == [1]
}
