import ./card { Card, Physics, usual_threshold }
import ./flash { Threshold }
import ./readlevels { Memory, data_bytes, encode }

const photo = List.filled(data_bytes, u8(42))

// A misplaced page was encoded for another address, and reading an unwritten one is a fault.
type Kind = good | misplaced | erased | unwritten

// A card with a page of each kind in turn, from address 0.
fn card_of(kinds: [Kind], days: u32 = 0, seed: Int = 1, physics: Physics = Physics {}) -> Card {
  var written = Card(seed, physics)
  for at, kind in kinds {
    address = u64(at)
    match kind {
      :good => written.write(address, encode(address, photo))
      :misplaced => written.write(address, encode(address + 1, photo))
      :erased => written.write(address, [0xff; 4608])
      :unwritten => {}
    }
  }

  written.leave_in_drawer(days)
  written
}

fn first_pages(count: Size, age_days: u32 = 0) -> List<Page> {
  List.filled_by(count, at => Page { address: u64(at), age_days })
}

fn addresses_of(rescued: [Rescued]) -> List<Address> { rescued.map(one => one.address) }

fn thresholds_of(readings: [Reading]) -> List<Threshold> { readings.map(taken => taken.threshold) }

test "each run carries on where the last one stopped"
    with Flash = card_of([:good, :good, :good], days: 1000) {
  var reader = Reader(usual_threshold), rescue = Rescue(first_pages(3, age_days: 1000), budget: 12)
  expect rescue.run(edit reader, allowance: 0) == []
  expect Flash.read never called

  expect rescue.run(edit reader, allowance: 1) == []
  expect reader.memory == Memory(usual_threshold)

  [first] = rescue.run(edit reader, allowance: 1) else panic("one page should come back")
  expect first.address == 0 and first.recovered.data == photo
  expect thresholds_of(first.recovered.readings) == [128, 103]
  expect reader.memory.get(1000) == 103

  expect addresses_of(rescue.run(edit reader, allowance: 10)) == [1, 2]
  expect rescue.run(edit reader, allowance: 10) == []
  expect Flash.read.calls.map(call => (call.args.address, call.args.threshold))
    == [(0, 128), (0, 103), (1, 103), (2, 103)]
}

test "pages take turns in rounds of eight reads, in the order of the list"
    with Flash = card_of([:misplaced, :good, :misplaced]) {
  (first, last) = each((u64(0), u64(2)), (u64(2), u64(0)))
  pages = [first, 1, last].map(address => Page { address, age_days: 0 })
  var reader = Reader(usual_threshold), rescue = Rescue(pages, budget: 18)
  expect addresses_of(rescue.run(edit reader, allowance: 100)) == [1]

  turns = [(8, first), (1, 1), (8, last), (8, first), (8, last), (2, first), (2, last)]
  expect Flash.read.calls.map(call => call.args.address)
    == turns.flat_map(((reads, address)) => List.filled(reads, address))
}

test "a page that takes several runs ends as a single recovery would" {
  var faded = card_of([:good], days: 3650), twin = card_of([:good], days: 3650)
  var reader = Reader(usual_threshold), other = Reader(usual_threshold)
  recovered = with Flash = edit twin { other.recover(0, age_days: 3650, budget: 12) }
  expect thresholds_of(recovered.readings) == [128, 85, 94]

  var rescue = Rescue(first_pages(1, age_days: 3650), budget: 12)
  with Flash = edit faded {
    for _ in 0..2 { expect rescue.run(edit reader, allowance: 1) == [] }
    expect rescue.run(edit reader, allowance: 1) == [Rescued { address: 0, recovered }]
  }

  expect reader.memory == other.memory
}

test "a list that has an address twice is refused, whatever the ages" {
  pages = [
    Page { address: 4, age_days: 0 },
    Page { address: 7, age_days: 0 },
    Page { address: 4, age_days: each(u32(0), 365) },
  ]

  expect Rescue(pages, budget: 12) fails ListedTwice { address: 4 }
  expect "{ListedTwice { address: 4 }}" == "page 4 is listed twice"
}

test "an empty list is accepted, and reads nothing" with Flash = card_of([:good]) {
  var reader = Reader(usual_threshold), rescue = Rescue([], budget: 12)
  expect rescue.run(edit reader, allowance: 100) == []
  expect Flash.read never called
}
