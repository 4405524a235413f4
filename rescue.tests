import ./card { Card, Physics, usual_threshold }
import ./flash { Threshold }
import ./readlevels { data_bytes, encode }
import /test/support/cards { WatchedCard, card_of, steady }
import /test/support/pages { photo }
import /test/support/plain

fn first_pages(count: Size, age_days: u32 = 0) -> List<Page> {
  List.filled_by(count, at => Page { address: u64(at), age_days })
}

fn pages_at(addresses: [Address], age_days: u32 = 0) -> List<Page> {
  addresses.map(address => Page { address, age_days })
}

// The address of each read, from how many reads in a row go to each page.
fn reads_in(turns: [(Int, Address)]) -> List<Address> {
  turns.flat_map(((reads, address)) => List.filled(reads, address))
}

fn addresses_of(rescued: [Rescued]) -> List<Address> { rescued.map(one => one.address) }

fn thresholds_of(readings: [Reading]) -> List<Threshold> { readings.map(taken => taken.threshold) }

fn Rescue.state_of(self, address: Address) -> State? { @progress(address)?.state }

fn Rescue.thresholds_read(self, address: Address) -> List<Threshold> {
  thresholds_of((@progress(address) else panic("the page is listed")).readings)
}

test "each run carries on where the last one stopped"
    with Flash = card_of([:good, :good, :good], days: 1000) {
  var reader = Reader(usual_threshold), rescue = Rescue(first_pages(3, age_days: 1000), budget: 12)
  expect rescue.run(edit reader, allowance: 0) == []
  expect Flash.read never called

  expect rescue.run(edit reader, allowance: 1) == []
  expect reader.memory == Memory(usual_threshold)
  expect rescue.state_of(0) == :waiting and rescue.thresholds_read(0) == [128]

  [first] = rescue.run(edit reader, allowance: 1) else panic("one page should come back")
  expect first.address == 0 and first.recovered.data == photo
  expect thresholds_of(first.recovered.readings) == [128, 103]
  expect reader.memory.get(1000) == 103

  expect addresses_of(rescue.run(edit reader, allowance: 10)) == [1, 2]
  expect rescue.run(edit reader, allowance: 10) == []
  expect Flash.read.calls.map(call => (call.args.address, call.args.threshold))
    == [(0, 128), (0, 103), (1, 103), (2, 103)]
  expect rescue.total_reads == 4
  expect rescue.progress(0) == Progress { state: :back, readings: first.recovered.readings }
  expect rescue.progress(3) is none
}

test "pages take turns in rounds of eight reads, in the order of the list"
    with Flash = card_of([:misplaced, :good, :misplaced]) {
  (first, last) = each((u64(0), u64(2)), (u64(2), u64(0)))
  pages = [first, 1, last].map(address => Page { address, age_days: 0 })
  var reader = Reader(usual_threshold), rescue = Rescue(pages, budget: 18)
  expect addresses_of(rescue.run(edit reader, allowance: 100)) == [1]

  turns = [(8, first), (1, 1), (8, last), (8, first), (8, last), (2, first), (2, last)]
  expect Flash.read.calls.map(call => call.args.address) == reads_in(turns)

  expect rescue.total_reads == 37 and rescue.state_of(1) == :back
  for address in [first, last] {
    expect rescue.state_of(address) == :lost(:budget_spent)
    expect Set.of(rescue.thresholds_read(address)).size == 18
  }
}

test "37 runs of one read do just what one run does" {
  var watched = WatchedCard { source: card_of([:misplaced, :good, :misplaced]) }
  var twin = copy watched
  var reader = Reader(usual_threshold), whole = Rescue(first_pages(3), budget: 18)
  rescued = with Flash = edit watched { whole.run(edit reader, allowance: 100) }

  var other = Reader(usual_threshold), split = Rescue(first_pages(3), budget: 18)
  var pieces = List<Rescued>()
  with Flash = edit twin {
    for _ in 0..37 { pieces.append(split.run(edit other, allowance: 1)) }
  }

  expect twin.asked == watched.asked and pieces == rescued and other.memory == reader.memory
  for address in u64(0)..3 { expect split.progress(address) == whole.progress(address) }
}

test "a page is lost as soon as its reason is true" with Flash = card_of([:misplaced]) {
  (budget, reads, reason) = each(
    (0, 0, Reason.budget_spent),
    (1, 1, Reason.budget_spent),
    (255, 255, Reason.budget_spent),
    (256, 256, Reason.every_threshold_tried),
    (300, 256, Reason.every_threshold_tried),
  )

  var reader = Reader(usual_threshold), rescue = Rescue(first_pages(1), budget)
  expect rescue.run(edit reader, allowance: reads) == []
  expect rescue.state_of(0) == :lost(reason)
  expect rescue.run(edit reader, allowance: 1000) == []
  expect Flash.read.calls.size == reads and reader.memory == Memory(usual_threshold)
}

test "a budget of 0 loses every page before any run" {
  rescue = Rescue(first_pages(3), budget: 0)
  expect rescue.counts() == Counts { waiting: 0, back: 0, lost: 3, looks_blank: 0 }
  expect rescue.progress(2) == Progress { state: :lost(:budget_spent), readings: [] }
}

test "a fault loses only its page, and uses one read" with Flash = card_of([:misplaced, :good]) {
  var reader = Reader(usual_threshold), rescue = Rescue(first_pages(2), budget: 12)
  _ = rescue.run(edit reader, allowance: 2)
  Flash.read.answer_next(:fault)
  expect rescue.run(edit reader, allowance: 1) == []
  expect rescue.state_of(0) == :lost(:flash_fault) and rescue.thresholds_read(0).size == 2
  expect rescue.counts() == Counts { waiting: 1, back: 0, lost: 1, looks_blank: 0 }
  expect rescue.total_reads == 3
  expect addresses_of(rescue.run(edit reader, allowance: 1)) == [1]
}

test "an erased page is set aside after one read, until it's asked for"
    with Flash = card_of([:erased, :unwritten, :good]) {
  (budget, state_once_asked) = each((12, State.waiting), (1, State.lost(:budget_spent)))
  var reader = Reader(usual_threshold), rescue = Rescue(first_pages(3), budget)
  expect addresses_of(rescue.run(edit reader, allowance: 100)) == [2]
  expect Flash.read.calls.size == 3 and rescue.total_reads == 3
  expect rescue.state_of(0) == :looks_blank
  expect rescue.progress(1) == Progress { state: :lost(:flash_fault), readings: [] }
  expect rescue.counts() == Counts { waiting: 0, back: 1, lost: 1, looks_blank: 1 }

  rescue.try_blank_pages()
  expect rescue.state_of(0) == state_once_asked and Flash.read.calls.size == 3

  expect rescue.run(edit reader, allowance: 100) == []
  later = Flash.read.calls[3..]
  expect later.size == budget - 1
  expect later.all(call => call.args.address == 0 and call.args.threshold != 128)
  expect rescue.state_of(0) == :lost(:budget_spent)
  expect rescue.counts() == Counts { waiting: 0, back: 1, lost: 2, looks_blank: 0 }
}

test "a written page that looks blank comes back once it's asked for" {
  physics = Physics {
    erased: steady(20.0, 1.0),
    charged: steady(25.0, 1.0),
    page_variation: 0.0,
    read_noise: 0.0,
  }

  var chip = card_of([:good], physics: physics)
  var reader = Reader(usual_threshold), rescue = Rescue(first_pages(1), budget: 12)
  with Flash = edit chip {
    expect rescue.run(edit reader, allowance: 100) == []
    expect rescue.state_of(0) == :looks_blank and rescue.thresholds_read(0) == [128]

    rescue.try_blank_pages()
    [Rescued { recovered, .. }] =
      rescue.run(edit reader, allowance: 100) else panic("one page should come back")
    expect recovered.data == photo and recovered.readings.size == 7
    expect thresholds_of(recovered.readings[..4]) == [128, 64, 32, 16]
    expect recovered.readings[..3].all(taken => taken.ones == matrix.cell_count)
  }
}

test "a page looks blank from 35,021 ones" {
  (ones, state) = each((35_020, State.lost(:budget_spent)), (35_021, State.looks_blank))
  var cells = [u8(0); 4608]
  for cell in 0..ones { plain.flip(edit cells, cell) }

  var chip = card_of([:exactly(cells)])
  var reader = Reader(usual_threshold), rescue = Rescue(first_pages(1), budget: 1)
  with Flash = edit chip { _ = rescue.run(edit reader, allowance: 1) }
  expect rescue.progress(0) == Progress { state, readings: [Reading(usual_threshold, cells)] }
}

test "a page that's nearly all ones isn't set aside if its first read brings it back" {
  // This data undoes the scrambling, and some wrong parity cells make up the rest of the 95%.
  data = copy encode(0, [u8(0xff); data_bytes])[..data_bytes]
  var cells = encode(0, data)
  for cell in data_bytes * 8..matrix.cell_count by 9 { plain.force(edit cells, cell, true) }

  var chip = card_of([:exactly(cells)])
  var reader = Reader(usual_threshold), rescue = Rescue(first_pages(1), budget: 12)
  rescued = with Flash = edit chip { rescue.run(edit reader, allowance: 1) }
  [Rescued { recovered, .. }] = rescued else panic("one page should come back")
  expect recovered.data == data and recovered.readings[0].ones >= 35_021
  expect rescue.state_of(0) == :back
}

test "a page whose second read is a fault is lost, and not set aside again"
    with Flash = card_of([:erased]) {
  var reader = Reader(usual_threshold), rescue = Rescue(first_pages(1), budget: 12)
  _ = rescue.run(edit reader, allowance: 100)
  rescue.try_blank_pages()
  Flash.read.answer_next(:fault)
  _ = rescue.run(edit reader, allowance: 100)
  expect rescue.state_of(0) == :lost(:flash_fault)
}

test "a page that's asked for rejoins the first round, and later ones are still set aside"
    with Flash = card_of([:erased, :misplaced, :erased]) {
  var reader = Reader(usual_threshold), rescue = Rescue(first_pages(3), budget: 9)
  _ = rescue.run(edit reader, allowance: 4)
  rescue.try_blank_pages()
  _ = rescue.run(edit reader, allowance: 100)

  turns = [(1, u64(0)), (3, 1), (7, 0), (5, 1), (1, 2), (1, 0), (1, 1)]
  expect Flash.read.calls.map(call => call.args.address) == reads_in(turns)
  expect rescue.state_of(2) == :looks_blank
}

test "pages can be added when none is waiting, and start from what's remembered"
    with Flash = card_of([:good, :good, :good], days: 1000) {
  var reader = Reader(usual_threshold), rescue = Rescue(first_pages(1, age_days: 1000), budget: 12)
  expect addresses_of(rescue.run(edit reader, allowance: 10)) == [0]
  expect rescue.thresholds_read(0) == [128, 103]

  rescue.add_pages(pages_at([1, 2], age_days: 1000))
  expect rescue.counts() == Counts { waiting: 2, back: 1, lost: 0, looks_blank: 0 }
  expect rescue.total_reads == 2 and Flash.read.calls.size == 2
  for address in u64(1)..3 {
    expect rescue.progress(address) == Progress { state: :waiting, readings: [] }
  }

  rescued = rescue.run(edit reader, allowance: 10)
  expect addresses_of(rescued) == [1, 2] and rescued.all(one => one.recovered.data == photo)
  expect Flash.read.calls[2..].map(call => (call.args.address, call.args.threshold))
    == [(1, 103), (2, 103)]
}

test "an added page starts from what's remembered when it's read, and not when it's added"
    with Flash = card_of([:good, :good], days: 1000) {
  var reader = Reader(usual_threshold), rescue = Rescue(first_pages(1, age_days: 1000), budget: 12)
  expect rescue.run(edit reader, allowance: 1) == []
  rescue.add_pages(pages_at([1], age_days: 1000))
  expect addresses_of(rescue.run(edit reader, allowance: 10)) == [0, 1]
  expect rescue.thresholds_read(1) == [103]
}

test "an added page goes after those in the first round, and ahead of those in later ones"
    with Flash = card_of([:misplaced, :good]) {
  (early, later) = each((3, reads_in([(5, 0), (1, 1), (10, 0)])), (10, reads_in([(1, 1), (8, 0)])))

  var reader = Reader(usual_threshold), rescue = Rescue(first_pages(1), budget: 18)
  _ = rescue.run(edit reader, allowance: early)
  rescue.add_pages(pages_at([1]))
  expect addresses_of(rescue.run(edit reader, allowance: 100)) == [1]
  expect Flash.read.calls[early..].map(call => call.args.address) == later
  expect rescue.state_of(1) == :back and rescue.state_of(0) == :lost(:budget_spent)
  expect rescue.total_reads == 19
}

test "an added page catches up, and then keeps its place at the end of the list"
    with Flash = card_of([:misplaced, :misplaced]) {
  var reader = Reader(usual_threshold), rescue = Rescue(pages_at([1]), budget: 18)
  _ = rescue.run(edit reader, allowance: 16)
  rescue.add_pages(pages_at([0]))
  _ = rescue.run(edit reader, allowance: 100)
  expect Flash.read.calls[16..].map(call => call.args.address)
    == reads_in([(16, 0), (2, 1), (2, 0)])
  for address in u64(0)..2 { expect rescue.state_of(address) == :lost(:budget_spent) }
}

test "an added page is set aside, though earlier blank ones were asked for"
    with Flash = card_of([:erased, :erased]) {
  var reader = Reader(usual_threshold), rescue = Rescue(first_pages(1), budget: 12)
  _ = rescue.run(edit reader, allowance: 100)
  expect rescue.state_of(0) == :looks_blank

  rescue.try_blank_pages()
  rescue.add_pages(pages_at([1]))
  _ = rescue.run(edit reader, allowance: 100)
  expect Flash.read.calls[1..].map(call => call.args.address) == reads_in([(7, 0), (1, 1), (4, 0)])
  expect rescue.state_of(0) == :lost(:budget_spent) and rescue.state_of(1) == :looks_blank
}

test "a batch that repeats an address is refused whole, and the rescue can still be used" {
  var rescue = Rescue(first_pages(1), budget: 12)
  batch = pages_at([4, 7]) + pages_at([4], age_days: each(0, 30))
  expect rescue.add_pages(batch) fails ListedTwice { address: 4 }
  expect rescue.progress(4) is none and rescue.progress(7) is none
  expect rescue.counts() == Counts { waiting: 1, back: 0, lost: 0, looks_blank: 0 }

  rescue.add_pages([])
  expect rescue.counts() == Counts { waiting: 1, back: 0, lost: 0, looks_blank: 0 }

  rescue.add_pages(pages_at([7, 4]))
  expect rescue.counts() == Counts { waiting: 3, back: 0, lost: 0, looks_blank: 0 }
}

test "a batch with a page that's already listed is refused whole, whatever that page's state"
    with Flash = card_of([:good, :unwritten, :erased, :misplaced]) {
  var reader = Reader(usual_threshold), rescue = Rescue(first_pages(4), budget: 12)
  _ = rescue.run(edit reader, allowance: 5)
  listed = u64(each(0..4))
  before = rescue.progress(listed)

  expect rescue.add_pages(pages_at([9, listed], age_days: 30)) fails ListedTwice { address: listed }
  expect rescue.progress(9) is none and rescue.progress(listed) == before
  expect rescue.counts() == Counts { waiting: 1, back: 1, lost: 1, looks_blank: 1 }
}

test "a refusal names the batch's own first repeat, or else its first page that's already listed" {
  var rescue = Rescue(first_pages(2), budget: 12)
  expect rescue.add_pages(pages_at([0, 4, 7, 7, 4])) fails ListedTwice { address: 7 }
  expect rescue.add_pages(pages_at([4, 1, 0])) fails ListedTwice { address: 1 }
}

test "with a budget of 0, an added page is lost before any run" {
  var rescue = Rescue(first_pages(1), budget: 0)
  rescue.add_pages(pages_at([1]))
  expect rescue.progress(1) == Progress { state: :lost(:budget_spent), readings: [] }
  expect rescue.counts() == Counts { waiting: 0, back: 0, lost: 2, looks_blank: 0 }
}

test "a page that's written again between two runs doesn't come back with its old data" {
  new_photo = List.filled(data_bytes, u8(43))
  var faded = card_of([:good], days: 3650, seed: 13)
  var reader = Reader(usual_threshold), rescue = Rescue(first_pages(1, age_days: 3650), budget: 12)
  with Flash = edit faded { expect rescue.run(edit reader, allowance: 3) == [] }

  faded.write(0, encode(0, new_photo))
  rescued = with Flash = edit faded { rescue.run(edit reader, allowance: 100) }
  expect rescued.all(one => one.recovered.data == new_photo)
  expect rescued.size == 1
    or (rescue.state_of(0) == :lost(:budget_spent) and reader.memory == Memory(usual_threshold))
}

test "a card that's pulled out loses each waiting page, and those need a new rescue" {
  var watched = WatchedCard { source: card_of([:good, :good, :good, :good, :good]), most_reads: 2 }
  var reader = Reader(usual_threshold), rescue = Rescue(first_pages(5), budget: 12)
  rescued = with Flash = edit watched { rescue.run(edit reader, allowance: 100) }
  expect addresses_of(rescued) == [0, 1] and watched.asked.size == 5
  for address in u64(2)..5 { expect rescue.state_of(address) == :lost(:flash_fault) }

  watched.most_reads = none
  with Flash = edit watched { expect rescue.run(edit reader, allowance: 100) == [] }
  expect watched.asked.size == 5

  var refusal = ""
  rescue.add_pages(pages_at([3])) catch failure { refusal = "{failure}" }
  expect refusal == "page 3 is listed twice"

  var afresh = Rescue(pages_at([2, 3, 4]), budget: 12)
  rest = with Flash = edit watched { afresh.run(edit reader, allowance: 100) }
  expect addresses_of(rest) == [2, 3, 4] and rest.all(one => one.recovered.data == photo)
  expect watched.asked.size == 5 + 3
}

test "a page that's written again and then lost comes back in a new recovery" {
  new_photo = List.filled(data_bytes, u8(43))
  var faded = card_of([:good], days: 5110, seed: 6)
  var reader = Reader(usual_threshold), rescue = Rescue(first_pages(1, age_days: 5110), budget: 12)
  with Flash = edit faded { expect rescue.run(edit reader, allowance: 5) == [] }

  faded.write(0, encode(0, new_photo))
  faded.leave_in_drawer(1000)
  with Flash = edit faded {
    expect rescue.run(edit reader, allowance: 100) == []
    expect rescue.total_reads == 5 + 7 and rescue.state_of(0) == :lost(:budget_spent)
    expect reader.memory == Memory(usual_threshold)

    recovered = reader.recover(0, age_days: 1000, budget: 12)
    expect thresholds_of(recovered.readings) == [128, 100] and recovered.data == new_photo
  }
}

test "a page that's erased after its first read is lost, and never looks blank" {
  var faded = card_of([:good], days: 3650, seed: 13)
  var reader = Reader(usual_threshold), rescue = Rescue(first_pages(1, age_days: 3650), budget: 12)
  with Flash = edit faded { expect rescue.run(edit reader, allowance: 3) == [] }

  faded.write(0, [0xff; 4608])
  var watched = WatchedCard { source: faded }
  with Flash = edit watched { expect rescue.run(edit reader, allowance: 100) == [] }
  expect watched.asked.size == 9
  expect watched.seen[0].threshold == 90 and watched.seen[0].ones == 36_328
  expect rescue.state_of(0) == :lost(:budget_spent) and reader.memory == Memory(usual_threshold)
}

test "a page that's under way keeps to its own search, whatever the reader learns meanwhile"
    with Flash = card_of([:good, :good], days: 1000) {
  var reader = Reader(usual_threshold), rescue = Rescue(first_pages(1, age_days: 1000), budget: 12)
  expect rescue.run(edit reader, allowance: 1) == [] and rescue.thresholds_read(0) == [128]

  expect thresholds_of(reader.recover(1, age_days: 1000, budget: 12).readings) == [128, 100]
  expect reader.memory.get(1000) == 100

  [rescued] = rescue.run(edit reader, allowance: 1) else panic("one page should come back")
  expect rescued.address == 0 and rescued.recovered.data == photo
  expect rescue.thresholds_read(0) == [128, 103] and reader.memory.get(1000) == 103
}

test "a huge address, age, budget and allowance are no trouble" {
  page = Page { address: u64(Int.max_value()), age_days: u32.max_value() }
  var fresh = Card(seed: 1)
  fresh.write(page.address, encode(page.address, photo))

  var reader = Reader(usual_threshold), rescue = Rescue([page], budget: 1 << 40)
  rescued = with Flash = edit fresh { rescue.run(edit reader, allowance: 1 << 40) }
  expect addresses_of(rescued) == [page.address] and rescued[0].recovered.data == photo
  expect rescue.total_reads == 1 and rescue.thresholds_read(page.address) == [128]
  expect reader.memory.get(page.age_days) == 128
}
