import random
import ./card { Card, Physics, usual_threshold }
import ./code/flipper
import ./code/parity
import /test/support/cards { Content, StuckCard, WatchedCard, card_of, steady }
import /test/support/pages { photo, random_photo }
import /test/support/plain

const eight_pages = List.filled(8, Content.random)

test "a new page takes one read" with Flash = card_of(eight_pages) {
  var reader = Reader(usual_threshold)
  recovered = reader.recover(0, age_days: 0, budget: 1)
  expect recovered.data == random_photo(0) and recovered.threshold == usual_threshold
}

test "two wrong cells that the flipper gives up on still take one read" {
  // These neighbors in the parity staircase hide each other from the check that they share.
  var cells = encode(0, random_photo(0))
  for word in [530, 531] { plain.flip(edit cells, word * 64) }
  expect flipper.repair(cells) is none

  var fresh = card_of([:exactly(cells)]), reader = Reader(usual_threshold)
  with Flash = edit fresh {
    expect reader.recover(0, age_days: 0, budget: 1).data == random_photo(0)
  }
}

type Age = u32 where it <= 3650

// About one page in a thousand fades so fast that ten years leaves it beyond repair, so these all
// fade at the usual pace.
test "a page of up to ten years comes back within ten reads" (seed: Int, days: Age) {
  var faded = card_of(eight_pages, days, seed, Physics { page_variation: 0.0 })
  var reader = Reader(usual_threshold)
  with Flash = edit faded {
    expect reader.recover(0, days, budget: 10).data == random_photo(0)
  }
}

// The limits are about the worst of twelve cards. test/whole_card.sh reads a far larger one.
test "a whole card comes back in few reads, though its pages fade at different paces" {
  set_time_limit(120s)
  (days, page_variation, most_lost, most_reads) =
    each((u32(3650), 0.02, 1, 385), (u32(365), 0.1, 0, 135), (u32(1825), 0.1, 11, 350))

  var faded = card_of(List.filled(128, Content.random), days, physics: Physics { page_variation })
  var reader = Reader(usual_threshold), lost = 0, reads = 0
  with Flash = edit faded {
    for address in u64(0)..128 {
      recovered = reader.recover(address, days, budget: 12) catch failure {
        lost += 1
        reads += failure.readings.size
        continue
      }

      expect recovered.data == random_photo(address)
      reads += recovered.readings.size
    }
  }

  expect lost <= most_lost and reads <= most_reads
}

test "a recovery reports its reads, and remembers the valley"
    with Flash = card_of(eight_pages, days: 3650) {
  var reader = Reader(usual_threshold)
  recovered = reader.recover(0, age_days: 3650, budget: 10)
  expect recovered.data == random_photo(0)
  expect recovered.readings.map(taken => taken.threshold)
    == Flash.read.calls.map(call => call.args.threshold)

  // After ten years, the card's two curves cross at about 94.
  expect 91 <= recovered.threshold <= 97
  expect reader.memory.get(3650) == recovered.threshold
}

test "the next page starts at the valley's bottom, though the last read was up a slope" {
  var faded =
    card_of(eight_pages, days: 3650, seed: each(0..4), physics: Physics { page_variation: 0.0 })
  var reader = Reader(usual_threshold)
  reader.memory.remember(3650, 94)
  with Flash = edit faded {
    // The first read is already at the bottom, so the others can only be to either side of it.
    recovered = reader.recover(0, age_days: 3650, budget: 10)
    last = recovered.readings[recovered.readings.size - 1]
    expect not (93 <= last.threshold <= 95)
    expect 93 <= recovered.threshold <= 95
    expect reader.recover(1, age_days: 3000, budget: 10).readings[0].threshold
      == recovered.threshold
  }
}

test "after one recovery, pages of a similar age take one read"
    with Flash = card_of(eight_pages, days: 730) {
  var reader = Reader(usual_threshold)
  expect reader.recover(0, age_days: 730, budget: 10).readings.size > 1
  for address in 1..8 {
    expect reader.recover(u64(address), age_days: 700, budget: 1).data == random_photo(u64(address))
  }
}

test "a read of nonsense doesn't draw the remembered threshold away from a good one" {
  narrow = Physics { erased: steady(70.0, 2.0), charged: steady(90.0, 2.0), read_noise: 0.2 }
  (physics, days, first) = each((Physics {}, u32(880), u8(0)), (narrow, u32(0), u8(160)))
  var faded = card_of(eight_pages, days, seed: each(0..8), physics), reader = Reader(first)
  with Flash = edit faded {
    _ = reader.recover(0, days, budget: 10)
    expect reader.recover(1, days, budget: 1).data == random_photo(1)
  }
}

// An address's earlier cells pass both of its checks. `is_borne_out` guards against handing those
// over, but no claim says that the new ones do come back.
test "a page that was written again comes back with its new data, and not its old" {
  days = each(u32(0), 1825, 3650)
  var faded = Card(seed: 1), reader = Reader(usual_threshold)
  for version in u64(0)..3 {
    faded.write(0, encode(0, random_photo(version)))
    faded.leave_in_drawer(days)
    reader.memory = Memory(usual_threshold)
    with Flash = edit faded {
      expect reader.recover(0, days, budget: 12).data == random_photo(version)
    }
  }
}

test "a new reader starts at the chip's usual threshold" (usual: Threshold, days: u32) {
  expect Reader(usual).memory.suggest(days) == usual
}

test "a misleading memory only costs reads" (remembered: Threshold)
    with Flash = card_of(eight_pages, days: 1825) {
  var reader = Reader(usual_threshold)
  reader.memory.remember(1825, remembered)
  expect reader.recover(0, age_days: 1825, budget: 8).data == random_photo(0)
}

test "a hopeless page uses exactly its budget, and teaches nothing"
    with Flash = card_of(eight_pages, days: 100_000) {
  budget = each(0, 1, 2, 12)
  var reader = Reader(usual_threshold)
  reader.memory.remember(100_000, 90)
  before = copy reader.memory
  expect reader.recover(0, age_days: 100_000, budget) fails Unrecovered {
    reason: :budget_spent,
    ..,
  }

  expect Flash.read.calls.size == budget
  expect reader.memory == before
}

test "a huge budget ends when each threshold has been read once"
    with Flash = card_of(eight_pages, days: 100_000) {
  var reader = Reader(usual_threshold)
  expect reader.recover(0, age_days: 100_000, budget: 1 << 40) fails Unrecovered {
    reason: :every_threshold_tried,
    ..,
  }

  expect Flash.read.calls.map(call => Int(call.args.threshold)).sorted()
    == List.filled_by(256, at => at)
}

test "a failed recovery reports each read that the flash completed" {
  (budget, most_reads, reason, reads) = each(
    (0, 0, Reason.budget_spent, 0),
    (1, 9, Reason.budget_spent, 1),
    (5, 5, Reason.budget_spent, 5),
    (1, 0, Reason.flash_fault, 0),
    (5, 4, Reason.flash_fault, 4),
    (255, 256, Reason.budget_spent, 255),
    (256, 255, Reason.flash_fault, 255),
    (256, 256, Reason.every_threshold_tried, 256),
    (257, 256, Reason.every_threshold_tried, 256),
  )

  var watched = WatchedCard { source: card_of(eight_pages, days: 100_000), most_reads }
  var reader = Reader(usual_threshold), failure: Unrecovered? = none
  with Flash = edit watched {
    _ = reader.recover(0, age_days: 100_000, budget) catch caught { failure = caught }
  }

  expect watched.seen.size == reads
  expect failure == Unrecovered { reason, readings: watched.seen }
}

// A card that gives the same badly damaged cells twice, and is then pulled out.
type PulledCard { reads_left: Size = 2 }

PulledCard is Flash {
  fn read(edit self, address: Address, _threshold: Threshold, edit cells: Cells) -> Flash.read {
    // Even a faulty read leaves perfect cells behind, which mustn't be trusted.
    cells = encode(address, random_photo(address))
    if @reads_left == 0 { return :fault }
    @reads_left -= 1
    for cell in 0..matrix.cell_count by 53 { plain.flip(edit cells, cell) }
    :done
  }
}

test "a fault ends a recovery that had found the valley, and teaches nothing"
    with Flash = PulledCard {} {
  var reader = Reader(usual_threshold)
  expect reader.recover(0, age_days: 3650, budget: 10) fails Unrecovered {
    reason: :flash_fault,
    ..,
  }

  expect Flash.read.calls.size == 3
  expect reader.memory == Memory(usual_threshold)
}

test "a page with sound parity is refused if it was altered, or belongs elsewhere" {
  var altered = encode(0, random_photo(0))
  plain.flip(edit altered, 5)
  parity.fill(edit altered)

  cells = each(altered, encode(1, random_photo(0)))
  var fresh = card_of([:exactly(cells)], days: each(u32(0), 365)), reader = Reader(usual_threshold)
  with Flash = edit fresh {
    expect reader.recover(0, age_days: 0, budget: 6) fails Unrecovered { reason: :budget_spent, .. }
  }

  expect reader.memory == Memory(usual_threshold)
}

test "an erased or fully charged page isn't taken for data" {
  var blank = card_of([:exactly([each(u8(0), 0xff); matrix.page_bytes])])
  var reader = Reader(usual_threshold)
  with Flash = edit blank {
    expect reader.recover(0, age_days: 0, budget: 12) fails Unrecovered {
      reason: :budget_spent,
      ..,
    }
  }
}

test "a page is found even if its data undoes the scrambling, and leaves its cells lopsided" {
  data = copy encode(0, [each(u8(0), 0x01, 0x1f, 0xff); data_bytes])[..data_bytes]
  var faded = card_of([:exactly(encode(0, data))], days: 1825), reader = Reader(usual_threshold)
  with Flash = edit faded {
    expect reader.recover(0, age_days: 1825, budget: 20).data == data
  }
}

test "it needs no knowledge of a chip's voltages" {
  (erased, charged) = each(
    (steady(20.0, 2.5), steady(32.0, 2.5)),
    (steady(190.0, 8.0), steady(228.0, 8.0)),
    (steady(60.0, 24.0), steady(135.0, 8.0)),
    (steady(50.0, 8.0), steady(125.0, 24.0)),
    (steady(10.0, 40.0), steady(200.0, 40.0)),
  )

  var other = card_of(eight_pages, physics: Physics { erased, charged, read_noise: 0.5 })
  var reader = Reader(usual_threshold)
  with Flash = edit other {
    expect reader.recover(0, age_days: 0, budget: 10).data == random_photo(0)
  }
}

// A chip whose levels each lie `depth` of their own spreads away from the valley's bottom.
fn valley_at(bottom: Threshold, depth: F64, erased_spread: Int, charged_spread: Int) -> Physics {
  Physics {
    erased: steady(F64(bottom) - depth * F64(erased_spread), F64(erased_spread)),
    charged: steady(F64(bottom) + depth * F64(charged_spread), F64(charged_spread)),
    read_noise: 0.2,
  }
}

type Spread = Int where 2 <= it <= 16

test "on any chip, the remembered threshold reads about as well as the best that was tried" (
  seed: Int,
  first: Threshold,
  bottom: Threshold,
  erased_spread: Spread,
  charged_spread: Spread,
) {
  physics = valley_at(bottom, depth: each(2.6, 6.0), erased_spread, charged_spread)
  var chip = card_of([:random], days: 0, seed, physics), reader = Reader(first)
  with Flash = edit chip {
    best = reading.best(reader.recover(0, age_days: 0, budget: 40).readings)
    again = reader.recover(0, age_days: 0, budget: 40).readings[0]

    // The worst of 30,000 such chips failed under 400 more. Nonsense fails about 2,000.
    expect again.failed_checks <= best.failed_checks + 500
  }
}

test "a clear valley near the end of the chip's range is found within the usual budget" {
  physics = valley_at(each(u8(5), 250), depth: 2.3, erased_spread: 25, charged_spread: 25)
  var chip = card_of([:random], physics: physics), reader = Reader(usual_threshold)
  with Flash = edit chip {
    expect reader.recover(0, age_days: 0, budget: 12).data == random_photo(0)
  }
}

type AnySpread = Int where 2 <= it <= 100

// Halving the 256 thresholds would take nine reads at worst.
test "a valley is found in ten reads, wherever it is and however wide" (
  seed: Int,
  first: Threshold,
  bottom: Threshold,
  spread: AnySpread,
) {
  physics = valley_at(bottom, depth: 2.45, erased_spread: spread, charged_spread: spread)
  var chip = card_of([:random], days: 0, seed, physics), reader = Reader(first)
  with Flash = edit chip {
    expect reader.recover(0, age_days: 0, budget: 10).data == random_photo(0)
  }
}

// About `count` random cells, each stuck at one of `values`. Half of those happen to be right.
fn scattered(count: Int, values: [Bool]) -> Map<Int, Bool> {
  var rng = random.new(count), stuck = Map<Int, Bool>()
  for at in 0..count {
    stuck[rng.below(matrix.cell_count)] = values[at % values.size]
  }

  stuck
}

test "a page with stuck cells that one read repairs isn't lost by starting somewhere else"
    with Flash = StuckCard { source: card_of(eight_pages), stuck: scattered(560, [true]) } {
  (first, budget) = each((usual_threshold, 1), (u8(80), 12))
  var reader = Reader(first)
  expect reader.recover(0, age_days: 0, budget).data == random_photo(0)
}

test "a page comes back though one of its levels is five times as wide as the other" {
  // About 1.3% of its cells are wrong at the best threshold.
  (erased_spread, charged_spread) = each((25, 5), (5, 25))
  physics = valley_at(128, depth: 2.15, erased_spread, charged_spread)
  var chip = card_of([:random], days: 0, seed: each(0..3), physics)
  var reader = Reader(usual_threshold)
  with Flash = edit chip {
    expect reader.recover(0, age_days: 0, budget: 12).data == random_photo(0)
  }
}

test "a page comes back with about 1% of its cells faded, 0.75% stuck, or some of each" (
  seed: Int,
  first: Threshold,
  erased_spread: Spread,
  charged_spread: Spread,
  stuck_at: [Bool; 2],
) {
  (depth, count) = each((2.3, 0), (2.6, 200), (2.9, 400), (4.0, 550))
  physics = valley_at(128, depth, erased_spread, charged_spread)
  source = card_of([:random], days: 0, seed, physics)
  var worn = StuckCard { source, stuck: scattered(count, stuck_at) }, reader = Reader(first)
  with Flash = edit worn {
    expect reader.recover(0, age_days: 0, budget: 16).data == random_photo(0)
  }
}

test "a failure says why in words" {
  readings: List<Reading> = [Reading { threshold: 128, failed_checks: 2000, ones: 0 }]
  (reason, words) = each(
    (Reason.budget_spent, "the page wasn't recovered within its budget of 1 read"),
    (Reason.every_threshold_tried, "the page wasn't recovered, though every threshold was tried"),
    (Reason.flash_fault, "the flash reported a fault after 1 read"),
  )

  failure = Unrecovered { reason, readings }
  expect "{failure}" == words
}

// A chip that ignores the threshold. Each read forces some cells to 0 or to 1, as its script says.
type ErraticChip { script: [(u16, Bool); 4], rng: random.Rng, reads: Size = 0 }

ErraticChip is Flash {
  fn read(edit self, address: Address, _threshold: Threshold, edit cells: Cells) -> Flash.read {
    (count, forced) = @script[@reads % 4]
    @reads += 1
    cells = encode(address, random_photo(address))
    for _ in 0..Int(count) + 600 {
      plain.force(edit cells, @rng.below(matrix.cell_count), forced)
    }

    :done
  }
}

test "reads that make no physical sense give the right data or none" (
  script: [(u16, Bool); 4],
  seed: Int,
) {
  var chip = ErraticChip { script, rng: random.new(seed) }, reader = Reader(usual_threshold)
  with Flash = edit chip {
    recovered = reader.recover(0, age_days: 0, budget: 4) catch failure {
      expect failure.reason == :budget_spent and reader.memory == Memory(usual_threshold)
      return
    }

    expect recovered.data == random_photo(0)
  }
}

// A card whose first read gives all zeros, though it answers `done`.
type GlitchingCard { source: Card, reads: Size = 0 }

GlitchingCard is Flash {
  fn read(edit self, address: Address, threshold: Threshold, edit cells: Cells) -> Flash.read {
    outcome = with Flash = edit @source { Flash.read(address, threshold, edit cells) }
    if @reads == 0 { cells.fill(0) }
    @reads += 1
    outcome
  }
}

test "one bad read that the chip calls done can use up the budget"
    with Flash = GlitchingCard { source: card_of([:good], days: 1000) } {
  var reader = Reader(usual_threshold)
  expect reader.recover(0, age_days: 1000, budget: 12) fails Unrecovered {
    reason: :budget_spent,
    ..,
  }

  expect Flash.reads == 12 and reader.memory == Memory(usual_threshold)
}

test "a large budget gets past such a read"
    with Flash = GlitchingCard { source: card_of([:good], days: 1000) } {
  var reader = Reader(usual_threshold)
  recovered = reader.recover(0, age_days: 1000, budget: 256)
  expect recovered.data == photo and recovered.readings.size > 12
}
