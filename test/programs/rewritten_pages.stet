// Writes a waiting page again between two runs of a rescue, and checks what the second hands over.

import cores
import random
import readlevels { Memory, Reader, data_bytes, encode }
import readlevels/card { usual_threshold }
import readlevels/flash { Cells, Flash }
import readlevels/rescue { Page, Rescue }
import /test/support/cards { WatchedCard, card_of }
import /test/support/pages { photo }

const budget = 12

// The page is `age_days` old at the first run, and `days_between` pass after it's written again.
data Trial { seed: Int, age_days: u32, first_run: Size, days_between: u32 }

// `new_photo` is none if the cells hold no data for this page.
data Rewrite { cells: Cells, new_photo: List<u8>? }

type Outcome = back_before_rewrite | right | wrong_data | broke_a_rule

fn main() {
  all_new = rewrite_as(List.filled(data_bytes, u8(43)))
  report("43s", cores.map(trials(seeds: 100, delays: [0, 1000]), trial => outcome(trial, all_new)))

  // After the longest delay, the new cells have faded about as far as the old ones had.
  for kind in Kind.all {
    outcomes = cores.map(trials(seeds: 20, delays: [0, 1000, 4000]), trial => {
      outcome(trial, drawn_rewrite(kind, seed: trial.seed * 8 + trial.first_run))
    })

    report(kind.name, outcomes)
  }
}

type Kind = one_bit | one_byte | new_ending | all_random | cut_short | misplaced | erased | charged

fn drawn_rewrite(kind: Kind, seed: Int) -> Rewrite {
  var rng = random.new(seed), changed = photo
  at = rng.below(data_bytes)
  match kind {
    :one_bit => changed[at] ^= u8(1) << rng.below(8)
    :one_byte | :cut_short => changed[at] ^= u8(rng.between(1, 255))
    :new_ending => changed[at..].fill(0)
    :all_random => changed = rng.bytes(data_bytes)
    :misplaced => return Rewrite { cells: encode(1, changed), new_photo: none }
    :erased => return Rewrite { cells: [0xff; 4608], new_photo: none }
    :charged => return Rewrite { cells: [0; 4608], new_photo: none }
  }

  var rewrite = rewrite_as(changed)
  if kind is :cut_short { rewrite.cells[rng.between(4000, 4607)..].fill(0xff) }
  rewrite
}

fn rewrite_as(new_photo: List<u8>) -> Rewrite { Rewrite { cells: encode(0, new_photo), new_photo } }

fn trials(seeds: Int, delays: [u32]) -> List<Trial> {
  var all = List<Trial>()
  for seed in 0..seeds {
    for age_days in [u32(3650), 5110] {
      for first_run in 1..=8 {
        for days_between in delays { all.push(Trial { seed, age_days, first_run, days_between }) }
      }
    }
  }

  all
}

fn report(title: Str, outcomes: [Outcome]) {
  rescues = outcomes.count(one => one is not :back_before_rewrite)
  wrong = outcomes.count(one => one is :wrong_data)
  broken = outcomes.count(one => one is :broke_a_rule)
  Console.print("{title}: {rescues} rescues, {wrong} gave wrong data, {broken} broke another rule")
}

fn outcome(trial: Trial, rewrite: Rewrite) -> Outcome {
  var watched = WatchedCard { source: card_of([:good], trial.age_days, trial.seed) }
  var reader = Reader(usual_threshold)
  var job = Rescue([Page { address: 0, age_days: trial.age_days }], budget) catch _ {
    panic("the page is only listed once")
  }

  _ = with Flash = edit watched { job.run(edit reader, trial.first_run) }
  if job.counts().waiting == 0 { return :back_before_rewrite }

  watched.source.write(0, rewrite.cells)
  watched.source.leave_in_drawer(trial.days_between)
  rescued = with Flash = edit watched { job.run(edit reader, allowance: 100) }
  if rescued.any(page => page.recovered.data != rewrite.new_photo) { return :wrong_data }

  reads = watched.asked.size
  is_within_limits = reads <= budget and Set.of(watched.asked).size == reads
  is_fairly_lost = reads == budget and reader.memory == Memory(usual_threshold)
  if is_within_limits and (rescued.size == 1 or is_fairly_lost) { :right } else { :broke_a_rule }
}
