// Recovers pages that have bad cells scattered over them, and prints how many are lost.
// Its arguments are the pages' age in days, the budget and the number of bad cells.

import cores
import random
import readlevels { Reader, data_bytes, encode }
import readlevels/card { usual_threshold }
import readlevels/flash { Flash }
import /test/support/cards { StuckCard, card_of }
import /test/support/plain

const page_count = 2000
const cell_count = 4608 * 8

data Trial { age_days: u32, budget: Size, bad_cells: Size }

fn main() -> u8 {
  trial = trial_asked_for() else {
    Log.line("usage: bad_cells DAYS BUDGET CELLS")
    return 2
  }

  outcomes = cores.map(List.filled_by(page_count, at => at), seed => is_lost(trial, seed))
  Console.print("{outcomes.count(lost => lost)} of {page_count}")
  0
}

fn trial_asked_for() -> Trial? {
  [days, budget, cells] = Env.args() else return none
  Trial {
    age_days: try u32.of(try days.to_int()),
    budget: try Size.of(try budget.to_int()),
    bad_cells: try Size.of(try cells.to_int()),
  }
}

// On every other page the bad cells are stuck. On the rest they're written wrong, and then fade.
fn is_lost(trial: Trial, seed: Int) -> Bool {
  var rng = random.new(seed), wrong = Map<Int, Bool>()
  photo = rng.bytes(data_bytes)
  var cells = encode(0, photo)
  while wrong.size < trial.bad_cells {
    cell = rng.below(cell_count)
    wrong[cell] = not plain.is_one(cells, cell)
  }

  for cell, value in wrong { plain.force(edit cells, cell, value) }
  source = card_of([:exactly(cells)], trial.age_days, seed)
  var worn = StuckCard { source, stuck: if seed % 2 == 0 { wrong } else { Map() } }

  var reader = Reader(usual_threshold)
  with Flash = edit worn {
    recovered = reader.recover(0, trial.age_days, trial.budget) catch _ { return true }
    if recovered.data != photo { panic("page {seed} came back wrong") }
  }

  false
}
