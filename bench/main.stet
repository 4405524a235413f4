// Times recoveries at several ages. The simulated card is far slower than the recovery, so its
// reads are recorded first, and then played back against the clock. An argument sets how many
// times.

import random
import readlevels { Reader }
import readlevels/card { Card, usual_threshold }
import readlevels/flash { Address, Cells, Flash, Threshold }

// Together these make 1 GiB at each age.
const page_count: Address = 4096
const usual_replays = 64

const budget = 12

// The same recoveries always make the same reads, so those are just played in order.
type Tape { reads: List<Cells>, position: Size = 0 }

Tape is Flash {
  fn read(edit self, _address: Address, _threshold: Threshold, edit cells: Cells) -> Flash.read {
    cells = @reads[@position]
    @position = (@position + 1) % @reads.size
    :done
  }
}

type Recorder { source: Card, reads: List<Cells> = [] }

Recorder is Flash {
  fn read(edit self, address: Address, threshold: Threshold, edit cells: Cells) -> Flash.read {
    outcome = with Flash = edit @source { Flash.read(address, threshold, edit cells) }
    @reads.push(cells)
    outcome
  }
}

type Replays = u16 where it > 0

fn main() -> u8 {
  replays = replays_asked_for() else {
    Log.line("usage: bench [REPLAYS]")
    return 2
  }

  for days in [u32(0), 30, 365, 1825, 3650] {
    var recorder = Recorder { source: card_after(days) }
    lost = with Flash = edit recorder { count_lost_pages(days) }
    reads = F64(recorder.reads.size) / F64(page_count)

    var tape = Tape { reads: recorder.reads }
    start = Clock.monotonic()
    for _ in 0..replays {
      if (with Flash = edit tape { count_lost_pages(days) }) != lost {
        panic("the replay differed")
      }
    }

    micros = F64((Clock.monotonic() - start).micros()) / F64(page_count * replays)
    speed =
      "{micros.to_fixed(1)} us a page, {(F64(readlevels.data_bytes) / micros).to_fixed(0)} MB/s"
    Console.print("{days} days: {lost} of {page_count} lost, {reads.to_fixed(2)} reads and {speed}")
  }

  0
}

fn replays_asked_for() -> Replays? {
  match Env.args() {
    [] => usual_replays
    [count] => Replays.of(try count.to_int())
    else => none
  }
}

fn card_after(days: u32) -> Card {
  var faded = Card(seed: 1), rng = random.new(2)
  for address in 0..page_count {
    faded.write(address, readlevels.encode(address, rng.bytes(readlevels.data_bytes)))
  }

  faded.leave_in_drawer(days)
  faded
}

fn count_lost_pages(days: u32) -> Int {
  var reader = Reader(usual_threshold), lost = 0
  for address in 0..page_count {
    _ = reader.recover(address, days, budget) catch _ { lost += 1 }
  }

  lost
}
