// Rescues 262,144 pages in one run, in runs of one read, and by adding them one at a time, and
// compares their times.

import readlevels { Reader }
import readlevels/flash { Address, Cells, Flash, Threshold }
import readlevels/rescue { Page, Rescue }
import /test/support/pages { photo }

const page_count = 262_144

// Of every 32 pages, one is erased, one is hopeless, 22 have faults and 8 are good. It answers at
// once, so the time is mostly the rescue's own.
type QuickChip {}

QuickChip is Flash {
  fn read(self, address: Address, _threshold: Threshold, edit cells: Cells) -> Flash.read {
    match address % 32 {
      0 => cells.fill(0xff)
      1 => cells.fill(0)
      2..=23 => return :fault
      else => cells = readlevels.encode(address, photo)
    }

    :done
  }
}

fn main() {
  large = time_rescue(allowance: 1 << 40)
  small = time_rescue(allowance: 1)
  Log.line("one run took {large}, and runs of one read took {small}")

  // A scan of the list in each run would take hundreds of times as long.
  Console.print("small runs take about as long: {small < large * 4}")

  // Short runs let the waiting pages pile up, and long ones leave none.
  for allowance in [1, 1 << 40] {
    added = time_rescue(allowance, starting_size: 0)
    Log.line("adding them one at a time, with runs of {allowance}, took {added}")
    Console.print("adding takes about as long: {added < large * 4}")
  }
}

// Pages after the starting list are added one at a time, with a run after each.
fn time_rescue(allowance: Size, starting_size: Size = page_count) -> Duration {
  pages = List.filled_by(page_count, at => Page { address: u64(at), age_days: 0 })
  start = Clock.monotonic()
  var reader = Reader(128), job = Rescue(pages[..starting_size], budget: 12)
  var listed = starting_size, handed_over = 0
  while listed < page_count or job.counts().waiting > 0 {
    if listed < page_count {
      job.add_pages([pages[listed]])
      listed += 1
    }

    rescued = with Flash = QuickChip {} { job.run(edit reader, allowance) }
    handed_over += rescued.count(one => job.progress(one.address)?.state == :back)
    job.try_blank_pages()
  }

  Console.print("{job.total_reads} reads, {handed_over} back, {job.counts().lost} lost")
  Clock.monotonic() - start
}
