// Leaves a simulated card in a drawer, and tries to read it back as the years pass.

import random
import readlevels { Reader }
import readlevels/card { Card, usual_threshold }
import readlevels/flash { Address, Flash }

const page_count: Address = 32
const budget = 12

fn main() {
  var camera_card = Card(seed: 2027)
  for address in 0..page_count {
    camera_card.write(address, readlevels.encode(address, photo(address)))
  }

  Console.print("years  recovered  first page's reads  later pages' reads  remembered threshold")
  var years_so_far: u32 = 0
  for years in [u32(0), 1, 3, 5, 8, 10, 14, 20] {
    camera_card.leave_in_drawer((years - years_so_far) * 365)
    years_so_far = years
    with Flash = edit camera_card { print_survey(years) }
  }

  camera_card.write(0, readlevels.encode(0, photo(0)))
  camera_card.leave_in_drawer(10 * 365)
  with Flash = edit camera_card { print_recovery(0, years: 10) }
}

fn photo(address: Address) -> List<u8> {
  var rng = random.new(address)
  rng.bytes(readlevels.data_bytes)
}

// Reads the whole card with a reader that has never seen it.
fn print_survey(years: u32) {
  var reader = Reader(usual_threshold), reads = List<Int>(), good = 0
  for address in 0..page_count {
    page = reader.recover(address, years * 365, budget) catch failure {
      reads.push(failure.readings.size)
      continue
    }

    reads.push(page.readings.size)
    if page.data == photo(address) { good += 1 }
  }

  later_reads = F64(reads[1..].sum()) / F64(reads.size - 1)
  remembered = reader.memory.get(years * 365).map(threshold => "{threshold}") else "none"
  columns = [
    "{years}".pad_start(5),
    "{good} of {page_count}".pad_start(9),
    "{reads[0]}".pad_start(18),
    later_reads.to_fixed(1).pad_start(18),
    remembered.pad_start(20),
  ]

  Console.print(columns.join("  "))
}

fn print_recovery(address: Address, years: u32) {
  var reader = Reader(usual_threshold)
  page = reader.recover(address, years * 365, budget)

  Console.print(
    "\nOne page after {years} years. Nonsense fails half of its {readlevels.check_count} checks.\n"
  )
  Console.print("threshold  failed checks")
  for reading in page.readings {
    threshold = "{reading.threshold}".pad_start(9)
    failed = "{reading.failed_checks}".pad_start(4)
    Console.print("{threshold}  {failed} {"#".repeat(reading.failed_checks / 40)}")
  }

  Console.print("\nIts parity and checksum pass. Others of its age will start at {page.threshold}.")
}
