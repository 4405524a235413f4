// New pages with a few bad cells, which lie in patterns and not at random.

import ./card { Card, usual_threshold }
import ./flash { Address, Cells, Flash }
import ./readlevels { Memory, Reader, Recovered, encode }
import ./rescue { Page, Rescue }
import /test/support/cards { card_of }
import /test/support/pages { photo }

type Way = alone | in_a_rescue

// Damages and writes each page, and expects it back intact from a new reader.
fn bring_back(addresses: [Address], way: Way, damage: fn(edit Cells)) -> List<Recovered> {
  var chip = Card(seed: 1), back = List<Recovered>()
  for address in addresses {
    var cells = encode(address, photo)
    damage(edit cells)
    chip.write(address, cells)
  }

  for address in addresses {
    recovered = with Flash = edit chip { read_page(address, way) }
    expect recovered.data == photo
    back.push(recovered)
  }

  back
}

fn read_page(address: Address, way: Way) -> Recovered {
  var reader = Reader(usual_threshold)
  if way is :alone { return reader.recover(address, age_days: 0, budget: 12) }

  var job = Rescue([Page { address, age_days: 0 }], budget: 12)
  [rescued] = job.run(edit reader, allowance: 12) else panic("page {address} was lost")
  rescued.recovered
}

fn first_addresses(count: Size) -> List<Address> { List.filled_by(count, at => u64(at)) }

test "pages come back with a bit stuck in every eighth byte" {
  is_set = each(true, false)
  back = bring_back(first_addresses(64), each(Way.all), (edit cells) => {
    for at in 0..=4600 by 8 { cells[at] = (cells[at] & 0xfe) | u8(is_set) }
  })

  expect back.size == 64
}

test "a page with a short run of stuck bytes near its end takes one read" {
  (address, from, to) = each((u64(4), 4200, 4224), (u64(0), 4560, 4608))
  is_only_page = each(true, false)
  addresses: List<Address> = if is_only_page { [address] } else { first_addresses(50) }
  back = bring_back(addresses, each(Way.all), (edit cells) => cells[from..to].fill(0xff))
  expect back.all(recovered => recovered.readings.size == 1)
}

test "a page with four wrong cells that hide each other takes one read" {
  (wrong, failed_checks) = each(
    ([(4112, 0), (4120, 0), (4128, 0), (4136, 0)], 2),
    ([(91, 0), (3553, 3), (4176, 5), (4184, 5)], 4),
  )

  back = bring_back(first_addresses(100), each(Way.all), (edit cells) => {
    for (at, bit) in wrong { cells[at] ^= u8(1) << bit }
  })

  expect back.all(recovered => recovered.readings.size == 1)
  expect back[0].readings[0].failed_checks == failed_checks
}

test "a page from another address is lost after its whole budget, even if its end is stuck" {
  var cells = encode(1, photo), reader = Reader(usual_threshold)
  if each(false, true) { cells[4560..].fill(0xff) }
  var chip = card_of([:exactly(cells)])
  with Flash = edit chip {
    _ = reader.recover(0, age_days: 0, budget: 12) catch failure {
      expect failure.reason == :budget_spent and failure.readings.size == 12
      expect reader.memory == Memory(usual_threshold)
      return
    }
  }

  panic("the page shouldn't come back")
}
