// Reads of one simulated page, for the tests in this folder.

import /test/support/cards { card_of }
import ../code/page
import ../flash { Cells, Flash, Threshold }
import ./reading { Reading }

pub const written = page.encode(0, [u8(0); page.data_bytes])

pub fn read_after(
  days: u32,
  thresholds: [Threshold],
  seed: Int = 1,
) -> (List<Reading>, List<Cells>) {
  var card = card_of([:exactly(written)], days, seed)
  var readings = List<Reading>(), snapshots = List<Cells>()
  for threshold in thresholds {
    var cells = [u8(0); 4608]
    with Flash = edit card { expect Flash.read(0, threshold, edit cells) == :done }
    readings.push(Reading(threshold, cells))
    snapshots.push(cells)
  }

  (readings, snapshots)
}
