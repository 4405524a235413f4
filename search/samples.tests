// Reads of one simulated page, for the tests in this folder.

import ../card { Card }
import ../code/page
import ../flash { Cells, Flash, Threshold }
import ./reading { Reading }

pub const written = page.encode(0, [u8(0); page.data_bytes])

pub fn read_after(
  days: u32,
  thresholds: [Threshold],
  seed: Int = 1,
) -> (List<Reading>, List<Cells>) {
  var card = Card(seed), readings = List<Reading>(), snapshots = List<Cells>()
  card.write(0, written)
  card.leave_in_drawer(days)
  for threshold in thresholds {
    var cells = [u8(0); 4608]
    with Flash = edit card { expect Flash.read(0, threshold, edit cells) == :done }
    readings.push(Reading(threshold, cells))
    snapshots.push(cells)
  }

  (readings, snapshots)
}
