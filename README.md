# readlevels
A Stet package that rescues faded flash pages. It rereads a page at different thresholds, and judges each by how many sparse parity checks fail, without knowing the data. It narrows in on the valley between the charge levels, combines the reads into a confidence for each bit, and repairs the weakest. If repairs keep failing, it revises those confidences by what each attempt found, and ignores cells that look stuck. It then remembers the threshold for other pages of a similar age.

## Using it
Add the package with `stet add PATH/TO/THIS/FOLDER local/readlevels`.

```stet
import local/readlevels { Reader }
import local/readlevels/card { Card, usual_threshold }
import local/readlevels/flash { Flash }

fn main() {
  photo = List.filled(readlevels.data_bytes, u8(42))
  var camera_card = Card(seed: 1)
  for address in u64(0)..3 { camera_card.write(address, readlevels.encode(address, photo)) }
  camera_card.leave_in_drawer(days: 1000)

  var reader = Reader(usual_threshold)
  with Flash = edit camera_card {
    for address in u64(0)..3 {
      page = reader.recover(address, age_days: 1000, budget: 12)
      Console.print("intact: {page.data == photo}, reads: {page.readings.size}")
    }
  }
}
```
```
intact: true, reads: 2
intact: true, reads: 1
intact: true, reads: 1
```

| Name | What it does |
|-|-|
| `encode(address, data)` | Turns 4,096 bytes into the 4,608 to store: scrambled data, a CRC-64 and LDPC parity. Only pages in this format can be recovered. |
| `Reader.recover(address, age_days, budget)` | Returns the data, the best threshold and each reading. Otherwise it fails with `Unrecovered`, which has the reason and the readings. |
| `rescue.Rescue` | Recovers many pages a little at a time, as shown below. |
| `Reader.memory` | The remembered thresholds, with `get`, `suggest` and `remember`. |
| `flash.Flash` | The port that reads a page at one of 256 thresholds. Provide it to use your own chip or model. |
| `card.Card` | A simulated card. Its `Physics` sets its levels, fading and noise. |

demo/main.stet reads a card back over twenty years, and charts one recovery. To build and run it: `stet build demo/main.stet -o tmp/demo && tmp/demo`.

code/ has the page format, the decoders and the tests of a read for stuck cells and for bearing data out, and search/ has the valley, the steering, the confidences and the memory.

## Rescuing a whole card
A `Rescue` shares your reads among many pages, and can stop and carry on. Pages take turns in rounds of eight reads, so that hopeless ones don't eat the reads that easier ones need.

```stet
import local/readlevels { Reader }
import local/readlevels/card { Card, usual_threshold }
import local/readlevels/flash { Flash }
import local/readlevels/rescue { Page, Rescue }

fn main() {
  photo = List.filled(readlevels.data_bytes, u8(42))
  var camera_card = Card(seed: 1)
  for address in u64(0)..3 { camera_card.write(address, readlevels.encode(address, photo)) }
  camera_card.write(3, [0xff; 4608])  // This one is erased.
  camera_card.leave_in_drawer(days: 1000)

  pages = List.filled_by(4, at => Page { address: u64(at), age_days: 1000 })
  var reader = Reader(usual_threshold), job = Rescue(pages, budget: 12)
  while job.counts().waiting > 0 {
    rescued = with Flash = edit camera_card { job.run(edit reader, allowance: 5) }
    for page in rescued {
      Console.print("page {page.address} intact: {page.recovered.data == photo}")
    }

    counts = job.counts()
    Console.print("{job.total_reads} reads: {counts.looks_blank} blank, {counts.lost} lost")

    // A written page can look blank, so try those once the others are done.
    if counts.waiting == 0 { job.try_blank_pages() }
  }
}
```
```
page 0 intact: true
page 1 intact: true
page 2 intact: true
5 reads: 1 blank, 0 lost
10 reads: 0 blank, 0 lost
15 reads: 0 blank, 0 lost
16 reads: 0 blank, 1 lost
```

| Name | What it does |
|-|-|
| `Rescue(pages, budget)` | Starts a rescue, and reads nothing. Each page may be read `budget` times over all runs. It fails with `ListedTwice` if an address is repeated. |
| `add_pages(batch)` | Adds pages to the end of the list, and reads nothing. It fails with `ListedTwice` if the batch repeats an address or has one that's already listed, and then adds none. |
| `run(edit reader, allowance)` | Reads until the allowance is spent or no page is waiting. It hands over the pages that came back, in that order, and only this once. |
| `try_blank_pages()` | Lets the pages that now look blank wait again, keeping their first read. They're never set aside again, and one whose budget is spent is lost. |
| `progress(address)` | A page's readings, and its state: `:waiting`, `:back`, `:lost(reason)` or `:looks_blank`. It's none for a page that wasn't listed. |
| `counts()`, `total_reads` | How many pages are in each state, and the reads so far, including faults. |

**Pages that look blank.** A page is set aside if its first read doesn't bring it back, and at least 95% of its cells read as ones. An erased page does that, but so does a written one if its first threshold is above about 90% of its charged cells. That happens if the chip's levels lie below the usual threshold, if the page has faded very far, or if the threshold was remembered from pages that had faded much less. Data that happens to undo the scrambling is about 94% ones to begin with, and can look blank once a tenth of its charged cells are misread. So call `try_blank_pages` before you take such pages to be empty.

**Memory.** A waiting page takes about 160 bytes, and 4.6 KB more for each read so far, with their number rounded up to a power of two. That's 37 KB after one round, and 75 KB after two. A page that looks blank keeps its one read. One that's back or lost keeps no cells or data, just its 160 bytes and about 20 for each reading. So 262,144 pages take about 40 MB at the start, 1.3 GB if all look blank, and 10 GB if all are still waiting after a round. The pages that a run hands over take 4 KB each, so its allowance limits those too.

## Adding pages as you go
You can add a batch of pages before the first run or between any two, even when no page is waiting. Here page 0 is a directory, whose first bytes are the addresses of two photos.

```stet
import local/readlevels { Reader }
import local/readlevels/card { Card, usual_threshold }
import local/readlevels/flash { Flash }
import local/readlevels/rescue { Page, Rescue }

fn main() {
  photo = List.filled(readlevels.data_bytes, u8(42))
  var directory: List<u8> = [7, 4], camera_card = Card(seed: 1)
  directory.grow_to(readlevels.data_bytes, 0)
  camera_card.write(0, readlevels.encode(0, directory))
  for address in [u64(4), 7] { camera_card.write(address, readlevels.encode(address, photo)) }
  camera_card.leave_in_drawer(days: 1000)

  var reader = Reader(usual_threshold)
  var job = Rescue([Page { address: 0, age_days: 1000 }], budget: 12)
  while job.counts().waiting > 0 {
    rescued = with Flash = edit camera_card { job.run(edit reader, allowance: 5) }
    for page in rescued {
      if page.address == 0 {
        // A page can only be listed once, so leave out repeats and any that the rescue already has.
        named = Set.of(page.recovered.data[..2].map(byte => u64(byte)))
        unlisted = named.filter(address => job.progress(address) is none)
        job.add_pages(unlisted.map(address => Page { address, age_days: 1000 }))
      } else {
        Console.print("page {page.address} intact: {page.recovered.data == photo}")
      }
    }
  }

  Console.print("{job.total_reads} reads")
}
```
```
page 7 intact: true
page 4 intact: true
4 reads
```

An added page starts out waiting, with no readings and the rescue's whole budget, or lost if that's 0. So it's in the first round: it goes after the earlier pages that are still in that round, and ahead of those in later ones. Its first read is where the remembered thresholds suggest when that read is made. It's set aside if it looks blank, even if you called `try_blank_pages` earlier. `progress` and `counts` include it at once.

A batch is refused whole if it has an address twice, or a page that's already in the rescue, even one that's back or lost. The failure names that address, and the rescue carries on as it was. An empty batch is accepted. To try a lost page again, start a new rescue.

## Pages that are written again
A repair draws on all of a page's reads, and you may have written the page again since the earlier ones. So a recovery or a rescue only hands data over if the page's latest read **bears it out**.

That read is compared with the repaired cells twice: over the data and checksum, and over the parity. In each, it has to show at least 64 ones, of which at least seven in eight match, or else at least 64 zeros, of which as many match. Either will do, since a threshold that's far off misreads only one kind. A read that's all ones, all zeros or noise bears nothing out. Nor does a read of other data, but for the cases below, since changing even one byte changes about half of the parity, and never less than 32% of it.

If the read doesn't bear the data out, the page carries on as one that isn't repaired yet. Its earlier reads still count against its budget, aren't repeated, and still go into its repairs. So a page that you wrote again comes back with its new data or is lost. If it's lost, recover it afresh.

These rewrites can still go unnoticed, and leave you with the old data:
- One that's made after the read which brought the page back.
- One that leaves about seven in eight of the stored cells as they were, in the data and in the parity alike. That looks just like damage. It takes new data that was chosen to keep the parity, or changing cells without `encode`.
- One that only changes cells in one direction, such as writing over a page without erasing it. That looks just like a threshold that's far off.
- Any other, if the read matches the old parity by luck. That's very unlikely, but it's likeliest when the read has barely 64 cells to go by.

## How well it does
bench/main.stet recovers 4,096 simulated pages at each age with a budget of 12, 64 times over, which makes 1 GiB. An argument changes the 64. These times are for one core with AVX-512, and leave out the reads themselves.

| Age | Pages lost | Reads a page | Time a page |
|-|-:|-:|-:|
| New | 0 | 1.00 | 4 µs |
| 30 days | 0 | 1.00 | 9 µs |
| 1 year | 0 | 1.00 | 10 µs |
| 5 years | 0 | 1.16 | 99 µs |
| 10 years | 2 | 2.79 | 376 µs |

With fading alone, twelve reads reach about 1.9% of cells wrong at the best threshold. That falls to about 1.4% if one level is three times as wide as the other, and to about 1% if it's eight times as wide. A valley at the very end of the chip's range can only be read from one side, and then reaches little more than one read does.

## Bad cells
**Scattered ones.** A bad cell is one that's stuck at the wrong value, or was written wrong. These cost more than faded ones, since no threshold shows them to be weak. At these limits, the simulated card loses at most one page in 100. The first row is what one read repairs, the second is for stuck cells alone, and the rest are for fading and bad cells together.

| Age in days | Budget | Scattered bad cells |
|-:|-:|-:|
| 0 | 1 | 250 (0.68%) |
| 0 | 12 | 300 (0.81%) |
| 365 | 12 | 270 (0.73%) |
| 1,825 | 12 | 140 (0.38%) |
| 3,650 | 12 | 15 (0.04%) |

Losses rise quickly beyond them. One read loses 5% of pages at 295 cells, and twelve lose up to 15% of new pages at 320, and over a third of ten-year-old ones at 100.

**Patterns.** A new page takes one read with any one of these, wherever it lies:
- Any four wrong cells.
- One bit that's stuck at 0 or 1 in every eighth byte, as on a broken bus line.
- A run of up to 64 stuck bytes, as after a write that was cut short.

A five-year-old page still comes back with such a bit, or with a run that's stuck at one value. At ten years, about one in twenty is lost.

These are beyond what's promised, and can lose a page:
- More than four wrong cells that are placed so as to hide each other. That's very rare by chance.
- A longer run, or one in which nearly every cell is wrong. About half of a stuck run's cells happen to be right.
- A run of differing bytes on a faded page. At five years, 48 to 64 of them lose a few pages in 100.
- Stuck cells in data that happens to undo the scrambling. They're spotted by their pattern, which such data hides.

## What's proved
These hold for each call of `recover`, whatever the flash answers.
- **Reads.** It reads only the page that was asked for, never twice at one threshold, no more often than the budget allows, and not again after a fault.
- **Data.** It returns data only from cells that fail no parity check and match their checksum, and which the latest read bears out. Those are the repaired cells, whose parity may have been worked out afresh from data that matched its checksum. All three things are checked on every call. The proof is that nothing gets around those checks, and that the first two are right. That the third counts as described above is only tested. The data is what `encode` was given, if the cells' first 4,096 bytes were restored exactly. That wrong cells don't pass those checks by chance is very likely, and can't be proved.
- **Giving up.** It only says that the budget is spent if it is, and that every threshold was tried if all 256 were. It reports a fault exactly when the flash did. It never gives up on a read whose parity and checksum already pass.
- **Readings.** Whether it succeeds or fails, it lists each read that the flash completed, in order, with its true counts of failed checks and of ones.
- **Remembered thresholds.** A failure leaves them as they were. A success changes only the one for similar ages, and the next recovery at such an age reads there first.
- **Which threshold is remembered.** It's that of the read which failed the fewest checks, or one between two neighboring reads on opposite sides of the valley. Neither of those two was nonsense. Finding the valley, and choosing the place between them, are only tested.
- **No crash.** It ends and doesn't panic, as long as the same is true of your `Flash` provider, and memory doesn't run out.
- **No overflow.** None of the one-byte sums in the confidences and the decoder wraps around.

These hold for a rescue, over all of its runs, whenever pages are added and whatever the flash answers.
- **Allowance.** A run never reads more than its allowance, and only reads less if no page is left waiting. Nothing but a run reads.
- **Reads.** No page is read twice at one threshold or beyond its budget, and no unlisted page is read. A list is refused exactly when it repeats an address, and the refusal names one that it repeats.
- **Adding pages.** A batch is refused exactly when it repeats an address or has one that's already listed. The refusal names such an address, and changes nothing. An accepted batch goes after every earlier page, in the order given, with the ages given, no reads and the whole budget. The earlier pages and the total stay as they were. Adding reads nothing, and changes no remembered threshold.
- **Order.** Each read goes to a waiting page in the lowest round, the earliest in the list.
- **Data.** A page is handed over once, by the run in which it came back, and only from cells whose parity and checksum both passed, and which that page's latest read bears out. Those are the same checks as for `recover`.
- **Remembered thresholds.** Only a page that comes back changes one, and only the one for similar ages. It sets that at once, and a page's first read is where they suggest at that moment. Those last two are proved for each read on its own. That a run keeps the new threshold, for its later pages and for you, is only tested.
- **Counts.** The counts agree with the pages' states, and the total with the reads made. A page only looks blank if it has one reading, with at least 35,021 ones.
- **No crash,** on the same terms as for `recover`.

For a rescue, it's only tested that a readable page does come back, and that a page's readings and its reason for being lost are true.

The claims are on `recover`, `Rescue` and their helpers, and in proved.stet. They take the standard library's own claims on trust, such as those about the CRC and sorting.

## What's only tested
- That faded pages come back intact, in few reads, and that the remembered threshold is near the valley's real bottom. That's tried on simulated chips with valleys of many places and shapes, and with stuck cells, but never on a real one.
- That a page which was written again comes back with its new data in a new recovery, and doesn't give its old data in a rescue that's under way. test/rewritten_pages.sh tries about 5,000 such rescues.
- How many pages of a whole card come back, and in how many reads, when they fade at different paces. test/whole_card.sh checks those two columns of the table above, but not the times.
- The limits for bad cells. test/bad_cells.sh reads the table above and tries 2,000 pages at each row, and test/damaged_pages.sh tries each pattern all over a page. The figures for losses beyond those, and for levels of different widths, were only measured by hand.
- That the parity which `encode` writes passes every check, and that the checks cover each cell and share few cells.
- That the vectorized decoder agrees with a plain version that takes a cell at a time, and that each confidence is about right.
- Where a recovery starts when no threshold is remembered for its age.
- That it makes no difference how reads are split among runs, and that each page of a rescue goes as a single recovery would, with the same readings, threshold and reason for being lost. Likewise the order in which pages are handed over, that every page which looks blank is set aside, which address a refusal names if several are at fault, and what `progress` reports. rescue_model.tests compares all of that with a slow model, and test/faded_cards.sh rescues whole simulated cards.
- That 262,144 pages take about as long in runs of one read, or added one at a time with a run after each, as in one run (test/largest_list.sh). A rescue's memory was only measured by hand.
- The simulated card, and that the examples above work from another project (test/importer.sh).

`encode` checks at run time that its data is 4,096 bytes, and panics if it isn't.
