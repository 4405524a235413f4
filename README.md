# readlevels
This Stet package gets data back from flash pages that have faded, as on a camera card that was left in a drawer. It rereads a page at different thresholds until it can repair it, and remembers the best threshold for other pages of a similar age.

**It can only recover pages that were stored by its own `encode`, and it has never been tried on a real chip.** Every figure here comes from a simulated card. Read the [limits](#limits) before you rely on it.

## Recovering a page
In your project, run `stet add PATH/TO/THIS/FOLDER local/readlevels`. Then save this as src/main.stet, and run `stet run src/main.stet`.

```stet
import local/readlevels { Reader }
import local/readlevels/card { Card, usual_threshold }
import local/readlevels/flash { Flash }

fn main() {
  photo = List.filled(readlevels.data_bytes, u8(42))
  var camera_card = Card(seed: 1)
  for address in u64(0)..3 { camera_card.write(address, readlevels.encode(address, photo)) }
  camera_card.leave_in_drawer(days: 1000)

  var reader = Reader(usual_threshold)
  with Flash = edit camera_card {
    for address in u64(0)..3 {
      page = reader.recover(address, age_days: 1000, budget: 12)
      Console.print("intact: {page.data == photo}, reads: {page.readings.size}")
    }
  }
}
```
```
intact: true, reads: 2
intact: true, reads: 1
intact: true, reads: 1
```

- `encode(address, data)` turns 4,096 bytes into the 4,608 to store, which are the scrambled data, a checksum and parity. It panics if the data is any other size.
- `reader.recover(address, age_days, budget)` reads a page at most `budget` times. It returns the data, the best threshold and a reading for each read. Otherwise it fails with `Unrecovered`, which has the readings and says whether the budget was spent, all 256 thresholds were tried or the flash reported a fault. A wrong age can cost reads, but can't make the data wrong.
- `reader.memory` has the remembered thresholds, with the methods `get`, `suggest` and `remember`.
- `Flash` is the port that reads a page at one threshold. Provide it to use your own chip. `Card` is the simulated one, and its `Physics` sets its levels, fading and noise.

To watch a card fade over twenty years, and see a chart of one recovery, run `stet build demo/main.stet -o tmp/demo && tmp/demo` in this folder.

## Rescuing many pages
A `Rescue` shares your reads among many pages, and can stop and carry on. Pages take turns in rounds of eight reads, so that hopeless ones don't use up the reads that easier ones need.

```stet
import local/readlevels { Reader }
import local/readlevels/card { Card, usual_threshold }
import local/readlevels/flash { Flash }
import local/readlevels/rescue { Page, Rescue }

fn main() {
  photo = List.filled(readlevels.data_bytes, u8(42))
  var camera_card = Card(seed: 1)
  for address in u64(0)..3 { camera_card.write(address, readlevels.encode(address, photo)) }
  camera_card.write(3, [0xff; 4608])  // This one is erased.
  camera_card.leave_in_drawer(days: 1000)

  pages = List.filled_by(4, at => Page { address: u64(at), age_days: 1000 })
  var reader = Reader(usual_threshold), job = Rescue(pages, budget: 12)
  while job.counts().waiting > 0 {
    rescued = with Flash = edit camera_card { job.run(edit reader, allowance: 5) }
    for page in rescued {
      Console.print("page {page.address} intact: {page.recovered.data == photo}")
    }

    counts = job.counts()
    Console.print("{job.total_reads} reads: {counts.looks_blank} blank, {counts.lost} lost")

    // A written page can look blank, so try those once the others are done.
    if counts.waiting == 0 { job.try_blank_pages() }
  }
}
```
```
page 0 intact: true
page 1 intact: true
page 2 intact: true
5 reads: 1 blank, 0 lost
10 reads: 0 blank, 0 lost
15 reads: 0 blank, 0 lost
16 reads: 0 blank, 1 lost
```

- `Rescue(pages, budget)` lists the pages, and lets each be read `budget` times over all runs.
- `run(edit reader, allowance)` reads until the allowance is spent or no page is waiting. It hands over the pages that came back, in that order, and only this once.
- `progress(address)` gives a page's readings and its state, which is `:waiting`, `:back`, `:lost(reason)` or `:looks_blank`. It gives none for a page that isn't listed. `counts()` says how many pages are in each state, and `total_reads` counts the reads, including faults.
- `try_blank_pages()` lets the pages that now look blank wait again, and they're never set aside again. A page is set aside as looking blank if its first read doesn't bring it back, and at least 95% of its cells (35,021) read as ones. An erased page does that, but so can a written one, if its first threshold is too high or its data happens to undo the scrambling. So always try them.
- `add_pages(batch)` adds pages to the end of the list, before or between any runs. Each starts in the first round, with the whole budget.

A list or a batch is refused whole, with `ListedTwice`, if it repeats an address or has a page that's already in the rescue. So to try a lost page again, start a new rescue.

The next example adds pages as it learns of them. Page 0 is a directory, whose first bytes are the addresses of two photos.

```stet
import local/readlevels { Reader }
import local/readlevels/card { Card, usual_threshold }
import local/readlevels/flash { Flash }
import local/readlevels/rescue { Page, Rescue }

fn main() {
  photo = List.filled(readlevels.data_bytes, u8(42))
  var directory: List<u8> = [7, 4], camera_card = Card(seed: 1)
  directory.grow_to(readlevels.data_bytes, 0)
  camera_card.write(0, readlevels.encode(0, directory))
  for address in [u64(4), 7] { camera_card.write(address, readlevels.encode(address, photo)) }
  camera_card.leave_in_drawer(days: 1000)

  var reader = Reader(usual_threshold)
  var job = Rescue([Page { address: 0, age_days: 1000 }], budget: 12)
  while job.counts().waiting > 0 {
    rescued = with Flash = edit camera_card { job.run(edit reader, allowance: 5) }
    for page in rescued {
      if page.address == 0 {
        // A page can only be listed once, so leave out repeats and any that the rescue already has.
        named = Set.of(page.recovered.data[..2].map(byte => u64(byte)))
        unlisted = named.filter(address => job.progress(address) is none)
        job.add_pages(unlisted.map(address => Page { address, age_days: 1000 }))
      } else {
        Console.print("page {page.address} intact: {page.recovered.data == photo}")
      }
    }

    // A written page can look blank, so try those once the others are done.
    if job.counts().waiting == 0 { job.try_blank_pages() }
  }

  Console.print("{job.total_reads} reads")
}
```
```
page 7 intact: true
page 4 intact: true
4 reads
```

## What's proved
These hold for each call of `recover`, whatever the flash answers.
- **Reads.** It reads only the page that you asked for, never twice at one threshold, never beyond the budget, and not again after a fault. It lists each completed read in order, with its true counts of failed checks and of ones.
- **Data.** It only returns data from repaired cells that pass their parity and their checksum, and that the latest read bears out, which means that it agrees with them closely enough (NOTES.md says how closely). All three are checked on every call. The proof is that nothing gets around those checks, and that the first two are right. The data is what `encode` was given, if the first 4,096 bytes were restored exactly. It's very unlikely that wrong cells pass by chance, but that can't be proved.
- **Giving up.** The reason that it gives is true, and it always reports a fault. It never gives up on a read whose parity and checksum already pass.
- **Remembered thresholds.** A failure leaves them alone. A success changes only the one for similar ages, and the next recovery at such an age reads there first. It's the threshold of the read that failed the fewest checks, or lies between two neighboring reads that weren't nonsense and were on opposite sides of the estimated valley between the charge levels.
- **No crash.** It ends and doesn't panic, as long as the same is true of your `Flash` provider and memory doesn't run out. None of the repair's one-byte sums wraps around.

These hold for a rescue, over all of its runs, whenever pages are added and whatever the flash answers.
- **Reads.** Only a run reads. It never exceeds its allowance, and only reads less if no page is left waiting. Each read goes to a waiting page in the lowest round, the earliest in the list. No page is read twice at one threshold or beyond its budget, and no unlisted page is read.
- **The list.** A list or a batch is refused exactly when it repeats an address or has one that's already listed. The refusal names such an address, and changes nothing. Accepted pages go at the end, in the order and with the ages given, and leave the earlier ones as they were.
- **Data.** A page is handed over once, by the run in which it came back, and after the same three checks as in `recover`.
- **Remembered thresholds.** Only a page that comes back changes one, and only the one for similar ages. For each read on its own, it's proved that a success sets that at once, and that a page's first read is where they suggest at that moment.
- **Counts.** The counts agree with the pages' states, and the total with the reads made. A page only looks blank if it has one reading, with at least 35,021 ones.
- **No crash.** This holds on the same terms as for `recover`.

The proofs take the standard library's own claims on trust, such as those about the checksum and sorting.

## What's only tested
- **That a page comes back at all is only tested,** as is how few reads it takes. So are finding the valley, choosing a threshold near its bottom, and where to start when none is remembered for an age.
- So are the parity that `encode` writes, the decoders' answers, the confidence that they put in each cell, and the simulated card.
- So is the check that a read bears data out. It's tried on about 5,000 pages that are written again in the middle of a rescue, and none gives its old data.
- A rescue is compared with a slow model. That tests that each page goes as a single recovery would, with true readings and a true reason for being lost, however you split your reads among runs. It also tests that a run keeps each new threshold, the order in which pages are handed over, that every page which looks blank is set aside, which address a refusal names, and what `progress` reports.
- Scripts run the three examples above from another project. They also check both tables below (but not the times), the patterns that take one read or come back at five years, and the list of 262,144 pages. The other figures below were only measured by hand.

## Limits
### The chip
- A card that's pulled out during a run loses every waiting page that the run reaches, since a fault loses its page and the run carries on. Those pages need a new rescue.
- A `Flash` provider that waits, as by `tasks.sleep`, doesn't compile. Blocking calls work.
- The chip has to report a bad read as a fault. One bad read that it calls `done` can't make the data wrong, but can use up the budget. Pages that take 2 to 5 reads then took 95 to 164.

### Fading and speed
bench/main.stet recovers 4,096 pages at each age, with a budget of 12. These times are for one core with AVX-512, and leave out the reads themselves.

| Age | Pages lost | Reads a page | Time a page |
|-|-:|-:|-:|
| New | 0 | 1.00 | 4 µs |
| 30 days | 0 | 1.00 | 9 µs |
| 1 year | 0 | 1.00 | 10 µs |
| 5 years | 0 | 1.16 | 99 µs |
| 10 years | 2 | 2.79 | 376 µs |

A card near its end is far slower than the table suggests. At twenty years, a page took about 18 ms with a budget of 12, and most were lost.

With fading alone, twelve reads can repair a page that has about 1.9% of its cells wrong at the best threshold. That falls to about 1.4% if one charge level is three times as wide as the other, and to about 1% if it's eight times as wide. If the valley is at the very end of the chip's range, they repair little more than one read does.

### Bad cells
A bad cell is stuck at the wrong value, or was written wrong. With this many, at most one page in 100 is lost.

| Age in days | Budget | Scattered bad cells |
|-:|-:|-:|
| 0 | 1 | 250 (0.68%) |
| 0 | 12 | 300 (0.81%) |
| 365 | 12 | 270 (0.73%) |
| 1,825 | 12 | 140 (0.38%) |
| 3,650 | 12 | 15 (0.04%) |

Losses rise quickly beyond that. One read loses 5% of pages at 295 cells, and twelve lose up to 15% of new pages at 320, and over a third of ten-year-old ones at 100.

A new page also takes just one read if it has any four wrong cells, one bit that's stuck in every eighth byte, or a run of up to 64 stuck bytes. A five-year-old page still comes back with such a bit, or with a run that's stuck at one value. At ten years, about one in twenty is lost.

These patterns can lose a page:
- More than four wrong cells may hide each other, though that's very rare by chance.
- A run may be longer than 64 bytes, or have nearly every cell wrong.
- A run on a faded page may have differing bytes. At five years, 48 to 64 of them lose a few pages in 100.
- Stuck cells may lie in data that happens to undo the scrambling, which hides their pattern.

### Pages that are written again
If you write a page again while it's waiting, it comes back with its new data or is lost, since its earlier reads still go into its repairs. If it's lost, recover it afresh. But in these cases you can still be given the old data:
- You wrote the page after the read that brought it back.
- About seven in eight of its cells stayed as they were, in both the data and the parity. That takes data that was chosen to keep the parity, or changing cells without `encode`.
- Its cells only changed in one direction, as when you write over a page without erasing it.
- The latest read matched the old parity by luck, which is very unlikely.

### A rescue's size
A list may have 262,144 pages, and a longer one isn't refused. Many small runs take about as long as one large one, even if you add the pages one at a time between them.

Each page takes about 160 bytes, and 20 more for each reading. One that's waiting or looks blank also keeps 4.6 KB for each read, with their number rounded up to a power of two. So 262,144 pages take about 40 MB at the start, 1.3 GB if all look blank, and 10 GB if all are still waiting after a round. Each page that a run hands over takes 4 KB.

## Changing the package
NOTES.md has the rules to keep. To check a change, run `stet prove --thorough` and `stet test --thorough --scripts`.

| Where | What's there |
|-|-|
| readlevels.stet, rescue.stet, flash.stet, card.stet | What users import, and the claims about it |
| recovery.stet | One page's state, and the step that each read takes |
| repair.stet | The attempts at a repair, in order |
| search/ | The valley, the choice of thresholds, the confidences and the memory |
| code/ | The stored format, the decoders, and the tests of a read for stuck cells and for bearing data out |
| proved.stet, proofs/ | Claims about many calls or about crashes, and the terms of a rescue's claims |
| test/ | The scripts and their programs, and in support/ the helpers that all tests share |
