# Reviews
Bugs 1 to 4 below have since been fixed, and README.md now has measured limits for bad cells.

## 2027-01-09, at 2134174
Two bugs, both seen from another project that imports the package. Unless it says otherwise, a case uses the simulated card, a new `Reader(128)`, and pages of 4,096 bytes of 42.

### Bugs
**1. A rescue hands over a page's old data as good, if the page was written again between two runs.**
- Input: on `Card(seed: 13)`, write page 0 and leave it for 3,650 days. Start a rescue of it with that age and a budget of 12. A run of 3 hands over nothing. Write page 0 again with 4,096 bytes of 43, and make a run of 100.
- Right answer: the 43s, or at worst a lost page. README.md says that "a page which was written again comes back with its new data", and nothing tells the caller not to write between runs.
- What it did: it read the new page once, at 90, and handed over the 42s with no warning. `recover` then gave the 43s in one read.
- How often: over seeds 0 to 99 and first runs of 1 to 8, the old data came back in 2 of 289 such rescues, and in 54 of 510 at 5,110 days. If the new page had then faded for 1,000 days, it was 36 and 187.

**2. A page with only 0.24% of its cells wrong is lost, if they're side by side in its parity.**
- Input: encode page 4, set the 24 bytes from 4,200 to 0xff, as if they were stuck, and write it to `Card(seed: 1)`. Rescue it at age 0 with a budget of 256. A read at 128 has 88 wrong cells, and none is in the data or the checksum. Or take page 0 and its last 48 bytes, as if its write was cut short, which makes 192 wrong cells (0.52%).
- Right answer: the page, in one read. Rule 5 of NOTES.md promises it, up to README.md's limits: about 0.8% for one read, and about 1% for stuck cells. The same 48 bytes stuck at 1,000, in the data, take one read.
- What it did: both pages were lost after all 256 thresholds.
- How often: `recover` with a budget of 12 lost 7 of pages 0 to 49 with those 24 bytes stuck, 42 with 40 bytes there, and 49 with the last 48.

### For the owner to decide
These are known gaps or near a stated limit, but each can cost a user pages.
- **One passing fault loses a page for the whole rescue,** since it isn't retried and `add_pages` refuses to list it again. If it's a directory, none of its files gets named. Should a lost page be allowed back?
- **Good pages can be set aside as blank.** With levels at 40 and 110, each with a spread of 8, all 10 good pages looked blank, and all came back after `try_blank_pages`. README.md's example of adding pages never calls that, so a copy of it would end without them.
- **One bad read that the chip calls `done` can use up the budget.** With a first read of all zeros, 30 of 30 pages at 1,000 days needed over 12 reads, and up to 101. They otherwise need at most 4. A second read of all ones did the same at 3,650 days, up to 164.
- **"About 1%" of stuck cells is generous if they're stuck both ways.** With scattered cells stuck at the wrong value, a new card, a first read at 94 and a budget of 12, 1 of 300 pages was lost at 0.83%, 109 at 0.91% and 289 at 1%. Cells that were all stuck one way lost none of 200 at 1%.

### Tried, with no bug found
- 32,000 chips with any valley and first threshold: very narrow, lopsided, noisy or stuck, and with an encoded page as the data. None gave wrong data. The only pages lost had stuck cells near the limit above, or levels so narrow that no threshold lay near the valley's bottom.
- 200 random rescues of good, erased, misplaced and unwritten pages, with random batches, refusals, wrong ages and budgets from 0 to 40. Each matched a twin that ran a read at a time, and kept to its budget with no repeated read.
- 262,144 pages, listed or added one at a time, with widely spaced addresses and with refusals between. Adding took about as long as listing, and the memory agreed with README.md. Adding 2,000,000 took 0.5 s.
- What's remembered after starting from every second threshold, at six ages up to ten years.

## 2027-01-09, again, at f84bc1b
The code hasn't changed, so both bugs above are still open. This review found two more ways to lose a page, from another project that imports the package. Both involve the parity, like bug 2 above, and may share its cause, but a fix should be tried on each. The cases use the same card, reader and data as above, and bit 0 is a byte's lowest.

### Bugs
**3. Four wrong cells out of 36,864 can lose a page for good.**
- Input: encode page 0, invert bit 0 of bytes 4,112, 4,120, 4,128 and 4,136, as if they were stuck, and write it to `Card(seed: 1)`. Rescue it at age 0 with a budget of 256. A read at 128 has just those 4 cells wrong (0.01%), and fails 2 checks. Its data and checksum are intact.
- A second input, with no run of cells and half of them in the data: invert bit 0 of byte 91, bit 3 of byte 3,553, and bit 5 of bytes 4,176 and 4,184. That read has 4 cells wrong, and fails 4 checks.
- Right answer: the page, in one read, by rule 5 of NOTES.md. README.md says that one read is enough up to about 0.8%, which is 295 cells.
- What it did: both pages were lost after all 256 thresholds. With only three of the four cells wrong, each took one read.
- How often: with a budget of 12, each input lost all of pages 0 to 99. Four cells 8 bytes apart lost the page at 177 of 180 places in the parity. By chance it's rare: 1 of 3,000,000 pages with 100 to 200 scattered stuck cells was lost. Both inputs were cut down from random pages of that trial which one read didn't repair.

**4. One stuck bit in each 64-bit word loses nine pages in ten.** A broken line of a 64-bit bus would do that to a whole card.
- Input: encode page 0, set bit 0 of every eighth byte from byte 0, and write it to `Card(seed: 1)`. Rescue it at age 0 with a budget of 256. A read at 128 has 263 wrong cells (0.71%).
- Right answer: the page, since README.md allows about 0.8% for one read, and about 1% for stuck cells. With that bit stuck only in the data and the checksum, pages 0 to 63 all came back, with about 255 wrong cells each.
- What it did: it was lost after all 256 thresholds. So were 57 of pages 0 to 63, whether the bit was stuck at 1 or at 0.

### For the owner to decide
- **Pulling the card out during a run loses every waiting page.** Of 1,000 good pages, on a chip that faulted from its eleventh read on, one run lost 994, and didn't stop or fail. The rules allow it, but the caller then needs a new rescue, which starts each page's reads again. Should a run stop at a fault?
- **A `Flash` provider can't wait.** One that calls `io.read` or `tasks.sleep` doesn't compile, and README.md offers the port for "your own chip" without saying so. Blocking calls, such as `io.open` and `read_exact`, do work.
- **A few stuck cells cost an old card many pages.** Of 1,000 pages at 3,650 days with a budget of 12, none was lost with no cells inverted before writing, 16 with 40 (0.11%) and 338 with 100 (0.27%). At 1,825 days none was lost. README.md gives no limit for fading and bad cells together.
- **A card near its end is far slower than README.md's table suggests.** Leaving out the reads, a page at 7,300 days took about 18 ms with a budget of 12, and 460 ms with 256. The first is over an hour for 262,144 pages. The table ends at 376 µs, which was about 900 µs here.
- **One read's "about 0.8%" is already losing pages.** With a budget of 1 and cells wrong both ways, 30,000 pages lost none at 0.65%, 1% at 0.73% and 5% at 0.8%.

### Tried, with no bug found
Nothing in this review gave wrong data or a panic.
- Every single wrong cell and pair of them, up to turning each word alike, and 2,285,444 triples with two in the parity. Runs of 8 to 64 stuck bytes at every place in the data, and stuck cells at six other spacings.
- 16,000 chips whose levels are heavy-tailed, flat or two-humped, with up to 0.65% wrong at the best threshold. All came back within 12 reads. README.md's limits of 1.9%, 1.5% and 1% for levels of equal and unequal widths held too.
- Years in the drawer between two runs, and voltages that shift by up to 20 between them. No page was lost, though 2 of 1,476 needed over 12 reads after a shift.
- Cards of 1,000 pages, all of different ages and shuffled. Data that undoes the scrambling, at five ages, and a page's stored cells as a page's data.
- The largest address, age, budget and allowance, and a page read from 64 addresses that each differ from its own by one bit.
- The demo prints the same under valgrind, which hides AVX-512 from it.
