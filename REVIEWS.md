# Reviews

## 2027-01-09, at 2134174
Two bugs, both seen from another project that imports the package. Unless it says otherwise, a case uses the simulated card, a new `Reader(128)`, and pages of 4,096 bytes of 42.

### Bugs
**1. A rescue hands over a page's old data as good, if the page was written again between two runs.**
- Input: on `Card(seed: 13)`, write page 0 and leave it for 3,650 days. Start a rescue of it with that age and a budget of 12. A run of 3 hands over nothing. Write page 0 again with 4,096 bytes of 43, and make a run of 100.
- Right answer: the 43s, or at worst a lost page. README.md says that "a page which was written again comes back with its new data", and nothing tells the caller not to write between runs.
- What it did: it read the new page once, at 90, and handed over the 42s with no warning. `recover` then gave the 43s in one read.
- How often: over seeds 0 to 99 and first runs of 1 to 8, the old data came back in 2 of 289 such rescues, and in 54 of 510 at 5,110 days. If the new page had then faded for 1,000 days, it was 36 and 187.

**2. A page with only 0.24% of its cells wrong is lost, if they're side by side in its parity.**
- Input: encode page 4, set the 24 bytes from 4,200 to 0xff, as if they were stuck, and write it to `Card(seed: 1)`. Rescue it at age 0 with a budget of 256. A read at 128 has 88 wrong cells, and none is in the data or the checksum. Or take page 0 and its last 48 bytes, as if its write was cut short, which makes 192 wrong cells (0.52%).
- Right answer: the page, in one read. Rule 5 of NOTES.md promises it, up to README.md's limits: about 0.8% for one read, and about 1% for stuck cells. The same 48 bytes stuck at 1,000, in the data, take one read.
- What it did: both pages were lost after all 256 thresholds.
- How often: `recover` with a budget of 12 lost 7 of pages 0 to 49 with those 24 bytes stuck, 42 with 40 bytes there, and 49 with the last 48.

### For the owner to decide
These are known gaps or near a stated limit, but each can cost a user pages.
- **One passing fault loses a page for the whole rescue,** since it isn't retried and `add_pages` refuses to list it again. If it's a directory, none of its files gets named. Should a lost page be allowed back?
- **Good pages can be set aside as blank.** With levels at 40 and 110, each with a spread of 8, all 10 good pages looked blank, and all came back after `try_blank_pages`. README.md's example of adding pages never calls that, so a copy of it would end without them.
- **One bad read that the chip calls `done` can use up the budget.** With a first read of all zeros, 30 of 30 pages at 1,000 days needed over 12 reads, and up to 101. They otherwise need at most 4. A second read of all ones did the same at 3,650 days, up to 164.
- **"About 1%" of stuck cells is generous if they're stuck both ways.** With scattered cells stuck at the wrong value, a new card, a first read at 94 and a budget of 12, 1 of 300 pages was lost at 0.83%, 109 at 0.91% and 289 at 1%. Cells that were all stuck one way lost none of 200 at 1%.

### Tried, with no bug found
- 32,000 chips with any valley and first threshold: very narrow, lopsided, noisy or stuck, and with an encoded page as the data. None gave wrong data. The only pages lost had stuck cells near the limit above, or levels so narrow that no threshold lay near the valley's bottom.
- 200 random rescues of good, erased, misplaced and unwritten pages, with random batches, refusals, wrong ages and budgets from 0 to 40. Each matched a twin that ran a read at a time, and kept to its budget with no repeated read.
- 262,144 pages, listed or added one at a time, with widely spaced addresses and with refusals between. Adding took about as long as listing, and the memory agreed with README.md. Adding 2,000,000 took 0.5 s.
- What's remembered after starting from every second threshold, at six ages up to ten years.
