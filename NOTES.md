# Notes

## Open questions
None.

## Rules that must always hold
1. My page is never read twice at the same threshold in one recovery, or in one rescue over all its runs.
2. Neither reads my page more often than its budget allows, or reads a page that I didn't ask for.
3. Data is handed to me as good only when its parity and its checksum both pass, and its page's latest read bears it out. README.md says what that means. A rescue hands each page over once.
4. Only a page that comes back alters the remembered thresholds.
5. A faded page that still has a clear valley comes back exactly as I wrote it. README.md says how many wrong cells that allows, and in what patterns. If a rescue sets it aside as looking blank, that's once I ask to try it. If I write it again while it's waiting, it may be lost.
6. Once a page has come back, others of a similar age start from its best threshold.
7. A run never reads more than its allowance. On a card that I leave alone, how I split my reads among runs makes no difference to the reads made, the pages returned or the thresholds remembered.
8. Adding pages to a rescue reads nothing, and leaves the remembered thresholds alone.
9. A refused batch changes nothing: none of its pages is added.

## Other rules
- Every read counts against the budget, including the first. A budget of 0 fails without reading.
- A recovery gives up only when its budget is spent, all 256 thresholds have been read, or the flash reports a fault. A faulty read isn't retried, or listed among the readings. If the budget runs out at the 256th threshold, the reason given is that every one was tried.
- Ages are similar if they're in the same band: 0 days, 1, 2 to 3, 4 to 7 and so on. The latest success in a band sets its threshold.
- An age whose band has no threshold starts from the nearest band that has one, the younger in a tie, or else from the usual threshold.
- The remembered threshold may lie between two that were read, if they were on opposite sides of the valley and neither was nonsense. Otherwise it's the best one read, even where an unread one would be better.
- While every read is nonsense, the search heads for the threshold where half of the cells read as ones.
- A page that was encoded for another address fails like a hopeless one, after its whole budget. So does an erased page, unless a rescue sets it aside.
- A new recovery or rescue of a page starts afresh, with a new budget, and may repeat an earlier one's thresholds.
- A page that's repaired isn't read again to find a better threshold.
- A reading counts the failed checks and the ones of the cells as they were read, before any repair.
- A cell holds one bit.
- The caller gives a page's age, in days. A wrong age can cost reads, but can't make the data wrong.
- A chip has to report a bad read as a fault. One that answers `done` with the wrong cells can cost reads or lose the page, but can't make the data wrong.
- The simulated card reports a fault for an address that was never written.

## Other rules of a rescue
- A list or a batch that has an address twice is refused, whatever the ages. The address named is the first that's met for a second time. A batch with no such repeat is refused if any of its pages is already in the rescue, and the first of those is named. Skipping that page would hide a changed age.
- A batch can be added before or between any runs, even when no page is waiting, and may be empty. It joins the end of the list in the order given, and counts in the progress at once.
- An added page starts with no readings and the whole budget, so it's in the first round, or lost at once if the budget is 0.
- Pages take turns in rounds of eight reads. Each read goes to a waiting page in the lowest round, the earliest in the list. Unspent allowance isn't carried over.
- A page's first read is where the remembered thresholds suggest at that moment. From there it goes as a single recovery would, and it's lost as soon as one of the three reasons is true.
- A fault loses only that page. It uses one read of the allowance, and counts in the total.
- A page looks blank if its first read didn't bring it back and at least 35,021 of its cells (95%) read as ones, even if that read spent its budget.
- Asking to try the blank-looking pages covers those that look blank at that moment, and none that's added later. They keep their first read, and so rejoin the first round, and are never set aside again. One whose budget is spent is lost at once.
- A list may have 262,144 pages, and a longer one isn't refused. Many small runs take about as long as one large one, even if the pages are added one at a time between them.
- A rescue keeps no cells or data for a page that's back or lost, just its readings.
