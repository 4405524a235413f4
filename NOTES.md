# Notes

## Open questions
- **Do "never twice" and the budget span recoveries?** They're taken to cover one recovery of a page. Otherwise a page that had been read once could never again be read at its best threshold. A caller who retries a failed page starts afresh, with a new budget, and so mostly repeats the same reads. Three tries with a budget of 2 can lose a page that one try with 3 rescues. The alternative is a recovery that can be resumed.
- **How many charge levels does a cell have?** The spec speaks of one threshold and one valley, so it has two, and holds one bit.
- **Who knows a page's age?** The caller, who gives it in days. A wrong age can cost reads, but can't make the data wrong.
- **Should a page that can never pass give up early?** Today an erased page, or one that was encoded for another address, uses its whole budget, even after a read that fails no parity check. Stopping would save reads, but needs a new reason for failing.
- **Can a chip answer `done` with the wrong cells?** It's taken to report such a read as a fault. One that doesn't can't make the data wrong, but a single blank read can cost over 100 more, and a single read of another page can lose this one until it's retried.
- **Should a page that's repaired at once be read again, to find a better threshold?** It isn't, to keep reads few. So a new page that borrows an old page's threshold remembers that one, for as long as one read is enough there.
- **Should `encode` take a short last page?** It panics on anything but 4,096 bytes, so the caller has to pad, and to keep the true length.

## Rules that must always hold
1. A recovery never reads my page twice at the same threshold.
2. A recovery never reads my page more often than its budget allows, and reads no other page.
3. Data is handed to me as good only when its parity and its checksum both pass.
4. A failed recovery never alters the remembered thresholds.
5. A faded page that still has a clear valley comes back exactly as I wrote it. README.md says how many wrong cells that allows.
6. Once a page has been rescued, others of a similar age start from its best threshold.

## Other rules
- Every read counts against the budget, including the first. A budget of 0 fails without reading.
- A recovery gives up only when its budget is spent, all 256 thresholds have been read, or the flash reports a fault. A faulty read isn't retried, or listed among the readings. If the budget runs out at the 256th threshold, the reason given is that every one was tried.
- Ages are similar if they're in the same band: 0 days, 1, 2 to 3, 4 to 7 and so on. The latest success in a band sets its threshold.
- An age whose band has no threshold starts from the nearest band that has one, the younger in a tie, or else from the usual threshold.
- The remembered threshold may lie between two that were read, if they were on opposite sides of the valley and neither was nonsense. Otherwise it's the best one read, even where an unread one would be better.
- While every read is nonsense, the search heads for the threshold where half of the cells read as ones.
- An erased page, or one that was encoded for another address, fails like a hopeless one, after its whole budget.
- The simulated card reports a fault for an address that was never written.
