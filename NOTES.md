# Notes

## Rules that must always hold
1. In one recovery, or in one rescue over all its runs, my page is never read twice at the same threshold or more often than its budget allows. A page that I didn't ask for is never read.
2. Data is handed to me as good only when its parity and its checksum both pass, and its page's latest read bears it out. A rescue hands each page over once.
3. Only a page that comes back alters the remembered thresholds, and others of a similar age then start from its best one.
4. A faded page that still has a clear valley comes back exactly as I wrote it, within README.md's limits. If a rescue sets it aside as looking blank, that's once I ask to try it.
5. A rescue only reads during a run, and never more than that run's allowance. On a card that I leave alone, how I split my reads among runs makes no difference to the reads made, the pages returned or the thresholds remembered.
6. A refused batch changes nothing: none of its pages is added.

## Other rules
- A read bears data out if it agrees with the repaired cells both over the data and checksum, and over the parity. In each, it has to show at least 64 ones of which at least seven in eight match, or else at least 64 zeros of which as many match. If it doesn't, the page carries on as one that isn't repaired yet.
- With a budget of 0, a page is lost at once and never read. If the budget runs out at the 256th threshold, the reason given is that every one was tried.
- Ages are similar if they're in the same band: 0 days, 1, 2 to 3, 4 to 7 and so on. An age whose band has no threshold starts from the nearest band that has one, the younger in a tie, or else from the usual threshold.
- While every read is nonsense, the search heads for the threshold where half of the cells read as ones.
- A page that was encoded for another address fails like a hopeless one, after its whole budget. So does an erased page, unless a rescue sets it aside.
- A new recovery or rescue of a page starts afresh, with a new budget, and may repeat an earlier one's thresholds.
- A page that's repaired isn't read again to find a better threshold.
- A cell holds one bit. A reading counts the failed checks and the ones of the cells as they were read, before any repair.
- The simulated card reports a fault for an address that was never written.

## Other rules of a rescue
- A refusal goes by addresses alone, whatever the ages. It names the first address that the list or batch has for a second time, or else its first page that's already in the rescue. An empty batch is accepted.
- A page is lost as soon as one of the three reasons is true, unless that read makes it look blank.
- A fault uses one read of the allowance. Unspent allowance isn't carried over.
- A page that looked blank keeps its first read when it's tried, and so rejoins the first round. If that read spent its budget, it's lost at once.
