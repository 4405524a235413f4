# Notes

## Open questions
- **Do "never twice" and the budget span recoveries?** They're taken to cover one recovery of a page. Otherwise a page that had been read once could never again be read at its best threshold. A caller who retries a failed page starts afresh, with a new budget.
- **How many charge levels does a cell have?** The spec speaks of one threshold and one valley, so it has two, and holds one bit.
- **Who knows a page's age?** The caller, who gives it in days. A wrong age can cost reads, but can't make the data wrong.

## Rules that must always hold
1. A recovery never reads my page twice at the same threshold.
2. A recovery never reads my page more often than its budget allows, and reads no other page.
3. Data is handed to me as good only when its parity and its checksum both pass.
4. A failed recovery never alters the remembered thresholds.
5. A faded page that still has a clear valley comes back exactly as I wrote it.
6. Once a page has been rescued, others of a similar age start from its best threshold.
