# Notes

## Open questions
SPEC.md is silent on these. Each has the answer that the package gives today.
- **May a request be filled in part?** No. It gets its whole amount at once, or it waits and takes nothing.
- **May a later request pass one that can't be filled?** Yes, so that stock doesn't spoil behind a request that it can't serve. The price is that a run of small requests can keep a large one waiting.
- **Does issuing from a sealed lot open it?** No. Units leave as they are, and only `open` starts the shorter clock.
- **If the caller is late, is a request filled as of the time when it could have been?** No. That would hand over units that may have expired since, so life is always measured from the time of the call.

## Rules that must always hold
1. Every unit that I received is in stock, issued or written off, and the totals agree exactly.
2. I'm never issued anything unripe, on hold, expired or with less life than I asked for.
3. Opening or splitting a lot never extends its expiry.
4. Of the lots that suit my request, I get those that expire soonest.
5. My request is filled once and in full, and doesn't wait while there's enough suitable stock.
6. If I do nothing new, the lots that expire unused are just those that the forecast named.
