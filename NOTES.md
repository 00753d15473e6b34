# Notes

## Rules that must always hold
1. Every unit that I received is in stock, issued or written off, and the totals agree exactly.
2. Every unit, wherever it is, names the delivery that it arrived in.
3. I'm never issued anything unripe, on hold, expired or with less life than I asked for.
4. Opening or splitting a lot never extends its expiry.
5. Of the free units that suit my request, I get those that expire soonest. A firm request chooses when it reserves them.
6. My request, moved or not, is filled at most once, in full, and never before its due time. Once it's due, it doesn't wait while there's enough suitable stock that's free or reserved for it.
7. A reserved unit is in stock, and is reserved for one request only. It's never issued to another request, or taken away by moving another.
8. Once my firm request is fully reserved, it's filled at its due time, or at once if that has passed, whatever else is requested, moved, received or split. That's provided I'm on time, don't cancel it or move it to a time that its units don't suit, and don't hold, open or discard its units.
9. Moving my request to the time of the call, or earlier, never makes it due later than it was.
10. If I call `advance` at a forecast's time, and then do nothing new and stay on time, the lots that expire unused are just those that it named. Extra calls to `advance` make no difference.

## Other rules
### Calls
- A call makes its own change first, then writes off what has expired, and frees the reserved units that no longer suit. Then each firm request in turn collects, and is filled if it can be. Ordinary requests come last. So a request that has fallen due since the last call can still be moved or canceled. And of two deliveries at the same moment, a waiting request may get the first, even if the second expires sooner.
- A change is refused if its time is earlier than the store's, which is checked first. It's also refused if its lot is gone or has expired by then, the lot has too few units or no such hold, its request isn't waiting, or the total ever received would overflow an Int.

### Lots
- A lot is ripe from its `ready_at`, and of no use from its `expires_at`. Exactly `min_life` left is enough.
- Of lots that expire together, the one with the lower id goes first. A part that's split off gets a new id, even if it's all of the lot.
- A lot that arrives expired is received and written off at once. One that would expire before it ripens is accepted.
- A held lot can be opened, split or discarded. Holding it twice for one reason takes one release.
- Issuing from a sealed lot doesn't open it. Opening a lot a second time changes nothing.

### Requests
- There's no limit on how many requests may wait.
- A due time in the past counts as the time of the call. The exception is a request that's already due by then, and is moved to that time or an earlier one. It keeps the due time that it has, and so its turn.
- A request can be moved any number of times, and a move has no event. It keeps its place in the order made.
- Firm requests collect, and are filled, in the order they were made, whatever their due times. Each is filled with just its reserved units, which are never swapped for others that expire sooner, even in a move.
- Reserved units are freed when their request is canceled, or when they stop suiting it, because it's moved, their lot is held or opened, or they age while it's overdue. A request that loses units collects again in the same call, from free units only.
- Splitting or discarding part of a lot takes its free units first, and then the reserved ones, starting with the firm request made last. Reserved units that are split off stay reserved, in the new lot.
