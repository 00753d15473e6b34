# Notes

## Open questions
None.

## Rules that must always hold
1. Every unit that I received is in stock, issued or written off, and the totals agree exactly.
2. I'm never issued anything unripe, on hold, expired or with less life than I asked for.
3. Opening or splitting a lot never extends its expiry.
4. Of the free units that suit my request, I get those that expire soonest. A firm request chooses when it reserves them.
5. My request is filled once and in full, and doesn't wait once it's due while there's enough suitable stock that's free or reserved for it.
6. If I do nothing new and I'm on time, the lots that expire unused are just those that the forecast named. On time means calling `advance` at the forecast's time, and then no later than each `next_change`. Extra calls make no difference.
7. A reserved unit is in stock, is reserved for one request only, and is never issued to another.
8. Once my firm request is fully reserved, it's filled at its due time, or at once if that has passed, whatever else is requested, moved, received or split. That's provided I advance on time, don't cancel it or move it to a time that its units don't suit, and don't hold, open or discard its units.
9. A moved request is filled at most once, in full, and never before its new due time.
10. Moving one request never takes reserved units from another.
11. Every unit, in stock, issued or written off, names the delivery that it arrived in.
12. Moving my request to the time of the call, or earlier, never makes it due later than it was.

## Other rules
- A lot is ripe from its `ready_at`, and of no use from its `expires_at`. Exactly `min_life` left is enough.
- Of lots that expire together, the one with the lower id goes first. A part that's split off gets a new id.
- A request is never filled in part, and waits until it's filled or canceled. A due time in the past counts as now. There's no limit on how many may wait.
- Ordinary requests are served in order of due time, and then in the order they were made, but a later one passes one that can't be filled. They reserve nothing, and see only free units.
- A call makes its own change first, then writes off what has expired, and frees the reserved units that no longer suit. Then each firm request in turn collects, and is filled if it can be. Ordinary requests come last. So of two deliveries at the same moment, a waiting request may get the first, even if the second expires sooner.
- Life is measured from the time of the call, so a late caller's request isn't filled as of when it could have been. A microsecond is late enough if a lot has just the life that's needed, so this can happen to anyone who passes `Clock.now()` without first catching up as README.md shows.
- A lot that arrives expired is received and written off at once. One that would expire before it ripens is accepted.
- A held lot still expires, and can be opened, split or discarded. Holding it twice for one reason takes one release.
- Issuing from a sealed lot doesn't open it. Opening a lot a second time changes nothing. Splitting off all of a lot moves it to the new id.
- An event's time is that of the call, which may be later than the expiry that it reports.
- A forecast supposes that holds stay on and sealed lots stay sealed.
- A change is refused if its time is earlier than the store's, its lot is gone or has expired by then, the lot has too few units or no such hold, its request isn't waiting, or the total ever received would overflow an Int.

### Firm requests
- A firm request reserves free units, up to its amount, as soon as any will suit it: not on hold, and ripe, unexpired and with enough life left at its due time, or now if that's later. While it's short, it goes on collecting.
- Firm requests collect, and are filled, in the order they were made, whatever their due times. Reserved units are never swapped for later arrivals.
- A firm request is filled once it's due and fully reserved, with just its reserved units. If it's due and short, it waits, stays firm and keeps what it has.
- Canceling a firm request frees its units. Reserved units are also freed once they no longer suit their request: the lot is put on hold, opening leaves it too little life, or it ages while the request is overdue. `next_change` includes the first moment at which that aging frees units.
- Splitting or discarding part of a lot takes its free units first, and then the reserved ones, starting with the firm request made last. Reserved units that are split off stay reserved, in the new lot.
- A request that loses units collects again in the same call, from free units only.

### Moving a request
- A waiting request can be moved to an earlier or a later time, any number of times. It keeps its id, amount, life, firmness and place in the order made. From then on, its turn, the lists, `next_change`, the forecast and its issue go by the new due time.
- A request that's due by the time of the call, and is moved to that time or an earlier one, keeps the due time that it has, and so its turn. That goes for firm ones too. For one that isn't yet due, a time in the past counts as the call's.
- The move comes before the rest of its call. So a request that's moved to now may be filled in that call, and one that has fallen due since the last call can still be moved. A move has no event.
- A firm request keeps the reserved units that suit its new time, even if others would expire sooner. The move goes ahead even if some don't. Those are freed, and may go to other requests in that call. If it's short, it collects for the new time.
- A move is refused as canceling is: if the call's time is earlier than the store's, or else if the request isn't waiting.
