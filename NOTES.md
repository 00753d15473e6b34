# Notes

## Open questions
SPEC.md is silent on these. Each has the answer that the package gives today.
- **May a request be filled in part?** No. It gets its whole amount at once, or it waits and takes nothing.
- **May a later request pass one that can't be filled?** Yes, so that stock doesn't spoil behind a request that it can't serve. The price is that a run of small requests can keep a large one waiting.
- **Does issuing from a sealed lot open it?** No. Units leave as they are, and only `open` starts the shorter clock.
- **If the caller is late, is a request filled as of the time when it could have been?** No. That would hand over units that may have expired since, so life is always measured from the time of the call.
- **Does a forecast hold for a caller who is late?** Not always, for the same reason: a lot can ripen and expire between two calls. And a microsecond is late enough if a lot has just the life that a request needs when it falls due, so this can happen to anyone who passes `Clock.now()`. The alternative is to fill a request as of the moment that was missed, with less life really left than it asked for. In rule 6, doing nothing new means calling `advance` at the forecast's time, and then no later than each `next_change`. Extra calls make no difference.
- **How long may the queue get?** There's no limit, but each delivery tries every waiting request again, so thousands that can't be filled slow it down (README.md has times). The alternative is an index of requests by amount and life, which is more state to keep right.

## Rules that must always hold
1. Every unit that I received is in stock, issued or written off, and the totals agree exactly.
2. I'm never issued anything unripe, on hold, expired or with less life than I asked for.
3. Opening or splitting a lot never extends its expiry.
4. Of the lots that suit my request, I get those that expire soonest.
5. My request is filled once and in full, and doesn't wait while there's enough suitable stock.
6. If I do nothing new, the lots that expire unused are just those that the forecast named.

## Other rules
- A lot is ripe from its `ready_at`, and of no use from its `expires_at`. Exactly `min_life` left is enough.
- Of lots that expire together, the one with the lower id goes first. A part that's split off gets a new id.
- Requests are served in order of due time, and then in the order they were made. A due time in the past counts as now.
- A request for later reserves nothing. A request waits until it's filled or canceled.
- A call makes its own change first, then writes off what has expired, and then fills requests. So of two deliveries at the same moment, a waiting request may get the first, even if the second expires sooner.
- A lot that arrives expired is received and written off at once. One that would expire before it ripens is accepted.
- A held lot still expires, and can be opened, split or discarded. Holding it twice for one reason takes one release.
- Opening a lot a second time changes nothing. Splitting off all of a lot moves it to the new id.
- An event's time is that of the call, which may be later than the expiry that it reports.
- A forecast supposes that holds stay on and sealed lots stay sealed.
- A change is refused if its time is earlier than the store's, its lot is gone or has expired by then, the lot has too few units or no such hold, its request isn't waiting, or the total ever received would overflow an Int.
