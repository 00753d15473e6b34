# Reviews

## 2027-01-08, of 28b3d7d
I found one bug, which is about speed. I found no wrong answer, lost unit or panic.

### What I tried
- Added the package to a new project, and ran README.md's two examples. They print what it says.
- Compared 500,000 generated calls with a model of my own: refusals, events, lists, totals, `next_change`, `free_units` and a forecast after each. They had moves, many ties, calls a microsecond early or late, the first and last Moments, the largest lives and quantities, unknown ids and odd reasons for holds. All agreed.
- Timed large stores, changing one argument at a time: firm or ordinary, short or not, and moving or asking again. Moving an order of 100,000 lots past their expiry and back costs 1.7 times what canceling and asking again does.
- Tried the gaps listed for the owner below.

### Bug: a forecast takes minutes when unripe stock is slightly oversold to firm requests
**Input.** All calls are at minute 0, on a new store.
1. For each n from 1 to 200,000, receive 1 unit that's ripe at minute n and expires at minute n + 5.
2. For each n from 0 to 19,999, make a firm request for 6, due at minute `10 * (1 + n * 7919 % 20_000)`. That's one every ten minutes, booked out of order. Each reserves 5 and is 1 short.
3. Call `forecast`.

**The right answer** is 200,000 lots wasted and 20,000 requests unfilled, within a few seconds. The first two steps take 0.3 s, and no request gains a unit after them. The forecast takes 0.25 s if the requests are for 5, and 2.5 s if they're for 6 and ordinary, which has the same outcome.

**The program** gives that answer after **178 s**. With 100,000 lots and 10,000 requests (`% 10_000`), which are the sizes that README.md quotes:
- The forecast takes 32 s, and calling `advance` at each `next_change` takes 37 s.
- In place of step 3, 10,000 deliveries of 1 unit that expires at minute 2 take **18 s**. README.md says that "10,000 deliveries that suit none of 10,000 take about half a second", and without step 1 they do (0.3 s).

### For the owner to decide
These follow the rules as they're written, but could hurt a user. The first four start with a lot of 10 that expires at hour 100.
1. **A move can break a promise for good, and the call doesn't say so.** A firm request has all 10 for hour 48, and a walk-in for 3 waits. Move the request to hour 100 by mistake, and straight back. Both calls succeed, but the walk-in has had 3, so the order is never filled and the other 7 spoil. This is the open question in NOTES.md.
2. **A microsecond's lateness can lose a promised order.** A firm request for 10 at hour 48, with 52 hours of life, is 0 short. Advance a microsecond after hour 48, and it's 10 short. A program that sleeps until `next_change` and then passes `Clock.now()` is nearly always that late.
3. **`forecast` of a later time supposes that no call is made until then.** With a firm request for 10 at hour 48, a forecast at hour 0 fills it. Someone who passes hour 168, to see the week ahead, is told that all 10 are wasted and the order is unfilled.
4. **A firm request that's short lets its stock spoil.** With a firm request for 11 and a walk-in for 1, neither is filled and all 10 are written off. README.md warns of this.
5. **Moving an overdue ordinary request to the due time that it has loses its turn.** Requests 1 and 2 are made at hours 0 and 1. At hour 2, move request 1 to hour 0. The next delivery goes to request 2. Saving an unchanged order could do this.
6. **One store accepts another's ids.** README.md says to keep a store for each product, and each numbers from 1. Discarding one store's lot from another store writes off that store's lot 1, with no refusal.
7. **Overdue firm requests can hand each aging lot down the whole queue.** Take 100,000 lots of 1 that expire a second apart from second 100,000, and 1,000 firm requests for 100,001 each, due now, with lives of 50,000 s, 49,999 s and so on. The forecast takes 143 s. I don't count that as a bug, since the input is contrived and the rules call for each handover.
8. **Fully reserved requests do slow calls on their own lot,** though README.md says that they don't slow other calls. With 10,000 on one lot, `open` takes 3 ms, even if the lot is already open, and a hold and its release take 9 ms.

## 2027-01-08, second review, of 7e80213
The code is the same as in the review above. I found one more bug about speed, and no wrong answer, lost unit or panic.

### What I tried
- Compared 360,000 generated calls on large stores with a model of my own. The largest of the 60 stores had about 2,400 lots, 1,900 waiting requests or 2,000 reservations. I compared refusals, events, totals, `next_change`, `free_units`, the lists every 100 calls and a last forecast. All agreed.
- Replayed eight of those runs as JavaScript, with the same output. The tests pass as Wasm, and `stet release` passes.
- Ran one store through 5 million rounds of deliveries, requests, moves and splits. It didn't slow down, and stayed under 14 MB.
- Timed long queues in stores that also hold many lots, changing just the order of the requests, and timed the sequences of calls that README.md recommends.

### Bug: a forecast takes minutes when two kinds of ordinary request are mixed in the queue
**Input.** All calls are at minute 0, on a new store. No request is firm.
1. For each n from 1 to 200,000, receive 1 unit that's ripe at minute n and expires 720 hours later.
2. Make 20,000 requests that are due at once. Alternate one for 100 with 719 hours of life, and one for 2,000 with 696 hours. There's never enough for either.
3. Call `forecast`.

**The right answer** is 200,000 lots wasted and 20,000 requests unfilled, within seconds. It takes 9 s if the same requests are made with all those for 100 first.

**The program** gives that answer after **225 s**. README.md warns that a long queue is slow, but says that 10,000 deliveries to a queue of 10,000 take "about 0.1 s, or up to 6 s if each request asks for less life than the one before". With its sizes, 100,000 lots and 10,000 requests:
- The forecast takes **48 s** if the two kinds alternate, 33 s if they're in random order, and 1.3 s if they're grouped.
- In place of step 3, advance to minute 50,000, and make 10,000 deliveries of 1 unit that expires an hour later. They take **5.7 s**, against 0.12 s if the kinds are grouped.
- The 6 s isn't a limit either. Receive 100,000 ripe lots of 1 that expire at minutes 1 to 100,000. For each n from 0 to 9,999, request `10 * n + 2` with `100_000 - 10 * n` minutes of life, so that each is 1 short. Then 10,000 deliveries of 1 unit that expires at minute 1 take **30 s**.

### For the owner to decide
These follow the rules as they're written, but could hurt a user. The numbers go on from the list above.

9. **A recall misses the units that were split off.** Split 4 off a lot of 10, and then hold that lot for "recall". The next request for 4 gets the part. No lot or event says which lot a part came from, so the caller has to keep track. Likewise, releasing a lot leaves on hold a part that was split off while it was held.
10. **One wrong time can't be undone, and `reschedule` takes two times side by side.** At hour 2, move an order to hour 150 with the last two arguments swapped. The call succeeds, writes off the stock that expires by hour 150, and issues the order from what's left. Every change is then refused until hour 150.
11. **Looking at `bookings()` after each move, as README.md advises, is slow in a large store.** It's the only way to learn whether one order is short, and it lists them all. With 10,000 orders on 100,000 lots it takes 37 ms. Moving each order once takes 0.15 s, but over five minutes with that look.
12. **A large ordinary request can wait forever.** One for 5 waits. Deliveries of 4 arrive, and each is followed by a new request for 4, which takes it. The oldest request is passed every time.
13. **An order can be late because a later one has its stock.** Firm request 1 is for 5 at hour 72, and firm request 2 is for 5 at hour 24. Five units arrive at hour 1, and five at hour 30. Request 2 is filled six hours late, though both could have been on time.
14. **`min_life` counts the sealed life only.** A request that needs 48 hours is given a sealed lot that lasts 24 hours once it's opened.
15. **One huge delivery blocks a store for good.** Receive `Int.max_value()` units, to stand for unlimited credits or by mistake. Every later delivery is refused with `too_many_units`, even after that lot is discarded.
