# fefo: first to expire goes first
A Stet package that keeps a store of something perishable, such as an ingredient, prepaid credits or precomputed tokens. You add lots, and ask for an amount and the life that it must have left. The store fills each request from the suitable lots that expire soonest, queues those that it can't fill yet, reserves stock for those that you mark as firm, and forecasts which lots will expire unused.

To add it to your project, where DIR is this folder:

    stet add DIR pantry/fefo

```stet
import pantry/fefo { Delivery, Need, Store }

fn main() {
  now = Clock.now()
  var milk = Store.new(now)
  _ = milk.receive(Delivery { quantity: 6, expires_at: now + 24h }, now)
  _ = milk.receive(Delivery { quantity: 10, expires_at: now + 96h }, now)
  _ = milk.request(Need { amount: 4, min_life: 48h }, now)
  _ = milk.request(Need { amount: 5, due_at: now + 2h }, now)

  // Take the events after each change. They're how you learn that a request was filled.
  for event in milk.take_events() {
    match event {
      :issued(issue) => for portion in issue.portions {
        Console.print("request {issue.request.id} gets {portion.quantity} of lot {portion.id}")
      }
      :written_off(loss) => Console.print("{loss.lot.quantity} of lot {loss.lot.id} are lost")
    }
  }

  for lot in milk.forecast(now).waste {
    Console.print("{lot.quantity} of lot {lot.id} will expire unused")
  }
}
```
This prints:

    request 1 gets 4 of lot 2
    1 of lot 1 will expire unused
    6 of lot 2 will expire unused

demo/main.stet is a longer example, with ripening, a hold and an opened carton.

## Promising an order
An ordinary request for later reserves nothing. To promise an order, ask how many units are free for its due time, and make a firm request for no more than that:

```stet
import pantry/fefo { Delivery, Need, Store }

// Before passing the clock's time, advance to each change that has passed, at its own time.
fn catch_up(edit store: Store, now: Moment) {
  while store.next_change() is some(change) and change < now { store.advance(change) }
  store.advance(now)
}

fn main() {
  now = Clock.now()
  friday = now + 48h
  var milk = Store.new(now)
  _ = milk.receive(Delivery { quantity: 10, expires_at: now + 100h }, now)

  // `free_units` is as of the store's time, so bring that up to date first.
  catch_up(edit milk, now)
  if milk.free_units(friday, min_life: 52h) >= 10 {
    _ = milk.request(Need { amount: 10, min_life: 52h, due_at: friday, is_firm: true }, now)
  }

  for booking in milk.bookings() {
    Console.print("request {booking.request.id} is {booking.short} short")
  }

  walk_in = milk.request(Need { amount: 1 }, now)
  if milk.is_waiting(walk_in) {
    Console.print("the walk-in waits, with {milk.totals().in_stock} in stock")
  }

  // A real program would sleep until each `next_change`, and pass `Clock.now()`, which is a little
  // later. This order has no life to spare, so `milk.advance(woke_at)` would miss it.
  woke_at = friday + 1ms
  catch_up(edit milk, woke_at)
  for event in milk.take_events() {
    if event is :issued(issue) {
      Console.print("request {issue.request.id} is filled at hour {(issue.at - now) / 1h}")
    }
  }
}
```
This prints:

    request 1 is 0 short
    the walk-in waits, with 10 in stock
    request 1 is filled at hour 48

**Catch up before you pass the clock's time to any call.** You always wake a little late, and a late call issues nothing that has too little life left by then. So first advance to each `next_change` that has passed, at that change's own time, as `catch_up` does. The limit is that **life is then measured at the issue's time, `issue.at`, and not when you woke.** Here the milk has a millisecond less than its 52 hours by the time that you see the issue, and after a long sleep it may have expired. Each portion has its `expires_at`, if you need to check.

**Walk-ins wait while stock is reserved.** Reserved units count as in stock, but an ordinary request sees only the free ones. A firm request that's short keeps what it has, even once it's overdue, and gets first pick of each delivery. Its units can spoil while it waits, so cancel one that you no longer mean to fill.

An order is only promised once it's 0 short. It's then filled at its due time, so long as you always catch up first, don't cancel it, and don't hold, open or discard its units.

To change an order's day, call `reschedule(request, due_at, now)`. The request keeps its id, and takes along the reserved units that suit the new time. **Those that would be unripe, expired or short of life by then are freed,** and other requests may get them in that call. So look at `bookings()` before you promise the new day. NOTES.md has the rules in full.

## Recalling a delivery
Each lot's `delivery` is the id that `receive` returned for its units. A part keeps that through any number of splits, even once the first lot has gone, and it shows in stock, reservations, issues, write-offs and forecasts. **A hold or a release touches only the lot named.** So to recall a whole delivery, hold each lot that names it:

```stet
import pantry/fefo { Delivery, LotId, Store }

// The holds are at the store's own time, so nothing is issued or expires between them.
pub fn recall(edit store: Store, delivery: LotId) {
  for lot in store.lots() {
    if lot.delivery == delivery { store.hold(lot.id, "recall", store.now()) }
  }
}

fn main() {
  now = Clock.now()
  var milk = Store.new(now)
  delivery = milk.receive(Delivery { quantity: 10, expires_at: now + 100h }, now)
  _ = milk.receive(Delivery { quantity: 5, expires_at: now + 200h }, now)
  _ = milk.split(delivery, 4, now)
  recall(edit milk, delivery)
  for lot in milk.lots() {
    if lot.is_held() {
      Console.print("lot {lot.id}, from delivery {lot.delivery}, is on hold")
    }
  }
}
```
This prints:

    lot 1, from delivery 1, is on hold
    lot 3, from delivery 1, is on hold

Recall first and catch up afterward, or a request that has fallen due since your last call may get the recalled units. To find who already has some, look at the `delivery` of each portion in your issues.

## Calls
| Call | What it does |
|-|-|
| `receive(delivery, now)` | Adds a lot, and returns its id, which is also its `delivery`. It may have a `ready_at`, a `life_after_opening` and a `hold` from the start. |
| `request(need, now)` | Asks for an `amount` with `min_life` left, now or from `due_at` on, and returns the request's id. It's filled in full, or waits. With `is_firm`, it reserves units while it waits. |
| `cancel(request, now)` | Withdraws a request that's waiting, and frees any units that it has reserved. |
| `reschedule(request, due_at, now)` | Moves a waiting request to an earlier or a later time. One in the past counts as `now`, but a request that's already due, and is moved to `now` or earlier, keeps its due time and so its turn. It keeps its id, its other terms and the reserved units that suit the new time. |
| `hold(lot, reason, now)`, `release(lot, reason, now)` | A lot isn't issued while it has any hold. It goes on aging, and its reserved units are freed. |
| `open(lot, now)` | Brings the lot's expiry forward to `now` plus its `life_after_opening`, if that's sooner. Reserved units that no longer suit are freed. |
| `split(lot, quantity, now)` | Moves units to a new lot with the same delivery, times and holds, so that you can open or hold just those. Free units go first, and reserved ones stay reserved. |
| `discard(lot, quantity, now)` | Writes units off before they expire. Free units go first. |
| `advance(now)` | Writes off what has expired, frees the reserved units that no longer suit, and reserves and fills what it can. The calls above end by doing this too. |
| `next_change()` | Says when to call `advance` next. |
| `take_events()` | Hands over the issues and write-offs since it was last called. They pile up until you do. |
| `forecast(now)` | Says what will expire unused, and which requests will be filled, if all that you do is call `advance` on time. |
| `bookings()` | Lists the firm requests that wait, in the order made, with the `portions` that each has reserved and how many it's `short`. |
| `free_units(due_at, min_life)` | Counts the free units that would suit those terms, as of the store's time. |
| `totals()`, `lots()`, `lot(id)`, `waiting()`, `is_waiting(id)`, `now()` | Describe the store as of the latest time that it was given. Each waiting request says whether it `is_firm`. |

A store holds one kind of thing, in whole units, so keep one for each product or account. It lives in memory, and reads no clock. A call that's refused fails with a `Refusal`. That includes a time earlier than the last one, so if your clock can step back, pass `max(Clock.now(), store.now())`. For numbers from outside, use `Quantity.of(n)` and `Life.of(duration)`, since a quantity under 1 or a negative life is a panic.

## Limits
- Each store numbers its lots and requests from 1, so it takes another store's id for one of its own, and doesn't refuse it.
- A wrong time can't be undone: if you pass a `now` that's too late, as by swapping the two times of `reschedule`, the store writes off what expires by then and refuses every earlier time.
- A large ordinary request can wait forever, if smaller ones keep taking each delivery before there's enough for it.
- `min_life` counts only the sealed life of a sealed lot, so a request for 48 hours may get a lot that lasts 24 once it's opened.
- The total ever received has to fit in an Int, so after a delivery of `Int.max_value()` units every other is refused, even if you discard that lot.

## Speed
These times are for 100,000 lots and 10,000 waiting requests, made in any order. bench/main.stet times large stores. A call that changes the store takes a few microseconds, and one or two more for each lot that it reserves, frees, issues or writes off. `lots()` takes about 10 ms, and `bookings()` up to about 40 ms. A forecast costs as much as the calls that it plays out.

A lot is offered to the waiting requests whenever it arrives, ripens, is released, opened or split off, or has units freed.

- **Ordinary requests** with similar terms are ruled out together. 10,000 deliveries that suit none of them take about 10 ms, and a forecast in which every lot ripens takes 0.1 to 0.5 s. The slow case is when thousands of requests each ask for a different life, each is only just short, and the lot has enough life for them. Each is then counted apart, at about 1.3 ms a lot for 10,000. So a forecast in which they all stay that close while 100,000 lots ripen takes up to about two minutes.
- **Firm requests that are short** each take a look at the lot until its units are gone, at about 30 microseconds a lot for 10,000. So 10,000 deliveries that suit none of them take about 0.4 s. A forecast takes about 0.3 s if they reserve the lots that ripen, and about 3 s if they all turn each one down. It takes longer if overdue requests that need less and less life hand each aging lot down the line, at a microsecond a handover.
- **Fully reserved requests** only slow the calls on their own lots. Holding, releasing or opening one that 10,000 of them share takes up to about 10 ms.

A store's first firm request indexes the unripe lots, which takes up to about 50 ms. `free_units` walks the unripe, held and fully reserved lots that will ripen or expire by the due time, which takes about 0.6 ms if that's all of them. A move costs about what canceling and asking again does.

## What's proved
These hold for every public call, from any store that such calls can lead to. Units are *free* if they aren't reserved. They *suit* a request if they aren't on hold, and are ripe, unexpired and have enough life left at its due time, or now if that's later. You're *on time* if you never pass a time later than `next_change`.

**Units**
- Every unit received is in stock, issued or written off. The total received is that of the deliveries, the total in stock is that of the lots, the other two are those of the events, and none can overflow. A new store has no lots, requests or events.
- The same goes for each lot. `receive` adds just the lot described. `split` moves, and `discard` writes off, just the quantity asked for from the lot named. Otherwise units leave a lot only in an issue or once it has expired, with an event that names it.
- Every unit in stock, reserved, issued or written off names the delivery that it arrived in. `receive` gives its lot the id that it returns, a part has the delivery of the lot that it came from, and no call changes that.
- Events stay as they are until `take_events` hands them over.

**Times and holds**
- Each call runs at the time that you pass, and its events bear that time.
- As of that time, nothing is issued unripe, on hold, expired, before it's due or with less life than was asked for.
- No call extends a lot's expiry, and a part that's split off has the times and holds of the lot that it came from. Only the first `open` shortens an expiry, and then just to the lot's `life_after_opening`.
- A hold stays on, through a split too, until it's released for the same reason. `hold` and `release` change just that hold.
- After each call, no expired lot is in stock.

**Requests**
- A request gets exactly its amount. An ordinary one passes over no suitable free units that expire sooner, or at the same time in a lot with a lower id.
- A request waits until it's filled or canceled, and is filled at most once. Only a move changes its terms. `cancel` takes out that request and no other, and no id is used again.
- A move (`reschedule`) changes just that request's due time, to the one that you pass, or the call's time if that's later. But one that's already due, and is moved to the call's time or earlier, keeps the due time that it has. It isn't filled before its new due time.
- Moving a request to the time of the call, or earlier, never makes it due later than it was.
- After each call, no ordinary request that's due is waiting while enough free units suit it.
- Ordinary requests are filled in order of due time, and then in the order made. One is only passed if too few free units suited it when its turn came.

**Firm requests**
- A reserved unit is in stock, and is reserved for just one firm request that's waiting.
- Reserved units that still suit their request stay with it until they're issued to it. The exceptions are when you cancel or move that request, or hold, open, split or discard from their lot.
- A move takes no reserved units from another request. The moved one keeps all of its own that suit the new time. If it was fully reserved and they all suit, it stays fully reserved, or is filled in that call if it's due.
- Once a request is fully reserved, it's filled at its due time, or at once if that has passed, provided that you're on time. New requests, deliveries, splits and moves of other requests can't stop that. proved.stet has this rule.
- Until it's due, such a request also stays fully reserved if you release a hold, cancel another request, or hold or open a lot of which it has no units. So too if you discard no more of a lot than is free or reserved for requests made after it.
- After each call, every reserved unit suits its request, and no request is short while there are free units that suit it.
- `bookings()` lists just the firm requests that wait, in the order made, with what each has reserved, soonest first, and how many it's short.
- `free_units` is the number of free units that suit those terms. A firm request for no more than that, made at the store's time, gets all its units at once.

**Looking ahead**
- `next_change` is the first moment at which a lot becomes usable or expires, a request falls due, or reserved units get too old for an overdue request. It's none only if there's no such moment.
- A forecast always ends, and it comes true. If all that you do is take events and call `advance`, first at the forecast's time and then on time, the write-offs and issues are just its `waste` and `issues`, in order. proved.stet has this rule.
- A forecast's `unfilled` lists just the waiting requests that get none of its `issues`.

**Refusals and lists**
- A call that's refused changes nothing, and a change is refused only for the causes in NOTES.md.
- `lots()` lists the lots in stock, soonest first, and `waiting()` lists the requests that wait, once each, by due time and then by id. The store's lookups of its own records can't fail.

## Where the proofs stop
- They're about calls that return. A call could still run out of memory or stack (it recurses at most 129 deep, which isn't proved), or panic when a count of ids or entries overflows. The forecast's proof supposes that none of the steps that it plays out does.
- They take Stet's own libraries, such as its sorted map, at their word.
- They say nothing of speed. test/large.sh runs stores of 100,000 lots, and checks their totals and that no run takes 10 s.
- Neither a forecast nor the filling of a fully reserved request is proved for a caller who is late, even by a microsecond. Sleeping until `next_change` and then passing `Clock.now()` is nearly always late. A request then misses any units that got too old for it in between. `catch_up`, above, keeps you on time. That example is only tested.
- A forecast supposes that you make no call before the time that you pass it. So pass the present time, and not the end of the period that you want to see.

## What's only tested
The store is compared with a plain model after each of a series of generated calls, with times in days, microseconds and an uneven unit, and with `ready_at` and `due_at` sometimes left out. That covers the calls above, for ordinary and firm requests, including `next_change` and the forecast. Forecasts are also compared with what the same store goes on to do. Only these tests, and examples, cover:
- The order of the events in one call: a discard, then the other write-offs by expiry, then issues to firm requests in the order made, and then to ordinary ones. So too the order of a forecast's `waste`, which is soonest first.
- Which units a firm request reserves, before or after a move: that it takes those that expire soonest, and that firm requests collect in the order made and ahead of ordinary ones.
- What becomes of the reservations on a lot that's held, opened, split or discarded from, beyond the rules above: whose units a split moves, how many a discard takes from whom, and that opening frees only those that no longer suit.
- Which `Refusal` a refused call fails with.

## What's checked at run time
A `Quantity` under 1 or a negative `Life` panics where it's made.
