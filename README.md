# fefo: first to expire goes first
This Stet package keeps a store of something perishable, such as an ingredient, prepaid credits or precomputed tokens. You add lots, and ask for an amount and the life that it must have left. The store fills each request from the suitable lots that expire soonest, queues those that it can't fill yet, and forecasts which lots will expire unused.

A store holds one kind of thing, in whole units, so keep one for each product or account. It lives in memory and reads no clock, so you pass the time to each call that changes it.

## Getting started
Run `stet add DIR pantry/fefo` in your project, where DIR is this folder. Then save this program there as milk.stet, and run `stet run milk.stet`.

```stet
import pantry/fefo { Delivery, Need, Store }

fn main() {
  now = Clock.now()
  var milk = Store.new(now)
  _ = milk.receive(Delivery { quantity: 6, expires_at: now + 24h }, now)
  _ = milk.receive(Delivery { quantity: 10, expires_at: now + 96h }, now)
  _ = milk.request(Need { amount: 4, min_life: 48h }, now)
  _ = milk.request(Need { amount: 5, due_at: now + 2h }, now)

  // Take the events after each change. They're how you learn that a request was filled.
  for event in milk.take_events() {
    match event {
      :issued(issue) => for portion in issue.portions {
        Console.print("request {issue.request.id} gets {portion.quantity} of lot {portion.id}")
      }
      :written_off(loss) => Console.print("{loss.lot.quantity} of lot {loss.lot.id} are lost")
    }
  }

  for lot in milk.forecast(now).waste {
    Console.print("{lot.quantity} of lot {lot.id} will expire unused")
  }
}
```
This prints:

    request 1 gets 4 of lot 2
    1 of lot 1 will expire unused
    6 of lot 2 will expire unused

A request is filled in full, or else it waits until it can be or you cancel it. Ordinary requests, like these, are served by due time and then in the order made, but a later one passes one that can't be filled. demo/main.stet is a longer example, with ripening, a hold and an opened carton.

## Promising an order
An ordinary request reserves nothing, and sees only the *free* units, which are those that aren't reserved. A *firm* request reserves free units as soon as they suit it, until it has its amount. Units *suit* a request if they aren't on hold, and are ripe, unexpired and have enough life left at its due time, or now if that's later.

To promise an order, ask how many units are free for its due time, and make a firm request for no more than that:

```stet
import pantry/fefo { Delivery, Need, Store }

// Before passing the clock's time, advance to each change that has passed, at its own time.
fn catch_up(edit store: Store, now: Moment) {
  while store.next_change() is some(change) and change < now { store.advance(change) }
  store.advance(now)
}

fn main() {
  now = Clock.now()
  friday = now + 48h
  var milk = Store.new(now)
  _ = milk.receive(Delivery { quantity: 10, expires_at: now + 100h }, now)

  // `free_units` is as of the store's time, so bring that up to date first.
  catch_up(edit milk, now)
  if milk.free_units(friday, min_life: 52h) >= 10 {
    _ = milk.request(Need { amount: 10, min_life: 52h, due_at: friday, is_firm: true }, now)
  }

  for booking in milk.bookings() {
    Console.print("request {booking.request.id} is {booking.short} short")
  }

  walk_in = milk.request(Need { amount: 1 }, now)
  if milk.is_waiting(walk_in) {
    Console.print("the walk-in waits, with {milk.totals().in_stock} in stock")
  }

  // A real program would sleep until each `next_change`, and pass `Clock.now()`, which is a little
  // later. This order has no life to spare, so `milk.advance(woke_at)` would miss it.
  woke_at = friday + 1ms
  catch_up(edit milk, woke_at)
  for event in milk.take_events() {
    if event is :issued(issue) {
      Console.print("request {issue.request.id} is filled at hour {(issue.at - now) / 1h}")
    }
  }
}
```
This prints:

    request 1 is 0 short
    the walk-in waits, with 10 in stock
    request 1 is filled at hour 48

**An order is only promised once it's 0 short.** It's then filled at its due time, so long as you always catch up first, don't cancel it, and don't hold, open or discard its units.

**Catch up before you pass the clock's time to any call.** You're *on time* if you never pass a time later than `next_change`. A call that's even a microsecond late issues nothing that has too little life left by then, and you always wake a little late. `catch_up` keeps you on time, but **life is then measured at `issue.at`, and not when you woke.** After a long sleep the milk may have expired, so check each portion's `expires_at` if that matters.

**Walk-ins wait while stock is reserved.** A firm request that's short keeps what it has, even once it's overdue, and gets first pick of each delivery. Its units can spoil while it waits, so cancel one that you no longer mean to fill.

**Moving an order can leave it short.** `reschedule` frees the reserved units that don't suit the new time, and other requests may get them in that call. So look at `bookings()` before you promise the new day.

## Recalling a delivery
Each lot's `delivery` is the id that `receive` returned for its units, and a split doesn't change it. **A hold or a release touches only the lot named.** So to recall a whole delivery, hold each lot that names it:

```stet
import pantry/fefo { Delivery, LotId, Store }

// The holds are at the store's own time, so nothing is issued or expires between them.
pub fn recall(edit store: Store, delivery: LotId) {
  for lot in store.lots() {
    if lot.delivery == delivery { store.hold(lot.id, "recall", store.now()) }
  }
}

fn main() {
  now = Clock.now()
  var milk = Store.new(now)
  delivery = milk.receive(Delivery { quantity: 10, expires_at: now + 100h }, now)
  _ = milk.receive(Delivery { quantity: 5, expires_at: now + 200h }, now)
  _ = milk.split(delivery, 4, now)
  recall(edit milk, delivery)
  for lot in milk.lots() {
    if lot.is_held() {
      Console.print("lot {lot.id}, from delivery {lot.delivery}, is on hold")
    }
  }
}
```
This prints:

    lot 1, from delivery 1, is on hold
    lot 3, from delivery 1, is on hold

**Recall first and catch up afterward,** or a request that has fallen due since your last call may get the recalled units. To find who already has some, look at the `delivery` of each portion in your issues.

## Calls
- `receive` adds a lot, which may have a `ready_at`, a `life_after_opening` and a `hold`.
- `request` asks for units, and `cancel` withdraws a waiting request. `reschedule(request, due_at, now)` changes its due time, and keeps its id and other terms.
- `hold` keeps a lot from being issued until you `release` it for the same reason. It still expires.
- `open` brings a lot's expiry forward to the end of its `life_after_opening`, if that's sooner.
- `split` moves units to a new lot with the same times and holds, and `discard` writes units off.
- `advance` writes off what has expired, and reserves and fills what it can. The calls above do this too, and `next_change` says when it's next needed.
- `take_events` hands over the issues and write-offs, which pile up until you call it. Each bears the time of its call, which may be later than the expiry that it reports.
- `forecast` says what will expire unused and which requests will be filled. It supposes that holds stay on, sealed lots stay sealed and you make no call before the time that you pass, so pass the present time.
- `totals`, `lots`, `lot`, `waiting`, `is_waiting`, `bookings` and `free_units` describe the store as of `now()`, which is the latest time that it was given.

A call that's refused fails with a `Refusal`. A time earlier than the store's is refused, so if your clock can step back, pass `max(Clock.now(), store.now())`. A quantity under 1 or a negative life panics, so check numbers from outside with `Quantity.of` and `Life.of`. NOTES.md has the finer rules.

## Limits
- Each store numbers its lots and requests from 1, so it takes another store's id for one of its own, and doesn't refuse it.
- A wrong time can't be undone: if you pass a `now` that's too late, as by swapping the two times of `reschedule`, the store writes off what expires by then and refuses every earlier time.
- A large ordinary request can wait forever, if smaller ones keep taking each delivery before there's enough for it.
- `min_life` counts only the sealed life of a sealed lot, so a request for 48 hours may get a lot that lasts 24 once it's opened.
- The total ever received has to fit in an Int, so after a delivery of `Int.max_value()` units every other is refused, even if you discard that lot.

## Speed
With 100,000 lots and 10,000 waiting requests, a typical change takes a few microseconds, and more for each lot that it reserves, frees, issues or writes off. A forecast costs as much as the calls that it plays out, which is usually a second or less. test/large.sh times such stores. These cases are slower:

- The slowest is when thousands of ordinary requests each need a different life and are each only just short. Each new lot that has enough life for 10,000 of them takes about 5 to 7 ms. At that rate, a forecast in which they stay that close while 100,000 lots ripen would take about ten minutes.
- Firm requests that are short each look at every new lot, so a forecast in which 10,000 of them turn lots down can take several seconds. It can take minutes if overdue ones that need less and less life hand each aging lot down the line.
- `lots()` and `bookings()` list everything, and holding, releasing or opening a lot visits each request that shares it. `free_units` may visit every lot that's unripe, held or fully reserved.

## What's proved
These rules are proved for every store that the public calls can lead to.

- **No unit is lost.** Every unit received is in stock, issued or written off, and the totals agree exactly with the lots and the events. Each unit names the delivery that it arrived in.
- **Nothing unfit is issued.** As of the time that you pass, no unit is issued unripe, on hold, expired or with too little life, and no expired lot is left in stock.
- **Lots change only as you ask.** No call extends an expiry, and only the first `open` shortens one. A hold stays on, through a split too, until it's released.
- **No request is lost.** It waits until it's canceled or filled. It's filled at most once, with exactly its amount, and not before it's due.
- **The first to expire goes first.** An ordinary request passes over no suitable free units that expire sooner. Ordinary requests are filled in turn, and none that's due is passed or left waiting while enough free units suit it.
- **Reservations hold.** A reserved unit is in stock, suits its request and is reserved for no other. While it suits, it stays with that request, unless you cancel or move the request, or hold, open, split or discard from the lot. No firm request is left short while free units suit it.
- **Promises are kept.** A firm request for no more than `free_units`, made at the store's time, gets all its units at once. If you're on time, a fully reserved request is filled when it's due. New requests, deliveries, splits and moves of other requests can't stop that, though your own changes to it or its units can.
- **A move changes just one due time.** The request keeps the reserved units that suit its new time, and takes none from another. A move to now or earlier never makes it due later.
- **A forecast comes true.** If all that you do is take events and call `advance`, first at the forecast's time and then on time, the write-offs and issues are just those that it gave.
- **The store describes itself truly.** Its lists and `free_units` are exact, and `next_change` is the first moment at which a lot becomes usable or expires, a request falls due, or reserved units get too old for an overdue request.
- **A refused call changes nothing,** and a change is refused only for the causes in NOTES.md.

The proofs are about calls that return, so they don't rule out running out of memory, stack or ids. They take Stet's own libraries at their word.

## What's only tested
The tests compare the store with a slow, plain model after each of many generated calls, and check worked examples. Only tests cover these things:

- A call's events come in order: a discard, the other write-offs by expiry, the issues to firm requests, and then those to ordinary ones. A forecast lists its waste soonest first.
- Firm requests reserve the units that expire soonest, and collect in the order made, ahead of ordinary ones.
- A split or a discard takes reserved units from the request made last, and opening frees only those that no longer suit.
- A refused call fails with the right `Refusal`.
- The examples above, including `catch_up` and `recall`, do what they say.
- Each of the large runs in test/large.sh takes under 10 seconds.
