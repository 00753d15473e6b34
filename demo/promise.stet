// Promises an order, as README.md shows.
import fefo { Delivery, Need, Store }

// Before passing the clock's time, advance to each change that has passed, at its own time.
fn catch_up(edit store: Store, now: Moment) {
  while store.next_change() is some(change) and change < now { store.advance(change) }
  store.advance(now)
}

fn main() {
  now = Clock.now()
  friday = now + 48h
  var milk = Store.new(now)
  _ = milk.receive(Delivery { quantity: 10, expires_at: now + 100h }, now)

  // `free_units` is as of the store's time, so bring that up to date first.
  catch_up(edit milk, now)
  if milk.free_units(friday, min_life: 52h) >= 10 {
    _ = milk.request(Need { amount: 10, min_life: 52h, due_at: friday, is_firm: true }, now)
  }

  for booking in milk.bookings() {
    Console.print("request {booking.request.id} is {booking.short} short")
  }

  walk_in = milk.request(Need { amount: 1 }, now)
  if milk.is_waiting(walk_in) {
    Console.print("the walk-in waits, with {milk.totals().in_stock} in stock")
  }

  // A real program would sleep until each `next_change`, and pass `Clock.now()`, which is a little
  // later. This order has no life to spare, so `milk.advance(woke_at)` would miss it.
  woke_at = friday + 1ms
  catch_up(edit milk, woke_at)
  for event in milk.take_events() {
    if event is :issued(issue) {
      Console.print("request {issue.request.id} is filled at hour {(issue.at - now) / 1h}")
    }
  }
}
