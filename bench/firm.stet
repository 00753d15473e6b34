// Runs with many firm requests, fully reserved or short.
import fefo { Delivery, Need, Store }
import random
import ./helpers { add_token, book, minute, ripening_store, second, size, will_waste_everything }
import ./timing { time }

pub fn time_runs() {
  for layout in Layout.all {
    time("calls beside promises, {layout.name}", () => calls_beside_promises(layout))
  }

  time("firm requests, then stock", () => firm_requests_then_stock())
  time("firm requests that stay short", () => firm_requests_that_stay_short())
  time("oversold, and forecast", () => oversold_and_forecast())
  time("oversold, and advanced", () => oversold_and_advanced())
  time("oversold, and delivered to", () => oversold_and_delivered_to())
  time("oversold, and topped up", () => oversold_and_topped_up())
  for life in [0s, 2m, 1h] {
    time("drawn overselling, {life} of life", () => drawn_overselling(life))
  }

  time("changes to a shared lot", () => changes_to_a_shared_lot())
}

// What the 10,000 firm requests have reserved, and what a small request has to pass over.
type Layout = soonest_lots | one_lot | unripe_lots | behind_unripe_lots

fn promised_store(layout: Layout) -> Store {
  var store = Store.new(second(0)), rng = random.new(3)
  for _ in 0..size {
    expires = second(2 * size + rng.below(size))
    _ = add_token(edit store, expires, ready: match layout {
      :soonest_lots | :one_lot => second(0)
      :unripe_lots => second(1 + rng.below(size))
      :behind_unripe_lots => expires - 1s
    })
  }

  if layout is :one_lot | :behind_unripe_lots {
    expires_at = second(if layout is :one_lot { 2 * size - 1 } else { 3 * size })
    _ = store.receive(Delivery { quantity: size, expires_at }, second(0))
  }

  for n in 0..size / 10 { book(edit store, 5, due: second(size + n)) }
  store
}

// These 100,000 calls would pass the limit on time if they took a tenth of a millisecond each.
fn calls_beside_promises(layout: Layout) -> Bool {
  var store = promised_store(layout), rng = random.new(4)
  for n in 0..size / 4 {
    _ = add_token(edit store, expires: second(4 * size + rng.below(size)))
    _ = store.request(Need { amount: 1 }, second(0))
    _ = add_token(edit store, expires: second(4 * size + rng.below(size)), ready: second(size / 2))
    book(edit store, 1, due: second(size + n))
  }

  store.totals().issued == size / 4
    and store.bookings().count(booking => booking.short == 0) == size / 10 + size / 4
    and store.forecast(second(0)).unfilled.is_empty()
}

// Each token goes to the first of many firm requests, and then one request collects as many.
fn firm_requests_then_stock() -> Bool {
  var store = Store.new(second(0))
  for _ in 0..size { book(edit store, 1, due: second(0)) }
  book(edit store, size, due: second(0))
  for _ in 0..2 * size { _ = add_token(edit store, expires: second(100)) }
  store.totals().issued == 2 * size
}

// Each arrival is offered to firm requests that it doesn't suit.
fn firm_requests_that_stay_short() -> Bool {
  var store = Store.new(second(0))
  for n in 0..size / 10 { book(edit store, 1, due: second(size - n), life: 24h) }
  for n in 0..size / 10 { _ = add_token(edit store, expires: second(1 + n)) }
  store.bookings().all(booking => booking.short == 1)
}

// A request is due every ten minutes, and they're booked out of order. No more than 5 tokens suit
// each.
fn oversold_store() -> Store {
  var store = ripening_store(life: 5m)
  for n in 0..size / 10 {
    book(edit store, 6, due: minute(10 * (1 + 7919 * n % (size / 10))))
  }

  store
}

fn oversold_and_forecast() -> Bool {
  store = oversold_store()
  store.bookings().all(booking => booking.short == 1) and will_waste_everything(store)
}

fn oversold_and_advanced() -> Bool {
  var store = oversold_store()
  while store.next_change() is some(change) { store.advance(change) }
  store.totals().written_off == size and store.waiting().size == size / 10
}

fn oversold_and_delivered_to() -> Bool {
  var store = oversold_store()
  for _ in 0..size / 10 { _ = add_token(edit store, expires: minute(2)) }
  store.bookings().count(booking => booking.short == 1) == size / 10
    and store.totals().in_stock == size + size / 10
}

// Each delivery suits every request, and completes the first that's short.
fn oversold_and_topped_up() -> Bool {
  var store = oversold_store()
  for _ in 0..size / 10 { _ = add_token(edit store, expires: minute(2 * size)) }
  store.bookings().count(booking => booking.short == 0) == size / 10
}

// Times are drawn, so several requests may lose tokens at once. Those that need some life hand
// back tokens that then suit nobody.
fn drawn_overselling(life: Duration) -> Bool {
  var store = Store.new(second(0)), rng = random.new(8)
  for _ in 0..size {
    ready = minute(1 + rng.below(size / 4))
    _ = add_token(edit store, expires: ready + (1 + rng.below(9)) * 1m, ready)
  }

  for _ in 0..size / 10 {
    book(edit store, 100, due: minute(rng.below(size / 4)), life)
  }

  will_waste_everything(store)
}

// A lot that many requests share is held and released, and then split up or thrown away bit by bit.
fn changes_to_a_shared_lot() -> Bool {
  var store = Store.new(second(0))
  id = store.receive(Delivery { quantity: size, expires_at: second(100) }, second(0))
  for _ in 0..size { book(edit store, 1, due: second(50)) }
  store.hold(id, "audit", second(0))
  store.release(id, "audit", second(0))
  for _ in 0..size / 2 {
    store.discard(id, 1, second(0))
    _ = store.split(id, 1, second(0))
  }

  store.advance(second(50))
  store.totals().issued == size / 2
}
