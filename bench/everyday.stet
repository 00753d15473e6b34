// Runs in which many lots come and go, and each call has little to do.
import fefo { Need, Store }
import random
import ./helpers { add_token, second, size }
import ./timing { time }

pub fn time_runs() {
  time("stock, then requests", () => stock_then_requests())
  time("requests, then stock", () => requests_then_stock())
  time("one large request", () => one_large_request())
  time("changes to every lot", () => changes_to_every_lot())
  time("long forecast", () => long_forecast())
  for seed in 1..=3 { time("drawn calls, seed {seed}", () => drawn_calls(seed)) }
}

// Tokens arrive in no order of expiry, and then are asked for.
fn stock_then_requests() -> Bool {
  var store = Store.new(second(0)), rng = random.new(1)
  for _ in 0..size {
    _ = add_token(edit store, expires: second(100 + rng.below(size)))
  }

  for _ in 0..size {
    _ = store.request(Need { amount: 1, min_life: rng.below(100) * 1s }, second(0))
  }

  store.totals().issued == size
}

// Each token goes to the head of a long queue.
fn requests_then_stock() -> Bool {
  var store = Store.new(second(0))
  for _ in 0..size { _ = store.request(Need { amount: 1 }, second(0)) }
  for _ in 0..size { _ = add_token(edit store, expires: second(100)) }
  store.totals().issued == size
}

// One request waits while its units arrive one at a time.
fn one_large_request() -> Bool {
  var store = Store.new(second(0))
  _ = store.request(Need { amount: size }, second(0))
  for n in 0..size { _ = add_token(edit store, expires: second(1 + n)) }
  store.totals().issued == size
}

fn changes_to_every_lot() -> Bool {
  var store = Store.new(second(0)), rng = random.new(2)
  for _ in 0..size {
    _ = add_token(edit store, expires: second(100 + rng.below(size)))
  }

  for lot in store.lots() {
    store.hold(lot.id, "audit", second(0))
    part = store.split(lot.id, 1, second(0))
    store.open(part, second(0))
    store.release(part, "audit", second(0))
    store.discard(part, 1, second(0))
  }

  store.totals().written_off == size
}

// Every lot ripens, and every request falls due, at a time of its own.
fn long_forecast() -> Bool {
  var store = Store.new(second(0))
  for n in 0..size {
    _ = add_token(edit store, expires: second(2 * n + 50), ready: second(2 * n + 1))
    if n % 2 == 0 {
      _ = store.request(Need { amount: 1, due_at: second(2 * n + 2) }, second(0))
    }
  }

  store.forecast(second(0)).waste.size == size / 2
}

// Whatever the calls are, none may walk the lots while a few requests wait. Half of the tokens are
// too short-lived for those requests, so the total in stock doesn't show that they're short.
fn drawn_calls(seed: Int) -> Bool {
  var store = Store.new(second(0)), rng = random.new(seed)
  for n in 0..size {
    _ = add_token(edit store, expires: second((1 + 3 * (n % 2)) * size + rng.below(size)))
  }

  for _ in 0..20 {
    amount = size * 6 / 10 + rng.below(size / 10)
    min_life = (2 * size + rng.below(2 * size)) * 1s
    _ = store.request(Need { amount, min_life, due_at: second(rng.below(100)) }, second(0))
  }

  for n in 0..size {
    tick = n / 2
    now = second(tick)
    id = add_token(
      edit store,
      expires: second(tick + 1 + rng.below(size)),
      ready: second(tick + rng.below(3)),
    )
    match rng.below(6) {
      0 => _ = store.request(Need { amount: 1, min_life: rng.below(size) * 1s }, now)
      1 => _ = store.split(id, 1, now)
      2 => store.open(id, now)
      3 => store.discard(id, 1, now)
      4 => {
        store.hold(id, "audit", now)
        store.release(id, "audit", now)
      }
      else => store.advance(now)
    }
  }

  store.waiting().size == 20 and store.forecast(store.now()).unfilled.size == 20
}
