// Runs large stores through each kind of call, checks how they end and that none is slow, and
// prints the times.
import fefo { Delivery, LotId, Need, Quantity, Request, Store }
import random
import tasks

const size = 100_000

// Each run takes about a second at most, so this leaves room for a much slower machine.
const cpu_limit = 10s

fn second(n: Int) -> Moment { Moment.epoch() + n * 1s }

fn add_token(edit store: Store, expires: Int, ready: Int = 0) -> LotId {
  store.receive(
    Delivery {
      quantity: 1,
      ready_at: second(ready),
      expires_at: second(expires),
      life_after_opening: 1h,
    },
    store.now(),
  )
}

// Tokens arrive in no order of expiry, and then are asked for.
fn stock_then_requests() -> Bool {
  var store = Store.new(second(0)), rng = random.new(1)
  for _ in 0..size { _ = add_token(edit store, 100 + rng.below(size)) }
  for _ in 0..size {
    _ = store.request(Need { amount: 1, min_life: rng.below(100) * 1s }, second(0))
  }

  store.totals().issued == size
}

// Each token goes to the head of a long queue.
fn requests_then_stock() -> Bool {
  var store = Store.new(second(0))
  for _ in 0..size { _ = store.request(Need { amount: 1 }, second(0)) }
  for _ in 0..size { _ = add_token(edit store, 100) }
  store.totals().issued == size
}

// One request waits while its units arrive one at a time.
fn one_large_request() -> Bool {
  var store = Store.new(second(0))
  _ = store.request(Need { amount: size }, second(0))
  for n in 0..size { _ = add_token(edit store, 1 + n) }
  store.totals().issued == size
}

fn changes_to_every_lot() -> Bool {
  var store = Store.new(second(0)), rng = random.new(2)
  for _ in 0..size { _ = add_token(edit store, 100 + rng.below(size)) }
  for lot in store.lots() {
    store.hold(lot.id, "audit", second(0))
    part = store.split(lot.id, 1, second(0))
    store.open(part, second(0))
    store.release(part, "audit", second(0))
    store.discard(part, 1, second(0))
  }

  store.totals().written_off == size
}

// Every lot ripens, and every request falls due, at a time of its own.
fn long_forecast() -> Bool {
  var store = Store.new(second(0))
  for n in 0..size {
    _ = add_token(edit store, expires: 2 * n + 50, ready: 2 * n + 1)
    if n % 2 == 0 {
      _ = store.request(Need { amount: 1, due_at: second(2 * n + 2) }, second(0))
    }
  }

  store.forecast(second(0)).waste.size == size / 2
}

// Each arrival is offered to a queue of requests that it doesn't suit.
fn queue_that_cannot_be_served() -> Bool {
  var store = Store.new(second(0))
  for n in 0..size / 10 {
    _ = store.request(Need { amount: 1 + n, min_life: 24h + n * 1s }, second(0))
  }

  for n in 0..size / 10 { _ = add_token(edit store, 1 + n) }
  store.totals().issued == 0
}

// Requests wait for many lasting tokens, while there are plenty that don't last.
fn large_requests_and_short_lives() -> Bool {
  var store = Store.new(second(0))
  for _ in 0..size / 10 { _ = add_token(edit store, 10) }
  for _ in 0..size / 100 {
    _ = store.request(Need { amount: size / 10, min_life: 1h }, second(0))
  }

  for _ in 0..size / 10 { _ = add_token(edit store, 7200) }
  store.totals().issued == size / 10
}

// The same, but the tokens have to last until one deadline, so each request asks for less life than
// the one before.
fn large_requests_with_one_deadline() -> Bool {
  var store = Store.new(second(0))
  for _ in 0..size / 5 { _ = add_token(edit store, 2000) }
  for n in 0..size / 100 {
    _ = store.request(Need { amount: size / 5, min_life: second(5000) - second(n) }, second(n))
  }

  for _ in 0..size / 5 { _ = add_token(edit store, 7200) }
  store.totals().issued == size / 5
}

fn ask(edit store: Store, needs: [Need]) {
  for need in needs { _ = store.request(need, store.now()) }
}

// A token ripens each minute, and lasts that many minutes.
fn ripening_store(minutes: Int) -> Store {
  var store = Store.new(second(0))
  for n in 1..=size {
    _ = add_token(edit store, expires: 60 * (n + minutes), ready: 60 * n)
  }

  store
}

// All of the tokens are ripe, and one expires each minute.
fn expiring_store() -> Store {
  var store = Store.new(second(0))
  for n in 1..=size { _ = add_token(edit store, expires: 60 * n) }
  store
}

fn will_waste_everything(store: Store) -> Bool {
  forecast = store.forecast(store.now())
  forecast.waste.size == size and forecast.issues.is_empty() and forecast.unfilled.size == size / 10
}

// The order in which a list of requests is made.
type Order = as_listed | by_life | shuffled

fn Order.arrange(self, take needs: List<Need>) -> List<Need> {
  var rng = random.new(6)
  match self {
    :as_listed => {}
    :by_life => needs.sort_by(need => need.min_life)
    :shuffled => rng.shuffle(edit needs)
  }

  needs
}

fn two_kinds_of_request(order: Order) -> Bool {
  var store = ripening_store(minutes: 720 * 60)
  kinds = [Need { amount: 100, min_life: 719h }, Need { amount: 2000, min_life: 696h }]
  ask(edit store, order.arrange(List.filled_by(size / 10, n => kinds[n % 2])))
  will_waste_everything(store)
}

// Each asks for a life of its own, and for 1 more than `expiring_store` has.
fn needs_one_short() -> List<Need> {
  List.filled_by(size / 10, n => Need { amount: 10 * n + 2, min_life: (size - 10 * n) * 1m })
}

fn each_request_one_short(order: Order) -> Bool {
  var store = expiring_store()
  ask(edit store, order.arrange(needs_one_short()))
  for _ in 0..size / 10 { _ = add_token(edit store, expires: 60) }
  store.totals().issued == 0 and store.totals().in_stock == size + size / 10
}

// Each delivery would be enough for any of them, but goes to a request that's ahead.
fn deliveries_taken_ahead_of_the_queue() -> Bool {
  var store = expiring_store()
  ask(edit store, List.filled(size / 10, Need { amount: 1, min_life: 2 * size * 1m }))
  ask(edit store, needs_one_short())
  for _ in 0..size / 10 { _ = add_token(edit store, expires: 120 * size) }
  store.totals().issued == size / 10
}

// The slow case: each delivery has the life for all of them, and leaves each just short. It makes
// only 500, since each counts the stock for every request.
fn deliveries_that_are_nearly_enough() -> Bool {
  var store = expiring_store()
  ask(edit store, needs_one_short().map(need => Need { ..need, amount: need.amount + 1 }))
  for _ in 0..500 {
    store.discard(add_token(edit store, expires: 120 * size), 1, second(0))
  }

  store.totals().issued == 0
}

// The queue is a mix of that many kinds, each for a little more than there will ever be. As many
// small requests fall due behind it, and each has to wait for the next token to ripen.
fn drawn_queue(kind_count: Int) -> Bool {
  var store = ripening_store(minutes: 720 * 60), rng = random.new(kind_count)
  kinds = List.filled_by(kind_count, _ => {
    age = rng.below(720 * 60)
    Need { amount: age + 2 + rng.below(kind_count), min_life: 720h - age * 1m }
  })

  ask(edit store, List.filled_by(size / 10, _ => kinds[rng.below(kind_count)]))
  small = Need { amount: 1, min_life: 720h }
  ask(edit store, List.filled_by(size / 10, n => Need { ..small, due_at: second(600 * n + 30) }))
  forecast = store.forecast(second(0))
  forecast.issues.size == size / 10 and forecast.unfilled.size == size / 10
}

// What keeps the older half of a queue from being filled. The other term is drawn for both halves.
type Obstacle = amount | life

// The younger half passes it, first with a delivery each, and then all in one call.
fn passing_a_drawn_queue(obstacle: Obstacle) -> Bool {
  var store = Store.new(second(0)), rng = random.new(7)
  needs = List.filled_by(size / 2, n => {
    is_old = n < size / 4
    match obstacle {
      :amount => Need { amount: if is_old { size } else { 5 }, min_life: rng.below(size) * 1s }
      :life => Need { amount: 1 + rng.below(size), min_life: if is_old { 719h } else { 696h } }
    }
  })

  ask(edit store, needs)
  quantities = needs[size / 4..size / 3].map(need => Int(need.amount))
    + [needs[size / 3..].sum(need => Int(need.amount))]
  for quantity in quantities {
    _ = store.receive(Delivery { quantity, expires_at: second(0) + 700h }, second(0))
  }

  store.waiting().size == size / 4 and store.totals().in_stock == 0
}

// Whatever the calls are, none may walk the lots while a few requests wait. Half of the tokens are
// too short-lived for those requests, so the total in stock doesn't show that they're short.
fn drawn_calls(seed: Int) -> Bool {
  var store = Store.new(second(0)), rng = random.new(seed)
  for n in 0..size {
    _ = add_token(edit store, (1 + 3 * (n % 2)) * size + rng.below(size))
  }

  for _ in 0..20 {
    amount = size * 6 / 10 + rng.below(size / 10)
    min_life = (2 * size + rng.below(2 * size)) * 1s
    _ = store.request(Need { amount, min_life, due_at: second(rng.below(100)) }, second(0))
  }

  for n in 0..size {
    tick = n / 2
    now = second(tick)
    id = add_token(edit store, tick + 1 + rng.below(size), ready: tick + rng.below(3))
    match rng.below(6) {
      0 => _ = store.request(Need { amount: 1, min_life: rng.below(size) * 1s }, now)
      1 => _ = store.split(id, 1, now)
      2 => store.open(id, now)
      3 => store.discard(id, 1, now)
      4 => {
        store.hold(id, "audit", now)
        store.release(id, "audit", now)
      }
      else => store.advance(now)
    }
  }

  store.waiting().size == 20 and store.forecast(store.now()).unfilled.size == 20
}

fn book(edit store: Store, amount: Quantity, due: Int, life: Duration = 0s) {
  _ = store.request(
    Need { amount, min_life: life, due_at: second(due), is_firm: true },
    store.now(),
  )
}

// What the 10,000 firm requests have reserved, and what a small request has to pass over.
type Layout = soonest_lots | one_lot | unripe_lots | behind_unripe_lots

fn promised_store(layout: Layout) -> Store {
  var store = Store.new(second(0)), rng = random.new(3)
  for _ in 0..size {
    expires = 2 * size + rng.below(size)
    _ = add_token(edit store, expires, ready: match layout {
      :soonest_lots | :one_lot => 0
      :unripe_lots => 1 + rng.below(size)
      :behind_unripe_lots => expires - 1
    })
  }

  if layout is :one_lot | :behind_unripe_lots {
    expires_at = second(if layout is :one_lot { 2 * size - 1 } else { 3 * size })
    _ = store.receive(Delivery { quantity: size, expires_at }, second(0))
  }

  for n in 0..size / 10 { book(edit store, 5, due: size + n) }
  store
}

// These 100,000 calls would pass the limit on time if they took a tenth of a millisecond each.
fn calls_beside_promises(layout: Layout) -> Bool {
  var store = promised_store(layout), rng = random.new(4)
  for n in 0..size / 4 {
    _ = add_token(edit store, 4 * size + rng.below(size))
    _ = store.request(Need { amount: 1 }, second(0))
    _ = add_token(edit store, 4 * size + rng.below(size), ready: size / 2)
    book(edit store, 1, due: size + n)
  }

  store.totals().issued == size / 4
    and store.bookings().count(booking => booking.short == 0) == size / 10 + size / 4
    and store.forecast(second(0)).unfilled.is_empty()
}

// Each token goes to the first of many firm requests, and then one request collects as many.
fn firm_requests_then_stock() -> Bool {
  var store = Store.new(second(0))
  for _ in 0..size { book(edit store, 1, due: 0) }
  book(edit store, size, due: 0)
  for _ in 0..2 * size { _ = add_token(edit store, 100) }
  store.totals().issued == 2 * size
}

// Each arrival is offered to firm requests that it doesn't suit.
fn firm_requests_that_stay_short() -> Bool {
  var store = Store.new(second(0))
  for n in 0..size / 10 { book(edit store, 1, due: size - n, life: 24h) }
  for n in 0..size / 10 { _ = add_token(edit store, 1 + n) }
  store.bookings().all(booking => booking.short == 1)
}

// A request is due every ten minutes, and they're booked out of order. No more than 5 tokens suit
// each.
fn oversold_store() -> Store {
  var store = ripening_store(minutes: 5)
  for n in 0..size / 10 { book(edit store, 6, due: 600 * (1 + 7919 * n % (size / 10))) }
  store
}

fn oversold_and_forecast() -> Bool {
  store = oversold_store()
  store.bookings().all(booking => booking.short == 1) and will_waste_everything(store)
}

fn oversold_and_advanced() -> Bool {
  var store = oversold_store()
  while store.next_change() is some(change) { store.advance(change) }
  store.totals().written_off == size and store.waiting().size == size / 10
}

fn oversold_and_delivered_to() -> Bool {
  var store = oversold_store()
  for _ in 0..size / 10 { _ = add_token(edit store, expires: 120) }
  store.bookings().count(booking => booking.short == 1) == size / 10
    and store.totals().in_stock == size + size / 10
}

// Each delivery suits every request, and completes the first that's short.
fn oversold_and_topped_up() -> Bool {
  var store = oversold_store()
  for _ in 0..size / 10 { _ = add_token(edit store, expires: 120 * size) }
  store.bookings().count(booking => booking.short == 0) == size / 10
}

// Times are drawn, so several requests may lose tokens at once. Those that need some life hand
// back tokens that then suit nobody.
fn drawn_overselling(life: Duration) -> Bool {
  var store = Store.new(second(0)), rng = random.new(8)
  for _ in 0..size {
    ready = 60 * (1 + rng.below(size / 4))
    _ = add_token(edit store, expires: ready + 60 * (1 + rng.below(9)), ready)
  }

  for _ in 0..size / 10 { book(edit store, 100, due: 60 * rng.below(size / 4), life) }
  will_waste_everything(store)
}

// A lot that many requests share is held and released, and then split up or thrown away bit by bit.
fn changes_to_a_shared_lot() -> Bool {
  var store = Store.new(second(0))
  id = store.receive(Delivery { quantity: size, expires_at: second(100) }, second(0))
  for _ in 0..size { book(edit store, 1, due: 50) }
  store.hold(id, "audit", second(0))
  store.release(id, "audit", second(0))
  for _ in 0..size / 2 {
    store.discard(id, 1, second(0))
    _ = store.split(id, 1, second(0))
  }

  store.advance(second(50))
  store.totals().issued == size / 2
}

// Two ways to change a due time. Moving should cost no more than about what the other does.
type Way = moving | asking_again

fn bring_forward(edit store: Store, request: Request, way: Way) {
  now = store.now()
  match way {
    :moving => store.reschedule(request.id, now, now)
    :asking_again => {
      store.cancel(request.id, now)
      Request { amount, min_life, is_firm, .. } = request
      _ = store.request(Need { amount, min_life, is_firm }, now)
    }
  }
}

// Half of the requests are filled, and the rest join a long queue that the stock doesn't suit. A
// move puts each one ahead of that queue, and mustn't try the queue again.
fn ordinary_brought_forward(way: Way) -> Bool {
  var store = Store.new(second(0))
  _ = store.receive(Delivery { quantity: size, expires_at: second(100) }, second(0))
  for n in 0..size {
    _ = store.request(Need { amount: 1, min_life: (n % 2) * 1h, due_at: second(50) }, second(0))
  }

  for_later = store.waiting()
  for n in 0..size {
    _ = store.request(Need { amount: 1, min_life: 48h - n * 1s }, second(0))
  }

  for request in for_later { bring_forward(edit store, request, way) }
  store.totals().issued == size / 2
}

// Nor may a move try the firm requests that are short and were made after it.
fn firm_brought_forward(way: Way) -> Bool {
  var store = Store.new(second(0))
  _ = add_token(edit store, 100)
  for _ in 0..size { book(edit store, 1, due: 50, life: 1h) }
  for request in store.waiting() { bring_forward(edit store, request, way) }
  store.waiting().count(request => request.due_at == second(0)) == size
}

// One firm request has a unit of every lot.
fn large_order_brought_forward(way: Way) -> Bool {
  var store = Store.new(second(0)), rng = random.new(5)
  for _ in 0..size { _ = add_token(edit store, 100 + rng.below(size)) }
  book(edit store, size, due: 50)
  for request in store.waiting() { bring_forward(edit store, request, way) }
  store.totals().issued == size
}

fn time<E: Copy>(name: Str, run: concurrent fn() -> Bool fails E) fails E | tasks.StopReport {
  start = Clock.monotonic()
  limits = tasks.Limits { cpu: :total(cpu_limit) }
  if not tasks.isolated(limits, () => run()) { panic("a run ended with the wrong totals") }
  Console.print("{name}: {(Clock.monotonic() - start).ms()} ms")
}

fn main() {
  time("stock, then requests", () => stock_then_requests())
  time("requests, then stock", () => requests_then_stock())
  time("one large request", () => one_large_request())
  time("changes to every lot", () => changes_to_every_lot())
  time("long forecast", () => long_forecast())
  time("a queue that can't be served", () => queue_that_cannot_be_served())
  time("large requests and short lives", () => large_requests_and_short_lives())
  time("large requests with one deadline", () => large_requests_with_one_deadline())
  for order in Order.all {
    time("two kinds of request, {order.name}", () => two_kinds_of_request(order))
    time("each request 1 short, {order.name}", () => each_request_one_short(order))
  }

  time("deliveries taken ahead of the queue", () => deliveries_taken_ahead_of_the_queue())
  time("500 deliveries that are nearly enough", () => deliveries_that_are_nearly_enough())
  for kinds in [3, 30, 1000, 10_000] {
    time("a drawn queue of {kinds} kinds", () => drawn_queue(kinds))
  }

  for obstacle in Obstacle.all {
    time("passing a drawn queue, {obstacle.name}", () => passing_a_drawn_queue(obstacle))
  }

  for seed in 1..=3 { time("drawn calls, seed {seed}", () => drawn_calls(seed)) }
  for layout in Layout.all {
    time("calls beside promises, {layout.name}", () => calls_beside_promises(layout))
  }

  time("firm requests, then stock", () => firm_requests_then_stock())
  time("firm requests that stay short", () => firm_requests_that_stay_short())
  time("oversold, and forecast", () => oversold_and_forecast())
  time("oversold, and advanced", () => oversold_and_advanced())
  time("oversold, and delivered to", () => oversold_and_delivered_to())
  time("oversold, and topped up", () => oversold_and_topped_up())
  for life in [0s, 2m, 1h] {
    time("drawn overselling, {life} of life", () => drawn_overselling(life))
  }

  time("changes to a shared lot", () => changes_to_a_shared_lot())
  for way in Way.all {
    time("ordinary requests brought forward, {way.name}", () => ordinary_brought_forward(way))
    time("firm requests brought forward, {way.name}", () => firm_brought_forward(way))
    time("a large order brought forward, {way.name}", () => large_order_brought_forward(way))
  }
}
