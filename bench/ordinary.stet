// Runs with long queues of ordinary requests that can't be filled yet.
import fefo { Delivery, Need, Store }
import random
import ./helpers {
  add_token, ask, expiring_store, minute, ripening_store, second, size, will_waste_everything,
}
import ./timing { time }

pub fn time_runs() {
  time("a queue that can't be served", () => queue_that_cannot_be_served())
  time("large requests and short lives", () => large_requests_and_short_lives())
  time("large requests with one deadline", () => large_requests_with_one_deadline())
  for order in Order.all {
    time("two kinds of request, {order.name}", () => two_kinds_of_request(order))
    time("each request 1 short, {order.name}", () => each_request_one_short(order))
  }

  time("deliveries taken ahead of the queue", () => deliveries_taken_ahead_of_the_queue())
  time("500 deliveries that are nearly enough", () => deliveries_that_are_nearly_enough())
  for kinds in [3, 30, 1000, 10_000] {
    time("a drawn queue of {kinds} kinds", () => drawn_queue(kinds))
  }

  for obstacle in Obstacle.all {
    time("passing a drawn queue, {obstacle.name}", () => passing_a_drawn_queue(obstacle))
  }
}

// Each arrival is offered to a queue of requests that it doesn't suit.
fn queue_that_cannot_be_served() -> Bool {
  var store = Store.new(second(0))
  for n in 0..size / 10 {
    _ = store.request(Need { amount: 1 + n, min_life: 24h + n * 1s }, second(0))
  }

  for n in 0..size / 10 { _ = add_token(edit store, expires: second(1 + n)) }
  store.totals().issued == 0
}

// Requests wait for many lasting tokens, while there are plenty that don't last.
fn large_requests_and_short_lives() -> Bool {
  var store = Store.new(second(0))
  for _ in 0..size / 10 { _ = add_token(edit store, expires: second(10)) }
  for _ in 0..size / 100 {
    _ = store.request(Need { amount: size / 10, min_life: 1h }, second(0))
  }

  for _ in 0..size / 10 { _ = add_token(edit store, expires: second(7200)) }
  store.totals().issued == size / 10
}

// The same, but the tokens have to last until one deadline, so each request asks for less life than
// the one before.
fn large_requests_with_one_deadline() -> Bool {
  var store = Store.new(second(0))
  for _ in 0..size / 5 { _ = add_token(edit store, expires: second(2000)) }
  for n in 0..size / 100 {
    _ = store.request(Need { amount: size / 5, min_life: second(5000) - second(n) }, second(n))
  }

  for _ in 0..size / 5 { _ = add_token(edit store, expires: second(7200)) }
  store.totals().issued == size / 5
}

// The order in which a list of requests is made.
type Order = as_listed | by_life | shuffled

fn Order.arrange(self, take needs: List<Need>) -> List<Need> {
  var rng = random.new(6)
  match self {
    :as_listed => {}
    :by_life => needs.sort_by(need => need.min_life)
    :shuffled => rng.shuffle(edit needs)
  }

  needs
}

fn two_kinds_of_request(order: Order) -> Bool {
  var store = ripening_store(life: 720h)
  kinds = [Need { amount: 100, min_life: 719h }, Need { amount: 2000, min_life: 696h }]
  ask(edit store, order.arrange(List.filled_by(size / 10, n => kinds[n % 2])))
  will_waste_everything(store)
}

// Each asks for a life of its own, and for 1 more than `expiring_store` has.
fn needs_one_short() -> List<Need> {
  List.filled_by(size / 10, n => Need { amount: 10 * n + 2, min_life: (size - 10 * n) * 1m })
}

fn each_request_one_short(order: Order) -> Bool {
  var store = expiring_store()
  ask(edit store, order.arrange(needs_one_short()))
  for _ in 0..size / 10 { _ = add_token(edit store, expires: minute(1)) }
  store.totals().issued == 0 and store.totals().in_stock == size + size / 10
}

// Each delivery would be enough for any of them, but goes to a request that's ahead.
fn deliveries_taken_ahead_of_the_queue() -> Bool {
  var store = expiring_store()
  ask(edit store, List.filled(size / 10, Need { amount: 1, min_life: 2 * size * 1m }))
  ask(edit store, needs_one_short())
  for _ in 0..size / 10 { _ = add_token(edit store, expires: minute(2 * size)) }
  store.totals().issued == size / 10
}

// The slow case: each delivery has the life for all of them, and leaves each just short. It makes
// only 500, since each counts the stock for every request.
fn deliveries_that_are_nearly_enough() -> Bool {
  var store = expiring_store()
  ask(edit store, needs_one_short().map(need => Need { ..need, amount: need.amount + 1 }))
  for _ in 0..500 {
    store.discard(add_token(edit store, expires: minute(2 * size)), 1, second(0))
  }

  store.totals().issued == 0
}

// The queue is a mix of that many kinds, each for a little more than there will ever be. As many
// small requests fall due behind it, and each has to wait for the next token to ripen.
fn drawn_queue(kind_count: Int) -> Bool {
  var store = ripening_store(life: 720h), rng = random.new(kind_count)
  kinds = List.filled_by(kind_count, _ => {
    minutes_old = rng.below(720h / 1m)
    Need { amount: minutes_old + 2 + rng.below(kind_count), min_life: 720h - minutes_old * 1m }
  })

  ask(edit store, List.filled_by(size / 10, _ => kinds[rng.below(kind_count)]))
  small = Need { amount: 1, min_life: 720h }
  ask(edit store, List.filled_by(size / 10, n => Need { ..small, due_at: minute(10 * n) + 30s }))
  forecast = store.forecast(second(0))
  forecast.issues.size == size / 10 and forecast.unfilled.size == size / 10
}

// What keeps the older half of a queue from being filled. The other term is drawn for both halves.
type Obstacle = amount | life

// The younger half passes it, first with a delivery each, and then all in one call.
fn passing_a_drawn_queue(obstacle: Obstacle) -> Bool {
  var store = Store.new(second(0)), rng = random.new(7)
  needs = List.filled_by(size / 2, n => {
    is_old = n < size / 4
    match obstacle {
      :amount => Need { amount: if is_old { size } else { 5 }, min_life: rng.below(size) * 1s }
      :life => Need { amount: 1 + rng.below(size), min_life: if is_old { 719h } else { 696h } }
    }
  })

  ask(edit store, needs)
  quantities = needs[size / 4..size / 3].map(need => Int(need.amount))
    + [needs[size / 3..].sum(need => Int(need.amount))]
  for quantity in quantities {
    _ = store.receive(Delivery { quantity, expires_at: second(0) + 700h }, second(0))
  }

  store.waiting().size == size / 4 and store.totals().in_stock == 0
}
