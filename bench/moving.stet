// Runs that compare moving a request with canceling it and asking again.
import fefo { Delivery, Need, Request, Store }
import random
import ./helpers { add_token, book, second, size }
import ./timing { time }

pub fn time_runs() {
  for way in Way.all {
    time("ordinary requests brought forward, {way.name}", () => ordinary_brought_forward(way))
    time("firm requests brought forward, {way.name}", () => firm_brought_forward(way))
    time("a large order brought forward, {way.name}", () => large_order_brought_forward(way))
  }
}

// Two ways to change a due time. Moving should cost no more than about what the other does.
type Way = moving | asking_again

fn bring_forward(edit store: Store, request: Request, way: Way) {
  now = store.now()
  match way {
    :moving => store.reschedule(request.id, now, now)
    :asking_again => {
      store.cancel(request.id, now)
      Request { amount, min_life, is_firm, .. } = request
      _ = store.request(Need { amount, min_life, is_firm }, now)
    }
  }
}

// Half of the requests are filled, and the rest join a long queue that the stock doesn't suit. A
// move puts each one ahead of that queue, and mustn't try the queue again.
fn ordinary_brought_forward(way: Way) -> Bool {
  var store = Store.new(second(0))
  _ = store.receive(Delivery { quantity: size, expires_at: second(100) }, second(0))
  for n in 0..size {
    _ = store.request(Need { amount: 1, min_life: (n % 2) * 1h, due_at: second(50) }, second(0))
  }

  for_later = store.waiting()
  for n in 0..size {
    _ = store.request(Need { amount: 1, min_life: 48h - n * 1s }, second(0))
  }

  for request in for_later { bring_forward(edit store, request, way) }
  store.totals().issued == size / 2
}

// Nor may a move try the firm requests that are short and were made after it.
fn firm_brought_forward(way: Way) -> Bool {
  var store = Store.new(second(0))
  _ = add_token(edit store, expires: second(100))
  for _ in 0..size { book(edit store, 1, due: second(50), life: 1h) }
  for request in store.waiting() { bring_forward(edit store, request, way) }
  store.waiting().count(request => request.due_at == second(0)) == size
}

// One firm request has a unit of every lot.
fn large_order_brought_forward(way: Way) -> Bool {
  var store = Store.new(second(0)), rng = random.new(5)
  for _ in 0..size {
    _ = add_token(edit store, expires: second(100 + rng.below(size)))
  }

  book(edit store, size, due: second(50))
  for request in store.waiting() { bring_forward(edit store, request, way) }
  store.totals().issued == size
}
