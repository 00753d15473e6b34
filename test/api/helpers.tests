import fefo { Delivery, LotId, Need, Quantity, RequestId, Store }

pub fn day(n: Int) -> Moment { Moment.epoch() + n * 24h }

pub fn empty_store() -> Store { Store.new(day(0)) }

// Receives a lot without letting any time pass.
pub fn stock(edit store: Store, quantity: Quantity, expires: Int, ready: Int = 0) -> LotId {
  store.receive(Delivery { quantity, expires_at: day(expires), ready_at: day(ready) }, store.now())
}

// Makes a request without letting any time pass.
pub fn ask(edit store: Store, amount: Quantity, life: Int = 0, due: Int = 0) -> RequestId {
  store.request(Need { amount, min_life: life * 24h, due_at: day(due) }, store.now())
}

// Takes the events, and returns a row for each portion that was issued.
pub fn take_issued(edit store: Store) -> List<(RequestId, LotId, Int)> {
  var rows = List<(RequestId, LotId, Int)>()
  for event in store.take_events() {
    :issued(issue) = event else continue
    for portion in issue.portions { rows.push((issue.request.id, portion.id, portion.quantity)) }
  }

  rows
}

pub fn waiting_ids(store: Store) -> List<RequestId> { store.waiting().map(request => request.id) }
