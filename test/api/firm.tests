import fefo { Delivery, LotId, Need, Quantity, RequestId, Store }

pub fn hour(n: Int) -> Moment { Moment.epoch() + n * 1h }

pub fn stock(edit store: Store, quantity: Quantity, expires: Int, ready: Int = 0, at: Int = 0) {
  _ = store.receive(
    Delivery { quantity, expires_at: hour(expires), ready_at: hour(ready) },
    hour(at),
  )
}

pub fn book(edit store: Store, amount: Quantity, due: Int = 0, life: Int = 0) {
  _ = store.request(
    Need { amount, min_life: life * 1h, due_at: hour(due), is_firm: true },
    store.now(),
  )
}

// For each firm request, its id, its units of each lot as in "3 of 1", and how many it's short.
pub fn booked(store: Store) -> List<(Int, Text, Int)> {
  store.bookings()
    .map(booking => (Int(booking.request.id), describe(booking.portions), booking.short))
}

// Takes the events, and returns the id and the units of each request that was filled.
pub fn issued(edit store: Store) -> List<(Int, Text)> {
  store.take_events().filter_map(event => if event is :issued(issue) {
    (Int(issue.request.id), describe(issue.portions))
  } else {
    none
  })
}

fn describe(portions: [fefo.Lot]) -> Text {
  portions.map(lot => "{lot.quantity} of {lot.id}").join(", ")
}

test "a walk-in waits while the stock is reserved" {
  var store = Store.new(hour(0))
  stock(edit store, 10, expires: 100)
  book(edit store, 10, due: 48)
  walk_in = store.request(Need { amount: 1 }, hour(1))
  expect store.waiting().map(request => (Int(request.id), request.is_firm))
    == [(2, false), (1, true)]
  expect store.totals().in_stock == 10

  forecast = store.forecast(hour(1))
  expect forecast.waste == [] and forecast.unfilled.map(request => request.id) == [walk_in]
  expect forecast.issues.map(issue => (Int(issue.request.id), issue.at)) == [(1, hour(48))]
  store.advance(hour(48))
  expect issued(edit store) == [(1, "10 of 1")] and booked(store) == []
}

test "units are chosen for the due time, and aren't swapped for later arrivals" {
  var store = Store.new(hour(0))
  stock(edit store, 5, expires: 50)
  stock(edit store, 5, expires: 80)
  stock(edit store, 5, expires: 90, ready: 40)
  stock(edit store, 5, expires: 78, ready: 60)
  expect store.free_units(hour(48), 24h) == 10
  book(edit store, 7, due: 48, life: 24)
  expect booked(store) == [(1, "5 of 2, 2 of 3", 0)] and store.free_units(hour(48), 24h) == 3
  stock(edit store, 9, expires: 75, at: 1)
  store.advance(hour(48))
  expect issued(edit store) == [(1, "5 of 2, 2 of 3")]
}

test "firm requests collect in the order made, and ordinary ones get what's left" {
  var store = Store.new(hour(0))
  _ = store.request(Need { amount: 3 }, hour(0))
  book(edit store, 6, due: 48)
  book(edit store, 4, due: 24)
  stock(edit store, 8, expires: 100)
  expect booked(store) == [(2, "6 of 1", 0), (3, "2 of 1", 2)] and store.is_waiting(RequestId(1))
  store.cancel(RequestId(2), hour(0))
  expect booked(store) == [(3, "4 of 1", 0)] and issued(edit store) == [(1, "3 of 1")]
  expect store.free_units(hour(0)) == 1
}

test "a hold frees a lot's units, and the request collects again from free ones only" {
  var store = Store.new(hour(0))
  stock(edit store, 6, expires: 50)
  stock(edit store, 4, expires: 60)
  book(edit store, 6, due: 24)
  book(edit store, 2, due: 24)
  expect booked(store) == [(1, "6 of 1", 0), (2, "2 of 2", 0)]
  store.hold(LotId(1), "audit", hour(0))
  expect booked(store) == [(1, "2 of 2", 4), (2, "2 of 2", 0)]
  store.release(LotId(1), "audit", hour(0))
  expect booked(store) == [(1, "4 of 1, 2 of 2", 0), (2, "2 of 2", 0)]
}

test "a split or a discard takes free units, and then those of the request made last" {
  var store = Store.new(hour(0))
  lot = store.receive(
    Delivery { quantity: 10, expires_at: hour(100), life_after_opening: 30h },
    hour(0),
  )
  book(edit store, 4, due: 24)
  book(edit store, 4, due: 48)
  part = store.split(lot, 3, hour(0))
  expect booked(store) == [(1, "4 of 1", 0), (2, "3 of 1, 1 of 2", 0)]
  store.open(part, hour(0))
  expect booked(store) == [(1, "4 of 1", 0), (2, "3 of 1", 1)]
  store.discard(lot, 4, hour(0))
  expect booked(store) == [(1, "1 of 2, 3 of 1", 0), (2, "", 4)]
}

test "an overdue request loses units at the first moment when they're too old" {
  var store = Store.new(hour(0))
  stock(edit store, 5, expires: 50)
  book(edit store, 8, life: 10)
  _ = store.request(Need { amount: 5 }, hour(0))
  too_old = hour(40) + 1us
  expect booked(store) == [(1, "5 of 1", 3)] and store.next_change() == too_old

  forecast = store.forecast(hour(0))
  expect forecast.issues.map(issue => (Int(issue.request.id), issue.at)) == [(2, too_old)]
  expect forecast.waste == [] and forecast.unfilled.map(request => Int(request.id)) == [1]
  store.advance(hour(40))
  expect store.take_events() == [] and booked(store) == [(1, "5 of 1", 3)]
  store.advance(too_old)
  expect issued(edit store) == [(2, "5 of 1")] and booked(store) == [(1, "", 8)]
}

test "a late caller can lose what was reserved, and the request stays firm" {
  var store = Store.new(hour(0))
  stock(edit store, 5, expires: 50)
  book(edit store, 5, due: 24, life: 24)
  expect booked(store) == [(1, "5 of 1", 0)]
  store.advance(hour(27))
  expect store.take_events() == [] and booked(store) == [(1, "", 5)]
  expect store.free_units(hour(27)) == 5
  stock(edit store, 5, expires: 60, at: 28)
  expect issued(edit store) == [(1, "5 of 2")]
}

test "firm requests are filled in the order made, and ahead of ordinary ones that were due sooner" {
  var store = Store.new(hour(0))
  stock(edit store, 3, expires: 50)
  _ = store.request(Need { amount: 1, due_at: hour(1) }, hour(0))
  book(edit store, 1, due: 3)
  book(edit store, 1, due: 2)
  store.advance(hour(3))
  expect issued(edit store) == [(2, "1 of 1"), (3, "1 of 1"), (1, "1 of 1")]
}

test "a firm request that stays short keeps what it has, even if that spoils" {
  var store = Store.new(hour(0))
  stock(edit store, 4, expires: 50)
  book(edit store, 5)
  book(edit store, 1)
  expect booked(store) == [(1, "4 of 1", 1), (2, "", 1)]
  expect store.forecast(hour(0)).waste.map(lot => Int(lot.quantity)) == [4]
  store.advance(hour(50))
  expect store.totals().written_off == 4 and booked(store) == [(1, "", 5), (2, "", 1)]
}

test "a promise is kept from the first Moment to the last" {
  forever = Duration.from_seconds(Int.max_value())
  (first, last) = (hour(0) - forever, hour(0) + forever)
  var store = Store.new(first)
  _ = store.receive(
    Delivery { quantity: Int.max_value(), ready_at: last - 1us, expires_at: last },
    first,
  )
  expect store.free_units(last) == 0 and store.free_units(last - 1us, forever) == 0
  expect store.free_units(last - 1us, 1us) == Int.max_value()
  _ = store.request(Need { amount: 1, due_at: last, is_firm: true }, first)
  _ = store.request(Need { amount: 1, min_life: forever, is_firm: true }, first)
  _ = store.request(Need { amount: Int.max_value(), due_at: last - 1us, is_firm: true }, first)
  expect store.bookings().map(booking => booking.short) == [1, 1, 0]
  store.advance(last - 1us)
  expect issued(edit store) == [(3, "{Int.max_value()} of 1")]
}
