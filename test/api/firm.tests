import fefo { Delivery, LotId, Need, RequestId, Store }
import /test/times { hour }
import ./helpers { book, booked, empty_store, issued, stock }

test "a walk-in waits while the stock is reserved" {
  var store = empty_store()
  _ = stock(edit store, 10, expires: hour(100))
  book(edit store, 10, due: hour(48))
  walk_in = store.request(Need { amount: 1 }, hour(1))
  expect store.waiting().map(request => (Int(request.id), request.is_firm))
    == [(2, false), (1, true)]
  expect store.totals().in_stock == 10

  forecast = store.forecast(hour(1))
  expect forecast.waste == [] and forecast.unfilled.map(request => request.id) == [walk_in]
  expect forecast.issues.map(issue => (Int(issue.request.id), issue.at)) == [(1, hour(48))]
  store.advance(hour(48))
  expect issued(edit store) == [(1, "10 of 1")] and booked(store) == []
}

test "units are chosen for the due time, and aren't swapped for later arrivals" {
  var store = empty_store()
  _ = stock(edit store, 5, expires: hour(50))
  _ = stock(edit store, 5, expires: hour(80))
  _ = stock(edit store, 5, expires: hour(90), ready: hour(40))
  _ = stock(edit store, 5, expires: hour(78), ready: hour(60))
  expect store.free_units(hour(48), 24h) == 10
  book(edit store, 7, due: hour(48), life: 24h)
  expect booked(store) == [(1, "5 of 2, 2 of 3", 0)] and store.free_units(hour(48), 24h) == 3
  _ = stock(edit store, 9, expires: hour(75), at: hour(1))
  store.advance(hour(48))
  expect issued(edit store) == [(1, "5 of 2, 2 of 3")]
}

test "firm requests collect in the order made, and ordinary ones get what's left" {
  var store = empty_store()
  _ = store.request(Need { amount: 3 }, hour(0))
  book(edit store, 6, due: hour(48))
  book(edit store, 4, due: hour(24))
  _ = stock(edit store, 8, expires: hour(100))
  expect booked(store) == [(2, "6 of 1", 0), (3, "2 of 1", 2)] and store.is_waiting(RequestId(1))
  store.cancel(RequestId(2), hour(0))
  expect booked(store) == [(3, "4 of 1", 0)] and issued(edit store) == [(1, "3 of 1")]
  expect store.free_units(hour(0)) == 1
}

test "a hold frees a lot's units, and the request collects again from free ones only" {
  var store = empty_store()
  _ = stock(edit store, 6, expires: hour(50))
  _ = stock(edit store, 4, expires: hour(60))
  book(edit store, 6, due: hour(24))
  book(edit store, 2, due: hour(24))
  expect booked(store) == [(1, "6 of 1", 0), (2, "2 of 2", 0)]
  store.hold(LotId(1), "audit", hour(0))
  expect booked(store) == [(1, "2 of 2", 4), (2, "2 of 2", 0)]
  store.release(LotId(1), "audit", hour(0))
  expect booked(store) == [(1, "4 of 1, 2 of 2", 0), (2, "2 of 2", 0)]
}

test "a split or a discard takes free units, and then those of the request made last" {
  var store = empty_store()
  lot = store.receive(
    Delivery { quantity: 10, expires_at: hour(100), life_after_opening: 30h },
    hour(0),
  )
  book(edit store, 4, due: hour(24))
  book(edit store, 4, due: hour(48))
  part = store.split(lot, 3, hour(0))
  expect booked(store) == [(1, "4 of 1", 0), (2, "3 of 1, 1 of 2", 0)]
  store.open(part, hour(0))
  expect booked(store) == [(1, "4 of 1", 0), (2, "3 of 1", 1)]
  store.discard(lot, 4, hour(0))
  expect booked(store) == [(1, "1 of 2, 3 of 1", 0), (2, "", 4)]
}

test "an overdue request loses units at the first moment when they're too old" {
  var store = empty_store()
  _ = stock(edit store, 5, expires: hour(50))
  book(edit store, 8, life: 10h)
  _ = store.request(Need { amount: 5 }, hour(0))
  too_old = hour(40) + 1us
  expect booked(store) == [(1, "5 of 1", 3)] and store.next_change() == too_old

  forecast = store.forecast(hour(0))
  expect forecast.issues.map(issue => (Int(issue.request.id), issue.at)) == [(2, too_old)]
  expect forecast.waste == [] and forecast.unfilled.map(request => Int(request.id)) == [1]
  store.advance(hour(40))
  expect store.take_events() == [] and booked(store) == [(1, "5 of 1", 3)]
  store.advance(too_old)
  expect issued(edit store) == [(2, "5 of 1")] and booked(store) == [(1, "", 8)]
}

test "a late caller can lose what was reserved, and the request stays firm" {
  var store = empty_store()
  _ = stock(edit store, 5, expires: hour(50))
  book(edit store, 5, due: hour(24), life: 24h)
  expect booked(store) == [(1, "5 of 1", 0)]
  store.advance(hour(27))
  expect store.take_events() == [] and booked(store) == [(1, "", 5)]
  expect store.free_units(hour(27)) == 5
  _ = stock(edit store, 5, expires: hour(60), at: hour(28))
  expect issued(edit store) == [(1, "5 of 2")]
}

test "firm requests are filled in the order made, and ahead of ordinary ones that were due sooner" {
  var store = empty_store()
  _ = stock(edit store, 3, expires: hour(50))
  _ = store.request(Need { amount: 1, due_at: hour(1) }, hour(0))
  book(edit store, 1, due: hour(3))
  book(edit store, 1, due: hour(2))
  store.advance(hour(3))
  expect issued(edit store) == [(2, "1 of 1"), (3, "1 of 1"), (1, "1 of 1")]
}

test "a firm request that stays short keeps what it has, even if that spoils" {
  var store = empty_store()
  _ = stock(edit store, 4, expires: hour(50))
  book(edit store, 5)
  book(edit store, 1)
  expect booked(store) == [(1, "4 of 1", 1), (2, "", 1)]
  expect store.forecast(hour(0)).waste.map(lot => Int(lot.quantity)) == [4]
  store.advance(hour(50))
  expect store.totals().written_off == 4 and booked(store) == [(1, "", 5), (2, "", 1)]
}

test "a promise is kept from the first Moment to the last" {
  forever = Duration.from_seconds(Int.max_value())
  (first, last) = (hour(0) - forever, hour(0) + forever)
  var store = Store.new(first)
  _ = store.receive(
    Delivery { quantity: Int.max_value(), ready_at: last - 1us, expires_at: last },
    first,
  )
  expect store.free_units(last) == 0 and store.free_units(last - 1us, forever) == 0
  expect store.free_units(last - 1us, 1us) == Int.max_value()
  _ = store.request(Need { amount: 1, due_at: last, is_firm: true }, first)
  _ = store.request(Need { amount: 1, min_life: forever, is_firm: true }, first)
  _ = store.request(Need { amount: Int.max_value(), due_at: last - 1us, is_firm: true }, first)
  expect store.bookings().map(booking => booking.short) == [1, 1, 0]
  store.advance(last - 1us)
  expect issued(edit store) == [(3, "{Int.max_value()} of 1")]
}
