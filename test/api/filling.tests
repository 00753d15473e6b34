import fefo { Delivery, Need, Store, Totals }
import /test/times { day }
import ./helpers { ask, empty_store, issued_portions, stock, waiting_ids }

test "a request draws on the lots that expire soonest, and on the older of two that tie" {
  var store = empty_store()
  late = stock(edit store, 5, expires: day(9))
  first = stock(edit store, 2, expires: day(4))
  second = stock(edit store, 2, expires: day(4))
  order = ask(edit store, 6)
  expect issued_portions(edit store) == [(order, first, 2), (order, second, 2), (order, late, 2)]
  expect store.totals() == Totals { received: 9, in_stock: 3, issued: 6, written_off: 0 }
}

test "exactly the life asked for is enough, and any less isn't" {
  var store = empty_store()
  _ = store.receive(Delivery { quantity: 1, expires_at: day(3) - 1us }, day(0))
  exact = stock(edit store, 1, expires: day(3))
  order = ask(edit store, 1, life: 72h)
  expect issued_portions(edit store) == [(order, exact, 1)]
}

test "nothing is issued at the moment when it expires" {
  var store = empty_store()
  _ = stock(edit store, 1, expires: day(3))
  order = store.request(Need { amount: 1 }, day(3))
  expect issued_portions(edit store) == [] and waiting_ids(store) == [order]
}

test "a life that reaches past the last Moment is never met" {
  var store = empty_store()
  forever = Duration.from_seconds(Int.max_value())
  _ = store.receive(Delivery { quantity: 1, expires_at: day(0) + forever }, day(0))
  order = store.request(Need { amount: 1, min_life: forever }, day(0))
  expect waiting_ids(store) == [order]
}

test "a request takes nothing until it can have everything" {
  var store = empty_store()
  first = stock(edit store, 3, expires: day(9))
  order = ask(edit store, 5)
  expect store.totals().in_stock == 3 and waiting_ids(store) == [order]
  second = stock(edit store, 3, expires: day(8))
  expect issued_portions(edit store) == [(order, second, 3), (order, first, 2)]
  expect waiting_ids(store) == []
}

test "requests are served oldest first, but one that can't be filled blocks no other" {
  var store = empty_store()
  large = ask(edit store, 9)
  fussy = ask(edit store, 1, life: 720h)
  older = ask(edit store, 2)
  newer = ask(edit store, 2)
  lot = stock(edit store, 3, expires: day(5))
  expect issued_portions(edit store) == [(older, lot, 2)]
  expect waiting_ids(store) == [large, fussy, newer]
}

test "a waiting request is filled when a lot ripens, ahead of one that's made just then" {
  var store = empty_store()
  lot = stock(edit store, 1, expires: day(9), ready: day(2))
  order = ask(edit store, 1)
  store.advance(day(2) - 1us)
  expect issued_portions(edit store) == []
  _ = store.request(Need { amount: 1 }, day(2))
  expect issued_portions(edit store) == [(order, lot, 1)]
}

test "a late caller isn't given what would have suited earlier" {
  var store = empty_store()
  _ = stock(edit store, 1, expires: day(4), ready: day(2))
  _ = stock(edit store, 1, expires: day(6), ready: day(2))
  order = ask(edit store, 1, life: 48h)
  store.advance(day(5))
  expect issued_portions(edit store) == [] and waiting_ids(store) == [order]
}

test "a store works from the first Moment to the last" {
  forever = Duration.from_seconds(Int.max_value())
  (first, last) = (day(0) - forever, day(0) + forever)
  var store = Store.new(first)
  soon = store.receive(Delivery { quantity: 1, expires_at: first + 1us }, first)
  lasting = store.receive(Delivery { quantity: 2, expires_at: last }, first)
  fussy = store.request(Need { amount: 1, min_life: last - first }, first)
  plain = store.request(Need { amount: 1 }, first)
  too_late = store.request(Need { amount: 1, due_at: last }, first)
  expect issued_portions(edit store) == [(fussy, lasting, 1), (plain, soon, 1)]
  expect store.forecast(first).unfilled.map(request => request.id) == [too_late]
  store.advance(last)
  expect store.next_change() is none and store.totals().written_off == 1
}
