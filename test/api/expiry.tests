import fefo { Delivery, Totals }
import /test/times { day }
import ./helpers { empty_store, stock }

test "lots are listed by expiry, and then in the order they came" {
  var store = empty_store()
  late = stock(edit store, 1, expires: day(9))
  unripe = stock(edit store, 1, expires: day(5), ready: day(2))
  ripe = stock(edit store, 1, expires: day(5))
  expect store.lots().map(lot => lot.id) == [unripe, ripe, late]
}

test "a lot is written off at its expiry, and not before" {
  var store = empty_store()
  id = stock(edit store, 7, expires: day(3))
  store.advance(day(3) - 1us)
  expect store.lot(id)?.quantity == 7 and store.take_events().is_empty()

  store.advance(day(3))
  expect store.take_events() is [:written_off(loss)] and loss.lot.id == id and loss.at == day(3)
  expect store.lot(id) is none and store.take_events().is_empty()
  expect store.totals() == Totals { received: 7, in_stock: 0, issued: 0, written_off: 7 }
}

test "a lot that arrives expired, or expires before it ripens, is still accounted for" {
  var store = empty_store()
  _ = stock(edit store, 2, expires: day(-1))
  _ = stock(edit store, 3, expires: day(4), ready: day(6))
  expect store.totals() == Totals { received: 5, in_stock: 3, issued: 0, written_off: 2 }
  store.advance(day(4))
  expect store.totals() == Totals { received: 5, in_stock: 0, issued: 0, written_off: 5 }
}

test "time can stand still, but can't go backward" {
  var store = empty_store()
  store.advance(day(2))
  store.advance(day(2))
  expect store.advance(day(1)) fails :time_went_backward
  delivery = Delivery { quantity: 1, expires_at: day(9) }
  expect store.receive(delivery, day(1)) fails :time_went_backward
  expect store.now() == day(2) and store.totals().received == 0
}

test "a delivery that would overflow the totals is refused" {
  var store = empty_store()
  _ = stock(edit store, Int.max_value(), expires: day(1))
  expect stock(edit store, 1, expires: day(1)) fails :too_many_units
  expect store.totals().in_stock == Int.max_value()
}

test "part of a lot can be discarded, and the rest expires" {
  var store = empty_store()
  id = stock(edit store, 5, expires: day(3))
  expect store.discard(id, 6, day(1)) fails :not_enough_in_lot
  store.discard(id, 2, day(1))
  store.advance(day(3))
  expect store.take_events() is [:written_off(spilled), :written_off(spoiled)]
    and (spilled.cause, spilled.lot.quantity) == (:discarded, 2)
    and (spoiled.cause, spoiled.lot.quantity) == (:expired, 3)
  expect store.totals() == Totals { received: 5, in_stock: 0, issued: 0, written_off: 5 }
}

test "lots that expired between two calls are written off in order of expiry" {
  var store = empty_store()
  late = stock(edit store, 1, expires: day(6), ready: day(4))
  early = stock(edit store, 1, expires: day(5))
  store.advance(day(6))
  expect store.take_events() is [:written_off(first), :written_off(second)]
    and (first.lot.id, second.lot.id) == (early, late)
}
