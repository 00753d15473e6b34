import /test/times { day }
import ./helpers { ask, empty_store, issued_portions, stock, waiting_ids }

test "a request for later is filled when it's due, with its life counted from then" {
  var store = empty_store()
  _ = stock(edit store, 1, expires: day(4))
  lasting = stock(edit store, 1, expires: day(5))
  order = ask(edit store, 1, due: day(3), life: 48h)
  store.advance(day(3) - 1us)
  expect store.is_waiting(order)
  store.advance(day(3))
  expect issued_portions(edit store) == [(order, lasting, 1)] and not store.is_waiting(order)
}

test "a request for later reserves nothing" {
  var store = empty_store()
  lot = stock(edit store, 1, expires: day(9))
  _ = ask(edit store, 1, due: day(3))
  urgent = ask(edit store, 1)
  expect issued_portions(edit store) == [(urgent, lot, 1)]
}

test "the request that has been due longest goes first, and backdating one gains nothing" {
  var store = empty_store()
  booked = ask(edit store, 1, due: day(3))
  store.advance(day(2))
  walked_in = ask(edit store, 1, due: day(2))
  backdated = ask(edit store, 1, due: day(-5))
  expect waiting_ids(store) == [walked_in, backdated, booked]
}

test "a canceled request gets nothing, even from a lot that has just ripened" {
  var store = empty_store()
  _ = stock(edit store, 1, expires: day(9), ready: day(2))
  order = ask(edit store, 1)
  store.cancel(order, day(2))
  expect issued_portions(edit store) == [] and waiting_ids(store) == []
  expect store.cancel(order, day(2)) fails :not_waiting
}

test "a filled request can't be canceled" {
  var store = empty_store()
  _ = stock(edit store, 1, expires: day(9))
  order = ask(edit store, 1)
  expect store.cancel(order, day(1)) fails :not_waiting
  expect store.now() == day(0)
}

test "next_change names each ripening, due time and expiry in turn" {
  var store = empty_store(), moments = List<Moment>()
  _ = stock(edit store, 5, expires: day(7), ready: day(2))
  _ = stock(edit store, 5, expires: day(3))
  _ = ask(edit store, 1, due: day(5))
  _ = ask(edit store, 1, due: day(8))
  while store.next_change() is some(moment) {
    moments.push(moment)
    store.advance(moment)
  }

  expect moments == [day(2), day(3), day(5), day(7), day(8)]
}
