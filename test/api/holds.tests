import fefo { Delivery }
import /test/times { day }
import ./helpers { ask, empty_store, issued_portions, stock }

test "a held lot is passed over until every hold is released" {
  var store = empty_store()
  held = stock(edit store, 1, expires: day(3))
  other = stock(edit store, 1, expires: day(9))
  store.hold(held, "recall", day(0))
  store.hold(held, "audit", day(0))
  first = ask(edit store, 1)
  second = ask(edit store, 1)
  store.release(held, "recall", day(1))
  expect issued_portions(edit store) == [(first, other, 1)]
  store.release(held, "audit", day(1))
  expect issued_portions(edit store) == [(second, held, 1)]
}

test "a hold that's repeated needs one release, and an unknown one can't be released" {
  var store = empty_store()
  lot = stock(edit store, 1, expires: day(3))
  store.hold(lot, "audit", day(0))
  store.hold(lot, "audit", day(0))
  expect store.release(lot, "audti", day(0)) fails :no_such_hold
  store.release(lot, "audit", day(0))
  expect store.lot(lot) is some(released) and not released.is_held()
}

test "a lot that arrives on hold doesn't go to a waiting request" {
  var store = empty_store()
  order = ask(edit store, 1)
  _ = store.receive(Delivery { quantity: 1, expires_at: day(9), hold: "untested" }, day(0))
  expect store.is_waiting(order)
}

test "a hold takes effect ahead of a ripening at the same moment" {
  var store = empty_store()
  lot = stock(edit store, 1, expires: day(9), ready: day(2))
  order = ask(edit store, 1)
  store.hold(lot, "mold", day(2))
  expect store.is_waiting(order)
}

test "a released lot still has to ripen" {
  var store = empty_store()
  lot = stock(edit store, 1, expires: day(9), ready: day(2))
  order = ask(edit store, 1)
  store.hold(lot, "audit", day(0))
  store.release(lot, "audit", day(1))
  expect store.is_waiting(order) and store.next_change() == day(2)
}

test "a held lot expires on time, and can't be released after that" {
  var store = empty_store()
  lot = stock(edit store, 4, expires: day(3))
  store.hold(lot, "audit", day(0))
  expect store.release(lot, "audit", day(3)) fails :not_in_stock
  store.advance(day(3))
  expect store.totals().written_off == 4
  expect store.hold(lot, "audit", day(3)) fails :not_in_stock
}
