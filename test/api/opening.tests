import fefo { Delivery, Life, LotId, Lot, Store }
import /test/times { day }
import ./helpers { ask, empty_store, issued_portions, stock }

fn stock_cartons(edit store: Store, expires: Moment, once_open: Life) -> LotId {
  store.receive(
    Delivery { quantity: 6, expires_at: expires, life_after_opening: once_open },
    day(0),
  )
}

test "opening starts the shorter clock, and opening again doesn't restart it" {
  var store = empty_store()
  milk = stock_cartons(edit store, expires: day(10), once_open: 72h)
  store.open(milk, day(1))
  store.open(milk, day(3))
  expect store.lot(milk) is some(lot) and lot.expires_at == day(4) and lot.opened_at == day(1)
}

test "opening near the end adds no time, however long the second clock is" {
  var store = empty_store()
  milk = stock_cartons(
    edit store,
    expires: day(10),
    once_open: each(72h, Duration.from_seconds(Int.max_value())),
  )
  store.open(milk, day(9))
  expect store.lot(milk)?.expires_at == day(10)
}

test "a lot with no second clock keeps its expiry" {
  var store = empty_store()
  salt = stock(edit store, 1, expires: day(10))
  store.open(salt, day(1))
  expect store.lot(salt)?.expires_at == day(10)
}

test "a lot that doesn't keep once it's open is written off at once" {
  var store = empty_store()
  store.open(stock_cartons(edit store, expires: day(10), once_open: 0s), day(1))
  expect store.totals().written_off == 6
}

test "a part that's opened goes first, and the rest stays sealed" {
  var store = empty_store()
  sealed = stock_cartons(edit store, expires: day(10), once_open: 72h)
  carton = store.split(sealed, 1, day(1))
  store.open(carton, day(1))
  order = ask(edit store, 2)
  expect issued_portions(edit store) == [(order, carton, 1), (order, sealed, 1)]
  expect store.lot(sealed) is some(lot) and lot.expires_at == day(10) and lot.opened_at is none
}

test "splitting escapes neither a hold nor a clock that has started" {
  var store = empty_store()
  milk = stock_cartons(edit store, expires: day(10), once_open: 72h)
  store.open(milk, day(1))
  store.hold(milk, "recall", day(1))
  whole = store.lot(milk) else panic("it's in stock")
  part = store.split(milk, 2, day(2))
  store.open(part, day(3))
  expect store.lots() == [Lot { ..whole, quantity: 4 }, Lot { ..whole, id: part, quantity: 2 }]
}

test "a split can take all of a lot, but no more" {
  var store = empty_store()
  whole = stock(edit store, 3, expires: day(9))
  expect store.split(whole, 4, day(0)) fails :not_enough_in_lot
  part = store.split(whole, 3, day(0))
  expect store.lot(whole) is none and store.lot(part)?.quantity == 3
}
