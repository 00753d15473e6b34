import fefo { LotId, Need, Store }
import /demo/recall { recall }
import /test/times { hour }
import ./helpers { empty_store, origin, stock }

// Lots 3 and 4 are parts of lot 1, which is then used up.
fn store_with_parts() -> Store {
  var store = empty_store()
  _ = stock(edit store, 10, expires: hour(100))
  _ = stock(edit store, 5, expires: hour(200))
  part = store.split(LotId(1), 4, hour(0))
  _ = store.split(part, 1, hour(0))
  _ = store.request(Need { amount: 7 }, hour(0))
  store
}

test "a recall reaches the parts of a delivery, even once its first lot has gone" {
  var store = store_with_parts()
  expect store.take_events() is [:issued(first)]
    and first.portions.map(origin) == ["6 of 1 from 1", "1 of 3 from 1"]
  expect store.lots().map(origin) == ["2 of 3 from 1", "1 of 4 from 1", "5 of 2 from 2"]

  recall(edit store, LotId(1))
  _ = store.request(Need { amount: 3 }, hour(0))
  expect store.take_events() is [:issued(second)]
    and second.portions.map(origin) == ["3 of 2 from 2"]
  expect store.forecast(hour(0)).waste.map(origin)
    == ["2 of 3 from 1", "1 of 4 from 1", "2 of 2 from 2"]
}

test "a hold or a release touches only the lot named" {
  var store = store_with_parts()
  store.hold(LotId(3), "recall", hour(0))
  expect store.lots().map(lot => lot.is_held()) == [true, false, false]
  recall(edit store, LotId(1))
  store.release(LotId(3), "recall", hour(0))
  expect store.lots().map(lot => lot.is_held()) == [false, true, false]
}
