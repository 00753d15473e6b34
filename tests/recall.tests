import fefo { LotId, Need, Store }
import ./firm { hour, issued, stock }

fn recall(edit store: Store, delivery: LotId) {
  for lot in store.lots() {
    if lot.id == delivery { store.hold(lot.id, "recall", store.now()) }
  }
}

// Lots 3 and 4 are parts of lot 1, which is then used up.
fn store_with_parts() -> Store {
  var store = Store.new(hour(0))
  stock(edit store, 10, expires: 100)
  stock(edit store, 5, expires: 200)
  part = store.split(LotId(1), 4, hour(0))
  _ = store.split(part, 1, hour(0))
  _ = store.request(Need { amount: 7 }, hour(0))
  store
}

test "a recall reaches the parts of a delivery, even once its first lot has gone" {
  var store = store_with_parts()
  expect issued(edit store) == [(1, "6 of 1, 1 of 3")]
  recall(edit store, LotId(1))
  _ = store.request(Need { amount: 3 }, hour(0))
  expect issued(edit store) == [(2, "3 of 2")]
}
