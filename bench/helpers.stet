// What the runs share. A token is a lot of one unit.
import fefo { Delivery, LotId, Need, Quantity, Store }

pub const size = 100_000

pub fn second(n: Int) -> Moment { Moment.epoch() + n * 1s }

pub fn minute(n: Int) -> Moment { Moment.epoch() + n * 1m }

pub fn add_token(edit store: Store, expires: Moment, ready: Moment = second(0)) -> LotId {
  store.receive(
    Delivery { quantity: 1, ready_at: ready, expires_at: expires, life_after_opening: 1h },
    store.now(),
  )
}

pub fn ask(edit store: Store, needs: [Need]) {
  for need in needs { _ = store.request(need, store.now()) }
}

pub fn book(edit store: Store, amount: Quantity, due: Moment, life: Duration = 0s) {
  _ = store.request(Need { amount, min_life: life, due_at: due, is_firm: true }, store.now())
}

// A token ripens each minute, and then lasts that long.
pub fn ripening_store(life: Duration) -> Store {
  var store = Store.new(second(0))
  for n in 1..=size {
    _ = add_token(edit store, expires: minute(n) + life, ready: minute(n))
  }

  store
}

// All of the tokens are ripe, and one expires each minute.
pub fn expiring_store() -> Store {
  var store = Store.new(second(0))
  for n in 1..=size { _ = add_token(edit store, expires: minute(n)) }
  store
}

pub fn will_waste_everything(store: Store) -> Bool {
  forecast = store.forecast(store.now())
  forecast.waste.size == size and forecast.issues.is_empty() and forecast.unfilled.size == size / 10
}
