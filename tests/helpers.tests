import fefo { Delivery, LotId, Quantity, Store }

pub fn day(n: Int) -> Moment { Moment.epoch() + n * 24h }

pub fn empty_store() -> Store { Store.new(day(0)) }

// Receives a lot without letting any time pass.
pub fn stock(edit store: Store, quantity: Quantity, expires: Int, ready: Int = 0) -> LotId {
  store.receive(Delivery { quantity, expires_at: day(expires), ready_at: day(ready) }, store.now())
}
