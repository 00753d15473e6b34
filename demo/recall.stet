// Recalls a delivery, as README.md shows.
import fefo { Delivery, LotId, Store }

// The holds are at the store's own time, so nothing is issued or expires between them.
pub fn recall(edit store: Store, delivery: LotId) {
  for lot in store.lots() {
    if lot.delivery == delivery { store.hold(lot.id, "recall", store.now()) }
  }
}

fn main() {
  now = Clock.now()
  var milk = Store.new(now)
  delivery = milk.receive(Delivery { quantity: 10, expires_at: now + 100h }, now)
  _ = milk.receive(Delivery { quantity: 5, expires_at: now + 200h }, now)
  _ = milk.split(delivery, 4, now)
  recall(edit milk, delivery)
  for lot in milk.lots() {
    if lot.is_held() {
      Console.print("lot {lot.id}, from delivery {lot.delivery}, is on hold")
    }
  }
}
