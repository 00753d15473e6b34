// Lots for the tests of the private modules.
import /test/times { hour }
import ./lots { Lot, LotId, Quantity }
import ./shelf { Shelf }

// A whole delivery, with no holds and no second clock.
pub fn plain_lot(id: LotId, quantity: Quantity, expires: Moment, ready: Moment) -> Lot {
  Lot {
    id,
    delivery: id,
    quantity,
    ready_at: ready,
    expires_at: expires,
    holds: [],
    life_after_opening: none,
    opened_at: none,
  }
}

// Puts such a lot on a shelf.
pub fn shelve(
  edit shelf: Shelf,
  quantity: Quantity,
  expires: Moment,
  ready: Moment = hour(0),
) -> LotId {
  id = shelf.new_id()
  shelf.add_as_new(plain_lot(id, quantity, expires, ready))
  id
}
