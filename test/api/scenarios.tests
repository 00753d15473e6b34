// Short stories in which several rules meet.
import fefo { Delivery, Store, Totals }
import /demo/recall { recall }
import /test/times { hour }
import ./helpers { ask, book, booked, empty_store, issued, move, origin, stock, turns }

// Takes the events, and returns the time of each and what it says.
fn history(edit store: Store) -> List<(Moment, Text)> {
  store.take_events().map(event => match event {
    :issued(issue) => (issue.at, "{issue.request.id} gets {issue.portions.map(origin).join(", ")}")
    :written_off(loss) => (loss.at, "{loss.cause.name} {origin(loss.lot)}")
  })
}

test "a call's events are its discard, the expiries, the firm issues and then the ordinary ones" {
  var store = empty_store()
  _ = stock(edit store, 2, expires: hour(10))
  lasting = stock(edit store, 9, expires: hour(100))
  _ = ask(edit store, 3, due: hour(5))
  book(edit store, 4, due: hour(12))
  store.discard(lasting, 1, hour(12))
  expect history(edit store) == [
    (hour(12), "discarded 1 of 2 from 2"),
    (hour(12), "expired 2 of 1 from 1"),
    (hour(12), "2 gets 4 of 2 from 2"),
    (hour(12), "1 gets 3 of 2 from 2"),
  ]
  expect store.totals() == Totals { received: 11, in_stock: 1, issued: 7, written_off: 3 }
}

test "reserved units name their delivery through a split, a discard and their expiry" {
  var store = empty_store()
  whole = stock(edit store, 10, expires: hour(100))
  book(edit store, 8, due: hour(48))
  part = store.split(whole, 5, hour(0))
  expect store.bookings() is [full]
    and full.portions.map(origin) == ["5 of 1 from 1", "3 of 2 from 1"]
  store.discard(part, 3, hour(0))
  expect store.bookings() is [reduced]
    and reduced.portions.map(origin) == ["5 of 1 from 1", "2 of 2 from 1"]
    and reduced.short == 1
  store.advance(hour(100))
  expect history(edit store) == [
    (hour(0), "discarded 3 of 2 from 1"),
    (hour(100), "expired 5 of 1 from 1"),
    (hour(100), "expired 2 of 2 from 1"),
  ]
}

test "a recall leaves a firm request short, and releasing one part fills it" {
  var store = empty_store()
  recalled = stock(edit store, 10, expires: hour(100))
  _ = stock(edit store, 4, expires: hour(200))
  book(edit store, 6, due: hour(48))
  part = store.split(recalled, 7, hour(0))
  expect booked(store) == [(1, "3 of 1, 3 of 3", 0)]
  recall(edit store, recalled)
  expect booked(store) == [(1, "4 of 2", 2)]
  store.advance(hour(48))
  expect store.take_events() == []
  store.release(part, "recall", hour(50))
  expect issued(edit store) == [(1, "2 of 3, 4 of 2")]
  expect store.lot(recalled) is some(lot) and lot.is_held() and lot.quantity == 3
}

test "a part that's split off a held lot needs its own release" {
  var store = empty_store()
  whole = store.receive(Delivery { quantity: 6, expires_at: hour(100), hold: "audit" }, hour(0))
  part = store.split(whole, 2, hour(0))
  order = ask(edit store, 5)
  store.release(whole, "audit", hour(0))
  expect store.lot(part) is some(lot) and lot.is_held() and store.is_waiting(order)
  expect store.release(whole, "audit", hour(0)) fails :no_such_hold
  store.release(part, "audit", hour(0))
  expect issued(edit store) == [(1, "4 of 1, 1 of 2")]
}

test "one delivery fills each waiting request that it can, in turn, with older stock too" {
  var store = empty_store()
  _ = ask(edit store, 6)
  _ = ask(edit store, 3, life: 50h)
  _ = ask(edit store, 2)
  _ = ask(edit store, 1, life: 90h)
  _ = stock(edit store, 1, expires: hour(20))
  expect store.take_events() == []
  _ = stock(edit store, 4, expires: hour(60))
  expect issued(edit store) == [(2, "3 of 2"), (3, "1 of 1, 1 of 2")]
  expect turns(store) == [(1, hour(0)), (4, hour(0))] and store.next_change() is none
}

test "a request that's moved away and back loses its turn" {
  var store = empty_store()
  for made in [0, 1] { _ = ask(edit store, 4, at: hour(made)) }
  move(edit store, 1, to: hour(10), at: hour(2))
  move(edit store, 1, to: hour(0), at: hour(3))
  expect turns(store) == [(2, hour(1)), (1, hour(3))]
  _ = stock(edit store, 4, expires: hour(100))
  expect issued(edit store) == [(2, "4 of 1")]
}

test "opening frees just the units that no longer suit, and a walk-in gets them in that call" {
  var store = empty_store()
  lot = store.receive(
    Delivery { quantity: 6, expires_at: hour(100), life_after_opening: 30h },
    hour(0),
  )
  book(edit store, 3, due: hour(20), life: 10h)
  book(edit store, 3, due: hour(21), life: 10h)
  walk_in = ask(edit store, 2)
  expect store.is_waiting(walk_in)
  store.open(lot, hour(0))
  expect booked(store) == [(1, "3 of 1", 0), (2, "", 3)]
  expect issued(edit store) == [(3, "2 of 1")] and store.free_units(hour(0)) == 1
}

test "a caller who first advances after the expiry loses a promised order" {
  var store = empty_store()
  _ = stock(edit store, 5, expires: hour(20))
  book(edit store, 3, due: hour(10))
  expect booked(store) == [(1, "3 of 1", 0)]
  store.advance(hour(30))
  expect history(edit store) == [(hour(30), "expired 5 of 1 from 1")]
  expect booked(store) == [(1, "", 3)]
}
