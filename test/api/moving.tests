import fefo { Need, Request, RequestId, Store }
import /test/times { hour }
import ./helpers { ask, book, booked, empty_store, issued, move, stock, turns }

test "a firm request takes its units along, so a walk-in can't get them" {
  var store = empty_store()
  _ = stock(edit store, 10, expires: hour(100))
  book(edit store, 10, due: hour(48))
  _ = ask(edit store, 3, at: hour(1))
  move(edit store, 1, to: hour(60), at: hour(2))
  expect booked(store) == [(1, "10 of 1", 0)] and store.is_waiting(RequestId(2))
  expect store.next_change() == hour(60)
  store.advance(hour(48))
  expect store.take_events() == []
  store.advance(hour(60))
  expect issued(edit store) == [(1, "10 of 1")]
}

test "a firm request that's moved to the past is filled now, with the units that it had" {
  var store = empty_store()
  _ = stock(edit store, 5, expires: hour(100))
  book(edit store, 5, due: hour(48))
  _ = stock(edit store, 5, expires: hour(70), at: hour(1))
  move(edit store, 1, to: hour(4), at: hour(10))
  expect store.take_events() is [:issued(issue)]
    and issue.request
      == Request { id: RequestId(1), amount: 5, min_life: 0s, due_at: hour(10), is_firm: true }
    and issue.portions.map(lot => (Int(lot.id), Int(lot.quantity))) == [(1, 5)]
}

test "an ordinary request takes its turn by its new due time" {
  var store = empty_store()
  for due in [0, 0, 30] { _ = ask(edit store, 4, due: hour(due)) }
  move(edit store, 1, to: hour(20), at: hour(5))
  move(edit store, 3, to: hour(0), at: hour(5))
  expect turns(store) == [(2, hour(0)), (3, hour(5)), (1, hour(20))]
  _ = stock(edit store, 8, expires: hour(100), at: hour(20))
  expect issued(edit store) == [(2, "4 of 1"), (3, "4 of 1")] and turns(store) == [(1, hour(20))]
}

test "a firm request keeps its place in the order made" {
  var store = empty_store()
  book(edit store, 6, due: hour(24))
  book(edit store, 6, due: hour(48))
  move(edit store, 1, to: hour(72))
  expect turns(store) == [(2, hour(48)), (1, hour(72))]
  expect store.bookings().map(booking => (Int(booking.request.id), booking.request.due_at))
    == [(1, hour(72)), (2, hour(48))]
  _ = stock(edit store, 8, expires: hour(100))
  expect booked(store) == [(1, "6 of 1", 0), (2, "2 of 1", 4)]
}

test "a firm request that's short collects for its new time" {
  var store = empty_store()
  _ = stock(edit store, 3, expires: hour(100))
  _ = stock(edit store, 5, expires: hour(90), ready: hour(40))
  book(edit store, 6, due: hour(24))
  expect booked(store) == [(1, "3 of 1", 3)]
  move(edit store, 1, to: hour(48))
  expect booked(store) == [(1, "3 of 2, 3 of 1", 0)]

  forecast = store.forecast(hour(0))
  expect forecast.issues.map(issue => (Int(issue.request.id), issue.at)) == [(1, hour(48))]
  expect forecast.waste.map(lot => (Int(lot.id), Int(lot.quantity))) == [(2, 2)]
}

test "the move comes first in its call, and is refused as canceling is" {
  var store = empty_store()
  _ = stock(edit store, 5, expires: hour(100))
  _ = ask(edit store, 5, due: hour(10))
  move(edit store, 1, to: hour(30), at: hour(12))
  expect store.take_events() == []
  expect move(edit store, 1, to: hour(40), at: hour(11)) fails :time_went_backward
  store.advance(hour(30))
  expect issued(edit store) == [(1, "5 of 1")]
  expect move(edit store, 1, to: hour(40), at: hour(31)) fails :not_waiting
  expect move(edit store, 1, to: hour(40), at: hour(29)) fails :time_went_backward
  expect store.now() == hour(30)
}

test "a request that's moved to now is filled, even if those behind it have been tried" {
  var store = empty_store()
  _ = stock(edit store, 5, expires: hour(100))
  _ = ask(edit store, 5, due: hour(10))
  _ = ask(edit store, 6)
  move(edit store, 1, to: hour(0))
  expect issued(edit store) == [(1, "5 of 1")] and turns(store) == [(2, hour(0))]
}

test "units that won't last until the new time are freed, and no other request's are taken" {
  var store = empty_store()
  _ = stock(edit store, 3, expires: hour(50))
  _ = stock(edit store, 7, expires: hour(100))
  book(edit store, 5, due: hour(24), life: 10h)
  book(edit store, 4, due: hour(24))
  _ = ask(edit store, 3)
  move(edit store, 1, to: hour(40))
  expect booked(store) == [(1, "3 of 1, 2 of 2", 0), (2, "4 of 2", 0)]
  store.reschedule(RequestId(1), hour(40) + 1us, hour(0))
  expect booked(store) == [(1, "3 of 2", 2), (2, "4 of 2", 0)]
  expect issued(edit store) == [(3, "3 of 1")]
}

test "units that won't be ripe by the new time are freed, and aren't issued" {
  var store = empty_store()
  _ = stock(edit store, 5, expires: hour(100), ready: hour(40))
  book(edit store, 5, due: hour(48))
  book(edit store, 2, due: hour(48))
  move(edit store, 1, to: hour(40))
  expect booked(store) == [(1, "5 of 1", 0), (2, "", 2)]
  move(edit store, 1, to: hour(each(0, 39)))
  expect booked(store) == [(1, "", 5), (2, "2 of 1", 0)] and store.take_events() == []
  move(edit store, 1, to: hour(48))
  expect booked(store) == [(1, "3 of 1", 2), (2, "2 of 1", 0)]
}

test "a request can be moved to the last Moment, and then to the first" {
  forever = Duration.from_seconds(Int.max_value())
  var store = empty_store()
  _ = stock(edit store, 5, expires: hour(100))
  need = Need { amount: 5, min_life: 1h, due_at: hour(48), is_firm: each(false, true) }
  id = store.request(need, hour(0))
  store.reschedule(id, hour(0) + forever, hour(0))
  expect store.free_units(hour(0)) == 5 and store.forecast(hour(0)).unfilled == store.waiting()
  store.reschedule(id, hour(0) - forever, hour(0))
  expect issued(edit store) == [(1, "5 of 1")]
}

// Takes the events, and returns the id, the due time and the time of each issue.
fn issue_times(edit store: Store) -> List<(Int, Moment, Moment)> {
  store.take_events().filter_map(event => if event is :issued(issue) {
    (Int(issue.request.id), issue.request.due_at, issue.at)
  } else {
    none
  })
}

test "an overdue request that's moved to now or earlier keeps its due time and its turn" {
  is_firm = each(false, true)
  var store = empty_store()
  for at in [0, 1] { _ = store.request(Need { amount: 4, is_firm }, hour(at)) }
  for (id, to) in [(1, 0), (1, 2), (2, 0)] {
    move(edit store, id, to: hour(to), at: hour(2))
    expect turns(store) == [(1, hour(0)), (2, hour(1))]
  }

  _ = stock(edit store, 4, expires: hour(100), at: hour(3))
  expect issue_times(edit store) == [(1, hour(0), hour(3))]
}

test "a request that has fallen due since the last call keeps its due time too" {
  var store = empty_store()
  _ = stock(edit store, 5, expires: hour(100))
  book(edit store, 5, due: hour(10))
  _ = ask(edit store, 5, due: hour(30))
  move(edit store, 1, to: hour(11), at: hour(12))
  expect issue_times(edit store) == [(1, hour(10), hour(12))]
  move(edit store, 2, to: hour(11), at: hour(12))
  expect turns(store) == [(2, hour(12))]
}
