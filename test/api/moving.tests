import fefo { Need, Quantity, Request, RequestId, Store }
import ./firm { book, booked, hour, issued, stock }

fn ask(edit store: Store, amount: Quantity, due: Int = 0, at: Int = 0) {
  _ = store.request(Need { amount, due_at: hour(due) }, hour(at))
}

fn move(edit store: Store, id: Int, to: Int, at: Int = 0) {
  store.reschedule(RequestId(id), hour(to), hour(at))
}

// The id and the due time of each request that's waiting.
fn turns(store: Store) -> List<(Int, Moment)> {
  store.waiting().map(request => (Int(request.id), request.due_at))
}

test "a firm request takes its units along, so a walk-in can't get them" {
  var store = Store.new(hour(0))
  stock(edit store, 10, expires: 100)
  book(edit store, 10, due: 48)
  ask(edit store, 3, at: 1)
  move(edit store, 1, to: 60, at: 2)
  expect booked(store) == [(1, "10 of 1", 0)] and store.is_waiting(RequestId(2))
  expect store.next_change() == hour(60)
  store.advance(hour(48))
  expect store.take_events() == []
  store.advance(hour(60))
  expect issued(edit store) == [(1, "10 of 1")]
}

test "a firm request that's moved to the past is filled now, with the units that it had" {
  var store = Store.new(hour(0))
  stock(edit store, 5, expires: 100)
  book(edit store, 5, due: 48)
  stock(edit store, 5, expires: 70, at: 1)
  move(edit store, 1, to: 4, at: 10)
  expect store.take_events() is [:issued(issue)]
    and issue.request
      == Request { id: RequestId(1), amount: 5, min_life: 0s, due_at: hour(10), is_firm: true }
    and issue.portions.map(lot => (Int(lot.id), Int(lot.quantity))) == [(1, 5)]
}

test "an ordinary request takes its turn by its new due time" {
  var store = Store.new(hour(0))
  for due in [0, 0, 30] { ask(edit store, 4, due) }
  move(edit store, 1, to: 20, at: 5)
  move(edit store, 3, to: 0, at: 5)
  expect turns(store) == [(2, hour(0)), (3, hour(5)), (1, hour(20))]
  stock(edit store, 8, expires: 100, at: 20)
  expect issued(edit store) == [(2, "4 of 1"), (3, "4 of 1")] and turns(store) == [(1, hour(20))]
}

test "a firm request keeps its place in the order made" {
  var store = Store.new(hour(0))
  book(edit store, 6, due: 24)
  book(edit store, 6, due: 48)
  move(edit store, 1, to: 72)
  expect turns(store) == [(2, hour(48)), (1, hour(72))]
  expect store.bookings().map(booking => (Int(booking.request.id), booking.request.due_at))
    == [(1, hour(72)), (2, hour(48))]
  stock(edit store, 8, expires: 100)
  expect booked(store) == [(1, "6 of 1", 0), (2, "2 of 1", 4)]
}

test "a firm request that's short collects for its new time" {
  var store = Store.new(hour(0))
  stock(edit store, 3, expires: 100)
  stock(edit store, 5, expires: 90, ready: 40)
  book(edit store, 6, due: 24)
  expect booked(store) == [(1, "3 of 1", 3)]
  move(edit store, 1, to: 48)
  expect booked(store) == [(1, "3 of 2, 3 of 1", 0)]

  forecast = store.forecast(hour(0))
  expect forecast.issues.map(issue => (Int(issue.request.id), issue.at)) == [(1, hour(48))]
  expect forecast.waste.map(lot => (Int(lot.id), Int(lot.quantity))) == [(2, 2)]
}

test "the move comes first in its call, and is refused as canceling is" {
  var store = Store.new(hour(0))
  stock(edit store, 5, expires: 100)
  ask(edit store, 5, due: 10)
  move(edit store, 1, to: 30, at: 12)
  expect store.take_events() == []
  expect move(edit store, 1, to: 40, at: 11) fails :time_went_backward
  store.advance(hour(30))
  expect issued(edit store) == [(1, "5 of 1")]
  expect move(edit store, 1, to: 40, at: 31) fails :not_waiting
  expect move(edit store, 1, to: 40, at: 29) fails :time_went_backward
  expect store.now() == hour(30)
}

test "a request that's moved to now is filled, even if those behind it have been tried" {
  var store = Store.new(hour(0))
  stock(edit store, 5, expires: 100)
  ask(edit store, 5, due: 10)
  ask(edit store, 6)
  move(edit store, 1, to: 0)
  expect issued(edit store) == [(1, "5 of 1")] and turns(store) == [(2, hour(0))]
}

test "units that won't last until the new time are freed, and no other request's are taken" {
  var store = Store.new(hour(0))
  stock(edit store, 3, expires: 50)
  stock(edit store, 7, expires: 100)
  book(edit store, 5, due: 24, life: 10)
  book(edit store, 4, due: 24)
  ask(edit store, 3)
  move(edit store, 1, to: 40)
  expect booked(store) == [(1, "3 of 1, 2 of 2", 0), (2, "4 of 2", 0)]
  store.reschedule(RequestId(1), hour(40) + 1us, hour(0))
  expect booked(store) == [(1, "3 of 2", 2), (2, "4 of 2", 0)]
  expect issued(edit store) == [(3, "3 of 1")]
}

test "units that won't be ripe by the new time are freed, and aren't issued" {
  var store = Store.new(hour(0))
  stock(edit store, 5, expires: 100, ready: 40)
  book(edit store, 5, due: 48)
  book(edit store, 2, due: 48)
  move(edit store, 1, to: 40)
  expect booked(store) == [(1, "5 of 1", 0), (2, "", 2)]
  move(edit store, 1, to: each(0, 39))
  expect booked(store) == [(1, "", 5), (2, "2 of 1", 0)] and store.take_events() == []
  move(edit store, 1, to: 48)
  expect booked(store) == [(1, "3 of 1", 2), (2, "2 of 1", 0)]
}

test "a request can be moved to the last Moment, and then to the first" {
  forever = Duration.from_seconds(Int.max_value())
  var store = Store.new(hour(0))
  stock(edit store, 5, expires: 100)
  need = Need { amount: 5, min_life: 1h, due_at: hour(48), is_firm: each(false, true) }
  id = store.request(need, hour(0))
  store.reschedule(id, hour(0) + forever, hour(0))
  expect store.free_units(hour(0)) == 5 and store.forecast(hour(0)).unfilled == store.waiting()
  store.reschedule(id, hour(0) - forever, hour(0))
  expect issued(edit store) == [(1, "5 of 1")]
}

// Takes the events, and returns the id, the due time and the time of each issue.
fn issue_times(edit store: Store) -> List<(Int, Moment, Moment)> {
  store.take_events().filter_map(event => if event is :issued(issue) {
    (Int(issue.request.id), issue.request.due_at, issue.at)
  } else {
    none
  })
}

test "an overdue request that's moved to now or earlier keeps its due time and its turn" {
  is_firm = each(false, true)
  var store = Store.new(hour(0))
  for at in [0, 1] { _ = store.request(Need { amount: 4, is_firm }, hour(at)) }
  for (id, to) in [(1, 0), (1, 2), (2, 0)] {
    move(edit store, id, to, at: 2)
    expect turns(store) == [(1, hour(0)), (2, hour(1))]
  }

  stock(edit store, 4, expires: 100, at: 3)
  expect issue_times(edit store) == [(1, hour(0), hour(3))]
}

test "a request that has fallen due since the last call keeps its due time too" {
  var store = Store.new(hour(0))
  stock(edit store, 5, expires: 100)
  book(edit store, 5, due: 10)
  ask(edit store, 5, due: 30)
  move(edit store, 1, to: 11, at: 12)
  expect issue_times(edit store) == [(1, hour(10), hour(12))]
  move(edit store, 2, to: 11, at: 12)
  expect turns(store) == [(2, hour(12))]
}
