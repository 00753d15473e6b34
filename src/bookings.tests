fn hour(n: Int) -> Moment { Moment.epoch() + n * 1h }

type Desk { shelf: Shelf = Shelf.new(hour(0)), bookings: Bookings = Bookings.new() }

fn Desk.stock(edit self, quantity: Quantity, expires: Int) {
  id = @shelf.new_id()
  @shelf.put(Lot {
    id,
    delivery: id,
    quantity,
    ready_at: hour(0),
    expires_at: hour(expires),
    holds: [],
    life_after_opening: none,
    opened_at: none,
  })
}

fn Desk.book(edit self, id: Int, amount: Quantity, due: Int, life: Int = 0) {
  @bookings.add(Request { id: RequestId(id), amount, min_life: life * 1h, due_at: hour(due) })
}

// Returns the ids of the requests that are filled.
fn Desk.serve(edit self, at: Int) -> List<Int> {
  _ = @shelf.advance(hour(at))
  issues = @bookings.serve(edit @shelf)
  @shelf.mark_offered()
  issues.map(issue => Int(issue.request.id))
}

fn Desk.shorts(self) -> List<Int> { @bookings.list(@shelf).map(booking => booking.short) }

test "requests collect and are filled in the order made, whatever their due times" {
  var desk = Desk {}
  desk.book(1, amount: 3, due: 6)
  desk.book(2, amount: 3, due: 2)
  desk.stock(4, expires: 9)
  expect desk.serve(at: 0) == [] and desk.shorts() == [0, 2]
  desk.stock(2, expires: 8)
  expect desk.serve(at: 6) == [1, 2] and desk.shelf.units() == 0
}

test "what one request gives up goes to the next that it suits" {
  var desk = Desk {}
  desk.book(1, amount: 3, due: 0, life: 5)
  desk.book(2, amount: 3, due: 7)
  desk.book(3, amount: 3, due: 7)
  desk.stock(2, expires: 9)
  expect desk.serve(at: 4) == [] and desk.shorts() == [1, 3, 3]
  expect desk.serve(at: 5) == [] and desk.shorts() == [3, 1, 3]
  desk.bookings.cancel(RequestId(2), edit desk.shelf)
  expect desk.serve(at: 5) == [] and desk.shorts() == [3, 1]
  expect desk.serve(at: 9) == [] and desk.shorts() == [3, 3]
}

test "a new request collects after those ahead of it have had the new lots" {
  var desk = Desk {}
  desk.book(1, amount: 2, due: 6)
  desk.stock(1, expires: 5)
  expect desk.serve(at: 0) == [] and desk.shorts() == [2]
  desk.book(2, amount: 4, due: 2)
  desk.stock(3, expires: 9)
  expect desk.serve(at: 0) == [] and desk.shorts() == [0, 2]
}
