import /test/times { hour }
import ./sample_lots { shelve }

type Desk { shelf: Shelf = Shelf.new(hour(0)), bookings: Bookings = Bookings.new() }

fn Desk.book(edit self, id: Int, amount: Quantity, due: Moment, life: Duration = 0s) {
  @bookings.add(Request { id: RequestId(id), amount, min_life: life, due_at: due })
}

// Returns the ids of the requests that are filled.
fn Desk.serve(edit self, at: Moment) -> List<Int> {
  _ = @shelf.advance(at)
  issues = @bookings.serve(edit @shelf)
  @shelf.clear_new_lots()
  issues.map(issue => Int(issue.request.id))
}

fn Desk.shorts(self) -> List<Int> { @bookings.list(@shelf).map(booking => booking.short) }

test "requests collect and are filled in the order made, whatever their due times" {
  var desk = Desk {}
  desk.book(1, amount: 3, due: hour(6))
  desk.book(2, amount: 3, due: hour(2))
  _ = shelve(edit desk.shelf, 4, expires: hour(9))
  expect desk.serve(at: hour(0)) == [] and desk.shorts() == [0, 2]
  _ = shelve(edit desk.shelf, 2, expires: hour(8))
  expect desk.serve(at: hour(6)) == [1, 2] and desk.shelf.units() == 0
}

test "what one request gives up goes to the next that it suits" {
  var desk = Desk {}
  desk.book(1, amount: 3, due: hour(0), life: 5h)
  desk.book(2, amount: 3, due: hour(7))
  desk.book(3, amount: 3, due: hour(7))
  _ = shelve(edit desk.shelf, 2, expires: hour(9))
  expect desk.serve(at: hour(4)) == [] and desk.shorts() == [1, 3, 3]
  expect desk.serve(at: hour(5)) == [] and desk.shorts() == [3, 1, 3]
  desk.bookings.cancel(RequestId(2), edit desk.shelf)
  expect desk.serve(at: hour(5)) == [] and desk.shorts() == [3, 1]
  expect desk.serve(at: hour(9)) == [] and desk.shorts() == [3, 3]
}

test "a new request collects after those ahead of it have had the new lots" {
  var desk = Desk {}
  desk.book(1, amount: 2, due: hour(6))
  _ = shelve(edit desk.shelf, 1, expires: hour(5))
  expect desk.serve(at: hour(0)) == [] and desk.shorts() == [2]
  desk.book(2, amount: 4, due: hour(2))
  _ = shelve(edit desk.shelf, 3, expires: hour(9))
  expect desk.serve(at: hour(0)) == [] and desk.shorts() == [0, 2]
}
