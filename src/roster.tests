import /test/times { hour }
import ./sample_lots { shelve }

fn request(id: Int, due: Moment) -> Request {
  Request { id: RequestId(id), amount: 5, min_life: 0s, due_at: due }
}

test "a request is ready once it's due and no longer short" {
  var roster = Roster.new()
  roster.put(request(1, due: hour(3)), short: 2)
  roster.put(request(2, due: hour(6)), short: 0)
  expect roster.first_ready(hour(5)) is none and roster.has_short()
  roster.put(request(1, due: hour(3)), short: 0)
  expect roster.first_ready(hour(5)) == request(1, due: hour(3)) and not roster.has_short()
  roster.remove(RequestId(1))
  expect roster.first_ready(hour(6)) == request(2, due: hour(6))
}

test "the first to collect is the first made of those that are short and that a lot suits" {
  var roster = Roster.new(), shelf = Shelf.new(hour(0))
  id = shelve(edit shelf, 1, expires: hour(9))
  shelf.start_index()
  roster.put(request(1, due: hour(1)), short: 0)
  roster.put(request(2, due: hour(9)), short: 1)
  roster.put(request(3, due: hour(8)), short: 1)
  roster.put(request(4, due: hour(1)), short: 1)
  third = Pick { request: request(3, due: hour(8)), lot: id }
  fourth = Pick { request: request(4, due: hour(1)), lot: id }
  expect roster.offer_new_lots(shelf, RequestId(1), before: none) == third
  expect roster.offer_new_lots(shelf, RequestId(1), before: RequestId(9)) == third
  expect roster.offer_new_lots(shelf, RequestId(5), before: RequestId(9)) is none
  expect roster.offer_new_lots(shelf, RequestId(1), before: RequestId(3)) is none
  expect roster.offer_every_lot(shelf, RequestId(each(1, 2, 9))) is none
  expect roster.offer_every_lot(shelf, RequestId(4)) == fourth

  shelf.clear_new_lots()
  expect roster.offer_new_lots(shelf, RequestId(1), before: none) is none
  expect roster.offer_every_lot(shelf, RequestId(4)) == fourth
}
