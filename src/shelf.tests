import /test/times { hour }
import ./sample_lots { shelve }

test "reserved units are in stock, but can't be drawn until they're freed" {
  var shelf = Shelf.new(hour(0))
  soon = shelve(edit shelf, 2, expires: hour(5))
  later = shelve(edit shelf, 4, expires: hour(9))
  shelf.reserve(soon, 2)
  shelf.reserve(later, 1)
  expect shelf.units() == 6 and shelf.supply_now(0s) == 3
  expect shelf.draw(3, 0s).map(lot => lot.id) == [later]
  shelf.clear_new_lots()
  shelf.unreserve(soon, 1)
  expect shelf.supply_now(0s) == 1 and shelf.has_new_for(0s, hour(0))
}

test "a reserved lot ripens and expires like any other" {
  var shelf = Shelf.new(hour(0))
  id = shelve(edit shelf, 2, expires: hour(5), ready: hour(3))
  shelf.reserve(id, 2)
  expect shelf.next_change() == hour(3)
  expect shelf.advance(hour(3)) == [] and shelf.supply_now(0s) == 0
  expect shelf.next_change() == hour(5)
  expect shelf.advance(hour(5)).map(lot => Int(lot.quantity)) == [2]
}

test "taking part of a lot uses up its free units first" {
  var shelf = Shelf.new(hour(0))
  id = shelve(edit shelf, 5, expires: hour(5))
  shelf.reserve(id, 3)
  _ = shelf.take_from(id, 1, shelf.reserved_among(id, 1))
  expect shelf.free_in(id) == 1
  _ = shelf.take_from(id, 2, shelf.reserved_among(id, 2))
  expect shelf.free_in(id) == 0 and shelf.units() == 2
}

test "the first free lot for a later time may be one that's still unripe" {
  var shelf = Shelf.new(hour(0))
  _ = shelve(edit shelf, 1, expires: hour(4))
  _ = shelve(edit shelf, 1, expires: hour(6), ready: hour(5))
  unripe = shelve(edit shelf, 1, expires: hour(7), ready: hour(4))
  ripe = shelve(edit shelf, 1, expires: hour(7))
  shelf.start_index()
  expect shelf.first_free_at(0s, hour(4)) == unripe and shelf.first_free_at(3h, hour(4)) == unripe
  expect shelf.first_free_at(3h + 1us, hour(4)) is none
  shelf.reserve(unripe, 1)
  expect shelf.first_free_at(0s, hour(4)) == ripe
  sooner = shelve(edit shelf, 1, expires: hour(6), ready: hour(1))
  expect shelf.first_free_at(0s, hour(4)) == sooner
}

test "a lot is new from when it arrives, ripens or is freed, until it's offered or taken" {
  var shelf = Shelf.new(hour(0))
  id = shelve(edit shelf, 2, expires: hour(5), ready: hour(3))
  expect shelf.has_new_for(2h, hour(3))
  expect not shelf.has_new_for(2h + 1us, hour(3)) and not shelf.has_new_for(0s, hour(2))
  shelf.clear_new_lots()
  expect not shelf.has_new_for(0s, hour(3))
  _ = shelf.advance(hour(3))
  shelf.reserve(id, 1)
  expect shelf.has_new_for(0s, hour(0))
  shelf.reserve(id, 1)
  expect not shelf.has_new_for(0s, hour(0))
  shelf.unreserve(id, 1)
  expect shelf.has_new_for(0s, hour(0))
  _ = shelf.draw(1, 0s)
  expect not shelf.has_new_for(0s, hour(0))
}
