import random
import system { FakeLog, FakeStdout }
import /test/times { hour }

const transcript = """
  request 1 is 0 short
  the walk-in waits, with 10 in stock
  request 1 is filled at hour 48
  """

test "the order is filled, and the walk-in waits" {
  var stdout = FakeStdout.new()
  code = with Console = edit stdout, Log = FakeLog.new() { main() }
  expect code == 0
  expect stdout.out.utf8_lossy() == "{transcript}\n"
}

fn store_with_no_life_to_spare() -> Store {
  var store = Store.new(hour(0))
  _ = store.receive(Delivery { quantity: 10, expires_at: hour(100) }, hour(0))
  _ = store.request(Need { amount: 10, min_life: 52h, due_at: hour(48), is_firm: true }, hour(0))
  expect store.bookings().map(booking => booking.short) == [0]
  store
}

test "someone who wakes a millisecond late and catches up keeps the promise" {
  var store = store_with_no_life_to_spare()
  catch_up(edit store, hour(48) + 1ms)
  expect store.take_events() is [:issued(issue)] and issue.at == hour(48)
  expect store.totals().issued == 10 and store.now() == hour(48) + 1ms
}

test "a late call still issues nothing with too little life" {
  var store = store_with_no_life_to_spare()
  store.advance(hour(48) + 1ms)
  expect store.take_events() == [] and store.bookings().map(booking => booking.short) == [10]
}

// Dates are in whole days, so many orders have no life to spare. The longest sleep misses several
// changes at once.
test "every promised order is issued at its due time, however late I wake" {
  lateness = each(1us, 1ms, 1h, 100h)
  var rng = random.new(each(0..5)), store = Store.new(hour(0))
  var promised = List<(fefo.RequestId, Moment)>()
  for _ in 0..200 {
    now = (store.next_change() else store.now()) + lateness
    catch_up(edit store, now)
    expect store.now() == now

    today = hour((now - hour(0)) / 24h * 24)
    _ = store.receive(Delivery { quantity: 5, expires_at: today + (2 + rng.below(6)) * 24h }, now)
    due_at = today + (1 + rng.below(4)) * 24h
    need = Need { amount: 1 + rng.below(5), min_life: rng.below(4) * 24h, due_at, is_firm: true }
    if store.free_units(due_at, need.min_life) >= need.amount {
      promised.push((store.request(need, now), due_at))
    }
  }

  catch_up(edit store, store.now() + 100h)
  filled = store.take_events()
    .filter_map(event => if event is :issued(issue) { (issue.request.id, issue.at) } else { none })

  expect filled.size == promised.size and promised.size >= 100
  expect filled.sorted() == promised
}
