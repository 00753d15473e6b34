fn hour(n: Int) -> Moment { Moment.epoch() + n * 1h }

fn request(id: Int, life: Int = 0, due: Int = 0) -> Request {
  Request { id: RequestId(id), amount: 9, min_life: life * 1h, due_at: hour(due) }
}

fn reservation(id: Int, lot: Int, lapses: Int) -> Reservation {
  Reservation { request: request(id), lot: LotId(lot), quantity: 1, lapses_at: hour(lapses) }
}

test "a reservation lapses at the first moment when its lot doesn't suit" {
  lot = Lot {
    id: LotId(1),
    delivery: LotId(1),
    quantity: 1,
    ready_at: hour(5),
    expires_at: hour(50),
    holds: [],
    life_after_opening: none,
    opened_at: none,
  }

  expect Reservation.of(request(1, due: 5), lot, 1, hour(1)).lapses_at == hour(50)
  expect Reservation.of(request(1, life: 10, due: 40), lot, 1, hour(1)).lapses_at == hour(40) + 1us
  expect Reservation.of(request(1, life: 10, due: 41), lot, 1, hour(1)).lapses_at == hour(1)
  expect Reservation.of(request(1, due: 4), lot, 1, hour(1)).lapses_at == hour(1)
  expect Reservation.of(request(1, due: 5), Lot { ..lot, holds: ["audit"] }, 1, hour(1)).lapses_at
    == hour(1)
}

test "reservations are found by request, by lot and by when they lapse" {
  var reservations = Reservations.new()
  (first, second, third) = (reservation(1, 7, 30), reservation(3, 7, 10), reservation(3, 8, 20))
  for added in [first, second, third] { reservations.put(added) }
  expect reservations.first_for(RequestId(3)) == second
    and reservations.first_for(RequestId(2)) is none
  expect reservations.last_on(LotId(7)) == second and reservations.last_on(LotId(9)) is none
  expect reservations.last_on(LotId(7), before: RequestId(3)) == first
  expect reservations.first_lapsed(hour(9)) is none
    and reservations.first_lapsed(hour(10)) == second

  reservations.put(Reservation { ..second, lapses_at: hour(40) })
  expect reservations.next_lapse() == hour(20)
  reservations.remove(third)
  expect reservations.next_lapse() == hour(30) and reservations.last_on(LotId(8)) is none
}
