import /test/times { hour }
import ./sample_lots { plain_lot }

fn request(id: Int, life: Duration = 0s, due: Moment = hour(0)) -> Request {
  Request { id: RequestId(id), amount: 9, min_life: life, due_at: due }
}

fn reservation(id: Int, lot: Int, lapses: Moment) -> Reservation {
  Reservation { request: request(id), lot: LotId(lot), quantity: 1, lapses_at: lapses }
}

test "a reservation lapses at the first moment when its lot doesn't suit" {
  lot = plain_lot(LotId(1), 1, expires: hour(50), ready: hour(5))
  expect Reservation.of(request(1, due: hour(5)), lot, 1, hour(1)).lapses_at == hour(50)
  expect Reservation.of(request(1, life: 10h, due: hour(40)), lot, 1, hour(1)).lapses_at
    == hour(40) + 1us
  expect Reservation.of(request(1, life: 10h, due: hour(41)), lot, 1, hour(1)).lapses_at == hour(1)
  expect Reservation.of(request(1, due: hour(4)), lot, 1, hour(1)).lapses_at == hour(1)
  expect Reservation.of(
    request(1, due: hour(5)),
    Lot { ..lot, holds: ["audit"] },
    1,
    hour(1),
  ).lapses_at == hour(1)
}

test "reservations are found by request, by lot and by when they lapse" {
  var reservations = Reservations.new()
  (first, second, third) =
    (reservation(1, 7, hour(30)), reservation(3, 7, hour(10)), reservation(3, 8, hour(20)))
  for added in [first, second, third] { reservations.put(added) }
  expect reservations.first_for(RequestId(3)) == second
    and reservations.first_for(RequestId(2)) is none
  expect reservations.last_on(LotId(7)) == second and reservations.last_on(LotId(9)) is none
  expect reservations.last_on(LotId(7), before: RequestId(3)) == first
  expect reservations.first_lapsed(hour(9)) is none
    and reservations.first_lapsed(hour(10)) == second

  reservations.put(Reservation { ..second, lapses_at: hour(40) })
  expect reservations.next_lapse() == hour(20)
  reservations.remove(third)
  expect reservations.next_lapse() == hour(30) and reservations.last_on(LotId(8)) is none
}
