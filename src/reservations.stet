// Who the shelf's reserved units are for, and until when they'll suit.
import sorted { SortedMap }
import ./lots { Lot, LotId, Quantity, are_soonest_first, units_from }
import ./requests { Request, RequestId }
import ./shelf { Shelf }

// The units of one lot that one request has.
pub data Reservation {
  request: Request,
  lot: LotId,
  quantity: Quantity,
  lapses_at: Moment,  // The first moment at which they no longer suit it.
}

// If the lot doesn't suit the request, the reservation has lapsed by `now`.
pub fn Reservation.of(request: Request, lot: Lot, quantity: Quantity, now: Moment) -> Reservation {
  claim result.request == request and result.lot == lot.id and result.quantity == quantity
  claim if lot.suits(request.min_life, max(request.due_at, now)) {
    result.fits(lot, now)
  } else {
    result.lapses_at == now
  }

  time = max(request.due_at, now)
  too_old_at = lot.expires_at - max(request.min_life - 1us, 0s)
  suits = lot.is_ripe(time) and not lot.is_held() and time < too_old_at
  Reservation { request, lot: lot.id, quantity, lapses_at: if suits { too_old_at } else { now } }
}

pub type Reservations {
  by_request: SortedMap<(RequestId, LotId), Reservation> = SortedMap.new(),
  by_lot: SortedMap<(LotId, RequestId), ()> = SortedMap.new(),
  by_lapse: SortedMap<(Moment, RequestId, LotId), ()> = SortedMap.new(),
}
  claim @by_request.is_valid() and @by_lot.is_valid() and @by_lapse.is_valid()

  // Each reservation is in both indexes, which have nothing else.
  claim every entry in @by_request.entries() {
    entry.key == (entry.value.request.id, entry.value.lot)
      and @by_lot.has((entry.key.1, entry.key.0))
      and @by_lapse.has((entry.value.lapses_at, entry.key.0, entry.key.1))
  }

  claim every entry in @by_lot.entries() { @by_request.has((entry.key.1, entry.key.0)) }
  claim every entry in @by_lapse.entries() {
    @by_request.get((entry.key.1, entry.key.2))?.lapses_at == entry.key.0
  }

pub fn Reservations.new() -> Reservations { Reservations {} }

pub fn Reservations.get(self, request: RequestId, lot: LotId) -> Reservation? {
  claim if result is some(found) {
    found.request.id == request
      and found.lot == lot
      and found.quantity <= @units_for(request)
      and found.quantity <= @units_on(lot)
  }

  @by_request.get((request, lot))
}

// Returns one of a request's reservations.
pub fn Reservations.first_for(self, request: RequestId) -> Reservation? {
  claim if result is some(found) {
    @get(request, found.lot) == found
  } else {
    @units_for(request) == 0
  }

  var later = @by_request.iter().at_least((request, LotId(Int.min_value())))
  entry = try later.next()
  if entry.key.0 == request { entry.value } else { none }
}

// Returns the reservation on a lot whose request was made last, of those made ahead of `before`.
pub fn Reservations.last_on(self, lot: LotId, before: RequestId? = none) -> Reservation? {
  claim if result is some(found) {
    @get(found.request.id, lot) == found and is_ahead(found.request.id, before)
  }

  claim every request: RequestId {
    if @get(request, lot) is not none and is_ahead(request, before) {
      result is some(found) and request <= found.request.id
    }
  }

  claim if result is none and before is none { @units_on(lot) == 0 }
  claim every request: RequestId {
    if before is none and @units_behind(request, lot) > 0 {
      result is some(found) and request < found.request.id
    }
  }

  earlier = if before is some(request) {
    @by_lot.iter().less_than((lot, request))
  } else {
    @by_lot.iter().at_most((lot, RequestId(Int.max_value())))
  }

  var latest_first = earlier.descending()
  (found, request) = try latest_first.next()?.key
  if found == lot { @get(request, lot) } else { none }
}

// Returns a reservation that has lapsed by `now`.
pub fn Reservations.first_lapsed(self, now: Moment) -> Reservation? {
  claim if result is some(found) {
    @get(found.request.id, found.lot) == found and found.lapses_at <= now
  } else {
    @has_none_lapsed(now)
  }

  (lapses_at, request, lot) = try @by_lapse.first()?.key
  if lapses_at <= now { @get(request, lot) } else { none }
}

// Returns the first moment at which a reservation lapses.
pub fn Reservations.next_lapse(self) -> Moment? {
  claim if result is some(moment) {
    any request: RequestId {
      any lot: LotId { @get(request, lot)?.lapses_at == moment }
    }
  }

  claim every request: RequestId {
    every lot: LotId {
      if @get(request, lot) is some(found) { result is some(moment) and moment <= found.lapses_at }
    }
  }

  @by_lapse.first()?.key.0
}

// Adds a reservation, in place of any that its request has on its lot.
pub fn Reservations.put(edit self, reservation: Reservation) {
  claim @get(reservation.request.id, reservation.lot) == reservation
  claim @differs_only_in(reservation.request.id, reservation.lot, old self)

  (request, lot) = (reservation.request.id, reservation.lot)
  if @get(request, lot) is some(replaced) { @remove(replaced) }
  _ = @by_request.put((request, lot), reservation)
  _ = @by_lot.put((lot, request), ())
  _ = @by_lapse.put((reservation.lapses_at, request, lot), ())
}

fn Reservations.remove(edit self, reservation: Reservation) {
  proved require @get(reservation.request.id, reservation.lot) == reservation

  claim @get(reservation.request.id, reservation.lot) is none and @size() < (old self).size()
  claim @differs_only_in(reservation.request.id, reservation.lot, old self)

  (request, lot) = (reservation.request.id, reservation.lot)
  _ = @by_request.remove((request, lot))
  _ = @by_lot.remove((lot, request))
  _ = @by_lapse.remove((reservation.lapses_at, request, lot))
}

// Takes some or all of the units out of a reservation.
pub fn Reservations.reduce(edit self, reservation: Reservation, quantity: Quantity) {
  proved require @get(reservation.request.id, reservation.lot) == reservation
  proved require quantity <= reservation.quantity

  claim @differs_only_in(reservation.request.id, reservation.lot, old self)
    and @is_left_from(old self)
  claim @quantity_of(reservation.request.id, reservation.lot) == reservation.quantity - quantity
  claim if quantity == reservation.quantity { @size() < (old self).size() }

  if quantity == reservation.quantity {
    @remove(reservation)
  } else {
    @put(Reservation { ..reservation, quantity: reservation.quantity - quantity })
  }
}

// Works out again when a request's reservations lapse, now that it has a new due time.
pub fn Reservations.reschedule(edit self, request: Request, shelf: Shelf) {
  proved require @are_backed_by(shelf)

  claim @are_backed_by(shelf) and @are_rescheduled(request, shelf, old self)
  claim @differs_only_for(request.id, old self)
    and @units_for(request.id) == (old self).units_for(request.id)

  portions = @portions(request.id, shelf)
  for position, portion in portions {
    invariant @are_backed_by(shelf) and @differs_only_for(request.id, old self)
    invariant @units_for(request.id) == (old self).units_for(request.id)
    invariant every lot: LotId {
      @quantity_of(request.id, lot) == (old self).quantity_of(request.id, lot)
    }

    invariant every lot in portions[..position] { @is_timed_anew(request, lot.id, shelf) }

    @put(Reservation.of(request, portion, portion.quantity, shelf.now))
  }
}

// Takes a request's units off the shelf, and returns them, soonest first.
pub fn Reservations.draw(edit self, request: Request, edit shelf: Shelf) -> List<Lot> {
  proved require shelf.is_up_to_date() and @are_backed_by(shelf) and @has_none_lapsed(shelf.now)
  proved require every lot: LotId {
    if @get(request.id, lot) is some(found) { found.request == request }
  }

  claim @are_backed_by(shelf) and @has_none_lapsed(shelf.now) and shelf.is_up_to_date()
  claim @differs_only_for(request.id, old self) and @units_for(request.id) == 0
  claim result.sum(lot => lot.quantity) == (old self).units_for(request.id)
    and are_soonest_first(result)
  claim every lot: LotId {
    units_from(result, lot) == (old self).quantity_of(request.id, lot)
  }

  claim every lot in result {
    lot.suits(request.min_life, max(request.due_at, shelf.now)) and (old shelf).includes(lot)
  }

  claim shelf.is_left_from(old shelf)
    and shelf.total() + result.sum(lot => lot.quantity) == (old shelf).total()
  claim every lot: LotId {
    shelf.units_in(lot) + units_from(result, lot) == (old shelf).units_in(lot)
  }

  claim shelf.has_no_more_old_units(old shelf) and shelf.offers_no_more_than(old shelf)

  var portions = List<Lot>()
  while @first_for(request.id) is some(reservation) {
    decreases @size()
    invariant @are_backed_by(shelf) and @is_left_from(old self) and shelf.is_up_to_date()
    invariant @differs_only_for(request.id, old self)
    invariant portions.sum(lot => lot.quantity) + @units_for(request.id)
      == (old self).units_for(request.id)
    invariant every lot: LotId {
      units_from(portions, lot) + @quantity_of(request.id, lot)
        == (old self).quantity_of(request.id, lot)
    }

    invariant every lot in portions {
      lot.suits(request.min_life, max(request.due_at, shelf.now)) and (old shelf).includes(lot)
    }

    invariant shelf.is_left_from(old shelf)
      and shelf.total() + portions.sum(lot => lot.quantity) == (old shelf).total()
    invariant every lot: LotId {
      shelf.units_in(lot) + units_from(portions, lot) == (old shelf).units_in(lot)
    }

    invariant shelf.has_no_more_old_units(old shelf) and shelf.offers_no_more_than(old shelf)

    @remove(reservation)
    portions.push(
      shelf.take_from(reservation.lot, reservation.quantity, reserved: reservation.quantity)
    )
  }

  portions.sort_by(lot => (lot.expires_at, lot.id))
  portions
}

// Returns what `draw` would.
pub fn Reservations.portions(self, request: RequestId, shelf: Shelf) -> List<Lot> {
  proved require @are_backed_by(shelf)

  claim @are_listed_in(result, request, shelf)

  var portions = List<Lot>()
  own = @by_request.iter().at_least((request, LotId(Int.min_value())))
  for entry in own {
    invariant _rest.is_valid() and not _rest.is_reversed()
    invariant every other in _rest.entries() {
      other.key.0 >= request and @by_request.get(other.key) == other.value
    }

    invariant every lot in portions {
      shelf.includes(lot) and lot.quantity == @quantity_of(request, lot.id)
    }

    invariant every other in @by_request.entries() {
      other.key.0 != request
        or sorted.has_entry(_rest.entries(), other)
        or portions.any(lot => lot.id == other.key.1)
    }

    invariant portions.sum(lot => lot.quantity)
        + _rest.entries()
          .sum(other => if other.key.0 == request { other.value.quantity } else { 0 })
      == @units_for(request)

    if entry.key.0 != request { break }

    // The lookup below can't fail.
    prove @get(request, entry.value.lot) == entry.value and shelf.get(entry.value.lot) is not none
    lot = shelf.get(entry.value.lot) else panic("reserved units are in stock")
    portions.push(Lot { ..lot, quantity: entry.value.quantity })
  }

  portions.sort_by(lot => (lot.expires_at, lot.id))
  portions
}

// Returns how many units of a lot a request has.
pub fn Reservations.quantity_of(self, request: RequestId, lot: LotId) -> Int {
  @get(request, lot)?.quantity else 0
}

// The claims above are written in terms of these definitions.

// Whether the lot suits the request, and will until just when the reservation lapses.
pub spec fn Reservation.fits(self, lot: Lot, now: Moment) -> Bool {
  lot.suits(@request.min_life, max(@request.due_at, now))
    and lot.expires_at - @lapses_at == max(@request.min_life - 1us, 0s)
}

pub spec fn Reservations.size(self) -> Size { @by_request.size }

pub spec fn Reservations.units_for(self, request: RequestId) -> Int {
  @by_request.entries().sum(entry => if entry.key.0 == request { entry.value.quantity } else { 0 })
}

pub spec fn Reservations.units_on(self, lot: LotId) -> Int {
  @by_request.entries().sum(entry => if entry.key.1 == lot { entry.value.quantity } else { 0 })
}

// The units of a lot that are reserved for requests made after this one.
pub spec fn Reservations.units_behind(self, request: RequestId, lot: LotId) -> Int {
  @by_request.entries().sum(entry => if entry.key.1 == lot and entry.key.0 > request {
    entry.value.quantity
  } else {
    0
  })
}

// Whether the portions are just what a request has reserved, soonest first.
pub spec fn Reservations.are_listed_in(
  self,
  portions: [Lot],
  request: RequestId,
  shelf: Shelf,
) -> Bool {
  (every lot in portions {
    shelf.includes(lot) and lot.quantity == @quantity_of(request, lot.id)
  })
    and (every id: LotId {
      @get(request, id) is none or portions.any(lot => lot.id == id)
    })
    and portions.sum(lot => lot.quantity) == @units_for(request)
    and are_soonest_first(portions)
}

// Whether each reserved unit is in stock and is reserved for one request, which it suits until it
// lapses.
pub spec fn Reservations.are_backed_by(self, shelf: Shelf) -> Bool {
  @are_timed_for(shelf) and every lot: LotId { shelf.reserved_in(lot) == @units_on(lot) }
}

// The same, but they may still name lots that have just been written off.
pub spec fn Reservations.are_backed_or_expired(self, shelf: Shelf) -> Bool {
  @are_timed_for(shelf) and every lot: LotId {
    shelf.get(lot) is none or shelf.reserved_in(lot) == @units_on(lot)
  }
}

pub spec fn Reservations.are_timed_for(self, shelf: Shelf) -> Bool {
  every request: RequestId {
    every id: LotId {
      if @get(request, id) is some(found) {
        found.lapses_at <= shelf.now or (shelf.get(id) is some(lot) and found.fits(lot, shelf.now))
      }
    }
  }
}

// Whether the reservations on a changed lot lapse when it stops suiting, and all else is as it was.
pub spec fn Reservations.are_reviewed(
  self,
  changed: Lot,
  now: Moment,
  before: Reservations,
) -> Bool {
  (every lot: LotId { @units_on(lot) == before.units_on(lot) }) and every request: RequestId {
    every lot: LotId { @is_reviewed(request, lot, changed, now, before) }
  }
}

pub spec fn Reservations.is_reviewed(
  self,
  request: RequestId,
  id: LotId,
  changed: Lot?,
  now: Moment,
  before: Reservations,
) -> Bool {
  if changed is some(lot) and lot.id == id and before.get(request, id) is some(was) {
    @get(request, id) is some(found)
      and found.request == was.request
      and found.quantity == was.quantity
      and if lot.suits(was.request.min_life, max(was.request.due_at, now)) {
        found.fits(lot, now)
      } else {
        found.lapses_at == now
      }
  } else {
    @get(request, id) == before.get(request, id)
  }
}

// Whether a request has the units that it had, and each lapses when it stops suiting the new terms.
pub spec fn Reservations.are_rescheduled(
  self,
  request: Request,
  shelf: Shelf,
  before: Reservations,
) -> Bool {
  every lot: LotId {
    @quantity_of(request.id, lot) == before.quantity_of(request.id, lot)
      and @is_timed_anew(request, lot, shelf)
  }
}

spec fn Reservations.is_timed_anew(self, request: Request, id: LotId, shelf: Shelf) -> Bool {
  if @get(request.id, id) is some(found) {
    found.request == request
      and shelf.get(id) is some(lot)
      and if lot.suits(request.min_life, max(request.due_at, shelf.now)) {
        found.fits(lot, shelf.now)
      } else {
        found.lapses_at == shelf.now
      }
  }
}

// Whether reservations have only shrunk or gone since `before`.
pub spec fn Reservations.is_left_from(self, before: Reservations) -> Bool {
  every request: RequestId {
    every lot: LotId {
      if @get(request, lot) is some(left) {
        before.get(request, lot) is some(whole)
          and left.request == whole.request
          and left.lapses_at == whole.lapses_at
          and left.quantity <= whole.quantity
      }
    }
  }
}

// Whether every other request has what it had.
pub spec fn Reservations.differs_only_for(self, request: RequestId, before: Reservations) -> Bool {
  (every other: RequestId {
    other == request or @units_for(other) == before.units_for(other)
  })
    and every other: RequestId {
      every lot: LotId {
        other == request or @get(other, lot) == before.get(other, lot)
      }
    }
}

// Whether none of a request's units have lapsed by `now`.
pub spec fn Reservations.last_past(self, now: Moment, request: RequestId) -> Bool {
  every lot: LotId {
    if @get(request, lot) is some(found) { found.lapses_at > now }
  }
}

// Whether no other reservation has changed, and the totals have followed that one.
pub spec fn Reservations.differs_only_in(
  self,
  request: RequestId,
  lot: LotId,
  before: Reservations,
) -> Bool {
  change = @quantity_of(request, lot) - before.quantity_of(request, lot)
  (every other: RequestId {
    every other_lot: LotId {
      (other == request and other_lot == lot)
        or @get(other, other_lot) == before.get(other, other_lot)
    }
  })
    and (every other: RequestId {
      @units_for(other) == before.units_for(other) + if other == request { change } else { 0 }
    })
    and (every other: RequestId {
      @units_behind(other, lot)
        == before.units_behind(other, lot) + if request > other { change } else { 0 }
    })
    and every other: LotId {
      @units_on(other) == before.units_on(other) + if other == lot { change } else { 0 }
    }
}

pub spec fn Reservations.has_none_lapsed(self, now: Moment) -> Bool {
  every request: RequestId {
    every lot: LotId {
      if @get(request, lot) is some(found) { found.lapses_at > now }
    }
  }
}

// Every request is ahead of none.
pub spec fn is_ahead(request: RequestId, before: RequestId?) -> Bool {
  if before is some(other) { request < other }
}
