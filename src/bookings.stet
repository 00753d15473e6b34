// What firm requests reserve, and how they come to be filled.

part proofs/bookings

import sorted { SortedMap }
import ./lots { Lot, LotId, Quantity, units_from }
import ./requests { Issue, Request, RequestId, were_taken }
import ./reservations { Reservation, Reservations, is_ahead }
import ./roster { Roster }
import ./shelf { Shelf, none_offered_means_no_units }

// A firm request that's waiting. Each portion is a lot with the quantity that's reserved from it,
// and the one that expires soonest is first.
pub data Booking { request: Request, portions: List<Lot>, short: Int }

pub type Bookings {
  pub readonly roster: Roster = Roster.new(),
  pub readonly reservations: Reservations = Reservations.new(),
  // The requests that were made or moved, or lost units, since they last collected. Only a new lot
  // can suit any other.
  to_retry: SortedMap<RequestId, ()> = SortedMap.new(),
}
  claim @to_retry.is_valid()

  // A request is short of just what it hasn't reserved, and nothing is reserved for any other.
  claim every id: RequestId {
    @reservations.units_for(id)
      == if @roster.get(id) is some(found) { found.request.amount - found.short } else { 0 }
  }

  claim every id: RequestId {
    every lot: LotId {
      if @reservations.get(id, lot) is some(found) { @roster.get(id)?.request == found.request }
    }
  }

pub fn Bookings.new() -> Bookings { Bookings {} }

// Returns the requests in the order in which they were made.
pub fn Bookings.list(self, shelf: Shelf) -> List<Booking> {
  proved require @reservations.are_backed_by(shelf)

  claim every booking in result { @is_shown_by(booking, shelf) }
  claim every id: RequestId {
    @roster.get(id) is none or result.any(booking => booking.request.id == id)
  }

  claim every later in 0..result.size {
    every earlier in 0..later { result[earlier].request.id < result[later].request.id }
  }

  @roster.list().map(found => Booking {
    request: found.request,
    portions: @reservations.portions(found.request.id, shelf),
    short: found.short,
  })
}

// Adds a request, which collects when they're next served.
pub fn Bookings.add(edit self, request: Request) {
  proved require @roster.get(request.id) is none

  claim @roster.get(request.id)?.request == request
    and @roster.differs_only_in(request.id, old @roster)
  claim @roster.short_of(request.id) == request.amount
  claim @retries_changes(old self)

  @roster.put(request, short: request.amount)
  @retry(request.id)
}

// Withdraws a request, if it's here, and frees its units.
pub fn Bookings.cancel(edit self, id: RequestId, edit shelf: Shelf) {
  proved require @reservations.are_backed_by(shelf)

  claim @reservations.are_backed_by(shelf) and is_only_reserved_anew(shelf, old shelf)
  claim @roster.get(id) is none and @reservations.differs_only_for(id, old @reservations)
  claim every other: RequestId {
    other == id or @roster.get(other) == (old @roster).get(other)
  }

  claim @retries_changes(old self)

  while @reservations.first_for(id) is some(reservation) {
    decreases @reservations.size()
    invariant @reservations.are_backed_by(shelf) and is_only_reserved_anew(shelf, old shelf)
    invariant @reservations.differs_only_for(id, old @reservations)
    invariant every other: RequestId {
      other == id or @roster.get(other) == (old @roster).get(other)
    }

    invariant @retries_changes(old self)

    @free(reservation, edit shelf)
  }

  @roster.remove(id)
}

// Gives a request its new due time. When they're next served, it gives up any units that don't suit
// that time, and collects if it's short.
pub fn Bookings.reschedule(edit self, request: Request, shelf: Shelf) {
  proved require @reservations.are_backed_by(shelf)
  proved require @roster.get(request.id)?.request.amount == request.amount

  claim @reservations.are_backed_by(shelf)
    and @reservations.are_rescheduled(request, shelf, old @reservations)
  claim @reservations.differs_only_for(request.id, old @reservations)
  claim @roster.get(request.id)?.request == request
    and @roster.differs_only_in(request.id, old @roster)
  claim @roster.short_of(request.id) == (old @roster).short_of(request.id)
  claim @retries_changes(old self)

  @reservations.reschedule(request, shelf)
  @roster.put(request, short: @roster.short_of(request.id))
  @retry(request.id)
}

// Works out again when the reservations on a lot lapse, after it has been held or opened.
pub fn Bookings.review(edit self, lot: Lot, now: Moment) {
  claim @reservations.are_reviewed(lot, now, old @reservations)

  var before: RequestId? = none
  while @reservations.last_on(lot.id, before) is some(reservation) {
    decreases if before is some(id) { Int(id) - Int.min_value() } else { 1 << 64 }
    invariant every id: RequestId {
      every other: LotId {
        @reservations.is_reviewed(
          id,
          other,
          if is_ahead(id, before) { none } else { lot },
          now,
          old @reservations,
        )
      }
    }

    invariant every other: LotId {
      @reservations.units_on(other) == (old @reservations).units_on(other)
    }

    invariant every id: RequestId {
      @reservations.units_for(id) == (old @reservations).units_for(id)
    }

    @reservations.put(Reservation.of(reservation.request, lot, reservation.quantity, now))
    before = reservation.request.id
  }
}

// Accounts for reserved units that have left a lot, starting with the request that was made last.
// If they went `into` another lot, they stay reserved there.
pub fn Bookings.take_from(edit self, lot: LotId, units: Int, into: LotId? = none) {
  proved require 0 <= units <= @reservations.units_on(lot)
  proved require if into is some(part) { part != lot and @reservations.units_on(part) == 0 }

  claim @has_taken(units, lot, into, old self)
  claim @roster.has_same_requests(old @roster) and @retries_changes(old self)

  // A request loses nothing if its units are moved, or if those made after it had enough.
  claim every id: RequestId {
    if into is not none or (old self).is_spared(id, lot, units) {
      @roster.get(id) == (old @roster).get(id)
    }
  }

  var left = units
  while left > 0 {
    invariant 0 <= left <= units and @has_taken(units - left, lot, into, old self)
    invariant @roster.has_same_requests(old @roster) and @retries_changes(old self)
    invariant every id: RequestId {
      if into is not none { @roster.get(id) == (old @roster).get(id) }
    }

    invariant every id: RequestId {
      if into is none and (old self).is_spared(id, lot, units) {
        @is_spared(id, lot, left) and @roster.get(id) == (old @roster).get(id)
      }
    }

    // The lookup below can't fail.
    prove @reservations.last_on(lot) is not none
    reservation = @reservations.last_on(lot) else panic("the units were reserved")
    quantity = min(left, reservation.quantity)
    if into is some(part) {
      @transfer_to_part(reservation, quantity, part)
    } else {
      @take_back(reservation, quantity)
    }

    left -= quantity
  }
}

// Has some of a reservation's units follow a split into the new lot.
fn Bookings.transfer_to_part(edit self, reservation: Reservation, quantity: Quantity, into: LotId) {
  proved require @has(reservation) and quantity <= reservation.quantity and into != reservation.lot

  claim every id: RequestId {
    every lot: LotId {
      if @reservations.get(id, lot) is some(found) {
        found.lapses_at
          == if id == reservation.request.id and lot == into {
            reservation.lapses_at
          } else {
            (old @reservations).get(id, lot)?.lapses_at
          }
      }
    }
  }

  claim every lot: LotId {
    @reservations.units_on(lot)
      == (old @reservations).units_on(lot)
        + (if lot == into { quantity } else { 0 })
        - (if lot == reservation.lot { quantity } else { 0 })
  }

  claim every id: RequestId {
    every lot: LotId {
      lot == into
        or lot == reservation.lot
        or @reservations.get(id, lot) == (old @reservations).get(id, lot)
    }
  }

  @reservations.reduce(reservation, quantity)
  total = @reservations.quantity_of(reservation.request.id, into) + quantity
  @reservations.put(Reservation { ..reservation, lot: into, quantity: total })
}

// Frees what no longer suits, has each request collect, and fills those that can be.
pub fn Bookings.serve(edit self, edit shelf: Shelf) -> List<Issue> {
  proved require shelf.is_up_to_date() and @reservations.are_backed_or_expired(shelf)

  claim @is_up_to_date(shelf) and @roster.has_none_ready(shelf.now) and @to_retry.is_empty()
  claim if (old self).can_resume(old shelf) { @is_served(shelf) }
  claim were_taken(result, old shelf, shelf) and shelf.has_no_more_old_units(old shelf)
  claim @roster.is_left_after(result, old @roster)
  claim @kept_reserved(result, shelf.now, old self)
  claim every id: RequestId {
    if (old self).will_cover(id, old shelf) { @roster.short_of(id) == 0 }
  }

  claim if (old self).is_served(old shelf) and (old shelf).has_nothing_new() {
    result.is_empty() and identical(self, old self) and identical(shelf, old shelf)
  }

  @free_lapsed(edit shelf)
  prove if (old self).can_resume(old shelf) { @can_resume(shelf) } by {
    changes_can_resume(old self, self, old shelf, shelf)
  }

  @collect(edit shelf)
  spec collected = self
  spec stocked = shelf
  prove stocked.has_same_lots(old shelf)
  issues = @fill_ready(edit shelf)
  proof requests.taking_ignores_reserved(issues, old shelf, stocked, shelf)
  prove every id: RequestId {
    if collected.roster.has_collected(id, stocked) { @roster.has_collected(id, shelf) }
  }

  issues
}

fn Bookings.free_lapsed(edit self, edit shelf: Shelf) {
  proved require @reservations.are_backed_or_expired(shelf)

  claim @reservations.are_backed_by(shelf) and @reservations.has_none_lapsed(shelf.now)
  claim is_only_reserved_anew(shelf, old shelf)
  claim @roster.has_same_requests(old @roster) and @retries_changes(old self)
  claim @kept_reserved([], shelf.now, old self)
  claim if (old @reservations).has_none_lapsed(shelf.now) {
    identical(self, old self) and identical(shelf, old shelf)
  }

  while @reservations.first_lapsed(shelf.now) is some(reservation) {
    decreases @reservations.size()
    invariant @reservations.are_backed_or_expired(shelf) and is_only_reserved_anew(shelf, old shelf)
    invariant @roster.has_same_requests(old @roster) and @retries_changes(old self)
    invariant @reservations.is_left_from(old @reservations)
      and @kept_reserved([], shelf.now, old self)
    invariant if (old @reservations).has_none_lapsed(shelf.now) {
      identical(self, old self) and identical(shelf, old shelf)
    }

    @free(reservation, edit shelf)
  }

  prove every lot: LotId {
    shelf.get(lot) is not none or @reservations.units_on(lot) == 0
  } by {
    prove shelf.get(lot) is not none or @reservations.last_on(lot) is none
  }
}

fn Bookings.free(edit self, reservation: Reservation, edit shelf: Shelf) {
  proved require @has(reservation) and @reservations.are_backed_or_expired(shelf)

  claim @has_lost(reservation, reservation.quantity, old self)
    and @reservations.size() < (old @reservations).size()
  claim @reservations.are_backed_or_expired(shelf) and is_only_reserved_anew(shelf, old shelf)
  claim if (old @reservations).are_backed_by(old shelf) { @reservations.are_backed_by(shelf) }

  @take_back(reservation, reservation.quantity)

  // If the lot has expired, its reserved units were written off with the rest.
  if shelf.get(reservation.lot) is not none {
    shelf.unreserve(reservation.lot, reservation.quantity)
  }
}

// Leaves a request short of some or all of the units in one of its reservations.
fn Bookings.take_back(edit self, reservation: Reservation, quantity: Quantity) {
  proved require @has(reservation) and quantity <= reservation.quantity

  claim @has_lost(reservation, quantity, old self)
  claim if quantity == reservation.quantity { @reservations.size() < (old @reservations).size() }

  request = reservation.request
  @reservations.reduce(reservation, quantity)
  @roster.put(request, short: @roster.short_of(request.id) + quantity)
  @retry(request.id)
}

fn Bookings.retry(edit self, id: RequestId) { _ = @to_retry.put(id, ()) }

// Each request that's short, in the order in which they were made, reserves all that it can. Those
// in `to_retry` are offered every lot, and the others just the new ones.
fn Bookings.collect(edit self, edit shelf: Shelf) {
  proved require @is_up_to_date(shelf)

  claim @is_up_to_date(shelf) and @to_retry.is_empty()
  claim if (old self).can_resume(old shelf) {
    every id: RequestId { @roster.has_collected(id, shelf) }
  }

  claim is_only_reserved_anew(shelf, old shelf) and @has_only_gained(old self)
  claim @took_first_offers(shelf, old self)
  claim every id: RequestId {
    if (old self).can_resume(old shelf) and (old self).is_covered(id, old shelf) {
      @roster.short_of(id) == 0
    }
  }

  claim if (old @to_retry).is_empty() and (old shelf).has_nothing_new() {
    identical(self, old self) and identical(shelf, old shelf)
  }

  if @to_retry.is_empty() and (shelf.has_nothing_new() or not @roster.has_short()) { return }
  shelf.start_index()
  var start = RequestId(Int.min_value())
  loop {
    decreases @roster.units_short() + @to_retry.size
    invariant every other: RequestId { other >= start or not @will_retry(other) }
    invariant if (old self).can_resume(old shelf) {
      @can_resume(shelf)
        and every other: RequestId { other >= start or @roster.has_collected(other, shelf) }
    }

    invariant is_only_reserved_anew(shelf, old shelf) and @has_only_gained(old self)
    invariant @took_first_offers(shelf, old self)
    invariant every other: RequestId {
      if (old self).can_resume(old shelf) and (old self).is_covered(other, old shelf) {
        @roster.short_of(other) == 0 or @is_covered(other, shelf)
      }
    }

    // A request with enough free units only stops collecting once it has them all.
    prove every other: RequestId {
      if @is_covered(other, shelf) and @roster.has_collected(other, shelf) {
        @roster.short_of(other) == 0
      }
    }

    next_retry = @to_retry.first()?.key
    if @roster.offer_new_lots(shelf, start, before: next_retry) is some(pick) {
      @reserve(pick.request, pick.lot, edit shelf)
      start = pick.request.id
      continue
    }

    start = next_retry else break
    if @roster.offer_every_lot(shelf, start) is some(pick) {
      @reserve(pick.request, pick.lot, edit shelf)
    } else {
      _ = @to_retry.pop_first()
    }
  }
}

// Reserves as many of a lot's free units as a request is short of.
fn Bookings.reserve(edit self, request: Request, id: LotId, edit shelf: Shelf) {
  proved require @is_up_to_date(shelf) and shelf.offers(id, request.min_life, request.due_at)
  proved require @roster.get(request.id) is some(found)
    and found.request == request
    and found.short > 0

  claim @is_up_to_date(shelf) and @has_only_gained(old self)
  claim is_only_reserved_anew(shelf, old shelf) and shelf.offers_no_more_than(old shelf)
  claim @reservations.differs_only_in(request.id, id, old @reservations)
  claim @roster.units_short() < (old @roster).units_short()
  claim if (old self).is_covered(request.id, old shelf) { @is_covered(request.id, shelf) }

  short = @roster.short_of(request.id)
  quantity = min(short, shelf.free_in(id))
  shelf.reserve(id, quantity)

  // The lookup below can't fail.
  prove shelf.get(id) is not none
  lot = shelf.get(id) else panic("the lot was offered")
  total = @reservations.quantity_of(request.id, id) + quantity
  @reservations.put(Reservation.of(request, lot, total, shelf.now))
  @roster.put(request, short: short - quantity)
}

// Fills each request that's due and fully reserved. Each takes just its own units, so the order
// only matters to the events.
fn Bookings.fill_ready(edit self, edit shelf: Shelf) -> List<Issue> {
  proved require @is_up_to_date(shelf)

  claim @is_up_to_date(shelf) and @roster.has_none_ready(shelf.now)
  claim were_taken(result, old shelf, shelf) and @were_filled(result, old self)
  claim shelf.has_no_more_old_units(old shelf) and shelf.offers_no_more_than(old shelf)
  claim if (old @roster).has_none_ready(shelf.now) {
    result.is_empty() and identical(self, old self) and identical(shelf, old shelf)
  }

  var issues = List<Issue>()
  while @roster.first_ready(shelf.now) is some(request) {
    decreases @roster.size()
    invariant @is_up_to_date(shelf)
    invariant were_taken(issues, old shelf, shelf) and @were_filled(issues, old self)
    invariant shelf.has_no_more_old_units(old shelf) and shelf.offers_no_more_than(old shelf)
    invariant if (old @roster).has_none_ready(shelf.now) {
      issues.is_empty() and identical(self, old self) and identical(shelf, old shelf)
    }

    spec stocked = shelf
    issue = @fill(request, edit shelf)
    proof requests.takings_add_up(issues, [issue], old shelf, stocked, shelf)
    issues.push(issue)
  }

  issues.sort_by(issue => issue.request.id)
  issues
}

fn Bookings.fill(edit self, request: Request, edit shelf: Shelf) -> Issue {
  proved require @is_up_to_date(shelf) and request.due_at <= shelf.now
  proved require @roster.get(request.id) is some(found)
    and found.request == request
    and found.short == 0

  claim @is_up_to_date(shelf)
    and result.request == request
    and @roster.size() < (old @roster).size()
  claim were_taken([result], old shelf, shelf) and @were_filled([result], old self)
  claim shelf.has_no_more_old_units(old shelf) and shelf.offers_no_more_than(old shelf)

  portions = @reservations.draw(request, edit shelf)
  @roster.remove(request.id)
  Issue.of(request, shelf.now, portions)
}

// `serve`, on copies.
pub fn Bookings.served(self, shelf: Shelf) -> (Bookings, Shelf, List<Issue>)? {
  proved require shelf.is_up_to_date() and @reservations.are_backed_or_expired(shelf)

  var bookings = copy self, left = copy shelf
  issues = bookings.serve(edit left)
  (bookings, left, issues)
}

// The claims above are written in terms of these definitions.

spec fn Bookings.has(self, reservation: Reservation) -> Bool {
  @reservations.get(reservation.request.id, reservation.lot) == reservation
}

pub spec fn Bookings.is_shown_by(self, booking: Booking, shelf: Shelf) -> Bool {
  @roster.get(booking.request.id) is some(found)
    and found.request == booking.request
    and found.short == booking.short
    and @reservations.are_listed_in(booking.portions, booking.request.id, shelf)
}

// Whether nothing in stock has expired, and every reserved unit suits its request.
pub spec fn Bookings.is_up_to_date(self, shelf: Shelf) -> Bool {
  shelf.is_up_to_date()
    and @reservations.are_backed_by(shelf)
    and @reservations.has_none_lapsed(shelf.now)
}

// Whether no request could collect or be filled, and none has units that don't suit it.
pub spec fn Bookings.is_served(self, shelf: Shelf) -> Bool {
  @reservations.has_none_lapsed(shelf.now)
    and @roster.has_none_ready(shelf.now)
    and @to_retry.is_empty()
    and every id: RequestId { @roster.has_collected(id, shelf) }
}

// Whether it's right to offer just the new lots to those that aren't in `to_retry`.
pub spec fn Bookings.can_resume(self, shelf: Shelf) -> Bool {
  every id: RequestId { @will_retry(id) or @roster.has_collected_old(id, shelf) }
}

spec fn Bookings.will_retry(self, id: RequestId) -> Bool { @to_retry.has(id) }

// Whether each request that has changed since `before`, or was to be tried again then, will be.
pub spec fn Bookings.retries_changes(self, before: Bookings) -> Bool {
  every id: RequestId {
    @will_retry(id)
      or (not before.will_retry(id)
        and (@roster.get(id) is none or @roster.get(id) == before.roster.get(id)))
  }
}

// Whether the lots are as they were, and any that have had units freed count as new.
pub spec fn is_only_reserved_anew(shelf: Shelf, before: Shelf) -> Bool {
  shelf.has_same_lots(before)
    and shelf.has_no_more_old_offers(before)
    and if before.is_up_to_date() {
      shelf.is_up_to_date() and shelf.has_no_more_old_units(before)
    }
}

// Whether just that many units of that reservation have been taken back.
spec fn Bookings.has_lost(self, lost: Reservation, units: Int, before: Bookings) -> Bool {
  @reservations.differs_only_in(lost.request.id, lost.lot, before.reservations)
    and @reservations.is_left_from(before.reservations)
    and @reservations.quantity_of(lost.request.id, lost.lot) == lost.quantity - units
    and @roster.differs_only_in(lost.request.id, before.roster)
    and @roster.has_same_requests(before.roster)
    and @retries_changes(before)
}

// Whether that many reserved units have left a lot, and any that went `into` another lapse when
// they would have.
pub spec fn Bookings.has_taken(
  self,
  units: Int,
  lot: LotId,
  into: LotId?,
  before: Bookings,
) -> Bool {
  (every other: LotId {
    @reservations.units_on(other)
      == before.reservations.units_on(other)
        + (if into == other { units } else { 0 })
        - (if other == lot { units } else { 0 })
  })
    and (every id: RequestId {
      every other: LotId {
        if @reservations.get(id, other) is some(found) {
          before.reservations.get(id, if into == other { lot } else { other }) is some(was)
            and was.lapses_at == found.lapses_at
        }
      }
    })
    and every id: RequestId {
      every other: LotId {
        other == lot
          or into == other
          or @reservations.get(id, other) == before.reservations.get(id, other)
      }
    }
}

// Whether there are free units for all that a request is short of, and none ahead of it can
// collect.
pub spec fn Bookings.is_covered(self, id: RequestId, shelf: Shelf) -> Bool {
  @roster.get(id) is some(found)
    and found.short
      <= shelf.free_units_at(found.request.min_life, max(found.request.due_at, shelf.now))
    and every other: RequestId { other >= id or @roster.has_collected(other, shelf) }
}

pub spec fn Bookings.will_cover(self, id: RequestId, shelf: Shelf) -> Bool {
  opaque

  @reservations.has_none_lapsed(shelf.now) and @can_resume(shelf) and @is_covered(id, shelf)
}

// Whether that many of a lot's reserved units can be taken without any of this request's.
pub spec fn Bookings.is_spared(self, id: RequestId, lot: LotId, units: Int) -> Bool {
  @reservations.get(id, lot) is none or units <= 0 or units <= @reservations.units_behind(id, lot)
}

// Whether the requests are the same, and none has lost a unit.
spec fn Bookings.has_only_gained(self, before: Bookings) -> Bool {
  @roster.has_same_requests(before.roster)
    and (every id: RequestId { @roster.short_of(id) <= before.roster.short_of(id) })
    and every id: RequestId {
      every lot: LotId {
        @reservations.quantity_of(id, lot) >= before.reservations.quantity_of(id, lot)
      }
    }
}

// Whether no request that has gained units since `before` left any free that suit it and expire
// sooner.
spec fn Bookings.took_first_offers(self, shelf: Shelf, before: Bookings) -> Bool {
  every id: RequestId {
    every lot: LotId {
      if @reservations.get(id, lot) is some(found)
          and found.quantity > before.reservations.quantity_of(id, lot) {
        shelf.offers_none_sooner(lot, found.request.min_life, found.request.due_at)
      }
    }
  }
}

// Whether the issues were of just their own reserved units, and the other requests have what they
// had.
spec fn Bookings.were_filled(self, issues: [Issue], before: Bookings) -> Bool {
  @roster.is_left_after(issues, before.roster)
    and (every id: RequestId {
      @roster.get(id) is none or @roster.get(id) == before.roster.get(id)
    })
    and (every id: RequestId {
      every lot: LotId {
        @roster.get(id) is none or @reservations.get(id, lot) == before.reservations.get(id, lot)
      }
    })
    and every issue in issues {
      every lot: LotId {
        units_from(issue.portions, lot) == before.reservations.quantity_of(issue.request.id, lot)
      }
    }
}

// Whether the units that were reserved `before`, and still suit at `now`, have stayed with their
// request or been issued to it, so that one that has lost none is no shorter.
pub spec fn Bookings.kept_reserved(self, issues: [Issue], now: Moment, before: Bookings) -> Bool {
  (every id: RequestId {
    every lot: LotId {
      if before.reservations.get(id, lot) is some(was) and was.lapses_at > now {
        (@roster.get(id) is none or @reservations.quantity_of(id, lot) >= was.quantity)
          and every issue in issues {
            issue.request.id != id or units_from(issue.portions, lot) >= was.quantity
          }
      }
    }
  })
    and every id: RequestId {
      if before.reservations.last_past(now, id) {
        @roster.short_of(id) <= before.roster.short_of(id)
      }
    }
}
