// Lemmas about changes to the bookings and the shelf.
part of bookings

pub proof fn changes_can_resume(before: Bookings, after: Bookings, stocked: Shelf, shelf: Shelf) {
  require before.can_resume(stocked),
    after.retries_changes(before),
    shelf.has_no_more_old_offers(stocked)

  claim after.can_resume(shelf)
}

// Some of a lot's units leave it, either `into` a new lot or for good.
pub proof fn taking_keeps_backed(
  before: Bookings,
  after: Bookings,
  stocked: Shelf,
  shelf: Shelf,
  id: LotId,
  units: Int,
  into: LotId?,
) {
  require before.reservations.are_backed_by(stocked), shelf.now == stocked.now
  require after.has_taken(units, id, into, before), after.roster.has_same_requests(before.roster)
  require into != id, shelf.reserved_in(id) == stocked.reserved_in(id) - units
  require if shelf.get(id) is some(left) { stocked.includes(left) }
  require if into is some(part) {
    stocked.get(part) is none
      and shelf.reserved_in(part) == units
      and shelf.get(part) is some(moved)
      and stocked.includes(Lot { ..moved, id })
  }

  require every other: LotId {
    other == id
      or into == other
      or (shelf.get(other) == stocked.get(other) and shelf.free_in(other) == stocked.free_in(other))
  }

  claim after.reservations.are_backed_by(shelf)
  claim if before.reservations.has_none_lapsed(shelf.now) {
    after.reservations.has_none_lapsed(shelf.now)
  }

  prove every lot: LotId { shelf.reserved_in(lot) == after.reservations.units_on(lot) }
  prove every request: RequestId {
    every lot: LotId {
      if after.reservations.get(request, lot) is some(found) {
        found.lapses_at <= shelf.now
          or (shelf.get(lot) is some(left) and found.fits(left, shelf.now))
      }
    }
  } by {
    if after.reservations.get(request, lot) is some(found) {
      prove shelf.get(lot) is not none
      source = if into == lot { id } else { lot }
      prove before.reservations.get(request, source) is some(was)
        and was.request == found.request
        and was.lapses_at == found.lapses_at
    }
  }
}

// A lot is held or opened, and its reservations are reviewed.
pub proof fn review_keeps_backed(
  before: Reservations,
  after: Reservations,
  stocked: Shelf,
  shelf: Shelf,
  lot: Lot,
) {
  require before.are_backed_by(stocked), shelf.now == stocked.now
  require after.are_reviewed(lot, shelf.now, before)
  require shelf.get(lot.id) == lot, shelf.reserved_in(lot.id) == stocked.reserved_in(lot.id)
  require shelf.differs_only_in(lot.id, stocked)

  claim after.are_backed_by(shelf)
}

proof fn covered_collects_all(bookings: Bookings, id: RequestId, shelf: Shelf) {
  about bookings.is_covered(id, shelf)
  claim if bookings.is_covered(id, shelf) and bookings.roster.has_collected(id, shelf) {
    bookings.roster.short_of(id) == 0
  }

  found = bookings.roster.get(id) else return
  if found.short > 0 and bookings.roster.has_collected(id, shelf) {
    none_offered_means_no_units(shelf, found.request.min_life, found.request.due_at)
  }
}
