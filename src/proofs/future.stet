// Lemmas about steps and their events.
part of future

// A step before the next change moves only the clock, and the step after it ends the same whatever
// that was.
pub proof fn early_step_changes_nothing(
  shelf: Shelf,
  queue: Queue,
  bookings: Bookings,
  now: Moment,
) {
  require is_settled(shelf, queue, bookings), is_before(now, next_change(shelf, queue, bookings))
  require bookings.reservations.are_backed_by(shelf), agree(queue, bookings)
  require step(shelf, queue, bookings, now) is not none

  claim events_from(shelf, queue, bookings, now) == events_ahead(shelf, queue, bookings)

  early_step_is_quiet(shelf, queue, bookings, now)
  next = step(shelf, queue, bookings, now) else return
  moment = next_change(shelf, queue, bookings) else return
  steps_agree(next.shelf, shelf, queue, bookings, moment)
  prove events_from(next.shelf, next.queue, next.bookings, moment)
    == events_from(shelf, queue, bookings, moment)
}

proof fn early_step_is_quiet(shelf: Shelf, queue: Queue, bookings: Bookings, now: Moment) {
  require is_settled(shelf, queue, bookings), is_before(now, next_change(shelf, queue, bookings))
  require bookings.reservations.are_backed_by(shelf), agree(queue, bookings)

  claim if step(shelf, queue, bookings, now) is some(next) {
    next.expired.is_empty()
      and next.issues.is_empty()
      and next.shelf.now == now
      and next.shelf.differs_only_in_time(shelf)
      and identical(next.queue, queue)
      and identical(next.bookings, bookings)
      and bookings.reservations.are_backed_by(next.shelf)
      and is_settled(next.shelf, next.queue, next.bookings)
      and next_change(next.shelf, next.queue, next.bookings) == next_change(shelf, queue, bookings)
  }

  (advanced, expired) = shelf.advanced(now) else return
  prove expired.is_empty() and advanced.differs_only_in_time(shelf)
  waiting_leaves_served(shelf, queue, bookings, advanced)
  aging_leaves_bookings(bookings, shelf, advanced, expired)
}

proof fn steps_agree(shelf: Shelf, other: Shelf, queue: Queue, bookings: Bookings, now: Moment) {
  require shelf.differs_only_in_time(other), shelf.now <= now, other.now <= now
  require bookings.reservations.are_backed_by(shelf), bookings.reservations.are_backed_by(other)

  claim identical(step(shelf, queue, bookings, now), step(other, queue, bookings, now))
}

// Time only spoils the reservations that have lapsed, and a lot that it ripens counts as new.
pub proof fn aging_leaves_bookings(
  bookings: Bookings,
  before: Shelf,
  after: Shelf,
  expired: [Lot],
) {
  require bookings.reservations.are_backed_by(before), before.now <= after.now
  require after.is_left_after(expired, before), after.has_no_more_old_offers(before)

  claim bookings.reservations.are_backed_or_expired(after)
  claim if bookings.can_resume(before) { bookings.can_resume(after) }
}

// Ordinary requests take only free units.
proof fn drawing_leaves_bookings(bookings: Bookings, before: Shelf, after: Shelf) {
  require bookings.reservations.are_backed_by(before), before.now == after.now
  require after.is_left_from(before), after.has_same_reserved(before)

  claim bookings.reservations.are_backed_by(after)
  claim if bookings.is_served(before) { bookings.is_served(after) }

  prove after.offers_no_more_than(before)
}

// The queue loses the ordinary requests that are filled, and then the firm ones.
proof fn fillings_add_up(
  firm: [Issue],
  ordinary: [Issue],
  before: Queue,
  between: Queue,
  after: Queue,
  booked: Bookings,
  bookings: Bookings,
) {
  require agree(before, booked), bookings.roster.is_left_after(firm, booked.roster)
  require between.is_left_after(ordinary, before),
    every issue in ordinary { not issue.request.is_firm }
  require every id: RequestId {
    after.get(id)
      == if firm.count(issue => issue.request.id == id) > 0 { none } else { between.get(id) }
  }

  claim agree(after, bookings) and after.is_left_after(firm + ordinary, before)
  claim every issue in firm { issue.request.is_firm }
  claim every issue in ordinary { booked.roster.get(issue.request.id) is none }

  prove every id: RequestId {
    if booked.roster.get(id) is not none { ordinary.count(issue => issue.request.id == id) == 0 }
  }
}

proof fn firm_come_first(firm: [Issue], ordinary: [Issue], shelf: Shelf) {
  require every issue in firm { issue.request.is_firm }, had_first_pick(ordinary)
  require every issue in ordinary {
    not issue.request.is_firm and shelf.has_none_sooner(issue.portions, issue.request.min_life)
  }

  claim ordinary_in(firm + ordinary) == ordinary and were_soonest_first(firm + ordinary, shelf)
}

// Before the next change, time alone gives no request anything to do.
proof fn waiting_leaves_served(shelf: Shelf, queue: Queue, bookings: Bookings, later: Shelf) {
  require is_settled(shelf, queue, bookings), agree(queue, bookings), shelf.now <= later.now
  require is_before(later.now, queue.next_due(shelf.now)),
    is_before(later.now, bookings.reservations.next_lapse())
  require later.differs_only_in_time(shelf),
    later.has_nothing_new(),
    later.has_no_more_old_offers(shelf)

  claim queue.is_served(later) and bookings.is_served(later)
  claim queue.next_due(later.now) == queue.next_due(shelf.now)

  requests.waiting_leaves_short(queue, shelf, later)
  prove bookings.reservations.has_none_lapsed(later.now)
  prove bookings.roster.has_none_ready(later.now)
}
