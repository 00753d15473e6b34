// Lemmas about steps and their events.
part of future

// A step before the next change moves only the clock and `last_tried`, and the step after it ends
// the same whatever those were.
pub proof fn early_step_changes_nothing(
  shelf: Shelf,
  queue: Queue,
  bookings: Bookings,
  now: Moment,
) {
  require is_settled(shelf, queue, bookings), is_before(now, next_change(shelf, queue, bookings))
  require step(shelf, queue, bookings, now) is not none

  claim events_from(shelf, queue, bookings, now) == events_ahead(shelf, queue, bookings)

  early_step_is_quiet(shelf, queue, bookings, now)
  next = step(shelf, queue, bookings, now) else return
  moment = next_change(shelf, queue, bookings) else return
  steps_agree(next.shelf, next.queue, shelf, queue, bookings, moment)
  prove events_from(next.shelf, next.queue, next.bookings, moment)
    == events_from(shelf, queue, bookings, moment)
}

proof fn early_step_is_quiet(shelf: Shelf, queue: Queue, bookings: Bookings, now: Moment) {
  require is_settled(shelf, queue, bookings), is_before(now, next_change(shelf, queue, bookings))

  claim if step(shelf, queue, bookings, now) is some(next) {
    next.expired.is_empty()
      and next.issues.is_empty()
      and next.shelf.now == now
      and next.shelf.differs_only_in_time(shelf)
      and next.queue.has_same_requests(queue)
      and is_settled(next.shelf, next.queue, next.bookings)
      and next_change(next.shelf, next.queue, next.bookings) == next_change(shelf, queue, bookings)
  }

  (advanced, expired) = shelf.advanced(now) else return
  prove expired.is_empty() and advanced.differs_only_in_time(shelf)
  prove queue.is_served(advanced)
  (next_queue, next_shelf, _) = queue.served(advanced) else return
  prove next_shelf.next_change() == shelf.next_change()
  prove next_queue.next_due(now) == queue.next_due(shelf.now)
}

proof fn steps_agree(
  shelf: Shelf,
  queue: Queue,
  other_shelf: Shelf,
  other_queue: Queue,
  bookings: Bookings,
  now: Moment,
) {
  require is_settled(shelf, queue, bookings), is_settled(other_shelf, other_queue, bookings)
  require shelf.now <= now, other_shelf.now <= now
  require shelf.differs_only_in_time(other_shelf), queue.has_same_requests(other_queue)

  claim identical(step(shelf, queue, bookings, now), step(other_shelf, other_queue, bookings, now))

  advancing_ignores_last_time(shelf, other_shelf, now)
  (advanced, _) = shelf.advanced(now) else return
  serving_ignores_last_tried(queue, other_queue, advanced)
}

pub proof fn issues_in_step(expired: [Lot], issues: [Issue], now: Moment) {
  claim issues_in(
    expired.map(lot => Event.written_off(WriteOff { lot, cause: :expired, at: now }))
      + issues.map(issue => Event.issued(issue))
  ) == issues
}
