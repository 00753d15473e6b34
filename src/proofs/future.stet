// Lemmas about steps and their events.
part of future

// A step before the next change moves only the clock and `last_tried`, and the step after it ends
// the same whatever those were.
pub proof fn early_step_changes_nothing(shelf: Shelf, queue: Queue, now: Moment) {
  require is_settled(shelf, queue), is_before(now, next_change(shelf, queue))
  require step(shelf, queue, now) is not none

  claim events_from(shelf, queue, now) == events_ahead(shelf, queue)

  early_step_is_quiet(shelf, queue, now)
  next = step(shelf, queue, now) else return
  moment = next_change(shelf, queue) else return
  steps_agree(next.shelf, next.queue, shelf, queue, moment)
  prove events_from(next.shelf, next.queue, moment) == events_from(shelf, queue, moment)
}

proof fn early_step_is_quiet(shelf: Shelf, queue: Queue, now: Moment) {
  require is_settled(shelf, queue), is_before(now, next_change(shelf, queue))

  claim if step(shelf, queue, now) is some(next) {
    next.expired.is_empty()
      and next.issues.is_empty()
      and next.shelf.now == now
      and next.shelf.differs_only_in_time(shelf)
      and next.queue.has_same_requests(queue)
      and is_settled(next.shelf, next.queue)
      and next_change(next.shelf, next.queue) == next_change(shelf, queue)
  }

  (advanced, expired) = shelf.advanced(now) else return
  prove expired.is_empty() and advanced.differs_only_in_time(shelf)
  prove queue.is_served(advanced)
  (next_queue, next_shelf, _) = queue.served(advanced) else return
  prove next_shelf.next_change() == shelf.next_change()
  prove next_queue.next_due(now) == queue.next_due(shelf.now)
}

proof fn steps_agree(
  shelf: Shelf,
  queue: Queue,
  other_shelf: Shelf,
  other_queue: Queue,
  now: Moment,
) {
  require is_settled(shelf, queue), is_settled(other_shelf, other_queue)
  require shelf.now <= now, other_shelf.now <= now
  require shelf.differs_only_in_time(other_shelf), queue.has_same_requests(other_queue)

  claim identical(step(shelf, queue, now), step(other_shelf, other_queue, now))

  advancing_ignores_last_time(shelf, other_shelf, now)
  (advanced, _) = shelf.advanced(now) else return
  serving_ignores_last_tried(queue, other_queue, advanced)
}

pub proof fn issues_in_step(expired: [Lot], issues: [Issue], now: Moment) {
  claim issues_in(
    expired.map(lot => Event.written_off(WriteOff { lot, cause: :expired, at: now }))
      + issues.map(issue => Event.issued(issue))
  ) == issues
}
