// What time alone will do to a shelf and a queue. A forecast is claimed to say this, and `advance`
// to do it.
import ./ledger { Event, WriteOff }
import ./lots { Lot }
import ./requests { Issue, Queue, serving_ignores_last_tried }
import ./shelf { Shelf, advancing_ignores_last_time, is_before }

// Returns the next moment at which a lot becomes usable or expires, or a request falls due.
pub fn next_change(shelf: Shelf, queue: Queue) -> Moment? {
  claim if result is some(moment) and shelf.is_up_to_date() { moment > shelf.now }

  lot_changes = shelf.next_change() else return queue.next_due(shelf.now)
  min(lot_changes, queue.next_due(shelf.now) else lot_changes)
}

// The rest of this file is only for claims.

// Whether nothing in stock has expired, and no request that could be filled is waiting.
pub spec fn is_settled(shelf: Shelf, queue: Queue) -> Bool {
  shelf.is_up_to_date() and not shelf.has_new_stock and queue.is_served(shelf)
}

pub data Step { shelf: Shelf, queue: Queue, expired: List<Lot>, issues: List<Issue> }

// Runs the real code on copies, since a claim can't make a call that edits its argument.
pub fn step(shelf: Shelf, queue: Queue, now: Moment) -> Step? {
  (advanced, expired) = try shelf.advanced(now)
  (next_queue, next_shelf, issues) = try queue.served(advanced)
  Step { shelf: next_shelf, queue: next_queue, expired, issues }
}

pub spec fn Step.events(self, now: Moment) -> List<Event> {
  @expired.map(lot => Event.written_off(WriteOff { lot, cause: :expired, at: now }))
    + @issues.map(issue => Event.issued(issue))
}

// The events of a step at `now`, and then of one at each change.
pub spec fn events_from(shelf: Shelf, queue: Queue, now: Moment) -> List<Event> {
  decreases Int.max_value() - now.micros()

  next = step(shelf, queue, now) else return []
  if next_change(next.shelf, next.queue) is some(moment) and moment > now {
    next.events(now) + events_from(next.shelf, next.queue, moment)
  } else {
    next.events(now)
  }
}

// The events of a step at each change.
pub spec fn events_ahead(shelf: Shelf, queue: Queue) -> List<Event> {
  if next_change(shelf, queue) is some(moment) { events_from(shelf, queue, moment) } else { [] }
}

pub spec fn waste_in(events: [Event]) -> List<Lot> {
  events.flat_map(event => if event is :written_off(loss) { [loss.lot] } else { [] })
}

pub spec fn issues_in(events: [Event]) -> List<Issue> {
  events.flat_map(event => if event is :issued(issue) { [issue] } else { [] })
}

// A step before the next change moves only the clock and `last_tried`, and the step after it ends
// the same whatever those were.
pub proof fn early_step_changes_nothing(shelf: Shelf, queue: Queue, now: Moment) {
  require is_settled(shelf, queue), is_before(now, next_change(shelf, queue))
  require step(shelf, queue, now) is not none

  claim events_from(shelf, queue, now) == events_ahead(shelf, queue)

  early_step_is_quiet(shelf, queue, now)
  next = step(shelf, queue, now) else return
  moment = next_change(shelf, queue) else return
  steps_agree(next.shelf, next.queue, shelf, queue, moment)
  prove events_from(next.shelf, next.queue, moment) == events_from(shelf, queue, moment)
}

proof fn early_step_is_quiet(shelf: Shelf, queue: Queue, now: Moment) {
  require is_settled(shelf, queue), is_before(now, next_change(shelf, queue))

  claim if step(shelf, queue, now) is some(next) {
    next.expired.is_empty()
      and next.issues.is_empty()
      and next.shelf.now == now
      and next.shelf.differs_only_in_time(shelf)
      and next.queue.has_same_requests(queue)
      and is_settled(next.shelf, next.queue)
      and next_change(next.shelf, next.queue) == next_change(shelf, queue)
  }

  (advanced, expired) = shelf.advanced(now) else return
  prove expired.is_empty() and advanced.differs_only_in_time(shelf)
  prove queue.is_served(advanced)
  (next_queue, next_shelf, _) = queue.served(advanced) else return
  prove next_shelf.next_change() == shelf.next_change()
  prove next_queue.next_due(now) == queue.next_due(shelf.now)
}

proof fn steps_agree(
  shelf: Shelf,
  queue: Queue,
  other_shelf: Shelf,
  other_queue: Queue,
  now: Moment,
) {
  require is_settled(shelf, queue), is_settled(other_shelf, other_queue)
  require shelf.now <= now, other_shelf.now <= now
  require shelf.differs_only_in_time(other_shelf), queue.has_same_requests(other_queue)

  claim identical(step(shelf, queue, now), step(other_shelf, other_queue, now))

  advancing_ignores_last_time(shelf, other_shelf, now)
  (advanced, _) = shelf.advanced(now) else return
  serving_ignores_last_tried(queue, other_queue, advanced)
}

pub proof fn issues_in_step(expired: [Lot], issues: [Issue], now: Moment) {
  claim issues_in(
    expired.map(lot => Event.written_off(WriteOff { lot, cause: :expired, at: now }))
      + issues.map(issue => Event.issued(issue))
  ) == issues

  no_issues_in_write_offs(expired, now)
  issues_read_back(issues)
}

proof fn no_issues_in_write_offs(expired: [Lot], now: Moment) {
  claim issues_in(expired.map(lot => Event.written_off(WriteOff { lot, cause: :expired, at: now })))
    .is_empty()
}

proof fn issues_read_back(issues: [Issue]) {
  claim issues_in(issues.map(issue => Event.issued(issue))) == issues

  if issues.size > 0 {
    issues_read_back(issues[..issues.size - 1])
    prove issues == issues[..issues.size - 1] + [issues[issues.size - 1]]
  }
}
