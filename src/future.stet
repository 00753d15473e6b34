// What time alone will do to a shelf and a queue. A forecast is claimed to say this, and `advance`
// to do it.

part proofs/future

import ./ledger { Event, WriteOff }
import ./lots { Lot }
import ./requests { Issue, Queue, serving_ignores_last_tried }
import ./shelf { Shelf, advancing_ignores_last_time, is_before }

// Returns the next moment at which a lot becomes usable or expires, or a request falls due.
pub fn next_change(shelf: Shelf, queue: Queue) -> Moment? {
  claim if result is some(moment) and shelf.is_up_to_date() { moment > shelf.now }

  lot_changes = shelf.next_change() else return queue.next_due(shelf.now)
  min(lot_changes, queue.next_due(shelf.now) else lot_changes)
}

// The rest of this file is only for claims.

// Whether nothing in stock has expired, and no request that could be filled is waiting.
pub spec fn is_settled(shelf: Shelf, queue: Queue) -> Bool {
  shelf.is_up_to_date() and not shelf.has_new_stock and queue.is_served(shelf)
}

pub data Step { shelf: Shelf, queue: Queue, expired: List<Lot>, issues: List<Issue> }

// Runs the real code on copies, since a claim can't make a call that edits its argument.
pub fn step(shelf: Shelf, queue: Queue, now: Moment) -> Step? {
  (advanced, expired) = try shelf.advanced(now)
  (next_queue, next_shelf, issues) = try queue.served(advanced)
  Step { shelf: next_shelf, queue: next_queue, expired, issues }
}

pub spec fn Step.events(self, now: Moment) -> List<Event> {
  @expired.map(lot => Event.written_off(WriteOff { lot, cause: :expired, at: now }))
    + @issues.map(issue => Event.issued(issue))
}

// The events of a step at `now`, and then of one at each change.
pub spec fn events_from(shelf: Shelf, queue: Queue, now: Moment) -> List<Event> {
  decreases Int.max_value() - now.micros()

  next = step(shelf, queue, now) else return []
  if next_change(next.shelf, next.queue) is some(moment) and moment > now {
    next.events(now) + events_from(next.shelf, next.queue, moment)
  } else {
    next.events(now)
  }
}

// The events of a step at each change.
pub spec fn events_ahead(shelf: Shelf, queue: Queue) -> List<Event> {
  if next_change(shelf, queue) is some(moment) { events_from(shelf, queue, moment) } else { [] }
}

pub spec fn waste_in(events: [Event]) -> List<Lot> {
  events.flat_map(event => if event is :written_off(loss) { [loss.lot] } else { [] })
}

pub spec fn issues_in(events: [Event]) -> List<Issue> {
  events.flat_map(event => if event is :issued(issue) { [issue] } else { [] })
}
