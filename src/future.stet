// What time alone will do to a shelf and a queue. A forecast is claimed to say this, and `advance`
// to do it.

part proofs/future

import ./bookings { Bookings }
import ./ledger { Event, WriteOff }
import ./lots { Lot }
import ./requests { Issue, Queue, serving_ignores_last_tried }
import ./shelf { Shelf, advancing_ignores_last_time, is_before }

// Returns the next moment at which a lot becomes usable or expires, a request falls due or reserved
// units get too old.
pub fn next_change(shelf: Shelf, queue: Queue, bookings: Bookings) -> Moment? {
  claim if result is some(moment) and is_up_to_date(shelf, bookings) { moment > shelf.now }

  sooner(sooner(shelf.next_change(), queue.next_due(shelf.now)), bookings.reservations.next_lapse())
}

fn sooner(a: Moment?, b: Moment?) -> Moment? {
  first = a else return b
  min(first, b else first)
}

// Fills the requests that can be filled. Firm ones reserve before any ordinary one is served.
pub fn serve(edit shelf: Shelf, edit queue: Queue, edit bookings: Bookings) -> List<Issue> {
  firm = bookings.serve(edit shelf)
  ordinary = queue.serve(edit shelf)
  if firm.is_empty() { return ordinary }
  queue.remove_filled(firm)
  firm + ordinary
}

// The rest of this file is only for claims.

pub spec fn is_up_to_date(shelf: Shelf, bookings: Bookings) -> Bool {
  shelf.is_up_to_date() and bookings.reservations.has_none_lapsed(shelf.now)
}

// Whether nothing in stock has expired, and no request that could be filled is waiting.
pub spec fn is_settled(shelf: Shelf, queue: Queue, bookings: Bookings) -> Bool {
  is_up_to_date(shelf, bookings) and not shelf.has_new_stock and queue.is_served(shelf)
}

pub data Step {
  shelf: Shelf,
  queue: Queue,
  bookings: Bookings,
  expired: List<Lot>,
  issues: List<Issue>,
}

// Runs the real code on copies, since a claim can't make a call that edits its argument.
pub fn step(shelf: Shelf, queue: Queue, bookings: Bookings, now: Moment) -> Step? {
  (advanced, expired) = try shelf.advanced(now)
  var next = Step { shelf: advanced, queue, bookings, expired, issues: [] }
  next.issues = serve(edit next.shelf, edit next.queue, edit next.bookings)
  next
}

pub spec fn Step.events(self, now: Moment) -> List<Event> {
  @expired.map(lot => Event.written_off(WriteOff { lot, cause: :expired, at: now }))
    + @issues.map(issue => Event.issued(issue))
}

// The events of a step at `now`, and then of one at each change.
pub spec fn events_from(
  shelf: Shelf,
  queue: Queue,
  bookings: Bookings,
  now: Moment,
) -> List<Event> {
  decreases Int.max_value() - now.micros()

  next = step(shelf, queue, bookings, now) else return []
  if next_change(next.shelf, next.queue, next.bookings) is some(moment) and moment > now {
    next.events(now) + events_from(next.shelf, next.queue, next.bookings, moment)
  } else {
    next.events(now)
  }
}

// The events of a step at each change.
pub spec fn events_ahead(shelf: Shelf, queue: Queue, bookings: Bookings) -> List<Event> {
  if next_change(shelf, queue, bookings) is some(moment) {
    events_from(shelf, queue, bookings, moment)
  } else {
    []
  }
}

pub spec fn waste_in(events: [Event]) -> List<Lot> {
  events.flat_map(event => if event is :written_off(loss) { [loss.lot] } else { [] })
}

pub spec fn issues_in(events: [Event]) -> List<Issue> {
  events.flat_map(event => if event is :issued(issue) { [issue] } else { [] })
}
