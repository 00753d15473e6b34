// What time alone will do to a shelf and a queue. A forecast is claimed to say this, and `advance`
// to do it.

part proofs/future

import ./bookings { Bookings }
import ./ledger { Event, WriteOff }
import ./lots { Lot }
import ./requests { Issue, Queue, RequestId, had_first_pick, takings_add_up, were_taken }
import ./shelf { Shelf, is_before }

// Returns the next moment at which a lot becomes usable or expires, a request falls due or reserved
// units get too old.
pub fn next_change(shelf: Shelf, queue: Queue, bookings: Bookings) -> Moment? {
  claim if result is some(moment) and bookings.is_up_to_date(shelf) { moment > shelf.now }

  sooner(sooner(shelf.next_change(), queue.next_due(shelf.now)), bookings.reservations.next_lapse())
}

fn sooner(a: Moment?, b: Moment?) -> Moment? {
  first = a else return b
  min(first, b else first)
}

// Fills the requests that can be filled. Firm ones reserve before any ordinary one is served. Both
// kinds have then been offered the new lots, so those stop being new.
pub fn serve(edit shelf: Shelf, edit queue: Queue, edit bookings: Bookings) -> List<Issue> {
  proved require shelf.is_up_to_date() and bookings.reservations.are_backed_or_expired(shelf)
  proved require agree(queue, bookings)

  claim bookings.is_up_to_date(shelf) and agree(queue, bookings) and shelf.has_nothing_new()
  claim if can_resume(old shelf, old queue, old bookings) {
    is_settled(shelf, queue, bookings) and queue.kept_turns(ordinary_in(result), shelf)
  }

  claim queue.is_left_after(result, old queue)
  claim were_taken(result, old shelf, shelf) and were_soonest_first(result, shelf)
  claim bookings.kept_reserved(result, shelf.now, old bookings)
  claim bookings.roster.has_none_ready(shelf.now)
  claim every id: RequestId {
    if (old bookings).will_cover(id, old shelf) { bookings.roster.short_of(id) == 0 }
  }

  claim identical(served(old shelf, old queue, old bookings), (shelf, queue, bookings, result))

  firm = bookings.serve(edit shelf)
  spec between = shelf
  ordinary = queue.serve(edit shelf)
  spec offered = shelf
  shelf.clear_new_lots()
  proof requests.clearing_keeps_turns(queue, ordinary, offered, shelf)
  spec served_queue = queue
  queue.remove_filled(firm)
  proof takings_add_up(firm, ordinary, old shelf, between, shelf)
  proof drawing_leaves_bookings(bookings, between, shelf)
  proof fillings_add_up(firm, ordinary, old queue, served_queue, queue, old bookings, bookings)
  proof requests.removing_keeps_turns(served_queue, queue, ordinary, shelf)
  proof firm_come_first(firm, ordinary, shelf)
  if firm.is_empty() { ordinary } else { firm + ordinary }
}

// The rest of this file is only for claims.

// Whether the bookings have just the queue's firm requests.
pub spec fn agree(queue: Queue, bookings: Bookings) -> Bool {
  every id: RequestId {
    bookings.roster.get(id)?.request
      == if queue.get(id) is some(request) and request.is_firm { request } else { none }
  }
}

// Whether nothing in stock has expired, and no request that could collect or be filled is waiting.
pub spec fn is_settled(shelf: Shelf, queue: Queue, bookings: Bookings) -> Bool {
  shelf.is_up_to_date()
    and shelf.has_nothing_new()
    and queue.is_served(shelf)
    and bookings.is_served(shelf)
}

// Whether each request that could now collect or be filled will be tried.
pub spec fn can_resume(shelf: Shelf, queue: Queue, bookings: Bookings) -> Bool {
  queue.can_resume(shelf) and bookings.can_resume(shelf)
}

pub spec fn ordinary_in(issues: [Issue]) -> List<Issue> {
  issues.filter(issue => not issue.request.is_firm)
}

// Whether each ordinary issue had first pick of the free units that are left, and of those that
// went to the issues after it.
pub spec fn were_soonest_first(issues: [Issue], shelf: Shelf) -> Bool {
  every position, issue in issues {
    if not issue.request.is_firm {
      shelf.has_none_sooner(issue.portions, issue.request.min_life)
        and every later in position + 1..issues.size {
          issue.passed_over_none(issues[later].portions)
        }
    }
  }
}

pub data Step {
  shelf: Shelf,
  queue: Queue,
  bookings: Bookings,
  expired: List<Lot>,
  issues: List<Issue>,
}

// This and the next run the real code on copies, since a claim can't make a call that edits its
// argument.
pub fn step(shelf: Shelf, queue: Queue, bookings: Bookings, now: Moment) -> Step? {
  proved require bookings.reservations.are_backed_by(shelf)

  (advanced, expired) = try shelf.advanced(now)
  proof aging_leaves_bookings(bookings, shelf, advanced, expired)
  (next_shelf, next_queue, next_bookings, issues) = try served(advanced, queue, bookings)
  Step { shelf: next_shelf, queue: next_queue, bookings: next_bookings, expired, issues }
}

pub fn served(
  shelf: Shelf,
  queue: Queue,
  bookings: Bookings,
) -> (Shelf, Queue, Bookings, List<Issue>)? {
  proved require shelf.is_up_to_date() and bookings.reservations.are_backed_or_expired(shelf)

  (next_bookings, between, firm) = try bookings.served(shelf)
  (next_queue, offered, ordinary) = try queue.served(between)
  (
    try offered.with_nothing_new(),
    try next_queue.without(firm),
    next_bookings,
    if firm.is_empty() { ordinary } else { firm + ordinary },
  )
}

pub spec fn Step.events(self, now: Moment) -> List<Event> {
  @expired.map(lot => Event.written_off(WriteOff { lot, cause: :expired, at: now }))
    + @issues.map(issue => Event.issued(issue))
}

// The events of a step at `now`, and then of one at each change.
pub spec fn events_from(
  shelf: Shelf,
  queue: Queue,
  bookings: Bookings,
  now: Moment,
) -> List<Event> {
  decreases Int.max_value() - now.micros()

  if not bookings.reservations.are_backed_by(shelf) { return [] }
  next = step(shelf, queue, bookings, now) else return []
  if next_change(next.shelf, next.queue, next.bookings) is some(moment) and moment > now {
    next.events(now) + events_from(next.shelf, next.queue, next.bookings, moment)
  } else {
    next.events(now)
  }
}

// The events of a step at each change.
pub spec fn events_ahead(shelf: Shelf, queue: Queue, bookings: Bookings) -> List<Event> {
  if next_change(shelf, queue, bookings) is some(moment) {
    events_from(shelf, queue, bookings, moment)
  } else {
    []
  }
}

pub spec fn waste_in(events: [Event]) -> List<Lot> {
  events.flat_map(event => if event is :written_off(loss) { [loss.lot] } else { [] })
}

pub spec fn issues_in(events: [Event]) -> List<Issue> {
  events.flat_map(event => if event is :issued(issue) { [issue] } else { [] })
}
