// Lemmas about settling a store.
part of fefo

// Reserved units that haven't lapsed yet won't before their request is due.
proof fn reservations_last_until_due(store: Store, now: Moment) {
  claim every id: RequestId {
    if store.bookings.roster.get(id) is some(found)
        and store.bookings.reservations.last_past(store.now(), id)
        and now <= found.request.due_at {
      store.bookings.reservations.last_past(now, id)
    }
  }
}

proof fn only_due_requests_leave(before: Queue, after: Queue, issues: [Issue], now: Moment) {
  require after.is_left_after(issues, before), every issue in issues { issue.at == now }

  claim every id: RequestId {
    if before.get(id) is some(request) and now < request.due_at { after.get(id) == request }
  } by {
    prove every issue in issues { issue.request.id != id }
    prove issues.count(issue => issue.request.id == id) == 0
  }
}

// What's known of the expired lots and the issues is also true of the events that record them.
proof fn new_events_are_of_stock(
  before: Store,
  events: [Event],
  expired: [Lot],
  issues: [Issue],
  now: Moment,
) {
  require events
    == before.ledger.events
      + expired.map(lot => Event.written_off(WriteOff { lot, cause: :expired, at: now }))
      + issues.map(issue => Event.issued(issue))
  require every lot in expired { before.shelf.get(lot.id) == lot }
  require every issue in issues {
    every lot in issue.portions { before.shelf.includes(lot) }
  }

  claim issues_in(events[before.ledger.events.size..]) == issues
  claim every position, event in events {
    if position >= before.ledger.events.size {
      match event {
        :issued(issue) => every lot in issue.portions { before.shelf.includes(lot) }
        :written_off(loss) => before.shelf.includes(loss.lot)
      }
    }
  }

  issues_in_step(expired, issues, now)
}
