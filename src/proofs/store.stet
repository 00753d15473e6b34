// Lemmas about changing and settling a store.
part of fefo

// Reserved units that haven't lapsed yet won't before their request is due.
proof fn reservations_last_until_due(store: Store, now: Moment) {
  claim every id: RequestId {
    if store.bookings.roster.get(id) is some(found)
        and store.bookings.reservations.last_past(store.now(), id)
        and now <= found.request.due_at {
      store.bookings.reservations.last_past(now, id)
    }
  }
}

proof fn only_due_requests_leave(before: Queue, after: Queue, issues: [Issue], now: Moment) {
  require after.is_left_after(issues, before), every issue in issues { issue.at == now }

  claim every id: RequestId {
    if before.get(id) is some(request) and now < request.due_at { after.get(id) == request }
  }
}

// What's known of the expired lots and the issues is also true of the events that record them.
proof fn new_events_are_of_stock(
  before: Store,
  events: [Event],
  expired: [Lot],
  issues: [Issue],
  now: Moment,
) {
  require events
    == before.ledger.events
      + expired.map(lot => Event.written_off(WriteOff { lot, cause: :expired, at: now }))
      + issues.map(issue => Event.issued(issue))
  require every lot in expired { before.shelf.get(lot.id) == lot }
  require every issue in issues {
    every lot in issue.portions { before.shelf.includes(lot) }
  }

  claim issues_in(events[before.ledger.events.size..]) == issues
  claim every position, event in events {
    if position >= before.ledger.events.size {
      match event {
        :issued(issue) => every lot in issue.portions { before.shelf.includes(lot) }
        :written_off(loss) => before.shelf.includes(loss.lot)
      }
    }
  }
}

proof fn early_call_changes_nothing(store: Store, now: Moment) {
  require step(store.shelf, store.queue, store.bookings, now) is not none

  claim if store.is_settled() and is_before(now, store.next_change()) {
    events_from(store.shelf, store.queue, store.bookings, now)
      == events_ahead(store.shelf, store.queue, store.bookings)
  } by {
    early_step_changes_nothing(store.shelf, store.queue, store.bookings, now)
  }
}

// The units that suit a moved request at `time` are still reserved for it, and haven't lapsed.
proof fn move_takes_units_along(
  before: Store,
  after: Bookings,
  moved: Request,
  time: Moment,
  now: Moment,
) {
  require before.now() <= now, time == max(moved.due_at, now)
  require before.queue.get(moved.id) is some(was)
    and moved == Request { ..was, due_at: moved.due_at }
    and (moved.due_at == time or moved.due_at == was.due_at)
  require if moved.is_firm {
    after.reservations.are_rescheduled(moved, before.shelf, before.bookings.reservations)
  } else {
    identical(after, before.bookings)
  }

  claim every lot: LotId {
    if before.is_settled() and before.can_take_along(moved.id, lot, time) {
      after.reservations.get(moved.id, lot) is some(kept)
        and kept.lapses_at > now
        and kept.quantity == before.reserved(moved.id, lot)
    }
  }

  claim if before.is_settled() and before.can_take_all_along(moved.id, time) {
    after.reservations.last_past(now, moved.id)
      and after.reservations.last_past(before.now(), moved.id)
  }
}
