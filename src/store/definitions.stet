// The definitions that the claims about a Store are written in terms of. Nothing runs them.
part of fefo

// Lots

// Whether a lot will still be in stock at `now`, and has at least that many units.
spec fn Store.can_change(self, id: LotId, units: Int, now: Moment) -> Bool {
  now >= @shelf.now
    and @shelf.get(id) is some(lot)
    and now < lot.expires_at
    and units <= lot.quantity
}

// Whether a lot is within the limits, both what's in stock and what has been issued since `since`.
spec fn Store.keeps_within(self, id: LotId, limits: Limits, since: Store) -> Bool {
  (if @shelf.get(id) is some(lot) { limits.allow(lot) })
    and every position, event in @ledger.events {
      if position >= since.ledger.events.size and event is :issued(issue) {
        every portion in issue.portions {
          if portion.id == id { limits.allow(portion) }
        }
      }
    }
}

// Whether what's in stock under `id`, and what has left under it since `since`, comes to just
// `units`, all with the delivery, times and holds of `lot`.
spec fn Store.accounts_for(self, id: LotId, lot: Lot?, units: Int, since: Store) -> Bool {
  @shelf.units_in(id) + @ledger.units_out_of(id) - since.ledger.units_out_of(id) == units
    and (if @lot(id) is some(left) { left.is_like(lot) })
    and every position, event in @ledger.events {
      if position >= since.ledger.events.size {
        match event {
          :issued(issue) => every part in issue.portions { part.id != id or part.is_like(lot) }
          :written_off(loss) => loss.lot.id != id or loss.lot.is_like(lot)
        }
      }
    }
}

spec fn Store.accounts_for_all_but(self, changed: [LotId], since: Store) -> Bool {
  every id: LotId {
    changed.has(id) or @accounts_for(id, since.lot(id), since.shelf.units_in(id), since)
  }
}

spec fn Store.has_lost_only_expired(self, from: Int) -> Bool {
  every position, event in @ledger.events {
    if position >= from and event is :written_off(loss) {
      loss.cause == :expired and loss.lot.expires_at <= @now()
    }
  }
}

// Whether each issue since `since` is at the store's time, and of units that were then in stock.
spec fn Store.has_issued_from_stock(self, since: Store) -> Bool {
  every position, event in @ledger.events {
    if position >= since.ledger.events.size and event is :issued(issue) {
      issue.at == @now() and every lot in issue.portions { since.shelf.includes(lot) }
    }
  }
}

// Requests

// Whether `request` is either waiting under `id` or has been filled once since `since`. With none,
// whether nothing is waiting or has been filled under that id.
spec fn Store.tracks(self, id: RequestId, request: Request?, since: Store) -> Bool {
  times_filled = @ledger.times_filled(id) - since.ledger.times_filled(id)
  @queue.count_of(id) + times_filled == (if request is none { 0 } else { 1 })
    and (if @queue.get(id) is some(waiting) { request == waiting })
    and every position, event in @ledger.events {
      if position >= since.ledger.events.size
          and event is :issued(issue)
          and issue.request.id == id {
        request == issue.request
      }
    }
}

spec fn Store.tracks_all_but(self, changed: [RequestId], since: Store) -> Bool {
  every id: RequestId { changed.has(id) or @tracks(id, since.queue.get(id), since) }
}

// Whether a request is due by `time`, either as it waits or in the events from `from` on.
spec fn Store.is_due_by(self, id: RequestId, time: Moment, from: Int) -> Bool {
  (if @queue.get(id) is some(waiting) { waiting.due_at <= time })
    and every position, event in @ledger.events {
      if position >= from and event is :issued(issue) and issue.request.id == id {
        issue.request.due_at <= time
      }
    }
}

spec fn Store.has_filled_none_early(self, since: Store) -> Bool {
  every id: RequestId {
    if since.queue.get(id) is some(request) and @now() < request.due_at {
      @queue.get(id) == request
    }
  }
}

spec fn Store.has_kept_turns(self, since: Store) -> Bool {
  since.ledger.events.size <= @ledger.events.size
    and @queue.kept_turns(
      ordinary_in(issues_in(@ledger.events[since.ledger.events.size..])),
      @shelf,
    )
}

// Whether each ordinary issue since `since` had first pick of what's still free, and of what went
// to the issues after it.
spec fn Store.has_issued_soonest_first(self, since: Store) -> Bool {
  every position, event in @ledger.events {
    if position >= since.ledger.events.size
        and event is :issued(issue)
        and not issue.request.is_firm {
      @shelf.has_none_sooner(issue.portions, issue.request.min_life)
        and every later in position + 1..@ledger.events.size {
          if @ledger.events[later] is :issued(other) { issue.passed_over_none(other.portions) }
        }
    }
  }
}

// Whether the events that haven't been taken have one issue for a request, at the store's time.
internal spec fn Store.has_just_filled(self, request: Request) -> Bool {
  @ledger.times_filled(request.id) == 1 and every event in @ledger.events {
    if event is :issued(issue) and issue.request.id == request.id {
      issue.request == request and issue.at == @now()
    }
  }
}

// Reserved units

// How many units of a lot are reserved for a request.
spec fn Store.reserved(self, id: RequestId, lot: LotId) -> Int {
  @bookings.reservations.quantity_of(id, lot)
}

spec fn Store.is_fully_reserved(self, id: RequestId) -> Bool {
  @bookings.roster.get(id) is some(found) and found.short == 0
}

// Whether a request has that many units of a lot, or was issued them in the events from `from` on.
spec fn Store.still_has(self, id: RequestId, lot: LotId, units: Int, from: Int) -> Bool {
  (not @is_waiting(id) or @reserved(id, lot) >= units) and every position, event in @ledger.events {
    if position >= from and event is :issued(issue) and issue.request.id == id {
      units_from(issue.portions, lot) >= units
    }
  }
}

// Whether a request still has what it had reserved of a lot, unless that has got too old for it.
spec fn Store.keeps_reserved(self, id: RequestId, lot: LotId, since: Store) -> Bool {
  if since.bookings.reservations.get(id, lot) is some(was) and was.lapses_at > @now() {
    @still_has(id, lot, was.quantity, from: since.ledger.events.size)
  }
}

spec fn Store.keeps_all_reserved(self, since: Store) -> Bool {
  every id: RequestId {
    every lot: LotId { @keeps_reserved(id, lot, since) }
  }
}

spec fn Store.keeps_reserved_but(self, changed: LotId, since: Store) -> Bool {
  every id: RequestId {
    every lot: LotId { lot == changed or @keeps_reserved(id, lot, since) }
  }
}

// Whether a request has reserved units of a lot, and they would suit it at `time`.
spec fn Store.can_take_along(self, id: RequestId, lot: LotId, time: Moment) -> Bool {
  @reserved(id, lot) > 0
    and @queue.get(id) is some(request)
    and @lot(lot) is some(stocked)
    and stocked.suits(request.min_life, time)
}

spec fn Store.can_take_all_along(self, id: RequestId, time: Moment) -> Bool {
  every lot: LotId { @reserved(id, lot) == 0 or @can_take_along(id, lot, time) }
}

internal spec fn Store.has_promised(self, request: Request) -> Bool {
  @queue.get(request.id) == request and @is_fully_reserved(request.id)
}

// Whether a request that was fully reserved still is, or has left the queue now that it's due. It
// says nothing if the call came after the due time.
spec fn Store.keeps_promise(self, id: RequestId, since: Store) -> Bool {
  if since.is_settled()
      and since.is_fully_reserved(id)
      and since.queue.get(id) is some(request)
      and @now() <= request.due_at {
    if @now() < request.due_at { @is_fully_reserved(id) } else { not @is_waiting(id) }
  }
}

spec fn Store.spares_other_requests(self, changed: RequestId, since: Store) -> Bool {
  every other: RequestId {
    other == changed
      or (@keeps_promise(other, since) and every lot: LotId { @keeps_reserved(other, lot, since) })
  }
}

spec fn Store.spares_other_lots(self, changed: LotId, since: Store) -> Bool {
  @keeps_reserved_but(changed, since) and every request: RequestId {
    if since.reserved(request, changed) == 0 { @keeps_promise(request, since) }
  }
}

// Whether each request that had enough free units to collect has them, if no time has passed.
spec fn Store.has_reserved_for_covered(self, since: Store) -> Bool {
  every id: RequestId {
    if @now() == since.now()
        and since.shelf.is_up_to_date()
        and since.bookings.will_cover(id, since.shelf) {
      @bookings.roster.short_of(id) == 0
    }
  }
}

// The same as `keeps_promise`, for every request, from a store that's partway through a call. It
// also covers an overdue request whose units all still suit.
spec fn Store.honors_full_reservations(self, since: Store) -> Bool {
  (every id: RequestId {
    if since.bookings.roster.get(id) is some(found)
        and found.short == 0
        and since.bookings.reservations.last_past(since.now(), id)
        and @now() <= found.request.due_at {
      if @now() < found.request.due_at { @is_fully_reserved(id) } else { not @is_waiting(id) }
    }
  })
    and every id: RequestId {
      if since.bookings.roster.get(id) is some(found)
          and found.short == 0
          and since.bookings.reservations.last_past(@now(), id)
          and found.request.due_at <= @now() {
        not @is_waiting(id)
      }
    }
}

internal spec fn Store.follows(self, id: RequestId, since: Store) -> Bool {
  @keeps_promise(id, since) and @tracks(id, since.queue.get(id), since)
}

// Time and events

// This is true of a new store, and every call keeps it so.
internal spec fn Store.is_settled(self) -> Bool { future.is_settled(@shelf, @queue, @bookings) }

spec fn Store.is_up_to_date(self) -> Bool { @bookings.is_up_to_date(@shelf) }

spec fn Store.is_on_time(self, now: Moment) -> Bool {
  if @next_change() is some(moment) { now <= moment }
}

spec fn Store.changes_at(self, moment: Moment) -> Bool {
  (any id: LotId { @lot(id) is some(lot) and lot.changes_at(moment) })
    or (any id: RequestId { @queue.get(id) is some(request) and request.due_at == moment })
    or any id: RequestId {
      any lot: LotId { @gets_too_old(id, lot, moment) }
    }
}

// Whether a request has reserved units of a lot that stop suiting it at that moment, once it's due.
spec fn Store.gets_too_old(self, id: RequestId, lot: LotId, moment: Moment) -> Bool {
  @bookings.reservations.get(id, lot) is some(reservation)
    and @lot(lot) is some(aging)
    and reservation.request.due_at < moment
    and aging.suits(reservation.request.min_life, moment - 1us)
    and not aging.suits(reservation.request.min_life, moment)
}

internal spec fn Store.has_no_events(self) -> Bool { @ledger.events.is_empty() }

spec fn Store.has_added_events_now(self, since: Store) -> Bool {
  since.ledger.events.is_prefix_of(@ledger.events) and every position, event in @ledger.events {
    if position >= since.ledger.events.size { time_of(event) == @now() }
  }
}

spec fn time_of(event: Event) -> Moment {
  match event {
    :issued(issue) => issue.at
    :written_off(loss) => loss.at
  }
}

// The events that haven't been taken, and then those to come if `advance` is called at each change.
internal spec fn Store.all_events(self) -> List<Event> {
  @ledger.events + events_ahead(@shelf, @queue, @bookings)
}
