// The steps that the calls in fefo.stet share: checking a change, and settling the store after it.
part of fefo

// An earlier time could make a lot that has ripened unripe again, or revive one that's written off.
fn Store.check_time(self, now: Moment) {
  if now < @shelf.now { fail Refusal.time_went_backward }
}

// A lot that has expired by `now` counts as gone, even if it's yet to be written off.
fn Store.lot_to_change(self, id: LotId, now: Moment) -> Lot {
  @check_time(now)
  lot = @shelf.get(id) else fail Refusal.not_in_stock
  if lot.has_expired(now) { fail Refusal.not_in_stock }
  lot
}

fn Store.check_part(self, id: LotId, quantity: Quantity, now: Moment) {
  if quantity > @lot_to_change(id, now).quantity { fail Refusal.not_enough_in_lot }
}

// Puts a lot that has been held or opened in place of the one that has its id. Any of its reserved
// units that no longer suit are freed when the store is settled.
fn Store.replace_lot(edit self, take lot: Lot) {
  proved require @lot(lot.id) is some(before) and before.quantity == lot.quantity

  @bookings.review(lot, @shelf.now)
  @shelf.update(lot)
  proof review_keeps_backed(
    old @bookings.reservations,
    @bookings.reservations,
    old @shelf,
    @shelf,
    old lot,
  )
}

// Writes off what has expired, and fills what can be filled. Each call does this after making its
// own change, so that a hold or a cancellation isn't beaten by a lot that has just ripened.
// `since` is the store as it was before that change.
fn Store.settle(edit self, now: Moment, since: ProofOnly<Store>) {
  proved require now >= @shelf.now

  // Only the requests that the change could help are tried, so it has to have recorded which lots
  // are new and which firm requests to try again.
  proved require if since.is_settled() {
    @queue.can_resume(@shelf)
      and @bookings.retries_changes(since.bookings)
      and @shelf.has_no_more_old_offers(since.shelf)
  }

  // It brings the store up to `now`, and its events bear that time.
  claim @shelf.now == now and @is_up_to_date() and @shelf.is_left_from(old @shelf)
  claim @has_added_events_now(since: old self)

  // Every request that can collect or be filled does, in its turn.
  claim if since.is_settled() { @is_settled() and @has_kept_turns(since: old self) }

  // `step` makes the same calls as this does, so it returns. `advance` needs that for its lemma.
  claim step(old @shelf, old @queue, old @bookings, now) is not none

  // It takes the first step of what a forecast from `now` plays out.
  claim @all_events()
    == old @ledger.events + events_from(old @shelf, old @queue, old @bookings, now)

  // No request is lost, filled twice or filled early.
  claim @tracks_all_but([], since: old self)
  claim @has_filled_none_early(since: old self)

  // No unit is lost. Each stays in its lot, has expired, or is issued in order of expiry.
  claim @has_lost_only_expired(from: old @ledger.events.size)
  claim @accounts_for_all_but([], since: old self)
  claim @has_issued_soonest_first(since: old self)
  claim @has_issued_from_stock(since: old self)

  // A firm request gets the free units that cover it, keeps what it has, and is filled when due.
  claim @has_reserved_for_covered(since: old self)
  claim @keeps_all_reserved(since: old self)
  claim @honors_full_reservations(since: old self)

  prove if since.is_settled() { future.can_resume(@shelf, @queue, @bookings) } by {
    changes_can_resume(since.bookings, @bookings, since.shelf, @shelf)
  }

  expired = @shelf.advance(now)
  proof aging_leaves_bookings(@bookings, old @shelf, @shelf, expired)
  prove if now == old @shelf.now and (old @shelf).is_up_to_date() { identical(@shelf, old @shelf) }
  @ledger.record_write_offs(expired, :expired, now)
  issues = future.serve(edit @shelf, edit @queue, edit @bookings)
  @ledger.record_issues(issues)

  proof reservations_last_until_due(old self, now)
  proof only_due_requests_leave(old @queue, @queue, issues, now)
  proof new_events_are_of_stock(old self, @ledger.events, expired, issues, now)
}
