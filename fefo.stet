// A store of perishable lots, in which the first to expire goes first.
//
// The store has no clock of its own. Each call that changes it is told the time, and what happens
// is recorded as events, which `take_events` hands over. A call that fails changes nothing.
//
// This file has the public types, then the calls that read a store, those that change it, and the
// forecast. The terms that their claims use are defined in src/store/. To read the calls without
// their claims, run `stet doc fefo.stet --code`.

pub module

must only panic explicitly

part src/proofs/store, src/store/changing, src/store/definitions, src/store/expected

import ./src/bookings { Bookings, changes_can_resume, review_keeps_backed, taking_keeps_backed }
import ./src/future {
  aging_leaves_bookings, agree, early_step_changes_nothing, ordinary_in, events_ahead, events_from,
  issues_in, step, waste_in,
}
import ./src/ledger { Ledger }
import ./src/lots { Limits, are_soonest_first, units_from }
import ./src/requests { Queue, are_in_turn }
import ./src/shelf { Shelf, is_before }

pub type Booking = bookings.Booking
pub type Cause = ledger.Cause
pub type Event = ledger.Event
pub type Issue = requests.Issue
pub type Life = lots.Life
pub type Lot = lots.Lot
pub type LotId = lots.LotId
pub type Quantity = lots.Quantity
pub type Request = requests.Request
pub type RequestId = requests.RequestId
pub type WriteOff = ledger.WriteOff

// What `receive` makes a lot from.
pub data Delivery {
  quantity: Quantity,
  expires_at: Moment,
  ready_at: Moment? = none,  // With none, it's ripe when it's received.
  life_after_opening: Life? = none,  // The longest that it lasts once it's opened.
  hold: Text? = none,  // A reason to hold it from the start, before any waiting request can get it.
}

// What `request` asks for.
pub data Need {
  amount: Quantity,
  min_life: Life = 0s,     // The least time that each unit must have left when it's issued.
  due_at: Moment? = none,  // It isn't filled before then.
  // Whether it reserves units while it waits, which no other request can have.
  is_firm: Bool = false,
}

// What became of every unit: `received` is the sum of the others.
pub data Totals { received: Int, in_stock: Int, issued: Int, written_off: Int }

// What will happen if nothing more is received, requested or changed.
pub data Forecast {
  waste: List<Lot>,  // The lots that expire unused, soonest first, with the quantity that's left.
  issues: List<Issue>,  // The requests that are filled, in order.
  unfilled: List<Request>,  // The requests that never are.
}

pub type Refusal =
  | time_went_backward
  | too_many_units
  | not_waiting
  | not_in_stock
  | not_enough_in_lot
  | no_such_hold

Refusal is Shown {
  fn text(self) -> Text {
    match self {
      :time_went_backward => "the time is earlier than one that the store has already been given"
      :too_many_units => "the total received would no longer fit in an Int"
      :not_waiting => "that request isn't waiting"
      :not_in_stock => "that lot isn't in stock"
      :not_enough_in_lot => "the lot has fewer units than that"
      :no_such_hold => "the lot isn't on hold for that reason"
    }
  }
}

pub type Store {
  shelf: Shelf,
  queue: Queue = Queue.new(),
  bookings: Bookings = Bookings.new(),
  ledger: Ledger = Ledger.new(),
}
  // Every unit received is in stock, issued or written off.
  claim @ledger.received == @shelf.total() + @ledger.issued + @ledger.written_off

  // A reserved unit is in stock, and is reserved for just one firm request that's waiting.
  claim @bookings.reservations.are_backed_by(@shelf) and agree(@queue, @bookings)

  // Reserved units that still suit their request stay with it until they're issued to it. Each of
  // the exceptions claims the same of all but the request or the lot that it's meant to change.
  claim every pub method except [take_events, cancel, reschedule, hold, open, split, discard] {
    @keeps_all_reserved(since: old self)
  }

  // A request that's fully reserved stays so, and is filled when it's due. The exceptions claim the
  // same, unless they take its units.
  claim every pub method except [cancel, reschedule, hold, open, discard] {
    every id: RequestId { @keeps_promise(id, since: old self) }
  }

  // Only a delivery adds to the total received, and nothing resets it.
  claim every pub method except [receive] { @ledger.received == old @ledger.received }

  // No call leaves an expired lot in stock, or a request waiting that could collect or be filled.
  claim every pub method {
    if (old self).is_settled() { @is_settled() }
  }

  claim every pub method {
    if fails { identical(self, old self) }
  }

  // The totals issued and written off grow by just the units in the events that a call adds.
  claim every pub method except [take_events] {
    @ledger.taken_totals() == (old @ledger).taken_totals()
  }

  // The events that a call adds bear the store's time, which each call claims is the one that it
  // was passed. Those that haven't been taken stay as they are.
  claim every pub method except [take_events] { @has_added_events_now(since: old self) }

  // No ordinary request passes over suitable free units that expire sooner.
  claim every pub method except [take_events] { @has_issued_soonest_first(since: old self) }

  // Units leave a lot only in an event that names it, and a lot is otherwise left as it was. Each
  // of the exceptions claims the same of all but the lots that it's meant to change.
  claim every pub method except [take_events, receive, hold, release, open, split] {
    @accounts_for_all_but([], since: old self)
  }

  // Nothing is written off before it expires, unless it's discarded.
  claim every pub method except [take_events, discard] {
    @has_lost_only_expired(from: old @ledger.events.size)
  }

  // A request that was waiting still is, or has been filled once, and no other is filled.
  claim every pub method except [take_events, request, cancel, reschedule] {
    @tracks_all_but([], since: old self)
  }

  // Ordinary requests are served in turn, and one is only passed if there was too little for it.
  claim every pub method except [take_events] {
    if (old self).is_settled() { @has_kept_turns(since: old self) }
  }

  // An id is never used again, so a request that's been filled or canceled can't come back.
  claim every pub method {
    @queue.next_id >= old @queue.next_id and @shelf.next_id >= old @shelf.next_id
  }

  // No call extends a lot's expiry or hastens its ripening, and only `release` lifts a hold.
  claim every pub method except [take_events, release] {
    every id: LotId {
      if (old @shelf).get(id) is some(lot) { @keeps_within(id, Limits.of(lot), since: old self) }
    }
  }

pub fn Store.new(now: Moment) -> Store {
  claim result.is_settled() and result.now() == now
  claim result.ledger.received == 0 and result.ledger.events.is_empty()
  claim every id: RequestId { not result.is_waiting(id) }

  Store { shelf: Shelf.new(now) }
}

// The latest time that the store has been given. What it says of its lots is as of then.
pub fn Store.now(self) -> Moment { @shelf.now }

pub fn Store.totals(self) -> Totals {
  claim result.received == result.in_stock + result.issued + result.written_off
  claim (result.received, result.issued, result.written_off)
    == (@ledger.received, @ledger.issued, @ledger.written_off)

  Totals {
    received: @ledger.received,
    in_stock: @shelf.units(),
    issued: @ledger.issued,
    written_off: @ledger.written_off,
  }
}

// Returns a lot, unless it has left the stock.
pub fn Store.lot(self, id: LotId) -> Lot? { @shelf.get(id) }

// Returns the lots in stock, starting with the one that expires soonest.
pub fn Store.lots(self) -> List<Lot> {
  claim result.sum(lot => lot.quantity) == @totals().in_stock
  claim every lot in result { @lot(lot.id) == lot }
  claim every id: LotId {
    if @lot(id) is some(lot) { result.has(lot) }
  }

  claim are_soonest_first(result)
  claim if @is_settled() {
    every lot in result { lot.expires_at > @now() }
  }

  @shelf.lots()
}

// Returns the requests that are still to be filled, by due time and then in the order made. That's
// the order in which the ordinary ones are served.
pub fn Store.waiting(self) -> List<Request> {
  claim every request in result { @queue.get(request.id) == request }
  claim every id: RequestId { @is_waiting(id) == result.any(request => request.id == id) }
  claim are_in_turn(result)

  // An ordinary request that's due is only here if the lots that suit it have too few free units.
  claim if @is_settled() {
    every request in result {
      request.is_firm
        or request.due_at > @now()
        or @lots().sum(lot => @shelf.free_suiting(lot, request.min_life, @now())) < request.amount
    }
  }

  // This makes the proof of the last claim quicker and steadier.
  prove every life: Life {
    if @is_settled() {
      @lots().sum(lot => @shelf.free_suiting(lot, life, @now())) == @shelf.free_units_now(life)
    }
  }

  @queue.list()
}

pub fn Store.is_waiting(self, id: RequestId) -> Bool { @queue.get(id) is not none }

// Returns the firm requests that are waiting, in the order made, with what each has reserved.
pub fn Store.bookings(self) -> List<Booking> {
  claim every booking in result {
    booking.request.is_firm
      and @queue.get(booking.request.id) == booking.request
      and @bookings.is_shown_by(booking, @shelf)
      and booking.portions.sum(lot => lot.quantity) + booking.short == booking.request.amount
  }

  claim every id: RequestId {
    if @queue.get(id) is some(request) and request.is_firm {
      result.any(booking => booking.request.id == id)
    }
  }

  claim every later in 0..result.size {
    every earlier in 0..later { result[earlier].request.id < result[later].request.id }
  }

  // What's reserved suits the request. It's only here if it isn't due, or if it's short and no free
  // units suit it.
  claim if @is_settled() {
    every booking in result {
      request = booking.request
      (every lot in booking.portions { lot.suits(request.min_life, max(request.due_at, @now())) })
        and if booking.short == 0 {
          request.due_at > @now()
        } else {
          every lot: LotId { not @shelf.offers(lot, request.min_life, request.due_at) }
        }
    }
  }

  @bookings.list(@shelf)
}

// Counts the free units that would suit a request that's due at `due_at` and needs `min_life`. A
// due time in the past counts as the store's time. A firm request on those terms, made at the
// store's time for no more than that, gets all its units at once.
pub fn Store.free_units(self, due_at: Moment, min_life: Life = 0s) -> Int {
  claim if @is_settled() {
    result == @shelf.free_units_at(min_life, max(due_at, @now()))
  }

  claim if @is_settled() {
    result == @lots().sum(lot => @shelf.free_suiting(lot, min_life, max(due_at, @now())))
  }

  @shelf.supply_at(min_life, max(due_at, @now()))
}

// Returns the next moment at which a lot becomes usable or expires, a request falls due, or
// reserved units get too old for an overdue request. That's when to call `advance`, as nothing can
// happen by itself any sooner.
pub fn Store.next_change(self) -> Moment? {
  // It's the first such moment, and none only if there isn't one.
  claim if result is none { @totals().in_stock == 0 }
  claim if @is_up_to_date() and result is some(next) { next > @now() and @changes_at(next) }
  claim if @is_up_to_date() {
    every moment: Moment {
      if moment > @now() and @changes_at(moment) { result is some(next) and next <= moment }
    }
  }

  claim every id: RequestId {
    if @queue.get(id) is some(request) and request.due_at > @now() {
      result is some(next) and next <= request.due_at
    }
  }

  future.next_change(@shelf, @queue, @bookings)
}

// Returns what has happened since this was last called, oldest first.
pub fn Store.take_events(edit self) -> List<Event> {
  claim result == old @ledger.events and @ledger.events.is_empty()
  claim identical(self, Store { ..old self, ledger: @ledger })
  claim @totals() == (old self).totals()

  @ledger.take_events()
}

// Adds a lot. One that has already expired is counted as received, and written off at once.
pub fn Store.receive(edit self, delivery: Delivery, now: Moment) -> LotId fails Refusal {
  claim fails
    == (now < old @shelf.now or old @ledger.received + delivery.quantity > Int.max_value())
  claim if succeeds { @now() == now }
  claim if succeeds { @ledger.received == old @ledger.received + delivery.quantity }

  // The lot is as it was described, and takes the place of no other.
  claim if succeeds {
    @keeps_within(result, Limits.of(received_lot(delivery, result, now)), since: old self)
  }

  claim if succeeds {
    (old self).lot(result) is none
      and old @shelf.next_id <= Int(result) < @shelf.next_id
      and @accounts_for(
        result,
        received_lot(delivery, result, now),
        delivery.quantity,
        since: old self,
      )
      and @accounts_for_all_but([result], since: old self)
  }

  @check_time(now)
  if not @ledger.record_receipt(delivery.quantity) { fail Refusal.too_many_units }
  id = @shelf.new_id()
  @shelf.add_as_new(Lot {
    id,
    delivery: id,
    quantity: delivery.quantity,
    ready_at: delivery.ready_at else now,
    expires_at: delivery.expires_at,
    holds: if delivery.hold is some(reason) { [reason] } else { [] },
    life_after_opening: delivery.life_after_opening,
    opened_at: none,
  })

  @settle(now, since: proof_only(old self))
  id
}

// Asks for units. The request is filled in full, now or as soon as there's enough suitable stock,
// and an `:issued` event says from which lots. A firm one reserves its units as they turn up, and
// an ordinary one sees only those that are free.
pub fn Store.request(edit self, need: Need, now: Moment) -> RequestId fails Refusal {
  claim fails == (now < old @shelf.now)
  claim if succeeds { @now() == now }

  // A new request is queued or filled on the terms that were asked for.
  claim if succeeds {
    old @queue.next_id <= Int(result) < @queue.next_id
      and @tracks(result, new_request(need, result, now), since: old self)
      and @tracks_all_but([result], since: old self)
  }

  // A firm request for no more than `free_units` gets all of its units at once.
  spec is_covered = need.is_firm
    and (old self).is_settled()
    and now == (old self).now()
    and need.amount <= (old self).free_units(need.due_at else now, need.min_life)
  claim if succeeds and is_covered { @is_fully_reserved(result) or not @is_waiting(result) }

  @check_time(now)

  // An earlier time would let it go ahead of those who have waited longer.
  due_at = max(need.due_at else now, now)
  request = @queue.add(need.amount, need.min_life, due_at, need.is_firm)
  if request.is_firm { @bookings.add(request) }
  prove if is_covered { @bookings.will_cover(request.id, @shelf) }
  @settle(now, since: proof_only(old self))
  request.id
}

// Withdraws a request that hasn't been filled, and frees any units that it has reserved.
pub fn Store.cancel(edit self, id: RequestId, now: Moment) fails Refusal {
  claim succeeds == (now >= old @shelf.now and (old self).is_waiting(id))
  claim if succeeds { @now() == now }

  // That request leaves the queue unfilled, and no other does.
  claim if succeeds { @tracks(id, none, since: old self) }
  claim @tracks_all_but([id], since: old self)

  // The other requests keep what they've reserved.
  claim @spares_other_requests(id, since: old self)

  @check_time(now)
  if not @queue.remove(id) { fail Refusal.not_waiting }
  @bookings.cancel(id, edit @shelf)
  @settle(now, since: proof_only(old self))
}

// Moves a waiting request to an earlier or a later due time. One in the past counts as `now`, but
// a request that's already due, and is moved to `now` or earlier, keeps its due time and its turn.
// A firm request keeps the reserved units that suit the new time. Any others are freed, which can
// leave it short.
pub fn Store.reschedule(edit self, id: RequestId, due_at: Moment, now: Moment) fails Refusal {
  claim succeeds == (now >= old @shelf.now and (old self).is_waiting(id))
  claim if succeeds { @now() == now }

  // The request waits, or is filled once, on its old terms but for the time. No other changes.
  spec time = max(due_at, now)
  claim if succeeds and (old @queue).get(id) is some(was) {
    keeps_due_time = was.due_at <= now and due_at <= now
    @tracks(id, if keeps_due_time { was } else { Request { ..was, due_at: time } }, since: old self)
  }

  claim @tracks_all_but([id], since: old self)

  // It isn't filled early, even if its old due time has come.
  claim if succeeds and due_at > now { @is_waiting(id) }

  // Moving it to `now` or earlier never makes it due later than it was.
  claim if succeeds and due_at <= now and (old @queue).get(id) is some(was) {
    @is_due_by(id, was.due_at, from: old @ledger.events.size)
  }

  // It takes along the units that suit the new time.
  claim every lot: LotId {
    if succeeds and (old self).is_settled() and (old self).can_take_along(id, lot, time) {
      @still_has(id, lot, (old self).reserved(id, lot), from: old @ledger.events.size)
    }
  }

  // If it was fully reserved and they all do, it stays so, or is filled now that it's due.
  claim if succeeds
      and (old self).is_settled()
      and (old self).is_fully_reserved(id)
      and (old self).can_take_all_along(id, time) {
    if now < time { @is_fully_reserved(id) } else { not @is_waiting(id) }
  }

  // The other requests keep what they've reserved.
  claim @spares_other_requests(id, since: old self)

  @check_time(now)
  waiting = @queue.get(id) else fail Refusal.not_waiting
  request = Request {
    ..waiting,
    due_at: if due_at > now { due_at } else { min(waiting.due_at, now) },
  }

  @queue.reschedule(request)
  if request.is_firm { @bookings.reschedule(request, @shelf) }
  proof move_takes_units_along(old self, @bookings, request, time, now)
  @settle(now, since: proof_only(old self))
}

// Keeps a lot from being issued until it's released for the same reason. It goes on aging, and any
// of its units that were reserved are freed. Other lots of the same delivery aren't held.
pub fn Store.hold(edit self, id: LotId, reason: Str, now: Moment) fails Refusal {
  claim succeeds == (old self).can_change(id, 1, now)
  claim if succeeds { @now() == now }
  claim if succeeds {
    (old @shelf).get(id) is some(held)
      and @keeps_within(id, Limits { ..Limits.of(held), holds: [reason] }, since: old self)
  }

  // The lot gains that hold, and nothing else changes.
  claim @accounts_for_all_but([id], since: old self)
  claim if succeeds and (old self).lot(id) is some(before) {
    holds = if before.holds.has(reason) { before.holds } else { before.holds + [reason] }
    @accounts_for(id, Lot { ..before, holds }, before.quantity, since: old self)
  }

  // Only the reservations on that lot are affected.
  claim @spares_other_lots(id, since: old self)

  var lot = @lot_to_change(id, now)
  lot.holds.push_unique(reason)
  @replace_lot(lot)
  @settle(now, since: proof_only(old self))
}

// Lifts one of a lot's holds. It can be issued again once it has none.
pub fn Store.release(edit self, id: LotId, reason: Str, now: Moment) fails Refusal {
  claim succeeds
    == ((old self).can_change(id, 1, now)
      and (old @shelf).get(id) is some(held)
      and held.holds.any(hold => hold == reason))
  claim if succeeds { @now() == now }
  claim every other: LotId {
    if (old @shelf).get(other) is some(before) {
      holds = before.holds.filter(hold => other != id or hold != reason)
      @keeps_within(other, Limits { ..Limits.of(before), holds }, since: old self)
    }
  }

  // The lot loses that hold, and nothing else changes.
  claim @accounts_for_all_but([id], since: old self)
  claim if succeeds
      and (old self).lot(id) is some(before)
      and before.holds.find(reason) is some(at) {
    holds = before.holds.without(at)
    @accounts_for(id, Lot { ..before, holds }, before.quantity, since: old self)
  }

  var lot = @lot_to_change(id, now)
  position = lot.holds.find_where(hold => hold == reason) else fail Refusal.no_such_hold
  _ = lot.holds.remove(position)
  @shelf.update(lot)
  @settle(now, since: proof_only(old self))
}

// Opens a whole lot, so that it lasts no longer than its `life_after_opening`. To open just a part,
// split it off first. Opening a lot again doesn't restart its clock.
pub fn Store.open(edit self, id: LotId, now: Moment) fails Refusal {
  claim succeeds == (old self).can_change(id, 1, now)
  claim if succeeds { @now() == now }
  claim if succeeds
      and (old @shelf).get(id) is some(sealed)
      and sealed.opened_at is none
      and sealed.life_after_opening is some(life) {
    @keeps_within(id, Limits { ..Limits.of(sealed), expires_at: now + life }, since: old self)
  }

  // A sealed lot lasts until the first of its two clocks runs out, and nothing else changes.
  claim @accounts_for_all_but([id], since: old self)
  claim if succeeds and (old self).lot(id) is some(before) {
    @accounts_for(id, opened_lot(before, now), before.quantity, since: old self)
  }

  // Only the reservations on that lot are affected.
  claim @spares_other_lots(id, since: old self)

  @replace_lot(@lot_to_change(id, now).opened(now))
  @settle(now, since: proof_only(old self))
}

// Moves some or all of a lot's units to a new lot, which has the same delivery, times and holds.
// Free units go first, and then those of the firm request made last, which stay reserved.
pub fn Store.split(edit self, id: LotId, quantity: Quantity, now: Moment) -> LotId fails Refusal {
  claim succeeds == (old self).can_change(id, quantity, now)
  claim if succeeds { @now() == now }
  claim if succeeds {
    (old @shelf).get(id) is some(whole) and @keeps_within(result, Limits.of(whole), since: old self)
  }

  // Just `quantity` units move, from that lot to a new one.
  claim if succeeds {
    (old self).lot(id) is some(whole)
      and (old self).lot(result) is none
      and old @shelf.next_id <= Int(result) < @shelf.next_id
      and @accounts_for(result, Lot { ..whole, id: result }, quantity, since: old self)
      and @accounts_for(id, whole, whole.quantity - quantity, since: old self)
      and @accounts_for_all_but([id, result], since: old self)
  }

  claim @keeps_reserved_but(id, since: old self)

  @check_part(id, quantity, now)
  reserved = @shelf.reserved_among(id, quantity)
  part = @shelf.take_from(id, quantity, reserved)
  part_id = @shelf.new_id()
  @shelf.add_as_new(Lot { ..part, id: part_id }, reserved)
  @bookings.take_from(id, reserved, into: part_id)
  proof taking_keeps_backed(old @bookings, @bookings, old @shelf, @shelf, id, reserved, part_id)
  prove if (old self).is_settled() { @shelf.has_no_more_old_units(old @shelf) }

  // These make the proofs about the two lots quicker and steadier.
  prove (old @shelf).get(part_id) is none
    and (old @shelf).get(id) is some(whole)
    and @shelf.get(part_id) == Lot { ..whole, id: part_id, quantity }
    and @shelf.units_in(id) == whole.quantity - quantity
    and if @shelf.get(id) is some(left) { left.is_like(whole) }
  prove every other: LotId {
    other == id or other == part_id or @shelf.get(other) == (old @shelf).get(other)
  }

  @settle(now, since: proof_only(old self))
  part_id
}

// Writes off some or all of a lot before it expires, as when it's spilled or recalled. Free units
// go first, and then those of the firm request made last.
pub fn Store.discard(edit self, id: LotId, quantity: Quantity, now: Moment) fails Refusal {
  claim succeeds == (old self).can_change(id, quantity, now)
  claim if succeeds { @now() == now }

  // Just `quantity` units of that lot are written off, besides what has expired.
  spec position = old @ledger.events.size
  claim if succeeds {
    (old self).lot(id) is some(whole)
      and @ledger.events.get(position) is some(:written_off(loss))
      and loss == WriteOff { lot: Lot { ..whole, quantity }, cause: :discarded, at: now }
      and @has_lost_only_expired(from: position + 1)
  }

  // A request loses nothing if the free units, and those of the requests made after it, are enough.
  claim @keeps_reserved_but(id, since: old self)
  claim every request: RequestId {
    if (old @bookings).is_spared(request, id, quantity - (old @shelf).free_in(id)) {
      @keeps_promise(request, since: old self)
    }
  }

  @check_part(id, quantity, now)
  reserved = @shelf.reserved_among(id, quantity)
  @ledger.record_write_offs([@shelf.take_from(id, quantity, reserved)], :discarded, now)
  @bookings.take_from(id, reserved)
  proof taking_keeps_backed(old @bookings, @bookings, old @shelf, @shelf, id, reserved, none)
  @settle(now, since: proof_only(old self))
}

// Lets time pass. Every other call that changes the store does this too.
pub fn Store.advance(edit self, now: Moment) fails Refusal {
  claim fails == (now < old @shelf.now)
  claim if succeeds { @now() == now }
  claim if succeeds { @is_up_to_date() }

  // What happens now, and then what's still to come, is what a forecast from `now` plays out.
  claim if succeeds {
    @all_events() == old @ledger.events + events_from(old @shelf, old @queue, old @bookings, now)
  }

  // A call that isn't late makes no difference to what happens, or when.
  claim if (old self).is_settled() and (old self).is_on_time(now) {
    @all_events() == (old self).all_events()
  }

  @check_time(now)
  @settle(now, since: proof_only(old self))
  proof early_call_changes_nothing(old self, now)
}

// Plays the future out on a copy of the store, supposing that `advance` is called at `now` and then
// at each `next_change`. Holds stay on, and sealed lots stay sealed.
pub fn Store.forecast(self, now: Moment) -> Forecast fails Refusal {
  claim terminates
  claim fails == (now < @shelf.now)

  // proved.stet goes on to show that these events are what then happens.
  spec events = events_from(@shelf, @queue, @bookings, now)
  claim if succeeds {
    result.waste == waste_in(events) and result.issues == issues_in(events)
  }

  // Each waiting request either gets one issue or is listed as unfilled, in its turn.
  claim if succeeds {
    are_in_turn(result.unfilled)
      and (every request in result.unfilled { @queue.get(request.id) == request })
      and every id: RequestId {
        is_unfilled = result.unfilled.any(request => request.id == id)
        result.issues.count(issue => issue.request.id == id) + (if is_unfilled { 1 } else { 0 })
          == @queue.count_of(id)
      }
  }

  var later = copy self
  _ = later.take_events()
  later.advance(now)
  while later.next_change() is some(moment) {
    decreases Int.max_value() - later.now().micros()
    invariant later.all_events() == events
    invariant every id: RequestId {
      later.queue.count_of(id) + later.ledger.times_filled(id) == @queue.count_of(id)
        and (later.queue.get(id) is none or later.queue.get(id) == @queue.get(id))
    }

    later.settle(moment, since: proof_only(later))
  }

  var forecast = Forecast { waste: [], issues: [], unfilled: later.waiting() }
  played = later.take_events()
  prove played == events
  for position, event in played {
    invariant forecast.waste == waste_in(played[..position])
      and forecast.issues == issues_in(played[..position])
    invariant every id: RequestId {
      forecast.issues.count(issue => issue.request.id == id)
        == played[..position].count(other => other is :issued(issue) and issue.request.id == id)
    }

    match event {
      :issued(issue) => forecast.issues.push(issue)
      :written_off(loss) => forecast.waste.push(loss.lot)
    }
  }

  forecast
}
