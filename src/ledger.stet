// The running totals, and the events that the caller has yet to take.
import ./lots { Lot, LotId, Quantity, units_from }
import ./requests { Issue, RequestId, units_issued_from }

pub type Cause = expired | discarded

// Units that left unused. `lot` is as it stood then, with the quantity that was written off.
pub data WriteOff { lot: Lot, cause: Cause, at: Moment }

pub type Event = issued(Issue) | written_off(WriteOff)

pub type Ledger {
  pub readonly received: Int = 0,
  pub readonly issued: Int = 0,
  pub readonly written_off: Int = 0,
  pub readonly events: List<Event> = [],
  taken: ProofOnly<List<Event>> = proof_only([]),
}
  claim @issued >= 0 and @written_off >= 0 and @issued + @written_off <= @received

  // The totals are those of the events, so no unit leaves without the caller being told.
  claim @issued == @taken.sum(units_issued) + @events.sum(units_issued)
  claim @written_off == @taken.sum(units_written_off) + @events.sum(units_written_off)

spec fn units_issued(event: Event) -> Int {
  if event is :issued(issue) { issue.request.amount } else { 0 }
}

spec fn units_written_off(event: Event) -> Int {
  if event is :written_off(loss) { loss.lot.quantity } else { 0 }
}

// The units issued and written off, apart from those in the events that haven't been taken.
pub spec fn Ledger.taken_totals(self) -> (Int, Int) {
  (@issued - @events.sum(units_issued), @written_off - @events.sum(units_written_off))
}

// How many units have left a lot, in the events that haven't been taken.
pub spec fn Ledger.units_out_of(self, id: LotId) -> Int {
  @events.sum(event => match event {
    :issued(issue) => units_from(issue.portions, id)
    :written_off(loss) => if loss.lot.id == id { loss.lot.quantity } else { 0 }
  })
}

// How many times a request was filled, in the events that haven't been taken.
pub spec fn Ledger.times_filled(self, id: RequestId) -> Int {
  @events.count(event => event is :issued(issue) and issue.request.id == id)
}

pub fn Ledger.new() -> Ledger { Ledger {} }

// Returns false, and records nothing, if the total would overflow.
pub fn Ledger.record_receipt(edit self, quantity: Quantity) -> Bool {
  @received = @received.checked_add(quantity) else return false
  true
}

pub fn Ledger.record_issues(edit self, issues: [Issue]) {
  spec units = issues.sum(issue => issue.request.amount)
  proved require @issued + @written_off + units <= @received

  claim @issued == old @issued + units
  claim @events == old @events + issues.map(issue => Event.issued(issue))
  claim every id: LotId {
    @units_out_of(id) == (old self).units_out_of(id) + units_issued_from(issues, id)
  }

  claim every id: RequestId {
    @times_filled(id) == (old self).times_filled(id) + issues.count(issue => issue.request.id == id)
  }

  // The sum can't overflow on the way, since it only grows.
  prove every issue in issues { issue.request.amount >= 1 }
  @issued += issues.sum(issue => issue.request.amount)
  @events.append(issues.map(issue => Event.issued(issue)))
}

pub fn Ledger.record_write_offs(edit self, lots: [Lot], cause: Cause, at: Moment) {
  spec units = lots.sum(lot => lot.quantity)
  proved require @issued + @written_off + units <= @received

  claim @written_off == old @written_off + units
  claim @events == old @events + lots.map(lot => Event.written_off(WriteOff { lot, cause, at }))
  claim every id: LotId {
    @units_out_of(id) == (old self).units_out_of(id) + units_from(lots, id)
  }

  claim every id: RequestId { @times_filled(id) == (old self).times_filled(id) }

  @written_off += lots.sum(lot => lot.quantity)
  @events.append(lots.map(lot => Event.written_off(WriteOff { lot, cause, at })))
}

pub fn Ledger.take_events(edit self) -> List<Event> {
  claim result == old @events and @events.is_empty() and @taken == old @taken + result

  @taken = proof_only(@taken + @events)
  replace(edit @events, [])
}
