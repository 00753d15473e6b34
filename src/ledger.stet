// The running totals, and the events that the caller has yet to take.
import ./lots { Lot, Quantity }
import ./requests { Issue }

pub type Cause = expired | discarded

// Units that left unused. `lot` is as it stood then, with the quantity that was written off.
pub data WriteOff { lot: Lot, cause: Cause, at: Moment }

pub type Event = issued(Issue) | written_off(WriteOff)

pub type Ledger {
  pub readonly received: Int = 0,
  pub readonly issued: Int = 0,
  pub readonly written_off: Int = 0,
  pub readonly events: List<Event> = [],
  taken: ProofOnly<List<Event>> = proof_only([]),
}
  // The totals are those of the events, so no unit leaves without the caller being told.
  claim @issued == @taken.sum(units_issued) + @events.sum(units_issued)
  claim @written_off == @taken.sum(units_written_off) + @events.sum(units_written_off)

spec fn units_issued(event: Event) -> Int {
  if event is :issued(issue) { issue.request.amount } else { 0 }
}

spec fn units_written_off(event: Event) -> Int {
  if event is :written_off(loss) { loss.lot.quantity } else { 0 }
}

pub fn Ledger.new() -> Ledger { Ledger {} }

// Returns false, and records nothing, if the total would overflow.
pub fn Ledger.record_receipt(edit self, quantity: Quantity) -> Bool {
  @received = @received.checked_add(quantity) else return false
  true
}

pub fn Ledger.record_issue(edit self, take issue: Issue) {
  @issued += issue.request.amount
  @events.push(:issued(issue))
}

pub fn Ledger.record_write_off(edit self, take loss: WriteOff) {
  @written_off += loss.lot.quantity
  @events.push(:written_off(loss))
}

pub fn Ledger.take_events(edit self) -> List<Event> {
  claim result == old @events and @events.is_empty() and @taken == old @taken + result

  @taken = proof_only(@taken + @events)
  replace(edit @events, [])
}
