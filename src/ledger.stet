// The running totals, and the events that the caller has yet to take.
import ./lots { Lot, Quantity }
import ./requests { Issue }

pub type Cause = expired | discarded

// Units that left unused. `lot` is as it stood then, with the quantity that was written off.
pub data WriteOff { lot: Lot, cause: Cause, at: Moment }

pub type Event = issued(Issue) | written_off(WriteOff)

pub type Ledger {
  pub readonly received: Int = 0,
  pub readonly issued: Int = 0,
  pub readonly written_off: Int = 0,
  pub readonly events: List<Event> = [],
}

pub fn Ledger.new() -> Ledger { Ledger {} }

// Returns false, and records nothing, if the total would overflow.
pub fn Ledger.record_receipt(edit self, quantity: Quantity) -> Bool {
  @received = @received.checked_add(quantity) else return false
  true
}

pub fn Ledger.record_issue(edit self, take issue: Issue) {
  @issued += issue.request.amount
  @events.push(:issued(issue))
}

pub fn Ledger.record_write_off(edit self, take loss: WriteOff) {
  @written_off += loss.lot.quantity
  @events.push(:written_off(loss))
}

pub fn Ledger.take_events(edit self) -> List<Event> { replace(edit @events, []) }
