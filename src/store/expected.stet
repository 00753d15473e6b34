// The lots and requests that the calls are claimed to make. These look like copies of the code, and
// have to stay apart from it, so that one slip can't change both.
part of fefo

spec fn received_lot(delivery: Delivery, id: LotId, now: Moment) -> Lot {
  Lot {
    id,
    delivery: id,
    quantity: delivery.quantity,
    ready_at: delivery.ready_at else now,
    expires_at: delivery.expires_at,
    holds: if delivery.hold is some(reason) { [reason] } else { [] },
    life_after_opening: delivery.life_after_opening,
    opened_at: none,
  }
}

spec fn opened_lot(lot: Lot, now: Moment) -> Lot {
  second_clock = if lot.life_after_opening is some(life) { now + life } else { lot.expires_at }
  opened = Lot { ..lot, expires_at: min(lot.expires_at, second_clock), opened_at: now }
  if lot.opened_at is none { opened } else { lot }
}

spec fn new_request(need: Need, id: RequestId, now: Moment) -> Request {
  Request {
    id,
    amount: need.amount,
    min_life: need.min_life,
    due_at: max(need.due_at else now, now),
    is_firm: need.is_firm,
  }
}
