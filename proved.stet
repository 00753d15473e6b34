// Rules that span several calls. Each function here makes the calls as a user would, and claims
// that the rule held. Nothing runs them.
import ./fefo { Delivery, Event, LotId, Need, Quantity, Request, RequestId, Store }
import ./src/future { issues_in, waste_in }

// If all that I do is call `advance` on time, what happens is what was forecast. I call it at
// `start`, and then at each of `times`, or at the next change if that's sooner.
pub fn forecast_comes_true(take store: Store, start: Moment, times: [Moment]) -> ProofOnly<Bool> {
  proved require store.is_settled() and start >= store.now()

  claim succeeds and result

  forecast = store.forecast(start)
  _ = store.take_events()
  store.advance(start)
  spec expected = store.all_events()
  prove forecast.waste == waste_in(expected) and forecast.issues == issues_in(expected)
  var seen: List<Event> = store.take_events()
  for time in times {
    invariant store.is_settled() and seen + store.all_events() == expected
    invariant if store.next_change() is none { seen == expected }

    store.advance(max(store.now(), min(time, store.next_change() else time)))
    seen.append(store.take_events())
  }

  is_over = store.next_change() is none
  proof_only(
    waste_in(seen).is_prefix_of(forecast.waste)
      and issues_in(seen).is_prefix_of(forecast.issues)
      and if is_over {
        waste_in(seen) == forecast.waste
          and issues_in(seen) == forecast.issues
          and store.totals().in_stock == 0
      }
  )
}

// What others may do while I wait. They may move any request but mine.
pub type Call =
  | receive(Delivery)
  | request(Need)
  | reschedule(RequestId, Moment)
  | split(LotId, Quantity)
  | advance

// Once my firm request is fully reserved, it's filled at its due time, whatever else is requested,
// moved, received or split. Each call is made at its time, or at the next change if that's sooner,
// and may be refused.
pub fn promise_is_kept(
  take store: Store,
  request: Request,
  calls: [(Call, Moment)],
) -> ProofOnly<Bool> {
  proved require store.is_settled() and store.has_promised(request)

  claim result

  for (call, time) in calls {
    // Until it's due, the request stays fully reserved.
    invariant store.is_settled() and store.has_promised(request) and store.now() < request.due_at

    _ = store.take_events()
    make(call, edit store, min(time, store.next_change() else time), request) catch _ {}
    if store.now() >= request.due_at {
      return proof_only(store.now() == request.due_at and store.has_just_filled(request))
    }
  }

  // It isn't due yet, and I'll be told to advance in time.
  proof_only(
    store.has_promised(request) and store.next_change() is some(moment) and moment <= request.due_at
  )
}

fn make(call: Call, edit store: Store, now: Moment, promised: Request) {
  proved require store.is_settled() and store.has_promised(promised) and store.has_no_events()
  proved require store.now() < promised.due_at and now <= promised.due_at

  claim store.is_settled() and store.now() <= promised.due_at
  claim if store.now() < promised.due_at {
    store.has_promised(promised)
  } else {
    store.has_just_filled(promised)
  }

  match call {
    :receive(delivery) => _ = store.receive(delivery, now)
    :request(need) => _ = store.request(need, now)
    :reschedule(id, due_at) => if id != promised.id { store.reschedule(id, due_at, now) }
    :split(lot, quantity) => _ = store.split(lot, quantity, now)
    :advance => store.advance(now)
  }

  prove store.follows(promised.id, since: old store)
}
