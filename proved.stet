// Rules that span several calls. Each function here makes the calls as a user would, and claims
// that the rule held. Nothing runs them.
import ./fefo { Event, Store }
import ./src/future { issues_in, waste_in }

// If all that I do is call `advance` on time, what happens is what was forecast. I call it at
// `start`, and then at each of `times`, or at the next change if that's sooner.
pub fn forecast_comes_true(take store: Store, start: Moment, times: [Moment]) -> ProofOnly<Bool> {
  proved require store.is_settled() and start >= store.now()

  claim succeeds and result

  forecast = store.forecast(start)
  _ = store.take_events()
  store.advance(start)
  spec expected = store.all_events()
  prove forecast.waste == waste_in(expected) and forecast.issues == issues_in(expected)
  var seen: List<Event> = store.take_events()
  for time in times {
    invariant store.is_settled() and seen + store.all_events() == expected
    invariant if store.next_change() is none { seen == expected }

    store.advance(max(store.now(), min(time, store.next_change() else time)))
    seen.append(store.take_events())
  }

  is_over = store.next_change() is none
  proof_only(
    waste_in(seen).is_prefix_of(forecast.waste)
      and issues_in(seen).is_prefix_of(forecast.issues)
      and if is_over {
        waste_in(seen) == forecast.waste
          and issues_in(seen) == forecast.issues
          and store.totals().in_stock == 0
      }
  )
}
