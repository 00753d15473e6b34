import fefo { Forecast, LotId }
import /test/times { day }
import ./helpers { ask, empty_store, stock }

fn waste(forecast: Forecast) -> List<(LotId, Int)> {
  forecast.waste.map(lot => (lot.id, Int(lot.quantity)))
}

expect empty_store().forecast(day(0)) == Forecast { waste: [], issues: [], unfilled: [] }

test "the forecast names what the known requests leave over" {
  var store = empty_store()
  early = stock(edit store, 5, expires: day(3))
  _ = stock(edit store, 4, expires: day(8), ready: day(4))
  late = stock(edit store, 4, expires: day(9))
  tomorrow = ask(edit store, 2, due: day(1))
  large = ask(edit store, 7, life: 96h)
  hopeless = ask(edit store, 50)

  forecast = store.forecast(day(0))
  expect waste(forecast) == [(early, 3), (late, 1)]
  expect forecast.issues.map(issue => (issue.request.id, issue.at))
    == [(tomorrow, day(1)), (large, day(4))]
  expect forecast.unfilled.map(request => request.id) == [hopeless]
}

test "a held lot is forecast to expire unused" {
  var store = empty_store()
  lot = stock(edit store, 5, expires: day(3))
  store.hold(lot, "audit", day(0))
  _ = ask(edit store, 5)
  expect waste(store.forecast(day(0))) == [(lot, 5)]
}

test "a chance that has passed isn't counted on" {
  var store = empty_store()
  late = stock(edit store, 1, expires: day(4), ready: day(1))
  early = stock(edit store, 1, expires: day(3), ready: day(2))
  _ = ask(edit store, 2)
  expect waste(store.forecast(day(2))) == []
  expect waste(store.forecast(day(5))) == [(early, 1), (late, 1)]
}

test "the forecast leaves out what has already happened, and can't start in the past" {
  var store = empty_store()
  _ = stock(edit store, 5, expires: day(1))
  _ = ask(edit store, 2)
  store.advance(day(1))
  expect store.forecast(day(1)) == Forecast { waste: [], issues: [], unfilled: [] }
  expect store.forecast(day(0)) fails :time_went_backward
  expect store.take_events().size == 2
}

test "a caller who is late can lose a lot that the forecast had going to a request" {
  var store = empty_store()
  _ = stock(edit store, 1, expires: day(3), ready: day(2))
  order = ask(edit store, 1)
  expect waste(store.forecast(day(0))) == []
  store.advance(day(3))
  expect store.totals().written_off == 1 and store.is_waiting(order)
}

test "a microsecond is late enough, if a lot has just the life that's needed when a request is due" {
  var store = empty_store()
  _ = stock(edit store, 1, expires: day(5))
  order = ask(edit store, 1, due: day(2), life: 72h)
  expect waste(store.forecast(day(0))) == []
  store.advance(day(2) + 1us)
  store.advance(day(5))
  expect store.totals().written_off == 1 and store.is_waiting(order)
}
