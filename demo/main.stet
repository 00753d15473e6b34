// A week of cream in a bakery.
import fefo { Delivery, Lot, Need, Store }

fn day(n: Int) -> Moment { Moment.epoch() + n * 24h }

fn day_of(moment: Moment) -> Text { "day {(moment - day(0)) / 24h}" }

fn describe(lot: Lot) -> Text {
  "{lot.quantity} of lot {lot.id} (expires {day_of(lot.expires_at)})"
}

fn print_events(edit cream: Store) {
  for event in cream.take_events() {
    Console.print(match event {
      :issued(issue) => "{day_of(issue.at)}: request {issue.request.id} gets {issue.portions.map(describe).join(" and ")}"
      :written_off(loss) => "{day_of(loss.at)}: {loss.cause.name}: {describe(loss.lot)}"
    })
  }
}

// A real program would sleep until each of these moments.
fn wait_until(edit cream: Store, end: Moment) {
  while cream.next_change() is some(moment) and moment < end { cream.advance(moment) }
  cream.advance(end)
  print_events(edit cream)
}

fn print_forecast(cream: Store) {
  waste = cream.forecast(cream.now()).waste
  Console.print("{day_of(cream.now())}: forecast to spoil: {waste.map(describe).join(" and ")}")
}

fn main() {
  var cream = Store.new(day(0))
  fresh = cream.receive(Delivery { quantity: 6, expires_at: day(4) }, day(0))
  sealed =
    cream.receive(Delivery { quantity: 10, expires_at: day(30), life_after_opening: 48h }, day(0))
  _ = cream.receive(Delivery { quantity: 4, ready_at: day(3), expires_at: day(8) }, day(0))

  // Today's scones can take anything, but the wedding cake has to keep for three days.
  _ = cream.request(Need { amount: 2 }, day(0))
  _ = cream.request(Need { amount: 12, min_life: 72h, due_at: day(2) }, day(0))
  print_events(edit cream)
  print_forecast(cream)

  // While the fresh cream is being checked, a carton of the sealed cream is opened.
  wait_until(edit cream, day(1))
  cream.hold(fresh, "smells odd", day(1))
  carton = cream.split(sealed, 2, day(1))
  cream.open(carton, day(1))
  _ = cream.request(Need { amount: 1 }, day(1))

  wait_until(edit cream, day(2))
  cream.release(fresh, "smells odd", day(2))
  print_forecast(cream)

  wait_until(edit cream, day(7))
  totals = cream.totals()
  Console.print(
    "received {totals.received} = in stock {totals.in_stock} + issued {totals.issued} + written off {totals.written_off}"
  )
}
