// Makes the same calls on the store and on the model, and compares them after each one. The same
// calls also make stores whose forecasts are compared with what those stores go on to do.
import fefo {
  Delivery, Event, Forecast, Issue, Lot, LotId, Need, Refusal, Request, RequestId, Store,
}
import random
import ./model { Batch, Exit, Fate, Model, Order, Tag }

// The ranges are small so that times tie, and stock is often just enough.
type Units = Int where 1 <= it <= 6
type Span = Int where 0 <= it <= 5
type Offset = Int where -1 <= it <= 9  // In lengths from the time of the call.
type Pick = Int where 0 <= it <= 5     // Counts back from the newest lot or request.
type Reason = recall | audit

type Call =
  | receive(units: Units, ready: Offset?, expires: Offset, once_open: Span?, hold: Reason?)
  | request(units: Units, life: Span, due: Offset?, is_firm: Bool)
  | cancel(Pick)
  | reschedule(Pick, Offset)
  | hold(Pick, Reason)
  | release(Pick, Reason)
  | open(Pick)
  | split(Pick, Units)
  | discard(Pick, Units)
  | advance

type Delay = Int where -1 <= it <= 3
type Step { delay: Delay, call: Call }

// How the calls' numbers map to real time. The shortest length shows a slip of one microsecond, and
// the uneven one shows any rounding. Two of them run through the epoch, where times change sign.
//
// Calls come at whole lengths, but reserved units get too old a microsecond after one. So where
// there's room, the model has a second tick for that moment.
table Scale    | length: Duration | start: Duration  | grain: Int {
  days         | 24h              | 0s               | 2
  microseconds | 1us              | -5us             | 1
  uneven       | 3_661_001_001us  | -7_000_000_007us | 2
}

fn Scale.moment(self, tick: Int) -> Moment {
  Moment.epoch() + @start + tick.floor_div(@grain) * @length + tick.floor_mod(@grain) * 1us
}

fn Scale.tick(self, moment: Moment) -> Int {
  since_start = moment - @moment(0)
  tick = (since_start / @length) * @grain + (since_start % @length) / 1us
  expect @moment(tick) == moment
  tick
}

fn Scale.ticks(self, duration: Duration) -> Int { @tick(@moment(0) + duration) }

type Pair {
  scale: Scale,
  store: Store,
  model: Model = Model {},
  last_lot: Int = 0,
  last_request: Int = 0,
}

fn Pair.new(scale: Scale) -> Pair { Pair { scale, store: Store.new(scale.moment(0)) } }

fn Pair.call_store(edit self, call: Call, tick: Int) {
  now = @scale.moment(tick)
  match call {
    :receive(units, ready, expires, once_open, hold) => {
      delivery = Delivery {
        quantity: units,
        ready_at: ready.map(offset => now + offset * @scale.length),
        expires_at: now + expires * @scale.length,
        life_after_opening: if once_open is some(life) { life * @scale.length } else { none },
        hold: if hold is some(reason) { reason.name } else { none },
      }

      id = @store.receive(delivery, now)
      expect id == LotId(@last_lot + 1)
    }
    :request(units, life, due, is_firm) => {
      due_at = due.map(offset => now + offset * @scale.length)
      need = Need { amount: units, min_life: life * @scale.length, due_at, is_firm }
      id = @store.request(need, now)
      expect id == RequestId(@last_request + 1)
    }
    :cancel(pick) => @store.cancel(RequestId(@last_request - pick), now)
    :reschedule(pick, due) =>
      @store.reschedule(RequestId(@last_request - pick), now + due * @scale.length, now)
    :hold(pick, reason) => @store.hold(LotId(@last_lot - pick), reason.name, now)
    :release(pick, reason) => @store.release(LotId(@last_lot - pick), reason.name, now)
    :open(pick) => @store.open(LotId(@last_lot - pick), now)
    :split(pick, units) => {
      id = @store.split(LotId(@last_lot - pick), units, now)
      expect id == LotId(@last_lot + 1)
    }
    :discard(pick, units) => @store.discard(LotId(@last_lot - pick), units, now)
    :advance => @store.advance(now)
  }
}

fn Pair.position(self, pick: Pick, tick: Int, units: Int = 1) -> Int {
  position = @model.find(@last_lot - pick, tick) else fail Refusal.not_in_stock
  if @model.batches[position].units < units { fail Refusal.not_enough_in_lot }
  position
}

fn Pair.call_model(edit self, call: Call, tick: Int) {
  if tick < @model.now { fail Refusal.time_went_backward }
  grain = @scale.grain
  match call {
    :receive(units, ready, expires, once_open, hold) => {
      @last_lot += 1
      @model.received += units
      var holds = Set<Text>()
      if hold is some(reason) { holds.add(reason.name) }
      @model.batches.push(Batch {
        id: @last_lot,
        delivery: @last_lot,
        units,
        ready: tick + (ready else 0) * grain,
        expires: tick + expires * grain,
        once_open: once_open.map(life => life * grain),
        holds,
      })
    }
    :request(units, life, due, is_firm) => {
      @last_request += 1
      @model.orders.push(Order {
        id: @last_request,
        units,
        life: life * grain,
        due: tick + max(due else 0, 0) * grain,
        is_firm,
      })
    }
    :cancel(pick) => {
      position = @model.orders.find_where(order => order.id == @last_request - pick)
        else fail Refusal.not_waiting
      _ = @model.orders.remove(position)
    }
    :reschedule(pick, due) => {
      edit moved = @model.orders.first_where(order => order.id == @last_request - pick)
        else fail Refusal.not_waiting
      keeps_due_time = moved.due <= tick and due <= 0
      if not keeps_due_time { moved.due = tick + max(due, 0) * grain }
    }
    :hold(pick, reason) => @model.batches[@position(pick, tick)].holds.add(reason.name)
    :release(pick, reason) => {
      edit batch = @model.batches[@position(pick, tick)]
      if not batch.holds.has(reason.name) { fail Refusal.no_such_hold }
      _ = batch.holds.swap_remove(reason.name)
    }
    :open(pick) => {
      edit batch = @model.batches[@position(pick, tick)]
      if batch.opened is none { batch.opened = tick }
      if batch.once_open is some(life) and tick + life < batch.expires {
        batch.expires = tick + life
      }
    }
    :split(pick, units) => {
      position = @position(pick, tick, units)
      @last_lot += 1
      @model.batches[position].units -= units
      @model.batches.push(Batch { ..@model.batches[position], id: @last_lot, units })
      for tag in @model.untag(position) { @model.tags.push(Tag { ..tag, batch: @last_lot }) }
    }
    :discard(pick, units) => {
      position = @position(pick, tick, units)
      @model.send_out(position, units, :discarded, tick)
      _ = @model.untag(position)
    }
    :advance => {}
  }

  @model.end_of_call(tick)
}

fn Scale.batch_of(self, lot: Lot) -> Batch {
  expect Set.of(lot.holds).size == lot.holds.size
  Batch {
    id: Int(lot.id),
    delivery: Int(lot.delivery),
    units: lot.quantity,
    ready: @tick(lot.ready_at),
    expires: @tick(lot.expires_at),
    once_open: lot.life_after_opening.map(life => @ticks(life)),
    opened: lot.opened_at.map(moment => @tick(moment)),
    holds: Set.of(lot.holds),
  }
}

fn Scale.order_of(self, request: Request) -> Order {
  Order {
    id: Int(request.id),
    units: request.amount,
    life: @ticks(request.min_life),
    due: @tick(request.due_at),
    is_firm: request.is_firm,
  }
}

fn Scale.exit_of(self, lot: Lot, fate: Fate, at: Moment) -> Exit {
  Exit {
    fate,
    batch: Int(lot.id),
    delivery: Int(lot.delivery),
    units: lot.quantity,
    expires: @tick(lot.expires_at),
    tick: @tick(at),
  }
}

fn Scale.exits_of_issue(self, issue: Issue) -> List<Exit> {
  issue.portions.map(lot => @exit_of(lot, :issued_to(Int(issue.request.id)), issue.at))
}

fn Scale.exits_of(self, event: Event) -> List<Exit> {
  match event {
    :issued(issue) => @exits_of_issue(issue)
    :written_off(loss) => [
      @exit_of(loss.lot, if loss.cause is :expired { :expired } else { :discarded }, loss.at),
    ]
  }
}

fn units_of(exits: [Exit], is_issued: Bool) -> Int {
  exits.filter(exit => (exit.fate is :issued_to(_)) == is_issued).sum(exit => exit.units)
}

fn Pair.take_step(edit self, step: Step) {
  tick = @model.now + step.delay * @scale.grain
  earlier_exits = @model.exits.size
  var refused: Refusal? = none, expected: Refusal? = none
  @call_store(step.call, tick) catch refusal { refused = refusal }
  @call_model(step.call, tick) catch refusal { expected = refusal }
  expect refused == expected
  expect @store.take_events().flat_map(event => @scale.exits_of(event))
    == @model.exits[earlier_exits..]
  @compare_state()
  @compare_forecast(@model.now + max(step.delay, 0) * @scale.grain)
}

fn Pair.compare_state(self) {
  expect @store.now() == @scale.moment(@model.now)
  expect @store.next_change() == @model.next_change().map(tick => @scale.moment(tick))
  expect @store.lots().map(lot => @scale.batch_of(lot)) == @model.batches
  expect @store.waiting().map(request => @scale.order_of(request)) == @model.orders
  for id in @last_lot - 6..=@last_lot + 1 {
    expect @store.lot(LotId(id)).map(lot => @scale.batch_of(lot))
      == @model.batches.first_where(batch => batch.id == id)
  }

  for id in @last_request - 6..=@last_request + 1 {
    expect @store.is_waiting(RequestId(id)) == @model.orders.any(order => order.id == id)
  }

  for due in @model.now - 1..=@model.now + 9 * @scale.grain {
    for life in [0, 1, 3] {
      expect @store.free_units(@scale.moment(due), life * @scale.length)
        == @model.free_units(due, life * @scale.grain)
    }
  }

  @compare_bookings()
  totals = @store.totals()
  expect totals.received == @model.received
  expect totals.in_stock == @model.batches.sum(batch => batch.units)
  expect totals.issued == units_of(@model.exits, is_issued: true)
  expect totals.written_off == units_of(@model.exits, is_issued: false)
}

fn Pair.compare_bookings(self) {
  bookings = @store.bookings()
  expect bookings.map(booking => @scale.order_of(booking.request)) == @model.firm_orders()
  for booking in bookings {
    order = @scale.order_of(booking.request)
    expect booking.short == @model.short(order)
    expect booking.portions.map(lot => (Int(lot.id), Int(lot.quantity))) == @model.reserved(order)
    for portion in booking.portions {
      expect @store.lot(portion.id).map(lot => Lot { ..lot, quantity: portion.quantity }) == portion
    }
  }
}

fn Pair.compare_forecast(self, start: Int) {
  forecast = @store.forecast(@scale.moment(start))
  future = @model.played_out(start)
  waste = forecast.waste.map(
    lot => @scale.exit_of(lot, :expired, max(lot.expires_at, @scale.moment(start)))
  )
  expect waste == future.exits.filter(exit => exit.fate is :expired)
  expect forecast.issues.flat_map(issue => @scale.exits_of_issue(issue))
    == future.exits.filter(exit => exit.fate is :issued_to(_))
  expect forecast.unfilled.map(request => @scale.order_of(request)) == future.orders
}

test "the store agrees with the model" (scale: Scale, steps: List<Step>) {
  var pair = Pair.new(scale)
  for step in steps { pair.take_step(step) }
}

fn random_call(edit rng: random.Rng, has_firm: Bool) -> Call {
  units = 1 + rng.below(6)
  pick = rng.below(6)
  reason = Reason.all[rng.below(2)]
  start: Offset? = if rng.below(4) == 0 { none } else { rng.below(5) - 1 }
  once_open: Span? = if rng.below(4) == 0 { none } else { rng.below(6) }
  hold: Reason? = if rng.below(8) == 0 { reason } else { none }
  match rng.below(18) {
    0..=4 => :receive(units, start, rng.below(11) - 1, once_open, hold)
    5..=8 => :request(units, rng.below(6), start, has_firm and rng.below(3) > 0)
    9 => :cancel(pick)
    10 => :hold(pick, reason)
    11 => :release(pick, reason)
    12 => :open(pick)
    13 => :split(pick, units)
    14 => :discard(pick, units)
    15 | 16 => :reschedule(pick, rng.below(7) - 1)
    else => :advance
  }
}

// Generated lists are short, and time runs through them too fast for much stock to build up.
test "the store agrees with the model over long, busy runs" {
  has_firm = each(false, true)
  var rng = random.new(each(0..20)), pair = Pair.new(each(Scale.all))
  for _ in 0..300 {
    delay = if rng.below(6) == 0 { 1 + rng.below(3) } else { 0 }
    pair.take_step(Step { delay, call: random_call(edit rng, has_firm) })
  }

  expect pair.store.totals().issued > 0 and pair.store.totals().written_off > 0
}

// In those runs, overdue firm requests pile up and take each delivery. Here there's more stock, and
// requests are for later and get canceled, so several share a lot when it's changed.
test "the store agrees with the model when firm requests share lots" {
  var rng = random.new(each(0..20)), pair = Pair.new(each(Scale.all)), shared = 0
  for step in 0..200 {
    if step % 25 == 0 { pair = Pair.new(pair.scale) }
    call: Call = match rng.below(6) {
      0 => :receive(6, rng.below(4), 5 + rng.below(5), rng.below(6), none)
      1 | 2 => :request(1 + rng.below(3), rng.below(4), 1 + rng.below(5), true)
      3 => :split(rng.below(2), 1 + rng.below(6))
      else => random_call(edit rng, has_firm: true)
    }

    pair.take_step(Step { delay: rng.below(6) / 5, call })
    tags = pair.model.tags
    if tags.any(a => tags.any(b => a.batch == b.batch and a.order != b.order)) { shared += 1 }
  }

  expect shared >= 20
}

// Here a third of the calls are moves, most of them at the same moment as the call before.
test "the store agrees with the model when requests are often moved" {
  var rng = random.new(each(0..20)), pair = Pair.new(each(Scale.all)), filled = 0, retagged = 0
  for step in 0..300 {
    if step % 25 == 0 { pair = Pair.new(pair.scale) }
    call: Call = match rng.below(6) {
      0 => :receive(6, rng.below(4) - 1, 4 + rng.below(6), none, none)
      1 | 2 => :request(1 + rng.below(5), rng.below(4), rng.below(6), rng.below(2) == 0)
      3 | 4 => :reschedule(rng.below(5), rng.below(2) * rng.below(10))
      else => random_call(edit rng, has_firm: true)
    }

    before = pair.model
    pair.take_step(Step { delay: rng.below(8) / 7, call })
    if call is not :reschedule(_, _) or pair.model.now != before.now { continue }
    if pair.model.orders.size < before.orders.size {
      filled += 1
    } else if pair.model.tags != before.tags {
      retagged += 1
    }
  }

  expect filled > 0 and retagged > 0
}

// Ways to call `advance` on time. `:at_every_tick` doesn't rely on `next_change`.
type Pace = at_each_change | just_before_too | at_every_tick

// Returns the time of the next call, or none if there's nothing left to wait for.
fn Pair.next_call(self, pace: Pace) -> Moment? {
  now = @store.now()
  match pace {
    :at_each_change => @store.next_change()
    :just_before_too =>
      @store.next_change().map(change => if change - 1us > now { change - 1us } else { change })
    :at_every_tick => if @store.lots().is_empty() {
      none
    } else {
      @scale.moment(@scale.tick(now) + 1)
    }
  }
}

// Does nothing new from `start` on, and returns what came of that.
fn Pair.live_on(edit self, start: Moment, pace: Pace) -> Forecast {
  _ = @store.take_events()
  var outcome = Forecast { waste: [], issues: [], unfilled: [] }, next: Moment? = start
  while next is some(now) {
    @store.advance(now)
    for event in @store.take_events() {
      match event {
        :issued(issue) => outcome.issues.push(issue)
        :written_off(loss) => {
          expect loss.cause == :expired and loss.at == max(loss.lot.expires_at, start)
          outcome.waste.push(loss.lot)
        }
      }
    }

    next = @next_call(pace)
  }

  expect @store.totals().in_stock == 0
  Forecast { ..outcome, unfilled: @store.waiting() }
}

// The steps leave their events in the store, where the forecast has to ignore them.
fn check_forecast(scale: Scale, steps: [Step], wait: Span) -> Forecast {
  var pair = Pair.new(scale)
  for step in steps {
    tick = pair.model.now + step.delay * scale.grain
    pair.call_store(step.call, tick) catch _ {}
    pair.call_model(step.call, tick) catch _ {}
  }

  start = pair.store.now() + wait * scale.length
  forecast = pair.store.forecast(start)
  for pace in Pace.all {
    var future = copy pair
    expect future.live_on(start, pace) == forecast
  }

  forecast
}

test "the store goes on to do what it forecast" (scale: Scale, steps: List<Step>, wait: Span) {
  _ = check_forecast(scale, steps, wait)
}

test "a busy store goes on to do what it forecast" {
  scale = each(Scale.all)
  has_firm = each(false, true)
  var rng = random.new(1), mixed_forecasts = 0
  for _ in 0..100 {
    steps = List.filled_by(45, _ => Step {
      delay: rng.below(12) / 11,
      call: random_call(edit rng, has_firm),
    })

    forecast = check_forecast(scale, steps, wait: rng.below(3))
    if [forecast.waste.size, forecast.issues.size, forecast.unfilled.size].all(size => size > 0) {
      mixed_forecasts += 1
    }
  }

  expect mixed_forecasts >= 50
}
