// Makes the same calls on the store and on the model, and compares them after each one.
import fefo { Delivery, Event, Issue, Lot, LotId, Need, Refusal, RequestId, Store }
import random
import ./helpers { day, empty_store }
import ./model { Batch, Exit, Fate, Model, Order }

// The ranges are small so that times tie, and stock is often just enough.
type Units = Int where 1 <= it <= 6
type Days = Int where 0 <= it <= 5
type Offset = Int where -1 <= it <= 9  // In days from the time of the call.
type Pick = Int where 0 <= it <= 5     // Counts back from the newest lot or request.
type Reason = recall | audit

type Call =
  | receive(units: Units, ready: Offset, expires: Offset, once_open: Days?, hold: Reason?)
  | request(units: Units, life: Days, due: Offset)
  | cancel(Pick)
  | hold(Pick, Reason)
  | release(Pick, Reason)
  | open(Pick)
  | split(Pick, Units)
  | discard(Pick, Units)
  | advance

type Delay = Int where -1 <= it <= 3
type Step { delay: Delay, call: Call }

type Pair { store: Store, model: Model = Model {}, last_lot: Int = 0, last_request: Int = 0 }

fn Pair.call_store(edit self, call: Call, today: Int) {
  now = day(today)
  match call {
    :receive(units, ready, expires, once_open, hold) => {
      delivery = Delivery {
        quantity: units,
        ready_at: day(today + ready),
        expires_at: day(today + expires),
        life_after_opening: if once_open is some(days) { days * 24h } else { none },
        hold: if hold is some(reason) { reason.name } else { none },
      }

      id = @store.receive(delivery, now)
      expect id == LotId(@last_lot + 1)
    }
    :request(units, life, due) => {
      need = Need { amount: units, min_life: life * 24h, due_at: day(today + due) }
      id = @store.request(need, now)
      expect id == RequestId(@last_request + 1)
    }
    :cancel(pick) => @store.cancel(RequestId(@last_request - pick), now)
    :hold(pick, reason) => @store.hold(LotId(@last_lot - pick), reason.name, now)
    :release(pick, reason) => @store.release(LotId(@last_lot - pick), reason.name, now)
    :open(pick) => @store.open(LotId(@last_lot - pick), now)
    :split(pick, units) => {
      id = @store.split(LotId(@last_lot - pick), units, now)
      expect id == LotId(@last_lot + 1)
    }
    :discard(pick, units) => @store.discard(LotId(@last_lot - pick), units, now)
    :advance => @store.advance(now)
  }
}

fn Pair.position(self, pick: Pick, today: Int, units: Int = 1) -> Int {
  position = @model.find(@last_lot - pick, today) else fail Refusal.not_in_stock
  if @model.batches[position].units < units { fail Refusal.not_enough_in_lot }
  position
}

fn Pair.call_model(edit self, call: Call, today: Int) {
  if today < @model.today { fail Refusal.time_went_backward }
  match call {
    :receive(units, ready, expires, once_open, hold) => {
      @last_lot += 1
      @model.received += units
      var holds = Set<Text>()
      if hold is some(reason) { holds.add(reason.name) }
      @model.batches.push(Batch {
        id: @last_lot,
        units,
        ready: today + ready,
        expires: today + expires,
        once_open,
        holds,
      })
    }
    :request(units, life, due) => {
      @last_request += 1
      @model.orders.push(Order { id: @last_request, units, life, due: today + max(due, 0) })
    }
    :cancel(pick) => {
      position = @model.orders.find_where(order => order.id == @last_request - pick)
        else fail Refusal.not_waiting
      _ = @model.orders.remove(position)
    }
    :hold(pick, reason) => @model.batches[@position(pick, today)].holds.add(reason.name)
    :release(pick, reason) => {
      edit batch = @model.batches[@position(pick, today)]
      if not batch.holds.has(reason.name) { fail Refusal.no_such_hold }
      _ = batch.holds.swap_remove(reason.name)
    }
    :open(pick) => {
      edit batch = @model.batches[@position(pick, today)]
      if batch.once_open is some(days) and today + days < batch.expires {
        batch.expires = today + days
      }
    }
    :split(pick, units) => {
      position = @position(pick, today, units)
      @last_lot += 1
      @model.batches[position].units -= units
      @model.batches.push(Batch { ..@model.batches[position], id: @last_lot, units })
    }
    :discard(pick, units) =>
      @model.send_out(@position(pick, today, units), units, :discarded, today)
    :advance => {}
  }

  @model.end_of_call(today)
}

fn days_to(moment: Moment) -> Int { (moment - day(0)) / 24h }

fn exit_of(lot: Lot, fate: Fate, at: Moment) -> Exit {
  Exit {
    fate,
    batch: Int(lot.id),
    units: lot.quantity,
    expires: days_to(lot.expires_at),
    day: days_to(at),
  }
}

fn exits_of_issue(issue: Issue) -> List<Exit> {
  issue.portions.map(lot => exit_of(lot, :issued_to(Int(issue.request.id)), issue.at))
}

fn exits_of(event: Event) -> List<Exit> {
  match event {
    :issued(issue) => exits_of_issue(issue)
    :written_off(loss) => [
      exit_of(loss.lot, if loss.cause is :expired { :expired } else { :discarded }, loss.at),
    ]
  }
}

fn units_of(exits: [Exit], is_issued: Bool) -> Int {
  exits.filter(exit => (exit.fate is :issued_to(_)) == is_issued).sum(exit => exit.units)
}

fn Pair.take_step(edit self, step: Step) {
  today = @model.today + step.delay
  earlier_exits = @model.exits.size
  var refused: Refusal? = none, expected: Refusal? = none
  @call_store(step.call, today) catch refusal { refused = refusal }
  @call_model(step.call, today) catch refusal { expected = refusal }
  expect refused == expected
  expect @store.take_events().flat_map(event => exits_of(event)) == @model.exits[earlier_exits..]
  @compare_state()
  @compare_forecast(@model.today + max(step.delay, 0))
}

fn Pair.compare_state(self) {
  expect @store.now() == day(@model.today)
  expect @store.lots()
      .map(lot => (Int(lot.id), Int(lot.quantity), days_to(lot.expires_at), Set.of(lot.holds)))
    == @model.batches.map(batch => (batch.id, batch.units, batch.expires, batch.holds))
  expect @store.waiting().map(request => Int(request.id)) == @model.orders.map(order => order.id)
  totals = @store.totals()
  expect totals.received == @model.received
  expect totals.in_stock == @model.batches.sum(batch => batch.units)
  expect totals.issued == units_of(@model.exits, is_issued: true)
  expect totals.written_off == units_of(@model.exits, is_issued: false)
}

fn Pair.compare_forecast(self, from_day: Int) {
  forecast = @store.forecast(day(from_day))
  future = @model.played_out(from_day)
  expect forecast.waste.map(lot => (Int(lot.id), Int(lot.quantity)))
    == future.exits.filter(exit => exit.fate is :expired).map(exit => (exit.batch, exit.units))
  expect forecast.issues.flat_map(issue => exits_of_issue(issue))
    == future.exits.filter(exit => exit.fate is :issued_to(_))
  expect forecast.unfilled.map(request => Int(request.id)) == future.orders.map(order => order.id)
}

test "the store agrees with the model" (steps: List<Step>) {
  var pair = Pair { store: empty_store() }
  for step in steps { pair.take_step(step) }
}

fn random_call(edit rng: random.Rng) -> Call {
  units = 1 + rng.below(6)
  pick = rng.below(6)
  reason = Reason.all[rng.below(2)]
  match rng.below(16) {
    0..=4 => :receive(units, rng.below(5) - 1, rng.below(11) - 1, rng.below(6), none)
    5..=8 => :request(units, rng.below(6), rng.below(5) - 1)
    9 => :cancel(pick)
    10 => :hold(pick, reason)
    11 => :release(pick, reason)
    12 => :open(pick)
    13 => :split(pick, units)
    14 => :discard(pick, units)
    else => :advance
  }
}

// Generated lists are short, and time runs through them too fast for much stock to build up.
test "the store agrees with the model over long, busy runs" {
  var rng = random.new(each(0..20)), pair = Pair { store: empty_store() }
  for _ in 0..300 {
    delay = if rng.below(6) == 0 { 1 + rng.below(3) } else { 0 }
    pair.take_step(Step { delay, call: random_call(edit rng) })
  }

  expect pair.store.totals().issued > 0 and pair.store.totals().written_off > 0
}
