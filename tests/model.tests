// A slow, plain version of the store, written from the rules. It counts time in ticks, which a
// test can make any length, and shares no code with the package.

pub data Batch {
  id: Int,
  units: Int,
  ready: Int,
  expires: Int,
  once_open: Int?,
  opened: Int? = none,
  holds: Set<Text>,
}

pub data Order { id: Int, units: Int, life: Int, due: Int }

// Units that left a batch.
pub type Fate = issued_to(Int) | expired | discarded
pub data Exit { fate: Fate, batch: Int, units: Int, expires: Int, tick: Int }

pub data Model {
  now: Int = 0,
  batches: List<Batch> = [],
  orders: List<Order> = [],
  exits: List<Exit> = [],
  received: Int = 0,
}

// Returns the position of a batch that's still good at the given tick.
pub fn Model.find(self, id: Int, tick: Int) -> Int? {
  @batches.find_where(batch => batch.id == id and tick < batch.expires)
}

pub fn Model.send_out(edit self, position: Int, units: Int, fate: Fate, tick: Int) {
  edit batch = @batches[position]
  batch.units -= units
  @exits.push(Exit { fate, batch: batch.id, units, expires: batch.expires, tick })
}

fn Batch.is_good_for(self, order: Order, tick: Int) -> Bool {
  @units > 0 and @holds.is_empty() and @ready <= tick and @expires - tick >= max(order.life, 1)
}

pub fn Model.free_units(self, due: Int, life: Int) -> Int {
  order = Order { id: 0, units: 1, life, due }
  @batches.filter(batch => batch.is_good_for(order, max(due, @now))).sum(batch => batch.units)
}

pub fn Model.end_of_call(edit self, tick: Int) {
  @now = tick
  @batches.sort_by(batch => (batch.expires, batch.id))
  @orders.sort_by(order => (order.due, order.id))
  for position, batch in copy @batches {
    if batch.expires <= tick and batch.units > 0 {
      @send_out(position, batch.units, :expired, tick)
    }
  }

  for order in copy @orders {
    good_units = @batches.filter(batch => batch.is_good_for(order, tick)).sum(batch => batch.units)
    if order.due > tick or good_units < order.units { continue }
    var left = order.units
    for position, batch in copy @batches {
      if left > 0 and batch.is_good_for(order, tick) {
        units = min(left, batch.units)
        @send_out(position, units, :issued_to(order.id), tick)
        left -= units
      }
    }

    @orders.retain(other => other.id != order.id)
  }

  @batches.retain(batch => batch.units > 0)
}

// Returns the model as it will be once nothing is left, by living through every tick.
pub fn Model.played_out(self, start: Int) -> Model {
  var future = Model { ..self, exits: [] }
  future.end_of_call(start)
  while not future.batches.is_empty() { future.end_of_call(future.now + 1) }
  future
}

// For each batch, whether it has expired and whether it's usable, and for each order, whether it's
// due.
fn Model.conditions(self, tick: Int) -> List<Bool> {
  @batches.map(batch => batch.expires <= tick)
    + @batches.map(batch => batch.holds.is_empty() and batch.ready <= tick < batch.expires)
    + @orders.map(order => order.due <= tick)
}

// Tries each tick in turn, up to the last one that any batch or order names.
pub fn Model.next_change(self) -> Int? {
  last = try (@batches.map(batch => batch.expires) + @orders.map(order => order.due)).max()
  for tick in @now + 1..=last {
    if @conditions(tick) != @conditions(@now) { return tick }
  }

  none
}
