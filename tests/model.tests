// A slow, plain version of the store, written from the rules. It counts time in whole days, and
// shares no code with the package.

pub data Batch { id: Int, units: Int, ready: Int, expires: Int, once_open: Int?, holds: Set<Text> }

pub data Order { id: Int, units: Int, life: Int, due: Int }

// Units that left a batch.
pub type Fate = issued_to(Int) | expired | discarded
pub data Exit { fate: Fate, batch: Int, units: Int, expires: Int, day: Int }

pub data Model {
  today: Int = 0,
  batches: List<Batch> = [],
  orders: List<Order> = [],
  exits: List<Exit> = [],
  received: Int = 0,
}

// Returns the position of a batch that's still good on the given day.
pub fn Model.find(self, id: Int, day: Int) -> Int? {
  @batches.find_where(batch => batch.id == id and day < batch.expires)
}

pub fn Model.send_out(edit self, position: Int, units: Int, fate: Fate, day: Int) {
  edit batch = @batches[position]
  batch.units -= units
  @exits.push(Exit { fate, batch: batch.id, units, expires: batch.expires, day })
}

fn Batch.is_good_for(self, order: Order, day: Int) -> Bool {
  @units > 0 and @holds.is_empty() and @ready <= day and @expires - day >= max(order.life, 1)
}

pub fn Model.end_of_call(edit self, day: Int) {
  @today = day
  @batches.sort_by(batch => (batch.expires, batch.id))
  @orders.sort_by(order => (order.due, order.id))
  for position, batch in copy @batches {
    if batch.expires <= day and batch.units > 0 { @send_out(position, batch.units, :expired, day) }
  }

  for order in copy @orders {
    good_units = @batches.filter(batch => batch.is_good_for(order, day)).sum(batch => batch.units)
    if order.due > day or good_units < order.units { continue }
    var left = order.units
    for position, batch in copy @batches {
      if left > 0 and batch.is_good_for(order, day) {
        units = min(left, batch.units)
        @send_out(position, units, :issued_to(order.id), day)
        left -= units
      }
    }

    @orders.retain(other => other.id != order.id)
  }

  @batches.retain(batch => batch.units > 0)
}

// Returns the model as it will be once nothing is left, by living through every day.
pub fn Model.played_out(self, from_day: Int) -> Model {
  var future = Model { ..self, exits: [] }
  future.end_of_call(from_day)
  while not future.batches.is_empty() { future.end_of_call(future.today + 1) }
  future
}
