// A slow, plain version of the store, written from the rules. It counts time in ticks, which a
// test can make any length, and shares no code with the package.

pub data Batch {
  id: Int,
  delivery: Int,
  units: Int,
  ready: Int,
  expires: Int,
  once_open: Int?,
  opened: Int? = none,
  holds: Set<Text>,
}

pub data Order { id: Int, units: Int, life: Int, due: Int, is_firm: Bool = false }

// One reserved unit.
pub data Tag { order: Int, batch: Int }

// Units that left a batch.
pub type Fate = issued_to(Int) | expired | discarded
pub data Exit { fate: Fate, batch: Int, delivery: Int, units: Int, expires: Int, tick: Int }

pub data Model {
  now: Int = 0,
  batches: List<Batch> = [],
  orders: List<Order> = [],
  tags: List<Tag> = [],
  exits: List<Exit> = [],
  received: Int = 0,
}

// Returns the position of a batch that's still good at the given tick.
pub fn Model.find(self, id: Int, tick: Int) -> Int? {
  @batches.find_where(batch => batch.id == id and tick < batch.expires)
}

pub fn Model.send_out(edit self, position: Int, units: Int, fate: Fate, tick: Int) {
  edit batch = @batches[position]
  batch.units -= units
  @exits.push(Exit {
    fate,
    batch: batch.id,
    delivery: batch.delivery,
    units,
    expires: batch.expires,
    tick,
  })
}

fn Batch.is_good_for(self, order: Order, tick: Int) -> Bool {
  @units > 0 and @holds.is_empty() and @ready <= tick and @expires - tick >= max(order.life, 1)
}

fn Model.free_in(self, batch: Batch) -> Int {
  batch.units - @tags.count(tag => tag.batch == batch.id)
}

// The free units of a batch, if it suits the order at its due time, or now if that's later.
fn Model.free_for(self, order: Order, batch: Batch) -> Int {
  if batch.is_good_for(order, max(order.due, @now)) { @free_in(batch) } else { 0 }
}

pub fn Model.free_units(self, due: Int, life: Int) -> Int {
  @batches.sum(batch => @free_for(Order { id: 0, units: 1, life, due }, batch))
}

pub fn Model.short(self, order: Order) -> Int {
  order.units - @tags.count(tag => tag.order == order.id)
}

// Returns the id of each batch that an order has units of, and how many.
pub fn Model.reserved(self, order: Order) -> List<(Int, Int)> {
  @batches
    .map(batch => (batch.id, @tags.count(tag => tag == Tag { order: order.id, batch: batch.id })))
    .filter(((_, units)) => units > 0)
}

pub fn Model.firm_orders(self) -> List<Order> {
  @orders.filter(order => order.is_firm).sorted_by(order => order.id)
}

// After a batch has lost units, takes off the tags that it has too many of, and returns them.
pub fn Model.untag(edit self, position: Int) -> List<Tag> {
  batch = @batches[position]
  var removed = List<Tag>()
  @tags.sort_by(tag => tag.order)
  while @free_in(batch) < 0 {
    last = @tags.find_last_where(tag => tag.batch == batch.id) else panic("it has too many")
    removed.push(@tags.remove(last))
  }

  removed
}

fn Model.still_suits(self, tag: Tag, tick: Int) -> Bool {
  order = @orders.first_where(order => order.id == tag.order) else return false
  @batches.any(batch => batch.id == tag.batch and batch.is_good_for(order, max(order.due, tick)))
}

fn Model.serve_firm(edit self, order: Order) {
  for batch in copy @batches {
    while @short(order) > 0 and @free_for(order, batch) > 0 {
      @tags.push(Tag { order: order.id, batch: batch.id })
    }
  }

  if order.due > @now or @short(order) > 0 { return }
  for (id, units) in @reserved(order) {
    @send_out(@find(id, @now) else panic("it's in stock"), units, :issued_to(order.id), @now)
  }

  @tags.retain(tag => tag.order != order.id)
  @orders.retain(other => other.id != order.id)
}

fn Model.serve_ordinary(edit self, order: Order) {
  if order.due > @now or @free_units(order.due, order.life) < order.units { return }
  var left = order.units
  for position, batch in copy @batches {
    units = min(left, @free_for(order, batch))
    if units > 0 { @send_out(position, units, :issued_to(order.id), @now) }
    left -= units
  }

  @orders.retain(other => other.id != order.id)
}

pub fn Model.end_of_call(edit self, tick: Int) {
  @now = tick
  @batches.sort_by(batch => (batch.expires, batch.id))
  @orders.sort_by(order => (order.due, order.id))
  for position, batch in copy @batches {
    if batch.expires <= tick and batch.units > 0 {
      @send_out(position, batch.units, :expired, tick)
    }
  }

  @tags = @tags.filter(tag => @still_suits(tag, tick))
  for order in @firm_orders() { @serve_firm(order) }
  for order in @orders.filter(order => not order.is_firm) { @serve_ordinary(order) }
  @batches.retain(batch => batch.units > 0)
}

// Returns the model as it will be once nothing is left, by living through every tick.
pub fn Model.played_out(self, start: Int) -> Model {
  var future = Model { ..self, exits: [] }
  future.end_of_call(start)
  while not future.batches.is_empty() { future.end_of_call(future.now + 1) }
  future
}

// For each batch, whether it has expired and whether it's usable, for each order, whether it's
// due, and for each reserved unit, whether it suits.
fn Model.conditions(self, tick: Int) -> List<Bool> {
  @batches.map(batch => batch.expires <= tick)
    + @batches.map(batch => batch.holds.is_empty() and batch.ready <= tick < batch.expires)
    + @orders.map(order => order.due <= tick)
    + @tags.map(tag => @still_suits(tag, tick))
}

// Tries each tick in turn, up to the last one that any batch or order names.
pub fn Model.next_change(self) -> Int? {
  last = try (@batches.map(batch => batch.expires) + @orders.map(order => order.due)).max()
  for tick in @now + 1..=last {
    if @conditions(tick) != @conditions(@now) { return tick }
  }

  none
}
