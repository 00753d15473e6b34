// An index of lots that may be unripe. It finds the first to expire of those that will be ripe and
// still good at a given time, without visiting the others.
//
// It's a search tree in which each node knows the soonest that any of its lots ripens. It forks
// where the bits of two keys first differ, so it needs no balancing.
import ./lots { LotId }
import ./tally { distance }

// A lot's expiry. Its id breaks ties.
type Key = (Moment, LotId)

// The highest bit in which two keys differ, with the expiry's bits above the id's.
fn gap(a: Key, b: Key) -> Int {
  if a.0 != b.0 { 64 + distance(a.0, b.0) } else { u64.wrap(Int(a.1) ^ Int(b.1)).bit_width() }
}

// Without halves, it has just the one lot, or none.
pub type Ripening {
  pub readonly is_empty: Bool = false,
  first: Key,
  last: Key,
  ready_at: Moment,  // The soonest that any of its lots is ripe.
  halves: Box<(Ripening, Ripening)>? = none,
}
  claim @first <= @last
  claim if @halves is some((low, high)) {
    not (@is_empty or low.is_empty or high.is_empty)
      and low.last < high.first
      and @first == low.first
      and @last == high.last
      and @ready_at == min(low.ready_at, high.ready_at)
  } else {
    @first == @last
  }

pub fn Ripening.new() -> Ripening {
  claim result.is_empty

  unused = (Moment.epoch(), LotId(0))
  Ripening { is_empty: true, first: unused, last: unused, ready_at: Moment.epoch() }
}

// Returns the first lot that's ripe by `time`, and expires at `start` or later.
pub fn Ripening.find(self, time: Moment, start: Moment) -> Key? {
  claim if result is some(key) { @has_ripe_by(time, key) and key.0 >= start }
  claim every key: Key {
    if @has_ripe_by(time, key) and key.0 >= start { result is some(found) and found <= key }
  }

  if @is_empty or @ready_at > time or @last.0 < start { return none }
  some((low, high)) = @halves else return @first
  low.find(time, start) else high.find(time, start)
}

pub fn Ripening.add(edit self, key: Key, ready_at: Moment) {
  proved require @ready_at_of(key) is none

  claim @ready_at_of(key) == ready_at and @differs_only_in(key, old self)
  claim not @is_empty
    and @ready_at == if old @is_empty { ready_at } else { min(old @ready_at, ready_at) }
  claim if old @is_empty {
    @first == key and @last == key
  } else {
    @first == min_key(old @first, key) and @last == max_key(old @last, key)
  }

  is_outside = key < @first or key > @last
  if @is_empty {
    self = Ripening { first: key, last: key, ready_at }
  } else if @halves is none or (is_outside and gap(key, @first) > gap(@first, @last)) {
    rest = replace(edit self, Ripening.new())
    lot = Ripening { first: key, last: key, ready_at }
    self = if key < rest.first { joined(lot, rest) } else { joined(rest, lot) }
  } else if edit @halves is some((low, high)) {
    is_low = key < low.last or (key < high.first and gap(key, low.last) < gap(key, high.first))
    if is_low { low.add(key, ready_at) } else { high.add(key, ready_at) }
    @first = low.first
    @last = high.last
    @ready_at = min(@ready_at, ready_at)
  }
}

// Takes out a lot, if it's here.
pub fn Ripening.remove(edit self, key: Key) {
  claim @ready_at_of(key) is none and @differs_only_in(key, old self)
  claim @first >= old @first and @last <= old @last

  if key < @first or key > @last { return }
  some((low, high)) = edit @halves else {
    @is_empty = true
    return
  }

  if key <= low.last { low.remove(key) } else { high.remove(key) }
  if low.is_empty {
    self = replace(edit high, Ripening.new())
  } else if high.is_empty {
    self = replace(edit low, Ripening.new())
  } else {
    @first = low.first
    @last = high.last
    @ready_at = min(low.ready_at, high.ready_at)
  }
}

fn joined(take low: Ripening, take high: Ripening) -> Ripening {
  proved require not low.is_empty and not high.is_empty and low.last < high.first

  Ripening {
    first: low.first,
    last: high.last,
    ready_at: min(low.ready_at, high.ready_at),
    halves: Box.of((low, high)),
  }
}

// The claims above are written in terms of these definitions.

// When a lot ripens, or none if it isn't in the index.
pub spec fn Ripening.ready_at_of(self, key: Key) -> Moment? {
  claim if result is some(ready_at) {
    not @is_empty and @first <= key <= @last and ready_at >= @ready_at
  }

  claim if not @is_empty and (key == @first or key == @last) { result is not none }

  if @is_empty { return none }
  (low, high) = @halves else return if key == @first { @ready_at } else { none }
  low.ready_at_of(key) else high.ready_at_of(key)
}

pub spec fn Ripening.has_ripe_by(self, time: Moment, key: Key) -> Bool {
  @ready_at_of(key) is some(ready_at) and ready_at <= time
}

pub spec fn Ripening.differs_only_in(self, key: Key, before: Ripening) -> Bool {
  every other: Key {
    other == key or @ready_at_of(other) == before.ready_at_of(other)
  }
}

spec fn min_key(a: Key, b: Key) -> Key {
  if a < b { a } else { b }
}

spec fn max_key(a: Key, b: Key) -> Key {
  if a < b { b } else { a }
}
