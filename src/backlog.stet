// The ordinary requests that have been tried, and found too little. It finds the first that new
// stock can fill, without trying the others one by one.
//
// It's a search tree that keeps requests with similar terms together, whatever their turns, so that
// one count of the stock rules out a whole branch. Like Ripening, it forks where the bits of two
// keys first differ.
import ./lots { Life }
import ./requests { Request, RequestId, Turn }
import ./shelf { Shelf }

// A request's terms. Its id breaks ties.
type Key = (u64, RequestId)

// The bits of the amount alternate with those of the life, so a branch is narrow in both. They're
// taken from floats, whose bits go by ratio, so neither term counts for more because of its unit.
// Only speed depends on this.
fn key_of(request: Request) -> Key {
  (amount, life) = (F32(request.amount).bits(), F32(request.min_life.micros()).bits())
  ((spaced_out(amount) <<% 1) | spaced_out(life), request.id)
}

// Puts a 0 above each bit.
fn spaced_out(bits: u32) -> u64 {
  var spaced = u64(bits)
  spaced = (spaced | (spaced <<% 16)) & 0x0000_ffff_0000_ffff
  spaced = (spaced | (spaced <<% 8)) & 0x00ff_00ff_00ff_00ff
  spaced = (spaced | (spaced <<% 4)) & 0x0f0f_0f0f_0f0f_0f0f
  spaced = (spaced | (spaced <<% 2)) & 0x3333_3333_3333_3333
  (spaced | (spaced <<% 1)) & 0x5555_5555_5555_5555
}

// The highest bit in which two keys differ, with the terms' bits above the id's.
fn gap(a: Key, b: Key) -> Int {
  if a.0 != b.0 { 64 + (a.0 ^ b.0).bit_width() } else { u64.wrap(Int(a.1) ^ Int(b.1)).bit_width() }
}

// Without halves, it has just the one request, or none.
pub type Backlog {
  pub readonly is_empty: Bool = false,
  first: Key,
  last: Key,
  least: Request,  // The least amount, the least life and the first turn of any of its requests.
  halves: Box<(Backlog, Backlog)>? = none,
}
  claim @first <= @last
  claim if @halves is some((low, high)) {
    not (@is_empty or low.is_empty or high.is_empty)
      and low.last < high.first
      and @first == low.first
      and @last == high.last
      and @least == least_of(low.least, high.least)
  } else {
    @first == @last and @first == key_of(@least)
  }

fn least_of(a: Request, b: Request) -> Request {
  (due_at, id) = if a.turn() < b.turn() { a.turn() } else { b.turn() }
  Request { id, amount: min(a.amount, b.amount), min_life: min(a.min_life, b.min_life), due_at }
}

pub fn Backlog.new() -> Backlog {
  claim result.is_empty

  unused = Request { id: RequestId(0), amount: 1, min_life: 0s, due_at: Moment.epoch() }
  Backlog { is_empty: true, first: key_of(unused), last: key_of(unused), least: unused }
}

// What `Shelf.renewed_supply` returned for that life.
type Count { min_life: Life, units: Int }

// Returns the first request ahead of `before` that the new lots have made fillable.
pub fn Backlog.first_fillable(self, shelf: Shelf, before: Turn) -> Request? {
  proved require shelf.is_up_to_date()

  claim @is_first_fillable(result, shelf, before)

  if @is_empty { return none }
  @search(shelf, before, Count {
    min_life: @least.min_life,
    units: shelf.renewed_supply(@least.min_life),
  })
}

// `above` is the count for the branch that this is part of.
fn Backlog.search(self, shelf: Shelf, before: Turn, above: Count) -> Request? {
  proved require shelf.is_up_to_date() and not @is_empty
  proved require above.min_life <= @least.min_life
    and shelf.is_renewed_supply(above.units, above.min_life)

  claim @is_first_fillable(result, shelf, before)

  Request { amount, min_life, .. } = @least
  if @least.turn() >= before or amount > above.units { return none }
  units = if min_life == above.min_life { above.units } else { shelf.renewed_supply(min_life) }
  if amount > units { return none }
  some((low, high)) = @halves else return @least

  // What's found in the half with the first turn often rules out all of the other.
  is_low_first = low.least.turn() < high.least.turn()
  earlier = if is_low_first { low } else { high }
  later = if is_low_first { high } else { low }
  found = earlier.search(shelf, before, Count { min_life, units })
  later.search(shelf, found?.turn() else before, Count { min_life, units }) else found
}

pub fn Backlog.add(edit self, request: Request) {
  proved require every other: Request { other.id != request.id or not @has(other) }

  claim every other: Request { @has(other) == (other == request or (old self).has(other)) }

  @add_at(key_of(request), request)
}

fn Backlog.add_at(edit self, key: Key, request: Request) {
  proved require key == key_of(request) and @get(key) is none

  claim @get(key) == request and @differs_only_in(key, old self)
  claim if old @is_empty {
    @first == key and @last == key
  } else {
    @first == (if key < old @first { key } else { old @first })
      and @last == if key > old @last { key } else { old @last }
  }

  is_outside = key < @first or key > @last
  if @is_empty {
    self = Backlog { first: key, last: key, least: request }
  } else if @halves is none or (is_outside and gap(key, @first) > gap(@first, @last)) {
    rest = replace(edit self, Backlog.new())
    added = Backlog { first: key, last: key, least: request }
    self = if key < rest.first { joined(added, rest) } else { joined(rest, added) }
  } else if edit @halves is some((low, high)) {
    is_low = key < low.last or (key < high.first and gap(key, low.last) < gap(key, high.first))
    if is_low { low.add_at(key, request) } else { high.add_at(key, request) }
    (@first, @last, @least) = (low.first, high.last, least_of(low.least, high.least))
  }
}

pub fn Backlog.remove(edit self, request: Request) {
  proved require @has(request)

  claim every other: Request { @has(other) == (other != request and (old self).has(other)) }

  @remove_at(key_of(request))
}

fn Backlog.remove_at(edit self, key: Key) {
  proved require @get(key) is not none

  claim @get(key) is none and @differs_only_in(key, old self)
  claim @first >= old @first and @last <= old @last

  some((low, high)) = edit @halves else {
    @is_empty = true
    return
  }

  if key <= low.last { low.remove_at(key) } else { high.remove_at(key) }
  if low.is_empty {
    self = replace(edit high, Backlog.new())
  } else if high.is_empty {
    self = replace(edit low, Backlog.new())
  } else {
    (@first, @last, @least) = (low.first, high.last, least_of(low.least, high.least))
  }
}

fn joined(take low: Backlog, take high: Backlog) -> Backlog {
  proved require not low.is_empty and not high.is_empty and low.last < high.first

  Backlog {
    first: low.first,
    last: high.last,
    least: least_of(low.least, high.least),
    halves: Box.of((low, high)),
  }
}

// The claims above are written in terms of these definitions.

spec fn Backlog.get(self, key: Key) -> Request? {
  claim if result is some(request) {
    not @is_empty
      and @first <= key <= @last
      and key == key_of(request)
      and request.amount >= @least.amount
      and request.min_life >= @least.min_life
      and request.turn() >= @least.turn()
  }

  claim if not @is_empty and (key == @first or key == @last) { result is not none }

  if @is_empty { return none }
  (low, high) = @halves else return if key == @first { @least } else { none }
  low.get(key) else high.get(key)
}

pub spec fn Backlog.has(self, request: Request) -> Bool { @get(key_of(request)) == request }

pub spec fn Backlog.is_left_from(self, before: Backlog) -> Bool {
  every request: Request {
    if @has(request) { before.has(request) }
  }
}

spec fn Backlog.differs_only_in(self, key: Key, before: Backlog) -> Bool {
  every other: Key { other == key or @get(other) == before.get(other) }
}

// Whether the shelf has enough for `found`, and the new lots haven't made it enough for any request
// that's ahead of that, or else of `before`.
pub spec fn Backlog.is_first_fillable(self, found: Request?, shelf: Shelf, before: Turn) -> Bool {
  (if found is some(request) {
    @has(request)
      and request.turn() < before
      and request.amount <= shelf.units_with(request.min_life)
  })
    and every key: Key {
      if @get(key) is some(other)
          and shelf.old_units_with(other.min_life)
            < other.amount
            <= shelf.units_with(other.min_life) {
        other.turn() >= (found?.turn() else before)
      }
    }
}
