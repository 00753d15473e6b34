// The firm requests that are waiting, and how short each one is.
import sorted { SortedMap }
import ./lots { LotId }
import ./requests { Issue, Request, RequestId }
import ./reservations { is_ahead }
import ./shelf { Shelf }

pub data Shortfall { request: Request, short: Int }

// A request that's short, and the lot that it should take from next.
pub data Pick { request: Request, lot: LotId }

pub type Roster {
  all: SortedMap<RequestId, Shortfall> = SortedMap.new(),
  // Each request is also in one of these, so that no call has to pass over those in the other.
  short: SortedMap<RequestId, Request> = SortedMap.new(),
  full: SortedMap<(Moment, RequestId), ()> = SortedMap.new(),  // By due time.
}
  claim @all.is_valid() and @short.is_valid() and @full.is_valid()
  claim every entry in @all.entries() {
    entry.key == entry.value.request.id
      and 0 <= entry.value.short <= entry.value.request.amount
      and if entry.value.short > 0 {
        @short.has(entry.key)
      } else {
        @full.has((entry.value.request.due_at, entry.key))
      }
  }

  claim every entry in @short.entries() {
    @all.get(entry.key) is some(found) and found.short > 0 and found.request == entry.value
  }

  claim every entry in @full.entries() {
    @all.get(entry.key.1) is some(found)
      and found.short == 0
      and found.request.due_at == entry.key.0
  }

pub fn Roster.new() -> Roster { Roster {} }

pub fn Roster.get(self, id: RequestId) -> Shortfall? {
  claim if result is some(found) {
    found.request.id == id and 0 <= found.short <= found.request.amount
  }

  @all.get(id)
}

pub fn Roster.short_of(self, id: RequestId) -> Int { @get(id)?.short else 0 }

// Returns the requests in the order in which they were made.
pub fn Roster.list(self) -> List<Shortfall> {
  claim every found in result { @get(found.request.id) == found }
  claim every id: RequestId {
    if @get(id) is some(found) { result.has(found) }
  }

  claim every later in 0..result.size {
    every earlier in 0..later { result[earlier].request.id < result[later].request.id }
  }

  @all.values()
}

// Adds a request, or changes how short it is.
pub fn Roster.put(edit self, request: Request, short: Int) {
  proved require 0 <= short <= request.amount

  claim @get(request.id) == Shortfall { request, short }
  claim @differs_only_in(request.id, old self)

  @remove(request.id)
  _ = @all.put(request.id, Shortfall { request, short })
  if short > 0 {
    _ = @short.put(request.id, request)
  } else {
    _ = @full.put((request.due_at, request.id), ())
  }
}

pub fn Roster.remove(edit self, id: RequestId) {
  claim @get(id) is none and @differs_only_in(id, old self)
  claim if (old self).get(id) is not none { @size() < (old self).size() }

  gone = @all.remove(id) else return
  if gone.short > 0 { _ = @short.remove(id) } else { _ = @full.remove((gone.request.due_at, id)) }
}

// Returns a request that's due and fully reserved.
pub fn Roster.first_ready(self, now: Moment) -> Request? {
  claim if result is some(request) {
    @get(request.id) == Shortfall { request, short: 0 } and request.due_at <= now
  } else {
    @has_none_ready(now)
  }

  (due_at, id) = try @full.first()?.key
  if due_at <= now { @get(id)?.request } else { none }
}

pub fn Roster.has_short(self) -> Bool {
  claim result or every id: RequestId { @short_of(id) == 0 }

  not @short.is_empty()
}

// Offers every lot, old or new, to one request. Returns none if it isn't short, or none suits it.
pub fn Roster.offer_every_lot(self, shelf: Shelf, id: RequestId) -> Pick? {
  proved require shelf.is_indexed and shelf.is_up_to_date()

  claim if result is some(pick) {
    pick.request.id == id and @is_next_pick(pick, shelf)
  } else {
    @has_collected(id, shelf)
  }

  request = try @short.get(id)
  Pick { request, lot: try shelf.first_free_at(request.min_life, request.due_at) }
}

// Offers the new lots to each request that's short, from `start` on and ahead of `before`, and
// stops at the first that one suits. It's for requests that have already had their pick of the old
// lots.
pub fn Roster.offer_new_lots(self, shelf: Shelf, start: RequestId, before: RequestId?) -> Pick? {
  proved require shelf.is_indexed and shelf.is_up_to_date()

  claim if result is some(pick) {
    start <= pick.request.id and is_ahead(pick.request.id, before) and @is_next_pick(pick, shelf)
  }

  claim every id: RequestId {
    id < start
      or not is_ahead(id, before)
      or (result is some(pick) and id >= pick.request.id)
      or @needs_nothing_new(id, shelf)
  }

  if shelf.has_nothing_new() or before == start { return none }
  later = @short.iter().at_least(start)
  in_range = if before is some(end) { later.less_than(end) } else { later }
  for entry in in_range {
    invariant _rest.is_valid() and not _rest.is_reversed()
    invariant every other in _rest.entries() {
      start <= other.key and is_ahead(other.key, before) and @short.get(other.key) == other.value
    }

    invariant every other in @short.entries() {
      other.key < start
        or not is_ahead(other.key, before)
        or @needs_nothing_new(other.key, shelf)
        or sorted.has_entry(_rest.entries(), other)
    }

    request = entry.value
    if not shelf.has_new_for(request.min_life, request.due_at) { continue }
    lot = shelf.first_free_at(request.min_life, request.due_at) else continue

    // This makes the proof of the last claim quicker and steadier.
    prove every id: RequestId {
      if start <= id < request.id { @needs_nothing_new(id, shelf) }
    } by {
      prove every other in _rest.entries() { other.key > entry.key }
      prove request.id == entry.key
      prove every other in @short.entries() {
        if start <= other.key < request.id { @needs_nothing_new(other.key, shelf) }
      }

      prove if @short_of(id) > 0 { @short.has(id) }
    }

    return Pick { request, lot }
  }

  none
}

// The claims above are written in terms of these definitions.

pub spec fn Roster.size(self) -> Size { @all.size }

// Whether no other request has changed, and the total that they're short has followed that one.
pub spec fn Roster.differs_only_in(self, id: RequestId, before: Roster) -> Bool {
  (every other: RequestId { other == id or @get(other) == before.get(other) })
    and @units_short() - @short_of(id) == before.units_short() - before.short_of(id)
}

pub spec fn Roster.units_short(self) -> Int {
  claim result >= 0

  @all.entries().sum(entry => entry.value.short)
}

pub spec fn Roster.has_same_requests(self, before: Roster) -> Bool {
  every id: RequestId { @get(id)?.request == before.get(id)?.request }
}

// Whether a request has left just if it was filled, and was filled once.
pub spec fn Roster.is_left_after(self, issues: [Issue], before: Roster) -> Bool {
  (every issue in issues { before.get(issue.request.id)?.request == issue.request })
    and (every id: RequestId {
      @get(id) is none or @get(id)?.request == before.get(id)?.request
    })
    and every id: RequestId {
      issues.count(issue => issue.request.id == id)
        == if @get(id) is none and before.get(id) is not none { 1 } else { 0 }
    }
}

// Whether no request is both due and fully reserved.
pub spec fn Roster.has_none_ready(self, now: Moment) -> Bool {
  every id: RequestId {
    if @get(id) is some(found) { found.short > 0 or found.request.due_at > now }
  }
}

// Whether a request isn't short, or no free units suit it.
pub spec fn Roster.has_collected(self, id: RequestId, shelf: Shelf) -> Bool {
  if @get(id) is some(found) and found.short > 0 {
    every lot: LotId {
      not shelf.offers(lot, found.request.min_life, found.request.due_at)
    }
  }
}

// The same, but leaving out the new lots.
pub spec fn Roster.has_collected_old(self, id: RequestId, shelf: Shelf) -> Bool {
  if @get(id) is some(found) and found.short > 0 {
    every lot: LotId {
      not shelf.offers_old(lot, found.request.min_life, found.request.due_at)
    }
  }
}

// Whether a request that has had its pick of the old lots has nothing left to collect.
spec fn Roster.needs_nothing_new(self, id: RequestId, shelf: Shelf) -> Bool {
  opaque

  if @has_collected_old(id, shelf) { @has_collected(id, shelf) }
}

// Whether the request is short, and the lot is the first to expire of those that it could take
// from.
spec fn Roster.is_next_pick(self, pick: Pick, shelf: Shelf) -> Bool {
  @get(pick.request.id)?.request == pick.request
    and @short_of(pick.request.id) > 0
    and shelf.is_first_offer(pick.lot, pick.request.min_life, pick.request.due_at)
}
