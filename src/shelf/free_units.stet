// Counts, finds and draws a shelf's free units. A name that ends in `_now` is about those that are
// usable at the shelf's own time, which are all that an ordinary request can have. One that ends in
// `_at` takes a time, as a firm request does, so it includes the lots that will be ripe by then.
part of shelf

// Counts the free, usable units that have `min_life` left. One call can ask this for each waiting
// request, so it mustn't walk through the lots.
pub fn Shelf.supply_now(self, min_life: Life) -> Int {
  claim result == @free_units_now(min_life)

  start = first_expiry_leaving(min_life, @now) else return 0
  @tally.count_from(start)
}

// Counts the free units that would suit a request for `min_life` at `due_at`, or now if that's
// later.
pub fn Shelf.supply_at(self, min_life: Life, due_at: Moment) -> Int {
  claim if @is_up_to_date() { result == @free_units_at(min_life, max(due_at, @now)) }

  time = max(due_at, @now)
  start = first_expiry_suiting(min_life, time) else return 0
  var units = @tally.count_from(start)
  for entry in @set_aside.iter() {
    invariant _rest.is_valid() and not _rest.is_reversed()
    invariant every other in _rest.entries() { @set_aside.get(other.key) == other.value }
    invariant 0 <= units
      and units + _rest.entries().sum(other => other.value.lot.quantity) <= @total()
    invariant if @is_up_to_date() {
      units + _rest.entries().sum(other => other.value.free_units_at(min_life, time))
        == @free_units_at(min_life, time)
    }

    if entry.key.0 > time { break }
    slot = entry.value
    if slot.is_on_offer() and slot.lot.expires_at >= start { units += slot.free }
  }

  units
}

// Returns the first to expire of the lots that `supply_now` counts.
fn Shelf.first_free_now(self, min_life: Life) -> read Slot? {
  claim if result is some(slot) and @is_up_to_date() { @has_none_sooner([slot.lot], min_life) }
  claim if result is some(slot) { @slot(slot.lot.id) == slot and slot.free > 0 }
  claim if result is some(slot) and @is_up_to_date() { slot.lot.suits(min_life, @now) }
  claim if result is none { @free_units_now(min_life) == 0 }

  start = (try first_expiry_leaving(min_life, @now), LotId(Int.min_value()))
  var suitable = @usable.iter().at_least(start)
  suitable.next()?.value
}

// Returns the first to expire of the lots that `supply_at` counts.
pub fn Shelf.first_free_at(self, min_life: Life, due_at: Moment) -> LotId? {
  proved require @is_indexed and @is_up_to_date()

  claim if result is some(id) {
    @is_first_offer(id, min_life, due_at)
  } else {
    every id: LotId { not @offers(id, min_life, due_at) }
  }

  time = max(due_at, @now)
  start = try first_expiry_suiting(min_life, time)
  unripe = @ripening.find(time, start)
  var suitable = @usable.iter().at_least((start, LotId(Int.min_value())))
  ripe = suitable.next()?.key else return unripe?.1
  if unripe is some(place) and place < ripe { place.1 } else { ripe.1 }
}

// Indexes the unripe lots from here on. That nearly doubles what each one costs, so it's left until
// something needs `first_free_at`.
pub fn Shelf.start_index(edit self) {
  claim @is_indexed and every id: LotId { @slot(id) == (old self).slot(id) }

  if @is_indexed { return }
  var ripening = LotIndex.new()
  for entry in @set_aside.iter() {
    invariant _rest.is_valid() and not _rest.is_reversed()
    invariant every other in _rest.entries() {
      @set_aside.get(other.key) == other.value
        and ripening.ready_at_of((other.value.lot.expires_at, other.key.1)) is none
    }

    invariant every other in @set_aside.entries() {
      not other.value.is_on_offer()
        or sorted.has_entry(_rest.entries(), other)
        or ripening.ready_at_of((other.value.lot.expires_at, other.key.1))
          == other.value.lot.ready_at
    }

    invariant every key: Place {
      if ripening.ready_at_of(key) is some(ready_at) {
        @set_aside.get((min(ready_at, key.0), key.1)) is some(slot)
          and slot.is_on_offer()
          and slot.lot.expires_at == key.0
      }
    }

    lot = entry.value.lot
    if entry.value.is_on_offer() { ripening.add((lot.expires_at, lot.id), lot.ready_at) }
  }

  @ripening = ripening
  @is_indexed = true
}

// Takes out `amount` free units with `min_life` left, starting with those that expire soonest. The
// caller has found that there's enough.
pub fn Shelf.draw(edit self, amount: Quantity, min_life: Life) -> List<Lot> {
  proved require @is_up_to_date() and amount <= @free_units_now(min_life)

  claim every life: Life { @free_units_now(life) <= (old self).free_units_now(life) }
  claim @has_no_more_old_units(old self)
  claim every life: Life {
    @free_units_now(life) + units_suiting(result, life, @now) == (old self).free_units_now(life)
  }

  claim @has_none_sooner(result, min_life) and are_soonest_first(result)
  claim @is_up_to_date() and @is_left_from(old self) and @has_same_reserved(old self)
  claim every lot in result { lot.suits(min_life, @now) and (old self).includes(lot) }
  claim result.sum(lot => lot.quantity) == amount and @total() == (old self).total() - amount
  claim every id: LotId {
    @units_in(id) + units_from(result, id) == (old self).units_in(id)
  }

  var portions = List<Lot>(), needed: Int = amount
  while needed > 0 {
    invariant needed >= 0 and portions.sum(lot => lot.quantity) == amount - needed
    invariant @total() == (old self).total() - (amount - needed)
    invariant needed <= @free_units_now(min_life) and @has_same_reserved(old self)

    // What has left the shelf is in the portions, counted by life.
    invariant every life: Life {
      @free_units_now(life) + units_suiting(portions, life, @now) == (old self).free_units_now(life)
    }

    // The same, counted by lot.
    invariant every id: LotId {
      @units_in(id) + units_from(portions, id) == (old self).units_in(id)
    }

    invariant @has_none_sooner(portions, min_life) and are_soonest_first(portions)

    // The lookup below can't fail.
    prove @first_free_now(min_life) is not none
    slot = @first_free_now(min_life) else panic("the supply was counted")
    portion = @take_from(slot.lot.id, min(needed, slot.free))
    needed -= portion.quantity
    portions.push(portion)
  }

  portions
}

// Returns the first expiry that leaves a lot `min_life` at `time`. A sum of times stops at the last
// Moment, so a life that reaches past that has none.
fn first_expiry_leaving(min_life: Life, time: Moment) -> Moment? {
  expiry = time + min_life
  if expiry - time == min_life { expiry } else { none }
}

// Returns the first expiry that suits a request for `min_life` at `time`. That only differs from
// `first_expiry_leaving` when no life is needed, since a lot is of no use at its expiry.
fn first_expiry_suiting(min_life: Life, time: Moment) -> Moment? {
  first_expiry_leaving(max(min_life, 1us), time)
}

// The claims above are written in terms of these definitions.

// The free, usable units that have `min_life` left.
pub spec fn Shelf.free_units_now(self, min_life: Duration) -> Int {
  @usable.entries().sum(entry => if entry.key.0 - @now >= min_life { entry.value.free } else { 0 })
}

// The free units that would suit a request for `min_life` that's filled at `time`.
pub spec fn Shelf.free_units_at(self, min_life: Duration, time: Moment) -> Int {
  @usable.entries().sum(entry => entry.value.free_units_at(min_life, time))
    + @set_aside.entries().sum(entry => entry.value.free_units_at(min_life, time))
}

spec fn Slot.free_units_now(self, min_life: Duration, now: Moment) -> Int {
  if @lot.holds.size == 0 and @lot.ready_at <= now and @lot.expires_at - now >= min_life {
    @free
  } else {
    0
  }
}

spec fn Slot.free_units_at(self, min_life: Duration, time: Moment) -> Int {
  if @lot.suits(min_life, time) { @free } else { 0 }
}

// A lot's free units, if it would suit a request for `min_life` that's filled at `time`.
pub spec fn Shelf.free_suiting(self, lot: Lot, min_life: Duration, time: Moment) -> Int {
  if lot.suits(min_life, time) { @free_in(lot.id) } else { 0 }
}

// Whether the free units have changed by `change` of those that are like `lot`.
pub spec fn Shelf.has_gained(self, lot: Lot, change: Int, since: Shelf) -> Bool {
  opaque

  every life: Life {
    every time: Moment {
      @free_units_at(life, time)
        == since.free_units_at(life, time) + if lot.suits(life, time) { change } else { 0 }
    }
  }
}

// Whether a lot has free units that would suit a request for `min_life` that's due at `due_at`.
pub spec fn Shelf.offers(self, id: LotId, min_life: Duration, due_at: Moment) -> Bool {
  @slot(id) is some(slot) and slot.free > 0 and slot.lot.suits(min_life, max(due_at, @now))
}

// Whether a lot is the first to expire of those that have such units.
pub spec fn Shelf.is_first_offer(self, id: LotId, min_life: Duration, due_at: Moment) -> Bool {
  @offers(id, min_life, due_at) and @offers_none_sooner(id, min_life, due_at)
}

pub spec fn Shelf.offers_none_sooner(self, id: LotId, min_life: Duration, due_at: Moment) -> Bool {
  every other: LotId {
    if @offers(other, min_life, due_at) and @get(id) is some(first) and @get(other) is some(lot) {
      first.goes_no_later_than(lot)
    }
  }
}

pub spec fn Shelf.offers_no_more_than(self, before: Shelf) -> Bool {
  every id: LotId {
    every life: Life {
      every due_at: Moment {
        if @offers(id, life, due_at) { before.offers(id, life, due_at) }
      }
    }
  }
}

// Whether no free units here that suit `min_life` should go before any of `portions`.
pub spec fn Shelf.has_none_sooner(self, portions: [Lot], min_life: Life) -> Bool {
  every id: LotId {
    if @get(id) is some(lot) and @free_suiting(lot, min_life, @now) > 0 {
      every portion in portions { portion.goes_no_later_than(lot) }
    }
  }
}

pub proof fn suiting_units_are_usable(shelf: Shelf, life: Life) {
  claim shelf.free_units_now(life) <= shelf.usable_units()
}

pub proof fn none_offered_means_no_units(shelf: Shelf, life: Life, due_at: Moment) {
  require every id: LotId { not shelf.offers(id, life, due_at) }

  claim shelf.free_units_at(life, max(due_at, shelf.now)) == 0

  time = max(due_at, shelf.now)
  prove every entry in shelf.usable.entries() { entry.value.free_units_at(life, time) == 0 } by {
    prove shelf.slot(entry.key.1) == entry.value and not shelf.offers(entry.key.1, life, due_at)
  }

  prove every entry in shelf.set_aside.entries() { entry.value.free_units_at(life, time) == 0 }
}
