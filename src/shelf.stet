// The lots in stock at one moment, kept in the order in which time will affect them.
import sorted { SortedMap }
import ./lots { Life, Lot, LotId, Quantity, are_soonest_first, units_from, units_suiting }
import ./lot_index { LotIndex }
import ./tally { Tally }

// The next moment at which a lot becomes usable or expires. Its id breaks ties.
type Place = (Moment, LotId)

// A lot, and how many of its units aren't reserved.
type Slot { lot: Lot, free: Int }
  claim 0 <= @free <= @lot.quantity

// Whether a request could have some of its units, now or once it's ripe.
fn Slot.is_on_offer(self) -> Bool { @free > 0 and not @lot.is_held() }

pub type Shelf {
  pub readonly now: Moment,
  // The lots that are ripe and not on hold, and have free units. They have only their expiry ahead,
  // so they're in the order in which they're issued.
  usable: SortedMap<Place, Slot> = SortedMap.new(),
  set_aside: SortedMap<Place, Slot> = SortedMap.new(),
  // Those that are set aside only because they're unripe. It's empty until `start_index`.
  ripening: LotIndex = LotIndex.new(),
  pub readonly is_indexed: Bool = false,
  // The first half of each lot's Place, to find it by its id.
  change_times: Map<LotId, Moment> = Map(),
  pub readonly next_id: Int = 1,
  tally: Tally = Tally.new(),  // The free units of the usable lots, by when they expire.
  other_units: Int = 0,        // Those that are reserved or set aside.
  // The lots that have come on offer, ripened or had units freed since `clear_new_lots`. Time only
  // takes life away, so no others can help a request that has been tried. An entry that's out of
  // date costs a search, but changes no answer.
  new_lots: LotIndex = LotIndex.new(),
}
  claim @usable.is_valid() and @set_aside.is_valid()
  claim @tally.units == @usable.entries().sum(entry => entry.value.free)
  claim @other_units
    == @usable.entries().sum(entry => entry.value.lot.quantity - entry.value.free)
      + @set_aside.entries().sum(entry => entry.value.lot.quantity)
  claim @tally.units + @other_units <= Int.max_value()

  // The tally agrees with the usable lots.
  claim every moment: Moment {
    @tally.units_at(moment)
      == @usable.entries().sum(entry => if entry.key.0 == moment { entry.value.free } else { 0 })
  }

  claim every start: Moment {
    @tally.units_from(start)
      == @usable.entries().sum(entry => if entry.key.0 >= start { entry.value.free } else { 0 })
  }

  // The index has just the lots that are set aside and on offer.
  claim @is_indexed or @ripening.is_empty()
  claim every entry in @set_aside.entries() {
    if @is_indexed and entry.value.is_on_offer() {
      @ripening.ready_at_of((entry.value.lot.expires_at, entry.key.1)) == entry.value.lot.ready_at
    }
  }

  claim every key: Place {
    if @ripening.ready_at_of(key) is some(ready_at) {
      @set_aside.get((min(ready_at, key.0), key.1)) is some(slot)
        and slot.is_on_offer()
        and slot.lot.expires_at == key.0
    }
  }

  // Each lot is in one place, and its id leads there.
  claim every entry in @usable.entries() {
    entry.key.1 == entry.value.lot.id and @change_times.get(entry.key.1) == entry.key.0
  }

  claim every entry in @set_aside.entries() {
    entry.key.1 == entry.value.lot.id
      and @change_times.get(entry.key.1) == entry.key.0
      and not @usable.has(entry.key)
  }

  claim every id, time in @change_times {
    Int(id) < @next_id and (@usable.has((time, id)) or @set_aside.has((time, id)))
  }

  // A usable lot is ripe, free and not held, and any other comes up when it can next change.
  claim every entry in @usable.entries() {
    entry.key.0 == entry.value.lot.expires_at
      and entry.value.lot.holds.size == 0
      and entry.value.lot.ready_at <= @now
      and entry.value.free > 0
  }

  claim every entry in @set_aside.entries() {
    lot = entry.value.lot
    (lot.holds.size == 0 and entry.key.0 == min(lot.ready_at, lot.expires_at))
      or (entry.key.0 == lot.expires_at
        and (lot.holds.size > 0 or (entry.value.free == 0 and lot.ready_at <= @now)))
  }

pub fn Shelf.new(now: Moment) -> Shelf {
  claim result.total() == 0 and result.now == now

  Shelf { now }
}

pub fn Shelf.units(self) -> Int { @tally.units + @other_units }

pub fn Shelf.usable_units(self) -> Int { @tally.units }

pub fn Shelf.get(self, id: LotId) -> read Lot? {
  claim (result is not none) == @change_times.has(id)
  claim if result is some(lot) { lot.id == id and Int(id) < @next_id }

  @slot(id)?.lot
}

// Returns how many of a lot's units aren't reserved.
pub fn Shelf.free_in(self, id: LotId) -> Int {
  claim 0 <= result <= @units_in(id)

  @slot(id)?.free else 0
}

fn Shelf.slot(self, id: LotId) -> read Slot? {
  place = (try @change_times.get(id), id)
  @usable.get(place) else @set_aside.get(place)
}

// Returns every lot, starting with the one that expires soonest.
pub fn Shelf.lots(self) -> List<Lot> {
  claim every life: Life {
    if @is_up_to_date() {
      result.sum(lot => @free_suiting(lot, life, @now)) == @free_units_now(life)
    }
  }

  claim every life: Life {
    every time: Moment {
      result.sum(lot => @free_suiting(lot, life, time)) == @free_units_at(life, time)
    }
  }

  claim result.sum(lot => lot.quantity) == @total()
  claim every lot in result { @get(lot.id) == lot }
  claim every id: LotId {
    if @get(id) is some(lot) { result.has(lot) }
  }

  claim are_soonest_first(result)

  spec slots =
    @usable.entries().map(entry => entry.value) + @set_aside.entries().map(entry => entry.value)
  prove every slot in slots { @slot(slot.lot.id) == slot }
  prove every id: LotId {
    if @slot(id) is some(slot) { slots.has(slot) }
  }

  var lots = lots_in(@usable) + lots_in(@set_aside)
  prove lots == slots.map(slot => slot.lot)
  prove every id: LotId {
    if @slot(id) is some(slot) { lots.has(slot.lot) }
  }

  prove every life: Life {
    every time: Moment {
      lots.sum(lot => @free_suiting(lot, life, time)) == @free_units_at(life, time)
    }
  } by {
    sum_same(
      slots,
      slot => @free_suiting(slot.lot, life, time),
      slot => slot.free_units_at(life, time),
    )
    prove slots.sum(slot => slot.free_units_at(life, time)) == @free_units_at(life, time)
  }

  prove every life: Life {
    if @is_up_to_date() { @free_units_at(life, @now) == @free_units_now(life) }
  }

  lots.sort_by(lot => (lot.expires_at, lot.id))
  lots
}

fn lots_in(slots: SortedMap<Place, Slot>) -> List<Lot> {
  proved require slots.is_valid()

  claim result == slots.entries().map(entry => entry.value.lot)

  var lots = List<Lot>()
  lots.reserve(slots.size)
  for entry in slots.iter() {
    invariant lots + _rest.entries().map(other => other.value.lot)
      == slots.entries().map(other => other.value.lot)

    lots.push(entry.value.lot)
  }

  lots
}

pub fn Shelf.new_id(edit self) -> LotId {
  @next_id += 1
  LotId(@next_id - 1)
}

// Adds a lot whose id isn't on the shelf, with some of its units already reserved. If it's on
// offer, it counts as new.
pub fn Shelf.add_as_new(edit self, take lot: Lot, reserved: Int = 0) {
  proved require @get(lot.id) is none and Int(lot.id) < @next_id
  proved require @total() + lot.quantity <= Int.max_value() and 0 <= reserved <= lot.quantity

  claim @has_no_more_old_units(old self) and @has_no_more_old_offers(old self)
  claim if (old self).is_up_to_date() and old lot.expires_at > @now { @is_up_to_date() }
  claim @total() == (old self).total() + old lot.quantity
  claim if old lot.expires_at > @now { @lots_behind() == (old self).lots_behind() }
  claim @get(old lot.id) == old lot and @reserved_in(old lot.id) == reserved
  claim @differs_only_in(old lot.id, old self) and @has_left_old_lots_in_place(old self)

  free = lot.quantity - reserved
  slot = Slot { lot, free }
  if slot.is_on_offer() { @set_is_new(slot.lot, is_new: true) }
  @file(slot)
}

// Records whether a lot is new, before it's filed. One stops being new when its last free unit
// goes, so that the remaining requests aren't offered it.
fn Shelf.set_is_new(edit self, lot: Lot, is_new: Bool) {
  proved require @get(lot.id) is none

  claim is_in(@new_lots, lot) == is_new
  claim every id: LotId { @is_new(id) == (old self).is_new(id) }
  claim every life: Life {
    @old_free_units_now(life) == (old self).old_free_units_now(life)
  }

  key = (lot.expires_at, lot.id)
  @new_lots.remove(key)
  if is_new { @new_lots.add(key, lot.ready_at) }
  prove every entry in @usable.entries() {
    is_in(@new_lots, entry.value.lot) == is_in(old @new_lots, entry.value.lot)
  }
}

// Files a lot where it belongs, without calling its units new.
fn Shelf.file(edit self, take slot: Slot) {
  spec id = old slot.lot.id
  spec quantity = old slot.lot.quantity
  proved require @get(id) is none and Int(id) < @next_id
  proved require @total() + quantity <= Int.max_value()

  claim every life: Life {
    @free_units_now(life) == (old self).free_units_now(life) + (old slot).free_units_now(life, @now)
  }

  claim every life: Life {
    @old_free_units_now(life)
      == (old self).old_free_units_now(life)
        + if is_in(@new_lots, old slot.lot) { 0 } else { (old slot).free_units_now(life, @now) }
  }

  claim if (old self).is_up_to_date() and old slot.lot.expires_at > @now { @is_up_to_date() }
  claim @total() == (old self).total() + quantity
  claim if old slot.lot.expires_at > @now { @lots_behind() == (old self).lots_behind() }
  claim @has_gained(old slot.lot, old slot.free, old self)
  claim @slot(id) == old slot and @differs_only_in(id, old self)

  lot = slot.lot
  changes_at = if lot.is_ripe(@now) or lot.is_held() {
    lot.expires_at
  } else {
    min(lot.ready_at, lot.expires_at)
  }

  place = (changes_at, lot.id)
  @change_times[lot.id] = changes_at
  if slot.is_on_offer() and lot.is_ripe(@now) {
    @tally.add(lot.expires_at, slot.free)
    @other_units += lot.quantity - slot.free
    _ = @usable.put(place, slot)
  } else {
    if @is_indexed and slot.is_on_offer() { @ripening.add((lot.expires_at, lot.id), lot.ready_at) }
    @other_units += lot.quantity
    _ = @set_aside.put(place, slot)
  }
}

// Takes out a lot that's on the shelf.
fn Shelf.remove(edit self, id: LotId) -> Slot {
  proved require @get(id) is not none

  claim if (old self).is_up_to_date() {
    every life: Life {
      @free_units_now(life) == (old self).free_units_now(life) - result.free_units_now(life, @now)
    }
  }

  claim if (old self).is_up_to_date() and not is_in(@new_lots, result.lot) {
    every life: Life {
      @old_free_units_now(life)
        == (old self).old_free_units_now(life) - result.free_units_now(life, @now)
    }
  }

  claim @has_no_more_old_units(old self)
  claim if (old self).is_up_to_date() { @is_up_to_date() and result.lot.expires_at > @now }
  claim (old self).slot(id) == result and @slot(id) is none and @differs_only_in(id, old self)
  claim @has_gained(result.lot, -result.free, old self)
  claim @total() == (old self).total() - result.lot.quantity
  claim if (old @change_times).get(id) is some(time) and time <= @now {
    @lots_behind() < (old self).lots_behind()
  }

  // Neither subtraction below can overflow.
  proof other_units_are_not_negative(self)

  // Neither lookup below can fail.
  prove @change_times.get(id) is some(time)
    and (@usable.has((time, id)) or @set_aside.has((time, id)))
  place = (@change_times.swap_remove(id) else panic("the lot is on the shelf"), id)
  if @usable.remove(place) is some(slot) {
    @tally.remove(slot.lot.expires_at, slot.free)
    @other_units -= slot.lot.quantity - slot.free
    return slot
  }

  slot = @set_aside.remove(place) else panic("a lot is usable or set aside")
  if @is_indexed and slot.is_on_offer() { @ripening.remove((slot.lot.expires_at, id)) }
  @other_units -= slot.lot.quantity
  slot
}

// Puts a changed lot in place of the one that has its id.
pub fn Shelf.update(edit self, take lot: Lot) {
  proved require @get(lot.id) is some(before) and before.quantity == lot.quantity

  claim @get(old lot.id) == old lot and @free_in(old lot.id) == (old self).free_in(old lot.id)
  claim @differs_only_in(old lot.id, old self)
  claim @has_no_more_old_units(old self) and @has_no_more_old_offers(old self)

  reserved = lot.quantity - @remove(lot.id).free
  @add_as_new(lot, reserved)
}

// Keeps some of a lot's free units from being drawn. The shelf doesn't know who they're for.
pub fn Shelf.reserve(edit self, id: LotId, quantity: Quantity) {
  proved require quantity <= @free_in(id)

  claim @has_same_lots(old self) and @free_in(id) == (old self).free_in(id) - quantity
  claim @differs_only_in(id, old self)
    and @offers_no_more_than(old self)
    and @has_no_more_old_offers(old self)
  claim @get(id) is some(lot) and @has_gained(lot, -quantity, old self)
  claim if (old self).is_up_to_date() { @is_up_to_date() and @has_no_more_old_units(old self) }

  Slot { lot, free } = take @remove(id)
  if quantity == free { @set_is_new(lot, is_new: false) }
  @file(Slot { lot, free: free - quantity })
}

// Frees some of a lot's reserved units.
pub fn Shelf.unreserve(edit self, id: LotId, quantity: Quantity) {
  proved require quantity <= @reserved_in(id)

  claim @has_same_lots(old self) and @free_in(id) == (old self).free_in(id) + quantity
  claim @differs_only_in(id, old self)
  claim @has_no_more_old_units(old self) and @has_no_more_old_offers(old self)
  claim if (old self).is_up_to_date() { @is_up_to_date() }

  Slot { lot, free } = take @remove(id)
  reserved = lot.quantity - free - quantity
  @add_as_new(lot, reserved)
}

// Returns the place of the lot that's next to change.
fn Shelf.first_place(self) -> Place? {
  usable = @usable.first()?.key else return @set_aside.first()?.key
  set_aside = @set_aside.first()?.key else return usable
  if usable < set_aside { usable } else { set_aside }
}

// Returns the next moment at which a lot becomes usable or expires.
pub fn Shelf.next_change(self) -> Moment? {
  claim if result is some(moment) and @is_up_to_date() { moment > @now }
  claim if result is some(moment) {
    any id: LotId { @get(id) is some(lot) and lot.changes_at(moment) }
  }

  claim every id: LotId {
    if @get(id) is some(lot) {
      result is some(moment)
        and moment <= lot.expires_at
        and (if lot.ready_at > @now and lot.holds.size == 0 { moment <= lot.ready_at })
    }
  }

  @first_place()?.0
}

// Moves on to `now`, and takes out and returns the lots that have expired, soonest first.
pub fn Shelf.advance(edit self, now: Moment) -> List<Lot> {
  proved require now >= @now

  claim @has_no_more_old_units(old self) and @has_no_more_old_offers(old self)
  claim @now == now and @is_up_to_date() and @is_left_after(result, old self)
  claim if is_before(now, (old self).next_change()) {
    result.is_empty() and @differs_only_in_time(old self)
  }

  @now = now
  @apply_due_changes()
}

// Ripens or expires each lot whose time has come. It's apart from `advance` so that a proof can see
// that the time before has no effect.
fn Shelf.apply_due_changes(edit self) -> List<Lot> {
  claim @has_no_more_old_units(old self)
  claim @is_up_to_date() and @is_left_after(result, old self)
  claim @has_left_old_lots_in_place(old self)
  claim if (old self).is_up_to_date() { result.is_empty() and identical(self, old self) }

  var expired = List<Lot>()
  while @first_place() is some((changes_at, id)) and changes_at <= @now {
    decreases @lots_behind()
    invariant every other: LotId {
      @slot(other) is none or @slot(other) == (old self).slot(other)
    }

    invariant every other: LotId {
      if (old self).get(other) is some(lot) and lot.expires_at > @now { @get(other) is not none }
    }

    invariant @has_left_old_lots_in_place(old self)
    invariant @total() + expired.sum(gone => gone.quantity) == (old self).total()
    invariant every gone in expired { gone.expires_at <= @now and (old self).get(gone.id) == gone }
    invariant every other: LotId {
      @units_in(other) + units_from(expired, other) == (old self).units_in(other)
    }

    if @ripen_or_expire(id) is some(lot) { expired.push(lot) }
  }

  // A lot that was unripe came up at its ripening time, which may be ahead of its turn.
  expired.sort_by(lot => (lot.expires_at, lot.id))
  expired
}

// Files a lot again now that it's ripe, or returns it if it has expired.
fn Shelf.ripen_or_expire(edit self, id: LotId) -> Lot? {
  proved require @change_times.get(id) is some(time) and time <= @now

  claim @has_no_more_old_units(old self)
    and @has_left_old_lots_in_place(old self)
    and @differs_only_in(id, old self)
  claim @lots_behind() < (old self).lots_behind()
  claim @total() + (result?.quantity else 0) == (old self).total()
  claim (old self).get(id) is some(before)
    and if before.expires_at <= @now {
      result == before and @slot(id) is none
    } else {
      result is none and @slot(id) == (old self).slot(id)
    }

  Slot { lot, free } = take @remove(id)
  if lot.has_expired(@now) { return lot }
  reserved = lot.quantity - free
  @add_as_new(lot, reserved)
  none
}

// Records that the waiting requests have had their chance at what's here.
pub fn Shelf.clear_new_lots(edit self) {
  if not @new_lots.is_empty() { @new_lots = LotIndex.new() }
}

// Returns the first expiry that leaves a lot `min_life` at `time`. A sum of times stops at the last
// Moment, so a life that reaches past that has none.
fn first_expiry_leaving(min_life: Life, time: Moment) -> Moment? {
  expiry = time + min_life
  if expiry - time == min_life { expiry } else { none }
}

// Returns the first expiry that suits a request for `min_life` at `time`. That only differs from
// `first_expiry_leaving` when no life is needed, since a lot is of no use at its expiry.
fn first_expiry_suiting(min_life: Life, time: Moment) -> Moment? {
  first_expiry_leaving(max(min_life, 1us), time)
}

// Counts the free, usable units that have `min_life` left. One call can ask this for each waiting
// request, so it mustn't walk through the lots.
pub fn Shelf.supply_now(self, min_life: Life) -> Int {
  claim result == @free_units_now(min_life)

  start = first_expiry_leaving(min_life, @now) else return 0
  @tally.count_from(start)
}

pub fn Shelf.has_nothing_new(self) -> Bool { @new_lots.is_empty() }

// If this is false, no new lot has free units that would suit a request on those terms.
pub fn Shelf.has_new_for(self, min_life: Life, due_at: Moment) -> Bool {
  claim result or every id: LotId {
    every longer: Life {
      if longer >= min_life and @offers(id, longer, due_at) { not @is_new(id) }
    }
  }

  time = max(due_at, @now)
  first_expiry_suiting(min_life, time) is some(start) and @new_lots.find(time, start) is not none
}

// The same as `supply_now`, but 0 if none of those units are new.
pub fn Shelf.renewed_supply(self, min_life: Life) -> Int {
  proved require @is_up_to_date()

  claim @is_renewed_supply(result, min_life)

  if @has_new_for(min_life, @now) { @supply_now(min_life) } else { 0 }
}

// Counts the free units that would suit a request for `min_life` at `due_at`, or now if that's
// later.
pub fn Shelf.supply_at(self, min_life: Life, due_at: Moment) -> Int {
  claim if @is_up_to_date() { result == @free_units_at(min_life, max(due_at, @now)) }

  time = max(due_at, @now)
  start = first_expiry_suiting(min_life, time) else return 0
  var units = @tally.count_from(start)
  for entry in @set_aside.iter() {
    invariant _rest.is_valid() and not _rest.is_reversed()
    invariant every other in _rest.entries() { @set_aside.get(other.key) == other.value }
    invariant 0 <= units
      and units + _rest.entries().sum(other => other.value.lot.quantity) <= @total()
    invariant if @is_up_to_date() {
      units + _rest.entries().sum(other => other.value.free_units_at(min_life, time))
        == @free_units_at(min_life, time)
    }

    if entry.key.0 > time { break }
    slot = entry.value
    if slot.is_on_offer() and slot.lot.expires_at >= start { units += slot.free }
  }

  units
}

// Indexes the unripe lots from here on. That nearly doubles what each one costs, so it's left until
// something needs `first_free_at`.
pub fn Shelf.start_index(edit self) {
  claim @is_indexed and every id: LotId { @slot(id) == (old self).slot(id) }

  if @is_indexed { return }
  var ripening = LotIndex.new()
  for entry in @set_aside.iter() {
    invariant _rest.is_valid() and not _rest.is_reversed()
    invariant every other in _rest.entries() {
      @set_aside.get(other.key) == other.value
        and ripening.ready_at_of((other.value.lot.expires_at, other.key.1)) is none
    }

    invariant every other in @set_aside.entries() {
      not other.value.is_on_offer()
        or sorted.has_entry(_rest.entries(), other)
        or ripening.ready_at_of((other.value.lot.expires_at, other.key.1))
          == other.value.lot.ready_at
    }

    invariant every key: Place {
      if ripening.ready_at_of(key) is some(ready_at) {
        @set_aside.get((min(ready_at, key.0), key.1)) is some(slot)
          and slot.is_on_offer()
          and slot.lot.expires_at == key.0
      }
    }

    lot = entry.value.lot
    if entry.value.is_on_offer() { ripening.add((lot.expires_at, lot.id), lot.ready_at) }
  }

  @ripening = ripening
  @is_indexed = true
}

// Returns the first to expire of the lots that `supply_at` counts.
pub fn Shelf.first_free_at(self, min_life: Life, due_at: Moment) -> LotId? {
  proved require @is_indexed and @is_up_to_date()

  claim if result is some(id) {
    @is_first_offer(id, min_life, due_at)
  } else {
    every id: LotId { not @offers(id, min_life, due_at) }
  }

  time = max(due_at, @now)
  start = try first_expiry_suiting(min_life, time)
  unripe = @ripening.find(time, start)
  var suitable = @usable.iter().at_least((start, LotId(Int.min_value())))
  ripe = suitable.next()?.key else return unripe?.1
  if unripe is some(place) and place < ripe { place.1 } else { ripe.1 }
}

// Takes out `amount` free units with `min_life` left, starting with those that expire soonest. The
// caller has found that there's enough.
pub fn Shelf.draw(edit self, amount: Quantity, min_life: Life) -> List<Lot> {
  proved require @is_up_to_date() and amount <= @free_units_now(min_life)

  claim every life: Life { @free_units_now(life) <= (old self).free_units_now(life) }
  claim @has_no_more_old_units(old self)
  claim every life: Life {
    @free_units_now(life) + units_suiting(result, life, @now) == (old self).free_units_now(life)
  }

  claim @has_none_sooner(result, min_life) and are_soonest_first(result)
  claim @is_up_to_date() and @is_left_from(old self) and @has_same_reserved(old self)
  claim every lot in result { lot.suits(min_life, @now) and (old self).includes(lot) }
  claim result.sum(lot => lot.quantity) == amount and @total() == (old self).total() - amount
  claim every id: LotId {
    @units_in(id) + units_from(result, id) == (old self).units_in(id)
  }

  var portions = List<Lot>(), needed: Int = amount
  while needed > 0 {
    invariant needed >= 0 and portions.sum(lot => lot.quantity) == amount - needed
    invariant @total() == (old self).total() - (amount - needed)
    invariant needed <= @free_units_now(min_life) and @has_same_reserved(old self)

    // What has left the shelf is in the portions, counted by life.
    invariant every life: Life {
      @free_units_now(life) + units_suiting(portions, life, @now) == (old self).free_units_now(life)
    }

    // The same, counted by lot.
    invariant every id: LotId {
      @units_in(id) + units_from(portions, id) == (old self).units_in(id)
    }

    invariant @has_none_sooner(portions, min_life) and are_soonest_first(portions)

    // The lookup below can't fail.
    prove @first_free_now(min_life) is not none
    slot = @first_free_now(min_life) else panic("the supply was counted")
    portion = @take_from(slot.lot.id, min(needed, slot.free))
    needed -= portion.quantity
    portions.push(portion)
  }

  portions
}

// Returns the first to expire of the lots that `supply_now` counts.
fn Shelf.first_free_now(self, min_life: Life) -> read Slot? {
  claim if result is some(slot) and @is_up_to_date() { @has_none_sooner([slot.lot], min_life) }
  claim if result is some(slot) { @slot(slot.lot.id) == slot and slot.free > 0 }
  claim if result is some(slot) and @is_up_to_date() { slot.lot.suits(min_life, @now) }
  claim if result is none { @free_units_now(min_life) == 0 }

  start = (try first_expiry_leaving(min_life, @now), LotId(Int.min_value()))
  var suitable = @usable.iter().at_least(start)
  suitable.next()?.value
}

// Returns how many reserved units it takes to make up `quantity` of a lot, once its free ones are
// used.
pub fn Shelf.reserved_among(self, id: LotId, quantity: Quantity) -> Int {
  max(quantity - @free_in(id), 0)
}

// Takes some or all of the units out of a lot that's on the shelf, of which `reserved` are
// reserved.
pub fn Shelf.take_from(edit self, id: LotId, quantity: Quantity, reserved: Int = 0) -> Lot {
  proved require 0 <= reserved <= @reserved_in(id) and 0 <= quantity - reserved <= @free_in(id)

  claim if (old self).is_up_to_date() and reserved == 0 {
    every life: Life {
      @free_units_now(life) == (old self).free_units_now(life) - result.units_with(life, @now)
    }
  }

  claim if (old self).is_up_to_date() { @has_no_more_old_units(old self) }
  claim @offers_no_more_than(old self) and @has_no_more_old_offers(old self)
  claim result.id == id and (old self).includes(result) and @is_left_from(old self)
  claim if (old self).is_up_to_date() { @is_up_to_date() }
  claim result.quantity == quantity and @total() == (old self).total() - quantity
  claim @units_in(id) == (old self).units_in(id) - quantity
  claim @reserved_in(id) == (old self).reserved_in(id) - reserved
  claim @differs_only_in(id, old self)

  Slot { lot, free } = take @remove(id)
  if quantity - reserved == free { @set_is_new(lot, is_new: false) }
  if quantity < lot.quantity {
    @file(Slot {
      lot: Lot { ..lot, quantity: lot.quantity - quantity },
      free: free - (quantity - reserved),
    })
  }

  Lot { ..lot, quantity }
}

// The claims above are written in terms of these definitions.

// The same as `units`, for claims, whose sums can't overflow.
pub spec fn Shelf.total(self) -> Int {
  claim result >= 0

  proof other_units_are_not_negative(self)

  @tally.units + @other_units
}

pub spec fn Shelf.units_in(self, id: LotId) -> Int { @get(id)?.quantity else 0 }

pub spec fn Shelf.reserved_in(self, id: LotId) -> Int { @units_in(id) - @free_in(id) }

// A lot's free units, if it would suit a request for `min_life` that's filled at `time`.
pub spec fn Shelf.free_suiting(self, lot: Lot, min_life: Duration, time: Moment) -> Int {
  if lot.suits(min_life, time) { @free_in(lot.id) } else { 0 }
}

// Whether a lot has free units that would suit a request for `min_life` that's due at `due_at`.
pub spec fn Shelf.offers(self, id: LotId, min_life: Duration, due_at: Moment) -> Bool {
  @slot(id) is some(slot) and slot.free > 0 and slot.lot.suits(min_life, max(due_at, @now))
}

// Whether a lot is the first to expire of those that have such units.
pub spec fn Shelf.is_first_offer(self, id: LotId, min_life: Duration, due_at: Moment) -> Bool {
  @offers(id, min_life, due_at) and @offers_none_sooner(id, min_life, due_at)
}

pub spec fn Shelf.offers_none_sooner(self, id: LotId, min_life: Duration, due_at: Moment) -> Bool {
  every other: LotId {
    if @offers(other, min_life, due_at) and @get(id) is some(first) and @get(other) is some(lot) {
      first.goes_no_later_than(lot)
    }
  }
}

// The same as `offers`, but false for a new lot.
pub spec fn Shelf.offers_old(self, id: LotId, min_life: Duration, due_at: Moment) -> Bool {
  @offers(id, min_life, due_at) and not @is_new(id)
}

spec fn Shelf.is_new(self, id: LotId) -> Bool {
  @slot(id) is some(slot) and is_in(@new_lots, slot.lot)
}

// Whether each old lot that offers a request units was old `before`, and offered them then too.
pub spec fn Shelf.has_no_more_old_offers(self, before: Shelf) -> Bool {
  every id: LotId {
    every life: Life {
      every due_at: Moment {
        if @offers_old(id, life, due_at) { before.offers_old(id, life, due_at) }
      }
    }
  }
}

// Whether each lot that's on offer and isn't new has stayed in its place, and wasn't new `before`.
spec fn Shelf.has_left_old_lots_in_place(self, before: Shelf) -> Bool {
  every id: LotId {
    if @slot(id) is some(slot) and slot.is_on_offer() and not @is_new(id) {
      @change_times.get(id) == before.change_times.get(id) and not before.is_new(id)
    }
  }
}

pub spec fn Shelf.offers_no_more_than(self, before: Shelf) -> Bool {
  every id: LotId {
    every life: Life {
      every due_at: Moment {
        if @offers(id, life, due_at) { before.offers(id, life, due_at) }
      }
    }
  }
}

// Whether the lots are as they were, apart from how many of their units are reserved.
pub spec fn Shelf.has_same_lots(self, before: Shelf) -> Bool {
  @total() == before.total()
    and @now == before.now
    and @next_id == before.next_id
    and every id: LotId { @get(id) == before.get(id) }
}

pub spec fn Shelf.has_same_reserved(self, before: Shelf) -> Bool {
  every id: LotId { @reserved_in(id) == before.reserved_in(id) }
}

// The free units that would suit a request for `min_life` that's filled at `time`.
pub spec fn Shelf.free_units_at(self, min_life: Duration, time: Moment) -> Int {
  @usable.entries().sum(entry => entry.value.free_units_at(min_life, time))
    + @set_aside.entries().sum(entry => entry.value.free_units_at(min_life, time))
}

// Whether the free units have changed by `change` of those that are like `lot`.
pub spec fn Shelf.has_gained(self, lot: Lot, change: Int, since: Shelf) -> Bool {
  opaque

  every life: Life {
    every time: Moment {
      @free_units_at(life, time)
        == since.free_units_at(life, time) + if lot.suits(life, time) { change } else { 0 }
    }
  }
}

spec fn Slot.free_units_at(self, min_life: Duration, time: Moment) -> Int {
  if @lot.suits(min_life, time) { @free } else { 0 }
}

spec fn Slot.free_units_now(self, min_life: Duration, now: Moment) -> Int {
  if @lot.holds.size == 0 and @lot.ready_at <= now and @lot.expires_at - now >= min_life {
    @free
  } else {
    0
  }
}

// Whether every other lot is as it was, with as many units free.
pub spec fn Shelf.differs_only_in(self, id: LotId, before: Shelf) -> Bool {
  every other: LotId { other == id or @slot(other) == before.slot(other) }
}

// Whether everything that was to ripen or expire by now has done so.
pub spec fn Shelf.is_up_to_date(self) -> Bool {
  (every entry in @usable.entries() { entry.key.0 > @now })
    and every entry in @set_aside.entries() { entry.key.0 > @now }
}

// How many lots were to ripen or expire by now, and have yet to.
spec fn Shelf.lots_behind(self) -> Int {
  @usable.entries().count(entry => entry.key.0 <= @now)
    + @set_aside.entries().count(entry => entry.key.0 <= @now)
}

// Whether lots have only shrunk or left since `before`.
pub spec fn Shelf.is_left_from(self, before: Shelf) -> Bool {
  every id: LotId {
    if @get(id) is some(lot) { before.includes(lot) }
  }
}

// Whether just these lots have left since `before`, each whole and no sooner than its expiry.
pub spec fn Shelf.is_left_after(self, expired: [Lot], before: Shelf) -> Bool {
  @is_left_from(before)
    and (every lot in expired { lot.expires_at <= @now and before.get(lot.id) == lot })
    and (every id: LotId {
      if before.get(id) is some(lot) and lot.expires_at > @now {
        @slot(id) == before.slot(id)
      } else {
        @slot(id) is none
      }
    })
    and @total() + expired.sum(lot => lot.quantity) == before.total()
    and every id: LotId {
      @units_in(id) + units_from(expired, id) == before.units_in(id)
    }
}

// The free, usable units that have `min_life` left.
pub spec fn Shelf.free_units_now(self, min_life: Duration) -> Int {
  @usable.entries().sum(entry => if entry.key.0 - @now >= min_life { entry.value.free } else { 0 })
}

// The same as `free_units_now`, without the new lots.
pub spec fn Shelf.old_free_units_now(self, min_life: Duration) -> Int {
  opaque

  claim result <= @free_units_now(min_life)

  @usable.entries()
    .sum(entry => if entry.key.0 - @now >= min_life and not is_in(@new_lots, entry.value.lot) {
      entry.value.free
    } else {
      0
    })
}

// Whether at least that many units have `min_life`, and the new lots can't help a request for more
// than that, with the same or a longer life.
pub spec fn Shelf.is_renewed_supply(self, units: Int, min_life: Life) -> Bool {
  units <= @free_units_now(min_life) and every longer: Life {
    if longer >= min_life {
      @free_units_now(longer) <= max(units, @old_free_units_now(longer))
    }
  }
}

spec fn is_in(index: LotIndex, lot: Lot) -> Bool {
  index.has_ripe_by(lot.ready_at, (lot.expires_at, lot.id))
}

// Whether a request that the old lots had too little for `before` still has too little in them.
pub spec fn Shelf.has_no_more_old_units(self, before: Shelf) -> Bool {
  every life: Life { @old_free_units_now(life) <= before.old_free_units_now(life) }
}

// Whether no free units here that suit `min_life` should go before any of `portions`.
pub spec fn Shelf.has_none_sooner(self, portions: [Lot], min_life: Life) -> Bool {
  every id: LotId {
    if @get(id) is some(lot) and @free_suiting(lot, min_life, @now) > 0 {
      every portion in portions { portion.goes_no_later_than(lot) }
    }
  }
}

// Whether `part` is some or all of a lot that's here.
pub spec fn Shelf.includes(self, part: Lot) -> Bool {
  @get(part.id) is some(whole) and part.is_part_of(whole)
}

// With none, nothing is going to change.
pub spec fn is_before(now: Moment, change: Moment?) -> Bool {
  if change is some(moment) { now < moment }
}

pub spec fn Shelf.differs_only_in_time(self, other: Shelf) -> Bool {
  identical(@usable, other.usable)
    and identical(@set_aside, other.set_aside)
    and identical(@ripening, other.ripening)
    and @is_indexed == other.is_indexed
    and identical(@change_times, other.change_times)
    and @next_id == other.next_id
    and identical(@tally, other.tally)
    and @other_units == other.other_units
    and identical(@new_lots, other.new_lots)
}

// `advance`, on a copy.
pub fn Shelf.advanced(self, now: Moment) -> (Shelf, List<Lot>)? {
  if now < @now { return none }
  var shelf = copy self
  expired = shelf.advance(now)
  (shelf, expired)
}

pub proof fn suiting_units_are_usable(shelf: Shelf, life: Life) {
  claim shelf.free_units_now(life) <= shelf.usable_units()
}

proof fn other_units_are_not_negative(shelf: Shelf) {
  claim shelf.other_units >= 0

  prove shelf.usable.entries().sum(entry => entry.value.lot.quantity - entry.value.free) >= 0
}

pub proof fn none_offered_means_no_units(shelf: Shelf, life: Life, due_at: Moment) {
  require every id: LotId { not shelf.offers(id, life, due_at) }

  claim shelf.free_units_at(life, max(due_at, shelf.now)) == 0

  time = max(due_at, shelf.now)
  prove every entry in shelf.usable.entries() { entry.value.free_units_at(life, time) == 0 } by {
    prove shelf.slot(entry.key.1) == entry.value and not shelf.offers(entry.key.1, life, due_at)
  }

  prove every entry in shelf.set_aside.entries() { entry.value.free_units_at(life, time) == 0 }
}
