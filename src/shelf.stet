// The lots in stock at one moment, kept in the order in which time will affect them. This
// file adds, changes and removes them, and its parts do the rest.

part shelf/aging, shelf/free_units, shelf/new_lots

import sorted { SortedMap }
import ./lots { Life, Lot, LotId, Quantity, are_soonest_first, units_from, units_suiting }
import ./lot_index { LotIndex }
import ./tally { Tally }

// The next moment at which a lot becomes usable or expires. Its id breaks ties.
type Place = (Moment, LotId)

// A lot, and how many of its units aren't reserved.
type Slot { lot: Lot, free: Int }
  claim 0 <= @free <= @lot.quantity

// Whether a request could have some of its units, now or once it's ripe.
fn Slot.is_on_offer(self) -> Bool { @free > 0 and not @lot.is_held() }

pub type Shelf {
  pub readonly now: Moment,
  // The lots that are ripe and not on hold, and have free units. They have only their expiry ahead,
  // so they're in the order in which they're issued.
  usable: SortedMap<Place, Slot> = SortedMap.new(),
  set_aside: SortedMap<Place, Slot> = SortedMap.new(),
  // Those that are set aside only because they're unripe. It's empty until `start_index`.
  ripening: LotIndex = LotIndex.new(),
  pub readonly is_indexed: Bool = false,
  // The first half of each lot's Place, to find it by its id.
  change_times: Map<LotId, Moment> = Map(),
  pub readonly next_id: Int = 1,
  tally: Tally = Tally.new(),  // The free units of the usable lots, by when they expire.
  other_units: Int = 0,        // Those that are reserved or set aside.
  // The lots, ripe or not, that the waiting requests have yet to be offered.
  new_lots: LotIndex = LotIndex.new(),
}
  claim @usable.is_valid() and @set_aside.is_valid()
  claim @tally.units == @usable.entries().sum(entry => entry.value.free)
  claim @other_units
    == @usable.entries().sum(entry => entry.value.lot.quantity - entry.value.free)
      + @set_aside.entries().sum(entry => entry.value.lot.quantity)
  claim @tally.units + @other_units <= Int.max_value()

  // The tally agrees with the usable lots.
  claim every moment: Moment {
    @tally.units_at(moment)
      == @usable.entries().sum(entry => if entry.key.0 == moment { entry.value.free } else { 0 })
  }

  claim every start: Moment {
    @tally.units_from(start)
      == @usable.entries().sum(entry => if entry.key.0 >= start { entry.value.free } else { 0 })
  }

  // The index has just the lots that are set aside and on offer.
  claim @is_indexed or @ripening.is_empty()
  claim every entry in @set_aside.entries() {
    if @is_indexed and entry.value.is_on_offer() {
      @ripening.ready_at_of((entry.value.lot.expires_at, entry.key.1)) == entry.value.lot.ready_at
    }
  }

  claim every key: Place {
    if @ripening.ready_at_of(key) is some(ready_at) {
      @set_aside.get((min(ready_at, key.0), key.1)) is some(slot)
        and slot.is_on_offer()
        and slot.lot.expires_at == key.0
    }
  }

  // Each lot is in one place, and its id leads there.
  claim every entry in @usable.entries() {
    entry.key.1 == entry.value.lot.id and @change_times.get(entry.key.1) == entry.key.0
  }

  claim every entry in @set_aside.entries() {
    entry.key.1 == entry.value.lot.id
      and @change_times.get(entry.key.1) == entry.key.0
      and not @usable.has(entry.key)
  }

  claim every id, time in @change_times {
    Int(id) < @next_id and (@usable.has((time, id)) or @set_aside.has((time, id)))
  }

  // A usable lot is ripe, free and not held, and any other comes up when it can next change.
  claim every entry in @usable.entries() {
    entry.key.0 == entry.value.lot.expires_at
      and entry.value.lot.holds.size == 0
      and entry.value.lot.ready_at <= @now
      and entry.value.free > 0
  }

  claim every entry in @set_aside.entries() {
    lot = entry.value.lot
    (lot.holds.size == 0 and entry.key.0 == min(lot.ready_at, lot.expires_at))
      or (entry.key.0 == lot.expires_at
        and (lot.holds.size > 0 or (entry.value.free == 0 and lot.ready_at <= @now)))
  }

pub fn Shelf.new(now: Moment) -> Shelf {
  claim result.total() == 0 and result.now == now

  Shelf { now }
}

pub fn Shelf.units(self) -> Int { @tally.units + @other_units }

pub fn Shelf.usable_units(self) -> Int { @tally.units }

pub fn Shelf.get(self, id: LotId) -> read Lot? {
  claim (result is not none) == @change_times.has(id)
  claim if result is some(lot) { lot.id == id and Int(id) < @next_id }

  @slot(id)?.lot
}

// Returns how many of a lot's units aren't reserved.
pub fn Shelf.free_in(self, id: LotId) -> Int {
  claim 0 <= result <= @units_in(id)

  @slot(id)?.free else 0
}

fn Shelf.slot(self, id: LotId) -> read Slot? {
  place = (try @change_times.get(id), id)
  @usable.get(place) else @set_aside.get(place)
}

// Returns every lot, starting with the one that expires soonest.
pub fn Shelf.lots(self) -> List<Lot> {
  claim every life: Life {
    if @is_up_to_date() {
      result.sum(lot => @free_suiting(lot, life, @now)) == @free_units_now(life)
    }
  }

  claim every life: Life {
    every time: Moment {
      result.sum(lot => @free_suiting(lot, life, time)) == @free_units_at(life, time)
    }
  }

  claim result.sum(lot => lot.quantity) == @total()
  claim every lot in result { @get(lot.id) == lot }
  claim every id: LotId {
    if @get(id) is some(lot) { result.has(lot) }
  }

  claim are_soonest_first(result)

  spec slots =
    @usable.entries().map(entry => entry.value) + @set_aside.entries().map(entry => entry.value)
  prove every slot in slots { @slot(slot.lot.id) == slot }
  prove every id: LotId {
    if @slot(id) is some(slot) { slots.has(slot) }
  }

  var lots = lots_in(@usable) + lots_in(@set_aside)
  prove lots == slots.map(slot => slot.lot)
  prove every id: LotId {
    if @slot(id) is some(slot) { lots.has(slot.lot) }
  }

  prove every life: Life {
    every time: Moment {
      lots.sum(lot => @free_suiting(lot, life, time)) == @free_units_at(life, time)
    }
  } by {
    sum_same(
      slots,
      slot => @free_suiting(slot.lot, life, time),
      slot => slot.free_units_at(life, time),
    )
    prove slots.sum(slot => slot.free_units_at(life, time)) == @free_units_at(life, time)
  }

  prove every life: Life {
    if @is_up_to_date() { @free_units_at(life, @now) == @free_units_now(life) }
  }

  lots.sort_by(lot => (lot.expires_at, lot.id))
  lots
}

fn lots_in(slots: SortedMap<Place, Slot>) -> List<Lot> {
  proved require slots.is_valid()

  claim result == slots.entries().map(entry => entry.value.lot)

  var lots = List<Lot>()
  lots.reserve(slots.size)
  for entry in slots.iter() {
    invariant lots + _rest.entries().map(other => other.value.lot)
      == slots.entries().map(other => other.value.lot)

    lots.push(entry.value.lot)
  }

  lots
}

pub fn Shelf.new_id(edit self) -> LotId {
  @next_id += 1
  LotId(@next_id - 1)
}

// Adds a lot whose id isn't on the shelf, with some of its units already reserved. If it's on
// offer, it counts as new.
pub fn Shelf.add_as_new(edit self, take lot: Lot, reserved: Int = 0) {
  proved require @get(lot.id) is none and Int(lot.id) < @next_id
  proved require @total() + lot.quantity <= Int.max_value() and 0 <= reserved <= lot.quantity

  claim @has_no_more_old_units(old self) and @has_no_more_old_offers(old self)
  claim if (old self).is_up_to_date() and old lot.expires_at > @now { @is_up_to_date() }
  claim @total() == (old self).total() + old lot.quantity
  claim if old lot.expires_at > @now { @lots_behind() == (old self).lots_behind() }
  claim @get(old lot.id) == old lot and @reserved_in(old lot.id) == reserved
  claim @differs_only_in(old lot.id, old self) and @has_left_old_lots_in_place(old self)

  free = lot.quantity - reserved
  slot = Slot { lot, free }
  if slot.is_on_offer() { @set_is_new(slot.lot, is_new: true) }
  @file(slot)
}

// Files a lot where it belongs, without calling its units new.
fn Shelf.file(edit self, take slot: Slot) {
  spec id = old slot.lot.id
  spec quantity = old slot.lot.quantity
  proved require @get(id) is none and Int(id) < @next_id
  proved require @total() + quantity <= Int.max_value()

  claim every life: Life {
    @free_units_now(life) == (old self).free_units_now(life) + (old slot).free_units_now(life, @now)
  }

  claim every life: Life {
    @old_free_units_now(life)
      == (old self).old_free_units_now(life)
        + if is_in(@new_lots, old slot.lot) { 0 } else { (old slot).free_units_now(life, @now) }
  }

  claim if (old self).is_up_to_date() and old slot.lot.expires_at > @now { @is_up_to_date() }
  claim @total() == (old self).total() + quantity
  claim if old slot.lot.expires_at > @now { @lots_behind() == (old self).lots_behind() }
  claim @has_gained(old slot.lot, old slot.free, old self)
  claim @slot(id) == old slot and @differs_only_in(id, old self)

  lot = slot.lot
  changes_at = if lot.is_ripe(@now) or lot.is_held() {
    lot.expires_at
  } else {
    min(lot.ready_at, lot.expires_at)
  }

  place = (changes_at, lot.id)
  @change_times[lot.id] = changes_at
  if slot.is_on_offer() and lot.is_ripe(@now) {
    @tally.add(lot.expires_at, slot.free)
    @other_units += lot.quantity - slot.free
    _ = @usable.put(place, slot)
  } else {
    if @is_indexed and slot.is_on_offer() { @ripening.add((lot.expires_at, lot.id), lot.ready_at) }
    @other_units += lot.quantity
    _ = @set_aside.put(place, slot)
  }
}

// Takes out a lot that's on the shelf.
fn Shelf.remove(edit self, id: LotId) -> Slot {
  proved require @get(id) is not none

  claim if (old self).is_up_to_date() {
    every life: Life {
      @free_units_now(life) == (old self).free_units_now(life) - result.free_units_now(life, @now)
    }
  }

  claim if (old self).is_up_to_date() and not is_in(@new_lots, result.lot) {
    every life: Life {
      @old_free_units_now(life)
        == (old self).old_free_units_now(life) - result.free_units_now(life, @now)
    }
  }

  claim @has_no_more_old_units(old self)
  claim if (old self).is_up_to_date() { @is_up_to_date() and result.lot.expires_at > @now }
  claim (old self).slot(id) == result and @slot(id) is none and @differs_only_in(id, old self)
  claim @has_gained(result.lot, -result.free, old self)
  claim @total() == (old self).total() - result.lot.quantity
  claim if (old @change_times).get(id) is some(time) and time <= @now {
    @lots_behind() < (old self).lots_behind()
  }

  // Neither subtraction below can overflow.
  proof other_units_are_not_negative(self)

  // Neither lookup below can fail.
  prove @change_times.get(id) is some(time)
    and (@usable.has((time, id)) or @set_aside.has((time, id)))
  place = (@change_times.swap_remove(id) else panic("the lot is on the shelf"), id)
  if @usable.remove(place) is some(slot) {
    @tally.remove(slot.lot.expires_at, slot.free)
    @other_units -= slot.lot.quantity - slot.free
    return slot
  }

  slot = @set_aside.remove(place) else panic("a lot is usable or set aside")
  if @is_indexed and slot.is_on_offer() { @ripening.remove((slot.lot.expires_at, id)) }
  @other_units -= slot.lot.quantity
  slot
}

// Puts a changed lot in place of the one that has its id.
pub fn Shelf.update(edit self, take lot: Lot) {
  proved require @get(lot.id) is some(before) and before.quantity == lot.quantity

  claim @get(old lot.id) == old lot and @free_in(old lot.id) == (old self).free_in(old lot.id)
  claim @differs_only_in(old lot.id, old self)
  claim @has_no_more_old_units(old self) and @has_no_more_old_offers(old self)

  reserved = lot.quantity - @remove(lot.id).free
  @add_as_new(lot, reserved)
}

// Keeps some of a lot's free units from being drawn. The shelf doesn't know who they're for.
pub fn Shelf.reserve(edit self, id: LotId, quantity: Quantity) {
  proved require quantity <= @free_in(id)

  claim @has_same_lots(old self) and @free_in(id) == (old self).free_in(id) - quantity
  claim @differs_only_in(id, old self)
    and @offers_no_more_than(old self)
    and @has_no_more_old_offers(old self)
  claim @get(id) is some(lot) and @has_gained(lot, -quantity, old self)
  claim if (old self).is_up_to_date() { @is_up_to_date() and @has_no_more_old_units(old self) }

  Slot { lot, free } = take @remove(id)
  if quantity == free { @set_is_new(lot, is_new: false) }
  @file(Slot { lot, free: free - quantity })
}

// Frees some of a lot's reserved units.
pub fn Shelf.unreserve(edit self, id: LotId, quantity: Quantity) {
  proved require quantity <= @reserved_in(id)

  claim @has_same_lots(old self) and @free_in(id) == (old self).free_in(id) + quantity
  claim @differs_only_in(id, old self)
  claim @has_no_more_old_units(old self) and @has_no_more_old_offers(old self)
  claim if (old self).is_up_to_date() { @is_up_to_date() }

  Slot { lot, free } = take @remove(id)
  reserved = lot.quantity - free - quantity
  @add_as_new(lot, reserved)
}

// Returns how many reserved units it takes to make up `quantity` of a lot, once its free ones are
// used.
pub fn Shelf.reserved_among(self, id: LotId, quantity: Quantity) -> Int {
  max(quantity - @free_in(id), 0)
}

// Takes some or all of the units out of a lot that's on the shelf, of which `reserved` are
// reserved.
pub fn Shelf.take_from(edit self, id: LotId, quantity: Quantity, reserved: Int = 0) -> Lot {
  proved require 0 <= reserved <= @reserved_in(id) and 0 <= quantity - reserved <= @free_in(id)

  claim if (old self).is_up_to_date() and reserved == 0 {
    every life: Life {
      @free_units_now(life) == (old self).free_units_now(life) - result.units_with(life, @now)
    }
  }

  claim if (old self).is_up_to_date() { @has_no_more_old_units(old self) }
  claim @offers_no_more_than(old self) and @has_no_more_old_offers(old self)
  claim result.id == id and (old self).includes(result) and @is_left_from(old self)
  claim if (old self).is_up_to_date() { @is_up_to_date() }
  claim result.quantity == quantity and @total() == (old self).total() - quantity
  claim @units_in(id) == (old self).units_in(id) - quantity
  claim @reserved_in(id) == (old self).reserved_in(id) - reserved
  claim @differs_only_in(id, old self)

  Slot { lot, free } = take @remove(id)
  if quantity - reserved == free { @set_is_new(lot, is_new: false) }
  if quantity < lot.quantity {
    @file(Slot {
      lot: Lot { ..lot, quantity: lot.quantity - quantity },
      free: free - (quantity - reserved),
    })
  }

  Lot { ..lot, quantity }
}

// The claims above are written in terms of these definitions.

// The same as `units`, for claims, whose sums can't overflow.
pub spec fn Shelf.total(self) -> Int {
  claim result >= 0

  proof other_units_are_not_negative(self)

  @tally.units + @other_units
}

pub spec fn Shelf.units_in(self, id: LotId) -> Int { @get(id)?.quantity else 0 }

pub spec fn Shelf.reserved_in(self, id: LotId) -> Int { @units_in(id) - @free_in(id) }

// Whether the lots are as they were, apart from how many of their units are reserved.
pub spec fn Shelf.has_same_lots(self, before: Shelf) -> Bool {
  @total() == before.total()
    and @now == before.now
    and @next_id == before.next_id
    and every id: LotId { @get(id) == before.get(id) }
}

pub spec fn Shelf.has_same_reserved(self, before: Shelf) -> Bool {
  every id: LotId { @reserved_in(id) == before.reserved_in(id) }
}

// Whether every other lot is as it was, with as many units free.
pub spec fn Shelf.differs_only_in(self, id: LotId, before: Shelf) -> Bool {
  every other: LotId { other == id or @slot(other) == before.slot(other) }
}

// Whether lots have only shrunk or left since `before`.
pub spec fn Shelf.is_left_from(self, before: Shelf) -> Bool {
  every id: LotId {
    if @get(id) is some(lot) { before.includes(lot) }
  }
}

// Whether `part` is some or all of a lot that's here.
pub spec fn Shelf.includes(self, part: Lot) -> Bool {
  @get(part.id) is some(whole) and part.is_part_of(whole)
}

proof fn other_units_are_not_negative(shelf: Shelf) {
  claim shelf.other_units >= 0

  prove shelf.usable.entries().sum(entry => entry.value.lot.quantity - entry.value.free) >= 0
}
