// The lots in stock at one moment, kept in the order in which time will affect them.
import sorted { SortedMap }
import ./lots { Life, Lot, LotId, Quantity, are_soonest_first, units_from, units_suiting }
import ./tally { Tally }

// The next moment at which a lot becomes usable or expires. Its id breaks ties.
type Place = (Moment, LotId)

pub type Shelf {
  pub readonly now: Moment,
  // The lots that are ripe and not on hold. They have only their expiry ahead, so they're in the
  // order in which they're issued.
  usable: SortedMap<Place, Lot> = SortedMap.new(),
  set_aside: SortedMap<Place, Lot> = SortedMap.new(),
  // The first half of each lot's Place, to find it by its id.
  change_times: Map<LotId, Moment> = Map(),
  pub readonly next_id: Int = 1,
  tally: Tally = Tally.new(),  // The usable units, by when they expire.
  pub readonly set_aside_units: Int = 0,
  // Whether a usable lot has been put here since `mark_offered`.
  pub readonly has_new_stock: Bool = false,
}
  claim @usable.is_valid() and @set_aside.is_valid()
  claim @tally.units == @usable.entries().sum(entry => entry.value.quantity)
  claim @set_aside_units == @set_aside.entries().sum(entry => entry.value.quantity)
  claim @tally.units + @set_aside_units <= Int.max_value()

  // The tally agrees with the usable lots.
  claim every moment: Moment {
    @tally.units_at(moment) == @usable.entries()
      .sum(entry => if entry.key.0 == moment { entry.value.quantity } else { 0 })
  }

  claim every start: Moment {
    @tally.units_from(start)
      == @usable.entries().sum(entry => if entry.key.0 >= start { entry.value.quantity } else { 0 })
  }

  // Each lot is in one place, and its id leads there.
  claim every entry in @usable.entries() {
    entry.key.1 == entry.value.id and @change_times.get(entry.key.1) == entry.key.0
  }

  claim every entry in @set_aside.entries() {
    entry.key.1 == entry.value.id
      and @change_times.get(entry.key.1) == entry.key.0
      and not @usable.has(entry.key)
  }

  claim every id, time in @change_times {
    Int(id) < @next_id and (@usable.has((time, id)) or @set_aside.has((time, id)))
  }

  // A usable lot is ripe and not held, and any other comes up when it can next change.
  claim every entry in @usable.entries() {
    entry.key.0 == entry.value.expires_at
      and entry.value.holds.size == 0
      and entry.value.ready_at <= @now
  }

  claim every entry in @set_aside.entries() {
    entry.key.0
      == if entry.value.holds.size > 0 {
        entry.value.expires_at
      } else {
        min(entry.value.ready_at, entry.value.expires_at)
      }
  }

pub fn Shelf.new(now: Moment) -> Shelf {
  claim result.total() == 0 and result.now == now

  Shelf { now }
}

pub fn Shelf.units(self) -> Int { @tally.units + @set_aside_units }

pub fn Shelf.usable_units(self) -> Int { @tally.units }

pub fn Shelf.get(self, id: LotId) -> read Lot? {
  claim (result is not none) == @change_times.has(id)
  claim if result is some(lot) { lot.id == id and Int(id) < @next_id }

  place = (try @change_times.get(id), id)
  @usable.get(place) else @set_aside.get(place)
}

// Returns every lot, starting with the one that expires soonest.
pub fn Shelf.lots(self) -> List<Lot> {
  claim every life: Life {
    if @is_up_to_date() {
      result.sum(lot => lot.units_with(life, @now)) == @units_with(life)
    }
  }

  claim result.sum(lot => lot.quantity) == @total()
  claim every lot in result { @get(lot.id) == lot }
  claim every id: LotId {
    if @get(id) is some(lot) { result.has(lot) }
  }

  claim are_soonest_first(result)

  (@usable.values() + @set_aside.values()).sorted_by(lot => (lot.expires_at, lot.id))
}

pub fn Shelf.new_id(edit self) -> LotId {
  @next_id += 1
  LotId(@next_id - 1)
}

// Adds a lot whose id isn't on the shelf.
pub fn Shelf.put(edit self, take lot: Lot) {
  proved require @get(lot.id) is none and Int(lot.id) < @next_id
  proved require @total() + lot.quantity <= Int.max_value()

  claim if old lot.expires_at > @now {
    every life: Life {
      @units_with(life) == (old self).units_with(life) + (old lot).units_with(life, @now)
    }
  }

  claim @flags_gains(old self)
  claim if (old self).is_up_to_date() and old lot.expires_at > @now { @is_up_to_date() }
  claim @total() == (old self).total() + old lot.quantity
  claim @get(old lot.id) == old lot
  claim every other: LotId { other == old lot.id or @get(other) == (old self).get(other) }

  is_usable = lot.is_ripe(@now) and not lot.is_held()
  changes_at = if is_usable or lot.is_held() {
    lot.expires_at
  } else {
    min(lot.ready_at, lot.expires_at)
  }

  place = (changes_at, lot.id)
  @change_times[lot.id] = changes_at
  if is_usable {
    @has_new_stock = true
    @tally.add(lot.expires_at, lot.quantity)
    _ = @usable.put(place, lot)
  } else {
    @set_aside_units += lot.quantity
    _ = @set_aside.put(place, lot)
  }
}

// Takes out a lot that's on the shelf.
pub fn Shelf.remove(edit self, id: LotId) -> Lot {
  proved require @get(id) is not none

  claim if (old self).is_up_to_date() {
    every life: Life {
      @units_with(life) == (old self).units_with(life) - result.units_with(life, @now)
    }
  }

  claim @flags_gains(old self)
  claim if (old self).is_up_to_date() { @is_up_to_date() and result.expires_at > @now }
  claim (old self).get(id) == result and @get(id) is none
  claim @total() == (old self).total() - result.quantity
  claim every other: LotId { other == id or @get(other) == (old self).get(other) }

  // Neither lookup below can fail.
  prove @change_times.get(id) is some(time)
    and (@usable.has((time, id)) or @set_aside.has((time, id)))
  place = (@change_times.swap_remove(id) else panic("the lot is on the shelf"), id)
  if @usable.remove(place) is some(lot) {
    @tally.remove(lot.expires_at, lot.quantity)
    return lot
  }

  lot = @set_aside.remove(place) else panic("a lot is usable or set aside")
  @set_aside_units -= lot.quantity
  lot
}

// Puts a changed lot in place of the one that has its id.
pub fn Shelf.update(edit self, take lot: Lot) {
  proved require @get(lot.id) is some(before) and before.quantity == lot.quantity

  claim @get(old lot.id) == old lot
  claim every other: LotId { other == old lot.id or @get(other) == (old self).get(other) }
  claim @flags_gains(old self)

  _ = @remove(lot.id)
  @put(lot)
}

// Returns the place of the lot that's next to change.
fn Shelf.first_place(self) -> Place? {
  usable = @usable.first()?.key else return @set_aside.first()?.key
  set_aside = @set_aside.first()?.key else return usable
  if usable < set_aside { usable } else { set_aside }
}

// Returns the next moment at which a lot becomes usable or expires.
pub fn Shelf.next_change(self) -> Moment? {
  claim if result is some(moment) and @is_up_to_date() { moment > @now }
  claim if result is some(moment) {
    any id: LotId { @get(id) is some(lot) and lot.changes_at(moment) }
  }

  claim every id: LotId {
    if @get(id) is some(lot) {
      result is some(moment)
        and moment <= lot.expires_at
        and (if lot.ready_at > @now and lot.holds.size == 0 { moment <= lot.ready_at })
    }
  }

  @first_place()?.0
}

// Moves on to `now`, and takes out and returns the lots that have expired, soonest first.
pub fn Shelf.advance(edit self, now: Moment) -> List<Lot> {
  proved require now >= @now

  claim @flags_gains(old self)
  claim @now == now and @is_up_to_date() and @is_left_after(result, old self)
  claim if is_before(now, (old self).next_change()) {
    result.is_empty() and @differs_only_in_time(old self)
  }

  @now = now
  @catch_up()
}

// Moves each lot whose time has come. It's apart from `advance` so that a proof can see that the
// time before has no effect.
fn Shelf.catch_up(edit self) -> List<Lot> {
  claim @flags_gains(old self)
  claim @is_up_to_date() and @is_left_after(result, old self)
  claim if (old self).is_up_to_date() { result.is_empty() and identical(self, old self) }

  var expired = List<Lot>()
  while @first_place() is some((changes_at, id)) and changes_at <= @now {
    // A lot that ripens moves from one map to the other, and one that expires leaves both.
    decreases 2 * @set_aside.size + @usable.size
    invariant every other: LotId { @get(other) is none or @get(other) == (old self).get(other) }
    invariant every gone in expired { gone.expires_at <= @now and (old self).get(gone.id) == gone }
    invariant every other: LotId {
      @units_in(other) + units_from(expired, other) == (old self).units_in(other)
    }

    lot = @remove(id)
    if lot.has_expired(@now) { expired.push(lot) } else { @put(lot) }
  }

  // A lot that was unripe came up at its ripening time, which may be ahead of its turn.
  expired.sort_by(lot => (lot.expires_at, lot.id))
  expired
}

// Records that the waiting requests have had their chance at what's here.
pub fn Shelf.mark_offered(edit self) { @has_new_stock = false }

// Returns the first expiry that leaves a lot `min_life`. A sum of times stops at the last Moment,
// so a life that reaches past that has none.
fn Shelf.first_expiry_with(self, min_life: Life) -> Moment? {
  expiry = @now + min_life
  if expiry - @now == min_life { expiry } else { none }
}

// Counts the usable units that have `min_life` left. One call can ask this for each waiting
// request, so it mustn't walk through the lots.
pub fn Shelf.supply(self, min_life: Life) -> Int {
  claim result == @units_with(min_life)

  start = @first_expiry_with(min_life) else return 0
  @tally.count_from(start)
}

// Takes out `amount` units with `min_life` left, starting with those that expire soonest. The
// caller has found that there's enough.
pub fn Shelf.draw(edit self, amount: Quantity, min_life: Life) -> List<Lot> {
  proved require @is_up_to_date() and amount <= @units_with(min_life)

  claim every life: Life { @units_with(life) <= (old self).units_with(life) }
  claim every life: Life {
    @units_with(life) + units_suiting(result, life, @now) == (old self).units_with(life)
  }

  claim @has_none_sooner(result, min_life) and are_soonest_first(result)
  claim @is_up_to_date() and @is_left_from(old self)
  claim every lot in result { lot.suits(min_life, @now) and (old self).includes(lot) }
  claim result.sum(lot => lot.quantity) == amount and @total() == (old self).total() - amount
  claim every id: LotId {
    @units_in(id) + units_from(result, id) == (old self).units_in(id)
  }

  var portions = List<Lot>(), needed: Int = amount
  while needed > 0 {
    invariant needed >= 0 and portions.sum(lot => lot.quantity) == amount - needed
    invariant @total() == (old self).total() - (amount - needed)
    invariant needed <= @units_with(min_life)
    invariant every life: Life {
      @units_with(life) + units_suiting(portions, life, @now) == (old self).units_with(life)
    }

    invariant every id: LotId {
      @units_in(id) + units_from(portions, id) == (old self).units_in(id)
    }

    invariant @has_none_sooner(portions, min_life) and are_soonest_first(portions)

    // The lookup below can't fail.
    prove @first_suitable(min_life) is not none
    lot = @first_suitable(min_life) else panic("the supply was counted")
    portion = @take_from(lot.id, min(needed, lot.quantity))
    needed -= portion.quantity
    portions.push(portion)
  }

  portions
}

fn Shelf.first_suitable(self, min_life: Life) -> read Lot? {
  claim if result is some(lot) and @is_up_to_date() { @has_none_sooner([lot], min_life) }
  claim if result is some(lot) { @get(lot.id) == lot }
  claim if result is some(lot) and @is_up_to_date() { lot.suits(min_life, @now) }
  claim if result is none { @units_with(min_life) == 0 }

  start = (try @first_expiry_with(min_life), LotId(Int.min_value()))
  var suitable = @usable.iter().at_least(start)
  suitable.next()?.value
}

// Takes some or all of the units out of a lot that's on the shelf.
pub fn Shelf.take_from(edit self, id: LotId, quantity: Quantity) -> Lot {
  proved require @get(id) is some(whole) and quantity <= whole.quantity

  claim if (old self).is_up_to_date() {
    every life: Life {
      @units_with(life) == (old self).units_with(life) - result.units_with(life, @now)
    }
  }

  claim @flags_gains(old self)
  claim result.id == id and (old self).includes(result) and @is_left_from(old self)
  claim if (old self).is_up_to_date() { @is_up_to_date() }
  claim result.quantity == quantity and @total() == (old self).total() - quantity
  claim @units_in(id) == (old self).units_in(id) - quantity
  claim every other: LotId { other == id or @get(other) == (old self).get(other) }

  lot = @remove(id)
  if quantity < lot.quantity { @put(Lot { ..lot, quantity: lot.quantity - quantity }) }
  Lot { ..lot, quantity }
}

// The claims above are written in terms of these definitions.

// The same as `units`, for claims, whose sums can't overflow.
pub spec fn Shelf.total(self) -> Int { @tally.units + @set_aside_units }

pub spec fn Shelf.units_in(self, id: LotId) -> Int { @get(id)?.quantity else 0 }

// Whether everything that was to ripen or expire by now has done so.
pub spec fn Shelf.is_up_to_date(self) -> Bool {
  (every entry in @usable.entries() { entry.key.0 > @now })
    and every entry in @set_aside.entries() { entry.key.0 > @now }
}

// Whether lots have only shrunk or left since `before`.
pub spec fn Shelf.is_left_from(self, before: Shelf) -> Bool {
  every id: LotId {
    if @get(id) is some(lot) { before.includes(lot) }
  }
}

// Whether just these lots have left since `before`, each whole and no sooner than its expiry.
pub spec fn Shelf.is_left_after(self, expired: [Lot], before: Shelf) -> Bool {
  @is_left_from(before)
    and (every lot in expired { lot.expires_at <= @now and before.get(lot.id) == lot })
    and @total() + expired.sum(lot => lot.quantity) == before.total()
    and every id: LotId {
      @units_in(id) + units_from(expired, id) == before.units_in(id)
    }
}

// The usable units that have `min_life` left.
pub spec fn Shelf.units_with(self, min_life: Duration) -> Int {
  @usable.entries()
    .sum(entry => if entry.key.0 - @now >= min_life { entry.value.quantity } else { 0 })
}

// Whether a request that had too little `before` still has, unless new stock has been flagged.
pub spec fn Shelf.flags_gains(self, before: Shelf) -> Bool {
  @has_new_stock
    or (not before.has_new_stock
      and every life: Life { @units_with(life) <= before.units_with(life) })
}

// Whether no lot here that suits `min_life` should go before any of `portions`.
pub spec fn Shelf.has_none_sooner(self, portions: [Lot], min_life: Life) -> Bool {
  every id: LotId {
    if @get(id) is some(lot) and lot.suits(min_life, @now) {
      every portion in portions { portion.goes_no_later_than(lot) }
    }
  }
}

// Whether `part` is some or all of a lot that's here.
pub spec fn Shelf.includes(self, part: Lot) -> Bool {
  @get(part.id) is some(whole) and part.is_part_of(whole)
}

// With none, nothing is going to change.
pub spec fn is_before(now: Moment, change: Moment?) -> Bool {
  if change is some(moment) { now < moment }
}

pub spec fn Shelf.differs_only_in_time(self, other: Shelf) -> Bool {
  identical(@usable, other.usable)
    and identical(@set_aside, other.set_aside)
    and identical(@change_times, other.change_times)
    and @next_id == other.next_id
    and identical(@tally, other.tally)
    and @set_aside_units == other.set_aside_units
    and @has_new_stock == other.has_new_stock
}

// `advance`, on a copy.
pub fn Shelf.advanced(self, now: Moment) -> (Shelf, List<Lot>)? {
  if now < @now { return none }
  var shelf = copy self
  expired = shelf.advance(now)
  (shelf, expired)
}

pub proof fn advancing_ignores_last_time(a: Shelf, b: Shelf, now: Moment) {
  require a.differs_only_in_time(b), a.now <= now, b.now <= now
  claim identical(a.advanced(now), b.advanced(now))
}

pub proof fn longer_life_has_less(shelf: Shelf, shorter: Life, longer: Life) {
  claim shelf.units_with(longer) <= shelf.usable_units()
  claim if shorter <= longer { shelf.units_with(longer) <= shelf.units_with(shorter) }
}
