// How the lots on a shelf ripen and expire as time passes.
part of shelf

// Returns the next moment at which a lot becomes usable or expires.
pub fn Shelf.next_change(self) -> Moment? {
  claim if result is some(moment) and @is_up_to_date() { moment > @now }
  claim if result is some(moment) {
    any id: LotId { @get(id) is some(lot) and lot.changes_at(moment) }
  }

  claim every id: LotId {
    if @get(id) is some(lot) {
      result is some(moment)
        and moment <= lot.expires_at
        and (if lot.ready_at > @now and lot.holds.size == 0 { moment <= lot.ready_at })
    }
  }

  @first_place()?.0
}

// Returns the place of the lot that's next to change.
fn Shelf.first_place(self) -> Place? {
  usable = @usable.first()?.key else return @set_aside.first()?.key
  set_aside = @set_aside.first()?.key else return usable
  if usable < set_aside { usable } else { set_aside }
}

// Moves on to `now`, and takes out and returns the lots that have expired, soonest first.
pub fn Shelf.advance(edit self, now: Moment) -> List<Lot> {
  proved require now >= @now

  claim @has_no_more_old_units(old self) and @has_no_more_old_offers(old self)
  claim @now == now and @is_up_to_date() and @is_left_after(result, old self)
  claim if is_before(now, (old self).next_change()) {
    result.is_empty() and @differs_only_in_time(old self)
  }

  @now = now
  @apply_due_changes()
}

// Ripens or expires each lot whose time has come. It's apart from `advance` so that a proof can see
// that the time before has no effect.
fn Shelf.apply_due_changes(edit self) -> List<Lot> {
  claim @has_no_more_old_units(old self)
  claim @is_up_to_date() and @is_left_after(result, old self)
  claim @has_left_old_lots_in_place(old self)
  claim if (old self).is_up_to_date() { result.is_empty() and identical(self, old self) }

  var expired = List<Lot>()
  while @first_place() is some((changes_at, id)) and changes_at <= @now {
    decreases @lots_behind()
    invariant every other: LotId {
      @slot(other) is none or @slot(other) == (old self).slot(other)
    }

    invariant every other: LotId {
      if (old self).get(other) is some(lot) and lot.expires_at > @now { @get(other) is not none }
    }

    invariant @has_left_old_lots_in_place(old self)
    invariant @total() + expired.sum(gone => gone.quantity) == (old self).total()
    invariant every gone in expired { gone.expires_at <= @now and (old self).get(gone.id) == gone }
    invariant every other: LotId {
      @units_in(other) + units_from(expired, other) == (old self).units_in(other)
    }

    if @ripen_or_expire(id) is some(lot) { expired.push(lot) }
  }

  // A lot that was unripe came up at its ripening time, which may be ahead of its turn.
  expired.sort_by(lot => (lot.expires_at, lot.id))
  expired
}

// Files a lot again now that it's ripe, or returns it if it has expired.
fn Shelf.ripen_or_expire(edit self, id: LotId) -> Lot? {
  proved require @change_times.get(id) is some(time) and time <= @now

  claim @has_no_more_old_units(old self)
    and @has_left_old_lots_in_place(old self)
    and @differs_only_in(id, old self)
  claim @lots_behind() < (old self).lots_behind()
  claim @total() + (result?.quantity else 0) == (old self).total()
  claim (old self).get(id) is some(before)
    and if before.expires_at <= @now {
      result == before and @slot(id) is none
    } else {
      result is none and @slot(id) == (old self).slot(id)
    }

  Slot { lot, free } = take @remove(id)
  if lot.has_expired(@now) { return lot }
  reserved = lot.quantity - free
  @add_as_new(lot, reserved)
  none
}

// The claims above are written in terms of these definitions.

// Whether everything that was to ripen or expire by now has done so.
pub spec fn Shelf.is_up_to_date(self) -> Bool {
  (every entry in @usable.entries() { entry.key.0 > @now })
    and every entry in @set_aside.entries() { entry.key.0 > @now }
}

// How many lots were to ripen or expire by now, and have yet to.
spec fn Shelf.lots_behind(self) -> Int {
  @usable.entries().count(entry => entry.key.0 <= @now)
    + @set_aside.entries().count(entry => entry.key.0 <= @now)
}

// Whether just these lots have left since `before`, each whole and no sooner than its expiry.
pub spec fn Shelf.is_left_after(self, expired: [Lot], before: Shelf) -> Bool {
  @is_left_from(before)
    and (every lot in expired { lot.expires_at <= @now and before.get(lot.id) == lot })
    and (every id: LotId {
      if before.get(id) is some(lot) and lot.expires_at > @now {
        @slot(id) == before.slot(id)
      } else {
        @slot(id) is none
      }
    })
    and @total() + expired.sum(lot => lot.quantity) == before.total()
    and every id: LotId {
      @units_in(id) + units_from(expired, id) == before.units_in(id)
    }
}

// With none, nothing is going to change.
pub spec fn is_before(now: Moment, change: Moment?) -> Bool {
  if change is some(moment) { now < moment }
}

pub spec fn Shelf.differs_only_in_time(self, other: Shelf) -> Bool {
  identical(@usable, other.usable)
    and identical(@set_aside, other.set_aside)
    and identical(@ripening, other.ripening)
    and @is_indexed == other.is_indexed
    and identical(@change_times, other.change_times)
    and @next_id == other.next_id
    and identical(@tally, other.tally)
    and @other_units == other.other_units
    and identical(@new_lots, other.new_lots)
}

// `advance`, on a copy.
pub fn Shelf.advanced(self, now: Moment) -> (Shelf, List<Lot>)? {
  if now < @now { return none }
  var shelf = copy self
  expired = shelf.advance(now)
  (shelf, expired)
}
