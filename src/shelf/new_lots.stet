// Tracks which lots are new. A lot is new if it has come on offer, ripened or had units freed since
// `clear_new_lots`, and any other is old.
//
// Time only takes life away, so an old lot can't help a request that has already been tried. An
// entry that's out of date costs a search, but changes no answer.
part of shelf

// Records whether a lot is new, before it's filed. One stops being new when its last free unit
// goes, so that the remaining requests aren't offered it.
fn Shelf.set_is_new(edit self, lot: Lot, is_new: Bool) {
  proved require @get(lot.id) is none

  claim is_in(@new_lots, lot) == is_new
  claim every id: LotId { @is_new(id) == (old self).is_new(id) }
  claim every life: Life {
    @old_free_units_now(life) == (old self).old_free_units_now(life)
  }

  key = (lot.expires_at, lot.id)
  @new_lots.remove(key)
  if is_new { @new_lots.add(key, lot.ready_at) }
  prove every entry in @usable.entries() {
    is_in(@new_lots, entry.value.lot) == is_in(old @new_lots, entry.value.lot)
  }
}

// Records that the waiting requests have had their chance at what's here.
pub fn Shelf.clear_new_lots(edit self) {
  if not @new_lots.is_empty() { @new_lots = LotIndex.new() }
}

pub fn Shelf.has_nothing_new(self) -> Bool { @new_lots.is_empty() }

// If this is false, no new lot has free units that would suit a request on those terms.
pub fn Shelf.has_new_for(self, min_life: Life, due_at: Moment) -> Bool {
  claim result or every id: LotId {
    every longer: Life {
      if longer >= min_life and @offers(id, longer, due_at) { not @is_new(id) }
    }
  }

  time = max(due_at, @now)
  first_expiry_suiting(min_life, time) is some(start) and @new_lots.find(time, start) is not none
}

// The same as `supply_now`, but 0 if none of those units are new.
pub fn Shelf.renewed_supply(self, min_life: Life) -> Int {
  proved require @is_up_to_date()

  claim @is_renewed_supply(result, min_life)

  if @has_new_for(min_life, @now) { @supply_now(min_life) } else { 0 }
}

// The claims above are written in terms of these definitions.

spec fn is_in(index: LotIndex, lot: Lot) -> Bool {
  index.has_ripe_by(lot.ready_at, (lot.expires_at, lot.id))
}

spec fn Shelf.is_new(self, id: LotId) -> Bool {
  @slot(id) is some(slot) and is_in(@new_lots, slot.lot)
}

// The same as `offers`, but false for a new lot.
pub spec fn Shelf.offers_old(self, id: LotId, min_life: Duration, due_at: Moment) -> Bool {
  @offers(id, min_life, due_at) and not @is_new(id)
}

// The same as `free_units_now`, without the new lots.
pub spec fn Shelf.old_free_units_now(self, min_life: Duration) -> Int {
  opaque

  claim result <= @free_units_now(min_life)

  @usable.entries()
    .sum(entry => if entry.key.0 - @now >= min_life and not is_in(@new_lots, entry.value.lot) {
      entry.value.free
    } else {
      0
    })
}

// Whether at least that many units have `min_life`, and the new lots can't help a request for more
// than that, with the same or a longer life.
pub spec fn Shelf.is_renewed_supply(self, units: Int, min_life: Life) -> Bool {
  units <= @free_units_now(min_life) and every longer: Life {
    if longer >= min_life {
      @free_units_now(longer) <= max(units, @old_free_units_now(longer))
    }
  }
}

// Whether a request that the old lots had too little for `before` still has too little in them.
pub spec fn Shelf.has_no_more_old_units(self, before: Shelf) -> Bool {
  every life: Life { @old_free_units_now(life) <= before.old_free_units_now(life) }
}

// Whether each old lot that offers a request units was old `before`, and offered them then too.
pub spec fn Shelf.has_no_more_old_offers(self, before: Shelf) -> Bool {
  every id: LotId {
    every life: Life {
      every due_at: Moment {
        if @offers_old(id, life, due_at) { before.offers_old(id, life, due_at) }
      }
    }
  }
}

// Whether each lot that's on offer and isn't new has stayed in its place, and wasn't new `before`.
spec fn Shelf.has_left_old_lots_in_place(self, before: Shelf) -> Bool {
  every id: LotId {
    if @slot(id) is some(slot) and slot.is_on_offer() and not @is_new(id) {
      @change_times.get(id) == before.change_times.get(id) and not before.is_new(id)
    }
  }
}

// `clear_new_lots`, on a copy.
pub fn Shelf.with_nothing_new(self) -> Shelf? {
  var shelf = copy self
  shelf.clear_new_lots()
  shelf
}
