// The lots in stock at one moment, kept in the order in which time will affect them.
import sorted { SortedMap }
import ./lots { Lot, LotId }

// The next moment at which a lot ripens or expires. Its id breaks ties.
type Place = (Moment, LotId)

pub type Shelf {
  pub readonly now: Moment,
  // Ripe lots have only their expiry ahead, so these are in the order in which they're issued.
  usable: SortedMap<Place, Lot> = SortedMap.new(),
  set_aside: SortedMap<Place, Lot> = SortedMap.new(),
  // The first half of each lot's Place, to find it by its id.
  change_times: Map<LotId, Moment> = Map(),
  pub readonly usable_units: Int = 0,
  pub readonly set_aside_units: Int = 0,
}

pub fn Shelf.new(now: Moment) -> Shelf { Shelf { now } }

pub fn Shelf.units(self) -> Int { @usable_units + @set_aside_units }

pub fn Shelf.get(self, id: LotId) -> read Lot? {
  place = (try @change_times.get(id), id)
  @usable.get(place) else @set_aside.get(place)
}

// Returns every lot, starting with the one that expires soonest.
pub fn Shelf.lots(self) -> List<Lot> {
  (@usable.values() + @set_aside.values()).sorted_by(lot => (lot.expires_at, lot.id))
}

// Adds a lot whose id isn't on the shelf.
pub fn Shelf.put(edit self, take lot: Lot) {
  is_usable = lot.is_ripe(@now)
  changes_at = if is_usable { lot.expires_at } else { min(lot.ready_at, lot.expires_at) }
  place = (changes_at, lot.id)
  @change_times[lot.id] = changes_at
  if is_usable {
    @usable_units += lot.quantity
    _ = @usable.put(place, lot)
  } else {
    @set_aside_units += lot.quantity
    _ = @set_aside.put(place, lot)
  }
}

// Takes out a lot that's on the shelf.
pub fn Shelf.remove(edit self, id: LotId) -> Lot {
  place = (@change_times.swap_remove(id) else panic("the lot is on the shelf"), id)
  if @usable.remove(place) is some(lot) {
    @usable_units -= lot.quantity
    return lot
  }

  lot = @set_aside.remove(place) else panic("a lot is usable or set aside")
  @set_aside_units -= lot.quantity
  lot
}

// Returns the place of the lot that's next to ripen or expire.
fn Shelf.first_place(self) -> Place? {
  usable = @usable.first()?.key else return @set_aside.first()?.key
  set_aside = @set_aside.first()?.key else return usable
  if usable < set_aside { usable } else { set_aside }
}

// Moves on to `now`, and takes out and returns the lots that have expired.
pub fn Shelf.advance(edit self, now: Moment) -> List<Lot> {
  @now = now
  var expired = List<Lot>()
  while @first_place() is some((changes_at, id)) and changes_at <= now {
    lot = @remove(id)
    if lot.has_expired(now) { expired.push(lot) } else { @put(lot) }
  }

  expired
}
