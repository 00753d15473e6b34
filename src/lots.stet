// A lot, and the rules that concern just one lot.

// Identifies a lot within one store. It's never reused.
pub type LotId = distinct Int

// A number of whole units. For something that's weighed or measured, count grams or milliliters.
pub type Quantity = Int where it >= 1

// A length of time for which a lot stays usable.
pub type Life = Duration where it >= 0s

// Units that share their times and their holds.
pub data Lot {
  id: LotId,
  delivery: LotId,  // The id that `receive` returned for its units, which a split doesn't change.
  quantity: Quantity,
  ready_at: Moment,           // The first moment at which it's ripe.
  expires_at: Moment,         // The first moment at which it's of no use.
  holds: List<Text>,          // The reasons why it's on hold, each listed once.
  life_after_opening: Life?,  // With none, opening it doesn't affect its expiry.
  opened_at: Moment?,
}

pub fn Lot.has_expired(self, now: Moment) -> Bool { @expires_at <= now }

pub fn Lot.is_ripe(self, now: Moment) -> Bool { @ready_at <= now }

pub fn Lot.is_held(self) -> Bool { not @holds.is_empty() }

// Opening a lot starts its second clock, and it expires when the first of the two runs out.
pub fn Lot.opened(self, now: Moment) -> Lot {
  if @opened_at is not none { return self }
  expires_at = if @life_after_opening is some(life) {
    min(@expires_at, now + life)
  } else {
    @expires_at
  }

  Lot { ..self, expires_at, opened_at: now }
}

// Claims use the definitions below, which don't call the code's.

// Whether a lot may be issued at `now` to a request that needs `min_life`.
pub spec fn Lot.suits(self, min_life: Duration, now: Moment) -> Bool {
  @holds.size == 0 and @ready_at <= now < @expires_at and @expires_at - now >= min_life
}

// Whether a lot expires at that moment, or becomes usable. A held lot doesn't when it ripens.
pub spec fn Lot.changes_at(self, moment: Moment) -> Bool {
  moment == @expires_at or (moment == @ready_at and @ready_at < @expires_at and @holds.size == 0)
}

// Whether this is some or all of the units of `whole`, with nothing else changed.
pub spec fn Lot.is_part_of(self, whole: Lot) -> Bool {
  @quantity <= whole.quantity and self == Lot { ..whole, quantity: @quantity }
}

// Whether this differs from `other` in nothing but its quantity.
pub spec fn Lot.is_like(self, other: Lot?) -> Bool {
  other is some(lot) and self == Lot { ..lot, quantity: @quantity }
}

// How many of these units are from the lot with that id.
pub spec fn units_from(parts: [Lot], id: LotId) -> Int {
  parts.sum(part => if part.id == id { part.quantity } else { 0 })
}

// The lot that expires sooner goes first, and of two that tie, the one with the lower id.
pub spec fn Lot.goes_no_later_than(self, other: Lot) -> Bool {
  @expires_at < other.expires_at or (@expires_at == other.expires_at and @id <= other.id)
}

pub spec fn are_soonest_first(lots: [Lot]) -> Bool {
  every later in 0..lots.size {
    every earlier in 0..later { lots[earlier].goes_no_later_than(lots[later]) }
  }
}

// What keeps a lot from being issued.
pub spec data Limits { ready_at: Moment, expires_at: Moment, holds: List<Text> }

pub spec fn Limits.of(lot: Lot) -> Limits {
  Limits { ready_at: lot.ready_at, expires_at: lot.expires_at, holds: lot.holds }
}

// Whether a lot ripens no sooner, lasts no longer and has at least these holds.
pub spec fn Limits.allow(self, lot: Lot) -> Bool {
  lot.ready_at >= @ready_at
    and lot.expires_at <= @expires_at
    and every reason in @holds { lot.holds.has(reason) }
}

pub spec fn Lot.units_with(self, min_life: Duration, now: Moment) -> Int {
  if @suits(min_life, now) { @quantity } else { 0 }
}

pub spec fn units_suiting(lots: [Lot], min_life: Duration, now: Moment) -> Int {
  lots.sum(lot => lot.units_with(min_life, now))
}
