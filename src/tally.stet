// Counts units by the moment when they expire, so that those that last until a given moment can be
// counted without visiting each lot.
//
// It's a binary trie on the bits of a moment, with a fork only where two moments differ. So it
// needs no balancing, and its depth is limited by the number of bits.

part proofs/tally

import ./lots { Quantity }

// The highest bit in which two moments differ, counting from 1, or 0 if they're the same.
type Distance = Int where 0 <= it <= 64

fn distance(a: Moment, b: Moment) -> Distance { (bits_of(a) ^ bits_of(b)).bit_width() }

// The earliest Moment becomes 0, so that the bits are in the order of the moments.
pub fn bits_of(moment: Moment) -> u64 { u64(moment.micros() + (1 << 59)) }

// Without halves, all of its units expire at `moment`.
pub type Tally {
  moment: Moment = Moment.epoch(),  // Any one of its moments.
  spread: Distance = 0,             // No other is further from that one than this.
  pub readonly units: Int = 0,
  halves: Box<(Tally, Tally)>? = none,  // They differ in the bit at `spread`, in either order.
}
  claim @units >= 0

  // Neither half is empty, so no memory is kept for units that have left.
  claim if @halves is some((first, second)) {
    @moment == first.moment
      and @spread == distance(first.moment, second.moment)
      and first.spread < @spread
      and second.spread < @spread
      and first.units > 0
      and second.units > 0
      and @units == first.units + second.units
  } else {
    @spread == 0
  }

pub fn Tally.new() -> Tally { Tally {} }

// Counts the units that expire at `start` or later.
pub fn Tally.count_from(self, start: Moment) -> Int {
  claim result == @units_from(start)

  if @halves is some((first, second)) and distance(start, @moment) <= @spread {
    // At most one half is near enough to `start` to be looked into, so this follows one path down.
    prove distance(start, first.moment) > first.spread
        or distance(start, second.moment) > second.spread by {
      compare_distances(start, first.moment, second.moment)
    }

    return first.count_from(start) + second.count_from(start)
  }

  if @moment >= start { @units } else { 0 }
}

pub fn Tally.add(edit self, moment: Moment, quantity: Quantity) {
  proved require @units + quantity <= Int.max_value()

  claim @has_gained(quantity, moment, since: old self)
  claim if old @units > 0 {
    @moment == old @moment and @spread == max(old @spread, distance(moment, @moment))
  }

  spread = distance(moment, @moment)
  if @units == 0 {
    self = Tally { moment, units: quantity }
  } else if spread > @spread {
    first = replace(edit self, Tally {})
    second = Tally { moment, units: quantity }
    units = first.units + quantity
    self = Tally { moment: first.moment, spread, units, halves: Box.of((first, second)) }
  } else {
    @units += quantity
    some((first, second)) = edit @halves else return
    proof compare_distances(moment, first.moment, second.moment)
    if spread < @spread { first.add(moment, quantity) } else { second.add(moment, quantity) }
  }
}

pub fn Tally.remove(edit self, moment: Moment, quantity: Quantity) {
  proved require quantity <= @units_at(moment)

  claim @has_gained(-quantity, moment, since: old self)
  claim @spread <= old @spread and distance(@moment, old @moment) <= old @spread

  @units -= quantity
  some((first, second)) = edit @halves else return
  spec (was_first, was_second) = (first.moment, second.moment)
  proof compare_distances(moment, was_first, was_second)
  if distance(moment, @moment) < @spread {
    first.remove(moment, quantity)
  } else {
    second.remove(moment, quantity)
  }

  proof compare_distances(first.moment, was_first, was_second)
  proof compare_distances(second.moment, was_first, was_second)
  if first.units == 0 {
    self = replace(edit second, Tally {})
  } else if second.units == 0 {
    self = replace(edit first, Tally {})
  } else {
    @moment = first.moment
  }
}

// The claims above are written in terms of these definitions.

pub spec fn Tally.units_from(self, start: Moment) -> Int {
  claim 0 <= result <= @units
  claim if distance(start, @moment) > @spread {
    result == if @moment >= start { @units } else { 0 }
  }

  (first, second) = @halves else return if @moment >= start { @units } else { 0 }
  proof compare_distances(start, first.moment, second.moment)
  first.units_from(start) + second.units_from(start)
}

pub spec fn Tally.units_at(self, moment: Moment) -> Int {
  claim 0 <= result <= @units
  claim if distance(moment, @moment) > @spread { result == 0 }

  (first, second) = @halves else return if @moment == moment { @units } else { 0 }
  proof compare_distances(moment, first.moment, second.moment)
  first.units_at(moment) + second.units_at(moment)
}

// Whether the units at `moment` have changed by `change`, and no others have.
pub spec fn Tally.has_gained(self, change: Int, moment: Moment, since: Tally) -> Bool {
  @units == since.units + change
    and (every other: Moment {
      @units_at(other) == since.units_at(other) + if moment == other { change } else { 0 }
    })
    and every start: Moment {
      @units_from(start) == since.units_from(start) + if moment >= start { change } else { 0 }
    }
}
