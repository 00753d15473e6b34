import random

// The first and last Moments, and those on each side of every power of two, which make the deepest
// trie.
fn edge_moments() -> List<Moment> {
  List
    .filled_by(60, bit => 1 << bit)
    .flat_map(power => [-power, power - 1, power])
    .map(micros => Moment.epoch() + micros * 1us)
}

test "a tally agrees with a list as units come and go, and ends with no halves" {
  var rng = random.new(each(0..5)), tally = Tally.new(), added = List<(Moment, Quantity)>()
  moments = edge_moments()
  for step in 0..1000 {
    if step < 500 and rng.below(4) > 0 {
      moment = moments[rng.below(moments.size)]
      quantity = 1 + rng.below(5)
      tally.add(moment, quantity)
      added.push((moment, quantity))
    } else if not added.is_empty() {
      (moment, quantity) = added.swap_remove(rng.below(added.size))
      tally.remove(moment, quantity)
    }

    start = moments[rng.below(moments.size)]
    expect tally.count_from(start) == added.filter(entry => entry.0 >= start).sum(entry => entry.1)
  }

  expect tally.units == 0 and tally.halves is none
}
