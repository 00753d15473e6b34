import random
import ./tree { depth, forks_at_falling_bits }

fn micro(n: Int) -> Moment { Moment.epoch() + n * 1us }

test "the index agrees with a list as lots come and go, and ends empty" {
  var rng = random.new(each(0..5)), index = LotIndex.new(), added = List<(Key, Moment)>()
  for step in 0..1000 {
    if step < 500 and rng.below(4) > 0 {
      lot = ((micro(rng.below(40) - 20), LotId(step)), micro(rng.below(40) - 20))
      index.add(lot.0, lot.1)
      added.push(lot)
    } else if not added.is_empty() {
      index.remove(added.swap_remove(rng.below(added.size)).0)
    }

    (time, start) = (micro(rng.below(44) - 22), micro(rng.below(44) - 22))
    suitable = added.filter(((key, ready_at)) => ready_at <= time and key.0 >= start)
    expect index.find(time, start) == suitable.map(lot => lot.0).min()
    expect forks_at_falling_bits(index.tree)
  }

  expect index.is_empty() and index.tree.root is none
}

test "lots that arrive in order make a shallow tree" {
  slope = each(-1, 0, 1)
  var index = LotIndex.new()
  for n in 0..1024 { index.add((micro(slope * (n + 1024)), LotId(n)), micro(0)) }
  expect index.tree.root is some(root) and depth(root) <= 11
}
