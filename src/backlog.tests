import random
import /test/times { hour }
import ./sample_lots { shelve }
import ./tree { forks_at_falling_bits }

fn random_shelf(edit rng: random.Rng) -> Shelf {
  var shelf = Shelf.new(hour(0))
  for _ in 0..rng.below(4) {
    _ = shelve(edit shelf, 1 + rng.below(9), expires: hour(1 + rng.below(20)))
  }

  shelf
}

test "the backlog agrees with a list as requests come and go, and ends empty" {
  var rng = random.new(each(0..5)), backlog = Backlog.new(), added = List<Request>()
  for step in 0..1000 {
    if step < 500 and rng.below(4) > 0 {
      request = Request {
        id: RequestId(step),
        amount: if step % 50 == 0 { Int.max_value() } else { 1 + rng.below(20) },
        min_life: if step % 70 == 0 {
          Duration.from_seconds(Int.max_value())
        } else {
          rng.below(20) * 1h
        },
        due_at: hour(-rng.below(9)),
      }

      backlog.add(request)
      added.push(request)
    } else if not added.is_empty() {
      backlog.remove(added.swap_remove(rng.below(added.size)))
    }

    shelf = random_shelf(edit rng)
    before = (hour(-rng.below(9)), RequestId(rng.below(500)))
    fillable = added.filter(
      other => other.turn() < before and other.amount <= shelf.supply_now(other.min_life)
    )
    expect backlog.first_fillable(shelf, before) == fillable.min_by(other => other.turn())
    expect forks_at_falling_bits(backlog.tree)
  }

  expect backlog.tree.root is none
}
