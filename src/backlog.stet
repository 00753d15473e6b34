// The ordinary requests that have been tried, and found too little. It finds the first that new
// stock can fill, without trying the others one by one.
//
// Its tree keeps requests with similar terms together, whatever their turns, so that one count of
// the stock rules out a whole branch.
import ./lots { Life, Quantity }
import ./requests { Request, RequestId, Turn }
import ./shelf { Shelf }
import ./tree { Branch, Summary, Tree }

// A request's terms. Its id breaks ties.
type Key = (u64, RequestId)

// The bits of the amount alternate with those of the life, so a branch is narrow in both. They're
// taken from floats, whose bits go by ratio, so neither term counts for more because of its unit.
// Only speed depends on this.
fn key_of(request: Request) -> Key {
  (amount, life) = (F32(request.amount).bits(), F32(request.min_life.micros()).bits())
  ((spaced_out(amount) <<% 1) | spaced_out(life), request.id)
}

// Puts a 0 above each bit.
fn spaced_out(bits: u32) -> u64 {
  var spaced = u64(bits)
  spaced = (spaced | (spaced <<% 16)) & 0x0000_ffff_0000_ffff
  spaced = (spaced | (spaced <<% 8)) & 0x00ff_00ff_00ff_00ff
  spaced = (spaced | (spaced <<% 4)) & 0x0f0f_0f0f_0f0f_0f0f
  spaced = (spaced | (spaced <<% 2)) & 0x3333_3333_3333_3333
  (spaced | (spaced <<% 1)) & 0x5555_5555_5555_5555
}

// The least amount, the least life and the first turn of some requests. Each may be a different
// request's.
type Bounds { amount: Quantity, min_life: Life, turn: Turn }

fn Bounds.of(request: Request) -> Bounds {
  Bounds { amount: request.amount, min_life: request.min_life, turn: request.turn() }
}

// The bounds of just one request say all that there is to know about it.
fn Bounds.only_request(self) -> Request {
  Request { id: @turn.1, amount: @amount, min_life: @min_life, due_at: @turn.0 }
}

Bounds is Summary {
  fn least_with(self, other: Bounds) -> Bounds {
    Bounds {
      amount: min(@amount, other.amount),
      min_life: min(@min_life, other.min_life),
      turn: if @turn < other.turn { @turn } else { other.turn },
    }
  }
}

pub type Backlog { tree: Tree<u64, RequestId, Bounds> = Tree.new() }
  claim if @tree.root is some(root) { is_filed_by_terms(root) }

pub fn Backlog.new() -> Backlog {
  claim result.tree.is_empty()

  Backlog {}
}

// What `Shelf.renewed_supply` returned for that life.
type Count { min_life: Life, units: Int }

// Returns the first request ahead of `before` that the new lots have made fillable.
pub fn Backlog.first_fillable(self, shelf: Shelf, before: Turn) -> Request? {
  proved require shelf.is_up_to_date()

  claim @is_first_fillable(result, shelf, before)

  root = try @tree.root
  min_life = root.least.min_life
  search(root, shelf, before, Count { min_life, units: shelf.renewed_supply(min_life) })
}

// `above` is the count for the branch that this one is part of.
fn search(
  branch: Branch<u64, RequestId, Bounds>,
  shelf: Shelf,
  before: Turn,
  above: Count,
) -> Request? {
  proved require shelf.is_up_to_date() and is_filed_by_terms(branch)
  proved require above.min_life <= branch.least.min_life
    and shelf.is_renewed_supply(above.units, above.min_life)

  claim if result is some(request) {
    branch.get(key_of(request))?.only_request() == request and can_fill(request, shelf, before)
  }

  claim every key: Key {
    if branch.get(key) is some(leaf) and is_newly_fillable(leaf, shelf) {
      leaf.turn >= (result?.turn() else before)
    }
  }

  Bounds { amount, min_life, turn } = branch.least
  if turn >= before or amount > above.units { return none }
  units = if min_life == above.min_life { above.units } else { shelf.renewed_supply(min_life) }
  if amount > units { return none }
  some((low, high)) = branch.halves else return branch.least.only_request()

  // What's found in the half with the first turn often rules out all of the other.
  is_low_first = low.least.turn < high.least.turn
  earlier = if is_low_first { low } else { high }
  later = if is_low_first { high } else { low }
  found = search(earlier, shelf, before, Count { min_life, units })
  search(later, shelf, found?.turn() else before, Count { min_life, units }) else found
}

pub fn Backlog.add(edit self, request: Request) {
  proved require not request.is_firm
  proved require every other: Request { other.id != request.id or not @has(other) }

  claim every other: Request { @has(other) == (other == request or (old self).has(other)) }

  @tree.add(key_of(request), Bounds.of(request))
}

pub fn Backlog.remove(edit self, request: Request) {
  proved require @has(request)

  claim every other: Request { @has(other) == (other != request and (old self).has(other)) }

  @tree.remove(key_of(request))
}

// The claims above are written in terms of these definitions.

spec fn is_filed_by_terms(branch: Branch<u64, RequestId, Bounds>) -> Bool {
  every key: Key {
    if branch.get(key) is some(leaf) { key == key_of(leaf.only_request()) }
  }
}

pub spec fn Backlog.has(self, request: Request) -> Bool {
  @tree.get(key_of(request))?.only_request() == request
}

pub spec fn Backlog.is_left_from(self, before: Backlog) -> Bool {
  every request: Request {
    if @has(request) { before.has(request) }
  }
}

// Whether the shelf has enough for `found`, and the new lots haven't made it enough for any request
// that's ahead of that, or else of `before`.
pub spec fn Backlog.is_first_fillable(self, found: Request?, shelf: Shelf, before: Turn) -> Bool {
  (if found is some(request) { @has(request) and can_fill(request, shelf, before) })
    and every key: Key {
      if @tree.get(key) is some(leaf) and is_newly_fillable(leaf, shelf) {
        leaf.turn >= (found?.turn() else before)
      }
    }
}

spec fn can_fill(request: Request, shelf: Shelf, before: Turn) -> Bool {
  request.turn() < before and request.amount <= shelf.free_units_now(request.min_life)
}

spec fn is_newly_fillable(leaf: Bounds, shelf: Shelf) -> Bool {
  shelf.old_free_units_now(leaf.min_life) < leaf.amount <= shelf.free_units_now(leaf.min_life)
}
