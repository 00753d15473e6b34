// The requests that haven't been filled, and the order in which the ordinary ones are served. Firm
// ones wait here too, but bookings.stet fills them.

part proofs/requests

import sorted { SortedMap }
import ./lots { Life, Lot, LotId, Quantity, are_soonest_first, units_from, units_suiting }
import ./shelf { Shelf, longer_life_has_less }

// Identifies a request within one store. It's never reused.
pub type RequestId = distinct Int

pub data Request {
  id: RequestId,
  amount: Quantity,
  min_life: Life,
  due_at: Moment,
  is_firm: Bool = false,
}

// A request that was filled. Each portion is a lot as it stood then, with the quantity that was
// taken from it, and the one that expires soonest is first.
pub type Issue {
  pub readonly request: Request,
  pub readonly at: Moment,
  pub readonly portions: List<Lot>,
}
  claim @portions.sum(lot => lot.quantity) == @request.amount

  // Nothing is issued unripe, on hold, expired or with too little life left.
  claim every lot in @portions { lot.suits(@request.min_life, @at) }
  claim @request.due_at <= @at
  claim are_soonest_first(@portions)

pub Issue is Equal

internal fn Issue.of(request: Request, at: Moment, take portions: List<Lot>) -> Issue {
  proved require portions.sum(lot => lot.quantity) == request.amount and request.due_at <= at
  proved require every lot in portions { lot.suits(request.min_life, at) }
  proved require are_soonest_first(portions)

  Issue { request, at, portions }
}

// When a request is due. Its id breaks ties.
pub type Turn = (Moment, RequestId)

internal fn Request.turn(self) -> Turn { (@due_at, @id) }

pub type Queue {
  requests: SortedMap<Turn, Request> = SortedMap.new(),
  due_times: Map<RequestId, Moment> = Map(),
  // No request up to this one can be filled until there's new stock, since time only takes life
  // away.
  last_tried: Turn? = none,
  // The one exception is a request that has just been moved, which is yet to be tried in its new
  // turn.
  moved: RequestId? = none,
  pub readonly next_id: Int = 1,
}
  claim @requests.is_valid() and @next_id >= 1
  claim every entry in @requests.entries() { entry.key == (entry.value.due_at, entry.value.id) }
  claim every entry in @requests.entries() { @due_times.get(entry.key.1) == entry.key.0 }
  claim every id, due_at in @due_times { Int(id) < @next_id and @requests.has((due_at, id)) }
  claim if @last_tried is some(turn) { Int(turn.1) < @next_id }

pub fn Queue.new() -> Queue { Queue {} }

// Returns the requests in the order in which they're served.
pub fn Queue.list(self) -> List<Request> {
  claim every request in result { @get(request.id) == request }
  claim every id: RequestId {
    if @get(id) is some(request) { result.has(request) }
  }

  claim are_in_turn(result)

  @requests.values()
}

pub fn Queue.get(self, id: RequestId) -> read Request? {
  claim (result is not none) == @due_times.has(id)
  claim if result is some(request) { request.id == id and Int(id) < @next_id }

  @requests.get((try @due_times.get(id), id))
}

// Returns the first moment after `now` at which a request falls due.
pub fn Queue.next_due(self, now: Moment) -> Moment? {
  claim if result is some(due_at) { due_at > now }
  claim if result is some(due_at) {
    any id: RequestId { @get(id)?.due_at == due_at }
  }

  claim every id: RequestId {
    if @get(id) is some(request) and request.due_at > now {
      result is some(due_at) and due_at <= request.due_at
    }
  }

  var later = @requests.iter().greater_than((now, RequestId(Int.max_value())))
  later.next()?.value.due_at
}

pub fn Queue.add(
  edit self,
  amount: Quantity,
  min_life: Life,
  due_at: Moment,
  is_firm: Bool,
) -> Request {
  claim result == Request { id: RequestId(old @next_id), amount, min_life, due_at, is_firm }
  claim (old self).get(result.id) is none and @get(result.id) == result
  claim every other: RequestId { other == result.id or @get(other) == (old self).get(other) }

  id = RequestId(@next_id)
  @next_id += 1
  @due_times[id] = due_at
  request = Request { id, amount, min_life, due_at, is_firm }
  _ = @requests.put((due_at, id), request)
  request
}

// Returns whether the request was in the queue.
pub fn Queue.remove(edit self, id: RequestId) -> Bool {
  claim result == ((old self).get(id) is not none) and @get(id) is none
  claim every other: RequestId { other == id or @get(other) == (old self).get(other) }

  due_at = @due_times.swap_remove(id) else return false
  _ = @requests.remove((due_at, id))
  true
}

// Gives a waiting request its new due time.
pub fn Queue.reschedule(edit self, request: Request) {
  proved require @get(request.id) is not none

  claim @get(request.id) == request and @has_only_moved(request.id, old self)

  _ = @remove(request.id)
  @due_times[request.id] = request.due_at
  _ = @requests.put((request.due_at, request.id), request)
  @moved = request.id
}

// Takes out the firm requests that have been filled.
pub fn Queue.remove_filled(edit self, issues: [Issue]) {
  claim every id: RequestId {
    @get(id)
      == if issues.count(issue => issue.request.id == id) > 0 { none } else { (old self).get(id) }
  }

  claim if issues.is_empty() { identical(self, old self) }

  for issue in issues { _ = @remove(issue.request.id) }
}

// There are at most this many usable units with that much life left.
type Shortage { min_life: Life, units: Int }

fn Shortage.rules_out(self, request: Request) -> Bool {
  request.min_life >= @min_life and request.amount > @units
}

// Returns the first ordinary request that's due and that the shelf has enough for, looking only at
// the turns after `tried`.
fn Queue.first_fillable(self, shelf: Shelf, tried: Turn?) -> Request? {
  claim if result is some(request) { @can_fill(request, shelf) }
  claim if result is some(request) and tried is some(turn) { (request.due_at, request.id) > turn }
  claim if @is_short_up_to(tried, shelf) { @is_short_before(result, shelf) }

  prove every entry in @requests.entries() {
    shelf.units_with(entry.value.min_life) <= shelf.usable_units()
  } by {
    longer_life_has_less(shelf, 0s, entry.value.min_life)
  }

  if shelf.usable_units() == 0 { return none }
  proof longer_life_has_less(shelf, 0s, 0s)
  untried = if tried is some(turn) { @requests.iter().greater_than(turn) } else { @requests.iter() }

  // The latest count often rules out the requests behind it, which is quicker than counting again.
  var shortage = Shortage { min_life: 0s, units: shelf.usable_units() }
  for entry in untried {
    invariant shelf.units_with(shortage.min_life) <= shortage.units
    invariant if tried is some(turn) {
      every other in _rest.entries() { other.key > turn }
    }

    invariant _rest.is_valid() and not _rest.is_reversed()
    invariant every other in _rest.entries() { @requests.get(other.key) == other.value }
    invariant if @is_short_up_to(tried, shelf) {
      every other in @requests.entries() {
        is_short(other.value, shelf) or sorted.has_entry(_rest.entries(), other)
      }
    }

    request = entry.value
    if request.due_at > shelf.now { break }
    proof longer_life_has_less(shelf, shortage.min_life, request.min_life)
    if request.is_firm or request.amount > shelf.usable_units() or shortage.rules_out(request) {
      continue
    }

    units = shelf.supply(request.min_life)
    if units >= request.amount { return request }
    shortage = Shortage { min_life: request.min_life, units }
  }

  none
}

// Returns the request that has just been moved, if the shelf has enough for it and `first_fillable`
// would pass over its turn.
fn Queue.fillable_moved(self, shelf: Shelf, tried: Turn?) -> Request? {
  claim if result is some(request) { @can_fill(request, shelf) }
  claim if @moved is none { result is none }
  claim if @can_skip_to(tried, shelf) {
    if result is some(request) {
      @is_short_before(request, shelf) and @is_short_but_for(request.id, tried, shelf)
    } else {
      @is_short_up_to(tried, shelf)
    }
  }

  prove every entry in @requests.entries() { @get(entry.key.1) == entry.value }
  request = try @get(try @moved)
  last = try tried
  if request.is_firm or request.due_at > shelf.now or (request.due_at, request.id) > last {
    return none
  }

  if shelf.supply(request.min_life) >= request.amount { request } else { none }
}

// Gives each ordinary request that's due its turn, and fills those that the shelf has enough for.
pub fn Queue.serve(edit self, edit shelf: Shelf) -> List<Issue> {
  proved require shelf.is_up_to_date()

  // No request that could be filled is left waiting.
  claim if (old self).can_resume(old shelf) { @is_served(shelf) and @kept_turns(result, shelf) }
  claim shelf.is_up_to_date() and not shelf.has_new_stock and not shelf.has_new_offer
  claim @is_left_after(result, old self)
  claim were_drawn(result, old shelf, shelf)
  claim if (old self).is_served(old shelf)
      and not old shelf.has_new_stock
      and not old shelf.has_new_offer {
    result.is_empty() and @has_same_requests(old self) and identical(shelf, old shelf)
  }

  tried = if shelf.has_new_stock { none } else { @last_tried }
  moved = @fillable_moved(shelf, tried)
  first = moved else @first_fillable(shelf, tried)
  @last_tried = (shelf.now, RequestId(@next_id - 1))
  @moved = none
  issues = @fill_from(first, if moved is none { none } else { tried }, edit shelf)
  shelf.mark_offered()
  issues
}

// Fills `first`, and then each request behind both it and `tried` that the shelf still has enough
// for. It's apart from `serve` so that a proof can see that, without a move, where the search began
// has no effect on the rest.
fn Queue.fill_from(edit self, first: Request?, tried: Turn?, edit shelf: Shelf) -> List<Issue> {
  proved require shelf.is_up_to_date()
  proved require if first is some(request) { @can_fill(request, shelf) }

  spec skips_only_short = (old self).is_short_before(first, old shelf)
    and (old self).is_short_but_for(first?.id, tried, old shelf)
  claim if skips_only_short { @is_short_before(none, shelf) and @kept_turns(result, shelf) }

  claim shelf.is_up_to_date()
  claim @is_left_after(result, old self)
  claim were_drawn(result, old shelf, shelf)
  claim if first is none {
    result.is_empty() and identical(self, old self) and identical(shelf, old shelf)
  }

  var next = first, issues = List<Issue>()
  while next is some(request) {
    decreases @requests.size
    invariant if next is some(fillable) { @can_fill(fillable, shelf) }
    invariant if skips_only_short { @is_short_before(next, shelf) }
    invariant if skips_only_short { @is_short_but_for(next?.id, tried, shelf) }
    invariant if skips_only_short { @kept_turns_before(next, issues, shelf) }
    invariant if first is none {
      next is none
        and issues.is_empty()
        and identical(self, old self)
        and identical(shelf, old shelf)
    }

    invariant @is_left_after(issues, old self)

    // This is what `draws_add_up` carries forward.
    invariant were_drawn(issues, old shelf, shelf)

    spec queued = self
    spec stocked = shelf
    issue = @fill(request, edit shelf)
    turn = (request.due_at, request.id)
    next = @first_fillable(shelf, if tried is some(last) and last > turn { last } else { turn })
    proof draws_add_up(issues, issue, old shelf, stocked, shelf)
    proof turns_add_up(issues, issue, next, queued, stocked, self, shelf)
    issues.push(issue)
  }

  issues
}

fn Queue.fill(edit self, request: Request, edit shelf: Shelf) -> Issue {
  proved require shelf.is_up_to_date() and @can_fill(request, shelf)

  claim result.request == request
    and @get(request.id) is none
    and @requests.size < old @requests.size
  claim every other: RequestId { other == request.id or @get(other) == (old self).get(other) }
  claim shelf.is_up_to_date() and were_drawn([result], old shelf, shelf)
  claim every life: Life {
    shelf.units_with(life) + units_suiting(result.portions, life, result.at)
      == (old shelf).units_with(life)
  }

  claim if (old self).is_short_before(request, old shelf) {
    @is_short_up_to((request.due_at, request.id), shelf)
  }

  claim every tried: Turn {
    if (old self).is_short_but_for(request.id, tried, old shelf) { @is_short_up_to(tried, shelf) }
  }

  _ = @remove(request.id)

  // This makes the proof of the first claim quicker and steadier.
  prove @get(request.id) is none and @requests.size < old @requests.size
  Issue { request, at: shelf.now, portions: shelf.draw(request.amount, request.min_life) }
}

// The claims above are written in terms of these definitions.

// Whether a request has left the queue just if it was filled, and was filled once.
pub spec fn Queue.is_left_after(self, issues: [Issue], before: Queue) -> Bool {
  (every issue in issues { before.get(issue.request.id) == issue.request })
    and (every id: RequestId { @get(id) is none or @get(id) == before.get(id) })
    and every id: RequestId {
      @count_of(id) + issues.count(issue => issue.request.id == id) == before.count_of(id)
    }
}

// Whether the issues took just their own units from the shelf.
pub spec fn were_taken(issues: [Issue], before: Shelf, after: Shelf) -> Bool {
  after.is_left_from(before)
    and after.total() + issues.sum(issue => issue.request.amount) == before.total()
    and (every id: LotId {
      after.units_in(id) + units_issued_from(issues, id) == before.units_in(id)
    })
    and every issue in issues {
      issue.at == after.now and every lot in issue.portions { before.includes(lot) }
    }
}

// Whether they were ordinary ones, which took only free units, and none passed over a lot that
// expires sooner, whether that's left or went to a later one.
pub spec fn were_drawn(issues: [Issue], before: Shelf, after: Shelf) -> Bool {
  were_taken(issues, before, after)
    and after.has_same_reserved(before)
    and (every issue in issues {
      not issue.request.is_firm and after.has_none_sooner(issue.portions, issue.request.min_life)
    })
    and had_first_pick(issues)
}

// Every request is ahead of none.
spec fn Request.is_ahead_of(self, next: Request?) -> Bool {
  if next is some(other) {
    @due_at < other.due_at or (@due_at == other.due_at and @id < other.id)
  }
}

// Whether the issues are in order of due time and then of id, and passed no ordinary request that
// could have been filled in its turn.
pub spec fn Queue.kept_turns(self, issues: [Issue], shelf: Shelf) -> Bool {
  @kept_turns_before(none, issues, shelf)
}

spec fn Queue.kept_turns_before(self, next: Request?, issues: [Issue], shelf: Shelf) -> Bool {
  opaque

  were_filled_in_turn(issues)
    and (every issue in issues { issue.request.is_ahead_of(next) })
    and every id: RequestId {
      if @get(id) is some(waiting)
          and not waiting.is_firm
          and waiting.due_at <= shelf.now
          and waiting.is_ahead_of(next) {
        was_short_in_turn(waiting, issues, shelf)
      }
    }
}

// Whether requests are in order of due time and then of id, with none listed twice.
pub spec fn are_in_turn(requests: [Request]) -> Bool {
  every later in 0..requests.size {
    every earlier in 0..later { requests[earlier].is_ahead_of(requests[later]) }
  }
}

spec fn were_filled_in_turn(issues: [Issue]) -> Bool {
  every later in 0..issues.size {
    every earlier in 0..later { issues[earlier].request.is_ahead_of(issues[later].request) }
  }
}

// Whether a request would be short even with what went to the requests behind it.
spec fn was_short_in_turn(request: Request, issues: [Issue], shelf: Shelf) -> Bool {
  shelf.units_with(request.min_life) + units_behind(request, issues) < request.amount
}

spec fn units_behind(request: Request, issues: [Issue]) -> Int {
  issues.sum(issue => if request.is_ahead_of(issue.request) {
    units_suiting(issue.portions, request.min_life, issue.at)
  } else {
    0
  })
}

pub spec fn units_issued_from(issues: [Issue], id: LotId) -> Int {
  issues.sum(issue => units_from(issue.portions, id))
}

pub spec fn Queue.count_of(self, id: RequestId) -> Int {
  if @get(id) is none { 0 } else { 1 }
}

// The free units are never enough for a firm request, which is only filled from its own.
spec fn is_short(request: Request, shelf: Shelf) -> Bool {
  request.is_firm or shelf.units_with(request.min_life) < request.amount
}

spec fn Queue.is_short_up_to(self, tried: Turn?, shelf: Shelf) -> Bool {
  if tried is some(turn) {
    every entry in @requests.entries() { entry.key > turn or is_short(entry.value, shelf) }
  }
}

// The same, but leaving out one request.
spec fn Queue.is_short_but_for(self, id: RequestId?, tried: Turn?, shelf: Shelf) -> Bool {
  if tried is some(turn) {
    every entry in @requests.entries() {
      entry.key > turn or id == entry.key.1 or is_short(entry.value, shelf)
    }
  }
}

spec fn Queue.can_fill(self, request: Request, shelf: Shelf) -> Bool {
  @get(request.id) == request and request.due_at <= shelf.now and not is_short(request, shelf)
}

// Whether each request that's due and ahead of `next` is short. With none, they're all ahead.
spec fn Queue.is_short_before(self, next: Request?, shelf: Shelf) -> Bool {
  every entry in @requests.entries() {
    entry.key.0 > shelf.now
      or is_short(entry.value, shelf)
      or (next is some(first) and entry.key >= (first.due_at, first.id))
  }
}

// Whether it's right to try `moved` and go on from `last_tried`, as `serve` does if there's no new
// stock.
pub spec fn Queue.can_resume(self, shelf: Shelf) -> Bool {
  shelf.has_new_stock or @can_skip_to(@last_tried, shelf)
}

// Whether the requests up to `tried` are short, but for one that has been moved, which is then due.
spec fn Queue.can_skip_to(self, tried: Turn?, shelf: Shelf) -> Bool {
  @is_short_but_for(@moved, tried, shelf)
    and if @moved is not none and tried is some(turn) { turn.0 <= shelf.now }
}

// Whether every ordinary request that's due lacks the stock to fill it.
pub spec fn Queue.is_served(self, shelf: Shelf) -> Bool {
  @moved is none
    and (if @last_tried is some(turn) { turn.0 <= shelf.now })
    and every entry in @requests.entries() {
      entry.key.0 > shelf.now or is_short(entry.value, shelf)
    }
}

// Whether, of the lots that suited each request, no later issue got one that expires sooner.
pub spec fn had_first_pick(issues: [Issue]) -> Bool {
  every later in 0..issues.size {
    every earlier in 0..later { issues[earlier].passed_over_none(issues[later].portions) }
  }
}

pub spec fn Issue.passed_over_none(self, others: [Lot]) -> Bool {
  every other in others {
    if other.suits(@request.min_life, @at) {
      every portion in @portions { portion.goes_no_later_than(other) }
    }
  }
}

pub spec fn Queue.has_tried_same(self, other: Queue) -> Bool {
  @last_tried == other.last_tried and @moved == other.moved
}

// Whether just that request has changed since `before`, and it's marked to be tried again.
pub spec fn Queue.has_only_moved(self, id: RequestId, before: Queue) -> Bool {
  @moved == id
    and @last_tried == before.last_tried
    and every other: RequestId { other == id or @get(other) == before.get(other) }
}

pub spec fn Queue.has_same_requests(self, other: Queue) -> Bool {
  identical(@requests, other.requests)
    and identical(@due_times, other.due_times)
    and @next_id == other.next_id
}

// `serve`, on copies.
pub fn Queue.served(self, shelf: Shelf) -> (Queue, Shelf, List<Issue>)? {
  proved require shelf.is_up_to_date()

  var queue = copy self, left = copy shelf
  issues = queue.serve(edit left)
  (queue, left, issues)
}

// `remove_filled`, on a copy.
pub fn Queue.without(self, issues: [Issue]) -> Queue? {
  var queue = copy self
  queue.remove_filled(issues)
  queue
}
