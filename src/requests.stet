// The requests that haven't been filled, and the order in which they're served.
import sorted { SortedMap }
import ./lots { Life, Lot, LotId, Quantity, are_soonest_first, units_from }
import ./shelf { Shelf, longer_life_has_less }

// Identifies a request within one store. It's never reused.
pub type RequestId = distinct Int

pub data Request { id: RequestId, amount: Quantity, min_life: Life, due_at: Moment }

// A request that was filled. Each portion is a lot as it stood then, with the quantity that was
// taken from it, and the one that expires soonest is first.
pub type Issue {
  pub readonly request: Request,
  pub readonly at: Moment,
  pub readonly portions: List<Lot>,
}
  claim @portions.sum(lot => lot.quantity) == @request.amount

  // Nothing is issued unripe, on hold, expired or with too little life left.
  claim every lot in @portions { lot.suits(@request.min_life, @at) }
  claim @request.due_at <= @at
  claim are_soonest_first(@portions)

pub Issue is Equal

// When a request is due. Its id breaks ties.
type Turn = (Moment, RequestId)

pub type Queue {
  requests: SortedMap<Turn, Request> = SortedMap.new(),
  due_times: Map<RequestId, Moment> = Map(),
  // No request up to this one can be filled until there's new stock, since time only takes life
  // away.
  last_tried: Turn? = none,
  pub readonly next_id: Int = 1,
}
  claim @requests.is_valid() and @next_id >= 1
  claim every entry in @requests.entries() { entry.key == (entry.value.due_at, entry.value.id) }
  claim every entry in @requests.entries() { @due_times.get(entry.key.1) == entry.key.0 }
  claim every id, due_at in @due_times { Int(id) < @next_id and @requests.has((due_at, id)) }
  claim if @last_tried is some(turn) { Int(turn.1) < @next_id }

pub fn Queue.new() -> Queue { Queue {} }

// Returns the requests in the order in which they're served.
pub fn Queue.list(self) -> List<Request> {
  claim every request in result { @get(request.id) == request }
  claim every id: RequestId {
    if @get(id) is some(request) { result.has(request) }
  }

  @requests.values()
}

pub fn Queue.get(self, id: RequestId) -> read Request? {
  claim (result is not none) == @due_times.has(id)
  claim if result is some(request) { request.id == id and Int(id) < @next_id }

  @requests.get((try @due_times.get(id), id))
}

// Returns the first moment after `now` at which a request falls due.
pub fn Queue.next_due(self, now: Moment) -> Moment? {
  claim if result is some(due_at) { due_at > now }
  claim if result is some(due_at) {
    any id: RequestId { @get(id)?.due_at == due_at }
  }

  claim every id: RequestId {
    if @get(id) is some(request) and request.due_at > now {
      result is some(due_at) and due_at <= request.due_at
    }
  }

  var later = @requests.iter().greater_than((now, RequestId(Int.max_value())))
  later.next()?.value.due_at
}

pub fn Queue.add(edit self, amount: Quantity, min_life: Life, due_at: Moment) -> RequestId {
  claim (old self).get(result) is none
    and @get(result) == Request { id: result, amount, min_life, due_at }
  claim every other: RequestId { other == result or @get(other) == (old self).get(other) }

  id = RequestId(@next_id)
  @next_id += 1
  @due_times[id] = due_at
  _ = @requests.put((due_at, id), Request { id, amount, min_life, due_at })
  id
}

// Returns whether the request was in the queue.
pub fn Queue.remove(edit self, id: RequestId) -> Bool {
  claim result == ((old self).get(id) is not none) and @get(id) is none
  claim every other: RequestId { other == id or @get(other) == (old self).get(other) }

  due_at = @due_times.swap_remove(id) else return false
  _ = @requests.remove((due_at, id))
  true
}

// There are at most this many usable units with that much life left.
type Shortage { min_life: Life, units: Int }

fn Shortage.rules_out(self, request: Request) -> Bool {
  request.min_life >= @min_life and request.amount > @units
}

// Returns the first request that's due and that the shelf has enough for, looking only at the turns
// after `tried`.
fn Queue.first_fillable(self, shelf: Shelf, tried: Turn?) -> Request? {
  claim if result is some(request) {
    @get(request.id) == request and request.due_at <= shelf.now and not is_short(request, shelf)
  }

  claim if @is_short_up_to(tried, shelf) {
    every entry in @requests.entries() {
      entry.key.0 > shelf.now
        or is_short(entry.value, shelf)
        or (result is some(first) and entry.key >= (first.due_at, first.id))
    }
  }

  prove every entry in @requests.entries() {
    shelf.units_with(entry.value.min_life) <= shelf.usable_units
  } by {
    longer_life_has_less(shelf, 0s, entry.value.min_life)
  }

  if shelf.usable_units == 0 { return none }
  proof longer_life_has_less(shelf, 0s, 0s)
  untried = if tried is some(turn) { @requests.iter().greater_than(turn) } else { @requests.iter() }

  // Counting walks through the lots, so the latest count is kept for the requests behind it.
  var shortage = Shortage { min_life: 0s, units: shelf.usable_units }
  for entry in untried {
    invariant shelf.units_with(shortage.min_life) <= shortage.units
    invariant _rest.is_valid() and not _rest.is_reversed()
    invariant every other in _rest.entries() { @requests.get(other.key) == other.value }
    invariant if @is_short_up_to(tried, shelf) {
      every other in @requests.entries() {
        is_short(other.value, shelf) or sorted.has_entry(_rest.entries(), other)
      }
    }

    request = entry.value
    if request.due_at > shelf.now { break }
    proof longer_life_has_less(shelf, shortage.min_life, request.min_life)
    if request.amount > shelf.usable_units or shortage.rules_out(request) { continue }
    units = shelf.supply(request.min_life, up_to: request.amount)
    if units == request.amount { return request }
    shortage = Shortage { min_life: request.min_life, units }
  }

  none
}

// Gives each request that's due its turn, and fills those that the shelf has enough for.
pub fn Queue.serve(edit self, edit shelf: Shelf) -> List<Issue> {
  proved require shelf.is_up_to_date()

  // No request that could be filled is left waiting.
  claim if (old self).can_resume(old shelf) { @is_served(shelf) }

  // A request leaves the queue just when it's filled, and is filled once.
  claim every issue in result { (old self).get(issue.request.id) == issue.request }
  claim every id: RequestId {
    @get(id) == if result.any(issue => issue.request.id == id) { none } else { (old self).get(id) }
  }

  claim every later in 0..result.size {
    every earlier in 0..later { result[earlier].request.id != result[later].request.id }
  }

  claim every id: RequestId {
    @count_of(id) + result.count(issue => issue.request.id == id) == (old self).count_of(id)
  }

  claim shelf.is_up_to_date() and shelf.is_left_from(old shelf)
  claim every issue in result {
    issue.at == shelf.now and every lot in issue.portions { (old shelf).includes(lot) }
  }

  // No request passes over a lot that expires sooner, whether that's left or goes to a later one.
  claim every issue in result {
    shelf.has_none_sooner(issue.portions, issue.request.min_life)
  }

  claim had_first_pick(result)

  claim shelf.total() + result.sum(issue => issue.request.amount) == (old shelf).total()
  claim every id: LotId {
    shelf.units_in(id) + units_issued_from(result, id) == (old shelf).units_in(id)
  }

  var tried = if shelf.has_new_stock { none } else { @last_tried }, issues = List<Issue>()
  while @first_fillable(shelf, tried) is some(request) {
    decreases @requests.size
    invariant if (old self).can_resume(old shelf) { @is_short_up_to(tried, shelf) }
    invariant shelf.is_up_to_date() and shelf.is_left_from(old shelf)
    invariant every id: RequestId { @get(id) is none or @get(id) == (old self).get(id) }
    invariant every id: RequestId {
      @count_of(id) + issues.count(issue => issue.request.id == id) == (old self).count_of(id)
    }

    invariant every issue in issues {
      issue.at == shelf.now and every lot in issue.portions { (old shelf).includes(lot) }
    }

    invariant every issue in issues {
      shelf.has_none_sooner(issue.portions, issue.request.min_life)
    }

    invariant had_first_pick(issues)
    invariant every id: LotId {
      shelf.units_in(id) + units_issued_from(issues, id) == (old shelf).units_in(id)
    }

    tried = (request.due_at, request.id)
    _ = @remove(request.id)
    portions = shelf.draw(request.amount, request.min_life)
    issues.push(Issue { request, at: shelf.now, portions })
  }

  @last_tried = (shelf.now, RequestId(@next_id - 1))
  shelf.mark_offered()
  issues
}

// The claims above are written in terms of these definitions.

pub spec fn units_issued_from(issues: [Issue], id: LotId) -> Int {
  issues.sum(issue => units_from(issue.portions, id))
}

pub spec fn Queue.count_of(self, id: RequestId) -> Int {
  if @get(id) is none { 0 } else { 1 }
}

spec fn is_short(request: Request, shelf: Shelf) -> Bool {
  shelf.units_with(request.min_life) < request.amount
}

spec fn Queue.is_short_up_to(self, tried: Turn?, shelf: Shelf) -> Bool {
  if tried is some(turn) {
    every entry in @requests.entries() { entry.key > turn or is_short(entry.value, shelf) }
  }
}

// Whether it's right to go on from `last_tried`, as `serve` does if there's no new stock.
pub spec fn Queue.can_resume(self, shelf: Shelf) -> Bool {
  shelf.has_new_stock or @is_short_up_to(@last_tried, shelf)
}

// Whether every request that's due lacks the stock to fill it.
pub spec fn Queue.is_served(self, shelf: Shelf) -> Bool {
  (if @last_tried is some(turn) { turn.0 <= shelf.now }) and every entry in @requests.entries() {
    entry.key.0 > shelf.now or is_short(entry.value, shelf)
  }
}

// Whether, of the lots that suited each request, no later issue got one that expires sooner.
spec fn had_first_pick(issues: [Issue]) -> Bool {
  every later in 0..issues.size {
    every earlier in 0..later { issues[earlier].passed_over_none(issues[later].portions) }
  }
}

pub spec fn Issue.passed_over_none(self, others: [Lot]) -> Bool {
  every other in others {
    if other.suits(@request.min_life, @at) {
      every portion in @portions { portion.goes_no_later_than(other) }
    }
  }
}
