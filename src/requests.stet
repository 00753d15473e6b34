// The requests that haven't been filled, and the order in which the ordinary ones are served. Firm
// ones wait here too, but bookings.stet fills them.

part proofs/requests

import sorted { SortedMap }
import ./backlog { Backlog }
import ./lots { Life, Lot, LotId, Quantity, are_soonest_first, units_from, units_suiting }
import ./shelf { Shelf, suiting_units_are_usable }

// Identifies a request within one store. It's never reused.
pub type RequestId = distinct Int

pub data Request {
  id: RequestId,
  amount: Quantity,
  min_life: Life,
  due_at: Moment,
  is_firm: Bool = false,
}

// A request that was filled. Each portion is a lot as it stood then, with the quantity that was
// taken from it, and the one that expires soonest is first.
pub type Issue {
  pub readonly request: Request,
  pub readonly at: Moment,
  pub readonly portions: List<Lot>,
}
  claim @portions.sum(lot => lot.quantity) == @request.amount

  // Nothing is issued unripe, on hold, expired or with too little life left.
  claim every lot in @portions { lot.suits(@request.min_life, @at) }
  claim @request.due_at <= @at
  claim are_soonest_first(@portions)

pub Issue is Equal

internal fn Issue.of(request: Request, at: Moment, take portions: List<Lot>) -> Issue {
  proved require portions.sum(lot => lot.quantity) == request.amount and request.due_at <= at
  proved require every lot in portions { lot.suits(request.min_life, at) }
  proved require are_soonest_first(portions)

  Issue { request, at, portions }
}

// When a request is due. Its id breaks ties.
pub type Turn = (Moment, RequestId)

internal fn Request.turn(self) -> Turn { (@due_at, @id) }

pub type Queue {
  requests: SortedMap<Turn, Request> = SortedMap.new(),
  due_times: Map<RequestId, Moment> = Map(),
  // Each ordinary request is also in one of these. It goes to the backlog once it has had its turn
  // and found too little.
  untried: SortedMap<Turn, Request> = SortedMap.new(),
  backlog: Backlog = Backlog.new(),
  pub readonly next_id: Int = 1,
}
  claim @requests.is_valid() and @untried.is_valid() and @next_id >= 1
  claim every entry in @requests.entries() { entry.key == (entry.value.due_at, entry.value.id) }
  claim every entry in @requests.entries() { @due_times.get(entry.key.1) == entry.key.0 }
  claim every id, due_at in @due_times { Int(id) < @next_id and @requests.has((due_at, id)) }
  claim every entry in @requests.entries() {
    entry.value.is_firm or @untried.has(entry.key) or @backlog.has(entry.value)
  }

  claim every entry in @untried.entries() {
    @requests.get(entry.key) == entry.value and not entry.value.is_firm
  }

  claim every request: Request {
    if @backlog.has(request) {
      @requests.get(request.turn()) == request
        and not request.is_firm
        and not @untried.has(request.turn())
    }
  }

pub fn Queue.new() -> Queue { Queue {} }

// Returns the requests in the order in which they're served.
pub fn Queue.list(self) -> List<Request> {
  claim every request in result { @get(request.id) == request }
  claim every id: RequestId {
    if @get(id) is some(request) { result.has(request) }
  }

  claim are_in_turn(result)

  prove every later in 0..@requests.size {
    every earlier in 0..later {
      @requests.entries()[earlier].key < @requests.entries()[later].key
    }
  }

  @requests.values()
}

pub fn Queue.get(self, id: RequestId) -> read Request? {
  claim (result is not none) == @due_times.has(id)
  claim if result is some(request) { request.id == id and Int(id) < @next_id }

  @requests.get((try @due_times.get(id), id))
}

// Returns the first moment after `now` at which a request falls due.
pub fn Queue.next_due(self, now: Moment) -> Moment? {
  claim if result is some(due_at) { due_at > now }
  claim if result is some(due_at) {
    any id: RequestId { @get(id)?.due_at == due_at }
  }

  claim every id: RequestId {
    if @get(id) is some(request) and request.due_at > now {
      result is some(due_at) and due_at <= request.due_at
    }
  }

  var later = @requests.iter().greater_than((now, RequestId(Int.max_value())))
  later.next()?.value.due_at
}

pub fn Queue.add(
  edit self,
  amount: Quantity,
  min_life: Life,
  due_at: Moment,
  is_firm: Bool,
) -> Request {
  claim result == Request { id: RequestId(old @next_id), amount, min_life, due_at, is_firm }
  claim (old self).get(result.id) is none and @get(result.id) == result
  claim @differs_only_in(result.id, old self)

  request = Request { id: RequestId(@next_id), amount, min_life, due_at, is_firm }
  @next_id += 1
  @put(request)
  request
}

fn Queue.put(edit self, request: Request) {
  proved require @get(request.id) is none and Int(request.id) < @next_id

  claim @get(request.id) == request and @differs_only_in(request.id, old self)

  @due_times[request.id] = request.due_at
  _ = @requests.put(request.turn(), request)
  if not request.is_firm { _ = @untried.put(request.turn(), request) }
}

// Returns whether the request was in the queue.
pub fn Queue.remove(edit self, id: RequestId) -> Bool {
  claim result == ((old self).get(id) is not none) and @get(id) is none
  claim @differs_only_in(id, old self)

  due_at = @due_times.swap_remove(id) else return false

  // The lookup below can't fail.
  prove @requests.has((due_at, id))
  request = @requests.remove((due_at, id)) else panic("the request has a due time")
  if not request.is_firm and @untried.remove(request.turn()) is none { @backlog.remove(request) }
  true
}

// Gives a waiting request its new due time.
pub fn Queue.reschedule(edit self, request: Request) {
  proved require @get(request.id) is not none

  claim @get(request.id) == request and @differs_only_in(request.id, old self)

  _ = @remove(request.id)
  @put(request)
}

// Takes out the firm requests that have been filled.
pub fn Queue.remove_filled(edit self, issues: [Issue]) {
  claim every id: RequestId {
    @get(id)
      == if issues.count(issue => issue.request.id == id) > 0 { none } else { (old self).get(id) }
  }

  claim if issues.is_empty() { identical(self, old self) }
  claim @has_only_lost(old self)

  for issue in issues { _ = @remove(issue.request.id) }
}

// Returns the first ordinary request that's due and that the shelf has enough for.
fn Queue.next_to_fill(edit self, shelf: Shelf) -> Request? {
  proved require shelf.is_up_to_date()

  claim if result is some(request) { @can_fill(request, shelf) } else { @has_tried_all(shelf) }
  claim if (old self).can_resume(shelf) { @can_resume(shelf) and @is_short_before(result, shelf) }
  claim if (old self).is_served(shelf) { result is none and identical(self, old self) }

  prove every life: Life { shelf.free_units_now(life) <= shelf.usable_units() } by {
    suiting_units_are_usable(shelf, life)
  }

  if shelf.usable_units() == 0 { return none }
  newcomer = @try_newcomers(shelf)
  before = newcomer?.turn() else (shelf.now, RequestId(@next_id))
  @backlog.first_fillable(shelf, before) else newcomer
}

// The same, but of the untried requests. Those ahead of it go to the backlog.
fn Queue.try_newcomers(edit self, shelf: Shelf) -> Request? {
  claim if result is some(request) { @can_fill(request, shelf) }
  claim every entry in @untried.entries() {
    if result is some(request) { entry.key >= request.turn() } else { entry.key.0 > shelf.now }
  }

  claim if (old self).can_resume(shelf) { @can_resume(shelf) }
  claim if (old self).has_none_to_try(shelf.now) { identical(self, old self) }

  while @untried.first()?.value is some(request) and request.due_at <= shelf.now {
    decreases @untried.size
    invariant if (old self).can_resume(shelf) { @can_resume(shelf) }
    invariant if (old self).has_none_to_try(shelf.now) { identical(self, old self) }

    if shelf.supply_now(request.min_life) >= request.amount { return request }
    _ = @untried.remove(request.turn())
    @backlog.add(request)
  }

  none
}

// Gives each ordinary request that's due its turn, and fills those that the shelf has enough for.
// One in the backlog is only tried again if a new lot might suit it.
pub fn Queue.serve(edit self, edit shelf: Shelf) -> List<Issue> {
  proved require shelf.is_up_to_date()

  // No request that could be filled is left waiting.
  spec resumes = (old self).can_resume(old shelf)
  claim if resumes { @is_served(shelf) and @kept_turns(result, shelf) }
  claim shelf.is_up_to_date()
  claim @is_left_after(result, old self)
  claim were_drawn(result, old shelf, shelf)
  claim if (old self).is_served(old shelf) {
    result.is_empty() and identical(self, old self) and identical(shelf, old shelf)
  }

  var next = @next_to_fill(shelf), issues = List<Issue>()
  while next is some(request) {
    decreases @requests.size
    invariant if next is some(fillable) {
      @can_fill(fillable, shelf)
    } else {
      @has_tried_all(shelf)
    }

    invariant if resumes { @can_resume(shelf) and @is_short_before(next, shelf) }
    invariant if resumes { @kept_turns_before(next, issues, shelf) }
    invariant if (old self).is_served(old shelf) {
      next is none
        and issues.is_empty()
        and identical(self, old self)
        and identical(shelf, old shelf)
    }

    invariant @is_left_after(issues, old self)

    // This is what `draws_add_up` carries forward.
    invariant were_drawn(issues, old shelf, shelf)

    spec queued = self
    spec stocked = shelf
    issue = @fill(request, edit shelf)
    next = @next_to_fill(shelf)
    prove if resumes { request.is_ahead_of(next) }
    proof draws_add_up(issues, issue, old shelf, stocked, shelf)
    proof turns_add_up(issues, issue, next, queued, stocked, self, shelf)
    issues.push(issue)
  }

  issues
}

fn Queue.fill(edit self, request: Request, edit shelf: Shelf) -> Issue {
  proved require shelf.is_up_to_date() and @can_fill(request, shelf)

  claim result.request == request
    and @get(request.id) is none
    and @requests.size < old @requests.size
  claim @differs_only_in(request.id, old self)
  claim shelf.is_up_to_date() and were_drawn([result], old shelf, shelf)
  claim every life: Life {
    shelf.free_units_now(life) + units_suiting(result.portions, life, result.at)
      == (old shelf).free_units_now(life)
  }

  claim if (old self).is_short_before(request, old shelf) { @is_short_before(request, shelf) }
  claim shelf.has_no_more_old_units(old shelf)

  _ = @remove(request.id)

  // This makes the proof of the first claim quicker and steadier.
  prove @get(request.id) is none and @requests.size < old @requests.size
  Issue { request, at: shelf.now, portions: shelf.draw(request.amount, request.min_life) }
}

// The claims above are written in terms of these definitions.

// Whether a request has left the queue just if it was filled, and was filled once.
pub spec fn Queue.is_left_after(self, issues: [Issue], before: Queue) -> Bool {
  (every issue in issues { before.get(issue.request.id) == issue.request })
    and (every id: RequestId { @get(id) is none or @get(id) == before.get(id) })
    and every id: RequestId {
      @count_of(id) + issues.count(issue => issue.request.id == id) == before.count_of(id)
    }
}

// Whether the issues took just their own units from the shelf.
pub spec fn were_taken(issues: [Issue], before: Shelf, after: Shelf) -> Bool {
  after.is_left_from(before)
    and after.total() + issues.sum(issue => issue.request.amount) == before.total()
    and (every id: LotId {
      after.units_in(id) + units_issued_from(issues, id) == before.units_in(id)
    })
    and every issue in issues {
      issue.at == after.now and every lot in issue.portions { before.includes(lot) }
    }
}

// Whether they were ordinary ones, which took only free units, and none passed over a lot that
// expires sooner, whether that's left or went to a later one.
pub spec fn were_drawn(issues: [Issue], before: Shelf, after: Shelf) -> Bool {
  were_taken(issues, before, after)
    and after.has_same_reserved(before)
    and (every issue in issues {
      not issue.request.is_firm and after.has_none_sooner(issue.portions, issue.request.min_life)
    })
    and had_first_pick(issues)
}

// Every request is ahead of none.
spec fn Request.is_ahead_of(self, next: Request?) -> Bool {
  if next is some(other) {
    @due_at < other.due_at or (@due_at == other.due_at and @id < other.id)
  }
}

// Whether the issues are in order of due time and then of id, and passed no ordinary request that
// could have been filled in its turn.
pub spec fn Queue.kept_turns(self, issues: [Issue], shelf: Shelf) -> Bool {
  @kept_turns_before(none, issues, shelf)
}

spec fn Queue.kept_turns_before(self, next: Request?, issues: [Issue], shelf: Shelf) -> Bool {
  opaque

  were_filled_in_turn(issues)
    and (every issue in issues { issue.request.is_ahead_of(next) })
    and every id: RequestId {
      if @get(id) is some(waiting)
          and not waiting.is_firm
          and waiting.due_at <= shelf.now
          and waiting.is_ahead_of(next) {
        was_short_in_turn(waiting, issues, shelf)
      }
    }
}

// Whether requests are in order of due time and then of id, with none listed twice.
pub spec fn are_in_turn(requests: [Request]) -> Bool {
  every later in 0..requests.size {
    every earlier in 0..later { requests[earlier].is_ahead_of(requests[later]) }
  }
}

spec fn were_filled_in_turn(issues: [Issue]) -> Bool {
  every later in 0..issues.size {
    every earlier in 0..later { issues[earlier].request.is_ahead_of(issues[later].request) }
  }
}

// Whether a request would be short even with what went to the requests behind it.
spec fn was_short_in_turn(request: Request, issues: [Issue], shelf: Shelf) -> Bool {
  shelf.free_units_now(request.min_life) + units_behind(request, issues) < request.amount
}

spec fn units_behind(request: Request, issues: [Issue]) -> Int {
  issues.sum(issue => if request.is_ahead_of(issue.request) {
    units_suiting(issue.portions, request.min_life, issue.at)
  } else {
    0
  })
}

pub spec fn units_issued_from(issues: [Issue], id: LotId) -> Int {
  issues.sum(issue => units_from(issue.portions, id))
}

pub spec fn Queue.count_of(self, id: RequestId) -> Int {
  if @get(id) is none { 0 } else { 1 }
}

// The free units are never enough for a firm request, which is only filled from its own.
spec fn is_short(request: Request, shelf: Shelf) -> Bool {
  request.is_firm or shelf.free_units_now(request.min_life) < request.amount
}

spec fn Queue.can_fill(self, request: Request, shelf: Shelf) -> Bool {
  @get(request.id) == request and request.due_at <= shelf.now and not is_short(request, shelf)
}

// Whether each request that's due and ahead of `next` is short. With none, they're all ahead.
spec fn Queue.is_short_before(self, next: Request?, shelf: Shelf) -> Bool {
  every entry in @requests.entries() {
    entry.key.0 > shelf.now
      or is_short(entry.value, shelf)
      or (next is some(first) and entry.key >= (first.due_at, first.id))
  }
}

// Whether each request in the backlog is due, and would be short without the new lots.
pub spec fn Queue.can_resume(self, shelf: Shelf) -> Bool {
  every request: Request {
    if @backlog.has(request) {
      request.due_at <= shelf.now and shelf.old_free_units_now(request.min_life) < request.amount
    }
  }
}

spec fn Queue.has_none_to_try(self, now: Moment) -> Bool {
  every entry in @untried.entries() { entry.key.0 > now }
}

// Nothing is tried while there are no usable units.
spec fn Queue.has_tried_all(self, shelf: Shelf) -> Bool {
  shelf.usable_units() == 0 or @has_none_to_try(shelf.now)
}

// Whether every ordinary request that's due lacks the stock to fill it.
pub spec fn Queue.is_served(self, shelf: Shelf) -> Bool {
  @is_short_before(none, shelf) and @can_resume(shelf) and @has_tried_all(shelf)
}

// Whether, of the lots that suited each request, no later issue got one that expires sooner.
pub spec fn had_first_pick(issues: [Issue]) -> Bool {
  every later in 0..issues.size {
    every earlier in 0..later { issues[earlier].passed_over_none(issues[later].portions) }
  }
}

pub spec fn Issue.passed_over_none(self, others: [Lot]) -> Bool {
  every other in others {
    if other.suits(@request.min_life, @at) {
      every portion in @portions { portion.goes_no_later_than(other) }
    }
  }
}

// Whether every other request is as it was, and none has joined the backlog.
pub spec fn Queue.differs_only_in(self, id: RequestId, before: Queue) -> Bool {
  (every other: RequestId { other == id or @get(other) == before.get(other) })
    and @backlog.is_left_from(before.backlog)
}

// Whether no request has joined the untried ones or the backlog.
pub spec fn Queue.has_only_lost(self, before: Queue) -> Bool {
  (every entry in @untried.entries() { before.untried.has(entry.key) })
    and @backlog.is_left_from(before.backlog)
}

// `serve`, on copies.
pub fn Queue.served(self, shelf: Shelf) -> (Queue, Shelf, List<Issue>)? {
  proved require shelf.is_up_to_date()

  var queue = copy self, left = copy shelf
  issues = queue.serve(edit left)
  (queue, left, issues)
}

// `remove_filled`, on a copy.
pub fn Queue.without(self, issues: [Issue]) -> Queue? {
  var queue = copy self
  queue.remove_filled(issues)
  queue
}
