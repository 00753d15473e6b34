// The requests that haven't been filled, and the order in which they're served.
import sorted { SortedMap }
import ./lots { Life, Lot, Quantity }
import ./shelf { Shelf }

// Identifies a request within one store. It's never reused.
pub type RequestId = distinct Int

pub data Request { id: RequestId, amount: Quantity, min_life: Life, due_at: Moment }

// A request that was filled. Each portion is a lot as it stood then, with the quantity that was
// taken from it, and the one that expires soonest is first.
pub type Issue {
  pub readonly request: Request,
  pub readonly at: Moment,
  pub readonly portions: List<Lot>,
}
  claim @portions.sum(lot => lot.quantity) == @request.amount

  // Nothing is issued unripe, on hold, expired or with too little life left.
  claim every lot in @portions { lot.suits(@request.min_life, @at) }
  claim @request.due_at <= @at

pub Issue is Equal

// When a request is due. Its id breaks ties.
type Turn = (Moment, RequestId)

pub type Queue {
  requests: SortedMap<Turn, Request> = SortedMap.new(),
  due_times: Map<RequestId, Moment> = Map(),
  // No request up to this one can be filled until there's new stock, since time only takes life
  // away.
  last_tried: Turn? = none,
  next_id: Int = 1,
}
  claim @requests.is_valid()
  claim every entry in @requests.entries() { entry.key == (entry.value.due_at, entry.value.id) }

pub fn Queue.new() -> Queue { Queue {} }

// Returns the requests in the order in which they're served.
pub fn Queue.list(self) -> List<Request> { @requests.values() }

pub fn Queue.get(self, id: RequestId) -> read Request? {
  @requests.get((try @due_times.get(id), id))
}

// Returns the first moment after `now` at which a request falls due.
pub fn Queue.next_due(self, now: Moment) -> Moment? {
  claim if result is some(due_at) { due_at >= now }

  var later = @requests.iter().greater_than((now, RequestId(Int.max_value())))
  later.next()?.value.due_at
}

pub fn Queue.add(edit self, amount: Quantity, min_life: Life, due_at: Moment) -> RequestId {
  id = RequestId(@next_id)
  @next_id += 1
  @due_times[id] = due_at
  _ = @requests.put((due_at, id), Request { id, amount, min_life, due_at })
  id
}

// Returns whether the request was in the queue.
pub fn Queue.remove(edit self, id: RequestId) -> Bool {
  due_at = @due_times.swap_remove(id) else return false
  _ = @requests.remove((due_at, id))
  true
}

// There are at most this many usable units with that much life left.
type Shortage { min_life: Life, units: Int }

fn Shortage.rules_out(self, request: Request) -> Bool {
  request.min_life >= @min_life and request.amount > @units
}

// Gives each request that's due its turn, and fills those that the shelf has enough for.
pub fn Queue.serve(edit self, edit shelf: Shelf) -> List<Issue> {
  proved require shelf.is_up_to_date()

  claim shelf.is_up_to_date() and shelf.is_left_from(old shelf)
  claim every issue in result {
    issue.at == shelf.now and every lot in issue.portions { (old shelf).includes(lot) }
  }

  // No request passes over a lot that expires sooner, whether that's left or goes to a later one.
  claim every issue in result {
    shelf.has_none_sooner(issue.portions, issue.request.min_life)
  }

  claim had_first_pick(result)

  claim shelf.total() + result.sum(issue => issue.request.amount) == (old shelf).total()

  var untried = @requests.iter(), issues = List<Issue>()
  if not shelf.has_new_stock and @last_tried is some(turn) { untried = untried.greater_than(turn) }

  // Counting walks through the lots, so the latest count is kept for the requests behind it.
  var shortage = Shortage { min_life: 0s, units: shelf.usable_units }
  for entry in copy untried {
    request = entry.value
    if request.due_at > shelf.now or shelf.usable_units == 0 { break }
    @last_tried = entry.key
    if request.amount > shelf.usable_units or shortage.rules_out(request) { continue }

    units = shelf.supply(request.min_life, up_to: request.amount)
    if units < request.amount {
      shortage = Shortage { min_life: request.min_life, units }
    } else {
      portions = shelf.draw(request.amount, request.min_life)
      issues.push(Issue { request, at: shelf.now, portions })
    }
  }

  shelf.mark_offered()
  for issue in issues { _ = @remove(issue.request.id) }
  issues
}

// Whether, of the lots that suited each request, no later issue got one that expires sooner.
spec fn had_first_pick(issues: [Issue]) -> Bool {
  every later in 0..issues.size {
    every earlier in 0..later { passed_over_none(issues[earlier], issues[later].portions) }
  }
}

spec fn passed_over_none(issue: Issue, others: [Lot]) -> Bool {
  every other in others {
    if other.suits(issue.request.min_life, issue.at) {
      every portion in issue.portions { portion.expires_at <= other.expires_at }
    }
  }
}
