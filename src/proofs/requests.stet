// Lemmas about serving the queue.
part of requests

pub proof fn waiting_leaves_short(queue: Queue, shelf: Shelf, later: Shelf) {
  require queue.is_served(shelf), shelf.now <= later.now, later.differs_only_in_time(shelf)
  require every id: RequestId {
    if queue.get(id) is some(request) { request.due_at <= shelf.now or request.due_at > later.now }
  }

  claim queue.is_served(later)

  prove every entry in queue.requests.entries() { queue.get(entry.key.1) == entry.value }
}

pub proof fn removing_keeps_turns(before: Queue, after: Queue, issues: [Issue], shelf: Shelf) {
  require every id: RequestId { after.get(id) is none or after.get(id) == before.get(id) }
  require after.has_only_lost(before)

  claim if before.kept_turns(issues, shelf) { after.kept_turns(issues, shelf) }
  claim if before.is_served(shelf) { after.is_served(shelf) }
}

pub proof fn clearing_keeps_turns(queue: Queue, issues: [Issue], before: Shelf, after: Shelf) {
  require identical(before.with_nothing_new(), after)

  claim if queue.kept_turns(issues, before) { queue.kept_turns(issues, after) }
  claim if queue.is_served(before) { queue.is_served(after) }
}

pub proof fn taking_ignores_reserved(issues: [Issue], first: Shelf, before: Shelf, after: Shelf) {
  require were_taken(issues, before, after), before.has_same_lots(first)

  claim were_taken(issues, first, after)

  prove every issue in issues {
    every lot in issue.portions { before.includes(lot) and first.includes(lot) }
  }
}

pub proof fn takings_add_up(
  first: [Issue],
  second: [Issue],
  before: Shelf,
  between: Shelf,
  after: Shelf,
) {
  require were_taken(first, before, between), were_taken(second, between, after)
  require between.now == after.now

  claim were_taken(first + second, before, after)

  prove every issue in second {
    every lot in issue.portions { between.includes(lot) and before.includes(lot) }
  }
}

// This and the next carry the invariants of `Queue.serve` over one more issue.
proof fn draws_add_up(issues: [Issue], last: Issue, before: Shelf, between: Shelf, after: Shelf) {
  require were_drawn(issues, before, between), were_drawn([last], between, after)
  require between.now == after.now

  claim were_drawn(issues + [last], before, after)

  prove every lot in last.portions { between.includes(lot) }

  takings_add_up(issues, [last], before, between, after)
  prove every id: LotId {
    after.free_in(id) + units_from(last.portions, id) == between.free_in(id)
  }

  prove every id: LotId { units_from(last.portions, id) >= 0 }

  prove every lot in last.portions { between.free_in(lot.id) > 0 }
  prove every id: LotId { after.free_in(id) <= between.free_in(id) }
  prove every issue in issues {
    after.has_none_sooner(issue.portions, issue.request.min_life)
  }

  prove every issue in issues { issue.passed_over_none(last.portions) }
}

proof fn turns_add_up(
  issues: [Issue],
  last: Issue,
  next: Request?,
  queued: Queue,
  stocked: Shelf,
  queue: Queue,
  shelf: Shelf,
) {
  require every id: RequestId { queue.get(id) is none or queue.get(id) == queued.get(id) }
  require stocked.now == shelf.now, last.at == shelf.now
  require every life: Life {
    shelf.free_units_now(life) + units_suiting(last.portions, life, last.at)
      == stocked.free_units_now(life)
  }

  spec was_kept = last.request.is_ahead_of(next)
    and queued.kept_turns_before(last.request, issues, stocked)
    and queue.is_short_before(next, shelf)
  claim if was_kept { queue.kept_turns_before(next, issues + [last], shelf) }

  if not was_kept { return }
  prove every id: RequestId {
    if queue.get(id) is some(waiting)
        and not waiting.is_firm
        and waiting.due_at <= shelf.now
        and waiting.is_ahead_of(next) {
      was_short_in_turn(waiting, issues + [last], shelf)
    }
  } by {
    if queue.get(id) is some(request) and not request.is_firm {
      prove is_short(request, shelf)
      if request.is_ahead_of(last.request) {
        prove was_short_in_turn(request, issues, stocked)
      } else {
        prove every issue in issues { not request.is_ahead_of(issue.request) }
      }
    }
  }
}
