// Lemmas about serving the queue.
part of requests

pub proof fn serving_ignores_last_tried(a: Queue, b: Queue, shelf: Shelf) {
  require shelf.is_up_to_date(), a.has_same_requests(b), a.can_resume(shelf), b.can_resume(shelf)
  claim identical(a.served(shelf), b.served(shelf))
  prove a.first_fillable(shelf, if shelf.has_new_stock { none } else { a.last_tried })
    == b.first_fillable(shelf, if shelf.has_new_stock { none } else { b.last_tried })
}

// This and the next carry `fill_from`'s invariants over one more issue.
proof fn draws_add_up(issues: [Issue], last: Issue, before: Shelf, between: Shelf, after: Shelf) {
  require were_drawn(issues, before, between), were_drawn([last], between, after)
  require between.now == after.now

  claim were_drawn(issues + [last], before, after)

  prove every lot in last.portions { between.includes(lot) }
  prove every lot in last.portions { before.includes(lot) }
  prove every issue in issues {
    after.has_none_sooner(issue.portions, issue.request.min_life)
  }

  prove every issue in issues { issue.passed_over_none(last.portions) }
  prove had_first_pick(issues + [last])
}

proof fn turns_add_up(
  issues: [Issue],
  last: Issue,
  next: Request?,
  queued: Queue,
  stocked: Shelf,
  queue: Queue,
  shelf: Shelf,
) {
  require last.request.is_ahead_of(next)
  require every id: RequestId { queue.get(id) is none or queue.get(id) == queued.get(id) }
  require stocked.now == shelf.now, last.at == shelf.now
  require every life: Life {
    shelf.units_with(life) + units_suiting(last.portions, life, last.at) == stocked.units_with(life)
  }

  spec was_kept =
    queued.kept_turns_before(last.request, issues, stocked) and queue.is_short_before(next, shelf)
  claim if was_kept { queue.kept_turns_before(next, issues + [last], shelf) }

  if not was_kept { return }
  prove every id: RequestId {
    if queue.get(id) is some(waiting)
        and waiting.due_at <= shelf.now
        and waiting.is_ahead_of(next) {
      was_short_in_turn(waiting, issues + [last], shelf)
    }
  } by {
    if queue.get(id) is some(request) {
      prove is_short(request, shelf)
      if request.is_ahead_of(last.request) {
        prove was_short_in_turn(request, issues, stocked)
      } else {
        prove every issue in issues { not request.is_ahead_of(issue.request) }
      }
    }
  }
}
