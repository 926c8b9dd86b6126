// The list of requests, and one request's screen. Both stay in this file, since an export's address
// comes from its file.
import text_search
import extra/data_table { Query, ServerPage }
import server/backend { Now, User }
import ./access
import ./comparing { Comparison }
import ./history { ShownEntry }
import ./lists
import ./request_rows { ShownRequest }
import ./request_water { Water }
import ./roles
import ./state { State }
import ./tickets { Ticket }
import ./workflow

export query list(user: User, db: State, now: Now, query: Query) -> ServerPage<ShownRequest> {
  claim if succeeds {
    every row in result.rows {
      access.may_see(db, user, row.id) and request_rows.matches_record(db, row)
    }
  }

  (words, statuses) = (lists.search_words(query), lists.filter_values(query, "status"))
  var found =
    access.requests(db, user).map(((id, request)) => request_rows.shown(db, id, request, now))
  found.retain(it => statuses.is_empty() or statuses.has(it.status.name))
  found.retain(
    it => words.all(word => text_search.contains("{it.method} {it.point} {it.asker}", word))
  )
  order = lists.order(query, "-asked_at")
  match order.field {
    "method" => found.sort_by(it => text_search.fold(it.method))
    "day" => found.sort_by(it => it.day)
    "status" => found.sort_by(it => Int(it.status))
    else => {}
  }

  prove every row in found { access.may_see(db, user, row.id) }
  prove every row in found { request_rows.matches_record(db, row) }
  if order.is_descending { found.reverse() }
  query.page_of(found)
}

// Only the laboratory is given `bottle_id`. `comparisons` aren't in the ticket, so a change in them
// doesn't make a decision out of date.
pub data RequestPage {
  request: ShownRequest,
  water: Water,
  comparisons: List<Comparison>,
  ticket: Ticket,
  history: List<ShownEntry>,
  point_id: Text,
  bottle_id: Text?,
  is_own: Bool,
  is_in_lab: Bool,
}

export query one(user: User, db: State, now: Now, id: Text) -> RequestPage {
  claim succeeds == access.may_see(db, user, id)
  claim if succeeds {
    result.ticket.id == id and tickets.is_current(db, result.ticket)
  }

  claim if succeeds { result.ticket.unit == result.request.unit }
  claim if succeeds {
    result.request.id == id and request_rows.matches_record(db, result.request)
  }

  claim if succeeds
      and db.requests.row(id) is some(saved)
      and saved.stage.portion() is some(portion) {
    result.water is :given(sample)
      and request_water.is_sample_of(db, saved, portion.bottle_id, sample)
  }

  claim if succeeds { comparing.are_latest(db, user, id, result.comparisons) }
  claim if succeeds {
    every line in result.comparisons {
      comparing.may_list(db, user, id, line.request.id) and comparing.matches_own_screen(db, line)
    }
  }

  // No operator is shown another person's result.
  claim if succeeds and not roles.has_lab_rank(user.role) {
    every line in result.comparisons { db.requests.row(line.request.id)?.ask.asker_id == user.id }
  }

  // The latest start that's shown is the one that starting goes by.
  claim if succeeds and db.stage_of(id) is some(:accepted(portion)) {
    result.request.progress is :accepted(deadline)
      and db.requests.row(id) is some(saved)
      and db.methods.row(saved.ask.method_id) is some(method)
      and db.bottles.row(portion.bottle_id) is some(bottle)
      and method.limits.get(bottle.kind_id) is some(hours)
      and deadline.at == bottle.collected_at + 1h * hours
      and deadline.has_passed == not workflow.is_ready_to_start(db, id, now)
  }

  request = access.request(db, user, id)
  is_in_lab = roles.is_in_lab(user.role)
  RequestPage {
    request: request_rows.shown(db, id, request, now),
    water: request_water.of(db, request),
    comparisons: comparing.results(db, user, id, request.ask, now),
    ticket: tickets.of(db, id),
    history: history.of(db, id),
    point_id: request.ask.point_id,
    bottle_id: if is_in_lab { request.stage.portion()?.bottle_id } else { none },
    is_own: request.ask.asker_id == user.id,
    is_in_lab,
  }
}
