// Refusing a decision about a request if it was made on a screen that's out of date.
import calls { Seen }
import ./history
import ./request_rows
import ./state { State }

// What a decision about a request passes back. Each step adds to its history, so `revision` differs
// even if it has left a stage and come back to it. Editing its test adds nothing there, and could
// change what a typed result means, so `unit` is here too.
pub data Ticket { id: Text, revision: Int, unit: Text }

pub fn of(db: State, id: Str) -> Ticket {
  Ticket {
    id,
    revision: db.history.count_under(id),
    unit: request_rows.result_unit(db, db.request(id)),
  }
}

// Nothing has happened to the request since the ticket was given out.
pub spec fn is_current(db: State, shown_ticket: Ticket) -> Bool {
  shown_ticket.revision == history.size(db, shown_ticket.id)
    and unit_of(db, shown_ticket.id) == shown_ticket.unit
}

// The unit that a request's result is in, or would be if it were reported now.
spec fn unit_of(db: State, id: Str) -> Text? {
  request = try db.requests.row(id)
  if request.stage is :reported(_, finding) { return Text(finding.unit) }
  Text((try db.methods.row(request.ask.method_id)).unit)
}

// The refusal says what was missed.
pub fn check_seen(db: State, seen: Seen<Ticket>) {
  claim succeeds == is_current(db, seen.value)

  current = of(db, seen.value.id)
  news: Text = if current.revision == seen.value.revision {
    "its unit is now “{current.unit}”"
  } else {
    history.of(db, current.id).last().map(entry => "{entry.author} {entry.text}") else ""
  }

  message = "This request has changed since you saw it: {news}. Nothing was saved."
  seen.check_unchanged(current, message: message)
}
