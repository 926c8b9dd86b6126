// What the person who asked, and the laboratory, can see of a request.
import calls { Seen }
import time
import server/backend { Now, User }
import ./access
import ./account
import ./history { ShownEntry }
import ./records { Request }
import ./roles
import ./samples { Deadline, Outlook }
import ./state { State }

pub type Progress =
  | waiting(outlook: Outlook)
  | accepted(deadline: Deadline)
  | started(at: Moment)
  | reported(value: Text, comment: Text)
  | declined(reason: Text)
  | canceled(had_begun: Bool, reason: Text)

// `bottle` is the label of the one that's been promised or used.
pub data ShownRequest {
  key id: Text,
  method: Text,
  point: Text,
  day: time.Date,
  asker: Text,
  asked_at: Moment,
  question: Text,
  is_urgent: Bool,
  volume: Int,
  max_age_hours: Int,
  unit: Text,
  bottle: Text?,
  progress: Progress,
}

pub fn shown(db: State, id: Str, request: Request, now: Moment) -> ShownRequest {
  Request { ask, stage } = request
  method = db.method(ask.method_id)
  ShownRequest {
    id,
    method: method.name,
    point: db.point(ask.point_id).name,
    day: ask.day,
    asker: account.name_of(db, ask.asker_id),
    asked_at: ask.at,
    question: ask.question,
    is_urgent: ask.is_urgent,
    volume: stage.portion()?.volume else method.volume,
    max_age_hours: method.max_age_hours,
    unit: stage.finding()?.unit else method.unit,
    bottle: stage.portion().map(portion => Text(db.bottle(portion.bottle_id).label)),
    progress: progress_of(db, request, now),
  }
}

fn progress_of(db: State, request: Request, now: Moment) -> Progress {
  method = db.method(request.ask.method_id)
  match request.stage {
    :waiting => :waiting(samples.outlook(db, method, request.ask.point_id, request.ask.day, now))
    :accepted(portion) =>
      :accepted(samples.deadline(db.bottle(portion.bottle_id).collected_at, method, now))
    :started(run) => :started(run.started_at)
    :reported(_, finding) => :reported(finding.value, finding.comment)
    :declined(reason) => :declined(reason)
    :canceled(run, reason) => :canceled(run is not none, reason)
  }
}

// What a decision about a request passes back. Each step adds to its history, so `revision` differs
// even if it has left a stage and come back to it.
pub data Ticket { id: Text, revision: Int }

fn ticket(db: State, id: Str) -> Ticket { Ticket { id, revision: db.history.count_under(id) } }

pub data RequestPage {
  request: ShownRequest,
  ticket: Ticket,
  history: List<ShownEntry>,
  is_own: Bool,
  is_in_lab: Bool,
}

export query one(user: User, db: State, now: Now, id: Text) -> RequestPage {
  request = access.request(db, user, id)
  RequestPage {
    request: shown(db, id, request, now),
    ticket: ticket(db, id),
    history: history.of(db, id),
    is_own: request.ask.asker_id == user.id,
    is_in_lab: roles.is_in_lab(user.role),
  }
}

// Refuses a decision that was made on a screen that's out of date, and says what was missed.
pub fn check_seen(db: State, seen: Seen<Ticket>) {
  latest = history.of(db, seen.value.id).last().map(entry => "{entry.author} {entry.text}") else ""
  message = "This request has changed since you saw it: {latest}. Nothing was saved."
  seen.check_unchanged(ticket(db, seen.value.id), message: message)
}
