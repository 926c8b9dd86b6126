// What the person who asked, and the laboratory, can see of a request.
import calls { Seen }
import fields
import text_search
import time
import extra/data_table { Query, ServerPage }
import server/backend { Now, User }
import ./access
import ./account
import ./comparing { Comparison }
import ./history { ShownEntry }
import ./kinds { ShownLimit }
import ./lists
import ./records { Bottle, Request, Run, Unit }
import ./roles
import ./rules
import ./samples { Deadline, Outlook }
import ./state { State }
import ./workflow

pub type Progress =
  | waiting(outlook: Outlook)
  | accepted(deadline: Deadline)
  | started(at: Moment)
  | reported(value: Text, comment: Text)
  | declined(reason: Text)
  | canceled(had_begun: Bool, reason: Text)

// A request is `missed` if it was accepted, and its sample has since become too old.
pub type Status = waiting | accepted | missed | running | reported | declined | canceled

// `bottle` is the label of the one that's been promised or used. Once the test has begun, the
// volume is the one that it began with, and its age goes by the bottle's time as that is now.
// `was_started_late` says that this age is over the limit that it began with.
pub data ShownRequest {
  key id: Text,
  method: Text,
  point: Text,
  day: time.Date,
  asker: Text,
  asked_at: Moment,
  question: Text,
  is_urgent: Bool,
  volume: Int,
  unit: Text,
  bottle: Text?,
  age_at_start: time.Seconds?,
  was_started_late: Bool,
  status: Status,
  progress: Progress,
}

pub ShownRequest is fields.Fields

pub fn shown(db: State, id: Str, request: Request, now: Moment) -> ShownRequest {
  claim result.id == id
  claim if db.requests.row(id) == request { is_true(db, result) and has_saved_result(db, result) }

  Request { ask, stage } = request
  (method, names) = (db.method(ask.method_id), db.names_on(ask))
  progress = progress_of(db, request, now)
  ShownRequest {
    id,
    method: names.method,
    point: names.point,
    day: ask.day,
    asker: account.name_of(db, ask.asker_id),
    asked_at: ask.at,
    question: ask.question,
    is_urgent: ask.is_urgent,
    volume: stage.portion()?.volume else method.volume,
    unit: result_unit(db, request),
    bottle: stage.portion().map(portion => Text(db.bottle(portion.bottle_id).label)),
    age_at_start: stage.run().map(run => age_at_start(db, run)),
    was_started_late: stage.run() is some(run) and run.started_at > run.start_by,
    status: status_of(progress),
    progress,
  }
}

// It has the names that it was asked under, and the warning just if it should.
pub spec fn is_true(db: State, row: ShownRequest) -> Bool {
  db.requests.row(row.id) is some(request)
    and db.names_of(request.ask) is some(names)
    and (row.method, row.point) == (names.method, names.point)
    and row.was_started_late == was_too_old(db, request)
}

// If it's reported, it has the result that was saved, in the unit that was saved with that.
pub spec fn has_saved_result(db: State, row: ShownRequest) -> Bool {
  if db.stage_of(row.id) is some(:reported(_, finding)) {
    row.progress is :reported(value, _) and value == finding.value and row.unit == finding.unit
  } else {
    true
  }
}

// Its test began on a sample that was older than the limit, by the bottle's time as that is now.
spec fn was_too_old(db: State, request: Request) -> Bool {
  request.stage.run() is some(run)
    and db.bottles.row(run.portion.bottle_id) is some(bottle)
    and rules.limit_in_micros(db, run) is some(limit)
    and run.started_at.micros() - bottle.collected_at.micros() > limit
}

fn age_at_start(db: State, run: Run) -> Duration {
  run.started_at - db.bottle(run.portion.bottle_id).collected_at
}

fn progress_of(db: State, request: Request, now: Moment) -> Progress {
  method = db.method(request.ask.method_id)
  match request.stage {
    :waiting => :waiting(samples.outlook(db, method, request.ask.point_id, request.ask.day, now))
    :accepted(portion) => {
      stock = samples.stock_of(portion.bottle_id, db.bottle(portion.bottle_id))
      :accepted(
        samples.deadline(stock, method, now) else panic("a test takes the kind that it's promised")
      )
    }
    :started(run) => :started(run.started_at)
    :reported(_, finding) => :reported(finding.value, finding.comment)
    :declined(reason) => :declined(reason)
    :canceled(run, reason) => :canceled(run is not none, reason)
  }
}

fn status_of(progress: Progress) -> Status {
  match progress {
    :waiting(_) => :waiting
    :accepted(deadline) => if deadline.has_passed { :missed } else { :accepted }
    :started(_) => :running
    :reported(_, _) => :reported
    :declined(_) => :declined
    :canceled(_, _) => :canceled
  }
}

export query list(user: User, db: State, now: Now, query: Query) -> ServerPage<ShownRequest> {
  claim if succeeds {
    every row in result.rows { access.may_see(db, user, row.id) and is_true(db, row) }
  }

  (words, statuses) = (lists.search_words(query), lists.filter_values(query, "status"))
  var found = access.requests(db, user).map(((id, request)) => shown(db, id, request, now))
  found.retain(it => statuses.is_empty() or statuses.has(it.status.name))
  found.retain(
    it => words.all(word => text_search.contains("{it.method} {it.point} {it.asker}", word))
  )
  order = lists.order(query, "-asked_at")
  match order.field {
    "method" => found.sort_by(it => text_search.fold(it.method))
    "day" => found.sort_by(it => it.day)
    "status" => found.sort_by(it => Int(it.status))
    else => {}
  }

  prove every row in found { access.may_see(db, user, row.id) }
  prove every row in found { is_true(db, row) }
  if order.is_descending { found.reverse() }
  query.page_of(found)
}

// What a decision about a request passes back. Each step adds to its history, so `revision` differs
// even if it has left a stage and come back to it. Editing its test adds nothing there, and could
// change what a typed result means, so `unit` is here too.
pub data Ticket { id: Text, revision: Int, unit: Text }

fn ticket(db: State, id: Str) -> Ticket {
  Ticket { id, revision: db.history.count_under(id), unit: result_unit(db, db.request(id)) }
}

// A result keeps the unit that it was first reported in.
pub fn result_unit(db: State, request: Request) -> Unit {
  request.stage.finding()?.unit else db.method(request.ask.method_id).unit
}

// Nothing has happened to the request since the ticket was given out.
pub spec fn is_current(db: State, shown_ticket: Ticket) -> Bool {
  shown_ticket.revision == history.size(db, shown_ticket.id)
    and unit_of(db, shown_ticket.id) == shown_ticket.unit
}

// The unit that a request's result is in, or would be if it were reported now.
spec fn unit_of(db: State, id: Str) -> Text? {
  request = try db.requests.row(id)
  if request.stage is :reported(_, finding) { return Text(finding.unit) }
  Text((try db.methods.row(request.ask.method_id)).unit)
}

// The water that a request holds or has used. Once its test has begun, the kind's name and the
// limit are those that it began with.
pub data Sample { kind: Text, max_age_hours: Int, collected_at: Moment }

// What a request has, or else what its test could use.
pub type Water = given(sample: Sample) | wanted(limits: List<ShownLimit>)

pub fn water_of(db: State, request: Request) -> Water {
  method = db.method(request.ask.method_id)
  portion = request.stage.portion() else return :wanted(kinds.shown_limits(db, method.limits))
  Bottle { kind_id, collected_at, .. } = db.bottle(portion.bottle_id)
  if request.stage.run() is some(run) {
    return :given(Sample {
      kind: run.kind_name,
      max_age_hours: (run.start_by - collected_at) / 1h,
      collected_at,
    })
  }

  max_age_hours = method.limits.get(kind_id) else panic("a test takes the kind that it's promised")
  :given(Sample { kind: db.kind(kind_id).name, max_age_hours, collected_at })
}

// Once the test has begun, nothing here comes from the test or the kind as they are now.
pub spec fn is_sample_of(db: State, request: Request, bottle_id: Str, sample: Sample) -> Bool {
  bottle = db.bottles.row(bottle_id) else return false
  sample.collected_at == bottle.collected_at
    and if request.stage.run() is some(run) {
      sample.kind == run.kind_name
        and rules.limit_in_micros(db, run) is some(limit)
        and sample.max_age_hours == limit / 3_600_000_000
    } else {
      db.find_kind(bottle.kind_id)?.name == sample.kind
        and db.methods.row(request.ask.method_id) is some(method)
        and method.limits.get(bottle.kind_id) == sample.max_age_hours
    }
}

// Only the laboratory is given `bottle_id`. `comparisons` aren't in the ticket, so a change in them
// doesn't make a decision out of date.
pub data RequestPage {
  request: ShownRequest,
  water: Water,
  comparisons: List<Comparison>,
  ticket: Ticket,
  history: List<ShownEntry>,
  point_id: Text,
  bottle_id: Text?,
  is_own: Bool,
  is_in_lab: Bool,
}

export query one(user: User, db: State, now: Now, id: Text) -> RequestPage {
  claim succeeds == access.may_see(db, user, id)
  claim if succeeds { result.ticket.id == id and is_current(db, result.ticket) }
  claim if succeeds { result.ticket.unit == result.request.unit }
  claim if succeeds { result.request.id == id and is_true(db, result.request) }
  claim if succeeds { has_saved_result(db, result.request) }

  claim if succeeds
      and db.requests.row(id) is some(saved)
      and saved.stage.portion() is some(portion) {
    result.water is :given(sample) and is_sample_of(db, saved, portion.bottle_id, sample)
  }

  claim if succeeds { comparing.are_latest(db, user, id, result.comparisons) }
  claim if succeeds {
    every line in result.comparisons {
      comparing.may_list(db, user, id, line.request.id) and comparing.is_true(db, line)
    }
  }

  // No operator is shown another person's result.
  claim if succeeds and user.role < 1 {
    every line in result.comparisons { db.requests.row(line.request.id)?.ask.asker_id == user.id }
  }

  // The latest start that's shown is the one that starting goes by.
  claim if succeeds and db.stage_of(id) is some(:accepted(portion)) {
    result.request.progress is :accepted(deadline)
      and db.requests.row(id) is some(saved)
      and db.methods.row(saved.ask.method_id) is some(method)
      and db.bottles.row(portion.bottle_id) is some(bottle)
      and method.limits.get(bottle.kind_id) is some(hours)
      and deadline.at == bottle.collected_at + 1h * hours
      and deadline.has_passed == not workflow.is_ready_to_start(db, id, now)
  }

  request = access.request(db, user, id)
  is_in_lab = roles.is_in_lab(user.role)
  RequestPage {
    request: shown(db, id, request, now),
    water: water_of(db, request),
    comparisons: comparing.results(db, user, id, request.ask, now),
    ticket: ticket(db, id),
    history: history.of(db, id),
    point_id: request.ask.point_id,
    bottle_id: if is_in_lab { request.stage.portion()?.bottle_id } else { none },
    is_own: request.ask.asker_id == user.id,
    is_in_lab,
  }
}

// Refuses a decision that was made on a screen that's out of date, and says what was missed.
pub fn check_seen(db: State, seen: Seen<Ticket>) {
  claim succeeds == is_current(db, seen.value)

  current = ticket(db, seen.value.id)
  news: Text = if current.revision == seen.value.revision {
    "its unit is now “{current.unit}”"
  } else {
    history.of(db, current.id).last().map(entry => "{entry.author} {entry.text}") else ""
  }

  message = "This request has changed since you saw it: {news}. Nothing was saved."
  seen.check_unchanged(current, message: message)
}
