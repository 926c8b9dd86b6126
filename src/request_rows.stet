// A request as every list, card and screen is sent it.
import fields
import time
import ./account
import ./records { Request, Run, Unit }
import ./rules
import ./samples { Deadline, Outlook }
import ./state { State }

pub type Progress =
  | waiting(outlook: Outlook)
  | accepted(deadline: Deadline)
  | started(at: Moment)
  | reported(value: Text, comment: Text)
  | declined(reason: Text)
  | canceled(had_begun: Bool, reason: Text)

// A request is `missed` if it was accepted, and its sample has since become too old.
pub type Status = waiting | accepted | missed | running | reported | declined | canceled

// `bottle` is the label of the one that's been promised or used. Once the test has begun, the
// volume is the one that it began with, and its age goes by the bottle's time as that is now.
// `was_started_late` says that this age is over the limit that it began with.
pub data ShownRequest {
  key id: Text,
  method: Text,
  point: Text,
  day: time.Date,
  asker: Text,
  asked_at: Moment,
  question: Text,
  is_urgent: Bool,
  volume: Int,
  unit: Text,
  bottle: Text?,
  age_at_start: time.Seconds?,
  was_started_late: Bool,
  status: Status,
  progress: Progress,
}

pub ShownRequest is fields.Fields

pub fn shown(db: State, id: Str, request: Request, now: Moment) -> ShownRequest {
  claim result.id == id
  claim if db.requests.row(id) == request { matches_record(db, result) }

  Request { ask, stage } = request
  (method, names) = (db.method(ask.method_id), db.names_on(ask))
  progress = progress_of(db, request, now)
  ShownRequest {
    id,
    method: names.method,
    point: names.point,
    day: ask.day,
    asker: account.name_of(db, ask.asker_id),
    asked_at: ask.at,
    question: ask.question,
    is_urgent: ask.is_urgent,
    volume: stage.portion()?.volume else method.volume,
    unit: result_unit(db, request),
    bottle: stage.portion().map(portion => Text(db.bottle(portion.bottle_id).label)),
    age_at_start: stage.run().map(run => age_at_start(db, run)),
    was_started_late: stage.run() is some(run) and run.started_at > run.start_by,
    status: status_of(progress),
    progress,
  }
}

// The row has the names that it was asked under, and the late warning just if it should. If it's
// reported, it has the result that was saved, in the unit that was saved with that.
pub spec fn matches_record(db: State, row: ShownRequest) -> Bool {
  db.requests.row(row.id) is some(request)
    and db.names_of(request.ask) is some(names)
    and (row.method, row.point) == (names.method, names.point)
    and row.was_started_late == was_too_old(db, request)
    and if request.stage is :reported(_, finding) {
      row.progress is :reported(value, _) and value == finding.value and row.unit == finding.unit
    }
}

// Its test began on a sample that was older than the limit, by the bottle's time as that is now.
spec fn was_too_old(db: State, request: Request) -> Bool {
  request.stage.run() is some(run)
    and db.bottles.row(run.portion.bottle_id) is some(bottle)
    and rules.limit_in_micros(db, run) is some(limit)
    and run.started_at.micros() - bottle.collected_at.micros() > limit
}

// A result keeps the unit that it was first reported in.
pub fn result_unit(db: State, request: Request) -> Unit {
  request.stage.finding()?.unit else db.method(request.ask.method_id).unit
}

fn age_at_start(db: State, run: Run) -> Duration {
  run.started_at - db.bottle(run.portion.bottle_id).collected_at
}

fn progress_of(db: State, request: Request, now: Moment) -> Progress {
  method = db.method(request.ask.method_id)
  match request.stage {
    :waiting => :waiting(samples.outlook(db, method, request.ask.point_id, request.ask.day, now))
    :accepted(portion) => {
      stock = samples.stock_of(portion.bottle_id, db.bottle(portion.bottle_id))
      :accepted(
        samples.deadline(stock, method, now) else panic("a test takes the kind that it's promised")
      )
    }
    :started(run) => :started(run.started_at)
    :reported(_, finding) => :reported(finding.value, finding.comment)
    :declined(reason) => :declined(reason)
    :canceled(run, reason) => :canceled(run is not none, reason)
  }
}

fn status_of(progress: Progress) -> Status {
  match progress {
    :waiting(_) => :waiting
    :accepted(deadline) => if deadline.has_passed { :missed } else { :accepted }
    :started(_) => :running
    :reported(_, _) => :reported
    :declined(_) => :declined
    :canceled(_, _) => :canceled
  }
}
