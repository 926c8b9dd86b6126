// The first screen's lists: the laboratory's work, or an operator's own requests.
import server/backend { Now, User }
import ../share/deadlines
import ./access
import ./deciding
import ./history
import ./request_rows { ShownRequest }
import ./roles
import ./samples { Deadline }
import ./state { State }

// The best bottle for a request. Its `start_by` may be earlier than the request's own.
// `is_contested` says that it comes with a warning.
pub data Suggestion { label: Text, start_by: Moment, is_contested: Bool }
pub data Undecided { request: ShownRequest, suggestion: Suggestion? }

// How far a new laboratory has got.
pub data Setup { has_points: Bool, has_tests: Bool, has_bottles: Bool, has_colleagues: Bool }

pub data LabDesk {
  to_decide: List<Undecided>,
  to_start: List<ShownRequest>,
  running: List<ShownRequest>,
  due_soon: Int,
  setup: Setup,
}

pub data PlantDesk {
  waiting: List<ShownRequest>,
  in_lab: List<ShownRequest>,
  answered: List<ShownRequest>,
}

pub type Desk = lab(desk: LabDesk) | plant(desk: PlantDesk)

const most_answers = 6

export query mine(user: User, db: State, now: Now) -> Desk {
  claim if succeeds and result is :lab(_) { roles.has_lab_rank(user.role) }
  claim if succeeds and result is :plant(desk) {
    every shown in desk.waiting + desk.in_lab + desk.answered { access.may_see(db, user, shown.id) }
  }

  claim if succeeds {
    match result {
      :plant(desk) => match_records(db, desk.waiting + desk.in_lab + desk.answered)
      :lab(desk) => match_records(db, desk.to_start + desk.running)
        and every card in desk.to_decide { request_rows.matches_record(db, card.request) }
    }
  }

  open = by_deadline(
    access.open_requests(db, user).map(((id, request)) => request_rows.shown(db, id, request, now))
  )
  prove match_records(db, open)
  if roles.is_in_lab(user.role) { return :lab(lab_desk(db, open, now)) }
  :plant(PlantDesk {
    waiting: open.filter(it => it.status is :waiting),
    in_lab: open.filter(it => it.status is not :waiting),
    answered: latest_answers(db, user, now),
  })
}

spec fn match_records(db: State, rows: [ShownRequest]) -> Bool {
  every row in rows { request_rows.matches_record(db, row) }
}

fn lab_desk(db: State, open: [ShownRequest], now: Moment) -> LabDesk {
  claim every row in result.to_start + result.running { open.has(row) }
  claim every card in result.to_decide { open.has(card.request) }

  urgent_first = open.filter(it => it.status is :waiting).sorted_by(it => not it.is_urgent)
  LabDesk {
    to_decide: urgent_first.map(request => Undecided {
      request,
      suggestion: suggestion_for(db, request.id, now),
    }),
    setup: Setup {
      has_points: db.points.size() > 0,
      has_tests: db.methods.size() > 0,
      has_bottles: db.bottles.size() > 0,
      has_colleagues: db.names.size() > 1,
    },
    to_start: open.filter(it => it.status is :accepted | :missed),
    running: open.filter(it => it.status is :running),
    due_soon: open.count(
      it => deadline_of(it) is some(due) and not due.has_passed and deadlines.is_soon(due.left)
    ),
  }
}

fn suggestion_for(db: State, id: Str, now: Moment) -> Suggestion? {
  offers = deciding.offers_for(db, id, db.request(id).ask, now)
  best = try offers.first_where(it => it.fit is :suitable)
  is_contested = not best.terms.left_short.is_empty() or not best.terms.crowded.is_empty()
  Suggestion { label: best.bottle.label, start_by: (try best.deadline).at, is_contested }
}

fn deadline_of(request: ShownRequest) -> Deadline? {
  match request.progress {
    :waiting(:possible(deadline)) | :accepted(deadline) => deadline
    else => none
  }
}

// Those with no deadline go last, in the order that they were asked for.
fn by_deadline(open: [ShownRequest]) -> List<ShownRequest> {
  open.sorted_by(it => (deadline_of(it) is none, deadline_of(it)?.at else it.asked_at))
}

// The newest answer comes first, however long ago it was asked for.
fn latest_answers(db: State, user: User, now: Moment) -> List<ShownRequest> {
  claim every shown in result {
    access.may_see(db, user, shown.id) and request_rows.matches_record(db, shown)
  }

  var closed = access.requests(db, user).filter(((_, request)) => not request.stage.is_open())
  closed.sort_by(((id, _)) => now - history.last_change(db, id))
  closed.truncate(most_answers)
  closed.map(((id, request)) => request_rows.shown(db, id, request, now))
}
