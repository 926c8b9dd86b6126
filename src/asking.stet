// Asking for a test. Anyone who is signed in may.
import calls
import text_search
import time
import server/backend { Now, Tx, User }
import ../share/singapore
import ../share/wording { day_to_come }
import ./access
import ./history
import ./kinds { ShownLimit }
import ./records { Ask, Names, Remark, Request }
import ./samples { Outlook }
import ./state { State }

pub data PointChoice { key id: Text, name: Text, description: Text }
pub data DayChoice { key day: time.Date, bottle_count: Int }

pub data MethodChoice {
  key id: Text,
  name: Text,
  volume: Int,
  limits: List<ShownLimit>,
  outlook: Outlook,
}

pub data Choices {
  today: time.Date,
  points: List<PointChoice>,
  days: List<DayChoice>,
  methods: List<MethodChoice>,
}

// The days and the tests are for the given point, and for today until a day is chosen.
export query choices(_: User, db: State, now: Now, point_id: Text, day: time.Date?) -> Choices {
  today = singapore.day_of(now)
  Choices {
    today,
    points: active_points(db),
    days: past_week(db, point_id, today),
    methods: active_methods(db, point_id, day else today, now),
  }
}

fn active_points(db: State) -> List<PointChoice> {
  var points = List<PointChoice>()
  for (id, point) in db.points.all().to_list() {
    if point.is_retired { continue }
    points.push(PointChoice { id, name: point.name, description: point.description })
  }

  points.sorted_by(point => text_search.fold(point.name))
}

fn past_week(db: State, point_id: Str, today: time.Date) -> List<DayChoice> {
  (today.plus_days(-6) else today).through(today).map(day => DayChoice {
    day,
    bottle_count: db.bottles.count_by(it => it.sample, (point_id, day)),
  })
}

fn active_methods(db: State, point_id: Str, day: time.Date, now: Moment) -> List<MethodChoice> {
  var methods = List<MethodChoice>()
  for (id, method) in db.methods.all().to_list() {
    if method.is_retired { continue }
    outlook = samples.outlook(db, method, point_id, day, now)
    methods.push(MethodChoice {
      id,
      name: method.name,
      volume: method.volume,
      limits: kinds.shown_limits(db, method.limits),
      outlook,
    })
  }

  methods.sorted_by(method => text_search.fold(method.name))
}

// A request is taken even if no bottle would do, since the laboratory may not have logged it yet.
export mutation ask(
  edit db: State,
  edit tx: Tx,
  point_id: Text,
  day: time.Date,
  method_id: Text,
  question: Remark,
  is_urgent: Bool,
) -> Text {
  claim if succeeds {
    db.methods.row(method_id) is some(method)
      and db.points.row(point_id) is some(point)
      and db.requests.row(result)?.ask == Ask {
        asker_id: tx.user_id,
        at: tx.now,
        method_id,
        point_id,
        day,
        question,
        is_urgent,
        names: Names { method: method.name, point: point.name },
      }
  }

  names = Names {
    point: access.active_point(db, point_id).name,
    method: access.active_method(db, method_id).name,
  }

  check_day(day, singapore.day_of(tx.now))
  asked = Ask {
    asker_id: tx.user_id,
    at: tx.now,
    method_id,
    point_id,
    day,
    question,
    is_urgent,
    names,
  }

  check_is_new(db, asked)

  id = tx.new_id()
  db.requests.insert(id, Request { ask: asked })
  history.add(edit db, edit tx, id, "asked for it")
  id
}

fn check_day(day: time.Date, today: time.Date) {
  if day > today { fail calls.invalid(day_to_come) }

  if time.days_between(day, today) > 365 {
    fail calls.invalid("No test can be run on water that's over a year old.")
  }
}

fn check_is_new(db: State, asked: Ask) {
  for row in db.requests.all_with_key(it => it.asker, asked.asker_id) {
    Request { ask: earlier, stage } = row.value()
    is_same = (earlier.method_id, earlier.point_id, earlier.day)
      == (asked.method_id, asked.point_id, asked.day)
    if is_same and stage.is_open() {
      fail calls.invalid("You've already asked for that test on that water, and it's still open.")
    }
  }
}
