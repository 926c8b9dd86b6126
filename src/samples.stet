// Gathers what matching.stet needs to know about the water from one sampling point and day.
import time
import ./matching { Need, Prospect, Stock }
import ./records { Ask, Bottle, Method }
import ./state { State }

pub fn stock_of(id: Str, bottle: Bottle) -> Stock {
  Stock { id, collected_at: bottle.collected_at, free: bottle.contents.free() }
}

pub fn need_of(id: Str, method: Method) -> Need {
  Need { id, volume: method.volume, max_age_hours: method.max_age_hours }
}

fn stocks(db: State, point_id: Str, day: time.Date) -> List<Stock> {
  db.bottles
    .all_with_key(it => it.sample, (point_id, day))
    .map(row => stock_of(row.key(), row.value()))
}

// The server works out what's `left`, since a device's clock may be wrong.
pub data Deadline { at: Moment, left: time.Seconds, has_passed: Bool }

pub fn deadline(collected_at: Moment, method: Method, now: Moment) -> Deadline {
  at = matching.start_by(collected_at, method.max_age_hours)
  Deadline { at, left: (at - now).round_down(1s), has_passed: now > at }
}

// Whether a test could be run now. The deadline is that of the freshest bottle that would do.
pub type Outlook = possible(deadline: Deadline) | too_little | too_old | no_bottle

pub fn outlook(db: State, method: Method, point_id: Str, day: time.Date, now: Moment) -> Outlook {
  need = need_of("", method)
  kept = stocks(db, point_id, day)
  best = kept.min_by(it => (Int(matching.fit(need, it, now)), now - it.collected_at))
    else return :no_bottle
  match matching.fit(need, best, now) {
    :suitable => :possible(deadline(best.collected_at, method, now))
    :too_little => :too_little
    :too_old => :too_old
  }
}

// Gives each bottle's prospect for a waiting request, with the best first.
pub fn prospects(db: State, id: Str, ask: Ask, now: Moment) -> List<Prospect> {
  var others = List<Need>()
  for row in db.requests.all_with_key(it => it.waiting, (ask.point_id, ask.day)) {
    if row.key() != id {
      others.push(need_of(row.key(), db.method(row.value().ask.method_id)))
    }
  }

  need = need_of(id, db.method(ask.method_id))
  matching.prospects(need, stocks(db, ask.point_id, ask.day), others, now)
}

// The names of the tests that could still be accepted with this bottle.
pub fn good_for(db: State, bottle: Bottle, now: Moment) -> List<Text> {
  suited =
    db.methods.all().values().filter(method => not method.is_retired and suits(bottle, method, now))
  suited.map(method => Text(method.name)).sorted()
}

// Counts the waiting requests that could be accepted with this bottle.
pub fn wanted_by(db: State, bottle: Bottle, now: Moment) -> Int {
  waiting = db.requests.all_with_key(it => it.waiting, (bottle.point_id, bottle.day())).values()
  waiting.count(request => suits(bottle, db.method(request.ask.method_id), now))
}

fn suits(bottle: Bottle, method: Method, now: Moment) -> Bool {
  matching.fit(need_of("", method), stock_of("", bottle), now) is :suitable
}
