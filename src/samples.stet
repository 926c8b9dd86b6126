// Gathers what matching.stet needs to know about the water from one sampling point and day.
import time
import ./matching { Need, Prospect, Stock, Waiting }
import ./records { Ask, Bottle, Method }
import ./state { State }

pub fn stock_of(id: Str, bottle: Bottle) -> Stock {
  Stock {
    id,
    kind_id: bottle.kind_id,
    collected_at: bottle.collected_at,
    free: bottle.contents.free(),
  }
}

fn need_of(method: Method) -> Need { Need { volume: method.volume, limits: method.limits } }

// The bottle is in storage, and has water from that point and day.
pub spec fn is_kept(db: State, bottle_id: Str, point_id: Str, day: time.Date) -> Bool {
  db.bottles.row(bottle_id) is some(bottle)
    and bottle.point_id == point_id
    and bottle.day() == day
    and not bottle.is_discarded
}

fn stocks(db: State, point_id: Str, day: time.Date) -> List<Stock> {
  claim every id: Text {
    is_kept(db, id, point_id, day) == result.any(stock => stock.id == id)
  }

  claim every stock in result {
    db.bottles.row(stock.id) is some(bottle)
      and stock.kind_id == bottle.kind_id
      and stock.collected_at == bottle.collected_at
      and stock.free == bottle.contents.free()
  }

  claim every i, a in result {
    every j, b in result { i == j or a.id != b.id }
  }

  db.bottles
    .all_with_key(it => it.sample, (point_id, day))
    .map(row => stock_of(row.key(), row.value()))
}

// The server works out what's `left`, since a device's clock may be wrong.
pub data Deadline { at: Moment, left: time.Seconds, has_passed: Bool }

// There's none if the test doesn't take the bottle's kind.
pub fn deadline(stock: Stock, method: Method, now: Moment) -> Deadline? {
  at = try matching.start_by(method.limits, stock.kind_id, stock.collected_at)
  Deadline { at, left: (at - now).round_down(1s), has_passed: now > at }
}

// Whether a test could be run now. The deadline is the latest of any bottle that would do.
pub type Outlook = possible(deadline: Deadline) | too_little | too_old | wrong_kind | no_bottle

pub fn outlook(db: State, method: Method, point_id: Str, day: time.Date, now: Moment) -> Outlook {
  claim (result is :no_bottle) == every id: Text { not is_kept(db, id, point_id, day) }
  claim (result is :possible(_)) == any id: Text {
    is_kept(db, id, point_id, day) and would_do(db, id, method, now)
  }

  claim (result is :wrong_kind | :no_bottle) == every id: Text {
    if is_kept(db, id, point_id, day) {
      db.bottles.row(id) is some(bottle) and not method.limits.has(bottle.kind_id)
    }
  }

  // No bottle that would do has a later start time.
  claim if result is :possible(latest) {
    every id: Text {
      if is_kept(db, id, point_id, day) and would_do(db, id, method, now) {
        db.bottles.row(id) is some(bottle)
          and method.limits.get(bottle.kind_id) is some(hours)
          and bottle.collected_at + 1h * hours <= latest.at
      }
    }
  }

  need = need_of(method)
  kept = stocks(db, point_id, day)
  best = kept.min_by(it => (Int(matching.fit(need, it, now)), matching.lateness(need, it, now)))
    else return :no_bottle
  match matching.fit(need, best, now) {
    :suitable => :possible(deadline(best, method, now) else never)
    :too_little => :too_little
    :too_old => :too_old
    :wrong_kind => :wrong_kind
  }
}

// Gives each bottle's prospect for a waiting request, with the best first.
pub fn prospects(db: State, id: Str, ask: Ask, now: Moment) -> List<Prospect> {
  claim every bottle_id: Text {
    is_kept(db, bottle_id, ask.point_id, ask.day)
      == result.any(found => found.stock.id == bottle_id)
  }

  claim every found in result {
    (found.fit is :suitable) == can_answer(db, found.stock.id, ask, now)
  }

  claim if has_bottle(db, ask, now) { result[0].fit is :suitable }
  claim every found in result {
    if found.fit is :suitable {
      every other_id: Text {
        found.left_short.any(other => other.id == other_id)
          == would_leave_short(db, id, ask, found.stock.id, other_id, now)
      }
    }
  }

  need = need_of(db.method(ask.method_id))
  (kept, others) = (stocks(db, ask.point_id, ask.day), rivals(db, id, ask))

  // These carry what the matcher says of needs and stocks over to the saved rows.
  prove every other in others {
    every stock in kept {
      db.requests.row(other.id) is some(rival)
        and (matching.fit(other.need, stock, now) is :suitable)
          == can_answer(db, stock.id, rival.ask, now)
    }
  }

  prove every other in others {
    every chosen in 0..kept.size {
      matching.is_left_short(other.need, kept, chosen, need.volume, now)
        == would_leave_short(db, id, ask, kept[chosen].id, other.id, now)
    }
  }

  matching.prospects(need, kept, others, now)
}

pub spec fn can_answer(db: State, bottle_id: Str, ask: Ask, now: Moment) -> Bool {
  is_kept(db, bottle_id, ask.point_id, ask.day)
    and db.methods.row(ask.method_id) is some(method)
    and would_do(db, bottle_id, method, now)
}

// The bottle is of the right kind, fresh enough and full enough for the test.
spec fn would_do(db: State, bottle_id: Str, method: Method, now: Moment) -> Bool {
  db.bottles.row(bottle_id) is some(bottle)
    and is_in_time(method, bottle, now)
    and method.volume <= bottle.contents.free()
}

// The test takes the bottle's kind, and the bottle isn't past that kind's limit.
pub spec fn is_in_time(method: Method, bottle: Bottle, now: Moment) -> Bool {
  method.limits.get(bottle.kind_id) is some(hours) and now <= bottle.collected_at + 1h * hours
}

pub spec fn has_bottle(db: State, ask: Ask, now: Moment) -> Bool {
  any bottle_id: Text { can_answer(db, bottle_id, ask, now) }
}

// Only this bottle can answer the other request, and it couldn't once it had answered `ask`.
pub spec fn would_leave_short(
  db: State,
  id: Str,
  ask: Ask,
  bottle_id: Str,
  other_id: Str,
  now: Moment,
) -> Bool {
  is_rival(db, other_id, id, ask)
    and db.requests.row(other_id) is some(other)
    and db.methods.row(ask.method_id) is some(method)
    and db.methods.row(other.ask.method_id) is some(other_method)
    and db.bottles.row(bottle_id) is some(bottle)
    and method.volume + other_method.volume > bottle.contents.free()
    and every any_id: Text {
      can_answer(db, any_id, other.ask, now) == (any_id == bottle_id)
    }
}

// Another request that's waiting for water from the same point and day.
spec fn is_rival(db: State, other_id: Str, id: Str, ask: Ask) -> Bool {
  other_id != id
    and db.requests.row(other_id) is some(other)
    and other.stage is :waiting
    and other.ask.point_id == ask.point_id
    and other.ask.day == ask.day
}

fn rivals(db: State, id: Str, ask: Ask) -> List<Waiting> {
  claim every other_id: Text {
    is_rival(db, other_id, id, ask) == result.any(rival => rival.id == other_id)
  }

  claim every rival in result {
    db.requests.row(rival.id) is some(other)
      and db.methods.row(other.ask.method_id) is some(method)
      and rival.need.volume == method.volume
      and identical(rival.need.limits, method.limits)
  }

  var waiting = db.requests.all_with_key(it => it.waiting, (ask.point_id, ask.day)).keys()
  waiting.retain(other_id => other_id != id)
  waiting.map(other_id => Waiting {
    id: other_id,
    need: need_of(db.method(db.request(other_id).ask.method_id)),
  })
}

// The names of the tests that could still be accepted with this bottle.
pub fn good_for(db: State, id: Str, bottle: Bottle, now: Moment) -> List<Text> {
  stock = stock_of(id, bottle)
  suited = db.methods.all()
    .values()
    .filter(method => not method.is_retired and matching.suits(need_of(method), stock, now))
  suited.map(method => Text(method.name)).sorted()
}

// Counts the waiting requests that could be accepted with this bottle.
pub fn wanted_by(db: State, id: Str, bottle: Bottle, now: Moment) -> Int {
  stock = stock_of(id, bottle)
  waiting = db.requests.all_with_key(it => it.waiting, (bottle.point_id, bottle.day())).values()
  waiting.count(request => matching.suits(need_of(db.method(request.ask.method_id)), stock, now))
}
