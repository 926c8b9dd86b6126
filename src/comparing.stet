// The other results that are shown beside a request.
import server/backend { User }
import ./access
import ./records { Ask }
import ./request_rows { ShownRequest }
import ./request_water { Sample }
import ./state { State }

// A reported request and its water, just as its own screen is sent them.
pub data Comparison { request: ShownRequest, sample: Sample }

const most_results = 3

pub fn results(db: State, user: User, id: Str, ask: Ask, now: Moment) -> List<Comparison> {
  proved require db.requests.row(id)?.ask == ask
  claim every line in result {
    may_list(db, user, id, line.request.id) and matches_own_screen(db, line)
  }

  claim are_latest(db, user, id, result)

  latest(candidates(db, user, id, ask)).map(it => comparison(db, it.1, now))
}

// Gives the collection time and the id of each request that could be listed.
fn candidates(db: State, user: User, id: Str, ask: Ask) -> List<(Moment, Text)> {
  proved require db.requests.row(id)?.ask == ask
  claim every (at, other_id) in result {
    may_list(db, user, id, other_id) and collected_at(db, other_id) == at
  }

  claim every other_id: Text {
    if may_list(db, user, id, other_id) { result.any(it => it.1 == other_id) }
  }

  claim every i, a in result {
    every j, b in result { i == j or a != b }
  }

  var found = access.requests_for_test(db, user, ask.method_id)
  found.retain(((other_id, other)) => {
    other_id != id
      and other.stage is :reported(_, _)
      and other.ask.point_id == ask.point_id
      and other.ask.day <= ask.day
  })

  found.map(((other_id, other)) => {
    (db.bottle((other.stage.run() else never).portion.bottle_id).collected_at, copy other_id)
  })
}

// On a tie, this goes by the id. A later request's is greater, even if the clock was put back.
fn latest(found: [(Moment, Text)]) -> List<(Moment, Text)> {
  proved require every i, a in found {
    every j, b in found { i == j or a != b }
  }

  claim result.size <= 3 and every kept in result { found.has(kept) }
  claim every i in 1..result.size { result[i - 1] > result[i] }
  claim every other in found {
    result.has(other) or (result.size == 3 and result[2] > other)
  }

  var sorted = found.sorted()
  sorted.reverse()
  sorted.truncate(most_results)
  sorted
}

fn comparison(db: State, id: Str, now: Moment) -> Comparison {
  claim result.request.id == id
  claim if db.stage_of(id) is some(:reported(_, _)) { matches_own_screen(db, result) }

  request = db.request(id)
  :given(sample) = request_water.of(db, request) else panic("a reported request has used water")
  Comparison { request: request_rows.shown(db, id, request, now), sample }
}

// It's another reported request for the same test and point, from that day or before, and the user
// may open it.
pub spec fn may_list(db: State, user: User, id: Str, other_id: Str) -> Bool {
  other_id != id
    and access.may_see(db, user, other_id)
    and db.requests.row(id) is some(request)
    and db.requests.row(other_id) is some(other)
    and other.stage is :reported(_, _)
    and other.ask.method_id == request.ask.method_id
    and other.ask.point_id == request.ask.point_id
    and other.ask.day <= request.ask.day
}

// `requests.one` claims just the same of what it sends the request's own screen.
pub spec fn matches_own_screen(db: State, line: Comparison) -> Bool {
  request_rows.matches_record(db, line.request)
    and db.requests.row(line.request.id) is some(saved)
    and saved.stage.portion() is some(portion)
    and request_water.is_sample_of(db, saved, portion.bottle_id, line.sample)
}

// They're in order, and one is only left out if three go before it.
pub spec fn are_latest(db: State, user: User, id: Str, lines: [Comparison]) -> Bool {
  lines.size <= 3
    and every i in 1..lines.size {
      goes_before(db, lines[i - 1].request.id, lines[i].request.id)
    }
    and every other_id: Text {
      if may_list(db, user, id, other_id) {
        lines.any(line => line.request.id == other_id)
          or (lines.size == 3 and goes_before(db, lines[2].request.id, other_id))
      }
    }
}

spec fn goes_before(db: State, id: Str, other_id: Str) -> Bool {
  collected_at(db, id) is some(at)
    and collected_at(db, other_id) is some(other_at)
    and (at > other_at or (at == other_at and id > other_id))
}

spec fn collected_at(db: State, id: Str) -> Moment? {
  run = try (try db.stage_of(id)).run()
  db.bottles.row(run.portion.bottle_id)?.collected_at
}
