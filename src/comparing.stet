// The other results that are shown beside a request.
import server/backend { User }
import ./access
import ./records { Ask }
import ./requests { Sample, ShownRequest }
import ./state { State }

// A reported request and its water, just as its own screen is sent them.
pub data Comparison { request: ShownRequest, sample: Sample }

const most_results = 3

pub fn results(db: State, user: User, id: Str, ask: Ask, now: Moment) -> List<Comparison> {
  var found = List<(Moment, Text)>()
  for (other_id, other) in access.requests_for_test(db, user, ask.method_id) {
    :reported(run, _) = other.stage else continue
    if other_id != id and other.ask.point_id == ask.point_id and other.ask.day <= ask.day {
      found.push((db.bottle(run.portion.bottle_id).collected_at, other_id))
    }
  }

  // A request that was asked for later has a greater id, even if the clock was put back.
  found.sort()
  found.reverse()
  found.truncate(most_results)
  found.map(((_, other_id)) => comparison(db, other_id, now))
}

fn comparison(db: State, id: Str, now: Moment) -> Comparison {
  request = db.request(id)
  :given(sample) = requests.water_of(db, request) else panic("a reported request has used water")
  Comparison { request: requests.shown(db, id, request, now), sample }
}
