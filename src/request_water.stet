// What a request's screen, and each of its results to compare, says of the water.
import ./kinds { ShownLimit }
import ./records { Bottle, Request }
import ./rules
import ./state { State }

// The water that a request holds or has used. Once its test has begun, the kind's name and the
// limit are those that it began with.
pub data Sample { kind: Text, max_age_hours: Int, collected_at: Moment }

// What a request has, or else what its test could use.
pub type Water = given(sample: Sample) | wanted(limits: List<ShownLimit>)

pub fn of(db: State, request: Request) -> Water {
  method = db.method(request.ask.method_id)
  portion = request.stage.portion() else return :wanted(kinds.shown_limits(db, method.limits))
  Bottle { kind_id, collected_at, .. } = db.bottle(portion.bottle_id)
  if request.stage.run() is some(run) {
    return :given(Sample {
      kind: run.kind_name,
      max_age_hours: (run.start_by - collected_at) / 1h,
      collected_at,
    })
  }

  max_age_hours = method.limits.get(kind_id) else panic("a test takes the kind that it's promised")
  :given(Sample { kind: db.kind(kind_id).name, max_age_hours, collected_at })
}

// Once the test has begun, nothing here comes from the test or the kind as they are now.
pub spec fn is_sample_of(db: State, request: Request, bottle_id: Str, sample: Sample) -> Bool {
  bottle = db.bottles.row(bottle_id) else return false
  sample.collected_at == bottle.collected_at
    and if request.stage.run() is some(run) {
      sample.kind == run.kind_name
        and rules.limit_in_micros(db, run) is some(limit)
        and sample.max_age_hours == limit / 3_600_000_000
    } else {
      db.find_kind(bottle.kind_id)?.name == sample.kind
        and db.methods.row(request.ask.method_id) is some(method)
        and method.limits.get(bottle.kind_id) == sample.max_age_hours
    }
}
