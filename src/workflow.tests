// Runs generated steps on both the server and a plain model, which is written from NOTES.md and
// calls none of the server's code. So a step that's wrongly refused is found too.
import calls { Edit, Seen }
import server/scenarios { kill, wait }
import ./bottle_care
import ./deciding
import ./lab { Lab, open_lab }
import ./main { play }
import ./methods
import ./requests { Status }
import ./testing

// With so few of each, the steps often meet.
type Pick = Int where 0 <= it <= 2
type Hundreds = Int where 0 <= it <= 8

type Step =
  | advance(request: Pick, bottle: Pick)  // accepts, starts, reports or asks again, as is due
  | put_back(request: Pick)
  | decline(request: Pick)
  | cancel(request: Pick)
  | measure(bottle: Pick, left: Hundreds)
  | discard(bottle: Pick)
  | resize(request: Pick, volume: Hundreds)
  | pass_three_hours
  | crash

// Each step comes with an `advance`, or few requests would get as far as a result.
type Steps = List<(Step, Pick, Pick)> where it.size <= 12

data Jar {
  id: Text,
  age: Duration,
  kept: Int,
  left: Int,
  used: Int = 0,
  is_discarded: Bool = false,
}

// Each is for a different test. `jar` only counts once it's accepted.
data Job {
  id: Text,
  method_id: Text,
  volume: Int,
  limit: Duration,
  status: Status = :waiting,
  jar: Int = 0,
}

data Model { jars: List<Jar>, jobs: List<Job> }

fn Model.promised(self, jar: Int) -> Int {
  @jobs.sum(job => if job.status is :accepted and job.jar == jar { job.volume } else { 0 })
}

fn Model.is_fresh(self, job: Job, jar: Int) -> Bool { @jars[jar].age <= job.limit }

fn Model.suits(self, job: Job, jar: Int) -> Bool {
  @is_fresh(job, jar) and @promised(jar) + job.volume <= @jars[jar].left
}

fn Model.has_jar(self, job: Job) -> Bool { [0, 1, 2].any(jar => @suits(job, jar)) }

// Accepts the request in a copy, and sees who has lost their last bottle.
fn Model.left_short(self, request: Int, jar: Int) -> List<Text> {
  var after = copy self
  after.jobs[request] = Job { ..@jobs[request], status: :accepted, jar }
  short =
    after.jobs.filter(job => job.status is :waiting and @has_jar(job) and not after.has_jar(job))
  short.map(job => copy job.id).sorted()
}

// The server has to take the call if `is_allowed`, and otherwise refuse it as invalid.
fn expect_verdict(is_allowed: Bool, call: fn() fails calls.CallError) {
  if is_allowed { expect call() succeeds } else { expect call() fails e and e.kind is :invalid }
}

fn Model.advance(edit self, lab: Lab, request: Int, jar: Int) {
  var job = copy @jobs[request]
  match job.status {
    :waiting => {
      (bottle_id, is_allowed) = (copy @jars[jar].id, @suits(job, jar))
      if @jars[jar].is_discarded { return }  // It isn't offered, as `compare` has seen.
      expect_verdict(is_allowed, () => lab.accept(job.id, bottle_id))
      if is_allowed { job = Job { ..job, status: :accepted, jar } }
    }
    :accepted => {
      is_allowed = @is_fresh(job, job.jar)
      expect_verdict(is_allowed, () => lab.start(job.id))
      if is_allowed {
        job.status = :running
        @jars[job.jar].left -= job.volume
        @jars[job.jar].used += job.volume
      }
    }
    :running => {
      lab.report(job.id, "1")
      job.status = :reported
    }
    else => job = Job { ..job, id: lab.ask(lab.mei, job.method_id), status: :waiting }
  }

  @jobs[request] = job
}

fn Model.move(edit self, lab: Lab, request: Int, from: [Status], to: Status) {
  (seen, is_allowed) = (lab.ticket(@jobs[request].id), from.has(@jobs[request].status))
  expect_verdict(is_allowed, () => match to {
    :waiting => lab.mei.send(Server.deciding.put_back(seen))
    :declined => lab.mei.send(Server.deciding.decline(seen, "No"))
    else => lab.mei.send(Server.testing.cancel(seen, ""))
  })

  if is_allowed { @jobs[request].status = to }
}

fn Model.set_left(edit self, lab: Lab, jar: Int, left: Int, is_discarded: Bool) {
  mark = lab.mark(@jars[jar].id)
  is_allowed = @promised(jar) <= left <= @jars[jar].kept - @jars[jar].used
  expect_verdict(is_allowed, () => if is_discarded {
    lab.mei.send(Server.bottle_care.discard(Seen.of([mark])))
  } else {
    lab.mei.send(Server.bottle_care.measure(Seen.of(mark), left, ""))
  })

  if is_allowed { @jars[jar] = Jar { ..@jars[jar], left, is_discarded } }
}

fn Model.resize(edit self, lab: Lab, request: Int, volume: Int) {
  job = copy @jobs[request]
  listed = lab.mei.send(Server.methods.list()).first_where(it => it.id == job.method_id) else never
  change = Edit.of(listed.details, methods.MethodDetails { ..listed.details, volume })
  is_allowed = job.status is not :accepted or volume == job.volume
  expect_verdict(is_allowed, () => {
    _ = lab.mei.send(Server.methods.update(job.method_id, change))
  })

  if is_allowed { @jobs[request].volume = volume }
}

fn Model.take_step(edit self, lab: Lab, step: Step) {
  match step {
    :advance(request, jar) => @advance(lab, request, jar)
    :put_back(request) => @move(lab, request, [:accepted], :waiting)
    :decline(request) => @move(lab, request, [:waiting, :accepted], :declined)
    :cancel(request) => @move(lab, request, [:waiting, :accepted, :running], :canceled)
    :measure(jar, left) => @set_left(lab, jar, left * 100, false)
    :discard(jar) => @set_left(lab, jar, 0, true)
    :resize(request, volume) => @resize(lab, request, max(1, volume * 100))
    :pass_three_hours => {
      wait(3h)
      for edit jar in @jars { jar.age += 3h }
    }
    :crash => {
      kill()
      scenarios.start([])
    }
  }
}

fn Model.compare(self, lab: Lab) {
  for i, jar in @jars {
    expect lab.level(jar.id) == (jar.left - @promised(i), @promised(i), jar.used)
  }

  for request, job in @jobs {
    shown = lab.mei.send(Server.requests.one(job.id)).request
    is_missed = job.status is :accepted and not @is_fresh(job, job.jar)
    expect shown.status == if is_missed { Status.missed } else { job.status }
    if job.status is not :waiting { continue }

    expect (shown.progress is :waiting(:possible(_))) == @has_jar(job)
    offers = lab.mei.send(Server.deciding.offers(job.id))
    expect offers.size == @jars.count(jar => not jar.is_discarded)
    for offer in offers {
      jar = @jars.find_where(it => it.id == offer.bottle.id) else never
      expect (offer.fit is :suitable) == @suits(job, jar)
      if offer.fit is :suitable {
        expect offer.terms.left_short.map(it => copy it.id).sorted() == @left_short(request, jar)
      }
    }
  }
}

// It's 17:00. No age is near a limit, so the seconds that the calls take don't matter.
fn new_model(lab: Lab) -> Model {
  Model {
    jars: [
      Jar { id: lab.log("A", 600, clock: "16:30"), age: 30m, kept: 600, left: 600 },
      Jar { id: lab.log("B", 200, clock: "10:30"), age: 6h + 30m, kept: 200, left: 200 },
      Jar { id: lab.log("C", 300, clock: "07:30"), age: 9h + 30m, kept: 300, left: 300 },
    ],
    jobs: [
      Job { id: lab.ask(lab.mei, lab.coli), method_id: lab.coli, volume: 100, limit: 8h },
      Job { id: lab.ask(lab.mei, lab.nitrate), method_id: lab.nitrate, volume: 200, limit: 48h },
      Job { id: lab.ask(lab.mei, lab.ndma), method_id: lab.ndma, volume: 500, limit: 168h },
    ],
  }
}

test "the server agrees with a plain model of the laboratory" (steps: Steps) with scenarios {
  set_time_limit(5m)
  play(() => {
    lab = open_lab()
    var model = new_model(lab)
    for (step, request, bottle) in steps {
      for taken in [Step.advance(request, bottle), step] {
        model.take_step(lab, taken)
        model.compare(lab)
      }
    }
  })
}
