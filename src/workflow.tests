// Runs generated steps on both the server and a plain model, which is written from NOTES.md and
// calls none of the server's code. So a step that's wrongly refused is found too.
import calls { Edit, Seen }
import server/scenarios { kill, wait }
import ./account { signed_in }
import ./bottle_care
import ./deciding
import ./lab { Lab, edit_method, general, monday, open_lab, retime }
import ./main { play }
import ./methods
import ./requests { RequestPage, Status }
import ./testing

// With so few of each, the steps often meet.
type Pick = Int where 0 <= it <= 2
type Hundreds = Int where 0 <= it <= 8
type Hour = Int where 0 <= it <= 16

type Step =
  | advance(request: Pick, bottle: Pick)  // accepts, starts, reports or asks again, as is due
  | put_back(request: Pick)
  | decline(request: Pick)
  | cancel(request: Pick)
  | measure(bottle: Pick, left: Hundreds)
  | discard(bottle: Pick)
  | resize(request: Pick, volume: Hundreds)
  | retime(bottle: Pick, hour: Hour)  // to half past that hour
  | set_limit(request: Pick, hours: Hour, is_manager: Bool)
  | rename(request: Pick)
  | pass_three_hours
  | crash

// Each step comes with an `advance`, or few requests would get as far as a result.
type Steps = List<(Step, Pick, Pick)> where it.size <= 12

data Jar {
  id: Text,
  hour: Int,
  age: Duration,
  kept: Int,
  left: Int,
  used: Int = 0,
  is_discarded: Bool = false,
  was_promised: Bool = false,
}

data Start { sample_age: Duration, limit: Duration }

// Each is for a different test. `jar` only counts once it's accepted. `name` and `limit` are the
// test's, as they are now.
data Job {
  id: Text,
  method_id: Text,
  name: Text,
  asked_as: Text,
  volume: Int,
  limit: Duration,
  status: Status = :waiting,
  jar: Int = 0,
  began: Start? = none,
}

data Model { jars: List<Jar>, jobs: List<Job> }

fn Model.promised(self, jar: Int) -> Int {
  @jobs.sum(job => if job.status is :accepted and job.jar == jar { job.volume } else { 0 })
}

fn Model.is_fresh(self, job: Job, jar: Int) -> Bool { @jars[jar].age <= job.limit }

fn Model.suits(self, job: Job, jar: Int) -> Bool {
  @is_fresh(job, jar) and @promised(jar) + job.volume <= @jars[jar].left
}

fn Model.has_jar(self, job: Job) -> Bool { [0, 1, 2].any(jar => @suits(job, jar)) }

// Accepts the request in a copy, and sees who has lost their last bottle.
fn Model.left_short(self, request: Int, jar: Int) -> List<Text> {
  var after = copy self
  after.jobs[request] = Job { ..@jobs[request], status: :accepted, jar }
  short =
    after.jobs.filter(job => job.status is :waiting and @has_jar(job) and not after.has_jar(job))
  short.map(job => copy job.id).sorted()
}

// The server has to take the call if `is_allowed`, and otherwise refuse it as invalid.
fn expect_verdict(is_allowed: Bool, call: fn() fails calls.CallError) {
  if is_allowed { expect call() succeeds } else { expect call() fails e and e.kind is :invalid }
}

fn Model.advance(edit self, lab: Lab, request: Int, jar: Int) {
  var job = copy @jobs[request]
  match job.status {
    :waiting => {
      (bottle_id, is_allowed) = (copy @jars[jar].id, @suits(job, jar))
      if @jars[jar].is_discarded { return }  // It isn't offered, as `compare` has seen.
      expect_verdict(is_allowed, () => lab.accept(job.id, bottle_id))
      if is_allowed {
        job = Job { ..job, status: :accepted, jar }
        @jars[jar].was_promised = true
      }
    }
    :accepted => {
      is_allowed = @is_fresh(job, job.jar)
      expect_verdict(is_allowed, () => lab.start(job.id))
      if is_allowed {
        job.status = :running
        job.began = Start { sample_age: @jars[job.jar].age, limit: job.limit }
        @jars[job.jar].left -= job.volume
        @jars[job.jar].used += job.volume
      }
    }
    :running => {
      lab.report(job.id, "1")
      job.status = :reported
    }
    else => job = Job {
      ..job,
      id: lab.ask(lab.mei, job.method_id),
      asked_as: job.name,
      status: :waiting,
      began: none,
    }
  }

  @jobs[request] = job
}

fn Model.move(edit self, lab: Lab, request: Int, from: [Status], to: Status) {
  (seen, is_allowed) = (lab.ticket(@jobs[request].id), from.has(@jobs[request].status))
  expect_verdict(is_allowed, () => match to {
    :waiting => lab.mei.send(Server.deciding.put_back(seen))
    :declined => lab.mei.send(Server.deciding.decline(seen, "No"))
    else => lab.mei.send(Server.testing.cancel(seen, ""))
  })

  if is_allowed { @jobs[request].status = to }
}

fn Model.set_left(edit self, lab: Lab, jar: Int, left: Int, is_discarded: Bool) {
  mark = lab.mark(@jars[jar].id)
  is_allowed = @promised(jar) <= left <= @jars[jar].kept - @jars[jar].used
  expect_verdict(is_allowed, () => if is_discarded {
    lab.mei.send(Server.bottle_care.discard(Seen.of([mark])))
  } else {
    lab.mei.send(Server.bottle_care.measure(Seen.of(mark), left, ""))
  })

  if is_allowed { @jars[jar] = Jar { ..@jars[jar], left, is_discarded } }
}

fn Model.resize(edit self, lab: Lab, request: Int, volume: Int) {
  job = copy @jobs[request]
  listed = lab.mei.send(Server.methods.list()).first_where(it => it.id == job.method_id) else never
  change = Edit.of(listed.details, methods.MethodDetails { ..listed.details, volume })
  is_allowed = job.status is not :accepted or volume == job.volume
  expect_verdict(is_allowed, () => {
    _ = lab.mei.send(Server.methods.update(job.method_id, change))
  })

  if is_allowed { @jobs[request].volume = volume }
}

fn Model.correct_time(edit self, lab: Lab, jar: Int, hour: Int) {
  was = copy @jars[jar]
  is_allowed = hour <= was.hour or not (was.is_discarded or was.was_promised)
  expect_verdict(is_allowed, () => retime(lab.mei, was.id, monday, "{hour.zero_pad(2)}:30"))
  if not is_allowed { return }

  older_by = 1h * (was.hour - hour)
  @jars[jar] = Jar { ..was, hour, age: was.age + older_by }
  for edit job in @jobs {
    if job.jar == jar and edit job.began is some(start) { start.sample_age += older_by }
  }
}

// Every test has been asked for.
fn Model.set_limit(edit self, lab: Lab, request: Int, hours: Int, is_manager: Bool) {
  (job, person) = (copy @jobs[request], if is_manager { signed_in("admin") } else { copy lab.mei })
  if is_manager or 1h * hours <= job.limit {
    edit_method(person, job.method_id, it => it.limits = general(hours))
    @jobs[request].limit = 1h * hours
  } else {
    expect edit_method(person, job.method_id, it => it.limits = general(hours)) fails e
      and e.kind is :forbidden
  }
}

fn Model.take_step(edit self, lab: Lab, step: Step) {
  match step {
    :advance(request, jar) => @advance(lab, request, jar)
    :put_back(request) => @move(lab, request, [:accepted], :waiting)
    :decline(request) => @move(lab, request, [:waiting, :accepted], :declined)
    :cancel(request) => @move(lab, request, [:waiting, :accepted, :running], :canceled)
    :measure(jar, left) => @set_left(lab, jar, left * 100, false)
    :discard(jar) => @set_left(lab, jar, 0, true)
    :resize(request, volume) => @resize(lab, request, max(1, volume * 100))
    :retime(jar, hour) => @correct_time(lab, jar, hour)
    :set_limit(request, hours, is_manager) => @set_limit(lab, request, hours + 1, is_manager)
    :rename(request) => {
      @jobs[request].name += "*"
      edit_method(lab.mei, @jobs[request].method_id, it => it.name = @jobs[request].name)
    }
    :pass_three_hours => {
      wait(3h)
      for edit jar in @jars { jar.age += 3h }
    }
    :crash => {
      kill()
      scenarios.start([])
    }
  }
}

fn Model.compare(self, lab: Lab) {
  for i, jar in @jars {
    expect lab.level(jar.id) == (jar.left - @promised(i), @promised(i), jar.used)
  }

  for request, job in @jobs {
    RequestPage { request: shown, water, .. } = lab.mei.send(Server.requests.one(job.id))
    is_missed = job.status is :accepted and not @is_fresh(job, job.jar)
    expect shown.status == if is_missed { Status.missed } else { job.status }
    expect shown.method == job.asked_as
    hours = match water {
      :given(sample) => sample.max_age_hours
      :wanted(limits) => limits[0].max_age_hours
    }

    expect 1h * hours == (job.began?.limit else job.limit)
    expect shown.age_at_start.map(age => age.round_down(30m)) == job.began?.sample_age
    expect shown.was_started_late == (job.began is some(start) and start.sample_age > start.limit)
    if job.status is not :waiting { continue }

    expect (shown.progress is :waiting(:possible(_))) == @has_jar(job)
    offers = lab.mei.send(Server.deciding.offers(job.id))
    expect offers.size == @jars.count(jar => not jar.is_discarded)
    for offer in offers {
      jar = @jars.find_where(it => it.id == offer.bottle.id) else never
      expect (offer.fit is :suitable) == @suits(job, jar)
      if offer.fit is :suitable {
        expect offer.terms.left_short.map(it => copy it.id).sorted() == @left_short(request, jar)
      }
    }
  }
}

fn new_job(lab: Lab, method_id: Str, name: Str, volume: Int, limit: Duration) -> Job {
  Job { id: lab.ask(lab.mei, method_id), method_id, name, asked_as: name, volume, limit }
}

// It's 17:00. No age is near a limit, so the seconds that the calls take don't matter.
fn new_model(lab: Lab) -> Model {
  Model {
    jars: [
      Jar { id: lab.log("A", 600, clock: "16:30"), hour: 16, age: 30m, kept: 600, left: 600 },
      Jar { id: lab.log("B", 200, clock: "10:30"), hour: 10, age: 6h + 30m, kept: 200, left: 200 },
      Jar { id: lab.log("C", 300, clock: "07:30"), hour: 7, age: 9h + 30m, kept: 300, left: 300 },
    ],
    jobs: [
      new_job(lab, lab.coli, "E. coli", 100, 8h),
      new_job(lab, lab.nitrate, "Nitrate", 200, 48h),
      new_job(lab, lab.ndma, "NDMA", 500, 168h),
    ],
  }
}

test "the server agrees with a plain model of the laboratory" (steps: Steps) with scenarios {
  set_time_limit(5m)
  play(() => {
    lab = open_lab()
    var model = new_model(lab)
    for (step, request, bottle) in steps {
      for taken in [Step.advance(request, bottle), step] {
        model.take_step(lab, taken)
        model.compare(lab)
      }
    }
  })
}
