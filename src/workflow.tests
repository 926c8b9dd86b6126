// Runs generated steps on both the server and a plain model, which is written from NOTES.md and
// calls none of the server's code. So a step that's wrongly refused is found too.
import calls { Seen }
import server/scenarios { kill, wait }
import ./account { signed_in }
import ./bottle_care
import ./comparing { Comparison }
import ./deciding
import ./lab { Lab, add_kind, edit_kind, set_kind, edit_method, monday, open_lab, retime }
import ./main { play }
import ./methods { Limit }
import ./records { general_id }
import ./request_rows { Status }
import ./requests { RequestPage }
import ./samples { Outlook }
import ./testing

// With so few of each, the steps often meet.
type Pick = Int where 0 <= it <= 2
type Hundreds = Int where 0 <= it <= 8
type Hour = Int where 0 <= it <= 16

type Step =
  | advance(request: Pick, bottle: Pick)  // accepts, starts, reports or asks again, as is due
  | put_back(request: Pick)
  | decline(request: Pick)
  | cancel(request: Pick)
  | measure(bottle: Pick, left: Hundreds)
  | discard(bottle: Pick)
  | resize(request: Pick, volume: Hundreds)
  | retime(bottle: Pick, hour: Hour)                                     // to half past that hour
  | set_limit(request: Pick, kind: Pick, hours: Hour, is_manager: Bool)  // which may add the kind
  | remove_kind(request: Pick, kind: Pick)
  | correct_kind(bottle: Pick, kind: Pick)
  | rename(request: Pick)
  | rename_kind(kind: Pick)
  | retire_kind(kind: Pick)  // or brings it back
  | pass_three_hours
  | crash

// Each step comes with an `advance`, or few requests would get as far as a result.
type Steps = List<(Step, Pick, Pick)> where it.size <= 12

data Sort { id: Text, name: Text, is_retired: Bool = false }

data Jar {
  id: Text,
  kind: Int,
  hour: Int,
  age: Duration,
  kept: Int,
  left: Int,
  used: Int = 0,
  is_discarded: Bool = false,
  was_promised: Bool = false,
}

data Start { sample_age: Duration, limit: Duration, kind_name: Text }

// Each is for a different test. `jar` only counts once it's accepted. `name` and `limits` are the
// test's, as they are now. It has a limit for each of the three kinds that it takes.
data Job {
  id: Text,
  method_id: Text,
  name: Text,
  asked_as: Text,
  volume: Int,
  limits: List<Duration?>,
  status: Status = :waiting,
  jar: Int = 0,
  began: Start? = none,
}

// `reported` has every job that got a result. Each test's are in the order that they were asked
// for.
data Model { sorts: List<Sort>, jars: List<Jar>, jobs: List<Job>, reported: List<Job> = [] }

fn Model.promised(self, jar: Int) -> Int {
  @jobs.sum(job => if job.status is :accepted and job.jar == jar { job.volume } else { 0 })
}

fn Model.limit(self, job: Job, jar: Int) -> Duration? { job.limits[@jars[jar].kind] }

fn Model.time_left(self, job: Job, jar: Int) -> Duration? {
  (try @limit(job, jar)) - @jars[jar].age
}

fn Model.is_fresh(self, job: Job, jar: Int) -> Bool {
  @time_left(job, jar) is some(left) and left >= 0s
}

fn Model.suits(self, job: Job, jar: Int) -> Bool {
  @is_fresh(job, jar) and @promised(jar) + job.volume <= @jars[jar].left
}

fn Model.has_jar(self, job: Job) -> Bool { [0, 1, 2].any(jar => @suits(job, jar)) }

// Accepts the request in a copy, and sees who has lost their last bottle.
fn Model.left_short(self, request: Int, jar: Int) -> List<Text> {
  var after = copy self
  after.jobs[request] = Job { ..@jobs[request], status: :accepted, jar }
  short =
    after.jobs.filter(job => job.status is :waiting and @has_jar(job) and not after.has_jar(job))
  short.map(job => copy job.id).sorted()
}

// The server has to take the call if `is_allowed`, and otherwise refuse it as invalid.
fn expect_verdict(is_allowed: Bool, call: fn() fails calls.CallError) {
  if is_allowed { expect call() succeeds } else { expect call() fails e and e.kind is :invalid }
}

fn Model.advance(edit self, lab: Lab, request: Int, jar: Int) {
  var job = copy @jobs[request]
  match job.status {
    :waiting => {
      (bottle_id, is_allowed) = (copy @jars[jar].id, @suits(job, jar))
      if @jars[jar].is_discarded { return }  // It isn't offered, as `compare` has seen.
      expect_verdict(is_allowed, () => lab.accept(job.id, bottle_id))
      if is_allowed {
        job = Job { ..job, status: :accepted, jar }
        @jars[jar].was_promised = true
      }
    }
    :accepted => {
      is_allowed = @is_fresh(job, job.jar)
      expect_verdict(is_allowed, () => lab.start(job.id))
      if is_allowed {
        job.status = :running
        job.began = Start {
          sample_age: @jars[job.jar].age,
          limit: @limit(job, job.jar) else never,
          kind_name: @sorts[@jars[job.jar].kind].name,
        }

        @jars[job.jar].left -= job.volume
        @jars[job.jar].used += job.volume
      }
    }
    :running => {
      lab.report(job.id, "1")
      job.status = :reported
      @reported.push(job)
    }
    else => job = Job {
      ..job,
      id: lab.ask(lab.mei, job.method_id),
      asked_as: job.name,
      status: :waiting,
      began: none,
    }
  }

  @jobs[request] = job
}

fn Model.move(edit self, lab: Lab, request: Int, from: [Status], to: Status) {
  (seen, is_allowed) = (lab.ticket(@jobs[request].id), from.has(@jobs[request].status))
  expect_verdict(is_allowed, () => match to {
    :waiting => lab.mei.send(Server.deciding.put_back(seen))
    :declined => lab.mei.send(Server.deciding.decline(seen, "No"))
    else => lab.mei.send(Server.testing.cancel(seen, ""))
  })

  if is_allowed { @jobs[request].status = to }
}

fn Model.set_left(edit self, lab: Lab, jar: Int, left: Int, is_discarded: Bool) {
  mark = lab.mark(@jars[jar].id)
  is_allowed = @promised(jar) <= left <= @jars[jar].kept - @jars[jar].used
  expect_verdict(is_allowed, () => if is_discarded {
    lab.mei.send(Server.bottle_care.discard(Seen.of([mark])))
  } else {
    lab.mei.send(Server.bottle_care.measure(Seen.of(mark), left, ""))
  })

  if is_allowed { @jars[jar] = Jar { ..@jars[jar], left, is_discarded } }
}

fn Model.resize(edit self, lab: Lab, request: Int, volume: Int) {
  job = copy @jobs[request]
  is_allowed = job.status is not :accepted or volume == job.volume
  expect_verdict(is_allowed, () => edit_method(lab.mei, job.method_id, it => it.volume = volume))
  if is_allowed { @jobs[request].volume = volume }
}

fn Model.correct_time(edit self, lab: Lab, jar: Int, hour: Int) {
  was = copy @jars[jar]
  is_allowed = hour <= was.hour or not (was.is_discarded or was.was_promised)
  expect_verdict(is_allowed, () => retime(lab.mei, was.id, monday, "{hour.zero_pad(2)}:30"))
  if not is_allowed { return }

  older_by = 1h * (was.hour - hour)
  @jars[jar] = Jar { ..was, hour, age: was.age + older_by }
  for edit job in @jobs {
    if job.jar == jar and edit job.began is some(start) { start.sample_age += older_by }
  }
}

// Every test has been asked for. With no `hours`, this removes the kind.
fn Model.set_limit(edit self, lab: Lab, request: Int, kind: Int, hours: Int?, is_manager: Bool) {
  (job, person) = (copy @jobs[request], if is_manager { signed_in("admin") } else { copy lab.mei })
  var limits = copy job.limits
  limits[kind] = hours.map(it => 1h * it)
  (is_looser, is_allowed) = match (job.limits[kind], limits[kind]) {
    (none, none) => (false, true)
    (none, some(_)) => (true, not @sorts[kind].is_retired)
    (some(was), some(limit)) => (limit > was, true)
    (some(_), none) => {
      is_promised = job.status is :accepted and @jars[job.jar].kind == kind
      (false, not is_promised and limits.any(it => it is not none))
    }
  }

  listed = @listed(limits)
  if is_looser and not is_manager {
    expect edit_method(person, job.method_id, it => it.limits = listed) fails e
      and e.kind is :forbidden
    return
  }

  expect_verdict(is_allowed, () => edit_method(person, job.method_id, it => it.limits = listed))
  if is_allowed { @jobs[request].limits = limits }
}

fn Model.listed(self, limits: [Duration?]) -> List<Limit> {
  [0, 1, 2].filter_map(kind => limits[kind].map(it => Limit {
    kind_id: @sorts[kind].id,
    max_age_hours: it / 1h,
  }))
}

fn Model.correct_kind(edit self, lab: Lab, jar: Int, kind: Int) {
  (was, sort) = (copy @jars[jar], copy @sorts[kind])
  is_allowed = kind == was.kind or not (was.was_promised or was.is_discarded or sort.is_retired)
  expect_verdict(is_allowed, () => set_kind(lab.mei, was.id, sort.id))
  if is_allowed { @jars[jar].kind = kind }
}

fn Model.take_step(edit self, lab: Lab, step: Step) {
  match step {
    :advance(request, jar) => @advance(lab, request, jar)
    :put_back(request) => @move(lab, request, [:accepted], :waiting)
    :decline(request) => @move(lab, request, [:waiting, :accepted], :declined)
    :cancel(request) => @move(lab, request, [:waiting, :accepted, :running], :canceled)
    :measure(jar, left) => @set_left(lab, jar, left * 100, false)
    :discard(jar) => @set_left(lab, jar, 0, true)
    :resize(request, volume) => @resize(lab, request, max(1, volume * 100))
    :retime(jar, hour) => @correct_time(lab, jar, hour)
    :set_limit(request, kind, hours, is_manager) =>
      @set_limit(lab, request, kind, hours + 1, is_manager)
    :remove_kind(request, kind) => @set_limit(lab, request, kind, none, false)
    :correct_kind(jar, kind) => @correct_kind(lab, jar, kind)
    :rename_kind(kind) => {
      @sorts[kind].name += "*"
      edit_kind(lab.mei, @sorts[kind].id, it => it.name = @sorts[kind].name)
    }
    :retire_kind(kind) => {
      @sorts[kind].is_retired = not @sorts[kind].is_retired
      edit_kind(lab.mei, @sorts[kind].id, it => it.is_retired = @sorts[kind].is_retired)
    }
    :rename(request) => {
      @jobs[request].name += "*"
      edit_method(lab.mei, @jobs[request].method_id, it => it.name = @jobs[request].name)
    }
    :pass_three_hours => {
      wait(3h)
      for edit jar in @jars { jar.age += 3h }
    }
    :crash => {
      kill()
      scenarios.start([])
    }
  }
}

fn Model.limits_shown(self, job: Job) -> List<(Text, Duration)> {
  if job.began is some(start) { return [(copy start.kind_name, start.limit)] }
  kinds: List<Int> = if job.status is :accepted { [@jars[job.jar].kind] } else { [0, 1, 2] }
  kinds.filter_map(kind => job.limits[kind].map(it => (copy @sorts[kind].name, it)))
}

// Picks the best that's left three times. Every job is for the same point and day.
fn Model.results_beside(self, job: Job) -> List<(Text, Text)> {
  var rest = @reported.filter(it => it.method_id == job.method_id and it.id != job.id)
  var picked = List<(Text, Text)>()
  for _ in 0..min(3, rest.size) {
    latest = rest.map(it => @jars[it.jar].hour).max() else never
    best = rest.remove(rest.find_last_where(it => @jars[it.jar].hour == latest) else never)
    picked.push((best.id, best.began?.kind_name else never))
  }

  picked
}

fn Model.compare_results(self, lab: Lab, job: Job, lines: [Comparison]) {
  expect lines.map(it => (copy it.request.id, copy it.sample.kind)) == @results_beside(job)
  for line in lines {
    own = lab.mei.send(Server.requests.one(line.request.id))
    expect line.request == own.request and own.water == :given(line.sample)
  }
}

fn Model.compare_outlook(self, job: Job, outlook: Outlook) {
  kept = [0, 1, 2].filter(jar => not @jars[jar].is_discarded)
  if kept.filter(jar => @suits(job, jar)).filter_map(jar => @time_left(job, jar)).max()
      is some(most) {
    expect outlook is :possible(deadline) and most - 10m < deadline.left <= most
  } else if kept.any(jar => @is_fresh(job, jar)) {
    expect outlook is :too_little
  } else if kept.any(jar => @limit(job, jar) is not none) {
    expect outlook is :too_old
  } else {
    expect outlook == if kept.is_empty() { Outlook.no_bottle } else { :wrong_kind }
  }
}

fn Model.compare(self, lab: Lab) {
  for i, jar in @jars {
    expect lab.level(jar.id) == (jar.left - @promised(i), @promised(i), jar.used)
  }

  for request, job in @jobs {
    RequestPage { request: shown, water, comparisons, .. } =
      lab.mei.send(Server.requests.one(job.id))
    is_missed = job.status is :accepted and not @is_fresh(job, job.jar)
    expect shown.status == if is_missed { Status.missed } else { job.status }
    expect shown.method == job.asked_as
    seen = match water {
      :given(sample) => [(copy sample.kind, 1h * sample.max_age_hours)].list()
      :wanted(limits) => limits.map(it => (copy it.kind, 1h * it.max_age_hours))
    }

    expect seen == @limits_shown(job)
    expect shown.age_at_start.map(age => age.round_down(30m)) == job.began?.sample_age
    expect shown.was_started_late == (job.began is some(start) and start.sample_age > start.limit)
    @compare_results(lab, job, comparisons)
    if job.status is not :waiting { continue }

    :waiting(outlook) = shown.progress else never
    @compare_outlook(job, outlook)
    offers = lab.mei.send(Server.deciding.offers(job.id))
    expect offers.size == @jars.count(jar => not jar.is_discarded)
    for offer in offers {
      jar = @jars.find_where(it => it.id == offer.bottle.id) else never
      expect (offer.fit is :suitable) == @suits(job, jar)
      expect (offer.fit is :wrong_kind) == (@limit(job, jar) is none)
      if offer.fit is :suitable {
        expect offer.terms.left_short.map(it => copy it.id).sorted() == @left_short(request, jar)
      }
    }
  }
}

// It's 17:00. No age is near a limit, so the seconds that the calls take don't matter. The kinds
// are in order of name.
fn new_model(lab: Lab) -> Model {
  (plain, sterile) = (add_kind(lab.mei, "Plain"), add_kind(lab.mei, "Sterile"))
  var model = Model {
    sorts: [
      Sort { id: general_id, name: "General" },
      Sort { id: plain, name: "Plain" },
      Sort { id: sterile, name: "Sterile" },
    ],
    jars: [
      Jar {
        id: lab.log("A", 600, clock: "16:30"),
        kind: 0,
        hour: 16,
        age: 30m,
        kept: 600,
        left: 600,
      },
      Jar {
        id: lab.log("B", 200, clock: "10:30", kind_id: sterile),
        kind: 2,
        hour: 10,
        age: 6h + 30m,
        kept: 200,
        left: 200,
      },
      Jar {
        id: lab.log("C", 300, clock: "07:30", kind_id: plain),
        kind: 1,
        hour: 7,
        age: 9h + 30m,
        kept: 300,
        left: 300,
      },
    ],
    jobs: [],
  }

  model.add_job(lab, lab.coli, "E. coli", 100, [8h, 8h, 8h])
  model.add_job(lab, lab.nitrate, "Nitrate", 200, [12h, 48h, none])
  model.add_job(lab, lab.ndma, "NDMA", 500, [168h, none, none])
  model
}

fn Model.add_job(
  edit self,
  lab: Lab,
  method_id: Str,
  name: Str,
  volume: Int,
  limits: List<Duration?>,
) {
  edit_method(lab.mei, method_id, it => it.limits = @listed(limits))
  @jobs.push(Job {
    id: lab.ask(lab.mei, method_id),
    method_id,
    name,
    asked_as: name,
    volume,
    limits,
  })
}

fn Model.follow(edit self, lab: Lab, steps: Steps) {
  for (step, request, bottle) in steps {
    for taken in [Step.advance(request, bottle), step] {
      @take_step(lab, taken)
      @compare(lab)
    }
  }
}

test "the server agrees with a plain model of the laboratory" (steps: Steps) with scenarios {
  set_time_limit(5m)
  play(() => {
    lab = open_lab()
    var model = new_model(lab)
    model.follow(lab, steps)
  })
}

// Generated steps seldom give one test more results than a screen shows.
test "the server agrees with the model once a test has five results" (steps: Steps) with scenarios {
  set_time_limit(5m)
  play(() => {
    lab = open_lab()
    var model = new_model(lab)
    for jar in [0, 1, 0, 1, 0] {
      for _ in 0..4 { model.advance(lab, 0, jar) }
    }

    expect model.reported.size == 5
    model.follow(lab, steps)
  })
}
