// The small laboratory that most scenes start with. A scene begins on Monday 1 March 2027, just
// after 17:00 in Singapore.
import calls { Edit, Seen }
import test_tabs { BrowserTab, css }
import time
import server/scenarios { TestClient, anonymous, move_clock, wait }
import ../share/singapore
import ./bottles { BottleDetails, Mark }
import ./deciding { Terms }
import ./requests
import ./tickets { Ticket }
import ./kinds { KindDetails }
import ./methods { Limit, MethodDetails }
import ./people { invited }
import ./points { PointDetails }
import ./records { general_id }
import ./asking
import ./testing
import ./bottle_care

pub data Lab {
  mei: TestClient,  // a chemist
  permeate: Text,
  outlet: Text,
  coli: Text,     // 100 mL, within 8 hours
  nitrate: Text,  // 200 mL, within 48 hours
  ndma: Text,     // 500 mL, within 7 days
}

pub fn open_lab(nitrate_volume: Int = 200) -> Lab {
  mei = invited("mei", :chemist).0
  Lab {
    permeate: mei.send(Server.points.add(PointDetails { name: "RO permeate", description: "" })),
    outlet: mei.send(Server.points.add(PointDetails { name: "UV outlet", description: "" })),
    coli: add_method(mei, "E. coli", 100, general(8), unit: "CFU/100 mL"),
    nitrate: add_method(mei, "Nitrate", nitrate_volume, general(48)),
    ndma: add_method(mei, "NDMA", 500, general(168), unit: "ng/L"),
    mei,
  }
}

// For a scene that begins with `wait_until(monday, "12:00")`. The clock is put back to a minute
// before that, which leaves time for the scene's own setting up.
pub fn open_lab_before_noon() -> Lab {
  move_clock(time_until(monday, "11:59"))
  open_lab()
}

// A test's limits, from each kind's id and its hours.
pub fn limits_of(hours: [(Str, Int)]) -> List<Limit> {
  hours.map(((kind_id, max_age_hours)) => Limit { kind_id, max_age_hours })
}

pub fn general(hours: Int) -> List<Limit> { limits_of([(general_id, hours)]) }

pub fn add_method(
  chemist: TestClient,
  name: Str,
  volume: Int,
  limits: List<Limit>,
  unit: Str = "mg/L",
) -> Text {
  chemist.send(Server.methods.add(MethodDetails { name, volume, limits, unit }))
}

pub fn add_kind(chemist: TestClient, name: Str) -> Text {
  chemist.send(Server.kinds.add(KindDetails { name }))
}

pub const monday = "2027-03-01"
pub const sunday = "2027-02-28"
pub const tuesday = "2027-03-02"

pub fn date(text: Str) -> time.Date { time.Date.parse(text) else panic("not a date") }

fn time_of_day(clock: Str) -> time.TimeOfDay {
  time.TimeOfDay.parse(clock) else panic("not a time")
}

fn time_until(day: Str, clock: Str) -> Duration {
  singapore.moment_at(date(day), time_of_day(clock)) - Clock.now()
}

pub fn wait_until(day: Str, clock: Str) { wait(time_until(day, clock)) }

pub fn bottle_details(
  label: Str,
  point_id: Str,
  day: Str,
  clock: Str,
  volume: Int,
  kind_id: Str = general_id,
) -> BottleDetails {
  BottleDetails {
    label,
    kind_id,
    point_id,
    day: date(day),
    time_of_day: time_of_day(clock),
    volume,
    shelf: "Fridge 1",
  }
}

// Logs a bottle of RO permeate, and returns its id.
pub fn Lab.log(
  self,
  label: Str,
  volume: Int,
  day: Str = monday,
  clock: Str = "12:00",
  kind_id: Str = general_id,
) -> Text {
  @mei.send(
    Server.bottles.log(bottle_details(label, @permeate, day, clock, volume, kind_id: kind_id))
  )
}

// Asks for a test on RO permeate, and returns the request's id.
pub fn Lab.ask(self, asker: TestClient, method_id: Str, day: Str = monday) -> Text {
  asker.send(Server.asking.ask(@permeate, date(day), method_id, "Did it get through?", false))
}

// The terms that Mei would be shown now.
pub fn Lab.terms(self, request_id: Str, bottle_id: Str) -> Seen<Terms> {
  offers = @mei.send(Server.deciding.offers(request_id))
  Seen.of((offers.first_where(it => it.bottle.id == bottle_id) else panic("not offered")).terms)
}

pub fn Lab.accept(self, request_id: Str, bottle_id: Str) {
  @mei.send(Server.deciding.accept(@terms(request_id, bottle_id)))
}

pub fn Lab.ticket(self, request_id: Str) -> Seen<Ticket> {
  Seen.of(@mei.send(Server.requests.one(request_id)).ticket)
}

// Gives what a request that holds or has used water is shown with.
pub fn kind_and_limit(reader: TestClient, request_id: Str) -> (Text, Int) {
  :given(sample) = reader.send(Server.requests.one(request_id)).water else panic("it has no water")
  (sample.kind, sample.max_age_hours)
}

pub fn Lab.mark(self, bottle_id: Str) -> Mark {
  @mei.send(Server.bottle_care.one(bottle_id)).listed.mark
}

// What a form sends if it was opened on `was`, and was given that change.
pub fn edit_of<Details: Copy + Owned>(was: Details, change: fn(edit Details)) -> Edit<Details> {
  var edited = copy was
  change(edit edited)
  Edit.of(was, edited)
}

pub fn saved_bottle(chemist: TestClient, id: Str) -> BottleDetails {
  chemist.send(Server.bottle_care.one(id)).details
}

pub fn saved_method(chemist: TestClient, id: Str) -> MethodDetails {
  copy (chemist.send(Server.methods.list()).first_where(it => it.id == id) else never).details
}

// These four change a row as it's saved now. A test only makes the call itself if the form has to
// be out of date, to race another call, or to read the reply.
pub fn edit_bottle(chemist: TestClient, id: Str, change: fn(edit BottleDetails)) {
  _ = chemist.send(Server.bottle_care.correct(id, edit_of(saved_bottle(chemist, id), change)))
}

pub fn edit_method(chemist: TestClient, id: Str, change: fn(edit MethodDetails)) {
  _ = chemist.send(Server.methods.update(id, edit_of(saved_method(chemist, id), change)))
}

pub fn edit_point(chemist: TestClient, id: Str, change: fn(edit PointDetails)) {
  was = (chemist.send(Server.points.list()).first_where(it => it.id == id) else never).details
  _ = chemist.send(Server.points.update(id, edit_of(was, change)))
}

pub fn edit_kind(chemist: TestClient, id: Str, change: fn(edit KindDetails)) {
  was = (chemist.send(Server.kinds.list()).first_where(it => it.id == id) else never).details
  _ = chemist.send(Server.kinds.update(id, edit_of(was, change)))
}

pub fn retime(chemist: TestClient, bottle_id: Str, day: Str, clock: Str) {
  edit_bottle(chemist, bottle_id, it => (it.day, it.time_of_day) = (date(day), time_of_day(clock)))
}

pub fn set_kind(chemist: TestClient, bottle_id: Str, kind_id: Str) {
  edit_bottle(chemist, bottle_id, it => it.kind_id = kind_id)
}

pub fn Lab.retire_method(self, id: Str) { edit_method(@mei, id, it => it.is_retired = true) }
pub fn Lab.retire_point(self, id: Str) { edit_point(@mei, id, it => it.is_retired = true) }

// Gives a bottle's free, promised and used milliliters.
pub fn Lab.level(self, bottle_id: Str) -> (Int, Int, Int) {
  level = @mei.send(Server.bottle_care.one(bottle_id)).listed.bottle.level
  (level.free, level.promised, level.used)
}

pub fn Lab.start(self, request_id: Str) { @mei.send(Server.testing.start(@ticket(request_id))) }

pub fn Lab.report(self, request_id: Str, reading: Str) {
  @mei.send(Server.testing.report(@ticket(request_id), reading, ""))
}

pub type Step = accept | start | report | decline | cancel

// This goes by the asker's ticket, which would give a bench note away if that counted as a change.
pub fn Lab.take_step(self, asker: TestClient, id: Str, bottle_id: Str, step: Step) {
  seen = Seen.of(asker.send(Server.requests.one(id)).ticket)
  match step {
    :accept => @accept(id, bottle_id)
    :start => @mei.send(Server.testing.start(seen))
    :report => @mei.send(Server.testing.report(seen, "21", ""))
    :decline => @mei.send(Server.deciding.decline(seen, "No media left."))
    :cancel => asker.send(Server.testing.cancel(seen, ""))
  }
}

// Opens a request's screen, and reads the facts at its side.
pub fn facts(tab: BrowserTab, request_id: Str) -> List<Text> {
  tab.visit("/requests/{request_id}")
  tab.texts(css(".facts dd"))
}

// `two_worlds` can't make up a ticket by itself.
pub fn try_stale_decisions(operator: TestClient, id: Str) {
  stale = Seen.of(Ticket { id, revision: 0, unit: "" })
  for outsider in [copy operator, anonymous()] {
    expect outsider.send(Server.deciding.put_back(stale)) fails _
    expect outsider.send(Server.deciding.decline(stale, "No")) fails _
    expect outsider.send(Server.testing.start(stale)) fails _
    expect outsider.send(Server.testing.report(stale, "0", "")) fails _
    expect outsider.send(Server.testing.cancel(stale, "")) fails _
  }
}
