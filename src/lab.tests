// The small laboratory that most scenes start with. A scene begins on Monday 1 March 2027, just
// after 17:00 in Singapore.
import calls { Edit, Seen }
import time
import server/scenarios { TestClient, anonymous, wait }
import ../share/singapore
import ./bottles { BottleDetails, Mark }
import ./deciding { Terms }
import ./requests
import ./tickets { Ticket }
import ./kinds { KindDetails }
import ./methods { Limit, MethodDetails }
import ./people { invited }
import ./points { PointDetails }
import ./records { general_id }
import ./asking
import ./testing
import ./bottle_care

pub data Lab {
  mei: TestClient,  // a chemist
  permeate: Text,
  outlet: Text,
  coli: Text,     // 100 mL, within 8 hours
  nitrate: Text,  // 200 mL, within 48 hours
  ndma: Text,     // 500 mL, within 7 days
}

pub fn open_lab(nitrate_volume: Int = 200) -> Lab {
  mei = invited("mei", :chemist).0
  Lab {
    permeate: mei.send(Server.points.add(PointDetails { name: "RO permeate", description: "" })),
    outlet: mei.send(Server.points.add(PointDetails { name: "UV outlet", description: "" })),
    coli: add_method(mei, "E. coli", 100, 8, "CFU/100 mL"),
    nitrate: add_method(mei, "Nitrate", nitrate_volume, 48, "mg/L"),
    ndma: add_method(mei, "NDMA", 500, 168, "ng/L"),
    mei,
  }
}

// The limits of a test that only takes General.
pub fn general(hours: Int) -> List<Limit> { [Limit { kind_id: general_id, max_age_hours: hours }] }

pub fn add_method(chemist: TestClient, name: Str, volume: Int, hours: Int, unit: Str) -> Text {
  chemist.send(Server.methods.add(MethodDetails { name, volume, limits: general(hours), unit }))
}

pub const monday = "2027-03-01"
pub const sunday = "2027-02-28"
pub const tuesday = "2027-03-02"

pub fn date(text: Str) -> time.Date { time.Date.parse(text) else panic("not a date") }

fn time_of_day(clock: Str) -> time.TimeOfDay {
  time.TimeOfDay.parse(clock) else panic("not a time")
}

pub fn wait_until(day: Str, clock: Str) {
  wait(singapore.moment_at(date(day), time_of_day(clock)) - Clock.now())
}

pub fn bottle_details(
  label: Str,
  point_id: Str,
  day: Str,
  clock: Str,
  volume: Int,
  kind_id: Str = general_id,
) -> BottleDetails {
  BottleDetails {
    label,
    kind_id,
    point_id,
    day: date(day),
    time_of_day: time_of_day(clock),
    volume,
    shelf: "Fridge 1",
  }
}

// Logs a bottle of RO permeate, and returns its id.
pub fn Lab.log(
  self,
  label: Str,
  volume: Int,
  day: Str = monday,
  clock: Str = "12:00",
  kind_id: Str = general_id,
) -> Text {
  @mei.send(
    Server.bottles.log(bottle_details(label, @permeate, day, clock, volume, kind_id: kind_id))
  )
}

// Corrects when a bottle was collected.
pub fn retime(chemist: TestClient, bottle_id: Str, day: Str, clock: Str) {
  was = chemist.send(Server.bottle_care.one(bottle_id)).details
  retimed = BottleDetails { ..was, day: date(day), time_of_day: time_of_day(clock) }
  _ = chemist.send(Server.bottle_care.correct(bottle_id, Edit.of(was, retimed)))
}

pub fn edit_bottle(chemist: TestClient, id: Str, change: fn(edit BottleDetails)) {
  was = chemist.send(Server.bottle_care.one(id)).details
  var edited = copy was
  change(edit edited)
  _ = chemist.send(Server.bottle_care.correct(id, Edit.of(was, edited)))
}

pub fn set_kind(chemist: TestClient, bottle_id: Str, kind_id: Str) {
  was = chemist.send(Server.bottle_care.one(bottle_id)).details
  _ = chemist.send(Server.bottle_care.correct(bottle_id, Edit.of(was, BottleDetails {
    ..was,
    kind_id,
  })))
}

// Asks for a test on RO permeate, and returns the request's id.
pub fn Lab.ask(self, asker: TestClient, method_id: Str, day: Str = monday) -> Text {
  asker.send(Server.asking.ask(@permeate, date(day), method_id, "Did it get through?", false))
}

// The terms that Mei would be shown now.
pub fn Lab.terms(self, request_id: Str, bottle_id: Str) -> Seen<Terms> {
  offers = @mei.send(Server.deciding.offers(request_id))
  Seen.of((offers.first_where(it => it.bottle.id == bottle_id) else panic("not offered")).terms)
}

pub fn Lab.accept(self, request_id: Str, bottle_id: Str) {
  @mei.send(Server.deciding.accept(@terms(request_id, bottle_id)))
}

pub fn Lab.ticket(self, request_id: Str) -> Seen<Ticket> {
  Seen.of(@mei.send(Server.requests.one(request_id)).ticket)
}

// Gives what a request that holds or has used water is shown with.
pub fn kind_and_limit(reader: TestClient, request_id: Str) -> (Text, Int) {
  :given(sample) = reader.send(Server.requests.one(request_id)).water else panic("it has no water")
  (sample.kind, sample.max_age_hours)
}

pub fn Lab.mark(self, bottle_id: Str) -> Mark {
  @mei.send(Server.bottle_care.one(bottle_id)).listed.mark
}

pub fn edit_method(chemist: TestClient, id: Str, change: fn(edit MethodDetails)) {
  was = (chemist.send(Server.methods.list()).first_where(it => it.id == id) else never).details
  var edited = copy was
  change(edit edited)
  _ = chemist.send(Server.methods.update(id, Edit.of(was, edited)))
}

pub fn edit_point(chemist: TestClient, id: Str, change: fn(edit PointDetails)) {
  was = (chemist.send(Server.points.list()).first_where(it => it.id == id) else never).details
  var edited = copy was
  change(edit edited)
  _ = chemist.send(Server.points.update(id, Edit.of(was, edited)))
}

pub fn add_kind(chemist: TestClient, name: Str) -> Text {
  chemist.send(Server.kinds.add(KindDetails { name }))
}

pub fn edit_kind(chemist: TestClient, id: Str, change: fn(edit KindDetails)) {
  was = (chemist.send(Server.kinds.list()).first_where(it => it.id == id) else never).details
  var edited = copy was
  change(edit edited)
  _ = chemist.send(Server.kinds.update(id, Edit.of(was, edited)))
}

pub fn Lab.retire_method(self, id: Str) { edit_method(@mei, id, it => it.is_retired = true) }
pub fn Lab.retire_point(self, id: Str) { edit_point(@mei, id, it => it.is_retired = true) }

// Gives a bottle's free, promised and used milliliters.
pub fn Lab.level(self, bottle_id: Str) -> (Int, Int, Int) {
  level = @mei.send(Server.bottle_care.one(bottle_id)).listed.bottle.level
  (level.free, level.promised, level.used)
}

pub fn Lab.start(self, request_id: Str) { @mei.send(Server.testing.start(@ticket(request_id))) }

pub fn Lab.report(self, request_id: Str, reading: Str) {
  @mei.send(Server.testing.report(@ticket(request_id), reading, ""))
}

// `two_worlds` can't make up a ticket by itself.
pub fn try_stale_decisions(operator: TestClient, id: Str) {
  stale = Seen.of(Ticket { id, revision: 0, unit: "" })
  for outsider in [copy operator, anonymous()] {
    expect outsider.send(Server.deciding.put_back(stale)) fails _
    expect outsider.send(Server.deciding.decline(stale, "No")) fails _
    expect outsider.send(Server.testing.start(stale)) fails _
    expect outsider.send(Server.testing.report(stale, "0", "")) fails _
    expect outsider.send(Server.testing.cancel(stale, "")) fails _
  }
}
