// Logging a bottle from a request that has none.
import calls { Seen }
import test_tabs { BrowserTab, css }
import extra/data_table { Query }
import server/scenarios
import ./bottle_care
import ./bottles
import ./lab { Lab, add_method, date, general, monday, open_lab }
import ./main { play }
import ./asking
import ./people { invited }

const friday = "2027-02-26"

// Gives the form's day, point and time.
fn origin_in(tab: BrowserTab) -> (Text, Text, Text) {
  (tab.value("Day collected"), tab.value("Sampling point"), tab.value("Time collected (Singapore)"))
}

fn fill_in_and_save(tab: BrowserTab) {
  tab.type("Time collected (Singapore)", "08:00")
  tab.type("Volume kept (mL)", "500")
  tab.click("Save")
}

test "a bottle that's logged from a request is that request's water" with scenarios, test_tabs {
  play(() => {
    (lab, raj) = (open_lab(), invited("raj").0)
    id = lab.ask(raj, lab.ndma, day: friday)
    tab = lab.mei.open_tab("/requests/{id}")
    tab.click("log it")
    expect origin_in(tab) == (friday, lab.permeate, "")
    tab.type("Label", "F1")
    fill_in_and_save(tab)

    tab.visit("/requests/{id}")
    expect tab.texts(css(".offer h3")) == ["F1"] and tab.is_visible("Suggested")
    expect tab.has_text(css(".offer"), "Start by Fri 5 Mar, 08:00")
    asking = raj.open_tab("/ask")
    asking.click("RO permeate")
    expect asking.value("Or another day") == monday
    expect asking.texts(css(".choice .fact")) == List.filled(3, Text("No bottle from that day"))
  })
}

test "a request's day isn't kept for the next bottle, and its point isn't filled in once retired"
    with scenarios, test_tabs {
  play(() => {
    lab = open_lab()
    id = lab.ask(invited("raj").0, lab.ndma, day: friday)
    tab = lab.mei.open_tab("/requests/{id}")
    tab.click("log it")
    tab.click("Close")
    tab.click("Log a bottle")
    expect origin_in(tab) == (monday, "", "")

    lab.retire_point(lab.permeate)
    tab.visit("/requests/{id}")
    tab.click("log it")
    expect origin_in(tab) == (friday, "", "")
  })
}

type DaysAgo = Int where 0 <= it <= 365

data Water { days_ago: DaysAgo, is_outlet: Bool }

fn Water.day(self) -> Text { "{date(monday).plus_days(-@days_ago) else never}" }

fn Water.point(self, lab: Lab) -> Text {
  if @is_outlet { lab.outlet } else { lab.permeate }
}

type WayIn = request(Water) | desk | bottles
type WayOut = save | close | go_back

// The chemist may choose other water than the form began with.
data Visit { way_in: WayIn, chosen: Water?, way_out: WayOut }

type Visits = List<Visit> where 1 <= it.size <= 3

// Opens the form by links alone, and gives the day and the point that it should begin with.
fn open_form(lab: Lab, tab: BrowserTab, way_in: WayIn, label: Str) -> (Text, Text) {
  tab.click("Enough Left")
  :request(water) = way_in else {
    if way_in is :bottles { tab.click("Bottles") }
    tab.click("Log a bottle")
    return (monday, "")
  }

  method_id = add_method(lab.mei, "For {label}", 100, general(8), unit: "")
  id = lab.mei.send(Server.asking.ask(water.point(lab), date(water.day()), method_id, "", false))
  scenarios.wait(3s)
  tab.click(css("a[href='/requests/{id}']"))
  tab.click("log it")
  (water.day(), water.point(lab))
}

// Gives the day and the point of the only bottle, and discards it so that "log it" is offered
// again.
fn take_bottle(lab: Lab) -> (Text, Text) {
  [row] = lab.mei.send(Server.bottles.list(:kept, Query {})).rows else panic("not just one bottle")
  saved = lab.mei.send(Server.bottle_care.one(row.bottle.id)).details
  lab.mei.send(Server.bottle_care.discard(Seen.of([row.mark])))
  ("{saved.day}", saved.point_id)
}

test "the form begins with the water that it was opened for, and saves what it shows" (
  visits: Visits,
) with scenarios, test_tabs {
  set_time_limit(5m)
  play(() => {
    lab = open_lab()
    tab = lab.mei.open_tab("/")
    for i, visit in visits {
      (day, point) = open_form(lab, tab, visit.way_in, "B{i}")
      expect origin_in(tab) == (day, point, "")
      tab.type("Label", "B{i}")  // The page keeps a form that has text in it.
      if point == "" { tab.type("Sampling point", "RO permeate") }
      if visit.chosen is some(water) {
        tab.type("Day collected", water.day())
        tab.type("Sampling point", if water.is_outlet { "UV outlet" } else { "RO permeate" })
        expect origin_in(tab) == (water.day(), water.point(lab), "")
      }

      match visit.way_out {
        :close => tab.click("Close")
        :go_back => tab.back()
        :save => {
          shown = origin_in(tab)
          fill_in_and_save(tab)
          expect take_bottle(lab) == (shown.0, shown.1)
        }
      }
    }
  })
}
