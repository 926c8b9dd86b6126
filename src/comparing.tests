// The results beside a request. Each scene starts at 12:00 on Monday.
import calls { Seen }
import test_tabs { BrowserTab, css }
import server/scenarios { TestClient, move_clock }
import ./deciding
import ./lab { Lab, add_kind, bottle_details, date, monday, sunday, wait_until }
import ./main { play }
import ./methods { Limit, MethodDetails }
import ./people { invited }
import ./points { PointDetails }
import ./asking
import ./bottles
import ./testing

const wednesday = "2027-02-24"
const friday = "2027-02-26"
const saturday = "2027-02-27"

// Raj's five requests for Ammonia on RO permeate, and their bottles. R5 is waiting.
data Series {
  lab: Lab,
  raj: TestClient,
  acid: Text,
  ammonia: Text,
  bottles: List<Text> = [],   // A to E
  requests: List<Text> = [],  // R1 to R5
}

const r1 = "Sat 27 Feb 2027, 06:00 | Sulfuric acid | 0.12 mg/L"
const r2 = "Wed 24 Feb 2027, 06:00 | Sulfuric acid | 0.10 mg/L"
const r3 = "Fri 26 Feb 2027, 18:00 | Sulfuric acid | <0.05 mg/L"
const r4 = "Fri 26 Feb 2027, 06:00 | Sulfuric acid | 0.31 mg/L"

fn offer(mei: TestClient, name: Str, kind_id: Str) -> Text {
  limits: List<Limit> = [Limit { kind_id, max_age_hours: 672 }]
  mei.send(Server.methods.add(MethodDetails { name, volume: 100, limits, unit: "mg/L" }))
}

fn run(lab: Lab, id: Str, bottle: Str, reading: Str) {
  lab.accept(id, bottle)
  lab.start(id)
  lab.report(id, reading)
}

fn set_up_series() -> Series {
  move_clock(-5h - 1m)
  (mei, raj) = (invited("mei", :chemist).0, invited("raj").0)
  acid = add_kind(mei, "Sulfuric acid")
  ammonia = offer(mei, "Ammonia", acid)
  [permeate, outlet] = ["RO permeate", "UV outlet"].map(
    name => mei.send(Server.points.add(PointDetails { name, description: "" }))
  ) else never
  lab = Lab { mei, permeate, outlet, coli: "", nitrate: "", ndma: "" }
  var series = Series { lab, raj, acid, ammonia }
  rows: [(Str, Str, Str, Str?)] = [
    ("A", saturday, "06:00", "0.12"),
    ("B", wednesday, "06:00", "0.10"),
    ("C", friday, "18:00", "<0.05"),
    ("D", friday, "06:00", "0.31"),
    ("E", monday, "06:00", none),
  ]
  for (label, day, clock, reading) in rows {
    bottle = lab.log(label, 500, day: day, clock: clock, kind_id: acid)
    id = lab.ask(raj, ammonia, day: day)
    if reading is some(value) { run(lab, id, bottle, value) }
    series.bottles.push(bottle)
    series.requests.push(id)
  }

  wait_until(monday, "12:00")
  series
}

// Reads each line's time, kind, warning if it has one, and result.
fn lines(tab: BrowserTab) -> List<Text> {
  List.filled_by(tab.count(css(".comparisons li")), i => {
    tab.texts(css(".comparisons li:nth-child({i + 1}) :is(a, small, .late, .reading)")).join(" | ")
  })
}

fn lines_on(reader: TestClient, id: Str) -> List<Text> {
  tab = reader.open_tab("/requests/{id}")
  found = lines(tab)
  expect tab.is_visible("Results to compare")
  expect tab.is_visible("No results to compare") == found.is_empty()
  tab.close()
  found
}

test "a request lists the three latest results, and each line opens its request"
    with scenarios, test_tabs {
  play(() => {
    Series { lab, raj, requests, .. } = set_up_series()
    for reader in [copy lab.mei, copy raj] {
      tab = reader.open_tab("/requests/{requests[4]}")
      expect lines(tab) == [r1, r3, r4]
      tab.click("Sat 27 Feb 2027, 06:00")
      expect tab.address() == "/requests/{requests[0]}"
      expect tab.texts(css(".result")) == ["0.12 mg/L"] and lines(tab) == [r3, r4, r2]
      tab.click("Wed 24 Feb 2027, 06:00")
      expect tab.address() == "/requests/{requests[1]}"
    }
  })
}

type Step = accept | start | report | decline | cancel

test "the list is the same at every stage of the request" with scenarios, test_tabs {
  play(() => {
    Series { lab, raj, bottles, requests, .. } = set_up_series()
    id = requests[4]
    steps: List<Step> = each([:accept, :start, :report], [:decline], [:cancel])
    for step in steps {
      match step {
        :accept => lab.accept(id, bottles[4])
        :start => lab.start(id)
        :report => lab.report(id, "0.42")
        :decline => lab.mei.send(Server.deciding.decline(lab.ticket(id), "No"))
        :cancel => raj.send(Server.testing.cancel(lab.ticket(id), ""))
      }

      expect lines_on(lab.mei, id) == [r1, r3, r4] and lines_on(raj, id) == [r1, r3, r4]
    }
  })
}

test "a request lists the results from its own day and before, and none from later"
    with scenarios, test_tabs {
  play(() => {
    Series { lab, raj, bottles, requests, .. } = set_up_series()
    for is_r5_reported in [false, true] {
      if is_r5_reported { run(lab, requests[4], bottles[4], "0.42") }
      for reader in [copy lab.mei, copy raj] {
        expect lines_on(reader, requests[0]) == [r3, r4, r2]
        expect lines_on(reader, requests[2]) == [r4, r2]
        expect lines_on(reader, requests[3]) == [r3, r2]
        expect lines_on(reader, requests[1]).is_empty()
      }
    }
  })
}

test "another test, another point, and a run with no result are left out"
    with scenarios, test_tabs {
  play(() => {
    Series { lab, raj, acid, ammonia, requests, .. } = set_up_series()
    permeate = lab.log("F", 500, day: sunday, kind_id: acid)
    outlet = lab.mei.send(
      Server.bottles.log(bottle_details("G", lab.outlet, sunday, "12:00", 500, kind_id: acid))
    )
    run(lab, lab.ask(raj, offer(lab.mei, "TOC", acid), day: sunday), permeate, "1.5")
    run(lab, raj.send(Server.asking.ask(lab.outlet, date(sunday), ammonia, "", false)), outlet, "2")
    running = lab.ask(raj, ammonia, day: sunday)
    lab.accept(running, permeate)
    lab.start(running)
    for is_canceled in [false, true] {
      if is_canceled { raj.send(Server.testing.cancel(lab.ticket(running), "")) }
      for reader in [copy lab.mei, copy raj] {
        expect lines_on(reader, requests[4]) == [r1, r3, r4]
      }
    }
  })
}

test "an operator's list has the latest three of their own, and nothing of another's"
    with scenarios, test_tabs {
  play(() => {
    Series { lab, raj, ammonia, bottles, requests, .. } = set_up_series()
    siti = invited("siti").0
    r6 = lab.ask(siti, ammonia, day: saturday)
    expect lines_on(siti, r6).is_empty()
    run(lab, r6, bottles[0], "0.1414")

    (plant, bench) =
      (raj.open_tab("/requests/{requests[4]}"), lab.mei.open_tab("/requests/{requests[4]}"))
    expect lines(plant) == [r1, r3, r4] and plant.is_visible("Only from your own requests")
    expect not plant.received_text().contains("0.1414") and not plant.received_text().contains(r6)
    expect lines(bench) == ["Sat 27 Feb 2027, 06:00 | Sulfuric acid | 0.1414 mg/L", r1, r3]
    expect not bench.is_visible("Only from your own requests")
  })
}
