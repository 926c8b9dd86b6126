// The results beside a request. Each scene starts at 12:00 on Monday.
import calls { Seen }
import tasks
import test_tabs { BrowserTab, becomes_true, css }
import server/scenarios { TestClient, kill, start }
import ./deciding
import ./lab {
  Lab, Step, add_kind, add_method, bottle_details, date, edit_kind, edit_method, edit_point,
  limits_of, monday, open_lab_before_noon, retime, sunday, wait_until,
}
import ./main { play }
import ./people { invited }
import ./asking
import ./bottle_care
import ./bottles
import ./testing
import ./requests

const wednesday = "2027-02-24"
const friday = "2027-02-26"
const saturday = "2027-02-27"

// Raj's five requests for Ammonia on RO permeate, and their bottles. R5 is waiting.
data Series {
  lab: Lab,
  raj: TestClient,
  acid: Text,
  ammonia: Text,
  bottles: List<Text> = [],   // A to E
  requests: List<Text> = [],  // R1 to R5
}

const r1 = "Sat 27 Feb 2027, 06:00 | Sulfuric acid | 0.12 mg/L"
const r2 = "Wed 24 Feb 2027, 06:00 | Sulfuric acid | 0.10 mg/L"
const r3 = "Fri 26 Feb 2027, 18:00 | Sulfuric acid | <0.05 mg/L"
const r4 = "Fri 26 Feb 2027, 06:00 | Sulfuric acid | 0.31 mg/L"

fn run(lab: Lab, id: Str, bottle: Str, reading: Str) {
  lab.accept(id, bottle)
  lab.start(id)
  lab.report(id, reading)
}

fn set_up_series() -> Series {
  (lab, raj) = (open_lab_before_noon(), invited("raj").0)
  acid = add_kind(lab.mei, "Sulfuric acid")
  ammonia = add_method(lab.mei, "Ammonia", 100, limits_of([(acid, 672)]))
  var series = Series { lab, raj, acid, ammonia }
  rows: [(Str, Str, Str, Str?)] = [
    ("A", saturday, "06:00", "0.12"),
    ("B", wednesday, "06:00", "0.10"),
    ("C", friday, "18:00", "<0.05"),
    ("D", friday, "06:00", "0.31"),
    ("E", monday, "06:00", none),
  ]
  for (label, day, clock, reading) in rows {
    bottle = lab.log(label, 500, day: day, clock: clock, kind_id: acid)
    id = lab.ask(raj, ammonia, day: day)
    if reading is some(value) { run(lab, id, bottle, value) }
    series.bottles.push(bottle)
    series.requests.push(id)
  }

  wait_until(monday, "12:00")
  series
}

// Reads each line's time, kind, warning if it has one, and result.
fn lines(tab: BrowserTab) -> List<Text> {
  List.filled_by(tab.count(css(".comparisons li")), i => {
    tab.texts(css(".comparisons li:nth-child({i + 1}) :is(a, small, .late, .reading)")).join(" | ")
  })
}

fn lines_on(reader: TestClient, id: Str) -> List<Text> {
  tab = reader.open_tab("/requests/{id}")
  found = lines(tab)
  expect tab.is_visible("Results to compare")
  expect tab.is_visible("No results to compare") == found.is_empty()
  tab.close()
  found
}

test "a request lists the three latest results, and each line opens its request"
    with scenarios, test_tabs {
  play(() => {
    Series { lab, raj, requests, .. } = set_up_series()
    for reader in [copy lab.mei, copy raj] {
      tab = reader.open_tab("/requests/{requests[4]}")
      expect lines(tab) == [r1, r3, r4]
      tab.click("Sat 27 Feb 2027, 06:00")
      expect tab.address() == "/requests/{requests[0]}"
      expect tab.texts(css(".result")) == ["0.12 mg/L"] and lines(tab) == [r3, r4, r2]
      tab.click("Wed 24 Feb 2027, 06:00")
      expect tab.address() == "/requests/{requests[1]}"
    }
  })
}

test "the list is the same at every stage of the request" with scenarios, test_tabs {
  play(() => {
    Series { lab, raj, bottles, requests, .. } = set_up_series()
    id = requests[4]
    steps: List<Step> = each([:accept, :start, :report], [:decline], [:cancel])
    for step in steps {
      lab.take_step(raj, id, bottles[4], step)
      expect lines_on(lab.mei, id) == [r1, r3, r4] and lines_on(raj, id) == [r1, r3, r4]
    }
  })
}

test "a request lists the results from its own day and before, and none from later"
    with scenarios, test_tabs {
  play(() => {
    Series { lab, raj, bottles, requests, .. } = set_up_series()
    for is_r5_reported in [false, true] {
      if is_r5_reported { run(lab, requests[4], bottles[4], "0.42") }
      for reader in [copy lab.mei, copy raj] {
        expect lines_on(reader, requests[0]) == [r3, r4, r2]
        expect lines_on(reader, requests[2]) == [r4, r2]
        expect lines_on(reader, requests[3]) == [r3, r2]
        expect lines_on(reader, requests[1]).is_empty()
      }
    }
  })
}

test "another test, another point, and a run with no result are left out"
    with scenarios, test_tabs {
  play(() => {
    Series { lab, raj, acid, ammonia, requests, .. } = set_up_series()
    permeate = lab.log("F", 500, day: sunday, kind_id: acid)
    outlet = lab.mei.send(
      Server.bottles.log(bottle_details("G", lab.outlet, sunday, "12:00", 500, kind_id: acid))
    )
    toc = add_method(lab.mei, "TOC", 100, limits_of([(acid, 672)]))
    run(lab, lab.ask(raj, toc, day: sunday), permeate, "1.5")
    run(lab, raj.send(Server.asking.ask(lab.outlet, date(sunday), ammonia, "", false)), outlet, "2")
    running = lab.ask(raj, ammonia, day: sunday)
    lab.accept(running, permeate)
    lab.start(running)
    for is_canceled in [false, true] {
      if is_canceled { raj.send(Server.testing.cancel(lab.ticket(running), "")) }
      for reader in [copy lab.mei, copy raj] {
        expect lines_on(reader, requests[4]) == [r1, r3, r4]
      }
    }
  })
}

test "an operator's list has the latest three of their own, and nothing of another's"
    with scenarios, test_tabs {
  play(() => {
    Series { lab, raj, ammonia, bottles, requests, .. } = set_up_series()
    siti = invited("siti").0
    r6 = lab.ask(siti, ammonia, day: saturday)
    expect lines_on(siti, r6).is_empty()
    run(lab, r6, bottles[0], "0.1414")

    (plant, bench) =
      (raj.open_tab("/requests/{requests[4]}"), lab.mei.open_tab("/requests/{requests[4]}"))
    expect lines(plant) == [r1, r3, r4] and plant.is_visible("Only from your own requests")
    expect not plant.received_text().contains("0.1414") and not plant.received_text().contains(r6)
    expect lines(bench) == ["Sat 27 Feb 2027, 06:00 | Sulfuric acid | 0.1414 mg/L", r1, r3]
    expect not bench.is_visible("Only from your own requests")
  })
}

test "an open screen keeps up with a new result, and a decision on it still goes through"
    with scenarios, test_tabs {
  play(() => {
    Series { lab, raj, ammonia, bottles, requests, .. } = set_up_series()
    lim = Lab { ..lab, mei: invited("lim", :chemist).0 }
    r6 = lab.ask(invited("siti").0, ammonia, day: saturday)
    tab = lab.mei.open_tab("/requests/{r6}")
    expect lines(tab) == [r1, r3, r4]
    tab.visit("/requests/{requests[4]}")
    tab.click("Decline")
    tab.type("Why? raj will read this.", "No reagent.")

    run(lim, r6, bottles[0], "0.14")
    expected: List<Text> = ["Sat 27 Feb 2027, 06:00 | Sulfuric acid | 0.14 mg/L", r1, r3]
    expect becomes_true(5s, () => lines(tab) == expected)
    tab.click("Decline it")
    expect raj.send(Server.requests.one(requests[4])).request.progress == :declined("No reagent.")
  })
}

test "a decline and a result that changes its list are both saved when they come at once"
    with scenarios {
  play(() => {
    Series { lab, raj, requests, .. } = set_up_series()
    lim = invited("lim", :chemist).0
    both = [
      lab.mei.new_call(Server.deciding.decline(lab.ticket(requests[4]), "No")),
      lim.new_call(Server.testing.report(lab.ticket(requests[0]), "0.21", "")),
    ]
    simulate(only: [], () => {
      expect tasks.map_index(2, i => both[i].send().status()) == [200, 200]
      page = raj.send(Server.requests.one(requests[4]))
      expect page.request.status is :declined
      expect page.comparisons[0].request.progress == :reported("0.21", "")
    })
  })
}

test "on a tie, the one that was asked for later is first, whichever was reported later"
    with scenarios, test_tabs {
  play(() => {
    Series { lab, raj, acid, ammonia, requests, .. } = set_up_series()
    [f, g] = ["F", "G"].map(it => lab.log(it, 500, day: sunday, kind_id: acid)) else never
    earlier = lab.ask(raj, ammonia, day: sunday)
    later = lab.ask(lab.mei, ammonia, day: sunday)
    run(lab, later, f, "1")
    run(lab, earlier, g, "2")
    expect lines_on(lab.mei, requests[4]) == [
      "Sun 28 Feb 2027, 12:00 | Sulfuric acid | 1 mg/L",
      "Sun 28 Feb 2027, 12:00 | Sulfuric acid | 2 mg/L",
      r1,
    ]
  })
}

test "an open screen keeps up with a corrected result and a corrected time"
    with scenarios, test_tabs {
  play(() => {
    Series { lab, raj, bottles, requests, .. } = set_up_series()
    tabs = [lab.mei.open_tab("/requests/{requests[4]}"), raj.open_tab("/requests/{requests[4]}")]
    lab.report(requests[0], "0.21")
    retime(lab.mei, bottles[2], friday, "05:00")
    expected: List<Text> = [
      "Sat 27 Feb 2027, 06:00 | Sulfuric acid | 0.21 mg/L",
      r4,
      "Fri 26 Feb 2027, 05:00 | Sulfuric acid | <0.05 mg/L",
    ]
    for tab in tabs { expect becomes_true(5s, () => lines(tab) == expected) }
  })
}

test "a result from a sample that was past its limit has the warning on its line"
    with scenarios, test_tabs {
  play(() => {
    Series { lab, raj, acid, ammonia, requests, .. } = set_up_series()
    edit_method(lab.mei, ammonia, it => it.limits[0].max_age_hours = 25)
    bottle = lab.log("F", 500, day: sunday, kind_id: acid)
    run(lab, lab.ask(raj, ammonia, day: sunday), bottle, "0.2")
    expect lines_on(raj, requests[4])
      == ["Sun 28 Feb 2027, 12:00 | Sulfuric acid | 0.2 mg/L", r1, r3]

    retime(lab.mei, bottle, sunday, "10:00:30")
    late =
      "Sun 28 Feb 2027, 10:00:30 | Sulfuric acid | Started past the sample's age limit | 0.2 mg/L"
    for reader in [copy lab.mei, copy raj] {
      expect lines_on(reader, requests[4]) == [late, r1, r3]
    }
  })
}

test "results keep their unit and kind through renaming, discarding, retiring and a restart"
    with scenarios, test_tabs {
  play(() => {
    Series { lab, raj, acid, ammonia, bottles, .. } = set_up_series()
    edit_method(lab.mei, ammonia, it => {
      it.name = "Ammonia as N"
      it.unit = "µg/L"
    })

    edit_point(lab.mei, lab.permeate, it => it.name = "RO product")
    edit_kind(lab.mei, acid, it => it.name = "H2SO4")
    lab.mei.send(Server.bottle_care.discard(Seen.of([lab.mark(bottles[0])])))
    id = lab.ask(raj, ammonia, day: sunday)
    expect raj.open_tab("/requests/{id}").title() == "Ammonia as N, RO product"
    expect lines_on(raj, id) == [r1, r3, r4]

    lab.retire_method(ammonia)
    lab.retire_point(lab.permeate)
    expect lines_on(raj, id) == [r1, r3, r4]

    kill()
    start([])
    expect lines_on(raj, id) == [r1, r3, r4] and lines_on(lab.mei, id) == [r1, r3, r4]
  })
}
