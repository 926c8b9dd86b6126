// One sampling round, which fills bottles of several kinds. Each scene starts at 12:00 on Monday.
import test_tabs { BrowserTab, css }
import server/scenarios { TestClient, move_clock }
import ./bottle_care
import ./deciding
import ./lab { Lab, add_kind, monday, sunday, tuesday, wait_until }
import ./main { play }
import ./methods { Limit, MethodDetails }
import ./people { invited }
import ./points { PointDetails }

data Kinds { sterile: Text, plain: Text, sulfuric: Text, nitric: Text }
data Tests { coli: Text, nitrate: Text, ammonia: Text, toc: Text, lead: Text }

// `s`, `p` and `a` are the bottles: Sterile, Plain and Sulfuric acid.
data Round { lab: Lab, raj: TestClient, kinds: Kinds, tests: Tests, s: Text, p: Text, a: Text }

fn offer(mei: TestClient, name: Str, volume: Int, hours: [(Str, Int)]) -> Text {
  limits = hours.map(((kind_id, max_age_hours)) => Limit { kind_id, max_age_hours })
  mei.send(Server.methods.add(MethodDetails { name, volume, limits, unit: "" }))
}

fn set_up_round() -> Round {
  move_clock(-5h - 1m)
  (mei, raj) = (invited("mei", :chemist).0, invited("raj").0)
  [sterile, plain, sulfuric, nitric] =
    ["Sterile", "Plain", "Sulfuric acid", "Nitric acid"].map(name => add_kind(mei, name)) else never
  tests = Tests {
    coli: offer(mei, "E. coli", 100, [(sterile, 8)]),
    nitrate: offer(mei, "Nitrate", 200, [(plain, 48)]),
    ammonia: offer(mei, "Ammonia", 200, [(plain, 24), (sulfuric, 672)]),
    toc: offer(mei, "TOC", 100, [(sulfuric, 672)]),
    lead: offer(mei, "Lead", 100, [(nitric, 4_320)]),
  }

  permeate = mei.send(Server.points.add(PointDetails { name: "RO permeate", description: "" }))
  lab = Lab { mei, permeate, outlet: "", coli: tests.coli, nitrate: tests.nitrate, ndma: "" }
  s = lab.log("S", 150, clock: "06:00", kind_id: sterile)
  p = lab.log("P", 300, clock: "09:00", kind_id: plain)
  a = lab.log("A", 250, clock: "06:00", kind_id: sulfuric)
  wait_until(monday, "12:00")
  Round { lab, raj, kinds: Kinds { sterile, plain, sulfuric, nitric }, tests, s, p, a }
}

fn facts(tab: BrowserTab, request_id: Str) -> List<Text> {
  tab.visit("/requests/{request_id}")
  tab.texts(css(".facts dd"))
}

test "a bottle of the wrong kind is listed last, is refused, and isn't water for that test"
    with scenarios, test_tabs {
  play(() => {
    Round { lab, raj, tests, s, p, a, .. } = set_up_round()
    id = lab.ask(raj, tests.coli)
    bench = lab.mei.open_tab("/requests/{id}")
    expect bench.texts(css(".offer h3")) == ["S", "P", "A"]
    expect bench.texts(css(".offer .badge"))
      == ["Suggested", "Wrong kind of bottle", "Wrong kind of bottle"]
    expect bench.texts(css(".offer small")) == [
      "Sterile · Collected Mon 1 Mar, 06:00 · Fridge 1",
      "Plain · Collected Mon 1 Mar, 09:00 · Fridge 1",
      "Sulfuric acid · Collected Mon 1 Mar, 06:00 · Fridge 1",
    ]
    expect bench.texts(css(".offer .fact")) == [
      "150 mL free, and 50 mL after this",
      "Start by Mon 1 Mar, 14:00 (1 h 59 min left)",
      "300 mL free",
      "250 mL free",
    ]
    expect bench.texts(css(".offer button")) == ["Accept with S"]
    for (bottle, label) in [(copy p, "P"), (copy a, "A")] {
      expect lab.accept(id, bottle) fails e
        and e.message == "Bottle {label} is the wrong kind of bottle for this test."
    }

    listed = [s, p, a].map(it => lab.mei.send(Server.bottle_care.one(it)).listed)
    expect listed.map(it => it.good_for.join(", "))
      == ["E. coli", "Ammonia, Nitrate", "Ammonia, TOC"]
    expect listed.map(it => it.mark.wanted_by) == [1, 0, 0]
    bench.visit("/bottles?search=sulfuric")
    expect bench.texts(css("tbody strong")) == ["A"]

    wait_until(monday, "14:01")
    expect raj.open_tab("/requests/{id}").texts(css(".standing .fact"))
      == ["The kept water is too old"]
  })
}

test "a test with no bottle of the right kind says so everywhere, and can still be asked for"
    with scenarios, test_tabs {
  play(() => {
    Round { lab, raj, .. } = set_up_round()
    tab = raj.open_tab("/ask")
    tab.click("RO permeate")
    expect tab.texts(css(".choice :is(strong, small)"))[..7] == [
      "Ammonia", "Plain: 200 mL, within 24 hours", "Sulfuric acid: 200 mL, within 28 days",
      "E. coli", "Sterile: 100 mL, within 8 hours",
      "Lead", "Nitric acid: 100 mL, within 180 days",
    ]
    expect tab.texts(css(".choice .fact"))[2] == "No bottle of the right kind"
    tab.type("Or another day", sunday)
    expect tab.texts(css(".choice .fact"))[2] == "No bottle from that day"

    tab.type("Or another day", monday)
    tab.click("Lead")
    tab.click("Send to the laboratory")
    expect tab.texts(css(".standing .fact")) == ["No bottle of the right kind"]
    for desk in [raj.open_tab("/"), lab.mei.open_tab("/")] {
      expect desk.texts(css(".card-facts")) == ["No bottle of the right kind"]
    }
  })
}

test "a preserved bottle is suggested ahead of a fresher one, and each goes by its own limit"
    with scenarios, test_tabs {
  play(() => {
    Round { lab, raj, tests, a, .. } = set_up_round()
    id = lab.ask(raj, tests.ammonia)
    (bench, plant) = (lab.mei.open_tab("/requests/{id}"), raj.open_tab("/requests/{id}"))
    expect plant.texts(css(".limits > *")) == ["Plain: 24 hours", "Sulfuric acid: 28 days"]
    expect plant.texts(css(".standing .fact")) == ["Start by Mon 29 Mar, 06:00 (27 d 17 h left)"]
    expect bench.texts(css(".offer h3")) == ["A", "P", "S"]
    expect bench.texts(css(".offer .fact:nth-child(2)")) == [
      "Start by Mon 29 Mar, 06:00 (27 d 17 h left)",
      "Start by Tue 2 Mar, 09:00 (20 h 59 min left)",
    ]
    bench.click("Accept with P")
    expect facts(plant, id) == ["200 mL", "24 hours", "P", "Plain", "Mon 1 Mar 2027, 09:00"]
    for tab in [bench, plant] { tab.close() }

    wait_until(tuesday, "09:01")
    later = raj.open_tab("/requests/{id}")
    expect later.is_visible("Missed")
    expect lab.start(id) fails e and e.message.contains("had to start by Tue 2 Mar, 09:00")
    lab.mei.send(Server.deciding.put_back(lab.ticket(id)))
    lab.accept(id, a)
    lab.start(id)
    expect facts(later, id)
      == ["200 mL", "28 days", "1 d 3 h", "A", "Sulfuric acid", "Mon 1 Mar 2027, 06:00"]
    expect later.count(css(".late")) == 0
  })
}

// Gives the requests that the bottle would leave short, and those that may not fit together.
fn warnings(lab: Lab, request_id: Str, bottle_id: Str) -> (Text, Text) {
  terms = lab.terms(request_id, bottle_id).value
  (
    terms.left_short.map(it => "{it.asker}'s {it.method}").join(", "),
    terms.crowded.map(it => "{it.asker}'s {it.method}").join(", "),
  )
}

test "a bottle only warns of requests that take its kind, or share a kind with those"
    with scenarios {
  play(() => {
    Round { lab, raj, tests, s, p, a, .. } = set_up_round()
    siti = invited("siti").0
    (coli, ammonia) = (lab.ask(raj, tests.coli), lab.ask(raj, tests.ammonia))
    (_, nitrate) = (lab.ask(siti, tests.coli), lab.ask(siti, tests.nitrate))
    expect warnings(lab, coli, s) == ("siti's E. coli", "")
    expect warnings(lab, ammonia, p) == ("siti's Nitrate", "")
    expect warnings(lab, ammonia, a) == ("", "")
    expect warnings(lab, nitrate, p) == ("", "")
    _ = lab.ask(siti, tests.toc)
    expect warnings(lab, nitrate, p) == ("", "raj's Ammonia, siti's TOC")
  })
}
