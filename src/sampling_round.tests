// One sampling round, which fills bottles of several kinds. Each scene starts at 12:00 on Monday.
import calls { Seen }
import tasks
import test_tabs { css }
import server/scenarios { Call, TestClient }
import ./account { signed_in }
import ./bottle_care
import ./deciding
import ./lab {
  Lab, add_kind, add_method, edit_bottle, edit_kind, edit_method, edit_of, facts, kind_and_limit,
  limits_of, monday, open_lab_before_noon, retime, saved_bottle, saved_method, set_kind, sunday,
  tuesday, wait_until,
}
import ./kinds
import ./main { play }
import ./methods
import ./people { invited }
import ./requests

data Kinds { sterile: Text, plain: Text, sulfuric: Text, nitric: Text }
data Tests { coli: Text, nitrate: Text, ammonia: Text, toc: Text, lead: Text }

// `s`, `p` and `a` are the bottles: Sterile, Plain and Sulfuric acid.
data Round { lab: Lab, raj: TestClient, kinds: Kinds, tests: Tests, s: Text, p: Text, a: Text }

fn set_limits(chemist: TestClient, method_id: Str, hours: [(Str, Int)]) {
  edit_method(chemist, method_id, it => it.limits = limits_of(hours))
}

// The usual E. coli and Nitrate each take a kind of their own here, and no bottle is General.
fn set_up_round() -> Round {
  (lab, raj) = (open_lab_before_noon(), invited("raj").0)
  [sterile, plain, sulfuric, nitric] = ["Sterile", "Plain", "Sulfuric acid", "Nitric acid"].map(
    name => add_kind(lab.mei, name)
  ) else never
  set_limits(lab.mei, lab.coli, [(sterile, 8)])
  set_limits(lab.mei, lab.nitrate, [(plain, 48)])
  tests = Tests {
    coli: lab.coli,
    nitrate: lab.nitrate,
    ammonia: add_method(lab.mei, "Ammonia", 200, limits_of([(plain, 24), (sulfuric, 672)])),
    toc: add_method(lab.mei, "TOC", 100, limits_of([(sulfuric, 672)])),
    lead: add_method(lab.mei, "Lead", 100, limits_of([(nitric, 4_320)])),
  }

  s = lab.log("S", 150, clock: "06:00", kind_id: sterile)
  p = lab.log("P", 300, clock: "09:00", kind_id: plain)
  a = lab.log("A", 250, clock: "06:00", kind_id: sulfuric)
  wait_until(monday, "12:00")
  Round { lab, raj, kinds: Kinds { sterile, plain, sulfuric, nitric }, tests, s, p, a }
}

test "a bottle of the wrong kind is listed last, is refused, and isn't water for that test"
    with scenarios, test_tabs {
  set_time_limit(2m)
  play(() => {
    Round { lab, raj, tests, s, p, a, .. } = set_up_round()
    id = lab.ask(raj, tests.coli)
    bench = lab.mei.open_tab("/requests/{id}")
    expect bench.texts(css(".offer h3")) == ["S", "P", "A"]
    expect bench.texts(css(".offer .badge"))
      == ["Suggested", "Wrong kind of bottle", "Wrong kind of bottle"]
    expect bench.texts(css(".offer small")) == [
      "Sterile · Collected Mon 1 Mar, 06:00 · Fridge 1",
      "Plain · Collected Mon 1 Mar, 09:00 · Fridge 1",
      "Sulfuric acid · Collected Mon 1 Mar, 06:00 · Fridge 1",
    ]
    expect bench.texts(css(".offer .fact")) == [
      "150 mL free, and 50 mL after this",
      "Start by Mon 1 Mar, 14:00 (1 h 59 min left)",
      "300 mL free",
      "250 mL free",
    ]
    expect bench.texts(css(".offer button")) == ["Accept with S"]
    for (bottle, label) in [(copy p, "P"), (copy a, "A")] {
      expect lab.accept(id, bottle) fails e
        and e.message == "Bottle {label} is the wrong kind of bottle for this test."
    }

    listed = [s, p, a].map(it => lab.mei.send(Server.bottle_care.one(it)).listed)
    expect listed.map(it => it.good_for.join(", "))
      == ["E. coli", "Ammonia, Nitrate", "Ammonia, TOC"]
    expect listed.map(it => it.mark.wanted_by) == [1, 0, 0]
    bench.visit("/bottles?search=sulfuric")
    expect bench.texts(css("tbody strong")) == ["A"]

    wait_until(monday, "14:01")
    expect raj.open_tab("/requests/{id}").texts(css(".standing .fact"))
      == ["The kept water is too old"]
  })
}

test "a test with no bottle of the right kind says so everywhere, and can still be asked for"
    with scenarios, test_tabs {
  play(() => {
    Round { lab, raj, .. } = set_up_round()
    tab = raj.open_tab("/ask")
    tab.click("RO permeate")
    expect tab.texts(css(".choice :is(strong, small)"))[..7] == [
      "Ammonia", "Plain: 200 mL, within 24 hours", "Sulfuric acid: 200 mL, within 28 days",
      "E. coli", "Sterile: 100 mL, within 8 hours",
      "Lead", "Nitric acid: 100 mL, within 180 days",
    ]
    expect tab.texts(css(".choice .fact"))[2] == "No bottle of the right kind"
    tab.type("Or another day", sunday)
    expect tab.texts(css(".choice .fact"))[2] == "No bottle from that day"

    tab.type("Or another day", monday)
    tab.click("Lead")
    tab.click("Send to the laboratory")
    expect tab.texts(css(".standing .fact")) == ["No bottle of the right kind"]
    for desk in [raj.open_tab("/"), lab.mei.open_tab("/")] {
      expect desk.texts(css(".card-facts")) == ["No bottle of the right kind"]
    }
  })
}

test "a preserved bottle is suggested ahead of a fresher one, and each goes by its own limit"
    with scenarios, test_tabs {
  play(() => {
    Round { lab, raj, tests, a, .. } = set_up_round()
    id = lab.ask(raj, tests.ammonia)
    (bench, plant) = (lab.mei.open_tab("/requests/{id}"), raj.open_tab("/requests/{id}"))
    expect plant.texts(css(".limits > *")) == ["Plain: 24 hours", "Sulfuric acid: 28 days"]
    expect plant.texts(css(".standing .fact")) == ["Start by Mon 29 Mar, 06:00 (27 d 17 h left)"]
    expect bench.texts(css(".offer h3")) == ["A", "P", "S"]
    expect bench.texts(css(".offer .fact:nth-child(2)")) == [
      "Start by Mon 29 Mar, 06:00 (27 d 17 h left)",
      "Start by Tue 2 Mar, 09:00 (20 h 59 min left)",
    ]
    bench.click("Accept with P")
    expect facts(plant, id) == ["200 mL", "24 hours", "P", "Plain", "Mon 1 Mar 2027, 09:00"]
    for tab in [bench, plant] { tab.close() }

    wait_until(tuesday, "09:01")
    later = raj.open_tab("/requests/{id}")
    expect later.is_visible("Missed")
    expect lab.start(id) fails e and e.message.contains("had to start by Tue 2 Mar, 09:00")
    lab.mei.send(Server.deciding.put_back(lab.ticket(id)))
    lab.accept(id, a)
    lab.start(id)
    expect facts(later, id)
      == ["200 mL", "28 days", "1 d 3 h", "A", "Sulfuric acid", "Mon 1 Mar 2027, 06:00"]
    expect later.count(css(".late")) == 0
  })
}

// Gives the requests that the bottle would leave short, and those that may not fit together.
fn warnings(lab: Lab, request_id: Str, bottle_id: Str) -> (Text, Text) {
  terms = lab.terms(request_id, bottle_id).value
  (
    terms.left_short.map(it => "{it.asker}'s {it.method}").join(", "),
    terms.crowded.map(it => "{it.asker}'s {it.method}").join(", "),
  )
}

test "a bottle only warns of requests that take its kind, or share a kind with those"
    with scenarios {
  play(() => {
    Round { lab, raj, tests, s, p, a, .. } = set_up_round()
    siti = invited("siti").0
    (coli, ammonia) = (lab.ask(raj, tests.coli), lab.ask(raj, tests.ammonia))
    (_, nitrate) = (lab.ask(siti, tests.coli), lab.ask(siti, tests.nitrate))
    expect warnings(lab, coli, s) == ("siti's E. coli", "")
    expect warnings(lab, ammonia, p) == ("siti's Nitrate", "")
    expect warnings(lab, ammonia, a) == ("", "")
    expect warnings(lab, nitrate, p) == ("", "")
    _ = lab.ask(siti, tests.toc)
    expect warnings(lab, nitrate, p) == ("", "raj's Ammonia, siti's TOC")
  })
}

test "who may change a used test's kinds, and what its result keeps" with scenarios, test_tabs {
  play(() => {
    Round { lab, raj, kinds: Kinds { sterile, plain, sulfuric, .. }, tests, p, .. } = set_up_round()
    (mei, manager, ammonia) = (copy lab.mei, signed_in("admin"), copy tests.ammonia)
    id = lab.ask(raj, ammonia)
    lab.accept(id, p)
    no_adding =
      "This test has been asked for, so only the lab manager can add a kind of bottle to it."
    expect set_limits(mei, ammonia, [(plain, 24), (sulfuric, 672), (sterile, 1)]) fails e
      and e.kind is :forbidden
      and e.message == no_adding
    for sulfuric_hours in [672, 336] {
      expect set_limits(mei, ammonia, [(plain, 48), (sulfuric, sulfuric_hours)]) fails e
        and e.kind is :forbidden
        and e.message.ends_with("lengthen its limit.")
    }

    for chemist in [copy mei, copy manager] {
      expect set_limits(chemist, ammonia, [(sulfuric, 672)]) fails e
        and e.message
          == "Plain can't be removed while bottle P is promised for this test. Start its request, or return it to waiting, first."
    }

    lab.start(id)
    lab.report(id, "0.2")
    set_limits(mei, ammonia, [(sulfuric, 672)])
    expect kind_and_limit(raj, id) == ("Plain", 24)
    expect set_limits(mei, ammonia, []) fails e and e.message.contains("at least one kind")
    expect set_limits(mei, ammonia, [(sulfuric, 672), (plain, 24)]) fails e
      and e.message == no_adding
    set_limits(manager, ammonia, [(sulfuric, 672), (plain, 2)])
    expect mei.send(Server.methods.changes(ammonia))[1..].map(it => "{it.author} {it.text}")
      == ["mei removed the kind Plain (24 hours)", "Lab manager added the kind Plain (2 hours)"]

    edit_kind(mei, plain, it => it.name = "HDPE")
    expect mei.open_tab("/bottles/{p}").texts(css("aside dd"))[0] == "HDPE"
    tab = raj.open_tab("/")
    expect facts(tab, id)
      == ["200 mL", "24 hours", "3 h 0 min", "P", "Plain", "Mon 1 Mar 2027, 09:00"]
    expect tab.count(css(".late")) == 0
    expect mei.send(Server.kinds.changes(plain))[1].text
      == "changed its name from “Plain” to “HDPE”"
  })
}

test "a missed request still keeps its kind on the test, and a kind that it doesn't hold can go"
    with scenarios {
  play(() => {
    Round { lab, raj, kinds: Kinds { plain, sulfuric, .. }, tests, p, .. } = set_up_round()
    id = lab.ask(raj, tests.ammonia)
    lab.accept(id, p)
    set_limits(lab.mei, tests.ammonia, [(plain, 2), (sulfuric, 672)])
    expect raj.send(Server.requests.one(id)).request.status is :missed
    expect set_limits(lab.mei, tests.ammonia, [(sulfuric, 672)]) fails e
      and e.message.contains("can't be removed")
    expect set_limits(lab.mei, tests.ammonia, [(plain, 2)]) succeeds
  })
}

test "a bottle goes by its corrected kind, until it's promised" with scenarios, test_tabs {
  play(() => {
    Round { lab, raj, kinds: Kinds { plain, sulfuric, .. }, tests, p, a, .. } = set_up_round()
    id = lab.ask(raj, tests.ammonia)
    set_kind(lab.mei, a, plain)
    expect lab.mei.send(Server.bottle_care.one(a)).history[1].text
      == "changed its kind from Sulfuric acid to Plain"
    tab = lab.mei.open_tab("/requests/{id}")
    expect tab.texts(css(".offer :is(h3, .success)")) == ["P", "Suggested", "A", "S"]
    expect tab.texts(css(".offer .fact:nth-child(2)"))[1]
      == "Start by Tue 2 Mar, 06:00 (17 h 59 min left)"

    tab.click("Accept with P")
    tab.click("Return to waiting")
    for chemist in [copy lab.mei, signed_in("admin")] {
      expect set_kind(chemist, p, sulfuric) fails e
        and e.message.contains("discard it and log it again")
    }
  })
}

test "a retired kind isn't given out, and what has it goes on" with scenarios {
  play(() => {
    Round { lab, raj, kinds: Kinds { sterile, sulfuric, .. }, tests, s, a, .. } = set_up_round()
    edit_kind(lab.mei, sterile, it => it.is_retired = true)
    refusal = "The kind Sterile has been retired."
    expect lab.log("S2", 150, kind_id: sterile) fails e and e.message == refusal
    expect set_kind(lab.mei, a, sterile) fails e and e.message == refusal
    expect set_limits(lab.mei, tests.toc, [(sulfuric, 672), (sterile, 8)]) fails e
      and e.message == refusal
    expect add_method(lab.mei, "Coliforms", 100, limits_of([(sterile, 8)])) fails e
      and e.message == refusal

    id = lab.ask(raj, tests.coli)
    lab.accept(id, s)
    lab.start(id)
    expect set_limits(lab.mei, tests.coli, [(sterile, 6)]) succeeds
  })
}

// Sends both calls at once, and says whether the first was the one that was saved.
fn first_wins(both: [Call]) -> Bool {
  statuses = tasks.map_index(2, i => both[i].send().status())
  expect statuses.count(it => it == 200) == 1 and statuses.all(it => it < 500)
  statuses[0] == 200
}

test "of accepting from a bottle and correcting its kind at once, just one is saved"
    with scenarios {
  play(() => {
    Round { lab, raj, kinds: Kinds { plain, .. }, tests, s, .. } = set_up_round()
    (id, _) = (lab.ask(raj, tests.coli), lab.ask(raj, tests.ammonia))
    correcting =
      Server.bottle_care.correct(s, edit_of(saved_bottle(lab.mei, s), it => it.kind_id = plain))
    both = [
      lab.mei.new_call(Server.deciding.accept(lab.terms(id, s))),
      invited("lim", :chemist).0.new_call(correcting),
    ]
    simulate(only: [], () => {
      is_accepted = first_wins(both)
      bottle = lab.mei.send(Server.bottle_care.one(s)).listed.bottle
      expect (bottle.kind, bottle.level.promised)
        == if is_accepted { ("Sterile", 100) } else { ("Plain", 0) }
    })
  })
}

test "of accepting from a bottle and removing its kind from the test at once, just one is saved"
    with scenarios {
  play(() => {
    Round { lab, raj, kinds: Kinds { plain, .. }, tests, a, .. } = set_up_round()
    (_, id) = (lab.ask(raj, tests.coli), lab.ask(raj, tests.ammonia))
    was = saved_method(lab.mei, tests.ammonia)
    removing =
      Server.methods.update(tests.ammonia, edit_of(was, it => it.limits = limits_of([(plain, 24)])))
    both = [
      lab.mei.new_call(Server.deciding.accept(lab.terms(id, a))),
      invited("lim", :chemist).0.new_call(removing),
    ]
    simulate(only: [], () => {
      is_accepted = first_wins(both)
      expect (saved_method(lab.mei, tests.ammonia).limits.size, lab.level(a).1)
        == if is_accepted { (2, 200) } else { (1, 0) }
    })
  })
}

test "a discarded bottle that's found to be older flags its result, and stays discarded"
    with scenarios, test_tabs {
  play(() => {
    Round { lab, raj, tests, s, .. } = set_up_round()
    id = lab.ask(raj, tests.coli)
    lab.accept(id, s)
    lab.start(id)
    lab.report(id, "12")
    lab.mei.send(Server.bottle_care.discard(Seen.of([lab.mark(s)])))
    retime(lab.mei, s, monday, "03:00")

    tab = raj.open_tab("/")
    expect facts(tab, id)
      == ["100 mL", "8 hours", "9 h 0 min", "S", "Sterile", "Mon 1 Mar 2027, 03:00"]
    expect tab.is_visible("Started past the sample's age limit")
    expect tab.texts(css(".timeline p"))[4..] == [
      "mei corrected bottle S's collection time from Mon 1 Mar 2027, 06:00 to Mon 1 Mar 2027, 03:00",
    ]

    page = lab.mei.send(Server.bottle_care.one(s))
    expect page.listed.bottle.is_discarded and page.listed.bottle.level.left == 0
    expect retime(lab.mei, s, monday, "06:00") fails e and e.message.contains("has been discarded")
    expect edit_bottle(lab.mei, s, it => it.label = "S2") fails e
      and e.message.contains("has been discarded")
  })
}
