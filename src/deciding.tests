import tasks
import test_tabs { css }
import server/scenarios { becomes_true, kill, start, wait }
import ./asking
import ./lab { add_method, bottle_details, date, edit_method, general, monday, open_lab, sunday }
import ./main { play }
import ./people { invited }
import ./requests

test "a chemist sees each bottle's prospects, and the operator sees the decision"
    with scenarios, test_tabs {
  play(() => {
    (lab, raj) = (open_lab(), invited("raj").0)
    _ = (
      lab.log("Old", 900, clock: "08:00"),
      lab.log("Low", 99),
      lab.log("Good", 400, clock: "10:30"),
    )
    _ = (
      lab.log("Sunday's", 900, day: sunday),
      lab.mei.send(Server.bottles.log(bottle_details("UV", lab.outlet, monday, "16:00", 900))),
    )
    address = "/requests/{lab.ask(raj, lab.coli)}"
    (bench, plant) = (lab.mei.open_tab(address), raj.open_tab(address))
    expect bench.texts(css(".offer h3")) == ["Good", "Low", "Old"]
    expect bench.texts(css(".offer .badge")) == ["Suggested", "Not enough", "Too old"]
    expect bench.texts(css(".offer .fact")) == [
      "400 mL free, and 300 mL after this",
      "Start by Mon 1 Mar, 18:30 (1 h 29 min left)",
      "99 mL free",
      "Start by Mon 1 Mar, 20:00 (2 h 59 min left)",
      "900 mL free",
      "Had to start by Mon 1 Mar, 16:00",
    ]
    expect bench.count(css(".offer button")) == 1 and bench.count(css(".alert")) == 0
    expect bench.count(css(".offer .taking[style*='25%'] + .free[style*='75%']")) == 1
    expect plant.count(css(".offer")) == 0 and not plant.is_visible("Decline")

    bench.click("Accept with Good")
    expect becomes_true(5s, () => plant.is_visible("100 mL has been set aside"))
    expect plant.texts(css(".standing .fact")) == ["Start by Mon 1 Mar, 18:30 (1 h 29 min left)"]
    expect plant.texts(css(".timeline p"))[1]
      == "mei accepted it, promising 100 mL from bottle Good"
  })
}

test "a chemist is warned of whom accepting would leave short" with scenarios, test_tabs {
  play(() => {
    (lab, raj, siti) = (open_lab(), invited("raj").0, invited("siti").0)
    bottle = lab.log("A", 750)
    (ndma, coli) = (lab.ask(raj, lab.ndma), lab.ask(raj, lab.coli))
    nitrate = lab.ask(siti, lab.nitrate)
    tab = lab.mei.open_tab("/requests/{nitrate}")
    expect tab.texts(css(".alert p, .alert a")) == [
      "There may not be enough left for all of these:",
      "raj's NDMA (500 mL)",
      "raj's E. coli (100 mL)",
    ]

    lab.accept(coli, bottle)
    tab.reload()
    expect tab.texts(css(".alert p, .alert a"))
      == ["This would leave too little for:", "raj's NDMA (500 mL)"]
    tab.click("Accept with A")
    expect tab.is_visible("This would leave too little for raj's NDMA (500 mL).")
    tab.click("Go back")
    expect lab.level(bottle) == (650, 100, 0)
    tab.click("Accept with A")
    tab.click("Accept anyway")
    expect lab.level(bottle) == (450, 300, 0)
    expect raj.open_tab("/requests/{ndma}").is_visible("Not enough water is free")
  })
}

test "nobody accepts without having seen a warning that has come since" with scenarios {
  play(() => {
    (lab, raj) = (open_lab(), invited("raj").0)
    (bottle, nitrate) = (lab.log("A", 600), lab.ask(raj, lab.nitrate))
    unwarned = lab.terms(nitrate, bottle)
    _ = lab.ask(raj, lab.ndma)
    expect lab.mei.send(Server.deciding.accept(unwarned)) fails e
      and e.message.contains("Look again")
    expect lab.level(bottle) == (600, 0, 0)
  })
}

test "of two chemists who both see enough, the second is told what's left"
    with scenarios, test_tabs {
  play(() => {
    (lab, raj, arun) = (open_lab(), invited("raj").0, invited("arun", :chemist).0)
    bottle = lab.log("A", 600)
    (nitrate, ndma) = (lab.ask(raj, lab.nitrate), lab.ask(raj, lab.ndma))
    slow = arun.open_tab("/requests/{ndma}")
    slow.click("Accept with A")
    slow.set_network(:late_request(2s))
    slow.click("Accept anyway")
    lab.accept(nitrate, bottle)
    expect becomes_true(
      10s,
      () => slow.is_visible("Bottle A has only 400 mL free now, and this test needs 500 mL."),
    )
    expect lab.level(bottle) == (400, 200, 0)
  })
}

test "chemists who accept at once never promise more than the bottle has" with scenarios {
  play(() => {
    lab = open_lab()
    chemists = [copy lab.mei, invited("arun", :chemist).0, invited("wen", :chemist).0]
    bottle = lab.log("A", 399)
    ids = chemists.map(asker => lab.ask(asker, lab.nitrate))
    seen = ids.map(id => lab.terms(id, bottle))

    simulate(only: [], () => {
      // Each request is accepted by two chemists.
      replies =
        tasks.map_index(6, i => chemists[i / 2].post_call(Server.deciding.accept(seen[i % 3])))
      expect replies.count(reply => reply.status() == 200) == 1
      expect replies.all(reply => reply.status() < 500)
      expect lab.level(bottle) == (199, 200, 0)
    })
  })
}

test "water is promised once, even if the server crashes or its disk fails" with scenarios {
  play(() => {
    lab = open_lab()
    bottle = lab.log("A", 600)
    accepting = Server.deciding.accept(lab.terms(lab.ask(lab.mei, lab.nitrate), bottle))
    same_call = lab.mei.with_header("idempotency-key", "first")
    _ = simulate(() => same_call.post_call(accepting))
    same_call.send(accepting)
    kill()
    start([])
    expect lab.level(bottle) == (400, 200, 0)
  })
}

test "a bottle that's too old, or is other water, is refused" with scenarios {
  play(() => {
    lab = open_lab()
    (bottle, other) = (lab.log("A", 600, clock: "09:05"), lab.log("B", 600, day: sunday))
    seen = lab.terms(lab.ask(lab.mei, lab.coli), bottle)
    forged = Seen.of(Terms { ..seen.value, bottle_id: other })
    expect lab.mei.send(Server.deciding.accept(forged)) fails e
      and e.message == "Bottle B isn't from that sampling point and day."
    wait(5m)
    expect lab.mei.send(Server.deciding.accept(seen)) fails e
      and e.message == "Bottle A is too old for this test, which had to start by Mon 1 Mar, 17:05."
  })
}

test "reopening or declining a request gives its water back" with scenarios, test_tabs {
  play(() => {
    (lab, raj) = (open_lab(), invited("raj").0)
    (bottle, id) = (lab.log("A", 600), lab.ask(raj, lab.nitrate))
    tab = lab.mei.open_tab("/requests/{id}")
    tab.click("Accept with A")
    first_acceptance = lab.ticket(id)
    tab.click("Return to waiting")
    expect lab.level(bottle) == (600, 0, 0)
    tab.click("Accept with A")
    expect lab.mei.send(Server.deciding.put_back(first_acceptance)) fails e
      and e.message.contains("since you saw it: mei accepted it")

    tab.click("Decline")
    tab.type("Why? raj will read this.", "The analyzer is down.")
    tab.click("Decline it")
    expect lab.level(bottle) == (600, 0, 0)
    expect raj.open_tab("/requests/{id}").is_visible("The analyzer is down.")
    expect lab.mei.send(Server.deciding.put_back(lab.ticket(id))) fails e
      and e.message == "This request has been declined."
  })
}

test "a test's volume can't change while water is promised for it" with scenarios {
  play(() => {
    lab = open_lab()
    id = lab.ask(lab.mei, lab.nitrate)
    lab.accept(id, lab.log("A", 600))
    expect edit_method(lab.mei, lab.nitrate, it => it.volume = 250) fails e
      and e.message.contains("promised to 1 request")
    lab.mei.send(Server.deciding.put_back(lab.ticket(id)))
    edit_method(lab.mei, lab.nitrate, it => it.volume = 250)
    expect lab.mei.send(Server.deciding.offers(id))[0].terms.volume == 250
  })
}

test "a warning says that a request is urgent, and links to it" with scenarios, test_tabs {
  play(() => {
    (lab, raj) = (open_lab(), invited("raj").0)
    _ = lab.log("A", 600)
    urgent = raj.send(Server.asking.ask(lab.permeate, date(monday), lab.ndma, "", true))
    tab = lab.mei.open_tab("/requests/{lab.ask(raj, lab.nitrate)}")
    tab.click("raj's urgent NDMA (500 mL)")
    expect tab.address() == "/requests/{urgent}"
  })
}

test "a request whose test and point have been retired is still warned of, and goes on"
    with scenarios {
  play(() => {
    (lab, raj) = (open_lab(), invited("raj").0)
    (bottle, ndma, nitrate) = (lab.log("A", 600), lab.ask(raj, lab.ndma), lab.ask(raj, lab.nitrate))
    lab.retire_method(lab.ndma)
    lab.retire_point(lab.permeate)
    expect lab.mark(bottle).wanted_by == 2
    expect lab.terms(nitrate, bottle).value.left_short.map(rival => copy rival.id) == [ndma]
    lab.accept(ndma, bottle)
    lab.start(ndma)
    lab.report(ndma, "3")
    expect lab.level(bottle) == (100, 0, 500)
  })
}

test "the one suitable bottle is found among many, and every rival is named" with scenarios {
  play(() => {
    lab = open_lab()
    for number in 1..=60 { _ = lab.log("Low {number}", 99) }
    (bottle, id) = (lab.log("Last", 250), lab.ask(lab.mei, lab.nitrate))
    rivals = List.filled_by(
      25,
      i => lab.ask(lab.mei, add_method(lab.mei, "Metal {i}", 100, general(48), unit: "")),
    )
    offers = lab.mei.send(Server.deciding.offers(id))
    expect offers.size == 61 and offers[0].bottle.id == bottle and offers[0].fit is :suitable
    expect offers[0].terms.left_short.map(rival => copy rival.id) == rivals
    expect lab.mei.send(Server.requests.one(id)).request.progress is :waiting(:possible(_))
    lab.accept(id, bottle)
  })
}
