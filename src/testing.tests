import tasks
import test_tabs { css }
import server/scenarios { becomes_true, wait }
import ./lab { edit_method, general, open_lab }
import ./main { play }
import ./people { invited }
import ./deciding
import ./requests

test "a chemist starts a test, reports it and corrects the result" with scenarios, test_tabs {
  play(() => {
    (lab, raj) = (open_lab(), invited("raj").0)
    (bottle, id) = (lab.log("A", 600), lab.ask(raj, lab.nitrate))
    (bench, plant) = (lab.mei.open_tab("/requests/{id}"), raj.open_tab("/requests/{id}"))
    bench.click("Accept with A")
    bench.click("Start the test")
    bench.click("Start it")
    expect lab.level(bottle) == (400, 0, 200)
    expect becomes_true(5s, () => plant.is_visible("It was started on Mon 1 Mar, 17:00."))
    expect plant.texts(css(".actions button")) == ["Cancel the request"]

    bench.click("Enter the result")
    bench.type("Result (mg/L)", "21")
    bench.type("Comment for raj", "Within the limit.")
    bench.click("Send the result")
    bench.click("Correct the result")
    expect bench.value("Comment for raj") == "Within the limit."
    bench.type("Result (mg/L)", "2.1")
    bench.click("Send the result")
    expect becomes_true(5s, () => plant.texts(css(".result")) == ["2.1 mg/L"])
    expect plant.is_visible("Within the limit.") and plant.count(css(".actions button")) == 0
    expect plant.texts(css(".timeline p"))[2..] == [
      "mei started it, using 200 mL from bottle A",
      "mei reported 21 mg/L",
      "mei corrected the result from 21 mg/L to 2.1 mg/L",
    ]
  })
}

test "a test can't be started once its limit has passed, and the page stops offering it"
    with scenarios, test_tabs {
  play(() => {
    lab = open_lab()
    (bottle, id) = (lab.log("A", 600, clock: "09:05"), lab.ask(lab.mei, lab.coli))
    lab.accept(id, bottle)
    tab = lab.mei.open_tab("/requests/{id}")
    tab.click("Start the test")
    expect tab.is_visible("Start it")
    wait(5m)
    refusal = "Bottle A is too old for this test, which had to start by Mon 1 Mar, 17:05."
    expect lab.start(id) fails e and e.message == refusal
    wait(1m)
    expect not tab.is_visible("Start it")
    expect tab.is_visible("Missed") and not tab.is_visible("Start the test")
    expect lab.level(bottle) == (500, 100, 0)
  })
}

test "a shorter age limit applies to a request that's already accepted" with scenarios {
  play(() => {
    lab = open_lab()
    id = lab.ask(lab.mei, lab.nitrate)
    lab.accept(id, lab.log("A", 600, clock: "12:00"))
    edit_method(lab.mei, lab.nitrate, it => it.limits = general(4))
    expect lab.start(id) fails e and e.message.contains("had to start by Mon 1 Mar, 16:00")
  })
}

test "canceling gives the water back only if the test hadn't begun" with scenarios, test_tabs {
  play(() => {
    (lab, raj, has_begun) = (open_lab(), invited("raj").0, each(false, true))
    (bottle, id) = (lab.log("A", 600), lab.ask(raj, lab.nitrate))
    lab.accept(id, bottle)
    if has_begun { lab.start(id) }
    tab = raj.open_tab("/requests/{id}")
    tab.click("Cancel the request")
    expect tab.has_text(
      css("dialog"),
      if has_begun { "200 mL won't go back" } else { "200 mL will be free" },
    )
    tab.click("Cancel it")
    expect lab.level(bottle) == if has_begun { (400, 0, 200) } else { (600, 0, 0) }
    expect tab.is_visible(
      if has_begun { "The test had begun, so its 200 mL is gone." } else { "No water was used." }
    )
    expect raj.send(Server.testing.cancel(lab.ticket(id), "")) fails e
      and e.message == "This request has been canceled."
  })
}

test "a cancellation isn't made if the test has begun since the dialog opened"
    with scenarios, test_tabs {
  play(() => {
    (lab, raj) = (open_lab(), invited("raj").0)
    id = lab.ask(raj, lab.nitrate)
    lab.accept(id, lab.log("A", 600))
    tab = raj.open_tab("/requests/{id}")
    tab.click("Cancel the request")
    lab.start(id)
    expect becomes_true(5s, () => tab.has_text(css("dialog"), "200 mL won't go back"))
    tab.click("Cancel it")
    expect tab.has_text(css("dialog"), "changed since") and tab.is_visible("Running")
    tab.click("Cancel it")
    expect tab.is_visible("The test had begun, so its 200 mL is gone.")
  })
}

test "if one person starts a test as another cancels it, just one of them does" with scenarios {
  play(() => {
    (lab, raj) = (open_lab(), invited("raj").0)
    (bottle, id) = (lab.log("A", 600), lab.ask(raj, lab.nitrate))
    lab.accept(id, bottle)
    seen = lab.ticket(id)
    steps = [
      lab.mei.new_call(Server.testing.start(seen)),
      raj.new_call(Server.testing.cancel(seen, "")),
    ]
    simulate(only: [], () => {
      are_done = tasks.map_index(2, i => steps[i].send().status() == 200)
      expect are_done[0] != are_done[1]
      expect lab.level(bottle) == if are_done[0] { (400, 0, 200) } else { (600, 0, 0) }
    })
  })
}

test "each step is refused out of its turn, and to the wrong person" with scenarios {
  play(() => {
    (lab, raj, siti) = (open_lab(), invited("raj").0, invited("siti").0)
    (bottle, id) = (lab.log("A", 600), lab.ask(raj, lab.nitrate))
    expect lab.start(id) fails e and e.message == "This request hasn't been accepted."
    expect raj.send(Server.deciding.accept(lab.terms(id, bottle))) fails e and e.kind is :forbidden
    lab.accept(id, bottle)
    expect lab.report(id, "1") fails e and e.message.contains("its test hasn't been started")
    expect raj.send(Server.testing.start(lab.ticket(id))) fails e and e.kind is :forbidden
    expect siti.send(Server.testing.cancel(lab.ticket(id), "Mine")) fails e and e.kind is :not_found
    expect siti.send(Server.requests.one(id)) fails e and e.kind is :not_found

    lab.start(id)
    expect lab.start(id) fails e and e.message == "This test has already been started."
    expect lab.mei.send(Server.deciding.decline(lab.ticket(id), "No")) fails e
      and e.kind is :invalid
    expect lab.mei.send(Server.testing.cancel(lab.ticket(id), " ")) fails e
      and e.message.contains("Say why")
    expect raj.send(Server.testing.report(lab.ticket(id), "0", "")) fails e and e.kind is :forbidden
    lab.report(id, "1")
    expect raj.send(Server.testing.cancel(lab.ticket(id), "")) fails e
      and e.message == "This test already has its result."
  })
}

test "a test that has begun keeps the volume and the limit that it began with"
    with scenarios, test_tabs {
  play(() => {
    (lab, raj) = (open_lab(), invited("raj").0)
    (bottle, id) = (lab.log("A", 600, clock: "11:15"), lab.ask(raj, lab.nitrate))
    lab.accept(id, bottle)
    lab.start(id)
    edit_method(lab.mei, lab.nitrate, it => (it.volume, it.limits) = (50, general(4)))

    wait(1h)
    (plant, bench) = (raj.open_tab("/requests/{id}"), lab.mei.open_tab("/requests/{id}"))
    expect plant.texts(css(".facts dd"))
      == ["200 mL", "48 hours", "5 h 45 min", "A", "General", "Mon 1 Mar 2027, 11:15"]
    expect plant.count(css(".facts a")) == 0
    bench.click(css(".facts a"))
    expect bench.address() == "/bottles/{bottle}"
  })
}

test "a chemist cancels a run that has failed, and the operator can ask again"
    with scenarios, test_tabs {
  play(() => {
    (lab, raj) = (open_lab(), invited("raj").0)
    (bottle, id) = (lab.log("A", 600), lab.ask(raj, lab.nitrate))
    lab.accept(id, bottle)
    lab.start(id)
    tab = lab.mei.open_tab("/requests/{id}")
    tab.click("Cancel the request")
    tab.click("Cancel it")
    expect tab.is_visible("Say why, for the person who asked.")
    tab.type("Why? raj will read this.", "The column blocked.")
    tab.click("Cancel it")
    expect raj.open_tab("/").is_visible("The column blocked.")
    lab.accept(lab.ask(raj, lab.nitrate), bottle)
    expect lab.level(bottle) == (200, 200, 200)
  })
}

test "a result keeps its unit if the test's unit is changed, even when it's corrected"
    with scenarios {
  play(() => {
    lab = open_lab()
    id = lab.ask(lab.mei, lab.nitrate)
    lab.accept(id, lab.log("A", 600))
    lab.start(id)
    lab.report(id, "21")
    edit_method(lab.mei, lab.nitrate, it => it.unit = "µg/L")
    lab.report(id, "2.1")
    expect lab.mei.send(Server.requests.one(id)).request.unit == "mg/L"
  })
}

test "a changed comment goes in the history, and a result that's sent again doesn't"
    with scenarios {
  play(() => {
    lab = open_lab()
    id = lab.ask(lab.mei, lab.nitrate)
    lab.accept(id, lab.log("A", 600))
    lab.start(id)
    lab.report(id, "21")
    for _ in 0..2 {
      lab.mei.send(Server.testing.report(lab.ticket(id), "21", "Run twice."))
    }

    expect lab.mei.send(Server.requests.one(id)).history[3..].map(line => copy line.text)
      == ["reported 21 mg/L", "changed the comment on the result"]
  })
}

test "no decision is made on a request that has moved to another bottle since it was seen"
    with scenarios {
  play(() => {
    (lab, raj) = (open_lab(), invited("raj").0)
    (first, second, id) = (lab.log("A", 600), lab.log("B", 600), lab.ask(raj, lab.nitrate))
    lab.accept(id, first)
    stale = lab.ticket(id)
    lab.mei.send(Server.deciding.put_back(stale))
    lab.accept(id, second)

    refusal = "This request has changed since you saw it: mei accepted it, promising 200 mL from bottle B. Nothing was saved."
    expect lab.mei.send(Server.testing.start(stale)) fails e and e.message == refusal
    expect lab.mei.send(Server.deciding.decline(stale, "No")) fails e and e.message == refusal
    expect lab.mei.send(Server.deciding.put_back(stale)) fails e and e.message == refusal
    expect raj.send(Server.testing.cancel(stale, "")) fails e and e.message == refusal
    expect lab.level(first) == (600, 0, 0) and lab.level(second) == (400, 200, 0)
  })
}

test "a result isn't replaced by a chemist who hasn't seen its latest comment" with scenarios {
  play(() => {
    (lab, arun) = (open_lab(), invited("arun", :chemist).0)
    id = lab.ask(lab.mei, lab.nitrate)
    lab.accept(id, lab.log("A", 600))
    lab.start(id)
    lab.report(id, "21")
    seen = lab.ticket(id)
    arun.send(Server.testing.report(seen, "21", "Run twice."))
    expect lab.mei.send(Server.testing.report(seen, "2.1", "")) fails e
      and e.message.contains("since you saw it: arun changed the comment on the result.")
  })
}

test "a result isn't saved in a unit that came after it was typed" with scenarios, test_tabs {
  play(() => {
    (lab, arun) = (open_lab(), invited("arun", :chemist).0)
    id = lab.ask(lab.mei, lab.nitrate)
    lab.accept(id, lab.log("A", 600))
    lab.start(id)
    tab = lab.mei.open_tab("/requests/{id}")
    tab.click("Enter the result")
    tab.type("Result (mg/L)", "21")

    // The page may or may not hear of the new unit before the result is sent.
    has_heard = each(true, false)
    if not has_heard {
      tab.set_network(:late_request(2s))
      tab.click("Send the result")
    }

    edit_method(arun, lab.nitrate, it => it.unit = "µg/L")
    wait(10s)
    tab.set_network(:ok)
    if has_heard { tab.click("Send the result") }
    expect lab.mei.send(Server.requests.one(id)).request.status is :running
    expect tab.has_text(css("dialog"), "has changed since")

    tab.type("Result (µg/L)", "21000")
    tab.click("Send the result")
    expect tab.texts(css(".result")) == ["21000 µg/L"]
  })
}
