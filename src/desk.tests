import test_tabs { css }
import extra/data_table { Query }
import server/scenarios { TestClient, wait }
import ./account { signed_in }
import ./asking
import ./bottles
import ./deciding
import ./lab { Lab, date, monday, open_lab, sunday }
import ./main { play }
import ./people { invited }
import ./request_rows { Status }
import ./requests

fn lane(number: Int, part: Str) -> Text { css(".lane:nth-child({number}) {part}") }

// Monday's bottle has 650 mL free. The time is 17:10, so Raj's E. coli has been missed.
fn fill_the_desk(lab: Lab, raj: TestClient, siti: TestClient) {
  (early, big) = (lab.log("Early", 100, clock: "09:05"), lab.log("Big", 850))
  older = lab.log("Sun", 900, day: sunday, clock: "20:00")
  lab.accept(lab.ask(raj, lab.ndma, day: sunday), older)
  lab.accept(lab.ask(raj, lab.coli), early)
  running = lab.ask(raj, lab.nitrate)
  lab.accept(running, big)
  lab.start(running)

  _ = (lab.ask(siti, lab.coli, day: sunday), lab.ask(raj, lab.ndma), lab.ask(siti, lab.coli))
  _ = siti.send(Server.asking.ask(lab.permeate, date(monday), lab.nitrate, "", true))
  wait(10m)
}

test "the laboratory's desk counts and orders its work" with scenarios, test_tabs {
  play(() => {
    lab = open_lab()
    tab = lab.mei.open_tab("/")
    expect tab.texts(css(".stats dd")) == ["0", "0", "0", "0"] and tab.count(css(".empty")) == 3

    fill_the_desk(lab, invited("raj").0, invited("siti").0)
    tab.reload()
    expect tab.texts(css(".lane h2")) == ["To decide 4", "To start 2", "Running 1"]
    expect tab.texts(css(".stats dd")) == ["1", "3", "1", "1"]
    expect tab.texts(lane(1, "strong")) == ["Nitrate", "E. coli", "NDMA", "E. coli"]
    expect tab.texts(lane(1, "li:nth-child(2) .fact")) == [
      "Start by Mon 1 Mar, 20:00 (2 h 49 min left)",
      "Bottle Big would do",
      "Others need the same water",
    ]
    expect tab.texts(lane(1, "li:nth-child(4) .fact")) == ["The kept water is too old"]
    expect tab.texts(lane(2, ".badge")) == ["Missed", "Accepted"]
    expect tab.texts(lane(2, "small"))
      == ["RO permeate · Mon 1 Mar · raj", "RO permeate · Sun 28 Feb · raj"]
    expect tab.texts(lane(3, ".fact")) == ["Started Mon 1 Mar, 17:00", "200 mL from bottle Big"]
  })
}

test "an operator's desk has only their own requests, with the newest answer first"
    with scenarios, test_tabs {
  play(() => {
    (lab, raj) = (open_lab(), invited("raj").0)
    (first, second) = (lab.ask(raj, lab.nitrate), lab.ask(raj, lab.coli))
    lab.mei.send(Server.deciding.decline(lab.ticket(second), "No media left."))
    lab.accept(first, lab.log("Spare", 200))
    lab.start(first)
    wait(1s)
    lab.report(first, "2.1")
    fill_the_desk(lab, raj, invited("siti").0)

    tab = raj.open_tab("/")
    expect tab.texts(css("nav a")) == ["Desk", "Ask", "Requests"]
    expect tab.texts(lane(1, "strong")) == ["NDMA"]
    expect tab.texts(lane(2, ".badge")) == ["Missed", "Accepted", "Running"]
    expect tab.texts(lane(3, ".card-facts")) == ["2.1 mg/L", "No media left."]
    tab.click("Requests")
    expect tab.texts(css("tbody .badge"))
      == ["Waiting", "Running", "Missed", "Accepted", "Declined", "Reported"]
    expect tab.is_visible("2.1 mg/L") and not tab.received_text().contains(`"siti"`)
  })
}

test "the laboratory can search, filter and sort all the requests" with scenarios, test_tabs {
  play(() => {
    lab = open_lab()
    fill_the_desk(lab, invited("raj").0, invited("siti").0)
    tab = lab.mei.open_tab("/requests?search=siti")
    expect tab.texts(css("tbody strong")) == ["Nitrate", "E. coli", "E. coli"]
    tab.visit("/requests?filter=status:missed,status:running&sort=method")
    expect tab.texts(css("tbody strong")) == ["E. coli", "Nitrate"]
    tab.visit("/requests?sort=day")
    expect tab.texts(css("tbody strong"))[..2] == ["NDMA", "E. coli"]
  })
}

test "a new laboratory is shown what's left to set up" with scenarios, test_tabs {
  play(() => {
    tab = signed_in("admin").open_tab("/")
    expect tab.count(css(".setup a")) == 4
    lab = open_lab()
    tab.reload()
    expect tab.texts(css(".setup a")) == ["Log the kept bottles"]
    _ = lab.log("A", 100)
    tab.reload()
    expect tab.count(css(".setup")) == 0
    tab.click("Log a bottle")
    expect tab.is_visible("Volume kept (mL)")
  })
}

test "the desk gives an older bottle's own deadline when it suggests that one"
    with scenarios, test_tabs {
  play(() => {
    lab = open_lab()
    _ = (lab.log("Fresh", 250), lab.log("Old", 250, clock: "06:00"))
    _ = (lab.ask(lab.mei, lab.coli), lab.ask(lab.mei, lab.nitrate))
    expect lab.mei.open_tab("/").texts(lane(1, "li:nth-child(2) .fact")) == [
      "Start by Wed 3 Mar, 12:00 (1 d 18 h left)",
      "Bottle Old would do, until Wed 3 Mar, 06:00",
    ]
  })
}

test "an operator's desk keeps the six latest answers" with scenarios, test_tabs {
  play(() => {
    (lab, raj) = (open_lab(), invited("raj").0)
    for number in 1..=7 {
      lab.mei.send(Server.deciding.decline(lab.ticket(lab.ask(raj, lab.coli)), "{number}"))
      wait(1s)
    }

    expect raj.open_tab("/").texts(lane(3, ".excerpt")) == ["7", "6", "5", "4", "3", "2"]
  })
}

test "a list refuses a search, a filter or an order that no table would send" with scenarios {
  play(() => {
    (lab, raj) = (open_lab(), invited("raj").0)
    _ = lab.ask(raj, lab.nitrate)
    many = List.filled_by(5_000, i => "status:{i}")
    for query in [
      Query { search: many.join(" ") },
      Query { filter: many.join(",") },
      Query { sort: many.join(",") },
    ] {
      expect raj.send(Server.requests.list(query)) fails e and e.kind is :invalid
      expect lab.mei.send(Server.bottles.list(:kept, query)) fails e and e.kind is :invalid
    }

    // This has more than a request can show, and every status.
    filter = Status.all.map(status => "status:{status.name}").join(",")
    longest = Query { search: "nitrate ".repeat(250), filter, sort: "-asked_at" }
    expect raj.send(Server.requests.list(longest)).total == 1
  })
}

test "an urgent request's card says so until it's reported, and its own screen goes on saying so"
    with scenarios, test_tabs {
  play(() => {
    (lab, raj) = (open_lab(), invited("raj").0)
    bottle = lab.log("A", 500)
    id = raj.send(Server.asking.ask(lab.permeate, date(monday), lab.nitrate, "", true))
    expect badges_on_desk(raj) == ["Urgent"]
    lab.accept(id, bottle)
    expect badges_on_desk(raj) == ["Urgent", "Accepted"]
    lab.start(id)
    expect badges_on_desk(raj) == ["Urgent", "Running"]
    lab.report(id, "2.1")
    expect badges_on_desk(raj) == ["Reported"]
    expect raj.open_tab("/requests/{id}").texts(css("hgroup .badge")) == ["Reported", "Urgent"]
  })
}

fn badges_on_desk(person: TestClient) -> List<Text> {
  person.open_tab("/").texts(css(".request-card .badge"))
}
