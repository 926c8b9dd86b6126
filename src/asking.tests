import test_tabs { css }
import server/scenarios { wait }
import ./lab { bottle_details, monday, open_lab, sunday }
import ./main { play }
import ./people { invited }
import ./bottles
import ./bottle_care

test "an operator sees what each day's water can answer, and asks" with scenarios, test_tabs {
  play(() => {
    lab = open_lab()
    _ = (lab.log("A", 300, clock: "07:00"), lab.log("B", 150, clock: "11:00"))
    _ = lab.log("S", 900, day: sunday, clock: "23:59")
    _ = lab.mei.send(Server.bottles.log(bottle_details("U", lab.outlet, monday, "16:00", 900)))
    tab = invited("raj").0.open_tab("/ask")
    tab.click("RO permeate")
    expect tab.texts(css(".days small"))[4..] == ["No bottles", "1 bottle", "2 bottles"]
    expect tab.texts(css(".choice strong")) == ["E. coli", "NDMA", "Nitrate"]
    expect tab.texts(css(".choice .fact")) == [
      "Start by Mon 1 Mar, 19:00 (1 h 59 min left)",
      "Not enough water is free",
      "Start by Wed 3 Mar, 07:00 (1 d 13 h left)",
    ]

    tab.type("Or another day", "2027-02-20")
    expect tab.texts(css(".choice .fact")).all(text => text == "No bottle from that day")
    tab.click(css(".days button", showing: "Sun 28 Feb"))
    expect tab.texts(css(".choice .fact"))[0] == "The kept water is too old"
    tab.click("NDMA")
    tab.type("What do you want to find out?", "Did the UV dip matter?")
    tab.click("It's urgent")
    tab.click("Send to the laboratory")
    expect tab.is_visible("RO permeate, sampled on Sun 28 Feb 2027") and tab.is_visible("Urgent")
    expect tab.is_visible("Did the UV dip matter?")
    expect tab.texts(css(".standing .fact")) == ["Start by Sun 7 Mar, 23:59 (6 d 6 h left)"]
    expect tab.texts(css(".facts dd")) == ["500 mL", "General: 7 days"]
    expect tab.texts(css(".timeline p")) == ["raj asked for it"]
  })
}

test "an open screen shows that the water has become too old" with scenarios, test_tabs {
  play(() => {
    lab = open_lab()
    _ = lab.log("A", 300, clock: "09:10")
    tab = invited("raj").0.open_tab("/ask")
    tab.click("RO permeate")
    expect tab.texts(css(".choice .warning")) == ["Start by Mon 1 Mar, 17:10 (9 min left)"]
    wait(11m)
    expect tab.texts(css(".choice .fact"))[0] == "The kept water is too old"
  })
}

test "a request needs a day that has come, and a test that's offered and not already asked for"
    with scenarios {
  play(() => {
    (lab, raj) = (open_lab(), invited("raj").0)
    expect lab.ask(raj, lab.coli, day: "2027-03-02") fails e
      and e.message.contains("hasn't come yet")
    expect lab.ask(raj, lab.coli, day: "2026-02-28") fails e
      and e.message.contains("over a year old")
    _ = lab.ask(raj, lab.coli, day: "2026-03-01")
    expect lab.ask(raj, "nothing") fails e and e.message == "There's no such test."
    _ = (lab.ask(raj, lab.coli), lab.ask(raj, lab.coli, day: sunday), lab.ask(lab.mei, lab.coli))
    expect lab.ask(raj, lab.coli) fails e and e.message.contains("You've already asked")

    lab.retire_method(lab.ndma)
    page = lab.mei.send(Server.bottle_care.one(lab.log("A", 900)))
    expect page.listed.good_for == ["E. coli", "Nitrate"]
    expect lab.ask(raj, lab.ndma) fails e and e.message == "The laboratory no longer offers NDMA."
    expect raj.send(Server.asking.choices("", none)).methods.size == 2

    // It's now Tuesday in Singapore, though it's still Monday in UTC.
    wait(7h)
    _ = lab.ask(raj, lab.coli, day: "2027-03-02")
  })
}

test "a request is made once, whatever the network does" with scenarios, test_tabs {
  play(() => {
    (_, tab) = (open_lab(), invited("raj").0.open_tab("/ask"))
    tab.click("RO permeate")
    tab.click("Nitrate")
    tab.set_network(each(:lost_request(1), :lost_reply(1), :repeat(5s)), only: "/_calls/asking/ask")
    tab.click("Send to the laboratory")
    wait(45s)
    expect tab.is_visible("Waiting for a chemist to decide")
    expect scenarios.stored_rows("requests").size == 1
  })
}

test "a form that's open at midnight still asks about the day that it showed"
    with scenarios, test_tabs {
  play(() => {
    (_, raj) = (open_lab(), invited("raj").0)
    wait(6h + 58m)
    tab = raj.open_tab("/ask")
    tab.click("UV outlet")
    tab.click("Nitrate")
    wait(3m)
    tab.click("Send to the laboratory")
    expect tab.is_visible("UV outlet, sampled on Mon 1 Mar 2027")
  })
}
