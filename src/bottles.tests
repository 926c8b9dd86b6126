import test_tabs { css, open_blank_tab }
import server/scenarios
import ./account { sign_in_by_form }
import ./lab { add_kind, bottle_details, edit_kind, monday, open_lab, sunday }
import ./main { play }
import ./records { general_id }
import ./asking

test "a bottle is logged by Singapore's clock, wherever the device is" with scenarios, test_tabs {
  play(() => {
    (_, tab) = (open_lab(), open_blank_tab())
    tab.set_time_zone("America/Los_Angeles")
    tab.visit("/bottles")
    sign_in_by_form(tab, "mei", "a-password")
    expect tab.is_visible("There are no bottles here.")
    tab.click("Log a bottle")
    expect tab.value("Day collected") == monday
    tab.type("Label", "A1")
    tab.type("Sampling point", "UV outlet")
    tab.type("Time collected (Singapore)", "17:30")
    tab.type("Volume kept (mL)", "1000")
    tab.click("Save")
    expect tab.is_visible("That's in the future. In Singapore it's now Mon 1 Mar, 17:00.")
    tab.type("Time collected (Singapore)", "06:30")
    tab.click("Save")
    expect tab.texts(css("tbody .two-lines > *"))
      == ["A1", "", "Mon 1 Mar, 06:30", "10 h 30 min ago"]
    expect tab.is_visible("UV outlet") and tab.is_visible("1,000 mL")
  })
}

test "a new bottle's day follows Singapore's midnight, but not while its form is open"
    with scenarios, test_tabs {
  play(() => {
    lab = open_lab()
    scenarios.wait(6h + 59m)
    tab = lab.mei.open_tab("/bottles")
    tab.click("Log a bottle")
    scenarios.wait(2m)
    expect tab.value("Day collected") == monday
    tab.click("Close")
    tab.click("Log a bottle")
    expect tab.value("Day collected") == "2027-03-02"
  })
}

test "bottles are listed newest first, and can be sorted and searched" with scenarios, test_tabs {
  play(() => {
    lab = open_lab()
    _ = (lab.log("B", 900, day: sunday), lab.log("C", 100), lab.log("A", 500, clock: "08:00"))
    _ = lab.mei.send(Server.bottles.log(bottle_details("D", lab.outlet, sunday, "01:00", 700)))
    tab = lab.mei.open_tab("/bottles")
    expect tab.texts(css("tbody strong")) == ["C", "A", "B", "D"]
    tab.click("Free")
    expect tab.texts(css("tbody strong")) == ["C", "A", "D", "B"]
    tab.type("Search bottles", "uv")
    test_tabs.wait(1s)
    expect tab.texts(css("tbody strong")) == ["D"]
  })
}

test "a bottle needs a label of its own, and a point that's still sampled" with scenarios {
  play(() => {
    lab = open_lab()
    _ = lab.log("A1", 500)
    expect lab.log(" a1", 500) fails e and e.message == "Another bottle has that label."
    expect lab.log("A2", 500, day: "0027-03-01") fails e and e.message == "Check the year."

    lab.retire_point(lab.permeate)
    expect lab.log("A2", 500) fails e and e.message == "RO permeate is no longer sampled."
    expect lab.ask(lab.mei, lab.coli) fails e and e.message == "RO permeate is no longer sampled."
    expect lab.mei.send(Server.asking.choices("", none)).points.map(it => copy it.name)
      == ["UV outlet"]
  })
}

test "a new bottle's kind is only preselected if there's just one to choose"
    with scenarios, test_tabs {
  play(() => {
    lab = open_lab()
    sterile = add_kind(lab.mei, "Sterile")
    tab = lab.mei.open_tab("/bottles?logging=true")
    expect tab.value("Kind of bottle") == ""
    tab.click("Close")

    edit_kind(lab.mei, general_id, it => it.is_retired = true)
    tab.reload()
    tab.click("Log a bottle")
    expect tab.value("Kind of bottle") == sterile and not tab.has_text(css("dialog"), "General")
    tab.click("Close")

    edit_kind(lab.mei, sterile, it => it.is_retired = true)
    tab.reload()
    expect tab.is_visible("Add a kind of bottle first")
    expect lab.log("A", 500, kind_id: sterile) fails e
      and e.message == "The kind Sterile has been retired."
    expect lab.log("A", 500, kind_id: "") fails e and e.message == "There's no such kind of bottle."
  })
}

test "a bottle's kind is logged, shown, sorted by and searched for" with scenarios, test_tabs {
  play(() => {
    lab = open_lab()
    _ = (add_kind(lab.mei, "Amber glass"), lab.log("A", 500))
    tab = lab.mei.open_tab("/bottles?logging=true")
    tab.type("Label", "B")
    tab.type("Kind of bottle", "Amber glass")
    tab.type("Sampling point", "RO permeate")
    tab.type("Time collected (Singapore)", "06:30")
    tab.type("Volume kept (mL)", "1000")
    tab.click("Save")
    expect tab.texts(css("tbody strong")) == ["A", "B"]
    expect tab.is_visible("General") and tab.is_visible("Amber glass")
    tab.click("Kind")
    expect tab.texts(css("tbody strong")) == ["B", "A"]
    tab.type("Search bottles", "amber")
    test_tabs.wait(1s)
    expect tab.texts(css("tbody strong")) == ["B"]
    tab.click(css("tbody a"))
    expect tab.texts(css("aside dd"))[0] == "Amber glass"
  })
}

test "bottles are sorted by label whatever its case, or by point, and a search needs every word"
    with scenarios, test_tabs {
  play(() => {
    lab = open_lab()
    _ = lab.log("b2", 500, clock: "08:00")
    c3 = bottle_details("C3", lab.permeate, monday, "09:00", 500)
    _ = lab.mei.send(Server.bottles.log(BottleDetails { ..c3, shelf: "Cold room" }))
    _ = lab.mei.send(Server.bottles.log(bottle_details("A1", lab.outlet, monday, "10:00", 500)))
    tab = lab.mei.open_tab("/bottles")
    expect tab.texts(css("tbody strong")) == ["A1", "C3", "b2"]
    tab.click("Bottle")
    expect tab.texts(css("tbody strong")) == ["A1", "b2", "C3"]
    tab.click("Sampling point")
    expect tab.texts(css("tbody strong")) == ["b2", "C3", "A1"]
    tab.type("Search bottles", "cold permeate")
    test_tabs.wait(1s)
    expect tab.texts(css("tbody strong")) == ["C3"]
  })
}
