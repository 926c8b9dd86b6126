import test_tabs { css }
import server/scenarios
import ./account { signed_in }
import ./deciding
import ./lab { add_kind, add_method, edit_kind, edit_method, general, limits_of, open_lab }
import ./main { play }
import ./people { invited }
import ./records { general_id }
import ./requests

test "a chemist adds a test, is told of mistakes, and changes its limit" with scenarios, test_tabs {
  play(() => {
    mei = invited("mei", :chemist).0
    _ = add_method(mei, "Nitrate", 100, general(48))
    tab = mei.open_tab("/tests")
    tab.click("Add a test")
    tab.type("Name", "nitrate")
    tab.type("Volume needed (mL)", "0")
    tab.type("General (hours)", "168")
    tab.click("Save")
    expect tab.is_visible("Enter a whole number of mL, from 1 to 50,000.")
    tab.type("Volume needed (mL)", "1000")
    tab.click("Save")
    expect tab.is_visible("There's already a test with that name.")
    tab.type("Name", "NDMA")
    tab.type("Result unit", "ng/L")
    tab.click("Save")

    tab.click("Edit Nitrate")
    tab.type("General (hours)", "24")
    tab.click("Save")
    expect tab.texts(css("tbody td")).filter(text => text != "") == [
      "NDMA", "1,000 mL", "General: 7 days", "ng/L", "History", "Nitrate", "100 mL",
      "General: 24 hours", "mg/L", "History",
    ]
  })
}

test "a test's form explains the limits beside them, and not under Retired"
    with scenarios, test_tabs {
  play(() => {
    tab = open_lab().mei.open_tab("/tests")
    tab.click("Edit Nitrate")
    expect tab.texts(css(".limit-fields small")) == [
      "A new age limit applies at once to every request that hasn't been started. Once a test has been asked for, only the lab manager can add a kind or lengthen a limit.",
    ]
    expect tab.texts(css("form > label + small")) == ["Nobody can ask for a retired test."]
  })
}

test "only the manager lengthens a limit once it's been asked for, and the laboratory sees who did"
    with scenarios, test_tabs {
  play(() => {
    (lab, raj) = (open_lab(), invited("raj").0)
    bottle = lab.log("A", 500, day: "2027-02-27", clock: "00:00")  // That's 65 hours ago.
    id = lab.ask(raj, lab.nitrate, day: "2027-02-27")
    tab = lab.mei.open_tab("/tests")
    tab.click("Edit Nitrate")
    tab.type("General (hours)", "72")
    tab.click("Save")
    expect tab.is_visible(
      "This test has been asked for, so only the lab manager can lengthen its limit."
    )
    tab.type("General (hours)", "24")
    tab.click("Save")
    expect lab.accept(id, bottle) fails e and e.message.contains("too old")

    edit_method(signed_in("admin"), lab.nitrate, it => it.limits = general(72))
    lab.accept(id, bottle)
    tab.click("History of Nitrate")
    expect tab.texts(css(".timeline p")) == [
      "mei added it, with its name “Nitrate”, its volume 200 mL, its age limit for General 48 hours, its unit “mg/L” and its status offered",
      "mei changed its age limit for General from 48 hours to 24 hours",
      "Lab manager changed its age limit for General from 24 hours to 72 hours",
    ]
    expect tab.texts(css(".timeline small"))[2] == "Mon 1 Mar 2027, 17:00"

    expect raj.send(Server.methods.changes(lab.nitrate)) fails e and e.kind is :forbidden
    expect raj.send(Server.requests.one(lab.nitrate)) fails e and e.kind is :not_found

    lead = add_method(lab.mei, "Lead", 100, general(4), unit: "µg/L")
    expect edit_method(lab.mei, lead, it => it.limits = general(48)) succeeds
  })
}

test "a chemist can't lengthen a limit even once the test's only request is closed" with scenarios {
  play(() => {
    lab = open_lab()
    lab.mei.send(Server.deciding.decline(lab.ticket(lab.ask(lab.mei, lab.nitrate)), "No"))
    expect edit_method(lab.mei, lab.nitrate, it => it.limits = general(49)) fails e
      and e.kind is :forbidden
    expect edit_method(lab.mei, lab.nitrate, it => it.volume = 300) succeeds
  })
}

test "a test's history has each part that was changed, and no line for a save that changed none"
    with scenarios {
  play(() => {
    lab = open_lab()
    edit_method(lab.mei, lab.coli, _ => {})
    edit_method(lab.mei, lab.coli, it => {
      it = MethodDetails {
        name: "Coliforms",
        volume: 1000,
        limits: general(96),
        unit: "",
        is_retired: true,
      }
    })

    expect lab.mei.send(Server.methods.changes(lab.coli))[1..].map(line => copy line.text) == [
      "changed its name from “E. coli” to “Coliforms”, and its volume from 100 mL to 1,000 mL, and its age limit for General from 8 hours to 4 days, and its unit from “CFU/100 mL” to “”, and its status from offered to retired",
    ]
  })
}

test "a chemist chooses a test's kinds, and its history names each with its limits"
    with scenarios, test_tabs {
  play(() => {
    mei = invited("mei", :chemist).0
    _ = ["Sulfuric acid", "Plain", "Amber"].map(name => add_kind(mei, name))
    edit_kind(mei, general_id, it => it.is_retired = true)
    tab = mei.open_tab("/tests")
    tab.click("Add a test")
    tab.type("Name", "Ammonia")
    tab.type("Volume needed (mL)", "200")
    expect tab.texts(css("fieldset button")) == ["Amber", "Plain", "Sulfuric acid"]
    tab.click("Save")
    expect tab.is_visible("A test has to take at least one kind of bottle.")
    for (kind, hours) in [("Sulfuric acid", "672"), ("Plain", "24")] {
      tab.click("Add {kind}")
      tab.type("{kind} (hours)", hours)
    }

    expect not tab.is_visible("Add Plain")
    tab.click("Save")
    expect tab.texts(css(".limits > *")) == ["Plain: 24 hours", "Sulfuric acid: 28 days"]

    tab.click("Edit Ammonia")
    tab.click("Remove Sulfuric acid")
    tab.type("Plain (hours)", "12")
    tab.click("Add Amber")
    tab.type("Amber (hours)", "6")
    tab.click("Save")
    expect tab.texts(css(".limits > *")) == ["Amber: 6 hours", "Plain: 12 hours"]
    tab.click("History of Ammonia")
    expect tab.texts(css(".timeline p")) == [
      "mei added it, with its name “Ammonia”, its volume 200 mL, its age limit for Plain 24 hours, its age limit for Sulfuric acid 28 days, its unit “” and its status offered",
      "mei changed its age limit for Plain from 24 hours to 12 hours, and removed the kind Sulfuric acid (28 days), and added the kind Amber (6 hours)",
    ]
  })
}

test "a test lists no kind twice, none that's unknown, and their order is no change"
    with scenarios {
  play(() => {
    lab = open_lab()
    expect edit_method(
      lab.mei,
      lab.coli,
      it => it.limits = general(8) + general(each(8, 4)),
    ) fails e and e.message == "A test can't list a kind twice."
    expect edit_method(lab.mei, lab.coli, it => it.limits[0].kind_id = "nothing") fails e
      and e.message == "There's no such kind of bottle."

    plain = Limit { kind_id: add_kind(lab.mei, "Plain"), max_age_hours: 4 }
    edit_method(lab.mei, lab.coli, it => it.limits.push(plain))
    edit_method(lab.mei, lab.coli, it => it.limits.reverse())
    edit_method(lab.mei, lab.coli, it => {
      it.limits.reverse()
      it.unit = ""
    })

    expect lab.mei.send(Server.methods.changes(lab.coli))[1..].map(line => copy line.text)
      == ["added the kind Plain (4 hours)", "changed its unit from “CFU/100 mL” to “”"]
  })
}

test "two chemists who edit different kinds of one test don't undo each other"
    with scenarios, test_tabs {
  play(() => {
    lab = open_lab()
    plain = Limit { kind_id: add_kind(lab.mei, "Plain"), max_age_hours: 4 }
    tab = invited("lim", :chemist).0.open_tab("/tests")
    tab.click("Edit E. coli")
    tab.type("General (hours)", "6")
    edit_method(lab.mei, lab.coli, it => it.limits.insert(0, plain))
    test_tabs.wait(5s)
    for _ in 0..2 { tab.click("Save") }  // The first press only shows what has changed.
    expect tab.texts(css("tbody tr:first-child .limits > *"))
      == ["General: 6 hours", "Plain: 4 hours"]
  })
}

test "tests are listed by name, and can be sorted by their longest limit"
    with scenarios, test_tabs {
  play(() => {
    lab = open_lab()
    acid = add_kind(lab.mei, "Acid")
    _ = add_method(lab.mei, "Ammonia", 100, limits_of([(general_id, 24), (acid, 672)]))
    tab = lab.mei.open_tab("/tests")
    expect tab.texts(css("tbody strong")) == ["Ammonia", "E. coli", "NDMA", "Nitrate"]
    tab.click("Maximum sample age")
    expect tab.texts(css("tbody strong")) == ["E. coli", "Nitrate", "NDMA", "Ammonia"]
    tab.click("Maximum sample age")
    expect tab.texts(css("tbody strong")) == ["Ammonia", "NDMA", "Nitrate", "E. coli"]
  })
}
