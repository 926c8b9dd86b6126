import test_tabs { css }
import server/scenarios
import ./account { signed_in }
import ./deciding
import ./lab { add_method, edit_method, open_lab }
import ./main { play }
import ./people { invited }
import ./requests

test "a chemist adds a test, is told of mistakes, and changes its limit" with scenarios, test_tabs {
  play(() => {
    mei = invited("mei", :chemist).0
    _ = mei.send(Server.methods.add(MethodDetails {
      name: "Nitrate",
      volume: 100,
      max_age_hours: 48,
      unit: "mg/L",
    }))

    tab = mei.open_tab("/tests")
    tab.click("Add a test")
    tab.type("Name", "nitrate")
    tab.type("Volume needed (mL)", "0")
    tab.type("Maximum sample age (hours)", "168")
    tab.click("Save")
    expect tab.is_visible("Enter a whole number of mL, from 1 to 50,000.")
    tab.type("Volume needed (mL)", "1000")
    tab.click("Save")
    expect tab.is_visible("There's already a test with that name.")
    tab.type("Name", "NDMA")
    tab.type("Result unit", "ng/L")
    tab.click("Save")

    tab.click("Edit Nitrate")
    tab.type("Maximum sample age (hours)", "24")
    tab.click("Save")
    expect tab.texts(css("tbody td")).filter(text => text != "") == [
      "NDMA", "1,000 mL", "7 days", "ng/L", "History", "Nitrate", "100 mL", "24 hours", "mg/L",
      "History",
    ]
  })
}

test "only the manager lengthens a limit once it's been asked for, and the laboratory sees who did"
    with scenarios, test_tabs {
  play(() => {
    (lab, raj) = (open_lab(), invited("raj").0)
    bottle = lab.log("A", 500, day: "2027-02-27", clock: "00:00")  // That's 65 hours ago.
    id = lab.ask(raj, lab.nitrate, day: "2027-02-27")
    tab = lab.mei.open_tab("/tests")
    tab.click("Edit Nitrate")
    tab.type("Maximum sample age (hours)", "72")
    tab.click("Save")
    expect tab.is_visible(
      "This test has been asked for, so only the lab manager can lengthen its limit."
    )
    tab.type("Maximum sample age (hours)", "24")
    tab.click("Save")
    expect lab.accept(id, bottle) fails e and e.message.contains("too old")

    edit_method(signed_in("admin"), lab.nitrate, it => it.max_age_hours = 72)
    lab.accept(id, bottle)
    tab.click("History of Nitrate")
    expect tab.texts(css(".timeline p")) == [
      "mei added it, with its name “Nitrate”, its volume 200 mL, its age limit 48 hours, its unit “mg/L” and its status offered",
      "mei changed its age limit from 48 hours to 24 hours",
      "Lab manager changed its age limit from 24 hours to 72 hours",
    ]
    expect tab.texts(css(".timeline small"))[2] == "Mon 1 Mar 2027, 17:00"

    expect raj.send(Server.methods.changes(lab.nitrate)) fails e and e.kind is :forbidden
    expect raj.send(Server.requests.one(lab.nitrate)) fails e and e.kind is :not_found

    lead = add_method(lab.mei, "Lead", 100, 4, "µg/L")
    expect edit_method(lab.mei, lead, it => it.max_age_hours = 48) succeeds
  })
}

test "a chemist can't lengthen a limit even once the test's only request is closed" with scenarios {
  play(() => {
    lab = open_lab()
    lab.mei.send(Server.deciding.decline(lab.ticket(lab.ask(lab.mei, lab.nitrate)), "No"))
    expect edit_method(lab.mei, lab.nitrate, it => it.max_age_hours = 49) fails e
      and e.kind is :forbidden
    expect edit_method(lab.mei, lab.nitrate, it => it.volume = 300) succeeds
  })
}

test "a test's history has each part that was changed, and no line for a save that changed none"
    with scenarios {
  play(() => {
    lab = open_lab()
    edit_method(lab.mei, lab.coli, _ => {})
    edit_method(lab.mei, lab.coli, it => {
      it = MethodDetails {
        name: "Coliforms",
        volume: 1000,
        max_age_hours: 96,
        unit: "",
        is_retired: true,
      }
    })

    expect lab.mei.send(Server.methods.changes(lab.coli))[1..].map(line => copy line.text) == [
      "changed its name from “E. coli” to “Coliforms”, and its volume from 100 mL to 1,000 mL, and its age limit from 8 hours to 4 days, and its unit from “CFU/100 mL” to “”, and its status from offered to retired",
    ]
  })
}
