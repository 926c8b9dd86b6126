import test_tabs { css }
import server/scenarios
import ./lab { edit_point, open_lab }
import ./main { play }
import ./people { invited }

test "a chemist adds sampling points, renames one and retires it" with scenarios, test_tabs {
  play(() => {
    tab = invited("mei", :chemist).0.open_tab("/points")
    expect tab.has_text(css("main"), "Add the places where the plant's water is sampled.")
    for name in ["UV outlet", "RO permeate"] {
      tab.click("Add a sampling point")
      tab.type("Name", name)
      tab.click("Save")
    }

    expect tab.texts(css("tbody strong")) == ["RO permeate", "UV outlet"]
    tab.click("Edit UV outlet")
    tab.type("Name", "ro  PERMEATE")
    tab.click("Save")
    expect tab.is_visible("There's already a sampling point with that name.")
    tab.type("Name", "Product tank")
    tab.click("Retired")
    tab.click("Save")
    expect tab.texts(css("tbody strong")) == ["Product tank", "RO permeate"]
    expect tab.texts(css("tbody .badge")) == ["Retired"]
    tab.click("History of Product tank")
    expect tab.texts(css(".timeline p")) == [
      "mei added it, with its name “UV outlet”, its description “” and its status sampled",
      "mei changed its name from “UV outlet” to “Product tank”, and its status from sampled to retired",
    ]
  })
}

test "a point's history has a new description, and no line for a save that changed nothing"
    with scenarios {
  play(() => {
    lab = open_lab()
    for _ in 0..2 {
      edit_point(lab.mei, lab.outlet, it => it.description = "Train 2")
    }

    expect lab.mei.send(Server.points.changes(lab.outlet))[1..].map(line => copy line.text)
      == ["changed its description from “” to “Train 2”"]
    expect invited("raj").0.send(Server.points.changes(lab.outlet)) fails e and e.kind is :forbidden
  })
}

test "once every point is retired, nobody is offered a form that needs one"
    with scenarios, test_tabs {
  play(() => {
    lab = open_lab()
    lab.retire_point(lab.permeate)
    lab.retire_point(lab.outlet)
    tab = lab.mei.open_tab("/bottles")
    expect tab.is_visible("Add a sampling point first") and not tab.is_visible("Log a bottle")
    expect invited("raj").0
      .open_tab("/ask")
      .is_visible("The laboratory hasn't listed its sampling points and tests yet.")
  })
}
