// What a request is called once its test or its sampling point has been renamed.
import test_tabs { css }
import server/scenarios
import ./lab { Lab, edit_method, edit_point, open_lab }
import ./main { play }
import ./methods
import ./people { invited }
import ./points

fn rename(lab: Lab, test_name: Str, point_name: Str) {
  edit_method(lab.mei, lab.nitrate, it => it.name = test_name)
  edit_point(lab.mei, lab.permeate, it => it.name = point_name)
}

test "a result keeps the names that it was asked under, and the next request takes the new ones"
    with scenarios, test_tabs {
  play(() => {
    (lab, raj) = (open_lab(), invited("raj").0)
    id = lab.ask(raj, lab.nitrate)
    lab.accept(id, lab.log("A", 600))
    lab.start(id)
    lab.report(id, "2.1")
    rename(lab, "Lead", "RO outlet")

    for person in [copy raj, copy lab.mei] {
      tab = person.open_tab("/requests/{id}")
      expect tab.texts(css("h1, hgroup p, .result"))
        == ["Nitrate", "RO permeate, sampled on Mon 1 Mar 2027", "2.1 mg/L"]
      for (word, count) in [("nitrate", 1), ("permeate", 1), ("lead", 0), ("outlet", 0)] {
        tab.visit("/requests?search={word}")
        expect tab.count(css("a.row-link")) == count
      }
    }

    next = raj.open_tab("/requests/{lab.ask(raj, lab.nitrate)}")
    expect next.texts(css("h1, hgroup p")) == ["Lead", "RO outlet, sampled on Mon 1 Mar 2027"]
    expect lab.mei.send(Server.methods.changes(lab.nitrate))[1].text
      == "changed its name from “Nitrate” to “Lead”"
    expect lab.mei.send(Server.points.changes(lab.permeate))[1].text
      == "changed its name from “RO permeate” to “RO outlet”"
  })
}

test "a request's own names are in each list, warning and line of history, and it sorts by them"
    with scenarios, test_tabs {
  play(() => {
    (lab, raj, siti) = (open_lab(), invited("raj").0, invited("siti").0)
    (bottle, first) = (lab.log("A", 500), lab.ask(raj, lab.nitrate))
    rename(lab, "Lead", "RO outlet")
    (_, ndma) = (lab.ask(siti, lab.nitrate), lab.ask(siti, lab.ndma))
    rename(lab, "Zinc", "Train 2")

    tab = lab.mei.open_tab("/requests?sort=method")
    expect tab.texts(css("tbody strong")) == ["Lead", "NDMA", "Nitrate"]
    tab.visit("/requests/{ndma}")
    expect tab.texts(css(".offer .alert li")) == ["raj's Nitrate (200 mL)", "siti's Lead (200 mL)"]
    tab.visit("/")
    expect tab.texts(css(".request-card strong")) == ["Nitrate", "Lead", "NDMA"]
    expect tab.texts(css(".request-card small"))[..2]
      == ["RO permeate · Mon 1 Mar · raj", "RO outlet · Mon 1 Mar · siti"]

    // It's still the same test and point for every other rule.
    expect lab.ask(raj, lab.nitrate) fails e and e.message.contains("already asked")
    lab.accept(first, bottle)
    tab.visit("/bottles/{bottle}")
    expect tab.texts(css(".request-card strong")) == ["Nitrate"]
      and tab.has_text(css("hgroup"), "Train 2")
    expect tab.texts(css(".timeline p"))[1] == "mei accepted Nitrate for raj, promising 200 mL"
  })
}
