import test_tabs { css }
import server/scenarios { kill, start }
import ./lab { add_kind, edit_kind, kind_and_limit, open_lab }
import ./main { play }
import ./people { invited }
import ./records { general_id }
import ./testing

test "a new laboratory has General, and a chemist adds kinds, renames one and retires it"
    with scenarios, test_tabs {
  play(() => {
    tab = invited("mei", :chemist).0.open_tab("/")
    tab.click("Kinds")
    expect tab.texts(css("tbody strong")) == ["General"]
    for name in ["Sterile", "Plain"] {
      tab.click("Add a kind")
      tab.type("Name", name)
      tab.click("Save")
    }

    expect tab.texts(css("tbody strong")) == ["General", "Plain", "Sterile"]
    tab.click("Edit Plain")
    tab.type("Name", each(" STERILE", "general"))
    tab.click("Save")
    expect tab.is_visible("There's already a kind of bottle with that name.")
    tab.type("Name", "HDPE")
    tab.click("Retired")
    tab.click("Save")
    expect tab.texts(css("tbody strong")) == ["General", "HDPE", "Sterile"]
    expect tab.texts(css("tbody .badge")) == ["Retired"]
    tab.click("History of HDPE")
    expect tab.texts(css(".timeline p")) == [
      "mei added it, with its name “Plain” and its status in use",
      "mei changed its name from “Plain” to “HDPE”, and its status from in use to retired",
    ]
  })
}

test "General is an ordinary kind, which doesn't come back once it's renamed" with scenarios {
  play(() => {
    mei = invited("mei", :chemist).0
    for _ in 0..2 {
      edit_kind(mei, general_id, it => it = KindDetails { name: "Unsorted", is_retired: true })
    }

    kill()
    start([])
    expect mei.send(Server.kinds.list()).map(it => copy it.details)
      == [KindDetails { name: "Unsorted", is_retired: true }]
    expect mei.send(Server.kinds.changes(general_id)).map(line => copy line.text)
      == ["changed its name from “General” to “Unsorted”, and its status from in use to retired"]
    expect add_kind(mei, "General") succeeds
    expect add_kind(mei, "unsorted") fails e and e.kind is :invalid
  })
}

test "an operator can't read the kinds' history, or change one" with scenarios {
  play(() => {
    raj = invited("raj").0
    renaming = Edit.of(KindDetails { name: "General" }, KindDetails { name: "Plain" })
    expect raj.send(Server.kinds.changes(general_id)) fails e and e.kind is :forbidden
    expect raj.send(Server.kinds.update(general_id, renaming)) fails e and e.kind is :forbidden
    expect add_kind(raj, "Plain") fails e and e.kind is :forbidden
  })
}

test "a request follows its kind's name until it begins, and then keeps it" with scenarios {
  play(() => {
    (lab, raj) = (open_lab(), invited("raj").0)
    id = lab.ask(raj, lab.nitrate)
    lab.accept(id, lab.log("A", 500))
    edit_kind(lab.mei, general_id, it => it.name = "Plain")
    expect kind_and_limit(raj, id) == ("Plain", 48)

    lab.start(id)
    edit_kind(lab.mei, general_id, it => it.name = "HDPE")
    expect kind_and_limit(raj, id) == ("Plain", 48)
    if each(true, false) {
      lab.report(id, "2.1")
    } else {
      raj.send(Server.testing.cancel(lab.ticket(id), ""))
    }

    expect kind_and_limit(raj, id) == ("Plain", 48)
  })
}

test "General has no history until it's changed, even if that's only in case"
    with scenarios, test_tabs {
  play(() => {
    tab = open_lab().mei.open_tab("/kinds")
    tab.click("History of General")
    expect tab.is_visible("No change to it has been recorded.")
    tab.click("Close")

    tab.click("Edit General")
    tab.type("Name", "GENERAL")
    tab.click("Save")
    expect tab.texts(css("tbody strong")) == ["GENERAL"]
    tab.click("History of GENERAL")
    expect tab.texts(css(".timeline p")) == ["mei changed its name from “General” to “GENERAL”"]
    expect not tab.is_visible("No change to it has been recorded.")
  })
}
