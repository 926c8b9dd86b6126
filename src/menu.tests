// The links in the menu.
import test_tabs { css }
import server/scenarios
import ./lab { open_lab }
import ./main { play }
import ./people { invited }

test "Desk opens the desk" with scenarios, test_tabs {
  play(() => {
    (lab, raj) = (open_lab(), invited("raj").0)
    (person, heading) = each((copy lab.mei, "Follow-up desk"), (copy raj, "Your follow-up tests"))
    tab = person.open_tab("/requests")
    tab.click("Desk")
    expect tab.texts(css("h1")) == [heading]
  })
}
