// Logging a bottle from a request that has none.
import test_tabs { BrowserTab, css }
import server/scenarios
import ./lab { monday, open_lab }
import ./main { play }
import ./people { invited }

const friday = "2027-02-26"

// Gives the form's day, point and time.
fn origin_in(tab: BrowserTab) -> (Text, Text, Text) {
  (tab.value("Day collected"), tab.value("Sampling point"), tab.value("Time collected (Singapore)"))
}

fn fill_in_and_save(tab: BrowserTab, label: Str) {
  tab.type("Label", label)
  tab.type("Time collected (Singapore)", "08:00")
  tab.type("Volume kept (mL)", "500")
  tab.click("Save")
}

test "a bottle that's logged from a request is that request's water" with scenarios, test_tabs {
  play(() => {
    (lab, raj) = (open_lab(), invited("raj").0)
    id = lab.ask(raj, lab.ndma, day: friday)
    tab = lab.mei.open_tab("/requests/{id}")
    tab.click("log it")
    expect origin_in(tab) == (friday, lab.permeate, "")
    fill_in_and_save(tab, "F1")

    tab.visit("/requests/{id}")
    expect tab.texts(css(".offer h3")) == ["F1"] and tab.is_visible("Suggested")
    expect tab.has_text(css(".offer"), "Start by Fri 5 Mar, 08:00")
    asking = raj.open_tab("/ask")
    asking.click("RO permeate")
    expect asking.value("Or another day") == monday
    expect asking.texts(css(".choice .fact")) == List.filled(3, Text("No bottle from that day"))
  })
}

test "a request's day isn't kept for the next bottle, and its point isn't filled in once retired"
    with scenarios, test_tabs {
  play(() => {
    lab = open_lab()
    id = lab.ask(invited("raj").0, lab.ndma, day: friday)
    tab = lab.mei.open_tab("/requests/{id}")
    tab.click("log it")
    tab.click("Close")
    tab.click("Log a bottle")
    expect origin_in(tab) == (monday, "", "")

    lab.retire_point(lab.permeate)
    tab.visit("/requests/{id}")
    tab.click("log it")
    expect origin_in(tab) == (friday, "", "")
  })
}
