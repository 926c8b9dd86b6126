// A day that's typed a key at a time. Only a real browser's field can hold half a day, or one that
// doesn't exist, so test/mistyped_days.sh runs these in Chromium.
import test_tabs { BrowserTab, browser_only, css }
import extra/data_table { Query }
import server/scenarios { TestClient }
import ./lab { open_lab, sunday }
import ./main { play }
import ./people { invited }
import ./requests

const other_day = "Or another day"
const question = "Did the UV dip matter?"

fn begin_asking(tab: BrowserTab) {
  tab.click("RO permeate")
  tab.click("NDMA")
  tab.type("What do you want to find out?", question)
}

// Starts at the field's first part, which is the month, and then come the day and the year.
fn press_keys(tab: BrowserTab, field: Str, keys: Str) {
  tab.focus(field)
  for key in "left left {keys}".split(' ') { tab.press(key) }
}

fn asked_by(person: TestClient) -> List<Text> {
  person.send(Server.requests.list(Query {})).rows.map(it => "{it.day} {it.method} {it.question}")
}

test "31 November isn't sent, and can be retyped" with scenarios, test_tabs {
  browser_only()
  play(() => {
    (_, raj) = (open_lab(), invited("raj").0)
    tab = raj.open_tab("/ask")
    begin_asking(tab)
    press_keys(tab, other_day, "1 1 3 0 2 0 2 6")
    press_keys(tab, other_day, "right 3 1")
    tab.click("Send to the laboratory")
    expect asked_by(raj) == []
    expect tab.is_visible("That isn't a valid day. Type one in full, or press one of the week's.")

    press_keys(tab, other_day, "right 2 9")
    tab.click("Send to the laboratory")
    expect asked_by(raj) == ["2026-11-29 NDMA {question}"]
  })
}

test "an empty day isn't sent, and pressing the same day again fills it" with scenarios, test_tabs {
  play(() => {
    (_, raj) = (open_lab(), invited("raj").0)
    tab = raj.open_tab("/ask")
    begin_asking(tab)
    tab.click(css(".days button", showing: "Sun 28 Feb"))
    tab.type(other_day, "")
    tab.click("Send to the laboratory")
    expect asked_by(raj) == []

    tab.click(css(".days button", showing: "Sun 28 Feb"))
    expect tab.value(other_day) == sunday
    tab.click("Send to the laboratory")
    expect asked_by(raj) == ["{sunday} NDMA {question}"]
  })
}
