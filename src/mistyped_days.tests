// A day that's typed a key at a time. Only a real browser's field can hold half a day, or one that
// doesn't exist. So test/mistyped_days.sh runs those for Ask in Chromium, and the script of that
// name in slow/ runs them all.
import test_tabs { BrowserTab, browser_only, css }
import extra/data_table { Query }
import server/scenarios { TestClient }
import ./bottle_care
import ./bottles
import ./lab { Lab, monday, open_lab, sunday, tuesday }
import ./main { play }
import ./people { invited }
import ./requests

const other_day = "Or another day"
const question = "Did the UV dip matter?"

fn begin_asking(tab: BrowserTab) {
  tab.click("RO permeate")
  tab.click("NDMA")
  tab.type("What do you want to find out?", question)
}

// Starts at the field's first part, which is the month, and then come the day and the year.
fn press_keys(tab: BrowserTab, field: Str, keys: Str) {
  tab.focus(field)
  for key in "left left {keys}".split(' ') { tab.press(key) }
}

fn asked_by(person: TestClient) -> List<Text> {
  person.send(Server.requests.list(Query {})).rows.map(it => "{it.day} {it.method} {it.question}")
}

test "Ask doesn't send 31 November, which can be retyped" with scenarios, test_tabs {
  browser_only()
  play(() => {
    (_, raj) = (open_lab(), invited("raj").0)
    tab = raj.open_tab("/ask")
    begin_asking(tab)
    press_keys(tab, other_day, "1 1 3 0 2 0 2 6")
    press_keys(tab, other_day, "right 3 1")
    tab.click("Send to the laboratory")
    expect asked_by(raj) == []
    expect tab.is_visible("That isn't a valid day. Type one in full, or press one of the week's.")

    press_keys(tab, other_day, "right 2 9")
    tab.click("Send to the laboratory")
    expect asked_by(raj) == ["2026-11-29 NDMA {question}"]
  })
}

test "an empty day isn't sent, and pressing the same day again fills it" with scenarios, test_tabs {
  play(() => {
    (_, raj) = (open_lab(), invited("raj").0)
    tab = raj.open_tab("/ask")
    begin_asking(tab)
    tab.click(css(".days button", showing: "Sun 28 Feb"))
    tab.type(other_day, "")
    tab.click("Send to the laboratory")
    expect asked_by(raj) == []

    tab.click(css(".days button", showing: "Sun 28 Feb"))
    expect tab.value(other_day) == sunday
    tab.click("Send to the laboratory")
    expect asked_by(raj) == ["{sunday} NDMA {question}"]
  })
}

test "with no valid day, Ask shows none as chosen or answered for" with scenarios, test_tabs {
  browser_only()
  play(() => {
    (_, raj) = (open_lab(), invited("raj").0)
    tab = raj.open_tab("/ask")
    begin_asking(tab)
    press_keys(tab, other_day, "0 2 3 0")
    expect tab.is_visible("RO permeate, no valid day")
    expect not tab.is_visible(css(".days [aria-pressed=true], .choice .fact"))
    tab.click("UV outlet")
    tab.click("Send to the laboratory")
    expect asked_by(raj) == []

    tab.click(css(".days button", showing: "Mon 1 Mar"))
    expect tab.value(other_day) == monday and not tab.is_visible(css(".field-error"))
    tab.click("Send to the laboratory")
    expect asked_by(raj) == ["{monday} NDMA {question}"]
  })
}

test "Enter in the day's field sends nothing, and a day to come is refused"
    with scenarios, test_tabs {
  play(() => {
    (lab, raj) = (open_lab(), invited("raj").0)
    tab = raj.open_tab("/ask?point={lab.permeate}")
    expect tab.value(other_day) == monday
    tab.click("NDMA")
    tab.press_in(other_day, "enter")
    tab.type(other_day, tuesday)
    tab.click("Send to the laboratory")
    expect tab.is_visible("That day hasn't come yet, so there's no water from it.")
    expect asked_by(raj) == []
  })
}

// Every form that has a day.
table Form | field: Str       | button: Str {
  ask      | "Or another day" | "Send to the laboratory"
  log      | "Day collected"  | "Save"
  correct  | "Day collected"  | "Save"
}

fn fill_in(lab: Lab, form: Form) -> BrowserTab {
  tab = lab.mei.open_tab(match form {
    :ask => "/ask"
    :log => "/bottles?logging=true"
    :correct => "/bottles/{lab.log("A", 500)}"
  })

  match form {
    :ask => begin_asking(tab)
    :log => {
      tab.type("Label", "A")
      tab.type("Sampling point", "RO permeate")
      tab.type("Time collected (Singapore)", "08:00")
      tab.type("Volume kept (mL)", "500")
    }
    :correct => tab.click("Correct")
  }

  tab
}

fn saved_days(lab: Lab) -> List<Text> {
  asked = lab.mei.send(Server.requests.list(Query {})).rows.map(it => "{it.day}")
  logged = lab.mei.send(Server.bottles.list(:kept, Query {})).rows
  asked + logged.map(it => "{lab.mei.send(Server.bottle_care.one(it.bottle.id)).details.day}")
}

// Keys that are pressed on 30 November 2026, and the day that's then in the field, if any.
const retypings: [(Str, Str?)] = [
  ("backspace", none),
  ("right backspace", none),
  ("right right backspace", none),
  ("backspace right backspace right backspace", none),
  ("0 2", none),
  ("right 3 1", none),
  ("right right 2 0 2", none),
  ("right 3", "2026-11-03"),
  ("right 3 1 left left 1 2", "2026-12-31"),
]

test "each form saves the day that it shows, or else saves nothing and says why"
    with scenarios, test_tabs {
  browser_only()
  play(() => {
    (lab, form) = (open_lab(), Form.all[each(0..Form.all.size)])
    (keys, shown) = retypings[each(0..retypings.size)]
    tab = fill_in(lab, form)
    before = saved_days(lab)
    press_keys(tab, form.field, "1 1 3 0 2 0 2 6")
    press_keys(tab, form.field, keys)
    tab.click(form.button)
    if shown is some(day) {
      expect saved_days(lab) == [day]
    } else {
      expect saved_days(lab) == before and tab.is_visible(css(".field-error"))
    }
  })
}

// Once the form has been stopped, Chromium makes that part 01, so there's no message left to show.
test "no form sends a month or a day that's only begun, as 0" with scenarios, test_tabs {
  browser_only()
  play(() => {
    (lab, form) = (open_lab(), Form.all[each(0..Form.all.size)])
    (keys, completed) = each(("0", "2026-01-30"), ("right 0", "2026-11-01"))
    tab = fill_in(lab, form)
    before = saved_days(lab)
    press_keys(tab, form.field, "1 1 3 0 2 0 2 6")
    press_keys(tab, form.field, keys)
    tab.click(form.button)
    expect saved_days(lab) == before and tab.value(form.field) == completed
  })
}
