// The example in README.md, step by step. Change the two together.
import test_tabs { BrowserTab, becomes_true, css, open_tab }
import server/scenarios { checkpoint, wait }
import ./account { mailed_code, sign_in_by_form }
import ./lab { monday, tuesday, wait_until }
import ./main { play }

fn fill_in(tab: BrowserTab, screen: Str, form: Str, fields: [(Str, Str)], submit: Str = "Save") {
  tab.click(screen)
  tab.click(form)
  for (label, text) in fields { tab.type(label, text) }
  tab.click(submit)
}

test "the README's example ends in a result at any time of day, even across midnight"
    with scenarios, test_tabs {
  set_time_limit(2m)
  play(() => {
    (day, clock) = each((monday, "17:30"), (monday, "23:59"), (tuesday, "00:00"))
    wait_until(day, clock)
    manager = open_tab("/")
    sign_in_by_form(manager, "admin", "a-password")
    fill_in(manager, "Points", "Add a sampling point", [("Name", "RO permeate")])
    fill_in(manager, "Tests", "Add a test", [
      ("Name", "Nitrate"),
      ("Volume needed (mL)", "200"),
      ("Result unit", "mg/L"),
      ("General (hours)", "48"),
    ])

    fill_in(manager, "Bottles", "Log a bottle", [
      ("Label", "A1"),
      ("Sampling point", "RO permeate"),
      ("Time collected (Singapore)", "00:00"),
      ("Volume kept (mL)", "500"),
    ])

    wait(2m)
    since = checkpoint()
    invitation: [(Str, Str)] = [("Their name", "Raj"), ("Their email", "raj@example.com")]
    fill_in(manager, "People", "Invite someone", invitation, submit: "Send invitation")
    raj = open_tab("/reset#{mailed_code("raj", since)}", browser: "private")
    raj.type("Password", "another-password")
    for button in ["Set password", "Sign in with it"] { raj.click(button) }
    sign_in_by_form(raj, "raj", "another-password")

    for choice in ["Ask", "RO permeate"] { raj.click(choice) }
    raj.click(css(".days small", text: "1 bottle"))
    for choice in ["Nitrate", "Send to the laboratory", "Desk"] { raj.click(choice) }

    manager.click("Desk")
    manager.click(css(".request-card"))
    for button in ["Accept with A1", "Start the test", "Start it", "Enter the result"] {
      manager.click(button)
    }

    manager.type("Result (mg/L)", "2.1")
    manager.click("Send the result")
    expect becomes_true(
      5s,
      () => raj.texts(css(".lane:last-child :is(h2, .result)")) == ["Latest answers 1", "2.1 mg/L"],
    )
    manager.click("Bottles")
    expect manager.texts(css("tbody .with-gauge")) == ["300 mL"]
  })
}
